import ./samples { job }

fn pager() -> Pager {
  Pager { api: web.Client { site: web.site("https://pager.example") }, offer_time: 5m }
}

fn page(status: Status) -> Page {
  Page { status, offer: Offer { offer: "run-1", pilot: "ann", job: job("a", 1, 3) } }
}

test "an offer has the job and the time to reply" {
  var http = web.FakeHttp { replies: [web.reply(201)] }
  with Http = edit http { expect pager().send(page(:open)) == :taken }

  expect http.sent[0].url == "https://pager.example/offers/run-1"
  expect http.sent[0].body.utf8_lossy()
    == `{"status":"open","pilot":"ann","job":{"id":"a","ship":"a","class":"cargo",`
      + `"start":"2027-03-01T10:00:00.000Z","end":"2027-03-01T12:00:00.000Z"},`
      + `"reply_within_seconds":300}`
}

test "a 409 or a 422 is final" {
  (status, delivery) = each((409, Delivery.overruled), (422, Delivery.refused))
  with Http = web.FakeHttp { replies: [web.reply(u16(status))] } {
    expect pager().send(page(each(Status.all))) == delivery
  }
}

test "any other failure can be retried" {
  failure = each(web.reply(302), web.reply(401), web.reply(404), web.reply(500), :timed_out)
  with Http = web.FakeHttp { replies: [failure] } { expect pager().send(page(:open)) is :failed(_) }
}

test "replies are read, and a response without them isn't taken for silence" {
  accepted = web.reply(200, `{"replies":[{"offer":"run-1","answer":"accepted"}]}`)
  with Http = web.FakeHttp { replies: [accepted, web.reply(200, each("\{}", "<html>"))] } {
    expect pager().replies_to(["run-1"]) == [Reply { offer: "run-1", answer: :accepted }]
    expect pager().replies_to(["run-1"]) fails _
  }
}
