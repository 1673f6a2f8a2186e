import queue
import ./printer { LogLines }
import ./samples { job }

with LogLines = printer.new()

fn pager() -> Pager {
  Pager { api: web.Client { site: web.site("https://pager.example") }, offer_time: 5m }
}

fn page(status: Status) -> Page {
  Page { status, offer: Offer { offer: "run-1", pilot: "ann", job: job("a", 1h, 3h) } }
}

test "an offer has the job and the time to reply" {
  var http = web.FakeHttp { replies: [web.reply(201)] }
  with Http = edit http { expect pager().send(page(:open)) == :taken }

  expect http.sent[0].url == "https://pager.example/offers/run-1"
  expect http.sent[0].body.utf8_lossy()
    == `{"status":"open","pilot":"ann","job":{"id":"a","ship":"a","class":"cargo",`
      + `"start":"2099-03-01T01:00:00.000Z","end":"2099-03-01T03:00:00.000Z"},`
      + `"reply_within_seconds":300}`
}

test "a 409 or a 422 is final" {
  (status, delivery) = each((409, Delivery.overruled), (422, Delivery.refused))
  with Http = web.FakeHttp { replies: [web.reply(u16(status))] } {
    expect pager().send(page(each(Status.all))) == delivery
  }
}

test "any other failure can be retried" {
  failure = each(web.reply(302), web.reply(401), web.reply(404), web.reply(500), :timed_out)
  with Http = web.FakeHttp { replies: [failure] } { expect pager().send(page(:open)) is :failed(_) }
}

test "replies are read, and a response without them isn't taken for silence" {
  accepted = web.reply(200, `{"replies":[{"offer":"run-1","answer":"accepted"}]}`)
  unreadable = each("\{}", "<html>", "[]", `{"replies":null}`, `{"replies":{}}`, `{"replies":[`)
  with Http = web.FakeHttp { replies: [accepted, web.reply(200, unreadable)] } {
    expect pager().replies_to(["run-1"]) == [Reply { offer: "run-1", answer: :accepted }]
    expect pager().replies_to(["run-1"]) fails _
  }
}

fn log_lines(take request: queue.Request<Text>) -> queue.Response<Text> { LogLines.handle(request) }

type Oddity = Int where 0 <= it <= 6
type Entry = sound(dispatch.Answer) | stray(json.Sample) | odd_answer(json.Sample) | odd(Oddity)

fn Entry.written(self, offer: Str) -> List<u8> {
  start = "\{\"offer\":\"{offer}\",\"answer\":"
  match self {
    :sound(answer) => concat([start, json.quote(answer.name), "}"])
    :stray(value) => concat([misspelled(value)])
    :odd_answer(value) => concat([start, misspelled(value), "}"])
    :odd(0) => concat([`{"offer":7,"answer":"accepted"}`])
    :odd(1) => concat([`{"answer":"accepted"}`])
    :odd(2) => concat([start, `"accepted","answer":"declined"}`])
    :odd(3) => concat([start, `"ok \ud83d"}`])
    :odd(4) => concat([start, "\"j", [u8(0xe5)], "\"}"])
    :odd(5) => concat([start, "[".repeat(2000), "]".repeat(2000), "}"])
    :odd(_) => concat([start, "1e999999}"])
  }
}

// Keeps a generated value from being a sound answer by chance.
fn misspelled(value: json.Sample) -> Text {
  json.encode(value.tree()).replace("accepted", "Accepted").replace("declined", "Declined")
}

test "every sound entry counts whatever is beside it, and every other is logged" (
  entries: List<Entry>,
) {
  written = List.filled_by(entries.size, at => entries[at].written("run-{at}"))
  var sound = List<Reply>()
  for at, entry in entries {
    if entry is :sound(answer) { sound.push(Reply { offer: "run-{at}", answer }) }
  }

  body = concat([`{"replies":[`, written.join(","), "]}"])
  with Http = web.FakeHttp { replies: [:response(web.Response { status: 200, body })] } {
    expect pager().replies_to(["run-0"]) == sound
  }

  expect queue.drain(log_lines).size == entries.size - sound.size
}
