import ./samples { hour, job }

// Offers are numbered from "run-1".
fn harbor(rest: Rest = 8h) -> Dispatcher {
  roster: List<Pilot> = [
    Pilot { name: "ann", classes: ["cargo"] },
    Pilot { name: "bob", classes: ["cargo", "tanker"] },
    Pilot { name: "cy", classes: ["cargo", "tanker"] },
  ]
  Dispatcher(Rules { rest, offer_time: 5m }, Rota(roster), "run")
}

fn describe(event: Event) -> Text {
  match event {
    :repeated(repeat) => "{repeat.job.id} repeated"
    :clashed(clash) => "{clash.job.id} clashed with {clash.known.id}"
    :offered(offer) => "{offer.job.id} offered to {offer.pilot}"
    :declined(offer) => "{offer.job.id} declined by {offer.pilot}"
    :expired(offer) => "{offer.job.id} expired for {offer.pilot}"
    :unreachable(offer) => "{offer.job.id} couldn't reach {offer.pilot}"
    :withdrawn(offer) => "{offer.job.id} withdrawn from {offer.pilot}"
    :booked(offer) => "{offer.job.id} booked for {offer.pilot}"
    :unfilled(unfilled) => "{unfilled.job.id} {unfilled.reason.name}"
  }
}

fn Dispatcher.news(edit self, now: Moment = hour(0)) -> Text {
  @make_offers(now)
  @take_events().map(describe).join(", ")
}

fn Dispatcher.after_arrivals(edit self, jobs: [Job]) -> Text {
  for job in jobs { @arrive(job) }
  @news()
}

fn Dispatcher.after_reply(edit self, number: Int, answer: Answer) -> Text {
  @hear_replies([Reply { offer: "run-{number}", answer }], Clock.monotonic(), hour(0))
  @news()
}

fn Dispatcher.after_silence(edit self, until: MonotonicTime) -> Text {
  @hear_replies([], until, hour(0))
  @news()
}

test "a job goes down the qualified pilots until nobody is left" {
  var harbor = harbor()
  expect harbor.after_arrivals([job("a", 1, 2, "tanker")]) == "a offered to bob"
  expect harbor.after_reply(1, :declined) == "a declined by bob, a offered to cy"
  expect harbor.after_reply(2, :declined) == "a declined by cy, a nobody_accepted"

  // An unfilled job can be sent again.
  expect harbor.after_arrivals([job("a", 1, 2, "tanker")]) == "a offered to bob"
}

test "only taking a job costs a pilot their place" {
  var harbor = harbor()
  _ = harbor.after_arrivals([job("a", 1, 2)])
  _ = harbor.after_reply(1, :declined)
  expect harbor.after_reply(2, :accepted) == "a booked for bob"
  expect harbor.after_arrivals([job("b", 20, 21), job("c", 40, 41), job("d", 60, 61)])
    == "b offered to ann, c offered to cy, d offered to bob"
}

test "a ship waits for a pilot who has another offer, and the soonest ship goes first" {
  var harbor = harbor()
  tankers = [job("a", 1, 2, "tanker"), job("b", 1, 2, "tanker"), job("late", 40, 41, "tanker")]
  expect harbor.after_arrivals(tankers) == "a offered to bob, b offered to cy"
  expect harbor.after_arrivals([job("soon", 20, 21, "tanker")]) == ""
  expect harbor.after_reply(1, :accepted) == "a booked for bob, soon offered to bob"
}

test "a ship is reported at once if nobody is qualified, or all are working or resting" {
  var harbor = harbor()
  expect harbor.after_arrivals([job("x", 1, 2, "liner")]) == "x nobody_qualified"

  _ = harbor.after_arrivals([job("a", 10, 12, "tanker"), job("b", 10, 12, "tanker")])
  _ = harbor.after_reply(1, :accepted)
  _ = harbor.after_reply(2, :accepted)
  from = each(2, 11, 19)
  expect harbor.after_arrivals([job("c", from, from + 1, "tanker")]) == "c nobody_free"
}

test "a reply counts once" {
  var harbor = harbor()
  _ = harbor.after_arrivals([job("a", 1, 2)])
  _ = harbor.after_reply(1, each(Answer.all))
  expect harbor.after_reply(1, each(Answer.all)) == ""
}

test "a visit that's booked, offered or waiting isn't searched for twice" {
  var harbor = harbor()
  _ = harbor.after_arrivals(["a", "b", "c"].map(id => job(id, 1, 3, "tanker")))
  expect harbor.after_reply(1, :accepted) == "a booked for bob"

  id = each("a", "b", "c")
  expect harbor.after_arrivals([job(id, 1, 3, "tanker")]) == "{id} repeated"
  expect harbor.after_arrivals([job(id, 30, 33)]) == "{id} clashed with {id}"
  expect harbor.after_arrivals([Job { ..job(id, 2, 4), id: "new" }]) == "new clashed with {id}"
}

test "an offer expires after its time with the pager, and a late acceptance is ignored" {
  var harbor = harbor()
  _ = harbor.after_arrivals([job("a", 1, 2)])
  paged = Clock.monotonic() + 20m
  expect harbor.after_silence(paged) == ""

  harbor.start_clock("run-1", paged)
  expect harbor.after_silence(paged + 5m - 1us) == ""
  expect harbor.after_silence(paged + 5m) == "a expired for ann, a offered to bob"
  expect harbor.after_reply(1, :accepted) == ""
  expect harbor.after_reply(2, :accepted) == "a booked for bob"
  expect harbor.after_reply(1, :accepted) == ""
}

test "an acceptance that's fetched after the deadline counts if the offer is still open" {
  var harbor = harbor()
  _ = harbor.after_arrivals([job("a", 1, 2)])
  paged = Clock.monotonic()
  harbor.start_clock("run-1", paged)
  harbor.hear_replies([Reply { offer: "run-1", answer: :accepted }], paged + 20m, hour(0) + 20m)
  expect harbor.news() == "a booked for ann"
}

test "a pilot who can't be paged is passed over" {
  var harbor = harbor()
  _ = harbor.after_arrivals([job("a", 1, 2)])
  harbor.skip_unreachable("run-1")
  expect harbor.news() == "a couldn't reach ann, a offered to bob"
}

test "a search ends when its job should start, even if an acceptance has just come" {
  var harbor = harbor()
  expect harbor.after_arrivals([job("past", 0, 2), job("a", 1, 2)])
    == "past too_late, a offered to ann"
  expect harbor.news(hour(1) - 1us) == ""
  if each(true, false) {
    harbor.hear_replies([Reply { offer: "run-1", answer: :accepted }], Clock.monotonic(), hour(1))
  }

  expect harbor.news(hour(1)) == "a withdrawn from ann, a too_late"
}

test "a shutdown withdraws the offers, and reports the ships that have no pilot" {
  var harbor = harbor()
  _ = harbor.after_arrivals(["a", "b", "c"].map(id => job(id, 1, 3, "tanker")))
  _ = harbor.after_reply(1, :accepted)
  harbor.shut_down()
  expect harbor.news() == "b withdrawn from cy, b shutdown, c shutdown"
}
