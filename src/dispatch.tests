import ./samples { job, march, ship_name }

// Offers are numbered from "run-1".
fn harbor(rest: Rest = 8h) -> Dispatcher {
  roster: List<Pilot> = [
    Pilot { name: "ann", classes: ["cargo"] },
    Pilot { name: "bob", classes: ["cargo", "tanker"] },
    Pilot { name: "cy", classes: ["cargo", "tanker"] },
  ]
  Dispatcher(Rules { rest, offer_time: 5m }, Rota(roster), "run")
}

fn describe(event: Event) -> Text {
  match event {
    :repeated(repeat) => "{repeat.job.id} repeated"
    :clashed(clash) => "{clash.job.id} clashed with {clash.known.id}"
    :offered(offer) => "{offer.job.id} offered to {offer.pilot}"
    :declined(offer) => "{offer.job.id} declined by {offer.pilot}"
    :expired(offer) => "{offer.job.id} expired for {offer.pilot}"
    :unreachable(offer) => "{offer.job.id} couldn't reach {offer.pilot}"
    :withdrawn(offer) => "{offer.job.id} withdrawn from {offer.pilot}"
    :booked(offer) => "{offer.job.id} booked for {offer.pilot}"
    :unfilled(unfilled) => "{unfilled.job.id} {unfilled.reason.name}"
    :released(offer) => "{offer.job.id} released {offer.pilot}"
    :moved(move) => "{move.job.id} moved"
    :extended(extension) => "{extension.job.id} extended"
    :canceled(cancellation) => "{cancellation.job.id} canceled"
    else => panic("only the desk reports the other events")
  }
}

fn Dispatcher.news(edit self, now: Moment = march(0h)) -> Text {
  @make_offers(now)
  @take_events().map(describe).join(", ")
}

fn Dispatcher.after_arrivals(edit self, jobs: [Job]) -> Text {
  for job in jobs { @arrive(job) }
  @news()
}

fn Dispatcher.after_reply(edit self, number: Int, answer: Answer) -> Text {
  @hear_replies([Reply { offer: "run-{number}", answer }], Clock.monotonic(), march(0h))
  @news()
}

fn Dispatcher.after_silence(edit self, until: MonotonicTime) -> Text {
  @hear_replies([], until, march(0h))
  @news()
}

test "a job goes down the qualified pilots until nobody is left" {
  var harbor = harbor()
  expect harbor.after_arrivals([job("a", 1h, 2h, "tanker")]) == "a offered to bob"
  expect harbor.after_reply(1, :declined) == "a declined by bob, a offered to cy"
  expect harbor.after_reply(2, :declined) == "a declined by cy, a nobody_accepted"

  // An unfilled job can be sent again.
  expect harbor.after_arrivals([job("a", 1h, 2h, "tanker")]) == "a offered to bob"
}

test "only taking a job costs a pilot their place" {
  var harbor = harbor()
  _ = harbor.after_arrivals([job("a", 1h, 2h)])
  _ = harbor.after_reply(1, :declined)
  expect harbor.after_reply(2, :accepted) == "a booked for bob"
  expect harbor.after_arrivals([job("b", 20h, 21h), job("c", 40h, 41h), job("d", 60h, 61h)])
    == "b offered to ann, c offered to cy, d offered to bob"
}

test "a ship waits for a pilot who has another offer, and the soonest ship goes first" {
  var harbor = harbor()
  tankers = [
    job("a", 1h, 2h, "tanker"),
    job("b", 1h, 2h, "tanker"),
    job("late", 40h, 41h, "tanker"),
  ]
  expect harbor.after_arrivals(tankers) == "a offered to bob, b offered to cy"
  expect harbor.after_arrivals([job("soon", 20h, 21h, "tanker")]) == ""
  expect harbor.after_reply(1, :accepted) == "a booked for bob, soon offered to bob"
}

test "a ship is reported at once if nobody is qualified, or all are working or resting" {
  var harbor = harbor()
  expect harbor.after_arrivals([job("x", 1h, 2h, "liner")]) == "x nobody_qualified"

  _ = harbor.after_arrivals([job("a", 10h, 12h, "tanker"), job("b", 10h, 12h, "tanker")])
  _ = harbor.after_reply(1, :accepted)
  _ = harbor.after_reply(2, :accepted)
  from = each(2h, 11h, 19h)
  expect harbor.after_arrivals([job("c", from, from + 1h, "tanker")]) == "c nobody_free"
}

test "a reply counts once" {
  var harbor = harbor()
  _ = harbor.after_arrivals([job("a", 1h, 2h)])
  _ = harbor.after_reply(1, each(Answer.all))
  expect harbor.after_reply(1, each(Answer.all)) == ""
}

test "a visit that's booked, offered or waiting isn't searched for twice" {
  var harbor = harbor()
  _ = harbor.after_arrivals(["a", "b", "c"].map(id => job(id, 1h, 3h, "tanker")))
  expect harbor.after_reply(1, :accepted) == "a booked for bob"

  id = each("a", "b", "c")
  expect harbor.after_arrivals([job(id, 1h, 3h, "tanker")]) == "{id} repeated"
  expect harbor.after_arrivals([job(id, 30h, 33h)]) == "{id} clashed with {id}"
  expect harbor.after_arrivals([Job { ..job(id, 2h, 4h), id: "new" }]) == "new clashed with {id}"
}

test "a ship that's booked, offered or waiting is known under another spelling, but its id isn't" {
  var harbor = harbor()
  _ = harbor.after_arrivals(["a a", "b b", "c c"].map(id => job(id, 1h, 3h, "tanker")))
  expect harbor.after_reply(1, :accepted) == "a a booked for bob"

  (id, ship) = each(("a a", "A  A"), ("b b", "B  B"), ("c c", "C  C"))
  again = Job { ..job(id, 1h, 3h, "tanker"), ship }
  expect harbor.after_arrivals([again]) == "{id} repeated"
  expect harbor.after_arrivals([Job { ..again, id: ship }]) == "{ship} clashed with {id}"
  expect harbor.after_arrivals([Job { ..again, class: "Tanker" }]) == "{id} clashed with {id}"
  expect harbor.after_arrivals([Job { ..again, ship: "other" }]) == "{id} clashed with {id}"
}

test "an offer expires after its time with the pager, and a late acceptance is ignored" {
  var harbor = harbor()
  _ = harbor.after_arrivals([job("a", 1h, 2h)])
  paged = Clock.monotonic() + 20m
  expect harbor.after_silence(paged) == ""

  harbor.start_clock("run-1", paged)
  expect harbor.after_silence(paged + 5m - 1us) == ""
  expect harbor.after_silence(paged + 5m) == "a expired for ann, a offered to bob"
  expect harbor.after_reply(1, :accepted) == ""
  expect harbor.after_reply(2, :accepted) == "a booked for bob"
  expect harbor.after_reply(1, :accepted) == ""
}

test "an acceptance that's fetched after the deadline counts if the offer is still open" {
  var harbor = harbor()
  _ = harbor.after_arrivals([job("a", 1h, 2h)])
  paged = Clock.monotonic()
  harbor.start_clock("run-1", paged)
  harbor.hear_replies([Reply { offer: "run-1", answer: :accepted }], paged + 20m, march(0h) + 20m)
  expect harbor.news() == "a booked for ann"
}

test "a pilot who can't be paged is passed over" {
  var harbor = harbor()
  _ = harbor.after_arrivals([job("a", 1h, 2h)])
  harbor.skip_unreachable("run-1")
  expect harbor.news() == "a couldn't reach ann, a offered to bob"
}

test "a search ends when its job should start, even if an acceptance has just come" {
  var harbor = harbor()
  expect harbor.after_arrivals([job("past", 0h, 2h), job("a", 1h, 2h)])
    == "past too_late, a offered to ann"
  expect harbor.news(march(1h) - 1us) == ""
  if each(true, false) {
    harbor.hear_replies([Reply { offer: "run-1", answer: :accepted }], Clock.monotonic(), march(1h))
  }

  expect harbor.news(march(1h)) == "a withdrawn from ann, a too_late"
}

test "a shutdown withdraws the offers, and reports the ships that have no pilot" {
  var harbor = harbor()
  _ = harbor.after_arrivals(["a", "b", "c"].map(id => job(id, 1h, 3h, "tanker")))
  _ = harbor.after_reply(1, :accepted)
  harbor.shut_down()
  expect harbor.news() == "b withdrawn from cy, b shutdown, c shutdown"
}

// ## Moves and cancels

// Does what the desk does with a change whose id is known, but for its refusals.
fn Dispatcher.ask_for(edit self, change: Change) {
  was = @job_with(change.id()) else panic("the id is known")
  if change is :move(job) and @objection_to_move(job, was) is some(objection) {
    return @events.push(objection)
  }

  @apply(change)
}

fn Dispatcher.after_changes(edit self, changes: [Change]) -> Text {
  for change in changes { @ask_for(change) }
  @news()
}

// Cy has `a` and `c`, so he's behind bob in the rota even without one of them.
fn harbor_with_cy_last() -> Dispatcher {
  var harbor = harbor()
  for (id, pilot, from) in [("a", "cy", 1h), ("c", "cy", 40h)] {
    booking = Booking { offer: id, pilot, job: job(id, from, from + 1h, "tanker"), rest: 8h }
    expect harbor.restore(booking)
  }

  harbor
}

fn move_a(from: Duration) -> Change { :move(job("a", from, from + 1h, "tanker")) }

test "the released pilot is first for as long as the moved job is searched for, and no longer" {
  var harbor = harbor_with_cy_last()
  expect harbor.after_changes([move_a(2h), move_a(3h)])
    == "a released cy, a moved, a moved, a offered to cy"
  expect harbor.after_reply(1, :declined) == "a declined by cy, a offered to bob"
  expect harbor.after_changes([move_a(4h)]) == "a withdrawn from bob, a moved, a offered to cy"
  expect harbor.after_changes([:cancel("a")]) == "a withdrawn from cy, a canceled"
  expect harbor.after_arrivals([job("a", 4h, 5h, "tanker")]) == "a offered to bob"
}

test "the released pilot is passed over while they have another offer" {
  var harbor = harbor_with_cy_last()
  expect harbor.after_changes([:move(job("c", 41h, 42h, "tanker")), move_a(2h)])
    == "c released cy, c moved, a released cy, a moved, a offered to cy, c offered to bob"
}

test "a move clashes with another visit of its ship that's booked, offered or waiting" {
  var harbor = harbor()
  _ = harbor.after_arrivals(["a", "b", "c"].map(id => job(id, 1h, 3h, "tanker")))
  expect harbor.after_reply(1, :accepted) == "a booked for bob"

  ship = each("a", "b", "c")
  _ = harbor.after_arrivals([Job { ..job(ship, 20h, 22h), id: "next" }])
  expect harbor.after_changes([:move(Job { ..job(ship, 2h, 4h), id: "next" })])
    == "next clashed with {ship}"
  expect harbor.after_changes([:move(Job { ..job(ship, 3h, 5h), id: "next" })])
    == "next withdrawn from ann, next moved, next offered to ann"
}

// ## Extensions

// Does what the desk does with a later end for a booking, and returns why it's refused.
fn Dispatcher.ask_to_extend(edit self, id: Str, end: Moment) -> RefusalReason? {
  was = @booking_of(id) else panic("it's booked")
  longer = was.extended_to(end, @rules.rest)
  if @objection_to_extension(longer) is some(reason) { return reason }
  @extend(was, longer)
  none
}

// Bob has `a` until hour 2, and an open offer of `b` from hour 12. Cy is free.
fn harbor_with_bob_asked_again() -> Dispatcher {
  var harbor = harbor()
  _ = harbor.after_arrivals([job("a", 1h, 2h, "tanker"), job("c", 40h, 41h, "tanker")])
  for number in [1, 2] { _ = harbor.after_reply(number, :accepted) }
  expect harbor.after_arrivals([job("b", 12h, 13h, "tanker")]) == "b offered to bob"
  harbor
}

test "an extension withdraws an offer that its pilot would no longer be rested for" {
  var harbor = harbor_with_bob_asked_again()
  expect harbor.ask_to_extend("a", each(march(4h) + 1us, march(100h))) is none
  expect harbor.news() == "a extended, b withdrawn from bob, b offered to cy"
  expect harbor.after_reply(3, :accepted) == ""
}

test "an extension leaves an offer open if it leaves exactly the rest period" {
  var harbor = harbor_with_bob_asked_again()
  expect harbor.ask_to_extend("a", march(4h)) is none and harbor.news() == "a extended"
  expect harbor.after_reply(3, :accepted) == "b booked for bob"
  expect harbor.ask_to_extend("a", march(4h) + 1us) == :pilot_not_free
}

test "an extension can't run into another visit of its ship that's booked, offered or waiting" {
  var harbor = harbor()
  _ = harbor.after_arrivals(["a", "b", "c"].map(id => job(id, 5h, 7h, "tanker")))
  _ = harbor.after_arrivals([Job { ..job(each("A", "B", "C"), 1h, 2h), id: "first" }])
  expect harbor.after_reply(1, :accepted) == "a booked for bob"
  expect harbor.after_reply(3, :accepted) == "first booked for ann"

  expect harbor.ask_to_extend("first", march(5h) + 1us) == :ship_not_free
  expect harbor.ask_to_extend("first", march(5h)) is none and harbor.news() == "first extended"
}

// ## Any order of events

type Few = Int where 0 <= it <= 3
type Hour = Int where 0 <= it <= 15

// A number picks an offer, counting back from the latest, whether or not it's still open. `which`
// picks one of the jobs that are booked or being searched for.
type Step =
  | arrive(id: Hour, ship: Few, spelling: Few, from: Hour, extra_hours: Few, is_tanker: Bool)
  | move(which: Hour, spelling: Few, from: Hour, extra_hours: Few)
  | cancel(which: Hour)
  | extend(which: Hour, extra_hours: Few)
  | reply(Few, Answer)
  | expire(Few)
  | fail_to_page(Few)
  | pass_an_hour

// Follows the events, as someone who knows the spec would, and checks each against the rules.
data Auditor {
  rest: Duration,
  now: Moment = march(0h),
  unsettled: List<Job> = [],
  asked: List<(Text, Job)> = [],
  open: List<Offer> = [],
  booked: List<Offer> = [],
  released_pilots: Map<Text, Text> = Map(),  // by the id of a job that's being searched for
}

fn Auditor.rota(self, job: Job) -> List<Text> {
  var order: List<Text> = ["ann", "bob", "cy"]
  for offer in @booked {
    order = order.filter(pilot => pilot != offer.pilot) + [offer.pilot]
  }

  if @released_pilots.get(job.id) is some(pilot) { order.insert(0, pilot) }
  order
}

fn Auditor.known(self) -> List<Job> { @booked.map(offer => offer.job) + @unsettled }

fn Auditor.pick(self, which: Int) -> Job? {
  known = @known()
  if known.is_empty() { none } else { known[which % known.size] }
}

fn Auditor.could_take(self, pilot: Str, job: Job) -> Bool {
  is_qualified = job.class == "cargo" or pilot != "ann"
  is_rested = not @booked.any(had => {
    had.pilot == pilot and had.job.start - @rest < job.end and job.start < had.job.end + @rest
  })

  is_qualified and is_rested and not @asked.any(((name, of)) => name == pilot and of == job)
}

fn Auditor.next_in_turn(self, job: Job) -> Text? {
  @rota(job)
    .first_where(pilot => @could_take(pilot, job) and @open.all(offer => offer.pilot != pilot))
}

fn Auditor.close(edit self, offer: Offer) {
  expect @open.has(offer)
  @open.retain(other => other != offer)
}

fn Auditor.settle(edit self, job: Job) {
  _ = @unsettled.remove(@unsettled.find(job) else panic("each arrival is settled once"))
}

fn Auditor.end_search(edit self, job: Job) {
  expect not @open.any(offer => offer.job == job)
  @settle(job)
  @asked.retain(((_, of)) => of != job)
}

// Leaves just the ship's number, which is the same in every spelling.
fn unspelled(job: Job) -> Job { Job { ..job, ship: job.ship.last_bytes(1) } }

fn are_one_visit(a: Job, b: Job) -> Bool {
  a.id == b.id or (unspelled(a).ship == unspelled(b).ship and a.start < b.end and b.start < a.end)
}

// Whether the added hours are free for the ship, and with the rest after them, for the pilot.
fn Auditor.could_extend(self, booked: Offer, end: Moment) -> Bool {
  added = Job { ..booked.job, start: booked.job.end, end }
  @known().count(other => are_one_visit(other, added)) == 1
    and not @booked.any(
      had => had.pilot == booked.pilot and added.start <= had.job.start < end + @rest
    )
}

fn Auditor.see(edit self, event: Event) {
  match event {
    :repeated(repeat) => {
      @settle(repeat.job)
      expect @known().map(unspelled).has(unspelled(repeat.job))
    }
    :clashed(clash) => {
      @settle(clash.job)
      expect are_one_visit(clash.job, clash.known)
        and unspelled(clash.job) != unspelled(clash.known)
    }
    :offered(offer) => {
      expect @next_in_turn(offer.job) == offer.pilot and @now < offer.job.start
      expect not (@open + @booked).any(other => are_one_visit(other.job, offer.job))
      @open.push(offer)
      @asked.push((offer.pilot, offer.job))
    }
    :declined(offer) | :expired(offer) | :unreachable(offer) | :withdrawn(offer) => @close(offer)
    :booked(offer) => {
      @close(offer)
      @end_search(offer.job)
      expect @could_take(offer.pilot, offer.job)
      @booked.push(offer)
    }
    :released(offer) => {
      _ = @booked.remove(@booked.find(offer) else panic("only a booking is released"))
      @unsettled.push(offer.job)
      @released_pilots[offer.job.id] = offer.pilot
    }
    :canceled(cancellation) => @end_search(cancellation.job)
    :moved(move) => {
      @end_search(move.was)
      expect move.job.id == move.was.id and unspelled(move.job) != unspelled(move.was)
      expect @known().count(other => are_one_visit(other, move.job)) == 1
    }
    :extended(Extension { offer, pilot, job, was }) => {
      place =
        @booked.find(Offer { offer, pilot, job: was }) else panic("only a booking is extended")
      expect was.end < job.end and job == Job { ..was, end: job.end }
      @booked[place].job = job
    }
    :unfilled(Unfilled { reason, job }) => {
      expect (reason is :too_late) == (job.start <= @now)
      expect reason is :too_late | :shutdown or not @rota(job).any(pilot => @could_take(pilot, job))
      @end_search(job)
    }
    else => panic("only the desk reports the other events")
  }

  @released_pilots.retain((id, _) => @unsettled.any(job => job.id == id))
}

test "offers follow the rota, and each arrival is settled once" (steps: List<Step>, rest: Few) {
  var harbor = harbor(1h * rest), auditor = Auditor { rest: 1h * rest }
  clock = Clock.monotonic()
  for step in steps {
    latest = harbor.offers_made
    match step {
      :arrive(id, ship, spelling, from, extra_hours, is_tanker) => {
        class = if is_tanker { "tanker" } else { "cargo" }
        start = 1h * (from + 1)
        arrival =
          job("{id}", start, start + 1h * (1 + extra_hours), class, ship_name(ship, spelling))
        auditor.unsettled.push(arrival)
        harbor.arrive(arrival)
      }
      :move(which, spelling, from, extra_hours) => {
        was = auditor.pick(which) else continue
        ship = ship_name(unspelled(was).ship.to_int() else panic("it's a number"), spelling)
        start = 1h * (from + 1)
        moved = job(was.id, start, start + 1h * (1 + extra_hours), was.class, ship)
        auditor.unsettled.push(moved)
        harbor.ask_for(:move(moved))
        expect not harbor.events.any(event => event is :clashed(clash) and clash.known == was)
      }
      :cancel(which) => harbor.ask_for(:cancel(auditor.pick(which)?.id else continue))
      :extend(which, extra_hours) => {
        if auditor.booked.is_empty() { continue }
        booked = auditor.booked[which % auditor.booked.size]
        end = booked.job.end + 1h * (1 + extra_hours)
        expect (harbor.ask_to_extend(booked.job.id, end) is none)
          == auditor.could_extend(booked, end)
      }
      :reply(back, answer) =>
        harbor.hear_replies([Reply { offer: "run-{latest - back}", answer }], clock, auditor.now)
      :expire(back) => {
        harbor.start_clock("run-{latest - back}", clock)
        harbor.hear_replies([], clock + 5m, auditor.now)
      }
      :fail_to_page(back) => harbor.skip_unreachable("run-{latest - back}")
      :pass_an_hour => auditor.now += 1h
    }

    harbor.make_offers(auditor.now)
    for event in harbor.take_events() { auditor.see(event) }

    // No ship waits while a pilot could be asked.
    for job in auditor.unsettled {
      expect auditor.open.any(offer => offer.job == job) or auditor.next_in_turn(job) is none
    }
  }

  harbor.shut_down()
  for event in harbor.take_events() { auditor.see(event) }
  expect auditor.open.is_empty() and auditor.unsettled.is_empty()
}
