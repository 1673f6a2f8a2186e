// Moving and canceling ships that are booked or being searched for.
import json
import server/scenarios { HostProcess, Peers, wait }
import /src/harbor/bookings_file {
  SavedBooking, add_booking, add_lines, bookings_file, delete_lines_as_asked, extension_line,
  is_release, saved_bookings, saved_lines, under_way,
}
import /src/harbor/command {
  book, dispatch, end_input, move_from_ann, pilots, send, set_clock, start_dispatching,
  start_settled,
}
import /src/harbor/generated {
  Shift, Temper, Visit, dispatch_after_failures, jobs_for, set_up_rivals, short_offer_time,
}
import /src/harbor/input { arrivals, arrive, cancel, move, with_action }
import /src/harbor/output { goes_to, job_in, sorted, story_of }
import /src/harbor/paging_service {
  FakePager, Habit, begin_outage, confirmed_jobs, confirmed_offers, first_try, pages,
}
import /src/jobs { Job }
import /src/main { in_harbor }
import /src/samples { job, march }

with scenarios
with Peers = FakePager {}

// Ann has declined `a`, and bob's offer is open.
fn start_with_offer_to_bob() -> HostProcess {
  Peers.habits = Map.of_pairs([("ann", Habit.declines(0s)), ("bob", Habit.ignores)])
  process = start_dispatching()
  expect send(process, arrive(job("a"))) == "offered a ann, declined a ann, offered a bob"
  process
}

// ## Canceling

test "a canceled booking frees its pilot and its id, also after a restart" {
  in_harbor(() => {
    first = start_dispatching()
    book(first, job("a"), "ann")
    expect send(first, cancel("a")) == "released a ann, canceled a, release_sent a ann"
    expect pages() == "a ann released"

    lines = first.stdout().lines()
    for at in [3, 5] {
      expect json.decode<SavedBooking>(lines[at]) == saved_bookings()[0]
    }

    expect lines[4].ends_with(
      `"job":{"id":"a","ship":"a","class":"cargo",`
        + `"start":"2099-03-01T14:00:00.000Z","end":"2099-03-01T16:00:00.000Z"}}`
    )

    book(first, job("b"), "ann")
    expect end_input(first) == 0

    second = start_dispatching()
    expect sorted(send(second, "")) == "confirmed b ann, release_sent a ann"
    book(second, job("a"), "bob")
  })
}

test "a cancel gives the pilot their turn back, with or without a restart" {
  in_harbor(() => {
    var process = start_dispatching()
    for at, id in ["a", "b", "c", "d"] { book(process, job(id, day: 1 + at), pilots[at % 3]) }
    for id in ["c", "a"] { _ = send(process, cancel(id)) }
    if each(true, false) {
      expect end_input(process) == 0
      process = start_dispatching()
      wait(5s)
    }

    for at, pilot in ["cy", "bob", "ann"] { book(process, job("v{at}", day: 5 + at), pilot) }
  })
}

test "a cancel ends a search, and a late acceptance comes to nothing" {
  in_harbor(() => {
    process = start_with_offer_to_bob()
    expect send(process, cancel("a")) == "withdrawn a bob, canceled a"
    Peers.habits["bob"] = :accepts(0s)
    expect send(process, "") == "" and pages() == "a ann withdrawn, a bob withdrawn"
    expect end_input(process) == 0 and bookings_file().is_empty()
  })
}

test "a cancel comes out right however close it is to an acceptance or a confirmation" {
  in_harbor(() => {
    process = start_dispatching()
    for delay in 0..40 {
      id = "v{delay}"
      seen = process.stdout().size
      process.type_text(arrive(job(id)))
      wait(250us * delay)
      _ = send(process, cancel(id))
      story = story_of(process.stdout()[seen..]).replace(" {id}", "").replace(" ann", "")
      expect story is "canceled" | "offered, withdrawn, canceled"
        | "offered, booked, released, canceled, release_sent"
        | "offered, booked, confirmed, released, canceled, release_sent"
    }

    expect end_input(process) == 0 and standing_bookings().is_empty()
    expect Peers.offers.all((_, offer) => offer.status is "withdrawn" | "released")
  })
}

// ## Moving

test "a moved booking is offered to its own pilot first, and the move can be repeated" {
  in_harbor(() => {
    (was, job) = (job("a"), job("a", 15h))
    process = start_dispatching()
    book(process, was, "ann")
    expect move_from_ann(process, job) == goes_to("a", "ann")
    expect job_in(process, "moved", "job") == job and job_in(process, "moved", "was") == was
    expect pages() == "a ann confirmed, a ann released" and confirmed_jobs("ann") == [job]
    expect send(process, move(job)) == "repeated a" and end_input(process) == 0
  })
}

test "a move's release keeps the ship's old spelling, and its new booking has the new one" {
  in_harbor(() => {
    was = job("a", ship: "Nordic Star")
    moved = job("a", 15h, ship: "NORDIC  STAR")
    process = start_dispatching()
    book(process, was, "ann")
    expect move_from_ann(process, moved) == goes_to("a", "ann") and end_input(process) == 0
    expect saved_bookings().map(booking => booking.job) == [was, was, moved]
    expect first_try("a", "released").text_at("job.ship") == was.ship
    expect confirmed_jobs("ann") == [moved]
  })
}

test "a pilot who declines the new times has their turn back" {
  in_harbor(() => {
    process = start_dispatching()
    book(process, job("a"), "ann")
    Peers.habits["ann"] = :declines(0s)
    expect move_from_ann(process, job("a", 15h))
      == "offered a ann, declined a ann, " + goes_to("a", "bob")
    Peers.habits["ann"] = :accepts(0s)
    book(process, job("b", day: 5), "ann")
  })
}

test "a move can't cut into its pilot's rest, and once it's unfilled a move is an arrival" {
  in_harbor(() => {
    (a, b) = (job("a", class: "tanker"), job("b", 4h, class: "tanker", day: 2))
    process = start_dispatching()
    for job in [a, b] { book(process, job, "ann") }
    expect move_from_ann(process, job("a", 16h, class: "tanker")) == goes_to("a", "ann")
    expect move_from_ann(process, job("a", 16h + 1m, class: "tanker")) == "unfilled a nobody_free"
    expect confirmed_jobs("ann") == [b]
    expect send(process, move(a)) == goes_to("a", "ann") and end_input(process) == 1
  })
}

test "a move starts a search again, and a late acceptance of the old times comes to nothing" {
  in_harbor(() => {
    process = start_with_offer_to_bob()
    Peers.habits["ann"] = :ignores
    expect send(process, move(job("a", 19h))) == "withdrawn a bob, moved a, offered a ann"
    Peers.habits["bob"] = :accepts(0s)
    expect send(process, "") == "" and bookings_file().is_empty()
    expect Peers.offers.any((_, offer) => offer.pilot == "bob" and offer.answer == "accepted")
    expect pages() == "a ann open, a ann withdrawn, a bob withdrawn"
  })
}

// ## Those that change nothing

test "a move or a cancel that's rejected pages nobody, and leaves the file alone" {
  in_harbor(() => {
    a = job("a", ship: "Aurora", day: 2)
    b = job("b", 18h, ship: "Aurora", day: 2)
    first = start_dispatching()
    for at, job in [a, b, job("c", 12h, 14h)] { book(first, job, pilots[at]) }
    expect end_input(first) == 0
    wait(2h)

    (saved, calls) = (bookings_file(), Peers.respond.calls.size)
    process = start_dispatching()
    expect sorted(send(process, "")) == "confirmed a ann, confirmed b bob, confirmed c cy"
    for (line, known) in [
      (move(job("a", 17h, ship: "AURORA", day: 2)), b),
      (move(Job { ..a, class: "tanker" }), a),
      (arrive(job("a", 15h, ship: "Aurora", day: 2)), a),
    ] {
      expect send(process, line) == "clashed a" and job_in(process, "clashed", "known") == known
    }

    expect send(process, move(job("a", 10h, ship: "Aurora"))) == "change_refused a too_late"
    expect send(process, cancel("c")) == "change_refused c already_started"
    expect send(process, move(job("c", 36h, 38h))) == "change_refused c already_started"
    expect send(process, cancel("z")) == "change_refused z unknown_id"
    expect send(process, with_action(`"delay"`, a)) == "invalid"
    expect end_input(process) == 1
    expect bookings_file() == saved and Peers.respond.calls.size == calls + 3
  })
}

test "the first reason that applies is reported, even during a shutdown" {
  in_harbor(() => {
    begun = Job { ..job("begun", 12h, 14h), start: Clock.now() + 1m }
    process = start_dispatching(arrivals([begun, job("a", 12h, 14h)]))
    wait(2m)

    // An offer that can't be withdrawn keeps the dispatcher running.
    begin_outage(:pages_fail)
    _ = send(process, arrive(job("b", 12h, 14h)))
    process.signal(:term)
    wait(1s)

    (line, expected) = each(
      (move(begun), "repeated begun"),
      (move(Job { ..begun, class: "tanker" }), "clashed begun"),
      (move(job("a", 9h, 10h, ship: "other")), "clashed a"),
      (cancel("b"), "change_refused b unknown_id"),
      (move(job("begun", 9h, 10h)), "change_refused begun already_started"),
      (move(job("a", 9h, 10h)), "change_refused a too_late"),
      (move(job("a", 13h, 15h)), "change_refused a shutdown"),
      (cancel("a"), "change_refused a shutdown"),
      (move(job("b", 13h, 15h)), "unfilled b shutdown"),
    )
    expect send(process, line) == expected and saved_bookings().size == 2
  })
}

test "an extended job can't be moved or canceled, even if the clock is set back" {
  in_harbor(() => {
    add_booking("ann", under_way)
    add_lines(extension_line(15h))
    set_clock(9h)
    expect send(start_settled(), each(cancel("a"), move(Job { ..under_way, end: march(16h) })))
      == "change_refused a already_started"
  })
}

// ## Through any failure

// Follows the file a line at a time, and checks that the rules held after each.
fn standing_bookings() -> List<SavedBooking> {
  var standing = List<SavedBooking>()
  for line in saved_lines() {
    booking = json.decode<SavedBooking>(line)
    if is_release(line) {
      _ = standing.remove(standing.find(booking) else panic("a release follows its booking"))
      continue
    }

    for other in standing {
      expect other.job.ship != booking.job.ship
      expect other.pilot != booking.pilot or Peers.leaves_rest(other.job, booking.job)
    }

    standing.push(booking)
  }

  standing
}

type Fate = kept | canceled | delayed(hours: Shift)
type Fates = List<(Visit, Fate)> where 2 <= it.size <= 4

// Books the ships, and changes them while things fail. Then it restarts, and sends the changes
// again.
fn change_through_failures(fates: [(Visit, Fate)]) {
  jobs = jobs_for(fates.map(((visit, _)) => visit))
  _ = dispatch(arrivals(jobs), offer_time: short_offer_time)
  booked = standing_bookings()

  var changes = "", wanted = List<Job>()
  for at, job in jobs {
    match fates[at].1 {
      :kept => {
        changes.add(arrive(job))
        wanted.push(job)
      }
      :canceled => changes.add(cancel(job.id))
      :delayed(hours) => {
        moved = Job { ..job, start: job.start + 1h * hours, end: job.end + 1h * hours }
        changes.add(move(moved))
        wanted.push(moved)
      }
    }
  }

  Peers.changing = jobs.filter(job => not wanted.has(job))
  troubled = simulate(() => dispatch(changes, offer_time: short_offer_time))
  delete_lines_as_asked(troubled.stderr)
  expect dispatch_after_failures([]).exit_code == 0
  expect_pilots_to_know_what_is_saved()

  story = story_of(troubled.stdout)
  for booking in booked {
    is_standing = standing_bookings().has(booking)
    if story.contains("released {booking.job.id}") { expect not is_standing }
    if wanted.has(booking.job) or story.contains("change_refused {booking.job.id}") {
      expect is_standing
    }
  }

  last_story = story_of(dispatch(changes, offer_time: short_offer_time).stdout)
  expect_pilots_to_know_what_is_saved()
  filled = standing_bookings().map(booking => booking.job)
  expect filled.all(job => wanted.has(job))
  for job in wanted {
    expect filled.has(job) != last_story.contains("unfilled {job.id}")
  }
}

fn expect_pilots_to_know_what_is_saved() {
  standing = standing_bookings()
  expect standing.map(booking => booking.offer).sorted() == confirmed_offers().sorted()
  for id, offer in Peers.offers {
    was_released =
      saved_bookings().any(booking => booking.offer == id and not standing.has(booking))
    expect (offer.status == "released") == was_released
  }
}

test "whatever fails, a booking stands until its release is saved, and never comes back" {
  set_time_limit(120s)
  visit = Visit { shift: 0, extra_hours: 1, is_tanker: false }
  in_harbor(() => {
    set_up_rivals()
    change_through_failures([(visit, :delayed(1)), (visit, :canceled), (visit, :kept)])
  })
}

test "whatever fails, any moves and cancels can be sent again" (fates: Fates, temper: Temper) {
  set_time_limit(120s)
  in_harbor(() => {
    set_up_rivals(temper)
    change_through_failures(fates)
  })
}
