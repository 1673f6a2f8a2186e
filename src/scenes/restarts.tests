// What a run takes over from the runs before it.
import json
import server/scenarios { CommandResult, Peers, wait, write_file }
import /src/harbor/bookings_file {
  SavedBooking, add_booking, add_lines, booking_line, bookings_text, extension_line, flagged,
  overrunning, saved_bookings, under_way,
}
import /src/harbor/command {
  book, dispatch, end_input, pilots, send, set_clock, set_roster, start_dispatching, start_settled,
}
import /src/harbor/generated { Few }
import /src/harbor/input { arrivals, arrive, extend, extend_to }
import /src/harbor/output { job_in, outcome_of, sorted, story_of }
import /src/harbor/paging_service { FakePager, begin_outage, pages }
import /src/jobs { Job }
import /src/main { in_harbor }
import /src/rota { Pilot }
import /src/samples { job, march }

with scenarios
with Peers = FakePager {}

test "bookings and the rota carry over to the next run" {
  in_harbor(() => {
    _ = dispatch(arrive(job("a", 12h, 14h)))
    expect story_of(dispatch(arrive(job("a", 12h, 14h))).stdout).contains("repeated a")
    _ = dispatch(arrive(job("b", 35h, 36h)))
    _ = dispatch(arrive(job("c", 55h, 56h)))

    // It's ann's turn again, but she's resting.
    _ = dispatch(arrive(job("d", 23h, 24h)))
    expect pages() == "a ann confirmed, b bob confirmed, c cy confirmed, d bob confirmed"
  })
}

test "the next run knows a ship in another case, but not without its accents" {
  in_harbor(() => {
    _ = dispatch(arrive(job("a", ship: "Göta")))
    run = dispatch(arrivals([job("b", ship: "GÖTA"), job("c", ship: "Gota")]))
    expect story_of(run.stdout).starts_with("clashed b,") and run.exit_code == 1
    expect pages() == "a ann confirmed, c bob confirmed"
  })
}

test "a longer rest period applies to new jobs, and old ones stand" {
  in_harbor(() => {
    set_roster(pilots, tanker_pilots: ["bob", "cy"])
    _ = dispatch(arrivals([
      job("a", 12h, 13h, "tanker"),
      job("b", 12h, 13h, "tanker"),
      job("c", 23h, 24h, "tanker"),
    ]))
    run = dispatch(arrive(job("d", 41h, 42h, "tanker")), rest: 30h)
    expect story_of(run.stdout).contains("unfilled d nobody_free") and run.exit_code == 1
  })
}

// ## Releases and extensions

test "each start sends a release until its job is over, and never confirms or doubts the booking" {
  in_harbor(() => {
    _ = dispatch(arrive(job("a", 12h, 14h)))
    add_lines(flagged("released", bookings_text()))
    set_roster(["dee", "bob", "cy"])
    for _ in 0..3 {
      run = dispatch()
      expect story_of(run.stdout) == "release_sent a ann" and run.exit_code == 0
      wait(1h)
    }

    expect dispatch() == CommandResult {} and pages() == "a ann released"
  })
}

test "a start confirms an extended job once, with its last end, until that has passed" {
  in_harbor(() => {
    add_booking("ann", under_way)
    add_lines(extension_line(13h) + extension_line(15h))
    set_roster(["dee", "bob", "cy"])
    for time in [11h, 14h] {
      set_clock(time)
      process = start_settled()
      expect end_input(process) == 1
      expect story_of(process.stdout()) == "booking_in_doubt a ann not_on_roster, confirmed a ann"
      for event in ["booking_in_doubt", "confirmed"] {
        expect job_in(process, event, "job") == overrunning
      }
    }

    set_clock(15h)
    expect dispatch() == CommandResult {}
  })
}

test "a job can be extended twice, and has its last end after a crash" {
  in_harbor(() => {
    add_booking("ann", under_way)
    first = start_settled()
    expect send(first, extend("a", 13h) + extend("a", 15h)) == "extended a ann, extended a ann"
    expect job_in(first, "extended", "was") == Job { ..under_way, end: march(13h) }
    first.signal(:kill)
    expect first.wait_for_exit(1s) is not none
    set_clock(14h)

    second = start_settled()
    expect story_of(second.stdout()) == "confirmed a ann"
    expect json.decode<SavedBooking>(second.stdout())
      == SavedBooking { offer: "old-a", pilot: "ann", job: overrunning }
    expect send(second, arrivals([overrunning, under_way])) == "repeated a, clashed a"
    expect job_in(second, "clashed", "known") == overrunning
  })
}

test "an extension is of the booking that stands, and not of its id's released one" {
  in_harbor(() => {
    anns = booking_line("ann", under_way, offer: "older-a")
    add_lines(anns + flagged("released", anns))
    add_booking("bob", under_way)
    (story, exit_code) = outcome_of(dispatch(extend("a", 15h)))
    expect sorted(story) == "confirmed a bob, extended a bob, release_sent a ann" and exit_code == 0

    process = start_settled()
    expect sorted(story_of(process.stdout())) == "confirmed a bob, release_sent a ann"
    expect job_in(process, "release_sent", "job") == under_way
    expect job_in(process, "confirmed", "job") == overrunning
    book(process, job("b"), "ann")
    expect end_input(process) == 0
  })
}

test "an extension that's sent as the dispatcher starts isn't followed by the old end" {
  in_harbor(() => {
    add_booking("ann", under_way)
    run = dispatch(extend("a", 15h))
    expect story_of(run.stdout) == "extended a ann, confirmed a ann" and run.exit_code == 0
    expect json.decode<SavedBooking>(run.stdout.lines()[1]).job == overrunning
  })
}

test "the file opens with a booking that follows an extension by a shorter rest period" {
  in_harbor(() => {
    add_booking("ann", under_way)
    add_lines(extension_line(15h))
    Peers.rest = 2h
    process = start_settled(2h)
    book(process, job("b", 17h, class: "tanker"), "ann")
    expect end_input(process) == 0 and dispatch().exit_code == 0
  })
}

test "an end that's far off or finer than a millisecond is the same after a restart" {
  in_harbor(() => {
    add_booking("ann", under_way)
    line = extend_to("a", each("9999-12-31T23:59:59-12:00", "2099-03-01T12:00:00.000001Z"))
    expect story_of(dispatch(line).stdout) == "extended a ann, confirmed a ann"
    expect story_of(dispatch(line).stdout) == "repeated a, confirmed a ann"
  })
}

// ## Pilots who no longer fit the roster

test "a booking whose pilot has left the roster or lost its class is in doubt, and still stands" {
  in_harbor(() => {
    _ = dispatch(arrive(job("a", class: "tanker")))
    (names, reason) = each((pilots[1..], "not_on_roster"), (pilots[..], "not_qualified"))
    set_roster(names, tanker_pilots: ["cy"])

    run = dispatch(arrive(job("a", class: "tanker")))
    expect story_of(run.stdout) == "booking_in_doubt a ann {reason}, repeated a, confirmed a ann"
    expect run.exit_code == 1 and pages() == "a ann confirmed"

    doubt = json.decode<SavedBooking>(run.stdout.lines()[0])
    expect saved_bookings() == [doubt]
  })
}

test "a job that's over isn't in doubt, whatever has become of its pilot" {
  in_harbor(() => {
    _ = dispatch(arrive(job("a")))
    set_roster(["dee", "bob", "cy"])
    wait(24h)
    expect dispatch() == CommandResult {}
  })
}

// What has become of a pilot by the next run. Names and classes are compared exactly.
type Standing = as_before | gone | renamed | no_classes | other_class

fn roster_entry(pilot: Str, standing: Standing) -> Pilot? {
  match standing {
    :as_before => Pilot { name: pilot, classes: ["cargo"] }
    :gone => none
    :renamed => Pilot { name: pilot.upper_ascii(), classes: ["cargo"] }
    :no_classes => Pilot { name: pilot, classes: [] }
    :other_class => Pilot { name: pilot, classes: ["Cargo", "tanker"] }
  }
}

type Ending = input_ends | signal | signal_during_outage

test "however a run ends, it exits 0 only if each unfinished job's pilot still fits" (
  standings: [Standing; 3],
  hours_later: Few,
  ending: Ending,
) {
  in_harbor(() => {
    // The next run finds each of these still to come, under way or over. Ann has two of them.
    _ = dispatch(arrivals([
      job("a", 12h, 13h),
      job("b", 12h, 14h),
      job("c", 13h, 14h),
      job("d", 23h, 24h),
    ]))
    bookings = saved_bookings()
    listed = [0, 1, 2].filter_map(at => roster_entry(pilots[at], standings[at]))
    write_file("roster.json", json.encode(listed + [Pilot { name: "dee", classes: ["cargo"] }]))
    wait(1h * hours_later)

    if ending is :signal_during_outage { begin_outage(:down) }
    process = start_dispatching()
    wait(100ms)
    if ending is :input_ends { process.close_input() } else { process.signal(:term) }
    exit_code = process.wait_for_exit(1m)

    doubts = bookings.filter(booking => Clock.now() < booking.job.end).filter_map(booking => {
      about = "booking_in_doubt {booking.job.id} {booking.pilot}"
      match standings[try pilots.find(booking.pilot)] {
        :as_before => none
        :gone | :renamed => "{about} not_on_roster"
        :no_classes | :other_class => "{about} not_qualified"
      }
    })

    story = story_of(process.stdout()).split_text(", ")
    expect story.filter(line => line.starts_with("booking_in_doubt")).join(", ")
      == doubts.join(", ")
    expect exit_code
      == if doubts.is_empty() and ending is not :signal_during_outage { 0 } else { 1 }
    expect saved_bookings() == bookings
  })
}

test "an extension puts a job in doubt if it's no longer over and its pilot doesn't fit, but once" {
  in_harbor(() => {
    add_booking("ann", under_way)
    set_roster(["dee", "bob", "cy"])
    set_clock(each(11h, 14h))
    process = start_settled()
    set_clock(14h)
    expect send(process, extend("a", 13h)) == "extended a ann"
    _ = send(process, extend("a", 15h) + extend("a", 16h))
    expect story_of(process.stdout()).count("booking_in_doubt a ann not_on_roster") == 1
    expect end_input(process) == 1
  })
}
