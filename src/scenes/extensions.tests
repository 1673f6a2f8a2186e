// Giving a later end to a job that has started.
import json
import server/scenarios { Peers, wait }
import /src/harbor/bookings_file {
  SavedBooking, add_booking, booking_line, bookings_file, bookings_text, delete_lines_as_asked,
  extension_line, overrunning, saved_bookings, under_way,
}
import /src/harbor/command { book, dispatch, end_input, send, set_clock, start_settled }
import /src/harbor/generated { dispatch_after_failures }
import /src/harbor/input { arrive, cancel, extend, extend_to, move }
import /src/harbor/output { job_in, latest_line, sorted, story_of }
import /src/harbor/paging_service { FakePager, begin_outage, pages }
import /src/jobs { Job }
import /src/main { in_harbor }
import /src/samples { job, march }

with scenarios
with Peers = FakePager {}

fn add_bookings_for_bob_and_cy() {
  add_booking("bob", job("b", day: 3))
  add_booking("cy", job("c", day: 4))
}

test "an extension is saved and reported, pages nobody, and can be repeated" {
  in_harbor(() => {
    add_booking("ann", under_way)
    process = start_settled()
    expect send(process, extend("a", 15h)) == "extended a ann"
    expect json.decode<SavedBooking>(latest_line(process, "extended"))
      == SavedBooking { offer: "old-a", pilot: "ann", job: overrunning }
    expect job_in(process, "extended", "was") == under_way

    expect send(process, extend_to("a", "2099-03-01T16:00:00+01:00")) == "repeated a"
    expect job_in(process, "repeated", "job") == overrunning
    expect end_input(process) == 0 and Peers.respond.calls.size == 1
    expect bookings_text() == booking_line("ann", under_way) + extension_line(15h)
  })
}

test "a job that's over can be extended" {
  in_harbor(() => {
    add_booking("ann", under_way)
    set_clock(16h)
    run = dispatch(extend("a", each(15h, 17h)))
    expect story_of(run.stdout) == "extended a ann"
    expect run.exit_code == 0 and Peers.respond.calls.is_empty()
  })
}

test "an extension isn't another turn, with or without a restart or a release" {
  in_harbor(() => {
    add_booking("ann", under_way)
    add_bookings_for_bob_and_cy()
    var process = start_settled()
    expect send(process, extend("a", 15h)) == "extended a ann"
    if each(true, false) {
      expect end_input(process) == 0
      process = start_settled()
    }

    book(process, job("d", day: 9), "ann")
    _ = send(process, cancel("d"))
    book(process, job("e", day: 9), "ann")
  })
}

// ## Those that change nothing

test "an extension that's rejected pages nobody, and leaves the file alone" {
  in_harbor(() => {
    add_booking("ann", under_way)
    add_bookings_for_bob_and_cy()
    (saved, process) = (bookings_file(), start_settled())
    for (line, expected) in [
      (extend("z", 15h), "change_refused z unknown_id"),
      (extend("b", 48h + 17h), "change_refused b not_started"),
      (extend("a", 11h + 30m), "change_refused a not_later"),
      (extend("a", 9h), "change_refused a not_later"),
      (cancel("a").replace("cancel", "extend"), "invalid"),
      (extend_to("a", "soon"), "invalid"),
      (move(overrunning), "change_refused a already_started"),
      (arrive(under_way), "repeated a"),
    ] {
      expect send(process, line) == expected
    }

    expect end_input(process) == 1 and bookings_file() == saved and Peers.respond.calls.size == 3
  })
}

test "an extension's first reason is reported, even during a shutdown" {
  in_harbor(() => {
    add_booking("ann", under_way)
    add_bookings_for_bob_and_cy()
    process = start_settled()

    // An offer that can't be withdrawn keeps the dispatcher running.
    begin_outage(:pages_fail)
    expect send(process, arrive(job("d", day: 2))) == "offered d ann"
    expect send(process, extend("d", 24h + 16h)) == "change_refused d not_started"
    process.signal(:term)
    wait(1s)

    (line, expected) = each(
      (extend("b", 48h + 16h), "repeated b"),
      (extend("d", 24h + 17h), "change_refused d unknown_id"),
      (extend("b", 9h), "change_refused b not_started"),
      (extend("a", 9h), "change_refused a not_later"),
      (extend("a", 15h), "change_refused a shutdown"),
    )
    expect send(process, line) == expected and saved_bookings().size == 3
  })
}

// ## Those that meet other jobs

test "an extension can't run into its pilot's rest or its ship's next visit, until that's canceled" {
  in_harbor(() => {
    add_booking("ann", under_way)
    (pilot, next, reason) = each(
      ("ann", job("b", 23h), "pilot_not_free"),
      ("bob", job("b", 13h, ship: "AURORA"), "ship_not_free"),
    )
    add_booking(pilot, next)
    (saved, process) = (bookings_file(), start_settled())
    for until in [13h + 1ms, 24h, 100h] {
      expect send(process, extend("a", until)) == "change_refused a {reason}"
    }

    expect bookings_file() == saved
    expect send(process, extend("a", 13h)) == "extended a ann"
    _ = send(process, cancel("b"))
    expect send(process, extend("a", 24h)) == "extended a ann" and end_input(process) == 1
    expect sorted(story_of(start_settled().stdout())) == "confirmed a ann, release_sent b {pilot}"
  })
}

test "a late acceptance can't cut into the rest after an extension, and nor can the next run" {
  in_harbor(() => {
    add_booking("ann", under_way)
    Peers.habits["ann"] = :accepts(6s)
    process = start_settled()
    expect send(process, arrive(job("b", 22h, class: "tanker"))) == "offered b ann"
    expect send(process, extend("a", 15h))
      == "extended a ann, withdrawn b ann, unfilled b nobody_accepted"
    expect end_input(process) == 1 and pages() == "a ann confirmed, b ann withdrawn"

    Peers.habits["ann"] = :accepts(0s)
    restarted = start_settled()
    expect send(restarted, arrive(job("b", 24h, class: "tanker"))) == "unfilled b nobody_free"
    book(restarted, job("b", 25h, class: "tanker"), "ann")
  })
}

test "an extension needs this run's rest after it, and the file then opens with any other" {
  in_harbor(() => {
    add_booking("ann", under_way)
    add_booking("ann", job("before", -2h))
    add_booking("ann", job("after", 26h))
    (rest, limit) = each((2h, 24h), (12h, 14h))
    process = start_settled(rest)
    expect send(process, extend("a", limit + 1m)) == "change_refused a pilot_not_free"
    expect send(process, extend("a", limit)) == "extended a ann" and end_input(process) == 1
    expect send(start_settled(each(1h, 20h)), extend("a", limit)) == "repeated a"
  })
}

// ## Through any failure

test "whatever fails, an extension that was reported stands, and one that was refused doesn't" {
  set_time_limit(120s)
  in_harbor(() => {
    add_booking("ann", under_way)
    add_bookings_for_bob_and_cy()
    lines = extend("a", 13h) + extend("a", 14h) + extend("a", 15h)
    troubled = simulate(() => dispatch(lines))
    delete_lines_as_asked(troubled.stderr)
    expect dispatch_after_failures([]).exit_code == 0

    // The arrival's clash shows the end that stands.
    process = start_settled()
    expect send(process, arrive(Job { ..under_way, end: march(11h) })) == "clashed a"
    end = job_in(process, "clashed", "known").end
    story = story_of(troubled.stdout)
    expect end >= march(12h + 1h * story.count("extended"))
    expect end <= march(15h - 1h * story.count("change_refused"))
    book(process, job("d", day: 9), "ann")
  })
}
