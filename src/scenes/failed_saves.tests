// What happens when the bookings file can't be written, in that run and in the next.
import server/scenarios { FakeResponse, Peers, main_host, set_disk_fault, wait }
import /src/harbor/bookings_file {
  add_booking, add_lines, add_withdrawn_booking, booking_line, bookings_file, delete_lines_as_asked,
  extension_line, saved_bookings, under_way,
}
import /src/harbor/command {
  book, dispatch, end_input, move_from_ann, send, start_dispatching, start_settled,
  start_with_open_offer,
}
import /src/harbor/input { arrivals, arrive, cancel, extend, move }
import /src/harbor/output { count_of, goes_to, job_in, story_of }
import /src/harbor/paging_service { FakePager, begin_outage, pages }
import /src/main { in_harbor }
import /src/samples { job }

with scenarios
with Peers = FakePager {}

test "a booking that can't be saved isn't confirmed, and the dispatcher shuts down" {
  in_harbor(() => {
    Peers.usual_habit = :accepts(3s)
    Peers.habits["cy"] = :ignores
    process = start_dispatching(arrivals([job("a"), job("b"), job("c")]))
    wait(1s)
    set_disk_fault(each(:full, :error))
    expect process.wait_for_exit(10s) == 3
    expect story_of(process.stdout()).ends_with(
      "withdrawn a ann, unfilled a not_saved, withdrawn b bob, unfilled b not_saved, "
        + "withdrawn c cy, unfilled c shutdown"
    )
    expect pages() == "a ann withdrawn, b bob withdrawn, c cy withdrawn"
    set_disk_fault(:ok)
  })
}

test "a ship whose booking couldn't be saved isn't called booked if it's sent again" {
  in_harbor(() => {
    process = start_with_open_offer(job("a"))
    set_disk_fault(:full)

    // The withdrawal can't be paged, which keeps the dispatcher running.
    begin_outage(:pages_fail)
    wait(10s)
    process.type_text(arrive(job("a", ship: each("a", "A"))))
    expect process.wait_for_exit(1m) == 3
    expect story_of(process.stdout())
      == "offered a ann, withdrawn a ann, unfilled a not_saved, unfilled a not_saved, "
        + "withdrawal_failed a ann"
    set_disk_fault(:ok)
  })
}

test "a booking that couldn't be saved can't be canceled, and isn't called booked by a move" {
  in_harbor(() => {
    process = start_with_open_offer(job("a"))
    set_disk_fault(:full)
    begin_outage(:pages_fail)
    wait(10s)
    expect send(process, cancel("a") + move(job("a")))
      == "change_refused a unknown_id, unfilled a not_saved"
    set_disk_fault(:ok)
  })
}

test "a cancel that can't be saved is refused, and the booking stands" {
  in_harbor(() => {
    process = start_dispatching()
    book(process, job("a"), "ann")
    set_disk_fault(each(:full, :error))
    expect send(process, cancel("a")) == "change_refused a not_saved"
    expect process.exit_code() == 3 and pages() == "a ann confirmed"

    set_disk_fault(:ok)
    expect story_of(dispatch().stdout) == "confirmed a ann"
  })
}

test "an extension that can't be saved is refused, and the old end stands" {
  in_harbor(() => {
    add_booking("ann", under_way)
    process = start_settled()
    set_disk_fault(each(:full, :error))
    expect send(process, extend("a", 15h)) == "change_refused a not_saved"
      and process.exit_code() == 3

    set_disk_fault(:ok)
    restarted = start_settled()
    expect story_of(restarted.stdout()) == "confirmed a ann"
    expect job_in(restarted, "confirmed", "job") == under_way
  })
}

test "an edit that keeps the file's size fails the next save" {
  in_harbor(() => {
    process = start_dispatching()
    book(process, job("a"), "ann")
    edited = bookings_file().replace(`"ann"`, `"bob"`)

    // This writes over the file, as an editor that keeps it in place does.
    main_host().edit_disk(disk => disk.write_file("bookings.jsonl", edited))

    (line, expected) = each(
      (arrive(job("b")), "offered b bob, withdrawn b bob, unfilled b not_saved"),
      (cancel("a"), "change_refused a not_saved"),
    )
    expect send(process, line) == expected
    expect process.exit_code() == 3 and bookings_file() == edited
  })
}

// ## Taking the line back

fn tells_of_stuck_line(stderr: Str, noun: Str) -> Bool {
  stderr.contains("callout: can't save {noun}: ")
    and stderr.contains("callout: can't take {noun} back: ")
}

test "a booking that was written but not saved doesn't come back in the next run" {
  in_harbor(() => {
    first = simulate(
      replay: "error(FileInfo.stat, 3, failed(other)), error(Disk.size, 2, failed(other))",
      () => dispatch(arrive(job("a"))),
    )
    expect story_of(first.stdout) == "offered a ann, withdrawn a ann, unfilled a not_saved"
    expect story_of(dispatch(arrive(job("a"))).stdout)
      == "offered a ann, booked a ann, confirmed a ann"
  })
}

test "a run that can't take a booking back says which line to delete" {
  in_harbor(() => {
    first = simulate(
      replay: "error(FileInfo.stat, 4, failed(other)), error(Disk.size, 2, failed(other)), "
        + "error(Disk.truncate_and_reopen, 1, failed(other))",
      () => dispatch(arrive(job("a"))),
    )
    expect first.exit_code == 3 and saved_bookings().size == 1
    expect tells_of_stuck_line(first.stderr, "a booking")
    delete_lines_as_asked(first.stderr)
    expect story_of(dispatch(arrive(job("a"))).stdout)
      == "offered a ann, booked a ann, confirmed a ann"
  })
}

// In a run that's under way, these fail the next save once its line is written, and then the cut.
const stuck_line = "error(FileInfo.stat, 2, failed(other)), error(Disk.size, 1, failed(other)), "
  + "error(Disk.truncate_and_reopen, 1, failed(other))"

test "a run that can't take a release back says to delete that line, and not the booking's" {
  in_harbor(() => {
    process = start_dispatching(arrive(job("a")))
    wait(10s)
    story = simulate(replay: stuck_line, () => send(process, cancel("a")))
    expect story == "change_refused a not_saved" and process.exit_code() == 3
    expect saved_bookings().size == 2 and tells_of_stuck_line(process.stderr(), "a release")
    delete_lines_as_asked(process.stderr())
    expect story_of(dispatch().stdout) == "confirmed a ann"
  })
}

test "a run that can't take an extension back says to delete that line, and no other" {
  in_harbor(() => {
    add_booking("ann", under_way)
    add_lines(extension_line(13h))
    (saved, process) = (bookings_file(), start_settled())
    story = simulate(replay: stuck_line, () => send(process, extend("a", 15h)))
    expect story == "change_refused a not_saved" and saved_bookings().size == 3
    expect tells_of_stuck_line(process.stderr(), "an extension")
    delete_lines_as_asked(process.stderr())
    expect bookings_file() == saved
  })
}

// ## A line that was left over

test "a ship is reported if the file has a booking whose offer was withdrawn" {
  in_harbor(() => {
    first = start_with_open_offer(job("a"))
    first.signal(:term)
    expect first.wait_for_exit(1s) == 1 and pages() == "a ann withdrawn"

    // A disk leaves this if it fails during a save, and again as the line is taken back.
    add_lines(booking_line("ann", job("a"), Peers.offers.keys()[0]))
    second = start_dispatching()
    wait(5s)
    second.type_text(arrive(job("a", ship: each("a", "A"))))
    second.close_input()
    expect second.wait_for_exit(5s) == 1 and second.stderr().contains("delete its line")
    expect story_of(second.stdout())
      == "confirmation_failed a ann, unfilled a not_saved, unfilled a not_saved"
  })
}

test "a saved booking whose offer was withdrawn can be canceled, and its ship sent again" {
  in_harbor(() => {
    add_withdrawn_booking(job("a"))
    process = start_dispatching()
    expect send(process, "") == "confirmation_failed a ann, unfilled a not_saved"
    expect send(process, cancel("a")) == "released a ann, canceled a, release_sent a ann"
    book(process, job("a"), "ann")
    expect send(process, arrive(job("a"))) == "repeated a"
  })
}

test "a saved booking whose offer was withdrawn can be moved, but only to other times" {
  in_harbor(() => {
    add_withdrawn_booking(job("a"))
    process = start_dispatching()
    expect send(process, "") == "confirmation_failed a ann, unfilled a not_saved"
    expect send(process, move(job("a"))) == "unfilled a not_saved"
    expect move_from_ann(process, job("a", 15h)) == goes_to("a", "ann")
    expect end_input(process) == 1 and count_of(process, "release_sent") == 1
  })
}

test "a saved booking whose offer was withdrawn can't be extended" {
  in_harbor(() => {
    add_withdrawn_booking(under_way)
    process = start_settled()
    expect story_of(process.stdout()) == "confirmation_failed a ann, unfilled a not_saved"
    expect send(process, extend("a", each(12h, 15h))) == "change_refused a unknown_id"
  })
}

test "at a shutdown, a saved booking whose offer was withdrawn is unknown only after a failure" {
  in_harbor(() => {
    add_withdrawn_booking(job("a"))
    process = start_settled()

    // An offer that can't be withdrawn keeps the dispatcher running.
    Peers.failures["withdrawn"] = FakeResponse { status: 503 }
    Peers.habits["bob"] = :accepts(6s)
    expect send(process, arrive(job("b"))) == "offered b bob"
    does_disk_fail = each(true, false)
    if does_disk_fail { set_disk_fault(:full) } else { process.signal(:term) }
    wait(5s)
    expect send(process, cancel("a") + move(job("a", 15h)))
      == if does_disk_fail {
        "change_refused a unknown_id, clashed a"
      } else {
        "change_refused a shutdown, change_refused a shutdown"
      }

    set_disk_fault(:ok)
  })
}
