// Starting with a bookings file that's in use, is damaged or breaks a rule.
import server/scenarios { Peers, wait }
import /src/harbor/bookings_file {
  add_booking, add_lines, booking_line, bookings_file, bookings_text, extension_line, flagged,
  saved_bookings, under_way, write_bookings,
}
import /src/harbor/command { dispatch, pilots, start_dispatching }
import /src/harbor/generated { Percent }
import /src/harbor/input { arrivals, arrive }
import /src/harbor/output { outcome_of, story_of }
import /src/harbor/paging_service { FakePager, pages }
import /src/main { in_harbor }
import /src/samples { job }

with scenarios
with Peers = FakePager {}

test "it doesn't start beside another dispatcher, or with bookings that conflict" {
  in_harbor(() => {
    first = start_dispatching(arrive(job("a")))
    wait(10s)
    second = dispatch(arrive(job("b")))
    expect second.exit_code == 2 and second.stderr.contains("another dispatcher")

    first.close_input()
    expect first.wait_for_exit(1s) == 0
    saved = bookings_text()
    write_bookings(saved + saved.replace(`"a"`, `"b"`))
    third = dispatch()
    expect third.exit_code == 2 and third.stderr.contains("conflicts")
  })
}

test "it doesn't start with a file that has two pilots on one ship, under two spellings" {
  in_harbor(() => {
    _ = dispatch(arrivals([job("first", ship: "Aurora"), job("second", ship: "Borealis")]))
    respelled = bookings_file().replace("Borealis", "AURORA")
    bad = respelled[..respelled.size - each(0, 1)]  // Not even a missing line break is mended.
    write_bookings(bad)
    run = dispatch()
    expect run.exit_code == 2 and run.stderr.contains("second") and bookings_file() == bad
  })
}

test "it doesn't start with a release that matches no booking" {
  in_harbor(() => {
    _ = dispatch(arrive(job("a")))
    booking = bookings_text()
    release = flagged("released", booking)
    bad = each(release, booking + release.replace("ann", "bob").trim())
    write_bookings(bad)
    run = dispatch()
    expect run.exit_code == 2 and run.stderr.contains("the saved release for a matches no booking")
    expect bookings_text() == bad and pages() == "a ann confirmed"
  })
}

test "it doesn't start with an extension that matches no booking, or breaks a rule" {
  in_harbor(() => {
    add_booking("ann", under_way)
    (booking, extension) = (booking_line("ann", under_way), extension_line(15h))
    next = booking_line("ann", job("b", 22h))
    (bad, problem) = each(
      (extension, "the saved extension for a"),
      (extension + booking, "the saved extension for a"),
      (booking + extension.replace("ann", "bob"), "the saved extension for a"),
      (booking + extension + extension_line(13h), "the saved extension for a"),
      (booking + extension + flagged("released", booking), "the saved extension for a"),
      (booking + next + extension, "the saved extension for a"),
      (booking + extension + next, "the saved booking for b"),
      (booking + extension + flagged("released", extension), "line 3 of the bookings file"),
    )
    write_bookings(bad)
    run = dispatch()
    expect run.exit_code == 2 and run.stderr.contains(problem)
    expect bookings_text() == bad and Peers.respond.calls.is_empty()
  })
}

// ## Damage

test "it doesn't start if the last line is cut short or has zeros in it, and says what to do" {
  in_harbor(() => {
    _ = dispatch(arrive(job("a")))
    good = bookings_file()
    (bad, line) = each((copy good[..good.size - 20], 1), (good + List.filled(40, u8(0)), 2))
    write_bookings(bad)

    calls = Peers.respond.calls.size
    run = dispatch(arrive(job("b")))
    expect run.exit_code == 2 and run.stdout == "" and Peers.respond.calls.size == calls
    expect run.stderr.contains("line {line} of the bookings file")
    expect run.stderr.contains(
      "check that booking with the pilots, and then mend or delete the line"
    )
    expect bookings_file() == bad
  })
}

test "a last booking that lacks only its line break still stands" {
  in_harbor(() => {
    Peers.usual_habit = :accepts(3s)
    _ = dispatch(arrive(job("a")))
    good = bookings_file()
    write_bookings(good[..good.size - 1])

    run = dispatch(arrive(job("b")))
    expect story_of(run.stdout) == "offered b bob, confirmed a ann, booked b bob, confirmed b bob"
    expect run.exit_code == 0 and saved_bookings().size == 2
    expect bookings_file().starts_with(good) and bookings_file().ends_with("\n")
  })
}

test "blank lines in the file are passed over and kept, and count toward a damaged line's number" {
  in_harbor(() => {
    add_lines("\n")
    add_booking("ann", job("a"))
    add_lines("\n")
    good = bookings_file()
    expect outcome_of(dispatch()) == ("confirmed a ann", 0) and bookings_file() == good

    add_lines("oops\n")
    bad = bookings_file()
    run = dispatch()
    expect run.exit_code == 2 and run.stderr.contains("line 4 of the bookings file")
    expect bookings_file() == bad
  })
}

type Damage = cut_off | zeroed | breaks_removed | breaks_changed

fn spoil(contents: [u8], damage: Damage) -> List<u8> {
  match damage {
    :cut_off => []
    :zeroed => List.filled(contents.size, u8(0))
    :breaks_removed => contents.replace("\n", "")
    :breaks_changed => contents.replace("\n", "\r")
  }
}

test "a damaged file is refused and left alone, unless every line that's left is a booking" (
  damage: Damage,
  from: Percent,
  length: Percent,
) {
  in_harbor(() => {
    _ = dispatch(arrivals([job("a"), job("b"), job("c")]))
    good = bookings_file()
    start = good.size * from / 100
    end = if damage is :cut_off { good.size } else { good.size * min(from + length, 100) / 100 }
    bad = concat([good[..start], spoil(good[start..end], damage), good[end..]])
    write_bookings(bad)

    run = dispatch()
    if run.exit_code == 2 {
      expect bookings_file() == bad and run.stdout == ""
    } else {
      expect bookings_file().starts_with(bad)
      expect story_of(run.stdout).count("confirmed") == saved_bookings().size
      expect damage is :cut_off or saved_bookings().size == 3
    }
  })
}

test "whatever fails, a start removes nothing from the file" {
  in_harbor(() => {
    _ = dispatch(arrivals([job("a"), job("b")]))
    good = bookings_file()
    found = good[..good.size - each(0, 1, 20)]
    write_bookings(found)

    _ = simulate(() => dispatch())
    expect bookings_file().starts_with(found)
  })
}
