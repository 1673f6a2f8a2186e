import file_details
import system { FakeDisk }
import ./printer { LogLines }
import ./samples { job }

with Fs, Disk, FileInfo, FileControl = FakeDisk.new()
with LogLines = printer.new()

fn booking(id: Str) -> Booking {
  Booking { offer: "run-{id}", pilot: "ann", job: job(id, 1h, 3h), rest: 8h }
}

fn save(id: Str) {
  var (ledger, _) = Ledger.open("bookings")
  ledger.end_last_line()
  ledger.save(:booking, booking(id))
}

fn saved_ids() -> Text {
  Ledger.open("bookings").1.bookings_and_extensions.map(booking => booking.job.id).join("")
}

test "a booking reads back" {
  save("a")
  expect Ledger.open("bookings").1 == History { bookings_and_extensions: [booking("a")] }
}

test "any bookings, extensions and releases read back exactly, and in order" (
  lines: List<(Booking, Bool)>,
) {
  var expected = History {}
  for (booking, is_release) in lines {
    var (ledger, _) = Ledger.open("bookings")
    if booking.is_extended {
      ledger.save(:extension, booking)
      expected.bookings_and_extensions.push(booking)
    } else if is_release {
      ledger.save(:release, booking)
      expected.releases.push(booking)
    } else {
      ledger.save(:booking, booking)
      expected.bookings_and_extensions.push(booking)
    }
  }

  expect Ledger.open("bookings").1 == expected
}

test "a last line that's cut short anywhere is refused, unless it only lacks its newline" {
  save("a")
  save("b")
  contents = io.read("bookings")
  for missing in 2..contents.size / 2 {
    bad = contents[..contents.size - missing]
    io.save("bookings", bad)
    expect Ledger.open("bookings") fails LedgerError(:damaged(2, _))
    expect io.read("bookings") == bad
  }

  io.save("bookings", contents[..contents.size - 1])
  save("c")
  expect saved_ids() == "abc"
}

test "a last line with a zero anywhere in it is refused" {
  save("a")
  save("b")
  contents = io.read("bookings")
  for at in contents.size / 2..contents.size {
    bad = concat([contents[..at], [u8(0)], contents[at + 1..]])
    io.save("bookings", bad)
    expect Ledger.open("bookings") fails LedgerError(:damaged(2, _))
    expect io.read("bookings") == bad
  }
}

test "zeros after the last booking are refused, however few or many" {
  save("a")
  zeros = List.filled(each(1, 40, 4096), u8(0))
  bad = concat([io.read("bookings"), zeros, each("", "\n", "800}\n")])
  io.save("bookings", bad)
  expect Ledger.open("bookings") fails LedgerError(:damaged(2, _))
  expect io.read("bookings") == bad
}

test "other damage is refused, and the file is left alone" {
  save("a")
  good = io.read_text("bookings")
  bad = each("oops\n" + good, good + "\{\"offer\n", good + "\{\"offer\":1}", "some other file")
  io.save("bookings", bad)
  expect Ledger.open("bookings") fails LedgerError(:damaged(_, _))
  expect io.read_text("bookings") == bad
}

test "damage that runs over several bookings is refused too" {
  for id in ["a", "b", "c"] { save(id) }
  good = io.read("bookings")
  bad = each(List.filled(good.size, u8(0)), good.replace("\n", "\r"))
  io.save("bookings", bad)
  expect Ledger.open("bookings") fails LedgerError(:damaged(1, _))
  expect io.read("bookings") == bad
}

type Few = Int where 0 <= it <= 3

fn Ledger.try_to_save(edit self, kind: LineKind) -> Bool {
  @save(kind, Booking { ..booking("a"), is_extended: kind is :extension }) catch _ { return false }
  true
}

// Opens a file that has a booking, and saves some more to it.
fn ledger_after(saves: Few) -> Ledger {
  save("first")
  if each(true, false) { Fs.write_file("bookings", io.read("bookings").trim()) }
  var (ledger, _) = Ledger.open("bookings")
  ledger.end_last_line()
  for _ in 0..saves { expect ledger.try_to_save(:booking) }
  ledger
}

type Edit = change_a_byte | swap_two_parts | cut | add_a_line | replace_the_file

test "after any edit, the next save fails and leaves the file as it was edited" (
  saves: Few,
  change: Edit,
  place: u16,
  is_time_put_back: Bool,
  next: LineKind,
) {
  var ledger = ledger_after(saves)
  (found, modified) = (io.read("bookings"), ledger.log.file.stat().modified)
  at = 1 + Int(place) % (found.size - 1)
  edited = match change {
    :change_a_byte => concat([found[..at], [found[at] ^ 1], found[at + 1..]])
    :swap_two_parts => concat([found[at..], found[..at]])
    :cut => copy found[..at]
    :add_a_line => concat([found, "\n"])
    :replace_the_file => copy found
  }

  if change is :replace_the_file {
    io.save("bookings", edited)
  } else {
    Fs.write_file("bookings", edited)
  }

  if is_time_put_back { file_details.set_times("bookings", modified, modified) }
  expect not ledger.try_to_save(next) and io.read("bookings") == edited
}

test "a file that has only been touched since the last save is still saved to" {
  var ledger = ledger_after(each(1, 2))
  Fs.write_file("bookings", io.read("bookings"))
  file_details.chmod("bookings", 0o600)
  expect ledger.try_to_save(each(LineKind.all))
}
