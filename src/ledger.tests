import system { FakeDisk }
import ./printer { LogLines }
import ./samples { job }

with Fs, Disk, FileInfo, FileControl = FakeDisk.new()
with LogLines = printer.new()

fn save(id: Str) {
  var (ledger, _) = Ledger.open("bookings")
  ledger.save(Offer { offer: "run-{id}", pilot: "ann", job: job(id, 1, 3) }, 8h)
}

fn saved_ids() -> Text {
  Ledger.open("bookings").1.map(booking => booking.job.id).join("")
}

test "a booking reads back" {
  save("a")
  expect Ledger.open("bookings").1
    == [Booking { offer: "run-a", pilot: "ann", job: job("a", 1, 3), rest: 8h }]
}

test "any bookings read back exactly, and in order" (bookings: List<Booking>) {
  for booking in bookings {
    var (ledger, _) = Ledger.open("bookings")
    ledger.save(
      Offer { offer: booking.offer, pilot: booking.pilot, job: booking.job },
      booking.rest,
    )
  }

  expect Ledger.open("bookings").1 == bookings
}

test "a last line that's cut short anywhere is dropped, unless it only lacks its newline" {
  save("a")
  save("b")
  contents = io.read("bookings")
  for missing in 1..=contents.size / 2 {
    io.save("bookings", contents[..contents.size - missing])
    save("c")
    expect saved_ids() == if missing == 1 { "abc" } else { "ac" }
  }
}

test "a last line with zeros in it is dropped" {
  save("a")
  io.save("bookings", concat([io.read("bookings"), List.filled(40, u8(0)), each("", "800}\n")]))
  save("b")
  expect saved_ids() == "ab"
}

test "other damage is refused, and the file is left alone" {
  save("a")
  good = io.read_text("bookings")
  bad = each("oops\n" + good, good + "\{\"offer\n", good + "\{\"offer\":1}", "some other file")
  io.save("bookings", bad)
  expect Ledger.open("bookings") fails LedgerError(:damaged(_, _))
  expect io.read_text("bookings") == bad
}

test "damage that runs over several bookings isn't taken for one torn line" {
  for id in ["a", "b", "c"] { save(id) }
  good = io.read("bookings")
  bad = each(List.filled(good.size, u8(0)), good.replace("\n", "\r"))
  io.save("bookings", bad)
  expect Ledger.open("bookings") fails LedgerError(:damaged(1, _))
  expect io.read("bookings") == bad
}

test "no record is shorter than min_record_bytes" {
  shortest = Record {
    offer: "00000000-0000-4000-8000-000000000000-1",
    pilot: "p",
    job: job("a", 1, 3, "c"),
    rest_seconds: 0s,
  }

  expect json.encode(shortest).size == min_record_bytes
}
