import ./samples { job, march, ship_name }

fn booking(pilot: Str, job: Job, rest: Rest = 8h) -> Booking {
  Booking { offer: "offer", pilot, job, rest }
}

fn with_ann_booked() -> Schedule {
  var schedule = Schedule()
  expect schedule.book(booking("ann", job("a", 20h, 22h)))
  schedule
}

test "exactly the rest period is enough, before or after" {
  var schedule = with_ann_booked()
  expect schedule.book(booking("ann", job("before", 10h, 12h)))
  expect schedule.book(booking("ann", job("after", 30h, 32h)))
}

test "a microsecond less isn't" {
  var schedule = with_ann_booked()
  expect not schedule.book(booking("ann", each(job("b", 10h, 12h), job("b", 30h, 32h)), 8h + 1us))
}

test "jobs can't overlap even with no rest period" {
  var schedule = with_ann_booked()
  (from, to) = each((19h, 21h), (20h, 22h), (21h, 23h), (19h, 23h))
  expect not schedule.book(booking("ann", job("b", from, to), 0s))
  expect schedule.book(booking("bob", job("b", from, to), 0s))
}

test "a ship gets one pilot for a visit, and can visit again" {
  var schedule = with_ann_booked()
  expect not schedule.book(booking("bob", job("a", 50h, 52h)))
  expect not schedule.book(booking("bob", Job { ..job("a", 21h, 23h), id: "other" }))
  expect schedule.book(booking("bob", Job { ..job("a", 22h, 24h), id: "other" }))
}

type Few = Int where 0 <= it <= 3
type Hour = Int where 0 <= it <= 12
data Attempt { pilot: Few, id: Hour, ship: Few, spelling: Few, from: Hour, extra_hours: Few }

// This counts hours, so it would catch a slip in the way that the claims compare times.
test "a booking is refused only if it breaks a rule" (attempts: List<Attempt>, rest: Few) {
  var schedule = Schedule(), ids = Set<Int>()
  var busy_pilots = Set<(Int, Int)>(), busy_ships = Set<(Int, Int)>()
  for attempt in attempts {
    to = attempt.from + 1 + attempt.extra_hours
    var is_allowed = not ids.has(attempt.id)
    for at in attempt.from..to {
      if busy_pilots.has((attempt.pilot, at)) or busy_ships.has((attempt.ship, at)) {
        is_allowed = false
      }
    }

    ship = ship_name(attempt.ship, attempt.spelling)
    wanted = job("{attempt.id}", 1h * attempt.from, 1h * to, ship: ship)
    expect schedule.book(booking("{attempt.pilot}", wanted, 1h * rest)) == is_allowed
    if not is_allowed { continue }

    ids.add(attempt.id)
    for at in attempt.from..to { busy_ships.add((attempt.ship, at)) }
    for at in attempt.from - rest..to + rest { busy_pilots.add((attempt.pilot, at)) }
  }
}

test "a released booking counts against nobody, and the others still do" {
  var schedule = with_ann_booked()
  later = booking("ann", Job { ..job("a", 40h, 42h), id: "later" })
  expect schedule.book(later)

  schedule.release(schedule.booking_of("a") else panic("a is booked"))
  expect schedule.bookings == [later] and schedule.booking_of("a") is none
  expect not schedule.book(booking("ann", job("b", 40h, 42h)))
  expect not schedule.book(booking("bob", job("a", 40h, 42h)))
  expect schedule.book(booking("ann", job("a", 20h, 22h)))
}

// ## Extensions

fn Schedule.extends_to(edit self, id: Str, end: Moment, rest: Rest = 8h) -> Bool {
  booked = @booking_of(id) else panic("it's booked")
  @extend(booked.extended_to(end, rest))
}

test "an extension keeps its place, and its new end counts against its pilot and its ship" {
  var schedule = with_ann_booked()
  expect schedule.book(booking("bob", job("b", 1h, 2h))) and schedule.extends_to("a", march(25h))
  expect schedule.bookings.map(each => each.job) == [job("a", 20h, 25h), job("b", 1h, 2h)]
  expect not schedule.book(booking("ann", job("c", 32h, 34h)))
  expect not schedule.book(booking("cy", Job { ..job("a", 24h, 26h), id: "c" }))
  expect schedule.book(booking("ann", job("c", 33h, 34h)))
}

test "an extension can reach the pilot's rest or the ship's next visit, but not into or over them" {
  var schedule = with_ann_booked()
  expect schedule.book(
    each(booking("ann", job("b", 33h, 34h)), booking("bob", Job { ..job("a", 25h, 26h), id: "b" }))
  )
  before = copy schedule.bookings
  expect not schedule.extends_to("a", each(march(25h) + 1us, march(100h)))
  expect schedule.bookings == before and schedule.extends_to("a", march(25h))
}

test "an extension may use a shorter rest period than the next job was booked with" {
  var schedule = with_ann_booked()
  expect schedule.book(booking("ann", job("b", 30h, 32h)))
  expect schedule.extends_to("a", march(28h), rest: 2h)
}

test "an extension changes nothing but a booking's end" {
  var schedule = with_ann_booked()
  longer = schedule.bookings[0].extended_to(march(25h), 8h)
  expect not schedule.extend(
    each(
      Booking { ..longer, pilot: "bob" },
      Booking { ..longer, offer: "other" },
      Booking { ..longer, rest: 9h },
      Booking { ..longer, job: job("b", 20h, 25h) },
      Booking { ..longer, job: job("a", 19h, 25h) },
      Booking { ..longer, job: job("a", 20h, 22h) },
      Booking { ..longer, job: job("a", 20h, 25h, "tanker") },
    )
  )
}
