import ./samples { hour, job, ship_name }

fn booking(pilot: Str, job: Job, rest: Rest = 8h) -> Booking {
  Booking { offer: "offer", pilot, job, rest }
}

fn with_ann_booked() -> Schedule {
  var schedule = Schedule()
  expect schedule.book(booking("ann", job("a", 20, 22)))
  schedule
}

test "exactly the rest period is enough, before or after" {
  var schedule = with_ann_booked()
  expect schedule.book(booking("ann", job("before", 10, 12)))
  expect schedule.book(booking("ann", job("after", 30, 32)))
}

test "a microsecond less isn't" {
  var schedule = with_ann_booked()
  expect not schedule.book(booking("ann", each(job("b", 10, 12), job("b", 30, 32)), 8h + 1us))
}

test "jobs can't overlap even with no rest period" {
  var schedule = with_ann_booked()
  (from, to) = each((19, 21), (20, 22), (21, 23), (19, 23))
  expect not schedule.book(booking("ann", job("b", from, to), 0s))
  expect schedule.book(booking("bob", job("b", from, to), 0s))
}

test "a ship gets one pilot for a visit, and can visit again" {
  var schedule = with_ann_booked()
  expect not schedule.book(booking("bob", job("a", 50, 52)))
  expect not schedule.book(booking("bob", Job { ..job("a", 21, 23), id: "other" }))
  expect schedule.book(booking("bob", Job { ..job("a", 22, 24), id: "other" }))
}

type Few = Int where 0 <= it <= 3
type Hour = Int where 0 <= it <= 12
data Attempt { pilot: Few, id: Hour, ship: Few, spelling: Few, from: Hour, extra_hours: Few }

// This counts hours, so it would catch a slip in the way that the claims compare times.
test "a booking is refused only if it breaks a rule" (attempts: List<Attempt>, rest: Few) {
  var schedule = Schedule(), ids = Set<Int>()
  var busy_pilots = Set<(Int, Int)>(), busy_ships = Set<(Int, Int)>()
  for attempt in attempts {
    to = attempt.from + 1 + attempt.extra_hours
    var is_allowed = not ids.has(attempt.id)
    for at in attempt.from..to {
      if busy_pilots.has((attempt.pilot, at)) or busy_ships.has((attempt.ship, at)) {
        is_allowed = false
      }
    }

    ship = ship_name(attempt.ship, attempt.spelling)
    wanted = Job { ..job("{attempt.id}", attempt.from, to), ship }
    expect schedule.book(booking("{attempt.pilot}", wanted, 1h * rest)) == is_allowed
    if not is_allowed { continue }

    ids.add(attempt.id)
    for at in attempt.from..to { busy_ships.add((attempt.ship, at)) }
    for at in attempt.from - rest..to + rest { busy_pilots.add((attempt.pilot, at)) }
  }
}

test "a released booking counts against nobody, and the others still do" {
  var schedule = with_ann_booked()
  later = booking("ann", Job { ..job("a", 40, 42), id: "later" })
  expect schedule.book(later)

  schedule.release(schedule.booking_of("a") else panic("a is booked"))
  expect schedule.bookings == [later] and schedule.booking_of("a") is none
  expect not schedule.book(booking("ann", job("b", 40, 42)))
  expect not schedule.book(booking("bob", job("a", 40, 42)))
  expect schedule.book(booking("ann", job("a", 20, 22)))
}

// ## Extensions

fn Schedule.extends_to(edit self, id: Str, end: Moment, rest: Rest = 8h) -> Bool {
  booked = @booking_of(id) else panic("it's booked")
  @extend(booked.extended_to(end, rest))
}

test "an extension keeps its place, and its new end counts against its pilot and its ship" {
  var schedule = with_ann_booked()
  expect schedule.book(booking("bob", job("b", 1, 2))) and schedule.extends_to("a", hour(25))
  expect schedule.bookings.map(each => each.job) == [job("a", 20, 25), job("b", 1, 2)]
  expect not schedule.book(booking("ann", job("c", 32, 34)))
  expect not schedule.book(booking("cy", Job { ..job("a", 24, 26), id: "c" }))
  expect schedule.book(booking("ann", job("c", 33, 34)))
}

test "an extension can reach the pilot's rest or the ship's next visit, but not into or over them" {
  var schedule = with_ann_booked()
  expect schedule.book(
    each(booking("ann", job("b", 33, 34)), booking("bob", Job { ..job("a", 25, 26), id: "b" }))
  )
  before = copy schedule.bookings
  expect not schedule.extends_to("a", each(hour(25) + 1us, hour(100)))
  expect schedule.bookings == before and schedule.extends_to("a", hour(25))
}

test "an extension may use a shorter rest period than the next job was booked with" {
  var schedule = with_ann_booked()
  expect schedule.book(booking("ann", job("b", 30, 32)))
  expect schedule.extends_to("a", hour(28), rest: 2h)
}

test "an extension changes nothing but a booking's end" {
  var schedule = with_ann_booked()
  longer = schedule.bookings[0].extended_to(hour(25), 8h)
  expect not schedule.extend(
    each(
      Booking { ..longer, pilot: "bob" },
      Booking { ..longer, offer: "other" },
      Booking { ..longer, rest: 9h },
      Booking { ..longer, job: job("b", 20, 25) },
      Booking { ..longer, job: job("a", 19, 25) },
      Booking { ..longer, job: job("a", 20, 22) },
      Booking { ..longer, job: job("a", 20, 25, "tanker") },
    )
  )
}
