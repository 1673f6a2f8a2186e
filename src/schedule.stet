// Who is booked for which job. Every booking goes through `Schedule.book`, and the claims on
// `Schedule` are the rules that keep pilots and ships safe.
import ./events { Offer }
import ./jobs { Job, Name, ship_key }

pub type Rest = Duration where it >= 0s, "can't be negative"

// `offer` is the id of the offer that the pilot accepted. `rest` is the rest period that was in
// force then, or at an extension if that was shorter, so that a run with a longer one can still
// load the bookings of earlier runs.
pub data Booking { offer: Text, pilot: Name, job: Job, rest: Rest, is_extended: Bool = false }

pub fn Booking.summary(self) -> Offer { Offer { offer: @offer, pilot: @pilot, job: @job } }

pub fn Booking.extended_to(self, end: Moment, rest: Rest) -> Booking {
  proved require @job.end < end
  claim result.is_extension_of(self) and result.job.end == end and result.rest <= rest

  Booking { ..self, job: Job { ..@job, end }, rest: min(@rest, rest), is_extended: true }
}

pub fn Booking.is_extension_of(self, was: Booking) -> Bool {
  @is_extended
    and (@offer, @pilot) == (was.offer, was.pilot)
    and was.job.end < @job.end
    and @job == Job { ..was.job, end: @job.end }
    and @rest <= was.rest
}

// The maps are indexes of `bookings`. `by_ship` goes by `ship_key`.
pub type Schedule {
  pub readonly bookings: List<Booking> = [],
  by_pilot: Map<Text, List<Job>> = Map(),
  by_ship: Map<Text, List<Job>> = Map(),
  by_id: Map<Text, Job> = Map(),
}
  // No booking cuts into the rest before or after a job that its pilot already had. Only extending
  // that job under a shorter rest period can leave them less, and then they have that period.
  claim every later in 0..@bookings.size {
    spec booking = @bookings[later]
    every earlier in 0..later {
      spec had = @bookings[earlier]
      leaves_rest(had, booking.pilot, booking.job, booking.rest)
        or (had.is_extended and leaves_rest(had, booking.pilot, booking.job, had.rest))
    }
  }
  // No ship has two pilots.
  claim every later in 0..@bookings.size {
    every earlier in 0..later {
      are_separate_visits(@bookings[earlier].job, @bookings[later].job)
    }
  }
  // The indexes leave nothing out.
  claim every booking in @bookings {
    listed(@by_pilot, booking.pilot).has(booking.job)
      and listed(@by_ship, ship_key(booking.job.ship)).has(booking.job)
      and @by_id.has(booking.job.id)
  }
  // They have nothing else, so only a real booking can get in the way of another.
  claim every pilot: Text {
    every job in listed(@by_pilot, pilot) {
      any booking in @bookings { booking.pilot == pilot and booking.job == job }
    }
  }
  claim every ship: Text {
    every job in listed(@by_ship, ship) {
      ship_key(job.ship) == ship and any booking in @bookings { booking.job == job }
    }
  }
  claim every id, job in @by_id {
    job.id == id and any booking in @bookings { booking.job == job }
  }

// Whether giving `job` to `pilot` would leave them `rest` before or after the `earlier` booking.
pub spec fn leaves_rest(earlier: Booking, pilot: Str, job: Job, rest: Rest) -> Bool {
  earlier.pilot != pilot
    or earlier.job.end.micros() + rest.micros() <= job.start.micros()
    or job.end.micros() + rest.micros() <= earlier.job.start.micros()
}

pub spec fn is_rested(bookings: [Booking], pilot: Str, job: Job, rest: Rest) -> Bool {
  every earlier in bookings { leaves_rest(earlier, pilot, job, rest) }
}

// Whether the pilot would have `rest` between `job` and each of theirs that starts later.
pub spec fn is_rested_after(bookings: [Booking], pilot: Str, job: Job, rest: Rest) -> Bool {
  every other in bookings {
    other.job.start <= job.start or leaves_rest(other, pilot, job, rest)
  }
}

// Whether no booking with another id has the job's ship at an overlapping time.
pub spec fn has_no_other_pilot(bookings: [Booking], job: Job) -> Bool {
  every other in bookings {
    other.job.id == job.id or are_separate_visits(other.job, job)
  }
}

pub spec fn has_no_pilot(bookings: [Booking], job: Job) -> Bool {
  every earlier in bookings { are_separate_visits(earlier.job, job) }
}

pub spec fn are_separate_visits(a: Job, b: Job) -> Bool {
  opaque  // Most proofs don't need to look at `ship_key`, and get lost if they do.
  a.id != b.id and (ship_key(a.ship) != ship_key(b.ship) or a.end <= b.start or b.end <= a.start)
}

// At no moment is a pilot on two ships, or a ship in the hands of two pilots.
pub proof fn nobody_is_double_booked(schedule: Schedule, first: Size, second: Size, at: Moment) {
  require first < second < schedule.bookings.size

  spec a = schedule.bookings[first]
  spec b = schedule.bookings[second]
  claim if a.job.start <= at < a.job.end and b.job.start <= at < b.job.end {
    a.pilot != b.pilot and ship_key(a.job.ship) != ship_key(b.job.ship)
  }
}

fn listed(index: Map<Text, List<Job>>, name: Str) -> [Job] { index.get(name) else [] }

pub fn Schedule.new() -> Schedule { Schedule {} }

// Whether the pilot could do the job, and have `rest` between it and each of their others.
pub fn Schedule.has_room(self, pilot: Str, job: Job, rest: Rest) -> Bool {
  claim result == is_rested(@bookings, pilot, job, rest)

  listed(@by_pilot, pilot).all(booked => booked.is_apart_from(job, rest))
}

// A later end only narrows the gap after a job. The one before it may date from a shorter rest
// period.
pub fn Schedule.has_room_after(self, pilot: Str, job: Job, rest: Rest) -> Bool {
  claim result == is_rested_after(@bookings, pilot, job, rest)

  listed(@by_pilot, pilot)
    .all(booked => booked.start <= job.start or booked.is_apart_from(job, rest))
}

// Returns a booked job that's the same visit of a ship as `job`.
pub fn Schedule.same_visit(self, job: Job) -> Job? {
  claim (result is none) == has_no_pilot(@bookings, job)
  claim if result is some(known) {
    not are_separate_visits(known, job) and any booking in @bookings { booking.job == known }
  }

  if @by_id.get(job.id) is some(booked) { return booked }
  @other_visit(job)
}

// Returns a booked job that has another id than `job`, but its ship at an overlapping time.
pub fn Schedule.other_visit(self, job: Job) -> Job? {
  claim (result is none) == has_no_other_pilot(@bookings, job)

  listed(@by_ship, ship_key(job.ship))
    .first_where(booked => booked.id != job.id and not booked.is_apart_from(job, 0s))
}

// Returns false if the booking would break a rule.
pub fn Schedule.book(edit self, booking: Booking) -> Bool {
  // A booking is taken whenever its ship has no pilot, and its pilot would be rested.
  claim result
    == (has_no_pilot(old @bookings, booking.job)
      and is_rested(old @bookings, booking.pilot, booking.job, booking.rest))
  claim @bookings == if result { old @bookings + [booking] } else { old @bookings }

  job = booking.job
  if @same_visit(job) is not none or not @has_room(booking.pilot, job, booking.rest) {
    return false
  }

  @bookings.push(booking)
  @by_pilot.get_or_insert(booking.pilot, []).push(job)
  @by_ship.get_or_insert(ship_key(job.ship), []).push(job)
  @by_id[job.id] = job
  true
}

pub fn Schedule.booking_of(self, id: Str) -> Booking? {
  claim if result is some(found) {
    found.job.id == id and @bookings.has(found)
  } else {
    every booking in @bookings { booking.job.id != id }
  }

  // The jobs that are still to come are near the end.
  if @by_id.has(id) { @bookings.last_where(booking => booking.job.id == id) } else { none }
}

// Puts `longer` in the place of the booking that it extends, since the rota goes by their order.
// Returns false if it extends none, or would break a rule.
pub fn Schedule.extend(edit self, longer: Booking) -> Bool {
  claim result
    == ((old @bookings).any(was => longer.is_extension_of(was))
      and has_no_other_pilot(old @bookings, longer.job)
      and is_rested_after(old @bookings, longer.pilot, longer.job, longer.rest))
  claim @bookings == if result { with_extension(old @bookings, longer) } else { old @bookings }

  job = longer.job
  place = @bookings.find_last_where(booking => booking.job.id == job.id) else return false
  if not longer.is_extension_of(@bookings[place])
      or @other_visit(job) is not none
      or not @has_room_after(longer.pilot, job, longer.rest) {
    return false
  }

  prove every at, other in @bookings { (other.job.id == job.id) == (at == place) }
  prove every at, other in @bookings {
    at == place or (are_separate_visits(other.job, job) and are_separate_visits(job, other.job))
  }

  @bookings[place] = longer
  relist(edit @by_pilot, longer.pilot, job)
  relist(edit @by_ship, ship_key(job.ship), job)
  @by_id[job.id] = job
  true
}

pub spec fn with_extension(bookings: [Booking], longer: Booking) -> [Booking] {
  bookings.map(booking => if booking.job.id == longer.job.id { longer } else { booking })
}

// Lists `job` under `name`, in place of the one there with its id.
fn relist(edit index: Map<Text, List<Job>>, name: Str, job: Job) {
  claim every key: Text {
    every other: Job {
      listed(index, key).has(other)
        == if key == name and other.id == job.id {
          other == job
        } else {
          listed(old index, key).has(other)
        }
    }
  }

  unlist(edit index, name, job.id)
  index.get_or_insert(name, []).push(job)
}

// Forgets the booking, so that it no longer counts against its pilot or its ship.
pub fn Schedule.release(edit self, booking: Booking) {
  proved require @bookings.has(booking)
  claim @bookings == (old @bookings).filter(other => other.job.id != booking.job.id)

  id = booking.job.id
  place = @bookings.find_last_where(other => other.job.id == id) else panic("it's booked")
  prove every at, other in @bookings { (other.job.id == id) == (at == place) }
  prove @bookings[place] == booking
  prove @bookings.without(place) == @bookings.filter(other => other.job.id != id)
  _ = @bookings.remove(place)
  prove every other in @bookings { other.job.id != id and (old @bookings).has(other) }
  prove every other in old @bookings { other.job.id == id or @bookings.has(other) }
  unlist(edit @by_pilot, booking.pilot, id)
  unlist(edit @by_ship, ship_key(booking.job.ship), id)
  _ = @by_id.swap_remove(id)
}

fn unlist(edit index: Map<Text, List<Job>>, name: Str, id: Str) {
  claim every key: Text {
    every job: Job {
      listed(index, key).has(job)
        == (listed(old index, key).has(job) and (key != name or job.id != id))
    }
  }

  if edit index.get(name) is some(listed_jobs) { listed_jobs.retain(job => job.id != id) }
}
