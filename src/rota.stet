// The pilots, in turn order.
import json { Json }
import ./jobs { Job, Name }
import ./schedule { Booking }

// `classes` are the classes of ship that the pilot is qualified for.
pub data Pilot is Json { name: Name, classes: List<Name> }

pub type Rota { pub readonly pilots: List<Pilot>, roster: List<Pilot> }
  claim has_distinct_names(@pilots)
  claim has_distinct_names(@roster) and is_permutation(@pilots, @roster)

pub spec fn has_distinct_names(pilots: [Pilot]) -> Bool {
  every later in 0..pilots.size {
    every earlier in 0..later { pilots[earlier].name != pilots[later].name }
  }
}

pub type RosterError = empty | listed_twice(Text)

pub RosterError is Shown {
  fn text(self) -> LogLine {
    match self {
      :empty => "the roster has no pilots"
      :listed_twice(name) => "the roster lists {name} twice"
    }
  }
}

pub fn Pilot.is_qualified_for(self, job: Job) -> Bool { @classes.has(job.class) }

// The first turn goes to the first pilot on the roster.
pub fn Rota.new(take roster: List<Pilot>) -> Rota {
  claim succeeds == (not (old roster).is_empty() and has_distinct_names(old roster))
  claim if succeeds { result.pilots == old roster }

  if roster.is_empty() { fail RosterError.empty }

  var names = Set<Text>()
  for pilot in roster {
    if not names.add(pilot.name) { fail RosterError.listed_twice(pilot.name) }
  }

  Rota { pilots: roster, roster }
}

// Does nothing for a name that isn't there, since an old booking's pilot may have left the roster.
pub fn Rota.send_to_back(edit self, name: Str) {
  // Nobody is dropped from the rota, or gets a second place in it.
  claim is_permutation(@pilots, old @pilots)

  claim @is_after_turn_of(name, old self)

  place = @pilots.find_where(pilot => pilot.name == name) else return
  pilot = @pilots.remove(place)
  @pilots.push(pilot)
}

// Whether the named pilot has gone to the back since `before`, and the others have kept their
// order.
pub spec fn Rota.is_after_turn_of(self, name: Str, before: Rota) -> Bool {
  (every place, pilot in before.pilots {
    if pilot.name == name { @pilots == before.pilots.without(place) + [pilot] }
  }) and (before.pilots.any(pilot => pilot.name == name) or @pilots == before.pilots)
}

// Puts the pilots in the order that they'd have if just these bookings had ever been made.
pub fn Rota.rebuild(edit self, bookings: [Booking]) {
  claim is_permutation(@pilots, old @pilots)
  claim @follows(bookings)

  var last_turns = Map<Text, Int>()
  for turn, booking in bookings {
    invariant every name: Text {
      (last_turns.get(name) else -1) == last_turn(bookings[..turn], name)
    }

    last_turns[booking.pilot] = turn
  }

  @pilots = @roster.sorted_by(pilot => last_turns.get(pilot.name) else -1)
}

// Whether those with no booking come first, and then those whose last one was made longest ago.
pub spec fn Rota.follows(self, bookings: [Booking]) -> Bool {
  every later in 0..@pilots.size {
    every earlier in 0..later {
      last_turn(bookings, @pilots[earlier].name) <= last_turn(bookings, @pilots[later].name)
    }
  }
}

spec fn last_turn(bookings: [Booking], name: Str) -> Int {
  bookings.find_last_where(booking => booking.pilot == name) else -1
}
