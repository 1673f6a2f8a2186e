// The pilots, in turn order.
import json { Json }
import ./jobs { Job, Name }

// `classes` are the classes of ship that the pilot is qualified for.
pub data Pilot is Json { name: Name, classes: List<Name> }

pub type Rota { pub readonly pilots: List<Pilot> }

pub type RosterError = empty | listed_twice(Text)

pub RosterError is Shown {
  fn text(self) -> LogLine {
    match self {
      :empty => "the roster has no pilots"
      :listed_twice(name) => "the roster lists {name} twice"
    }
  }
}

pub fn Pilot.is_qualified_for(self, job: Job) -> Bool { @classes.has(job.class) }

// The first turn goes to the first pilot on the roster.
pub fn Rota.new(take roster: List<Pilot>) -> Rota {
  if roster.is_empty() { fail RosterError.empty }

  var names = Set<Text>()
  for pilot in roster {
    if not names.add(pilot.name) { fail RosterError.listed_twice(pilot.name) }
  }

  Rota { pilots: roster }
}

// Does nothing for a name that isn't there, since an old booking's pilot may have left the roster.
pub fn Rota.send_to_back(edit self, name: Str) {
  // Nobody is dropped from the rota, or gets a second place in it.
  claim is_permutation(@pilots, old @pilots)

  place = @pilots.find_where(pilot => pilot.name == name) else return
  pilot = @pilots.remove(place)
  @pilots.push(pilot)
}
