// A job is the work of bringing one arriving ship into port.
import json { Json }
import unicode

// Any name but a ship's is compared exactly, so stray spaces would turn one pilot into two.
pub type Name = Text
  where not it.is_empty() and it == it.trim(), "can't be empty, or start or end with a space"

// `id` names this visit of the ship, and `class` is the qualification that its pilot needs.
pub data Job { id: Name, ship: Name, class: Name, start: Moment, end: Moment }
  where start < end, "a job has to end after it starts"

pub Job is Json

// What's to become of the booking or the search that has this id. A move has the new times.
pub type Change = move(Job) | cancel(id: Name)

pub fn Change.id(self) -> Name {
  match self {
    :move(job) => job.id
    :cancel(id) => id
  }
}

// Whether there's at least `gap` between the jobs, whichever comes first.
pub fn Job.is_apart_from(self, other: Job, gap: Duration) -> Bool {
  other.start - @end >= gap or @start - other.end >= gap
}

// Two names are one ship's if they have the same key, which ignores case and repeated spaces.
pub fn ship_key(name: Name) -> Text {
  // Folding leaves out the Turkish cases of i, so "Işık" wouldn't match "IŞIK".
  folded = unicode.fold_full(name).replace("ı", "i").replace("i\u{307}", "i")
  folded.split(' ').filter(word => not word.is_empty()).join(" ")
}

// Whether the jobs differ in nothing but how the ship's name is written.
pub fn Job.is_repeat_of(self, other: Job) -> Bool {
  claim if result {
    (@id, @class, @start, @end) == (other.id, other.class, other.start, other.end)
      and ship_key(@ship) == ship_key(other.ship)
  }

  Job { ..self, ship: other.ship } == other and ship_key(@ship) == ship_key(other.ship)
}
