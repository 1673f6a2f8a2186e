// A job is the work of bringing one arriving ship into port.
import json { Json }

// Names are compared exactly, so stray spaces would turn one ship or pilot into two.
pub type Name = Text
  where not it.is_empty() and it == it.trim(), "can't be empty, or start or end with a space"

// `id` names this visit of the ship, and `class` is the qualification that its pilot needs.
pub data Job { id: Name, ship: Name, class: Name, start: Moment, end: Moment }
  where start < end, "a job has to end after it starts"

pub Job is Json

// Whether there's at least `gap` between the jobs, whichever comes first.
pub fn Job.is_apart_from(self, other: Job, gap: Duration) -> Bool {
  other.start - @end >= gap or @start - other.end >= gap
}

// Whether giving each job a pilot would put two on one ship.
pub fn Job.is_same_visit(self, other: Job) -> Bool {
  @id == other.id or (@ship == other.ship and not @is_apart_from(other, 0s))
}
