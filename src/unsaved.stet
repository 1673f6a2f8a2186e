// The jobs that the schedule holds though their offers were withdrawn after a failed save. Their
// ships have no pilot, so they mustn't be treated as booked.
import ./jobs { Job }

pub type Cause =
  | failed_save    // This run couldn't save the booking, so the file has no line to release.
  | leftover_line  // An earlier run couldn't, but left its line, so this run restored it.

pub type Unsaved { jobs: List<(Job, Cause)> = [] }

pub fn Unsaved.new() -> Unsaved { Unsaved {} }

pub spec fn Unsaved.has_repeat_of(self, job: Job) -> Bool {
  any entry in @jobs { job.is_repeat_of(entry.0) }
}

// Returns none unless this is one of the jobs, however its ship's name is written.
pub fn Unsaved.cause_of(self, job: Job) -> Cause? {
  claim (result is not none) == @has_repeat_of(job)

  @jobs.first_where(((other, _)) => other.id == job.id and job.is_repeat_of(other))?.1
}

pub fn Unsaved.add(edit self, job: Job, cause: Cause) { @jobs.push((job, cause)) }

pub fn Unsaved.remove(edit self, job: Job) { @jobs.retain(((other, _)) => other != job) }
