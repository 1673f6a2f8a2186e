// Decides whether a move, a cancel or an extension may go ahead, and changes nothing. The checks
// are in the order of README.md's table of reasons, since the first that applies is reported.
import ./dispatch { Dispatcher }
import ./events { Event, Refusal, RefusalReason, Repeat }
import ./jobs { Change, Job, Name }
import ./schedule { Booking }
import ./unsaved { Unsaved }

// All that a decision goes by, besides the line itself.
pub data Situation {
  dispatcher: read Dispatcher,
  unsaved: read Unsaved,
  is_closing: Bool,
  has_failed: Bool,
  now: Moment,
}

pub fn refused(id: Name, reason: RefusalReason) -> Event { :change_refused(Refusal { id, reason }) }

// ## Moves and cancels

pub type ChangeVerdict =
  | allowed(to_release: Booking?)
  | is_arrival(Job)  // It's a move, and its id has nothing.
  | rejected(Event)

pub fn Situation.judge_change(self, change: Change) -> ChangeVerdict {
  id = change.id()
  was = @job_to_change(id) else return match change {
    :move(job) => :is_arrival(job)
    :cancel(_) => :rejected(refused(id, :unknown_id))
  }

  if change is :move(job) and @dispatcher.objection_to_move(job, was) is some(objection) {
    return :rejected(objection)
  }

  booked = @dispatcher.booking_of(id)

  // A job that was extended has started, even if the clock has been set back since.
  if booked is some(booking) and (booking.job.start <= @now or booking.is_extended) {
    return :rejected(refused(id, :already_started))
  }

  if change is :move(job) and job.start <= @now { return :rejected(refused(id, :too_late)) }
  if @is_closing { return :rejected(refused(id, :shutdown)) }
  :allowed(booked)
}

// Returns the job that a move or a cancel of this id is about. A leftover line can be released, so
// that its ship can get a pilot. But once anything has failed, no unsaved job counts as known.
fn Situation.job_to_change(self, id: Str) -> Job? {
  job = try @dispatcher.job_with(id)
  match @unsaved.cause_of(job) {
    none => job
    some(:failed_save) => none
    some(:leftover_line) => if @has_failed { none } else { job }
  }
}

// ## Extensions

pub type ExtensionVerdict = allowed(to_extend: Booking) | rejected(Event)

// This leaves out whether there's room for the new end, since dead ends have to be given up before
// that's asked. `Dispatcher.objection_to_extension` then decides it.
pub fn Situation.judge_extension(self, id: Name, end: Moment) -> ExtensionVerdict {
  booking = @dispatcher.booking_of(id) else {
    has_search = @dispatcher.job_with(id) is not none
    return :rejected(refused(id, if has_search { :not_started } else { :unknown_id }))
  }

  job = booking.job
  if @unsaved.cause_of(job) is not none { return :rejected(refused(id, :unknown_id)) }
  if end == job.end { return :rejected(:repeated(Repeat { job })) }
  if @now < job.start { return :rejected(refused(id, :not_started)) }
  if end < job.end { return :rejected(refused(id, :not_later)) }
  if @is_closing { return :rejected(refused(id, :shutdown)) }
  :allowed(booking)
}
