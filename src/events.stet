// What the dispatcher reports. Each event is one line of its output.
import format
import json { Json }
import ./jobs { Job, Name }

// `offer` is the offer's own id, which is never used again.
pub data Offer { offer: Text, pilot: Name, job: Job }

pub data InvalidLine { line: Int, problem: Text }

// An arrival, a move or an extension that was ignored, because it repeats a job that's booked or
// being offered.
pub data Repeat { job: Job }

// An arrival or a move that was rejected, because `known` has its id, or its ship at an overlapping
// time.
pub data Clash { job: Job, known: Job }

pub data Unfilled { reason: UnfilledReason, job: Job }

pub type UnfilledReason =
  | nobody_qualified
  | nobody_free  // Every qualified pilot is working or resting.
  | nobody_accepted
  | too_late   // The job should have started.
  | not_saved  // A pilot accepted, but the booking couldn't be saved.
  | shutdown

// A saved booking whose pilot doesn't fit this run's roster. It still stands.
pub data Doubt { offer: Text, pilot: Name, job: Job, reason: DoubtReason }

pub type DoubtReason = not_on_roster | not_qualified

pub data Cancellation { job: Job }
pub data Move { job: Job, was: Job }
pub data Extension { offer: Text, pilot: Name, job: Job, was: Job }

// A move, a cancel or an extension that changed nothing.
pub data Refusal { id: Name, reason: RefusalReason }

pub type RefusalReason =
  | unknown_id
  | already_started  // The booked job should have started.
  | too_late         // The move's new start has passed.
  | not_started      // The job to extend has only a search, or its start is still to come.
  | not_later        // The new end is before the present one.
  | shutdown
  | ship_not_free   // The new end runs into another visit of the ship.
  | pilot_not_free  // It runs into the pilot's next job, or the rest before it.
  | not_saved       // The booking's release or extension couldn't be saved.

// Polls have kept failing while offers were open, and the latest failed with `problem`.
pub data PagerFailure { problem: Text }

pub type Event =
  | invalid(InvalidLine)
  | repeated(Repeat)
  | clashed(Clash)
  | offered(Offer)
  | declined(Offer)
  | expired(Offer)
  | unreachable(Offer)
  | withdrawn(Offer)
  | booked(Offer)
  | confirmed(Offer)
  | confirmation_failed(Offer)
  | withdrawal_failed(Offer)
  | released(Offer)
  | release_sent(Offer)
  | release_failed(Offer)
  | unfilled(Unfilled)
  | booking_in_doubt(Doubt)
  | canceled(Cancellation)
  | moved(Move)
  | extended(Extension)
  | change_refused(Refusal)
  | pager_failing(PagerFailure)

pub Event is Json { tag = :member("event") }

// Whether a person has to step in after this event.
pub table needs_attention(event: Event) -> Bool {
  :invalid(_) or :clashed(_) or :unfilled(_) or :booking_in_doubt(_) => true
  :confirmation_failed(_) or :withdrawal_failed(_) => true
  :change_refused(_) or :release_failed(_) or :pager_failing(_) => true
  :repeated(_) or :offered(_) or :booked(_) or :confirmed(_) => false
  :declined(_) or :expired(_) or :unreachable(_) or :withdrawn(_) => false
  :released(_) or :release_sent(_) or :canceled(_) or :moved(_) => false
  :extended(_)                                     => false
}

data Line is Json { at: Moment, event: format.Flat<Event> }

pub fn Event.line(self, at: Moment) -> Text { json.encode(Line { at, event: format.Flat(self) }) }
