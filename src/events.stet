// What the dispatcher reports. Each event is one line of its output.
import json { Json }
import ./jobs { Job, Name }

// `offer` is the offer's own id, which is never used again.
pub data Offer { offer: Text, pilot: Name, job: Job }

// An arrival that was ignored, because it's exactly one that's already booked or being offered.
pub data Repeat { job: Job }

// An arrival that was rejected, because `known` has its id, or its ship at an overlapping time.
pub data Clash { job: Job, known: Job }

pub data Unfilled { reason: UnfilledReason, job: Job }

pub type UnfilledReason =
  | nobody_qualified
  | nobody_free  // Every qualified pilot is working or resting.
  | nobody_accepted
  | too_late  // The job should have started.
  | shutdown

pub type Event =
  | repeated(Repeat)
  | clashed(Clash)
  | offered(Offer)
  | declined(Offer)
  | expired(Offer)
  | unreachable(Offer)
  | withdrawn(Offer)
  | booked(Offer)
  | unfilled(Unfilled)

pub Event is Json { tag = :member("event") }
