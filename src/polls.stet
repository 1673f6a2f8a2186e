// When to ask the paging service for replies, and when a person has to know that asking keeps
// failing.
import ./outbox { retry_delay }

// How often replies are fetched.
const interval = 1s

// How long every poll may fail, while offers are open, before a person is told.
const patience = 60s

pub type Polls {
  next_at: MonotonicTime?,  // This is none while a poll is in flight.
  failures: Int = 0,        // in a row
  // Since then, offers have been open and no poll has succeeded.
  unheard_since: MonotonicTime? = none,
  is_outage_reported: Bool = false,
}

pub fn Polls.new(now: MonotonicTime) -> Polls { Polls { next_at: now } }

pub fn Polls.is_service_up(self) -> Bool { @failures == 0 }

// Call this while no offer is open, since that time isn't part of an outage.
pub fn Polls.pause(edit self) { @unheard_since = none }

// Call this while offers are open. Returns whether to poll now, and then the result has to be
// recorded.
pub fn Polls.start_if_due(edit self, now: MonotonicTime) -> Bool {
  is_due = @next_at is some(due) and due <= now
  if is_due { @next_at = none }

  // The wait after a poll that succeeded isn't part of an outage.
  if @next_at is none or @failures > 0 { @unheard_since = @unheard_since else now }
  is_due
}

pub fn Polls.record_success(edit self, started_at: MonotonicTime) {
  self = Polls { next_at: started_at + interval }
}

// Returns whether to tell a person now, which is once in each outage.
pub fn Polls.record_failure(edit self, now: MonotonicTime) -> Bool {
  @failures += 1
  @next_at = now + retry_delay(@failures)

  is_long = @unheard_since is some(since) and now - since >= patience
  if not is_long or @is_outage_reported { return false }
  @is_outage_reported = true
  true
}
