// The pages that the paging service doesn't have yet, and when to try each of them.
import backoff
import ./pager { Delivery, Page }

pub const max_in_flight = 16

// Any number of releases can come at once, so if they hang they have to leave calls for the offers.
const max_releases_in_flight = 12

// An offer that fails this often while the service is otherwise up counts as refused, so that one
// pilot's broken pager can't hold up a ship. Other pages are retried without limit.
const max_strikes = 8

data Entry {
  page: Page,
  posted_at: MonotonicTime,
  state: State = :new,
  failures: Int = 0,
  strikes: Int = 0,
}

type State = new | in_flight | retry_at(MonotonicTime)

// `entries` are in the order that they're tried in. The counts include attempts at pages that
// have been replaced since.
pub type Outbox { entries: List<Entry> = [], in_flight: Int = 0, releases_in_flight: Int = 0 }
  claim every entry in @entries { entry.page.status is :open or entry.strikes == 0 }
  // It has no page that wasn't posted.
  claim every pub method except [post] {
    every page: Page {
      if @holds(page) { (old self).holds(page) }
    }
  }

pub spec fn Outbox.holds(self, page: Page) -> Bool { @entries.any(entry => entry.page == page) }

pub fn Outbox.new() -> Outbox { Outbox {} }

pub fn retry_delay(failures: Int) -> Duration { backoff.delay_after(failures, 1s, 10s) }

pub fn Outbox.pages(self) -> List<Page> { @entries.map(entry => entry.page) }

pub fn Outbox.has(self, page: Page) -> Bool {
  claim result == @holds(page)

  @entries.any(entry => entry.page == page)
}

// Returns the pages, tried or not, that were posted by one time and whose jobs start by another.
pub fn Outbox.overdue(self, posted_by: MonotonicTime, starting_by: Moment) -> List<Page> {
  @entries
    .filter(entry => entry.posted_at <= posted_by and entry.page.offer.job.start <= starting_by)
    .map(entry => entry.page)
}

// Replaces any page about the same offer, so an offer that has closed is no longer sent. If that
// had the same status, the pilot has been waiting for this since it was posted.
pub fn Outbox.post(edit self, page: Page, now: MonotonicTime) {
  claim every other: Page {
    @holds(other)
      == (other == page or ((old self).holds(other) and other.offer.offer != page.offer.offer))
  }

  var entry = Entry { page, posted_at: now }
  if @entries.first_where(other => other.page.offer.offer == page.offer.offer) is some(earlier) {
    if earlier.page.status == page.status { entry.posted_at = earlier.posted_at }
    @entries.retain(other => other.page.offer.offer != page.offer.offer)
  }

  @queue(entry)
}

// Pages that have failed less go first, so those that hang can't keep every call to themselves.
fn Outbox.queue(edit self, take entry: Entry) {
  proved require entry.page.status is :open or entry.strikes == 0

  place = @entries.partition_point(other => other.rank() <= entry.rank())
  @entries.insert(place, entry)
}

// Pages that have failed for long take turns, or the oldest of them would never be tried again.
fn Entry.rank(self) -> Int { min(@failures, max_strikes) }

// Returns the pages to try now. Pass the result of each attempt to `record`.
pub fn Outbox.start_attempts(edit self, now: MonotonicTime) -> List<Page> {
  claim every page in result { @holds(page) }
  claim @entries.map(entry => entry.page) == (old @entries).map(entry => entry.page)

  var started = List<Page>()
  for edit entry in @entries {
    if @in_flight == max_in_flight { break }
    if not entry.is_due(now) { continue }
    if entry.page.status is :released {
      if @releases_in_flight == max_releases_in_flight { continue }
      @releases_in_flight += 1
    }

    entry.state = :in_flight
    @in_flight += 1
    started.push(entry.page)
  }

  started
}

fn Entry.is_due(self, now: MonotonicTime) -> Bool {
  match @state {
    :new => true
    :in_flight => false
    :retry_at(due) => due <= now
  }
}

// `waited` is the time since the page was posted.
pub type Outcome = delivered | undeliverable | will_retry(waited: Duration) | replaced

pub fn Outbox.record(
  edit self,
  page: Page,
  delivery: Delivery,
  is_service_up: Bool,
  now: MonotonicTime,
) -> Outcome {
  // A page stays until it's delivered or undeliverable.
  claim every other: Page {
    if (old self).holds(other) {
      @holds(other) or (other == page and result is :delivered | :undeliverable)
    }
  }

  claim (result is :delivered) == ((old self).holds(page) and delivery is :taken)

  // Any page but an offer is only given up if the service refuses it.
  claim if result is :undeliverable { page.status is :open or delivery is :refused | :overruled }

  @in_flight -= 1
  if page.status is :released { @releases_in_flight -= 1 }
  place = @entries.find_where(entry => entry.page == page) else return :replaced
  var entry = @entries.remove(place)
  match delivery {
    :taken => return :delivered
    :refused | :overruled => return :undeliverable
    :failed(_) => entry.failures += 1
  }

  if page.status is :open and is_service_up { entry.strikes += 1 }
  if entry.strikes == max_strikes { return :undeliverable }

  entry.state = :retry_at(now + retry_delay(entry.failures))
  waited = now - entry.posted_at
  @queue(entry)
  :will_retry(waited)
}
