// The pages that the paging service doesn't have yet, and when to try each of them.
//
// A page is new, or else restored, which means that a start queued it again from the bookings file.
// A free call can go to any page that's due, unless it's a release and releases have their share of
// the calls. Of those pages, it goes to the first that these steps find:
//
// 1. A restored page that hasn't been tried, while it has its head start.
// 2. A new page that hasn't been tried, for the pilot with the least `Load`.
// 3. The first page by `Rank`. Once failing pilots have their share of the calls, any other
//    pilot's page goes before theirs.
import backoff
import ./pager { Delivery, Page }

const max_in_flight = 16

// Any number of releases can come at once, so if they hang they have to leave calls for the offers.
const max_releases_in_flight = 12

// Retries and restored pages to failing pilots get this many calls, while other pilots' wait.
const max_failing_in_flight = 8

// Restored pages go first for this long, so that a flood of new ships can't keep a job that's
// under way from being confirmed. With a call's 10 s, a new page still waits less than 15 s.
const head_start = 4s

// An offer that fails this often while the service is otherwise up counts as refused, so that one
// pilot's broken pager can't hold up a ship. Other pages are retried without limit.
const max_strikes = 8

// Any page that has failed this often will probably fail again, so it goes behind all the others.
const failures_to_go_last = 8

data Entry {
  page: Page,
  posted_at: MonotonicTime,
  is_restored: Bool,  // If so, the service probably has it already.
  state: State = :new,
  failures: Int = 0,
  strikes: Int = 0,
}

type State = new | in_flight | retry_at(MonotonicTime)

// The parts of the queue, from first to last.
type Tier = first_try | retry | restored | long_failing

// Retries go by how seldom they've failed, and restored pages by how soon their jobs start. Pages
// of one rank take turns, so that none is left untried for good.
data Rank { tier: Tier, failures: Int = 0, start: Moment = Moment.epoch() }

// A call to a failing pilot will probably hang, so it counts for more than any number that won't.
data Load is Ordered { has_failing_call: Bool, calls: Int }

pub type Outbox {
  entries: List<Entry> = [],   // in order of rank
  in_flight: List<Page> = [],  // including any that have been replaced since
  failing: Set<Text> = Set(),  // the pilots whose last page failed
}
  claim every entry in @entries { entry.page.status is :open or entry.strikes == 0 }
  // It has no page that wasn't posted.
  claim every pub method except [post] {
    every page: Page {
      if @holds(page) { (old self).holds(page) }
    }
  }

pub spec fn Outbox.holds(self, page: Page) -> Bool { @entries.any(entry => entry.page == page) }

pub fn Outbox.new() -> Outbox { Outbox {} }

pub fn retry_delay(failures: Int) -> Duration { backoff.delay_after(failures, 1s, 10s) }

pub fn Outbox.pages(self) -> List<Page> { @entries.map(entry => entry.page) }

pub fn Outbox.has(self, page: Page) -> Bool {
  claim result == @holds(page)

  @entries.any(entry => entry.page == page)
}

// Returns the pages, tried or not, that were posted by one time and whose jobs start by another.
pub fn Outbox.overdue(self, posted_by: MonotonicTime, starting_by: Moment) -> List<Page> {
  @entries
    .filter(entry => entry.posted_at <= posted_by and entry.page.offer.job.start <= starting_by)
    .map(entry => entry.page)
}

// Replaces any page about the same offer, so an offer that has closed is no longer sent. If that
// had the same status, this only brings it up to date, and counts as posted when and as it was.
pub fn Outbox.post(edit self, page: Page, now: MonotonicTime, is_restored: Bool = false) {
  claim every other: Page {
    @holds(other)
      == (other == page or ((old self).holds(other) and other.offer.offer != page.offer.offer))
  }

  var entry = Entry { page, posted_at: now, is_restored }
  if @entries.first_where(other => other.page.offer.offer == page.offer.offer) is some(earlier) {
    if earlier.page.status == page.status {
      (entry.posted_at, entry.is_restored) = (earlier.posted_at, earlier.is_restored)
    }

    @entries.retain(other => other.page.offer.offer != page.offer.offer)
  }

  @queue(entry)
}

fn Outbox.queue(edit self, take entry: Entry) {
  proved require entry.page.status is :open or entry.strikes == 0

  place = @entries.partition_point(other => not other.rank().is_behind(entry.rank()))
  @entries.insert(place, entry)
}

fn Entry.rank(self) -> Rank {
  if @failures >= failures_to_go_last { return Rank { tier: :long_failing } }
  if @is_restored {
    return Rank { tier: :restored, start: @page.offer.job.start }
  }

  Rank { tier: if @failures == 0 { :first_try } else { :retry }, failures: @failures }
}

fn Rank.is_behind(self, other: Rank) -> Bool {
  (Int(@tier), @failures, @start) > (Int(other.tier), other.failures, other.start)
}

// Returns the pages to try now. Pass the result of each attempt to `record`.
pub fn Outbox.start_attempts(edit self, now: MonotonicTime) -> List<Page> {
  claim every page in result { @holds(page) }
  claim @entries.map(entry => entry.page) == (old @entries).map(entry => entry.page)

  var started = List<Page>()
  while @in_flight.size < max_in_flight {
    edit entry = @entries[@next_to_try(now) else break]
    entry.state = :in_flight
    @in_flight.push(entry.page)
    started.push(entry.page)
  }

  started
}

// Returns the place of the page that gets the next call, by the steps at the top of this file.
fn Outbox.next_to_try(self, now: MonotonicTime) -> Int? {
  releases = @in_flight.count(page => page.status is :released)
  call = FreeCall { now, can_release: releases < max_releases_in_flight }
  first = try @entries.find_where(entry => call.can_go_to(entry))

  if @restored_with_head_start(call) is some(place) { return place }
  if @entries[first].rank().tier is :first_try { return @fairest_first_try(call) }
  @ahead_of_failing_pilots(call) else first
}

fn Outbox.restored_with_head_start(self, call: FreeCall) -> Int? {
  place = try @entries.find_where(
    entry => entry.is_restored and entry.state is :new and call.can_go_to(entry)
  )
  if call.now < @entries[place].posted_at + head_start { place } else { none }
}

// First tries are shared out, so that one pilot's can't hold up another's. Call this only if the
// call can go to one of them.
fn Outbox.fairest_first_try(self, call: FreeCall) -> Int? {
  @entries[..@entries.partition_point(entry => entry.rank().tier is :first_try)].find_min_by(
    entry => (not call.can_go_to(entry), @load_of(entry.page.offer.pilot))
  )
}

// Once failing pilots have their share of the calls, returns the first page for any other pilot.
fn Outbox.ahead_of_failing_pilots(self, call: FreeCall) -> Int? {
  if @in_flight.count(page => @is_failing(page)) < max_failing_in_flight { return none }
  @entries.find_where(entry => call.can_go_to(entry) and not @is_failing(entry.page))
}

fn Outbox.load_of(self, pilot: Str) -> Load {
  calls = @in_flight.count(page => page.offer.pilot == pilot)
  Load { has_failing_call: calls > 0 and @failing.has(pilot), calls }
}

fn Outbox.is_failing(self, page: Page) -> Bool { @failing.has(page.offer.pilot) }

data FreeCall { now: MonotonicTime, can_release: Bool }

fn FreeCall.can_go_to(self, entry: Entry) -> Bool {
  entry.is_due(@now) and (@can_release or entry.page.status is not :released)
}

fn Entry.is_due(self, now: MonotonicTime) -> Bool {
  match @state {
    :new => true
    :in_flight => false
    :retry_at(due) => due <= now
  }
}

// `waited` is the time since the page was posted.
pub type Outcome = delivered | undeliverable | will_retry(waited: Duration) | replaced

pub fn Outbox.record(
  edit self,
  page: Page,
  delivery: Delivery,
  is_service_up: Bool,
  now: MonotonicTime,
) -> Outcome {
  // A page stays until it's delivered or undeliverable.
  claim every other: Page {
    if (old self).holds(other) {
      @holds(other) or (other == page and result is :delivered | :undeliverable)
    }
  }

  claim (result is :delivered) == ((old self).holds(page) and delivery is :taken)

  // Any page but an offer is only given up if the service refuses it.
  claim if result is :undeliverable { page.status is :open or delivery is :refused | :overruled }

  @in_flight.retain(other => other != page)
  pilot = page.offer.pilot
  _ = if delivery is :failed(_) { @failing.add(pilot) } else { @failing.swap_remove(pilot) }

  place = @entries.find_where(entry => entry.page == page) else return :replaced
  var entry = @entries.remove(place)
  match delivery {
    :taken => return :delivered
    :refused | :overruled => return :undeliverable
    :failed(_) => entry.failures += 1
  }

  if page.status is :open and is_service_up { entry.strikes += 1 }
  if entry.strikes == max_strikes { return :undeliverable }

  entry.state = :retry_at(now + retry_delay(entry.failures))
  waited = now - entry.posted_at
  @queue(entry)
  :will_retry(waited)
}
