// When to warn a person that a pilot may not know how their offer ended. Each page gets one warning
// at most, and is still retried after it.
import ./events { Event }
import ./outbox { Outbox }
import ./pager { Page }

// How long an urgent page may keep failing before a person is told.
const urgent_patience = 5m

// Once its job has started, how long any page has to get through before a person is told. They have
// to know within 15 s, and it can take the desk's tick and a `check_interval` to notice.
const grace = 13s

const check_interval = 500ms

pub type Warnings { warned_of: Set<Page> = Set(), next_check: MonotonicTime }

pub fn Warnings.new(now: MonotonicTime) -> Warnings { Warnings { next_check: now } }

// A failed page is retried, but a person has to know by the time that the pilot is due on board.
// For an urgent one, they have to know while there's still time to phone the pilot.
pub fn needs_warning(page: Page, waited: Duration, now: Moment) -> Bool {
  page.offer.job.start <= now or (page.is_urgent() and waited >= urgent_patience)
}

// Returns the pages that have used up their grace, tried or not, since a page can wait long for its
// turn. It's cheap to call often, as it only looks once in each `check_interval`.
pub fn Warnings.overdue_pages(edit self, outbox: Outbox) -> List<Page> {
  now = Clock.monotonic()
  if now < @next_check { return [] }

  @next_check = now + check_interval
  outbox.overdue(now - grace, Clock.now() - grace)
}

// Returns the event to report, unless the page is an offer or has had its warning.
pub fn Warnings.warn_once(edit self, page: Page) -> Event? {
  warning: Event = match page.status {
    :open => return none
    :confirmed => :confirmation_failed(page.offer)
    :withdrawn => :withdrawal_failed(page.offer)
    :released => :release_failed(page.offer)
  }

  if @warned_of.add(page) { warning } else { none }
}

// A page that only brings another up to date doesn't get a second warning.
pub fn Warnings.carry_over(edit self, outdated: Page, updated: Page) {
  if @warned_of.has(outdated) { @warned_of.add(updated) }
}
