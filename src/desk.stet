// The event loop. It owns all the state, and turns news into pages and lines of output.
import ./courier
import ./dispatch { Dispatcher, booking_for }
import ./events { Event, Offer, PagerFailure, Unfilled }
import ./inbox { News }
import ./jobs { Change, Job, Name }
import ./ledger { Ledger, LineKind }
import ./outbox { Outbox }
import ./pager { Delivery, Page }
import ./polls { Polls }
import ./printer
import ./refusals { Situation, refused }
import ./schedule { Booking }
import ./unsaved { Unsaved }
import ./warnings { Warnings, needs_warning }

// The longest that the loop goes without looking at the time. The warnings' grace allows for it.
const tick = 1s

// How long the last pages are retried for, once the desk is closing.
const closing_time = 30s

// A second signal leaves this long. It isn't zero, since some supervisors send two at once.
const hurried_closing_time = 2s

pub type Desk {
  dispatcher: Dispatcher,
  ledger: Ledger,
  outbox: Outbox,
  polls: Polls,
  warnings: Warnings,
  unsaved: Unsaved = Unsaved(),
  put_off: List<News> = [],  // This came during a long batch, and begins the next.
  has_input_ended: Bool = false,
  was_signaled: Bool = false,
  closes_at: MonotonicTime? = none,  // This is set once the desk has begun to close.
  pub readonly needs_attention: Bool = false,
  pub readonly has_failed: Bool = false,
}
  // Once it has begun to close, it never opens again.
  claim every method {
    if old @closes_at is not none { @closes_at is not none }
  }
  // The need for a person is never forgotten.
  claim every method {
    if old @needs_attention { @needs_attention }
  }

pub fn Desk.new(take dispatcher: Dispatcher, take ledger: Ledger, take outbox: Outbox) -> Desk {
  now = Clock.monotonic()
  Desk { dispatcher, ledger, outbox, polls: Polls(now), warnings: Warnings(now) }
}

// ## The loop

// Dispatches until the desk has closed. Call `finish` afterward, once the other tasks have stopped.
pub fn Desk.run(edit self) {
  // A pilot is never told that a job is theirs until the booking is on the disk.
  claim before Outbox.post(_, page) {
    if page.status is :confirmed {
      any Ledger.save(_, kind, saved) returned _ {
        kind is not :release and saved.summary() == page.offer
      }
    }
  }

  claim @closes_at is not none

  while not @is_closed() {
    @handle(@collect(tick))
    @report_overdue()
    @send_pages()
    @poll_if_due()
    if @has_input_ended and not @has_work_left() { @close_within(closing_time) }
  }
}

// Reports the arrivals that were read at the last moment, and the pages that never got through.
pub fn Desk.finish(edit self) {
  // No search or event is left over.
  claim if old @closes_at is not none { not @is_searching() and @dispatcher.events.is_empty() }

  @handle(@collect(0s))
  for page in @outbox.pages() { @give_up_on(page) }
}

fn Desk.collect(edit self, patience: Duration) -> List<News> {
  if @put_off.is_empty() { return inbox.collect(patience) }
  replace(edit @put_off, []) + inbox.collect(0s)
}

fn Desk.handle(edit self, batch: [News]) {
  // Every arrival reaches the dispatcher.
  claim every news in batch {
    if news is :arrival(job) { Dispatcher.arrive(job: job) called }
  }

  claim @dispatcher.events.is_empty() and @has_no_search_if_closing()

  began = Clock.monotonic()
  for news in batch {
    @hear(news)
    if Clock.monotonic() - began > tick { @keep_paging() }
    @report_overdue()
  }

  if @closes_at is none { @dispatcher.make_offers(Clock.now()) } else { @dispatcher.shut_down() }
  @catch_up()
}

// Thousands of saves can take longer than a page's grace, so pages don't wait for them.
fn Desk.keep_paging(edit self) {
  for news in inbox.collect(0s) {
    if news is :attempted(page, delivery) {
      @hear_attempt(page, delivery)
    } else {
      @put_off.push(news)
    }
  }

  @send_pages()
}

fn Desk.hear(edit self, news: News) {
  match news {
    :arrival(job) => {
      @end_searches_if_closing()
      @dispatcher.give_up_dead_ends_blocking(job, Clock.now())
      @dispatcher.arrive(job)
    }
    :change(change) => {
      if change is :move(job) {
        @end_searches_if_closing()
        @dispatcher.give_up_dead_ends_blocking_move(job, Clock.now())
      }

      // A booking that has only just been made has to be saved before its release, and the release
      // has to be reported before any later news.
      @catch_up()
      @hear_change(change, Clock.now())
      @catch_up()
    }
    :extension(id, end) => {
      // The file has to have bookings and extensions in the order that they were made.
      @catch_up()
      @hear_extension(id, end, Clock.now())
      @catch_up()
    }
    :invalid_line(invalid) => @report(:invalid(invalid))
    :input_ended => @has_input_ended = true
    :input_failed | :output_failed => @close_after_failure()
    :stop_requested => {
      @close_within(if @was_signaled { hurried_closing_time } else { closing_time })
      @was_signaled = true
    }
    :attempted(page, delivery) => @hear_attempt(page, delivery)
    :polled(replies, as_of) => {
      @polls.record_success(as_of)
      @dispatcher.hear_replies(replies, as_of, Clock.now())
    }
    :poll_failed(problem) => @hear_failed_poll(problem)
  }
}

// ## Closing

// An urgent page is worth waiting for until its job is over.
fn Desk.has_work_left(self) -> Bool {
  now = Clock.now()
  @dispatcher.is_searching()
    or @outbox.pages().any(page => page.is_urgent() and now < page.offer.job.end)
}

fn Desk.close_within(edit self, time: Duration) {
  deadline = Clock.monotonic() + time
  @closes_at = min(@closes_at else deadline, deadline)
  @dispatcher.shut_down()
}

fn Desk.close_after_failure(edit self) {
  @has_failed = true
  @close_within(closing_time)
}

fn Desk.is_closed(self) -> Bool {
  @closes_at is some(deadline) and (@outbox.pages().is_empty() or deadline <= Clock.monotonic())
}

// Once the desk is closing nobody can be asked, so no search may block a later line.
fn Desk.end_searches_if_closing(edit self) {
  if @closes_at is not none { @dispatcher.shut_down() }
}

spec fn Desk.is_searching(self) -> Bool { @dispatcher.is_searching() }

spec fn Desk.has_no_search_if_closing(self) -> Bool { @closes_at is none or not @is_searching() }

// ## Moves, cancels and extensions

fn Desk.hear_change(edit self, change: Change, now: Moment) {
  proved require @dispatcher.events.is_empty()

  // A change is made, taken as an arrival, or rejected with an event.
  claim Dispatcher.apply(change: change) called
    or (change is :move(job) and Dispatcher.arrive(job: job) called)
    or Desk.report called

  // One that's rejected leaves every booking as it was, and pages nobody.
  claim if Desk.report called {
    @dispatcher.bookings() == (old @dispatcher).bookings()
      and not Ledger.append returned _
      and Outbox.post never called
  }

  to_release = match @situation(now).judge_change(change) {
    :allowed(booked) => booked
    :is_arrival(job) => return @dispatcher.arrive(job)
    :rejected(event) => return @carry_out(event)
  }

  if to_release is some(booking) {
    if not @try_to_save(:release, booking) { return @refuse_unsaved(change.id()) }
    @post(Page { status: :released, offer: booking.summary() })
    @unsaved.remove(booking.job)
  }

  @dispatcher.apply(change)
}

fn Desk.hear_extension(edit self, id: Name, end: Moment, now: Moment) {
  proved require @dispatcher.events.is_empty()

  // It's made as asked, and its pilot is checked against the roster, or it's rejected with an
  // event.
  claim Desk.report called
    or any Dispatcher.extend(_, _, made) returned _ {
      made.job.id == id and made.job.end == end and Dispatcher.check_pilot(booking: made) called
    }

  // Only a job that has started is extended.
  claim before Ledger.save(_, kind, saved) { kind is not :extension or saved.job.start <= now }

  // One that's rejected leaves every booking as it was, and pages nobody.
  claim if Desk.report called {
    @dispatcher.bookings() == (old @dispatcher).bookings()
      and not Ledger.append returned _
      and Outbox.post never called
  }

  booking = match @situation(now).judge_extension(id, end) {
    :allowed(booked) => booked
    :rejected(event) => return @report(event)
  }

  longer = booking.extended_to(end, @dispatcher.rules.rest)
  @dispatcher.give_up_dead_ends_blocking(longer.job, now)
  if @dispatcher.objection_to_extension(longer) is some(reason) {
    return @report(refused(id, reason))
  }

  if not @try_to_save(:extension, longer) { return @refuse_unsaved(id) }
  @dispatcher.extend(booking, longer)
  @update_confirmation(booking, longer)

  // If the job was over at the start, its pilot wasn't checked then.
  @dispatcher.check_pilot(longer, now)
}

fn Desk.situation(self, now: Moment) -> Situation {
  Situation {
    dispatcher: @dispatcher,
    unsaved: @unsaved,
    is_closing: @closes_at is not none,
    has_failed: @has_failed,
    now,
  }
}

fn Desk.refuse_unsaved(edit self, id: Name) {
  @report(refused(id, :not_saved))
  @close_after_failure()
}

// A confirmation that hasn't got through has to carry the new end, and be retried until then.
fn Desk.update_confirmation(edit self, was: Booking, longer: Booking) {
  outdated = Page { status: :confirmed, offer: was.summary() }
  if not @outbox.has(outdated) { return }

  page = Page { status: :confirmed, offer: longer.summary() }
  @warnings.carry_over(outdated, page)
  @post(page)
}

// ## Carrying out the dispatcher's events

// Carrying out an event can close the desk, which leads to more.
fn Desk.catch_up(edit self) {
  claim @dispatcher.events.is_empty()
  claim if (old self).has_no_search_if_closing() { @has_no_search_if_closing() }

  while not @dispatcher.events.is_empty() { @carry_out_events() }
}

fn Desk.carry_out_events(edit self) {
  claim every event in old @dispatcher.events { Desk.carry_out(event: event) called }
  claim if (old self).has_no_search_if_closing() { @has_no_search_if_closing() }

  happened = @dispatcher.take_events()
  for event in happened {
    @carry_out(event)
    @report_overdue()
  }
}

fn Desk.carry_out(edit self, event: Event) {
  // The event is reported, unless the ship's booking couldn't be saved. It's then reported
  // unfilled.
  claim Desk.report(event: event) called
    or (event is :booked(offer) and Desk.abandon_unsaved(offer: offer) called)
    or (event is :repeated(repeat)
      and @unsaved.has_repeat_of(repeat.job)
      and Desk.report(event: not_saved(repeat.job)) called)

  claim if (old self).has_no_search_if_closing() { @has_no_search_if_closing() }

  // The pilot is paged about each offer that opens or closes.
  claim match event {
    :offered(offer) => @outbox.holds(Page { status: :open, offer })
    :booked(offer) => @outbox.holds(Page { status: :confirmed, offer }) or Ledger.save failed _
    :declined(offer) | :expired(offer) | :unreachable(offer) | :withdrawn(offer) =>
      @outbox.holds(Page { status: :withdrawn, offer })
    else => true
  }

  match event {
    :offered(offer) => @post(Page { status: :open, offer })
    :booked(offer) => {
      booking = booking_for(offer, @dispatcher.rules.rest)
      if not @try_to_save(:booking, booking) { return @abandon_unsaved(offer) }
      @post(Page { status: :confirmed, offer })
    }
    :declined(offer) | :expired(offer) | :unreachable(offer) | :withdrawn(offer) =>
      @post(Page { status: :withdrawn, offer })
    :repeated(repeat) if @unsaved.cause_of(repeat.job) is not none =>
      return @report(not_saved(repeat.job))
    else => {}
  }

  @report(event)
}

// If this returns false, the caller has to say what was lost, and close the desk.
fn Desk.try_to_save(edit self, kind: LineKind, booking: Booking) -> Bool {
  proved require booking.is_extended == (kind is :extension)

  @ledger.save(kind, booking) catch e {
    printer.log("callout: can't save {kind.noun}: {e}")
    return false
  }

  true
}

// The next run wouldn't know of this booking, so the pilot mustn't be given the job.
fn Desk.abandon_unsaved(edit self, offer: Offer) {
  claim @outbox.holds(Page { status: :withdrawn, offer }) and not @is_searching()
  claim Desk.report(event: not_saved(offer.job)) called

  @post(Page { status: :withdrawn, offer })
  @report(:withdrawn(offer))
  @report(not_saved(offer.job))
  @unsaved.add(offer.job, :failed_save)
  @close_after_failure()
}

fn not_saved(job: Job) -> Event { :unfilled(Unfilled { reason: :not_saved, job }) }

fn Desk.report(edit self, event: Event) {
  claim if event is :booking_in_doubt(_) { @needs_attention }

  if events.needs_attention(event) { @needs_attention = true }
  printer.print(event.line(Clock.now()))
}

// ## Pages and polls

fn Desk.post(edit self, page: Page) { @outbox.post(page, Clock.monotonic()) }

fn Desk.send_pages(edit self) {
  for page in @outbox.start_attempts(Clock.monotonic()) { courier.request(:send(page)) }
}

fn Desk.hear_attempt(edit self, page: Page, delivery: Delivery) {
  if delivery is :failed(problem) {
    printer.log("callout: can't page {page.offer.pilot} about {page.offer.job.id}: {problem}")
  }

  now = Clock.monotonic()
  match @outbox.record(page, delivery, @polls.is_service_up(), now) {
    :delivered => match page.status {
      :open => @dispatcher.start_clock(page.offer.offer, now)
      :confirmed => @report(:confirmed(page.offer))
      :withdrawn => {}
      :released => @report(:release_sent(page.offer))
    }
    :undeliverable => {
      @give_up_on(page)
      if page.status is :confirmed and delivery is :overruled { @disown(page.offer) }
    }
    :will_retry(waited) => if needs_warning(page, waited, Clock.now()) { @report_untold(page) }
    :replaced => {}
  }
}

// An earlier run withdrew this offer when its save failed, but couldn't take its line back. The
// pilot has been told that the job isn't theirs, so the ship has nobody.
fn Desk.disown(edit self, offer: Offer) {
  printer.log("callout: offer {offer.offer} was withdrawn, so delete its line in the bookings file")
  @unsaved.add(offer.job, :leftover_line)
  @report(not_saved(offer.job))
}

fn Desk.give_up_on(edit self, page: Page) {
  claim if not (old self).is_searching() {
    not @is_searching() and @dispatcher.events == old @dispatcher.events
  }

  if page.status is :open {
    @dispatcher.skip_unreachable(page.offer.offer)
  } else {
    @report_untold(page)
  }
}

// Saves can keep the desk busy for long, so call this after each step.
fn Desk.report_overdue(edit self) {
  for page in @warnings.overdue_pages(@outbox) { @report_untold(page) }
}

fn Desk.report_untold(edit self, page: Page) {
  if @warnings.warn_once(page) is some(warning) { @report(warning) }
}

fn Desk.poll_if_due(edit self) {
  offers = @dispatcher.open_offer_ids()
  if offers.is_empty() { return @polls.pause() }
  if @polls.start_if_due(Clock.monotonic()) { courier.request(:poll(offers)) }
}

fn Desk.hear_failed_poll(edit self, problem: Str) {
  printer.log("callout: can't fetch replies: {problem}")
  if @polls.record_failure(Clock.monotonic()) { @report(:pager_failing(PagerFailure { problem })) }
}
