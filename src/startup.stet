// Picks up where the last run left off, from what the bookings file holds.
import error
import ./dispatch { Dispatcher }
import ./ledger { History }
import ./outbox { Outbox }
import ./pager { Page, Status }
import ./schedule { Booking }

// Gives the dispatcher the saved bookings, and queues the pages that an earlier run may not have
// got through. Fails if the file breaks a rule.
pub fn restore_all(edit dispatcher: Dispatcher, edit outbox: Outbox, history: History) {
  proved require dispatcher.is_starting()

  // It takes just those that weren't released.
  claim before restore(_, _, booking, _) { not history.releases.has(booking) }
  claim if succeeds {
    every booking in history.bookings_and_extensions {
      history.releases.has(booking) or restore(booking: booking) returned _
    }
  }

  // A line only goes unchecked against the roster if an extension gives its job a later end.
  claim before restore(_, _, booking, is_skipped) {
    not is_skipped or any longer in history.bookings_and_extensions {
      longer.is_extended and longer.job.id == booking.job.id and booking.job.end < longer.job.end
    }
  }

  released = Set.of(history.releases)
  extensions = history.bookings_and_extensions.filter(booking => booking.is_extended)
  last_ends = Map.of(extensions, longer => (longer.job.id, longer.job.end))
  var matched = Set<Booking>()
  for booking in history.bookings_and_extensions {
    invariant dispatcher.is_starting()

    is_outdated = last_ends.get(booking.job.id) is some(end) and booking.job.end < end
    if released.has(booking) {
      matched.add(booking)
    } else {
      restore(edit dispatcher, edit outbox, booking, is_outdated)
    }
  }

  for booking in history.releases {
    // One of its two lines may have been changed, and then the job would come back.
    if not matched.has(booking) {
      fail error.other("the saved release for {booking.job.id} matches no booking")
    }

    if Clock.now() < booking.job.end { post(edit outbox, :released, booking) }
  }
}

// The booking's run may have ended before the pilot was told, so if the job isn't over it's
// confirmed again, which pages nobody if the service has it already. It `is_outdated` if a later
// line extends it, and then only that line is confirmed or doubted.
fn restore(edit dispatcher: Dispatcher, edit outbox: Outbox, booking: Booking, is_outdated: Bool) {
  proved require dispatcher.is_starting()
  claim if succeeds {
    is_outdated or Dispatcher.check_pilot(booking: booking) called
  }

  if not dispatcher.restore(booking) {
    if booking.is_extended {
      fail error.other("the saved extension for {booking.job.id} doesn't fit the earlier bookings")
    }

    fail error.other("the saved booking for {booking.job.id} conflicts with an earlier one")
  }

  if is_outdated { return }

  now = Clock.now()
  dispatcher.check_pilot(booking, now)
  if now < booking.job.end { post(edit outbox, :confirmed, booking) }
}

fn post(edit outbox: Outbox, status: Status, booking: Booking) {
  outbox.post(Page { status, offer: booking.summary() }, Clock.monotonic(), is_restored: true)
}
