import ./events { Offer }
import ./pager { Status }
import ./samples { job }

fn page(status: Status, number: Int = 1) -> Page {
  Page { status, offer: Offer { offer: "run-{number}", pilot: "ann", job: job("a", 1h, 3h) } }
}

test "a page is retried after longer and longer waits, until it's taken" {
  var outbox = Outbox(), now = Clock.monotonic()
  (status, is_service_up) =
    each((Status.open, false), (Status.confirmed, true), (Status.withdrawn, true))
  outbox.post(page(status), now)
  var waited = 0s
  for seconds in [1, 2, 4, 8, 10, 10, 10, 10, 10, 10] {
    expect outbox.start_attempts(now) == [page(status)]
    expect outbox.start_attempts(now).is_empty()
    expect outbox.record(page(status), :failed("down"), is_service_up, now) == :will_retry(waited)
    now += 1s * seconds
    waited += 1s * seconds
    expect outbox.start_attempts(now - 1us).is_empty()
  }

  expect outbox.start_attempts(now) == [page(status)]
  expect outbox.record(page(status), :taken, true, now) == :delivered
  expect outbox.pages().is_empty()
}

test "an offer is given up if it keeps failing while the service is up" {
  var outbox = Outbox(), now = Clock.monotonic()
  outbox.post(page(:open), now)
  for attempt in 1..=8 {
    expect outbox.start_attempts(now) == [page(:open)]
    outcome = outbox.record(page(:open), :failed("error"), true, now)
    expect outcome == if attempt < 8 { :will_retry(10s * (attempt - 1)) } else { :undeliverable }
    now += 10s
  }

  expect outbox.pages().is_empty()
}

test "a withdrawal replaces its offer, whatever becomes of the attempt in flight" {
  var outbox = Outbox(), now = Clock.monotonic()
  outbox.post(page(:open), now)
  _ = outbox.start_attempts(now)
  outbox.post(page(:withdrawn), now)
  expect outbox.record(page(:open), each(:taken, :refused, :overruled, :failed("")), true, now)
    == :replaced
  expect outbox.start_attempts(now + 1h) == [page(:withdrawn)]
}

test "only so many attempts run at once, and a failed one goes behind the others" {
  var outbox = Outbox(), now = Clock.monotonic()
  for number in 0..20 { outbox.post(page(:open, number), now) }
  expect outbox.start_attempts(now).size == 16
  _ = outbox.record(page(:open, 0), :failed("down"), false, now)
  expect outbox.start_attempts(now + 1h) == [page(:open, 16)]
}

test "a new page goes before those that have failed, and those that keep failing take turns" {
  var outbox = Outbox(), now = Clock.monotonic()
  for number, failures in [30, 9] {
    outbox.post(page(:withdrawn, number), now)
    for _ in 0..failures {
      now += 10s
      _ = outbox.start_attempts(now)
      _ = outbox.record(page(:withdrawn, number), :failed("down"), true, now)
    }
  }

  outbox.post(page(:open, 2), now)
  expect outbox.pages() == [page(:open, 2), page(:withdrawn, 0), page(:withdrawn, 1)]
}
