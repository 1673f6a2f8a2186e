import ./events { Offer }
import ./pager { Status }
import ./samples { job, march }

test "a failing page needs a warning once its job starts, or an urgent one after 5 minutes" {
  status = each(Status.confirmed, Status.withdrawn, Status.released)
  page = Page { status, offer: Offer { offer: "run-1", pilot: "ann", job: job("a", 1h, 3h) } }
  expect not needs_warning(page, 5m - 1us, march(1h) - 1us)
  expect needs_warning(page, 0s, march(1h))
  expect needs_warning(page, each(5m, 24h), march(0h)) == (status is not :withdrawn)
}
