import ./events { Offer }
import ./pager { Status }
import ./samples { hour, job }

test "a failing page needs a warning once its job starts, or an urgent one after 5 minutes" {
  status = each(Status.confirmed, Status.withdrawn, Status.released)
  page = Page { status, offer: Offer { offer: "run-1", pilot: "ann", job: job("a", 1, 3) } }
  expect not needs_warning(page, 5m - 1us, hour(1) - 1us)
  expect needs_warning(page, 0s, hour(1))
  expect needs_warning(page, each(5m, 24h), hour(0)) == (status is not :withdrawn)
}
