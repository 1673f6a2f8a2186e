// The queue by which the other tasks tell the desk what has happened. It has no limit, so that no
// task is ever stopped while it holds an arrival that it hasn't passed on.
import queue
import system
import tasks
import ./dispatch { Reply }
import ./events { InvalidLine }
import ./jobs { Change, Job, Name }
import ./pager { Delivery, Page }

pub type News =
  | arrival(Job)
  | change(Change)
  | extension(id: Name, end: Moment)
  | invalid_line(InvalidLine)
  | input_ended
  | input_failed
  | output_failed
  | stop_requested
  | attempted(Page, Delivery)
  | polled(replies: List<Reply>, as_of: MonotonicTime)
  | poll_failed(Text)

pub shared port Inbox = queue.Queue<News> { handle }

fn inbox(take request: queue.Request<News>) -> queue.Response<News> { Inbox.handle(request) }

pub fn new() -> queue.Queue<News> { queue.Queue<News>.new(system.no_limit) }

pub fn post(take news: News) {
  if not queue.try_put(inbox, news) { panic("the inbox is never full or closed") }
}

// Returns all the news, after waiting up to `patience` for there to be some.
pub fn collect(patience: Duration) -> List<News> {
  _ = tasks.limit_waits(patience, () => queue.wait_for_item(inbox))
  queue.drain(inbox)
}
