// Makes the desk's calls to the paging service, each in a task of its own, and posts the results to
// the inbox. So a slow service never holds up the desk.
import queue
import system
import tasks
import ./inbox
import ./pager { Page, Pager }

pub type Call = send(Page) | poll(offers: List<Text>)

pub shared port Calls = queue.Queue<Call> { handle }

fn calls(take request: queue.Request<Call>) -> queue.Response<Call> { Calls.handle(request) }

pub fn new() -> queue.Queue<Call> { queue.Queue<Call>.new(system.no_limit) }

pub fn request(take call: Call) {
  if not queue.try_put(calls, call) { panic("the queue of calls is never full or closed") }
}

// Runs until it's canceled.
pub fn run(pager: Pager) {
  tasks.workers(() => queue.pop(calls), call => inbox.post(make_call(pager, call)))
}

fn make_call(pager: Pager, call: Call) -> inbox.News {
  match call {
    :send(page) => :attempted(page, pager.send(page))
    :poll(offers) => {
      as_of = Clock.monotonic()
      replies = pager.replies_to(offers) catch e { return :poll_failed(e.operator_message()) }
      :polled(replies, as_of)
    }
  }
}
