// A fake of the paging service that PAGER.md describes. It checks the rules as the pilots and the
// ships see them, and shares no code with the dispatcher.
import json
import unicode
import server/scenarios { Behavior, FakeResponse, PeerRequest, Peers, set_peer_behavior }
import /src/jobs { Job }

with scenarios
with Peers = FakePager {}

// What a pilot does with each offer, and how long after it comes.
pub type Habit =
  | accepts(Duration)
  | declines(Duration)
  | ignores
  | dithers  // The answer is "maybe", at once.
  | has_no_pager
  | gets_errors
  | hangs  // Every page to the pilot times out.

pub data PagedOffer { pilot: Text, job: Job, status: Text, paged_at: Moment, answer: Text? = none }

pub shared type FakePager {
  pub habits: Map<Text, Habit> = Map(),
  pub usual_habit: Habit = :accepts(0s),  // for the pilots who have none of their own
  pub offers: Map<Text, PagedOffer> = Map(),
  pub rest: Duration = 10h,
  pub tanker_pilots: List<Text> = [],
  pub failures: Map<Text, FakeResponse> = Map(),  // what every page with that status gets
  pub failing_ids: List<Text> = [],               // Every page about these jobs gets a 503.
  pub page_time: Duration = 0s,                   // how long it takes over each page

  // The test is moving or canceling these, so another confirmation may overtake their release.
  pub changing: List<Job> = [],
}

pub FakePager is Peers {
  fn respond(edit self, request: PeerRequest) -> FakeResponse {
    expect request.header("authorization") == "Bearer placeholder-token"
    @collect_answers(request.at)
    match request.route {
      ["PUT", "offers", _]
        if @habits.get(request.text_at("pilot")) is some(:hangs) => FakeResponse {
          status: 504,
          delay_ms: 11_000,
        }
      ["PUT", "offers", _] if @failures.get(request.text_at("status")) is some(failure) => failure
      ["PUT", "offers", _] if @failing_ids.has(request.text_at("job.id")) => FakeResponse {
        status: 503,
      }
      ["PUT", "offers", id] => FakeResponse {
        status: @store(id, request),
        delay_ms: @page_time.ms(),
      }
      ["POST", "replies"] => FakeResponse { body: "\{\"replies\":[{@replies()}]}" }
      else => FakeResponse { status: 404 }
    }
  }
}

fn FakePager.store(edit self, id: Str, request: PeerRequest) -> Int {
  (pilot, status) = (request.text_at("pilot"), request.text_at("status"))
  if status != "withdrawn" and @habits.get(pilot) is some(:has_no_pager) { return 422 }
  if status == "open" and @habits.get(pilot) is some(:gets_errors) { return 500 }
  if @offers.get(id) is some(known) {
    if known.status == status { return 200 }
    if known.status != "open" and status != "released" { return 409 }
  }

  job = json.parse(request.body).at("job").decode<Job>() catch _ { panic("a page has a job") }
  expect @is_qualified(pilot, job)
  if status == "confirmed" { @check_confirmation(id, pilot, job) }
  @offers.get_or_insert(id, PagedOffer { pilot, job, status, paged_at: request.at }).status = status
  201
}

// The rules, as the pilots and the ships see them.
fn FakePager.check_confirmation(self, id: Str, pilot: Str, job: Job) {
  expect @offers.get(id) is some(offer)
    and offer.pilot == pilot
    and offer.job == job
    and offer.answer == "accepted"
  for _, other in @offers {
    if other.status != "confirmed" or @changing.has(other.job) { continue }
    expect other.job.id != job.id
    expect in_capitals(other.job.ship) != in_capitals(job.ship)
      or other.job.end <= job.start
      or job.end <= other.job.start
    expect other.pilot != pilot or @leaves_rest(other.job, job)
  }
}

fn in_capitals(ship: Str) -> Text { unicode.upper(ship).words().list().join(" ") }

pub fn FakePager.leaves_rest(self, a: Job, b: Job) -> Bool {
  a.end + @rest <= b.start or b.end + @rest <= a.start
}

pub fn FakePager.is_qualified(self, pilot: Str, job: Job) -> Bool {
  job.class == "cargo" or @tanker_pilots.has(pilot)
}

fn FakePager.collect_answers(edit self, now: Moment) {
  for _, edit offer in @offers {
    match @habits.get(offer.pilot) else @usual_habit {
      :accepts(delay) if offer.paged_at + delay <= now => offer.answer = "accepted"
      :declines(delay) if offer.paged_at + delay <= now => offer.answer = "declined"
      :dithers => offer.answer = "maybe"
      else => {}
    }
  }
}

// This is harsher than PAGER.md: it has replies to closed offers too, and repeats them forever.
fn FakePager.replies(self) -> Text {
  @offers
    .filter_map((id, offer) => "\{\"offer\":\"{id}\",\"answer\":\"{try offer.answer}\"}")
    .join(",")
}

// ## What it has been sent

// Every offer that the service has, as in "a bob confirmed", in alphabetical order.
pub fn pages() -> Text {
  Peers.offers.map((_, offer) => "{offer.job.id} {offer.pilot} {offer.status}").sorted().join(", ")
}

pub fn confirmed_offers() -> List<Text> {
  Peers.offers.keys().filter(id => Peers.offers.get(id)?.status == "confirmed")
}

pub fn confirmed_jobs(pilot: Str) -> List<Job> {
  Peers.offers.values()
    .filter(offer => offer.pilot == pilot and offer.status == "confirmed")
    .map(offer => offer.job)
}

// The first page with this status that the service got about the job.
pub fn first_try(id: Str, status: Str) -> PeerRequest {
  Peers.respond.calls.map(call => call.args.request).first_where(request => {
    request.route[0] == "PUT"
      and request.text_at("job.id") == id
      and request.text_at("status") == status
  }) else panic("the page was tried")
}

// ## Outages

// The last three leave polls alone, and the others affect every call.
pub type Outage =
  | down
  | stalled
  | unavailable
  | unauthorized
  | unreadable
  | flaky
  | pages_fail
  | pages_unavailable
  | pages_stall

// These are the outages to try when no page may get through, and when no poll may.
pub const page_outages: List<Outage> = [:down, :stalled, :pages_fail, :pages_stall]
pub const poll_outages: List<Outage> = [:down, :stalled, :unauthorized, :unreadable]

pub fn begin_outage(outage: Outage) {
  set_peer_behavior("pager", match outage {
    :down => Behavior { response: :down }
    :stalled => Behavior { response: :stall }
    :unavailable => Behavior { response: :status(503) }
    :unauthorized => Behavior { response: :status(401) }
    :unreadable => Behavior { response: :status(200), body: `{"replies":"none"}` }
    :flaky => Behavior { response: :flaky(30) }
    :pages_fail => Behavior { path: "/offers", response: :status(500) }
    :pages_unavailable => Behavior { path: "/offers", response: :status(503) }
    :pages_stall => Behavior { path: "/offers", response: :stall }
  })
}

pub fn end_outage() { set_peer_behavior("pager", Behavior {}) }
