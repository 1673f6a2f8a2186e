// These tests run the real main against a fake paging service, on a simulated network and clock.
import server/scenarios {
  CommandResult, FakeResponse, HostProcess, PeerRequest, Peers, peer_address, run_command,
  start_command, Behavior, set_peer_behavior, read_file_bytes, set_disk_fault, wait, write_file,
  move_clock, main_host,
}
import unicode
import ./samples { job, march }

with scenarios

// ## The fake paging service

// What a pilot does with each offer, and how long after it comes.
type Habit =
  | accepts(Duration)
  | declines(Duration)
  | ignores
  | dithers  // The answer is "maybe", at once.
  | has_no_pager
  | gets_errors
  | hangs  // Every page to the pilot times out.

data PagedOffer { pilot: Text, job: Job, status: Text, paged_at: Moment, answer: Text? = none }

shared type FakePager {
  habits: Map<Text, Habit> = Map(),
  usual_habit: Habit = :accepts(0s),  // for the pilots who have none of their own
  offers: Map<Text, PagedOffer> = Map(),
  rest: Duration = 10h,
  tanker_pilots: List<Text> = [],
  failures: Map<Text, FakeResponse> = Map(),  // what every page with that status gets
  failing_ids: List<Text> = [],               // Every page about these jobs gets a 503.
  page_time: Duration = 0s,                   // how long it takes over each page

  // The test is moving or canceling these, so another confirmation may overtake their release.
  changing: List<Job> = [],
}

FakePager is Peers {
  fn respond(edit self, request: PeerRequest) -> FakeResponse {
    expect request.header("authorization") == "Bearer placeholder-token"
    @collect_answers(request.at)
    match request.route {
      ["PUT", "offers", _]
        if @habits.get(request.text_at("pilot")) is some(:hangs) => FakeResponse {
          status: 504,
          delay_ms: 11_000,
        }
      ["PUT", "offers", _] if @failures.get(request.text_at("status")) is some(failure) => failure
      ["PUT", "offers", _] if @failing_ids.has(request.text_at("job.id")) => FakeResponse {
        status: 503,
      }
      ["PUT", "offers", id] => FakeResponse {
        status: @store(id, request),
        delay_ms: @page_time.ms(),
      }
      ["POST", "replies"] => FakeResponse { body: "\{\"replies\":[{@replies()}]}" }
      else => FakeResponse { status: 404 }
    }
  }
}

with Peers = FakePager {}

fn FakePager.store(edit self, id: Str, request: PeerRequest) -> Int {
  (pilot, status) = (request.text_at("pilot"), request.text_at("status"))
  if status != "withdrawn" and @habits.get(pilot) is some(:has_no_pager) { return 422 }
  if status == "open" and @habits.get(pilot) is some(:gets_errors) { return 500 }
  if @offers.get(id) is some(known) {
    if known.status == status { return 200 }
    if known.status != "open" and status != "released" { return 409 }
  }

  job = json.parse(request.body).at("job").decode<Job>() catch _ { panic("a page has a job") }
  expect @is_qualified(pilot, job)
  if status == "confirmed" { @check_confirmation(id, pilot, job) }
  @offers.get_or_insert(id, PagedOffer { pilot, job, status, paged_at: request.at }).status = status
  201
}

// The rules, as the pilots and the ships see them.
fn FakePager.check_confirmation(self, id: Str, pilot: Str, job: Job) {
  expect @offers.get(id) is some(offer)
    and offer.pilot == pilot
    and offer.job == job
    and offer.answer == "accepted"
  for _, other in @offers {
    if other.status != "confirmed" or @changing.has(other.job) { continue }
    expect other.job.id != job.id
    expect in_capitals(other.job.ship) != in_capitals(job.ship)
      or other.job.end <= job.start
      or job.end <= other.job.start
    expect other.pilot != pilot or @leaves_rest(other.job, job)
  }
}

fn in_capitals(ship: Str) -> Text { unicode.upper(ship).words().list().join(" ") }

fn FakePager.leaves_rest(self, a: Job, b: Job) -> Bool {
  a.end + @rest <= b.start or b.end + @rest <= a.start
}

fn FakePager.is_qualified(self, pilot: Str, job: Job) -> Bool {
  job.class == "cargo" or @tanker_pilots.has(pilot)
}

fn FakePager.collect_answers(edit self, now: Moment) {
  for _, edit offer in @offers {
    match @habits.get(offer.pilot) else @usual_habit {
      :accepts(delay) if offer.paged_at + delay <= now => offer.answer = "accepted"
      :declines(delay) if offer.paged_at + delay <= now => offer.answer = "declined"
      :dithers => offer.answer = "maybe"
      else => {}
    }
  }
}

// This is harsher than PAGER.md: it has replies to closed offers too, and repeats them forever.
fn FakePager.replies(self) -> Text {
  @offers
    .filter_map((id, offer) => "\{\"offer\":\"{id}\",\"answer\":\"{try offer.answer}\"}")
    .join(",")
}

// Every offer that the service has, as in "a bob confirmed", in alphabetical order.
fn pages() -> Text {
  Peers.offers.map((_, offer) => "{offer.job.id} {offer.pilot} {offer.status}").sorted().join(", ")
}

// The last three leave polls alone, and the others affect every call.
type Outage =
  | down
  | stalled
  | unavailable
  | unauthorized
  | unreadable
  | flaky
  | pages_fail
  | pages_unavailable
  | pages_stall

// These are the outages to try when no page may get through, and when no poll may.
const page_outages: List<Outage> = [:down, :stalled, :pages_fail, :pages_stall]
const poll_outages: List<Outage> = [:down, :stalled, :unauthorized, :unreadable]

fn begin_outage(outage: Outage) {
  set_peer_behavior("pager", match outage {
    :down => Behavior { response: :down }
    :stalled => Behavior { response: :stall }
    :unavailable => Behavior { response: :status(503) }
    :unauthorized => Behavior { response: :status(401) }
    :unreadable => Behavior { response: :status(200), body: `{"replies":"none"}` }
    :flaky => Behavior { response: :flaky(30) }
    :pages_fail => Behavior { path: "/offers", response: :status(500) }
    :pages_unavailable => Behavior { path: "/offers", response: :status(503) }
    :pages_stall => Behavior { path: "/offers", response: :stall }
  })
}

fn end_outage() { set_peer_behavior("pager", Behavior {}) }

// ## Running the command

const pilots: List<Text> = ["ann", "bob", "cy"]

// It's 11:00 on 1 March 2099, and there's no bookings file yet. The roster is ann, bob and cy, of
// whom only ann takes tankers, and they all accept at once.
fn in_harbor(story: fn()) {
  variables: [Str] = ["PAGER_URL={peer_address("pager")}", "PAGER_TOKEN=placeholder-token"]
  scenarios.run(main, autostart: false, settings: variables, () => {
    set_clock(11h)
    set_roster(pilots)
    story()
  })
}

// Every pilot takes cargo ships.
fn set_roster(names: [Text], tanker_pilots: [Text] = ["ann"]) {
  roster = names.map(name => {
    Pilot { name, classes: if tanker_pilots.has(name) { ["cargo", "tanker"] } else { ["cargo"] } }
  })

  write_file("roster.json", json.encode(roster))
  Peers.tanker_pilots = tanker_pilots
}

// Returns this many names, from p0 on.
fn numbered_pilots(count: Int) -> List<Text> { List.filled_by(count, at => "p{at}") }

fn arrivals(jobs: [Job]) -> Text { jobs.map(job => json.encode(job) + "\n").join("") }

fn command(rest: Duration, offer_time: Duration?) -> Text {
  option = offer_time.map(time => " --offer-time {time}") else ""
  "roster.json bookings.jsonl --rest {rest}{option}"
}

// Runs the command to its end.
fn dispatch(lines: Str = "", rest: Duration = 10h, offer_time: Duration? = none) -> CommandResult {
  run_command(command(rest, offer_time), input: lines)
}

// Starts the command, and leaves its input open.
fn start_dispatching(
  lines: Str = "",
  rest: Duration = 10h,
  offer_time: Duration? = none,
) -> HostProcess {
  process = start_command(command(rest, offer_time))
  process.type_text(lines)
  process
}

// Starts the command, and returns 1 s after the job is offered. Unless the pilot has a habit of
// their own, they accept 2 s later.
fn start_with_open_offer(job: Job) -> HostProcess {
  Peers.usual_habit = :accepts(3s)
  process = start_dispatching(arrive(job))
  wait(1s)
  process
}

fn outcome_of(run: CommandResult) -> (Text, Int) { (story_of(run.stdout), run.exit_code) }

// Shortens each line of output to its event, its job, and its pilot or reason.
fn story_of(output: Str) -> Text {
  output.lines()
    .map(line => {
      event = json.parse(line) catch _ { panic("each line is JSON") }
      parts = [
        event.at("event"),
        event.at("job").at("id"),
        event.at("id"),
        event.at("pilot"),
        event.at("reason"),
      ]
      parts.filter_map(part => part.as_text()).join(" ")
    })
    .join(", ")
}

// ## Offers

test "an offer that's declined or expires goes to the next pilot, even if it's accepted late" {
  in_harbor(() => {
    Peers.habits = Map.of_pairs([
      ("ann", Habit.declines(2s)),
      ("bob", Habit.accepts(25s)),
      ("cy", Habit.accepts(15s)),
    ])
    run = dispatch(arrive(job("a")), offer_time: 20s)
    expect story_of(run.stdout)
      == "offered a ann, declined a ann, offered a bob, expired a bob, "
        + "offered a cy, booked a cy, confirmed a cy"
    expect pages() == "a ann withdrawn, a bob withdrawn, a cy confirmed"
    expect Peers.offers.any((_, offer) => offer.pilot == "bob" and offer.answer == "accepted")
    expect run.exit_code == 0 and run.stderr == ""
  })
}

test "searches run at once, and compete for the pilots" {
  in_harbor(() => {
    Peers.usual_habit = :accepts(3s)
    began = Clock.now()
    run = dispatch(arrivals([
      job("a", 12h, 14h),
      job("b", 12h, 14h),
      job("c", 13h, 15h),
      job("d", 23h, 24h),
      job("e", 24h, 25h),
    ]))
    expect pages() == "a ann confirmed, b bob confirmed, c cy confirmed, e ann confirmed"
    expect story_of(run.stdout).contains("unfilled d nobody_free") and run.exit_code == 1
    expect Clock.now() - began < 12s
  })
}

test "a pilot who can't be paged is passed over" {
  in_harbor(() => {
    Peers.habits["ann"] = :has_no_pager
    expect story_of(dispatch(arrive(job("a"))).stdout)
      == "offered a ann, unreachable a ann, offered a bob, booked a bob, confirmed a bob"
  })
}

// ## Input

test "a bad line is reported, and the rest are still dispatched" {
  in_harbor(() => {
    run = dispatch("\n\{\"id\":\"x\"}\n" + arrive(job("a")))
    expect story_of(run.stdout) == "invalid, offered a ann, booked a ann, confirmed a ann"
    expect run.stdout.contains(`"line":2,"problem":"\"ship\": is needed"`) and run.exit_code == 1
  })
}

test "the input may have a byte order mark and CR LF, and an empty line has a number too" {
  in_harbor(() => {
    lines = "\u{feff}{arrive(job("a"))}\nnope\n".replace("\n", "\r\n")
    run = dispatch(lines)
    expect story_of(run.stdout) == "invalid, " + goes_to("a", "ann")
    expect run.stdout.contains(`"line":3,`) and run.exit_code == 1
  })
}

test "a ship is the same however its name is capitalized or spaced, and keeps each spelling" {
  in_harbor(() => {
    (a, c) = (job("a", 12h, 14h, ship: "Nordic Star"), job("c", 14h, 16h, ship: "NORDIC STAR"))
    process = start_dispatching(arrive(a))
    wait(10s)
    process.type_text(arrivals([
      job("b", 13h, 15h, ship: "NORDIC  STAR"),
      job("a", 12h, 14h, ship: "nordic star"),
      c,
    ]))
    process.close_input()
    expect process.wait_for_exit(10s) == 1
    expect story_of(process.stdout())
      == "offered a ann, booked a ann, confirmed a ann, clashed b, repeated a, "
        + "offered c bob, booked c bob, confirmed c bob"

    lines = process.stdout().lines()
    expect lines[3].contains(`"job":{"id":"b","ship":"NORDIC  STAR"`)
    expect lines[3].contains(`"known":{"id":"a","ship":"Nordic Star"`)
    expect lines[4].contains(`"ship":"nordic star"`)
    expect confirmed_jobs("bob") == [c] and saved_bookings().map(booking => booking.job) == [a, c]
  })
}

test "it doesn't start without a sound rest period and roster" {
  in_harbor(() => {
    for options in ["", " --rest=-1h", " --rest 8", " --rest 8h --offer-time 0s"] {
      expect run_command("roster.json bookings.jsonl" + options).exit_code == 2
    }

    ann = `{"name": "ann", "classes": ["cargo"]}`
    for bad_roster in ["[]", "ann", "[{ann}, {ann.replace("cargo", "tanker")}]"] {
      write_file("roster.json", bad_roster)
      run = dispatch(arrive(job("a")))
      expect run.exit_code == 2 and run.stderr.contains("roster") and pages() == ""
    }
  })
}

// ## Shutting down

test "a signal withdraws the open offers, and reports every ship that has no pilot" {
  in_harbor(() => {
    set_roster(pilots, tanker_pilots: ["bob", "cy"])
    Peers.habits["cy"] = :ignores
    process = start_dispatching(arrive(job("a", class: "tanker")))
    wait(10s)
    process.type_text(arrivals([job("b", class: "tanker"), job("c", class: "tanker")]))
    wait(5s)
    process.signal(each(:int, :term, :hup))
    if each(true, false) { process.signal(:hup) }
    expect process.wait_for_exit(1s) == 1
    expect story_of(process.stdout())
      == "offered a bob, booked a bob, confirmed a bob, "
        + "offered b cy, withdrawn b cy, unfilled b shutdown, unfilled c shutdown"
    expect pages() == "a bob confirmed, b cy withdrawn"
  })
}

test "an idle dispatcher keeps running, and stops cleanly" {
  in_harbor(() => {
    process = start_dispatching()
    expect process.wait_for_exit(2m) is none
    process.signal(:term)
    expect process.wait_for_exit(1s) == 0 and process.stdout() == ""
  })
}

test "it still takes arrivals and signals after a quiet day" {
  set_time_limit(120s)
  in_harbor(() => {
    process = start_dispatching()
    wait(24h)
    process.type_text(arrive(job("a", 36h, 38h)))
    wait(10s)
    process.signal(:term)
    expect process.wait_for_exit(1s) == 0 and pages() == "a ann confirmed"
  })
}

// Signals a dispatcher that has an open offer, while the paging service is down.
fn stop_during_outage() -> HostProcess {
  process = start_with_open_offer(job("a"))
  begin_outage(each(:down, :stalled))
  process.signal(:term)
  wait(5s)
  expect story_of(process.stdout()) == "offered a ann, withdrawn a ann, unfilled a shutdown"
  process
}

test "a withdrawal is retried at shutdown, and meanwhile nothing new is booked" {
  in_harbor(() => {
    process = stop_during_outage()
    process.type_text(arrive(job("b")))
    end_outage()
    expect process.wait_for_exit(15s) == 1 and pages() == "a ann withdrawn"
    expect story_of(process.stdout()).ends_with("unfilled a shutdown, unfilled b shutdown")
  })
}

test "a withdrawal is reported as failed after 30 seconds, or soon after a second signal" {
  in_harbor(() => {
    process = stop_during_outage()
    if each(true, false) { process.signal(:int) } else { expect process.wait_for_exit(24s) is none }
    expect process.wait_for_exit(4s) == 1
    expect story_of(process.stdout()).ends_with("unfilled a shutdown, withdrawal_failed a ann")
  })
}

test "a first signal doesn't hurry a shutdown that has already begun" {
  in_harbor(() => {
    Peers.habits["ann"] = :ignores
    process = start_with_open_offer(job("a"))
    begin_outage(:down)
    process.close_output()
    process.type_text("not an arrival\n")
    wait(1s)
    process.signal(:term)
    wait(5s)
    end_outage()
    expect process.wait_for_exit(15s) == 3 and pages() == "a ann withdrawn"
  })
}

type Cause = signal | input_ends | output_fails | disk_fails

test "however a shutdown begins, the last pages get 30 seconds unless there's a second signal" {
  in_harbor(() => {
    (cause, later_signals) = (each(Cause.all), each(0..=2))
    Peers.habits["bob"] = if cause is :disk_fails { :accepts(2s) } else { :declines(2s) }
    set_roster(["bob"])
    process = start_with_open_offer(job("a"))
    begin_outage(:pages_fail)
    match cause {
      :signal => process.signal(:term)
      :input_ends => process.close_input()
      :output_fails => process.close_output()
      :disk_fails => set_disk_fault(:full)
    }

    for _ in 0..later_signals {
      wait(4s)
      process.signal(:term)
    }

    signals = later_signals + if cause is :signal { 1 } else { 0 }
    expect (process.wait_for_exit(3s) is not none) == (signals >= 2)
    if signals < 2 { expect process.wait_for_exit(20s) is none }
    expect process.wait_for_exit(15s) is not none
    set_disk_fault(:ok)
  })
}

test "a second signal doesn't lose the reports that are still being printed" {
  in_harbor(() => {
    process = start_with_open_offer(job("a"))
    simulate(replay: "slow(Stdout.write_unbuffered, 1, 5s)", () => {
      process.signal(:term)
      expect process.wait_for_exit(2s) is none and pages() == "a ann withdrawn"
      process.signal(:term)
      expect process.wait_for_exit(1m) == 1
    })

    expect story_of(process.stdout()) == "offered a ann, withdrawn a ann, unfilled a shutdown"
  })
}

test "if the output is closed, it shuts down and reports on standard error" {
  in_harbor(() => {
    Peers.usual_habit = :accepts(3s)
    process = start_dispatching()
    process.close_output()
    process.type_text(arrive(job("a")))
    expect process.wait_for_exit(2s) == 3 and pages() == "a ann withdrawn"
    expect process.stderr().contains(`"reason":"shutdown"`)
  })
}

// ## A paging service that fails

test "an outage costs nobody their turn, whether it comes before or after the offer is paged" {
  in_harbor(() => {
    Peers.usual_habit = :accepts(3s)
    process = start_dispatching(offer_time: 20s)
    is_paged_first = each(true, false)
    if is_paged_first {
      process.type_text(arrive(job("a")))
      wait(1s)
    }

    begin_outage(each(:down, :stalled, :unavailable))
    if not is_paged_first { process.type_text(arrive(job("a"))) }
    wait(3m)
    end_outage()
    process.close_input()
    expect process.wait_for_exit(1m) == 1
    expect story_of(process.stdout())
      == "offered a ann, pager_failing, booked a ann, confirmed a ann"
    expect process.stderr().contains("can't fetch replies")
  })
}

test "a ship is reported if the outage lasts until its job should start" {
  in_harbor(() => {
    begin_outage(:down)
    run = dispatch(arrive(Job { ..job("a"), start: Clock.now() + 1m }), offer_time: 20s)
    expect story_of(run.stdout)
      == "offered a ann, withdrawn a ann, unfilled a too_late, withdrawal_failed a ann"
  })
}

test "an offer that keeps failing while the service is up goes to the next pilot" {
  in_harbor(() => {
    Peers.habits["ann"] = :gets_errors
    expect story_of(dispatch(arrive(job("a")), offer_time: 20s).stdout)
      == "offered a ann, unreachable a ann, offered a bob, booked a bob, confirmed a bob"
  })
}

// Starts a dispatcher in which the pages to ann, the only tanker pilot, hang. Bob is first in turn.
fn start_with_hanging_pages(ships: Int) -> HostProcess {
  Peers.habits["ann"] = :hangs
  set_roster(["bob", "ann"])
  process = start_dispatching(offer_time: 1h)

  // Each of these is offered to her just before it's too late, and leaves a withdrawal behind.
  for number in 0..ships {
    process.type_text(arrive(Job { ..job("v{number}", class: "tanker"), start: Clock.now() + 1s }))
    wait(2s)
  }

  process
}

test "pages that keep hanging for one pilot don't hold up another's withdrawal" {
  in_harbor(() => {
    Peers.habits["bob"] = :ignores
    process = start_with_hanging_pages(100)
    process.type_text(arrive(job("t")))
    wait(2m)
    process.signal(:term)
    expect process.wait_for_exit(1m) == 1 and pages() == "t bob withdrawn"
  })
}

type Backlog = Int where 0 <= it <= 120

test "however many pages are hanging, a new one waits no longer than a call takes to time out" (
  ships: Backlog,
  does_bob_accept: Bool,
) {
  set_time_limit(120s)
  in_harbor(() => {
    Peers.habits["bob"] = if does_bob_accept { :accepts(11s) } else { :declines(11s) }
    process = start_with_hanging_pages(ships)
    process.type_text(arrive(job("t")))
    wait(11s)
    expect pages() == "t bob open"

    // He replies after 11 s, and it takes up to 2 s to hear of it.
    wait(13s + 11s)
    expect pages() == if does_bob_accept { "t bob confirmed" } else { "t bob withdrawn" }
  })
}

test "a confirmation is retried after the input ends, and again by the next run" {
  in_harbor(() => {
    process = start_with_open_offer(job("a"))
    process.close_input()
    begin_outage(:pages_fail)
    expect process.wait_for_exit(2m) is none
    process.signal(:term)
    expect process.wait_for_exit(1m) == 1
    expect story_of(process.stdout()) == "offered a ann, booked a ann, confirmation_failed a ann"

    end_outage()
    expect story_of(dispatch().stdout) == "confirmed a ann" and pages() == "a ann confirmed"
  })
}

test "a confirmation that's refused is reported at once, and the next run sends it again" {
  in_harbor(() => {
    Peers.failures["confirmed"] = FakeResponse { status: 422 }
    process = start_dispatching()
    expect send(process, arrive(job("a")))
      == "offered a ann, booked a ann, confirmation_failed a ann"
    expect end_input(process) == 1
    expect saved_bookings().map(booking => (booking.pilot, booking.job)) == [("ann", job("a"))]

    Peers.failures = Map()
    expect outcome_of(dispatch()) == ("confirmed a ann", 0)
  })
}

test "a confirmation that's still failing when its job should start is reported then, once" {
  in_harbor(() => {
    process = start_with_open_offer(Job { ..job("a"), start: Clock.now() + 2m })
    if each(true, false) { process.close_input() }
    begin_outage(:pages_fail)
    wait(110s)
    expect story_of(process.stdout()) == "offered a ann, booked a ann"
    wait(1m)
    reported = "offered a ann, booked a ann, confirmation_failed a ann"
    expect story_of(process.stdout()) == reported

    does_service_recover = each(true, false)
    if does_service_recover { end_outage() }
    process.signal(:term)
    expect process.wait_for_exit(1m) == 1
    expect story_of(process.stdout())
      == if does_service_recover { "{reported}, confirmed a ann" } else { reported }
  })
}

test "a confirmation is reported once it has been failing for 5 minutes, once, and still retried" {
  in_harbor(() => {
    Peers.usual_habit = :accepts(3s)
    process = start_dispatching()
    wait(10m)  // This doesn't count toward the 5 minutes.
    process.type_text(arrive(job("a")))
    if each(true, false) { process.close_input() }
    wait(1s)
    begin_outage(each(:pages_unavailable, :pages_stall))

    // The booking comes 2 s from now.
    wait(5m + 1s)
    expect story_of(process.stdout()) == "offered a ann, booked a ann"
    wait(30s)
    reported = "offered a ann, booked a ann, confirmation_failed a ann"
    expect story_of(process.stdout()) == reported

    wait(15m)
    end_outage()
    process.close_input()
    expect process.wait_for_exit(1m) == 1
    expect story_of(process.stdout()) == "{reported}, confirmed a ann"
  })
}

test "a confirmation that fails for 4 minutes needs nobody" {
  in_harbor(() => {
    process = start_with_open_offer(job("a"))
    process.close_input()
    begin_outage(:pages_unavailable)
    wait(4m)
    end_outage()
    expect process.wait_for_exit(1m) == 0
    expect story_of(process.stdout()) == "offered a ann, booked a ann, confirmed a ann"
  })
}

test "a saved booking's 5 minutes begin when this run starts" {
  in_harbor(() => {
    _ = dispatch(arrive(job("a")))
    wait(10m)
    begin_outage(each(page_outages))
    process = start_dispatching()
    wait(5m - 1s)
    expect process.stdout() == ""
    wait(30s)
    expect story_of(process.stdout()) == "confirmation_failed a ann"
  })
}

test "a withdrawal that keeps failing isn't reported before its job should start" {
  in_harbor(() => {
    Peers.habits["bob"] = :declines(2s)
    set_roster(["bob"])
    process = start_with_open_offer(Job { ..job("a"), start: Clock.now() + 10m })
    begin_outage(:pages_fail)
    wait(9m)
    declined = "offered a bob, declined a bob, unfilled a nobody_accepted"
    expect story_of(process.stdout()) == declined
    wait(2m)
    expect story_of(process.stdout()) == "{declined}, withdrawal_failed a bob"
  })
}

// There are two tanker pilots, so only two of these can be filled.
fn rival_tankers() -> List<Job> {
  [job("a", 12h, 14h, "tanker"), job("b", 13h, 15h, "tanker"), job("c", 23h, 25h, "tanker")]
}

fn confirmed_offers() -> List<Text> {
  Peers.offers.keys().filter(id => Peers.offers.get(id)?.status == "confirmed")
}

// Does what a run asks of a person, if it could neither save a line nor take it back.
fn delete_lines_as_asked(stderr: Str) {
  if not stderr.contains("delete any") { return }

  kept = saved_lines().filter(line => not is_to_be_deleted(line, stderr))
  write_bookings(kept.map(line => "{line}\n").join(""))
}

fn is_to_be_deleted(line: Str, stderr: Str) -> Bool {
  saved = json.try_decode<SavedBooking>(line) else return false
  stderr.contains("delete any line for offer {saved.offer} ")
    or (stderr.contains("delete any release of offer {saved.offer} ") and is_release(line))
    or stderr.contains("delete any extension of offer {saved.offer} to {saved.job.end} ")
}

fn is_release(line: Str) -> Bool { line.contains(`"released":true`) }

// Dispatches after a run that may have torn the last line. If it's refused for that, this deletes
// the line as a person would, and tries again. The caller checks that no confirmed job was lost.
fn dispatch_after_failures(jobs: [Job]) -> CommandResult {
  found = bookings_file()
  run = dispatch(arrivals(jobs), offer_time: short_offer_time)
  if run.exit_code != 2 { return run }

  whole = found[..found.trim_end().find_last('\n').map(at => at + 1) else 0]
  last_line = whole.count(byte => byte == '\n') + 1
  expect run.stderr.contains("line {last_line} of the bookings file") and bookings_file() == found
  write_bookings(whole)
  dispatch(arrivals(jobs), offer_time: short_offer_time)
}

test "with a flaky service and replies at the deadline, each ship is filled or reported" (
  delay: u8,
) {
  set_time_limit(120s)
  in_harbor(() => {
    set_up_rivals()
    Peers.habits["bob"] = :accepts(18s + 20ms * Int(delay))
    begin_outage(:flaky)
    story = story_of(dispatch(arrivals(rival_tankers()), offer_time: short_offer_time).stdout)
    for id in ["a", "b", "c"] {
      expect story.count("confirmed {id}") + story.count("unfilled {id}") == 1
    }

    expect confirmed_offers().size == story.count("confirmed")
  })
}

test "whatever fails, nobody is double-booked, and no confirmed job is forgotten" {
  set_time_limit(120s)
  in_harbor(() => {
    set_up_rivals()
    delete_lines_as_asked(
      simulate(() => dispatch(arrivals(rival_tankers()), offer_time: short_offer_time)).stderr
    )

    // The ships come in another order this time, so a forgotten booking would go to another pilot.
    expect dispatch_after_failures(rival_tankers().reversed()).exit_code == 1
    saved = bookings_text()
    expect confirmed_offers().size == 2 and saved.lines().size == 2
    expect confirmed_offers().all(id => saved.contains(id))
  })
}

// ## Any ships, through any failure

data SavedBooking is json.Json { offer: Text, pilot: Text, job: Job }

fn saved_bookings() -> List<SavedBooking> {
  saved_lines().map(line => json.decode<SavedBooking>(line))
}

fn confirmed_jobs(pilot: Str) -> List<Job> {
  Peers.offers.values()
    .filter(offer => offer.pilot == pilot and offer.status == "confirmed")
    .map(offer => offer.job)
}

fn would_accept(pilot: Str, job: Job) -> Bool {
  Peers.habits.get(pilot) is none
    and Peers.is_qualified(pilot, job)
    and confirmed_jobs(pilot).all(other => Peers.leaves_rest(other, job))
}

// Sends the jobs while things fail, and then to a run in which nothing does. That run first gets a
// rival for each job, so a pilot whose booking was forgotten would be double-booked, which the fake
// paging service checks for.
fn dispatch_through_failures(jobs: [Job]) {
  first_run = simulate(() => dispatch(arrivals(jobs), offer_time: short_offer_time))
  delete_lines_as_asked(first_run.stderr)

  rivals = jobs.map(job => {
    Job { ..job, id: "{job.id}2", ship: "{job.ship}2", start: job.start - 30m }
  })

  sent = rivals + jobs
  story = story_of(dispatch_after_failures(sent).stdout).split_text(", ").list()

  // The file has just what the pilots were told, and all that either run announced.
  saved = saved_bookings()
  expect saved.map(booking => booking.offer).sorted() == confirmed_offers().sorted()
  for booking in saved { expect confirmed_jobs(booking.pilot).has(booking.job) }
  for line in story_of(first_run.stdout).split_text(", ").list() + story {
    if line.starts_with("booked") {
      expect saved.any(booking => line == "booked {booking.job.id} {booking.pilot}")
    }
  }

  // Each ship has a pilot, or else it's reported, and nobody could have taken it.
  for job in sent {
    has_pilot = saved.any(booking => booking.job == job)
    expect story.count(line => line.starts_with("unfilled {job.id} "))
      == if has_pilot { 0 } else { 1 }
    expect has_pilot or not pilots.any(pilot => would_accept(pilot, job))
  }
}

test "whatever fails, pilots who take several jobs keep their rest" {
  set_time_limit(120s)
  in_harbor(() => {
    set_up_rivals(:unwilling)

    // Each of these leaves exactly the rest period after the last, but for d, which leaves less.
    dispatch_through_failures([
      job("a", 12h, 14h, "tanker"),
      job("b", 24h, 25h, "tanker"),
      job("c", 35h, 37h, "tanker"),
      job("d", 46h, 47h, "tanker"),
      job("e", 12h, 14h),
      job("f", 24h, 25h),
    ])
    expect confirmed_jobs("ann").size >= 2 and confirmed_jobs("cy").size >= 2
  })
}

type Few = Int where 0 <= it <= 3
type Shift = Int where 0 <= it <= 5
data Visit { shift: Shift, extra_hours: Few, is_tanker: Bool }
type Visits = List<Visit> where 2 <= it.size <= 5
type Temper = willing | unwilling | silent | unreachable

// Jobs start 6 hours apart, so some pairs leave a pilot enough rest and some don't.
fn jobs_for(visits: [Visit]) -> List<Job> {
  List.filled_by(visits.size, at => {
    from = 13h + 6h * visits[at].shift
    class = if visits[at].is_tanker { "tanker" } else { "cargo" }
    job("v{at}-", from, from + 1h * (1 + visits[at].extra_hours), class)
  })
}

// Offers last this long in the tests of failures, so that some expire.
const short_offer_time = 20s

// Bob and cy take the tankers, so that there's a second pilot to try. Those who accept take 3 s, so
// that failures can come while offers are open. Ann and cy always accept.
fn set_up_rivals(bobs_temper: Temper = :willing) {
  set_roster(pilots, tanker_pilots: ["bob", "cy"])
  Peers.usual_habit = :accepts(3s)
  match bobs_temper {
    :willing => {}
    :unwilling => Peers.habits["bob"] = :declines(1s)
    :silent => Peers.habits["bob"] = :ignores
    :unreachable => Peers.habits["bob"] = :has_no_pager
  }
}

test "whatever fails, any ships are filled or reported, and no booking is forgotten" (
  visits: Visits,
  temper: Temper,
) {
  set_time_limit(120s)
  in_harbor(() => {
    set_up_rivals(temper)
    dispatch_through_failures(jobs_for(visits))
  })
}

type HalfSeconds = Int where 0 <= it <= 24

test "whatever fails, a shutdown withdraws each offer or says that it couldn't" (
  visits: Visits,
  temper: Temper,
  signal_after: HalfSeconds,
) {
  set_time_limit(120s)
  in_harbor(() => {
    set_up_rivals(temper)
    jobs = jobs_for(visits)

    // Only a ship that has been read can be reported, so the failures begin after that.
    process = start_dispatching(arrivals(jobs), offer_time: short_offer_time)
    wait(100ms)

    // This leaves out kills, after which there's no shutdown to check.
    simulate(except: [:crash, :power_loss], () => {
      wait(500ms * signal_after)
      process.signal(:term)
      expect process.wait_for_exit(15m) is not none
    })

    // Events go to standard error once standard output has failed. If that fails too, only the exit
    // code is left to tell of it.
    if Stderr.write.calls.any(call => call.result is some(:failed(_)))
        and process.exit_code() == 3 {
      return
    }

    diverted = process.stderr().lines().filter(line => line.starts_with("\{"))
    story = story_of(process.stdout() + diverted.join("\n"))
    for job in jobs {
      expect story.count("booked {job.id}") + story.count("unfilled {job.id}") == 1
    }

    for _, offer in Peers.offers {
      if offer.status != "open" { continue }
      about = "{offer.job.id} {offer.pilot}"
      failed = if story.contains("booked {about}") { "confirmation" } else { "withdrawal" }
      expect story.contains("{failed}_failed {about}") and process.exit_code() != 0
    }
  })
}

test "once a job should have started, its pilots know where they stand or a person has been told" (
  visits: Visits,
  temper: Temper,
  outage_after: HalfSeconds,
  is_input_open: Bool,
) {
  set_time_limit(120s)
  in_harbor(() => {
    set_up_rivals(temper)
    jobs = jobs_for(visits).map(job => Job { ..job, start: Clock.now() + 1m })
    process = start_dispatching(arrivals(jobs), offer_time: short_offer_time)
    if not is_input_open { process.close_input() }
    wait(500ms * outage_after)
    begin_outage(each(page_outages))
    wait(90s)

    story = story_of(process.stdout())
    for job in jobs {
      expect pilots.any(pilot => confirmed_jobs(pilot).has(job))
        or story.contains("unfilled {job.id}")
        or story.contains("confirmation_failed {job.id}")
    }

    for _, offer in Peers.offers {
      expect offer.status != "open" or story.count("_failed {offer.job.id} {offer.pilot}") == 1
    }
  })
}

// ## Restarting

test "bookings and the rota carry over to the next run" {
  in_harbor(() => {
    _ = dispatch(arrive(job("a", 12h, 14h)))
    expect story_of(dispatch(arrive(job("a", 12h, 14h))).stdout).contains("repeated a")
    _ = dispatch(arrive(job("b", 35h, 36h)))
    _ = dispatch(arrive(job("c", 55h, 56h)))

    // It's ann's turn again, but she's resting.
    _ = dispatch(arrive(job("d", 23h, 24h)))
    expect pages() == "a ann confirmed, b bob confirmed, c cy confirmed, d bob confirmed"
  })
}

test "the next run knows a ship in another case, but not without its accents" {
  in_harbor(() => {
    _ = dispatch(arrive(job("a", ship: "Göta")))
    run = dispatch(arrivals([job("b", ship: "GÖTA"), job("c", ship: "Gota")]))
    expect story_of(run.stdout).starts_with("clashed b,") and run.exit_code == 1
    expect pages() == "a ann confirmed, c bob confirmed"
  })
}

test "it doesn't start with a file that has two pilots on one ship, under two spellings" {
  in_harbor(() => {
    _ = dispatch(arrivals([job("first", ship: "Aurora"), job("second", ship: "Borealis")]))
    respelled = bookings_file().replace("Borealis", "AURORA")
    bad = respelled[..respelled.size - each(0, 1)]  // Not even a missing line break is mended.
    write_bookings(bad)
    run = dispatch()
    expect run.exit_code == 2 and run.stderr.contains("second") and bookings_file() == bad
  })
}

test "a longer rest period applies to new jobs, and old ones stand" {
  in_harbor(() => {
    set_roster(pilots, tanker_pilots: ["bob", "cy"])
    _ = dispatch(arrivals([
      job("a", 12h, 13h, "tanker"),
      job("b", 12h, 13h, "tanker"),
      job("c", 23h, 24h, "tanker"),
    ]))
    run = dispatch(arrive(job("d", 41h, 42h, "tanker")), rest: 30h)
    expect story_of(run.stdout).contains("unfilled d nobody_free") and run.exit_code == 1
  })
}

test "a booking whose pilot has left the roster or lost its class is in doubt, and still stands" {
  in_harbor(() => {
    _ = dispatch(arrive(job("a", class: "tanker")))
    (names, reason) = each((pilots[1..], "not_on_roster"), (pilots[..], "not_qualified"))
    set_roster(names, tanker_pilots: ["cy"])

    run = dispatch(arrive(job("a", class: "tanker")))
    expect story_of(run.stdout) == "booking_in_doubt a ann {reason}, repeated a, confirmed a ann"
    expect run.exit_code == 1 and pages() == "a ann confirmed"

    doubt = json.decode<SavedBooking>(run.stdout.lines()[0])
    expect saved_bookings() == [doubt]
  })
}

test "a job that's over isn't in doubt, whatever has become of its pilot" {
  in_harbor(() => {
    _ = dispatch(arrive(job("a")))
    set_roster(["dee", "bob", "cy"])
    wait(24h)
    expect dispatch() == CommandResult {}
  })
}

// What has become of a pilot by the next run. Names and classes are compared exactly.
type Standing = as_before | gone | renamed | no_classes | other_class

fn roster_entry(pilot: Str, standing: Standing) -> Pilot? {
  match standing {
    :as_before => Pilot { name: pilot, classes: ["cargo"] }
    :gone => none
    :renamed => Pilot { name: pilot.upper_ascii(), classes: ["cargo"] }
    :no_classes => Pilot { name: pilot, classes: [] }
    :other_class => Pilot { name: pilot, classes: ["Cargo", "tanker"] }
  }
}

type Ending = input_ends | signal | signal_during_outage

test "however a run ends, it exits 0 only if each unfinished job's pilot still fits" (
  standings: [Standing; 3],
  hours_later: Few,
  ending: Ending,
) {
  in_harbor(() => {
    // The next run finds each of these still to come, under way or over. Ann has two of them.
    _ = dispatch(arrivals([
      job("a", 12h, 13h),
      job("b", 12h, 14h),
      job("c", 13h, 14h),
      job("d", 23h, 24h),
    ]))
    bookings = saved_bookings()
    listed = [0, 1, 2].filter_map(at => roster_entry(pilots[at], standings[at]))
    write_file("roster.json", json.encode(listed + [Pilot { name: "dee", classes: ["cargo"] }]))
    wait(1h * hours_later)

    if ending is :signal_during_outage { begin_outage(:down) }
    process = start_dispatching()
    wait(100ms)
    if ending is :input_ends { process.close_input() } else { process.signal(:term) }
    exit_code = process.wait_for_exit(1m)

    doubts = bookings.filter(booking => Clock.now() < booking.job.end).filter_map(booking => {
      about = "booking_in_doubt {booking.job.id} {booking.pilot}"
      match standings[try pilots.find(booking.pilot)] {
        :as_before => none
        :gone | :renamed => "{about} not_on_roster"
        :no_classes | :other_class => "{about} not_qualified"
      }
    })

    story = story_of(process.stdout()).split_text(", ")
    expect story.filter(line => line.starts_with("booking_in_doubt")).join(", ")
      == doubts.join(", ")
    expect exit_code
      == if doubts.is_empty() and ending is not :signal_during_outage { 0 } else { 1 }
    expect saved_bookings() == bookings
  })
}

test "it doesn't start beside another dispatcher, or with bookings that conflict" {
  in_harbor(() => {
    first = start_dispatching(arrive(job("a")))
    wait(10s)
    second = dispatch(arrive(job("b")))
    expect second.exit_code == 2 and second.stderr.contains("another dispatcher")

    first.close_input()
    expect first.wait_for_exit(1s) == 0
    saved = bookings_text()
    write_bookings(saved + saved.replace(`"a"`, `"b"`))
    third = dispatch()
    expect third.exit_code == 2 and third.stderr.contains("conflicts")
  })
}

fn bookings_file() -> List<u8> { read_file_bytes("bookings.jsonl") else [] }

fn bookings_text() -> Text { bookings_file().utf8_lossy() }

fn saved_lines() -> List<Text> { bookings_text().lines().map(line => copy line) }

fn write_bookings(contents: [u8]) { write_file("bookings.jsonl", contents) }

test "it doesn't start if the last line is cut short or has zeros in it, and says what to do" {
  in_harbor(() => {
    _ = dispatch(arrive(job("a")))
    good = bookings_file()
    (bad, line) = each((copy good[..good.size - 20], 1), (good + List.filled(40, u8(0)), 2))
    write_bookings(bad)

    calls = Peers.respond.calls.size
    run = dispatch(arrive(job("b")))
    expect run.exit_code == 2 and run.stdout == "" and Peers.respond.calls.size == calls
    expect run.stderr.contains("line {line} of the bookings file")
    expect run.stderr.contains(
      "check that booking with the pilots, and then mend or delete the line"
    )
    expect bookings_file() == bad
  })
}

test "a last booking that lacks only its line break still stands" {
  in_harbor(() => {
    Peers.usual_habit = :accepts(3s)
    _ = dispatch(arrive(job("a")))
    good = bookings_file()
    write_bookings(good[..good.size - 1])

    run = dispatch(arrive(job("b")))
    expect story_of(run.stdout) == "offered b bob, confirmed a ann, booked b bob, confirmed b bob"
    expect run.exit_code == 0 and saved_bookings().size == 2
    expect bookings_file().starts_with(good) and bookings_file().ends_with("\n")
  })
}

test "blank lines in the file are passed over and kept, and count toward a damaged line's number" {
  in_harbor(() => {
    add_lines("\n")
    add_booking("ann", job("a"))
    add_lines("\n")
    good = bookings_file()
    expect outcome_of(dispatch()) == ("confirmed a ann", 0) and bookings_file() == good

    add_lines("oops\n")
    bad = bookings_file()
    run = dispatch()
    expect run.exit_code == 2 and run.stderr.contains("line 4 of the bookings file")
    expect bookings_file() == bad
  })
}

type Percent = Int where 0 <= it <= 100
type Damage = cut_off | zeroed | breaks_removed | breaks_changed

fn spoil(contents: [u8], damage: Damage) -> List<u8> {
  match damage {
    :cut_off => []
    :zeroed => List.filled(contents.size, u8(0))
    :breaks_removed => contents.replace("\n", "")
    :breaks_changed => contents.replace("\n", "\r")
  }
}

test "a damaged file is refused and left alone, unless every line that's left is a booking" (
  damage: Damage,
  from: Percent,
  length: Percent,
) {
  in_harbor(() => {
    _ = dispatch(arrivals([job("a"), job("b"), job("c")]))
    good = bookings_file()
    start = good.size * from / 100
    end = if damage is :cut_off { good.size } else { good.size * min(from + length, 100) / 100 }
    bad = concat([good[..start], spoil(good[start..end], damage), good[end..]])
    write_bookings(bad)

    run = dispatch()
    if run.exit_code == 2 {
      expect bookings_file() == bad and run.stdout == ""
    } else {
      expect bookings_file().starts_with(bad)
      expect story_of(run.stdout).count("confirmed") == saved_bookings().size
      expect damage is :cut_off or saved_bookings().size == 3
    }
  })
}

test "whatever fails, a start removes nothing from the file" {
  in_harbor(() => {
    _ = dispatch(arrivals([job("a"), job("b")]))
    good = bookings_file()
    found = good[..good.size - each(0, 1, 20)]
    write_bookings(found)

    _ = simulate(() => dispatch())
    expect bookings_file().starts_with(found)
  })
}

test "a booking that can't be saved isn't confirmed, and the dispatcher shuts down" {
  in_harbor(() => {
    Peers.usual_habit = :accepts(3s)
    Peers.habits["cy"] = :ignores
    process = start_dispatching(arrivals([job("a"), job("b"), job("c")]))
    wait(1s)
    set_disk_fault(each(:full, :error))
    expect process.wait_for_exit(10s) == 3
    expect story_of(process.stdout()).ends_with(
      "withdrawn a ann, unfilled a not_saved, withdrawn b bob, unfilled b not_saved, "
        + "withdrawn c cy, unfilled c shutdown"
    )
    expect pages() == "a ann withdrawn, b bob withdrawn, c cy withdrawn"
    set_disk_fault(:ok)
  })
}

test "a ship whose booking couldn't be saved isn't called booked if it's sent again" {
  in_harbor(() => {
    process = start_with_open_offer(job("a"))
    set_disk_fault(:full)

    // The withdrawal can't be paged, which keeps the dispatcher running.
    begin_outage(:pages_fail)
    wait(10s)
    process.type_text(arrive(job("a", ship: each("a", "A"))))
    expect process.wait_for_exit(1m) == 3
    expect story_of(process.stdout())
      == "offered a ann, withdrawn a ann, unfilled a not_saved, unfilled a not_saved, "
        + "withdrawal_failed a ann"
    set_disk_fault(:ok)
  })
}

test "a booking that was written but not saved doesn't come back in the next run" {
  in_harbor(() => {
    first = simulate(
      replay: "error(FileInfo.stat, 3, failed(other)), error(Disk.size, 2, failed(other))",
      () => dispatch(arrive(job("a"))),
    )
    expect story_of(first.stdout) == "offered a ann, withdrawn a ann, unfilled a not_saved"
    expect story_of(dispatch(arrive(job("a"))).stdout)
      == "offered a ann, booked a ann, confirmed a ann"
  })
}

test "a run that can't take a booking back says which line to delete" {
  in_harbor(() => {
    first = simulate(
      replay: "error(FileInfo.stat, 4, failed(other)), error(Disk.size, 2, failed(other)), "
        + "error(Disk.truncate_and_reopen, 1, failed(other))",
      () => dispatch(arrive(job("a"))),
    )
    expect first.exit_code == 3 and saved_bookings().size == 1
    delete_lines_as_asked(first.stderr)
    expect story_of(dispatch(arrive(job("a"))).stdout)
      == "offered a ann, booked a ann, confirmed a ann"
  })
}

test "a ship is reported if the file has a booking whose offer was withdrawn" {
  in_harbor(() => {
    first = start_with_open_offer(job("a"))
    first.signal(:term)
    expect first.wait_for_exit(1s) == 1 and pages() == "a ann withdrawn"

    // A disk leaves this if it fails during a save, and again as the line is taken back.
    add_lines(booking_line("ann", job("a"), Peers.offers.keys()[0]))
    second = start_dispatching()
    wait(5s)
    second.type_text(arrive(job("a", ship: each("a", "A"))))
    second.close_input()
    expect second.wait_for_exit(5s) == 1 and second.stderr().contains("delete its line")
    expect story_of(second.stdout())
      == "confirmation_failed a ann, unfilled a not_saved, unfilled a not_saved"
  })
}

// ## Starting with releases in the file

test "each start sends a release until its job is over, and never confirms or doubts the booking" {
  in_harbor(() => {
    _ = dispatch(arrive(job("a", 12h, 14h)))
    add_lines(flagged("released", bookings_text()))
    set_roster(["dee", "bob", "cy"])
    for _ in 0..3 {
      run = dispatch()
      expect story_of(run.stdout) == "release_sent a ann" and run.exit_code == 0
      wait(1h)
    }

    expect dispatch() == CommandResult {} and pages() == "a ann released"
  })
}

test "a release is reported as failed at once if its pilot can't be paged" {
  in_harbor(() => {
    _ = dispatch(arrive(job("a")))
    add_lines(flagged("released", bookings_text()))
    Peers.habits["ann"] = :has_no_pager
    run = dispatch()
    expect story_of(run.stdout) == "release_failed a ann" and run.exit_code == 1
  })
}

test "it doesn't start with a release that matches no booking" {
  in_harbor(() => {
    _ = dispatch(arrive(job("a")))
    booking = bookings_text()
    release = flagged("released", booking)
    bad = each(release, booking + release.replace("ann", "bob").trim())
    write_bookings(bad)
    run = dispatch()
    expect run.exit_code == 2 and run.stderr.contains("the saved release for a matches no booking")
    expect bookings_text() == bad and pages() == "a ann confirmed"
  })
}

// ## Canceling

fn arrive(job: Job) -> Text { arrivals([job]) }

fn cancel(id: Str) -> Text { "\{\"action\":\"cancel\",\"id\":\"{id}\"}\n" }

// Sends the lines, and returns the story of the next 5 seconds.
fn send(process: HostProcess, lines: Str) -> Text {
  seen = process.stdout().size
  process.type_text(lines)
  wait(5s)
  story_of(process.stdout()[seen..])
}

fn goes_to(id: Str, pilot: Str) -> Text {
  "offered {id} {pilot}, booked {id} {pilot}, confirmed {id} {pilot}"
}

fn book(process: HostProcess, job: Job, pilot: Str) {
  expect send(process, arrive(job)) == goes_to(job.id, pilot)
}

fn end_input(process: HostProcess) -> Int? {
  process.close_input()
  process.wait_for_exit(1m)
}

// Puts a story in alphabetical order, for events that may come in any.
fn sorted(story: Str) -> Text { story.split_text(", ").list().sorted().join(", ") }

test "a canceled booking frees its pilot and its id, also after a restart" {
  in_harbor(() => {
    first = start_dispatching()
    book(first, job("a"), "ann")
    expect send(first, cancel("a")) == "released a ann, canceled a, release_sent a ann"
    expect pages() == "a ann released"

    lines = first.stdout().lines()
    for at in [3, 5] {
      expect json.decode<SavedBooking>(lines[at]) == saved_bookings()[0]
    }

    expect lines[4].ends_with(
      `"job":{"id":"a","ship":"a","class":"cargo",`
        + `"start":"2099-03-01T14:00:00.000Z","end":"2099-03-01T16:00:00.000Z"}}`
    )

    book(first, job("b"), "ann")
    expect end_input(first) == 0

    second = start_dispatching()
    expect sorted(send(second, "")) == "confirmed b ann, release_sent a ann"
    book(second, job("a"), "bob")
  })
}

test "a cancel gives the pilot their turn back, with or without a restart" {
  in_harbor(() => {
    var process = start_dispatching()
    for at, id in ["a", "b", "c", "d"] { book(process, job(id, day: 1 + at), pilots[at % 3]) }
    for id in ["c", "a"] { _ = send(process, cancel(id)) }
    if each(true, false) {
      expect end_input(process) == 0
      process = start_dispatching()
      wait(5s)
    }

    for at, pilot in ["cy", "bob", "ann"] { book(process, job("v{at}", day: 5 + at), pilot) }
  })
}

// Ann has declined `a`, and bob's offer is open.
fn start_with_offer_to_bob() -> HostProcess {
  Peers.habits = Map.of_pairs([("ann", Habit.declines(0s)), ("bob", Habit.ignores)])
  process = start_dispatching()
  expect send(process, arrive(job("a"))) == "offered a ann, declined a ann, offered a bob"
  process
}

test "a cancel ends a search, and a late acceptance comes to nothing" {
  in_harbor(() => {
    process = start_with_offer_to_bob()
    expect send(process, cancel("a")) == "withdrawn a bob, canceled a"
    Peers.habits["bob"] = :accepts(0s)
    expect send(process, "") == "" and pages() == "a ann withdrawn, a bob withdrawn"
    expect end_input(process) == 0 and bookings_file().is_empty()
  })
}

test "a cancel that can't be saved is refused, and the booking stands" {
  in_harbor(() => {
    process = start_dispatching()
    book(process, job("a"), "ann")
    set_disk_fault(each(:full, :error))
    expect send(process, cancel("a")) == "change_refused a not_saved"
    expect process.exit_code() == 3 and pages() == "a ann confirmed"

    set_disk_fault(:ok)
    expect story_of(dispatch().stdout) == "confirmed a ann"
  })
}

test "a release replaces a failing confirmation, and is reported as failed in its own right" {
  in_harbor(() => {
    process = start_with_open_offer(job("a"))
    begin_outage(:pages_fail)
    wait(6m)
    process.type_text(cancel("a"))
    wait(6m)
    end_outage()
    expect end_input(process) == 1 and pages() == "a ann released"
    expect story_of(process.stdout())
      == "offered a ann, booked a ann, confirmation_failed a ann, "
        + "released a ann, canceled a, release_failed a ann, release_sent a ann"
  })
}

// ## Moving

fn with_action(action: Str, job: Job) -> Text { "\{\"action\":{action},{arrive(job)[1..]}" }

fn move(job: Job) -> Text { with_action(`"move"`, job) }

fn latest_line(process: HostProcess, event: Str) -> Text {
  process.stdout().lines().last_where(line => line.contains("\"event\":\"{event}\""))
    else panic("the event was reported")
}

fn job_in(process: HostProcess, event: Str, member: Str) -> Job {
  json.parse(latest_line(process, event)).at(member).decode<Job>()
}

// Leaves out the one `release_sent`, which may come anywhere after `released`.
fn move_from_ann(process: HostProcess, job: Job) -> Text {
  story = send(process, move(job))
  (first, sent) = ("released {job.id} ann, moved {job.id}, ", ", release_sent {job.id} ann")
  expect story.starts_with(first) and story.count(sent) == 1
  story.replace(sent, "").trim_prefix(first)
}

test "a moved booking is offered to its own pilot first, and the move can be repeated" {
  in_harbor(() => {
    (was, job) = (job("a"), job("a", 15h))
    process = start_dispatching()
    book(process, was, "ann")
    expect move_from_ann(process, job) == goes_to("a", "ann")
    expect job_in(process, "moved", "job") == job and job_in(process, "moved", "was") == was
    expect pages() == "a ann confirmed, a ann released" and confirmed_jobs("ann") == [job]
    expect send(process, move(job)) == "repeated a" and end_input(process) == 0
  })
}

test "a move's release keeps the ship's old spelling, and its new booking has the new one" {
  in_harbor(() => {
    was = job("a", ship: "Nordic Star")
    moved = job("a", 15h, ship: "NORDIC  STAR")
    process = start_dispatching()
    book(process, was, "ann")
    expect move_from_ann(process, moved) == goes_to("a", "ann") and end_input(process) == 0
    expect saved_bookings().map(booking => booking.job) == [was, was, moved]
    expect first_try("a", "released").text_at("job.ship") == was.ship
    expect confirmed_jobs("ann") == [moved]
  })
}

test "a pilot who declines the new times has their turn back" {
  in_harbor(() => {
    process = start_dispatching()
    book(process, job("a"), "ann")
    Peers.habits["ann"] = :declines(0s)
    expect move_from_ann(process, job("a", 15h))
      == "offered a ann, declined a ann, " + goes_to("a", "bob")
    Peers.habits["ann"] = :accepts(0s)
    book(process, job("b", day: 5), "ann")
  })
}

test "a move can't cut into its pilot's rest, and once it's unfilled a move is an arrival" {
  in_harbor(() => {
    (a, b) = (job("a", class: "tanker"), job("b", 4h, class: "tanker", day: 2))
    process = start_dispatching()
    for job in [a, b] { book(process, job, "ann") }
    expect move_from_ann(process, job("a", 16h, class: "tanker")) == goes_to("a", "ann")
    expect move_from_ann(process, job("a", 16h + 1m, class: "tanker")) == "unfilled a nobody_free"
    expect confirmed_jobs("ann") == [b]
    expect send(process, move(a)) == goes_to("a", "ann") and end_input(process) == 1
  })
}

test "a move starts a search again, and a late acceptance of the old times comes to nothing" {
  in_harbor(() => {
    process = start_with_offer_to_bob()
    Peers.habits["ann"] = :ignores
    expect send(process, move(job("a", 19h))) == "withdrawn a bob, moved a, offered a ann"
    Peers.habits["bob"] = :accepts(0s)
    expect send(process, "") == "" and bookings_file().is_empty()
    expect Peers.offers.any((_, offer) => offer.pilot == "bob" and offer.answer == "accepted")
    expect pages() == "a ann open, a ann withdrawn, a bob withdrawn"
  })
}

// ## Moves and cancels that change nothing

test "a move or a cancel that's rejected pages nobody, and leaves the file alone" {
  in_harbor(() => {
    a = job("a", ship: "Aurora", day: 2)
    b = job("b", 18h, ship: "Aurora", day: 2)
    first = start_dispatching()
    for at, job in [a, b, job("c", 12h, 14h)] { book(first, job, pilots[at]) }
    expect end_input(first) == 0
    wait(2h)

    (saved, calls) = (bookings_file(), Peers.respond.calls.size)
    process = start_dispatching()
    expect sorted(send(process, "")) == "confirmed a ann, confirmed b bob, confirmed c cy"
    for (line, known) in [
      (move(job("a", 17h, ship: "AURORA", day: 2)), b),
      (move(Job { ..a, class: "tanker" }), a),
      (arrive(job("a", 15h, ship: "Aurora", day: 2)), a),
    ] {
      expect send(process, line) == "clashed a" and job_in(process, "clashed", "known") == known
    }

    expect send(process, move(job("a", 10h, ship: "Aurora"))) == "change_refused a too_late"
    expect send(process, cancel("c")) == "change_refused c already_started"
    expect send(process, move(job("c", 36h, 38h))) == "change_refused c already_started"
    expect send(process, cancel("z")) == "change_refused z unknown_id"
    expect send(process, with_action(`"delay"`, a)) == "invalid"
    expect end_input(process) == 1
    expect bookings_file() == saved and Peers.respond.calls.size == calls + 3
  })
}

test "the first reason that applies is reported, even during a shutdown" {
  in_harbor(() => {
    begun = Job { ..job("begun", 12h, 14h), start: Clock.now() + 1m }
    process = start_dispatching(arrivals([begun, job("a", 12h, 14h)]))
    wait(2m)

    // An offer that can't be withdrawn keeps the dispatcher running.
    begin_outage(:pages_fail)
    _ = send(process, arrive(job("b", 12h, 14h)))
    process.signal(:term)
    wait(1s)

    (line, expected) = each(
      (move(begun), "repeated begun"),
      (move(Job { ..begun, class: "tanker" }), "clashed begun"),
      (move(job("a", 9h, 10h, ship: "other")), "clashed a"),
      (cancel("b"), "change_refused b unknown_id"),
      (move(job("begun", 9h, 10h)), "change_refused begun already_started"),
      (move(job("a", 9h, 10h)), "change_refused a too_late"),
      (move(job("a", 13h, 15h)), "change_refused a shutdown"),
      (cancel("a"), "change_refused a shutdown"),
      (move(job("b", 13h, 15h)), "unfilled b shutdown"),
    )
    expect send(process, line) == expected and saved_bookings().size == 2
  })
}

test "a line's action has to be one that's known and whole, or absent" {
  a = job("a")
  expect parse_line(with_action("null", a)) is :arrival(read) and read == a
  expect parse_line(with_action(`"cancel"`, a)) is :change(:cancel("a"))
  expect parse_line(
    with_action(each(`"Move"`, `""`, "1", "false", `{"move":null}`, `["move"]`), a)
  ) fails _
  expect parse_line(each(`{"action":"move","id":"a"}`, `{"action":"cancel"}`)) fails _
  expect parse_line(cancel(each("", "a "))) fails _
}

// ## Releases that can't be paged

fn time_of(process: HostProcess, event: Str) -> Moment {
  json.parse(latest_line(process, event)).at("at").decode<Moment>()
}

test "a failing release holds up no search, is reported after 5 minutes, and is still retried" {
  in_harbor(() => {
    process = start_dispatching()
    book(process, job("a"), "ann")
    Peers.failures["released"] = FakeResponse { status: 503 }
    Peers.changing = [job("a")]
    moved = "released a ann, moved a, " + goes_to("a", "ann")
    expect send(process, move(job("a", 15h))) == moved
    process.close_input()
    expect process.wait_for_exit(20m) is none

    Peers.failures = Map()
    expect process.wait_for_exit(15s) == 1 and pages() == "a ann confirmed, a ann released"
    expect story_of(process.stdout()).ends_with("{moved}, release_failed a ann, release_sent a ann")
    expect 5m <= time_of(process, "release_failed") - time_of(process, "released") <= 6m
  })
}

test "after the input ends, a release is retried until the old job is over" {
  in_harbor(() => {
    began = Clock.now()
    process = start_dispatching(arrive(Job { ..job("a"), start: began + 1m, end: began + 3m }))
    wait(10s)
    Peers.failures["released"] = FakeResponse { status: 503 }
    process.type_text(cancel("a"))
    process.close_input()
    expect process.wait_for_exit(4m) == 1 and Clock.now() - began >= 3m
    expect story_of(process.stdout()).ends_with("canceled a, release_failed a ann")
    expect 1m <= time_of(process, "release_failed") - began <= 1m + 11s
  })
}

test "however many releases hang, they hold up no search" {
  in_harbor(() => {
    process = start_dispatching()
    for day in 1..=40 {
      book(process, job("v{day}", day: day), pilots[(day - 1) % 3])
    }

    Peers.failures["released"] = FakeResponse { status: 504, delay_ms: 11_000 }
    for day in 1..=40 { process.type_text(cancel("v{day}")) }
    wait(1s)
    book(process, job("a", day: 50), "ann")
    Peers.failures = Map()
    expect end_input(process) == 0 and pages().count("released") == 40
  })
}

// ## Moves and cancels, through any failure

test "a cancel comes out right however close it is to an acceptance or a confirmation" {
  in_harbor(() => {
    process = start_dispatching()
    for delay in 0..40 {
      id = "v{delay}"
      seen = process.stdout().size
      process.type_text(arrive(job(id)))
      wait(250us * delay)
      _ = send(process, cancel(id))
      story = story_of(process.stdout()[seen..]).replace(" {id}", "").replace(" ann", "")
      expect story is "canceled" | "offered, withdrawn, canceled"
        | "offered, booked, released, canceled, release_sent"
        | "offered, booked, confirmed, released, canceled, release_sent"
    }

    expect end_input(process) == 0 and standing_bookings().is_empty()
    expect Peers.offers.all((_, offer) => offer.status is "withdrawn" | "released")
  })
}

test "a booking that couldn't be saved can't be canceled, and isn't called booked by a move" {
  in_harbor(() => {
    process = start_with_open_offer(job("a"))
    set_disk_fault(:full)
    begin_outage(:pages_fail)
    wait(10s)
    expect send(process, cancel("a") + move(job("a")))
      == "change_refused a unknown_id, unfilled a not_saved"
    set_disk_fault(:ok)
  })
}

test "a saved booking whose offer was withdrawn can be canceled, and its ship sent again" {
  in_harbor(() => {
    add_withdrawn_booking(job("a"))
    process = start_dispatching()
    expect send(process, "") == "confirmation_failed a ann, unfilled a not_saved"
    expect send(process, cancel("a")) == "released a ann, canceled a, release_sent a ann"
    book(process, job("a"), "ann")
    expect send(process, arrive(job("a"))) == "repeated a"
  })
}

test "a saved booking whose offer was withdrawn can be moved, but only to other times" {
  in_harbor(() => {
    add_withdrawn_booking(job("a"))
    process = start_dispatching()
    expect send(process, "") == "confirmation_failed a ann, unfilled a not_saved"
    expect send(process, move(job("a"))) == "unfilled a not_saved"
    expect move_from_ann(process, job("a", 15h)) == goes_to("a", "ann")
    expect end_input(process) == 1 and count_of(process, "release_sent") == 1
  })
}

test "at a shutdown, a saved booking whose offer was withdrawn is unknown only after a failure" {
  in_harbor(() => {
    add_withdrawn_booking(job("a"))
    process = start_settled()

    // An offer that can't be withdrawn keeps the dispatcher running.
    Peers.failures["withdrawn"] = FakeResponse { status: 503 }
    Peers.habits["bob"] = :accepts(6s)
    expect send(process, arrive(job("b"))) == "offered b bob"
    does_disk_fail = each(true, false)
    if does_disk_fail { set_disk_fault(:full) } else { process.signal(:term) }
    wait(5s)
    expect send(process, cancel("a") + move(job("a", 15h)))
      == if does_disk_fail {
        "change_refused a unknown_id, clashed a"
      } else {
        "change_refused a shutdown, change_refused a shutdown"
      }

    set_disk_fault(:ok)
  })
}

test "a run that can't take a release back says to delete that line, and not the booking's" {
  in_harbor(() => {
    process = start_dispatching(arrive(job("a")))
    wait(10s)
    story = simulate(
      replay: "error(FileInfo.stat, 2, failed(other)), error(Disk.size, 1, failed(other)), "
        + "error(Disk.truncate_and_reopen, 1, failed(other))",
      () => send(process, cancel("a")),
    )
    expect story == "change_refused a not_saved" and process.exit_code() == 3
    expect saved_bookings().size == 2
    delete_lines_as_asked(process.stderr())
    expect story_of(dispatch().stdout) == "confirmed a ann"
  })
}

// Follows the file a line at a time, and checks that the rules held after each.
fn standing_bookings() -> List<SavedBooking> {
  var standing = List<SavedBooking>()
  for line in saved_lines() {
    booking = json.decode<SavedBooking>(line)
    if is_release(line) {
      _ = standing.remove(standing.find(booking) else panic("a release follows its booking"))
      continue
    }

    for other in standing {
      expect other.job.ship != booking.job.ship
      expect other.pilot != booking.pilot or Peers.leaves_rest(other.job, booking.job)
    }

    standing.push(booking)
  }

  standing
}

type Fate = kept | canceled | delayed(hours: Shift)
type Fates = List<(Visit, Fate)> where 2 <= it.size <= 4

// Books the ships, and changes them while things fail. Then it restarts, and sends the changes
// again.
fn change_through_failures(fates: [(Visit, Fate)]) {
  jobs = jobs_for(fates.map(((visit, _)) => visit))
  _ = dispatch(arrivals(jobs), offer_time: short_offer_time)
  booked = standing_bookings()

  var changes = "", wanted = List<Job>()
  for at, job in jobs {
    match fates[at].1 {
      :kept => {
        changes.add(arrive(job))
        wanted.push(job)
      }
      :canceled => changes.add(cancel(job.id))
      :delayed(hours) => {
        moved = Job { ..job, start: job.start + 1h * hours, end: job.end + 1h * hours }
        changes.add(move(moved))
        wanted.push(moved)
      }
    }
  }

  Peers.changing = jobs.filter(job => not wanted.has(job))
  troubled = simulate(() => dispatch(changes, offer_time: short_offer_time))
  delete_lines_as_asked(troubled.stderr)
  expect dispatch_after_failures([]).exit_code == 0
  expect_pilots_to_know_what_is_saved()

  story = story_of(troubled.stdout)
  for booking in booked {
    is_standing = standing_bookings().has(booking)
    if story.contains("released {booking.job.id}") { expect not is_standing }
    if wanted.has(booking.job) or story.contains("change_refused {booking.job.id}") {
      expect is_standing
    }
  }

  last_story = story_of(dispatch(changes, offer_time: short_offer_time).stdout)
  expect_pilots_to_know_what_is_saved()
  filled = standing_bookings().map(booking => booking.job)
  expect filled.all(job => wanted.has(job))
  for job in wanted {
    expect filled.has(job) != last_story.contains("unfilled {job.id}")
  }
}

fn expect_pilots_to_know_what_is_saved() {
  standing = standing_bookings()
  expect standing.map(booking => booking.offer).sorted() == confirmed_offers().sorted()
  for id, offer in Peers.offers {
    was_released =
      saved_bookings().any(booking => booking.offer == id and not standing.has(booking))
    expect (offer.status == "released") == was_released
  }
}

test "whatever fails, a booking stands until its release is saved, and never comes back" {
  set_time_limit(120s)
  visit = Visit { shift: 0, extra_hours: 1, is_tanker: false }
  in_harbor(() => {
    set_up_rivals()
    change_through_failures([(visit, :delayed(1)), (visit, :canceled), (visit, :kept)])
  })
}

test "whatever fails, any moves and cancels can be sent again" (fates: Fates, temper: Temper) {
  set_time_limit(120s)
  in_harbor(() => {
    set_up_rivals(temper)
    change_through_failures(fates)
  })
}

// ## Starting with extensions in the file

fn set_clock(time: Duration) { move_clock(march(time) - Clock.now()) }

// The tests of extensions mostly give ann this job, and then a later end for it.
const under_way = job("a", 10h, 12h, ship: "Aurora")
const overrunning = job("a", 10h, 15h, ship: "Aurora")

fn booking_line(pilot: Str, job: Job, offer: Str? = none) -> Text {
  saved = SavedBooking { offer: offer else old_offer(job), pilot, job }
  json.encode(saved).trim_suffix("}") + ",\"rest_seconds\":36000}\n"
}

fn old_offer(job: Job) -> Text { "old-{job.id}" }

fn flagged(flag: Str, line: Str) -> Text { line.replace("}\n", ",\"{flag}\":true}\n") }

fn extension_line(until: Duration) -> Text {
  flagged("extended", booking_line("ann", Job { ..under_way, end: march(until) }))
}

fn add_lines(lines: Str) { write_bookings(concat([bookings_file(), lines])) }

// Leaves what a run that had booked and confirmed the jobs would have, in the file and the service.
fn add_bookings(count: Int, booking: fn(Int) -> (Text, Job)) {
  bookings = List.filled_by(count, booking)
  add_lines(bookings.map(((pilot, job)) => booking_line(pilot, job)).join(""))
  for (pilot, job) in bookings {
    Peers.offers[old_offer(job)] = PagedOffer {
      pilot,
      job,
      status: "confirmed",
      paged_at: Clock.now(),
    }
  }
}

fn add_booking(pilot: Str, job: Job) { add_bookings(1, _ => (pilot, job)) }

// Leaves what a run would have if it had failed to save ann's booking, withdrawn the offer, and
// then failed to take its line back.
fn add_withdrawn_booking(job: Job) {
  add_booking("ann", job)
  for _, edit offer in Peers.offers {
    if offer.job == job { offer.status = "withdrawn" }
  }
}

// Starts the command, and waits until its confirmations are through.
fn start_settled(rest: Duration = 10h) -> HostProcess {
  process = start_dispatching(rest: rest)
  wait(5s)
  process
}

test "a start confirms an extended job once, with its last end, until that has passed" {
  in_harbor(() => {
    add_booking("ann", under_way)
    add_lines(extension_line(13h) + extension_line(15h))
    set_roster(["dee", "bob", "cy"])
    for time in [11h, 14h] {
      set_clock(time)
      process = start_settled()
      expect end_input(process) == 1
      expect story_of(process.stdout()) == "booking_in_doubt a ann not_on_roster, confirmed a ann"
      for event in ["booking_in_doubt", "confirmed"] {
        expect job_in(process, event, "job") == overrunning
      }
    }

    set_clock(15h)
    expect dispatch() == CommandResult {}
  })
}

test "it doesn't start with an extension that matches no booking, or breaks a rule" {
  in_harbor(() => {
    add_booking("ann", under_way)
    (booking, extension) = (booking_line("ann", under_way), extension_line(15h))
    next = booking_line("ann", job("b", 22h))
    (bad, problem) = each(
      (extension, "the saved extension for a"),
      (extension + booking, "the saved extension for a"),
      (booking + extension.replace("ann", "bob"), "the saved extension for a"),
      (booking + extension + extension_line(13h), "the saved extension for a"),
      (booking + extension + flagged("released", booking), "the saved extension for a"),
      (booking + next + extension, "the saved extension for a"),
      (booking + extension + next, "the saved booking for b"),
      (booking + extension + flagged("released", extension), "line 3 of the bookings file"),
    )
    write_bookings(bad)
    run = dispatch()
    expect run.exit_code == 2 and run.stderr.contains(problem)
    expect bookings_text() == bad and Peers.respond.calls.is_empty()
  })
}

test "an extended job can't be moved or canceled, even if the clock is set back" {
  in_harbor(() => {
    add_booking("ann", under_way)
    add_lines(extension_line(15h))
    set_clock(9h)
    expect send(start_settled(), each(cancel("a"), move(Job { ..under_way, end: march(16h) })))
      == "change_refused a already_started"
  })
}

// ## Extending

fn extend_to(id: Str, end: Str) -> Text {
  "\{\"action\":\"extend\",\"id\":\"{id}\",\"end\":\"{end}\"}\n"
}

fn extend(id: Str, until: Duration) -> Text { extend_to(id, "{march(until)}") }

test "an extension is saved and reported, pages nobody, and can be repeated" {
  in_harbor(() => {
    add_booking("ann", under_way)
    process = start_settled()
    expect send(process, extend("a", 15h)) == "extended a ann"
    expect json.decode<SavedBooking>(latest_line(process, "extended"))
      == SavedBooking { offer: "old-a", pilot: "ann", job: overrunning }
    expect job_in(process, "extended", "was") == under_way

    expect send(process, extend_to("a", "2099-03-01T16:00:00+01:00")) == "repeated a"
    expect job_in(process, "repeated", "job") == overrunning
    expect end_input(process) == 0 and Peers.respond.calls.size == 1
    expect bookings_text() == booking_line("ann", under_way) + extension_line(15h)
  })
}

test "a job can be extended twice, and has its last end after a crash" {
  in_harbor(() => {
    add_booking("ann", under_way)
    first = start_settled()
    expect send(first, extend("a", 13h) + extend("a", 15h)) == "extended a ann, extended a ann"
    expect job_in(first, "extended", "was") == Job { ..under_way, end: march(13h) }
    first.signal(:kill)
    expect first.wait_for_exit(1s) is not none
    set_clock(14h)

    second = start_settled()
    expect story_of(second.stdout()) == "confirmed a ann"
    expect json.decode<SavedBooking>(second.stdout())
      == SavedBooking { offer: "old-a", pilot: "ann", job: overrunning }
    expect send(second, arrivals([overrunning, under_way])) == "repeated a, clashed a"
    expect job_in(second, "clashed", "known") == overrunning
  })
}

test "an extension is of the booking that stands, and not of its id's released one" {
  in_harbor(() => {
    anns = booking_line("ann", under_way, offer: "older-a")
    add_lines(anns + flagged("released", anns))
    add_booking("bob", under_way)
    (story, exit_code) = outcome_of(dispatch(extend("a", 15h)))
    expect sorted(story) == "confirmed a bob, extended a bob, release_sent a ann" and exit_code == 0

    process = start_settled()
    expect sorted(story_of(process.stdout())) == "confirmed a bob, release_sent a ann"
    expect job_in(process, "release_sent", "job") == under_way
    expect job_in(process, "confirmed", "job") == overrunning
    book(process, job("b"), "ann")
    expect end_input(process) == 0
  })
}

test "a job that's over can be extended" {
  in_harbor(() => {
    add_booking("ann", under_way)
    set_clock(16h)
    run = dispatch(extend("a", each(15h, 17h)))
    expect story_of(run.stdout) == "extended a ann"
    expect run.exit_code == 0 and Peers.respond.calls.is_empty()
  })
}

fn add_bookings_for_bob_and_cy() {
  add_booking("bob", job("b", day: 3))
  add_booking("cy", job("c", day: 4))
}

test "an extension isn't another turn, with or without a restart or a release" {
  in_harbor(() => {
    add_booking("ann", under_way)
    add_bookings_for_bob_and_cy()
    var process = start_settled()
    expect send(process, extend("a", 15h)) == "extended a ann"
    if each(true, false) {
      expect end_input(process) == 0
      process = start_settled()
    }

    book(process, job("d", day: 9), "ann")
    _ = send(process, cancel("d"))
    book(process, job("e", day: 9), "ann")
  })
}

test "an extension puts a job in doubt if it's no longer over and its pilot doesn't fit, but once" {
  in_harbor(() => {
    add_booking("ann", under_way)
    set_roster(["dee", "bob", "cy"])
    set_clock(each(11h, 14h))
    process = start_settled()
    set_clock(14h)
    expect send(process, extend("a", 13h)) == "extended a ann"
    _ = send(process, extend("a", 15h) + extend("a", 16h))
    expect story_of(process.stdout()).count("booking_in_doubt a ann not_on_roster") == 1
    expect end_input(process) == 1
  })
}

test "a confirmation that's still failing is retried until the new end, and is reported just once" {
  in_harbor(() => {
    add_booking("ann", under_way)
    begin_outage(each(:pages_fail, :pages_stall))
    process = start_settled()
    wait(10s)
    expect send(process, extend("a", 15h)) == "extended a ann"
    set_clock(14h)
    expect end_input(process) is none

    end_outage()
    expect process.wait_for_exit(1m) == 1
    expect story_of(process.stdout())
      == "confirmation_failed a ann, extended a ann, confirmed a ann"
    expect job_in(process, "confirmed", "job") == overrunning
  })
}

test "an extension that's sent as the dispatcher starts isn't followed by the old end" {
  in_harbor(() => {
    add_booking("ann", under_way)
    run = dispatch(extend("a", 15h))
    expect story_of(run.stdout) == "extended a ann, confirmed a ann" and run.exit_code == 0
    expect json.decode<SavedBooking>(run.stdout.lines()[1]).job == overrunning
  })
}

// ## Extensions that change nothing

test "an extension that's rejected pages nobody, and leaves the file alone" {
  in_harbor(() => {
    add_booking("ann", under_way)
    add_bookings_for_bob_and_cy()
    (saved, process) = (bookings_file(), start_settled())
    for (line, expected) in [
      (extend("z", 15h), "change_refused z unknown_id"),
      (extend("b", 48h + 17h), "change_refused b not_started"),
      (extend("a", 11h + 30m), "change_refused a not_later"),
      (extend("a", 9h), "change_refused a not_later"),
      (cancel("a").replace("cancel", "extend"), "invalid"),
      (extend_to("a", "soon"), "invalid"),
      (move(overrunning), "change_refused a already_started"),
      (arrive(under_way), "repeated a"),
    ] {
      expect send(process, line) == expected
    }

    expect end_input(process) == 1 and bookings_file() == saved and Peers.respond.calls.size == 3
  })
}

test "an extension that can't be saved is refused, and the old end stands" {
  in_harbor(() => {
    add_booking("ann", under_way)
    process = start_settled()
    set_disk_fault(each(:full, :error))
    expect send(process, extend("a", 15h)) == "change_refused a not_saved"
      and process.exit_code() == 3

    set_disk_fault(:ok)
    restarted = start_settled()
    expect story_of(restarted.stdout()) == "confirmed a ann"
    expect job_in(restarted, "confirmed", "job") == under_way
  })
}

test "an extension's first reason is reported, even during a shutdown" {
  in_harbor(() => {
    add_booking("ann", under_way)
    add_bookings_for_bob_and_cy()
    process = start_settled()

    // An offer that can't be withdrawn keeps the dispatcher running.
    begin_outage(:pages_fail)
    expect send(process, arrive(job("d", day: 2))) == "offered d ann"
    expect send(process, extend("d", 24h + 16h)) == "change_refused d not_started"
    process.signal(:term)
    wait(1s)

    (line, expected) = each(
      (extend("b", 48h + 16h), "repeated b"),
      (extend("d", 24h + 17h), "change_refused d unknown_id"),
      (extend("b", 9h), "change_refused b not_started"),
      (extend("a", 9h), "change_refused a not_later"),
      (extend("a", 15h), "change_refused a shutdown"),
    )
    expect send(process, line) == expected and saved_bookings().size == 3
  })
}

test "an extension's fields besides its id and end are ignored" {
  line = `{"action":"extend","id":"a","ship":7,"start":"soon","end":"2099-03-01T15:00:00Z"}`
  expect parse_line(line) is :extension("a", end) and end == march(15h)
}

test "a saved booking whose offer was withdrawn can't be extended" {
  in_harbor(() => {
    add_withdrawn_booking(under_way)
    process = start_settled()
    expect story_of(process.stdout()) == "confirmation_failed a ann, unfilled a not_saved"
    expect send(process, extend("a", each(12h, 15h))) == "change_refused a unknown_id"
  })
}

// ## Extensions that meet other jobs

test "an extension can't run into its pilot's rest or its ship's next visit, until that's canceled" {
  in_harbor(() => {
    add_booking("ann", under_way)
    (pilot, next, reason) = each(
      ("ann", job("b", 23h), "pilot_not_free"),
      ("bob", job("b", 13h, ship: "AURORA"), "ship_not_free"),
    )
    add_booking(pilot, next)
    (saved, process) = (bookings_file(), start_settled())
    for until in [13h + 1ms, 24h, 100h] {
      expect send(process, extend("a", until)) == "change_refused a {reason}"
    }

    expect bookings_file() == saved
    expect send(process, extend("a", 13h)) == "extended a ann"
    _ = send(process, cancel("b"))
    expect send(process, extend("a", 24h)) == "extended a ann" and end_input(process) == 1
    expect sorted(story_of(start_settled().stdout())) == "confirmed a ann, release_sent b {pilot}"
  })
}

test "a late acceptance can't cut into the rest after an extension, and nor can the next run" {
  in_harbor(() => {
    add_booking("ann", under_way)
    Peers.habits["ann"] = :accepts(6s)
    process = start_settled()
    expect send(process, arrive(job("b", 22h, class: "tanker"))) == "offered b ann"
    expect send(process, extend("a", 15h))
      == "extended a ann, withdrawn b ann, unfilled b nobody_accepted"
    expect end_input(process) == 1 and pages() == "a ann confirmed, b ann withdrawn"

    Peers.habits["ann"] = :accepts(0s)
    restarted = start_settled()
    expect send(restarted, arrive(job("b", 24h, class: "tanker"))) == "unfilled b nobody_free"
    book(restarted, job("b", 25h, class: "tanker"), "ann")
  })
}

test "an extension needs this run's rest after it, and the file then opens with any other" {
  in_harbor(() => {
    add_booking("ann", under_way)
    add_booking("ann", job("before", -2h))
    add_booking("ann", job("after", 26h))
    (rest, limit) = each((2h, 24h), (12h, 14h))
    process = start_settled(rest)
    expect send(process, extend("a", limit + 1m)) == "change_refused a pilot_not_free"
    expect send(process, extend("a", limit)) == "extended a ann" and end_input(process) == 1
    expect send(start_settled(each(1h, 20h)), extend("a", limit)) == "repeated a"
  })
}

test "the file opens with a booking that follows an extension by a shorter rest period" {
  in_harbor(() => {
    add_booking("ann", under_way)
    add_lines(extension_line(15h))
    Peers.rest = 2h
    process = start_settled(2h)
    book(process, job("b", 17h, class: "tanker"), "ann")
    expect end_input(process) == 0 and dispatch().exit_code == 0
  })
}

// ## Extensions, through any failure

test "an end that's far off or finer than a millisecond is the same after a restart" {
  in_harbor(() => {
    add_booking("ann", under_way)
    line = extend_to("a", each("9999-12-31T23:59:59-12:00", "2099-03-01T12:00:00.000001Z"))
    expect story_of(dispatch(line).stdout) == "extended a ann, confirmed a ann"
    expect story_of(dispatch(line).stdout) == "repeated a, confirmed a ann"
  })
}

test "a run that can't take an extension back says to delete that line, and no other" {
  in_harbor(() => {
    add_booking("ann", under_way)
    add_lines(extension_line(13h))
    (saved, process) = (bookings_file(), start_settled())
    story = simulate(
      replay: "error(FileInfo.stat, 2, failed(other)), error(Disk.size, 1, failed(other)), "
        + "error(Disk.truncate_and_reopen, 1, failed(other))",
      () => send(process, extend("a", 15h)),
    )
    expect story == "change_refused a not_saved" and saved_bookings().size == 3
    delete_lines_as_asked(process.stderr())
    expect bookings_file() == saved
  })
}

test "whatever fails, an extension that was reported stands, and one that was refused doesn't" {
  set_time_limit(120s)
  in_harbor(() => {
    add_booking("ann", under_way)
    add_bookings_for_bob_and_cy()
    lines = extend("a", 13h) + extend("a", 14h) + extend("a", 15h)
    troubled = simulate(() => dispatch(lines))
    delete_lines_as_asked(troubled.stderr)
    expect dispatch_after_failures([]).exit_code == 0

    // The arrival's clash shows the end that stands.
    process = start_settled()
    expect send(process, arrive(Job { ..under_way, end: march(11h) })) == "clashed a"
    end = job_in(process, "clashed", "known").end
    story = story_of(troubled.stdout)
    expect end >= march(12h + 1h * story.count("extended"))
    expect end <= march(15h - 1h * story.count("change_refused"))
    book(process, job("d", day: 9), "ann")
  })
}

// ## Edits to the file during a run

test "an edit that keeps the file's size fails the next save" {
  in_harbor(() => {
    process = start_dispatching()
    book(process, job("a"), "ann")
    edited = bookings_file().replace(`"ann"`, `"bob"`)

    // This writes over the file, as an editor that keeps it in place does.
    main_host().edit_disk(disk => disk.write_file("bookings.jsonl", edited))

    (line, expected) = each(
      (arrive(job("b")), "offered b bob, withdrawn b bob, unfilled b not_saved"),
      (cancel("a"), "change_refused a not_saved"),
    )
    expect send(process, line) == expected
    expect process.exit_code() == 3 and bookings_file() == edited
  })
}

// ## Warning of pilots who haven't been told

fn count_of(process: HostProcess, event: Str) -> Int {
  process.stdout().count("\"event\":\"{event}\"")
}

test "confirmations that haven't even been tried are reported once their jobs have started" {
  in_harbor(() => {
    set_roster(numbered_pilots(300))
    add_bookings(300, at => ("p{at}", job("v{at}", 11h + 20s, 12h)))
    begin_outage(:pages_stall)
    process = start_dispatching()
    wait(35s)
    expect count_of(process, "confirmation_failed") == 300

    wait(25s)
    end_outage()
    expect end_input(process) == 1
    expect count_of(process, "confirmation_failed") == 300 and count_of(process, "confirmed") == 300
  })
}

// What the pilot of `x` has to be told.
type Notice = confirmation | extended_confirmation | saved_release | release | withdrawal
type PageOutage = Outage where page_outages.has(it)
type Trouble = healthy | slow | outage(PageOutage)
type Crowd = Int where 0 <= it <= 60
type Seconds = Int where 1 <= it <= 30

// Starts the command, so that p0 has to be told about `x`.
fn start_with_notice(notice: Notice, x: Job) -> HostProcess {
  Peers.habits["p0"] = :ignores
  if notice is not :withdrawal { add_booking("p0", x) }
  if notice is :saved_release { add_lines(flagged("released", booking_line("p0", x))) }
  process = start_dispatching()
  if notice is :release { process.type_text(cancel("x")) }
  if notice is :withdrawal { process.type_text(arrive(x)) }
  process
}

// The service may have had a confirmation before this run, which can't know that.
fn is_told(process: HostProcess, status: Str) -> Bool {
  if status == "confirmed" { return story_of(process.stdout()).contains("confirmed x") }
  pages().contains("x p0 {status}")
}

test "by 15 s after a job's start, its pilot has been told or a person has, whatever is queued" (
  notice: Notice,
  trouble: Trouble,
  crowd: Crowd,
  lead: Seconds,
) {
  set_time_limit(120s)
  in_harbor(() => {
    set_roster(numbered_pilots(1 + crowd))
    add_bookings(crowd, at => ("p{1 + at}", job("v{at}", 10h, 12h)))
    if trouble is :slow { Peers.page_time = 9s }
    if trouble is :outage(outage) { begin_outage(outage) }
    process = start_with_notice(notice, job("x", 11h + 1s * lead, 12h))
    wait(1s * lead)
    for number in 1..=3 {
      wait(5s)
      if notice is :extended_confirmation { process.type_text(extend("x", 12h + 1m * number)) }
    }

    // A withdrawal is queued up to a second after the start.
    if notice is :withdrawal { wait(1s) }
    (status, failure) = match notice {
      :confirmation | :extended_confirmation => ("confirmed", "confirmation_failed x")
      :saved_release | :release => ("released", "release_failed x")
      :withdrawal => ("withdrawn", "withdrawal_failed x")
    }

    expect is_told(process, status) or story_of(process.stdout()).contains(failure)

    // It's reported once at most, and still gets through.
    Peers.page_time = 0s
    end_outage()
    exit_code = end_input(process)
    expect is_told(process, status) and story_of(process.stdout()).count(failure) <= 1
    if trouble is :healthy {
      expect not process.stdout().contains("_failed")
      expect exit_code == if notice is :withdrawal { 1 } else { 0 }
    }
  })
}

test "a warning isn't held up by a long run of slow saves" {
  in_harbor(() => {
    set_roster(numbered_pilots(41))
    add_booking("p40", job("x", 11h + 5s, 12h))
    are_cancels = each(true, false)
    if are_cancels { add_bookings(40, at => ("p{at}", job("v{at}"))) }
    Peers.habits["p40"] = :hangs
    process = start_dispatching()
    wait(1s)
    set_disk_fault(:slow(1s))
    lines =
      List.filled_by(40, at => if are_cancels { cancel("v{at}") } else { arrive(job("v{at}")) })
    process.type_text(lines.join(""))
    wait(1m)
    set_disk_fault(:ok)
    expect count_of(process, if are_cancels { "released" } else { "booked" }) == 40
    expect story_of(process.stdout()).count("confirmation_failed x") == 1
    expect time_of(process, "confirmation_failed") <= march(11h + 20s)
  })
}

// ## Pages that have to wait their turn

// The first page with this status that the service got about the job.
fn first_try(id: Str, status: Str) -> PeerRequest {
  Peers.respond.calls.map(call => call.args.request).first_where(request => {
    request.route[0] == "PUT"
      and request.text_at("job.id") == id
      and request.text_at("status") == status
  }) else panic("the page was tried")
}

test "after a restart with 2,000 jobs, the soonest is confirmed and a new ship is booked at once" {
  set_time_limit(120s)
  in_harbor(() => {
    set_roster(numbered_pilots(300))
    add_bookings(2000, at => ("p{at % 300}", job("v{at}", day: 2 + at / 300)))
    add_booking("p0", job("x", each(11h + 1m, 10h), 12h))
    Peers.page_time = 1s
    process = start_dispatching(arrive(job("y", 11h + 2m, 12h)))
    wait(15s)
    expect story_of(process.stdout()).contains("confirmed x")
    wait(25s)
    expect story_of(process.stdout()).contains("confirmed y")

    process.close_input()
    expect process.wait_for_exit(2m) == 0 and count_of(process, "confirmed") == 2002
  })
}

fn add_anns_daily_jobs(count: Int) {
  add_bookings(count, at => ("ann", job("v{at}", day: 2 + at)))
}

test "after a restart, one pilot's hanging confirmations don't leave a ship unfilled" {
  in_harbor(() => {
    add_anns_daily_jobs(100)
    Peers.habits["ann"] = :hangs
    process = start_dispatching(arrive(job("x", 11h + 45s, 12h)))
    wait(44s)
    expect story_of(process.stdout()) == goes_to("x", "bob")

    wait(46s)
    Peers.habits["ann"] = :accepts(0s)
    expect end_input(process) == 0
  })
}

test "one pilot's hanging releases don't hold up another's" {
  in_harbor(() => {
    add_anns_daily_jobs(100)
    add_booking("bob", job("x", 11h + 45s, 12h))
    process = start_settled()
    Peers.habits["ann"] = :hangs
    process.type_text(List.filled_by(100, at => cancel("v{at}")).join("") + cancel("x"))
    wait(90s)
    expect first_try("x", "released").at - time_of(process, "released") <= 15s

    Peers.habits["ann"] = :accepts(0s)
    expect end_input(process) == 0 and count_of(process, "release_sent") == 101
  })
}

type Pile = Int where 0 <= it <= 120
type PageSeconds = Int where 0 <= it <= 9
type NewPage = offer | confirmation | withdrawal | release

test "neither a start's pages nor another pilot's hanging ones delay a first try by over 15 s" (
  others_jobs: Pile,
  anns_jobs: Pile,
  anns_cancels: Percent,
  page_seconds: PageSeconds,
  has_bob_failed: Bool,
  sent_after: HalfSeconds,
  page: NewPage,
) {
  set_time_limit(120s)
  in_harbor(() => {
    add_booking("bob", job("x", day: 200))
    add_bookings(others_jobs, at => ("cy", job("w{at}", day: 2 + at)))
    add_anns_daily_jobs(anns_jobs)
    set_roster(["bob"])
    Peers.habits["ann"] = :hangs
    Peers.page_time = 1s * page_seconds
    if page is :withdrawal { Peers.habits["bob"] = :declines(0s) }
    if has_bob_failed {
      add_lines(booking_line("bob", job("z")) + flagged("released", booking_line("bob", job("z"))))
      Peers.failing_ids = ["z"]
    }

    process = start_dispatching()
    for at in 0..anns_jobs * anns_cancels / 100 { process.type_text(cancel("v{at}")) }
    wait(500ms * sent_after)
    process.type_text(if page is :release { cancel("x") } else { arrive(job("y")) })
    wait(1m)

    (id, status, event) = match page {
      :offer => ("y", "open", "offered")
      :confirmation => ("y", "confirmed", "booked")
      :withdrawal => ("y", "withdrawn", "declined")
      :release => ("x", "released", "released")
    }

    expect first_try(id, status).at - time_of(process, event) <= 15s
  })
}

type Days = List<u8> where it.size <= 40

test "a start's pages go soonest job first" (days: Days, released_from: Percent) {
  set_time_limit(120s)
  in_harbor(() => {
    set_roster(numbered_pilots(1 + days.size))
    add_bookings(days.size, at => ("p{at}", job("v{at}", day: 1 + Int(days[at]))))
    for at in days.size * released_from / 100..days.size {
      add_lines(flagged("released", booking_line("p{at}", job("v{at}", day: 1 + Int(days[at])))))
    }

    // These fill every call, so that the drawn ones have to wait.
    add_bookings(40, at => ("p{days.size}", job("w{at}", day: 40 - at)))
    Peers.page_time = 1s
    expect dispatch().exit_code == 0

    // Only a few releases are sent at once, so a confirmation may overtake one.
    for earlier in Peers.respond.calls {
      for later in Peers.respond.calls {
        (a, b) = (earlier.args.request, later.args.request)
        if a.at + 500ms < b.at
            and (a.text_at("status"), b.text_at("status")) != ("confirmed", "released") {
          expect a.text_at("job.start") <= b.text_at("job.start")
        }
      }
    }
  })
}

test "a page that fails once doesn't then wait for all of a start's pages" {
  in_harbor(() => {
    add_anns_daily_jobs(400)
    is_saved = each(true, false)
    if is_saved { add_booking("bob", job("x", 11h + 20s, 12h)) }
    Peers.page_time = 1s
    Peers.failing_ids = ["x"]
    process = start_dispatching()
    if not is_saved { process.type_text(arrive(job("x", 11h + 20s, 12h))) }
    wait(7s)
    Peers.failing_ids = []
    wait(12s)
    expect process.stderr().contains("can't page bob") and is_told(process, "confirmed")
  })
}

test "a start's pages aren't all held up by hanging ones, or by a flood of new ships" {
  in_harbor(() => {
    set_roster(numbered_pilots(300))
    do_others_hang = each(true, false)
    if do_others_hang {
      add_bookings(40, at => ("p{1 + at}", job("v{at}", 11h + 1m, 12h)))
      for at in 0..40 { Peers.habits["p{1 + at}"] = :hangs }
    }

    add_booking("p0", job("x", if do_others_hang { 11h + 2m } else { 10h }, 12h))
    Peers.page_time = 1s
    process = start_dispatching()
    if not do_others_hang {
      process.type_text(arrivals(List.filled_by(300, at => job("v{at}"))))
    }

    wait(45s)
    expect is_told(process, "confirmed") and not process.stdout().contains("_failed")
  })
}

test "a restart during a job needs nobody, even if the lines that come at once take long to save" {
  in_harbor(() => {
    add_anns_daily_jobs(40)
    add_booking("bob", job("x", 10h, 12h))
    set_disk_fault(:slow(1s))
    lines = List.filled_by(40, at => cancel("v{at}")).join("")
    process = start_dispatching(lines)

    // This comes while the desk is busy, and has to keep its place.
    wait(10s)
    Peers.changing = [job("v39", day: 41)]
    process.type_text(arrive(job("v39", day: 41)))
    expect end_input(process) == 0 and is_told(process, "confirmed")
    expect count_of(process, "release_sent") == 40
      and confirmed_jobs("ann") == [job("v39", day: 41)]
    set_disk_fault(:ok)
  })
}

// ## Lines that nobody could be asked about

test "a ship that's too late doesn't block its right times, in the same write" {
  in_harbor(() => {
    id = each("x", "y")
    corrected = job(id, 11h + 30m, 12h + 30m, ship: "x")
    expect outcome_of(dispatch(arrivals([job("x", 10h + 54m, 12h), corrected])))
      == ("unfilled x too_late, " + goes_to(id, "ann"), 1)
  })
}

test "a ship that nobody is qualified for doesn't block its right class, in the same write" {
  in_harbor(() => {
    expect outcome_of(dispatch(arrivals([job("x", class: "Cargo"), job("x")])))
      == ("unfilled x nobody_qualified, " + goes_to("x", "ann"), 1)
  })
}

test "a ship that nobody is qualified for is unfilled each time that it's sent, in the same write" {
  in_harbor(() => {
    liner = job("x", class: "liner")
    expect outcome_of(dispatch(arrivals([liner, liner])))
      == ("unfilled x nobody_qualified, unfilled x nobody_qualified", 1)
  })
}

test "a ship that nobody is free for doesn't block other times, in the same write" {
  in_harbor(() => {
    add_booking("ann", job("a"))
    (story, exit_code) =
      outcome_of(dispatch(arrivals([job("x", class: "tanker"), job("x", class: "tanker", day: 3)])))
    expect story.replace("confirmed a ann, ", "")
      == "unfilled x nobody_free, " + goes_to("x", "ann")
    expect exit_code == 1
  })
}

test "a ship that's too late doesn't block an extension, in the same write" {
  in_harbor(() => {
    add_booking("ann", job("a", 8h, 9h, ship: "Aurora"))
    expect outcome_of(dispatch(arrive(job("x", 10h, 12h, ship: "Aurora")) + extend("a", 12h)))
      == ("unfilled x too_late, extended a ann", 1)
  })
}

test "a ship that nobody is free for blocks no later line, even once a cancel has freed a pilot" {
  in_harbor(() => {
    add_booking("ann", job("a"))
    corrected = job("x", class: "tanker", day: 3)
    _ = dispatch(arrive(job("x", class: "tanker")) + cancel("a") + arrive(corrected))
    expect confirmed_jobs("ann") == [corrected]
  })
}

test "lines that are read together can still free a pilot for each other, and the soonest is first" {
  in_harbor(() => {
    for day, id in ["a", "b"] { add_booking("ann", job(id, class: "tanker", day: 2 + day)) }
    (a, b, c) = (
      job("a", class: "tanker", day: 3),
      job("b", class: "tanker", day: 2),
      job("c", class: "tanker"),
    )
    Peers.changing = confirmed_jobs("ann")
    (story, exit_code) = outcome_of(dispatch(move(a) + move(b) + arrive(c)))
    expect exit_code == 0 and story.contains("moved b, offered c ann")
    expect confirmed_jobs("ann") == [c, b, a]
  })
}

test "a ship that nobody can be asked about can still be moved or canceled, in the same write" {
  in_harbor(() => {
    (line, expected) =
      each((move(job("x")), "moved x, " + goes_to("x", "ann")), (cancel("x"), "canceled x"))
    expect outcome_of(dispatch(arrive(job("x", 10h, 12h)) + line)) == (expected, 0)
  })
}

test "a ship that's waiting for a pilot whom a cancel freed blocks a line, as any search does" {
  in_harbor(() => {
    add_booking("ann", job("a"))
    Peers.habits["ann"] = :ignores
    process = start_settled()
    _ = send(process, arrive(job("b", class: "tanker", day: 5)))
    _ = send(process, arrive(job("x", class: "tanker")) + cancel("a"))
    expect send(process, arrive(job("x", class: "tanker", day: 3))) == "clashed x"
  })
}

// ## Trouble with replies

test "an odd reply counts as none, and doesn't hold up another pilot's" {
  in_harbor(() => {
    Peers.habits["ann"] = :dithers
    run = dispatch(arrivals([job("a"), job("b")]), offer_time: 5s)
    expect story_of(run.stdout)
      == "offered a ann, {goes_to("b", "bob")}, expired a ann, {goes_to("a", "cy")}"
    expect run.stderr.contains("maybe") and run.exit_code == 0
  })
}

test "a person is told once if the token is wrong for over a minute, and nobody loses their turn" {
  in_harbor(() => {
    outage = each(100s, 30s)
    begin_outage(:unauthorized)
    process = start_dispatching(arrive(job("a")))
    wait(outage)
    end_outage()
    exit_code = end_input(process)

    if outage == 30s {
      expect story_of(process.stdout()) == goes_to("a", "ann") and exit_code == 0
      return
    }

    expect story_of(process.stdout())
      == "offered a ann, pager_failing, booked a ann, confirmed a ann"
    expect 60s <= time_of(process, "pager_failing") - march(11h) <= 80s and exit_code == 1
    expect json.parse(latest_line(process, "pager_failing")).at("problem").text().contains("401")
  })
}

type PollOutage = Outage where poll_outages.has(it)
data Spell { outage: PollOutage, is_long: Bool, seconds: Seconds }
type Spells = List<Spell> where it.size <= 3

test "each spell of failing polls is reported once if it's long, and costs nobody their turn" (
  spells: Spells,
) {
  set_time_limit(120s)
  in_harbor(() => {
    Peers.habits["ann"] = :ignores
    process = start_dispatching(offer_time: 1h)
    _ = send(process, arrive(job("a")))
    for spell in spells {
      (began, reports) = (Clock.now(), count_of(process, "pager_failing"))
      begin_outage(spell.outage)
      wait(if spell.is_long { 80s + 10s * spell.seconds } else { 18s + 1s * spell.seconds })
      end_outage()
      wait(25s)
      expect count_of(process, "pager_failing") == reports + if spell.is_long { 1 } else { 0 }
      if spell.is_long {
        expect 60s <= time_of(process, "pager_failing") - began <= 82s
      }
    }

    Peers.habits["ann"] = :accepts(0s)
    expect end_input(process) == if spells.any(spell => spell.is_long) { 1 } else { 0 }
    expect pages() == "a ann confirmed"
  })
}

test "time with no open offer doesn't count toward a failing pager, or end its spell" {
  in_harbor(() => {
    begin_outage(each(poll_outages))
    process = start_dispatching()
    for (open_for, reports) in [(40s, 0), (40s, 0), (90s, 1), (90s, 1)] {
      wait(2m)
      process.type_text(arrive(job("a")))
      wait(open_for)
      process.type_text(cancel("a"))
      expect count_of(process, "pager_failing") == reports
    }
  })
}
