// Runs the dispatcher, and sets the roster and the clock that it finds.
import json
import server/scenarios {
  CommandResult, HostProcess, Peers, move_clock, run_command, start_command, wait, write_file,
}
import /src/jobs { Job }
import /src/rota { Pilot }
import /src/samples { march }
import ./input { arrive, move }
import ./output { goes_to, story_of }
import ./paging_service { FakePager }

with scenarios
with Peers = FakePager {}

pub const pilots: List<Text> = ["ann", "bob", "cy"]

// Every pilot takes cargo ships.
pub fn set_roster(names: [Text], tanker_pilots: [Text] = ["ann"]) {
  roster = names.map(name => {
    Pilot { name, classes: if tanker_pilots.has(name) { ["cargo", "tanker"] } else { ["cargo"] } }
  })

  write_file("roster.json", json.encode(roster))
  Peers.tanker_pilots = tanker_pilots
}

// Returns this many names, from p0 on.
pub fn numbered_pilots(count: Int) -> List<Text> { List.filled_by(count, at => "p{at}") }

pub fn set_clock(time: Duration) { move_clock(march(time) - Clock.now()) }

// ## Starting it

fn command(rest: Duration, offer_time: Duration?) -> Text {
  option = offer_time.map(time => " --offer-time {time}") else ""
  "roster.json bookings.jsonl --rest {rest}{option}"
}

// Runs the command to its end.
pub fn dispatch(
  lines: Str = "",
  rest: Duration = 10h,
  offer_time: Duration? = none,
) -> CommandResult {
  run_command(command(rest, offer_time), input: lines)
}

// Starts the command, and leaves its input open.
pub fn start_dispatching(
  lines: Str = "",
  rest: Duration = 10h,
  offer_time: Duration? = none,
) -> HostProcess {
  process = start_command(command(rest, offer_time))
  process.type_text(lines)
  process
}

// Starts the command, and waits until its confirmations are through.
pub fn start_settled(rest: Duration = 10h) -> HostProcess {
  process = start_dispatching(rest: rest)
  wait(5s)
  process
}

// Starts the command, and returns 1 s after the job is offered. Unless the pilot has a habit of
// their own, they accept 2 s later.
pub fn start_with_open_offer(job: Job) -> HostProcess {
  Peers.usual_habit = :accepts(3s)
  process = start_dispatching(arrive(job))
  wait(1s)
  process
}

// ## Talking to it

// Sends the lines, and returns the story of the next 5 seconds.
pub fn send(process: HostProcess, lines: Str) -> Text {
  seen = process.stdout().size
  process.type_text(lines)
  wait(5s)
  story_of(process.stdout()[seen..])
}

pub fn book(process: HostProcess, job: Job, pilot: Str) {
  expect send(process, arrive(job)) == goes_to(job.id, pilot)
}

// Leaves out the one `release_sent`, which may come anywhere after `released`.
pub fn move_from_ann(process: HostProcess, job: Job) -> Text {
  story = send(process, move(job))
  (first, sent) = ("released {job.id} ann, moved {job.id}, ", ", release_sent {job.id} ann")
  expect story.starts_with(first) and story.count(sent) == 1
  story.replace(sent, "").trim_prefix(first)
}

pub fn end_input(process: HostProcess) -> Int? {
  process.close_input()
  process.wait_for_exit(1m)
}
