// Reads the events that the dispatcher prints. A story is a run's events in short, such as
// "offered a ann, booked a ann".
import json
import server/scenarios { CommandResult, HostProcess }
import /src/jobs { Job }

// Shortens each line of output to its event, its job, and its pilot or reason.
pub fn story_of(output: Str) -> Text {
  output.lines()
    .map(line => {
      event = json.parse(line) catch _ { panic("each line is JSON") }
      parts = [
        event.at("event"),
        event.at("job").at("id"),
        event.at("id"),
        event.at("pilot"),
        event.at("reason"),
      ]
      parts.filter_map(part => part.as_text()).join(" ")
    })
    .join(", ")
}

pub fn outcome_of(run: CommandResult) -> (Text, Int) { (story_of(run.stdout), run.exit_code) }

pub fn goes_to(id: Str, pilot: Str) -> Text {
  "offered {id} {pilot}, booked {id} {pilot}, confirmed {id} {pilot}"
}

// Puts a story in alphabetical order, for events that may come in any.
pub fn sorted(story: Str) -> Text { story.split_text(", ").list().sorted().join(", ") }

pub fn count_of(process: HostProcess, event: Str) -> Int {
  process.stdout().count("\"event\":\"{event}\"")
}

pub fn latest_line(process: HostProcess, event: Str) -> Text {
  process.stdout().lines().last_where(line => line.contains("\"event\":\"{event}\""))
    else panic("the event was reported")
}

pub fn job_in(process: HostProcess, event: Str, member: Str) -> Job {
  json.parse(latest_line(process, event)).at(member).decode<Job>()
}

pub fn time_of(process: HostProcess, event: Str) -> Moment {
  json.parse(latest_line(process, event)).at("at").decode<Moment>()
}
