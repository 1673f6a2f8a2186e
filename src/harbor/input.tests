// The lines that the dispatcher reads.
import json
import /src/jobs { Job }
import /src/samples { march }

pub fn arrive(job: Job) -> Text { arrivals([job]) }

pub fn arrivals(jobs: [Job]) -> Text { jobs.map(job => json.encode(job) + "\n").join("") }

pub fn with_action(action: Str, job: Job) -> Text { "\{\"action\":{action},{arrive(job)[1..]}" }

pub fn move(job: Job) -> Text { with_action(`"move"`, job) }

pub fn cancel(id: Str) -> Text { "\{\"action\":\"cancel\",\"id\":\"{id}\"}\n" }

pub fn extend(id: Str, until: Duration) -> Text { extend_to(id, "{march(until)}") }

pub fn extend_to(id: Str, end: Str) -> Text {
  "\{\"action\":\"extend\",\"id\":\"{id}\",\"end\":\"{end}\"}\n"
}
