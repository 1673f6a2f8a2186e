// Reads and writes the bookings file, as a person or an earlier run would.
import json
import server/scenarios { Peers, read_file_bytes, write_file }
import /src/jobs { Job }
import /src/samples { job, march }
import ./paging_service { FakePager, PagedOffer }

with scenarios
with Peers = FakePager {}

// ## Reading it

pub data SavedBooking is json.Json { offer: Text, pilot: Text, job: Job }

pub fn bookings_file() -> List<u8> { read_file_bytes("bookings.jsonl") else [] }

pub fn bookings_text() -> Text { bookings_file().utf8_lossy() }

pub fn saved_lines() -> List<Text> { bookings_text().lines().map(line => copy line) }

pub fn saved_bookings() -> List<SavedBooking> {
  saved_lines().map(line => json.decode<SavedBooking>(line))
}

pub fn is_release(line: Str) -> Bool { line.contains(`"released":true`) }

// ## Writing it

pub fn write_bookings(contents: [u8]) { write_file("bookings.jsonl", contents) }

pub fn add_lines(lines: Str) { write_bookings(concat([bookings_file(), lines])) }

pub fn booking_line(pilot: Str, job: Job, offer: Str? = none) -> Text {
  saved = SavedBooking { offer: offer else old_offer(job), pilot, job }
  json.encode(saved).trim_suffix("}") + ",\"rest_seconds\":36000}\n"
}

fn old_offer(job: Job) -> Text { "old-{job.id}" }

pub fn flagged(flag: Str, line: Str) -> Text { line.replace("}\n", ",\"{flag}\":true}\n") }

// Leaves what a run that had booked and confirmed the jobs would have, in the file and the service.
pub fn add_bookings(count: Int, booking: fn(Int) -> (Text, Job)) {
  bookings = List.filled_by(count, booking)
  add_lines(bookings.map(((pilot, job)) => booking_line(pilot, job)).join(""))
  for (pilot, job) in bookings {
    Peers.offers[old_offer(job)] = PagedOffer {
      pilot,
      job,
      status: "confirmed",
      paged_at: Clock.now(),
    }
  }
}

pub fn add_booking(pilot: Str, job: Job) { add_bookings(1, _ => (pilot, job)) }

// Leaves what a run would have if it had failed to save ann's booking, withdrawn the offer, and
// then failed to take its line back.
pub fn add_withdrawn_booking(job: Job) {
  add_booking("ann", job)
  for _, edit offer in Peers.offers {
    if offer.job == job { offer.status = "withdrawn" }
  }
}

// The tests of extensions mostly give ann this job, and then a later end for it.
pub const under_way = job("a", 10h, 12h, ship: "Aurora")
pub const overrunning = job("a", 10h, 15h, ship: "Aurora")

pub fn extension_line(until: Duration) -> Text {
  flagged("extended", booking_line("ann", Job { ..under_way, end: march(until) }))
}

// Does what a run asks of a person, if it could neither save a line nor take it back.
pub fn delete_lines_as_asked(stderr: Str) {
  if not stderr.contains("delete any") { return }

  kept = saved_lines().filter(line => not is_to_be_deleted(line, stderr))
  write_bookings(kept.map(line => "{line}\n").join(""))
}

fn is_to_be_deleted(line: Str, stderr: Str) -> Bool {
  saved = json.try_decode<SavedBooking>(line) else return false
  stderr.contains("delete any line for offer {saved.offer} ")
    or (stderr.contains("delete any release of offer {saved.offer} ") and is_release(line))
    or stderr.contains("delete any extension of offer {saved.offer} to {saved.job.end} ")
}
