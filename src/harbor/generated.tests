// What the tests with generated inputs or simulated failures have in common.
import server/scenarios { CommandResult, Peers }
import /src/jobs { Job }
import /src/samples { job }
import ./bookings_file { bookings_file, write_bookings }
import ./command { dispatch, pilots, set_roster }
import ./input { arrivals }
import ./paging_service { FakePager }

with scenarios
with Peers = FakePager {}

pub type Few = Int where 0 <= it <= 3
pub type Percent = Int where 0 <= it <= 100
pub type Seconds = Int where 1 <= it <= 30
pub type HalfSeconds = Int where 0 <= it <= 24
pub type Shift = Int where 0 <= it <= 5
pub data Visit { shift: Shift, extra_hours: Few, is_tanker: Bool }
pub type Visits = List<Visit> where 2 <= it.size <= 5

// Jobs start 6 hours apart, so some pairs leave a pilot enough rest and some don't.
pub fn jobs_for(visits: [Visit]) -> List<Job> {
  List.filled_by(visits.size, at => {
    from = 13h + 6h * visits[at].shift
    class = if visits[at].is_tanker { "tanker" } else { "cargo" }
    job("v{at}-", from, from + 1h * (1 + visits[at].extra_hours), class)
  })
}

pub type Temper = willing | unwilling | silent | unreachable

// Bob and cy take the tankers, so that there's a second pilot to try. Those who accept take 3 s, so
// that failures can come while offers are open. Ann and cy always accept.
pub fn set_up_rivals(bobs_temper: Temper = :willing) {
  set_roster(pilots, tanker_pilots: ["bob", "cy"])
  Peers.usual_habit = :accepts(3s)
  match bobs_temper {
    :willing => {}
    :unwilling => Peers.habits["bob"] = :declines(1s)
    :silent => Peers.habits["bob"] = :ignores
    :unreachable => Peers.habits["bob"] = :has_no_pager
  }
}

// Offers last this long in the tests of failures, so that some expire.
pub const short_offer_time = 20s

// Dispatches after a run that may have torn the last line. If it's refused for that, this deletes
// the line as a person would, and tries again. The caller checks that no confirmed job was lost.
pub fn dispatch_after_failures(jobs: [Job]) -> CommandResult {
  found = bookings_file()
  run = dispatch(arrivals(jobs), offer_time: short_offer_time)
  if run.exit_code != 2 { return run }

  whole = found[..found.trim_end().find_last('\n').map(at => at + 1) else 0]
  last_line = whole.count(byte => byte == '\n') + 1
  expect run.stderr.contains("line {last_line} of the bookings file") and bookings_file() == found
  write_bookings(whole)
  dispatch(arrivals(jobs), offer_time: short_offer_time)
}
