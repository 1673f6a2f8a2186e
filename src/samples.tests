// Sample values for tests.
import ./jobs { Job }

// The moment that's this long after 1 March 2099 begins, in UTC. Every test has this calendar.
pub fn march(time: Duration) -> Moment { Moment.from_seconds(4_076_006_400) + time }

// A job on a day of that month. Unless it's told otherwise, it lasts two hours, and its ship has
// the same name as its id.
pub fn job(
  id: Str,
  from: Duration = 14h,
  to: Duration? = none,
  class: Str = "cargo",
  ship: Str? = none,
  day: Int = 1,
) -> Job {
  midnight = march(24h * (day - 1))
  Job { id, ship: ship else id, class, start: midnight + from, end: midnight + (to else from + 2h) }
}

// A name for the ship with this number. Each `spelling` is another way to write it.
pub fn ship_name(number: Int, spelling: Int) -> Text {
  "{["Göta", "GÖTA", "göta ", "GÖTA  "][spelling]} {number}"
}
