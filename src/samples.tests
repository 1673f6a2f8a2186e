// Sample values for tests.
import ./jobs { Job }

// Scenario tests begin at 2027-03-01T09:00:00Z, which is hour 0.
pub fn hour(count: Int) -> Moment { Moment.from_seconds(1_803_891_600) + 1h * count }

// A job between two hours, whose ship has the same name as its id.
pub fn job(id: Str, from: Int, to: Int, class: Str = "cargo") -> Job {
  Job { id, ship: id, class, start: hour(from), end: hour(to) }
}

// A name for the ship with this number. Each `spelling` is another way to write it.
pub fn ship_name(number: Int, spelling: Int) -> Text {
  "{["Göta", "GÖTA", "göta ", "GÖTA  "][spelling]} {number}"
}
