import ./samples { job }

fn rota_of(names: [Str]) -> Rota { Rota(names.map(name => Pilot { name, classes: [] })) }

test "the others keep their order when a pilot goes to the back" {
  (name, expected) = each(("a", "bca"), ("b", "acb"), ("c", "abc"), ("retired", "abc"))
  var rota = rota_of(["a", "b", "c"])
  rota.send_to_back(name)
  expect rota.pilots.map(pilot => pilot.name).join("") == expected
}

expect rota_of([]) fails :empty
expect rota_of(["ann", "bob", "ann"]) fails :listed_twice("ann")

// Pilot 4 has left the roster.
type PilotNumber = Int where 0 <= it <= 4

test "a rebuilt rota is as if the released bookings had never been made" (
  turns: List<(PilotNumber, Bool)>,
) {
  var rota = rota_of(["2", "0", "3", "1"]), bookings = List<Booking>()
  var expected = copy rota
  for (number, is_released) in turns {
    pilot = "{number}"
    rota.send_to_back(pilot)
    if is_released { continue }
    expected.send_to_back(pilot)
    bookings.push(Booking { offer: "offer", pilot, job: job("a", 1h, 2h), rest: 0s })
  }

  rota.rebuild(bookings)
  expect rota.pilots == expected.pilots
}
