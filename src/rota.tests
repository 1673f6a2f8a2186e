fn rota_of(names: [Str]) -> Rota { Rota(names.map(name => Pilot { name, classes: [] })) }

test "the others keep their order when a pilot goes to the back" {
  (name, expected) = each(("a", "bca"), ("b", "acb"), ("c", "abc"), ("retired", "abc"))
  var rota = rota_of(["a", "b", "c"])
  rota.send_to_back(name)
  expect rota.pilots.map(pilot => pilot.name).join("") == expected
}

expect rota_of([]) fails :empty
expect rota_of(["ann", "bob", "ann"]) fails :listed_twice("ann")
