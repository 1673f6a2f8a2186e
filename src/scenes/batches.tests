// Lines that are read together, when nobody can be asked about one of them.
import server/scenarios { Peers }
import /src/harbor/bookings_file { add_booking }
import /src/harbor/command { dispatch, send, start_settled }
import /src/harbor/input { arrivals, arrive, cancel, extend, move }
import /src/harbor/output { goes_to, outcome_of }
import /src/harbor/paging_service { FakePager, confirmed_jobs }
import /src/main { in_harbor }
import /src/samples { job }

with scenarios
with Peers = FakePager {}

test "a ship that's too late doesn't block its right times, in the same write" {
  in_harbor(() => {
    id = each("x", "y")
    corrected = job(id, 11h + 30m, 12h + 30m, ship: "x")
    expect outcome_of(dispatch(arrivals([job("x", 10h + 54m, 12h), corrected])))
      == ("unfilled x too_late, " + goes_to(id, "ann"), 1)
  })
}

test "a ship that nobody is qualified for doesn't block its right class, in the same write" {
  in_harbor(() => {
    expect outcome_of(dispatch(arrivals([job("x", class: "Cargo"), job("x")])))
      == ("unfilled x nobody_qualified, " + goes_to("x", "ann"), 1)
  })
}

test "a ship that nobody is qualified for is unfilled each time that it's sent, in the same write" {
  in_harbor(() => {
    liner = job("x", class: "liner")
    expect outcome_of(dispatch(arrivals([liner, liner])))
      == ("unfilled x nobody_qualified, unfilled x nobody_qualified", 1)
  })
}

test "a ship that nobody is free for doesn't block other times, in the same write" {
  in_harbor(() => {
    add_booking("ann", job("a"))
    (story, exit_code) =
      outcome_of(dispatch(arrivals([job("x", class: "tanker"), job("x", class: "tanker", day: 3)])))
    expect story.replace("confirmed a ann, ", "")
      == "unfilled x nobody_free, " + goes_to("x", "ann")
    expect exit_code == 1
  })
}

test "a ship that's too late doesn't block an extension, in the same write" {
  in_harbor(() => {
    add_booking("ann", job("a", 8h, 9h, ship: "Aurora"))
    expect outcome_of(dispatch(arrive(job("x", 10h, 12h, ship: "Aurora")) + extend("a", 12h)))
      == ("unfilled x too_late, extended a ann", 1)
  })
}

test "a ship that nobody is free for blocks no later line, even once a cancel has freed a pilot" {
  in_harbor(() => {
    add_booking("ann", job("a"))
    corrected = job("x", class: "tanker", day: 3)
    _ = dispatch(arrive(job("x", class: "tanker")) + cancel("a") + arrive(corrected))
    expect confirmed_jobs("ann") == [corrected]
  })
}

test "lines that are read together can still free a pilot for each other, and the soonest is first" {
  in_harbor(() => {
    for day, id in ["a", "b"] { add_booking("ann", job(id, class: "tanker", day: 2 + day)) }
    (a, b, c) = (
      job("a", class: "tanker", day: 3),
      job("b", class: "tanker", day: 2),
      job("c", class: "tanker"),
    )
    Peers.changing = confirmed_jobs("ann")
    (story, exit_code) = outcome_of(dispatch(move(a) + move(b) + arrive(c)))
    expect exit_code == 0 and story.contains("moved b, offered c ann")
    expect confirmed_jobs("ann") == [c, b, a]
  })
}

test "a ship that nobody can be asked about can still be moved or canceled, in the same write" {
  in_harbor(() => {
    (line, expected) =
      each((move(job("x")), "moved x, " + goes_to("x", "ann")), (cancel("x"), "canceled x"))
    expect outcome_of(dispatch(arrive(job("x", 10h, 12h)) + line)) == (expected, 0)
  })
}

test "a ship that's waiting for a pilot whom a cancel freed blocks a line, as any search does" {
  in_harbor(() => {
    add_booking("ann", job("a"))
    Peers.habits["ann"] = :ignores
    process = start_settled()
    _ = send(process, arrive(job("b", class: "tanker", day: 5)))
    _ = send(process, arrive(job("x", class: "tanker")) + cancel("a"))
    expect send(process, arrive(job("x", class: "tanker", day: 3))) == "clashed x"
  })
}
