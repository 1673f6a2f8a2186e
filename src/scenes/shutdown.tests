// Signals, and the other ways that a run comes to an end.
import server/scenarios { HostProcess, Peers, set_disk_fault, wait }
import /src/harbor/command { pilots, set_roster, start_dispatching, start_with_open_offer }
import /src/harbor/generated {
  HalfSeconds, Temper, Visits, jobs_for, set_up_rivals, short_offer_time,
}
import /src/harbor/input { arrivals, arrive }
import /src/harbor/output { story_of }
import /src/harbor/paging_service { FakePager, begin_outage, end_outage, pages }
import /src/main { in_harbor }
import /src/samples { job }

with scenarios
with Peers = FakePager {}

test "a signal withdraws the open offers, and reports every ship that has no pilot" {
  in_harbor(() => {
    set_roster(pilots, tanker_pilots: ["bob", "cy"])
    Peers.habits["cy"] = :ignores
    process = start_dispatching(arrive(job("a", class: "tanker")))
    wait(10s)
    process.type_text(arrivals([job("b", class: "tanker"), job("c", class: "tanker")]))
    wait(5s)
    process.signal(each(:int, :term, :hup))
    if each(true, false) { process.signal(:hup) }
    expect process.wait_for_exit(1s) == 1
    expect story_of(process.stdout())
      == "offered a bob, booked a bob, confirmed a bob, "
        + "offered b cy, withdrawn b cy, unfilled b shutdown, unfilled c shutdown"
    expect pages() == "a bob confirmed, b cy withdrawn"
  })
}

test "an idle dispatcher keeps running, and stops cleanly" {
  in_harbor(() => {
    process = start_dispatching()
    expect process.wait_for_exit(2m) is none
    process.signal(:term)
    expect process.wait_for_exit(1s) == 0 and process.stdout() == ""
  })
}

test "it still takes arrivals and signals after a quiet day" {
  set_time_limit(120s)
  in_harbor(() => {
    process = start_dispatching()
    wait(24h)
    process.type_text(arrive(job("a", 36h, 38h)))
    wait(10s)
    process.signal(:term)
    expect process.wait_for_exit(1s) == 0 and pages() == "a ann confirmed"
  })
}

// Signals a dispatcher that has an open offer, while the paging service is down.
fn stop_during_outage() -> HostProcess {
  process = start_with_open_offer(job("a"))
  begin_outage(each(:down, :stalled))
  process.signal(:term)
  wait(5s)
  expect story_of(process.stdout()) == "offered a ann, withdrawn a ann, unfilled a shutdown"
  process
}

test "a withdrawal is retried at shutdown, and meanwhile nothing new is booked" {
  in_harbor(() => {
    process = stop_during_outage()
    process.type_text(arrive(job("b")))
    end_outage()
    expect process.wait_for_exit(15s) == 1 and pages() == "a ann withdrawn"
    expect story_of(process.stdout()).ends_with("unfilled a shutdown, unfilled b shutdown")
  })
}

test "a withdrawal is reported as failed after 30 seconds, or soon after a second signal" {
  in_harbor(() => {
    process = stop_during_outage()
    if each(true, false) { process.signal(:int) } else { expect process.wait_for_exit(24s) is none }
    expect process.wait_for_exit(4s) == 1
    expect story_of(process.stdout()).ends_with("unfilled a shutdown, withdrawal_failed a ann")
  })
}

test "a first signal doesn't hurry a shutdown that has already begun" {
  in_harbor(() => {
    Peers.habits["ann"] = :ignores
    process = start_with_open_offer(job("a"))
    begin_outage(:down)
    process.close_output()
    process.type_text("not an arrival\n")
    wait(1s)
    process.signal(:term)
    wait(5s)
    end_outage()
    expect process.wait_for_exit(15s) == 3 and pages() == "a ann withdrawn"
  })
}

type Cause = signal | input_ends | output_fails | disk_fails

test "however a shutdown begins, the last pages get 30 seconds unless there's a second signal" {
  in_harbor(() => {
    (cause, later_signals) = (each(Cause.all), each(0..=2))
    Peers.habits["bob"] = if cause is :disk_fails { :accepts(2s) } else { :declines(2s) }
    set_roster(["bob"])
    process = start_with_open_offer(job("a"))
    begin_outage(:pages_fail)
    match cause {
      :signal => process.signal(:term)
      :input_ends => process.close_input()
      :output_fails => process.close_output()
      :disk_fails => set_disk_fault(:full)
    }

    for _ in 0..later_signals {
      wait(4s)
      process.signal(:term)
    }

    signals = later_signals + if cause is :signal { 1 } else { 0 }
    expect (process.wait_for_exit(3s) is not none) == (signals >= 2)
    if signals < 2 { expect process.wait_for_exit(20s) is none }
    expect process.wait_for_exit(15s) is not none
    set_disk_fault(:ok)
  })
}

test "a second signal doesn't lose the reports that are still being printed" {
  in_harbor(() => {
    process = start_with_open_offer(job("a"))
    simulate(replay: "slow(Stdout.write_unbuffered, 1, 5s)", () => {
      process.signal(:term)
      expect process.wait_for_exit(2s) is none and pages() == "a ann withdrawn"
      process.signal(:term)
      expect process.wait_for_exit(1m) == 1
    })

    expect story_of(process.stdout()) == "offered a ann, withdrawn a ann, unfilled a shutdown"
  })
}

test "if the output is closed, it shuts down and reports on standard error" {
  in_harbor(() => {
    Peers.usual_habit = :accepts(3s)
    process = start_dispatching()
    process.close_output()
    process.type_text(arrive(job("a")))
    expect process.wait_for_exit(2s) == 3 and pages() == "a ann withdrawn"
    expect process.stderr().contains(`"reason":"shutdown"`)
  })
}

test "whatever fails, a shutdown withdraws each offer or says that it couldn't" (
  visits: Visits,
  temper: Temper,
  signal_after: HalfSeconds,
) {
  set_time_limit(120s)
  in_harbor(() => {
    set_up_rivals(temper)
    jobs = jobs_for(visits)

    // Only a ship that has been read can be reported, so the failures begin after that.
    process = start_dispatching(arrivals(jobs), offer_time: short_offer_time)
    wait(100ms)

    // This leaves out kills, after which there's no shutdown to check.
    simulate(except: [:crash, :power_loss], () => {
      wait(500ms * signal_after)
      process.signal(:term)
      expect process.wait_for_exit(15m) is not none
    })

    // Events go to standard error once standard output has failed. If that fails too, only the exit
    // code is left to tell of it.
    if Stderr.write.calls.any(call => call.result is some(:failed(_)))
        and process.exit_code() == 3 {
      return
    }

    diverted = process.stderr().lines().filter(line => line.starts_with("\{"))
    story = story_of(process.stdout() + diverted.join("\n"))
    for job in jobs {
      expect story.count("booked {job.id}") + story.count("unfilled {job.id}") == 1
    }

    for _, offer in Peers.offers {
      if offer.status != "open" { continue }
      about = "{offer.job.id} {offer.pilot}"
      failed = if story.contains("booked {about}") { "confirmation" } else { "withdrawal" }
      expect story.contains("{failed}_failed {about}") and process.exit_code() != 0
    }
  })
}
