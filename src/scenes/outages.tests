// What becomes of open offers when the paging service fails, or its replies are odd.
import json
import server/scenarios { Peers, wait }
import /src/harbor/command { dispatch, end_input, send, start_dispatching }
import /src/harbor/generated { Seconds }
import /src/harbor/input { arrivals, arrive, cancel }
import /src/harbor/output { count_of, goes_to, latest_line, story_of, time_of }
import /src/harbor/paging_service {
  FakePager, Outage, begin_outage, end_outage, pages, poll_outages,
}
import /src/jobs { Job }
import /src/main { in_harbor }
import /src/samples { job, march }

with scenarios
with Peers = FakePager {}

test "an outage costs nobody their turn, whether it comes before or after the offer is paged" {
  in_harbor(() => {
    Peers.usual_habit = :accepts(3s)
    process = start_dispatching(offer_time: 20s)
    is_paged_first = each(true, false)
    if is_paged_first {
      process.type_text(arrive(job("a")))
      wait(1s)
    }

    begin_outage(each(:down, :stalled, :unavailable))
    if not is_paged_first { process.type_text(arrive(job("a"))) }
    wait(3m)
    end_outage()
    process.close_input()
    expect process.wait_for_exit(1m) == 1
    expect story_of(process.stdout())
      == "offered a ann, pager_failing, booked a ann, confirmed a ann"
    expect process.stderr().contains("can't fetch replies")
  })
}

test "a ship is reported if the outage lasts until its job should start" {
  in_harbor(() => {
    begin_outage(:down)
    run = dispatch(arrive(Job { ..job("a"), start: Clock.now() + 1m }), offer_time: 20s)
    expect story_of(run.stdout)
      == "offered a ann, withdrawn a ann, unfilled a too_late, withdrawal_failed a ann"
  })
}

test "an offer that keeps failing while the service is up goes to the next pilot" {
  in_harbor(() => {
    Peers.habits["ann"] = :gets_errors
    expect story_of(dispatch(arrive(job("a")), offer_time: 20s).stdout)
      == "offered a ann, unreachable a ann, offered a bob, booked a bob, confirmed a bob"
  })
}

test "an odd reply counts as none, and doesn't hold up another pilot's" {
  in_harbor(() => {
    Peers.habits["ann"] = :dithers
    run = dispatch(arrivals([job("a"), job("b")]), offer_time: 5s)
    expect story_of(run.stdout)
      == "offered a ann, {goes_to("b", "bob")}, expired a ann, {goes_to("a", "cy")}"
    expect run.stderr.contains("maybe") and run.exit_code == 0
  })
}

// ## Telling a person that polls are failing

test "a person is told once if the token is wrong for over a minute, and nobody loses their turn" {
  in_harbor(() => {
    outage = each(100s, 30s)
    begin_outage(:unauthorized)
    process = start_dispatching(arrive(job("a")))
    wait(outage)
    end_outage()
    exit_code = end_input(process)

    if outage == 30s {
      expect story_of(process.stdout()) == goes_to("a", "ann") and exit_code == 0
      return
    }

    expect story_of(process.stdout())
      == "offered a ann, pager_failing, booked a ann, confirmed a ann"
    expect 60s <= time_of(process, "pager_failing") - march(11h) <= 80s and exit_code == 1
    expect json.parse(latest_line(process, "pager_failing")).at("problem").text().contains("401")
  })
}

type PollOutage = Outage where poll_outages.has(it)
data Spell { outage: PollOutage, is_long: Bool, seconds: Seconds }
type Spells = List<Spell> where it.size <= 3

test "each spell of failing polls is reported once if it's long, and costs nobody their turn" (
  spells: Spells,
) {
  set_time_limit(120s)
  in_harbor(() => {
    Peers.habits["ann"] = :ignores
    process = start_dispatching(offer_time: 1h)
    _ = send(process, arrive(job("a")))
    for spell in spells {
      (began, reports) = (Clock.now(), count_of(process, "pager_failing"))
      begin_outage(spell.outage)
      wait(if spell.is_long { 80s + 10s * spell.seconds } else { 18s + 1s * spell.seconds })
      end_outage()
      wait(25s)
      expect count_of(process, "pager_failing") == reports + if spell.is_long { 1 } else { 0 }
      if spell.is_long {
        expect 60s <= time_of(process, "pager_failing") - began <= 82s
      }
    }

    Peers.habits["ann"] = :accepts(0s)
    expect end_input(process) == if spells.any(spell => spell.is_long) { 1 } else { 0 }
    expect pages() == "a ann confirmed"
  })
}

test "time with no open offer doesn't count toward a failing pager, or end its spell" {
  in_harbor(() => {
    begin_outage(each(poll_outages))
    process = start_dispatching()
    for (open_for, reports) in [(40s, 0), (40s, 0), (90s, 1), (90s, 1)] {
      wait(2m)
      process.type_text(arrive(job("a")))
      wait(open_for)
      process.type_text(cancel("a"))
      expect count_of(process, "pager_failing") == reports
    }
  })
}
