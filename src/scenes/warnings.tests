// Retrying a pilot's page, and warning a person when it doesn't get through.
import server/scenarios { FakeResponse, HostProcess, Peers, set_disk_fault, wait }
import /src/harbor/bookings_file {
  add_booking, add_bookings, add_lines, booking_line, bookings_text, flagged, overrunning,
  saved_bookings, under_way,
}
import /src/harbor/command {
  book, dispatch, end_input, numbered_pilots, pilots, send, set_clock, set_roster,
  start_dispatching, start_settled, start_with_open_offer,
}
import /src/harbor/generated {
  HalfSeconds, Seconds, Temper, Visits, jobs_for, set_up_rivals, short_offer_time,
}
import /src/harbor/input { arrivals, arrive, cancel, extend, move }
import /src/harbor/output { count_of, goes_to, job_in, outcome_of, story_of, time_of }
import /src/harbor/paging_service {
  FakePager, Outage, begin_outage, confirmed_jobs, end_outage, page_outages, pages,
}
import /src/jobs { Job }
import /src/main { in_harbor }
import /src/samples { job, march }

with scenarios
with Peers = FakePager {}

// ## Confirmations

test "a confirmation is retried after the input ends, and again by the next run" {
  in_harbor(() => {
    process = start_with_open_offer(job("a"))
    process.close_input()
    begin_outage(:pages_fail)
    expect process.wait_for_exit(2m) is none
    process.signal(:term)
    expect process.wait_for_exit(1m) == 1
    expect story_of(process.stdout()) == "offered a ann, booked a ann, confirmation_failed a ann"

    end_outage()
    expect story_of(dispatch().stdout) == "confirmed a ann" and pages() == "a ann confirmed"
  })
}

test "a confirmation that's refused is reported at once, and the next run sends it again" {
  in_harbor(() => {
    Peers.failures["confirmed"] = FakeResponse { status: 422 }
    process = start_dispatching()
    expect send(process, arrive(job("a")))
      == "offered a ann, booked a ann, confirmation_failed a ann"
    expect end_input(process) == 1
    expect saved_bookings().map(booking => (booking.pilot, booking.job)) == [("ann", job("a"))]

    Peers.failures = Map()
    expect outcome_of(dispatch()) == ("confirmed a ann", 0)
  })
}

test "a confirmation that's still failing when its job should start is reported then, once" {
  in_harbor(() => {
    process = start_with_open_offer(Job { ..job("a"), start: Clock.now() + 2m })
    if each(true, false) { process.close_input() }
    begin_outage(:pages_fail)
    wait(110s)
    expect story_of(process.stdout()) == "offered a ann, booked a ann"
    wait(1m)
    reported = "offered a ann, booked a ann, confirmation_failed a ann"
    expect story_of(process.stdout()) == reported

    does_service_recover = each(true, false)
    if does_service_recover { end_outage() }
    process.signal(:term)
    expect process.wait_for_exit(1m) == 1
    expect story_of(process.stdout())
      == if does_service_recover { "{reported}, confirmed a ann" } else { reported }
  })
}

test "a confirmation is reported once it has been failing for 5 minutes, once, and still retried" {
  in_harbor(() => {
    Peers.usual_habit = :accepts(3s)
    process = start_dispatching()
    wait(10m)  // This doesn't count toward the 5 minutes.
    process.type_text(arrive(job("a")))
    if each(true, false) { process.close_input() }
    wait(1s)
    begin_outage(each(:pages_unavailable, :pages_stall))

    // The booking comes 2 s from now.
    wait(5m + 1s)
    expect story_of(process.stdout()) == "offered a ann, booked a ann"
    wait(30s)
    reported = "offered a ann, booked a ann, confirmation_failed a ann"
    expect story_of(process.stdout()) == reported

    wait(15m)
    end_outage()
    process.close_input()
    expect process.wait_for_exit(1m) == 1
    expect story_of(process.stdout()) == "{reported}, confirmed a ann"
  })
}

test "a confirmation that fails for 4 minutes needs nobody" {
  in_harbor(() => {
    process = start_with_open_offer(job("a"))
    process.close_input()
    begin_outage(:pages_unavailable)
    wait(4m)
    end_outage()
    expect process.wait_for_exit(1m) == 0
    expect story_of(process.stdout()) == "offered a ann, booked a ann, confirmed a ann"
  })
}

test "a saved booking's 5 minutes begin when this run starts" {
  in_harbor(() => {
    _ = dispatch(arrive(job("a")))
    wait(10m)
    begin_outage(each(page_outages))
    process = start_dispatching()
    wait(5m - 1s)
    expect process.stdout() == ""
    wait(30s)
    expect story_of(process.stdout()) == "confirmation_failed a ann"
  })
}

test "a confirmation that's still failing is retried until the new end, and is reported just once" {
  in_harbor(() => {
    add_booking("ann", under_way)
    begin_outage(each(:pages_fail, :pages_stall))
    process = start_settled()
    wait(10s)
    expect send(process, extend("a", 15h)) == "extended a ann"
    set_clock(14h)
    expect end_input(process) is none

    end_outage()
    expect process.wait_for_exit(1m) == 1
    expect story_of(process.stdout())
      == "confirmation_failed a ann, extended a ann, confirmed a ann"
    expect job_in(process, "confirmed", "job") == overrunning
  })
}

// ## Withdrawals and releases

test "a withdrawal that keeps failing isn't reported before its job should start" {
  in_harbor(() => {
    Peers.habits["bob"] = :declines(2s)
    set_roster(["bob"])
    process = start_with_open_offer(Job { ..job("a"), start: Clock.now() + 10m })
    begin_outage(:pages_fail)
    wait(9m)
    declined = "offered a bob, declined a bob, unfilled a nobody_accepted"
    expect story_of(process.stdout()) == declined
    wait(2m)
    expect story_of(process.stdout()) == "{declined}, withdrawal_failed a bob"
  })
}

test "a release is reported as failed at once if its pilot can't be paged" {
  in_harbor(() => {
    _ = dispatch(arrive(job("a")))
    add_lines(flagged("released", bookings_text()))
    Peers.habits["ann"] = :has_no_pager
    run = dispatch()
    expect story_of(run.stdout) == "release_failed a ann" and run.exit_code == 1
  })
}

test "a release replaces a failing confirmation, and is reported as failed in its own right" {
  in_harbor(() => {
    process = start_with_open_offer(job("a"))
    begin_outage(:pages_fail)
    wait(6m)
    process.type_text(cancel("a"))
    wait(6m)
    end_outage()
    expect end_input(process) == 1 and pages() == "a ann released"
    expect story_of(process.stdout())
      == "offered a ann, booked a ann, confirmation_failed a ann, "
        + "released a ann, canceled a, release_failed a ann, release_sent a ann"
  })
}

test "a failing release holds up no search, is reported after 5 minutes, and is still retried" {
  in_harbor(() => {
    process = start_dispatching()
    book(process, job("a"), "ann")
    Peers.failures["released"] = FakeResponse { status: 503 }
    Peers.changing = [job("a")]
    moved = "released a ann, moved a, " + goes_to("a", "ann")
    expect send(process, move(job("a", 15h))) == moved
    process.close_input()
    expect process.wait_for_exit(20m) is none

    Peers.failures = Map()
    expect process.wait_for_exit(15s) == 1 and pages() == "a ann confirmed, a ann released"
    expect story_of(process.stdout()).ends_with("{moved}, release_failed a ann, release_sent a ann")
    expect 5m <= time_of(process, "release_failed") - time_of(process, "released") <= 6m
  })
}

test "after the input ends, a release is retried until the old job is over" {
  in_harbor(() => {
    began = Clock.now()
    process = start_dispatching(arrive(Job { ..job("a"), start: began + 1m, end: began + 3m }))
    wait(10s)
    Peers.failures["released"] = FakeResponse { status: 503 }
    process.type_text(cancel("a"))
    process.close_input()
    expect process.wait_for_exit(4m) == 1 and Clock.now() - began >= 3m
    expect story_of(process.stdout()).ends_with("canceled a, release_failed a ann")
    expect 1m <= time_of(process, "release_failed") - began <= 1m + 11s
  })
}

// ## By the job's start

test "once a job should have started, its pilots know where they stand or a person has been told" (
  visits: Visits,
  temper: Temper,
  outage_after: HalfSeconds,
  is_input_open: Bool,
) {
  set_time_limit(120s)
  in_harbor(() => {
    set_up_rivals(temper)
    jobs = jobs_for(visits).map(job => Job { ..job, start: Clock.now() + 1m })
    process = start_dispatching(arrivals(jobs), offer_time: short_offer_time)
    if not is_input_open { process.close_input() }
    wait(500ms * outage_after)
    begin_outage(each(page_outages))
    wait(90s)

    story = story_of(process.stdout())
    for job in jobs {
      expect pilots.any(pilot => confirmed_jobs(pilot).has(job))
        or story.contains("unfilled {job.id}")
        or story.contains("confirmation_failed {job.id}")
    }

    for _, offer in Peers.offers {
      expect offer.status != "open" or story.count("_failed {offer.job.id} {offer.pilot}") == 1
    }
  })
}

test "confirmations that haven't even been tried are reported once their jobs have started" {
  in_harbor(() => {
    set_roster(numbered_pilots(300))
    add_bookings(300, at => ("p{at}", job("v{at}", 11h + 20s, 12h)))
    begin_outage(:pages_stall)
    process = start_dispatching()
    wait(35s)
    expect count_of(process, "confirmation_failed") == 300

    wait(25s)
    end_outage()
    expect end_input(process) == 1
    expect count_of(process, "confirmation_failed") == 300 and count_of(process, "confirmed") == 300
  })
}

// What the pilot of `x` has to be told.
type Notice = confirmation | extended_confirmation | saved_release | release | withdrawal
type PageOutage = Outage where page_outages.has(it)
type Trouble = healthy | slow | outage(PageOutage)
type Crowd = Int where 0 <= it <= 60

// Starts the command, so that p0 has to be told about `x`.
fn start_with_notice(notice: Notice, x: Job) -> HostProcess {
  Peers.habits["p0"] = :ignores
  if notice is not :withdrawal { add_booking("p0", x) }
  if notice is :saved_release { add_lines(flagged("released", booking_line("p0", x))) }
  process = start_dispatching()
  if notice is :release { process.type_text(cancel("x")) }
  if notice is :withdrawal { process.type_text(arrive(x)) }
  process
}

// The service may have had a confirmation before this run, which can't know that.
fn is_told(process: HostProcess, status: Str) -> Bool {
  if status == "confirmed" { return story_of(process.stdout()).contains("confirmed x") }
  pages().contains("x p0 {status}")
}

test "by 15 s after a job's start, its pilot has been told or a person has, whatever is queued" (
  notice: Notice,
  trouble: Trouble,
  crowd: Crowd,
  lead: Seconds,
) {
  set_time_limit(120s)
  in_harbor(() => {
    set_roster(numbered_pilots(1 + crowd))
    add_bookings(crowd, at => ("p{1 + at}", job("v{at}", 10h, 12h)))
    if trouble is :slow { Peers.page_time = 9s }
    if trouble is :outage(outage) { begin_outage(outage) }
    process = start_with_notice(notice, job("x", 11h + 1s * lead, 12h))
    wait(1s * lead)
    for number in 1..=3 {
      wait(5s)
      if notice is :extended_confirmation { process.type_text(extend("x", 12h + 1m * number)) }
    }

    // A withdrawal is queued up to a second after the start.
    if notice is :withdrawal { wait(1s) }
    (status, failure) = match notice {
      :confirmation | :extended_confirmation => ("confirmed", "confirmation_failed x")
      :saved_release | :release => ("released", "release_failed x")
      :withdrawal => ("withdrawn", "withdrawal_failed x")
    }

    expect is_told(process, status) or story_of(process.stdout()).contains(failure)

    // It's reported once at most, and still gets through.
    Peers.page_time = 0s
    end_outage()
    exit_code = end_input(process)
    expect is_told(process, status) and story_of(process.stdout()).count(failure) <= 1
    if trouble is :healthy {
      expect not process.stdout().contains("_failed")
      expect exit_code == if notice is :withdrawal { 1 } else { 0 }
    }
  })
}

test "a warning isn't held up by a long run of slow saves" {
  in_harbor(() => {
    set_roster(numbered_pilots(41))
    add_booking("p40", job("x", 11h + 5s, 12h))
    are_cancels = each(true, false)
    if are_cancels { add_bookings(40, at => ("p{at}", job("v{at}"))) }
    Peers.habits["p40"] = :hangs
    process = start_dispatching()
    wait(1s)
    set_disk_fault(:slow(1s))
    lines =
      List.filled_by(40, at => if are_cancels { cancel("v{at}") } else { arrive(job("v{at}")) })
    process.type_text(lines.join(""))
    wait(1m)
    set_disk_fault(:ok)
    expect count_of(process, if are_cancels { "released" } else { "booked" }) == 40
    expect story_of(process.stdout()).count("confirmation_failed x") == 1
    expect time_of(process, "confirmation_failed") <= march(11h + 20s)
  })
}
