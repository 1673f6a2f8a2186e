// Which pages go first, when there are more than can be sent at once.
import server/scenarios { FakeResponse, HostProcess, Peers, set_disk_fault, wait }
import /src/harbor/bookings_file { add_booking, add_bookings, add_lines, booking_line, flagged }
import /src/harbor/command {
  book, dispatch, end_input, numbered_pilots, pilots, set_roster, start_dispatching, start_settled,
}
import /src/harbor/generated { HalfSeconds, Percent }
import /src/harbor/input { arrivals, arrive, cancel }
import /src/harbor/output { count_of, goes_to, story_of, time_of }
import /src/harbor/paging_service { FakePager, confirmed_jobs, first_try, pages }
import /src/jobs { Job }
import /src/main { in_harbor }
import /src/samples { job }

with scenarios
with Peers = FakePager {}

fn add_anns_daily_jobs(count: Int) {
  add_bookings(count, at => ("ann", job("v{at}", day: 2 + at)))
}

type Backlog = Int where 0 <= it <= 120

// ## Behind hanging pages

// Starts a dispatcher in which the pages to ann, the only tanker pilot, hang. Bob is first in turn.
fn start_with_hanging_pages(ships: Int) -> HostProcess {
  Peers.habits["ann"] = :hangs
  set_roster(["bob", "ann"])
  process = start_dispatching(offer_time: 1h)

  // Each of these is offered to her just before it's too late, and leaves a withdrawal behind.
  for number in 0..ships {
    process.type_text(arrive(Job { ..job("v{number}", class: "tanker"), start: Clock.now() + 1s }))
    wait(2s)
  }

  process
}

test "pages that keep hanging for one pilot don't hold up another's withdrawal" {
  in_harbor(() => {
    Peers.habits["bob"] = :ignores
    process = start_with_hanging_pages(100)
    process.type_text(arrive(job("t")))
    wait(2m)
    process.signal(:term)
    expect process.wait_for_exit(1m) == 1 and pages() == "t bob withdrawn"
  })
}

test "however many pages are hanging, a new one waits no longer than a call takes to time out" (
  ships: Backlog,
  does_bob_accept: Bool,
) {
  set_time_limit(120s)
  in_harbor(() => {
    Peers.habits["bob"] = if does_bob_accept { :accepts(11s) } else { :declines(11s) }
    process = start_with_hanging_pages(ships)
    process.type_text(arrive(job("t")))
    wait(11s)
    expect pages() == "t bob open"

    // He replies after 11 s, and it takes up to 2 s to hear of it.
    wait(13s + 11s)
    expect pages() == if does_bob_accept { "t bob confirmed" } else { "t bob withdrawn" }
  })
}

test "however many releases hang, they hold up no search" {
  in_harbor(() => {
    process = start_dispatching()
    for day in 1..=40 {
      book(process, job("v{day}", day: day), pilots[(day - 1) % 3])
    }

    Peers.failures["released"] = FakeResponse { status: 504, delay_ms: 11_000 }
    for day in 1..=40 { process.type_text(cancel("v{day}")) }
    wait(1s)
    book(process, job("a", day: 50), "ann")
    Peers.failures = Map()
    expect end_input(process) == 0 and pages().count("released") == 40
  })
}

test "after a restart, one pilot's hanging confirmations don't leave a ship unfilled" {
  in_harbor(() => {
    add_anns_daily_jobs(100)
    Peers.habits["ann"] = :hangs
    process = start_dispatching(arrive(job("x", 11h + 45s, 12h)))
    wait(44s)
    expect story_of(process.stdout()) == goes_to("x", "bob")

    wait(46s)
    Peers.habits["ann"] = :accepts(0s)
    expect end_input(process) == 0
  })
}

test "one pilot's hanging releases don't hold up another's" {
  in_harbor(() => {
    add_anns_daily_jobs(100)
    add_booking("bob", job("x", 11h + 45s, 12h))
    process = start_settled()
    Peers.habits["ann"] = :hangs
    process.type_text(List.filled_by(100, at => cancel("v{at}")).join("") + cancel("x"))
    wait(90s)
    expect first_try("x", "released").at - time_of(process, "released") <= 15s

    Peers.habits["ann"] = :accepts(0s)
    expect end_input(process) == 0 and count_of(process, "release_sent") == 101
  })
}

type PageSeconds = Int where 0 <= it <= 9
type NewPage = offer | confirmation | withdrawal | release

test "neither a start's pages nor another pilot's hanging ones delay a first try by over 15 s" (
  others_jobs: Backlog,
  anns_jobs: Backlog,
  anns_cancels: Percent,
  page_seconds: PageSeconds,
  has_bob_failed: Bool,
  sent_after: HalfSeconds,
  page: NewPage,
) {
  set_time_limit(120s)
  in_harbor(() => {
    add_booking("bob", job("x", day: 200))
    add_bookings(others_jobs, at => ("cy", job("w{at}", day: 2 + at)))
    add_anns_daily_jobs(anns_jobs)
    set_roster(["bob"])
    Peers.habits["ann"] = :hangs
    Peers.page_time = 1s * page_seconds
    if page is :withdrawal { Peers.habits["bob"] = :declines(0s) }
    if has_bob_failed {
      add_lines(booking_line("bob", job("z")) + flagged("released", booking_line("bob", job("z"))))
      Peers.failing_ids = ["z"]
    }

    process = start_dispatching()
    for at in 0..anns_jobs * anns_cancels / 100 { process.type_text(cancel("v{at}")) }
    wait(500ms * sent_after)
    process.type_text(if page is :release { cancel("x") } else { arrive(job("y")) })
    wait(1m)

    (id, status, event) = match page {
      :offer => ("y", "open", "offered")
      :confirmation => ("y", "confirmed", "booked")
      :withdrawal => ("y", "withdrawn", "declined")
      :release => ("x", "released", "released")
    }

    expect first_try(id, status).at - time_of(process, event) <= 15s
  })
}

// ## Behind a start's pages

test "after a restart with 2,000 jobs, the soonest is confirmed and a new ship is booked at once" {
  set_time_limit(120s)
  in_harbor(() => {
    set_roster(numbered_pilots(300))
    add_bookings(2000, at => ("p{at % 300}", job("v{at}", day: 2 + at / 300)))
    add_booking("p0", job("x", each(11h + 1m, 10h), 12h))
    Peers.page_time = 1s
    process = start_dispatching(arrive(job("y", 11h + 2m, 12h)))
    wait(15s)
    expect story_of(process.stdout()).contains("confirmed x")
    wait(25s)
    expect story_of(process.stdout()).contains("confirmed y")

    process.close_input()
    expect process.wait_for_exit(2m) == 0 and count_of(process, "confirmed") == 2002
  })
}

type Days = List<u8> where it.size <= 40

test "a start's pages go soonest job first" (days: Days, released_from: Percent) {
  set_time_limit(120s)
  in_harbor(() => {
    set_roster(numbered_pilots(1 + days.size))
    add_bookings(days.size, at => ("p{at}", job("v{at}", day: 1 + Int(days[at]))))
    for at in days.size * released_from / 100..days.size {
      add_lines(flagged("released", booking_line("p{at}", job("v{at}", day: 1 + Int(days[at])))))
    }

    // These fill every call, so that the drawn ones have to wait.
    add_bookings(40, at => ("p{days.size}", job("w{at}", day: 40 - at)))
    Peers.page_time = 1s
    expect dispatch().exit_code == 0

    // Only a few releases are sent at once, so a confirmation may overtake one.
    for earlier in Peers.respond.calls {
      for later in Peers.respond.calls {
        (a, b) = (earlier.args.request, later.args.request)
        if a.at + 500ms < b.at
            and (a.text_at("status"), b.text_at("status")) != ("confirmed", "released") {
          expect a.text_at("job.start") <= b.text_at("job.start")
        }
      }
    }
  })
}

test "a page that fails once doesn't then wait for all of a start's pages" {
  in_harbor(() => {
    add_anns_daily_jobs(400)
    is_saved = each(true, false)
    if is_saved { add_booking("bob", job("x", 11h + 20s, 12h)) }
    Peers.page_time = 1s
    Peers.failing_ids = ["x"]
    process = start_dispatching()
    if not is_saved { process.type_text(arrive(job("x", 11h + 20s, 12h))) }
    wait(7s)
    Peers.failing_ids = []
    wait(12s)
    expect process.stderr().contains("can't page bob")
      and story_of(process.stdout()).contains("confirmed x")
  })
}

test "a start's pages aren't all held up by hanging ones, or by a flood of new ships" {
  in_harbor(() => {
    set_roster(numbered_pilots(300))
    do_others_hang = each(true, false)
    if do_others_hang {
      add_bookings(40, at => ("p{1 + at}", job("v{at}", 11h + 1m, 12h)))
      for at in 0..40 { Peers.habits["p{1 + at}"] = :hangs }
    }

    add_booking("p0", job("x", if do_others_hang { 11h + 2m } else { 10h }, 12h))
    Peers.page_time = 1s
    process = start_dispatching()
    if not do_others_hang {
      process.type_text(arrivals(List.filled_by(300, at => job("v{at}"))))
    }

    wait(45s)
    expect story_of(process.stdout()).contains("confirmed x")
      and not process.stdout().contains("_failed")
  })
}

test "a restart during a job needs nobody, even if the lines that come at once take long to save" {
  in_harbor(() => {
    add_anns_daily_jobs(40)
    add_booking("bob", job("x", 10h, 12h))
    set_disk_fault(:slow(1s))
    lines = List.filled_by(40, at => cancel("v{at}")).join("")
    process = start_dispatching(lines)

    // This comes while the desk is busy, and has to keep its place.
    wait(10s)
    Peers.changing = [job("v39", day: 41)]
    process.type_text(arrive(job("v39", day: 41)))
    expect end_input(process) == 0 and story_of(process.stdout()).contains("confirmed x")
    expect count_of(process, "release_sent") == 40
      and confirmed_jobs("ann") == [job("v39", day: 41)]
    set_disk_fault(:ok)
  })
}
