// Offering ships to pilots in turn, also while anything fails.
import server/scenarios { Peers, wait }
import /src/harbor/bookings_file { bookings_text, delete_lines_as_asked, saved_bookings }
import /src/harbor/command { dispatch, pilots, start_dispatching }
import /src/harbor/generated {
  Temper, Visits, dispatch_after_failures, jobs_for, set_up_rivals, short_offer_time,
}
import /src/harbor/input { arrivals, arrive }
import /src/harbor/output { story_of }
import /src/harbor/paging_service {
  FakePager, Habit, begin_outage, confirmed_jobs, confirmed_offers, pages,
}
import /src/jobs { Job }
import /src/main { in_harbor }
import /src/samples { job }

with scenarios
with Peers = FakePager {}

test "an offer that's declined or expires goes to the next pilot, even if it's accepted late" {
  in_harbor(() => {
    Peers.habits = Map.of_pairs([
      ("ann", Habit.declines(2s)),
      ("bob", Habit.accepts(25s)),
      ("cy", Habit.accepts(15s)),
    ])
    run = dispatch(arrive(job("a")), offer_time: 20s)
    expect story_of(run.stdout)
      == "offered a ann, declined a ann, offered a bob, expired a bob, "
        + "offered a cy, booked a cy, confirmed a cy"
    expect pages() == "a ann withdrawn, a bob withdrawn, a cy confirmed"
    expect Peers.offers.any((_, offer) => offer.pilot == "bob" and offer.answer == "accepted")
    expect run.exit_code == 0 and run.stderr == ""
  })
}

test "searches run at once, and compete for the pilots" {
  in_harbor(() => {
    Peers.usual_habit = :accepts(3s)
    began = Clock.now()
    run = dispatch(arrivals([
      job("a", 12h, 14h),
      job("b", 12h, 14h),
      job("c", 13h, 15h),
      job("d", 23h, 24h),
      job("e", 24h, 25h),
    ]))
    expect pages() == "a ann confirmed, b bob confirmed, c cy confirmed, e ann confirmed"
    expect story_of(run.stdout).contains("unfilled d nobody_free") and run.exit_code == 1
    expect Clock.now() - began < 12s
  })
}

test "a pilot who can't be paged is passed over" {
  in_harbor(() => {
    Peers.habits["ann"] = :has_no_pager
    expect story_of(dispatch(arrive(job("a"))).stdout)
      == "offered a ann, unreachable a ann, offered a bob, booked a bob, confirmed a bob"
  })
}

test "a ship is the same however its name is capitalized or spaced, and keeps each spelling" {
  in_harbor(() => {
    (a, c) = (job("a", 12h, 14h, ship: "Nordic Star"), job("c", 14h, 16h, ship: "NORDIC STAR"))
    process = start_dispatching(arrive(a))
    wait(10s)
    process.type_text(arrivals([
      job("b", 13h, 15h, ship: "NORDIC  STAR"),
      job("a", 12h, 14h, ship: "nordic star"),
      c,
    ]))
    process.close_input()
    expect process.wait_for_exit(10s) == 1
    expect story_of(process.stdout())
      == "offered a ann, booked a ann, confirmed a ann, clashed b, repeated a, "
        + "offered c bob, booked c bob, confirmed c bob"

    lines = process.stdout().lines()
    expect lines[3].contains(`"job":{"id":"b","ship":"NORDIC  STAR"`)
    expect lines[3].contains(`"known":{"id":"a","ship":"Nordic Star"`)
    expect lines[4].contains(`"ship":"nordic star"`)
    expect confirmed_jobs("bob") == [c] and saved_bookings().map(booking => booking.job) == [a, c]
  })
}

// ## Through any failure

// There are two tanker pilots, so only two of these can be filled.
fn rival_tankers() -> List<Job> {
  [job("a", 12h, 14h, "tanker"), job("b", 13h, 15h, "tanker"), job("c", 23h, 25h, "tanker")]
}

test "with a flaky service and replies at the deadline, each ship is filled or reported" (
  delay: u8,
) {
  set_time_limit(120s)
  in_harbor(() => {
    set_up_rivals()
    Peers.habits["bob"] = :accepts(18s + 20ms * Int(delay))
    begin_outage(:flaky)
    story = story_of(dispatch(arrivals(rival_tankers()), offer_time: short_offer_time).stdout)
    for id in ["a", "b", "c"] {
      expect story.count("confirmed {id}") + story.count("unfilled {id}") == 1
    }

    expect confirmed_offers().size == story.count("confirmed")
  })
}

test "whatever fails, nobody is double-booked, and no confirmed job is forgotten" {
  set_time_limit(120s)
  in_harbor(() => {
    set_up_rivals()
    delete_lines_as_asked(
      simulate(() => dispatch(arrivals(rival_tankers()), offer_time: short_offer_time)).stderr
    )

    // The ships come in another order this time, so a forgotten booking would go to another pilot.
    expect dispatch_after_failures(rival_tankers().reversed()).exit_code == 1
    saved = bookings_text()
    expect confirmed_offers().size == 2 and saved.lines().size == 2
    expect confirmed_offers().all(id => saved.contains(id))
  })
}

fn would_accept(pilot: Str, job: Job) -> Bool {
  Peers.habits.get(pilot) is none
    and Peers.is_qualified(pilot, job)
    and confirmed_jobs(pilot).all(other => Peers.leaves_rest(other, job))
}

// Sends the jobs while things fail, and then to a run in which nothing does. That run first gets a
// rival for each job, so a pilot whose booking was forgotten would be double-booked, which the fake
// paging service checks for.
fn dispatch_through_failures(jobs: [Job]) {
  first_run = simulate(() => dispatch(arrivals(jobs), offer_time: short_offer_time))
  delete_lines_as_asked(first_run.stderr)

  rivals = jobs.map(job => {
    Job { ..job, id: "{job.id}2", ship: "{job.ship}2", start: job.start - 30m }
  })

  sent = rivals + jobs
  story = story_of(dispatch_after_failures(sent).stdout).split_text(", ").list()

  // The file has just what the pilots were told, and all that either run announced.
  saved = saved_bookings()
  expect saved.map(booking => booking.offer).sorted() == confirmed_offers().sorted()
  for booking in saved { expect confirmed_jobs(booking.pilot).has(booking.job) }
  for line in story_of(first_run.stdout).split_text(", ").list() + story {
    if line.starts_with("booked") {
      expect saved.any(booking => line == "booked {booking.job.id} {booking.pilot}")
    }
  }

  // Each ship has a pilot, or else it's reported, and nobody could have taken it.
  for job in sent {
    has_pilot = saved.any(booking => booking.job == job)
    expect story.count(line => line.starts_with("unfilled {job.id} "))
      == if has_pilot { 0 } else { 1 }
    expect has_pilot or not pilots.any(pilot => would_accept(pilot, job))
  }
}

test "whatever fails, pilots who take several jobs keep their rest" {
  set_time_limit(120s)
  in_harbor(() => {
    set_up_rivals(:unwilling)

    // Each of these leaves exactly the rest period after the last, but for d, which leaves less.
    dispatch_through_failures([
      job("a", 12h, 14h, "tanker"),
      job("b", 24h, 25h, "tanker"),
      job("c", 35h, 37h, "tanker"),
      job("d", 46h, 47h, "tanker"),
      job("e", 12h, 14h),
      job("f", 24h, 25h),
    ])
    expect confirmed_jobs("ann").size >= 2 and confirmed_jobs("cy").size >= 2
  })
}

test "whatever fails, any ships are filled or reported, and no booking is forgotten" (
  visits: Visits,
  temper: Temper,
) {
  set_time_limit(120s)
  in_harbor(() => {
    set_up_rivals(temper)
    dispatch_through_failures(jobs_for(visits))
  })
}
