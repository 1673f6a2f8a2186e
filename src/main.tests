// The set-up of every scene, which runs the real main against a fake paging service, on a simulated
// network and clock. The scenes are in scenes/, by topic, and their helpers are in harbor/.
import server/scenarios { Peers, peer_address, run_command, write_file }
import ./harbor/command { dispatch, pilots, set_clock, set_roster }
import ./harbor/input { arrive, cancel, with_action }
import ./harbor/output { goes_to, story_of }
import ./harbor/paging_service { FakePager, pages }
import ./samples { job, march }

with scenarios
with Peers = FakePager {}

// It's 11:00 on 1 March 2099, and there's no bookings file yet. The roster is ann, bob and cy, of
// whom only ann takes tankers, and they all accept at once.
pub fn in_harbor(story: fn()) {
  variables: [Str] = ["PAGER_URL={peer_address("pager")}", "PAGER_TOKEN=placeholder-token"]
  scenarios.run(main, autostart: false, settings: variables, () => {
    set_clock(11h)
    set_roster(pilots)
    story()
  })
}

// ## Options and input

test "it doesn't start without a sound rest period and roster" {
  in_harbor(() => {
    for options in ["", " --rest=-1h", " --rest 8", " --rest 8h --offer-time 0s"] {
      expect run_command("roster.json bookings.jsonl" + options).exit_code == 2
    }

    ann = `{"name": "ann", "classes": ["cargo"]}`
    for bad_roster in ["[]", "ann", "[{ann}, {ann.replace("cargo", "tanker")}]"] {
      write_file("roster.json", bad_roster)
      run = dispatch(arrive(job("a")))
      expect run.exit_code == 2 and run.stderr.contains("roster") and pages() == ""
    }
  })
}

test "a bad line is reported, and the rest are still dispatched" {
  in_harbor(() => {
    run = dispatch("\n\{\"id\":\"x\"}\n" + arrive(job("a")))
    expect story_of(run.stdout) == "invalid, offered a ann, booked a ann, confirmed a ann"
    expect run.stdout.contains(`"line":2,"problem":"\"ship\": is needed"`) and run.exit_code == 1
  })
}

test "the input may have a byte order mark and CR LF, and an empty line has a number too" {
  in_harbor(() => {
    lines = "\u{feff}{arrive(job("a"))}\nnope\n".replace("\n", "\r\n")
    run = dispatch(lines)
    expect story_of(run.stdout) == "invalid, " + goes_to("a", "ann")
    expect run.stdout.contains(`"line":3,`) and run.exit_code == 1
  })
}

test "a line's action has to be one that's known and whole, or absent" {
  a = job("a")
  expect parse_line(with_action("null", a)) is :arrival(read) and read == a
  expect parse_line(with_action(`"cancel"`, a)) is :change(:cancel("a"))
  expect parse_line(
    with_action(each(`"Move"`, `""`, "1", "false", `{"move":null}`, `["move"]`), a)
  ) fails _
  expect parse_line(each(`{"action":"move","id":"a"}`, `{"action":"cancel"}`)) fails _
  expect parse_line(cancel(each("", "a "))) fails _
}

test "an extension's fields besides its id and end are ignored" {
  line = `{"action":"extend","id":"a","ship":7,"start":"soon","end":"2099-03-01T15:00:00Z"}`
  expect parse_line(line) is :extension("a", end) and end == march(15h)
}
