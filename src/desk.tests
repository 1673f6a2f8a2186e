import clock { FakeClock }
import io
import json
import queue
import system { FakeDisk }
import ./courier { Calls }
import ./inbox { Inbox }
import ./ledger { History }
import ./printer { Lines, LogLines }
import ./rota { Pilot, Rota }
import ./samples { job, march }
import ./schedule { Rest }
import ./startup

with Clock = FakeClock { ms: march(0h).ms() }
with Fs, Disk, FileInfo, FileControl = FakeDisk.new()
with Lines = printer.new(), LogLines = printer.new(), Inbox = inbox.new(), Calls = courier.new()

// Only ann takes tankers, and she has the `booked` jobs. Offers are numbered from "run-1".
fn open_desk(pilots: [Text], rest: Rest, booked: [Job] = [], file: Path = "bookings") -> Desk {
  rota = Rota(pilots.map(name => {
    Pilot { name, classes: if name == "ann" { ["cargo", "tanker"] } else { ["cargo"] } }
  }))

  var dispatcher = Dispatcher(dispatch.Rules { rest, offer_time: 5m }, rota, "run")
  var outbox = Outbox()
  bookings = booked.map(job => Booking { offer: job.id, pilot: "ann", job, rest })
  startup.restore_all(edit dispatcher, edit outbox, History { bookings_and_extensions: bookings })
  Desk(dispatcher, Ledger.open(file).0, outbox)
}

fn lines(take request: queue.Request<Text>) -> queue.Response<Text> { Lines.handle(request) }

fn reported() -> Text {
  queue.drain(lines).map(line => copy json.parse(line).at("event").text()).join(", ")
}

test "a cancel keeps its place among news that comes at once" {
  var desk = open_desk(["ann"], 8h)
  offer = Offer { offer: "run-1", pilot: "ann", job: job("a", 1h, 3h) }
  desk.handle([:arrival(offer.job)])

  accepted: News =
    :polled([dispatch.Reply { offer: "run-1", answer: :accepted }], Clock.monotonic())
  cancel: News = :change(:cancel("a"))
  if each(true, false) {
    confirmed: News = :attempted(Page { status: :confirmed, offer }, each(:taken, :overruled))
    desk.handle([accepted, cancel, confirmed])
    expect reported() == "offered, booked, released, canceled"
    expect desk.outbox.pages() == [Page { status: :released, offer }]
  } else {
    desk.handle([cancel, accepted])
    expect reported() == "offered, withdrawn, canceled" and io.read("bookings").is_empty()
  }
}

test "of an extension and an acceptance that come at once and conflict, the first stands" {
  var desk = open_desk(["ann"], 8h, [job("a", 0h, 3h)])
  desk.handle([:arrival(job("b", 11h, 12h))])

  accepted: News =
    :polled([dispatch.Reply { offer: "run-1", answer: :accepted }], Clock.monotonic())
  extension: News = :extension("a", march(4h))
  if each(true, false) {
    desk.handle([accepted, extension])
    expect reported() == "offered, booked, change_refused"
  } else {
    desk.handle([extension, accepted])
    expect reported() == "offered, extended, withdrawn, unfilled"
  }
}

// ## Lines that are read together

type Few = Int where 0 <= it <= 2
type Hour = Int where -1 <= it <= 5
data Visit { id: Few, ship: Few, class: Few, from: Hour }

// The ids 0 and 1 begin as ann's bookings, and the first of those is under way.
type Line = arrive(Visit) | move(Visit) | cancel(id: Few) | extend(until: Hour)

fn Visit.job(self, first_id: Int) -> Job {
  class = ["tanker", "cargo", "liner"][@class]
  job("{first_id + @id}", 1h * @from, class: class, ship: "{@ship}")
}

fn Line.news(self) -> News {
  match self {
    :arrive(visit) => :arrival(visit.job(first_id: 2))
    :move(visit) => :change(:move(visit.job(first_id: 1)))
    :cancel(id) => :change(:cancel("{1 + id}"))
    :extend(until) => :extension("0", march(1h * until))
  }
}

// Returns the id of each line that's rejected or ignored.
fn rejections(file: Path, is_closing: Bool, batches: [List<News>]) -> List<Text> {
  booked = [job("0", -2h, -1h, "tanker"), job("1", 3h, 5h, "tanker")]
  var desk = open_desk(["ann", "bob"], 0s, booked, file)
  if is_closing { desk.handle([:stop_requested]) }
  for batch in batches { desk.handle(batch) }
  queue.drain(lines).filter_map(line => {
    event = json.parse(line)
    match event.at("event").text() {
      "clashed" | "repeated" => event.at("job").at("id").text()
      "change_refused" => event.at("id").text()
      else => none
    }
  })
}

// Sent apart, a line that nobody can be asked about is over before the next one comes.
test "reading lines together rejects none that would be taken if they came apart" (
  sent: List<Line>,
  is_closing: Bool,
) {
  together = rejections("together", is_closing, [sent.map(line => line.news())])
  apart = rejections("apart", is_closing, sent.map(line => [line.news()]))
  for id in together {
    expect together.count(other => other == id) <= apart.count(other => other == id)
  }
}
