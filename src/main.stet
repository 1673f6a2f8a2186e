import cli
import client
import io
import json { Json }
import settings
import sockets
import tasks
import uuid
import ./courier { Calls }
import ./desk { Desk }
import ./dispatch { Dispatcher, Rules }
import ./events { InvalidLine, Offer }
import ./inbox { Inbox, News }
import ./jobs { Job, Name }
import ./ledger { Ledger }
import ./outbox { Outbox }
import ./pager { Pager }
import ./printer { Lines, LogLines }
import ./rota { Pilot, Rota }
import ./schedule { Rest }
import ./startup

// A pilot is never told that a job is theirs until the booking is on the disk: either this run
// saved it or its extension, or it was in the file at the start, with no release.
claim before Outbox.post(_, page) {
  if page.status is :confirmed {
    (any Ledger.save(_, kind, saved) returned _ {
      kind is not :release and saved.summary() == page.offer
    })
      or any Ledger.open(_) returned opened {
        opened.1.bookings_and_extensions.any(
          booking => Offer { offer: booking.offer, pilot: booking.pilot, job: booking.job }
              == page.offer
            and not opened.1.releases.has(booking)
        )
      }
  }
}

// Nor are they told that it's off until its release is on the disk.
claim before Outbox.post(_, page) {
  if page.status is :released {
    (any Ledger.save(_, kind, saved) returned _ {
      kind is :release and saved.summary() == page.offer
    })
      or any Ledger.open(_) returned opened {
        opened.1.releases.any(booking => booking.summary() == page.offer)
      }
  }
}

// A job stays booked until its release is saved.
claim before schedule.Schedule.release(_, released) {
  Ledger.save(kind: :release, booking: released) returned _
}

// A job isn't extended, or reported so, until its new end is saved.
claim before Dispatcher.extend(_, _, extended) {
  Ledger.save(kind: :extension, booking: extended) returned _
}

// Every page that's sent comes from the outbox.
claim before courier.request(call) {
  if call is :send(page) {
    any Outbox.start_attempts(_, _) returned pages { pages.has(page) }
  }
}

claim never uses Pager.send except [courier.run]

// Events are only taken to be carried out.
claim never uses Dispatcher.take_events except [Desk.carry_out_events]

// Only the ledger changes a file.
claim never uses files except [files.read, Ledger.open, Ledger.end_last_line, Ledger.append]
claim never uses Ledger.append except [Ledger.save]

// Only a file that has been accepted, and that ends with a whole line, is saved to.
claim before Ledger.append(_, _) { Ledger.end_last_line returned _ }

// Nothing is ever cut from the bookings file but the line of a save that has just failed.
claim never uses io.Appender.cut_to except [Ledger.take_back]

// Offers arriving ships to harbor pilots in turn. Arrivals come on standard input, and events go to
// standard output, both as lines of JSON. PAGER_URL and PAGER_TOKEN name the paging service.
data Options {
  roster: cli.File,            // a JSON list of the pilots, in turn order
  bookings: cli.File,          // where bookings are kept from one run to the next
  rest: Rest,                  // the rest that a pilot needs between jobs, such as 10h
  offer_time: OfferTime = 5m,  // how long a pilot has to reply
}

Options is cli.Cli { roster as "ROSTER", bookings as "BOOKINGS" }

type OfferTime = Duration where it > 0s, "has to be more than 0s"

fn set_up(options: Options) -> (Desk, Pager) {
  pager = Pager.from_env(options.offer_time)
  rota = Rota(settings.json_file<List<Pilot>>(options.roster.path()))
  rules = Rules { rest: options.rest, offer_time: options.offer_time }
  var (ledger, history) = Ledger.open(options.bookings.path())
  var dispatcher = Dispatcher(rules, rota, "{uuid.v4(Random.bytes(16))}"), outbox = Outbox()
  startup.restore_all(edit dispatcher, edit outbox, history)

  // This comes last, so that a file that's refused is left as it was.
  ledger.end_last_line()
  (Desk(dispatcher, ledger, outbox), pager)
}

type Action = move | cancel | extend
data Heading is Json { action: Action? }
data CancelLine is Json { id: Name }
data ExtendLine is Json { id: Name, end: Moment }

fn parse_line(line: [u8]) -> News {
  match json.decode<Heading>(line).action {
    none => :arrival(json.decode<Job>(line))
    some(:move) => :change(:move(json.decode<Job>(line)))
    some(:cancel) => :change(:cancel(json.decode<CancelLine>(line).id))
    some(:extend) => {
      extension = json.decode<ExtendLine>(line)
      :extension(extension.id, extension.end)
    }
  }
}

fn read_arrivals() {
  var line_number = 0
  io.each_stdin_line(line => {
    line_number += 1
    if line.trim().is_empty() { return }
    news = parse_line(line) catch e {
      return inbox.post(:invalid_line(InvalidLine { line: line_number, problem: "{e}" }))
    }

    inbox.post(news)
  }) catch e {
    if tasks.is_canceled() { return }
    printer.log("callout: can't read arrivals: {e}")
    return inbox.post(:input_failed)
  }

  inbox.post(:input_ended)
}

// A signal is news like any other, and cancels nothing. So the desk is never interrupted halfway
// through a step, and can still reach the paging service as it closes.
fn serve(edit desk: Desk, pager: Pager, signals: sockets.SignalQueue) {
  // These stop every task while nobody is reading them. The quiet HTTP client only logs a call that
  // it won't make at all.
  claim never uses Log except [Http]
  claim never uses Stderr
  claim never uses Console

  tasks.cancel_when(
    () => desk.run(),
    () => {
      _ = tasks.all(
        read_arrivals,
        () => courier.run(pager),
        () => {
          while signals.next() is not none { inbox.post(:stop_requested) }
        },
      )
    },
  )

  desk.finish()
  printer.close()
}

fn main() -> u8 {
  options = cli.read<Options>("callout") catch e { return cli.report(e) }
  var (desk, pager) = set_up(options) catch e { return io.report(2, "callout: {e}") }

  // The pool is quiet because the desk logs each failed call itself.
  with Inbox = inbox.new(),
      Calls = courier.new(),
      Lines = printer.new(),
      LogLines = printer.new(),
      Http = client.new_pool(quiet: true) {
    // Signals are caught until the last line is printed, so that a late one can't lose a report.
    (_, was_all_printed) = sockets.receive_signals([:int, :term, :hup], signals => {
      tasks.all(() => serve(edit desk, pager, signals), printer.run)
    })

    if desk.has_failed or not was_all_printed { 3 } else if desk.needs_attention { 1 } else { 0 }
  }
}
