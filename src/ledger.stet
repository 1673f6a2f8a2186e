// The file of bookings, which has a line of JSON for each. It lets the rules hold across restarts.
import io
import json { Json }
import time
import ./events { Offer }
import ./jobs { Job, Name }
import ./printer
import ./schedule { Booking, Rest }

// It holds the file's lock, so two dispatchers can't book the same pilots.
pub type Ledger { log: io.Appender, failure: io.Error? = none }

data Record { offer: Text, pilot: Name, job: Job, rest_seconds: time.Seconds }
  where rest_seconds >= 0s, "the rest can't be negative"

Record is Json { is_saved = true }

pub type LedgerError = in_use | damaged(line: Int, json.Error)

pub LedgerError is Shown {
  fn text(self) -> LogLine {
    match self {
      :in_use => "another dispatcher is using the bookings file"
      :damaged(line, problem) => "line {line} of the bookings file is damaged: {problem}"
    }
  }
}

// Creates the file if it's missing, and returns the bookings that it has.
pub fn Ledger.open(path: Path) -> (Ledger, List<Booking>) {
  // What it returns is on the disk.
  claim if succeeds {
    io.Appender.sync returned _ and result.0.log.synced_size == result.0.log.size
  }

  var log = io.open_appender(path, wait: 0s) catch io.Error { reason: :busy, .. } {
    fail LedgerError.in_use
  }

  contents = log.file.read_all()
  whole = without_torn_end(contents)
  bookings = parse(whole)
  if whole.size < contents.size {
    Log.line("callout: dropping a half-written booking, which was never confirmed")
    log.cut_to(whole.size)
  }

  if not whole.is_empty() and not whole.ends_with("\n") { log.add("\n") }

  // The last run may have been killed before it synced, and this run will confirm what it wrote.
  log.sync()
  (Ledger { log }, bookings)
}

// The booking is on the disk if this succeeds.
pub fn Ledger.save(edit self, offer: Offer, rest: Rest) {
  claim if succeeds { @log.synced_size == @log.size and @log.size > old @log.size }

  // All that it adds is a line that reads back as this booking.
  claim if succeeds {
    spec line = @log.added[old @log.added.size..@log.added.size - 1]
    @log.added == old @log.added + line + ['\n'] and json.spells(line, Record {
      offer: offer.offer,
      pilot: offer.pilot,
      job: offer.job,
      rest_seconds: rest,
    })
  }

  claim if succeeds { io.Appender.sync returned _ }

  // Nothing is added after a save has failed.
  claim if fails { @failure is not none }
  claim if old @failure is not none { fails and io.Appender.add never called }

  // A failed save may have left part of a line, which would spoil the next one.
  if @failure is some(earlier) { fail earlier }

  record = Record { offer: offer.offer, pilot: offer.pilot, job: offer.job, rest_seconds: rest }
  {
    @log.add(json.encode(record) + "\n")
    @log.sync()
  } catch e {
    @failure = e
    @take_back(offer)
    fail e
  }
}

// A failed save may have left its whole line, which the next run would take for a booking.
fn Ledger.take_back(edit self, unsaved: Offer) {
  // No booking that was saved is cut off.
  claim before io.Appender.cut_to(log, size) { size == log.synced_size }

  {
    @log.cut_to(@log.synced_size)
    @log.sync()
  } catch e {
    printer.log("callout: can't take a booking back: {e}")
    printer.log("callout: delete any line for offer {unsaved.offer} in the bookings file")
  }
}

// The size of a record with an offer's id and one-letter names. Most are some 50 bytes longer.
const min_record_bytes = 187

// Each line is synced before the next is written, so a crash can only tear the last. That leaves it
// unfinished, or with zeros in it. Any other damage is for a person to look at.
fn without_torn_end(contents: [u8]) -> [u8] {
  // What's dropped is too short to have been several bookings that lost their line breaks.
  claim contents.size - result.size < 2 * min_record_bytes

  start = contents.trim_end().find_last('\n').map(at => at + 1) else 0
  last_line = contents[start..]
  if last_line.size >= 2 * min_record_bytes { return contents }

  is_unfinished = last_line.starts_with(`{"`[..min(last_line.size, 2)])
    and not last_line.ends_with("\n")
    and not is_json(last_line)
  if is_unfinished or last_line.has(0) { contents[..start] } else { contents }
}

fn is_json(bytes: [u8]) -> Bool {
  bytes.utf8() is some(text) and json.try_decode<json.RawJson>(text) is not none
}

fn parse(contents: [u8]) -> List<Booking> {
  // Only a blank line is skipped, and none that `save` wrote is misread.
  claim if succeeds {
    every line in contents.parts('\n') { is_read_into(result, line) }
  }

  var bookings = List<Booking>(), line_number = 0
  spec lines = contents.parts('\n')
  for line in contents.split('\n') {
    invariant 0 <= line_number <= lines.size and _rest.remaining() == lines[line_number..]
    invariant every done in lines[..line_number] { is_read_into(bookings, done) }

    line_number += 1
    if line.trim().is_empty() { continue }
    record = json.decode<Record>(line) catch e { fail LedgerError.damaged(line_number, e) }
    bookings.push(Booking {
      offer: record.offer,
      pilot: record.pilot,
      job: record.job,
      rest: record.rest_seconds,
    })
  }

  bookings
}

spec fn is_read_into(bookings: [Booking], line: [u8]) -> Bool {
  line.trim().is_empty() or every record: Record {
    if json.spells(line, record) {
      bookings.has(Booking {
        offer: record.offer,
        pilot: record.pilot,
        job: record.job,
        rest: record.rest_seconds,
      })
    }
  }
}
