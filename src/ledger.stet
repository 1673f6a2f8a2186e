// The file of bookings, which has a line of JSON for each, and another for each release or
// extension. It lets the rules hold across restarts.
import crc
import file_details
import io
import json { Json }
import system { FileTime }
import time
import ./jobs { Job, Name }
import ./printer
import ./schedule { Booking, Rest }

// It holds the file's lock, so two dispatchers can't book the same pilots.
pub type Ledger {
  log: io.Appender,
  checksum: u64,         // of what the file should hold
  changed_at: FileTime,  // the file's last change, as of when this run opened or added to it
  lacks_line_break: Bool,
  failure: io.Error? = none,
}

// What a line of the file records.
pub table LineKind | noun: LogLine {
  booking          | "a booking"
  release          | "a release"
  extension        | "an extension"
}

// A release repeats its booking's line, with `"released": true`. An extension repeats it with the
// new end, and `"extended": true`.
data Record {
  offer: Text,
  pilot: Name,
  job: Job,
  rest_seconds: time.Seconds,
  released: Bool = false,
  extended: Bool = false,
}
  where rest_seconds >= 0s, "the rest can't be negative",
    not (released and extended), "a job that was extended can't be released"

Record is Json {
  is_saved = true
  omits_defaults = true
}

fn Record.new(kind: LineKind, booking: Booking) -> Record {
  Record {
    offer: booking.offer,
    pilot: booking.pilot,
    job: booking.job,
    rest_seconds: booking.rest,
    released: kind is :release,
    extended: kind is :extension,
  }
}

fn Record.kind(self) -> LineKind {
  if @released { :release } else if @extended { :extension } else { :booking }
}

fn Record.into_booking(take self) -> Booking {
  Booking { offer: @offer, pilot: @pilot, job: @job, rest: @rest_seconds, is_extended: @extended }
}

// Bookings and extensions are in the order that they were made, since each has to be judged by
// those that came before it. A booking that was then released is in both lists.
pub data History { bookings_and_extensions: List<Booking> = [], releases: List<Booking> = [] }

pub type LedgerError = in_use | damaged(line: Int, json.Error)

pub LedgerError is Shown {
  fn text(self) -> LogLine {
    match self {
      :in_use => "another dispatcher is using the bookings file"
      :damaged(line, problem) => {
        advice: LogLine = "check that booking with the pilots, and then mend or delete the line"
        "line {line} of the bookings file is damaged ({problem}), so {advice}"
      }
    }
  }
}

// Creates the file if it's missing, and returns what it has. It writes nothing, so a
// file that's then refused is left as it was.
pub fn Ledger.open(path: Path) -> (Ledger, History) {
  claim never uses files except [files.read, io.open_appender, io.Appender.sync]

  // No line is passed over, even a damaged last one: it returns a booking, an extension or a
  // release for each that isn't blank.
  claim if succeeds {
    any io.File.read_all(_, _) returned contents {
      result.1.bookings_and_extensions.size + result.1.releases.size
        == contents.parts('\n').count(line => not line.trim().is_empty())
    }
  }

  // What it returns is on the disk.
  claim if succeeds {
    io.Appender.sync returned _ and result.0.log.synced_size == result.0.log.size
  }

  var log = io.open_appender(path, wait: 0s) catch io.Error { reason: :busy, .. } {
    fail LedgerError.in_use
  }

  changed_at = last_change(log.file)
  contents = log.file.read_all()
  history = parse(contents)
  lacks_line_break = not contents.is_empty() and not contents.ends_with("\n")

  // The last run may have been killed before it synced, and this run will confirm what it wrote.
  log.sync()
  (Ledger { log, checksum: crc.crc64(0, contents), changed_at, lacks_line_break }, history)
}

// Unlike the time that a file was modified, this can't be put back.
fn last_change(file: io.File) -> FileTime { file_details.metadata_of(file).changed }

// Fails if the file has been edited, which the Appender alone would miss if the size was kept. The
// file is only read again if something else has touched it.
fn Ledger.add(edit self, bytes: [u8]) {
  if last_change(@log.file) != @changed_at and crc.crc64(0, @log.file.read_all()) != @checksum {
    fail @log.file.error(:changed)
  }

  @log.add(bytes)
  @checksum = crc.crc64(@checksum, bytes)
  @changed_at = last_change(@log.file)
}

// Call this before the first save, or that would share a line with the last booking.
pub fn Ledger.end_last_line(edit self) {
  claim never uses files except [files.read, io.Appender.add, io.Appender.sync]

  if not @lacks_line_break { return }
  @add("\n")
  @log.sync()
  @lacks_line_break = false
}

// The line is on the disk if this succeeds. For an extension, pass the booking with its new end.
pub fn Ledger.save(edit self, kind: LineKind, booking: Booking) {
  // So a booking that has been extended is never released.
  proved require booking.is_extended == (kind is :extension)
  claim if succeeds {
    any Ledger.append(_, record) returned _ {
      record.released == (kind is :release) and is_record_of(record, booking)
    }
  }

  claim Ledger.append.calls.size == 1

  @append(Record(kind, booking))
}

spec fn is_record_of(record: Record, booking: Booking) -> Bool {
  booking == Booking {
    offer: record.offer,
    pilot: record.pilot,
    job: record.job,
    rest: record.rest_seconds,
    is_extended: record.extended,
  }
}

fn Ledger.append(edit self, record: Record) {
  claim if succeeds { @log.synced_size == @log.size and @log.size > old @log.size }

  // All that it adds is a line that reads back as this record.
  claim if succeeds {
    spec line = @log.added[old @log.added.size..@log.added.size - 1]
    @log.added == old @log.added + line + ['\n'] and json.spells(line, record)
  }

  claim if succeeds { io.Appender.sync returned _ }

  // Nothing is added after a save has failed.
  claim if fails { @failure is not none }
  claim if old @failure is not none { fails and io.Appender.add never called }

  // A failed save may have left part of a line, which would spoil the next one.
  if @failure is some(earlier) { fail earlier }

  {
    @add(json.encode(record) + "\n")
    @log.sync()
  } catch e {
    @failure = e
    @take_back(record)
    fail e
  }
}

// A failed save may have left its whole line, which the next run would take as saved.
fn Ledger.take_back(edit self, unsaved: Record) {
  // No booking that was saved is cut off.
  claim before io.Appender.cut_to(log, size) { size == log.synced_size }

  {
    @log.cut_to(@log.synced_size)
    @log.sync()
  } catch e {
    (kind, offer) = (unsaved.kind(), unsaved.offer)
    line: LogLine = match kind {
      :booking => "line for offer {offer}"
      :release => "release of offer {offer}"
      :extension => "extension of offer {offer} to {unsaved.job.end}"
    }

    printer.log("callout: can't take {kind.noun} back: {e}")
    printer.log("callout: delete any {line} in the bookings file")
  }
}

// A last line that a crash tore is damaged like any other, since a confirmed booking that was later
// cut short looks just the same.
fn parse(contents: [u8]) -> History {
  // Only a blank line is skipped, and none that `save` wrote is misread.
  claim if succeeds {
    every line in contents.parts('\n') { is_read_into(result, line) }
  }

  claim if succeeds {
    result.bookings_and_extensions.size + result.releases.size
      == contents.parts('\n').count(line => not line.trim().is_empty())
  }

  var history = History {}, line_number = 0
  spec lines = contents.parts('\n')
  for line in contents.split('\n') {
    invariant 0 <= line_number <= lines.size and _rest.remaining() == lines[line_number..]
    invariant every done in lines[..line_number] { is_read_into(history, done) }
    invariant history.bookings_and_extensions.size + history.releases.size
      == lines[..line_number].count(done => not done.trim().is_empty())

    line_number += 1
    if line.trim().is_empty() { continue }
    record = json.decode<Record>(line) catch e { fail LedgerError.damaged(line_number, e) }
    edit list = if record.released { history.releases } else { history.bookings_and_extensions }
    list.push(record.into_booking())
  }

  history
}

spec fn is_read_into(history: History, line: [u8]) -> Bool {
  line.trim().is_empty() or every record: Record {
    if json.spells(line, record) {
      spec list = if record.released { history.releases } else { history.bookings_and_extensions }
      list.has(Booking {
        offer: record.offer,
        pilot: record.pilot,
        job: record.job,
        rest: record.rest_seconds,
        is_extended: record.extended,
      })
    }
  }
}
