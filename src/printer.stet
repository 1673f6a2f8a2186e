// Writes the output and the log, each from a task of its own, so that a reader who stalls can't
// stop offers from expiring or being withdrawn.
import exec
import io
import net
import queue
import system
import tasks
import ./inbox

pub shared port Lines = queue.Queue<Text> { handle }
pub shared port LogLines = queue.Queue<Text> { handle }

fn lines(take request: queue.Request<Text>) -> queue.Response<Text> { Lines.handle(request) }

fn log_lines(take request: queue.Request<Text>) -> queue.Response<Text> { LogLines.handle(request) }

pub fn new() -> queue.Queue<Text> { queue.Queue<Text>.new(system.no_limit) }

pub fn print(take line: Text) {
  if not queue.try_put(lines, line) { panic("nothing is printed after `close`") }
}

// Use this and not `Log.line`, which stops every task while standard error is full.
pub fn log(line: LogLine) { add_to_log(line) }

fn add_to_log(line: Str) {
  if not queue.try_put(log_lines, line) { panic("nothing is logged after the last line of output") }
}

pub fn close() { queue.close(lines) }

// Runs until `close`, and returns whether standard output took every line.
pub fn run() -> Bool { tasks.all(write_output, write_log).0 }

// If standard output fails, the desk is told to stop and the rest goes to the log, so that the
// unfilled ships are still reported.
fn write_output() -> Bool {
  var is_stdout_working = true
  while queue.pop(lines) is :ok(line) {
    if is_stdout_working {
      io.write_stdout("{line}\n") catch e {
        log("callout: can't write the output: {e}")
        is_stdout_working = false
        inbox.post(:output_failed)
      }
    }

    if not is_stdout_working { add_to_log(line) }
  }

  queue.close(log_lines)
  is_stdout_working
}

// A failed write is ignored, since there's nowhere left to report it.
fn write_log() {
  stderr = Exec.standard_stream(:error)
  while queue.pop(log_lines) is :ok(line) {
    match stderr {
      :ok(stream) => _ = Net.write(stream, "{line}\n")
      :failed(_) => io.print_error(line)
    }
  }
}
