// Writes the output from a task of its own, so that a reader who stalls can't stop offers from
// expiring or being withdrawn.
import io
import queue
import system
import ./inbox

pub shared port Lines = queue.Queue<Text> { handle }

fn lines(take request: queue.Request<Text>) -> queue.Response<Text> { Lines.handle(request) }

pub fn new() -> queue.Queue<Text> { queue.Queue<Text>.new(system.no_limit) }

pub fn print(take line: Text) {
  if not queue.try_put(lines, line) { panic("nothing is printed after `close`") }
}

pub fn close() { queue.close(lines) }

// Runs until `close`, and returns whether standard output took every line. If it fails, the desk is
// told to stop and the rest go to standard error, so that the unfilled ships are still reported.
pub fn run() -> Bool {
  var is_stdout_working = true
  while queue.pop(lines) is :ok(line) {
    if is_stdout_working {
      io.write_stdout("{line}\n") catch e {
        Log.line("callout: can't write the output: {e}")
        is_stdout_working = false
        inbox.post(:output_failed)
      }
    }

    if not is_stdout_working { io.print_error(line) }
  }

  is_stdout_working
}
