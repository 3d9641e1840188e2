// All the wrapper's messages are written here. Standard error may be a pipe that nobody reads, or a
// paused terminal, and a process that blocks on it keeps whatever it holds. So the wrong function
// can stop the line. Choose by what the process is doing, and call none while it holds the lock.
//
//   outside_line   It has neither a place nor the printer, so it can wait for the reader.
//   while_waiting  It may have a place and is going to carry on, so the message is dropped.
//   while_leaving  It may have a place or the printer, and is about to exit. It gives those up.
//   while_feeding  It's `feed`, which has no place, and is catching the signals that stop it.
import exec { Exec }
import io
import net { Net }
import system
import tasks
import unix { Stderr }
import ./ctrl_z
import ./leaving

// How long a waiter's message may stay blocked.
const drop_after = 50ms

fn line_of(message: Str) -> LogLine { "label-pacer: {system.unquoted_line(message)}" }

// This only blocks its own task. Each call keeps a descriptor, since closing that would close
// standard error.
fn write_until_canceled(message: Str) {
  text = "{line_of(message)}\n"
  match Exec.standard_stream(:error) {
    :ok(stream) => _ = Net.write(stream, text)
    :failed(_) => _ = Stderr.write(text)  // The message may be about having no descriptor left.
  }
}

// Blocks the whole program until the message has been written.
pub fn outside_line(message: Str) { Log.line(line_of(message)) }

// Drops a message that's blocked, so that the waiter can go on to take its turn.
pub fn while_waiting(message: Str) {
  tasks.limit_waits(drop_after, () => write_until_canceled(message))
}

// Exiting would free a job's place or the printer, but its message comes first. So while that's
// blocked, the job leaves the line. One that can't get the lock drops the message, so that it can
// leave by exiting.
pub fn while_leaving(folder: Path, message: Str) {
  if not leaving.may_be_in_line(folder) { return outside_line(message) }

  tasks.cancel_when(
    () => ctrl_z.put_off(signals => leaving.stay_out_of_line(signals, folder)),
    () => write_until_canceled(message),
  ) catch _ {}  // It was canceled, since the message has been written.
}

// Blocks until the message has been written, even after a signal to stop. After one of those,
// `outside_line` would drop a message that stayed blocked for 5s.
pub fn while_feeding(message: Str) { io.print_error("{line_of(message)}") }
