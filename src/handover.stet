// Each piece of a batch has a wrapper of its own, which gets it from `feed` through a pipe. That
// stays open for as long as `feed` wants the piece, so its end calls off one that hasn't started.
import file_changes
import io
import system { Stdin }
import tasks
import ./bucket { Labels }

// `feed` has been killed, or a signal has asked it to stop.
pub data CalledOff {}

// The burst has been lowered since the piece was cut.
pub data NoLongerFits { copies: Labels, burst: Labels }

// Reads a piece of this size from standard input, into a file that has no name. The command reads
// it from there, since in a pipe it would be cut short if `feed` were killed.
pub fn receive(folder: Path, size: Size) -> io.File {
  file = file_changes.create_unnamed(folder)
  var left: Int = size
  while left > 0 {
    :ok(chunk) = Stdin.read(left) else fail CalledOff {}
    file.add(chunk)
    left -= chunk.size
  }

  file
}

// Runs `wait`, and fails as soon as the piece is called off, or if it has been by the end.
pub fn while_wanted<E>(wait: fn() fails E) {
  tasks.cancel_when(
    () => wait() catch e {
      if tasks.is_canceled() { fail CalledOff {} } else { fail e }
    },
    () => { _ = Stdin.read(1) },
  )

  // The pipe may have closed in the same instant, or while we were suspended. This read is started
  // first, and canceled if it has to wait.
  (_, last_look) = tasks.race(() => {}, () => Stdin.read(1))
  if last_look is not :canceled { fail CalledOff {} }
}
