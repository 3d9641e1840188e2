// Sends a batch's pieces one after another. Each gets a wrapper of its own, which is an ordinary
// job.
import exec { DetachedResult, Exec }
import net { Net }
import ./batch { Batch, Piece }
import ./exit { complain, pacer_failed }
import ./launch { Words }

// The command is to have all that it would under `run`, apart from its input.
const like_us = exec.Start {
  input: :pipe,
  output: :inherit,
  error: :inherit,
  group: :inherit,
  passes_inherited_fds: true,
}

// The wrapper is detached, so that a command that's running carries on if we're killed.
fn start_wrapper(folder: Path, words: Words, piece: Piece) -> DetachedResult {
  arguments: List<Text> = [
    "--dir={exec.path_argument(folder)}",
    "piece",
    "--size={piece.bytes.size}",
    "{piece.copies}",
    "--",
  ]

  exec.start_detached(exec.any_program("/proc/self/exe", arguments + words), like_us)
}

// Runs one piece to its end, and returns its exit status as a shell would.
fn send(folder: Path, words: Words, piece: Piece) -> u8 {
  :started(wrapper) = start_wrapper(folder, words, piece)
    else return complain(pacer_failed, "the next piece couldn't be started")
  pipe = Exec.stream(wrapper, :input) else panic("it was started with a pipe")

  // If the wrapper ends before it has read this, its status says why.
  _ = Net.write(pipe, piece.bytes)
  match exec.wait_for_end(wrapper) {
    :exited(code) => u8(code)
    :killed(signal) => u8(128 + signal)
    :gone | :timed_out => complain(pacer_failed, "the piece wasn't seen to end")
  }
}

// Reports a batch that has stopped before the label with this index.
fn stop_at(batch: Batch, index: Size, exit_code: u8) -> u8 {
  number = index + 1
  complain(
    exit_code,
    "stopped at label {number} of {batch.labels.size}, "
      + "so check the printer and go on with --from {number}",
  )
}

// Returns the exit code.
pub fn send_batch(folder: Path, words: Words, batch: Batch) -> u8 {
  var next = batch.first
  while next < batch.labels.size {
    piece = batch.piece_at(next)
    status = send(folder, words, piece)
    if status != 0 { return stop_at(batch, next, status) }
    next = piece.after
  }

  0
}
