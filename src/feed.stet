// The `feed` command. It reads a batch, and sends its pieces one after another. Each gets a wrapper
// of its own, which is an ordinary job.
import exec { DetachedResult, Exec }
import io
import net { Net }
import sockets { SignalQueue, Signals }
import tasks
import unix { Process, SignalKind }
import ./batch { Batch, Piece }
import ./exit { pacer_failed }
import ./launch { Words }
import ./machine
import ./nesting
import ./options { Feed }
import ./say
import ./store
import ./zpl

// The command is to have all that it would under `run`, apart from its input.
const like_us = exec.Start {
  input: :pipe,
  output: :inherit,
  error: :inherit,
  group: :inherit,
  passes_inherited_fds: true,
}

// The words that start this program again. Stet doesn't let a child inherit an ignored SIGPIPE,
// which is systemd's default, so a shell puts that back.
fn this_program() -> Words {
  if not machine.ignores(:pipe) { return ["/proc/self/exe"] }
  ["/bin/sh", "-c", `trap '' PIPE; exec "$@"`, "label-pacer", "/proc/{Process.pid()}/exe"]
}

// The wrapper is detached, so that a command that's running carries on if we're killed.
fn start_wrapper(folder: Path, words: Words, piece: Piece) -> DetachedResult {
  arguments: List<Text> = [
    "--dir={exec.path_argument(folder)}",
    "piece",
    "--size={piece.bytes.size}",
    "{piece.copies}",
    "--",
  ]

  all = this_program() + arguments + words
  exec.start_detached(exec.any_program(all[0], all[1..]), like_us)
}

// Ctrl-C, a plain `kill` and a closed terminal.
const stop_signals: List<SignalKind> = [:int, :term, :hup]

// A signal to stop, which counts from when it's first noticed. The queue also says when a wrapper
// has ended.
type Stop { signals: read SignalQueue, received: SignalKind? = none }

// Waits this long at most for a signal, and returns one that has asked us to stop by now.
fn Stop.check(edit self, wait: Duration) -> SignalKind? {
  var next = @signals.next(wait)
  while next is some(signal) {
    if signal is not :chld { @received = signal }
    next = @signals.next(0s)
  }

  @received
}

// If we adopt orphans, as a container's first process does, each piece's lookout becomes our child.
// A long batch would run out of processes unless they were collected.
fn collect_orphans() {
  while Exec.reap() is :exited(_, _) | :killed(_, _) {}
}

// Reports a failure of our own, and returns the exit code that the piece counts as having.
fn report_failure(message: Str) -> u8 {
  claim result == pacer_failed

  say.while_feeding(message)
  pacer_failed
}

// Runs one piece to its end, and returns its exit status as a shell would.
fn send(folder: Path, words: Words, piece: Piece, edit stop: Stop) -> u8 {
  // The piece has one wrapper, which is written its bytes, and it only succeeds if that does.
  claim start_wrapper.calls.size <= 1 and Net.write.calls.size <= 1
  claim before start_wrapper(printer, command, sent) {
    printer == folder and command == words and sent == piece
  }

  claim before Net.write(_, bytes) { bytes == piece.bytes }
  claim if succeeds and result == 0 { last exec.wait_for_end(_) returned :exited(0) }

  :started(wrapper) = start_wrapper(folder, words, piece)
    else return report_failure("the next piece couldn't be started")
  pipe = Exec.stream(wrapper, :input) else panic("it was started with a pipe")

  // If the wrapper ends before it has read this, its status says why.
  _ = Net.write(pipe, piece.bytes)

  // A signal to stop may have missed the wrapper, so we call it off. A command that has started
  // decides for itself, and we wait to learn whether it sent the piece.
  while not Exec.has_ended(wrapper) {
    if stop.check(forever) is not none {
      Net.close(pipe)
      break
    }
  }

  match exec.wait_for_end(wrapper) {
    :exited(code) => u8(code)
    :killed(signal) => 128 + u8(signal)
    :gone | :timed_out => report_failure("the piece wasn't seen to end")
  }
}

// Reports a batch that has stopped before the label with this index.
fn stop_at(batch: Batch, index: Size, exit_code: u8) -> u8 {
  claim result == exit_code

  number = index + 1
  say.while_feeding(
    "stopped at label {number} of {batch.labels.size}, "
      + "so check the printer and go on with --from {number}"
  )

  exit_code
}

// Nothing has been sent and this is the chosen label, or it follows a latest piece that succeeded.
spec fn is_next(batch: Batch, index: Size) -> Bool {
  (send never called and index == batch.first)
    or (last send(_, _, piece, _) returned 0 and piece.after == index)
}

fn send_pieces(folder: Path, words: Words, batch: Batch, edit stop: Stop) -> u8 {
  // Each piece starts where the one before ended, and only once that has succeeded.
  claim before send(printer, command, piece, _) {
    printer == folder
      and command == words
      and last Batch.piece_at(from, _) returned cut
      and from == batch
      and cut == piece
      and is_next(batch, piece.first)
  }

  // The batch only succeeds if it has all been sent. Otherwise the first label that wasn't is
  // named.
  claim if result == 0 { is_next(batch, batch.labels.size) } else { stop_at called }
  claim before stop_at(_, index, _) {
    is_next(batch, index)
      or (last Batch.piece_at(_, index) returned _ and not last send(_, _, _, _) returned 0)
  }

  var next = batch.first
  while next < batch.labels.size {
    invariant batch.first <= next <= batch.labels.size and is_next(batch, next)

    if stop.check(0s) is some(signal) { return stop_at(batch, next, signal.exit_code()) }
    piece = batch.piece_at(next)
    status = send(folder, words, piece, edit stop) catch e { report_failure("{e}") }
    if status != 0 { return stop_at(batch, next, status) }
    next = piece.after
    collect_orphans()
  }

  0
}

// Ends the program, with the batch's exit code. If a signal stopped the batch, the program dies of
// that in place of exiting.
fn send_batch(folder: Path, words: Words, batch: Batch) -> never {
  claim never uses io.lock
  claim send_pieces.calls.size <= 1
  claim before tasks.Exit.quit(code) {
    last send_pieces(folder, words, batch, _) returned exit_code and exit_code == code
  }

  // Each signal that asks us to stop is caught, unless the caller ignores it. Ctrl-\ never is.
  claim before sockets.receive_signals(caught, _) {
    not caught.has(:quit) and every signal in [SignalKind.int, :term, :hup] {
      any machine.ignores(asked) returned is_ignored {
        asked == signal and caught.has(signal) != is_ignored
      }
    }
  }

  // A batch that was all sent ends with 0, whatever signal came.
  claim before Signals.exit_with_signal(signal) {
    last Stop.check(_, _) returned received
      and received == signal
      and last send_pieces(_, _, _, _) returned exit_code
      and exit_code != 0
  }

  // A shell has what it starts with `&` ignore Ctrl-C, which the queue would catch regardless.
  var caught: List<SignalKind> = [:chld]
  for signal in stop_signals {
    if not machine.ignores(signal) { caught.push(signal) }
  }

  sockets.receive_signals(caught, signals => {
    var stop = Stop { signals }
    exit_code = send_pieces(folder, words, batch, edit stop)

    // A shell only leaves its loop if we die of the signal. We look once more, since the piece may
    // have died of it before we noticed.
    if exit_code != 0 and stop.check(0s) is some(signal) { Signals.exit_with_signal(signal) }

    // If we returned, a signal could end us without a word once the queue had closed.
    tasks.quit(exit_code)
  })

  never  // It has quit.
}

// Refuses what it can before it reads its input, and checks the whole input before it sends any.
pub fn run(folder: Path, words: Words, how: Feed) -> never {
  // What's sent is the batch that was made of all the input, as the options say.
  claim before Batch.new(input, _, piece, from) {
    last io.read_stdin(_) returned bytes
      and bytes == input
      and piece == how.piece
      and from == how.from
  }

  claim before send_batch(printer, command, sent) {
    printer == folder
      and command == words
      and last Batch.new(_, _, _, _) returned made
      and made == sent
  }

  launch.check(words)
  nesting.refuse_if_inside_running_job(folder, machine.this_process().pid)

  input = io.read_stdin(zpl.max_input_bytes) catch io.Error { reason: :too_large, .. } {
    fail zpl.TooLarge {}
  }

  burst = store.load(folder).bucket.limit.burst
  send_batch(folder, words, Batch.new(input, burst, how.piece, how.from))
}
