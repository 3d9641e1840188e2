// A wrapper that's suspended while it holds the lock would hold everybody else up. So each attempt
// at the lock is made with Ctrl-Z put off, and a wrapper is only suspended between attempts.
import backoff
import error
import sockets
import tasks
import unix { Process, ProcessControl }

const short_wait = 1s
const long_wait = 10s

fn suspend() {
  claim before ProcessControl.signal(target, kind) {
    kind is :tstp and last Process.pid() returned target
  }

  // Ctrl-Z has no effect on a container's first process.
  pid = Process.pid()
  if pid > 1 { _ = ProcessControl.signal(pid, :tstp) }
}

// Returns true if a Ctrl-Z has come, and no `fg` or `bg` after it.
fn is_suspension_due(signals: sockets.SignalQueue) -> Bool {
  var is_due = false
  while signals.next(wait: 0s) is some(signal) { is_due = signal is :tstp }
  is_due
}

// Calls `attempt` until it gives an answer. It mustn't wait for anything that others hold.
pub fn until_answered<R: Owned, E>(attempt: fn() -> R? fails E) -> R {
  var retries = backoff.Backoff.new(first_delay: 1ms, max_delay: 64ms)
  var waited = 0s
  loop {
    (outcome, is_due) =
      sockets.receive_signals([:tstp, :cont], signals => (attempt(), is_suspension_due(signals)))
    if is_due { suspend() }
    if take outcome is some(answer) { return answer }

    // Backing off at once would let later callers get the lock, and so join the line, first.
    delay = if waited < short_wait { 1ms } else { retries.next_delay() }
    if tasks.sleep(delay) is not :woke { fail error.other("the wait was interrupted") }
    if waited < long_wait <= waited + delay {
      Log.line("label-pacer: still waiting for the lock on the printer's folder")
    }

    waited += delay
  }
}
