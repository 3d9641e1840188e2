// A wrapper that's suspended while it holds the lock would hold everybody else up. So Ctrl-Z is
// caught, and only takes effect when the wrapper sleeps, or has finished with the line.
import sockets { SignalQueue }
import unix { Process, ProcessControl }
import ./timing

data Pressed {}

fn suspend() {
  claim before ProcessControl.signal(target, kind) {
    kind is :tstp and last Process.pid() returned target
  }

  // Ctrl-Z has no effect on a container's first process.
  pid = Process.pid()
  if pid > 1 { _ = ProcessControl.signal(pid, :tstp) }
}

// Waits for a signal, and returns true if a Ctrl-Z has come, and no `fg` or `bg` after it.
fn is_pressed(signals: SignalQueue, wait: Duration) -> Bool {
  var latest = signals.next(wait) else return false
  while signals.next(0s) is some(signal) { latest = signal }
  latest is :tstp
}

// Sleeps for this long at most. At Ctrl-Z it fails, for `put_off` to handle.
pub fn sleep(signals: SignalQueue, length: Duration) {
  if is_pressed(signals, length) { fail Pressed {} }
  timing.fail_if_interrupted()
}

// Runs `work`, which has to do all its waiting in `sleep`. If it's suspended there, it starts again
// once it's resumed. A signal that comes just as the queue closes is lost, so the queue stays open
// for as long as it can.
pub fn put_off<E>(work: fn(SignalQueue) fails Pressed | E) {
  claim before sockets.receive_signals(caught, _) { caught.has(:tstp) }

  loop {
    (is_done, is_due) = sockets.receive_signals([:tstp, :cont], signals => {
      work(signals) catch Pressed(_) { return (false, true) }
      (true, is_pressed(signals, 0s))
    })

    if is_due { suspend() }
    if is_done { return }
  }
}
