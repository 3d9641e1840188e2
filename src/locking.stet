// Waiting for the lock on the printer's folder. A change in store.stet only tries for it once, and
// fails with `Busy`. Ctrl-Z can take effect between tries, but never while the lock is held.
import backoff
import sockets { SignalQueue }
import ./ctrl_z
import ./say
import ./store

// When a wait for the lock begins to back off, and when it's reported.
const short_wait = 1s
const long_wait = 10s

// A brief wait is short enough for a job to give up within a second.
const brief_tries = 3
const brief_pause = 50ms

// Tries a change to the line until nobody else holds the lock.
pub fn retry_while_busy<R, E>(signals: SignalQueue, change: fn() -> R fails store.Busy | E) -> R {
  var retries = backoff.Backoff.new(first_delay: 1ms, max_delay: 64ms)
  var waited = 0s
  loop {
    return change() catch store.Busy(_) {
      // Backing off at once would let later callers get the lock, and so join the line, first.
      delay = if waited < short_wait { 1ms } else { retries.next_delay() }
      ctrl_z.sleep(signals, delay)
      if waited < long_wait <= waited + delay {
        say.while_waiting("still waiting for the lock on the printer's folder")
      }

      waited += delay
      continue
    }
  }
}

// The same, for a process that takes no turn, and so isn't putting Ctrl-Z off already.
pub fn when_free<E>(change: fn() fails store.Busy | E) {
  ctrl_z.put_off(signals => retry_while_busy(signals, change))
}

// For a process that can exit in place of waiting. It tries the change after each pause, whatever
// that fails with, until it's no longer needed. Returns false if the lock was held too often.
pub fn retry_briefly<E>(
  signals: SignalQueue,
  is_needed: fn() -> Bool,
  change: fn() fails store.Busy | E,
) -> Bool {
  var tries_left = brief_tries
  while tries_left > 0 {
    ctrl_z.sleep(signals, brief_pause)
    if not is_needed() { return true }
    change() catch e {
      if e is store.Busy(_) { tries_left -= 1 }
    }
  }

  false
}
