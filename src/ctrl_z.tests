import sockets { Signals }
import tasks

with Signals = sockets.FakeSignals.new()

test "Ctrl-Z takes effect once the work has ended, or at its next sleep, and then it starts again" {
  Process.pid.answer_next(77)
  ProcessControl.signal.answer_next(:done)
  Signals.after(1s, :tstp)
  sleeps = each(false, true)
  var suspensions: List<Int> = []
  put_off(signals => {
    _ = tasks.sleep(3s)  // This stands for the time that it holds the lock.
    suspensions.push(ProcessControl.signal.calls.size)
    if sleeps { sleep(signals, 1m) }
  })

  expect suspensions == if sleeps { [0, 1] } else { [0] }
  expect ProcessControl.signal.calls.size == 1
}

test "a Ctrl-Z that has already been undone doesn't take effect" {
  Signals.after(1s, :tstp)
  Signals.after(2s, :cont)
  put_off(_ => { _ = tasks.sleep(3s) })
  expect ProcessControl.signal never called
}
