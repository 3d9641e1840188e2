with Signals = sockets.FakeSignals.new()

fn slow_attempt(answer: Int?) -> Int? {
  _ = tasks.sleep(3s)
  answer
}

test "Ctrl-Z takes effect once the attempt has ended, whether or not it got the lock" {
  Process.pid.answer_next(77)
  ProcessControl.signal.answer_next(:done)
  Signals.after(1s, :tstp)
  first: Int? = each(none, 5)
  var suspensions: List<Int> = []
  answer = until_answered(() => {
    outcome = slow_attempt(if suspensions.is_empty() { first } else { 5 })
    suspensions.push(ProcessControl.signal.calls.size)
    outcome
  })

  expect answer == 5
  expect suspensions == if first is none { [0, 1] } else { [0] }
  expect ProcessControl.signal.calls.size == 1
}

test "a Ctrl-Z that has already been undone doesn't take effect" {
  Signals.after(1s, :tstp)
  Signals.after(2s, :cont)
  expect until_answered(() => slow_attempt(5)) == 5
  expect ProcessControl.signal never called
}

test "a long wait for the lock goes on, and is reported once" {
  start = Clock.monotonic()
  expect until_answered(() => if Clock.monotonic() - start < 1m { none } else { 5 }) == 5
  expect Clock.monotonic() - start < 1m + 100ms
  expect Log.line.calls.size == 1
}
