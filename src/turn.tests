import sockets { Signals }

with Signals = sockets.FakeSignals.new()

test "a long wait for the lock goes on, and is reported once" {
  start = Clock.monotonic()
  ctrl_z.put_off(signals => {
    waited = retry_while_busy(signals, () => {
      if Clock.monotonic() - start < 1m { fail store.Busy {} }
      Clock.monotonic() - start
    })

    expect 1m <= waited < 1m + 100ms
  })

  expect Log.line.calls.size == 1
}
