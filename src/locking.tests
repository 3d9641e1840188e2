import exec { Exec, FakeExec, FakeStreams }
import net { Net }
import sockets { Signals }

with Signals = sockets.FakeSignals.new(), Exec = FakeExec.new(), Net = FakeStreams.new()

test "a long wait for the lock goes on, and is reported once" {
  start = Clock.monotonic()
  ctrl_z.put_off(signals => {
    waited = retry_while_busy(signals, () => {
      if Clock.monotonic() - start < 1m { fail store.Busy {} }
      Clock.monotonic() - start
    })

    expect 1m <= waited < 1m + 100ms
  })

  // The fake has no stream for standard error, so the report is written the plain way.
  expect Stderr.write.calls.size == 1
}
