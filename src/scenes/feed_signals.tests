// What signals do to a batch.
import unix { SignalKind }
import server/scenarios { wait }
import ../launch { Launcher }
import ../machine { Proc }
import ./bench {
  FakeLauncher, FakeProc, batch_of, idle_with, pieces_sent, queue, seconds_let_go, start_feed,
  status, stopped_at, uptime_ms, with_printer,
}

with Proc = FakeProc {}, Launcher = FakeLauncher {}

const stop_signals: List<SignalKind> = [:int, :term, :hup]

type StopSignal = SignalKind where it is :int | :term | :hup

type Pause = Duration where 0s <= it <= 1500ms

// Sends each signal after its pause. `feed` dies of one of them, and going on from the label that
// it names sends just the rest.
fn expect_batch_can_go_on(command: Str, signals: [(Pause, StopSignal)]) {
  with_printer(() => {
    wait(1m)
    job = start_feed("--piece 1 {command}", batch_of(7))
    for (pause, signal) in signals {
      wait(pause)
      job.signal(signal)
    }

    exit_code = job.wait_for_exit(1s)
    expect signals.any(((_, signal)) => exit_code == 128 + signal.number)
    next = pieces_sent(job).size + 1
    expect job.stderr() == stopped_at(next, 7)

    rest = start_feed("--from {next} lp", batch_of(7))
    expect rest.wait_for_exit(1m) == 0
    expect (pieces_sent(job) + pieces_sent(rest)).map(piece => piece.0).join("") == batch_of(7)
  })
}

// A simulated kill doesn't wake the pipe's reader, so here it's the last look that stops the piece.
// test/feed_signals.py checks that it leaves the line at once, without paying.
test "no piece starts once feed has been killed" with scenarios {
  with_printer(() => {
    job = start_feed("lp", batch_of(5))
    wait(3s)
    job.signal(each(:kill, :quit))
    wait(1m)
    expect pieces_sent(job) == [(batch_of(2), 2)]
  })
}

test "a running piece keeps the printer though feed has been killed" with scenarios {
  with_printer(() => {
    job = start_feed("lp 30", batch_of(5))
    wait(3s)
    job.signal(each(:kill, :quit))
    expect seconds_let_go([queue("1 lp")], 0) == [32]
    wait(1m)
    expect pieces_sent(job) == [(batch_of(2), 2)]
  })
}

test "a stop signal calls off a waiting piece, which costs nothing" with scenarios {
  signal = each(stop_signals)
  with_printer(() => {
    job = start_feed("lp", batch_of(5))
    wait(3s)
    job.signal(signal)
    expect job.wait_for_exit(100ms) == 128 + signal.number and job.stderr() == stopped_at(3, 5)
    expect status() == idle_with(1)
    wait(1m)
    expect pieces_sent(job) == [(batch_of(2), 2)]
  })
}

test "after a stop signal, a running piece that succeeds counts as sent" with scenarios {
  signal = each(stop_signals)
  (count, exit_code, message) = each((5, 128 + signal.number, stopped_at(3, 5)), (2, 0, ""))
  with_printer(() => {
    job = start_feed("lp 30", batch_of(count))
    for _ in 0..each(1, 2) {
      wait(3s)
      job.signal(signal)
    }

    expect job.wait_for_exit(1m) == exit_code and job.stderr() == message
    expect uptime_ms() / 1000 == 32 and pieces_sent(job) == [(batch_of(2), 2)]
  })
}

test "whenever Ctrl-C comes, going on from the label that's named sends the rest" with scenarios {
  expect_batch_can_go_on("lp", [(each(0..60) * 3ms, :int)])
}

test "whichever signals stop a batch, and whenever, it says where to go on" (
  signals: [(Pause, StopSignal); 3],
  is_slow: Bool,
) with scenarios {
  expect_batch_can_go_on(if is_slow { "lp 1" } else { "lp" }, signals)
}
