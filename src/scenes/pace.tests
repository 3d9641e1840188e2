// When the bucket lets jobs go, whatever the date says.
import server/scenarios { CommandResult, move_clock, run_command, start_command, wait }
import ../launch { Launcher }
import ../machine { Proc }
import ./bench {
  FakeLauncher, FakeProc, at_bench, idle_with, leave_file_from_earlier_boot, ms_let_go, queue,
  seconds_let_go, status, uptime_ms, with_printer,
}

with Proc = FakeProc {}, Launcher = FakeLauncher {}

type FewLabels = Int where 1 <= it <= 5

type Seconds = Int where 0 <= it <= 7

test "the bucket fills with time, and not with the date" with scenarios {
  with_printer(() => {
    expect status() == idle_with(0)
    wait(2s)
    move_clock(each(24h, -24h))
    expect status() == idle_with(2)
    wait(1h)
    expect status() == idle_with(5)
  })
}

test "a burst goes at once, and the rest at the printer's pace" with scenarios {
  with_printer(() => {
    wait(1m)
    start = uptime_ms()
    jobs = [queue("3 lp"), queue("2 lp"), queue("1 lp"), queue("4 -- lp")]
    expect seconds_let_go(jobs, start) == [0, 0, 1, 5]
  })
}

test "a job waits for the labels that a slow one may have sent as it ended" with scenarios {
  (slow_labels, next_labels, wait_ms) = each((10, 10, 1000), (10, 4, 400), (1, 9, 0), (1, 10, 100))
  at_bench(() => {
    expect run_command("setup --interval 100ms --burst 10") == CommandResult {}
    wait(1m)
    (slow, next) = (queue("{slow_labels} lp 2"), queue("{next_labels} lp"))
    ended = ms_let_go(slow) + 2000
    expect wait_ms <= ms_let_go(next) - ended < wait_ms + 100
  })
}

// The model is a bucket that's filled a millisecond at a time. A label is 1,000 drops.
test "jobs that queue or come to an idle bench go when a plain bucket would let them" (
  plan: [(Seconds, FewLabels, Seconds); 5],
) with scenarios {
  var clock = uptime_ms(), drops = 0
  with_printer(() => {
    jobs = plan[..].map(((pause, labels, seconds)) => {
      wait(pause * 1s + 100ms)
      (uptime_ms(), start_command("run {labels} lp {seconds}"))
    })

    for index, (_, labels, seconds) in plan {
      (arrived, job) = jobs[index]
      started = ms_let_go(job)
      var could_go_for = 0
      for now in clock..started {
        if now >= arrived and drops >= labels * 1000 { could_go_for += 1 }
        drops = min(drops + 1, 5000)
      }

      expect drops >= labels * 1000 and could_go_for <= 100
      drops -= labels * 1000
      for _ in 0..seconds * 1000 { drops = min(drops + 1, (5 - labels) * 1000) }
      clock = started + seconds * 1000
    }
  })
}

test "setting the date doesn't hurry or hold up a waiter" with scenarios {
  start = uptime_ms()
  with_printer(() => {
    jobs = [queue("5 lp"), queue("5 lp")]
    wait(2s)
    move_clock(each(24h, -24h))
    expect seconds_let_go(jobs, start) == [5, 10]
  })
}

test "a file from an earlier boot neither blocks the line nor gives labels" with scenarios {
  at_bench(() => {
    leave_file_from_earlier_boot()
    expect status() == idle_with(0)
    expect seconds_let_go([queue("3 lp"), queue("5 lp")], 0) == [3, 8]
  })
}

test "a killed command frees the printer, but its labels stay spent" with scenarios {
  with_printer(() => {
    wait(1m)
    start = uptime_ms()
    (victim, survivor) = (queue("5 lp 999"), queue("2 lp"))
    victim.signal(:kill)
    expect seconds_let_go([survivor], start) == [2]
  })
}
