// Jobs take turns, and nobody waits for one that's dead, suspended or has left.
import server/scenarios { HostProcess, becomes_true, run_command, wait }
import ../launch { Launcher }
import ../line { Pid }
import ../machine { Proc }
import ./bench {
  FakeLauncher, FakeProc, at_bench, leave_line, ms_let_go, queue, saved_line, seconds_let_go,
  start_and_wait, status, uptime_ms, with_printer,
}

with Proc = FakeProc {}, Launcher = FakeLauncher {}

table Fate   | arguments: Str   | exit_code: Int {
  prints     | "1 lp"           | 0
  is_refused | "5 lp"           | 125
  gives_up   | "--wait 2s 1 lp" | 124
}

fn leave_waiters(count: Int) {
  leave_line("boot-1", 1ms, empty_at: 0, running: none, waiting: List.filled_by(count, n => 7 + n))
}

// Waits until this many jobs are waiting, and returns the number of the last one's process.
fn wait_for_line_of(count: Int) -> Pid {
  while saved_line().waiting.size < count { wait(5ms) }
  saved_line().waiting[count - 1].process.pid
}

// Queues these behind a command, and lowers the burst. Returns how long the job after them waits.
fn ms_waited_behind(fates: [Fate], are_messages_blocked: Bool) -> Int {
  expect run_command("setup --interval 1ms --burst 5").exit_code == 0
  holder = start_and_wait("run 1 lp 999", 500ms)
  var jobs = List<HostProcess>()
  for fate in fates {
    jobs.push(queue(fate.arguments))
    pid = wait_for_line_of(jobs.size)
    if are_messages_blocked and fate is not :prints { Proc.lingering.push(pid) }
  }

  last = queue("1 lp")
  _ = wait_for_line_of(jobs.size + 1)
  start = uptime_ms()
  expect run_command("setup --interval 1ms --burst 4").exit_code == 0
  wait(2500ms)
  holder.signal(:kill)
  for place, fate in fates { expect jobs[place].wait_for_exit(1h) == fate.exit_code }
  ms_let_go(last) - start
}

fn expect_nobody_held_up(fates: [Fate]) {
  at_bench(() => {
    usual = ms_waited_behind(fates, are_messages_blocked: false)
    expect ms_waited_behind(fates, are_messages_blocked: true) < usual + 1000
  })
}

test "a command has the printer to itself until it ends" with scenarios {
  with_printer(() => {
    wait(1m)
    start = uptime_ms()
    jobs = [queue("1 lp 30"), queue("2 lp 10"), queue("1 lp")]
    wait(3s)
    expect status() == """
      4 of 5 labels available, and one more every 1s
      PLACE        PID  LABELS  AGE  PROGRAM
      running  4000001       1   3s  lp
      1        4000002       2   3s  lp
      2        4000003       1   3s  lp

      """
    expect seconds_let_go(jobs, start) == [0, 30, 40]
    expect status().ends_with("nobody is in line\n")
  })
}

test "a big batch gets its turn while small ones keep coming" with scenarios {
  start = uptime_ms()
  with_printer(() => {
    var jobs: List<HostProcess> = [queue("1 lp"), queue("5 lp")]
    for _ in 0..4 {
      jobs.push(queue("1 lp"))
      wait(900ms)
    }

    expect seconds_let_go(jobs, start) == [1, 6, 7, 8, 9, 10]
  })
}

test "a killed waiter doesn't hold up the line, even if its number is reused" with scenarios {
  start = uptime_ms()
  with_printer(() => {
    (victim, survivor) = (queue("5 lp"), queue("2 lp"))
    victim.signal(each(:kill, :int))
    if each(false, true) { Proc.strangers.push(4_000_001) }
    expect seconds_let_go([survivor], start) == [2]
  })
}

test "a job goes promptly if those ahead are suspended just as it joins" with scenarios {
  at_bench(() => {
    leave_waiters(5)
    Proc.later_state = "T"
    Proc.reads_until_change = 5
    expect queue("1 lp").wait_for_exit(900ms) == 0
  })
}

test "a job goes promptly, whenever and however those ahead get out of its way" with scenarios {
  at_bench(() => {
    leave_waiters(each(1, 3))
    Proc.later_state = each("T", "Z")
    Proc.reads_until_change = each(0..=8)
    job = queue("1 lp")
    expect becomes_true(1s, () => Proc.reads_until_change < 0)
    expect job.wait_for_exit(300ms) == 0
  })
}

test "jobs that have left hold nobody up, though they're still there" (fates: [Fate; 6])
    with scenarios {
  expect_nobody_held_up(fates)
}

test "the delays don't add up along a line of jobs that have left" with scenarios {
  expect_nobody_held_up(List.filled(20, each(Fate.is_refused, Fate.gives_up)))
}
