// The lookout, which sees a command's end.
import exec
import server/scenarios { CommandResult, read_file, run_command, wait }
import ../launch { Launcher }
import ../machine { Proc }
import ./bench {
  FakeLauncher, FakeProc, idle_with, queue, seconds_let_go, start_and_wait, status, uptime_ms,
  with_printer,
}

with Proc = FakeProc {}, Launcher = FakeLauncher {}

test "the bucket refills from a command's end, though nobody is waiting" with scenarios {
  with_printer(() => {
    wait(1m)
    job = start_and_wait("run 5 lp 30", 10s)
    expect status().starts_with("0 of 5")
    if each(false, true) { job.signal(:kill) }
    _ = job.wait_for_exit(1m)
    wait(2900ms)
    expect status() == idle_with(2)
    wait(200ms)
    expect status() == idle_with(3)
    wait(1m)
    expect status() == idle_with(5)
  })
}

test "a job prints without a lookout, and the next one finds its end" with scenarios {
  with_printer(() => {
    wait(1m)
    exec.Exec.spawn.answer_next(:failed(:too_many))
    result = run_command("run 5 lp 1")
    expect result.exit_code == 0 and result.stderr == ""
    wait(1m)
    expect status() == idle_with(0)
    start = uptime_ms()
    expect seconds_let_go([queue("2 lp")], start) == [2]
    wait(1m)
    expect status() == idle_with(5)
  })
}

test "a lookout that comes late leaves the next command alone" with scenarios {
  with_printer(() => {
    wait(1m)
    expect run_command("run 1 lp").exit_code == 0
    _ = queue("2 lp 30")
    wait(10s)
    before = read_file("bench/line.json")
    expect run_command("lookout 4000001 500") == CommandResult {}
    expect read_file("bench/line.json") == before
  })
}
