// Setting the limit, and changing it while jobs wait.
import sim
import server/scenarios { CommandResult, run_command, wait, write_file }
import ../launch { Launcher }
import ../machine { Proc }
import ./bench {
  FakeLauncher, FakeProc, at_bench, idle_with, leave_file_from_earlier_boot, queue, refusal,
  seconds_let_go, start_and_wait, status, uptime_ms, with_printer,
}

with Proc = FakeProc {}, Launcher = FakeLauncher {}

test "setting the same limit again changes nothing" with scenarios {
  with_printer(() => {
    wait(3s)
    expect run_command("setup --interval 1s --burst 5") == CommandResult {}
    expect status() == idle_with(3)
  })
}

test "each folder is a printer of its own" with scenarios {
  with_printer(() => {
    expect run_command("--dir other status")
      == refusal("no limit is set in other, so run `label-pacer setup`")
  })
}

test "a damaged file is refused until setup replaces it, with an empty bucket" with scenarios {
  with_printer(() => {
    wait(1m)
    write_file("bench/line.json", each("", `{"boot":"boot-1","buck`))
    expect run_command("status")
      == refusal("bench/line.json is damaged, so run `label-pacer setup` again")
    expect run_command("setup --interval 1s --burst 5").exit_code == 0
    expect status() == idle_with(0)
  })
}

test "a limit that makes no sense is refused" with scenarios {
  at_bench(() => {
    expect run_command("setup --interval {each("0s", "25h")} --burst 5")
      == refusal("--interval has to be from 1us to 24h")
    expect run_command("setup --interval 1s --burst 0").exit_code == 125
    expect run_command("--help").exit_code == 0
  })
}

test "a waiter follows a new limit" with scenarios {
  with_printer(() => {
    expect run_command("setup --interval 1h --burst 5").exit_code == 0
    (big, small) = (queue("5 lp"), queue("2 lp"))
    start = uptime_ms()
    expect run_command("setup --interval 1s --burst 3").exit_code == 0
    expect big.wait_for_exit(2s) == 125
    expect seconds_let_go([small], start) == [2]
  })
}

test "a waiter behind a long command soon hears that its batch no longer fits" with scenarios {
  with_printer(() => {
    wait(1m)
    (_, small, big) = (queue("1 lp 999"), queue("1 lp"), queue("5 lp"))
    wait(1s)
    expect run_command("setup --interval 1s --burst 3").exit_code == 0
    expect big.wait_for_exit(5s) == 125
    expect small.exit_code() is none
  })
}

test "a new limit leaves the printer with its command, and the waiters in order" with scenarios {
  with_printer(() => {
    wait(1m)
    start = uptime_ms()
    jobs = [queue("1 lp 30"), queue("1 lp 10"), queue("1 lp 10")]
    wait(1s)
    expect run_command("setup --interval 100ms --burst 9").exit_code == 0
    latecomer = queue("1 lp")
    expect seconds_let_go(jobs, start) == [0, 30, 40]
    expect seconds_let_go([latecomer], start) == [50]
  })
}

test "a new limit after a restart fills from the setup, and not from the boot" with scenarios {
  at_bench(() => {
    leave_file_from_earlier_boot()
    wait(1m)
    start = uptime_ms()
    expect run_command("setup --interval 2s --burst 5") == CommandResult {}
    expect seconds_let_go([queue("3 lp")], start) == [6]
  })
}

test "a setup and a job that overlap don't write over each other" with scenarios {
  with_printer(() => {
    wait(1m)
    start = uptime_ms()
    commands = ["setup --interval 1s --burst 5", "run 5 lp 30"]
    first = each(0, 1)
    operation = each(1..=40)

    // One is held up before a file operation, while the other gets as far as it can.
    (paused, other) = sim.pause_at_file_operation(
      operation,
      1s,
      () => start_and_wait(commands[first], 2s),
      _ => start_and_wait(commands[1 - first], 500ms),
    )

    if operation == 40 { expect other is none }  // So no operation was left out.
    processes = [paused, other else start_and_wait(commands[1 - first], 2s)]
    expect processes[first].wait_for_exit(1m) == 0
    expect status().contains("running")
    expect seconds_let_go([queue("5 lp")], start)[0] >= 30
  })
}
