// These tests run the real main on a simulated machine. Only /proc is a fake of our own.
import unix { Process }
import server/scenarios {
  CommandResult, check_all_or_nothing, move_clock, run_command, wait, write_file,
}
import ./line { Pid }
import ./machine { Proc }

shared type FakeProc { boot: Int = 1 }

FakeProc is Proc {
  fn boot_id(self) -> Proc.boot_id { :ok("boot-{@boot}") }

  fn stat(self, pid: Pid) -> Proc.stat {
    if not Process.is_alive(pid) { return :missing }
    :found("{pid} (lp) S 1 1 1 0 -1 0 0 0 0 0 0 0 0 0 20 0 1 0 500 0 0\n".into_bytes())
  }
}

with Proc = FakeProc {}

fn at_bench(scene: fn()) {
  scenarios.run(main, autostart: false, settings: ["LABEL_PACER_DIR=bench"], scene)
}

// The printer takes five labels at once, and then one a second. Its bucket starts empty.
fn with_printer(scene: fn()) {
  at_bench(() => {
    expect run_command("setup --interval 1s --burst 5") == CommandResult {}
    scene()
  })
}

fn status() -> Text { run_command("status").stdout }

fn idle_with(labels: Int) -> Text {
  "{labels} of 5 labels available, and one more every 1s\nnobody is in line\n"
}

fn refusal(message: Str, exit_code: Int = 125) -> CommandResult {
  CommandResult { exit_code, stderr: "label-pacer: {message}\n" }
}

test "the bucket fills with time, and not with the date" with scenarios {
  with_printer(() => {
    expect status() == idle_with(0)
    wait(2s)
    move_clock(each(24h, -24h))
    expect status() == idle_with(2)
    wait(1h)
    expect status() == idle_with(5)
  })
}

test "setting the same limit again changes nothing" with scenarios {
  with_printer(() => {
    wait(3s)
    expect run_command("setup --interval 1s --burst 5") == CommandResult {}
    expect status() == idle_with(3)
  })
}

test "each folder is a printer of its own" with scenarios {
  with_printer(() => {
    expect run_command("--dir other status")
      == refusal("no limit is set in other, so run `label-pacer setup`")
  })
}

test "a damaged file is refused until setup replaces it, with an empty bucket" with scenarios {
  with_printer(() => {
    wait(1m)
    write_file("bench/line.json", each("", `{"boot":"boot-1","buck`))
    expect run_command("status")
      == refusal("bench/line.json is damaged, so run `label-pacer setup` again")
    expect run_command("setup --interval 1s --burst 5").exit_code == 0
    expect status() == idle_with(0)
  })
}

test "a limit that makes no sense is refused" with scenarios {
  at_bench(() => {
    expect run_command("setup --interval {each("0s", "25h")} --burst 5")
      == refusal("--interval has to be from 1us to 24h")
    expect run_command("setup --interval 1s --burst 0").exit_code == 125
    expect run_command("--help").exit_code == 0
  })
}

test "whatever fails during setup, the limit is the old one or the new one" with scenarios {
  at_bench(() => {
    expect run_command("setup --interval 24h --burst 5").exit_code == 0
    check_all_or_nothing("setup --interval 24h --burst 9", reads: ["status"], ignored_files: [
      "bench/line.json",
    ])
  })
}
