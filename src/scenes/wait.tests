// `run --wait`, which gives up after a time.
import io
import server/scenarios {
  CommandResult, HostProcess, move_clock, read_file, run_command, start_command, wait, write_file,
}
import ../launch { Launcher }
import ../machine { Proc }
import ./bench {
  FakeLauncher, FakeProc, idle_with, queue, refusal, running_job_variable, seconds_let_go,
  start_and_wait, status, with_printer,
}

with Proc = FakeProc {}, Launcher = FakeLauncher {}

const gave_up_message = "label-pacer: gave up waiting, and nothing was sent\n"

// The wrapper's time is up this long from now. It gives up promptly then, and has run nothing.
fn expect_gives_up(process: HostProcess, time: Duration) {
  expect process.wait_for_exit(time) is none
  expect process.wait_for_exit(100ms) == 124
  expect process.stdout() == "" and process.stderr() == gave_up_message
}

test "--wait 0s prints now or not at all" with scenarios {
  with_printer(() => {
    wait(3s)
    before = read_file("bench/line.json")
    expect run_command("run --wait 0s 4 lp")
      == CommandResult { exit_code: 124, stderr: gave_up_message }
    expect read_file("bench/line.json") == before
    expect seconds_let_go([queue("--wait 0s 3 lp")], 0) == [3]
  })
}

test "a job gives up on time whatever it's waiting for, and those behind move up" with scenarios {
  time = each(130ms, 2530ms)
  (ahead, next_goes): (List<Text>, Int) =
    each(([], 3), (["5 lp"], 8), (["1 lp 30", "1 lp", "1 lp"], 32))
  with_printer(() => {
    for arguments in ahead { _ = queue(arguments) }
    (job, next) = (queue("--wait {time} 5 lp"), queue("3 lp"))
    expect_gives_up(job, time - 20ms)
    expect seconds_let_go([next], 0) == [next_goes]
  })
}

test "until its time is up, a job waits in line as any other does" with scenarios {
  with_printer(() => {
    jobs = [queue("2 lp"), queue("--wait {each("6s", "24h")} 3 -- lp"), queue("1 lp")]
    move_clock(each(48h, -48h))
    expect seconds_let_go(jobs, 0) == [2, 5, 6]
  })
}

test "the last look finds what the job hadn't noticed" with scenarios {
  with_printer(() => {
    expect run_command("setup --interval 1h --burst 5").exit_code == 0
    job = queue("--wait 500ms 5 lp")
    (burst, exit_code) = each((5, 0), (4, 125))
    expect run_command("setup --interval 1ms --burst {burst}").exit_code == 0
    expect job.wait_for_exit(520ms) == exit_code
  })
}

test "jobs that won't wait can't take what a big batch is waiting for" with scenarios {
  with_printer(() => {
    big = queue("5 lp")
    for _ in 0..4 {
      wait(1s)
      expect run_command("run --wait {each("0s", "100ms")} 1 lp").exit_code == 124
    }

    expect seconds_let_go([big], 0) == [5]
  })
}

test "the time limit doesn't touch a command that has started" with scenarios {
  with_printer(() => {
    (job, next) = (queue("--wait 2s 1 lp 30"), queue("1 lp"))
    expect seconds_let_go([job, next], 0) == [1, 31]
    expect job.stderr() == ""
  })
}

test "a time that's out of range is refused, and feed doesn't take one" with scenarios {
  with_printer(() => {
    wait(1m)
    expect run_command("run --wait 24h1us 1 lp") == refusal("--wait has to be from 0s to 24h")
    result = run_command("run --wait={each("25h", "-1s", "5", "soon", "", "9999999999999h")} 1 lp")
    expect result.exit_code == 125 and result.stderr.contains("--wait")
    expect run_command("feed --wait 1s lp", "^XA^XZ").exit_code == 125
    expect status() == idle_with(5)
  })
}

test "what run refuses, it refuses with --wait too" with scenarios {
  with_printer(() => {
    wait(1m)
    _ = queue("1 lp 30")
    wait(1s)
    (prefix, rest) = each(
      ("", "6 lp"),
      ("", "1 lq"),
      ("", "1 --"),
      ("--dir other", "1 lp"),
      (running_job_variable()[..], "1 lp"),
    )

    expect run_command("{prefix} run --wait 0s {rest}") == run_command("{prefix} run {rest}")
  })
}

test "a job gives up within a second though the lock stays held" with scenarios {
  (time, held_from) = each((0s, 0s), (3s, 0s), (3s, 1s))
  with_printer(() => {
    job = start_command("run --wait {time} 5 lp")
    if held_from > 0s { wait(held_from) }
    lock = io.lock("bench/")
    expect job.wait_for_exit(time - held_from + 600ms) is none
    expect job.wait_for_exit(300ms) == 124 and job.stderr() == gave_up_message

    _ = take lock
    expect job.stdout() == "" and seconds_let_go([queue("5 lp")], 0) == [5]
  })
}

test "a last look waits for a lock that's only held for a moment" with scenarios {
  with_printer(() => {
    wait(1m)
    lock = io.lock("bench/")
    job = start_and_wait("run --wait 0s 5 lp", 600ms)
    _ = take lock
    expect seconds_let_go([job], 0) == [60]
  })
}

test "a held lock doesn't turn a refusal into giving up" with scenarios {
  with_printer(() => {
    refused = run_command("run 6 lp")
    _lock = io.lock("bench/")
    expect run_command("run --wait 0s 6 lp") == refused

    job = start_and_wait("run --wait 1s 1 lp", 500ms)
    write_file("bench/line.json", "")
    expect job.wait_for_exit(2s) == 125 and job.stderr().contains("damaged")
  })
}
