// Jobs that can't be done, and what holds through kills, power cuts and a failing disk.
import tasks
import server/scenarios { check_all_or_nothing, run_command, set_disk_fault, wait }
import ../launch { Launcher }
import ../machine { Proc }
import ./bench {
  FakeLauncher, FakeProc, at_bench, batch_of, idle_with, ms_let_go, queue, refusal, status,
  stopped_at, uptime_ms, with_printer,
}

with Proc = FakeProc {}, Launcher = FakeLauncher {}

test "a job that can't be done is refused at once, and costs no labels" with scenarios {
  with_printer(() => {
    wait(1m)
    expect run_command("run 6 lp") == refusal(
      "6 labels are too many at once, so split them into batches of up to 5, or use `label-pacer feed`"
    )
    expect run_command("run 1 lq") == refusal("can't run lq: no such file or folder", 127)
    expect run_command("run 1 --") == refusal("a command has to follow the number of labels")
    expect run_command("run 0 lp").exit_code == 125
    expect status() == idle_with(5)
  })
}

test "a job doesn't go if its labels can't be recorded" with scenarios {
  with_printer(() => {
    wait(1m)
    set_disk_fault(:full)
    result = run_command("run 1 lp")
    expect result.exit_code == 125 and result.stdout == ""
  })
}

test "a job doesn't go if /proc can't be read" with scenarios {
  with_printer(() => {
    wait(1m)
    Proc.unreadable = each("boot_id", "stat")
    expect run_command("run 1 lp") == refusal(`"/proc": no such file or folder`)
  })
}

test "whatever fails during setup, the limit is the old one or the new one" with scenarios {
  at_bench(() => {
    expect run_command("setup --interval 24h --burst 5").exit_code == 0
    check_all_or_nothing("setup --interval 24h --burst 9", reads: ["status"], ignored_files: [
      "bench/line.json",
    ])
  })
}

test "whatever fails among several callers, the pace holds and the line moves on" with scenarios {
  start = uptime_ms()
  with_printer(() => {
    wait(5s)
    var results = simulate(() => tasks.map_index(3, _ => run_command("run 4 lp")))
    results.push(run_command("run 4 lp"))
    expect results[3].exit_code == 0

    // The bucket began empty, and each job took four seconds' worth.
    times = results.filter_map(result => result.stdout.trim().to_int()).sorted()
    for index, time in times { expect time - start >= 4000 * (index + 1) }
  })
}

test "whatever fails around a slow command, the next job waits for its labels" with scenarios {
  with_printer(() => {
    wait(5s)
    slow = simulate(() => {
      result = run_command("run 5 lp 1")
      wait(100ms)  // The lookout records the end meanwhile.
      result
    })

    next = ms_let_go(queue("2 lp"))
    if slow.exit_code == 0 and slow.stdout.trim().to_int() is some(started) {
      expect next >= started + 1000 + 2000
    }

    wait(1m)
    expect status() == idle_with(5)
  })
}

test "whatever fails, a job that gives up has run nothing and paid nothing" with scenarios {
  with_printer(() => {
    expect run_command("setup --interval 1h --burst 5").exit_code == 0
    wait(3h)
    results = simulate(() => tasks.map(["0s", "1s"], time => run_command("run --wait {time} 4 lp")))
    expect results.all(result => result.exit_code != 0 and result.stdout == "")
    expect run_command("run --wait 0s 3 lp").exit_code == 0
  })
}

test "whatever fails while feeding, what's sent is the batch's start, at the pace" with scenarios {
  with_printer(() => {
    result = simulate(() => run_command("feed --piece 1 lp", batch_of(2)))
    rows = result.stdout.lines().filter(row => row.size > 7)
    for index, row in rows {
      expect row[..7] == batch_of(2)[index * 7..index * 7 + 7]
      expect row[7..].to_int() is some(ms) and ms >= 1000 * (index + 1)
    }

    if result.exit_code == 0 { expect rows.size == 2 }

    // A label is never skipped, though one that may have been sent is named again.
    if result.stderr.ends_with(stopped_at(2, 2)) { expect rows.size >= 1 }
    expect run_command("run 1 lp").exit_code == 0
  })
}
