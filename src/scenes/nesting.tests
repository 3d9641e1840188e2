// Wrappers that are started inside a job.
import server/scenarios { run_command, wait }
import ../launch { Launcher }
import ../machine { Proc }
import ./bench {
  FakeLauncher, FakeProc, at_bench, leave_file_from_earlier_boot, queue, refusal,
  running_job_variable, with_printer,
}

with Proc = FakeProc {}, Launcher = FakeLauncher {}

test "a wrapper inside a job is refused for just as long as that job runs" with scenarios {
  with_printer(() => {
    wait(1m)
    outer = queue("1 lp 30")
    wait(1s)
    inside = "{running_job_variable()} run 1 lp"
    expect run_command(inside)
      == refusal("this is inside a job that has the printer, and can't wait for it")

    // The variable still names that job, which is no longer in the way.
    expect outer.wait_for_exit(1m) == 0
    expect run_command(inside).exit_code == 0
  })
}

test "a job from an earlier boot isn't taken for the one that a wrapper is inside" with scenarios {
  at_bench(() => {
    leave_file_from_earlier_boot()
    expect run_command("{running_job_variable()} run 1 lp").exit_code == 0
  })
}
