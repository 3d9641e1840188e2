// These tests run the real main on a simulated machine. /proc and the print command are our fakes.
import exec
import io
import json
import sim
import tasks
import unix { Process, SignalKind }
import server/scenarios {
  CommandResult, HostProcess, start_command, becomes_true, check_all_or_nothing, move_clock,
  read_file, run_command, set_disk_fault, wait, write_file,
}
import ./launch { Launcher, Words }
import ./line { Job, Line, Pid }
import ./machine { Proc }

// `strangers` are numbers that have been given to processes that started later than any wrapper.
// They show as asleep for the first `reads_until_change` reads, and then in `later_state`.
// `lingering` wrappers still show after they've exited, as they would if their message were
// blocked.
shared type FakeProc {
  strangers: List<Pid> = [],
  lingering: List<Pid> = [],
  reads_until_change: Int = 0,
  later_state: Text = "S",
  unreadable: Text = "",
}

FakeProc is Proc {
  fn boot_id(self) -> Proc.boot_id {
    if @unreadable == "boot_id" { :failed(io.error("/proc", :missing)) } else { :ok("boot-1") }
  }

  fn stat(edit self, pid: Pid) -> Proc.stat {
    if @unreadable == "stat" { return :failed(io.error("/proc", :missing)) }
    is_stranger = @strangers.has(pid)
    if not (is_stranger or @lingering.has(pid) or Process.is_alive(pid)) { return :missing }
    started = if is_stranger { 900 } else { 500 }
    if is_stranger { @reads_until_change -= 1 }
    state = if is_stranger and @reads_until_change < 0 { @later_state[..] } else { "S" }
    rest = "{started} 0 0 0 0 0 0 0 0 0 0 0 0\n"
    :found("{pid} (lp) {state} 0 1 1 0 -1 0 0 0 0 0 0 0 0 0 20 0 1 0 {rest}".into_bytes())
  }
}

// `lp SECONDS` prints the uptime in milliseconds, and takes that long. If it's given a piece, it
// prints that first, on the same line.
data FakeLauncher {}

FakeLauncher is Launcher {
  fn check(self, words: Words) -> Launcher.check {
    if words[0] == "lp" { :found } else { :failed(:missing) }
  }

  fn replace(self, words: Words, _job: Job, input: read io.File?) -> Launcher.replace {
    piece = if input is some(file) {
      file.read_all() catch e { return :failed(:other) }
    } else {
      []
    }

    Console.print("{piece.utf8_lossy()}{uptime_ms()}")
    _ = tasks.sleep(1s * (words.get(1)?.to_int() else 0))
    tasks.quit(0)
  }
}

with Proc = FakeProc {}, Launcher = FakeLauncher {}

fn uptime_ms() -> Int { Process.read_clock(:since_boot) / 1_000_000 }

fn at_bench(scene: fn()) {
  scenarios.run(
    main,
    autostart: false,
    settings: ["LABEL_PACER_DIR=bench"],
    other_programs: _ => main(),
    scene,
  )
}

// The printer takes five labels at once, and then one a second. Its bucket starts empty.
fn with_printer(scene: fn()) {
  at_bench(() => {
    expect run_command("setup --interval 1s --burst 5") == CommandResult {}
    scene()
  })
}

fn status() -> Text { run_command("status").stdout }

fn idle_with(labels: Int) -> Text {
  "{labels} of 5 labels available, and one more every 1s\nnobody is in line\n"
}

fn refusal(message: Str, exit_code: Int = 125) -> CommandResult {
  CommandResult { exit_code, stderr: "label-pacer: {message}\n" }
}

test "the bucket fills with time, and not with the date" with scenarios {
  with_printer(() => {
    expect status() == idle_with(0)
    wait(2s)
    move_clock(each(24h, -24h))
    expect status() == idle_with(2)
    wait(1h)
    expect status() == idle_with(5)
  })
}

test "setting the same limit again changes nothing" with scenarios {
  with_printer(() => {
    wait(3s)
    expect run_command("setup --interval 1s --burst 5") == CommandResult {}
    expect status() == idle_with(3)
  })
}

test "each folder is a printer of its own" with scenarios {
  with_printer(() => {
    expect run_command("--dir other status")
      == refusal("no limit is set in other, so run `label-pacer setup`")
  })
}

test "a damaged file is refused until setup replaces it, with an empty bucket" with scenarios {
  with_printer(() => {
    wait(1m)
    write_file("bench/line.json", each("", `{"boot":"boot-1","buck`))
    expect run_command("status")
      == refusal("bench/line.json is damaged, so run `label-pacer setup` again")
    expect run_command("setup --interval 1s --burst 5").exit_code == 0
    expect status() == idle_with(0)
  })
}

test "a limit that makes no sense is refused" with scenarios {
  at_bench(() => {
    expect run_command("setup --interval {each("0s", "25h")} --burst 5")
      == refusal("--interval has to be from 1us to 24h")
    expect run_command("setup --interval 1s --burst 0").exit_code == 125
    expect run_command("--help").exit_code == 0
  })
}

test "whatever fails during setup, the limit is the old one or the new one" with scenarios {
  at_bench(() => {
    expect run_command("setup --interval 24h --burst 5").exit_code == 0
    check_all_or_nothing("setup --interval 24h --burst 9", reads: ["status"], ignored_files: [
      "bench/line.json",
    ])
  })
}

fn start_and_wait(arguments: Str, time: Duration) -> HostProcess {
  process = start_command(arguments)
  wait(time)
  process
}

// Starts a job, and gives it a head start on whatever comes next.
fn queue(arguments: Str) -> HostProcess { start_and_wait("run {arguments}", 10ms) }

// The uptime in milliseconds at which the wrapper's command started, once it has ended.
fn ms_let_go(process: HostProcess) -> Int {
  expect process.wait_for_exit(1h) == 0
  process.stdout().trim().to_int() else panic("it didn't print")
}

// Waits for the wrappers, and returns how many whole seconds after `start_ms` each was let go.
fn seconds_let_go(processes: [HostProcess], start_ms: Int) -> List<Int> {
  processes.map(process => (ms_let_go(process) - start_ms) / 1000)
}

test "a burst goes at once, and the rest at the printer's pace" with scenarios {
  with_printer(() => {
    wait(1m)
    start = uptime_ms()
    jobs = [queue("3 lp"), queue("2 lp"), queue("1 lp"), queue("4 -- lp")]
    expect seconds_let_go(jobs, start) == [0, 0, 1, 5]
  })
}

test "a command has the printer to itself until it ends" with scenarios {
  with_printer(() => {
    wait(1m)
    start = uptime_ms()
    jobs = [queue("1 lp 30"), queue("2 lp 10"), queue("1 lp")]
    wait(3s)
    expect status() == """
      4 of 5 labels available, and one more every 1s
      PLACE        PID  LABELS  AGE  PROGRAM
      running  4000001       1   3s  lp
      1        4000002       2   3s  lp
      2        4000003       1   3s  lp

      """
    expect seconds_let_go(jobs, start) == [0, 30, 40]
    expect status().ends_with("nobody is in line\n")
  })
}

test "a job waits for the labels that a slow one may have sent as it ended" with scenarios {
  (slow_labels, next_labels, wait_ms) = each((10, 10, 1000), (10, 4, 400), (1, 9, 0), (1, 10, 100))
  at_bench(() => {
    expect run_command("setup --interval 100ms --burst 10") == CommandResult {}
    wait(1m)
    (slow, next) = (queue("{slow_labels} lp 2"), queue("{next_labels} lp"))
    ended = ms_let_go(slow) + 2000
    expect wait_ms <= ms_let_go(next) - ended < wait_ms + 100
  })
}

type FewLabels = Int where 1 <= it <= 5
type Seconds = Int where 0 <= it <= 7

// The model is a bucket that's filled a millisecond at a time. A label is 1,000 drops.
test "jobs that queue or come to an idle bench go when a plain bucket would let them" (
  plan: [(Seconds, FewLabels, Seconds); 5],
) with scenarios {
  var clock = uptime_ms(), drops = 0
  with_printer(() => {
    jobs = plan[..].map(((pause, labels, seconds)) => {
      wait(pause * 1s + 100ms)
      (uptime_ms(), start_command("run {labels} lp {seconds}"))
    })

    for index, (_, labels, seconds) in plan {
      (arrived, job) = jobs[index]
      started = ms_let_go(job)
      var could_go_for = 0
      for now in clock..started {
        if now >= arrived and drops >= labels * 1000 { could_go_for += 1 }
        drops = min(drops + 1, 5000)
      }

      expect drops >= labels * 1000 and could_go_for <= 100
      drops -= labels * 1000
      for _ in 0..seconds * 1000 { drops = min(drops + 1, (5 - labels) * 1000) }
      clock = started + seconds * 1000
    }
  })
}

test "a big batch gets its turn while small ones keep coming" with scenarios {
  start = uptime_ms()
  with_printer(() => {
    var jobs: List<HostProcess> = [queue("1 lp"), queue("5 lp")]
    for _ in 0..4 {
      jobs.push(queue("1 lp"))
      wait(900ms)
    }

    expect seconds_let_go(jobs, start) == [1, 6, 7, 8, 9, 10]
  })
}

test "a job that can't be done is refused at once, and costs no labels" with scenarios {
  with_printer(() => {
    wait(1m)
    expect run_command("run 6 lp") == refusal(
      "6 labels are too many at once, so split them into batches of up to 5, or use `label-pacer feed`"
    )
    expect run_command("run 1 lq") == refusal("can't run lq: no such file or folder", 127)
    expect run_command("run 1 --") == refusal("a command has to follow the number of labels")
    expect run_command("run 0 lp").exit_code == 125
    expect status() == idle_with(5)
  })
}

test "a waiter follows a new limit" with scenarios {
  with_printer(() => {
    expect run_command("setup --interval 1h --burst 5").exit_code == 0
    (big, small) = (queue("5 lp"), queue("2 lp"))
    start = uptime_ms()
    expect run_command("setup --interval 1s --burst 3").exit_code == 0
    expect big.wait_for_exit(2s) == 125
    expect seconds_let_go([small], start) == [2]
  })
}

test "a waiter behind a long command soon hears that its batch no longer fits" with scenarios {
  with_printer(() => {
    wait(1m)
    (_, small, big) = (queue("1 lp 999"), queue("1 lp"), queue("5 lp"))
    wait(1s)
    expect run_command("setup --interval 1s --burst 3").exit_code == 0
    expect big.wait_for_exit(5s) == 125
    expect small.exit_code() is none
  })
}

test "a new limit leaves the printer with its command, and the waiters in order" with scenarios {
  with_printer(() => {
    wait(1m)
    start = uptime_ms()
    jobs = [queue("1 lp 30"), queue("1 lp 10"), queue("1 lp 10")]
    wait(1s)
    expect run_command("setup --interval 100ms --burst 9").exit_code == 0
    latecomer = queue("1 lp")
    expect seconds_let_go(jobs, start) == [0, 30, 40]
    expect seconds_let_go([latecomer], start) == [50]
  })
}

test "setting the date doesn't hurry or hold up a waiter" with scenarios {
  start = uptime_ms()
  with_printer(() => {
    jobs = [queue("5 lp"), queue("5 lp")]
    wait(2s)
    move_clock(each(24h, -24h))
    expect seconds_let_go(jobs, start) == [5, 10]
  })
}

test "a killed waiter doesn't hold up the line, even if its number is reused" with scenarios {
  start = uptime_ms()
  with_printer(() => {
    (victim, survivor) = (queue("5 lp"), queue("2 lp"))
    victim.signal(each(:kill, :int))
    if each(false, true) { Proc.strangers.push(4_000_001) }
    expect seconds_let_go([survivor], start) == [2]
  })
}

// A one-label job whose process is one of the strangers, and so never asks for itself.
fn strangers_job(pid: Pid) -> Text {
  Proc.strangers.push(pid)
  `{"process":{"pid":` + "{pid}" + `,"started":900},"labels":1,"program":"lp","joined":0}`
}

// Writes line.json, with a burst of 5. The format is spelled out, so that a change is noticed.
fn leave_line(boot: Str, interval: Duration, empty_at: Int, running: Pid?, waiting: [Pid]) {
  limit = `{"interval":` + "{interval.micros()}" + `,"burst":5}`
  fields: List<Text> = [
    `"boot":"` + boot + `"`,
    `"bucket":{"limit":` + limit + `,"empty_at":` + "{empty_at}" + "}",
    `"running":` + if running is some(pid) { strangers_job(pid) } else { "null" },
    `"waiting":[` + waiting.map(pid => strangers_job(pid)).join(",") + "]",
  ]

  write_file("bench/line.json", `{` + fields.join(",") + "}")
}

fn leave_waiters(count: Int) {
  leave_line("boot-1", 1ms, empty_at: 0, running: none, waiting: List.filled_by(count, n => 7 + n))
}

test "a job goes promptly if those ahead are suspended just as it joins" with scenarios {
  at_bench(() => {
    leave_waiters(5)
    Proc.later_state = "T"
    Proc.reads_until_change = 5
    expect queue("1 lp").wait_for_exit(900ms) == 0
  })
}

test "a job goes promptly, whenever and however those ahead get out of its way" with scenarios {
  at_bench(() => {
    leave_waiters(each(1, 3))
    Proc.later_state = each("T", "Z")
    Proc.reads_until_change = each(0..=8)
    job = queue("1 lp")
    expect becomes_true(1s, () => Proc.reads_until_change < 0)
    expect job.wait_for_exit(300ms) == 0
  })
}

test "a killed command frees the printer, but its labels stay spent" with scenarios {
  with_printer(() => {
    wait(1m)
    start = uptime_ms()
    (victim, survivor) = (queue("5 lp 999"), queue("2 lp"))
    victim.signal(:kill)
    expect seconds_let_go([survivor], start) == [2]
  })
}

test "the bucket refills from a command's end, though nobody is waiting" with scenarios {
  with_printer(() => {
    wait(1m)
    job = start_and_wait("run 5 lp 30", 10s)
    expect status().starts_with("0 of 5")
    if each(false, true) { job.signal(:kill) }
    _ = job.wait_for_exit(1m)
    wait(2900ms)
    expect status() == idle_with(2)
    wait(200ms)
    expect status() == idle_with(3)
    wait(1m)
    expect status() == idle_with(5)
  })
}

test "a job prints without a lookout, and the next one finds its end" with scenarios {
  with_printer(() => {
    wait(1m)
    exec.Exec.spawn.answer_next(:failed(:too_many))
    result = run_command("run 5 lp 1")
    expect result.exit_code == 0 and result.stderr == ""
    wait(1m)
    expect status() == idle_with(0)
    start = uptime_ms()
    expect seconds_let_go([queue("2 lp")], start) == [2]
    wait(1m)
    expect status() == idle_with(5)
  })
}

test "a lookout that comes late leaves the next command alone" with scenarios {
  with_printer(() => {
    wait(1m)
    expect run_command("run 1 lp").exit_code == 0
    _ = queue("2 lp 30")
    wait(10s)
    before = read_file("bench/line.json")
    expect run_command("lookout 4000001 500") == CommandResult {}
    expect read_file("bench/line.json") == before
  })
}

fn saved_line() -> Line {
  saved = read_file("bench/line.json") else panic("it's been set up")
  json.decode_saved<Line>(saved.bytes)
}

// The variable that the command would get, for the job that the file shows as running.
fn running_job_variable() -> Text {
  job = saved_line().running else panic("a job is running")
  "LABEL_PACER_JOB={launch.mark(job)}"
}

test "a wrapper inside a job is refused for just as long as that job runs" with scenarios {
  with_printer(() => {
    wait(1m)
    outer = queue("1 lp 30")
    wait(1s)
    inside = "{running_job_variable()} run 1 lp"
    expect run_command(inside)
      == refusal("this is inside a job that has the printer, and can't wait for it")

    // Nobody has asked since it ended, so the file still shows it as running.
    expect outer.wait_for_exit(1m) == 0
    expect run_command(inside).exit_code == 0
  })
}

// A scene begins just after a boot. The job in this file has the number and start time of a process
// that's alive now.
fn leave_file_from_earlier_boot() {
  leave_line("boot-0", 1s, empty_at: each(0, 999_000_000), running: 7, waiting: [7])
}

test "a file from an earlier boot neither blocks the line nor gives labels" with scenarios {
  at_bench(() => {
    leave_file_from_earlier_boot()
    expect status() == idle_with(0)
    expect seconds_let_go([queue("3 lp"), queue("5 lp")], 0) == [3, 8]
  })
}

test "a job from an earlier boot isn't taken for the one that a wrapper is inside" with scenarios {
  at_bench(() => {
    leave_file_from_earlier_boot()
    expect run_command("{running_job_variable()} run 1 lp").exit_code == 0
  })
}

test "a new limit after a restart fills from the setup, and not from the boot" with scenarios {
  at_bench(() => {
    leave_file_from_earlier_boot()
    wait(1m)
    start = uptime_ms()
    expect run_command("setup --interval 2s --burst 5") == CommandResult {}
    expect seconds_let_go([queue("3 lp")], start) == [6]
  })
}

test "a job doesn't go if its labels can't be recorded" with scenarios {
  with_printer(() => {
    wait(1m)
    set_disk_fault(:full)
    result = run_command("run 1 lp")
    expect result.exit_code == 125 and result.stdout == ""
  })
}

test "a job doesn't go if /proc can't be read" with scenarios {
  with_printer(() => {
    wait(1m)
    Proc.unreadable = each("boot_id", "stat")
    expect run_command("run 1 lp") == refusal(`"/proc": no such file or folder`)
  })
}

test "whatever fails among several callers, the pace holds and the line moves on" with scenarios {
  start = uptime_ms()
  with_printer(() => {
    wait(5s)
    var results = simulate(() => tasks.map_index(3, _ => run_command("run 4 lp")))
    results.push(run_command("run 4 lp"))
    expect results[3].exit_code == 0

    // The bucket began empty, and each job took four seconds' worth.
    times = results.filter_map(result => result.stdout.trim().to_int()).sorted()
    for index, time in times { expect time - start >= 4000 * (index + 1) }
  })
}

test "whatever fails around a slow command, the next job waits for its labels" with scenarios {
  with_printer(() => {
    wait(5s)
    slow = simulate(() => {
      result = run_command("run 5 lp 1")
      wait(100ms)  // The lookout records the end meanwhile.
      result
    })

    next = ms_let_go(queue("2 lp"))
    if slow.exit_code == 0 and slow.stdout.trim().to_int() is some(started) {
      expect next >= started + 1000 + 2000
    }

    wait(1m)
    expect status() == idle_with(5)
  })
}

test "a setup and a job that overlap don't write over each other" with scenarios {
  with_printer(() => {
    wait(1m)
    start = uptime_ms()
    commands = ["setup --interval 1s --burst 5", "run 5 lp 30"]
    first = each(0, 1)
    operation = each(1..=40)

    // One is held up before a file operation, while the other gets as far as it can.
    (paused, other) = sim.pause_at_file_operation(
      operation,
      1s,
      () => start_and_wait(commands[first], 2s),
      _ => start_and_wait(commands[1 - first], 500ms),
    )

    if operation == 40 { expect other is none }  // So no operation was left out.
    processes = [paused, other else start_and_wait(commands[1 - first], 2s)]
    expect processes[first].wait_for_exit(1m) == 0
    expect status().contains("running")
    expect seconds_let_go([queue("5 lp")], start)[0] >= 30
  })
}

const gave_up_message = "label-pacer: gave up waiting, and nothing was sent\n"

// The wrapper's time is up this long from now. It gives up promptly then, and has run nothing.
fn expect_gives_up(process: HostProcess, time: Duration) {
  expect process.wait_for_exit(time) is none
  expect process.wait_for_exit(100ms) == 124
  expect process.stdout() == "" and process.stderr() == gave_up_message
}

test "--wait 0s prints now or not at all" with scenarios {
  with_printer(() => {
    wait(3s)
    before = read_file("bench/line.json")
    expect run_command("run --wait 0s 4 lp")
      == CommandResult { exit_code: 124, stderr: gave_up_message }
    expect read_file("bench/line.json") == before
    expect seconds_let_go([queue("--wait 0s 3 lp")], 0) == [3]
  })
}

test "a job gives up on time whatever it's waiting for, and those behind move up" with scenarios {
  time = each(130ms, 2530ms)
  (ahead, next_goes): (List<Text>, Int) =
    each(([], 3), (["5 lp"], 8), (["1 lp 30", "1 lp", "1 lp"], 32))
  with_printer(() => {
    for arguments in ahead { _ = queue(arguments) }
    (job, next) = (queue("--wait {time} 5 lp"), queue("3 lp"))
    expect_gives_up(job, time - 20ms)
    expect seconds_let_go([next], 0) == [next_goes]
  })
}

test "until its time is up, a job waits in line as any other does" with scenarios {
  with_printer(() => {
    jobs = [queue("2 lp"), queue("--wait {each("6s", "24h")} 3 -- lp"), queue("1 lp")]
    move_clock(each(48h, -48h))
    expect seconds_let_go(jobs, 0) == [2, 5, 6]
  })
}

test "the last look finds what the job hadn't noticed" with scenarios {
  with_printer(() => {
    expect run_command("setup --interval 1h --burst 5").exit_code == 0
    job = queue("--wait 500ms 5 lp")
    (burst, exit_code) = each((5, 0), (4, 125))
    expect run_command("setup --interval 1ms --burst {burst}").exit_code == 0
    expect job.wait_for_exit(520ms) == exit_code
  })
}

test "jobs that won't wait can't take what a big batch is waiting for" with scenarios {
  with_printer(() => {
    big = queue("5 lp")
    for _ in 0..4 {
      wait(1s)
      expect run_command("run --wait {each("0s", "100ms")} 1 lp").exit_code == 124
    }

    expect seconds_let_go([big], 0) == [5]
  })
}

test "the time limit doesn't touch a command that has started" with scenarios {
  with_printer(() => {
    (job, next) = (queue("--wait 2s 1 lp 30"), queue("1 lp"))
    expect seconds_let_go([job, next], 0) == [1, 31]
    expect job.stderr() == ""
  })
}

test "a time that's out of range is refused, and feed doesn't take one" with scenarios {
  with_printer(() => {
    wait(1m)
    expect run_command("run --wait 24h1us 1 lp") == refusal("--wait has to be from 0s to 24h")
    result = run_command("run --wait={each("25h", "-1s", "5", "soon", "", "9999999999999h")} 1 lp")
    expect result.exit_code == 125 and result.stderr.contains("--wait")
    expect run_command("feed --wait 1s lp", "^XA^XZ").exit_code == 125
    expect status() == idle_with(5)
  })
}

test "what run refuses, it refuses with --wait too" with scenarios {
  with_printer(() => {
    wait(1m)
    _ = queue("1 lp 30")
    wait(1s)
    (prefix, rest) = each(
      ("", "6 lp"),
      ("", "1 lq"),
      ("", "1 --"),
      ("--dir other", "1 lp"),
      (running_job_variable()[..], "1 lp"),
    )

    expect run_command("{prefix} run --wait 0s {rest}") == run_command("{prefix} run {rest}")
  })
}

test "a job gives up within a second though the lock stays held" with scenarios {
  (time, held_from) = each((0s, 0s), (3s, 0s), (3s, 1s))
  with_printer(() => {
    job = start_command("run --wait {time} 5 lp")
    if held_from > 0s { wait(held_from) }
    lock = io.lock("bench/")
    expect job.wait_for_exit(time - held_from + 600ms) is none
    expect job.wait_for_exit(300ms) == 124 and job.stderr() == gave_up_message

    _ = take lock
    expect job.stdout() == "" and seconds_let_go([queue("5 lp")], 0) == [5]
  })
}

test "a last look waits for a lock that's only held for a moment" with scenarios {
  with_printer(() => {
    wait(1m)
    lock = io.lock("bench/")
    job = start_and_wait("run --wait 0s 5 lp", 600ms)
    _ = take lock
    expect seconds_let_go([job], 0) == [60]
  })
}

test "a held lock doesn't turn a refusal into giving up" with scenarios {
  with_printer(() => {
    refused = run_command("run 6 lp")
    _lock = io.lock("bench/")
    expect run_command("run --wait 0s 6 lp") == refused

    job = start_and_wait("run --wait 1s 1 lp", 500ms)
    write_file("bench/line.json", "")
    expect job.wait_for_exit(2s) == 125 and job.stderr().contains("damaged")
  })
}

test "whatever fails, a job that gives up has run nothing and paid nothing" with scenarios {
  with_printer(() => {
    expect run_command("setup --interval 1h --burst 5").exit_code == 0
    wait(3h)
    results = simulate(() => tasks.map(["0s", "1s"], time => run_command("run --wait {time} 4 lp")))
    expect results.all(result => result.exit_code != 0 and result.stdout == "")
    expect run_command("run --wait 0s 3 lp").exit_code == 0
  })
}

table Fate   | arguments: Str   | exit_code: Int {
  prints     | "1 lp"           | 0
  is_refused | "5 lp"           | 125
  gives_up   | "--wait 2s 1 lp" | 124
}

// Waits until this many jobs are waiting, and returns the number of the last one's process.
fn wait_for_line_of(count: Int) -> Pid {
  while saved_line().waiting.size < count { wait(5ms) }
  saved_line().waiting[count - 1].process.pid
}

// Queues these behind a command, and lowers the burst. Returns how long the job after them waits.
fn ms_waited_behind(fates: [Fate], are_messages_blocked: Bool) -> Int {
  expect run_command("setup --interval 1ms --burst 5").exit_code == 0
  holder = start_and_wait("run 1 lp 999", 500ms)
  var jobs = List<HostProcess>()
  for fate in fates {
    jobs.push(queue(fate.arguments))
    pid = wait_for_line_of(jobs.size)
    if are_messages_blocked and fate is not :prints { Proc.lingering.push(pid) }
  }

  last = queue("1 lp")
  _ = wait_for_line_of(jobs.size + 1)
  start = uptime_ms()
  expect run_command("setup --interval 1ms --burst 4").exit_code == 0
  wait(2500ms)
  holder.signal(:kill)
  for place, fate in fates { expect jobs[place].wait_for_exit(1h) == fate.exit_code }
  ms_let_go(last) - start
}

fn expect_nobody_held_up(fates: [Fate]) {
  at_bench(() => {
    usual = ms_waited_behind(fates, are_messages_blocked: false)
    expect ms_waited_behind(fates, are_messages_blocked: true) < usual + 1000
  })
}

test "jobs that have left hold nobody up, though they're still there" (fates: [Fate; 6])
    with scenarios {
  expect_nobody_held_up(fates)
}

test "the delays don't add up along a line of jobs that have left" with scenarios {
  expect_nobody_held_up(List.filled(20, each(Fate.is_refused, Fate.gives_up)))
}

// Starts a piece's wrapper as `feed` does, and gives it the first `sent` bytes of its label.
fn start_piece(copies: Int, sent: Int = 6) -> HostProcess {
  piece = start_command("piece --size 6 {copies} lp")
  piece.type_text("^XA^XZ"[..sent])
  wait(100ms)
  piece
}

test "a piece waits for its copies, and is its command's input" with scenarios {
  with_printer(() => {
    piece = start_piece(3)
    expect status().ends_with("4000001       3   0s  lp\n")
    expect piece.wait_for_exit(1m) == 0
    expect piece.stdout().starts_with("^XA^XZ30")
  })
}

test "a piece that's called off leaves at once, and costs nothing" with scenarios {
  with_printer(() => {
    wait(2s)
    piece = start_piece(5, sent: each(0, 3, 6))
    piece.close_input()
    expect piece.wait_for_exit(10ms) == 130
    expect piece.stdout() == "" and piece.stderr() == ""
    expect status() == idle_with(2)
  })
}

// A batch of one-copy labels, which hold the letters from a on.
fn batch_of(count: Int) -> Text {
  List.filled_by(count, n => "^XA{Char(u8(97 + n))}^XZ").join("")
}

fn start_feed(arguments: Str, input: Str) -> HostProcess {
  process = start_command("feed {arguments}")
  process.type_text(input)
  process.close_input()
  wait(100ms)
  process
}

// Each piece that a feed has sent, with the whole second of uptime in which its command started.
fn pieces_sent(process: HostProcess) -> List<(Text, Int)> {
  process.stdout().lines().map(row => {
    (piece, some(ms)) = row.cut_last('Z') else panic("it wasn't given a label")
    ("{piece}Z", (ms.to_int() else panic("it didn't print the time")) / 1000)
  })
}

fn stopped_at(number: Int, total: Int) -> Text {
  "label-pacer: stopped at label {number} of {total}, "
    + "so check the printer and go on with --from {number}\n"
}

test "a batch goes in pieces, each when the bucket has its copies" with scenarios {
  with_printer(() => {
    job = start_feed("--from 2 -- lp", batch_of(4) + "^XAe^PQ4^XZ")
    expect status().ends_with("2   0s  lp\n")
    expect job.wait_for_exit(1m) == 0 and job.stderr() == ""
    expect pieces_sent(job) == [("^XAb^XZ^XAc^XZ", 2), ("^XAd^XZ", 3), ("^XAe^PQ4^XZ", 7)]
  })
}

test "a batch that can't be fed is refused, and costs no labels" with scenarios {
  with_printer(() => {
    wait(1m)
    (arguments, input, message) = each(
      ("lp", "text", "the input has no label, which would start with ^XA"),
      ("lp", "^XA^XZ^XA", "label 2 has no ^XZ, so the input may have been cut short"),
      ("lp", "^XA^XZ^XA^PQ6^XZ", "label 2 has more copies than the burst, which is 5"),
      ("--piece 6 lp", "^XA^XZ", "--piece has to be from 1 to the burst, which is 5"),
      ("--from 0 lp", "^XA^XZ", "--from has to be a label's number, from 1 to 1"),
      ("--from 2 lp", "^XA^XZ", "--from has to be a label's number, from 1 to 1"),
    )

    expect run_command("feed {arguments}", input) == refusal(message)
    expect run_command("feed {each("--piece 0 lp", "--", "")}", "^XA^XZ").exit_code == 125
    expect status() == idle_with(5)
  })
}

test "what run refuses at once, feed does before its input has ended" with scenarios {
  with_printer(() => {
    wait(1m)
    _ = queue("1 lp 30")
    wait(1s)
    (prefix, program) = each(("", "lq"), ("--dir other", "lp"), (running_job_variable()[..], "lp"))
    refused = run_command("{prefix} run 1 {program}")
    job = start_command("{prefix} feed {program}")
    expect job.wait_for_exit(1s) == refused.exit_code and job.stderr() == refused.stderr
  })
}

test "a slow producer holds nobody up, and the pieces go by the burst at its end" with scenarios {
  with_printer(() => {
    job = start_command("feed lp")
    job.type_text(batch_of(4))
    wait(1m)
    expect status() == idle_with(5)
    expect run_command("setup --interval 1s --burst 8").exit_code == 0
    job.close_input()
    expect job.wait_for_exit(1m) == 0
    expect pieces_sent(job) == [(batch_of(4), 64)]
  })
}

test "two batches and a reprint take turns" with scenarios {
  with_printer(() => {
    wait(1m)
    (first, second) = (start_feed("lp 10", batch_of(4)), start_feed("lp 10", batch_of(4)))
    expect seconds_let_go([queue("1 lp 10")], 0) == [80]
    expect first.wait_for_exit(1m) == 0 and second.wait_for_exit(1m) == 0
    expect pieces_sent(first).map(piece => piece.1) == [60, 90]
    expect pieces_sent(second).map(piece => piece.1) == [70, 100]
  })
}

test "a batch stops at a piece that no longer fits the burst" with scenarios {
  with_printer(() => {
    job = start_feed("--piece 4 lp", batch_of(9))
    wait(5s)
    expect run_command("setup --interval 1s --burst 3").exit_code == 0
    expect job.wait_for_exit(1m) == 125
    expect pieces_sent(job) == [(batch_of(4), 4)]
    expect job.stderr()
      == "label-pacer: the burst is now 3, so a piece of 4 no longer fits\n" + stopped_at(5, 9)
  })
}

test "a batch stops if a piece can't be started or kept" with scenarios {
  with_printer(() => {
    job = start_feed("lp 10", batch_of(5))
    wait(5s)
    if each(false, true) {
      exec.Exec.spawn.answer_next(:failed(:too_many))
    } else {
      set_disk_fault(:full)
    }

    expect job.wait_for_exit(1m) == 125
    expect pieces_sent(job) == [(batch_of(2), 2)]
    expect job.stderr().lines().size == 2 and job.stderr().ends_with(stopped_at(3, 5))
  })
}

// A simulated kill doesn't wake the pipe's reader, so here it's the last look that stops the piece.
// test/feed_signals.py checks that it leaves the line at once, without paying.
test "no piece starts once feed has been killed" with scenarios {
  with_printer(() => {
    job = start_feed("lp", batch_of(5))
    wait(3s)
    job.signal(each(:kill, :quit))
    wait(1m)
    expect pieces_sent(job) == [(batch_of(2), 2)]
  })
}

test "a running piece keeps the printer though feed has been killed" with scenarios {
  with_printer(() => {
    job = start_feed("lp 30", batch_of(5))
    wait(3s)
    job.signal(each(:kill, :quit))
    expect seconds_let_go([queue("1 lp")], 0) == [32]
    wait(1m)
    expect pieces_sent(job) == [(batch_of(2), 2)]
  })
}

const stop_signals: List<SignalKind> = [:int, :term, :hup]

test "a stop signal calls off a waiting piece, which costs nothing" with scenarios {
  signal = each(stop_signals)
  with_printer(() => {
    job = start_feed("lp", batch_of(5))
    wait(3s)
    job.signal(signal)
    expect job.wait_for_exit(100ms) == 128 + signal.number and job.stderr() == stopped_at(3, 5)
    expect status() == idle_with(1)
    wait(1m)
    expect pieces_sent(job) == [(batch_of(2), 2)]
  })
}

test "after a stop signal, a running piece that succeeds counts as sent" with scenarios {
  signal = each(stop_signals)
  (count, exit_code, message) = each((5, 128 + signal.number, stopped_at(3, 5)), (2, 0, ""))
  with_printer(() => {
    job = start_feed("lp 30", batch_of(count))
    for _ in 0..each(1, 2) {
      wait(3s)
      job.signal(signal)
    }

    expect job.wait_for_exit(1m) == exit_code and job.stderr() == message
    expect uptime_ms() / 1000 == 32 and pieces_sent(job) == [(batch_of(2), 2)]
  })
}

type StopSignal = SignalKind where it is :int | :term | :hup
type Pause = Duration where 0s <= it <= 1500ms

// Sends each signal after its pause. `feed` dies of one of them, and going on from the label that
// it names sends just the rest.
fn expect_batch_can_go_on(command: Str, signals: [(Pause, StopSignal)]) {
  with_printer(() => {
    wait(1m)
    job = start_feed("--piece 1 {command}", batch_of(7))
    for (pause, signal) in signals {
      wait(pause)
      job.signal(signal)
    }

    exit_code = job.wait_for_exit(1s)
    expect signals.any(((_, signal)) => exit_code == 128 + signal.number)
    next = pieces_sent(job).size + 1
    expect job.stderr() == stopped_at(next, 7)

    rest = start_feed("--from {next} lp", batch_of(7))
    expect rest.wait_for_exit(1m) == 0
    expect (pieces_sent(job) + pieces_sent(rest)).map(piece => piece.0).join("") == batch_of(7)
  })
}

test "whenever Ctrl-C comes, going on from the label that's named sends the rest" with scenarios {
  expect_batch_can_go_on("lp", [(each(0..60) * 3ms, :int)])
}

test "whichever signals stop a batch, and whenever, it says where to go on" (
  signals: [(Pause, StopSignal); 3],
  is_slow: Bool,
) with scenarios {
  expect_batch_can_go_on(if is_slow { "lp 1" } else { "lp" }, signals)
}

test "whatever fails while feeding, what's sent is the batch's start, at the pace" with scenarios {
  with_printer(() => {
    result = simulate(() => run_command("feed --piece 1 lp", batch_of(2)))
    rows = result.stdout.lines().filter(row => row.size > 7)
    for index, row in rows {
      expect row[..7] == batch_of(2)[index * 7..index * 7 + 7]
      expect row[7..].to_int() is some(ms) and ms >= 1000 * (index + 1)
    }

    if result.exit_code == 0 { expect rows.size == 2 }

    // A label is never skipped, though one that may have been sent is named again.
    if result.stderr.ends_with(stopped_at(2, 2)) { expect rows.size >= 1 }
    expect run_command("run 1 lp").exit_code == 0
  })
}
