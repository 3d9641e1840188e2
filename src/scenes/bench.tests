// What the scenes share. A scene runs the real main on a simulated machine, where /proc and the
// print command are our fakes.
import io
import json
import tasks
import unix { Process }
import server/scenarios {
  CommandResult, HostProcess, read_file, run_command, start_command, wait, write_file,
}
import ../launch { Launcher, Words }
import ../line { Job, Line, Pid }
import ../machine { Proc }
import ../main

// `strangers` are numbers that have been given to processes that started later than any wrapper.
// They show as asleep for the first `reads_until_change` reads, and then in `later_state`.
// `lingering` wrappers still show after they've exited, as they would if their message were
// blocked.
pub shared type FakeProc {
  pub strangers: List<Pid> = [],
  pub lingering: List<Pid> = [],
  pub reads_until_change: Int = 0,
  pub later_state: Text = "S",
  pub unreadable: Text = "",
}

pub FakeProc is Proc {
  fn boot_id(self) -> Proc.boot_id {
    if @unreadable == "boot_id" { :failed(io.error("/proc", :missing)) } else { :ok("boot-1") }
  }

  fn stat(edit self, pid: Pid) -> Proc.stat {
    if @unreadable == "stat" { return :failed(io.error("/proc", :missing)) }
    is_stranger = @strangers.has(pid)
    if not (is_stranger or @lingering.has(pid) or Process.is_alive(pid)) { return :missing }
    started = if is_stranger { 900 } else { 500 }
    if is_stranger { @reads_until_change -= 1 }
    state = if is_stranger and @reads_until_change < 0 { @later_state[..] } else { "S" }
    rest = "{started} 0 0 0 0 0 0 0 0 0 0 0 0\n"
    :found("{pid} (lp) {state} 0 1 1 0 -1 0 0 0 0 0 0 0 0 0 20 0 1 0 {rest}".into_bytes())
  }
}

// `lp SECONDS` prints the uptime in milliseconds, and takes that long. If it's given a piece, it
// prints that first, on the same line.
pub data FakeLauncher {}

pub FakeLauncher is Launcher {
  fn check(self, words: Words) -> Launcher.check {
    if words[0] == "lp" { :found } else { :failed(:missing) }
  }

  fn replace(self, words: Words, _job: Job, input: read io.File?) -> Launcher.replace {
    piece = if input is some(file) {
      file.read_all() catch e { return :failed(:other) }
    } else {
      []
    }

    Console.print("{piece.utf8_lossy()}{uptime_ms()}")
    _ = tasks.sleep(1s * (words.get(1)?.to_int() else 0))
    tasks.quit(0)
  }
}

with Proc = FakeProc {}, Launcher = FakeLauncher {}

pub fn at_bench(scene: fn()) {
  scenarios.run(
    main.main,
    autostart: false,
    settings: ["LABEL_PACER_DIR=bench"],
    other_programs: _ => main.main(),
    scene,
  )
}

// The printer takes five labels at once, and then one a second. Its bucket starts empty.
pub fn with_printer(scene: fn()) {
  at_bench(() => {
    expect run_command("setup --interval 1s --burst 5") == CommandResult {}
    scene()
  })
}

pub fn uptime_ms() -> Int { Process.read_clock(:since_boot) / 1_000_000 }

pub fn start_and_wait(arguments: Str, time: Duration) -> HostProcess {
  process = start_command(arguments)
  wait(time)
  process
}

// Starts a job, and gives it a head start on whatever comes next.
pub fn queue(arguments: Str) -> HostProcess { start_and_wait("run {arguments}", 10ms) }

// The uptime in milliseconds at which the wrapper's command started, once it has ended.
pub fn ms_let_go(process: HostProcess) -> Int {
  expect process.wait_for_exit(1h) == 0
  process.stdout().trim().to_int() else panic("it didn't print")
}

// Waits for the wrappers, and returns how many whole seconds after `start_ms` each was let go.
pub fn seconds_let_go(processes: [HostProcess], start_ms: Int) -> List<Int> {
  processes.map(process => (ms_let_go(process) - start_ms) / 1000)
}

pub fn status() -> Text { run_command("status").stdout }

pub fn idle_with(labels: Int) -> Text {
  "{labels} of 5 labels available, and one more every 1s\nnobody is in line\n"
}

pub fn refusal(message: Str, exit_code: Int = 125) -> CommandResult {
  CommandResult { exit_code, stderr: "label-pacer: {message}\n" }
}

pub fn saved_line() -> Line {
  saved = read_file("bench/line.json") else panic("it's been set up")
  json.decode_saved<Line>(saved.bytes)
}

// The variable that the command would get, for the job that the file shows as running.
pub fn running_job_variable() -> Text {
  job = saved_line().running else panic("a job is running")
  "LABEL_PACER_JOB={launch.mark(job)}"
}

// A one-label job whose process is one of the strangers, and so never asks for itself.
fn strangers_job(pid: Pid) -> Text {
  Proc.strangers.push(pid)
  `{"process":{"pid":` + "{pid}" + `,"started":900},"labels":1,"program":"lp","joined":0}`
}

// Writes line.json, with a burst of 5. The format is spelled out, so that a change is noticed.
pub fn leave_line(boot: Str, interval: Duration, empty_at: Int, running: Pid?, waiting: [Pid]) {
  limit = `{"interval":` + "{interval.micros()}" + `,"burst":5}`
  fields: List<Text> = [
    `"boot":"` + boot + `"`,
    `"bucket":{"limit":` + limit + `,"empty_at":` + "{empty_at}" + "}",
    `"running":` + if running is some(pid) { strangers_job(pid) } else { "null" },
    `"waiting":[` + waiting.map(pid => strangers_job(pid)).join(",") + "]",
  ]

  write_file("bench/line.json", `{` + fields.join(",") + "}")
}

// A scene begins just after a boot. The job in this file has the number and start time of a process
// that's alive now.
pub fn leave_file_from_earlier_boot() {
  leave_line("boot-0", 1s, empty_at: each(0, 999_000_000), running: 7, waiting: [7])
}

// A batch of one-copy labels, which hold the letters from a on.
pub fn batch_of(count: Int) -> Text {
  List.filled_by(count, n => "^XA{Char(u8(97 + n))}^XZ").join("")
}

pub fn start_feed(arguments: Str, input: Str) -> HostProcess {
  process = start_command("feed {arguments}")
  process.type_text(input)
  process.close_input()
  wait(100ms)
  process
}

// Each piece that a feed has sent, with the whole second of uptime in which its command started.
pub fn pieces_sent(process: HostProcess) -> List<(Text, Int)> {
  process.stdout().lines().map(row => {
    (piece, some(ms)) = row.cut_last('Z') else panic("it wasn't given a label")
    ("{piece}Z", (ms.to_int() else panic("it didn't print the time")) / 1000)
  })
}

pub fn stopped_at(number: Int, total: Int) -> Text {
  "label-pacer: stopped at label {number} of {total}, "
    + "so check the printer and go on with --from {number}\n"
}
