import system { FakeDisk }

with Fs, Disk, FileInfo, FileControl = FakeDisk.new()

const watched = ProcessId { pid: 77, started: 8983 }

fn show(state: Str, name: [u8] = "lp", threads: Int = 1, started: Int = 8983) {
  rest = "2396 2396 1520 0 -1 4194304 102 0 0 0 0 0 0 0 20 0 {threads} 0 {started} 3133440 393\n"
  Fs.files["/proc/77/stat"] = concat(["77 (", name, ") {state} {rest}"])
}

test "the boot is known by the id that the kernel draws at each one" {
  id = each("3f2a9c1e-0b7d-4e55-9a10-6c2d8e4f7a01", "3f2a9c1e-0b7d-4e55-9a10-6c2d8e4f7a02")
  Fs.files["/proc/sys/kernel/random/boot_id"] = "{id}\n".into_bytes()
  Process.read_clock.answer_next(7_000_999)
  expect now() == Now { boot: id, uptime: 7000 }
}

test "a boot id that can't be read isn't guessed" { expect now() fails io.Error { .. } }

test "a process is alive whatever it's called" (name: List<u8>) {
  show(each("R", "S", "D"), concat([name, each("", ") Z 1 (", "\n")]))
  expect health_of(watched) == :alive
}

test "a process that isn't there is gone" { expect health_of(watched) == :gone }

test "another process with the same number isn't the one that we knew" {
  show("S", started: 8984)
  expect health_of(watched) == :gone
}

test "a process is suspended after Ctrl-Z" {
  show("T")
  expect health_of(watched) == :suspended
}

test "a zombie is gone, unless it still has threads" {
  show("Z")
  expect health_of(watched) == :gone
  show("Z", threads: 2)
  expect health_of(watched) == :alive
}

// What a read gives if the thread that it's about is removed meanwhile.
fn show_once_half_gone(state: Str) {
  rest = "0 -1 -1 0 -1 4194316 0 0 0 0 0 0 0 0 20 0 0 0 8983 0 0\n"
  Fs.read.answer_next(:ok("77 (lp) {state} {rest}".into_bytes()))
}

test "a process is alive though its first thread is removed as we look" {
  show("R")
  show_once_half_gone("Z")
  expect health_of(watched) == :alive
}

test "a read that fails as the process ends is tried again" {
  Fs.read.answer_next(:failed(:other))
  expect health_of(watched) == :gone
}

test "a process that /proc hides counts as gone" {
  show("S")
  for _ in 0..2 { Fs.read.answer_next(:failed(:denied)) }
  expect health_of(watched) == :gone
}

test "a process isn't taken for dead because its entry can't be read" {
  show("S")
  for _ in 0..2 { Fs.read.answer_next(:failed(:other)) }
  expect health_of(watched) fails io.Error { .. }
}

test "a process isn't taken for dead because its entry can't be understood" {
  Fs.files["/proc/77/stat"] = "77 (lp) S 1"
  expect health_of(watched) fails error.Error { .. }
}

fn show_child(pid: Pid, parent: Int, started: Int = 9000) {
  rest = "1 1 0 -1 0 0 0 0 0 0 0 0 0 20 0 1 0 {started} 0 0\n"
  Fs.files["/proc/{pid}/stat"] = "{pid} (sh) S {parent} {rest}".into_bytes()
}

// It joined in tick 8999.
const watched_job = Job { process: watched, labels: 1, program: "lp", joined: 89_995_000 }

test "a process descends from itself and those above it, and from no others" {
  show("S")
  show_child(78, parent: 77)
  show_child(79, parent: 78)
  show_child(80, parent: each(0, 1, 81))
  show_child(1, parent: 0)
  expect descends_from(each(77, 78, 79), watched_job)
  expect not descends_from(80, watched_job)
  expect not descends_from(79, Job { ..watched_job, process: ProcessId { ..watched, started: 5 } })
}

test "a child from before the job isn't the job's, and nor is what that child starts later" {
  show("S")
  show_child(78, parent: 77, started: each(8983, 8999))
  show_child(79, parent: 78)
  expect not descends_from(each(78, 79), watched_job)
  expect tick_after_joining(watched_job) == 90_000_000
}

table State | letter: Str {
  running   | "R"
  asleep    | "S"
  stopped   | "T"
  zombie    | "Z"
  dead      | "X"
}

test "entries that are half gone change no answer" (state: State, glimpses: List<State>) {
  show_child(2396, parent: 0)
  if each(false, true) { show(state.letter, threads: each(1, 2)) }
  parent_job = Job { ..watched_job, process: ProcessId { pid: 2396, started: 9000 }, joined: 0 }
  (health, parent, is_inside) = (health_of(watched), parent_of(77), descends_from(77, parent_job))

  for glimpse in glimpses { show_once_half_gone(glimpse.letter) }
  match each(0..3) {
    0 => expect health_of(watched) == health
    1 => expect parent_of(77) == parent
    else => expect descends_from(77, parent_job) == is_inside
  }
}
