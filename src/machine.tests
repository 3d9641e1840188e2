import system { FakeDisk }

with Fs, Disk, FileInfo, FileControl = FakeDisk.new()

const watched = ProcessId { pid: 77, started: 8983 }

fn show(state: Str, name: [u8] = "lp", threads: Int = 1, started: Int = 8983) {
  rest = "2396 2396 1520 0 -1 4194304 102 0 0 0 0 0 0 0 20 0 {threads} 0 {started} 3133440 393\n"
  Fs.files["/proc/77/stat"] = concat(["77 (", name, ") {state} {rest}"])
}

test "a process is alive whatever it's called" (name: List<u8>) {
  show(each("R", "S", "D"), concat([name, each("", ") Z 1 (", "\n")]))
  expect health_of(watched) == :alive
}

test "a process that isn't there is gone" { expect health_of(watched) == :gone }

test "another process with the same number isn't the one that we knew" {
  show("S", started: 8984)
  expect health_of(watched) == :gone
}

test "a process is suspended after Ctrl-Z" {
  show("T")
  expect health_of(watched) == :suspended
}

test "a zombie is gone, unless it still has threads" {
  show("Z")
  expect health_of(watched) == :gone
  show("Z", threads: 2)
  expect health_of(watched) == :alive
}

test "a read that fails as the process ends is tried again" {
  Fs.read.answer_next(:failed(:other))
  expect health_of(watched) == :gone
}

test "a process isn't taken for dead because its entry can't be understood" {
  Fs.files["/proc/77/stat"] = "77 (lp) S 1"
  expect health_of(watched) fails error.Error { .. }
}
