// The `status` command, which takes no lock and saves nothing.
import io
import unicode
import ./line { Census, Job, Line, Now }
import ./machine
import ./store

fn row(place: Str, job: Job, now: Now, census: Census) -> List<Text> {
  age = Duration.from_seconds((now.uptime - job.joined) / 1_000_000)
  note = if census.suspended.has(job.process) { " (suspended)" } else { "" }
  [place, "{job.process.pid}", "{job.labels}", "{age}", "{job.program}{note}"]
}

// `line` has to have caught up with `now`.
fn report(line: Line, now: Now, census: Census) -> Text {
  limit = line.bucket.limit
  heading = "{line.available(now)} of {limit.burst.with_noun("label", "labels")} "
    + "available, and one more every {limit.interval * 1us}\n"
  if line.jobs().is_empty() { return heading + "nobody is in line\n" }

  var rows: List<List<Text>> = [["PLACE", "PID", "LABELS", "AGE", "PROGRAM"]]
  if line.running is some(job) { rows.push(row("running", job, now, census)) }
  for index, job in line.waiting { rows.push(row("{index + 1}", job, now, census)) }
  heading + unicode.format_table(rows, [:left, :right, :right, :right, :left])
}

pub fn show(folder: Path) {
  var line = store.load(folder)
  now = machine.now()
  census = machine.census(line.jobs())
  line.catch_up(now, census)
  io.write_stdout(report(line, now, census))
}
