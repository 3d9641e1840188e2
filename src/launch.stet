// Runs the caller's command in this very process. It therefore has the caller's streams and
// signals, its exit status is ours, and /proc shows the job as alive for just as long as it runs.
import exec { Exec }
import io
import system
import ./line { Job }

pub type Words = List<Text> where it.size > 0

pub type Failure =
  | cannot_run(program: Text, reason: system.FsError)
  | not_checked(program: Text)
  | not_started(program: Text)

// One process may be several jobs, on different printers, so the time tells them apart.
pub fn mark(job: Job) -> Text { "{job.process.pid}:{job.process.started}:{job.joined}" }

// The marks of all the jobs that this wrapper is inside, on any printer, outermost first.
fn inherited_marks() -> List<Text> {
  inherited = Env.get("LABEL_PACER_JOB") else return []
  "{inherited}".words().map(word => Text(word))
}

// Returns true if this wrapper was started by the job's command, however indirectly.
pub fn is_part_of(job: Job) -> Bool { inherited_marks().has(mark(job)) }

// A mistyped command shouldn't wait in line, or use up labels.
pub fn check(words: Words) {
  match Launcher.check(words) {
    :found => {}
    :failed(reason) => fail Failure.cannot_run(words[0], reason)
    :timed_out | :canceled | :malformed => fail Failure.not_checked(words[0])
  }
}

// Replaces this process with the job's command, whose input is the piece if there is one.
pub fn become_command(words: Words, job: Job, piece: read io.File?) -> never {
  match Launcher.replace(words, job, piece) {
    :failed(reason) => fail Failure.cannot_run(words[0], reason)
    :timed_out | :canceled | :malformed => fail Failure.not_started(words[0])
  }
}

pub port Launcher {
  // Says why the command couldn't be started, if that can be told without trying.
  check(words: Words) within forever -> found | failed(system.FsError)

  // Only returns if the command couldn't be started. It reads `input`, or else our standard input.
  replace(words: Words, job: Job, input: read io.File?) within forever -> failed(system.FsError)
}

default Launcher = ThisProcess {}

data ThisProcess {}

ThisProcess is Launcher {
  fn check(self, words: Words) -> Launcher.check {
    exec.check_exists(exec.any_program(words[0], words[1..])) catch e { return :failed(e) }
    :found
  }

  fn replace(self, words: Words, job: Job, input: read io.File?) -> Launcher.replace {
    marks = inherited_marks() + [mark(job)]
    var options = exec.Start {
      passes_inherited_fds: true,
      env: [exec.Variable { name: "LABEL_PACER_JOB", value: marks.join(" ") }],
    }

    if input is some(file) {
      match Exec.from_file(file.handle, 0) {
        :ok(stream) => options.input = :conn(stream.into_id())
        :failed(reason) => return :failed(reason)
      }
    }

    reason = exec.replace(exec.any_program(words[0], words[1..]), options)
    if reason is not :invalid { return :failed(reason) }

    // The kernel won't run a script that has no #! line, but the caller's shell would have.
    shell_words: List<Text> = ["-c", `exec "$@"`, "label-pacer"]
    :failed(exec.replace(exec.any_program("/bin/sh", shell_words + words), options))
  }
}
