// Runs the caller's command in this very process. It therefore has the caller's streams and
// signals, its exit status is ours, and /proc shows the job as alive for just as long as it runs.
import exec
import system
import ./line { ProcessId }

pub type Words = List<Text> where it.size > 0

fn mark(process: ProcessId) -> Text { "{process.pid}:{process.started}" }

// The marks of all the jobs that this wrapper is inside, on any printer, outermost first.
fn inherited_marks() -> List<Text> {
  inherited = Env.get("LABEL_PACER_JOB") else return []
  "{inherited}".words().map(word => Text(word))
}

// Returns true if this wrapper was started by the command that runs in `process`, however
// indirectly.
pub fn is_part_of(process: ProcessId) -> Bool { inherited_marks().has(mark(process)) }

pub port Launcher {
  // Says why the command couldn't be started, if that can be told without trying.
  check(words: Words) within forever -> found | failed(system.FsError)

  // Only returns if the command couldn't be started.
  replace(words: Words, process: ProcessId) within forever -> failed(system.FsError)
}

default Launcher = ThisProcess {}

data ThisProcess {}

ThisProcess is Launcher {
  fn check(self, words: Words) -> Launcher.check {
    exec.check_exists(exec.any_program(words[0], words[1..])) catch e { return :failed(e) }
    :found
  }

  fn replace(self, words: Words, process: ProcessId) -> Launcher.replace {
    marks = inherited_marks() + [mark(process)]
    options = exec.Start {
      passes_inherited_fds: true,
      env: [exec.Variable { name: "LABEL_PACER_JOB", value: marks.join(" ") }],
    }

    reason = exec.replace(exec.any_program(words[0], words[1..]), options)
    if reason is not :invalid { return :failed(reason) }

    // The kernel won't run a script that has no #! line, but the caller's shell would have.
    shell_words: List<Text> = ["-c", `exec "$@"`, "label-pacer"]
    :failed(exec.replace(exec.any_program("/bin/sh", shell_words + words), options))
  }
}
