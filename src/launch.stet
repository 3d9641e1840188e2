// Runs the caller's command in this very process. It therefore has the caller's streams and
// signals, its exit status is ours, and /proc shows the job as alive for just as long as it runs.
import exec
import system

pub type Words = List<Text> where it.size > 0

pub port Launcher {
  // Says why the command couldn't be started, if that can be told without trying.
  check(words: Words) within forever -> found | failed(system.FsError)

  // Only returns if the command couldn't be started.
  replace(words: Words) within forever -> failed(system.FsError)
}

default Launcher = ThisProcess {}

data ThisProcess {}

ThisProcess is Launcher {
  fn check(self, words: Words) -> Launcher.check {
    exec.check_exists(exec.any_program(words[0], words[1..])) catch e { return :failed(e) }
    :found
  }

  fn replace(self, words: Words) -> Launcher.replace {
    options = exec.Start { passes_inherited_fds: true }
    :failed(exec.replace(exec.any_program(words[0], words[1..]), options))
  }
}
