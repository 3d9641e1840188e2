// A job's life, from the command line to the start of its command. A job is this very process,
// which becomes that command. `run` is the caller's own job, and `run_piece` is one of `feed`'s.
import ./bucket { Labels }
import ./handover
import ./launch { Launcher, Words }
import ./line { Deadline, Job }
import ./lookout
import ./machine
import ./nesting
import ./options { Run }
import ./store
import ./timing
import ./turn

// Makes this process a job, unless its command can't run or it would wait for itself.
fn new_job(folder: Path, labels: Labels, words: Words) -> Job {
  launch.check(words)
  process = machine.this_process()
  job = Job { process, labels, program: words[0], joined: machine.now().uptime }
  nesting.refuse_if_inside_running_job(folder, process.pid)
  job
}

// Returns once the job's command may start.
fn take_printer(folder: Path, job: Job, deadline: Deadline) {
  turn.wait_for_turn(folder, job, deadline)
  lookout.post(folder, job.process)
  timing.sleep_until(machine.tick_after_joining(job))
}

// The job is this very process, and asks for all the labels that it was told of.
spec fn is_own(job: Job, labels: Labels) -> Bool {
  job.labels == labels and last machine.this_process() returned job.process
}

// The command gets our standard input, and the wait may have a time limit.
pub fn run(folder: Path, labels: Labels, rest: [Text], how: Run) -> never {
  claim before turn.wait_for_turn(printer, job, deadline) {
    printer == folder and is_own(job, labels) and last Run.deadline(how) returned deadline
  }

  // A job that gives up was never let go, so it has paid nothing, and its command never started.
  claim if fails turn.GaveUp(_) {
    store.ask never returned :go and Launcher.replace never called
  }

  // It only gives up if it has a deadline, and the clock has reached that.
  claim if fails turn.GaveUp(_) {
    last Run.deadline(how) returned deadline and timing.has_come(deadline)
  }

  deadline = how.deadline()
  words = options.command_in(rest)
  job = new_job(folder, labels, words)
  take_printer(folder, job, deadline)
  launch.become_command(words, job, piece: none)
}

// The command gets the piece that `feed` sends us, and the wait lasts as long as `feed` wants that.
pub fn run_piece(folder: Path, size: Size, copies: Labels, rest: [Text]) -> never {
  claim before turn.wait_for_turn(printer, job, deadline) {
    printer == folder and is_own(job, copies) and deadline is :endless
  }

  claim never fails turn.GaveUp(_)

  piece = handover.receive(folder, size)
  words = options.command_in(rest)
  job = new_job(folder, copies, words)
  handover.while_wanted(() => take_printer(folder, job, :endless)) catch turn.TooLarge(e) {
    fail handover.NoLongerFits { copies, burst: e.burst }
  }

  launch.become_command(words, job, piece)
}
