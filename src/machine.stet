// What Linux says about the time, the boot and other processes.
import error
import io
import unix { Process, SignalKind }
import ./bucket { Uptime }
import ./line { Census, Job, Now, Pid, ProcessId }

pub port Proc {
  boot_id() within forever -> ok(Text) | failed(io.Error)
  stat(pid: Pid) within forever -> found(List<u8>) | missing | failed(io.Error)
}

default Proc = ProcFolder {}

data ProcFolder {}

ProcFolder is Proc {
  fn boot_id(self) -> Proc.boot_id {
    :ok(io.read_text("/proc/sys/kernel/random/boot_id").trim()) catch e { :failed(e) }
  }

  fn stat(self, pid: Pid) -> Proc.stat {
    // A process that ends between the open and the read gives an error. The next open finds it
    // gone.
    :found(read_stat(pid) catch _ { read_stat(pid) }) catch e {
      if e.reason is :missing | :denied { :missing } else { :failed(e) }
    }
  }
}

fn read_stat(pid: Pid) -> List<u8> { io.read("/proc/{pid}/stat") }

pub type Health = alive | suspended | gone

data Stat { health: Health, parent: Pid?, threads: Int, started: Int, ignored_signals: Int? }

// Reads "PID (NAME) STATE PARENT …", as in proc(5). A name may have any bytes in it, even ") ".
fn parse_stat(contents: [u8]) -> Stat? {
  fields = (try contents.cut_last(')').1).words().list()
  state = try fields.get(0)
  parent = Pid.of(try fields.get(1)?.to_int())  // The first process has 0 here.
  threads = try fields.get(17)?.to_int()
  started = try fields.get(19)?.to_int()

  // A zombie has ended, though its parent hasn't noticed. But a process also shows as one while
  // other threads outlive its first.
  has_ended = (state == "Z" or state == "X") and threads <= 1
  health: Health = if has_ended { :gone } else if state == "T" { :suspended } else { :alive }
  Stat { health, parent, threads, started, ignored_signals: fields.get(30)?.to_int() }
}

fn stat_of(pid: Pid) -> Stat? {
  // An error or an entry that makes no sense isn't taken for a death.
  claim if succeeds { (result is none) == last Proc.stat(pid) returned :missing }

  loop {
    stat = match Proc.stat(pid) {
      :found(contents) => parse_stat(contents) else fail error.other("can't parse /proc/{pid}/stat")
      :missing => return none
      :failed(e) => fail e
      :timed_out | :canceled | :malformed => fail error.other("/proc didn't answer")
    }

    // An entry has no threads if the first one was removed during the read. Either the process was
    // collected, or another of its threads called exec and took over. The next read says which.
    if stat.threads > 0 { return stat }
  }
}

pub fn now() -> Now {
  // The boot is the kernel's, and the time is since that boot, so the date plays no part.
  claim if succeeds {
    last Proc.boot_id() returned :ok(result.boot)
      and last Process.read_clock(:since_boot) returned nanos
      and result.uptime == nanos / 1000
  }

  boot = match Proc.boot_id() {
    :ok(id) => id
    :failed(e) => fail e
    :timed_out | :canceled | :malformed => fail error.other("/proc didn't answer")
  }

  uptime = Uptime.of(Process.read_clock(:since_boot) / 1000) else panic("uptime is never negative")
  Now { boot, uptime }
}

pub fn this_process() -> ProcessId {
  pid = Process.pid()
  stat = stat_of(pid) else fail error.other("/proc doesn't show this process")
  ProcessId { pid, started: stat.started }
}

pub fn parent_of(pid: Pid) -> Pid? { stat_of(pid)?.parent }

// Returns true if this process ignores the signal. /proc only has a bit for each of the first 31.
pub fn ignores(signal: SignalKind) -> Bool {
  require signal.number <= 31

  ignored = stat_of(Process.pid())?.ignored_signals
    else fail error.other("/proc doesn't show this process's signals")
  ((ignored >> (signal.number - 1)) & 1) == 1
}

// /proc gives start times in ticks since the boot, of this many microseconds each.
const tick = 10_000

// The uptime from which /proc shows a new process as younger than the job. The job's command
// mustn't start sooner, or `descends_from` would miss its first children.
pub fn tick_after_joining(job: Job) -> Uptime { (job.joined / tick + 1) * tick }

// Returns true if the process with this number is the job's, or was started by the job's command,
// however indirectly. The children of a script that later became the wrapper don't count.
pub fn descends_from(pid: Pid, job: Job) -> Bool {
  var current = pid
  loop {
    stat = stat_of(current) else return false
    if current == job.process.pid { return stat.started == job.process.started }
    if stat.started <= job.joined / tick { return false }
    current = stat.parent else return false
  }
}

pub fn health_of(process: ProcessId) -> Health {
  // A process is gone if its number is free, or belongs to one that started at another time.
  claim if succeeds {
    last stat_of(process.pid) returned found
      and result
        == if found is some(stat) and stat.started == process.started { stat.health } else { :gone }
  }

  stat = stat_of(process.pid) else return :gone
  if stat.started == process.started { stat.health } else { :gone }
}

pub fn census(jobs: [Job]) -> Census {
  // Nobody is taken for dead or suspended who wasn't found so, and no job is overlooked.
  claim if succeeds {
    every process in result.gone { health_of(process) returned :gone }
      and every process in result.suspended { health_of(process) returned :suspended }
  }

  claim if succeeds {
    every job in jobs {
      result.gone.has(job.process)
        or result.suspended.has(job.process)
        or health_of(job.process) returned :alive
    }
  }

  var found = Census {}
  for job in jobs {
    match health_of(job.process) {
      :alive => {}
      :suspended => found.suspended.push(job.process)
      :gone => found.gone.push(job.process)
    }
  }

  found
}
