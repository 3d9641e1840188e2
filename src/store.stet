// The file that the wrappers share. A change is made while holding a lock on its folder, which the
// kernel releases if the holder dies. It replaces the file whole, so neither a reader nor a crash
// ever meets half of one.
import io
import json
import ./bucket { Limit }
import ./line { Answer, Job, Line }
import ./machine

pub type Unusable = not_set_up | damaged

// Needs no lock. Read the clock afterward, so that nothing in the file is later than that reading.
pub fn load(folder: Path) -> Line {
  saved = io.read("{folder}/line.json") catch io.Error { reason: :missing, .. } {
    fail Unusable.not_set_up
  }

  json.decode_saved<Line>(saved) catch _ { fail Unusable.damaged }
}

// A folder whose lock is held for as long as this value lasts. Saving needs one, so the lock can't
// be left out or released too soon.
type LockedFolder { folder: Path, lock: io.Lock }

fn lock(folder: Path) -> LockedFolder {
  claim if succeeds {
    result.folder == folder and io.lock(shared: false) returned _
  }

  LockedFolder { folder, lock: io.lock("{folder}/") }
}

// The lock has been taken just once, so it wasn't released between a load and a save.
spec fn is_locked_once(folder: Path) -> Bool { lock(folder) returned _ and lock.calls.size == 1 }

fn save(locked: LockedFolder, line: Line) {
  claim if succeeds {
    last io.save(_, contents, true) returned _ and contents == json.encode(line).bytes
  }

  io.save("{locked.folder}/line.json", json.encode(line))
}

// Sets the limit, and keeps the line if there's one that can be read.
pub fn set_up(folder: Path, limit: Limit) {
  claim before load(from) { from == folder and is_locked_once(folder) }
  claim before save(_, _) { is_locked_once(folder) }

  io.make_folders(folder)
  locked = lock(folder)
  var line = load(folder) catch Unusable(problem) {
    if problem is :damaged { Log.line("label-pacer: replacing the damaged line.json") }
    Line.new(limit, machine.now())
  }

  line.set_limit(limit, machine.now())
  save(locked, line)
}

// Asks whether the job may go. What the answer changed is on the disk before it's returned.
pub fn ask(folder: Path, job: Job) -> Answer {
  claim if succeeds and result is :go {
    last Line.ask(_, job, _, _) returned :go
      and last save(_, written) returned _
      and written.running == job
  }

  claim before load(from) { from == folder and is_locked_once(folder) }
  claim before save(_, _) { is_locked_once(folder) }
  claim before machine.now() { load returned _ }

  locked = lock(folder)
  saved = load(folder)
  census = machine.census(saved.jobs())
  var line = copy saved
  answer = line.ask(job, machine.now(), census)
  if line != saved { save(locked, line) }
  answer
}
