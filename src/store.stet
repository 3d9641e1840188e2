// The file that the wrappers share. A change is made while holding a lock on its folder, which the
// kernel releases if the holder dies. It replaces the file whole, so neither a reader nor a crash
// ever meets half of one.
import io
import json
import ./bucket { Limit }
import ./line { Answer, Census, Deadline, Job, Line, Now, ProcessId }
import ./machine

pub type Unusable = not_set_up | damaged

// Somebody else holds the lock, so nothing was done.
pub data Busy {}

fn file_in(folder: Path) -> Path { "{folder}/line.json" }

// Needs no lock. Read the clock afterward, so that nothing in the file is later than that reading.
pub fn load(folder: Path) -> Line {
  claim if succeeds {
    last io.read(path, _) returned contents
      and path == file_in(folder)
      and last json.decode_saved<Line>(contents) returned decoded
      and decoded == result
  }

  // Setup replaces an unusable file, so a passing error mustn't be taken for one.
  claim if fails Unusable(_) {
    io.read failed io.Error { reason: :missing, .. } or json.decode_saved<Line> failed _
  }

  saved = io.read(file_in(folder)) catch io.Error { reason: :missing, .. } {
    fail Unusable.not_set_up
  }

  json.decode_saved<Line>(saved) catch _ { fail Unusable.damaged }
}

// A folder whose lock is held for as long as this value lasts. Saving needs one, so the lock can't
// be left out or released too soon.
type LockedFolder { folder: Path, lock: io.Lock }

fn lock(folder: Path) -> LockedFolder {
  claim if succeeds {
    result.folder == folder and io.lock(shared: false) returned _ and io.lock.calls.size == 1
  }

  held = io.lock("{folder}/", wait: 0s) catch io.Error { reason: :busy, .. } { fail Busy {} }
  LockedFolder { folder, lock: held }
}

// The lock has been taken just once, so it wasn't released between a load and a save.
spec fn is_locked_once(folder: Path) -> Bool { lock(folder) returned _ and lock.calls.size == 1 }

fn save(locked: LockedFolder, line: Line) {
  claim if succeeds {
    last io.save(path, contents, true) returned _
      and path == file_in(locked.folder)
      and contents == json.encode(line).bytes
  }

  io.save(file_in(locked.folder), json.encode(line))
}

// Sets the limit, and keeps the line if there's one that can be read. Returns true if it replaced
// a damaged file.
pub fn set_up(folder: Path, limit: Limit) -> Bool {
  claim before load(from) { from == folder and is_locked_once(folder) }
  claim before save(into, _) { into.folder == folder and is_locked_once(folder) }

  // The limit is set on the line that was loaded. Only if that's missing or damaged is it set on a
  // new one, whose bucket is empty.
  claim before machine.now() { load called }
  claim before Line.set_limit(line, new_limit, now) {
    new_limit == limit
      and last machine.now() returned now_read
      and now_read == now
      and ((last load(_) returned loaded and loaded == line)
        or (load failed Unusable(_)
          and any machine.now() returned then { line == Line.new(limit, then) }))
  }

  // What's saved is the line as that left it.
  claim Line.set_limit.calls.size <= 1
  claim before save(_, written) {
    any Line.set_limit(changed, _, _) returned _ { changed == written }
  }

  claim if succeeds { save returned _ }

  io.make_folders(folder)
  locked = lock(folder)
  var was_damaged = false
  var line = load(folder) catch Unusable(problem) {
    was_damaged = problem is :damaged
    Line.new(limit, machine.now())
  }

  line.set_limit(limit, machine.now())
  save(locked, line)
  was_damaged
}

// Asks whether the job may go. What the answer changed is on the disk before it's returned.
pub fn ask(folder: Path, job: Job, deadline: Deadline) -> Answer {
  claim if succeeds and result is :go {
    last Line.ask(_, job, _, _, _) returned :go
      and last save(_, written) returned _
      and written.running == job
  }

  claim before load(from) { from == folder and is_locked_once(folder) }
  claim before save(into, _) { into.folder == folder and is_locked_once(folder) }

  // A command that's found gone counts as ending at this reading, so that has to come afterward.
  claim before machine.now() { load returned _ and machine.census returned _ }
  claim machine.census.calls.size <= 1

  // There's one decision. It's given the line that was loaded, this job and its deadline, the
  // clock's reading, and the census of that line's jobs.
  claim Line.ask.calls.size <= 1
  claim before Line.ask(line, asker, now, census, until) {
    last load(_) returned loaded
      and loaded == line
      and asker == job
      and until == deadline
      and last machine.now() returned reading
      and reading == now
      and last machine.census(jobs) returned found
      and found == census
      and jobs == line.jobs()
  }

  // Nothing is saved but the line as the decision left it, with the bucket that paid.
  claim before save(_, written) {
    any Line.ask(decided, _, _, _, _) returned _ { decided == written }
  }

  // The answer is the decision's, and any change is saved, so a waiter's place is too.
  claim if succeeds {
    any Line.ask(decided, _, _, _, _) returned answer {
      answer == result and (save returned _ or load returned decided)
    }
  }

  locked = lock(folder)
  saved = load(folder)
  census = machine.census(saved.jobs())
  var line = copy saved
  answer = line.ask(job, machine.now(), census, deadline)
  if line != saved { save(locked, line) }
  answer
}

// Takes the process's job out of the line as of `seen`. Either the process had ended by then, or
// it's leaving without starting its command. That changes nothing if the job is out already.
pub fn drop_job(folder: Path, process: ProcessId, seen: Now) {
  claim before load(from) { from == folder and is_locked_once(folder) }
  claim before save(into, _) { into.folder == folder and is_locked_once(folder) }

  // The line that was loaded loses just this job, and what's saved is the line as that left it.
  claim Line.catch_up.calls.size <= 1
  claim before Line.catch_up(line, now, census) {
    last load(_) returned loaded and loaded == line and now == seen and census.gone == [process]
  }

  claim before save(_, written) {
    any Line.catch_up(changed, _, _) returned _ { changed == written }
  }

  claim if succeeds {
    any Line.catch_up(changed, _, _) returned _ { save returned _ or load returned changed }
  }

  locked = lock(folder)
  saved = load(folder)
  var line = copy saved
  line.catch_up(seen, Census { gone: [process] })
  if line != saved { save(locked, line) }
}
