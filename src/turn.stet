// Waiting for a turn. The lock is only held inside `store.ask`, and never during a sleep.
import sockets { SignalQueue }
import ./bucket { Labels }
import ./ctrl_z
import ./line { Answer, Deadline, Job }
import ./locking
import ./machine { Health }
import ./store
import ./timing { has_come, time_left }

pub data TooLarge { labels: Labels, burst: Labels }

// The job's time ran out before it could go.
pub data GaveUp {}

// How often a waiter looks in /proc for the job ahead of it.
const watch_every = 50ms

// How often it reads the line, since a job that has left lives on until its message is written.
const read_every = 500ms

// How often the first waiter asks again regardless, in case the limit has changed. Those behind it
// ask less often, so that a long line doesn't keep the lock busy.
const ask_every = 1s

// How long a last look tries for the lock. That outlasts another wrapper's save, and still leaves
// time to give up within a second.
const last_look_lasts = 700ms

// A job that's waiting. It does all its sleeping on `signals`, where Ctrl-Z can take effect.
type Waiter { folder: Path, job: Job, deadline: Deadline, signals: read SignalQueue }

// Returns true if the job ahead has left the line, or this one is going to be refused. It takes no
// lock. Each job sees a lowered burst for itself, or the delays would add up along the line.
fn Waiter.has_news(self, ahead: Job) -> Bool {
  line = store.load(@folder) catch _ { return true }  // Asking will report what's wrong.
  not line.jobs().has(ahead) or line.is_too_large(@job)
}

// Sleeps until the job ahead is out of the way, as it may be already, or the line has other news,
// or it's time to ask again regardless, or the deadline comes.
fn Waiter.watch(self, ahead: Job, at_most: Duration, is_out_of_the_way: fn(Health) -> Bool) {
  for look in 1..=at_most / watch_every {
    left = time_left(@deadline)
    if left == 0s or is_out_of_the_way(machine.health_of(ahead.process)) { return }
    if look % (read_every / watch_every) == 0 and @has_news(ahead) { return }
    ctrl_z.sleep(@signals, min(watch_every, left))
  }
}

// Asks once the lock is free, unless it's held all through the last look.
fn Waiter.ask(self) -> Answer {
  claim if not (succeeds and result is :go) { store.ask never returned :go }
  claim if succeeds and result is :go { last store.ask(@folder, @job, @deadline) returned :go }
  claim if succeeds and result is :gave_up { has_come(@deadline) }

  // A job that was suspended may begin its last look late.
  last_try = timing.extend(@deadline, last_look_lasts)
  locking.retry_while_busy(
    @signals,
    () => store.ask(@folder, @job, @deadline) catch store.Busy(busy) {
      if time_left(last_try) > 0s { fail busy }

      // What would have been refused still is, since reading needs no lock.
      line = store.load(@folder)
      if line.is_too_large(@job) { :too_large(line.bucket.limit.burst) } else { :gave_up }
    },
  )
}

fn Waiter.ask_until_let_go(self) {
  claim if succeeds { last store.ask(@folder, @job, @deadline) returned :go }
  claim if fails GaveUp(_) { store.ask never returned :go and has_come(@deadline) }

  loop {
    match @ask() {
      :go => return
      :behind(next, jobs_ahead) =>
        @watch(next, ask_every * jobs_ahead, health => health is not :alive)
      :printer_busy(running) => @watch(running, ask_every, health => health is :gone)
      :short_of_labels(refill) =>
        ctrl_z.sleep(@signals, min(min(refill, ask_every), time_left(@deadline)))
      :too_large(burst) => fail TooLarge { labels: @job.labels, burst }
      :gave_up => fail GaveUp {}
    }
  }
}

// Returns once the job's labels are paid for, and the file shows it as the running one.
pub fn wait_for_turn(folder: Path, job: Job, deadline: Deadline) {
  claim if succeeds { last store.ask(folder, job, deadline) returned :go }
  claim if fails GaveUp(_) { store.ask never returned :go and has_come(deadline) }

  ctrl_z.put_off(signals => Waiter { folder, job, deadline, signals }.ask_until_let_go())
}
