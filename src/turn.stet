// Waiting for a turn. The lock is only held inside `store.ask`, and never during a sleep.
import backoff
import error
import sockets { SignalQueue }
import tasks
import ./bucket { Labels }
import ./ctrl_z
import ./line { Answer, Job }
import ./machine { Health }
import ./say
import ./store

pub data TooLarge { labels: Labels, burst: Labels }

// The job's time ran out before it could go.
pub data GaveUp {}

// How often a waiter looks in /proc for the job ahead of it.
const watch_every = 50ms

// How often it reads the line, since a job that has left lives on until its message is written.
const read_every = 500ms

// How often the first waiter asks again regardless, in case the limit has changed. Those behind it
// ask less often, so that a long line doesn't keep the lock busy.
const ask_every = 1s

// When a wait for the lock begins to back off, and when it's reported.
const short_wait = 1s
const long_wait = 10s

// How long a last look tries for the lock. That outlasts another wrapper's save, and still leaves
// time to give up within a second.
const last_look_lasts = 700ms

pub fn sleep_until(uptime: Int) {
  left = uptime - machine.now().uptime
  if left > 0 and tasks.sleep(left * 1us) is not :woke {
    fail error.other("the wait was interrupted")
  }
}

// Tries a change to the line until nobody else holds the lock.
pub fn retry_while_busy<R, E>(signals: SignalQueue, change: fn() -> R fails store.Busy | E) -> R {
  var retries = backoff.Backoff.new(first_delay: 1ms, max_delay: 64ms)
  var waited = 0s
  loop {
    return change() catch store.Busy(_) {
      // Backing off at once would let later callers get the lock, and so join the line, first.
      delay = if waited < short_wait { 1ms } else { retries.next_delay() }
      ctrl_z.sleep(signals, delay)
      if waited < long_wait <= waited + delay {
        say.while_waiting("still waiting for the lock on the printer's folder")
      }

      waited += delay
      continue
    }
  }
}

// A deadline is an uptime. This is negative once it has passed.
fn time_left(deadline: Int?) -> Duration {
  if deadline is some(time) { (time - machine.now().uptime) * 1us } else { forever }
}

// There is a deadline, and the clock has been read at or after it.
pub spec fn has_come(deadline: Int?) -> Bool {
  deadline is some(time) and any machine.now() returned now { now.uptime >= time }
}

// Returns true if the job ahead has left the line, or this one is going to be refused. It takes no
// lock. Each job sees a lowered burst for itself, or the delays would add up along the line.
fn has_news(folder: Path, job: Job, ahead: Job) -> Bool {
  line = store.load(folder) catch _ { return true }  // Asking will report what's wrong.
  not line.jobs().has(ahead) or job.labels > line.bucket.limit.burst
}

// Sleeps until the job ahead is out of the way, as it may be already, or the line has other news,
// or the time is up, or the deadline comes.
fn watch(
  signals: SignalQueue,
  folder: Path,
  job: Job,
  ahead: Job,
  time: Duration,
  deadline: Int?,
  is_out_of_the_way: fn(Health) -> Bool,
) {
  for look in 1..=time / watch_every {
    left = time_left(deadline)
    if left <= 0s or is_out_of_the_way(machine.health_of(ahead.process)) { return }
    if look % (read_every / watch_every) == 0 and has_news(folder, job, ahead) { return }
    ctrl_z.sleep(signals, min(watch_every, left))
  }
}

// Asks once the lock is free, unless it's held all through the last look.
fn ask(signals: SignalQueue, folder: Path, job: Job, deadline: Int?) -> Answer {
  claim if not (succeeds and result is :go) { store.ask never returned :go }
  claim if succeeds and result is :go { last store.ask(folder, job, deadline) returned :go }
  claim if succeeds and result is :gave_up { has_come(deadline) }

  // A job that was suspended may begin its last look late.
  last_try: Int? = if deadline is some(time) {
    max(time, machine.now().uptime) + last_look_lasts.micros()
  } else {
    none
  }

  retry_while_busy(signals, () => store.ask(folder, job, deadline) catch store.Busy(busy) {
    if time_left(last_try) > 0s { fail busy }

    // What would have been refused still is, since reading needs no lock.
    burst = store.load(folder).bucket.limit.burst
    if job.labels > burst { :too_large(burst) } else { :gave_up }
  })
}

fn ask_until_let_go(signals: SignalQueue, folder: Path, job: Job, deadline: Int?) {
  claim if succeeds { last store.ask(folder, job, deadline) returned :go }
  claim if fails GaveUp(_) { store.ask never returned :go and has_come(deadline) }

  loop {
    match ask(signals, folder, job, deadline) {
      :go => return
      :behind(next, jobs_ahead) => watch(
        signals,
        folder,
        job,
        next,
        ask_every * jobs_ahead,
        deadline,
        health => health is not :alive,
      )
      :printer_busy(running) =>
        watch(signals, folder, job, running, ask_every, deadline, health => health is :gone)
      :short_of_labels(micros) =>
        ctrl_z.sleep(signals, min(min(micros * 1us, ask_every), max(time_left(deadline), 0s)))
      :too_large(burst) => fail TooLarge { labels: job.labels, burst }
      :gave_up => fail GaveUp {}
    }
  }
}

// Returns once the job's labels are paid for, and the file shows it as the running one.
pub fn wait_for_turn(folder: Path, job: Job, deadline: Int?) {
  claim if succeeds { last store.ask(folder, job, deadline) returned :go }
  claim if fails GaveUp(_) { store.ask never returned :go and has_come(deadline) }

  ctrl_z.put_off(signals => ask_until_let_go(signals, folder, job, deadline))
}
