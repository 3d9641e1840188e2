// Waiting for a turn. The lock is only held inside `store.ask`, and never during a sleep.
import error
import tasks
import ./attempts
import ./bucket { Labels }
import ./line { Job, ProcessId }
import ./machine { Health }
import ./store

pub data TooLarge { labels: Labels, burst: Labels }

// How often a waiter looks in /proc for the job ahead of it.
const watch_every = 50ms

// How often the first waiter asks again regardless, in case the limit has changed. Those behind it
// ask less often, so that a long line doesn't keep the lock busy.
const ask_every = 1s

fn sleep(time: Duration) {
  if tasks.sleep(time) is not :woke { fail error.other("the wait was interrupted") }
}

pub fn sleep_until(uptime: Int) {
  left = uptime - machine.now().uptime
  if left > 0 { sleep(left * 1us) }
}

// Sleeps until the process is out of the way, as it may be already, or the time is up.
fn watch(process: ProcessId, time: Duration, is_out_of_the_way: fn(Health) -> Bool) {
  for _ in 0..time / watch_every {
    if is_out_of_the_way(machine.health_of(process)) { return }
    sleep(watch_every)
  }
}

// Returns once the job's labels are paid for, and the file shows it as the running one.
pub fn wait_for_turn(folder: Path, job: Job) {
  claim if succeeds { last store.ask(folder, job) returned :go }

  loop {
    match attempts.until_answered(() => some(store.ask(folder, job)) catch store.Busy(_) { none }) {
      :go => return
      :behind(next, jobs_ahead) =>
        watch(next.process, ask_every * jobs_ahead, health => health is :gone | :suspended)
      :printer_busy(running) => watch(running.process, ask_every, health => health is :gone)
      :short_of_labels(micros) => sleep(min(micros * 1us, ask_every))
      :too_large(burst) => fail TooLarge { labels: job.labels, burst }
    }
  }
}
