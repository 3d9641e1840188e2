// Deadlines and sleeps. A moment is an `Uptime`, and a length of time is a `Duration`. This module
// converts between the two, so that code which waits doesn't have to.
import error
import tasks
import ./bucket { Uptime }
import ./line { Deadline }
import ./machine

// This is negative once the moment has passed.
fn time_until(moment: Uptime) -> Duration { (moment - machine.now().uptime) * 1us }

pub fn deadline_in(length: Duration) -> Deadline { :at(machine.now().uptime + length.micros()) }

// This long after the deadline, or after now if that has passed.
pub fn extend(deadline: Deadline, length: Duration) -> Deadline {
  :at(end) = deadline else return :endless
  :at(max(end, machine.now().uptime) + length.micros())
}

// This is 0s once the deadline has come.
pub fn time_left(deadline: Deadline) -> Duration {
  if deadline is :at(end) { max(time_until(end), 0s) } else { forever }
}

// There is a deadline, and the clock has been read at or after it.
pub spec fn has_come(deadline: Deadline) -> Bool {
  deadline is :at(end) and any machine.now() returned now { now.uptime >= end }
}

// A sleep ends early if its task is canceled, and then the wait that it's part of mustn't go on.
pub fn fail_if_interrupted() {
  if tasks.is_canceled() { fail error.other("the wait was interrupted") }
}

pub fn sleep(length: Duration) {
  _ = tasks.sleep(length)
  fail_if_interrupted()
}

pub fn sleep_until(moment: Uptime) {
  left = time_until(moment)
  if left > 0s { sleep(left) }
}
