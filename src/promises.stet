// The terms that the line's claims are written in, and what those claims add up to over time.
part of line

// The bucket's contents and a job's price, both in microseconds of refilling.
spec fn credit(line: Line, now: Now) -> Int {
  min(most_credit(line, now), ceiling(line, now) * line.bucket.limit.interval)
}

// What the bucket holds if the running command turns out to have ended long ago.
spec fn most_credit(line: Line, now: Now) -> Int {
  refilled = if line.boot == now.boot { now.uptime - line.bucket.empty_at } else { now.uptime }
  min(refilled, line.bucket.limit.burst * line.bucket.limit.interval)
}

// The bucket fills to the burst, less the labels of a command that isn't known to have ended.
spec fn ceiling(line: Line, now: Now) -> Int {
  burst = line.bucket.limit.burst
  if line.boot == now.boot and line.running is some(job) {
    max(burst - job.labels, 0)
  } else {
    burst
  }
}

spec fn cost(line: Line, job: Job) -> Int { job.labels * line.bucket.limit.interval }

// The waiters that are still alive, in order.
spec fn survivors(line: Line, now: Now, census: Census) -> [Job] {
  if line.boot != now.boot { return [] }
  line.waiting.filter(job => not census.gone.has(job.process))
}

// No command is running, and every live waiter who came before this job is suspended.
spec fn is_next(line: Line, job: Job, now: Now, census: Census) -> Bool {
  waiters = survivors(line, now, census)
  place = waiters.find_where(other => other.process == job.process) else waiters.size
  is_printer_busy =
    line.boot == now.boot and line.running is some(other) and not census.gone.has(other.process)
  not is_printer_busy and every other in waiters[..place] { census.suspended.has(other.process) }
}

spec fn keeps_order(earlier: [Job], later: [Job], job: Job, answer: Answer) -> Bool {
  is_final = answer is :go | :too_large(_) | :gave_up
  if earlier.find_where(other => other.process == job.process) is some(place) {
    later == if is_final { earlier[..place] + earlier[place + 1..] } else { earlier }
  } else {
    later == if is_final { earlier } else { earlier + [job] }
  }
}

// How long the machine is known to have been up between two readings of the clock.
spec fn time_up_between(earlier: Now, later: Now) -> Int {
  if later.boot == earlier.boot { max(later.uptime - earlier.uptime, 0) } else { later.uptime }
}

// Something that a caller does to the line, with whatever the clock and /proc said at the time. A
// job may be dropped long after the time that's given for that, as when a lookout waits for the
// lock.
pub data Step { now: Now, action: Action }

pub type Action = ask(Job, Census, Deadline) | set_limit(Limit) | drop_job(ProcessId, seen: Uptime)

// What a lookout does to the line at a command's end, and what a job that has failed does to leave.
fn drop_job(edit line: Line, process: ProcessId, seen: Uptime, now: Now) {
  line.catch_up(Now { boot: now.boot, uptime: seen }, Census { gone: [process] })
}

// Takes any line at any moment, and any steps that follow under its limit, with any restarts among
// them. The labels that are let go come to no more than the burst, plus one for each interval that
// has passed. The time that the machine was down isn't counted, so the real rate can only be lower.
pub fn printer_is_never_rushed(take line: Line, start: Now, steps: [Step]) -> ProofOnly<Bool> {
  require line.boot == start.boot
  claim result

  limit = line.bucket.limit
  spec var previous = start
  spec var labels = 0
  spec var elapsed = 0
  for step in steps {
    invariant line.boot == previous.boot and line.bucket.limit == limit
    invariant labels * limit.interval + max(most_credit(line, previous), 0)
      <= limit.burst * limit.interval + elapsed

    match step.action {
      :ask(job, census, deadline) => {
        answer = line.ask(job, step.now, census, deadline)
        spec labels += if answer is :go { job.labels } else { 0 }
        prove if answer is :go {
          most_credit(line, step.now) >= 0 and cost(line, job) == job.labels * limit.interval
        }
      }
      :set_limit(new_limit) => {
        if new_limit != limit { break }
        line.set_limit(limit, step.now)
      }
      :drop_job(process, seen) => drop_job(edit line, process, seen, step.now)
    }

    spec elapsed += time_up_between(previous, step.now)
    spec previous = step.now
  }

  proof_only(labels <= limit.burst + elapsed / limit.interval)
}

// As above, but the limit may be changed at any point. Each label takes the interval that's in
// force when it's let go, and together they take no longer than the first burst and the time that
// has passed. So no series of setups and restarts makes labels.
pub fn setups_make_no_labels(take line: Line, start: Now, steps: [Step]) -> ProofOnly<Bool> {
  require line.boot == start.boot
  claim result

  spec first_burst = line.bucket.limit.burst * line.bucket.limit.interval
  spec var previous = start
  spec var printing = 0
  spec var elapsed = 0
  for step in steps {
    invariant printing + max(most_credit(line, previous), 0) <= first_burst + elapsed

    spec elapsed += time_up_between(previous, step.now)
    spec previous = step.now
    match step.action {
      :ask(job, census, deadline) => {
        answer = line.ask(job, step.now, census, deadline)
        spec printing += if answer is :go { cost(line, job) } else { 0 }
      }
      :set_limit(limit) => line.set_limit(limit, step.now)
      :drop_job(process, seen) => drop_job(edit line, process, seen, step.now)
    }
  }

  proof_only(printing <= first_burst + elapsed)
}

// A caller's step, or some labels that reach the printer from the command that was last let go.
pub type Event = step(Step) | send(at: Uptime, labels: Labels)

// The pace as the printer sees it. Takes any line at any moment, and any events that follow under
// its limit. A command sends its labels whenever it likes, until it ends. What the printer gets
// comes to no more than the burst, plus one label for each interval that has passed. If the burst
// was lowered below a batch that was already running, that batch takes its place in the bound.
pub fn printer_gets_no_more_than_its_pace(
  take line: Line,
  start: Now,
  events: [Event],
) -> ProofOnly<Bool> {
  require line.boot == start.boot
  claim result

  limit = line.bucket.limit
  var previous = start
  var command = line.running?.process
  var unsent: Int = line.running?.labels else 0
  var last_sent: Uptime? = none
  spec at_once = max(limit.burst, unsent)
  spec var received = 0
  spec var elapsed = 0
  for event in events {
    invariant line.boot == previous.boot and line.bucket.limit == limit and unsent >= 0
    invariant if line.running is some(job) {
      command == job.process and unsent <= job.labels
    } else {
      unsent == 0
    }

    invariant (received + unsent) * limit.interval + max(credit(line, previous), 0)
      <= at_once * limit.interval + elapsed
    invariant received * limit.interval + credit_if_ended(line, previous, last_sent)
      <= at_once * limit.interval + elapsed

    now = match event {
      :step(step) => step.now
      :send(uptime, _) => Now { boot: previous.boot, uptime }
    }

    if now.boot != previous.boot { unsent = 0 }
    match event {
      :send(_, labels) => if labels <= unsent {
        unsent -= labels
        last_sent = now.uptime
        spec received += labels
      }
      :step(step) => match step.action {
        :ask(job, census, deadline) => {
          if command is some(process) and census.gone.has(process) { unsent = 0 }
          if line.ask(job, now, census, deadline) is :go {
            command = job.process
            unsent = job.labels
            last_sent = none
          }
        }
        :set_limit(new_limit) => {
          if new_limit != limit { break }
          line.set_limit(limit, now)
        }
        :drop_job(process, seen) => {
          if command == process {
            // A lookout never takes an end as earlier than it was, and a job that leaves sends
            // nothing.
            if last_sent is some(at) and seen < at { break }
            unsent = 0
          }

          drop_job(edit line, process, seen, now)
        }
      }
    }

    spec elapsed += time_up_between(previous, now)
    previous = now
  }

  proof_only(received <= at_once + elapsed / limit.interval)
}

// The most that the bucket can turn out to hold, if the running command didn't end before `end`.
spec fn credit_if_ended(line: Line, now: Now, end: Uptime?) -> Int {
  if line.running is not none and end is some(at) {
    min(most_credit(line, now), ceiling(line, now) * line.bucket.limit.interval + now.uptime - at)
  } else {
    most_credit(line, now)
  }
}

// Takes a waiter who stays alive and awake, and any steps in the same boot. Until that waiter's own
// request is let go, is refused or gives up, the only jobs that go are those that were ahead of it
// at the start. So however many jobs come later, and whatever their deadlines, a big batch never
// has more to wait for than it had when it joined.
pub fn nobody_jumps_the_queue(take line: Line, place: Size, steps: [Step]) -> ProofOnly<Bool> {
  require place < line.waiting.size
  require every step in steps { step.now.boot == line.boot }
  claim result

  waiter = copy line.waiting[place].process
  ahead = line.waiting[..place].map(job => job.process)
  for step in steps {
    invariant line.boot == (old line).boot
    invariant is_only_behind(line.waiting, waiter, ahead)

    match step.action {
      :ask(job, census, deadline) => {
        if census.gone.has(waiter) or census.suspended.has(waiter) { break }
        answer = line.ask(job, step.now, census, deadline)
        if job.process == waiter and answer is :go | :too_large(_) | :gave_up { break }
        if answer is :go and not ahead.has(job.process) { return proof_only(false) }
      }
      :set_limit(limit) => line.set_limit(limit, step.now)
      :drop_job(process, seen) => {
        if process == waiter { break }
        drop_job(edit line, process, seen, step.now)
      }
    }
  }

  proof_only(true)
}

spec fn is_only_behind(waiting: [Job], waiter: ProcessId, ahead: [ProcessId]) -> Bool {
  waiting.find_where(job => job.process == waiter) is some(place)
    and every job in waiting[..place] { ahead.has(job.process) }
}

// The next wrapper reads the very line that was saved.
pub proof fn saved_line_reads_back(line: Line) {
  claim json.decode_saved<Line>(json.encode(line).bytes) == line
}
