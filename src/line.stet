// The waiting line, and the decision to let a job go. It's told the time and who is still alive,
// and reaches nothing itself.
part promises

import json { Json }
import ./bucket { Bucket, Labels, Limit, Uptime }

pub type Pid = Int where it > 0

// Process numbers are reused, but not with the same start time, until the machine restarts.
pub data ProcessId { pid: Pid, started: Int }

// A reading of the clock. Uptimes can only be compared within one boot.
pub data Now { boot: Text, uptime: Uptime }

// When a job is to give up waiting.
pub type Deadline = endless | at(Uptime)

pub data Job { process: ProcessId, labels: Labels, program: Text, joined: Uptime }

// What has become of the line's processes. Any that isn't listed counts as alive and awake. A job
// that leaves the line before it exits lists itself as gone.
pub data Census { gone: List<ProcessId> = [], suspended: List<ProcessId> = [] }

pub type Answer =
  | go                                  // The labels are paid for, and the job is the running one.
  | behind(next: Job, jobs_ahead: Int)  // `next` is the nearest waiter ahead that's awake.
  | printer_busy(running: Job)          // It's this job's turn once that command has ended.
  | short_of_labels(refill: Duration)   // It's this job's turn once the bucket has refilled.
  | too_large(burst: Labels)            // The batch can never fit, so it has left the line.
  | gave_up                             // Its time is up and it can't go, so it has left the line.

// All that the wrappers share. Its times and processes belong to `boot`.
pub type Line {
  pub readonly boot: Text,
  pub readonly bucket: Bucket,
  pub readonly running: Job?,
  pub readonly waiting: List<Job>,
}

pub Line is Json { is_saved = true }
pub Line is Equal

// The bucket starts empty, because nothing says what was printed a moment ago.
pub fn Line.new(limit: Limit, now: Now) -> Line {
  claim result.boot == now.boot and result.bucket.limit == limit and credit(result, now) == 0

  Line { boot: now.boot, bucket: Bucket.empty(limit, now.uptime), running: none, waiting: [] }
}

// Returns the running job, and then the waiting ones in order.
pub fn Line.jobs(self) -> List<Job> {
  // The census is taken of these, so a job that was left out would never be found dead.
  claim every job: Job { result.has(job) == (@running == job or @waiting.has(job)) }

  if @running is some(job) { [job] + @waiting } else { @waiting }
}

// Forgets the jobs that are gone, and counts a command among them as having run until `now`.
// After a restart that's all of them, and since nobody knows how long the machine was down, the
// bucket counts as having been empty when it came up.
pub fn Line.catch_up(edit self, now: Now, census: Census) {
  // An end neither gives labels nor takes any. It only lets the bucket fill further from then on.
  claim @boot == now.boot and @bucket.limit == old @bucket.limit
  claim credit(self, now) == credit(old self, now)
  claim @running
    == if old @boot == now.boot and old @running is some(job) and not census.gone.has(job.process) {
      old @running
    } else {
      none
    }

  claim @waiting == survivors(old self, now, census)

  if @boot != now.boot {
    self = Line.new(@bucket.limit, Now { boot: now.boot, uptime: 0 })
  }

  // A command may send its labels at any moment until it ends, so the bucket leaves room for them.
  if @running is some(job) and census.gone.has(job.process) {
    @bucket.leave_room_for(job.labels, now.uptime)
    @running = none
  }

  @waiting.retain(job => not census.gone.has(job.process))
}

// The whole labels that a job would find. The line has to have caught up with `now`.
pub fn Line.available(self, now: Now) -> Int {
  claim if @boot == now.boot { result == max(credit(self, now), 0) / @bucket.limit.interval }

  var bucket = @bucket
  if @running is some(job) { bucket.leave_room_for(job.labels, now.uptime) }
  bucket.available(now.uptime)
}

// A different limit empties the bucket, so that switching between two can't make labels.
pub fn Line.set_limit(edit self, limit: Limit, now: Now) {
  claim @boot == now.boot and @bucket.limit == limit
  claim credit(self, now) == if limit == old @bucket.limit { credit(old self, now) } else { 0 }

  // Nobody loses the printer or their place, unless the machine has restarted.
  claim if old @boot == now.boot {
    @running == old @running and @waiting == old @waiting
  } else {
    @running is none and @waiting.is_empty()
  }

  @catch_up(now, Census {})
  if limit != @bucket.limit { @bucket = Bucket.empty(limit, now.uptime) }
}

// A batch that's larger than the burst could never go, so it's refused.
pub fn Line.is_too_large(self, job: Job) -> Bool { job.labels > @bucket.limit.burst }

// Puts the job at the back of the line unless it's in it, and decides whether it may go. A job
// that's refused, or can't go by its deadline, leaves in the same step, so it's in nobody's way.
pub fn Line.ask(
  edit self,
  job: Job,
  now: Now,
  census: Census,
  deadline: Deadline = :endless,
) -> Answer {
  // A job goes exactly when nobody who's alive is in its way, and the bucket has its labels.
  claim if not census.gone.has(job.process) {
    (result is :go)
      == (is_next(old self, job, now, census) and cost(old self, job) <= credit(old self, now))
  }

  // Only a job that goes takes anything from the bucket, and it pays in full.
  claim @boot == now.boot and @bucket.limit == old @bucket.limit
  claim credit(self, now) == credit(old self, now) - if result is :go { cost(self, job) } else { 0 }
  claim most_credit(self, now)
    <= most_credit(old self, now) - if result is :go { cost(self, job) } else { 0 }
  claim if result is :go { credit(self, now) >= 0 and @running == job }

  // It's only refused if it's larger than the burst, and never told to wait longer than it has to.
  claim (result is :too_large(_)) == (job.labels > @bucket.limit.burst)
  claim if result is :short_of_labels(refill) {
    refill.micros() == cost(self, job) - credit(self, now)
  }

  // It never gives up early, and is never told to wait once its time is up.
  claim if deadline is :at(end) and now.uptime >= end {
    result is :go | :too_large(_) | :gave_up
  } else {
    result is not :gave_up
  }

  // Only a job that's told to wait has a place left, which could hold somebody up.
  claim if result is not :behind(_, _) | :printer_busy(_) | :short_of_labels(_)
      and survivors(old self, now, census).count(other => other.process == job.process) <= 1 {
    every other in @waiting { other.process != job.process }
  }

  // A command has the printer until it's gone.
  claim if old @boot == now.boot
      and old @running is some(other)
      and not census.gone.has(other.process) {
    @running == other and result is not :go
  }

  // Nobody gets the printer but by being let go, and nobody keeps it once they're gone.
  claim if result is not :go and @running is some(holder) {
    old @boot == now.boot and old @running == holder and not census.gone.has(holder.process)
  }

  // Those who are alive stay in order, and a newcomer goes behind them all.
  claim keeps_order(survivors(old self, now, census), @waiting, job, result)

  @catch_up(now, census)
  place = @waiting.find_where(other => other.process == job.process) else @waiting.size
  if @is_too_large(job) {
    if place < @waiting.size { _ = @waiting.remove(place) }
    return :too_large(@bucket.limit.burst)
  }

  if place == @waiting.size { @waiting.push(job) }

  // A suspended waiter keeps its place, but can't use its turn, so it doesn't hold up the others. A
  // suspended command does, since it may be halfway through a label.
  ahead = @waiting[..place].filter(other => not census.suspended.has(other.process))
  jobs_ahead = ahead.size + if @running is none { 0 } else { 1 }
  answer: Answer = if ahead.last() is some(next) {
    :behind(next, jobs_ahead)
  } else if @running is some(running) {
    :printer_busy(running)
  } else if @bucket.spend(job.labels, now.uptime) is some(micros) {
    :short_of_labels(micros * 1us)
  } else {
    @running = job
    :go
  }

  is_time_up = deadline is :at(end) and now.uptime >= end
  if answer is not :go and not is_time_up { return answer }
  _ = @waiting.remove(place)
  if answer is :go { :go } else { :gave_up }
}
