// The terms that the line's claims are written in, and what those claims add up to over time.
part of line

// The bucket's contents and a job's price, both in microseconds of refilling.
spec fn credit(line: Line, now: Now) -> Int {
  refilled = if line.boot == now.boot { now.uptime - line.bucket.empty_at } else { now.uptime }
  min(refilled, line.bucket.limit.burst * line.bucket.limit.interval)
}

spec fn cost(line: Line, job: Job) -> Int { job.labels * line.bucket.limit.interval }

// The waiters that are still alive, in order.
spec fn survivors(line: Line, now: Now, census: Census) -> [Job] {
  if line.boot != now.boot { return [] }
  line.waiting.filter(job => not census.gone.has(job.process))
}

// No command is running, and every live waiter who came before this job is suspended.
spec fn is_next(line: Line, job: Job, now: Now, census: Census) -> Bool {
  waiters = survivors(line, now, census)
  place = waiters.find_where(other => other.process == job.process) else waiters.size
  is_printer_busy =
    line.boot == now.boot and line.running is some(other) and not census.gone.has(other.process)
  not is_printer_busy and every other in waiters[..place] { census.suspended.has(other.process) }
}

spec fn keeps_order(earlier: [Job], later: [Job], job: Job, answer: Answer) -> Bool {
  if earlier.find_where(other => other.process == job.process) is some(place) {
    later == if answer is :go { earlier[..place] + earlier[place + 1..] } else { earlier }
  } else {
    later == if answer is :go | :too_large(_) { earlier } else { earlier + [job] }
  }
}

// One caller's question, with whatever the clock and /proc said at the time.
pub data Request { job: Job, now: Now, census: Census }

// Takes any line at any moment, and any requests that follow, with any restarts among them. The
// labels that are let go come to no more than the burst, plus one for each interval that has
// passed. The time that the machine was down isn't counted, so the real rate can only be lower.
pub fn printer_is_never_rushed(
  take line: Line,
  start: Now,
  requests: [Request],
) -> ProofOnly<Bool> {
  require line.boot == start.boot
  claim result

  limit = line.bucket.limit
  var previous = start
  spec var labels = 0
  spec var elapsed = 0
  for request in requests {
    invariant labels * limit.interval + max(credit(line, previous), 0)
      <= limit.burst * limit.interval + elapsed

    now = request.now
    spec elapsed += if now.boot == previous.boot {
      max(now.uptime - previous.uptime, 0)
    } else {
      now.uptime
    }

    answer = line.ask(request.job, now, request.census)
    spec labels += if answer is :go { request.job.labels } else { 0 }
    previous = now
  }

  proof_only(labels <= limit.burst + elapsed / limit.interval)
}
