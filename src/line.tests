const limit = Limit { interval: 10, burst: 5 }

fn at(uptime: Uptime, boot: Str = "first") -> Now { Now { boot, uptime } }

fn job(pid: Pid, labels: Labels, started: Int = 0) -> Job {
  Job { process: ProcessId { pid, started }, labels, program: "lp", joined: 0 }
}

fn without(jobs: [Job]) -> Census { Census { gone: jobs.map(job => job.process) } }

test "a new line has no labels to give" {
  var line = Line.new(limit, at(100))
  expect line.ask(job(1, 2), at(100), Census {}) == :short_of_labels(20us)
  expect line.ask(job(1, 2), at(120), Census {}) == :go
  expect line.jobs() == [job(1, 2)]
}

test "jobs run one at a time, in the order that they came" {
  var line = Line.new(limit, at(0))
  (a, b, c) = (job(3, 1), job(2, 1), job(1, 1))
  expect line.ask(a, at(100), Census {}) == :go
  expect line.ask(b, at(100), Census {}) == :printer_busy(a)
  expect line.ask(c, at(100), Census {}) == :behind(b, 2)
  expect line.ask(c, at(100), without([a])) == :behind(b, 1)
  expect line.ask(b, at(100), Census {}) == :go
  expect line.ask(c, at(100), without([b])) == :go
}

test "small jobs don't take the labels that a big one is waiting for" {
  var line = Line.new(limit, at(0))
  big = job(1, 5)
  expect line.ask(big, at(20), Census {}) == :short_of_labels(30us)
  expect line.ask(job(2, 1), at(40), Census {}) == :behind(big, 1)
  expect line.ask(big, at(50), Census {}) == :go
}

test "a batch that's larger than the bucket is refused, and doesn't join" {
  var line = Line.new(limit, at(0))
  expect line.ask(job(1, 6), at(1000), Census {}) == :too_large(5)
  expect line.jobs() == []
}

test "a waiter that no longer fits the burst leaves, and those around it keep their order" {
  var line = Line.new(limit, at(0))
  (a, b, c) = (job(1, 3), job(2, 4), job(3, 3))
  for newcomer in [a, b, c] { _ = line.ask(newcomer, at(0), Census {}) }
  line.set_limit(Limit { interval: 10, burst: 3 }, at(0))
  expect line.ask(b, at(10), Census {}) == :too_large(3)
  expect line.waiting == [a, c]
}

test "a reused process number doesn't inherit the dead job's place" {
  var line = Line.new(limit, at(0))
  (dead, second, reused) = (job(1, 5), job(2, 1), job(1, 1, started: 7))
  _ = line.ask(dead, at(10), Census {})
  _ = line.ask(second, at(10), Census {})
  expect line.ask(reused, at(10), without([dead])) == :behind(second, 1)
}

test "a restart clears the line, and the bucket refills from when the machine came up" {
  var line = Line.new(limit, at(0))
  expect line.ask(job(1, 1), at(1000), Census {}) == :go
  expect line.ask(job(2, 1), at(1000), Census {}) is :printer_busy(_)
  expect line.ask(job(3, 2), at(15, "second"), Census {}) == :short_of_labels(5us)
  expect line.jobs() == [job(3, 2)]
}

test "a different limit empties the bucket, and the same one changes nothing" {
  var line = Line.new(limit, at(0))
  line.set_limit(limit, at(100))
  expect line.bucket.available(100) == 5
  line.set_limit(Limit { interval: 1, burst: 50 }, at(100))
  expect line.bucket.available(100) == 0
}

test "a different limit keeps the running job and the waiters" {
  var line = Line.new(limit, at(0))
  jobs = [job(1, 1), job(2, 1), job(3, 1)]
  for newcomer in jobs { _ = line.ask(newcomer, at(100), Census {}) }
  line.set_limit(Limit { interval: 1, burst: 50 }, at(100))
  expect line.running == jobs[0] and line.waiting == [jobs[1], jobs[2]]
}

test "a different limit starts empty even if it's the first thing after a restart" {
  var line = Line.new(limit, at(0))
  line.set_limit(Limit { interval: 1, burst: 50 }, at(100, "second"))
  expect line.ask(job(1, 50), at(100, "second"), Census {}) == :short_of_labels(50us)
}

test "a suspended waiter is passed over, and has its place back when it wakes" {
  var line = Line.new(limit, at(0))
  (sleeper, second, third) = (job(1, 5), job(2, 1), job(3, 1))
  _ = line.ask(sleeper, at(10), Census {})
  expect line.ask(second, at(10), Census { suspended: [sleeper.process] }) == :go
  expect line.ask(third, at(20), without([second])) == :behind(sleeper, 1)
}

test "a suspended command keeps the printer" {
  var line = Line.new(limit, at(0))
  first = job(1, 1)
  expect line.ask(first, at(100), Census {}) == :go
  expect line.ask(job(2, 1), at(100), Census { suspended: [first.process] }) == :printer_busy(first)
}

test "while a command runs or is suspended, the bucket leaves room for its labels" {
  var line = Line.new(limit, at(0))
  first = job(1, 2)
  expect line.ask(first, at(20), Census {}) == :go
  line.catch_up(at(25), each(Census {}, Census { suspended: [first.process] }))
  moments: List<Uptime> = [25, 30, 50, 1000]
  expect moments.map(now => line.available(at(now))) == [0, 1, 3, 3]
}

test "an end that nobody saw counts from when a job finds it, and then the bucket refills" {
  var line = Line.new(limit, at(0))
  expect line.ask(job(1, 5), at(100), Census {}) == :go
  expect line.ask(job(2, 4), at(1000), without([job(1, 5)])) == :short_of_labels(40us)
  expect line.available(at(1049)) == 4 and line.available(at(1050)) == 5
}

test "a burst that's lowered below a running batch leaves no room until that has ended" {
  var line = Line.new(limit, at(0))
  expect line.ask(job(1, 5), at(100), Census {}) == :go
  line.set_limit(Limit { interval: 10, burst: 3 }, at(200))
  expect line.available(at(1000)) == 0
  expect line.ask(job(2, 1), at(1000), without([job(1, 5)])) == :short_of_labels(10us)
}

test "a job waits until its deadline, and then goes or leaves" {
  var line = Line.new(limit, at(0))
  expect line.ask(job(1, 5), at(39), Census {}, deadline: :at(40)) == :short_of_labels(11us)
  (now, answer, jobs, left): (Uptime, Answer, List<Job>, Int) =
    each((40, :gave_up, [], 4), (49, :gave_up, [], 4), (50, :go, [job(1, 5)], 0))
  expect line.ask(job(1, 5), at(now), Census {}, deadline: :at(40)) == answer
  expect line.jobs() == jobs and line.available(at(now)) == left
}

test "a job that gives up at its first look leaves the line as it was" {
  var line = Line.new(limit, at(0))
  if each(false, true) { expect line.ask(job(1, 1), at(10), Census {}) == :go }
  before = copy line
  expect line.ask(job(2, 2), at(10), Census {}, deadline: :at(10)) == :gave_up
  expect line == before
  expect line.ask(job(2, 6), at(10), Census {}, deadline: :at(10)) == :too_large(5)
}

test "a last look only goes past a waiter who's dead or suspended" {
  var line = Line.new(limit, at(0))
  (big, small) = (job(1, 5), job(2, 1))
  _ = line.ask(big, at(20), Census {})
  expect line.ask(small, at(20), Census {}, deadline: :at(0)) == :gave_up
  expect line.jobs() == [big]
  census = each(without([big]), Census { suspended: [big.process] })
  expect line.ask(small, at(20), census, deadline: :at(0)) == :go
}

test "those around a job that gives up keep their order" {
  var line = Line.new(limit, at(0))
  (a, b, c) = (job(1, 5), job(2, 5), job(3, 5))
  for newcomer in [a, b, c] { _ = line.ask(newcomer, at(0), Census {}) }
  expect line.ask(b, at(10), Census {}, deadline: :at(10)) == :gave_up
  expect line.waiting == [a, c]
}
