// The token bucket. It's kept as the one moment at which it was, or would have been, empty, so it
// refills without anybody writing to it, and no fraction of a label is lost to rounding.
import json { Json }

// These two only keep the arithmetic in range. No printer comes near them.
pub const max_labels = 1_000_000
pub const max_interval = 86_400_000_000  // a day

pub type Labels = Int where 1 <= it <= max_labels

// All times are in microseconds.
pub type Interval = Int where 1 <= it <= max_interval

// The time since the machine started, which setting the date doesn't change.
pub type Uptime = Int where 0 <= it <= 1 << 54

// The printer takes `burst` labels at once, and then one more for each `interval`.
pub data Limit { interval: Interval, burst: Labels }

pub type Bucket { pub readonly limit: Limit, pub readonly empty_at: Uptime }

pub Bucket is Json

pub fn Bucket.empty(limit: Limit, now: Uptime) -> Bucket { Bucket { limit, empty_at: now } }

// What the bucket holds, measured as the time that it took to collect. A label costs one interval.
fn Bucket.credit(self, now: Uptime) -> Int { min(now - @empty_at, @limit.burst * @limit.interval) }

// The whole labels that could go now.
pub fn Bucket.available(self, now: Uptime) -> Int { max(@credit(now), 0) / @limit.interval }

// Drops whatever the bucket holds above the burst less these labels.
pub fn Bucket.leave_room_for(edit self, labels: Labels, now: Uptime) {
  most = max(@limit.burst - labels, 0) * @limit.interval
  @empty_at = max(@empty_at, now - most)
}

// Takes the labels and returns none, or else takes nothing and returns the time until they're
// there.
pub fn Bucket.spend(edit self, labels: Labels, now: Uptime) -> Int? {
  require labels <= @limit.burst

  left = @credit(now) - labels * @limit.interval
  if left < 0 { return -left }
  @empty_at = now - left
  none
}
