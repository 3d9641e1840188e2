const limit = Limit { interval: 10, burst: 3 }

test "a bucket gains a label each interval, up to the burst" {
  bucket = Bucket.empty(limit, 100)
  moments: List<Uptime> = [0, 100, 109, 110, 129, 130, 1 << 54]
  expect moments.map(now => bucket.available(now)) == [0, 0, 0, 1, 2, 3, 3]
}

test "a batch waits for exactly what's missing" {
  var bucket = Bucket.empty(limit, 100)
  expect bucket.spend(2, 105) == 15
  expect bucket.spend(2, 119) == 1
  expect bucket.spend(2, 120) is none
  expect bucket.spend(1, 120) == 10
}

test "a long rest saves up one burst and no more" {
  var bucket = Bucket.empty(limit, 0)
  expect bucket.spend(3, 1_000_000) is none
  expect bucket.spend(1, 1_000_000) == 10
}

test "the largest limit doesn't overflow" {
  var bucket = Bucket.empty(Limit { interval: max_interval, burst: max_labels }, 1 << 54)
  expect bucket.spend(max_labels, 0) == max_interval * max_labels + (1 << 54)
}

type Pause = Int where 0 <= it <= 40
type FewLabels = Int where 1 <= it <= 3

test "it matches a bucket that's filled drop by drop" (steps: List<(Pause, FewLabels)>) {
  var bucket = Bucket.empty(limit, 0), now = 0, drops = 0  // Ten drops make a label.
  for (pause, batch) in steps {
    for _ in 0..pause {
      now += 1
      if drops < 30 { drops += 1 }
    }

    has_enough = drops >= 10 * batch
    expect (bucket.spend(batch, now) is none) == has_enough
    if has_enough { drops -= 10 * batch }
    expect bucket.available(now) == drops / 10
  }
}
