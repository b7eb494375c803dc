import random
import ./comb { Pattern }

// The claims would also hold of a sieve that let every position through, and was only slow.
test "the sieve's first offer is the answer, among channels with related strides" {
  (open, rows) = (each(0, 17, 63), 1000)
  var combs = List<Comb>(), sieve = Sieve()
  for lane in 0..64 {
    if lane == open { continue }
    combs.push(Comb { start: 2 * lane, pattern: Pattern { run: 2, stride: 128, count: rows } })
  }

  pattern = each(
    Pattern { run: 2, stride: 128, count: rows },
    Pattern { run: 2, stride: 384, count: 10 },
    Pattern { run: 2, stride: 2, count: 1 },
  )
  (lanes, columns) = (try Lanes.of(pattern, 1, 128), Columns(0, combs))
  sieve.start(lanes, columns, 0, 128 * rows - pattern.span())
  expect sieve.lowest(lanes, combs, columns) == 2 * open
}

test "a position that's refused takes the rest of its lane with it" {
  // The stride is too long for the sieve to see, so it only learns of the comb from the refusal.
  far = Comb { start: 0, pattern: Pattern { run: 1, stride: 10_000, count: 2 } }
  pattern = Pattern { run: 1, stride: 4, count: 5000 }
  (lanes, columns) = (try Lanes.of(pattern, 4, 1), Columns(0, [far]))
  var sieve = Sieve()
  sieve.start(lanes, columns, 4, 20_000)
  expect sieve.lowest(lanes, [far], columns) == 4
  sieve.refuse(lanes, far, try Comb { start: 4, pattern }.collision(far))
  expect sieve.lowest(lanes, [far], columns) == 10_004
}

test "a run that's too long for the pattern's gaps is passed in one refusal" (seed: u64) {
  var rng = random.new(seed), sieve = Sieve()
  stride = rng.between(2, 1024)
  pattern = Pattern { run: rng.between(1, stride), stride, count: rng.between(1, 1000) }
  run = rng.between(max_period, 1 << rng.between(14, 28))
  long = Comb { start: 0, pattern: Pattern { run, stride: run + (1 << 21), count: 2 } }
  (lanes, columns) = (try Lanes.of(pattern, 1, 1), Columns(0, [long]))
  sieve.start(lanes, columns, 0, long.end())
  expect sieve.lowest(lanes, [long], columns) == 0
  sieve.refuse(lanes, long, try Comb { start: 0, pattern }.collision(long))
  expect sieve.lowest(lanes, [long], columns) == run
}
