import random
import ./fixtures { comb }
import ./plain

// Tries every pair of runs.
fn plain_collision(a: Comb, b: Comb) -> Collision? {
  for mine in 0..a.pattern.count {
    for theirs in reverse 0..b.pattern.count {
      x = a.start + mine * a.pattern.stride
      y = b.start + theirs * b.pattern.stride
      if x < y + b.pattern.run and y < x + a.pattern.run { return Collision { mine, theirs } }
    }
  }

  none
}

test "the span and the size describe the bytes" (run: u8, gap: u8, count: u8) {
  pattern = Pattern { run: run % 5 + 1, stride: Int(run % 5) + 1 + gap, count: count % 9 + 1 }
  bytes = plain.bytes_of(0, pattern.run, pattern.stride, pattern.count)
  expect pattern.size() == bytes.size and bytes.last() == pattern.span() - 1
}

test "every pair of small combs collides where its runs do" {
  var patterns = List<Pattern>()
  for stride in 1..=7 {
    for run in 1..=min(stride, 3) {
      for count in [1, 2, 3, 8] { patterns.push(Pattern { run, stride, count }) }
    }
  }

  for mine in patterns {
    for theirs in patterns {
      b = Comb { start: mine.span(), pattern: theirs }
      for start in 0..=b.end() {
        a = Comb { start, pattern: mine }
        expect a.collision(b) == plain_collision(a, b)
        if a.is_out_of_step(b, mine.stride.gcd(theirs.stride)) { expect a.collision(b) is none }
      }
    }
  }
}

test "sparse combs collide where their runs do" (seed: u64) {
  var rng = random.new(seed)
  for _ in 0..20 {
    a = comb(rng.below(3000), rng.between(1, 4), rng.between(4, 600), rng.between(1, 60))
    b = comb(rng.below(3000), rng.between(1, 4), rng.between(4, 600), rng.between(1, 60))
    expect a.collision(b) == plain_collision(a, b)
  }
}

test "combs with no common divisor meet only if they're long enough" {
  // Neighboring Fibonacci numbers are the slowest case for Euclid's algorithm.
  theirs = comb(0, 1, 14_930_352, 10_000_000)
  hit = try comb(1, 1, 9_227_465, 15_000_000).collision(theirs)
  expect 1 + hit.mine * 9_227_465 == hit.theirs * 14_930_352 and hit.mine < 14_930_352
  expect comb(1, 1, 9_227_465, hit.mine).collision(theirs) is none
}

test "the largest combs don't overflow" {
  evens = comb(0, 1, 2, max_size / 2)
  expect comb(1, 1, 2, max_size / 2).collision(evens) is none
  expect comb(1, 1, max_size - 3, 2).collision(evens)
    == Collision { mine: 1, theirs: max_size / 2 - 1 }
  expect comb(max_size, max_size, max_size, 1).collision(evens) is none
}

test "first_landing agrees with walking round the circle" (seed: u64) {
  var rng = random.new(seed)
  modulus = rng.between(1, 50)
  (offset, step, width) = (rng.below(modulus), rng.below(80), rng.between(1, 4))
  for reach in 0..300 {
    walked = List.filled_by(300, steps => steps).first_where(steps => {
      steps * step <= reach and (offset + steps * step) % modulus < width
    })

    expect first_landing(offset, step, modulus, width, reach) == walked
  }
}
