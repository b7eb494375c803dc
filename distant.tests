import random
import ./comb { Pattern }
import ./plain

fn random_pattern(edit rng: random.Rng) -> Pattern {
  stride = rng.between(1, 120)
  run = rng.between(1, if rng.chance(0.8) { min(stride, 4) } else { stride })
  Pattern { run, stride, count: if rng.chance(0.1) { 1 } else { rng.between(2, 40) } }
}

test "in its range, a comb blocks every position with a close remainder" (seed: u64) {
  var rng = random.new(seed)
  for _ in 0..10 {
    (mine, theirs) = (random_pattern(edit rng), random_pattern(edit rng))
    other = Comb { start: mine.span() + rng.below(1 << 40), pattern: theirs }
    divisor = if mine.count == 1 { 1 } else { mine.stride.gcd(theirs.stride) }
    (from, until) = blocked_range(try Lanes.of(mine, 1, 12), other, divisor) else continue
    for start in max(from, 0)..until {
      if (start + mine.run - 1 - other.start).floor_mod(divisor) < mine.run + theirs.run - 1 {
        expect Comb { start, pattern: mine }.collision(other) is not none
      }
    }
  }
}

test "the runs that cover a circle leave no wider gap" {
  for modulus in 1..=24 {
    for step in 1..=30 {
      for width in step.gcd(modulus)..=min(modulus, 8) {
        covered = plain.bytes_of(0, width, step, runs_to_cover(step, modulus, width))
        expect Set.of(covered.map(byte => byte % modulus)).size == modulus
      }
    }
  }
}
