import random
import ./fixtures { random_pattern }
import ./plain

test "in its range, a comb blocks every position with a close remainder" (seed: u64) {
  var rng = random.new(seed)
  for _ in 0..10 {
    (my_stride, their_stride) = (rng.between(1, 120), rng.between(1, 120))
    mine = random_pattern(edit rng, my_stride, single_share: 0.1)
    theirs = random_pattern(edit rng, their_stride, single_share: 0.1)
    other = Comb { start: mine.span() + rng.below(1 << 40), pattern: theirs }
    divisor = if mine.count == 1 { 1 } else { mine.stride.gcd(theirs.stride) }
    (from, until) = blocked_range(try Lanes.of(mine, 1, 12), other, divisor) else continue
    for start in max(from, 0)..until {
      if (start + mine.run - 1 - other.start).floor_mod(divisor) < mine.run + theirs.run - 1 {
        expect Comb { start, pattern: mine }.collision(other) is not none
      }
    }
  }
}

test "the runs that cover a circle leave no wider gap" {
  for modulus in 1..=24 {
    for step in 1..=30 {
      for width in step.gcd(modulus)..=min(modulus, 8) {
        covered = plain.bytes_of(0, width, step, runs_to_cover(step, modulus, width))
        expect Set.of(covered.map(byte => byte % modulus)).size == modulus
      }
    }
  }
}
