// What the tests of several modules share. The slow models are in plain.tests.

import random
import ./comb { Comb, Pattern }

pub const terabyte = 1 << 40

pub fn comb(start: Int, run: Int, stride: Int, count: Int) -> Comb {
  Comb { start, pattern: Pattern { run, stride, count } }
}

// Most of its runs are short. `single_share` is the chance that it has just one.
pub fn random_pattern(edit rng: random.Rng, stride: Int, single_share: F64) -> Pattern {
  run = rng.between(1, if rng.chance(0.8) { min(stride, 4) } else { stride })
  Pattern { run, stride, count: if rng.chance(single_share) { 1 } else { rng.between(2, 40) } }
}
