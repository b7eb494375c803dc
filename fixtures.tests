// What the tests of several modules share. The slow models are in plain.tests.

import random
import ./comb { Comb, Offset, Pattern }
import ./plain

pub const terabyte = 1 << 40

pub fn comb(start: Int, run: Int, stride: Int, count: Int) -> Comb {
  Comb { start, pattern: Pattern { run, stride, count } }
}

// Most of its runs are short. `single_share` is the chance that it has just one.
pub fn random_pattern(edit rng: random.Rng, stride: Int, single_share: F64) -> Pattern {
  run = rng.between(1, if rng.chance(0.8) { min(stride, 4) } else { stride })
  Pattern { run, stride, count: if rng.chance(single_share) { 1 } else { rng.between(2, 40) } }
}

// The size of a trial, which is small enough to try every position in.
pub const room = 700

// Checks a search against trying every position, among the combs that it has placed so far. Most
// strides are multiples of `unit`. Half of the searches start at 0, and the rest below
// `from_below`.
pub type Trial {
  unit: Int,
  from_below: Int,
  is_taken: List<Bool>,
  pub readonly combs: List<Comb> = [],
}

pub fn Trial.new(unit: Int, from_below: Int = room / 2) -> Trial {
  Trial { unit, from_below, is_taken: List.filled(room, false) }
}

// A drawn request, and where its search starts.
pub data Draw { pattern: Pattern, alignment: Int, from: Offset }

// Draws a request that spans about `longest` at most, and checks the search's answer. If that's a
// place, it puts a comb there and returns its index.
pub fn Trial.check(
  edit self,
  edit rng: random.Rng,
  longest: Int,
  search: fn(Draw, [Comb]) -> Offset?,
) -> Size? {
  shape = plain.random_shape(edit rng, @unit, longest)
  pattern = Pattern { run: shape.run, stride: shape.stride, count: shape.count }
  from = if rng.chance(0.5) { 0 } else { rng.below(@from_below) }
  found = search(Draw { pattern, alignment: shape.alignment, from }, @combs)
  expect found == plain.lowest_fit(shape, @is_taken, from, room)

  placed = Comb { start: try found, pattern }
  index = @combs.count(other => other.start < placed.start)
  @combs.insert(index, placed)
  @mark(placed, true)
  index
}

pub fn Trial.remove(edit self, index: Size) {
  freed = @combs.remove(index)
  @mark(freed, false)
}

fn Trial.mark(edit self, marked: Comb, is_taken: Bool) {
  Pattern { run, stride, count } = marked.pattern
  for byte in plain.bytes_of(marked.start, run, stride, count) { @is_taken[byte] = is_taken }
}
