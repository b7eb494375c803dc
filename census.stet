// Finds a period that most strides in use divide. A single run's lanes are that far apart.

import ./comb { Pattern }
import ./counter { next_count }
import ./lanes { Period, max_lanes }

const sample_size = 256

// The latest strides are in `recent`, a ring. `period` was worked out after the first `counted` of
// the `seen` strides.
pub type Census { recent: List<Period> = [], seen: Size = 0, counted: Size = 0, period: Period = 1 }
  claim @recent.size == min(@seen, sample_size)

pub fn Census.new() -> Census { Census {} }

pub fn Census.add(edit self, pattern: Pattern) {
  if pattern.count == 1 or pattern.stride > max_lanes { return }
  if @seen < sample_size {
    @recent.push(pattern.stride)
  } else {
    @recent[@seen % sample_size] = pattern.stride
  }

  @seen = next_count(@seen)
}

// Counts again only once most of the sample is new.
pub fn Census.usual_period(edit self) -> Period {
  if 2 * (@seen - @counted) > @recent.size { (@period, @counted) = (common_period(@recent), @seen) }
  @period
}

// Takes in the commonest strides first, and leaves out those that would make too many lanes.
fn common_period(strides: [Period]) -> Period {
  var tally = Map<Period, Int>(), period: Period = 1
  for done, stride in strides {
    invariant every _, times in tally { 0 <= times <= done }

    tally.increment(stride)
  }

  for entry in tally.entry_list().sorted_by(entry => -entry.value) {
    multiple = period / period.gcd(entry.key) * entry.key
    if multiple <= max_lanes { period = multiple }
  }

  // The lanes only pay for themselves if they suit most combs.
  if 2 * strides.count(stride => period % stride == 0) >= strides.size { period } else { 1 }
}
