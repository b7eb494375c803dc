// Which lanes a comb blocks, and for how long. Unlike the sieve's shadows, bars are worked out one
// at a time, and for any stride.

import ./comb { Comb, Length, Pattern, max_size }

pub type Position = Int where -8 * max_size <= it <= 8 * max_size

// The positions from `from` up to `until` that are less than `width` past `edge`, give or take a
// whole number of periods.
pub data Bar { from: Position, until: Position, edge: Position, width: Position, period: Length }
  where width >= 1 and until <= 2 * max_size

// Returns the positions at which the comb blocks the pattern, if both last for the least common
// multiple of their strides.
pub inline fn Bar.of(pattern: Pattern, other: Comb) -> Bar? {
  claim never panics
  claim if result is some(bar) {
    pattern.stride % bar.period == 0 and every at: Int {
      if bar.has(at) { pattern.meets(at, other) }
    }
  }

  // A single run has no stride of its own, so it takes the pattern's.
  theirs = if other.pattern.count == 1 { pattern.stride } else { other.pattern.stride }
  period = if theirs == pattern.stride { theirs } else { pattern.stride.gcd(theirs) }
  (from, until) = try pattern.blocked_in_step(other, theirs, period)
  Bar {
    from,
    until,
    edge: other.start - pattern.run + 1,
    width: pattern.run + other.pattern.run - 1,
    period,
  }
}

// Whether it blocks every lane.
pub fn Bar.is_solid(self) -> Bool { @width >= @period }

pub spec fn Bar.has(self, at: Int) -> Bool {
  @from <= at < @until and (at - @edge).floor_mod(@period) < @width
}

pub spec fn Bar.is_true_of(self, pattern: Pattern, combs: [Comb]) -> Bool {
  opaque

  pattern.stride % @period == 0 and every at: Int {
    if @has(at) { pattern.is_blocked(at, combs) }
  }
}
