// Positions that are a whole number of strides apart make up a lane. From one position in a lane to
// the next, a pattern keeps most of its bytes, so a comb that blocks one position blocks many.

part proofs/lanes

import ./comb { Alignment, Comb, Offset, Pattern }

// The sieve only takes a pattern that's within these limits. They keep the work for each comb
// short, and a shadow's fractions exact enough. The search by strips has lanes too, but no limits.
pub const max_lanes = 1024
pub const max_period = 1 << 13

pub type Period = Int where 1 <= it <= max_period

// A pattern's aligned positions, as `count` lanes that repeat every `period` bytes. They're
// compared with other combs by `stride`.
pub type Lanes {
  pub readonly pattern: Pattern,
  pub readonly alignment: Period,
  pub readonly stride: Period,
  pub readonly period: Period,
  pub readonly count: Period,
}
  claim @pattern.count == 1 or @stride == @pattern.stride
  claim @period == @count * @alignment and @period % @stride == 0 and @count <= max_lanes

// Returns none if there would be too many lanes. A single run has no stride of its own, so it takes
// `usual_period`, which suits the combs whose strides divide that.
pub fn Lanes.of(pattern: Pattern, alignment: Alignment, usual_period: Period) -> Lanes? {
  claim never panics
  claim if result is some(lanes) { lanes.pattern == pattern and lanes.alignment == alignment }

  stride = if pattern.count == 1 { usual_period } else { pattern.stride }
  if stride > max_period or alignment > max_period { return none }
  count = stride / stride.gcd(alignment)
  if count > max_lanes or count * alignment > max_period { return none }
  Lanes { pattern, alignment, stride, period: count * alignment, count }
}
