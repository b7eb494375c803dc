// Which lane a position is in, and how the sieve sees the combs. None of this is compiled.

part of lanes

// Whether this is one of the aligned positions from `first` on.
pub spec fn Lanes.has(self, first: Int, at: Int) -> Bool {
  at >= first and (at - first) % @alignment == 0
}

pub spec fn Lanes.lane_of(self, first: Int, at: Int) -> Int {
  opaque

  claim 0 <= result < @count

  max(at - first, 0) / @alignment % @count
}

// A position is some whole periods past the first one of its lane.
pub proof fn Lanes.split(self, first: Int, at: Int) {
  require @has(first, at)
  claim at == first + (at - first) / @period * @period + @lane_of(first, at) * @alignment
  claim @lane_of(first, at) == (at - first) / @alignment % @count
  claim 0 <= @lane_of(first, at) * @alignment < @period

  steps = (at - first) / @alignment
  division_is_unique(at - first, @period, steps / @count, steps % @count * @alignment)
}

pub proof fn Lanes.join(self, first: Int, laps: Int, lane: Int) {
  spec at = first + laps * @period + lane * @alignment

  require laps >= 0, 0 <= lane < @count

  claim @has(first, at) and @lane_of(first, at) == lane

  division_is_unique(at - first, @alignment, laps * @count + lane, 0)
}

// Positions in one lane are a whole number of strides apart.
pub proof fn Lanes.share_a_lane(self, first: Int, a: Int, b: Int) {
  require @has(first, a), @has(first, b), @lane_of(first, a) == @lane_of(first, b)
  claim (b - a) / @stride * @stride == b - a

  @split(first, a)
  laps = (b - first) / @period - (a - first) / @period
  prove b - a == laps * (@period / @stride) * @stride
}

// How the sieve sees the combs. Unlike a Goal's positions, its own are counted from `base`, and are
// in lanes, of which lane 0 is at `first`.
pub spec data Scene { lanes: Lanes, combs: List<Comb>, base: Offset, first: Offset }

pub spec fn Scene.has(self, at: Int) -> Bool { @lanes.has(@first, at) }
pub spec fn Scene.lane_of(self, at: Int) -> Int { @lanes.lane_of(@first, at) }

pub spec fn Scene.is_blocked(self, at: Int) -> Bool {
  @lanes.pattern.is_blocked(@base + at, @combs)
}
