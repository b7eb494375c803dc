// Works out which positions a comb surely blocks, without visiting its runs.

import ./comb { Comb, Length, Offset }
import ./lanes { Lanes, Period }
import ./relations { Relation }

// A comb blocks some lanes from position `from` up to `until`, which are counted from lane 0. To
// find which without dividing, a position's remainder by the divisor is kept as a fraction of 2^32,
// which wraps by itself. A lane is blocked if `phase + lane * step` is at most `width`.
pub data Shadow { from: Int, until: Int, phase: u32, step: u32, width: u32 }

// Whether it blocks every lane.
pub fn Shadow.is_solid(self) -> Bool { @width == u32.max_value() }

// Returns the shadow of a comb that has enough runs for the relation, with lane 0 at `origin`. It
// leaves out the comb's two ends, where the runs overlap for too short a way to meet in every lane.
pub inline fn by_divisor(lanes: Lanes, other: Comb, relation: Relation, origin: Offset) -> Shadow {
  start = other.start - origin
  width = min(lanes.pattern.run + other.pattern.run - 1, relation.divisor)

  // Adding half a unit keeps the rounding errors from reaching the next remainder.
  unit = relation.unit
  Shadow {
    from: start - lanes.pattern.span() + 1 + relation.slack,
    until: start + other.pattern.span() - relation.slack,
    phase: u32((u64.wrap(lanes.pattern.run - 1 - start) *% unit +% (unit >> 1)) >> 32),
    step: u32((u64(lanes.alignment) *% unit) >> 32),
    width: u32((u64(width) *% unit) >> 32),
  }
}

// Returns the shadow of a comb whose relation isn't close, if it has one that's simple to say.
pub fn of_distant(lanes: Lanes, other: Comb, relation: Relation, origin: Offset) -> Shadow? {
  (mine, theirs) = (lanes.pattern, other.pattern)
  start = other.start - origin
  width = mine.run + theirs.run - 1
  solid = Shadow {
    from: start - mine.span() + 1,
    until: start + theirs.span(),
    phase: 0,
    step: 0,
    width: u32.max_value(),
  }

  if mine.count == 1 {
    return if width >= theirs.stride { solid } else { none }
  }

  if width <= relation.divisor {
    if not relation.repeats_in(mine, theirs) { return none }
    return by_divisor(lanes, other, relation, origin)
  }

  // The runs are wider than the divisor, so they meet in every lane, and well within a period. The
  // pattern has to overlap enough of the comb's runs for that, wherever it starts.
  runs = runs_to_cover(theirs.stride, lanes.stride, width)
  reach = mine.span() - mine.run + mine.stride
  if runs > theirs.count { return none }
  slack = (runs - 1) * theirs.stride
  if slack + theirs.stride > reach + mine.stride - width { return none }
  Shadow {
    ..solid,
    from: start + slack + theirs.run - reach,
    until: solid.until - slack + mine.stride - width,
  }
}

// Returns a number of points, `step` apart on a circle of `modulus`, that leaves no gap wider than
// `width`, which is at least the two numbers' greatest common divisor.
//
// This is Euclid's algorithm. With `ups + downs` points, every gap is either `up` or `down` wide.
fn runs_to_cover(step: Length, modulus: Period, width: Int) -> Int {
  if modulus <= width { return 1 }
  var up = step % modulus, down = modulus - up, ups = 1, downs = 1
  while max(up, down) > width {
    if up < down { (up, down, ups, downs) = (down, up, downs, ups) }
    times = (up - max(down, width)).ceil_div(down)
    up -= times * down
    ups += times * downs
  }

  ups + downs
}
