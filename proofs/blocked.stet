// What the rows say about each lane. None of this is compiled.

part of blocked

// The position that the lane is blocked below.
pub spec fn Blocked.end_of(self, lane: Int) -> Int {
  require 0 <= lane < 16 * @rows.size

  @rows[lane / 16][lane % 16]
}

pub spec fn Blocked.size(self) -> Int { 16 * @rows.size }

// Whether there are just enough rows for these lanes.
pub spec fn Blocked.suits(self, lanes: Lanes) -> Bool {
  lanes.count <= @size() < lanes.count + 16
    and every lane in lanes.count..@size() { @end_of(lane) == i32.max_value() }
}

// Whether a lane's end is as it was, or has been raised by one of the chosen shadows.
pub spec fn is_raised(was: Int, now: Int, lane: Int, shadows: Shadows, chosen: u16) -> Bool {
  now == was
    or (now > was and any i in 0..16 {
      has_bit(chosen, i) and shadows.at(i).has_lane(lane) and now == shadows.until[i]
    })
}

spec fn is_raised_row(was: Row, now: Row, index: Int, shadows: Shadows, chosen: u16) -> Bool {
  every k in 0..16 { is_raised(was[k], now[k], 16 * index + k, shadows, chosen) }
}

// Whether these are the shadow's fractions for the row at this index.
spec fn are_phases(phases: [u32; 16], shadow: Shadow, index: Int) -> Bool {
  every k in 0..16 { phases[k] == shadow.fraction(16 * index + k) }
}

// Whether each aligned position in the range is below its lane's end.
pub spec fn Blocked.covers(self, lanes: Lanes, first: Int, from: Int, until: Int) -> Bool {
  require lanes.count <= @size()

  every at in from..until {
    if lanes.has(first, at) { at < @end_of(lanes.lane_of(first, at)) }
  }
}

// The positions that one row of a lap stands for are covered, up to the first that's open.
proof fn Blocked.row_covers(
  self,
  lanes: Lanes,
  first: Int,
  from: Int,
  laps: Int,
  index: Int,
  open: Int,
) {
  spec (lap, step) = (first + laps * lanes.period, lanes.alignment)
  spec start = lap + index * 16 * step

  require @suits(lanes), laps >= 0, 0 <= index < @rows.size, 0 <= open <= 16
  require @covers(lanes, first, from, start)
  require every k in 0..open { start + k * step < max(@rows[index][k], from) }

  claim @covers(lanes, first, from, min(start + open * step, lap + lanes.period))

  prove every at in max(from, start)..min(start + open * step, lap + lanes.period) {
    if lanes.has(first, at) { at < @end_of(lanes.lane_of(first, at)) }
  } by {
    lanes.split(first, at)
    k = lanes.lane_of(first, at) - 16 * index
    prove at == start + k * step and 0 <= k < open
  }
}

// What `next_open` learns from one row, given which of its positions are open.
proof fn Blocked.read_row(
  self,
  lanes: Lanes,
  first: Int,
  from: Int,
  laps: Int,
  index: Int,
  open: u16,
) {
  spec (lap, step) = (first + laps * lanes.period, lanes.alignment)
  spec start = lap + index * 16 * step
  spec found = start + open.trailing_zeros() * step

  require @suits(lanes), laps >= 0, 0 <= index < @rows.size, start <= max_range + 4 * max_period
  require @covers(lanes, first, from, start)
  require every k in 0..16 {
    has_bit(open, k) == (start + k * step >= max(@rows[index][k], from))
  }

  claim if open != 0 {
    from <= found < lap + lanes.period
      and lanes.has(first, found)
      and @covers(lanes, first, from, found)
  } else if index + 1 == @rows.size {
    @covers(lanes, first, from, lap + lanes.period)
  } else {
    @covers(lanes, first, from, start + 16 * step)
  }

  lowest = open.trailing_zeros()
  @row_covers(lanes, first, from, laps, index, lowest)
  if open != 0 {
    prove @end_of(16 * index + lowest) == @rows[index][lowest]
  } else if index + 1 == @rows.size {
    mul_monotonic(lanes.count, 16 * index + 16, step)
  } else {
    mul_monotonic(16 * index + 16, lanes.count, step)
  }
}

// Where `next_open` starts from.
proof fn start_in_row(lanes: Lanes, first: Int, at: Int) {
  spec into = (at - first) % lanes.period
  spec index = into / (16 * lanes.alignment)

  require first <= at

  claim at - into == first + (at - first) / lanes.period * lanes.period and into >= 0
  claim index * 16 * lanes.alignment <= into < (index + 1) * 16 * lanes.alignment
  claim 0 <= index * 16 < lanes.count
}

// Every lane has a position in any whole period, so none that's covered can be open.
proof fn Blocked.has_open(self, lanes: Lanes, first: Int, from: Int, until: Int) {
  require @suits(lanes), first <= from, from + lanes.period <= until
  require @covers(lanes, first, from, until)
  claim every lane in 0..lanes.count { @end_of(lane) > from } by {
    laps = (from - first + lanes.period - 1 - lane * lanes.alignment) / lanes.period
    lanes.join(first, laps, lane)
  }
}
