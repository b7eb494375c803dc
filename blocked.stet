// How far each lane is blocked, in rows of 16 lanes.

part proofs/blocked

import masks
import ./columns { max_range }
import ./lanes { Lanes, max_lanes, max_period }
import ./shadows { Shadow, Shadows }

type Row = [i32; 16]

// The spare lanes of the last row are blocked for good.
pub type Blocked { rows: List<Row> }

pub fn Blocked.new() -> Blocked { Blocked { rows: [] } }

pub inline fn Blocked.reset(edit self, lanes: Lanes) {
  claim never panics
  claim @suits(lanes) and every lane in 0..lanes.count { @end_of(lane) == 0 }

  @rows.clear()
  for first in 0..lanes.count by 16 {
    used = i32(lanes.count - first)
    var row = [i32(0); 16]
    for k in 0..16 {
      row[k] = if i32(k) < used { 0 } else { i32.max_value() }
    }

    @rows.push(row)
  }
}

pub inline fn Blocked.add_lane(edit self, lane: Size, until: Int) {
  proved require lane < @size(), 0 <= until <= i32.max_value()
  claim never panics
  claim @size() == (old self).size() and every other in 0..@size() {
    @end_of(other)
      == if other == lane { max((old self).end_of(lane), until) } else { (old self).end_of(other) }
  }

  edit end = @rows[lane / 16][lane % 16]
  end = max(end, i32(until))
}

pub inline fn Blocked.add(edit self, shadow: Shadow) {
  proved require @size() <= max_lanes, 0 <= shadow.until <= i32.max_value()
  claim never panics
  claim @size() == (old self).size() and every lane in 0..@size() {
    was = (old self).end_of(lane)
    @end_of(lane) == if shadow.has_lane(lane) { max(was, shadow.until) } else { was }
  }

  until = i32(shadow.until)
  var phases = [u32(0); 16]
  for k in 0..16 { phases[k] = shadow.phase +% u32(k) *% shadow.step }
  for index, edit row in @rows {
    invariant are_phases(phases, shadow, index)
    invariant @rows.size == (old @rows).size and every r in 0..@rows.size {
      every k in 0..16 {
        was = (old @rows)[r][k]
        @rows[r][k] == if r < index and shadow.has_lane(16 * r + k) { max(was, until) } else { was }
      }
    }

    raise(edit row, edit phases, shadow.step, shadow.width, until)
    prove every k in 0..16 { phases[k] == shadow.fraction(16 * index + k + 16) } by {
      shadow.fractions_wrap(u32(16 * index + k))
    }
  }
}

// Adds the shadows that have a bit in `chosen`. Up to four rows at a time stay in registers.
pub inline fn Blocked.add_all(edit self, shadows: Shadows, chosen: u16) {
  proved require @size() <= max_lanes
  claim never panics
  claim @size() == (old self).size() and every lane in 0..@size() {
    is_raised((old self).end_of(lane), @end_of(lane), lane, shadows, chosen)
  }

  var done = 0
  while done + 4 <= @rows.size {
    @add_to_rows<4>(done, shadows, chosen)
    done += 4
  }

  match @rows.size - done {
    1 => @add_to_rows<1>(done, shadows, chosen)
    2 => @add_to_rows<2>(done, shadows, chosen)
    3 => @add_to_rows<3>(done, shadows, chosen)
    else => {}
  }
}

inline fn Blocked.add_to_rows<n>(edit self, first: Size, shadows: Shadows, chosen: u16) {
  proved require @size() <= max_lanes, first + n <= @rows.size
  claim never panics
  claim @rows.size == (old @rows).size and every r, was in old @rows {
    if first <= r < first + n {
      is_raised_row(was, @rows[r], r, shadows, chosen)
    } else {
      @rows[r] == was
    }
  }

  var rows = [[i32(0); 16]; n], lanes = [u32(0); 16], left = u32(chosen)
  first_lane = u32(16 * first)
  for k in 0..16 { lanes[k] = first_lane +% u32(k) }
  for r in 0..n { rows[r] = @rows[first + r] }
  while left != 0 {
    invariant left & u32(chosen) == left
    invariant every r in 0..n {
      is_raised_row(@rows[first + r], rows[r], first + r, shadows, chosen)
    }

    decreases left

    i = left.trailing_zeros()
    prove i < 16 and has_bit(chosen, i) by bits
    left &= left - 1
    (until, phase, step, width) =
      (shadows.until[i], shadows.phase[i], shadows.step[i], shadows.width[i])
    var phases = [u32(0); 16]
    for k in 0..16 { phases[k] = phase +% lanes[k] *% step }
    spec shadow = shadows.at(i)

    for r in 0..n {
      invariant are_phases(phases, shadow, first + r)
      invariant every q in 0..n {
        is_raised_row(@rows[first + q], rows[q], first + q, shadows, chosen)
      }

      raise(edit rows[r], edit phases, step, width, until)
    }
  }

  for r in 0..n { @rows[first + r] = rows[r] }
}

// Applies a shadow to one row, and moves its phases on to the next.
inline fn raise(edit row: Row, edit phases: [u32; 16], step: u32, width: u32, until: i32) {
  claim every k in 0..16 {
    row[k] == (if (old phases)[k] <= width { max((old row)[k], until) } else { (old row)[k] })
      and phases[k] == (old phases)[k] +% 16 *% step
  }

  for k in 0..16 {
    row[k] = if phases[k] <= width { max(row[k], until) } else { row[k] }
  }

  for k in 0..16 { phases[k] = phases[k] +% 16 *% step }
}

// Every lane is blocked below this position.
pub inline fn Blocked.least(self) -> Int {
  claim every lane in 0..@size() { result <= @end_of(lane) }
  claim result == i32.max_value() or any lane in 0..@size() { result == @end_of(lane) }

  var least = [i32.max_value(); 16]
  for index, row in @rows {
    invariant every r in 0..index {
      every k in 0..16 { least[k] <= @rows[r][k] }
    }

    invariant every k in 0..16 {
      least[k] == i32.max_value() or any r in 0..index { least[k] == @rows[r][k] }
    }

    for k in 0..16 { least[k] = min(least[k], row[k]) }
  }

  var lowest = i32.max_value()
  for k in 0..16 {
    invariant every j in 0..k { lowest <= least[j] }
    invariant lowest == i32.max_value() or any j in 0..k { lowest == least[j] }

    lowest = min(lowest, least[k])
  }

  prove every r in 0..@rows.size {
    every k in 0..16 { @rows[r][k] == @end_of(16 * r + k) }
  }

  lowest
}

// Returns the first position from `at` on that's open in its lane, where lane 0 is at `first`. If
// `at` is at least `least()`, there's one within a period.
pub inline fn Blocked.next_open(self, lanes: Lanes, first: Size, at: Size) -> Int {
  proved require @suits(lanes), first <= at <= max_range
  proved require any lane in 0..lanes.count { @end_of(lane) <= at }
  claim never panics
  claim at <= result <= max_range + 32 * max_period and lanes.has(first, result)
  claim @covers(lanes, first, at, result)

  (step, floor) = (i32(lanes.alignment), i32(at))
  var lap = at - (at - first) % lanes.period, index = (at - lap) / (16 * lanes.alignment)
  spec var laps = (at - first) / lanes.period
  spec (first_laps, first_index) = (laps, index)
  proof start_in_row(lanes, first, at)
  for tried in 0..@rows.size + 1 {
    invariant 0 <= index < @rows.size
      and lap == first + laps * lanes.period
      and lap <= at + 2 * max_period
    invariant (laps == first_laps and index == first_index + tried)
      or (laps == first_laps + 1 and index == first_index + tried - @rows.size)
      or (laps == first_laps + 2 and index == first_index + tried - 2 * @rows.size)
    invariant @covers(lanes, first, at, lap + index * 16 * lanes.alignment)

    proof mul_monotonic(index * 16, lanes.count, lanes.alignment)
    (row, start) = (@rows[index], i32(lap + index * 16 * lanes.alignment))
    open = masks.bitmask_x16(k => start +% i32(k) *% step >= max(row[k], floor))

    proof @read_row(lanes, first, at, laps, index, open)
    if open != 0 { return start + open.trailing_zeros() * lanes.alignment }
    index += 1
    if index == @rows.size {
      (lap, index) = (lap + lanes.period, 0)
      spec laps += 1
    }
  }

  proof @has_open(lanes, first, at, lap + index * 16 * lanes.alignment)
  panic("the least blocked lane is open within a period")
}
