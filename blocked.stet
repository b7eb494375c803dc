// How far each lane is blocked, in rows of 16 lanes.

import masks
import ./lanes { Lanes }
import ./shadows { Shadow, Shadows }

type Row = [i32; 16]

// The spare lanes of the last row are blocked for good.
pub type Blocked { rows: List<Row> }

pub fn Blocked.new() -> Blocked { Blocked { rows: [] } }

pub inline fn Blocked.reset(edit self, lanes: Lanes) {
  @rows.clear()
  for first in 0..lanes.count by 16 {
    used = i32(lanes.count - first)
    var row = [i32(0); 16]
    for k in 0..16 {
      row[k] = if i32(k) < used { 0 } else { i32.max_value() }
    }

    @rows.push(row)
  }
}

pub inline fn Blocked.add_lane(edit self, lane: Size, until: Int) {
  edit end = @rows[lane / 16][lane % 16]
  end = max(end, i32(until))
}

pub inline fn Blocked.add(edit self, shadow: Shadow) {
  until = i32(shadow.until)
  var phases = [u32(0); 16]
  for k in 0..16 { phases[k] = shadow.phase +% u32(k) *% shadow.step }
  for edit row in @rows {
    raise(edit row, edit phases, shadow.step, shadow.width, until)
  }
}

// Adds the shadows that have a bit in `chosen`. Up to four rows at a time stay in registers.
pub inline fn Blocked.add_all(edit self, shadows: Shadows, chosen: u16) {
  var done = 0
  while done + 4 <= @rows.size {
    @add_to_rows<4>(done, shadows, chosen)
    done += 4
  }

  match @rows.size - done {
    1 => @add_to_rows<1>(done, shadows, chosen)
    2 => @add_to_rows<2>(done, shadows, chosen)
    3 => @add_to_rows<3>(done, shadows, chosen)
    else => {}
  }
}

inline fn Blocked.add_to_rows<n>(edit self, first: Size, shadows: Shadows, chosen: u16) {
  var rows = [[i32(0); 16]; n], lanes = [u32(0); 16], left = u32(chosen)
  first_lane = u32(16 * first)
  for k in 0..16 { lanes[k] = first_lane +% u32(k) }
  for r in 0..n { rows[r] = @rows[first + r] }
  while left != 0 {
    i = left.trailing_zeros()
    left &= left - 1
    (until, phase, step, width) =
      (shadows.until[i], shadows.phase[i], shadows.step[i], shadows.width[i])
    var phases = [u32(0); 16]
    for k in 0..16 { phases[k] = phase +% lanes[k] *% step }
    for r in 0..n { raise(edit rows[r], edit phases, step, width, until) }
  }

  for r in 0..n { @rows[first + r] = rows[r] }
}

// Applies a shadow to one row, and moves its phases on to the next.
inline fn raise(edit row: Row, edit phases: [u32; 16], step: u32, width: u32, until: i32) {
  for k in 0..16 {
    row[k] = if phases[k] <= width { max(row[k], until) } else { row[k] }
  }

  for k in 0..16 { phases[k] = phases[k] +% 16 *% step }
}

// Every lane is blocked below this position.
pub inline fn Blocked.least(self) -> Int {
  var least = [i32.max_value(); 16]
  for row in @rows {
    for k in 0..16 { least[k] = min(least[k], row[k]) }
  }

  var lowest = i32.max_value()
  for k in 0..16 { lowest = min(lowest, least[k]) }
  lowest
}

// Returns the first position from `at` on that's open in its lane, where lane 0 is at `first`. If
// `at` is at least `least()`, there's one within a period.
pub inline fn Blocked.next_open(self, lanes: Lanes, first: Size, at: Size) -> Int {
  (step, floor) = (i32(lanes.alignment), i32(at))
  var lap = at - (at - first) % lanes.period, index = (at - lap) / (16 * lanes.alignment)
  for _ in 0..=@rows.size {
    (row, start) = (@rows[index], i32(lap + index * 16 * lanes.alignment))
    open = masks.bitmask_x16(k => start +% i32(k) *% step >= max(row[k], floor))
    if open != 0 { return start + open.trailing_zeros() * lanes.alignment }
    index += 1
    if index == @rows.size { (lap, index) = (lap + lanes.period, 0) }
  }

  panic("the least blocked lane is open within a period")
}
