// Rules out most positions for a pattern, in one pass over the combs that are already there.
//
// It keeps how far each lane is blocked, and a comb's shadow updates 16 lanes at a time. It never
// rules out a legal position, but it can let an illegal one through, so its answers are checked.

import hint
import ./comb { Collision, Comb, Offset }
import ./lanes { Lanes, max_period }
import ./relations { Relation, Relations }
import ./shadows { Shadow }

// The sieve counts in 32 bits, so a search of more bytes than this goes without it.
const max_range = 1 << 30

type Row = [i32; 16]

// One search's progress. Positions are counted from `origin`, and all below `at` are ruled out. The
// lists are only kept between searches to save allocating them.
pub type Sieve {
  pub relations: Relations = Relations(),
  // How far each lane is blocked.
  blocked: List<Row> = [],
  // The shadows that start after `at`.
  waiting: List<Shadow> = [],
  origin: Offset = 0,
  last: Offset = 0,
  at: Offset = 0,
  admitted: Size = 0,
  last_refused: Int = 0,
}

pub fn Sieve.new() -> Sieve { Sieve {} }

// Starts on the positions from `first`, which is aligned, to `last`, unless there are too many.
pub fn Sieve.start(edit self, lanes: Lanes, first: Offset, last: Offset) -> Bool {
  if not 0 <= last - first <= max_range - lanes.pattern.span() { return false }

  (@origin, @last, @at, @admitted, @last_refused) = (first, last - first, 0, 0, -max_period)
  @relations.prepare()
  @waiting.clear()
  @blocked.clear()
  @blocked.grow_by(lanes.count / 16, [0; 16])
  if lanes.count % 16 != 0 {
    var row = [i32(0); 16]
    for k in 0..16 {
      row[k] = if k < lanes.count % 16 { 0 } else { i32.max_value() }
    }

    @blocked.push(row)
  }

  true
}

// Returns the lowest position that isn't ruled out. The combs are sorted by their start.
pub simd fn Sieve.lowest(edit self, lanes: Lanes, combs: [Comb]) -> Int? {
  while @at <= @last {
    before = @at
    @admit(lanes, combs)

    var index = 0
    while index < @waiting.size {
      if @waiting[index].from > @at {
        index += 1
      } else {
        block(edit @blocked, @waiting.swap_remove(index), @last)
      }
    }

    @at = max(@at, least_blocked(@blocked))
    if @at == before { @at = next_open(@blocked, lanes, @at) }
    if @at == before { return @origin + @at }
  }

  none
}

// Takes in the combs that the pattern reaches from `at`.
inline fn Sieve.admit(edit self, lanes: Lanes, combs: [Comb]) {
  (origin, last, at) = (@origin, @last, @at)
  mine = lanes.pattern
  span = mine.span()
  var index = @admitted
  while index < combs.size and combs[index].start < origin + at + span {
    other = combs[index]
    index += 1
    if other.end() <= origin + at { continue }

    relation = @relations.between(lanes, other.pattern)
    if not relation.is_close(mine, other.pattern) {
      if @admit_distant(lanes, other, relation) { break }
      continue
    }

    shadow = shadows.by_divisor(lanes, other, relation, origin)
    if shadow.from > at { @waiting.push(shadow) } else { block(edit @blocked, shadow, last) }
  }

  @admitted = index
}

// Takes in a comb whose stride has little in common with the pattern's. Returns whether `at` moved.
fn Sieve.admit_distant(edit self, lanes: Lanes, other: Comb, relation: Relation) -> Bool {
  hint.no_inline()
  shadow = shadows.of_distant(lanes, other, relation, @origin) else return false
  if shadow.from <= @at < shadow.until and shadow.is_solid() {
    @at = shadow.until
    return true
  }

  @waiting.push(shadow)
  false
}

// Takes a shadow that starts at or before `at`. A lane needn't be followed past the last position.
inline fn block(edit blocked: [Row], shadow: Shadow, last: Offset) {
  until = i32(min(shadow.until, last + 1))
  var phases = [u32(0); 16]
  for k in 0..16 { phases[k] = shadow.phase +% u32(k) *% shadow.step }
  for edit row in blocked {
    var ends = row
    for k in 0..16 {
      ends[k] = if phases[k] <= shadow.width { max(ends[k], until) } else { ends[k] }
    }

    row = ends
    for k in 0..16 { phases[k] = phases[k] +% 16 *% shadow.step }
  }
}

inline fn least_blocked(blocked: [Row]) -> Int {
  var least = [i32.max_value(); 16]
  for row in blocked {
    for k in 0..16 { least[k] = min(least[k], row[k]) }
  }

  var lowest = i32.max_value()
  for k in 0..16 { lowest = min(lowest, least[k]) }
  lowest
}

// Returns the first position from `at` on that's open in its lane. Some lane is open at `at`, so
// there's one within a period.
inline fn next_open(blocked: [Row], lanes: Lanes, at: Offset) -> Int {
  step = i32(lanes.alignment)
  var lap = at - at % lanes.period, index = (at - lap) / (16 * lanes.alignment)
  loop {
    first = i32(lap + index * 16 * lanes.alignment)
    (row, floor) = (blocked[index], i32(at))
    var open: u32 = 0
    for k in 0..16 {
      open |= if first +% i32(k) *% step >= max(row[k], floor) { u32(1) << k } else { 0 }
    }

    if open != 0 { return first + open.trailing_zeros() * lanes.alignment }
    index += 1
    if index == blocked.size { (lap, index) = (lap + lanes.period, 0) }
  }
}

// Rules out the position that `lowest` returned, given how the pattern collides there.
pub fn Sieve.refuse(edit self, lanes: Lanes, other: Comb, hit: Collision) {
  (mine, theirs) = (lanes.pattern, other.pattern)
  start = other.start - @origin
  if mine.count == 1 {
    @at = start + hit.theirs * theirs.stride + theirs.run
    return
  }

  // Further up the lane, each of my earlier runs would meet the same run of theirs.
  @block_lane(@at / lanes.alignment % lanes.count, @at + hit.mine * mine.stride)

  // If many lanes are open, it's quicker to go through the comb's runs than through the lanes.
  if @at - @last_refused < lanes.period { @block_runs(lanes, other) }
  @last_refused = @at
  @at += lanes.alignment
}

// Blocks the lanes of the comb's runs that the pattern reaches from `at`. Of those, only the last
// period's worth matter.
fn Sieve.block_runs(edit self, lanes: Lanes, other: Comb) {
  (mine, theirs) = (lanes.pattern, other.pattern)
  start = other.start - @origin
  end = @at + mine.span() - mine.run + 1
  final = min((@at + mine.span() - 1 - start) / theirs.stride, theirs.count - 1)
  period = @relations.between(lanes, theirs).their_runs
  for row in max(max(@at - start, 0) / theirs.stride, final + 1 - period)..=final {
    run_start = start + row * theirs.stride
    high = min(run_start + theirs.run, end)
    first = max(max(run_start - mine.run + 1, high - lanes.period), @at).ceil_div(lanes.alignment)
    var lane = first % lanes.count
    for position in first * lanes.alignment..high by lanes.alignment {
      @block_lane(lane, position)
      lane = if lane + 1 == lanes.count { 0 } else { lane + 1 }
    }
  }
}

inline fn Sieve.block_lane(edit self, lane: Size, through: Int) {
  edit end = @blocked[lane / 16][lane % 16]
  end = max(end, i32(through + 1))
}
