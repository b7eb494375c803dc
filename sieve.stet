// Rules out most positions for a pattern, in one pass over a stretch's combs.
//
// It keeps how far each lane is blocked, and adds each comb's shadow as the lowest open position
// comes within reach of it. It never rules out a legal position, but it can let an illegal one
// through, so its answers have to be checked.

import masks
import ./blocked { Blocked }
import ./columns { Columns }
import ./comb { Collision, Comb, Offset }
import ./distant
import ./lanes { Lanes, max_period }
import ./shadows { Probe, Shadow, Shadows, solid }

// Blocking the lanes of about this many runs takes as long as refusing a position.
const runs_per_refusal = 32

// One search's progress. It's only kept between searches to save allocating its lists.
pub type Sieve {
  probe: Probe = Probe(),
  blocked: Blocked = Blocked(),
  // Positions are counted from `base`. Lane 0 is at `first`, and all below `at` are ruled out.
  base: Offset = 0,
  first: Offset = 0,
  last: Offset = 0,
  at: Offset = 0,
  // The batch of combs that ends at index `next`, and which of them haven't been reached yet.
  batch: Shadows = Shadows {},
  next: Size = 0,
  pending: u16 = 0,
  // The shadows that have been reached, but may start after `at`.
  waiting: List<Shadow> = [],
  // The latest refusal, and how many have come within a period of the one before.
  last_refused: Int = 0,
  refusals: Size = 0,
}

pub fn Sieve.new() -> Sieve { Sieve {} }

// Starts on the positions from `first`, which is aligned, to `last`.
pub fn Sieve.start(edit self, lanes: Lanes, columns: Columns, first: Offset, last: Offset) {
  @base = columns.base
  (@first, @last, @at) = (first - @base, last - @base, first - @base)
  (@next, @pending, @last_refused) = (0, 0, -max_period)
  @probe.aim(lanes, @first)
  @blocked.reset(lanes)
  @waiting.clear()
}

// Returns the lowest position that isn't ruled out.
pub simd fn Sieve.lowest(edit self, lanes: Lanes, combs: [Comb], columns: Columns) -> Int? {
  while @at <= @last {
    decreases @last - @at

    before = @at
    @admit(lanes, combs, columns)
    @admit_waiting()
    @at = max(@at, @blocked.least())
    if @at == before { @at = max(@at, @blocked.next_open(lanes, @first, @at)) }
    if @at == before { return @base + @at }
  }

  none
}

// Takes in the combs that the pattern reaches from `at`, or stops early if that moves.
inline fn Sieve.admit(edit self, lanes: Lanes, combs: [Comb], columns: Columns) {
  (at, reach) = (i32(@at), i32(@at + lanes.pattern.span()))
  loop {
    decreases combs.size + 16 - @next + Int(@pending != 0)

    is_new = @pending == 0
    if is_new {
      if @next >= combs.size { return }
      (@next, @pending) = (@next + 16, 0xffff)
    }

    ends = columns.ends_from(@next - 16)
    @pending &= masks.bitmask_x16(k => ends[k] > at)
    if @pending == 0 { continue }
    starts = columns.starts_from(@next - 16)
    if is_new {
      @probe.cast(starts, ends, columns.shapes_from(@next - 16), edit @batch)
    }

    reached = @pending & masks.bitmask_x16(k => starts[k] < reach)
    due = reached & @batch.close & masks.bitmask_x16(k => @batch.from[k] <= at)
    @pending &= ~reached
    @blocked.add_all(@batch, due)
    if due != reached and @admit_singly(lanes, combs, reached & ~due) { return }
    if @pending != 0 { return }
  }
}

// Takes in the batch's combs that aren't close, or aren't due yet. If one moves `at`, the rest are
// put back, since they may be behind it now. Returns whether that happened.
fn Sieve.admit_singly(edit self, lanes: Lanes, combs: [Comb], chosen: u16) -> Bool {
  var left = chosen
  while left != 0 {
    k = left.trailing_zeros()
    left &= left - 1
    shadow = @shadow_of(lanes, combs[@next - 16 + k], k) else continue
    if shadow.until <= @at { continue }
    if shadow.from <= @at and shadow.width == solid {
      (@at, @pending) = (shadow.until, @pending | left)
      return true
    }

    @waiting.push(shadow)
  }

  false
}

inline fn Sieve.shadow_of(self, lanes: Lanes, other: Comb, k: Size) -> Shadow? {
  shadow = @batch.at(k)
  if (@batch.close >> k) & 1 == 1 { return shadow }
  if other.pattern.stride > max_period { return none }
  (from, until) = try distant.blocked_range(lanes, other, @batch.divisor[k])
  width = if lanes.pattern.count == 1 { solid } else { shadow.width }
  Shadow { ..shadow, from: from - @base, until: until - @base, width }
}

inline fn Sieve.admit_waiting(edit self) {
  var index = 0
  while index < @waiting.size {
    if @waiting[index].from > @at {
      index += 1
      continue
    }

    shadow = @waiting.swap_remove(index)
    if shadow.width == solid { @at = max(@at, shadow.until) } else { @blocked.add(shadow) }
  }
}

// Rules out the position that `lowest` returned, given how the pattern collides there.
pub fn Sieve.refuse(edit self, lanes: Lanes, other: Comb, hit: Collision) {
  (mine, theirs) = (lanes.pattern, other.pattern)
  if mine.count == 1 {
    @at = other.start - @base + hit.theirs * theirs.stride + theirs.run
    return
  }

  // Further up the lane, each of my earlier runs would meet the same run of theirs.
  lane = (@at - @first) / lanes.alignment % lanes.count
  @blocked.add_lane(lane, @at + hit.mine * mine.stride + 1)

  // If many lanes are open, it's quicker to go through the comb's runs than through the lanes.
  @refusals = if @at - @last_refused < lanes.period { @refusals + 1 } else { 0 }
  runs = min(min(theirs.count, lanes.stride), mine.span() / theirs.stride + 1)
  if @refusals * runs_per_refusal >= runs {
    @block_runs(lanes, other)
    @refusals = 0
  }

  @last_refused = @at
  @at += lanes.alignment
}

// Blocks the lanes of the comb's runs that the pattern reaches from `at`. Of those, only the last
// period's worth matter.
fn Sieve.block_runs(edit self, lanes: Lanes, other: Comb) {
  (mine, theirs) = (lanes.pattern, other.pattern)
  start = other.start - @base
  end = @at + mine.span() - mine.run + 1
  final = min((@at + mine.span() - 1 - start) / theirs.stride, theirs.count - 1)
  period = lanes.stride / lanes.stride.gcd(theirs.stride)
  for row in max(max(@at - start, 0) / theirs.stride, final + 1 - period)..=final {
    run_start = start + row * theirs.stride
    high = min(run_start + theirs.run, end)
    low = max(max(run_start - mine.run + 1, high - lanes.period), @at)
    steps = (low - @first).ceil_div(lanes.alignment)
    var lane = steps % lanes.count
    for position in @first + steps * lanes.alignment..high by lanes.alignment {
      @blocked.add_lane(lane, position + 1)
      lane = if lane + 1 == lanes.count { 0 } else { lane + 1 }
    }
  }
}
