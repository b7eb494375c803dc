// Why the sieve only rules out positions that are blocked. None of this is compiled.

part of sieve

spec fn Sieve.scene(self, lanes: Lanes) -> Scene {
  Scene { lanes, combs: @combs, base: @base, first: @first }
}

// Whether every aligned position below `until` is blocked.
spec fn is_passed(scene: Scene, until: Int) -> Bool {
  opaque

  every at in scene.first..until {
    if scene.has(at) { scene.is_blocked(at) }
  }
}

// Whether every position of this lane below `until` is blocked.
spec fn is_closed(scene: Scene, lane: Int, until: Int) -> Bool {
  opaque

  every at in scene.first..until {
    if scene.has(at) and scene.lane_of(at) == lane { scene.is_blocked(at) }
  }
}

spec fn are_closed(scene: Scene, blocked: Blocked) -> Bool {
  blocked.suits(scene.lanes)
    and every lane in 0..scene.lanes.count { is_closed(scene, lane, blocked.end_of(lane)) }
}

// Whether the batch tells of each comb that has a bit in `mask`.
spec fn tells_of(batch: Shadows, mask: u16, scene: Scene, next: Int) -> Bool {
  every k in 0..16 {
    if has_bit(mask, k) {
      16 <= next
        and next - 16 + k < scene.combs.size
        and batch.tell_of(k, scene, scene.combs[next - 16 + k])
    }
  }
}

// Whether all that the sieve has noted is true of the combs.
spec fn Sieve.is_sound(self, lanes: Lanes) -> Bool {
  scene = @scene(lanes)
  @probe.is_aimed(lanes, @first)
    and @first <= @at
    and @last + lanes.pattern.span() <= max_range
    and (@base + @first) % lanes.alignment == 0
    and -max_period <= @last_refused <= max_range
    and @next < @combs.size + 16
    and (every comb in @combs { is_in_range(comb, @base) })
    and is_passed(scene, @at)
    and are_closed(scene, @blocked)
    and tells_of(@batch, @pending, scene, @next)
    and every shadow in @waiting { shadow.until >= 0 and shadow.is_true_of(scene) }
}

// Whether the sieve is on the same search as `before`, and no further back.
spec fn Sieve.follows(self, before: Sieve) -> Bool {
  @base == before.base
    and @first == before.first
    and @last == before.last
    and @combs == before.combs
    and @at >= before.at
}

// Whether the sieve is soundly on its way from `first` to `last`, among these combs.
pub spec fn Sieve.is_searching(
  self,
  lanes: Lanes,
  columns: Columns,
  first: Int,
  last: Int,
) -> Bool {
  @is_sound(lanes)
    and @combs == columns.combs
    and @base == columns.base
    and @base + @first == first
    and @base + @last == last
}

// Whether this is the position that `lowest` has just returned.
pub spec fn Sieve.offers(self, lanes: Lanes, position: Int) -> Bool {
  position == @base + @at and @at <= @last and lanes.has(@first, @at)
}

// A shadow that starts at or before the passed positions' end carries on from there.
proof fn shadow_closes(scene: Scene, shadow: Shadow, at: Int) {
  require is_passed(scene, at), shadow.is_true_of(scene), shadow.from <= at
  claim every lane in 0..scene.lanes.count {
    if shadow.has_lane(lane) { is_closed(scene, lane, shadow.until) }
  }

  claim if shadow.width == solid { is_passed(scene, shadow.until) }
}

proof fn batch_closes(scene: Scene, batch: Shadows, due: u16, next: Int, at: Int) {
  require is_passed(scene, at), tells_of(batch, due, scene, next)
  require every k in 0..16 {
    if has_bit(due, k) { has_bit(batch.close, k) and batch.from[k] <= at }
  }

  claim every k in 0..16 {
    every lane in 0..scene.lanes.count {
      if has_bit(due, k) and batch.at(k).has_lane(lane) { is_closed(scene, lane, batch.until[k]) }
    }
  }
}

// Positions that are below their lanes' ends can be passed.
proof fn pass_covered(scene: Scene, blocked: Blocked, from: Int, until: Int) {
  require is_passed(scene, from), are_closed(scene, blocked)
  require blocked.covers(scene.lanes, scene.first, from, until)
  claim is_passed(scene, until)
}

// If run `i` meets one of theirs at `anchor`, another of mine meets it at each position of that
// lane from `from` on, up to where my first run does.
proof fn run_closes(scene: Scene, other: Comb, from: Int, anchor: Int, i: Int, j: Int) {
  spec (mine, until) = (scene.lanes.pattern, anchor + i * scene.lanes.pattern.stride + 1)

  require is_passed(scene, from), scene.has(anchor), scene.combs.has(other), mine.count > 1
  require 0 <= j < other.pattern.count, mine.runs_meet(scene.base + anchor, other, i, j)
  require until - from <= (mine.count - 1) * mine.stride + 1

  claim is_closed(scene, scene.lane_of(anchor), until)

  prove every at in from..until {
    if scene.has(at) and scene.lane_of(at) == scene.lane_of(anchor) { scene.is_blocked(at) }
  } by {
    scene.lanes.share_a_lane(scene.first, anchor, at)
    row = i - (at - anchor) / mine.stride
    mine.meets_by_runs(scene.base + at, other, row, j)
  }
}

// If their run is too long for my gaps, one of mine meets it until I start past its end.
proof fn pass_run(scene: Scene, other: Comb, at: Int, i: Int, j: Int) {
  spec mine = scene.lanes.pattern
  spec until = other.start - scene.base + j * other.pattern.stride + other.pattern.run

  require is_passed(scene, at), scene.combs.has(other)
  require other.pattern.run > mine.gap(), 0 <= i < mine.count
  require 0 <= j < other.pattern.count, mine.runs_meet(scene.base + at, other, i, j)

  claim is_passed(scene, until) and at < until <= other.end() - scene.base

  prove every later in at..until { scene.is_blocked(later) } by {
    mine.meets_by_ranges(scene.base + later, other, (0, i), (j, j))
  }
}

// Nothing between a position and the next is aligned.
proof fn pass_position(scene: Scene, at: Int, until: Int) {
  require is_passed(scene, at),
    scene.has(at),
    is_closed(scene, scene.lane_of(at), until),
    at < until
  claim is_passed(scene, at + scene.lanes.alignment)
}

// The next position is in the next lane.
proof fn next_lane(scene: Scene, at: Int) {
  spec (lanes, lane) = (scene.lanes, scene.lane_of(at))

  require scene.has(at)

  claim scene.has(at + lanes.alignment)
  claim scene.lane_of(at + lanes.alignment) == if lane + 1 == lanes.count { 0 } else { lane + 1 }
}

// A distant comb's range is true with the lanes that the batch has for it, or with all of them if
// the pattern is a single run.
proof fn distant_is_true(scene: Scene, other: Comb, divisor: Period, near: Shadow, far: Shadow) {
  spec mine = scene.lanes.pattern

  require scene.combs.has(other), near.has_lanes_of(scene, other, divisor)
  require far.phase == near.phase, far.step == near.step, far.until <= max_range + max_period
  require mine.count == 1 or far.width == near.width
  require every at in scene.base + far.from..scene.base + far.until {
    if mine.count == 1 or mine.is_in_step(at, other, divisor) { mine.meets(at, other) }
  }

  claim far.is_true_of(scene)
}
