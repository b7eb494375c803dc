// Why a strip only passes positions that are ruled out. None of this is compiled.

part of strips

spec fn Strip.has(self, at: Int, stride: Length) -> Bool {
  @at <= at and (at - @at) % stride < @width
}

pub spec fn Strips.has(self, at: Int) -> Bool {
  opaque

  any strip in @heap.items() { strip.has(at, @stride) }
}

// Whether `next` is this strip's lowest lanes, without some positions that are ruled out.
pub spec fn Strip.leads_to(self, next: Strip, goal: Goal) -> Bool {
  stride = goal.pattern.stride
  @at <= next.at
    and (next.at - @at) % stride == 0
    and next.width <= @width
    and every at in @at..next.at {
      if (at - @at) % stride < next.width { goal.rules_out(at) }
    }
}

// A bar that has a position has those that are whole strides further on, until it ends.
proof fn bar_repeats(bar: Bar, goal: Goal, first: Int, laps: Int, lane: Int) {
  spec at = first + laps * goal.pattern.stride + lane

  require bar.is_true_of(goal.pattern, goal.combs), bar.from <= first, at < bar.until
  require laps >= 0, 0 <= lane < bar.width - (first - bar.edge).floor_mod(bar.period)

  claim goal.rules_out(at)

  periods = (first - bar.edge).floor_div(bar.period) + laps * (goal.pattern.stride / bar.period)
  prove at - bar.edge == periods * bar.period + (first - bar.edge).floor_mod(bar.period) + lane
}

// What one strip had is ruled out, or is in the strip that it leads to or in the lanes left over.
proof fn Strip.splits(self, next: Strip, goal: Goal, at: Int) {
  spec stride = goal.pattern.stride

  require @leads_to(next, goal), @has(at, stride), @width <= stride

  claim goal.rules_out(at)
    or next.has(at, stride)
    or (at >= @at + next.width and (at - (@at + next.width)) % stride < @width - next.width)

  (laps, lane) = ((at - @at) / stride, (at - @at) % stride)
  if lane < next.width and at >= next.at {
    division_is_unique(at - next.at, stride, laps - (next.at - @at) / stride, lane)
  }
}

// Whether the strips have each position from `from` on that isn't ruled out, and none below it.
pub spec fn Strips.hold_all(self, goal: Goal, from: Int) -> Bool {
  (every at: Int {
    if @has(at) { from <= at }
  }) and every at in from..=@last { goal.rules_out(at) or @has(at) }
}
