// Why a strip only passes positions that are ruled out. None of this is compiled.

part of strips

// What a search is for, and what's in its way.
pub spec data Goal { pattern: Pattern, alignment: Length, combs: List<Comb> }

pub spec fn Goal.rules_out(self, at: Int) -> Bool {
  at % @alignment != 0 or @pattern.is_blocked(at, @combs)
}

spec fn Strip.has(self, at: Int, stride: Length) -> Bool {
  @at <= at and (at - @at) % stride < @width
}

pub spec fn Strips.has(self, at: Int) -> Bool {
  any strip in @heap.items() { strip.has(at, @stride) }
}

// Whether `next` is this strip's lowest lanes, without some positions that are ruled out.
pub spec fn Strip.leads_to(self, next: Strip, goal: Goal) -> Bool {
  stride = goal.pattern.stride
  @at <= next.at
    and (next.at - @at) % stride == 0
    and next.width <= @width
    and every at in @at..next.at {
      if (at - @at) % stride < next.width { goal.rules_out(at) }
    }
}

proof fn Strip.passes_bar(self, next: Strip, bar: Bar, goal: Goal) {}

proof fn Strip.passes_run(self, next: Strip, other: Comb, hit: Collision, goal: Goal) {}

// Whether the strips have each position from `from` on that isn't ruled out, and none below it.
pub spec fn Strips.hold_all(self, goal: Goal, from: Int) -> Bool {
  (every strip in @heap.items() { from <= strip.at })
    and every at in from..=@last { goal.rules_out(at) or @has(at) }
}
