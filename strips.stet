// The positions that a search hasn't ruled out, as strips of neighboring lanes.

part proofs/strips

import ./bars { Bar }
import ./comb { Collision, Comb, Length, Offset, Pattern, max_size }
import ./goal { Goal }

// The `width` positions from `at` on, and those that are a whole number of strides after them.
pub data Strip { at: Size, width: Length } where at <= 4 * max_size

// Each of the next three returns a strip's lowest lanes, from further up. If it can't pass the
// strip's first position, it returns the strip as it is.

// Passes the positions that the bar blocks.
pub inline fn Strip.past_bar(self, bar: Bar, stride: Length) -> Strip {
  claim never panics
  claim every goal: Goal {
    if goal.pattern.stride == stride and bar.is_true_of(goal.pattern, goal.combs) {
      @leads_to(result, goal)
    }
  }

  if not bar.from <= @at < bar.until { return self }
  width = min(min(@width, bar.until - @at), bar.width - (@at - bar.edge).floor_mod(bar.period))
  if width <= 0 { return self }
  laps = (bar.until - @at - width) / stride + 1
  next = Strip { at: @at + laps * stride, width }
  prove every goal: Goal {
    if goal.pattern.stride == stride and bar.is_true_of(goal.pattern, goal.combs) {
      @leads_to(next, goal)
    }
  } by {
    prove every at in @at..next.at {
      if (at - @at) % stride < width { goal.rules_out(at) }
    } by {
      (lap, lane) = ((at - @at) / stride, (at - @at) % stride)
      bar_repeats(bar, goal, @at, lap, lane)
    }
  }

  next
}

// Passes the positions at which one of the pattern's runs would meet the same run of the comb.
pub fn Strip.past_run(self, pattern: Pattern, other: Comb, hit: Collision) -> Strip {
  proved require @at <= max_size, hit.is_between(Comb { start: @at, pattern }, other)
  claim never panics
  claim every goal: Goal {
    if goal.pattern == pattern and goal.combs.has(other) { @leads_to(result, goal) }
  } by {
    prove every at in @at..result.at {
      if (at - @at) % pattern.stride < result.width { goal.rules_out(at) }
    } by {
      pattern.meets_by_runs(at, other, hit.mine - (at - @at) / pattern.stride, hit.theirs)
    }
  }

  mine = @at + hit.mine * pattern.stride
  theirs = other.start + hit.theirs * other.pattern.stride
  Strip { at: mine + pattern.stride, width: min(@width, theirs + other.pattern.run - mine) }
}

// Passes the positions that aren't aligned, until it's past `last`.
pub fn Strip.past_unaligned(self, stride: Length, alignment: Length, last: Offset) -> Strip {
  proved require @at <= last <= max_size - stride, @width <= stride
  claim never panics except ["deep recursion"]
  claim result.at > @at or @at % alignment == 0
  claim every goal: Goal {
    if goal.pattern.stride == stride and goal.alignment == alignment { @leads_to(result, goal) }
  }

  width = min(@width, @at.round_up(alignment) - @at)
  if width == 0 { return self }
  lanes = Comb {
    start: @at,
    pattern: Pattern { run: width, stride, count: (last - @at) / stride + 1 },
  }

  Strip { at: @at + lanes.runs_before_multiple(alignment) * stride, width }
}

// Only the positions up to `last` matter.
pub type Strips { pub readonly stride: Length, pub readonly last: Offset, heap: Heap<Strip> }
  claim is_heap(@heap.items(), is_lower)
  claim every strip in @heap.items() { strip.at <= @last and strip.width <= @stride }

fn is_lower(a: Strip, b: Strip) -> Bool { a.at < b.at }

// Every position from `from` up to `last`.
pub fn Strips.new(stride: Length, from: Size, last: Offset) -> Strips {
  claim never panics
  claim result.stride == stride and result.last == last
  claim every at: Int {
    if result.has(at) { from <= at }
  }

  claim every at in from..=last { result.has(at) }

  var heap = Heap<Strip>()
  if from <= last { heap.push(Strip { at: from, width: stride }, is_lower) }
  Strips { stride, last, heap }
}

pub fn Strips.lowest(self) -> Strip? {
  claim never panics
  claim if result is some(strip) {
    strip.at <= @last and strip.width <= @stride and @has(strip.at)
  }

  claim every at: Int {
    if @has(at) { result is some(strip) and strip.at <= at }
  }

  try @heap.peek()
}

// Swaps the lowest strip for `next`, and for the lanes that `next` leaves out.
pub fn Strips.advance(edit self, next: Strip) {
  proved require @lowest() is some(strip) and next.width <= strip.width and strip.at <= next.at
  claim never panics
  claim @stride == old @stride and @last == old @last
  claim every goal: Goal {
    every from: Int {
      if goal.pattern.stride == @stride
          and (old self).hold_all(goal, from)
          and (old self).lowest() is some(strip)
          and strip.leads_to(next, goal) {
        @hold_all(goal, from)
      }
    }
  }

  spec before = self
  strip = @lowest() else panic("there's a strip to advance")
  if next.width < strip.width and strip.at + next.width <= @last {
    @heap.replace_first(
      Strip { at: strip.at + next.width, width: strip.width - next.width },
      is_lower,
    )
  } else {
    @heap.pop(is_lower)
  }

  if next.at <= @last { @heap.push(next, is_lower) }
  prove every other in before.heap.items() { other == strip or @heap.items().has(other) }
  prove every other in @heap.items() { strip.at <= other.at }
  prove every goal: Goal {
    every at: Int {
      if goal.pattern.stride == @stride
          and strip.leads_to(next, goal)
          and strip.has(at, @stride)
          and at <= @last {
        goal.rules_out(at) or @has(at)
      }
    }
  } by {
    strip.splits(next, goal, at)
  }
}
