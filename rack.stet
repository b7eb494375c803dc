// Finds the bars that block a lane, without going through them all.

import ./bars { Bar }
import ./comb { Comb, Length, Offset, Pattern }
import ./goal { Goal }
import ./strips { Strip }

// A bar that comes back more often than this in one stride isn't worth keeping.
const most_repeats = 8

// Returns the comb's bar, if it's one for a rack.
pub inline fn bar_for(pattern: Pattern, other: Comb) -> Bar? {
  bar = try Bar.of(pattern, other)
  if bar.is_solid() or bar.period * most_repeats < pattern.stride { none } else { bar }
}

// A bar is in the bucket of each lane that it blocks. The lanes are dealt out to the buckets in
// turn, `breadth` at a time. A bucket is a chain of links, in the order of the bars' combs.
pub type Rack {
  stride: Length,
  breadth: Length = 1,
  bars: List<Bar> = [],
  buckets: List<Size> = [0],
  links: List<Link> = [],
}
  claim not @buckets.is_empty() and every first in @buckets { first <= @links.size }
  claim every index, link in @links { link.bar < @bars.size and link.next <= index }

// Links are numbered from 1, and 0 ends a chain.
data Link { bar: Size, next: Size }

pub spec fn Rack.is_true_of(self, pattern: Pattern, combs: [Comb]) -> Bool {
  @stride == pattern.stride and every bar in @bars { bar.is_true_of(pattern, combs) }
}

pub fn Rack.empty(pattern: Pattern) -> Rack { Rack { stride: pattern.stride } }

pub fn Rack.new(pattern: Pattern, combs: [Comb]) -> Rack {
  claim never panics
  claim result.is_true_of(pattern, combs)

  var bars = List<Bar>(), widths: i128 = 0
  bars.reserve(combs.size)
  for other in combs {
    invariant every bar in bars {
      bar.is_true_of(pattern, combs) and bar.width < pattern.stride
    }

    invariant bars.size <= widths <= bars.size * pattern.stride

    bar = bar_for(pattern, other) else continue
    bars.push(bar)
    widths += i128(bar.width)
  }

  // With the bars' mean width, each is in two buckets or so.
  if bars.is_empty() { return Rack.empty(pattern) }
  (stride, breadth) = (pattern.stride, Int(widths / i128(bars.size)))
  buckets = List.filled(min(stride.ceil_div(breadth), bars.size), Size(0))
  var rack = Rack { stride, breadth, bars, buckets }
  for index in reverse 0..rack.bars.size {
    bar = rack.bars[index]
    for lane in bar.edge.floor_mod(bar.period)..stride by bar.period {
      rack.hang(index, lane, min(lane + bar.width, stride))
      if lane + bar.width > stride { rack.hang(index, 0, lane + bar.width - stride) }
    }
  }

  rack
}

// Puts a bar first in the buckets of the lanes from `from` up to `until`.
inline fn Rack.hang(edit self, bar: Size, from: Offset, until: Length) {
  proved require bar < @bars.size
  claim never panics
  claim @stride == old @stride and @bars == old @bars

  for deal in from / @breadth..(until - 1) / @breadth + 1 {
    bucket = deal % @buckets.size
    @links.push(Link { bar, next: @buckets[bucket] })
    @buckets[bucket] = @links.size
  }
}

// Passes one bar after another, as far as they block the strip's first lane. Each that's passed may
// narrow the strip, so of those that it has reached, it only passes the one that lasts longest.
pub inline fn Rack.climb(self, strip: Strip) -> Strip {
  claim never panics
  claim every goal: Goal {
    if @is_true_of(goal.pattern, goal.combs) { strip.leads_to(result, goal) }
  }

  var reached = strip, best = strip
  var next = @buckets[strip.at % @stride / @breadth % @buckets.size]
  while next > 0 {
    invariant every goal: Goal {
      if @is_true_of(goal.pattern, goal.combs) {
        strip.leads_to(reached, goal) and strip.leads_to(best, goal)
      }
    }

    decreases next

    link = @links[next - 1]
    bar = @bars[link.bar]
    next = link.next
    if bar.from > best.at { break }
    if bar.from > reached.at { reached = best }
    if bar.until <= best.at { continue }
    past = reached.past_bar(bar, @stride)
    if past.at > best.at { best = past }
  }

  best
}
