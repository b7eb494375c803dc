// Finds the lowest position for a channel in a crowd of others with its stride, or a related one.
//
// `search_by_bans` would go through the whole crowd again for each row in which a channel ends.
// This takes a strip of lanes up past all that blocks it, so it passes each channel only a few
// times. Its lanes are only told apart where a channel's edge lies, so it suits any stride and
// alignment.

import ./bars { Bar }
import ./comb { Collision, Comb, Length, Offset, Pattern, find_collision, is_in_order }
import ./goal { Goal, is_lowest_fit }
import ./rack { Rack }
import ./search_by_bans
import ./strips { Strips }

// `search_by_bans` is quicker among fewer combs than this. Tests make it small.
pub const crowd_size = 32

// How many steps a band's search may take for each comb. After that, it's probably going row by row
// through something that repeats, which `search_by_bans` can pass in one step.
const patience = 256

// A search that starts at a floor is often over by the second position, and then needs no rack.
const refusals_before_rack = 2

pub fn lowest_fit(
  pattern: Pattern,
  alignment: Length,
  combs: [Comb],
  from: Offset,
  to: Offset,
  crowd: Length = crowd_size,
) -> Offset? {
  proved require is_in_order(combs), pattern.count > 1
  claim terminates
  claim never panics except ["deep recursion"]
  claim is_lowest_fit(result, pattern, alignment, combs, from, to)

  // Strips only ever get narrower, so the search starts afresh for each band of positions. A band
  // takes in as many new combs as the pattern reaches from its first position.
  var nearby = List<Comb>(), admitted: Size = 0, at: Offset = from
  while at + pattern.span() <= to {
    invariant from <= at and pattern.is_shut_out(alignment, combs, from, at)
    invariant are_nearby(nearby, combs, admitted, at)
    decreases to - at

    reach = max(combs.partition_point(other => other.start < at + pattern.span()), admitted)
    nearby.extend(combs[admitted..reach])
    nearby.retain(other => other.end() > at)
    reached = nearby.size
    admitted = min(reach + max(reached, crowd), combs.size)
    nearby.extend(combs[reach..admitted])

    end = min(combs.get(admitted)?.start else to, to)

    // The crowd may be in just some of the bands.
    found = if reached < crowd {
      search_by_bans.lowest_fit(pattern, alignment, nearby, at, end)
    } else {
      lowest_in_band(pattern, alignment, nearby, at, end)
    }

    if found is not none { return found }
    at = end - pattern.span() + 1
  }

  none
}

// Whether `nearby` has each of the first `admitted` combs that ends after `at`, and no later one.
spec fn are_nearby(nearby: [Comb], combs: [Comb], admitted: Int, at: Int) -> Bool {
  0 <= admitted <= combs.size
    and is_in_order(nearby)
    and (every comb in nearby { combs[..admitted].has(comb) })
    and every i in 0..admitted { combs[i].end() <= at or nearby.has(combs[i]) }
}

fn lowest_in_band(
  pattern: Pattern,
  alignment: Length,
  combs: [Comb],
  from: Offset,
  to: Offset,
) -> Offset? {
  proved require is_in_order(combs), pattern.count > 1, from + pattern.span() <= to
  claim terminates
  claim never panics except ["deep recursion"]
  claim is_lowest_fit(result, pattern, alignment, combs, from, to)

  spec goal = Goal { pattern, alignment, combs }
  (stride, last) = (pattern.stride, to - pattern.span())
  var strips = Strips(stride, from, last), rack = Rack.empty(pattern), refusals: Size = 0

  // The rack knows all about the combs with this stride, so it's these that may still be in the
  // way.
  var strangers = List<Comb>()
  for step in 0..patience * combs.size {
    invariant strips.stride == stride and strips.last == last and strips.hold_all(goal, from)
    invariant rack.is_true_of(pattern, combs) and refusals <= step
    invariant is_in_order(strangers) and every other in strangers { combs.has(other) }

    strip = try strips.lowest()
    var next = rack.climb(strip)
    if next.at == strip.at { next = strip.past_unaligned(stride, alignment, last) }
    if next.at == strip.at {
      candidate = Comb { start: strip.at, pattern }
      (other, hit) =
        in_the_way(candidate, strangers) else in_the_way(candidate, combs) else return strip.at
      refusals += 1
      if refusals == refusals_before_rack {
        rack = Rack(pattern, combs)
        strangers = combs.filter(each => each.pattern.stride != stride)
      }

      if Bar.of(pattern, other) is some(bar) {
        if bar.is_solid() and bar.from <= strip.at < bar.until {
          strips = Strips(stride, bar.until, last)
          continue
        }

        next = strip.past_bar(bar, stride)
      }

      if next.at == strip.at { next = strip.past_run(pattern, other, hit) }
    }

    strips.advance(next)
  }

  search_by_bans.lowest_fit(pattern, alignment, combs, (try strips.lowest()).at, to)
}

inline fn in_the_way(candidate: Comb, combs: [Comb]) -> (Comb, Collision)? {
  proved require is_in_order(combs)

  (index, hit) = try find_collision(candidate, combs, 0, combs.size)
  (combs[index], hit)
}
