// Finds the lowest position for a pattern, by checking the few that get through the sieve.

import ./comb { Collision, Comb, Offset }
import ./lanes { Lanes }
import ./relations { Relations }
import ./search
import ./sieve { Sieve }

// How many positions may be refused for each lane and comb. After that, the sieve is probably going
// row by row through something that repeats, which `search` can pass in one step.
const patience = 8

// Gives the same answer as `search.lowest_fit`.
pub fn lowest_fit(
  edit sieve: Sieve,
  lanes: Lanes,
  combs: [Comb],
  from: Offset,
  to: Offset,
) -> Offset? {
  proved require search.is_in_order(combs)

  (pattern, alignment) = (lanes.pattern, lanes.alignment)
  var at = from.round_up(alignment), suspect: Size? = none
  if at > to - pattern.span() { return none }
  if sieve.start(lanes, at, to - pattern.span()) {
    for _ in 0..patience * (lanes.count + combs.size) {
      at = try sieve.lowest(lanes, combs)
      (index, hit) = find_collision(edit sieve.relations, lanes, at, combs, suspect) else return at
      suspect = index
      sieve.refuse(lanes, combs[index], hit)
    }
  }

  search.lowest_fit(pattern, alignment, combs, at, to)
}

// Returns a comb that the pattern collides with at this position, by its index. The comb that was
// in the way last time is tried first.
fn find_collision(
  edit relations: Relations,
  lanes: Lanes,
  at: Offset,
  combs: [Comb],
  suspect: Size?,
) -> (Size, Collision)? {
  candidate = Comb { start: at, pattern: lanes.pattern }
  if suspect is some(index) and candidate.collision(combs[index]) is some(hit) {
    return (index, hit)
  }

  end = candidate.end()
  for index, other in combs {
    if other.start >= end { break }
    if other.end() <= at { continue }
    divisor = relations.between(lanes, other.pattern).divisor
    if other.pattern.run <= (at - other.start).floor_mod(divisor) <= divisor - lanes.pattern.run {
      continue
    }

    if candidate.collision(other) is some(hit) { return (index, hit) }
  }

  none
}
