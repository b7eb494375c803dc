// Finds the lowest position for a pattern, by checking the few that get through the sieve.

import ./columns { Columns, max_range }
import ./comb { Comb, Offset, find_collision, is_in_order }
import ./goal { is_lowest_fit }
import ./lanes { Lanes }
import ./search_by_bans
import ./sieve { Sieve }

// How many positions may be refused for each lane and comb. After that, the sieve is probably going
// row by row through something that repeats, which `search_by_bans` can pass in one step.
const patience = 8

pub inline fn lowest_fit(
  edit sieve: Sieve,
  lanes: Lanes,
  combs: [Comb],
  columns: Columns,
  from: Offset,
  to: Offset,
) -> Offset? {
  proved require is_in_order(combs)
  proved require columns.combs == combs, columns.base <= from, to - columns.base <= max_range
  claim terminates
  claim never panics except ["deep recursion"]
  claim is_lowest_fit(result, lanes.pattern, lanes.alignment, combs, from, to)

  (pattern, alignment) = (lanes.pattern, lanes.alignment)
  var at = from.round_up(alignment), suspect: Size = 0
  if at > to - pattern.span() { return none }
  sieve.start(lanes, columns, at, to - pattern.span())
  spec first = at
  for _ in 0..patience * (lanes.count + combs.size) {
    invariant first <= at <= to and pattern.is_shut_out(alignment, combs, first, at)

    at = try sieve.lowest(lanes, combs, columns)
    if not from <= at <= to - pattern.span() or at % alignment != 0 {
      panic("the sieve only offers aligned positions in its range")
    }

    // The comb that was in the way last time, or one just after it, often is again.
    candidate = Comb { start: at, pattern }
    (index, hit) = find_collision(candidate, combs, suspect, combs.size)
      else find_collision(candidate, combs, 0, suspect)
      else return at
    suspect = index
    sieve.refuse(lanes, combs[index], hit)
  }

  search_by_bans.lowest_fit(pattern, alignment, combs, at, to)
}
