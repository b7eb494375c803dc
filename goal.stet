// What every search is for, and what it promises of its answer. None of this is compiled.

import ./comb { Alignment, Comb, Offset, Pattern }

// Whether `found` is the lowest multiple of `alignment` at which the pattern lies within `from..to`
// and shares no byte with any of `combs`, or is none if there's no such position.
pub spec fn is_lowest_fit(
  found: Offset?,
  pattern: Pattern,
  alignment: Alignment,
  combs: [Comb],
  from: Int,
  to: Int,
) -> Bool {
  pattern.is_shut_out(alignment, combs, from, found else to - pattern.span() + 1)
    and if found is some(start) {
      from <= start <= to - pattern.span()
        and start % alignment == 0
        and every other in combs { Comb { start, pattern }.is_apart_from(other) }
    }
}

// What a search is for, and what's in its way.
pub spec data Goal { pattern: Pattern, alignment: Alignment, combs: List<Comb> }

pub spec fn Goal.rules_out(self, at: Int) -> Bool {
  at % @alignment != 0 or @pattern.is_blocked(at, @combs)
}
