// A quick test that a stretch has no place for a request that can't interleave with its combs.

import ./comb { Comb, Offset, Pattern, max_size }

// A stretch is measured again at each change, so one with more combs than this is just searched.
const few_combs = 16

// No range of unused bytes is longer than `longest`, and no run is shorter than `shortest_run`.
pub data Vacancy { longest: Offset, shortest_run: Offset }

// This rules nothing out.
pub const unmeasured = Vacancy { longest: max_size, shortest_run: 0 }

// Measures a stretch from `start` to `end` that holds these combs.
pub fn Vacancy.of(combs: [Comb], start: Offset, end: Offset) -> Vacancy {
  proved require every comb in combs { comb.end() <= end }
  claim never panics
  claim result.is_true_of(combs, start, end)

  if combs.size > few_combs { return unmeasured }
  var longest: Offset = 0, shortest_run: Offset = max_size, passed = start
  for comb in combs {
    invariant Vacancy { longest, shortest_run }.is_true_below(passed, combs, start)

    prove every other: Comb {
      if other.pattern.span() > comb.pattern.gap()
          and comb.pattern.run > other.pattern.gap()
          and other.start < comb.end()
          and comb.start < other.end() {
        not other.is_apart_from(comb)
      }
    } by {
      other.cannot_interleave(comb)
    }

    longest = max(longest, max(comb.start - passed, comb.pattern.gap()))
    shortest_run = min(shortest_run, comb.pattern.run)
    passed = max(passed, comb.end())
  }

  Vacancy { longest: max(longest, end - passed), shortest_run }
}

// If no run fits in the pattern's gaps, every byte of its span has to be unused.
pub inline fn Vacancy.rules_out(self, pattern: Pattern) -> Bool {
  pattern.gap() < @shortest_run and pattern.span() > @longest
}

// Whether each comb that it rules out would meet one of these, if it started from `start` up to
// `until`.
spec fn Vacancy.is_true_below(self, until: Int, combs: [Comb], start: Int) -> Bool {
  every comb: Comb {
    if @rules_out(comb.pattern) and start <= comb.start < until {
      any other in combs { not comb.is_apart_from(other) }
    }
  }
}

// The same, if it lay wholly from `start` to `end`.
pub spec fn Vacancy.is_true_of(self, combs: [Comb], start: Int, end: Int) -> Bool {
  opaque

  every comb: Comb {
    if @rules_out(comb.pattern) and start <= comb.start and comb.end() <= end {
      any other in combs { not comb.is_apart_from(other) }
    }
  }
}
