// Remembers the shelves on which recent requests found no place in a stretch. The catalog only
// counts bytes, so without this a request would try every stretch again that has enough of them.

part proofs/dead_ends

import ./comb { Alignment, Pattern }
import ./shelf { Shelf }
import ./stretch { Leeway }

// Each attempt that's kept costs some time whenever a shelf changes. Forgetting one just costs a
// search.
const capacity = 256

// An attempt isn't worth keeping until it has tried this many stretches in one search.
pub const few_stretches = 64

pub data Attempt { pattern: Pattern, alignment: Alignment, leeway: Leeway }

// Each attempt has a mark for each shelf, as far as it has got, which is true if that's a dead end.
pub type DeadEnds { marks: Map<Attempt, List<Bool>> = Map() }

pub fn DeadEnds.new() -> DeadEnds { DeadEnds {} }

// Returns the first shelf from `from` on that isn't a dead end, or else `last`.
pub inline fn DeadEnds.first_untried(self, attempt: Attempt, from: Size, last: Size) -> Size {
  proved require from <= last
  claim never panics
  claim from <= result <= last and every index in from..result { @has(attempt, index) }

  marks = @marks.get(attempt) else return from
  end = min(marks.size, last)
  if from >= end { return from }
  from + (marks[from..end].find(false) else end - from)
}

// Notes that the attempt has no place on the shelves from `from` up to `until`. A new one is
// only kept if its search has been long.
pub fn DeadEnds.record(edit self, attempt: Attempt, from: Size, until: Size, is_long: Bool) {
  proved require from <= until
  claim never panics
  claim every other: Attempt {
    every i: Size {
      if @has(other, i) {
        (old self).has(other, i) or (other == attempt and from <= i < until)
      }
    }
  }

  if not @marks.has(attempt) {
    if not is_long { return }
    if @marks.size >= capacity { @marks.clear() }
  }

  edit marks = @marks.get_or_insert(attempt, [])
  if marks.size < until { marks.grow_to(until, false) }
  marks[from..until].fill(true)
}

// Follows any change to the shelf at this index.
pub fn DeadEnds.forget(edit self, index: Size) {
  claim never panics
  claim every attempt: Attempt {
    every i: Size {
      @has(attempt, i) == (i != index and (old self).has(attempt, i))
    }
  }

  for _, edit marks in @marks {
    if index < marks.size { marks[index] = false }
  }
}

// Follows a shelf's insertion at this index.
pub fn DeadEnds.insert(edit self, index: Size) {
  claim never panics
  claim every attempt: Attempt {
    every i: Size {
      @has(attempt, i) == (i != index and (old self).has(attempt, i - Int(i > index)))
    }
  }

  for _, edit marks in @marks {
    if index < marks.size { marks.insert(index, false) }
  }
}

pub fn DeadEnds.remove(edit self, index: Size) {
  claim never panics
  claim every attempt: Attempt {
    every i: Size {
      @has(attempt, i) == (old self).has(attempt, i + Int(i >= index))
    }
  }

  for _, edit marks in @marks {
    if index < marks.size { _ = marks.remove(index) }
  }
}
