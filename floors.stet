// Remembers how far earlier searches of a stretch got, so that later ones can start there. Without
// it, every request would search every crowded stretch again.

import ./comb { Comb, Offset, Pattern }
import ./search { Alignment }

// Each lookup reads them all, so only the latest are kept. Forgetting one just costs a search.
const capacity = 32

// The pattern has no legal position below `lowest`.
data Floor { pattern: Pattern, alignment: Alignment, lowest: Offset }

// Whether this one's pattern would fit wherever the other's does.
fn Floor.is_easier_than(self, other: Floor) -> Bool {
  (mine, theirs) = (@pattern, other.pattern)
  (mine.count == 1 or mine.stride == theirs.stride)
    and mine.run <= theirs.run
    and mine.count <= theirs.count
    and (@alignment == 1 or @alignment == other.alignment)
}

pub type Floors { floors: List<Floor> }

pub fn Floors.new() -> Floors { Floors { floors: [] } }

// Returns a position below which the pattern is known not to fit.
pub fn Floors.lowest(self, pattern: Pattern, alignment: Alignment) -> Offset {
  var wanted = Floor { pattern, alignment, lowest: 0 }
  for floor in @floors {
    if floor.is_easier_than(wanted) { wanted.lowest = max(wanted.lowest, floor.lowest) }
  }

  wanted.lowest
}

pub fn Floors.record(edit self, pattern: Pattern, alignment: Alignment, lowest: Offset) {
  latest = Floor { pattern, alignment, lowest }
  @floors.retain(floor => floor.lowest > lowest or not latest.is_easier_than(floor))
  if @floors.size == capacity { _ = @floors.remove(0) }
  @floors.push(latest)
}

// A position can only have become legal if the pattern would reach the freed comb from there.
pub fn Floors.lower_for(edit self, freed: Comb) {
  for edit floor in @floors {
    floor.lowest = min(floor.lowest, max(freed.start - floor.pattern.span() + 1, 0))
  }
}
