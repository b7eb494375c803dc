// Remembers how far earlier searches of a stretch got, so that later ones can start there. Without
// it, every request would search every crowded stretch again.

part proofs/floors

import masks
import ./comb { Alignment, Comb, Offset, Pattern }

// Only so many are kept. Forgetting one just costs a search.
const capacity = 64

// The pattern has no legal position below `lowest`.
data Floor { pattern: Pattern, alignment: Alignment, lowest: Offset }

// Whether this one's pattern would fit wherever the other's does.
fn Floor.is_easier_than(self, other: Floor) -> Bool {
  (mine, theirs) = (@pattern, other.pattern)
  (mine.count == 1 or mine.stride == theirs.stride)
    and mine.run <= theirs.run
    and mine.count <= theirs.count
    and (@alignment == 1 or @alignment == other.alignment)
}

// A floor is only compared with those that have its tag, which is never 0. Single runs share one,
// and so do a stride's runs from 8 bytes up.
fn Floor.tag(self) -> u8 {
  if @pattern.count == 1 { return 1 }
  kind = u64(8 * @pattern.stride + min(@pattern.run, 8))
  max(u8((kind *% 0x9e37_79b9_7f4a_7c15) >> 56), 2)
}

// A floor whose tag is 0 has been dropped. When none has, they're replaced in turn from `oldest`.
pub type Floors { tags: [u8; capacity] = [0; capacity], floors: List<Floor> = [], oldest: Size = 0 }
  claim @oldest < capacity and @floors.size <= capacity
  claim every index in @floors.size..capacity { @tags[index] == 0 }

pub fn Floors.new() -> Floors {
  claim every site: Site { result.are_true_of(site) }

  Floors {}
}

inline fn Floors.tagged(self, tag: u8) -> u64 { masks.bitmask_x64(k => @tags[k] == tag) }

// Returns a position below which the pattern is known not to fit.
pub inline fn Floors.lowest(self, pattern: Pattern, alignment: Alignment) -> Offset {
  claim never panics
  claim every site: Site {
    if @are_true_of(site) { site.has_floor(pattern, alignment, result) }
  }

  var wanted = Floor { pattern, alignment, lowest: 0 }
  var left = @tagged(wanted.tag())
  while left != 0 {
    invariant every k in 0..capacity {
      if has_bit(left, k) { k < @floors.size }
    }

    floor = @floors[masks.first_set_bit(left)]
    prove every site: Site {
      if @are_true_of(site) and floor.is_easier_than(wanted) {
        site.has_floor(pattern, alignment, floor.lowest)
      }
    } by {
      floor.carries_over(wanted, site)
    }

    left = masks.clear_first_set_bit(left)
    wanted.lowest = max(wanted.lowest, if floor.is_easier_than(wanted) { floor.lowest } else { 0 })
  }

  wanted.lowest
}

pub fn Floors.record(edit self, pattern: Pattern, alignment: Alignment, lowest: Offset) {
  claim never panics
  claim every site: Site {
    if (old self).are_true_of(site) and site.has_floor(pattern, alignment, lowest) {
      @are_true_of(site)
    }
  }

  latest = Floor { pattern, alignment, lowest }

  var left = @tagged(latest.tag())
  while left != 0 {
    invariant every k in 0..capacity {
      if has_bit(left, k) { k < @floors.size }
    }

    index = masks.first_set_bit(left)
    left = masks.clear_first_set_bit(left)
    if @floors[index].lowest <= lowest and latest.is_easier_than(@floors[index]) {
      @tags[index] = 0
    }
  }

  spec spare = @tagged(0)
  prove @floors.size == capacity or has_bit(spare, @floors.size)
  var index = masks.first_set_bit(@tagged(0))
  if index == capacity { (index, @oldest) = (@oldest, (@oldest + 1) % capacity) }
  if index == @floors.size { @floors.push(latest) } else { @floors[index] = latest }
  @tags[index] = latest.tag()
}

// A position can only have become legal if the pattern would reach the freed comb from there.
pub fn Floors.lower_for(edit self, freed: Comb) {
  claim never panics
  claim every before: Site {
    every after: Site {
      if (old self).are_true_of(before) and after.lacks_only(before, freed) { @are_true_of(after) }
    }
  } by {
    prove every index, floor in @floors { floor.is_true_of(after) } by {
      (old @floors)[index].outlasts_free(floor, freed, before, after)
    }
  }

  for edit floor in @floors {
    floor.lowest = min(floor.lowest, max(freed.start - floor.pattern.span() + 1, 0))
  }
}
