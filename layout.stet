// Decides where each pattern goes in a region. It deals only in offsets, and holds no bytes.

part proofs/layout

import ./catalog { Catalog }
import ./census { Census }
import ./comb { Comb, Offset, Pattern, max_size }
import ./finder { Wanted }
import ./lanes { Lanes }
import ./search { Alignment }
import ./shelf { Shelf }
import ./sieve { Sieve }
import ./stretch { Stretch, count_bytes, count_starts, is_in_any, starts_any }

// A shelf is split in two when it has this many stretches. Tests make it small.
type ShelfLimit = Int where it >= 2

pub type Layout {
  pub readonly size: Offset,
  pub readonly shelves: List<Shelf>,
  shelf_limit: ShelfLimit,
  catalog: Catalog = Catalog(),
  sieve: Sieve = Sieve(),
  census: Census = Census(),
}
  claim are_tiled(@shelves) and @shelves.first()?.start == 0 and @shelves.last()?.end == @size
  claim @catalog.is_true_of(@shelves)

// All of the stretches, from the lowest up.
pub spec fn Layout.stretches(self) -> [Stretch] {
  claim every stretch in result { stretch.end <= @size and not stretch.combs.is_empty() }
  claim every j in 0..result.size {
    every i in 0..j { result[i].end <= result[j].start }
  }

  proof are_in_order(@shelves)

  stretches_on(@shelves)
}

pub spec fn Layout.holds(self, comb: Comb) -> Bool {
  any stretch in @stretches() { stretch.combs.has(comb) }
}

pub spec fn Layout.is_taken(self, byte: Int) -> Bool {
  any comb: Comb { @holds(comb) and comb.has(byte) }
}

pub spec fn Layout.has_comb_at(self, start: Int) -> Bool {
  any comb: Comb { @holds(comb) and comb.start == start }
}

// Whether `after` holds the new comb beside all the old ones, with which it shares no byte.
pub spec fn is_added(before: Layout, after: Layout, comb: Comb) -> Bool {
  after.holds(comb) and comb.end() <= after.size and every other: Comb {
    after.holds(other) == (other == comb or before.holds(other))
      and if before.holds(other) { comb.is_apart_from(other) }
  }
}

// Whether all is as it was `before`, apart from what's only kept to make searches quick.
pub spec fn Layout.is_same_as(self, before: Layout) -> Bool {
  @size == before.size
    and @stretches().size == before.stretches().size
    and every i, now in @stretches() {
      was = before.stretches()[i]
      now.start == was.start
        and now.end == was.end
        and now.used == was.used
        and now.combs == was.combs
    }
}

// Whether each stretch is one from `before`, of which only the freed comb's was cut back.
pub spec fn Layout.follows_free(self, before: Layout, freed: Comb) -> Bool {
  every now in @stretches() {
    any was in before.stretches() { now.follows_free(was, freed) }
  }
}

// Whether the comb is aligned, lies wholly in one stretch, and shares no byte with any that's
// there.
pub spec fn Layout.can_join(self, comb: Comb, alignment: Alignment) -> Bool {
  comb.start % alignment == 0
    and (any stretch in @stretches() { stretch.start <= comb.start and comb.end() <= stretch.end })
    and every other: Comb {
      if @holds(other) { comb.is_apart_from(other) }
    }
}

// Whether the comb is aligned, and lies in the region but wholly outside its stretches.
pub spec fn Layout.can_open(self, comb: Comb, alignment: Alignment) -> Bool {
  comb.start % alignment == 0
    and comb.end() <= @size
    and every stretch in @stretches() { comb.end() <= stretch.start or stretch.end <= comb.start }
}

// Each stretch's start and end.
pub spec fn Layout.bounds(self) -> [(Int, Int)] {
  @stretches().map(stretch => (Int(stretch.start), Int(stretch.end)))
}

// Whether there's one more stretch than `before`, which starts at the comb. It's `count * stride`
// bytes long, unless the next stretch or the region's end comes first.
pub spec fn Layout.has_opened(self, before: Layout, comb: Comb) -> Bool {
  any index, stretch in @stretches() {
    limit = if index + 1 < @stretches().size { @stretches()[index + 1].start } else { @size }
    stretch.start == comb.start
      and stretch.end == min(comb.start + comb.pattern.count * comb.pattern.stride, limit)
      and @bounds().without(index) == before.bounds()
  }
}

// Whether the comb took the lowest place in an existing stretch. If there was none, it has to have
// opened a stretch in the lowest place outside them.
pub spec fn is_placed_lowest(
  before: Layout,
  after: Layout,
  comb: Comb,
  alignment: Alignment,
) -> Bool {
  if before.can_join(comb, alignment) {
    after.bounds() == before.bounds()
      and every start in 0..comb.start { not before.can_join(Comb { ..comb, start }, alignment) }
  } else {
    before.can_open(comb, alignment)
      and after.has_opened(before, comb)
      and (every start: Offset { not before.can_join(Comb { ..comb, start }, alignment) })
      and every start in 0..comb.start { not before.can_open(Comb { ..comb, start }, alignment) }
  }
}

pub spec fn Layout.has_room(self, pattern: Pattern, alignment: Alignment) -> Bool {
  any start: Offset {
    @can_join(Comb { start, pattern }, alignment) or @can_open(Comb { start, pattern }, alignment)
  }
}

pub fn Layout.new(size: Offset, shelf_limit: ShelfLimit = 256) -> Layout {
  Layout { size, shelves: [Shelf(0, size)], shelf_limit }
}

// Gives a pattern the lowest legal position in an existing stretch, or else opens a stretch for it.
pub fn Layout.place(edit self, pattern: Pattern, alignment: Alignment) -> Comb? {
  claim @size == old @size
  claim (result is not none) == (old self).has_room(pattern, alignment)
  claim if result is some(comb) { is_placed_lowest(old self, self, comb, alignment) }
  claim if result is some(comb) {
    comb.pattern == pattern and comb.start % alignment == 0 and is_added(old self, self, comb)
  } else {
    @is_same_as(old self) and every other: Comb { @holds(other) == (old self).holds(other) }
  }

  @census.add(pattern)
  usual_period = if pattern.count == 1 { @census.usual_period() } else { 1 }
  wanted = Wanted { pattern, alignment, lanes: Lanes.of(pattern, alignment, usual_period) }

  // The shelves are in order, so the first that has a place has the lowest.
  var from: Size = 0
  while from < @shelves.size {
    invariant from <= @shelves.size and @is_same_as(old self)
    invariant every start in 0..(@shelves.get(from)?.start else max_size + 1) {
      not (old self).can_join(Comb { start, pattern }, alignment)
    }

    index = @catalog.first_with_room(@shelves, from, :join, pattern.size())
    spec before = self
    proof before.passes_full_shelves(from, index, wanted)
    proof before.joins_as(old self)
    found = @shelves[index].join(wanted, edit @sieve)
    proof before.follows_join(self, index, wanted, found)
    if found is some(comb) { return comb }
    from = index + 1
  }

  @open_stretch(pattern, alignment)
}

// Uses the lowest hole between stretches that holds the pattern's span.
fn Layout.open_stretch(edit self, pattern: Pattern, alignment: Alignment) -> Comb? {
  claim if result is some(comb) {
    comb.pattern == pattern and comb.start % alignment == 0 and is_added(old self, self, comb)
  } else {
    identical(self, Layout { ..old self, catalog: @catalog })
  }

  claim never panics
  claim if result is some(comb) {
    (old self).can_open(comb, alignment) and @has_opened(old self, comb)
  }

  claim every start in 0..(result?.start else max_size + 1) {
    not (old self).can_open(Comb { start, pattern }, alignment)
  }

  index = @catalog.first_with_room(@shelves, 0, :open(alignment), pattern.span())
  spec before = self
  proof before.opens_on(index, pattern, alignment)
  (slot, comb) = try @shelves[index].open(pattern, alignment)
  @catalog.raise(@shelves, index, slot + 1)
  proof before.follows_open(self, index, slot, comb, alignment)
  if @shelves[index].stretches.size >= @shelf_limit {
    spec whole = @shelves
    upper = @shelves[index].split()
    @shelves.insert(index + 1, upper)
    @catalog.insert(index + 1)
    proof split_moves_nothing(whole, @shelves, index)
  }

  comb
}

// Removes a comb that `place` returned. Its stretch is cut back to the other combs'
// reaches, or closed if there are none.
pub fn Layout.remove(edit self, comb: Comb) {
  proved require @holds(comb)
  claim never panics
  claim every other: Comb { @holds(other) == ((old self).holds(other) and other != comb) }
  claim @follows_free(old self, comb)

  proof tiles_ascend(@shelves)
  index = @shelves.partition_point(shelf => shelf.end <= comb.start)
  spec before = self
  proof before.is_held_on(index, comb)
  slot = @shelves[index].remove(comb)
  @catalog.raise(@shelves, index, slot)
  proof before.follows_remove(@shelves, index, comb)
  if index == 0 or slot > 0 { return }

  // The shelf's first stretch has closed, which lets the one before it grow further.
  spec removed = @shelves
  @shelves[index - 1].take_first_hole(edit @shelves[index])
  @catalog.raise(@shelves, index - 1, @shelves[index - 1].stretches.size)
  proof hold_the_same(removed, @shelves)
  if @shelves[index].stretches.is_empty() {
    proof empty_shelf_adds_nothing(@shelves, index)
    _ = @shelves.remove(index)
    @catalog.remove(index)
  }
}
