// Decides where each pattern goes in a region. It deals only in offsets, and holds no bytes.

part proofs/layout

import ./census { Census }
import ./comb { Alignment, Comb, Offset, Pattern, is_in_any, max_size }
import ./dead_ends { Attempt, few_stretches }
import ./finder { Wanted }
import ./hints { Hints }
import ./lanes { Lanes }
import ./shelf { Shelf, overhang_of, purpose_of }
import ./sieve { Sieve }
import ./stretch { Leeway, Stretch, count_bytes, count_starts, starts_any }

// A shelf is split in two when it has this many stretches. Tests make it small.
type ShelfLimit = Int where it >= 2

pub type Layout {
  pub readonly size: Offset,
  pub readonly shelves: List<Shelf>,
  shelf_limit: ShelfLimit,
  hints: Hints = Hints {},
  sieve: Sieve = Sieve(),
  census: Census = Census(),
}
  claim are_tiled(@shelves) and @shelves.first()?.start == 0 and @shelves.last()?.end == @size
  claim @hints.are_true_of(@shelves)

// All of the stretches, from the lowest up.
pub spec fn Layout.stretches(self) -> [Stretch] {
  claim every stretch in result { stretch.end <= @size and not stretch.combs.is_empty() }
  claim every j in 0..result.size {
    every i in 0..j { result[i].end <= result[j].start }
  }

  proof are_in_order(@shelves)

  stretches_on(@shelves)
}

pub spec fn Layout.holds(self, comb: Comb) -> Bool {
  claim if result { comb.end() <= @size }

  any stretch in @stretches() { stretch.combs.has(comb) }
}

pub spec fn Layout.is_taken(self, byte: Int) -> Bool {
  any comb: Comb { @holds(comb) and comb.has(byte) }
}

pub spec fn Layout.has_comb_at(self, start: Int) -> Bool {
  any comb: Comb { @holds(comb) and comb.start == start }
}

// Whether `after` holds the new comb beside all the old ones, with which it shares no byte.
pub spec fn is_added(before: Layout, after: Layout, comb: Comb) -> Bool {
  after.holds(comb) and comb.end() <= after.size and every other: Comb {
    after.holds(other) == (other == comb or before.holds(other))
      and if before.holds(other) { comb.is_apart_from(other) }
  }
}

// Whether all is as it was `before`, apart from what's only kept to make searches quick.
pub spec fn Layout.is_same_as(self, before: Layout) -> Bool {
  @size == before.size
    and @stretches().size == before.stretches().size
    and every i, now in @stretches() { now.is_same_as(before.stretches()[i]) }
}

// Whether each stretch is one from `before`, of which only the freed comb's was cut back.
pub spec fn Layout.follows_free(self, before: Layout, freed: Comb) -> Bool {
  every now in @stretches() {
    any was in before.stretches() { now.follows_free(was, freed) }
  }
}

// How far the stretch at this index may grow: to the next one's start, or else the region's end.
pub spec fn Layout.limit_of(self, index: Int) -> Int {
  @stretches().get(index + 1)?.start else @size
}

// Whether the comb is aligned, starts in a stretch, ends where the leeway says, and shares no byte
// with any that's there.
pub spec fn Layout.can_join(self, comb: Comb, alignment: Alignment, leeway: Leeway) -> Bool {
  comb.start % alignment == 0
    and (any index, stretch in @stretches() { stretch.allows(comb, leeway, @limit_of(index)) })
    and every other: Comb {
      if @holds(other) { comb.is_apart_from(other) }
    }
}

// Whether the comb is aligned, and lies in the region but wholly outside its stretches.
pub spec fn Layout.can_open(self, comb: Comb, alignment: Alignment) -> Bool {
  comb.start % alignment == 0
    and comb.end() <= @size
    and every stretch in @stretches() { comb.end() <= stretch.start or stretch.end <= comb.start }
}

// Each stretch's start and end.
pub spec fn Layout.bounds(self) -> [(Int, Int)] {
  @stretches().map(stretch => (Int(stretch.start), Int(stretch.end)))
}

// Whether there's one more stretch than `before`, which starts at the comb. It's `count * stride`
// bytes long, unless the next stretch or the region's end comes first.
pub spec fn Layout.has_opened(self, before: Layout, comb: Comb) -> Bool {
  any index, stretch in @stretches() {
    stretch.start == comb.start
      and stretch.end == min(comb.reach(), @limit_of(index))
      and @bounds().without(index) == before.bounds()
  }
}

// Whether the stretches have the bounds that they had `before`, but for one that the comb ran past.
pub spec fn Layout.has_grown(self, before: Layout, comb: Comb) -> Bool {
  @stretches().size == before.stretches().size and every index, was in before.stretches() {
    now = @stretches()[index]
    now.start == was.start and now.end == was.end_with(comb, before.limit_of(index))
  }
}

pub spec fn Layout.has_place(self, pattern: Pattern, alignment: Alignment, leeway: Leeway) -> Bool {
  any start: Offset { @can_join(Comb { start, pattern }, alignment, leeway) }
}

pub spec fn Layout.has_hole(self, pattern: Pattern, alignment: Alignment) -> Bool {
  any start: Offset { @can_open(Comb { start, pattern }, alignment) }
}

pub spec fn Layout.has_room(self, pattern: Pattern, alignment: Alignment) -> Bool {
  @has_place(pattern, alignment, :inside)
    or @has_place(pattern, alignment, :near)
    or @has_hole(pattern, alignment)
    or @has_place(pattern, alignment, :anywhere)
}

// Whether the comb took the lowest place of the first of the four steps that had one.
pub spec fn is_placed_lowest(
  before: Layout,
  after: Layout,
  comb: Comb,
  alignment: Alignment,
) -> Bool {
  if before.has_place(comb.pattern, alignment, :inside) {
    is_joined_lowest(before, after, comb, alignment, :inside)
  } else if before.has_place(comb.pattern, alignment, :near) {
    is_joined_lowest(before, after, comb, alignment, :near)
  } else if before.has_hole(comb.pattern, alignment) {
    is_opened_lowest(before, after, comb, alignment)
  } else {
    is_joined_lowest(before, after, comb, alignment, :anywhere)
  }
}

pub spec fn is_joined_lowest(
  before: Layout,
  after: Layout,
  comb: Comb,
  alignment: Alignment,
  leeway: Leeway,
) -> Bool {
  before.can_join(comb, alignment, leeway)
    and after.has_grown(before, comb)
    and every start in 0..comb.start {
      not before.can_join(Comb { ..comb, start }, alignment, leeway)
    }
}

pub spec fn is_opened_lowest(
  before: Layout,
  after: Layout,
  comb: Comb,
  alignment: Alignment,
) -> Bool {
  before.can_open(comb, alignment)
    and after.has_opened(before, comb)
    and every start in 0..comb.start { not before.can_open(Comb { ..comb, start }, alignment) }
}

// Whether the resized comb stays within its stretch's limit, and meets no comb but its old self.
pub spec fn Layout.can_resize(self, comb: Comb, resized: Comb) -> Bool {
  (any index, stretch in @stretches() {
    stretch.combs.has(comb) and resized.end() <= @limit_of(index)
  })
    and every other: Comb {
      if @holds(other) and other != comb { resized.is_apart_from(other) }
    }
}

// Whether the stretches are those from `before`, of which only the resized comb's has a new end.
pub spec fn Layout.follows_resize(self, before: Layout, resized: Comb) -> Bool {
  @stretches().size == before.stretches().size and every index, was in before.stretches() {
    @stretches()[index].follows_resize(was, resized, before.limit_of(index))
  }
}

pub fn Layout.new(size: Offset, shelf_limit: ShelfLimit = 256) -> Layout {
  Layout { size, shelves: [Shelf(0, size)], shelf_limit }
}

// Returns what `describe` gives for each stretch, from the lowest up.
pub fn Layout.map_stretches<T: Plain>(self, describe: pure fn(Stretch) -> T) -> List<T> {
  claim identical(result, @stretches().map(describe))

  var described = List<T>()
  for index, shelf in @shelves {
    spec below = stretches_on(@shelves[..index])

    invariant identical(described, below.map(describe))

    for slot, stretch in shelf.stretches {
      invariant identical(described, (below + shelf.stretches[..slot]).map(describe))

      described.push(describe(stretch))
    }
  }

  described
}

// Gives a pattern the lowest position of the first step that has one for it.
pub fn Layout.place(edit self, pattern: Pattern, alignment: Alignment) -> Comb? {
  claim @size == old @size
  claim (result is not none) == (old self).has_room(pattern, alignment)
  claim if result is some(comb) { is_placed_lowest(old self, self, comb, alignment) }
  claim if result is some(comb) {
    comb.pattern == pattern and comb.start % alignment == 0 and is_added(old self, self, comb)
  } else {
    @is_same_as(old self) and every other: Comb { @holds(other) == (old self).holds(other) }
  }

  @census.add(pattern)
  usual_period = if pattern.count == 1 { @census.usual_period() } else { 1 }
  wanted = Wanted { pattern, alignment, lanes: Lanes.of(pattern, alignment, usual_period) }

  if @join(wanted, :inside) is some(comb) { return comb }
  proof @places_as(old self, pattern, alignment)
  if @join(wanted, :near) is some(comb) { return comb }
  proof @places_as(old self, pattern, alignment)

  // A new stretch comes before growing one from anywhere, or a busy region would become one huge
  // stretch.
  if @open_stretch(pattern, alignment) is some(comb) { return comb }
  proof @places_as(old self, pattern, alignment)
  @join(wanted, :anywhere)
}

// Uses the lowest place in an existing stretch that the leeway allows.
fn Layout.join(edit self, wanted: Wanted, leeway: Leeway) -> Comb? {
  spec pattern = wanted.pattern
  spec alignment = wanted.alignment

  proved require leeway is :inside or not @has_place(pattern, alignment, :inside)
  claim never panics except ["deep recursion"]
  claim @size == old @size
  claim if result is some(comb) {
    comb.pattern == pattern
      and is_added(old self, self, comb)
      and is_joined_lowest(old self, self, comb, alignment, leeway)
  } else {
    @is_same_as(old self) and not (old self).has_place(pattern, alignment, leeway)
  }

  // The shelves are in order, so the first that has a place has the lowest.
  attempt = Attempt { pattern: wanted.pattern, alignment: wanted.alignment, leeway }
  var from: Size = 0, patience: Size = few_stretches
  while from < @shelves.size {
    invariant from <= @shelves.size and @is_same_as(old self)
    invariant every start in 0..(@shelves.get(from)?.start else max_size + 1) {
      not (old self).can_join(Comb { start, pattern }, alignment, leeway)
    }

    untried = @hints.dead_ends.first_untried(attempt, from, @shelves.size - 1)
    index = @first_with_room(untried, attempt)
    spec before = self
    proof before.passes_shelves(from, untried, index, attempt)
    proof before.has_places_of(index, pattern, alignment, :inside)
    proof before.joins_as(old self)
    if @shelves[index].join(wanted, leeway, edit @sieve) is some((slot, comb)) {
      // A stretch that has grown may have more unused bytes than before.
      @hints.shelf_changed(@shelves, index, gained: if leeway is :inside { none } else { slot })
      proof before.follows_join(self, index, wanted, leeway, comb)
      return comb
    }

    proof before.follows_join(self, index, wanted, leeway, none)
    from = index + 1
    patience = max(patience - @shelves[index].unfilled.size, 0)
    if from < @shelves.size {
      @hints.dead_ends.record(attempt, untried, from, is_long: patience == 0)
    }
  }

  none
}

// Returns the first shelf from `from` on that the catalog doesn't rule out, or else the last.
fn Layout.first_with_room(edit self, from: Size, attempt: Attempt) -> Size {
  proved require from < @shelves.size
  claim never panics
  claim identical(self, Layout { ..old self, hints: @hints }) and from <= result < @shelves.size
  claim identical(@hints.dead_ends, old @hints.dead_ends)
  claim every index in from..result { lacks_room(@shelves[index], attempt) }

  Attempt { pattern, leeway, .. } = attempt
  roomy = @hints.catalog.first_with_room(@shelves, from, purpose_of(leeway), pattern.size())
  if leeway is :inside { return roomy }
  @hints.catalog.first_with_room(@shelves, roomy, overhang_of(pattern), pattern.span())
}

// Uses the lowest hole between stretches that holds the pattern's span.
fn Layout.open_stretch(edit self, pattern: Pattern, alignment: Alignment) -> Comb? {
  claim never panics
  claim if result is some(comb) {
    comb.pattern == pattern
      and is_added(old self, self, comb)
      and is_opened_lowest(old self, self, comb, alignment)
  } else {
    identical(self, Layout { ..old self, hints: @hints })
      and identical(@hints.dead_ends, old @hints.dead_ends)
      and not (old self).has_hole(pattern, alignment)
  }

  index = @hints.catalog.first_with_room(@shelves, 0, :open(alignment), pattern.span())
  spec before = self
  proof before.opens_on(index, pattern, alignment)
  (slot, comb) = try @shelves[index].open(pattern, alignment)
  @hints.shelf_changed(@shelves, index, gained: slot + 1)
  proof before.follows_open(self, index, slot, comb, alignment)
  if @shelves[index].stretches.size >= @shelf_limit {
    split_shelf(edit @shelves, edit @hints, index)
  }

  comb
}

// Removes a comb that `place` returned. Its stretch is cut back to the other combs' reaches, or
// closed if there are none.
pub fn Layout.remove(edit self, comb: Comb) {
  proved require @holds(comb)
  claim never panics
  claim every other: Comb { @holds(other) == ((old self).holds(other) and other != comb) }
  claim @follows_free(old self, comb)
  claim every alignment: Alignment {
    if comb.start % alignment == 0 { @has_room(comb.pattern, alignment) }
  } by {
    @takes_back(old self, comb, alignment)
  }

  index = @shelf_of(comb)
  spec before = self
  slot = @shelves[index].remove(comb)
  @hints.shelf_changed(@shelves, index, gained: slot)
  proof before.follows_remove(@shelves, index, comb)
  if index == 0 or slot > 0 { return }

  // The shelf's first stretch has closed, which lets the one before it grow further.
  hand_hole_down(edit @shelves, edit @hints, index)
  if @shelves[index].stretches.is_empty() { drop_shelf(edit @shelves, edit @hints, index) }
}

// Swaps a comb that's in place for one with another count. Returns false if there's no room.
pub fn Layout.resize(edit self, comb: Comb, resized: Comb) -> Bool {
  proved require @holds(comb), resized.is_resized_from(comb)
  claim never panics except ["deep recursion"]
  claim @size == old @size and result == (old self).can_resize(comb, resized)
  claim if result {
    @follows_resize(old self, resized) and every other: Comb {
      @holds(other) == (other == resized or ((old self).holds(other) and other != comb))
    }
  } else {
    identical(self, old self)
  }

  index = @shelf_of(comb)
  spec before = self
  proof before.resizes_on(index, comb, resized)
  slot = @shelves[index].resize(comb, resized) else return false
  @hints.shelf_changed(@shelves, index, gained: slot)
  proof before.follows_swap(self, index, comb, resized)
  proof before.holds_swapped(self, index, comb, resized)
  true
}

// Finds the shelf that holds the comb.
inline fn Layout.shelf_of(self, comb: Comb) -> Size {
  proved require @holds(comb)
  claim never panics
  claim result < @shelves.size and @shelves[result].holds(comb)

  index = @shelves.partition_point(shelf => shelf.end <= comb.start)
  proof @is_held_on(index, comb)
  index
}

// The next three rearrange the shelves, and leave the stretches as they are. They aren't methods,
// since the shelves may not be tiled in between.

// Moves the upper half of a shelf's stretches to a new shelf after it.
fn split_shelf(edit shelves: List<Shelf>, edit hints: Hints, index: Size) {
  proved require index < shelves.size, shelves[index].stretches.size >= 2
  proved require are_tiled(shelves), hints.are_true_of(shelves)
  claim never panics
  claim are_tiled(shelves) and hints.are_true_of(shelves) and is_rearranged(old shelves, shelves)

  upper = shelves[index].split()
  shelves.insert(index + 1, upper)
  hints.shelf_came(index + 1)
  proof split_moves_nothing(old shelves, shelves, index)
}

// Gives the hole before a shelf's first stretch to the shelf below it.
fn hand_hole_down(edit shelves: List<Shelf>, edit hints: Hints, index: Size) {
  proved require 0 < index < shelves.size, are_tiled_but_for(shelves, index)
  proved require hints.are_true_of(shelves)
  claim never panics
  claim hints.are_true_of(shelves) and is_rearranged(old shelves, shelves)
  claim shelves.size == (old shelves).size and are_tiled_but_for(shelves, index)
  claim shelves[index].start == (shelves[index].stretches.first()?.start else shelves[index].end)

  shelves[index - 1].take_first_hole(edit shelves[index])
  hints.shelf_changed(shelves, index - 1, gained: shelves[index - 1].stretches.size)
  proof hold_the_same(old shelves, shelves)
}

// Drops a shelf that has no stretch and no hole left.
fn drop_shelf(edit shelves: List<Shelf>, edit hints: Hints, index: Size) {
  proved require 0 < index < shelves.size, are_tiled_but_for(shelves, index)
  proved require shelves[index].stretches.is_empty(), shelves[index].start == shelves[index].end
  proved require hints.are_true_of(shelves)
  claim never panics
  claim are_tiled(shelves) and hints.are_true_of(shelves) and is_rearranged(old shelves, shelves)

  proof empty_shelf_adds_nothing(shelves, index)
  _ = shelves.remove(index)
  hints.shelf_went(index)
}
