// A few neighboring stretches and the holes around them. A layout is a row of shelves, so that
// opening or closing a stretch only moves the others on its shelf.

part proofs/shelf

import ./comb { Alignment, Comb, Length, Offset, Pattern, max_size }
import ./finder { Wanted }
import ./sieve { Sieve }
import ./stretch { Leeway, Stretch }

// Covers the offsets from `start` to `end`.
pub type Shelf {
  pub readonly start: Offset,
  pub readonly end: Offset,
  pub readonly stretches: List<Stretch> = [],
  // The indexes of the stretches that aren't full, in order. A request only looks at these.
  pub readonly unfilled: List<Size> = [],
}
  claim @start <= @end
  claim every stretch in @stretches {
    @start <= stretch.start and stretch.end <= @end and not stretch.combs.is_empty()
  }
  claim every j in 0..@stretches.size {
    every i in 0..j { @stretches[i].end <= @stretches[j].start }
  }
  claim are_unfilled(@unfilled, @stretches)

pub fn Shelf.new(start: Offset, end: Offset) -> Shelf {
  proved require start <= end

  Shelf { start, end }
}

spec fn are_unfilled(indexes: [Size], stretches: [Stretch]) -> Bool {
  are_rising(indexes)
    and (every index in indexes { index < stretches.size and stretches[index].spare() > 0 })
    and every index, stretch in stretches { stretch.spare() == 0 or indexes.has(index) }
}

spec fn are_rising(indexes: [Size]) -> Bool {
  every j in 0..indexes.size {
    every i in 0..j { indexes[i] < indexes[j] }
  }
}

// Follows a change to the stretch at this index, which may have filled it or given it room.
fn relist(edit unfilled: List<Size>, index: Size, is_unfilled: Bool) {
  proved require are_rising(unfilled)
  claim never panics
  claim are_rising(unfilled) and unfilled.has(index) == is_unfilled
  claim every other: Size {
    other == index or unfilled.has(other) == (old unfilled).has(other)
  }

  at = unfilled.partition_point(other => other < index)
  is_listed = unfilled.get(at) == index
  if is_unfilled and not is_listed { unfilled.insert(at, index) }
  if is_listed and not is_unfilled { _ = unfilled.remove(at) }
}

fn list_unfilled(stretches: [Stretch]) -> List<Size> {
  claim are_unfilled(result, stretches)

  var indexes = List<Size>()
  for index, stretch in stretches {
    if stretch.spare() > 0 { indexes.push(index) }
  }

  indexes
}

// There's a hole before the first stretch and one after each, though it may have no bytes. A slot
// is a hole and the stretch before it, so the stretch at `index` is in slot `index + 1`.
fn Shelf.hole_start(self, slot: Size) -> Offset {
  require slot <= @stretches.size

  if slot == 0 { @start } else { @stretches[slot - 1].end }
}

fn Shelf.hole_end(self, slot: Size) -> Offset {
  require slot <= @stretches.size

  if slot == @stretches.size { @end } else { @stretches[slot].start }
}

// How far the stretch at this index may grow.
pub fn Shelf.limit_of(self, index: Size) -> Offset {
  require index < @stretches.size

  @hole_end(index + 1)
}

// What a request wants room for. The room to run past a stretch's end depends on the request's
// gaps, and a hole's room on its alignment.
pub type Purpose = join | grow | overhang(Offset) | open(Alignment)

pub fn purpose_of(leeway: Leeway) -> Purpose {
  if leeway is :inside { :join } else { :grow }
}

// Each purpose that's in use takes time to keep up, so gaps with as many bits share the widest's.
pub fn overhang_of(pattern: Pattern) -> Purpose {
  claim result is :overhang(gap) and gap >= pattern.gap()

  :overhang(min((1 << pattern.gap().bit_width()) - 1, max_size))
}

// The unused bytes in the slot's stretch, those in both it and the hole if each has some, the
// longest span that might run from one into the other, or the longest aligned span in the hole.
pub inline fn Shelf.room_at(self, slot: Size, purpose: Purpose) -> Offset {
  require slot <= @stretches.size

  match purpose {
    :join => if slot == 0 { 0 } else { @stretches[slot - 1].spare() }
    :grow => {
      if slot == 0 { return 0 }
      (spare, hole) = (@stretches[slot - 1].spare(), @hole_end(slot) - @hole_start(slot))
      if spare == 0 or hole == 0 { 0 } else { spare + hole }
    }
    :overhang(gap) => {
      if slot == 0 { return 0 }
      (stretch, limit) = (@stretches[slot - 1], @hole_end(slot))
      if stretch.spare() == 0 or stretch.end == limit { return 0 }
      limit - stretch.overhang_floor(gap)
    }
    :open(alignment) => max(@hole_end(slot) - @hole_start(slot).round_up(alignment), 0)
  }
}

// Returns the most room at any slot, or none if that's at least `need`.
pub fn Shelf.room_below(self, need: Length, purpose: Purpose) -> Offset? {
  claim never panics
  claim if result is some(room) { @is_under(purpose, room) and room < need }
  claim if result is none { not @is_under(purpose, need - 1) }

  var room: Offset = 0
  if purpose is not :open(_) {
    for at, index in @unfilled {
      invariant room < need and every i in 0..at { @room_at(@unfilled[i] + 1, purpose) <= room }

      room = max(room, @room_at(index + 1, purpose))
      if room >= need { return none }
    }
  } else {
    for slot in 0..@stretches.size + 1 {
      // This saves a division for most holes.
      if @hole_end(slot) - @hole_start(slot) <= room { continue }
      room = max(room, @room_at(slot, purpose))
      if room >= need { return none }
    }
  }

  room
}

// Gives a request the lowest legal position that the leeway allows, and returns its slot.
pub fn Shelf.join(edit self, wanted: Wanted, leeway: Leeway, edit sieve: Sieve) -> (Size, Comb)? {
  proved require leeway is :inside or not @has_place(wanted.pattern, wanted.alignment, :inside)
  claim never panics except ["deep recursion"]
  claim @start == old @start and @end == old @end
  claim @has_joined(old self, wanted, leeway, result?.1)
  claim if result is none {
    not @has_place(wanted.pattern, wanted.alignment, leeway) and @has_no_more_places(old self)
  }

  claim if leeway is not :inside and result is some((slot, _)) {
    @has_gained_only(old self, slot)
  } else {
    @has_no_more_room(old self)
  }

  proof @passes_full_stretches(wanted, leeway)
  for at in 0..@unfilled.size {
    invariant every i, now in @stretches { now.is_same_as((old @stretches)[i]) }
    invariant every i in 0..at {
      limit = (old self).limit_of(@unfilled[i])
      (old @stretches)[@unfilled[i]].has_floor(wanted, leeway, limit, max_size + 1)
    }

    index = @unfilled[at]
    limit = @limit_of(index)
    comb = @stretches[index].place(wanted, leeway, limit, edit sieve) else continue
    proof @stretches[index].keeps_floors((old @stretches)[index])
    if @stretches[index].spare() == 0 { _ = @unfilled.remove(at) }
    return (index + 1, comb)
  }

  none
}

// Opens a stretch in the lowest hole that holds the pattern's span, and returns that hole's slot.
pub fn Shelf.open(edit self, pattern: Pattern, alignment: Alignment) -> (Size, Comb)? {
  claim never panics
  claim @start == old @start and @end == old @end
  claim if result is some((slot, comb)) {
    comb.pattern == pattern
      and (old self).can_open(comb, alignment)
      and @has_opened(old self, slot, comb)
      and @has_gained_only(old self, slot + 1)
  } else {
    identical(self, old self) and @is_under(:open(alignment), pattern.span() - 1)
  }

  claim every start in 0..(result?.1.start else max_size + 1) {
    not (old self).can_open(Comb { start, pattern }, alignment)
  }

  span = pattern.span()
  for slot in 0..@stretches.size + 1 {
    spec passed = if slot > @stretches.size { max_size + 1 } else { @hole_start(slot) }

    invariant every lower in 0..passed { not @can_open(Comb { start: lower, pattern }, alignment) }

    (hole_start, hole_end) = (@hole_start(slot), @hole_end(slot))
    if hole_end - hole_start < span { continue }
    start = hole_start.round_up(alignment)
    if start > hole_end - span { continue }

    // The stretch takes the gap after the last run too, as far as there's room. Without that, a
    // second channel of the same shape could never join the first.
    comb = Comb { start, pattern }
    @insert(slot, Stretch(comb, min(comb.reach(), hole_end)))
    return (slot, comb)
  }

  none
}

fn Shelf.insert(edit self, slot: Size, take stretch: Stretch) {
  proved require slot <= @stretches.size, not stretch.combs.is_empty()
  proved require @hole_start(slot) <= stretch.start, stretch.end <= @hole_end(slot)
  claim never panics
  claim @start == old @start and @end == old @end
  claim identical(@stretches, (old @stretches)[..slot] + [old stretch] + (old @stretches)[slot..])
  claim @has_gained_only(old self, slot + 1)

  at = @unfilled.partition_point(other => other < slot)
  for edit later in @unfilled[at..] { later += 1 }
  if stretch.spare() > 0 { @unfilled.insert(at, slot) }
  @stretches.insert(slot, stretch)
}

// Returns the slot that has gained room. A stretch is closed when its last comb goes.
pub fn Shelf.remove(edit self, comb: Comb) -> Size {
  proved require @holds(comb)
  claim never panics
  claim @start == old @start and @end == old @end
  claim @has_removed(old self, comb)
  claim result == 0 or @stretches.first()?.start == (old @stretches).first()?.start
  claim @has_gained_only(old self, result)

  index = @index_of(comb)
  @stretches[index].remove(comb)
  if not @stretches[index].combs.is_empty() {
    relist(edit @unfilled, index, @stretches[index].spare() > 0)
    return index + 1
  }

  _ = @stretches.remove(index)
  relist(edit @unfilled, index, false)
  at = @unfilled.partition_point(other => other < index)
  for edit later in @unfilled[at..] { later -= 1 }
  index
}

// Swaps a comb for one with another count if there's room, and returns its slot.
pub fn Shelf.resize(edit self, comb: Comb, resized: Comb) -> Size? {
  proved require @holds(comb), resized.is_resized_from(comb)
  claim never panics except ["deep recursion"]
  claim @start == old @start and @end == old @end
  claim (result is not none) == (old self).can_resize(comb, resized)
  claim if result is some(slot) {
    @has_resized(old self, comb, resized) and @has_gained_only(old self, slot)
  } else {
    identical(self, old self)
  }

  index = @index_of(comb)
  limit = @limit_of(index)
  if not @stretches[index].resize(comb, resized, limit) { return none }
  relist(edit @unfilled, index, @stretches[index].spare() > 0)
  proof @follows_swap(old self, index, comb, resized)
  index + 1
}

// Finds the stretch that holds the comb.
fn Shelf.index_of(self, comb: Comb) -> Size {
  proved require @holds(comb)
  claim never panics
  claim result < @stretches.size and @stretches[result].combs.has(comb)

  @stretches.partition_point(stretch => stretch.end <= comb.start)
}

// Keeps the lower half of the stretches with their holes, and returns a shelf for the rest.
pub fn Shelf.split(edit self) -> Shelf {
  proved require @stretches.size >= 2
  claim never panics
  claim @start == old @start and @end == result.start and result.end == old @end
  claim identical(@stretches + result.stretches, old @stretches)
  claim @stretches.first()?.start == (old @stretches).first()?.start
    and result.stretches.first()?.start == result.start
  claim @has_no_more_room(old self)

  half = @stretches.size / 2
  edge = @hole_end(half)
  (end, stretches) = (@end, @stretches.split_off(half))
  (@end, @unfilled) = (edge, list_unfilled(@stretches))
  Shelf { start: edge, end, unfilled: list_unfilled(stretches), stretches }
}

// Takes the hole before the next shelf's first stretch, as part of this one's last hole.
pub fn Shelf.take_first_hole(edit self, edit next: Shelf) {
  proved require @end == next.start
  claim never panics
  claim @start == old @start and @end == next.start and next.end == old next.end
  claim next.start == (next.stretches.first()?.start else next.end)
  claim identical(@stretches, old @stretches) and identical(next.stretches, old next.stretches)
  claim @has_gained_only(old self, @stretches.size)
  claim next.has_no_more_room(old next)

  next.start = next.hole_end(0)
  @end = next.start
}
