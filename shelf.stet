// A few neighboring stretches and the holes around them. A layout is a row of shelves, so that
// opening or closing a stretch only moves the others on its shelf.

import ./comb { Comb, Offset, Pattern }
import ./finder { Wanted }
import ./search { Alignment }
import ./sieve { Sieve }
import ./stretch { Stretch }

// Covers the offsets from `start` to `end`.
pub type Shelf {
  pub readonly start: Offset,
  pub readonly end: Offset,
  pub readonly stretches: List<Stretch> = [],
  // The slots of the stretches that aren't full, in order. A request only looks at these.
  unfilled: List<Size> = [],
}
  claim @start <= @end
  claim every stretch in @stretches {
    @start <= stretch.start and stretch.end <= @end and not stretch.combs.is_empty()
  }
  claim every j in 0..@stretches.size {
    every i in 0..j { @stretches[i].end <= @stretches[j].start }
  }

pub fn Shelf.new(start: Offset, end: Offset) -> Shelf {
  proved require start <= end

  Shelf { start, end }
}

fn list_unfilled(stretches: [Stretch]) -> List<Size> {
  var slots = List<Size>()
  for slot, stretch in stretches {
    if stretch.spare() > 0 { slots.push(slot) }
  }

  slots
}

// There's a hole before each stretch and one after the last, though it may have no bytes.
fn Shelf.hole_start(self, slot: Size) -> Offset {
  require slot <= @stretches.size

  if slot == 0 { @start } else { @stretches[slot - 1].end }
}

fn Shelf.hole_end(self, slot: Size) -> Offset {
  require slot <= @stretches.size

  if slot == @stretches.size { @end } else { @stretches[slot].start }
}

// What a request wants room for. A hole's room depends on the alignment.
pub type Purpose = join | open(Alignment)

// The most unused bytes in any one stretch, or the longest aligned span that any hole holds. It's
// none if that's at least `need`.
pub fn Shelf.room_below(self, need: Int, purpose: Purpose) -> Offset? {
  var room: Offset = 0
  match purpose {
    :join => for slot in @unfilled {
      room = max(room, @stretches[slot].spare())
      if room >= need { return none }
    }

    :open(alignment) => for slot in 0..@stretches.size + 1 {
      (start, end) = (@hole_start(slot), @hole_end(slot))
      if end - start > room { room = max(room, end - start.round_up(alignment)) }
      if room >= need { return none }
    }
  }

  room
}

// Gives a request the lowest legal position in one of the stretches.
pub fn Shelf.join(edit self, wanted: Wanted, edit sieve: Sieve) -> Comb? {
  for at in 0..@unfilled.size {
    slot = @unfilled[at]
    comb = @stretches[slot].place(wanted, edit sieve) else continue
    if @stretches[slot].spare() == 0 { _ = @unfilled.remove(at) }
    return comb
  }

  none
}

// Opens a stretch in the lowest hole that holds the pattern's span.
pub fn Shelf.open(edit self, pattern: Pattern, alignment: Alignment) -> Comb? {
  span = pattern.span()
  for slot in 0..@stretches.size + 1 {
    (hole_start, hole_end) = (@hole_start(slot), @hole_end(slot))
    if hole_end - hole_start < span { continue }
    start = hole_start.round_up(alignment)
    if start > hole_end - span { continue }

    // The stretch takes the gap after the last run too, as far as there's room. Without that, a
    // second channel of the same shape could never join the first.
    end = min(start + span + pattern.stride - pattern.run, hole_end)
    comb = Comb { start, pattern }
    @insert(slot, Stretch(comb, end))
    return comb
  }

  none
}

fn Shelf.insert(edit self, slot: Size, take stretch: Stretch) {
  at = @unfilled.partition_point(other => other < slot)
  for edit later in @unfilled[at..] { later += 1 }
  if stretch.spare() > 0 { @unfilled.insert(at, slot) }
  @stretches.insert(slot, stretch)
}

// A stretch is closed when its last comb goes.
pub fn Shelf.remove(edit self, comb: Comb) {
  slot = @stretches.partition_point(stretch => stretch.end <= comb.start)
  at = @unfilled.partition_point(other => other < slot)
  if @stretches[slot].spare() == 0 { @unfilled.insert(at, slot) }
  @stretches[slot].remove(comb)
  if not @stretches[slot].combs.is_empty() { return }

  _ = @stretches.remove(slot)
  _ = @unfilled.remove(at)
  for edit later in @unfilled[at..] { later -= 1 }
}

// Keeps the lower half of the stretches, and returns a shelf for all that's after them.
pub fn Shelf.split(edit self) -> Shelf {
  half = @stretches.size / 2
  edge = @hole_start(half)
  (end, stretches) = (@end, @stretches.split_off(half))
  (@end, @unfilled) = (edge, list_unfilled(@stretches))
  Shelf { start: edge, end, unfilled: list_unfilled(stretches), stretches }
}

// Gives the hole after the last stretch to the next shelf, where it's part of the first hole.
pub fn Shelf.pass_last_hole(edit self, edit next: Shelf) {
  @end = @hole_start(@stretches.size)
  next.start = @end
}
