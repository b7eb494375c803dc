// Remembers how much room each shelf has at most, so that a request passes those with too little.

part proofs/catalog

import ./ceilings { Ceilings, unknown }
import ./comb { Length, Offset }
import ./shelf { Purpose, Shelf }

// Each purpose that's kept costs some memory, and some time whenever a shelf gains room. Forgetting
// one just costs a search. This is enough for every alignment up to a page of 4,096 bytes.
const capacity = 5000

// A purpose has no ceilings yet for the shelves that were added at the end since its last search.
pub type Catalog { ceilings: Map<Purpose, Ceilings> = Map() }

pub fn Catalog.new() -> Catalog { Catalog {} }

// Returns the first shelf from `from` on that has `need` bytes of room, or else the last shelf.
// That one isn't measured, so a layout with just one pays nothing for its catalog.
pub fn Catalog.first_with_room(
  edit self,
  shelves: [Shelf],
  from: Size,
  purpose: Purpose,
  need: Length,
) -> Size {
  proved require from < shelves.size, @is_true_of(shelves)
  claim never panics
  claim @is_true_of(shelves) and from <= result < shelves.size
  claim every index in from..result { shelves[index].is_under(purpose, need - 1) }
  claim result == shelves.size - 1 or not shelves[result].is_under(purpose, need - 1)

  last = shelves.size - 1
  if from == last { return last }
  if @ceilings.size >= capacity and not @ceilings.has(purpose) { @ceilings.clear() }
  edit ceilings = @ceilings.get_or_insert(purpose, Ceilings())
  while ceilings.values.size < last { ceilings.insert(ceilings.values.size, unknown) }

  var index = ceilings.first_reaching(from, need)
  while index < last {
    invariant from <= index <= ceilings.values.size and last <= ceilings.values.size
    invariant every i in from..min(index, last) { shelves[i].is_under(purpose, need - 1) }
    invariant every i, shelf in shelves {
      shelf.is_under(purpose, ceilings.values.get(i) else unknown)
    }

    room = shelves[index].room_below(need, purpose) else return index
    ceilings.set(index, room)
    index = ceilings.first_reaching(index + 1, need)
  }

  last
}

// Follows a change that may have given one of a shelf's slots more room. One that only takes room
// away needs no call.
pub fn Catalog.raise(edit self, shelves: [Shelf], index: Size, slot: Size) {
  proved require index < shelves.size, slot <= shelves[index].stretches.size
  claim never panics
  claim every purpose: Purpose {
    every i: Size {
      was = (old self).ceiling(purpose, i)
      @ceiling(purpose, i)
        == if i == index { max(was, shelves[index].room_at(slot, purpose)) } else { was }
    }
  }

  for purpose, edit ceilings in @ceilings {
    if index >= ceilings.values.size { continue }
    room = shelves[index].room_at(slot, purpose)
    if room > ceilings.values[index] { ceilings.set(index, room) }
  }
}

// Follows a shelf's insertion at this index.
pub fn Catalog.insert(edit self, index: Size) {
  claim never panics
  claim every purpose: Purpose {
    every i: Size {
      @ceiling(purpose, i)
        == if i == index { unknown } else { (old self).ceiling(purpose, i - Int(i > index)) }
    }
  }

  for _, edit ceilings in @ceilings {
    if index < ceilings.values.size { ceilings.insert(index, unknown) }
  }
}

pub fn Catalog.remove(edit self, index: Size) {
  claim never panics
  claim every purpose: Purpose {
    every i: Size {
      @ceiling(purpose, i) == (old self).ceiling(purpose, i + Int(i >= index))
    }
  }

  for _, edit ceilings in @ceilings {
    if index < ceilings.values.size { ceilings.remove(index) }
  }
}
