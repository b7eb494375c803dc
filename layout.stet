// Decides where each pattern goes in a region. It deals only in offsets, and holds no bytes.

import ./comb { Comb, Offset, Pattern }
import ./floors { Floors }
import ./search { Alignment }

// A part of the region that combs share. They lie wholly inside it, sorted by their start, and
// `used` is the number of bytes that they hold.
pub type Stretch {
  pub readonly start: Offset,
  pub readonly end: Offset,
  pub readonly used: Int,
  pub readonly combs: List<Comb>,
  floors: Floors = Floors(),
}

// The stretches are sorted and don't overlap, and none of them is empty.
pub type Layout { pub readonly size: Offset, pub readonly stretches: List<Stretch> }

pub fn Layout.new(size: Offset) -> Layout { Layout { size, stretches: [] } }

// Gives a pattern the lowest legal position in an existing stretch, or else opens a stretch for it.
pub fn Layout.place(edit self, pattern: Pattern, alignment: Alignment) -> Comb? {
  for edit stretch in @stretches {
    if stretch.place(pattern, alignment) is some(comb) { return comb }
  }

  @open_stretch(pattern, alignment)
}

fn Stretch.place(edit self, pattern: Pattern, alignment: Alignment) -> Comb? {
  size = @end - @start
  if pattern.size() > size - @used or pattern.span() > size { return none }

  from = max(@start, @floors.lowest(pattern, alignment))
  if from > @end - pattern.span() { return none }
  found = search.lowest_fit(pattern, alignment, @combs, from, @end)
  @floors.record(pattern, alignment, found else @end)

  comb = Comb { start: try found, pattern }
  @combs.insert(@combs.partition_point(other => other.start < comb.start), comb)
  @used += pattern.size()
  comb
}

// Uses the lowest hole between stretches that holds the pattern's span.
fn Layout.open_stretch(edit self, pattern: Pattern, alignment: Alignment) -> Comb? {
  span = pattern.span()
  for index in 0..=@stretches.size {
    hole_start = if index == 0 { 0 } else { @stretches[index - 1].end }
    hole_end = if index == @stretches.size { @size } else { @stretches[index].start }
    if hole_end - hole_start < span { continue }
    start = hole_start.round_up(alignment)
    if start > hole_end - span { continue }

    // The stretch takes the gap after the last run too, as far as there's room. Without that, a
    // second channel of the same shape could never join the first.
    end = min(start + span + pattern.stride - pattern.run, hole_end)
    comb = Comb { start, pattern }
    @stretches.insert(index, Stretch { start, end, used: pattern.size(), combs: [comb] })
    return comb
  }

  none
}

// Removes a comb that `place` returned. A stretch is closed when its last comb goes.
pub fn Layout.remove(edit self, comb: Comb) {
  index = @stretches.partition_point(stretch => stretch.end <= comb.start)
  edit stretch = @stretches[index]
  at = stretch.combs.partition_point(other => other.start < comb.start)
  if stretch.combs[at] != comb { panic("only a comb that's in place is removed") }

  _ = stretch.combs.remove(at)
  stretch.used -= comb.pattern.size()
  stretch.floors.lower_for(comb)
  if stretch.combs.is_empty() { _ = @stretches.remove(index) }
}
