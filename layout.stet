// Decides where each pattern goes in a region. It deals only in offsets, and holds no bytes.

import ./census { Census }
import ./comb { Comb, Offset, Pattern }
import ./finder { Finder, Wanted }
import ./lanes { Lanes }
import ./search { Alignment }
import ./sieve { Sieve }

// A part of the region that combs share.
pub type Stretch {
  pub readonly start: Offset,
  pub readonly end: Offset,
  pub readonly used: Int,
  pub readonly combs: List<Comb>,
  // It's boxed to keep the list of stretches quick to pass over.
  finder: Box<Finder> = Box.of(Finder()),
}
  claim @start < @end and search.is_in_order(@combs)
  claim every comb in @combs { @start <= comb.start and comb.end() <= @end }
  claim @used == @combs.sum(comb => comb.pattern.size())

pub type Layout {
  pub readonly size: Offset,
  pub readonly stretches: List<Stretch>,
  sieve: Sieve = Sieve(),
  census: Census = Census(),
}
  claim every stretch in @stretches { stretch.end <= @size }
  claim every j in 0..@stretches.size {
    every i in 0..j { @stretches[i].end <= @stretches[j].start }
  }

pub spec fn Layout.holds(self, comb: Comb) -> Bool {
  any stretch in @stretches { stretch.combs.has(comb) }
}

// Whether `after` holds the new comb beside all the old ones, with which it shares no byte.
pub spec fn is_added(before: Layout, after: Layout, comb: Comb) -> Bool {
  after.holds(comb) and comb.end() <= after.size and every other: Comb {
    if before.holds(other) { after.holds(other) and comb.is_apart_from(other) }
  }
}

pub fn Layout.new(size: Offset) -> Layout { Layout { size, stretches: [] } }

// Gives a pattern the lowest legal position in an existing stretch, or else opens a stretch for it.
pub fn Layout.place(edit self, pattern: Pattern, alignment: Alignment) -> Comb? {
  claim @size == old @size
  claim if result is some(comb) {
    comb.pattern == pattern and comb.start % alignment == 0 and is_added(old self, self, comb)
  } else {
    every other: Comb { @holds(other) == (old self).holds(other) }
  }

  @census.add(pattern)
  usual_period = if pattern.count == 1 { @census.usual_period() } else { 1 }
  wanted = Wanted { pattern, alignment, lanes: Lanes.of(pattern, alignment, usual_period) }
  for index in 0..@stretches.size {
    invariant every i, stretch in @stretches {
      stretch.start == (old @stretches)[i].start
        and stretch.end == (old @stretches)[i].end
        and stretch.combs == (old @stretches)[i].combs
    }

    if @stretches[index].place(wanted, edit @sieve) is some(comb) { return comb }
  }

  @open_stretch(pattern, alignment)
}

inline fn Stretch.place(edit self, wanted: Wanted, edit sieve: Sieve) -> Comb? {
  claim @start == old @start and @end == old @end
  claim if result is some(comb) {
    comb.pattern == wanted.pattern
      and comb.start % wanted.alignment == 0
      and @combs.has(comb)
      and every other in old @combs { @combs.has(other) and comb.is_apart_from(other) }
  } else {
    @combs == old @combs
  }

  (pattern, size) = (wanted.pattern, @end - @start)
  if pattern.size() > size - @used or pattern.span() > size { return none }

  found = @finder.lowest_fit(edit sieve, wanted, @combs, @start, @end)
  comb = Comb { start: try found, pattern }
  prove every other in @combs { other.start != comb.start } by {
    prove comb.has(comb.start) and other.has(other.start)
  }

  at = @combs.partition_point(other => other.start < comb.start)
  @combs.insert(at, comb)
  @finder.insert(at, comb)
  @used += pattern.size()
  comb
}

// Uses the lowest hole between stretches that holds the pattern's span.
fn Layout.open_stretch(edit self, pattern: Pattern, alignment: Alignment) -> Comb? {
  claim if result is some(comb) {
    comb.pattern == pattern and comb.start % alignment == 0 and is_added(old self, self, comb)
  } else {
    identical(self, old self)
  }

  span = pattern.span()
  for index in 0..=@stretches.size {
    hole_start = if index == 0 { 0 } else { @stretches[index - 1].end }
    hole_end = if index == @stretches.size { @size } else { @stretches[index].start }
    if hole_end - hole_start < span { continue }
    start = hole_start.round_up(alignment)
    if start > hole_end - span { continue }

    // The stretch takes the gap after the last run too, as far as there's room. Without that, a
    // second channel of the same shape could never join the first.
    end = min(start + span + pattern.stride - pattern.run, hole_end)
    comb = Comb { start, pattern }
    @stretches.insert(index, Stretch { start, end, used: pattern.size(), combs: [comb] })
    return comb
  }

  none
}

// Removes a comb that `place` returned. A stretch is closed when its last comb goes.
pub fn Layout.remove(edit self, comb: Comb) {
  claim every other: Comb {
    if (old self).holds(other) and other != comb { @holds(other) }
  }

  index = @stretches.partition_point(stretch => stretch.end <= comb.start)
  edit stretch = @stretches[index]
  at = stretch.combs.partition_point(other => other.start < comb.start)
  if stretch.combs[at] != comb { panic("only a comb that's in place is removed") }

  _ = stretch.combs.remove(at)
  stretch.used -= comb.pattern.size()
  stretch.finder.remove(at, comb)
  if stretch.combs.is_empty() { _ = @stretches.remove(index) }
}
