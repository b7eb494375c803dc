// Chooses which search a request gets in a stretch, and keeps what makes those searches quick. They
// all give the same answer, so the choice only affects the time.

import ./comb { Alignment, Comb, Offset, Pattern, are_apart, is_in_order, max_size }
import ./floors { Floors, Site }
import ./goal { is_lowest_fit }
import ./lanes { Lanes }
import ./rack { bar_for }
import ./search_by_bans
import ./search_by_strips { crowd_size }
import ./sieve { Sieve }
import ./windows { Frame, Step, Windows }

// A request, with its lanes unless it has too many.
pub data Wanted { pattern: Pattern, alignment: Alignment, lanes: Lanes? }
  where if lanes is some(few) { few.pattern == pattern and few.alignment == alignment }

pub type Finder {
  pub readonly site: ProofOnly<Site>,
  floors: Floors = Floors(),
  windows: Windows = Windows(),
}
  claim are_apart(@site.combs) and @windows.show(@site.combs)
  claim @floors.are_true_of(@site)

pub fn Finder.new(site: ProofOnly<Site>) -> Finder {
  proved require are_apart(site.combs)

  Finder { site }
}

// Returns the lowest legal position from the stretch's `start` up to `end`, which may be past its
// own. The stretch holds `combs`.
pub inline fn Finder.lowest_fit(
  edit self,
  edit sieve: Sieve,
  wanted: Wanted,
  combs: [Comb],
  start: Offset,
  end: Offset,
) -> Offset? {
  proved require is_in_order(combs), @site == Site { combs, start }
  proved require every comb in combs { start <= comb.start and comb.end() <= end }
  claim never panics except ["deep recursion"]
  claim @site == old @site
  claim is_lowest_fit(result, wanted.pattern, wanted.alignment, combs, start, end)

  (pattern, alignment) = (wanted.pattern, wanted.alignment)
  from = max(start, @floors.lowest(pattern, alignment))
  if from > end - pattern.span() { return none }
  found = search_legs(edit @windows, edit sieve, wanted, combs, start, from, end)
  @floors.record(pattern, alignment, found else end - pattern.span() + 1)
  found
}

// Searches one leg after another, until one has a place.
inline fn search_legs(
  edit windows: Windows,
  edit sieve: Sieve,
  wanted: Wanted,
  combs: [Comb],
  start: Offset,
  from: Offset,
  to: Offset,
) -> Offset? {
  proved require is_in_order(combs), are_apart(combs), windows.show(combs), start <= from
  proved require every comb in combs { start <= comb.start and comb.end() <= to }
  claim terminates
  claim never panics except ["deep recursion"]
  claim windows.show(combs)
  claim is_lowest_fit(result, wanted.pattern, wanted.alignment, combs, from, to)

  (pattern, alignment) = (wanted.pattern, wanted.alignment)
  var at = from
  while at + pattern.span() <= to {
    invariant from <= at and pattern.is_shut_out(alignment, combs, from, at)
    decreases to - at

    Leg { search, end } = next_leg(wanted, combs, start, at, to, windows.step)
    found = match search {
      :by_sieve(lanes, frame) => windows.lowest_fit(edit sieve, lanes, combs, frame, at, end)
      :by_strips => search_by_strips.lowest_fit(pattern, alignment, combs, at, end)
      :by_bans => search_by_bans.lowest_fit(pattern, alignment, combs, at, end)
    }

    if found is not none { return found }
    at = end - pattern.span() + 1
  }

  none
}

// The sieve needs the request's lanes, and a window to work in.
type Search = by_sieve(Lanes, Frame) | by_strips | by_bans

// The part of a stretch that one search takes. It has the positions whose spans stop by `end`.
data Leg { search: Search, end: Offset }

// Chooses the search for the positions from `from` on, in a stretch that begins at `start`:
// 1. The sieve, if the request has lanes and there's a window for it.
// 2. The strips, if it's in a crowd.
// 3. The bans, which suit anything. The other two hand over to them where they'd be slower.
inline fn next_leg(
  wanted: Wanted,
  combs: [Comb],
  start: Offset,
  from: Offset,
  to: Offset,
  step: Step,
) -> Leg {
  if wanted.lanes is some(lanes) and to - start <= 2 * step {
    return Leg { search: :by_sieve(lanes, Frame { start, is_whole: true }), end: to }
  }

  span = wanted.pattern.span()
  var end = to
  if wanted.lanes is some(lanes) and span <= step {
    // A longer stretch has a window for each step in which a comb starts, so it needn't have many.
    frame = Frame { start: from - from % step, is_whole: false }
    next = combs.get(combs.partition_point(comb => comb.start < frame.start))?.start else to + step
    if next < frame.start + step {
      return Leg { search: :by_sieve(lanes, frame), end: min(frame.start + step - 1 + span, to) }
    }

    end = min(next - next % step - 1 + span, to)
  }

  Leg { search: if is_in_crowd(wanted, combs, end) { :by_strips } else { :by_bans }, end }
}

// Whether the request is a channel, and many combs below `end` have its stride or a related one.
fn is_in_crowd(wanted: Wanted, combs: [Comb], end: Offset) -> Bool {
  if wanted.pattern.count == 1 or wanted.alignment > max_size { return false }
  if combs.size < crowd_size { return false }
  var missing = crowd_size
  for other in combs {
    if other.start >= end { break }
    if bar_for(wanted.pattern, other) is none { continue }
    if missing == 1 { return true }
    missing -= 1
  }

  false
}

// Follows a comb's insertion among the stretch's combs, at this index.
pub fn Finder.insert(edit self, index: Size, comb: Comb) {
  spec before = old @site

  proved require index <= before.combs.size
  proved require every other in before.combs { comb.is_apart_from(other) }
  claim never panics
  claim @site == Site { ..before, combs: before.combs[..index] + [comb] + before.combs[index..] }

  @windows.insert(proof_only(before.combs), index, comb)
  @site =
    proof_only(Site { ..before, combs: before.combs[..index] + [comb] + before.combs[index..] })
}

pub fn Finder.remove(edit self, index: Size, comb: Comb) {
  spec before = old @site

  proved require before.combs.get(index) == comb
  claim never panics
  claim @site == Site { ..before, combs: before.combs.without(index) }

  @windows.remove(proof_only(before.combs), index, comb)
  @site = proof_only(Site { ..before, combs: before.combs.without(index) })
  @floors.lower_for(comb)
}
