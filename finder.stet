// What a stretch keeps to make its searches quick, and the choice of how to search it.

import ./columns { Columns, max_range }
import ./comb { Alignment, Comb, Offset, Pattern, are_apart, is_in_order }
import ./floors { Floors, Site }
import ./goal { is_lowest_fit }
import ./lanes { Lanes }
import ./search_by_sieve
import ./search_by_strips
import ./sieve { Sieve }
import ./windows { Windows }

// A request, with its lanes unless it has too many.
pub data Wanted { pattern: Pattern, alignment: Alignment, lanes: Lanes? }
  where if lanes is some(few) { few.pattern == pattern and few.alignment == alignment }

// The columns are made when they're first needed, and dropped if a comb is out of their range. A
// search beyond that range has the windows instead.
pub type Finder {
  pub readonly site: ProofOnly<Site>,
  floors: Floors = Floors(),
  columns: Columns? = none,
  windows: Windows = Windows(),
}
  claim are_apart(@site.combs) and @windows.show(@site.combs)
  claim @floors.are_true_of(@site)
  claim if @columns is some(columns) {
    columns.combs == @site.combs and columns.base == @site.start
  }

pub fn Finder.new(site: ProofOnly<Site>) -> Finder {
  proved require are_apart(site.combs)

  Finder { site }
}

// Returns the lowest legal position from the stretch's `start` up to `end`, which may be past its
// own. The stretch holds `combs`.
pub fn Finder.lowest_fit(
  edit self,
  edit sieve: Sieve,
  wanted: Wanted,
  combs: [Comb],
  start: Offset,
  end: Offset,
) -> Offset? {
  proved require is_in_order(combs), @site == Site { combs, start }
  proved require every comb in combs { start <= comb.start and comb.end() <= end }
  claim never panics except ["deep recursion"]
  claim @site == old @site
  claim is_lowest_fit(result, wanted.pattern, wanted.alignment, combs, start, end)

  (pattern, alignment) = (wanted.pattern, wanted.alignment)
  from = max(start, @floors.lowest(pattern, alignment))
  if from > end - pattern.span() { return none }
  is_in_range = end - start <= max_range
  if is_in_range and wanted.lanes is not none and @columns is none {
    @columns = Columns(start, combs)
  }

  found = if is_in_range and wanted.lanes is some(lanes) and @columns is some(columns) {
    search_by_sieve.lowest_fit(edit sieve, lanes, combs, columns, from, end)
  } else if wanted.lanes is some(lanes) {
    @windows.lowest_fit(edit sieve, lanes, combs, from, end)
  } else {
    search_by_strips.lowest_fit(pattern, alignment, combs, from, end)
  }

  @floors.record(pattern, alignment, found else end - pattern.span() + 1)
  found
}

// Follows a comb's insertion among the stretch's combs, at this index.
pub fn Finder.insert(edit self, index: Size, comb: Comb) {
  spec before = old @site

  proved require index <= before.combs.size, before.start <= comb.start
  proved require every other in before.combs { comb.is_apart_from(other) }
  claim never panics
  claim @site == Site { ..before, combs: before.combs[..index] + [comb] + before.combs[index..] }

  if @columns is some(columns) and comb.end() - columns.base > max_range { @columns = none }
  if edit @columns is some(columns) { columns.insert(index, comb) }
  @windows.insert(proof_only(before.combs), index, comb)
  @site =
    proof_only(Site { ..before, combs: before.combs[..index] + [comb] + before.combs[index..] })
}

pub fn Finder.remove(edit self, index: Size, comb: Comb) {
  spec before = old @site

  proved require before.combs.get(index) == comb
  claim never panics
  claim @site == Site { ..before, combs: before.combs.without(index) }

  if edit @columns is some(columns) { columns.remove(index) }
  @windows.remove(proof_only(before.combs), index, comb)
  @site = proof_only(Site { ..before, combs: before.combs.without(index) })
  @floors.lower_for(comb)
}
