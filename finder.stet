// What a stretch keeps to make its searches quick, and the choice of how to search it.

import ./columns { Columns, max_range }
import ./comb { Comb, Offset, Pattern }
import ./floors { Floors, Site }
import ./lanes { Lanes }
import ./search { Alignment }
import ./sieve { Sieve }
import ./sifting

// A request, with its lanes unless it has too many.
pub data Wanted { pattern: Pattern, alignment: Alignment, lanes: Lanes? }
  where if lanes is some(few) { few.pattern == pattern and few.alignment == alignment }

// The columns are made when they're first needed.
pub type Finder {
  pub readonly site: ProofOnly<Site>,
  floors: Floors = Floors(),
  columns: Columns? = none,
}
  claim @floors.are_true_of(@site)
  claim if @columns is some(columns) {
    columns.combs == @site.combs
      and columns.base == @site.start
      and @site.end - @site.start <= max_range
  }

pub fn Finder.new(site: ProofOnly<Site>) -> Finder { Finder { site } }

// Returns the lowest legal position in the stretch from `start` to `end`, which holds `combs`.
pub fn Finder.lowest_fit(
  edit self,
  edit sieve: Sieve,
  wanted: Wanted,
  combs: [Comb],
  start: Offset,
  end: Offset,
) -> Offset? {
  proved require search.is_in_order(combs), @site == Site { combs, start, end }
  proved require every comb in combs { start <= comb.start and comb.end() <= end }
  claim never panics except ["deep recursion"]
  claim @site == old @site and @site.has_floor(wanted.pattern, wanted.alignment, result else end)
  claim if result is some(at) {
    start <= at <= end - wanted.pattern.span()
      and at % wanted.alignment == 0
      and every other in combs {
        Comb { start: at, pattern: wanted.pattern }.is_apart_from(other)
      }
  }

  (pattern, alignment) = (wanted.pattern, wanted.alignment)
  from = max(start, @floors.lowest(pattern, alignment))
  if from > end - pattern.span() { return none }
  if @columns is none and wanted.lanes is not none and end - start <= max_range {
    @columns = Columns(start, combs)
  }

  found = if wanted.lanes is some(lanes) and @columns is some(columns) {
    sifting.lowest_fit(edit sieve, lanes, combs, columns, from, end)
  } else {
    search.lowest_fit(pattern, alignment, combs, from, end)
  }

  @floors.record(pattern, alignment, found else end)
  found
}

// Follows a comb's insertion among the stretch's combs, at this index.
pub fn Finder.insert(edit self, index: Size, comb: Comb) {
  spec before = old @site

  proved require index <= before.combs.size, before.start <= comb.start, comb.end() <= before.end
  claim never panics
  claim @site == Site { ..before, combs: before.combs[..index] + [comb] + before.combs[index..] }

  if edit @columns is some(columns) { columns.insert(index, comb) }
  @site =
    proof_only(Site { ..before, combs: before.combs[..index] + [comb] + before.combs[index..] })
}

pub fn Finder.remove(edit self, index: Size, comb: Comb) {
  spec before = old @site

  proved require before.combs.get(index) == comb
  claim never panics
  claim @site == Site { ..before, combs: before.combs.without(index) }

  if edit @columns is some(columns) { columns.remove(index) }
  @site = proof_only(Site { ..before, combs: before.combs.without(index) })
  @floors.lower_for(comb)
}
