// A part of the region that combs share, and the lowest place in it for another.

part proofs/stretch

import ./comb { Comb, Offset, max_size }
import ./finder { Finder, Wanted }
import ./floors { Site }
import ./search
import ./sieve { Sieve }

pub type Stretch {
  pub readonly start: Offset,
  pub readonly end: Offset,
  pub readonly used: Int,
  pub readonly combs: List<Comb>,
  // It's boxed to keep the list of stretches quick to pass over.
  finder: Box<Finder>,
}
  claim @start < @end and search.is_in_order(@combs) and are_apart(@combs)
  claim every comb in @combs { @start <= comb.start and comb.end() <= @end }
  claim @finder.site == Site { combs: @combs, start: @start }
  claim @used == @combs.sum(comb => comb.pattern.size())
  claim 0 <= @used <= @end - @start

// Opens a stretch that starts with the comb.
pub fn Stretch.new(comb: Comb, end: Offset) -> Stretch {
  proved require comb.end() <= end
  claim never panics
  claim result.start == comb.start and result.end == end and result.combs == [comb]

  finder = Box.of(Finder(proof_only(Site { combs: [comb], start: comb.start })))
  Stretch { start: comb.start, end, used: comb.pattern.size(), combs: [comb], finder }
}

// How many of its bytes are in no comb.
pub fn Stretch.spare(self) -> Offset { @end - @start - @used }

pub inline fn Stretch.place(edit self, wanted: Wanted, edit sieve: Sieve) -> Comb? {
  claim never panics except ["deep recursion"]
  claim @start == old @start and @end == old @end
  claim @used == old @used + if result is some(comb) { comb.pattern.size() } else { 0 }
  claim (old self).has_floor(wanted, result?.start else max_size + 1)
  claim if result is some(comb) {
    comb.pattern == wanted.pattern
      and comb.start % wanted.alignment == 0
      and @start <= comb.start
      and comb.end() <= @end
      and @combs.has(comb)
      and (every other in @combs { other == comb or (old @combs).has(other) })
      and every other in old @combs { @combs.has(other) and comb.is_apart_from(other) }
  } else {
    @combs == old @combs
  }

  pattern = wanted.pattern
  if pattern.size() > @spare() or pattern.span() > @end - @start {
    proof @is_too_full(wanted)
    return none
  }

  found = @finder.lowest_fit(edit sieve, wanted, @combs, @start, @end)
  proof @floor_holds(wanted, found else @end - pattern.span() + 1)
  comb = Comb { start: try found, pattern }
  prove every other in @combs { other.start != comb.start } by {
    prove comb.has(comb.start) and other.has(other.start)
  }

  at = @combs.partition_point(other => other.start < comb.start)
  @combs.insert(at, comb)
  @finder.insert(at, comb)
  @used += pattern.size()
  comb
}

pub fn Stretch.remove(edit self, comb: Comb) {
  proved require @combs.has(comb)
  claim never panics
  claim @start == old @start and @end <= old @end
  claim @combs.is_empty() or @is_cut_from(old @end)
  claim every other: Comb {
    @combs.has(other) == ((old @combs).has(other) and other != comb)
  }

  @take_out(comb)
  if not @combs.is_empty() { @cut_back() }
}

fn Stretch.take_out(edit self, comb: Comb) {
  proved require @combs.has(comb)
  claim never panics
  claim @start == old @start and @end == old @end
  claim every other: Comb {
    @combs.has(other) == ((old @combs).has(other) and other != comb)
  }

  at = @combs.partition_point(other => other.start < comb.start)
  if @combs[at] != comb { panic("only a comb that's in place is removed") }

  _ = @combs.remove(at)
  @used -= comb.pattern.size()
  @finder.remove(at, comb)
}

// Gives up whatever is beyond all of its combs' reaches.
fn Stretch.cut_back(edit self) {
  proved require not @combs.is_empty()
  claim never panics
  claim @start == old @start and @combs == old @combs and @is_cut_from(old @end)

  var furthest = 0
  for comb in @combs {
    furthest = max(furthest, comb.reach())
    if furthest >= @end { return }
  }

  proof count_bytes(@combs, @start, furthest)
  @end = furthest
}

// Whether it ends at `end`, or at its combs' furthest reach if that comes first.
pub spec fn Stretch.is_cut_from(self, end: Int) -> Bool {
  @end <= end
    and (any comb in @combs { comb.reach() >= @end })
    and (@end == end or every comb in @combs { comb.reach() <= @end })
}

// Whether it has the bounds that it had `before`, but was cut back if the freed comb was there.
pub spec fn Stretch.follows_free(self, before: Stretch, freed: Comb) -> Bool {
  @start == before.start
    and if before.start <= freed.start < before.end {
      @is_cut_from(before.end)
    } else {
      @end == before.end
    }
}
