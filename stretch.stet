// A part of the region that combs share, and the lowest place in it for another.

part proofs/stretch

import ./comb {
  Comb, Length, Offset, Pattern, are_apart, find_collision, is_in_any, is_in_order, max_size,
}
import ./finder { Finder, Wanted }
import ./floors { Site }
import ./sieve { Sieve }
import ./vacancy { Vacancy, unmeasured }

// Where a comb that starts in a stretch may end: inside it, or else past its end but not past its
// limit. With `near`, the comb has to start less than its own span from the stretch's start.
pub type Leeway = inside | near | anywhere

// The last run of a comb, or else no bytes at all.
data LastRun { end: Offset = 0, size: Offset = 0 }

fn LastRun.of(comb: Comb) -> LastRun {
  proved require comb.end() <= max_size

  LastRun { end: comb.end(), size: comb.pattern.run }
}

// The run that ends last, of those that are longer than `gap`.
fn LastRun.among(combs: [Comb], gap: Offset) -> LastRun {
  proved require every comb in combs { comb.end() <= max_size }
  claim never panics
  claim result.is_last_of(combs, gap)

  var last = LastRun {}
  for comb in combs {
    if comb.pattern.run > gap and comb.end() > last.end { last = LastRun.of(comb) }
  }

  last
}

spec fn LastRun.is_last_of(self, combs: [Comb], gap: Int) -> Bool {
  (every comb in combs { comb.pattern.run <= gap or comb.end() <= @end })
    and (self == LastRun {}
      or (@size > gap and any comb in combs { comb.end() == @end and comb.pattern.run == @size }))
}

pub type Stretch {
  pub readonly start: Offset,
  pub readonly end: Offset,
  pub readonly used: Int,
  pub readonly combs: List<Comb>,
  // The run that ends last. An array has to pass it to grow the stretch.
  last_run: LastRun,
  vacancy: Vacancy,
  // It's boxed to keep the list of stretches quick to pass over.
  finder: Box<Finder>,
}
  claim @start < @end and is_in_order(@combs) and are_apart(@combs)
  claim every comb in @combs { @start <= comb.start and comb.end() <= @end }
  claim @finder.site == Site { combs: @combs, start: @start }
  claim @used == @combs.sum(comb => comb.pattern.size())
  claim 0 <= @used <= @end - @start
  claim @last_run.is_last_of(@combs, 0)
  claim @vacancy.is_true_of(@combs, @start, @end)

// Opens a stretch that starts with the comb.
pub fn Stretch.new(comb: Comb, end: Offset) -> Stretch {
  proved require comb.end() <= end
  claim never panics
  claim result.start == comb.start and result.end == end and result.combs == [comb]

  finder = Box.of(Finder(proof_only(Site { combs: [comb], start: comb.start })))
  Stretch {
    start: comb.start,
    end,
    used: comb.pattern.size(),
    combs: [comb],
    last_run: LastRun.of(comb),
    vacancy: Vacancy.of([comb], comb.start, end),
    finder,
  }
}

// How many of its bytes are in no comb.
pub fn Stretch.spare(self) -> Offset { @end - @start - @used }

// No comb with gaps of at most `gap` bytes can start below this, and run past the stretch's end.
// It has to start after each run that doesn't fit in one of those gaps.
pub inline fn Stretch.overhang_floor(self, gap: Offset) -> Offset {
  // It's past every comb that's in the way, so no hole looks longer than it is.
  claim every comb in @combs { comb.pattern.run <= gap or comb.end() <= result }
  claim result >= @start
  claim result == @start or any comb in @combs { comb.pattern.run > gap and comb.end() == result }

  last = if @last_run.size > gap { @last_run } else { LastRun.among(@combs, gap) }
  max(last.end, @start)
}

// Whether the comb starts in the stretch, and ends where the leeway says.
pub spec fn Stretch.allows(self, comb: Comb, leeway: Leeway, limit: Int) -> Bool {
  @start <= comb.start < @end and match leeway {
    :inside => comb.end() <= @end
    :near => @end < comb.end() <= limit and comb.start - @start < comb.pattern.span()
    :anywhere => @end < comb.end() <= limit
  }
}

// Where the stretch ends once the comb is in place. It only grows for one that runs past its end.
pub spec fn Stretch.end_with(self, comb: Comb, limit: Int) -> Int {
  if @start <= comb.start < @end < comb.end() { min(comb.reach(), limit) } else { @end }
}

// Gives a request the lowest legal position that the leeway allows. If there's a lower one inside
// the stretch, it may take that instead.
pub inline fn Stretch.place(
  edit self,
  wanted: Wanted,
  leeway: Leeway,
  limit: Offset,
  edit sieve: Sieve,
) -> Comb? {
  proved require @end <= limit
  claim never panics except ["deep recursion"]
  claim @start == old @start
  claim (old self).has_floor(wanted, leeway, limit, result?.start else max_size + 1)
  claim if result is some(comb) {
    comb.pattern == wanted.pattern
      and comb.start % wanted.alignment == 0
      and ((old self).fits(comb, leeway, limit) or (old self).fits(comb, :inside, limit))
      and @has_added(old self, comb, limit)
  } else {
    @is_same_as(old self)
  }

  pattern = wanted.pattern
  if leeway is :inside and @vacancy.rules_out(pattern) { return none }

  end = @furthest_end(pattern.span(), leeway, limit)
  if leeway is not :inside and not @may_overhang(wanted, end) { return none }
  if pattern.size() > end - @start - @used or pattern.span() > end - @start {
    proof @is_too_full(wanted, leeway, limit, end)
    return none
  }

  found = @finder.lowest_fit(edit sieve, wanted, @combs, @start, end)
  proof @floor_holds(wanted, leeway, limit, found else end - pattern.span() + 1)
  comb = Comb { start: try found, pattern }
  @add(comb, limit)
  comb
}

// Where a comb with this span ends, if it starts as late as the leeway lets it.
inline fn Stretch.furthest_end(self, span: Length, leeway: Leeway, limit: Offset) -> Offset {
  match leeway {
    :inside => @end
    :near => min(min(@end, @start + span) - 1 + span, limit)
    :anywhere => min(@end - 1 + span, limit)
  }
}

// Whether the request might run past the stretch's end and stop by `end`, without a search.
inline fn Stretch.may_overhang(self, wanted: Wanted, end: Offset) -> Bool {
  claim if not result { @has_floor(wanted, :anywhere, end, max_size + 1) } by {
    prove every start in 0..=max_size {
      comb = Comb { start, pattern: wanted.pattern }
      if @fits(comb, :anywhere, end) {
        min(comb.pattern.run, @end - start) <= @spare()
          and start >= @overhang_floor(comb.pattern.gap())
      }
    } by {
      @clears_last_run(Comb { start, pattern: wanted.pattern }, :anywhere, end)
      @has_bytes_for(Comb { start, pattern: wanted.pattern }, :anywhere, end)
    }
  }

  if end <= @end { return false }
  latest = end - wanted.pattern.span()

  // The floor is never past the last run, and may take a pass over the combs to find.
  if @last_run.end > latest and @overhang_floor(wanted.pattern.gap()) > latest { return false }

  // A run that's longer than the unused bytes takes all of the stretch from where it starts.
  wanted.pattern.run <= @spare() or (@end - @spare()).round_up(wanted.alignment) <= latest
}

inline fn Stretch.add(edit self, comb: Comb, limit: Offset) {
  proved require @start <= comb.start < @end <= limit, comb.end() <= limit
  proved require every other in @combs { comb.is_apart_from(other) }
  claim never panics
  claim @has_added(old self, comb, limit)

  prove every other in @combs { other.start != comb.start } by {
    prove comb.has(comb.start) and other.has(other.start)
  }

  if comb.end() > @end { @end = min(comb.reach(), limit) }
  if comb.end() > @last_run.end { @last_run = LastRun.of(comb) }
  at = @combs.partition_point(other => other.start < comb.start)
  @combs.insert(at, comb)
  @finder.insert(at, comb)
  @used += comb.pattern.size()
  @vacancy = Vacancy.of(@combs, @start, @end)
  proof count_bytes(@combs, @start, @end)
}

pub fn Stretch.remove(edit self, comb: Comb) {
  proved require @combs.has(comb)
  claim never panics
  claim @start == old @start and @end <= old @end
  claim @combs.is_empty() or @is_cut_from(old @end)
  claim every other: Comb {
    @combs.has(other) == ((old @combs).has(other) and other != comb)
  }

  @take_out(comb)
  if not @combs.is_empty() { @cut_back() }
}

// Swaps a comb for one with another count, unless that would pass the limit or meet another.
pub fn Stretch.resize(edit self, comb: Comb, resized: Comb, limit: Offset) -> Bool {
  proved require @combs.has(comb), resized.is_resized_from(comb), @end <= limit
  claim never panics except ["deep recursion"]
  claim result
    == (resized.end() <= limit
      and every other in old @combs { other == comb or resized.is_apart_from(other) })
  claim if result {
    @follows_resize(old self, resized, limit) and every other: Comb {
      @combs.has(other) == (other == resized or ((old @combs).has(other) and other != comb))
    }
  } else {
    identical(self, old self)
  }

  if resized.end() > limit { return false }
  if resized.runs_beyond(comb) is some(added)
      and find_collision(added, @combs, 0, @combs.size) is some((index, hit)) {
    proof hit.shares_a_byte(added, @combs[index])
    return false
  }

  @take_out(comb)
  @add(resized, limit)
  @cut_back()
  true
}

fn Stretch.take_out(edit self, comb: Comb) {
  proved require @combs.has(comb)
  claim never panics
  claim @start == old @start and @end == old @end
  claim every other: Comb {
    @combs.has(other) == ((old @combs).has(other) and other != comb)
  }

  at = @combs.partition_point(other => other.start < comb.start)
  if @combs[at] != comb { panic("only a comb that's in place is removed") }

  _ = @combs.remove(at)
  @used -= comb.pattern.size()
  if comb.end() == @last_run.end { @last_run = LastRun.among(@combs, 0) }
  @vacancy = unmeasured  // `cut_back` works it out again.
  @finder.remove(at, comb)
}

// Gives up whatever is beyond all of its combs' reaches.
fn Stretch.cut_back(edit self) {
  proved require not @combs.is_empty()
  claim never panics
  claim @start == old @start and @combs == old @combs and @is_cut_from(old @end)

  var furthest = @combs[0]
  for at, comb in @combs {
    invariant @combs.has(furthest) and every i in 0..at { @combs[i].reach() <= furthest.reach() }

    if comb.reach() > furthest.reach() { furthest = comb }
    if furthest.reach() >= @end { break }
  }

  @end = min(@end, furthest.reach())
  @vacancy = Vacancy.of(@combs, @start, @end)
  proof count_bytes(@combs, @start, @end)
}

// Whether it ends at `end`, or at its combs' furthest reach if that comes first.
pub spec fn Stretch.is_cut_from(self, end: Int) -> Bool {
  @end <= end
    and (any comb in @combs { comb.reach() >= @end })
    and (@end == end or every comb in @combs { comb.reach() <= @end })
}

// Whether it has the bounds that it had `before`, but was cut back if the freed comb was there.
pub spec fn Stretch.follows_free(self, before: Stretch, freed: Comb) -> Bool {
  @start == before.start
    and if before.start <= freed.start < before.end {
      @is_cut_from(before.end)
    } else {
      @end == before.end
    }
}

// Whether it has the bounds that it had `before`, but if the resized comb is there, it has grown
// for that and been cut back.
pub spec fn Stretch.follows_resize(self, before: Stretch, resized: Comb, limit: Int) -> Bool {
  opaque

  @start == before.start
    and if before.start <= resized.start < before.end {
      @is_cut_from(before.end_with(resized, limit))
    } else {
      @end == before.end
    }
}
