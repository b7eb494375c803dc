// Finds the lowest position for any pattern, by ruling out a class of positions at each collision.
//
// Each collision yields a ban, which rules out a range of positions and says how that range
// repeats. When the bans add up to one whole period, the search jumps to where they stop repeating.
// So a full stretch is ruled out in about one step for each comb, however many rows it has.
//
// A collision repeats by both combs' strides, so the search adds up periods at two levels. Jumps by
// the shorter stride take it through a period of the longer one. Where both are long, or the
// combs' strides are unrelated, it may still have to step through much of the stretch.

part proofs/search_by_bans

import ./comb {
  Alignment, Collision, Comb, Length, Offset, Pattern, Strides, is_in_order, max_size,
  sum_is_multiple,
}
import ./goal { Goal, is_lowest_fit }

pub fn lowest_fit(
  pattern: Pattern,
  alignment: Alignment,
  combs: [Comb],
  from: Offset,
  to: Offset,
) -> Offset? {
  proved require is_in_order(combs)
  claim terminates
  claim never panics except ["deep recursion"]
  claim is_lowest_fit(result, pattern, alignment, combs, from, to)

  last = to - pattern.span()
  spec goal = Goal { pattern, alignment, combs }
  var sweep = Sweep {}, streak = Streak {}, inner = InnerStreak {}, at = from.round_up(alignment)
  while at <= last {
    // The sweep may forget the combs behind `at`, because it never moves back.
    invariant at >= from and at % alignment == 0 and sweep.is_current(combs, at)
    invariant pattern.is_shut_out(alignment, combs, from, at) and streak.is_valid(at, alignment)
    invariant every later: Int {
      if later % alignment == 0 and streak.covers(at, later) { pattern.is_blocked(later, combs) }
    }

    invariant inner.is_valid(at, alignment) and inner.is_true_of(goal, at)
    decreases last - at

    bans = sweep.find_bans(Comb { start: at, pattern }, combs) else return at
    ban = inner.extend(at, bans, alignment)
    next = streak.skip(at, ban, alignment)

    // The inner streak hasn't seen the positions that the outer one jumps over.
    if next != ban.end { inner = InnerStreak {} }
    at = next.round_up(alignment)
  }

  none
}

// The combs whose spans overlap a candidate's, kept up to date as the candidate moves up.
type Sweep { nearby: List<Comb> = [], admitted: Size = 0, cursor: Size = 0 }

// Every comb that's been admitted is nearby, unless it ends before `at`.
spec fn Sweep.is_current(self, combs: [Comb], at: Int) -> Bool {
  @admitted <= combs.size
    and @cursor <= @nearby.size <= @admitted
    and (every comb in @nearby { combs.has(comb) })
    and every i in 0..@admitted { combs[i].end() <= at or @nearby.has(combs[i]) }
}

spec fn Sweep.turns_until(self, index: Int) -> Int {
  if index >= @cursor { index - @cursor } else { index + @nearby.size - @cursor }
}

// Returns the bans from one of the combs that the candidate collides with, if there is one.
fn Sweep.find_bans(edit self, candidate: Comb, combs: [Comb]) -> Bans? {
  proved require is_in_order(combs), @is_current(combs, candidate.start)
  claim @is_current(combs, candidate.start)
  claim if result is some(bans) {
    bans.are_valid(candidate.start) and any other in combs { bans.are_true_of(candidate, other) }
  } else {
    every other in combs { candidate.is_apart_from(other) }
  }

  end = candidate.end()
  while @admitted < combs.size and combs[@admitted].start < end {
    if combs[@admitted].end() > candidate.start { @nearby.push(combs[@admitted]) }
    @admitted += 1
  }

  // The search goes round from the comb that gave the last ban. Keeping to one comb for as long as
  // it's in the way keeps a streak's period short, and after it the next channel is usually next.
  total = @nearby.size
  for tried in 0..total {
    invariant @is_current(combs, candidate.start) and total - tried <= @nearby.size
    invariant every at, other in @nearby {
      @turns_until(at) < total - tried or candidate.is_apart_from(other)
    }

    if @cursor >= @nearby.size { @cursor = 0 }
    other = @nearby[@cursor]
    if other.end() <= candidate.start {
      _ = @nearby.remove(@cursor)
      continue
    }

    if bans_from(candidate, other) is some(bans) { return bans }
    @cursor += 1
  }

  none
}

// Rules out every position from a candidate's own up to `end`. It also rules out every position
// below `until` that's a whole number of periods after one of those.
data Ban { end: Int, period: Spacing, until: Int }

type Spacing = Int where it >= 1

// Two ways in which one collision repeats, which may be the same. `lasting` usually goes further,
// and `quick` has the shorter period. All that `quick` rules out repeats as `lasting` does, too.
data Bans { lasting: Ban, quick: Ban }

// Stepping through this many of a comb's runs is cheap.
const few_runs = 1024

// Returns the positions that `other` rules out, if the candidate collides with it.
fn bans_from(candidate: Comb, other: Comb) -> Bans? {
  claim if result is some(bans) {
    bans.are_valid(candidate.start) and bans.are_true_of(candidate, other)
  } else {
    candidate.is_apart_from(other)
  }

  mine = candidate.pattern
  theirs = other.pattern
  if mine.stride == theirs.stride and candidate.is_out_of_step(other, mine.stride) { return none }
  hit = try candidate.collision(other)

  // Two runs collide at `width` positions in a row. If one comb's stride is no more than that, its
  // gaps are too narrow for the other's runs, so it has to be passed as a whole.
  width = mine.run + theirs.run - 1
  my_row = if mine.stride <= width { 0 } else { hit.mine }
  their_row = if theirs.stride <= width { theirs.count - 1 } else { hit.theirs }
  shift = their_row * theirs.stride - my_row * mine.stride
  end = other.start + shift + theirs.run

  prove every at in candidate.start..end { mine.meets(at, other) } by {
    collision_repeats(candidate, other, hit, my_row, their_row, 0, 0, at)
  }

  divisor: Length = mine.stride.gcd(theirs.stride)
  spec strides = Strides { mine: mine.stride, theirs: theirs.stride, divisor }
  if last_shift_in_step(mine, theirs, divisor, shift) is some(last) {
    // The collision comes back at every multiple of the divisor. If that leaves no room between
    // them, the whole range is out.
    further = last - shift
    if divisor <= width {
      prove every at in end..end + further { mine.meets(at, other) } by {
        laps = (mine.lead(at, other) - shift) / divisor
        mine.meets_by_shift(at, other, strides, min(shift + laps * divisor, last))
      }

      ban = Ban { end: end + further, period: divisor, until: end + further }
      proof ban.is_true_alone(candidate, other)
      return Bans.of(ban)
    }

    prove every at in candidate.start..candidate.start + further + divisor {
      if (at - candidate.start) % divisor < end - candidate.start { mine.meets(at, other) }
    } by {
      laps = (at - candidate.start) / divisor
      sum_is_multiple(last, 1, shift, -1, divisor)
      prove laps <= further / divisor
      mine.meets_by_shift(at, other, strides, shift + laps * divisor)
    }

    return Bans.of(Ban { end, period: divisor, until: candidate.start + further + divisor })
  }

  // Otherwise the collision comes back for each of my earlier runs, and each of their later ones.
  (my_runs, their_runs) = (my_row + 1, theirs.count - their_row)
  by_mine = Ban { end, period: mine.stride, until: candidate.start + my_runs * mine.stride }
  by_theirs = Ban {
    end,
    period: theirs.stride,
    until: candidate.start + their_runs * theirs.stride,
  }

  // It's near the start of the overlap, so the comb that starts first has the runs to repeat it.
  lasting = if candidate.start < other.start { by_mine } else { by_theirs }

  // A quick ban that's soon over would keep cutting short a streak of longer ones.
  quick = if mine.stride < theirs.stride {
    by_mine
  } else if their_runs > few_runs {
    by_theirs
  } else {
    lasting
  }

  proof runs_repeat(candidate, other, hit, my_row, their_row, by_mine, by_theirs)
  Bans { lasting, quick }
}

fn Bans.of(ban: Ban) -> Bans { Bans { lasting: ban, quick: ban } }

// A shift is a distance between two combs' starts at which a run of each starts on the same byte,
// so it's a multiple of the strides' greatest common divisor. While the combs overlap for a whole
// common multiple of their strides, every multiple of that divisor is a shift. If `shift` is in
// that range, this returns the range's last one.
fn last_shift_in_step(mine: Pattern, theirs: Pattern, divisor: Length, shift: Int) -> Int? {
  spec strides = Strides { mine: mine.stride, theirs: theirs.stride, divisor }

  proved require strides.is_valid()
  claim if result is some(last) {
    strides.suit(mine, theirs)
      and last % divisor == 0
      and strides.slack() - (mine.count - 1) * mine.stride <= shift <= last
      and last <= (theirs.count - 1) * theirs.stride - strides.slack()
      and last <= max_size
  }

  my_rows = theirs.stride / divisor
  their_rows = mine.stride / divisor
  if mine.count < my_rows or theirs.count < their_rows { return none }

  first = (my_rows - mine.count) * mine.stride
  last = (theirs.count - 1) * theirs.stride - (my_rows - 1) * mine.stride
  if first <= shift <= last { last } else { none }
}

// How many bans a streak is given at first.
const first_patience = 8

// The bans that have ruled out every aligned position since `start`. They all repeat after
// `period`, so once the streak is that long, nothing is free below `until`.
type Streak {
  start: Int = 0,
  period: Int = 1,
  until: Int = 0,
  bans: Int = 0,
  patience: Int = first_patience,
}

// One ban with a long period would hide a short one that the rest share. So a streak that drags on
// is given up.
fn Streak.is_over(self, at: Int) -> Bool { @bans >= @patience or at >= @until }

// Takes the ban on position `at`, and returns the lowest position that isn't ruled out yet.
fn Streak.skip(edit self, at: Int, ban: Ban, alignment: Alignment) -> Int {
  proved require @is_valid(at, alignment), at % alignment == 0, at <= max_size
  proved require at < ban.end <= 4 * max_size, ban.until <= 4 * max_size
  claim ban.end <= result <= 4 * max_size and @is_valid(result.round_up(alignment), alignment)

  // What it skips now, or may skip later, is ruled out by this ban or by the earlier ones.
  claim every later: Int {
    if later % alignment == 0
        and (at <= later < result or @covers(result.round_up(alignment), later)) {
      (old self).covers_with(ban, at, later)
    }
  }

  // After a streak that was given up, the next gets twice as long.
  if @is_over(at) {
    patience = if @bans >= @patience { @patience * 2 } else { first_patience }
    self = Streak { start: at, period: alignment, until: ban.until, patience }
  }

  spec before = self
  @bans += 1
  @until = min(@until, ban.until)
  @period = least_common_multiple(@period, ban.period) else {
    @until = at  // No region is that long, so the streak ends here.
    return ban.end
  }

  prove every later in at..@until {
    if (later - @start) % @period < ban.end - @start {
      before.covers(at, later) or ban.covers(at, later)
    }
  } by {
    remainder_by_divisor(later - @start, @period, before.period, 0)
    if (later - @start) % @period >= at - @start {
      remainder_by_divisor(later - @start, @period, ban.period, at - @start)
    }
  }

  prove every later in at..@until {
    if later % alignment == 0 { (@start + (later - @start) % @period) % alignment == 0 }
  }

  if ban.end - @start >= @period { max(ban.end, @until) } else { ban.end }
}

// A streak of quick bans. All that it rules out repeats after `period`, below `until`, since each
// of them repeats as its lasting ban does.
type InnerStreak { streak: Streak = Streak {}, period: Spacing = 1, until: Int = 0 }

// Takes the bans on position `at`. Returns the lasting one, or if the quick ones have just added up
// to a period, a ban that goes as far as they repeat.
fn InnerStreak.extend(edit self, at: Int, bans: Bans, alignment: Alignment) -> Ban {
  proved require @is_valid(at, alignment), at % alignment == 0, at <= max_size, bans.are_valid(at)
  claim result.is_valid(at) and @is_valid(result.end.round_up(alignment), alignment)
  claim every goal: Goal {
    if goal.alignment == alignment and (old self).is_true_of(goal, at) and bans.hold_for(goal, at) {
      result.holds_for(goal, at) and @is_true_of(goal, result.end.round_up(alignment))
    }
  }

  Bans { lasting, quick } = bans
  if @streak.is_over(at) { (@period, @until) = (alignment, lasting.until) }
  if least_common_multiple(@period, lasting.period) is some(period) {
    (@period, @until) = (period, min(@until, lasting.until))
  } else {
    @until = at  // No region is that long, so nothing repeats.
  }

  proof @takes_in(old self, at, bans)
  end = @streak.skip(at, quick, alignment)
  ban = if end == lasting.end { lasting } else { Ban { end, period: @period, until: @until } }
  proof ban.follows_from_its_start(at)
  ban
}

// Returns none if it's too large for an Int.
fn least_common_multiple(a: Int, b: Spacing) -> Int? {
  proved require a >= 1
  claim if result is some(multiple) { multiple >= 1 and multiple % a == 0 and multiple % b == 0 }

  if a % b == 0 { a } else { (a / a.gcd(b)).checked_mul(b) }
}
