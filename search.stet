// Finds the lowest position at which a pattern fits among the combs that are already there.
//
// Each collision yields a ban, which rules out a range of positions and says how that range
// repeats. When the bans add up to one whole period, the search jumps to where they stop repeating.
// So a full stretch is ruled out in about one step for each comb, however many rows it has.
// Combs with unrelated strides can have a period longer than the stretch, and then the search has
// to step through it.

part proofs/search

import ./comb { Collision, Comb, Length, Offset, Pattern, Strides, max_size, sum_is_multiple }

pub type Alignment = Int where it >= 1

// Returns the lowest multiple of `alignment` at which the pattern lies within `from..to` and shares
// no byte with any of `combs`, which are sorted by their start.
pub fn lowest_fit(
  pattern: Pattern,
  alignment: Alignment,
  combs: [Comb],
  from: Offset,
  to: Offset,
) -> Offset? {
  proved require is_in_order(combs)
  claim terminates
  claim never panics except ["deep recursion"]
  claim pattern.is_shut_out(alignment, combs, from, result else to - pattern.span() + 1)
  claim if result is some(start) {
    from <= start <= to - pattern.span()
      and start % alignment == 0
      and every other in combs { Comb { start, pattern }.is_apart_from(other) }
  }

  last = to - pattern.span()
  var sweep = Sweep {}, streak = Streak {}, at = from.round_up(alignment)
  while at <= last {
    // The sweep may forget the combs behind `at`, because it never moves back.
    invariant at >= from and at % alignment == 0 and sweep.is_current(combs, at)
    invariant pattern.is_shut_out(alignment, combs, from, at) and streak.is_valid(at, alignment)
    invariant every later: Int {
      if later % alignment == 0 and streak.covers(at, later) { pattern.is_blocked(later, combs) }
    }

    decreases last - at

    ban = sweep.find_ban(Comb { start: at, pattern }, combs) else return at
    at = streak.skip(at, ban, alignment).round_up(alignment)
  }

  none
}

pub spec fn is_in_order(combs: [Comb]) -> Bool {
  every j in 0..combs.size {
    every i in 0..j { combs[i].start < combs[j].start }
  }
}

// The combs whose spans overlap a candidate's, kept up to date as the candidate moves up.
type Sweep { nearby: List<Comb> = [], admitted: Size = 0, cursor: Size = 0 }

// Every comb that's been admitted is nearby, unless it ends before `at`.
spec fn Sweep.is_current(self, combs: [Comb], at: Int) -> Bool {
  @admitted <= combs.size
    and @cursor <= @nearby.size <= @admitted
    and (every comb in @nearby { combs.has(comb) })
    and every i in 0..@admitted { combs[i].end() <= at or @nearby.has(combs[i]) }
}

spec fn Sweep.turns_until(self, index: Int) -> Int {
  if index >= @cursor { index - @cursor } else { index + @nearby.size - @cursor }
}

// Returns a ban from one of the combs that the candidate collides with, if there is one.
fn Sweep.find_ban(edit self, candidate: Comb, combs: [Comb]) -> Ban? {
  proved require is_in_order(combs), @is_current(combs, candidate.start)
  claim @is_current(combs, candidate.start)
  claim if result is some(ban) {
    candidate.start < ban.end <= 4 * max_size and ban.until <= 4 * max_size and every at: Int {
      if ban.covers(candidate.start, at) { candidate.pattern.is_blocked(at, combs) }
    }
  } else {
    every other in combs { candidate.is_apart_from(other) }
  }

  end = candidate.end()
  while @admitted < combs.size and combs[@admitted].start < end {
    if combs[@admitted].end() > candidate.start { @nearby.push(combs[@admitted]) }
    @admitted += 1
  }

  // The search goes round from the comb that gave the last ban. Keeping to one comb for as long as
  // it's in the way keeps a streak's period short, and after it the next channel is usually next.
  total = @nearby.size
  for tried in 0..total {
    invariant @is_current(combs, candidate.start) and total - tried <= @nearby.size
    invariant every at, other in @nearby {
      @turns_until(at) < total - tried or candidate.is_apart_from(other)
    }

    if @cursor >= @nearby.size { @cursor = 0 }
    other = @nearby[@cursor]
    if other.end() <= candidate.start {
      _ = @nearby.remove(@cursor)
      continue
    }

    if ban_from(candidate, other) is some(ban) { return ban }
    @cursor += 1
  }

  none
}

// Rules out every position from a candidate's own up to `end`. It also rules out every position
// below `until` that's a whole number of periods after one of those.
data Ban { end: Int, period: Length, until: Int }

// Returns the positions that `other` rules out, if the candidate collides with it.
fn ban_from(candidate: Comb, other: Comb) -> Ban? {
  claim if result is some(ban) {
    candidate.start < ban.end <= 4 * max_size
  } else {
    candidate.is_apart_from(other)
  }

  claim if result is some(ban) { ban.until <= 4 * max_size }
  claim if result is some(ban) {
    every at: Int {
      if ban.covers(candidate.start, at) { candidate.pattern.meets(at, other) }
    }
  }

  mine = candidate.pattern
  theirs = other.pattern
  if mine.stride == theirs.stride and candidate.is_out_of_step(other, mine.stride) { return none }
  hit = try candidate.collision(other)

  // Two runs collide at `width` positions in a row. If one comb's stride is no more than that, its
  // gaps are too narrow for the other's runs, so it has to be passed as a whole.
  width = mine.run + theirs.run - 1
  my_row = if mine.stride <= width { 0 } else { hit.mine }
  their_row = if theirs.stride <= width { theirs.count - 1 } else { hit.theirs }
  shift = their_row * theirs.stride - my_row * mine.stride
  end = other.start + shift + theirs.run

  prove every at in candidate.start..end { mine.meets(at, other) } by {
    collision_repeats(candidate, other, hit, my_row, their_row, 0, 0, at)
  }

  divisor: Length = mine.stride.gcd(theirs.stride)
  spec strides = Strides { mine: mine.stride, theirs: theirs.stride, divisor }
  if last_shift_in_step(mine, theirs, divisor, shift) is some(last) {
    // The collision comes back at every multiple of the divisor. If that leaves no room between
    // them, the whole range is out.
    further = last - shift
    if divisor <= width {
      prove every at in end..end + further { mine.meets(at, other) } by {
        laps = (mine.lead(at, other) - shift) / divisor
        mine.meets_by_shift(at, other, strides, min(shift + laps * divisor, last))
      }

      return Ban { end: end + further, period: divisor, until: end + further }
    }

    prove every at in candidate.start..candidate.start + further + divisor {
      if (at - candidate.start) % divisor < end - candidate.start { mine.meets(at, other) }
    } by {
      laps = (at - candidate.start) / divisor
      sum_is_multiple(last, 1, shift, -1, divisor)
      prove laps <= further / divisor
      mine.meets_by_shift(at, other, strides, shift + laps * divisor)
    }

    return Ban { end, period: divisor, until: candidate.start + further + divisor }
  }

  // Otherwise the collision comes back for each of my earlier runs, and each of their later ones.
  // It's near the start of the overlap, so the comb that starts first has the runs to repeat it.
  (period, repeats) = if candidate.start < other.start {
    (mine.stride, my_row)
  } else {
    (theirs.stride, theirs.count - 1 - their_row)
  }

  prove every at in candidate.start..candidate.start + (repeats + 1) * period {
    if (at - candidate.start) % period < end - candidate.start { mine.meets(at, other) }
  } by {
    laps = (at - candidate.start) / period
    if candidate.start < other.start {
      collision_repeats(candidate, other, hit, my_row, their_row, laps, 0, at)
    } else {
      collision_repeats(candidate, other, hit, my_row, their_row, 0, laps, at)
    }
  }

  Ban { end, period, until: candidate.start + (repeats + 1) * period }
}

// A shift is a distance between two combs' starts at which a run of each starts on the same byte,
// so it's a multiple of the strides' greatest common divisor. While the combs overlap for a whole
// common multiple of their strides, every multiple of that divisor is a shift. If `shift` is in
// that range, this returns the range's last one.
fn last_shift_in_step(mine: Pattern, theirs: Pattern, divisor: Length, shift: Int) -> Int? {
  spec strides = Strides { mine: mine.stride, theirs: theirs.stride, divisor }

  proved require strides.is_valid()
  claim if result is some(last) {
    strides.suit(mine, theirs)
      and last % divisor == 0
      and strides.slack() - (mine.count - 1) * mine.stride <= shift <= last
      and last <= (theirs.count - 1) * theirs.stride - strides.slack()
      and last <= max_size
  }

  my_rows = theirs.stride / divisor
  their_rows = mine.stride / divisor
  if mine.count < my_rows or theirs.count < their_rows { return none }

  first = (my_rows - mine.count) * mine.stride
  last = (theirs.count - 1) * theirs.stride - (my_rows - 1) * mine.stride
  if first <= shift <= last { last } else { none }
}

// How many bans a streak is given at first.
const first_patience = 8

// The bans that have ruled out every aligned position since `start`. They all repeat after
// `period`, so once the streak is that long, nothing is free below `until`.
type Streak {
  start: Int = 0,
  period: Int = 1,
  until: Int = 0,
  bans: Int = 0,
  patience: Int = first_patience,
}

// Takes the ban on position `at`, and returns the lowest position that isn't ruled out yet.
fn Streak.skip(edit self, at: Int, ban: Ban, alignment: Alignment) -> Int {
  proved require @is_valid(at, alignment), at % alignment == 0, at <= max_size
  proved require at < ban.end <= 4 * max_size, ban.until <= 4 * max_size
  claim ban.end <= result <= 4 * max_size and @is_valid(result.round_up(alignment), alignment)

  // What it skips now, or may skip later, is ruled out by this ban or by the earlier ones.
  claim every later: Int {
    if later % alignment == 0
        and (at <= later < result or @covers(result.round_up(alignment), later)) {
      (old self).covers(at, later) or ban.covers(at, later)
    }
  }

  // One ban with a long period would hide a short one that the rest share. So a streak that drags
  // on is given up, and the next gets twice as long.
  is_stale = @bans >= @patience
  if is_stale or at >= @until {
    patience = if is_stale { @patience * 2 } else { first_patience }
    self = Streak { start: at, period: alignment, until: ban.until, patience }
  }

  spec before = self
  @bans += 1
  @until = min(@until, ban.until)
  @period = least_common_multiple(@period, ban.period) else {
    @until = at  // No region is that long, so the streak ends here.
    return ban.end
  }

  prove every later in at..@until {
    if (later - @start) % @period < ban.end - @start {
      before.covers(at, later) or ban.covers(at, later)
    }
  } by {
    remainder_by_divisor(later - @start, @period, before.period, 0)
    if (later - @start) % @period >= at - @start {
      remainder_by_divisor(later - @start, @period, ban.period, at - @start)
    }
  }

  prove every later in at..@until {
    if later % alignment == 0 { (@start + (later - @start) % @period) % alignment == 0 }
  }

  if ban.end - @start >= @period { max(ban.end, @until) } else { ban.end }
}

// Returns none if it's too large for an Int.
fn least_common_multiple(a: Int, b: Length) -> Int? {
  proved require a >= 1
  claim if result is some(multiple) { multiple >= 1 and multiple % a == 0 and multiple % b == 0 }

  if a % b == 0 { a } else { (a / a.gcd(b)).checked_mul(b) }
}
