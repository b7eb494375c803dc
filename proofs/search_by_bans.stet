// Why the search passes over no position that's free. None of this is compiled.

part of search_by_bans

// Whether a ban that was found at `start` rules out this position.
spec fn Ban.covers(self, start: Int, at: Int) -> Bool {
  start <= at and (at < @end or (at < @until and (at - start) % @period < @end - start))
}

spec fn Ban.is_valid(self, start: Int) -> Bool {
  start < @end <= 4 * max_size and @until <= 4 * max_size
}

spec fn Bans.are_valid(self, start: Int) -> Bool {
  @lasting.is_valid(start) and @quick.is_valid(start) and @quick.end == @lasting.end
}

// Whether `later` is `at`, or is below `until` and a whole number of periods after it.
spec fn is_repeat(later: Int, at: Int, period: Spacing, until: Int) -> Bool {
  later == at or (at <= later < until and (later - at) % period == 0)
}

// A position that a ban covers is a repeat of this one, which is below its end.
spec fn Ban.first_of(self, start: Int, at: Int) -> Int {
  claim if @covers(start, at) {
    start <= result < @end and is_repeat(at, result, @period, @until)
  }

  if at < @end { at } else { start + (at - start) % @period }
}

// Whether the pattern meets the comb wherever the bans that were found for this candidate say so.
spec fn Bans.are_true_of(self, candidate: Comb, other: Comb) -> Bool {
  every at: Int {
    every later: Int {
      if @quick.covers(candidate.start, at)
          and is_repeat(later, at, @lasting.period, @lasting.until) {
        candidate.pattern.meets(later, other)
      }
    }
  }
}

// Whether the position is blocked, and so is each of its repeats.
spec fn stays_blocked(goal: Goal, at: Int, period: Spacing, until: Int) -> Bool {
  every later: Int {
    if is_repeat(later, at, period, until) { goal.pattern.is_blocked(later, goal.combs) }
  }
}

// Whether all that the quick ban covers is blocked, and repeats as the lasting one says.
spec fn Bans.hold_for(self, goal: Goal, start: Int) -> Bool {
  every at: Int {
    if @quick.covers(start, at) { stays_blocked(goal, at, @lasting.period, @lasting.until) }
  }
}

// Whether each position that the ban covers is ruled out.
spec fn Ban.holds_for(self, goal: Goal, start: Int) -> Bool {
  every at: Int {
    if @covers(start, at) { goal.rules_out(at) }
  }
}

spec fn InnerStreak.is_valid(self, now: Int, alignment: Alignment) -> Bool {
  @streak.is_valid(now, alignment)
    and @until <= 4 * max_size
    and (@streak.until <= now or @period % alignment == 0)
}

// Whether all that the streak covers is blocked, and repeats by its period.
spec fn InnerStreak.is_true_of(self, goal: Goal, now: Int) -> Bool {
  every at: Int {
    if at % goal.alignment == 0 and @streak.covers(now, at) {
      stays_blocked(goal, at, @period, @until)
    }
  }
}

// Whether a streak that has got to `now` rules out this position, as a repeat of one that it
// passed.
spec fn Streak.covers(self, now: Int, at: Int) -> Bool {
  now <= at < @until and @period >= 1 and (at - @start) % @period < now - @start
}

// Whether the streak rules out this position, if it isn't given up, or else its next ban does.
spec fn Streak.covers_with(self, ban: Ban, now: Offset, at: Int) -> Bool {
  (not @is_over(now) and @covers(now, at)) or ban.covers(now, at)
}

spec fn Streak.is_valid(self, now: Int, alignment: Alignment) -> Bool {
  0 <= @start <= now
    and 0 <= @bans <= now
    and @patience >= 1
    and @until <= 4 * max_size
    and (@until <= now or (@period >= 1 and @period % alignment == 0 and @start % alignment == 0))
}

// The runs that `bans_from` reckons from, which are as far on as the collision slides.
spec fn slid(candidate: Comb, other: Comb, hit: Collision, my_row: Int, their_row: Int) -> Bool {
  width = candidate.pattern.width(other)
  hit.is_between(candidate, other)
    and my_row == (if candidate.pattern.stride <= width { 0 } else { hit.mine })
    and their_row
      == if other.pattern.stride <= width { other.pattern.count - 1 } else { hit.theirs }
}

// A collision comes back `back` of my runs earlier and `on` of theirs later.
proof fn collision_repeats(
  candidate: Comb,
  other: Comb,
  hit: Collision,
  my_row: Int,
  their_row: Int,
  back: Int,
  on: Int,
  at: Int,
) {
  spec (mine, theirs) = (candidate.pattern, other.pattern)
  spec end = other.start + their_row * theirs.stride - my_row * mine.stride + theirs.run

  require slid(candidate, other, hit, my_row, their_row)
  require 0 <= back <= my_row, 0 <= on < theirs.count - their_row
  require candidate.start <= at - back * mine.stride - on * theirs.stride < end

  claim mine.meets(at, other)

  mine.meets_by_ranges(
    at,
    other,
    (my_row - back, hit.mine - back),
    (hit.theirs + on, their_row + on),
  )
}

// A ban covers the repeats of all that it covers, so it can be both the lasting and the quick one.
proof fn Ban.is_true_alone(self, candidate: Comb, other: Comb) {
  require every at: Int {
    if @covers(candidate.start, at) { candidate.pattern.meets(at, other) }
  }

  claim Bans { lasting: self, quick: self }.are_true_of(candidate, other)
}

// Repeating a collision by one comb's runs leaves all of the other's to repeat it by.
proof fn runs_repeat(
  candidate: Comb,
  other: Comb,
  hit: Collision,
  my_row: Int,
  their_row: Int,
  by_mine: Ban,
  by_theirs: Ban,
) {
  spec (mine, theirs, start) = (candidate.pattern, other.pattern, candidate.start)
  spec end = other.start + their_row * theirs.stride - my_row * mine.stride + theirs.run

  require slid(candidate, other, hit, my_row, their_row), start < end
  require by_mine.end == end, by_mine.period == mine.stride
  require by_mine.until == start + (my_row + 1) * mine.stride
  require by_theirs.end == end, by_theirs.period == theirs.stride
  require by_theirs.until == start + (theirs.count - their_row) * theirs.stride

  claim Bans { lasting: by_mine, quick: by_mine }.are_true_of(candidate, other)
  claim Bans { lasting: by_theirs, quick: by_theirs }.are_true_of(candidate, other)
  claim Bans { lasting: by_mine, quick: by_theirs }.are_true_of(candidate, other)
  claim Bans { lasting: by_theirs, quick: by_mine }.are_true_of(candidate, other)

  prove every at: Int {
    every later: Int {
      if by_mine.covers(start, at) and is_repeat(later, at, theirs.stride, by_theirs.until) {
        mine.meets(later, other)
      }
    }
  } by {
    (back, on) = ((at - by_mine.first_of(start, at)) / mine.stride, (later - at) / theirs.stride)
    collision_repeats(candidate, other, hit, my_row, their_row, back, on, later)
  }

  prove every at: Int {
    every later: Int {
      if by_theirs.covers(start, at) and is_repeat(later, at, mine.stride, by_mine.until) {
        mine.meets(later, other)
      }
    }
  } by {
    (back, on) = ((later - at) / mine.stride, (at - by_theirs.first_of(start, at)) / theirs.stride)
    collision_repeats(candidate, other, hit, my_row, their_row, back, on, later)
  }

  by_mine.is_true_alone(candidate, other)
}

// What an inner streak and its next ban rule out repeats by the period that they have in common.
proof fn InnerStreak.takes_in(self, before: InnerStreak, now: Offset, bans: Bans) {
  spec lasting = bans.lasting

  require @until <= now or (@period % lasting.period == 0 and @until <= lasting.until)
  require @until <= now
    or before.streak.is_over(now)
    or (@period % before.period == 0 and @until <= before.until)

  claim every goal: Goal {
    every at: Int {
      if before.is_true_of(goal, now)
          and bans.hold_for(goal, now)
          and at % goal.alignment == 0
          and before.streak.covers_with(bans.quick, now, at) {
        stays_blocked(goal, at, @period, @until)
      }
    }
  }
}

// A ban holds if the positions below its end stay blocked. The unaligned ones can be left out, if
// they only repeat at unaligned ones.
proof fn Ban.follows_from_its_start(self, start: Int) {
  claim every goal: Goal {
    if (every at in start..@end {
      (at % goal.alignment != 0 and @period % goal.alignment == 0)
        or stays_blocked(goal, at, @period, @until)
    }) {
      @holds_for(goal, start)
    }
  } by {
    prove every later: Int {
      if later % goal.alignment == 0 and @covers(start, later) {
        goal.pattern.is_blocked(later, goal.combs)
      }
    } by {
      first = @first_of(start, later)
      prove @period % goal.alignment != 0 or first % goal.alignment == 0
      prove stays_blocked(goal, first, @period, @until)
    }
  }
}

// A remainder by a multiple of the period is never the smaller one.
proof fn remainder_by_divisor(n: Int, multiple: Int, period: Int, skip: Int) {
  require n >= 0, multiple >= 1, period >= 1, multiple % period == 0, 0 <= skip <= n % multiple
  claim (n - skip) % period <= n % multiple - skip
  claim (n - skip) % period == (n % multiple - skip) % period
}
