// Says when a pattern would meet a comb, which is what a search has to show of each position that
// it passes over. None of this is compiled.
//
// Take the pattern's run `i` and the comb's run `j`. Their *shift* is `j` of the comb's strides
// less `i` of the pattern's. They overlap if the pattern's `lead` is from that shift up to the
// shift plus the `width`.

part of comb

// How far the last byte of the pattern's first run is past the comb's start.
pub spec fn Pattern.lead(self, at: Int, other: Comb) -> Int { at + @run - 1 - other.start }

// At how many positions in a row two runs overlap.
pub spec fn Pattern.width(self, other: Comb) -> Int { @run + other.pattern.run - 1 }

pub spec fn Pattern.runs_meet(self, at: Int, other: Comb, i: Int, j: Int) -> Bool {
  0 <= @lead(at, other) + i * @stride - j * other.pattern.stride < @width(other)
}

// Whether the pattern, if it started at `at`, would share a byte with the comb.
pub spec fn Pattern.meets(self, at: Int, other: Comb) -> Bool {
  opaque

  any i in 0..@count {
    any j in 0..other.pattern.count { @runs_meet(at, other, i, j) }
  }
}

pub spec fn Pattern.is_blocked(self, at: Int, combs: [Comb]) -> Bool {
  any other in combs { @meets(at, other) }
}

// Whether each aligned position from `from` up to `until` is blocked.
pub spec fn Pattern.is_shut_out(
  self,
  alignment: Int,
  combs: [Comb],
  from: Int,
  until: Int,
) -> Bool {
  require alignment >= 1

  every at in from..until { at % alignment != 0 or @is_blocked(at, combs) }
}

pub proof fn Pattern.meets_by_runs(self, at: Int, other: Comb, i: Int, j: Int) {
  require 0 <= i < @count, 0 <= j < other.pattern.count, @runs_meet(at, other, i, j)
  claim @meets(at, other)
}

// This ties `meets` to the bytes themselves.
pub proof fn Comb.meeting_shares_a_byte(self, other: Comb) {
  require @pattern.meets(@start, other)
  claim not @is_apart_from(other)

  prove every i in 0..@pattern.count {
    every j in 0..other.pattern.count {
      if @pattern.runs_meet(@start, other, i, j) { not @is_apart_from(other) }
    }
  } by {
    byte = max(@start + i * @pattern.stride, other.start + j * other.pattern.stride)
    prove @has(byte) and other.has(byte)
  }
}

pub proof fn Comb.shared_byte_meets(self, other: Comb, byte: Int) {
  require @has(byte), other.has(byte)
  claim @pattern.meets(@start, other)

  @pattern.meets_by_runs(@start, other, @row_of(byte), other.row_of(byte))
}

pub proof fn Collision.shares_a_byte(self, a: Comb, b: Comb) {
  require @is_between(a, b)
  claim not a.is_apart_from(b)

  a.pattern.meets_by_runs(a.start, b, @mine, @theirs)
  a.meeting_shares_a_byte(b)
}

// Where a stride is no more than the width, a range of runs acts as one long run.
pub proof fn Pattern.meets_by_ranges(
  self,
  at: Int,
  other: Comb,
  mine: (Int, Int),
  theirs: (Int, Int),
) {
  spec (step, their_step) = (@stride, other.pattern.stride)
  spec (lead, width) = (@lead(at, other), @width(other))

  require 0 <= mine.0 <= mine.1 < @count, 0 <= theirs.0 <= theirs.1 < other.pattern.count
  require mine.0 == mine.1 or step <= width, theirs.0 == theirs.1 or their_step <= width
  require theirs.0 * their_step - mine.1 * step
    <= lead
    < theirs.1 * their_step - mine.0 * step + width

  claim @meets(at, other)

  i = min(mine.1, (theirs.1 * their_step + width - 1 - lead) / step)
  j = min(theirs.1, (lead + i * step) / their_step)
  @meets_by_runs(at, other, i, j)
}

// A number of each side's strides.
spec data Rows { mine: Int, theirs: Int }

spec fn Rows.shift(self, mine: Int, theirs: Int) -> Int { @theirs * theirs - @mine * mine }

// Euclid's algorithm, extended to find a shift that divides both strides.
spec fn bezout(mine: Int, theirs: Int) -> Rows {
  opaque

  require mine >= 1, theirs >= 0
  decreases theirs
  claim result.shift(mine, theirs) >= 1
  claim mine % result.shift(mine, theirs) == 0 and theirs % result.shift(mine, theirs) == 0

  if theirs == 0 { return Rows { mine: -1, theirs: 0 } }
  inner = bezout(theirs, mine % theirs)
  rows = Rows { mine: -inner.theirs, theirs: -inner.mine - inner.theirs * (mine / theirs) }
  spec divisor = inner.shift(theirs, mine % theirs)
  prove rows.shift(mine, theirs) == divisor
  proof sum_is_multiple(theirs, mine / theirs, mine % theirs, 1, divisor)
  rows
}

pub proof fn sum_is_multiple(a: Int, times_a: Int, b: Int, times_b: Int, divisor: Int) {
  require divisor >= 1, a % divisor == 0, b % divisor == 0
  claim (a * times_a + b * times_b) % divisor == 0
}

pub proof fn multiple_is_exact(times: Int, divisor: Int) {
  require divisor >= 1
  claim (times * divisor) % divisor == 0 and times * divisor / divisor == times
}

// Two strides and their greatest common divisor.
pub spec data Strides { mine: Length, theirs: Length, divisor: Length }

pub spec fn Strides.is_valid(self) -> Bool { @divisor == @mine.gcd(@theirs) }

// Every multiple of the divisor from this one up is a sum of multiples of the strides.
pub spec fn Strides.slack(self) -> Int { @theirs / @divisor * @mine + @divisor - @mine - @theirs }

// Whether the strides are those of the two patterns, which each last for their common multiple. A
// single run can be given any stride.
pub spec fn Strides.suit(self, mine: Pattern, theirs: Pattern) -> Bool {
  @is_valid()
    and (mine.count == 1 or mine.stride == @mine)
    and (theirs.count == 1 or theirs.stride == @theirs)
    and @theirs / @divisor <= mine.count
    and @mine / @divisor <= theirs.count
}

// Finds runs that have this shift, with the first of mine that can.
spec fn Strides.rows_for(self, shift: Int) -> Rows {
  opaque

  require @is_valid(), shift % @divisor == 0
  claim result.shift(@mine, @theirs) == shift and 0 <= result.mine < @theirs / @divisor

  unit = bezout(@mine, @theirs)
  least = unit.shift(@mine, @theirs)
  prove least <= @mine and @divisor % least == 0
  proof sum_is_multiple(@divisor, shift / @divisor, 0, 0, least)
  times = shift / least
  prove times * least == shift
  (my_runs, their_runs) = (@theirs / @divisor, @mine / @divisor)
  prove my_runs >= 1 and my_runs * @mine == their_runs * @theirs
  laps = (times * unit.mine).floor_div(my_runs)
  Rows { mine: times * unit.mine - laps * my_runs, theirs: times * unit.theirs - laps * their_runs }
}

// Away from the two ends, every multiple of the divisor is the shift of two runs that exist.
pub proof fn Pattern.meets_by_shift(self, at: Int, other: Comb, strides: Strides, shift: Int) {
  spec (mine, theirs, slack) = (strides.mine, strides.theirs, strides.slack())

  require strides.suit(self, other.pattern), shift % strides.divisor == 0
  require slack - (@count - 1) * mine <= shift <= (other.pattern.count - 1) * theirs - slack
  require 0 <= @lead(at, other) - shift < @width(other)

  claim @meets(at, other)

  rows = strides.rows_for(shift)
  (my_runs, their_runs) = (theirs / strides.divisor, mine / strides.divisor)
  prove their_runs >= 1 and my_runs * mine == their_runs * theirs
  if rows.theirs >= 0 {
    mul_monotonic(rows.mine, my_runs - 1, mine)
    prove rows.theirs * theirs < other.pattern.count * theirs
    @meets_by_runs(at, other, rows.mine, rows.theirs)
  } else {
    laps = -rows.theirs.floor_div(their_runs)
    (i, j) = (rows.mine + laps * my_runs, rows.theirs + laps * their_runs)
    prove 0 <= j < their_runs and laps >= 0 and i >= 0
    prove j * theirs - i * mine == shift
    prove i * mine < @count * mine
    @meets_by_runs(at, other, i, j)
  }
}

// Whether the pattern's runs and the comb's have close enough remainders by this divisor to meet.
pub spec fn Pattern.is_in_step(self, at: Int, other: Comb, divisor: Length) -> Bool {
  @lead(at, other).floor_mod(divisor) < @width(other)
}

// Combs that are in step do meet, if they overlap by more than the slack.
pub proof fn Pattern.meets_in_step(self, at: Int, other: Comb, strides: Strides) {
  require strides.suit(self, other.pattern), @is_in_step(at, other, strides.divisor)
  require other.start + strides.slack() - @span() < at < other.end() - strides.slack()
  claim @meets(at, other)

  (mine, theirs, divisor) = (strides.mine, strides.theirs, strides.divisor)
  (my_runs, their_runs, slack) = (theirs / divisor, mine / divisor, strides.slack())
  (low, high) = (slack - (@count - 1) * mine, (other.pattern.count - 1) * theirs - slack)
  prove my_runs * mine == their_runs * theirs and divisor <= mine and divisor <= theirs

  sum_is_multiple(slack, 1, mine, 1 - @count, divisor)
  laps = @lead(at, other).floor_div(divisor)
  multiple_is_exact(laps, divisor)
  @meets_by_shift(at, other, strides, min(laps * divisor, high))
}
