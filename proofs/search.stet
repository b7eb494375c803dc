// Why the search passes over no position that's free. None of this is compiled.

part of search

// Whether a ban that was found at `start` rules out this position.
spec fn Ban.covers(self, start: Int, at: Int) -> Bool {
  start <= at and (at < @end or (at < @until and (at - start) % @period < @end - start))
}

// Whether a streak that has got to `now` rules out this position, as a repeat of one that it
// passed.
spec fn Streak.covers(self, now: Int, at: Int) -> Bool {
  now <= at < @until and @period >= 1 and (at - @start) % @period < now - @start
}

spec fn Streak.is_valid(self, now: Int, alignment: Alignment) -> Bool {
  0 <= @start <= now
    and 0 <= @bans <= now
    and @patience >= 1
    and @until <= 4 * max_size
    and (@until <= now or (@period >= 1 and @period % alignment == 0 and @start % alignment == 0))
}

// The runs that `ban_from` reckons from, which are as far on as the collision slides.
spec fn slid(candidate: Comb, other: Comb, hit: Collision, my_row: Int, their_row: Int) -> Bool {
  width = candidate.pattern.width(other)
  hit.is_between(candidate, other)
    and my_row == (if candidate.pattern.stride <= width { 0 } else { hit.mine })
    and their_row
      == if other.pattern.stride <= width { other.pattern.count - 1 } else { hit.theirs }
}

// A collision comes back `back` of my runs earlier and `on` of theirs later.
proof fn collision_repeats(
  candidate: Comb,
  other: Comb,
  hit: Collision,
  my_row: Int,
  their_row: Int,
  back: Int,
  on: Int,
  at: Int,
) {
  spec (mine, theirs) = (candidate.pattern, other.pattern)
  spec end = other.start + their_row * theirs.stride - my_row * mine.stride + theirs.run

  require slid(candidate, other, hit, my_row, their_row)
  require 0 <= back <= my_row, 0 <= on < theirs.count - their_row
  require candidate.start <= at - back * mine.stride - on * theirs.stride < end

  claim mine.meets(at, other)

  mine.meets_by_ranges(
    at,
    other,
    (my_row - back, hit.mine - back),
    (hit.theirs + on, their_row + on),
  )
}

// A remainder by a multiple of the period is never the smaller one.
proof fn remainder_by_divisor(n: Int, multiple: Int, period: Int, skip: Int) {
  require n >= 0, multiple >= 1, period >= 1, multiple % period == 0, 0 <= skip <= n % multiple
  claim (n - skip) % period <= n % multiple - skip
  claim (n - skip) % period == (n % multiple - skip) % period
}
