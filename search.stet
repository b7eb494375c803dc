// Finds the lowest position at which a pattern fits among the combs that are already there.

import ./comb { Comb, Offset, Pattern }

pub type Alignment = Int where it >= 1

// Returns the lowest multiple of `alignment` at which the pattern lies within `from..to` and shares
// no byte with any of `combs`, which are sorted by their start.
pub fn lowest_fit(
  pattern: Pattern,
  alignment: Alignment,
  combs: [Comb],
  from: Offset,
  to: Offset,
) -> Offset? {
  last = to - pattern.span()
  var sweep = Sweep {}, at = from.round_up(alignment)
  while at <= last {
    decreases last - at

    ban = sweep.find_ban(Comb { start: at, pattern }, combs) else return at
    at = ban.end.round_up(alignment)
  }

  none
}

// The combs whose spans overlap a candidate's, kept up to date as the candidate moves up.
type Sweep { nearby: List<Comb> = [], admitted: Size = 0, cursor: Size = 0 }

// Returns a ban from one of the combs that the candidate collides with, if there is one.
fn Sweep.find_ban(edit self, candidate: Comb, combs: [Comb]) -> Ban? {
  end = candidate.end()
  while @admitted < combs.size and combs[@admitted].start < end {
    @nearby.push(combs[@admitted])
    @admitted += 1
  }

  // The search goes round from where the last one stopped, because the next channel in the list is
  // usually the next one in the way.
  for _ in 0..@nearby.size {
    if @cursor >= @nearby.size { @cursor = 0 }
    other = @nearby[@cursor]
    if other.end() <= candidate.start {
      _ = @nearby.remove(@cursor)
      continue
    }

    @cursor += 1
    if ban_from(candidate, other) is some(ban) { return ban }
  }

  none
}

// Rules out every position from a candidate's own up to `end`.
data Ban { end: Int }

// Returns the positions that `other` rules out, if the candidate collides with it.
fn ban_from(candidate: Comb, other: Comb) -> Ban? {
  hit = try candidate.collision(other)
  mine = candidate.pattern
  theirs = other.pattern

  // Two runs collide at `width` positions in a row. If one comb's stride is no more than that, its
  // gaps are too narrow for the other's runs, so it has to be passed as a whole.
  width = mine.run + theirs.run - 1
  my_row = if mine.stride <= width { 0 } else { hit.mine }
  their_row = if theirs.stride <= width { theirs.count - 1 } else { hit.theirs }
  Ban { end: other.start + their_row * theirs.stride + theirs.run - my_row * mine.stride }
}
