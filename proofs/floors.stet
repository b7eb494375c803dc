// When a floor is true of a stretch. None of this is compiled.

part of floors

// A stretch, as a search sees it. Its end is left out, so a floor stays true when that moves.
pub spec data Site { combs: List<Comb>, start: Offset }

// Whether the pattern meets a comb at each aligned position below `lowest`.
pub spec fn Site.has_floor(self, pattern: Pattern, alignment: Alignment, lowest: Int) -> Bool {
  pattern.is_shut_out(alignment, @combs, @start, lowest)
}

spec fn Floor.is_true_of(self, site: Site) -> Bool {
  opaque

  site.has_floor(@pattern, @alignment, @lowest)
}

pub spec fn Floors.are_true_of(self, site: Site) -> Bool {
  every floor in @floors { floor.is_true_of(site) }
}

// An easier pattern's runs are all within the harder one's, so what blocks it blocks that too.
proof fn Floor.carries_over(self, harder: Floor, site: Site) {
  require @is_true_of(site), @is_easier_than(harder)
  claim site.has_floor(harder.pattern, harder.alignment, @lowest)
}

// Whether the site is as it was `before`, except that it may lack this comb.
pub spec fn Site.lacks_only(self, before: Site, freed: Comb) -> Bool {
  @start == before.start and every comb in before.combs { comb == freed or @combs.has(comb) }
}

// A floor stays true as far up as the pattern can't reach the freed comb.
proof fn Floor.outlasts_free(self, lowered: Floor, freed: Comb, before: Site, after: Site) {
  require @is_true_of(before), after.lacks_only(before, freed)
  require lowered.pattern == @pattern, lowered.alignment == @alignment
  require lowered.lowest <= min(@lowest, max(freed.start - @pattern.span() + 1, 0))
  claim lowered.is_true_of(after)
}
