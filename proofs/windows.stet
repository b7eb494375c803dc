// When a window shows a stretch's combs, and why its pieces can stand in for them. None of this is
// compiled.

part of windows

// Whether a window with this frame and end holds every comb, if the frame says that it's whole.
pub spec fn Frame.suits(self, combs: [Comb], end: Int) -> Bool {
  not @is_whole or every comb in combs { @start <= comb.start and comb.end() <= end }
}

spec fn Window.has(self, byte: Int) -> Bool { is_in_any(@columns.combs, byte) }

// Whether it has the combs themselves, or else just their bytes within its range.
spec fn Window.shows(self, combs: [Comb]) -> Bool {
  if @pieces is none {
    @columns.combs == combs
  } else {
    every byte in @start..@end { @has(byte) == is_in_any(combs, byte) }
  }
}

pub spec fn Windows.show(self, combs: [Comb]) -> Bool {
  every window in @windows { window.shows(combs) }
}

// A candidate is blocked by any combs that have the same bytes within its span.
proof fn is_blocked_alike(candidate: Comb, these: [Comb], those: [Comb]) {
  require every byte in candidate.start..candidate.end() {
    is_in_any(these, byte) == is_in_any(those, byte)
  }

  claim if candidate.pattern.is_blocked(candidate.start, these) {
    candidate.pattern.is_blocked(candidate.start, those)
  }

  prove every byte: Int {
    every other in those {
      if candidate.has(byte) and other.has(byte) { candidate.pattern.meets(candidate.start, other) }
    }
  } by {
    candidate.shared_byte_meets(other, byte)
  }

  prove every other in these {
    if candidate.pattern.meets(candidate.start, other) { not candidate.is_apart_from(other) }
  } by {
    candidate.meeting_shares_a_byte(other)
  }
}
