// What the greatest common divisor of two strides says about the combs that have them.

import hint
import ./comb { Length, Pattern }
import ./lanes { Lanes, Period }

// Two combs can only collide if their starts have close remainders by `divisor`. They then do, if
// they have at least `my_runs` and `their_runs` runs, and their spans overlap by more than `slack`.
// `unit` is 2^64 / divisor.
pub data Relation { divisor: Period, my_runs: Length, their_runs: Length, slack: Int, unit: u64 }

fn Relation.new(mine: Period, theirs: Length) -> Relation {
  divisor: Period = mine.gcd(theirs)
  (my_runs, their_runs) = (theirs / divisor, mine / divisor)

  // Every multiple of the divisor from this one up is a sum of multiples of the two strides.
  slack = (theirs - divisor) * (their_runs - 1)
  Relation { divisor, my_runs, their_runs, slack, unit: u64.max_value() / u64(divisor) }
}

pub inline fn Relation.repeats_in(self, mine: Pattern, theirs: Pattern) -> Bool {
  (mine.count >= @my_runs) & (theirs.count >= @their_runs)
}

// A slack this short isn't worth trying to narrow.
const short_slack = 2048

// Whether the divisor says nearly all that there is to say about the two patterns.
pub inline fn Relation.is_close(self, mine: Pattern, theirs: Pattern) -> Bool {
  @repeats_in(mine, theirs) & (@slack <= short_slack)
}

// Most combs share a few strides, so recent relations are kept, each in the slot for its key's
// hash.
pub type Relations { slots: List<Slot> }

data Slot { key: u64, relation: Relation }

const slot_bits = 9

pub fn Relations.new() -> Relations { Relations { slots: [] } }

// Has to come before `between`. It's put off so that a region that never needs it doesn't pay.
pub fn Relations.prepare(edit self) {
  @slots.grow_to(1 << slot_bits, Slot { key: 0, relation: Relation(1, 1) })
}

// A single run has no stride of its own, so it takes the other comb's where it can.
pub inline fn Relations.between(edit self, lanes: Lanes, theirs: Pattern) -> Relation {
  stride = if theirs.count == 1 { lanes.stride } else { theirs.stride }
  is_single = lanes.pattern.count == 1
  key = (u64(stride - 1) << 16) | (u64(lanes.stride - 1) << 1) | u64(is_single)
  edit slot = @slots[Int((key *% 0x9e37_79b9_7f4a_7c15) >> (64 - slot_bits))]
  if slot.key != key {
    hint.cold_path()
    mine = if is_single and lanes.stride % stride == 0 { stride } else { lanes.stride }
    slot = Slot { key, relation: Relation(mine, stride) }
  }

  slot.relation
}
