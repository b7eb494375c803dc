// Copies bytes between a comb's runs and a packed buffer.

import ./comb { Comb }

// Fills `packed`, which holds a whole number of runs, from the runs that begin at `first`.
pub fn gather(memory: [u8], comb: Comb, first: Int, edit packed: [u8]) {
  each_run(comb, first, packed.size, (at, packed_at, size) => {
    packed[packed_at..packed_at + size].copy_from(memory[at..at + size])
  })
}

// Copies `packed`, which holds a whole number of runs, to the runs that begin at `first`.
pub fn scatter(edit memory: [u8], comb: Comb, first: Int, packed: [u8]) {
  proved require packed.size % comb.pattern.run == 0
  proved require 0 <= first <= comb.pattern.count - packed.size / comb.pattern.run
  claim is_same_outside(comb, old memory, memory)

  each_run(comb, first, packed.size, (at, packed_at, size) => {
    memory[at..at + size].copy_from(packed[packed_at..packed_at + size])
  })
}

pub fn wipe(edit memory: [u8], comb: Comb) {
  claim is_same_outside(comb, old memory, memory)

  each_run(comb, 0, comb.pattern.size(), (at, _, size) => memory[at..at + size].fill(0))
}

pub spec fn is_same_outside(comb: Comb, before: [u8], after: [u8]) -> Bool {
  after.size == before.size and every at, byte in before { comb.has(at) or after[at] == byte }
}

// Visits `total` bytes' worth of runs, with each one's offset in the region, its offset when packed
// and its size. Runs with no gaps between them are visited as one.
inline fn each_run(comb: Comb, first: Int, total: Size, visit: fn(Int, Int, Int)) {
  if total == 0 { return }
  (run, stride) = (comb.pattern.run, comb.pattern.stride)
  start = comb.start + first * stride
  if run == stride { return visit(start, 0, total) }

  // The usual sample sizes get a loop each, in which a run is a plain move and not a call.
  match run {
    1 => walk(start, 1, stride, total, visit)
    2 => walk(start, 2, stride, total, visit)
    3 => walk(start, 3, stride, total, visit)
    4 => walk(start, 4, stride, total, visit)
    8 => walk(start, 8, stride, total, visit)
    else => walk(start, run, stride, total, visit)
  }
}

inline fn walk(start: Int, run: Int, stride: Int, total: Size, visit: fn(Int, Int, Int)) {
  for index in 0..total / run { visit(start + index * stride, index * run, run) }
}
