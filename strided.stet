// Works on a comb's bytes, run by run. This file copies them to and from a packed buffer, and
// wiping.stet zeroes them. The two are one module so that `each_run` can be private, without which
// the guards in its callers' closures aren't proved.

part wiping

import ./comb { Comb }

// Fills `packed`, which holds a whole number of runs, from the runs that begin at `first`.
pub fn gather(memory: [u8], comb: Comb, first: Int, edit packed: [u8]) {
  spec skipped = first * comb.pattern.run

  proved require comb.end() <= memory.size, comb.has_runs(first, packed.size)
  claim never panics
  claim is_copy(packed, memory, comb, skipped, packed.size)

  each_run(comb, first, packed.size, (at, packed_at, size) => {
    invariant is_copy(packed, memory, comb, skipped, packed_at)

    packed[packed_at..packed_at + size].copy_from(memory[at..at + size])
  })
}

// Copies `packed`, which holds a whole number of runs, to the runs that begin at `first`.
pub fn scatter(edit memory: [u8], comb: Comb, first: Int, packed: [u8]) {
  spec skipped = first * comb.pattern.run

  proved require comb.end() <= memory.size, comb.has_runs(first, packed.size)
  claim never panics
  claim is_copy(packed, memory, comb, skipped, packed.size)
  claim is_same_outside(old memory, memory, comb, skipped, packed.size)

  each_run(comb, first, packed.size, (at, packed_at, size) => {
    invariant is_copy(packed, memory, comb, skipped, packed_at)

    memory[at..at + size].copy_from(packed[packed_at..packed_at + size])
  })
}

// Whether `packed` begins with `size` of the comb's bytes, from the one at index `from` on.
pub spec fn is_copy(packed: [u8], memory: [u8], comb: Comb, from: Int, size: Int) -> Bool {
  size <= packed.size and every i in 0..size { memory.get(comb.offset_of(from + i)) == packed[i] }
}

// Whether nothing has changed but `size` of the comb's bytes, from the one at index `from` on.
pub spec fn is_same_outside(before: [u8], after: [u8], comb: Comb, from: Int, size: Int) -> Bool {
  after.size == before.size and every at, byte in before {
    after[at] == byte or (comb.has(at) and from <= comb.index_of(at) < from + size)
  }
}

// Visits `total` bytes' worth of runs, with each one's offset in the region, its offset when packed
// and its size. Runs with no gaps between them are visited as one.
inline fn each_run(comb: Comb, first: Int, total: Size, visit: fn(Int, Int, Int)) {
  proved require comb.has_runs(first, total)

  if total == 0 { return }
  (run, stride) = (comb.pattern.run, comb.pattern.stride)
  if run == stride { return visit(comb.start + first * stride, 0, total) }

  // The usual sample sizes get a loop each, in which a run is a plain move and not a call.
  match run {
    1 => walk(comb, first, 1, total, visit)
    2 => walk(comb, first, 2, total, visit)
    3 => walk(comb, first, 3, total, visit)
    4 => walk(comb, first, 4, total, visit)
    8 => walk(comb, first, 8, total, visit)
    else => walk(comb, first, run, total, visit)
  }
}

inline fn walk(comb: Comb, first: Int, run: Int, total: Size, visit: fn(Int, Int, Int)) {
  proved require run == comb.pattern.run, comb.has_runs(first, total)

  stride = comb.pattern.stride
  start = comb.start + first * stride
  for index in 0..total / run {
    proof comb.run_is_unbroken(first, index)
    visit(start + index * stride, index * run, run)
  }
}
