// Copies bytes between a comb's runs and a packed buffer.

import ./comb { Comb, Offset, owned_has_index }
import ./pages { is_blank, page_size }

// Fills `packed`, which holds a whole number of runs, from the runs that begin at `first`.
pub fn gather(memory: [u8], comb: Comb, first: Int, edit packed: [u8]) {
  spec skipped = first * comb.pattern.run

  proved require comb.end() <= memory.size, comb.has_runs(first, packed.size)
  claim never panics
  claim is_copy(packed, memory, comb, skipped, packed.size)

  each_run(comb, first, packed.size, (at, packed_at, size) => {
    invariant is_copy(packed, memory, comb, skipped, packed_at)

    packed[packed_at..packed_at + size].copy_from(memory[at..at + size])
  })
}

// Copies `packed`, which holds a whole number of runs, to the runs that begin at `first`.
pub fn scatter(edit memory: [u8], comb: Comb, first: Int, packed: [u8]) {
  spec skipped = first * comb.pattern.run

  proved require comb.end() <= memory.size, comb.has_runs(first, packed.size)
  claim never panics
  claim is_copy(packed, memory, comb, skipped, packed.size)
  claim is_same_outside(old memory, memory, comb, skipped, packed.size)

  each_run(comb, first, packed.size, (at, packed_at, size) => {
    invariant is_copy(packed, memory, comb, skipped, packed_at)

    memory[at..at + size].copy_from(packed[packed_at..packed_at + size])
  })
}

// Zeroes the comb's bytes, and brings no page into use that was never written.
pub fn wipe(edit memory: [u8], comb: Comb) {
  proved require comb.end() <= memory.size
  claim never panics
  claim every at, byte in memory {
    byte == if comb.has(at) { 0 } else { (old memory)[at] }
  } by {
    if comb.has(at) { owned_has_index(comb, at) }
  }

  // Testing every run is slow. So after one that's written, this tests the furthest that's within a
  // page's length. If that's written too, the pages up to `in_use` need no more care.
  (run, stride) = (comb.pattern.run, comb.pattern.stride)
  leap = max(page_size - run, 0) / stride * stride
  var in_use = 0
  each_run(comb, 0, comb.pattern.size(), (at, packed_at, size) => {
    invariant every i in 0..packed_at { memory.get(comb.offset_of(i)) == 0 }
    invariant is_same_outside(old memory, memory, comb, 0, packed_at)

    if at < in_use {
      memory[at..at + size].fill(0)
    } else if size > page_size or not is_blank(memory[at..at + size]) {
      ahead = min(at + leap, comb.end() - size)
      if ahead > at and not is_blank(memory[ahead..ahead + size]) { in_use = ahead }
      pages.zero(edit memory[at..at + size])
    }
  })
}

// Zeroes the bytes of combs that lie from `start` to `end`, and maybe those between them too.
pub fn wipe_all(edit memory: [u8], combs: [Comb], start: Offset, end: Offset) {
  proved require start <= end <= memory.size
  proved require every comb in combs { start <= comb.start and comb.end() <= end }
  claim never panics
  claim every at, byte in memory {
    byte == 0 or ((old memory)[at] != 0 and every comb in combs { not comb.has(at) })
  }

  if has_more_runs(combs, (end - start) / bytes_per_run) {
    return pages.zero(edit memory[start..end])
  }

  for comb in combs { wipe(edit memory, comb) }
}

// Reading this many bytes in a row takes about as long as going to a run.
const bytes_per_run = 256

fn has_more_runs(combs: [Comb], limit: Offset) -> Bool {
  var left: Offset = limit
  for comb in combs {
    if comb.pattern.count > left { return true }
    left -= comb.pattern.count
  }

  false
}

// Whether `packed` begins with `size` of the comb's bytes, from the one at index `from` on.
pub spec fn is_copy(packed: [u8], memory: [u8], comb: Comb, from: Int, size: Int) -> Bool {
  size <= packed.size and every i in 0..size { memory.get(comb.offset_of(from + i)) == packed[i] }
}

// Whether nothing has changed but `size` of the comb's bytes, from the one at index `from` on.
pub spec fn is_same_outside(before: [u8], after: [u8], comb: Comb, from: Int, size: Int) -> Bool {
  after.size == before.size and every at, byte in before {
    after[at] == byte or (comb.has(at) and from <= comb.index_of(at) < from + size)
  }
}

// Visits `total` bytes' worth of runs, with each one's offset in the region, its offset when packed
// and its size. Runs with no gaps between them are visited as one.
inline fn each_run(comb: Comb, first: Int, total: Size, visit: fn(Int, Int, Int)) {
  proved require comb.has_runs(first, total)

  if total == 0 { return }
  (run, stride) = (comb.pattern.run, comb.pattern.stride)
  if run == stride { return visit(comb.start + first * stride, 0, total) }

  // The usual sample sizes get a loop each, in which a run is a plain move and not a call.
  match run {
    1 => walk(comb, first, 1, total, visit)
    2 => walk(comb, first, 2, total, visit)
    3 => walk(comb, first, 3, total, visit)
    4 => walk(comb, first, 4, total, visit)
    8 => walk(comb, first, 8, total, visit)
    else => walk(comb, first, run, total, visit)
  }
}

inline fn walk(comb: Comb, first: Int, run: Int, total: Size, visit: fn(Int, Int, Int)) {
  proved require run == comb.pattern.run, comb.has_runs(first, total)

  stride = comb.pattern.stride
  start = comb.start + first * stride
  for index in 0..total / run {
    proof comb.run_is_unbroken(first, index)
    visit(start + index * stride, index * run, run)
  }
}
