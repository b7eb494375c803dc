// Zeroes the bytes that are given back, without writing to the pages that were never written, which
// take no memory yet.
//
// A byte that isn't zero has been written, so its page is in use. There's no telling where a page
// starts, but each byte between two such bytes that are within a page's length shares one's page.
// So it's safe to zero everything between them. That saves testing each byte of a page, in
// `zero_written`, and each run of a comb, in `in_use_until`.
//
// Swapping a list for a new one wouldn't do. The runtime may reuse a block, and write zeros all
// over it.

part of strided

import ./comb { Offset, is_in_any, owned_has_index }
import ./layout { Layout, stretches_on }
import ./stretch { Stretch }

// No machine's pages are smaller.
const page_size = 4096

// Reading this many bytes in a row takes about as long as going to a run.
const bytes_per_run = 256

// Zeroes the comb's bytes, and no others.
pub fn wipe(edit memory: [u8], comb: Comb) {
  proved require comb.end() <= memory.size
  claim never panics
  claim every at, byte in memory {
    byte == if comb.has(at) { 0 } else { (old memory)[at] }
  } by {
    if comb.has(at) { owned_has_index(comb, at) }
  }

  var in_use = 0
  each_run(comb, 0, comb.pattern.size(), (at, packed_at, size) => {
    invariant every i in 0..packed_at { memory.get(comb.offset_of(i)) == 0 }
    invariant is_same_outside(old memory, memory, comb, 0, packed_at)

    if at < in_use {
      memory[at..at + size].fill(0)
    } else if size > page_size or not is_blank(memory[at..at + size]) {
      in_use = in_use_until(memory, comb, at, size)
      zero(edit memory[at..at + size])
    }
  })
}

// Given a run that's written, returns the start of the furthest one within a page's length if
// that's written too, since the pages up to there are then in use. Otherwise it returns `at`.
inline fn in_use_until(memory: [u8], comb: Comb, at: Int, size: Int) -> Int {
  proved require 0 <= at <= comb.end() - size, size >= 0, comb.end() <= memory.size

  (run, stride) = (comb.pattern.run, comb.pattern.stride)
  ahead = min(at + max(page_size - run, 0) / stride * stride, comb.end() - size)
  if ahead > at and not is_blank(memory[ahead..ahead + size]) { ahead } else { at }
}

// Zeroes the bytes of every comb in the layout, and maybe those between them too.
pub fn wipe_layout(edit memory: [u8], layout: Layout) {
  proved require layout.size <= memory.size
  claim never panics
  claim is_wiped(old memory, memory, layout.stretches())

  for index, shelf in layout.shelves {
    spec below = stretches_on(layout.shelves[..index])

    invariant is_wiped(old memory, memory, below)

    for slot, stretch in shelf.stretches {
      invariant is_wiped(old memory, memory, below + shelf.stretches[..slot])

      wipe_stretch(edit memory, stretch)
    }
  }
}

// Whether each byte is zero that was before, or is in one of these stretches' combs.
pub spec fn is_wiped(before: [u8], after: [u8], stretches: [Stretch]) -> Bool {
  after.size == before.size and every at, byte in after {
    byte == 0
      or (before[at] != 0 and every stretch in stretches { not is_in_any(stretch.combs, at) })
  }
}

// Reads the stretch whole, or just its runs if that's quicker.
fn wipe_stretch(edit memory: [u8], stretch: Stretch) {
  proved require stretch.end <= memory.size
  claim never panics
  claim every at, byte in memory {
    byte == 0 or ((old memory)[at] != 0 and every comb in stretch.combs { not comb.has(at) })
  }

  if has_more_runs(stretch.combs, (stretch.end - stretch.start) / bytes_per_run) {
    return zero(edit memory[stretch.start..stretch.end])
  }

  for comb in stretch.combs { wipe(edit memory, comb) }
}

fn has_more_runs(combs: [Comb], limit: Offset) -> Bool {
  var left: Offset = limit
  for comb in combs {
    if comb.pattern.count > left { return true }
    left -= comb.pattern.count
  }

  false
}

// Makes every byte zero. A loop that tests each byte wouldn't do, since the compiler can turn that
// into vector code that stores them all.
fn zero(edit bytes: [u8]) {
  claim never panics
  claim every byte in bytes { byte == 0 }

  for start in 0..bytes.size by page_size {
    zero_written(edit bytes[start..min(start + page_size, bytes.size)])
  }
}

fn zero_written(edit bytes: [u8]) {
  if is_blank(bytes) { return }
  first = bytes.find_where(byte => byte != 0) else return
  last = bytes.find_last_where(byte => byte != 0) else first
  bytes[first..last + 1].fill(0)
}

// Most pages may be blank, and this looks at many bytes at a time.
inline fn is_blank(bytes: [u8]) -> Bool {
  claim result == every byte in bytes { byte == 0 }

  var bits: u8 = 0
  for byte in bytes { bits |= byte }
  bits == 0
}
