// Gives back bytes that were never written, and panics if that brings their pages into use. The
// peak never falls, so a process does just one job, which its arguments name.

import interleave { Region, Request, View }
import random
import ../../bench/jobs { check, check_peak, mib, peak, place }

// Reserves two channels of 1 GiB, writes a few runs, and then trims one and frees the other.
fn trim() {
  var region = Region(1024 * mib)
  plenty = Request { run: 2, stride: 4096, count: 262_144 }
  (left, right) = (place(edit region, plenty, 0), place(edit region, plenty, 2))
  region.write(left, "L1L2")
  region.write(left, "L9", first: 200_000)
  region.write(right, "R9", first: 200_000)

  trimmed = region.resize(left, 2)
  check(region.read(trimmed) == "L1L2", "the runs that stay are kept")
  check(region.bytes()[819_200_000..819_200_002] == [0, 0], "a dropped run is wiped")
  check(region.run(right, 200_000) == "R9", "its neighbor is kept")
  region.free(right)
  check(region.bytes()[819_200_002..819_200_004] == [0, 0], "a freed run is wiped")
  check_peak(50 * mib)
}

// Makes a call that has no reason to need more memory than a little for its records.
fn without_new_pages<E>(call: fn() fails E) fails E {
  limit = peak() + mib
  call()
  check_peak(limit)
}

// Clears a region that's never written, each time just after some other regions were dropped.
fn clear_after_others(size: Int, others: Int, channels: Int) {
  var region = Region(size)
  for _ in 0..2 {
    var devices = List.filled_by(others, index => Region(16 * mib, label: index + 1))
    for _ in 0..channels {
      _ = region.allocate(Request { run: 2, stride: 8192, count: 100 })
    }

    devices.clear()
    without_new_pages(() => check(region.clear() == channels, "each channel is counted"))
  }
}

// An array or a channel of 4 to 32 MiB, whose runs and gaps may be bytes or many pages long.
fn drawn_request(edit rng: random.Rng) -> Request {
  span = rng.between(4 * mib, 32 * mib)
  stride = if rng.chance(0.2) { span } else { rng.between(1, 1 << rng.between(2, 22)) }
  run = if rng.chance(0.3) { stride } else { rng.between(1, stride) >> rng.below(12) }
  Request { run: max(run, 1), stride, count: span / stride }
}

fn mark(edit region: Region, view: View, index: Int, byte: Int) {
  region.run(view, index)[byte] = 1
}

// Leaves the runtime with blocks to reuse, and returns a few regions that are still there.
fn drop_others(edit rng: random.Rng) -> List<Region> {
  var others = List<Region>()
  size = rng.between(mib, 31 * mib)
  for _ in 0..rng.below(4) {
    others.clear()
    for _ in 0..rng.between(1, 600 * mib / size) { others.push(Region(size)) }
  }

  others.split_off(others.size - min(rng.below(3), others.size))
}

// Writes a few bytes of each of some drawn views, and gives them back in every way that there is.
fn drawn(seed: u64) {
  var rng = random.new(seed), region = Region(256 * mib), views = List<View>()
  for _ in 0..6 {
    view = region.allocate(drawn_request(edit rng))
    for _ in 0..rng.below(3) {
      mark(edit region, view, rng.below(view.count()), rng.below(view.run()))
    }

    views.push(view)
  }

  others = drop_others(edit rng)
  for edit view in views[..3] {
    without_new_pages(() => view = region.resize(view, rng.between(1, view.count())))
  }

  for view in views[2..5] { without_new_pages(() => region.free(view)) }
  without_new_pages(() => _ = region.clear())
  check(region.bytes().max() == 0, "every byte is wiped")
  check(others.all(other => other.stretches().is_empty()), "the other regions are as they were")
}

fn main() {
  match Env.args() {
    ["trim"] => trim()
    ["clear-large"] => clear_after_others(1024 * mib, others: 70, channels: 4096)
    ["clear-small"] => clear_after_others(64 * mib, others: 8, channels: 100)
    ["drawn", seed] => drawn(seed.to_u64() else panic("expected a seed"))
    else => panic("expected the name of a job")
  }
}
