// Times jobs that clear a region, and panics if one takes too long or too much memory.

import interleave { Region, Request, StretchReport }
import ../../bench/jobs { array, check_peak, mib, place, timed }

fn clear(edit region: Region, views: Int) {
  if region.clear() != views { panic("expected the region to hold {views} views") }
}

// Fills a region with one channel, and writes just its first run, for each of 10 recordings.
fn record_little(size: Int) {
  var region = Region(size)
  for _ in 0..10 {
    view = place(edit region, Request { run: 2, stride: 8, count: size / 8 }, 0)
    region.write(view, "L1")
    clear(edit region, 1)
  }
}

fn main() {
  // The peak never falls, so the jobs that need the least memory come first.
  for size in [16 * mib, 31 * mib, 32 * mib - 1, 32 * mib, 64 * mib] {
    timed(
      "10 recordings that write one run of {size.with_commas()} bytes",
      () => record_little(size),
    )
    check_peak(12 * mib)
  }

  timed("4,096 channels that fill 1 GiB, cleared", () => {
    var region = Region(1 << 30)
    channel = Request { run: 2, stride: 8192, count: 131_072 }
    for k in 0..4096 { _ = place(edit region, channel, 2 * k) }
    clear(edit region, 4096)
    _ = place(edit region, channel, 0)
    report = StretchReport { start: 0, size: 1 << 30, used: 262_144, views: 1 }
    if region.stretches() != [report] { panic("expected one stretch with one channel") }
  }, limit: 1s)

  check_peak(100 * mib)

  // Reading all of this region would take seconds.
  timed("10 recordings of a sparse channel and a far array in 4 GiB", () => {
    var region = Region(4096 * mib)
    for _ in 0..10 {
      sparse = place(edit region, Request { run: 2, stride: mib, count: 2048 }, 0)
      far = array(64, alignment: 4000 * mib)
      region.write(sparse, "L9", first: 2047)
      region.write(place(edit region, far, 4000 * mib), List.filled(64, 1))
      clear(edit region, 2)
    }
  }, limit: 1s)

  timed("200,000 arrays, cleared and allocated again", () => {
    var region = Region(64 * mib)
    for k in 0..200_000 { _ = place(edit region, array(64), 64 * k) }
    clear(edit region, 200_000)
    for k in 0..200_000 { _ = place(edit region, array(64), 64 * k) }
  })
}
