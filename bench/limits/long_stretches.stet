// Times the busy logger's requests in stretches of over 1 GiB. It prints how long each job took,
// and panics if that's 2 s or more.

import interleave { Region, Request, StretchReport }
import random
import ../../bench/jobs { mib, place, timed }
import ../../bench/logger { Logger }

fn shape(run: Int, stride: Int, count: Int) -> Request { Request { run, stride, count } }

// The digest may only change when the rules for placement do.
fn beside_channel(runs: Int, digest: u64) {
  timed("the logger beside a channel of {runs.with_commas()} runs", () => {
    var region = Region(2048 * mib), logger = Logger()
    _ = place(edit region, shape(1, 1024, runs), 0)
    logger.round(region)
    if logger.digest != digest { panic("expected the same positions as ever") }
  })
}

fn past_32_bits() {
  var region = Region(4096 * mib)
  _ = place(edit region, shape(4, 8, 400_000_000), 0)
  _ = place(edit region, shape(4, 8, 300_000_000), 4)
  _ = place(edit region, shape(4, 8, 10), 2_400_000_004)
  _ = place(edit region, shape(2, 16, 5), 2_400_000_084)
  report = StretchReport { start: 0, size: 3_200_000_000, used: 2_800_000_050, views: 4 }
  if region.stretches() != [report] { panic("expected one stretch with all four") }
}

// What fills a stretch up to where the logger's views begin.
type Filler = channels | array | long_runs

// The logger's views lie at any depth in a stretch of up to 4 GiB, and often across a round number.
fn drawn_job(edit rng: random.Rng, filler: Filler) {
  size = rng.between(1100, 3800) * mib
  depth = max(rng.below(size / (256 * mib)) * 256 - rng.below(40), 2) * mib
  timed("the logger {depth / mib} MiB into {size / mib} MiB, after {filler}", () => {
    var region = Region(4096 * mib), logger = Logger()
    (first, second) = match filler {
      :channels => (shape(1, 1024, size / 1024), shape(1023, 1024, depth / 1024))
      :array => (shape(1, size, 1), shape(depth, depth, 1))
      :long_runs => (shape(1, size, 1), shape(depth / 2, depth / 2 + 1, 2))
    }

    _ = place(edit region, first, 0)
    _ = place(edit region, second, 1)
    logger.round(region)
  })
}

fn main() {
  timed("short channels after two of over 2 GiB", past_32_bits)
  beside_channel(1_048_576, digest: 0x41f2_7939_6a96_130c)
  beside_channel(1_048_577, digest: 0xb953_4d17_a9bc_2d4a)

  var rng = random.new(1)
  for _ in 0..3 {
    for filler in Filler.all { drawn_job(edit rng, filler) }
  }
}
