// Times allocation and copying on large regions.

import interleave { Region, Request, View }
import random
import ./jobs { array, time_of }

fn time_each<E>(label: Str, calls: Int, job: fn() fails E) fails E {
  nanos = time_of(job).float_seconds() * 1e9 / F64(calls)
  Console.print("{label.pad_end(58)} {nanos.to_fixed(1).pad_start(10)} ns each")
}

fn repeat_request(label: Str, first: Request, request: Request, times: Int) {
  var region = Region(1 << 30)
  _ = region.allocate(first)
  time_each(label, times, () => for _ in 0..times { _ = region.allocate(request) })
}

// Keeps `live` views of mixed shapes, and replaces one at a time.
fn churn(live: Int, rounds: Int) {
  var region = Region(1 << 30), rng = random.new(1), views = List<View>()
  for _ in 0..live { views.push(region.allocate(random_request(edit rng))) }
  time_each("free and allocate among {live.with_commas()} mixed views", rounds, () => {
    for _ in 0..rounds {
      region.free(views.swap_remove(rng.below(live)))
      views.push(region.allocate(random_request(edit rng)))
    }
  })
}

fn random_request(edit rng: random.Rng) -> Request {
  strides = [8, 12, 16, 24, 32, 48, 64, 101]
  run = rng.between(1, 4)
  Request { run, stride: strides[rng.below(8)], count: rng.between(1, 1000), alignment: run }
}

// The hard case: long, sparse patterns whose strides have little in common.
fn unrelated_strides(regions: Int, requests: Int) {
  var rng = random.new(1), slowest = 0s
  time_each("{requests} views with unrelated strides in 1 GiB", regions * requests, () => {
    for _ in 0..regions {
      var region = Region(1 << 30)
      for _ in 0..requests {
        stride = 8 * rng.between(1, 1 << rng.between(1, 16))
        count = max(1, rng.between(1, 1 << rng.between(16, 29)) / stride)
        start = Clock.monotonic()
        _ = region.allocate(Request { run: rng.between(1, 8), stride, count }) catch :no_room {
          continue
        }

        slowest = max(slowest, Clock.monotonic() - start)
      }
    }
  })

  Console.print("  The slowest took {slowest}.")
}

// What a caller pays who only wants a few views.
fn tiny_regions(regions: Int) {
  time_each("make a region of 256 bytes with four views", regions, () => {
    for _ in 0..regions {
      var region = Region(256)
      for _ in 0..3 { _ = region.allocate(Request { run: 2, stride: 8, count: 8 }) }
      _ = region.allocate(array(4))
    }
  })
}

fn copy_runs(run: Int) {
  count = 1 << 14
  var region = Region(1 << 20), packed = List.filled(run * count, u8(1))
  view = region.allocate(Request { run, stride: 4 * run, count })
  time_each(
    "write and read back a run of {run}",
    1000 * count,
    () => for _ in 0..1000 {
      region.write(view, packed)
      region.read_into(view, edit packed)
    },
  )

  time_each(
    "change a run of {run} in place",
    1000 * count,
    () => for round in 0..1000 {
      for index in 0..count { region.run(view, index)[0] = u8.wrap(round) }
    },
  )
}

fn main() {
  for channels in [64, 4096] {
    channel = Request { run: 2, stride: 2 * channels, count: (1 << 29) / channels }
    repeat_request("{channels} channels that fill 1 GiB", channel, channel, channels - 1)
  }

  pair = Request { run: 3, stride: 8, count: 1000 }
  repeat_request("100,000 channels, two to a stretch", pair, pair, 100_000)
  repeat_request(
    "100,000 blocks in one channel's gaps",
    Request { ..pair, count: 1 << 27 },
    array(4),
    100_000,
  )
  for live in [100, 10_000] { churn(live, 10_000) }
  unrelated_strides(10, 200)
  tiny_regions(100_000)
  for run in [2, 6] { copy_runs(run) }
}
