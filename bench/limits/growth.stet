// Times jobs in which stretches and views could grow. It prints how long each job took, and panics
// if that's 2 s or more, or 1 s for the last.

import interleave { Region, Request, StretchReport, View }
import random
import ../../bench/jobs { digest_with, place, timed }

// Returns a region with 50,000 stretches of two channels each, and those views.
fn pairs(request: Request) -> (Region, List<View>) {
  var region = Region(1 << 30), views = List<View>()
  for k in 0..100_000 {
    views.push(place(edit region, request, 8000 * (k / 2) + 3 * (k % 2)))
  }

  (region, views)
}

fn check_pairs(region: Region) {
  expected =
    List.filled_by(50_000, k => StretchReport { start: 8000 * k, size: 8000, used: 6000, views: 2 })
  if region.stretches() != expected { panic("expected a stretch for each pair") }
}

// Lengthens two channels in turn, by one run at a time.
fn lengthen(size: Int, runs: Int) {
  var region = Region(size), views = List<View>()
  for start in [0, 2] {
    views.push(place(edit region, Request { run: 2, stride: 8, count: 1 }, start))
  }

  for count in 2..=runs {
    for edit view in views { view = region.resize(view, count) }
  }

  report = StretchReport { start: 0, size: 8 * runs, used: 4 * runs, views: 2 }
  if region.stretches() != [report] { panic("expected one stretch, half full") }
}

// Keeps 5,000 channels that are too wide to interleave, and replaces one at a time.
fn replace_wide_channels() {
  var region = Region(1 << 30), views = List<View>(), rng = random.new(1), digest: u64 = 0
  for _ in 0..25_000 {
    if views.size == 5000 { region.free(views.swap_remove(rng.below(5000))) }
    view = region.allocate(Request { run: 5, stride: 8, count: rng.between(400, 999) })
    digest = digest_with(digest, view.start())
    views.push(view)
  }

  // This may only change when the rules for placement do.
  if digest != 0xd87f_a862_2180_102e { panic("expected the same positions as ever") }
}

fn main() {
  timed("two channels lengthened to 100,000 runs", () => lengthen(1 << 20, 100_000))
  timed("and to 1,000,000", () => lengthen(1 << 23, 1_000_000))

  channel = Request { run: 3, stride: 8, count: 1000 }
  timed("100,000 channels, two to a stretch", () => check_pairs(pairs(channel).0))

  // In the jobs below, very many stretches have unused bytes and a hole to grow into, but no place.
  timed("and every other stretch replaced", () => {
    var (region, views) = pairs(channel)
    freed = views.filter(view => view.start() / 8000 % 2 == 1)
    for view in freed { region.free(view) }
    for view in freed { _ = place(edit region, channel, view.start()) }
    check_pairs(region)
  })

  for sizes in [1, 4] {
    timed(
      "200,000 padded arrays of {sizes.with_noun("size", "sizes")}, a tenth of them replaced",
      () => {
        var region = Region(1 << 26), views = List<View>(), rng = random.new(1)
        for k in 0..220_000 {
          slot = if k < 200_000 { k } else { rng.below(200_000) }
          if slot < views.size { region.free(views[slot]) }
          request = Request { run: 60 - rng.below(sizes), stride: 64, count: 1, alignment: 128 }
          view = place(edit region, request, 128 * slot)
          if slot < views.size { views[slot] = view } else { views.push(view) }
        }
      },
    )
  }

  timed("5,000 wide channels of 600 lengths, 20,000 replaced", replace_wide_channels, limit: 1s)
}
