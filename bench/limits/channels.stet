// Times thousands of channels that have one stride and many lengths. It prints how long each job
// took, and panics if that's 2 s or more.

import interleave { Region, Request, View }
import random
import ../../bench/jobs { check_time, mib, timed }

data Starts { last: Int, sum: Int }

// Asks for channels like this one, and frees the oldest whenever there are `live` of them.
fn queue(shape: Request, channels: Int, live: Int, expected: Starts) {
  label = "{channels} channels of {shape.run}/{shape.stride} at alignment {shape.alignment}"
  timed("{label}, {live} at a time", () => {
    var region = Region(256 * mib), views = List<View>()
    for k in 0..channels {
      if k >= live { region.free(views[k - live]) }
      views.push(region.allocate(Request { ..shape, count: 100 + 1237 * k % 2900 }))
    }

    starts = Starts { last: views[channels - 1].start(), sum: views.sum(view => view.start()) }
    if starts != expected { panic("expected the same positions as ever") }
  })
}

fn channel(run: Int, stride: Int, alignment: Int) -> Request {
  Request { run, stride, count: 1, alignment }
}

// What else is in the region, and in what share of the requests. Unrelated strides have to be few,
// since many of them in one stretch are a slow case that README.md lists.
table Company     | share: F64 {
  nothing         | 0.0
  arrays          | 0.02
  related_strides | 0.02
  any_strides     | 0.004
}

fn Company.request(self, edit rng: random.Rng, usual: Request) -> Request {
  match self {
    :nothing => usual
    :arrays => Request { ..usual, stride: usual.run, count: 1 }
    :related_strides => Request { ..usual, stride: usual.stride * rng.between(1, 4) / 2 }
    :any_strides => Request { ..usual, stride: rng.between(usual.run, 2 * usual.stride) }
  }
}

// Keeps two or three times as many channels as fit side by side, and replaces drawn ones.
fn drawn_job(edit rng: random.Rng, company: Company) {
  stride = if rng.chance(0.5) { 1 << rng.between(11, 16) } else { 2 * rng.between(600, 30_000) }
  widest = stride / rng.between(300, 600)
  narrowest = if rng.chance(0.5) { widest } else { widest.ceil_div(2) }
  alignment = [1, 1, 2, 3, widest][rng.below(5)]
  var region = Region(2048 * mib), views = List<View>(), taken = 0s
  for _ in 0..2000 {
    start = Clock.monotonic()
    if views.size == 1200 { region.free(views.swap_remove(rng.below(1200))) }
    run = rng.between(narrowest, widest)
    usual = Request { run, stride, count: rng.between(20, 600), alignment }
    request = if rng.chance(company.share) { company.request(edit rng, usual) } else { usual }
    views.push(region.allocate(request))

    // README.md also lists the request that has an unrelated stride itself.
    if company is not :any_strides or request == usual { taken += Clock.monotonic() - start }
  }

  check_time("{narrowest} to {widest}/{stride} at alignment {alignment}, with {company}", taken)
}

fn main() {
  for alignment in [4, 1] {
    queue(channel(4, 4096, alignment), 3000, 2000, Starts { last: 3772, sum: 5_248_582_176 })
  }

  queue(channel(2, 4096, 2), 4000, 4000, Starts { last: 8_623_778, sum: 9_707_875_860 })
  queue(channel(16, 16_384, 16), 2100, 2000, Starts { last: 1552, sum: 19_626_631_376 })
  queue(channel(4, 1028, 1), 1500, 500, Starts { last: 1_982_928, sum: 870_780_888 })

  var rng = random.new(1)
  for _ in 0..5 {
    for company in Company.all { drawn_job(edit rng, company) }
  }
}
