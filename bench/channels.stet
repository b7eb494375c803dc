// Times thousands of channels that have one stride and many lengths. It prints how long each job
// took, and panics if that's 2 s or more.

import interleave { Region, Request, View }
import ./jobs { mib, timed }

data Starts { last: Int, sum: Int }

// Asks for channels like this one, and frees the oldest whenever there are `live` of them.
fn queue(shape: Request, channels: Int, live: Int, expected: Starts) {
  label = "{channels} channels of {shape.run}/{shape.stride} at alignment {shape.alignment}"
  timed("{label}, {live} at a time", () => {
    var region = Region(256 * mib), views = List<View>()
    for k in 0..channels {
      if k >= live { region.free(views[k - live]) }
      views.push(region.allocate(Request { ..shape, count: 100 + 1237 * k % 2900 }))
    }

    starts = Starts { last: views[channels - 1].start(), sum: views.sum(view => view.start()) }
    if starts != expected { panic("expected the same positions as ever") }
  })
}

fn channel(run: Int, stride: Int, alignment: Int) -> Request {
  Request { run, stride, count: 1, alignment }
}

fn main() {
  for alignment in [4, 1] {
    queue(channel(4, 4096, alignment), 3000, 2000, Starts { last: 3772, sum: 5_248_582_176 })
  }

  queue(channel(2, 4096, 2), 4000, 4000, Starts { last: 8_623_778, sum: 9_707_875_860 })
  queue(channel(16, 16_384, 16), 2100, 2000, Starts { last: 1552, sum: 19_626_631_376 })
  queue(channel(4, 1028, 1), 1500, 500, Starts { last: 1_982_928, sum: 870_780_888 })
}
