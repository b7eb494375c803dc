// Fills a region of 256 MiB with channels at two rates, and checks every byte after some are freed.

import interleave { Region, Request, View }
import ../bench/jobs { check }

const size = 1 << 28

fn main() {
  var region = Region(size), views = List<View>()
  for (stride, channels) in [(32, 2), (64, 4)] {
    for _ in 0..channels {
      view = region.allocate(Request { run: 8, stride, count: size / stride, alignment: 8 })
      views.push(view)
      region.write(view, List.filled(view.size(), u8(views.size)))
    }
  }

  check(views.map(view => view.start()) == [0, 8, 16, 24, 48, 56], "the lowest lanes were taken")
  check(region.stretches().map(stretch => stretch.density()) == [1.0], "one stretch is full")

  region.free(views[1])
  region.free(views[4])
  row = [1, 0, 3, 4, 1, 0, 0, 6].flat_map(owner => List.filled(8, u8(owner)))
  check(region.bytes().chunks(64).all(chunk => chunk == row), "only the freed bytes changed")

  wide = region.allocate(Request { run: 16, stride: 64, count: size / 64 })
  check(wide.start() == 40, "two freed lanes hold one wide channel")
}
