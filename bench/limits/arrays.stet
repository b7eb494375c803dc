// Fills regions with 200,000 plain arrays in many ways. It prints how long each job took, and
// panics if that's 2 s or more.

import interleave { Region, Request, View }
import random
import ../../bench/jobs { array, place, timed }

const arrays = 200_000

// Returns a region of 64 MiB that has met the request every 64 bytes, and those views.
fn filled(request: Request) -> (Region, List<View>) {
  var region = Region(1 << 26), views = List<View>()
  for k in 0..arrays { views.push(place(edit region, request, 64 * k)) }
  (region, views)
}

type Order = lowest_first | highest_first | shuffled

// Fills a region with arrays of drawn sizes and alignments, frees half of them and fills it again.
// That's too slow if a request looks at each stretch or hole, or if opening or closing a stretch
// moves all of those above it.
fn drawn_job(edit rng: random.Rng, order: Order) {
  sizes = List.filled_by(1 << rng.below(9), _ => rng.between(4, 300))
  alignments = List.filled_by(rng.between(1, 4), _ => rng.between(1, 1 << rng.below(9)))
  timed("{sizes.size} sizes at alignments {alignments}, freed {order}", () => {
    var region = Region(1 << 28), views = List<View>()
    for _ in 0..2 {
      while views.size < arrays {
        // A few channels have gaps that are too narrow for any array.
        views.push(
          region.allocate(
            if views.size % 20_000 == 0 {
              Request { run: 5, stride: 8, count: 200 }
            } else {
              array(sizes[rng.below(sizes.size)], alignments[rng.below(alignments.size)])
            }
          )
        )
      }

      match order {
        :lowest_first => views.sort_by_int(view => view.start())
        :highest_first => views.sort_by_int(view => -view.start())
        :shuffled => rng.shuffle(edit views)
      }

      kept = views.split_off(arrays / 2)
      for view in replace(edit views, kept) { region.free(view) }
    }
  })
}

fn main() {
  timed("packet buffers", () => {
    (region, _) = filled(array(64))
    if region.stretches().size != arrays { panic("expected a stretch for each array") }
  })

  timed("and 2,000 of them replaced", () => {
    var (region, views) = filled(array(64))
    for k in 0..arrays by 100 { region.free(views[k]) }
    for k in 0..=arrays by 100 { _ = place(edit region, array(64), 64 * k) }
  })

  timed("and a channel, whose gaps come before a hole", () => {
    var (region, views) = filled(array(64))
    _ = place(edit region, Request { run: 2, stride: 8, count: 10 }, 12_800_000)
    region.free(views[0])
    _ = place(edit region, array(4), 12_800_002)
    _ = place(edit region, array(7), 0)
  })

  timed("aligned arrays with holes between them", () => {
    var (region, _) = filled(array(8, 64))
    _ = place(edit region, array(56, 8), 8)
    _ = place(edit region, array(57), 12_799_944)
  })

  var rng = random.new(1)
  for _ in 0..6 {
    for order in Order.all { drawn_job(edit rng, order) }
  }
}
