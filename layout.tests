import random
import ./columns { max_range }
import ./fixtures { terabyte }
import ./plain { Shape }
import ./search_by_bans

fn Layout.put(edit self, run: Int, stride: Int, count: Int, alignment: Int = 1) -> Int? {
  @place(Pattern { run, stride, count }, alignment)?.start
}

fn Layout.listed(self) -> List<Stretch> { @shelves.flat_map(shelf => shelf.stretches) }

fn Layout.summary(self) -> List<(Int, Int, Int)> {
  @listed().map(stretch => (Int(stretch.start), Int(stretch.end), stretch.used))
}

test "channels of one shape fill a stretch, and then open another" {
  var layout = Layout(1000)
  for start in [0, 2, 4, 6, 80] { expect layout.put(2, 8, 10) == start }
  expect layout.summary() == [(0, 80, 80), (80, 160, 20)]
}

test "an existing stretch comes before a lower hole" {
  var layout = Layout(1000)
  block = try layout.place(Pattern { run: 100, stride: 100, count: 1 }, 1)
  expect layout.put(2, 8, 10) == 100
  layout.remove(block)
  expect layout.put(2, 8, 10) == 102

  // The stretch is free from 76 bytes in, which is less than only the longer one's span.
  (count, start) = each((10, 176), (9, 0))
  expect layout.put(7, 8, count) == start
}

test "a stretch is cut back when its furthest comb goes, and closes with its last" {
  var layout = Layout(1000)
  first = try layout.place(Pattern { run: 2, stride: 8, count: 10 }, 1)
  second = try layout.place(Pattern { run: 1, stride: 8, count: 3 }, 1)
  layout.remove(first)
  expect layout.summary() == [(0, 26, 3)]
  layout.remove(second)
  expect layout.listed().is_empty()
}

test "freed neighbors make one hole, though they were on several shelves" {
  var layout = Layout(100, shelf_limit: each(2..=5)), combs = List<Comb>()
  for _ in 0..10 {
    combs.push(try layout.place(Pattern { run: 10, stride: 10, count: 1 }, 1))
  }

  for index in each([1, 2, 3, 4, 5], [5, 4, 3, 2, 1], [3, 1, 5, 2, 4]) {
    layout.remove(combs[index])
  }

  expect layout.put(51, 51, 1) is none and layout.put(50, 50, 1) == 10
}

test "the gap after the last run needn't fit" {
  var layout = Layout(75)
  expect layout.put(4, 8, 10) is none
  expect layout.put(2, 8, 10) == 0 and layout.summary() == [(0, 75, 20)]
  expect layout.put(2, 8, 10) is none
  expect layout.put(1, 8, 10) == 2
}

test "the largest region and alignment don't overflow" {
  var layout = Layout(1 << 48)
  expect layout.put(1, 2, 1 << 46, Int.max_value()) == 0
  expect layout.put(1, 2, 1, Int.max_value()) is none
  expect layout.put(1, 2, 1 << 46) == 1
  expect layout.put(1, 1 << 48, 1) == 1 << 47
}

test "a layout agrees with an allocator that keeps a flag for each byte" (seed: u64) {
  var rng = random.new(seed), live = List<(Shape, Comb)>()
  (size, unit) = (rng.below(600), rng.between(1, 8))
  var layout = Layout(size, shelf_limit: [2, 3, 4, 256][rng.below(4)])
  var model = plain.Allocator(size)
  var shape = plain.random_shape(edit rng, unit, 200)
  for _ in 0..80 {
    if not live.is_empty() and rng.chance(0.35) {
      (freed, comb) = live.swap_remove(rng.below(live.size))
      layout.remove(comb)
      model.free(freed, comb.start)
    } else if not live.is_empty() and rng.chance(0.35) {
      index = rng.below(live.size)
      (was, comb) = live[index]
      count = rng.between(1, was.count + 5)
      resized = Comb { ..comb, pattern: Pattern { ..comb.pattern, count } }
      has_room = model.resize(was, comb.start, count)
      expect layout.resize(comb, resized) == has_room
      if has_room { live[index] = (Shape { ..was, count }, resized) }
    } else {
      if rng.chance(0.6) { shape = plain.random_shape(edit rng, unit, 200) }
      pattern = Pattern { run: shape.run, stride: shape.stride, count: shape.count }
      placed = layout.place(pattern, shape.alignment)
      expect placed?.start == model.allocate(shape)
      if placed is some(comb) { live.push((shape, comb)) }
    }

    expect layout.summary() == model.summary()
  }
}

test "arrays on very many shelves go where they would on one" (seed: u64) {
  var rng = random.new(seed), live = List<Comb>()
  var layout = Layout(1 << 15, shelf_limit: 2), single = Layout(1 << 15, shelf_limit: 1000)
  for step in 0..600 {
    if step >= 200 and rng.chance(0.4) {
      comb = live.swap_remove(rng.below(live.size))
      layout.remove(comb)
      single.remove(comb)
    } else {
      (run, alignment) = (rng.between(1, 100), [1, 3, 8, 48, 64][rng.below(5)])
      stride = if rng.chance(0.9) { run } else { run + rng.below(20) }
      placed = layout.place(Pattern { run, stride, count: 1 }, alignment)
      expect placed == single.place(Pattern { run, stride, count: 1 }, alignment)
      if placed is some(comb) { live.push(comb) }
    }
  }

  expect layout.summary() == single.summary() and layout.shelves.size > 64
}

test "a few shapes on very many shelves go where they would on one, until it's full" (seed: u64) {
  var rng = random.new(seed), live = List<Comb>()
  var layout = Layout(4000, shelf_limit: rng.between(2, 9))
  var single = Layout(4000, shelf_limit: 9999)
  shapes = List.filled_by(rng.between(1, 4), _ => {
    (run, count) = (rng.between(3, 7), rng.between(1, 3))
    (Pattern { run, stride: run + rng.between(1, 3), count }, [1, 4, 16][rng.below(3)])
  })

  for step in 0..900 {
    if step >= 200 and not live.is_empty() and rng.chance(0.3) {
      comb = live.swap_remove(rng.below(live.size))
      layout.remove(comb)
      single.remove(comb)
    } else if step >= 200 and not live.is_empty() and rng.chance(0.2) {
      edit comb = live[rng.below(live.size)]
      resized = Comb { ..comb, pattern: Pattern { ..comb.pattern, count: rng.between(1, 4) } }
      has_room = single.resize(comb, resized)
      expect layout.resize(comb, resized) == has_room
      if has_room { comb = resized }
    } else {
      (pattern, alignment) = shapes[rng.below(shapes.size)]
      placed = layout.place(pattern, alignment)
      expect placed == single.place(pattern, alignment)
      if placed is some(comb) { live.push(comb) }
    }
  }

  expect layout.summary() == single.summary()
}

test "a shelf that was a dead end is tried again once a stretch on it can grow further" {
  var layout = Layout(1600, shelf_limit: each(2..=5))
  for start in 0..1600 by 16 { expect layout.put(5, 8, 1, 16) == start }

  // From 5 bytes into a stretch, a span of 12 passes its limit unless the next has closed.
  expect layout.put(1, 11, 2) is none
  closed = 16 * each(80..=85)
  layout.remove(Comb { start: closed, pattern: Pattern { run: 5, stride: 8, count: 1 } })
  expect layout.put(1, 11, 2) == closed - 11
}

test "a request grows a stretch from before its last run only if that fits in a gap" {
  (run, start) = each((3, 5), (4, 77))
  var layout = Layout(1000)
  expect layout.put(5, 8, 10) == 0 and layout.put(run, 8, 11) == start
}

test "a hole is passed untried if it's too short for a request that can't start before it" {
  var layout = Layout(1 << 20, shelf_limit: 2)
  for start in 0..1600 by 160 { expect layout.put(5, 8, 10, 160) == start }

  // Each stretch has 30 unused bytes, and 3 of them are just before a hole of 80.
  (run, count, shelf) = each((5, 10, 0), (5, 11, layout.shelves.size - 1), (3, 11, 0))
  attempt = Attempt { pattern: Pattern { run, stride: 8, count }, alignment: 1, leeway: :anywhere }
  expect layout.first_with_room(0, attempt) == shelf
}

test "a hole is passed untried if it's too short for an array, whatever came before" (seed: u64) {
  var rng = random.new(seed), layout = Layout(1 << 20, shelf_limit: 2), live = List<Comb>()
  for _ in 0..60 {
    if not live.is_empty() and rng.chance(0.2) {
      layout.remove(live.swap_remove(rng.below(live.size)))
    } else if not live.is_empty() and rng.chance(0.2) {
      edit comb = live[rng.below(live.size)]
      resized = Comb { ..comb, pattern: Pattern { ..comb.pattern, count: rng.between(1, 3) } }
      if layout.resize(comb, resized) { comb = resized }
    } else {
      pattern = Pattern { run: rng.between(1, 30), stride: 32, count: rng.between(1, 3) }
      live.push(try layout.place(pattern, if rng.chance(0.4) { 256 } else { 1 }))
    }

    // The array is a byte too long to start after any stretch's views and stop by its limit.
    var size = 1
    for shelf in layout.shelves[..layout.shelves.size - 1] {
      for index, stretch in shelf.stretches {
        end = try stretch.combs.map(comb => comb.end()).max()
        size = max(size, shelf.limit_of(index) - end + 1)
      }
    }

    array = Pattern { run: size, stride: size, count: 1 }
    attempt = Attempt { pattern: array, alignment: 1, leeway: :anywhere }
    expect layout.first_with_room(0, attempt) == layout.shelves.size - 1
  }
}

test "the last run of a comb that has gone is no longer in a request's way" {
  var layout = Layout(1000)
  expect layout.put(1, 100, 1) == 0
  block = try layout.place(Pattern { run: 150, stride: 150, count: 1 }, 1)
  layout.remove(block)
  expect block.start == 1 and layout.put(120, 120, 1) == 1
}

test "a hole is still found after more alignments than the catalog keeps" {
  var layout = Layout(1 << 30, shelf_limit: 2)
  for start in 0..256 by 64 { expect layout.put(8, 8, 1, 64) == start }
  for alignment in 1000..7000 {
    comb = try layout.place(Pattern { run: 8, stride: 8, count: 1 }, alignment)
    expect comb.start == alignment
    layout.remove(comb)
  }

  expect layout.put(8, 8, 1, 64) == 256 and layout.put(8, 8, 1, 70) == 140
}

test "stretches on both sides of the sieve's limit give the same places" {
  size = each(max_range - 8, max_range, max_range + 8, 1 << 40)
  var layout = Layout(1 << 41)
  for start in [0, 4] { expect layout.put(3, 8, size / 8, 4) == start }
  expect layout.put(1, 8, size / 8) == 3
  expect layout.put(1, 16, size / 16 - 1) == 7
  expect layout.put(1, 1, 1) == 15
  expect layout.put(2, 2, 1) == size
}

// The place that step 1 or 2 gives, found by bans alone and with nothing remembered.
fn Layout.searched_afresh(self, pattern: Pattern, alignment: Int) -> Int? {
  stretches = @listed()
  for stretch in stretches {
    found = search_by_bans.lowest_fit(pattern, alignment, stretch.combs, stretch.start, stretch.end)
    if found is some(start) { return start }
  }

  for index, stretch in stretches {
    limit = stretches.get(index + 1)?.start else @size
    start = search_by_bans.lowest_fit(pattern, alignment, stretch.combs, stretch.start, limit)
      else continue
    if start < stretch.end and start - stretch.start < pattern.span() { return start }
  }

  none
}

// Places the pattern, and expects it where `searched_afresh` says, or else in a new stretch.
fn Layout.place_checked(edit self, pattern: Pattern, alignment: Int) -> Comb {
  (fit, stretches) = (@searched_afresh(pattern, alignment), @listed().size)
  comb = @place(pattern, alignment) else panic("expected the layout to have room")
  if fit is some(lowest) {
    expect comb.start == lowest
  } else {
    expect @listed().size == stretches + 1
  }

  comb
}

test "a crowded layout of a logger's channels agrees with a search from the start" (seed: u64) {
  var rng = random.new(seed), layout = Layout(1 << 28), live = List<Comb>()
  for step in 0..120 {
    if step >= 60 { layout.remove(live.swap_remove(rng.below(live.size))) }
    run = [1, 2, 3, 4, 8][rng.below(5)]
    stride = if rng.chance(0.9) { [16, 24, 32, 96][rng.below(4)] } else { rng.between(9, 100) }
    var pattern = Pattern { run, stride, count: rng.between(2, 60) }
    if rng.chance(0.1) { pattern = Pattern { run: stride, stride, count: 1 } }
    alignment = if run == 3 { 1 } else { run }
    live.push(layout.place_checked(pattern, alignment))
  }
}

// A number of any size up to `most`, which is often just beside a power of two.
fn any_scale(edit rng: random.Rng, most: Int) -> Int {
  power = 1 << rng.between(0, 31)
  number = if rng.chance(0.5) { power + rng.between(-1, 1) } else { rng.between(1, power) }
  if 1 <= number <= most { number } else { any_scale(edit rng, most) }
}

test "patterns that the sieve takes find the lowest place among any that it doesn't" (seed: u64) {
  var rng = random.new(seed), layout = Layout(1 << 48), live = List<Comb>()
  for step in 0..40 {
    if live.size > 6 { layout.remove(live.swap_remove(rng.below(live.size))) }
    is_small = step % 2 == 1
    stride = any_scale(edit rng, if is_small { 1 << 10 } else { 1 << 29 })
    run = any_scale(edit rng, stride)
    count = if is_small { any_scale(edit rng, 1 << 13) } else { rng.between(1, 4) }
    (pattern, alignment) = (Pattern { run, stride, count }, any_scale(edit rng, 16))
    live.push(layout.place_checked(pattern, alignment))
  }
}

// Each of the next two tests would take hours if the search visited every row.

test "a long channel isn't tried row by row against a marker that it can't avoid" {
  var layout = Layout(2 * terabyte)
  expect layout.put(2, terabyte / 2, 2) == 0
  expect layout.put(2, 4, terabyte / 8, 4) == terabyte
}

test "a marker isn't tried row by row against channels that leave no gap" {
  var layout = Layout(terabyte)
  expect layout.put(1, terabyte, 1) == 0
  block = try layout.place(Pattern { run: terabyte / 4 - 1, stride: terabyte / 4, count: 1 }, 1)
  for lane in 0..2 {
    expect layout.put(1, 2, terabyte / 16) == terabyte / 4 + lane
  }

  layout.remove(block)
  expect layout.put(1, terabyte / 4, 2) == terabyte / 8
}
