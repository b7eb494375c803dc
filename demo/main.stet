// Lays out a data logger's buffers, and draws the region after each change.

import interleave { Region, Request }

const row_size = 16

// Each byte is drawn as the letter that was written to it.
fn draw(title: Str, region: Region) {
  Console.print(title)
  for stretch in region.stretches() {
    bytes = region.bytes()[stretch.start..stretch.start + stretch.size]
    letters = bytes.map(byte => if byte == 0 { '.' } else { byte })
    rows = letters.chunks(row_size).map(row => row.utf8_lossy())
    percent = (100.0 * stretch.density()).to_fixed(0)
    Console.print(
      "  at {"{stretch.start}".pad_end(3)} {rows.join(" ").pad_end(67)} {percent}% full"
    )
  }
}

fn grow_and_shrink() {
  var region = Region(256)
  var speed = region.allocate(Request { run: 2, stride: 8, count: 2 })
  region.write(speed, "s1s2")
  draw("In a new region, a short channel opens a short stretch.", region)

  pressure = region.allocate(Request { run: 2, stride: 8, count: 7 })
  region.write(pressure, "p".repeat(pressure.size()))
  draw("The stretch grows for a long channel beside it.", region)

  region.free(pressure)
  draw("It shrinks again when that one is freed.", region)

  speed = region.resize(speed, 4)
  region.write(speed, "s3s4", first: 2)
  draw("The short channel is lengthened where it is, and keeps its samples.", region)
}

fn main() {
  var region = Region(256)

  sample = Request { run: 2, stride: 8, count: 8, alignment: 2 }
  left = region.allocate(sample)
  right = region.allocate(sample)
  region.write(left, "L".repeat(left.size()))
  region.write(right, "R".repeat(right.size()))
  draw("Two audio channels share their rows.", region)

  temperature = region.allocate(Request { run: 1, stride: 16, count: 4 })
  region.write(temperature, "tttt")
  header = region.allocate(Request { run: 4, stride: 4, count: 1, alignment: 4 })
  region.write(header, "HEAD")
  draw("A slower channel and a small array fit in the gaps.", region)

  motion = region.allocate(Request { run: 6, stride: 8, count: 4 })
  region.write(motion, "xxyyzz".repeat(4))
  draw("Runs of six bytes don't, so they open a new stretch.", region)

  region.free(left)
  draw("Freeing the left channel leaves its neighbors alone.", region)

  grow_and_shrink()
}
