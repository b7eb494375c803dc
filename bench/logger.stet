// Times a busy data logger's use of a region of 256 MiB. The argument is the number of rounds.
// It prints a digest of every position, report and block, so that builds can be compared.

import interleave { Region, Request, View }
import random
import ./jobs { array, digest_with }

const live_views = 5000
const replacements = 5000
const block_runs = 64
const sample_sizes = [1, 2, 3, 4, 8]
const usual_strides = [16, 24, 32, 48, 64, 96, 128, 256]

fn random_request(edit rng: random.Rng) -> Request {
  kind = rng.below(100)
  if kind >= 90 { return array(rng.between(4, 256), alignment: 4) }

  run = sample_sizes[rng.below(5)]
  stride = if kind < 85 { usual_strides[rng.below(8)] } else { rng.between(9, 1000) }
  Request { run, stride, count: rng.between(16, 2048), alignment: if run == 3 { 1 } else { run } }
}

pub type Logger {
  rng: random.Rng,
  samples: List<u8>,
  block: List<u8>,
  pub readonly digest: u64 = 0,
}

pub fn Logger.new() -> Logger {
  var rng = random.new(1)
  samples = rng.bytes(256 + 8 * 2048)
  Logger { rng, samples, block: List.filled(8 * block_runs, 0) }
}

fn Logger.note(edit self, number: Int) { @digest = digest_with(@digest, number) }

// Allocates a view, writes it whole, reads it back in blocks and changes a few runs in place.
fn Logger.open(edit self, edit region: Region) -> View {
  view = region.allocate(random_request(edit @rng))
  @note(view.start())
  from = @rng.below(256)
  region.write(view, @samples[from..from + view.size()])

  for first in 0..view.count() by block_runs {
    size = min(block_runs, view.count() - first) * view.run()
    region.read_into(view, edit @block[..size], first)
    @note(Int(@block[0]) + @block[size - 1])
  }

  for _ in 0..4 { region.run(view, @rng.below(view.count()))[0] ^= 0xff }
  view
}

pub fn Logger.round(edit self, take region: Region) {
  var views = List<View>()
  for _ in 0..live_views { views.push(@open(edit region)) }
  for done in 1..=replacements {
    region.free(views.swap_remove(@rng.below(views.size)))
    views.push(@open(edit region))
    if done % 100 != 0 { continue }
    for stretch in region.stretches() {
      @note(stretch.start + stretch.size + stretch.used + stretch.views)
    }
  }
}

fn main() {
  rounds = Env.args().first()?.to_int() else 10
  var logger = Logger()
  for _ in 0..rounds { logger.round(Region(1 << 28)) }
  Console.print(logger.digest.hex(16))
}
