// Chooses the fastest way to decode some points. Every way gives the same answers.

import ./batch
import ./code { Code }
import ./cosets { Cosets }
import ./decoded { Decoded }
import ./grid { Grid, Sample }
import ./rows { lanes }
import ./shortcut { Shortcut }

// A shortcut leaves its ties to be decoded again, and this bounds the memory that they take.
const points_per_pass = 1 << 16

// What's worked out once for a codec.
pub data Decoder { cosets: Cosets, shortcut: Shortcut? }

pub fn Decoder.new(code: Code, grid: Grid, shortcuts: Bool) -> Decoder {
  Decoder {
    cosets: Cosets.of(code),
    shortcut: if shortcuts { Shortcut.find(code, grid) } else { none },
  }
}

// Appends the answers for some whole points.
pub fn Decoder.decode_batch(
  self,
  code: Code,
  grid: Grid,
  samples: [Sample],
  edit out: List<Decoded>,
) {
  shortcut = @shortcut else return batch.decode(code, @cosets, grid, samples, edit out)
  dimension = code.dimension
  whole = samples.size.round_down(lanes * dimension)
  for blocks in samples[..whole].chunks(points_per_pass * dimension) {
    start = out.size
    tied = shortcut.decode(dimension, grid, blocks, edit out)
    if tied.is_empty() { continue }

    var again = List<Sample>(), settled = List<Decoded>()
    again.reserve_exact(tied.size * dimension)
    settled.reserve_exact(tied.size)
    for point in tied { again.extend(blocks.chunk(point, dimension)) }
    batch.decode(code, @cosets, grid, again, edit settled)
    for at, point in tied { out[start + point] = settled[at] }
  }

  if whole < samples.size {
    batch.decode(code, @cosets, grid, samples[whole..], edit out)
  }
}
