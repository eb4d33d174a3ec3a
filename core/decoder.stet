// Chooses the fastest way to decode a batch. Every way gives the same answers.

import ./batch
import ./code { Code }
import ./cosets { Cosets }
import ./decoded { Decoded }
import ./grid { Grid, Sample }
import ./point { messages_fit }
import ./rows { lanes }
import ./shortcut { Shortcut }

// What's worked out once for a codec.
pub data Decoder { cosets: Cosets, shortcut: Shortcut? }

pub spec fn Decoder.is_for(self, code: Code, grid: Grid) -> Bool {
  @cosets.divide(code)
    and @cosets.are_planned(code)
    and if @shortcut is some(shortcut) { shortcut.is_for(code, grid) } else { true }
}

pub fn Decoder.new(code: Code, grid: Grid, shortcuts: Bool) -> Decoder {
  claim result.is_for(code, grid)

  Decoder {
    cosets: Cosets.of(code),
    shortcut: if shortcuts { Shortcut.find(code, grid) } else { none },
  }
}

// A rough estimate, which only decides how a batch is shared between cores.
pub fn Decoder.ns_for_each_block(self, code: Code) -> Int {
  if @shortcut is not none { return max(3 * code.dimension, 20) }
  14 * code.dimension + @cosets.sums.size + @cosets.choices.size + @cosets.terms.size / 3
}

// Appends the answers for some whole points.
pub fn Decoder.decode_batch(
  self,
  code: Code,
  grid: Grid,
  samples: [Sample],
  edit out: List<Decoded>,
) {
  proved require @is_for(code, grid), messages_fit(code, grid), samples.size % code.dimension == 0

  shortcut = @shortcut else return batch.decode(code, @cosets, grid, samples, edit out)
  dimension = code.dimension
  whole = samples.size.round_down(lanes * dimension)
  start = out.size
  tied = shortcut.decode(code, grid, samples[..whole], edit out)
  if not tied.is_empty() {
    var again = List<Sample>(), settled = List<Decoded>()
    again.reserve_exact(tied.size * dimension)
    settled.reserve_exact(tied.size)
    for point in tied { again.extend(samples.chunk(point, dimension)) }
    batch.decode(code, @cosets, grid, again, edit settled)
    for at, point in tied { out[start + point] = settled[at] }
  }

  if whole < samples.size {
    batch.decode(code, @cosets, grid, samples[whole..], edit out)
  }
}
