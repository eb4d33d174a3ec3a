// Chooses the fastest way to decode a batch. Every way gives the same answers.

import ./batch
import ./batch_shortcut { BatchShortcut, has_answers_but }
import ./code { Code }
import ./cosets { Cosets }
import ./decoded { Decoded }
import ./grid { Grid, Sample }
import ./point { answers_are_joined, has_answers, messages_fit, point_of }
import ./rows { lanes }

// What's worked out once for a codec.
pub data Decoder { cosets: Cosets, batch_shortcut: BatchShortcut? }

pub spec fn Decoder.is_for(self, code: Code, grid: Grid) -> Bool {
  @cosets.divide(code)
    and @cosets.are_planned(code)
    and if @batch_shortcut is some(shortcut) { shortcut.is_for(code, grid) } else { true }
}

pub fn Decoder.new(code: Code, grid: Grid, shortcuts: Bool) -> Decoder {
  claim result.is_for(code, grid)

  Decoder {
    cosets: Cosets.of(code),
    batch_shortcut: if shortcuts { BatchShortcut.find(code, grid) } else { none },
  }
}

// A rough estimate, which only decides how a batch is shared between cores.
pub fn Decoder.ns_for_each_block(self, code: Code) -> Int {
  if @batch_shortcut is not none { return max(3 * code.dimension, 20) }
  14 * code.dimension + @cosets.sums.size + @cosets.choices.size + @cosets.terms.size / 3
}

// Appends the answers for some whole points.
pub fn Decoder.decode_batch(
  self,
  code: Code,
  grid: Grid,
  samples: [Sample],
  edit out: List<Decoded>,
) {
  proved require @is_for(code, grid), messages_fit(code, grid), samples.size % code.dimension == 0
  claim never panics
  claim has_answers(code, grid, samples, samples.size / code.dimension, old out, out)

  shortcut = @batch_shortcut else return batch.decode(code, @cosets, grid, samples, edit out)
  dimension = code.dimension
  points = samples.size / dimension
  whole = points.round_down(lanes)
  blocks = samples[..whole * dimension]
  start = out.size
  tied = shortcut.decode(code, grid, blocks, edit out)
  if not tied.is_empty() {
    @settle(code, grid, blocks, tied, edit out, start, proof_only(old out))
  }

  spec before = out
  if whole < points {
    batch.decode(code, @cosets, grid, samples[whole * dimension..], edit out)
  }

  proof answers_are_joined(code, grid, samples, whole, points, old out, before, out)
}

// Decodes again those points that the batch shortcut left in a tie. The answers begin at `start`.
fn Decoder.settle(
  self,
  code: Code,
  grid: Grid,
  samples: [Sample],
  tied: [Int],
  edit out: List<Decoded>,
  start: Size,
  before: ProofOnly<List<Decoded>>,
) {
  spec count = samples.size / code.dimension
  proved require @is_for(code, grid), messages_fit(code, grid), start == before.size
  proved require has_answers_but(code, grid, samples, count, tied, before, out)
  claim never panics
  claim has_answers(code, grid, samples, count, before, out)

  dimension = code.dimension
  var again = List<Sample>(), settled = List<Decoded>()
  again.reserve_exact(tied.size * dimension)
  settled.reserve_exact(tied.size)
  for at, point in tied {
    invariant again.size == at * dimension
    invariant every done in 0..at {
      point_of(code, grid, again, done) == point_of(code, grid, samples, tied[done])
    }

    again.extend(samples.chunk(point, dimension))
  }

  batch.decode(code, @cosets, grid, again, edit settled)

  for at, point in tied {
    invariant out.size == start + count and before.is_prefix_of(out)
    invariant every n in 0..count {
      (any later in at..tied.size { tied[later] == n })
        or point_of(code, grid, samples, n).has_answer(code, out[start + n])
    }

    out[start + point] = settled[at]
  }
}
