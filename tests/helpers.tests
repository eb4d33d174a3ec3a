import lattice { Code, Codec }
import random { Rng }
import ./model { Model }

pub fn codec_of(model: Model) -> Codec {
  Codec.new(Code.new(model.dimension, model.generators), model.levels)
}

// Returns the samples of some received points. Those of two points in three are on a level, halfway
// between two, or just beside such a place, since ties would otherwise hardly ever happen.
pub fn awkward_samples(edit rng: Rng, codec: Codec, point_count: Int) -> List<u16> {
  var samples = List<u16>()
  for _ in 0..point_count {
    kind = rng.below(3)
    for _ in 0..codec.dimension() {
      half_steps = rng.below(2 * 65_536 / codec.step())
      samples.push(u16.wrap(match kind {
        0 => rng.below(65_536)
        1 => half_steps * codec.step() / 2
        else => half_steps * codec.step() / 2 + rng.below(3) - 1
      }))
    }
  }

  samples
}

pub fn any_message(edit rng: Rng, codec: Codec) -> u64 { rng.next() & codec.max_message() }

// Codecs that are too large for the model to search, and are at or near a limit.
pub fn large_codecs() -> List<Codec> {
  [
    Codec.new(Code.cubic(1), 65_536),
    Codec.new(Code.cubic(4), 65_536),
    Codec.new(Code.cubic(8), 256),
    Codec.new(Code.checkerboard(4), 32_768),
    Codec.new(Code.checkerboard(5), 8192),
    Codec.new(Code.e7(), 512),
    Codec.new(Code.e8(), 16),
    Codec.new(Code.e8(), 256),
    Codec.new(Code.new(21, [0x1f_ffff]), 16),
    Codec.new(Code.new(32, [0xffff_0000, 0x00ff_ff00, 0x8f0f_0f0f]), 4),
  ]
}
