// Any number of samples can arrive, so each call that takes some has to answer or fail, and never
// panic. A new call that takes samples belongs here too.

import lattice { Codec, PartialPoint, WrongPointCount, WrongSize, squared_distance }
import random
import ./helpers { any_codec, refusal }

type Call = decode | decode_all | decode_narrow | decode_bytes | squared_distance | count_errors

fn Call.make(self, codec: Codec, samples: [u16], byte_count: Size) {
  match self {
    :decode => _ = codec.decode(samples)
    :decode_all => _ = codec.decode_all(samples)
    :decode_narrow => _ = codec.decode_narrow(samples, 16)
    :decode_bytes => _ = codec.decode_bytes(samples, byte_count)
    :squared_distance => _ = squared_distance(codec.encode(0), samples)
    :count_errors => _ = codec.count_errors([0], samples)
  }
}

test "every call refuses just the wrong numbers of samples, and says how many it got" (seed: u32) {
  var rng = random.new(seed)
  codec = any_codec(edit rng, 1 + rng.below(7))
  dimension = codec.dimension()
  byte_count = rng.below(9)
  needed = (8 * byte_count).ceil_div(codec.bits_per_point())
  for size in 0..=3 * dimension {
    samples = List.filled_by(size, _ => u16.wrap(rng.next()))
    for call in Call.all {
      expect refusal(() => call.make(codec, samples, byte_count)) == match call {
        :decode | :squared_distance | :count_errors if size != dimension =>
          "{WrongSize { samples: size, expected: dimension }}"
        :decode_all | :decode_narrow | :decode_bytes if size % dimension != 0 =>
          "{PartialPoint { samples: size, dimension }}"
        :decode_bytes if size != needed * dimension =>
          "{WrongPointCount { points: size / dimension, expected: needed }}"
        else => none
      }
    }
  }
}
