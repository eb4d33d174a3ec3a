// Counts the errors of a channel that the caller ran.

import lattice { Code, Codec, Counts, MessageTooLarge, WrongSize }
import random
import ./helpers { any_codec, any_message, awkward_samples, counts_one_at_a_time, refusal }

const four_points: List<u16> = [
  [3000, 0, 0, 0, 0, 63_536, 0, 0],
  [4096, 0, 0, 0, 0, 0, 0, 0],
  [0, 0, 0, 0, 0, 0, 0, 4096],
  [0, 0, 0, 0, 0, 0, 0, 57_344],
].flat_map(point => point.map(sample => u16(sample)))

test "ties are counted whether they're right or wrong" {
  codec = Codec.new(Code.e8(), 16)
  expect codec.decode_all(four_points).map(found => found.message) == [0, 0, 0, 7]
  expect codec.count_errors([0, 0, 1, 0], four_points)
    == Counts { points: 4, wrong_points: 2, wrong_bits: 4, ties: 2, first_wrong: 2 }
}

test "there has to be just one point for each message" {
  codec = Codec.new(Code.e8(), 16)
  expect codec.count_errors([0, 0, 1, 0], four_points[..24]) fails WrongSize {
    samples: 24,
    expected: 32,
  }

  expect codec.count_errors([0, 0, 1, 0], four_points[..31]) fails WrongSize {
    samples: 31,
    expected: 32,
  }

  expect codec.count_errors([0, 0, 1], four_points) fails WrongSize { samples: 32, expected: 24 }
}

test "a message that's too large is refused" {
  codec = Codec.new(Code.e8(), 16)
  expect codec.count_errors([0, 0, 1, 268_435_455], four_points) succeeds
  expect codec.count_errors([0, 0, 1, 268_435_456], four_points) fails MessageTooLarge {
    message: 268_435_456,
    max_message: 268_435_455,
  }
}

test "a wrong number of samples is reported before a message that's too large" {
  codec = Codec.new(Code.e8(), 16)
  expect refusal(() => codec.count_errors([268_435_456], [0; 7])) == "expected 8 samples, but got 7"
  expect refusal(() => codec.count_errors([268_435_456], [0; 8]))
    == "message 268435456 is more than the largest, 268435455"
}

test "no points have counts of zero" {
  expect Codec.new(Code.e8(), 16).count_errors([], [])
    == Counts { points: 0, wrong_points: 0, wrong_bits: 0, ties: 0, first_wrong: none }
}

test "all 64 bits of a message can be wrong" {
  codec = Codec.new(Code.cubic(4), 65_536)
  expect codec.count_errors([u64.max_value()], codec.encode(0)).wrong_bits == 64
}

test "the counts are those of decoding one point at a time" (seed: u32) {
  var rng = random.new(seed)
  codec = any_codec(edit rng, 1 + rng.below(7))
  received = awkward_samples(edit rng, codec, rng.below(80))
  sent = codec.decode_all(received)
    .map(found => if rng.below(8) == 0 { any_message(edit rng, codec) } else { found.message })
  expect codec.count_errors(sent, received) == counts_one_at_a_time(codec, sent, received)
}
