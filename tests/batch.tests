import lattice { Code, Codec, MessageTooLarge, PartialPoint }
import random
import ./codes { golay }
import ./helpers {
  any_codec, any_message, at_every_level, awkward_samples, codec_of, extreme_samples, large_codecs,
  levels_of, usual_codes,
}
import ./model { small_models }

fn expect_same_answers(codec: Codec, samples: [u16]) {
  expect codec.decode_all(samples) == samples.chunks(codec.dimension()).map(p => codec.decode(p))
}

test "a batch has the answers of its points, for small and large codecs" {
  var rng = random.new(2)
  for codec in small_models.map(codec_of) + large_codecs() {
    expect_same_answers(codec, awkward_samples(edit rng, codec, 500))
  }
}

test "a batch has the answers of its points, for any code" (seed: u32) {
  var rng = random.new(seed)
  codec = any_codec(edit rng, 1 + rng.below(7))
  expect_same_answers(
    codec,
    awkward_samples(edit rng, codec, 20) + extreme_samples(edit rng, codec),
  )
}

test "a batch has the answers of its points, for any code with many generators" (seed: u32) {
  set_time_limit(120s)
  var rng = random.new(seed)
  codec = any_codec(edit rng, 8 + rng.below(9))
  expect_same_answers(codec, awkward_samples(edit rng, codec, 6))
}

test "a batch has the answers of its points, for the usual codes at every number of levels" {
  var rng = random.new(7)
  for codec in at_every_level(usual_codes()[each(0..usual_codes().size)]) {
    expect_same_answers(
      codec,
      extreme_samples(edit rng, codec) + awkward_samples(edit rng, codec, 150),
    )
  }
}

test "a batch has the answers of its points, for codes with many cosets" {
  var rng = random.new(8)
  for codec in at_every_level(each(golay(), Code.checkerboard(13))) {
    expect_same_answers(
      codec,
      extreme_samples(edit rng, codec) + awkward_samples(edit rng, codec, 20),
    )
  }
}

test "turning the shortcuts off changes no answer" {
  var rng = random.new(9)
  for codec in at_every_level(usual_codes()[each(0..usual_codes().size)]) {
    samples = awkward_samples(edit rng, codec, 100)
    without = Codec.new(codec.code, levels_of(codec), shortcuts: false)
    expect without.decode_all(samples) == codec.decode_all(samples)
  }
}

test "a batch can have any number of points" {
  var rng = random.new(3)
  codec = Codec.new(each(Code.e8(), Code.checkerboard(3)), 8)
  for count in 0..=130 {
    expect_same_answers(codec, awkward_samples(edit rng, codec, count))
  }
}

test "the largest code decodes, with 65,536 patterns of 32 coordinates" {
  // The Reed-Muller code RM(2, 5) is generated by 1, five variables and their products in pairs.
  variables: List<u32> = [0xaaaa_aaaa, 0xcccc_cccc, 0xf0f0_f0f0, 0xff00_ff00, 0xffff_0000]
  var generators = variables + [0xffff_ffff]
  for i, a in variables {
    for b in variables[..i] { generators.push(a & b) }
  }

  codec = Codec.new(Code.new(32, generators), each(2, 4))
  expect codec.code.patterns.size == 65_536 and codec.code.min_distance == 8

  var rng = random.new(6)
  expect_same_answers(
    codec,
    codec.encode(codec.max_message()) + awkward_samples(edit rng, codec, 3),
  )
}

test "the largest sums of distances don't overflow" {
  sample: u16 = each(0, 16_384, 32_768, 65_535)
  for code in [Code.new(32, [1]), Code.new(32, [0xffff_ffff]), Code.e8()] {
    expect_same_answers(Codec.new(code, 2), List.filled(code.dimension, sample))
  }
}

test "a batch of messages has their points in order" (seed: u32) {
  var rng = random.new(seed)
  for codec in large_codecs() {
    messages = List.filled_by(rng.below(40), _ => any_message(edit rng, codec))
    expect codec.encode_all(messages) == messages.flat_map(message => codec.encode(message))
  }
}

fn expect_same_points(edit rng: random.Rng, codec: Codec) {
  var messages = List.filled_by(1 + rng.below(100), _ => any_message(edit rng, codec))
  messages[rng.below(messages.size)] = codec.max_message()
  expect codec.encode_all(messages) == messages.flat_map(message => codec.encode(message))

  if codec.bits_per_point() == 64 { return }
  message = u64(1) << (codec.bits_per_point() + rng.below(64 - codec.bits_per_point()))
  messages[rng.below(messages.size)] = message
  expect codec.encode_all(messages) fails MessageTooLarge {
    message,
    max_message: codec.max_message(),
  }
}

test "a batch of messages has their points, or is refused for a bad one, for any code" (seed: u32) {
  var rng = random.new(seed)
  expect_same_points(edit rng, any_codec(edit rng, 1 + rng.below(16)))
}

test "a batch of messages has their points, for the usual codes at every number of levels" {
  var rng = random.new(10)
  for codec in at_every_level(usual_codes()[each(0..usual_codes().size)]) {
    expect_same_points(edit rng, codec)
  }
}

// There are enough of these long points for the batch to be shared between cores.
test "a large batch is refused for its first bad message" {
  codec = Codec.new(Code.new(32, [1]), 2)
  var messages = List.filled(50_000, u64(1))
  messages[49_999] = 3
  expect codec.encode_all(messages) fails MessageTooLarge { message: 3, max_message: 1 }
  messages[9000] = 2
  expect codec.encode_all(messages) fails MessageTooLarge { message: 2, max_message: 1 }
}

test "a bad batch is refused" {
  codec = Codec.new(Code.e8(), 2)
  expect codec.decode_all(List.filled(12, u16(0))) fails PartialPoint { samples: 12, dimension: 8 }
  expect codec.encode_all([3, 16, 17]) fails MessageTooLarge { message: 16, max_message: 15 }
}
