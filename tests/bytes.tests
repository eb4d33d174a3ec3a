import lattice { Code, Codec, PartialPoint, WrongPointCount }
import random
import ./helpers {
  any_codec, at_every_level, awkward_samples, codec_of, large_codecs, refusal, usual_codes,
}
import ./model { model_join, model_split, small_models }

test "bytes come back as they were sent" (bytes: List<u8>) {
  for codec in small_models.map(codec_of) + large_codecs() {
    expect codec.decode_bytes(codec.encode_bytes(bytes), bytes.size) == bytes
  }
}

// A round trip alone would pass if both calls put the bits in the same wrong order.
fn expect_model_bytes(edit rng: random.Rng, codec: Codec, byte_count: Size) {
  bytes = rng.bytes(byte_count)
  messages = model_split(bytes, codec.bits_per_point())
  samples = codec.encode_bytes(bytes)
  expect samples == messages.flat_map(message => codec.encode(message))
  expect codec.decode_bytes(samples, byte_count) == bytes

  received = awkward_samples(edit rng, codec, messages.size)
  found = codec.decode_all(received).map(answer => answer.message)
  expect codec.decode_bytes(received, byte_count)
    == model_join(found, codec.bits_per_point(), byte_count)
}

test "bytes are carried highest bit first, for any code" (seed: u32) {
  set_time_limit(120s)
  var rng = random.new(seed)
  codec = any_codec(edit rng, 1 + rng.below(16))
  most_points = if codec.code.generator_count <= 10 { 100 } else { 8 }
  expect_model_bytes(edit rng, codec, rng.below(most_points * codec.bits_per_point() / 8))
}

test "bytes are carried highest bit first, for the usual codes at every number of levels" {
  var rng = random.new(5)
  for codec in at_every_level(usual_codes()[each(0..usual_codes().size)]) {
    expect_model_bytes(edit rng, codec, 13 * codec.bits_per_point() + rng.below(8))
  }
}

test "bytes fill messages of 64 bits, and the last is filled out with zeros" {
  codec = Codec.new(Code.cubic(4), 65_536)
  bytes: List<u8> = [1, 2, 3, 4, 5, 6, 7, 8, 255]
  samples = codec.encode_bytes(bytes)
  expect samples == [4128, 6176, 5144, 3600, 61_441, 1, 1, 1]
  expect codec.decode_bytes(samples, 9) == bytes
  expect codec.decode_bytes(samples, 16) == bytes + List.filled(7, u8(0))
}

test "bytes come back through noise" {
  var rng = random.new(4)
  codec = Codec.new(Code.e8(), 16)
  bytes = rng.bytes(10_000)

  // The noise's squared length is at most 8 * 1448², which is under a step's square.
  noisy = codec.encode_bytes(bytes).map(sample => sample +% u16.wrap(rng.below(2897) - 1448))
  expect codec.decode_bytes(noisy, bytes.size) == bytes
}

test "samples that can't be those of that many bytes are refused" {
  codec = Codec.new(Code.e8(), 4)
  samples = codec.encode_bytes("abc")
  expect codec.decode_bytes(samples[1..], 3) fails PartialPoint { samples: 15, dimension: 8 }
  expect codec.decode_bytes(samples, 1) fails WrongPointCount { points: 2, expected: 1 }
  expect codec.decode_bytes(samples, 4) fails WrongPointCount { points: 2, expected: 3 }
  expect codec.decode_bytes(samples, 1 << 56) fails WrongPointCount { points: 2, .. }
}

// With E8 at 16 levels, this point carries the bytes 97, 98 and 99.
const abc_point: [u16] = [0, 40_960, 36_864, 20_480, 28_672, 4096, 49_152, 0]

test "a byte count from 0 to 2^56 has to fit the number of points" {
  codec = Codec.new(Code.e8(), 16)
  expect codec.decode_bytes(abc_point, 3) == [97, 98, 99]
  expect codec.decode_bytes(abc_point, 1) == [97]
  expect codec.decode_bytes([], 0) == []
  for (byte_count, expected) in [(0, 0), (4, 2), (1 << 56, 20_587_884_010_836_554)] {
    expect refusal(() => codec.decode_bytes(abc_point, byte_count))
      == "{WrongPointCount { points: 1, expected }}"
  }
}

// Eight times 2^61 wraps to 0, so careless arithmetic would take those counts for 0 and 3.
test "any other byte count is refused and named, even with no samples" {
  codec = Codec.new(Code.e8(), 16)
  bad = each(-1, Int.min_value(), (1 << 56) + 1, 1 << 61, (1 << 61) + 3, Int.max_value())
  samples = abc_point[..each(8, 0)]
  expect refusal(() => codec.decode_bytes(samples, bad))
    == "a byte count has to be from 0 to 2^56, not {bad}"
  expect codec.decode_bytes(abc_point, 3) == [97, 98, 99]
}

test "part of a point is reported before a bad byte count" {
  codec = Codec.new(Code.e8(), 16)
  expect refusal(() => codec.decode_bytes(abc_point[..3], -1))
    == "{PartialPoint { samples: 3, dimension: 8 }}"
}
