import lattice { Code, Codec, PartialPoint, WrongPointCount }
import random
import ./helpers { codec_of, large_codecs }
import ./model { small_models }

test "bytes come back as they were sent" (bytes: List<u8>) {
  for codec in small_models.map(codec_of) + large_codecs() {
    expect codec.decode_bytes(codec.encode_bytes(bytes), bytes.size) == bytes
  }
}

test "bytes come back through noise" {
  var rng = random.new(4)
  codec = Codec.new(Code.e8(), 16)
  bytes = rng.bytes(10_000)

  // The noise's squared length is at most 8 * 1448², which is under a step's square.
  noisy = codec.encode_bytes(bytes).map(sample => sample +% u16.wrap(rng.below(2897) - 1448))
  expect codec.decode_bytes(noisy, bytes.size) == bytes
}

test "samples that can't be those of that many bytes are refused" {
  codec = Codec.new(Code.e8(), 4)
  samples = codec.encode_bytes("abc")
  expect codec.decode_bytes(samples[1..], 3) fails PartialPoint { samples: 15, dimension: 8 }
  expect codec.decode_bytes(samples, 1) fails WrongPointCount { points: 2, expected: 1 }
  expect codec.decode_bytes(samples, 4) fails WrongPointCount { points: 2, expected: 3 }
  expect codec.decode_bytes(samples, 1 << 56) fails WrongPointCount { points: 2, .. }
}
