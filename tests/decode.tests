import lattice { Code, Codec, Decoded, WrongSize, squared_distance }
import random
import ./helpers { any_message, awkward_samples, codec_of, large_codecs }
import ./model { model_decode, small_models }

test "decoding gives the message, the squared error and the margin" {
  // The points are 0, 16,384, 32,768 and 49,152.
  codec = Codec.new(Code.cubic(1), 4)
  expect codec.decode([65_000])
    == Decoded { message: 0, squared_error: 536 * 536, margin: 15_848 * 15_848 - 536 * 536 }
}

test "the smallest message wins a tie, even across the wrap" {
  // The points are 0 and 32,768 for the even pattern, whose messages come first.
  codec = Codec.new(Code.new(2, [0b01]), 4)
  expect codec.decode([0, 16_384]) == Decoded { message: 0, squared_error: 1 << 28, margin: 0 }
  expect codec.decode([0, 49_152]) == Decoded { message: 0, squared_error: 1 << 28, margin: 0 }
  expect codec.decode([24_576, 0]) == Decoded { message: 2, squared_error: 1 << 26, margin: 0 }
}

test "the wrong number of samples is refused" {
  codec = Codec.new(Code.checkerboard(3), 4)
  expect codec.decode([]) fails WrongSize { samples: 0, expected: 3 }
  expect codec.decode([1, 2, 3, 4]) fails WrongSize { samples: 4, expected: 3 }
}

test "decoding agrees with a search of every point" {
  model = small_models[each(0..small_models.size)]
  codec = codec_of(model)
  points = model.points()
  var rng = random.new(1)
  for received in awkward_samples(edit rng, codec, 150).chunks(model.dimension) {
    found = codec.decode(received)
    expect (Int(found.message), found.squared_error, found.margin) == model_decode(points, received)
  }
}

test "a point without noise has no error, and the minimum spacing as its margin" (seed: u32) {
  var rng = random.new(seed)
  for codec in large_codecs() {
    for message in [0, any_message(edit rng, codec), codec.max_message()] {
      expect codec.decode(codec.encode(message))
        == Decoded { message, squared_error: 0, margin: codec.min_squared_spacing() }
    }
  }
}

test "noise just short of half the minimum spacing changes nothing" (seed: u32) {
  var rng = random.new(seed)
  for codec in large_codecs() {
    message = any_message(edit rng, codec)
    point = codec.encode(message)

    // Noise is most harmful on a few coordinates, so most are left alone.
    direction = point.map(_ => if rng.below(point.size) < 3 { rng.below(2) * 2 - 1 } else { 0 })
    moved = max(direction.count(d => d != 0), 1)
    length = ((codec.min_squared_spacing() - 1) / (4 * moved)).isqrt()
    received = List.filled_by(point.size, i => u16.wrap(point[i] + direction[i] * length))

    found = codec.decode(received)
    expect found.message == message and found.margin > 0
    expect found.squared_error == squared_distance(point, received)
  }
}
