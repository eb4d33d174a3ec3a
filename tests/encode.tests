import lattice { Code, Codec, MessageTooLarge, WrongSize, squared_distance }
import ./helpers { codec_of, refusal }
import ./model { model_distance, small_models }

test "a message is a pattern's number, and then a digit for each coordinate" {
  codec = Codec.new(Code.checkerboard(3), 8)
  expect codec.bits_per_point() == 8 and codec.step() == 8192

  // Pattern 2 makes the last two coordinates odd, and the digits are 3, 0 and 1.
  expect codec.encode(0b10_11_00_01) == [6 * 8192, 1 * 8192, 3 * 8192]
}

test "every message has the model's point, and no two share one" {
  model = small_models[each(0..small_models.size)]
  codec = codec_of(model)
  points = model.points()
  expect codec.max_message() == points.size - 1
  for message, point in points { expect codec.encode(u64(message)) == point }
  expect Set.of(points).size == points.size
}

test "the minimum spacing is that of the closest two points" {
  model = small_models[each(0..small_models.size)]
  points = model.points()

  // A lattice looks the same from each of its points, so one of them is enough.
  closest = points[1..].map(point => model_distance(points[0], point)).min()
  expect closest == codec_of(model).min_squared_spacing()
}

test "each point of E8 has 240 nearest neighbors" {
  codec = Codec.new(Code.e8(), 4)
  origin = codec.encode(0)
  var neighbors = 0
  for message in 1..=codec.max_message() {
    if squared_distance(origin, codec.encode(message)) == codec.min_squared_spacing() {
      neighbors += 1
    }
  }

  // With four levels, two steps up and two steps down lead to the same point on each of 8 axes.
  expect neighbors == 240 - 8
}

test "a message can use all 64 bits" {
  codec = Codec.new(Code.cubic(4), 65_536)
  expect codec.max_message() == u64.max_value()
  expect codec.encode(u64.max_value()) == [65_535, 65_535, 65_535, 65_535]
}

test "bad levels, and a message that's too large, are refused" {
  levels = each(-4, 0, 1, 3, 6, 131_072)
  expect Codec.new(Code.e8(), levels) fails :bad_levels(n) and n == levels
  expect Codec.new(Code.e8(), 512) fails :too_many_bits(68)
  expect Codec.new(Code.e8(), 2).encode(16) fails MessageTooLarge { message: 16, max_message: 15 }
}

test "a bad setup's text says what's wrong" {
  expect refusal(() => Codec.new(Code.e8(), 12))
    == "the number of levels has to be a power of two from 2 to 65536, not 12"
  expect refusal(() => Codec.new(Code.e8(), 512))
    == "a point would carry 68 bits, and a message holds 64"
  expect refusal(() => Code.new(3, [3, 6, 5]))
    == "generator 2 is zero, or a combination of earlier ones"
  expect refusal(() => Code.new(3, [1, 8])) == "generator 1 has a bit beyond the last coordinate"
}

test "squared distances wrap" (a: [u16; 3], b: [u16; 3]) {
  expect squared_distance(a, b) == model_distance(a, b)
}

test "a point that was cut short has no distance from the one that was sent" {
  sent = Codec.new(Code.e8(), 16).encode(123)
  expect squared_distance(sent, sent[..7]) fails WrongSize { samples: 7, expected: 8 }
  expect squared_distance(sent[..7], sent) fails WrongSize { samples: 8, expected: 7 }
}
