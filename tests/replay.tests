// Checks what a trial draws. The statistical bounds are five standard errors wide on each side.

import lattice { Code, Codec, Replay }
import random
import ./helpers { any_codec }

fn noise_in(codec: Codec, replay: Replay) -> List<Int> {
  sent = codec.encode_all(replay.messages)
  List.filled_by(sent.size, at => Int(i16.wrap(replay.samples[at] -% sent[at])))
}

fn noise(codec: Codec, seed: u64, points: Int, start: Int = 0) -> List<Int> {
  noise_in(codec, codec.replay(seed, 1000.0, points, start))
}

fn standardized(numbers: [Int]) -> List<F64> {
  mean = F64(numbers.sum()) / F64(numbers.size)
  variance = numbers.sum(n => (F64(n) - mean).powi(2)) / F64(numbers.size)
  numbers.map(n => (F64(n) - mean) / variance.sqrt())
}

// Their sizes are compared too, which would show draws that differed only in sign.
fn expect_unrelated(a: [Int], b: [Int]) {
  for (x, y) in [
    (standardized(a), standardized(b)),
    (standardized(a.map(n => n.abs())), standardized(b.map(n => n.abs()))),
  ] {
    var products = 0.0
    for at in 0..x.size { products += x[at] * y[at] }
    expect products.abs() < 5.0 * F64(x.size).sqrt()
  }
}

test "a late range is replayed without the earlier points" {
  codec = Codec.new(Code.e8(), 16)
  replay = codec.replay(1, codec.deviation_at(0.0), 1000, start: 1_000_000_000_000)
  expect replay.messages.size == 1000 and replay.samples.size == 8000
}

test "E7 and E8 meet the same noise" (seed: u64) {
  e7 = noise(Codec.new(Code.e7(), 16), seed, 8, start: 8)
  expect e7.size == 56 and e7 == noise(Codec.new(Code.e8(), 16), seed, 7, start: 7)
}

test "any codec meets the noise of Z1, wherever it starts" (seed: u64) {
  var rng = random.new(seed)
  codec = any_codec(edit rng, 1 + rng.below(7))
  (start, points, size) = (rng.below(1 << rng.below(43)), rng.below(40), codec.dimension())
  expect noise(codec, seed, points, start)
    == noise(Codec.new(Code.cubic(1), 2), seed, points * size, start * size)
}

test "a replay is the same in two parts" (seed: u64, first: u8, second: u8) {
  codec = Codec.new(Code.e7(), 16)
  start = each(0, (1 << 48) - Int(first) - Int(second))
  a = codec.replay(seed, 900.0, first, start)
  b = codec.replay(seed, 900.0, second, start + first)
  expect codec.replay(seed, 900.0, Int(first) + Int(second), start)
    == Replay { messages: a.messages + b.messages, samples: a.samples + b.samples }
}

test "a deviation of 0 adds no noise, to the same messages" (seed: u64) {
  codec = Codec.new(Code.e8(), 16)
  replay = codec.replay(seed, each(0.0, -0.0), 100)
  expect replay.samples == codec.encode_all(replay.messages)
  expect replay.messages == codec.replay(seed, 500.0, 100).messages
}

test "every message is equally likely" {
  codec = Codec.new(Code.checkerboard(4), 4)
  var seen = [0; 128]
  for message in codec.replay(each(u64(0), 1), 0.0, 128 * 400).messages { seen[Int(message)] += 1 }
  expect seen.all(times => 300 <= times <= 500)
}

test "each of a long message's 64 bits is drawn" {
  messages = Codec.new(Code.cubic(4), 65_536).replay(0, 0.0, 10_000).messages
  for bit in 0..64 {
    expect 4750 <= messages.count(message => (message >> bit) & 1 == 1) <= 5250
  }
}

// Rounding makes the chances differ from a Gaussian's most when the deviation is small.
test "each value of noise has the chance of a rounded Gaussian" {
  codec = Codec.new(Code.e8(), 16)
  deviation = each(0.4, 2.5)
  values = noise_in(codec, codec.replay(3, deviation, 20_000))
  for value in -12..=12 {
    scale = deviation * 2.0.sqrt()
    chance = (((F64(value) + 0.5) / scale).erf() - ((F64(value) - 0.5) / scale).erf()) / 2.0
    expected = chance * F64(values.size)
    expect (F64(values.count(n => n == value)) - expected).abs() <= 5.0 * expected.sqrt()
  }
}

test "noise is unrelated to earlier noise, and to the messages" {
  codec = Codec.new(Code.cubic(1), 65_536)
  seed = each(u64(0), 1)
  replay = codec.replay(seed, 1000.0, 20_000)
  values = noise_in(codec, replay)
  for lag in [1, 2, 8, 63, 64, 65, 128] {
    expect_unrelated(values[lag..], values[..values.size - lag])
  }

  // A message has a draw's low bits, so it takes a longer one to show the high bits.
  long = Codec.new(Code.cubic(4), 65_536).replay(seed, 0.0, 20_000).messages
  expect_unrelated(values, replay.messages.map(message => Int(message & 1)))
  expect_unrelated(values, long.map(message => Int(message >> 48)))
}

test "seeds that differ by one draw unrelated noise and messages" {
  codec = Codec.new(Code.cubic(4), 65_536)
  seed = each(u64(0), 1, 1 << 32, u64.max_value())
  (a, b) = (noise(codec, seed, 2500), noise(codec, seed +% 1, 2500))
  for lag in [0, 1, 64] {
    expect_unrelated(a[lag..], b[..b.size - lag])
    expect_unrelated(b[lag..], a[..a.size - lag])
  }

  both = codec.replay(seed, 0.0, 2500).messages + codec.replay(seed +% 1, 0.0, 2500).messages
  expect Set.of(both).size == 5000
}

test "a replay has up to a million points" {
  codec = Codec.new(Code.cubic(1), 16)
  expect codec.replay(1, 1000.0, 0) == Replay { messages: [], samples: [] }
  expect codec.replay(1, 1000.0, 1_000_000).samples.size == 1_000_000
  expect codec.replay(1, 1000.0, 1_000_001) fails :replay_too_long(1_000_001)
}

// Users keep their seeds. These numbers were worked out apart from this package.
test "a seed draws what it always has" {
  codec = Codec.new(Code.checkerboard(4), 16)
  replay = codec.replay(2027, 1000.0, 2, start: 999_999_999_999)
  expect replay.messages == [1033, 24240]
  expect noise_in(codec, replay) == [482, -865, -1980, 182, 448, -1773, -965, -1220]
}
