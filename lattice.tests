// Compares `encode` and `decode` with the plain versions. The tests in tests/ compare the rest with
// those two. No answer shows whether a codec has a batch shortcut, so that's tested here too.

import random
import ./tests/codes { golay, reed_muller }
import ./tests/helpers {
  any_codec, any_message, at_every_level, awkward_samples, extreme_samples, large_codecs, levels_of,
  usual_codes,
}

fn expect_plain_answers(edit rng: random.Rng, codec: Codec, point_count: Int) {
  samples = extreme_samples(edit rng, codec) + awkward_samples(edit rng, codec, point_count)
  for received in samples.chunks(codec.dimension()) {
    expect codec.decode(received) == codec.plain_decode(received)
  }

  for _ in 0..point_count {
    message = any_message(edit rng, codec)
    expect codec.encode(message) == codec.plain_encode(message)
  }
}

test "a point has the plain answer, for the usual codes at every number of levels" {
  var rng = random.new(1)
  for codec in at_every_level(usual_codes()[each(0..usual_codes().size)]) {
    expect_plain_answers(edit rng, codec, 150)
  }
}

test "a point has the plain answer, for codes with many cosets or long messages" {
  var rng = random.new(2)
  for codec in at_every_level(golay()) + at_every_level(Code.checkerboard(13)) + large_codecs() {
    expect_plain_answers(edit rng, codec, 15)
  }
}

test "a point has the plain answer, for any code" (seed: u32) {
  var rng = random.new(seed)
  expect_plain_answers(edit rng, any_codec(edit rng, 1 + rng.below(7)), 20)
}

// The plain decoder tries up to 65,536 patterns for each point, so these get only a few.
test "a point has the plain answer, for any code with many generators" (seed: u32) {
  set_time_limit(120s)
  var rng = random.new(seed)
  codec = any_codec(edit rng, 8 + rng.below(9))
  for received in awkward_samples(edit rng, codec, 3).chunks(codec.dimension()) {
    expect codec.decode(received) == codec.plain_decode(received)
  }
}

test "a point of E8 has the plain answer" (received: [u16; 8], message: u64, digit_bits: u8) {
  codec = Codec.new(Code.e8(), 2 << (digit_bits % 8))
  expect codec.decode(received) == codec.plain_decode(received)
  expect codec.encode(message & codec.max_message())
    == codec.plain_encode(message & codec.max_message())
}

// These are the codes and levels that bench/README.md lists.
test "a codec has a batch shortcut at just the right levels, and only if it's wanted" {
  for (code, least_levels, most_levels) in [
    (Code.checkerboard(4), 4, 512),
    (Code.cubic(4), 4, 512),
    (Code.e7(), 8, 512),
    (Code.cubic(7), 8, 512),
    (Code.e8(), 8, 256),
    (Code.cubic(8), 8, 256),
    (reed_muller(), 16, 16),
    (Code.cubic(16), 16, 16),
  ] {
    for codec in at_every_level(code) {
      levels = levels_of(codec)
      expect (codec.decoder.batch_shortcut is not none) == (least_levels <= levels <= most_levels)
      expect Codec.new(code, levels, shortcuts: false).decoder.batch_shortcut is none
    }
  }
}

// No count shows this either. Other rounds would use one core, more memory, or overshoot a limit.
test "a trial's rounds start small, grow until they're shared, and then stop growing" {
  for codec in large_codecs() + [Codec.new(golay(), 4)] {
    expect not codec.next_round(0, 1 << 48).is_worth_sharing()
    expect codec.next_round(100_000, 1 << 47).points <= 100_000
    late = codec.next_round(1 << 47, 1 << 47)
    expect late.is_worth_sharing() and 1000 <= late.points / late.job_points() <= 4096
  }
}
