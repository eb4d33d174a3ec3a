import lattice { Code, Codec }
import random
import ./helpers { awkward_samples }

test "only E8 gets the shortcut, and only if it's wanted" {
  expect Codec.new(Code.e8(), 4).method == :e8_shortcut
  expect Codec.new(Code.new(8, [0xaa, 0xcc, 0xf0, 0xff]), 4).method == :e8_shortcut
  expect Codec.new(Code.e8(), 4, shortcuts: false).method == :each_pattern

  // The first numbers its patterns differently, and the second has a ninth coordinate.
  expect Codec.new(Code.new(8, [0xcc, 0xaa, 0xf0, 0xff]), 4).method == :each_pattern
  expect Codec.new(Code.new(9, [0xaa, 0xcc, 0xf0, 0xff]), 4).method == :each_pattern
}

fn expect_all_methods_agree(levels: Int, samples: [u16]) {
  shortcut = Codec.new(Code.e8(), levels)
  plain = Codec.new(Code.e8(), levels, shortcuts: false)
  expected = samples.chunks(8).map(received => plain.decode(received))
  expect samples.chunks(8).map(received => shortcut.decode(received)) == expected
  expect shortcut.decode_all(samples) == expected
  expect plain.decode_all(samples) == expected
}

test "the shortcut for E8 gives the same answers as trying each pattern" (seed: u32) {
  var rng = random.new(seed)
  for digit_bits in 0..=7 {
    levels = 2 << digit_bits
    expect_all_methods_agree(levels, awkward_samples(edit rng, Codec.new(Code.e8(), levels), 10))
  }
}

// These are the places where most patterns tie.
test "all methods agree wherever each sample is a level or halfway between two, around the wrap" {
  levels = each(2, 4, 256)
  half_step = 32_768 / levels
  var samples = List<u16>()
  for choices in 0..1 << 16 {
    for i in 0..8 {
      samples.push(u16.wrap((((choices >> (2 * i)) & 3) - 2) * half_step))
    }
  }

  expect_all_methods_agree(levels, samples)
}
