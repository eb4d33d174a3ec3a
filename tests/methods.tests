import lattice { Code, Codec }
import random
import ./helpers { awkward_samples }

test "only E8 gets the shortcut, and only if it's wanted" {
  expect Codec.new(Code.e8(), 4).method == :e8_shortcut
  expect Codec.new(Code.new(8, [0xaa, 0xcc, 0xf0, 0xff]), 4).method == :e8_shortcut
  expect Codec.new(Code.e8(), 4, shortcuts: false).method == :each_pattern

  // The first numbers its patterns differently, and the second has a ninth coordinate.
  expect Codec.new(Code.new(8, [0xcc, 0xaa, 0xf0, 0xff]), 4).method == :each_pattern
  expect Codec.new(Code.new(9, [0xaa, 0xcc, 0xf0, 0xff]), 4).method == :each_pattern
}

test "the shortcut for E8 gives the same answers as trying each pattern" (seed: u32) {
  var rng = random.new(seed)
  for digit_bits in 0..=7 {
    shortcut = Codec.new(Code.e8(), 2 << digit_bits)
    plain = Codec.new(Code.e8(), 2 << digit_bits, shortcuts: false)
    for received in awkward_samples(edit rng, plain, 10).chunks(8) {
      expect shortcut.decode(received) == plain.decode(received)
    }
  }
}
