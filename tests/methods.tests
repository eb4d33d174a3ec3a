import lattice { Code, Codec, Decoded }
import random
import ./helpers { awkward_samples }

test "only E8 gets a shortcut for single points, and only if it's wanted" {
  expect Codec.new(Code.e8(), 4).method == :e8_shortcut
  expect Codec.new(Code.new(8, [0xaa, 0xcc, 0xf0, 0xff]), 4).method == :e8_shortcut
  expect Codec.new(Code.e8(), 4, shortcuts: false).method == :each_pattern

  // The first numbers its patterns differently, and the second has a ninth coordinate.
  expect Codec.new(Code.new(8, [0xcc, 0xaa, 0xf0, 0xff]), 4).method == :each_pattern
  expect Codec.new(Code.new(9, [0xaa, 0xcc, 0xf0, 0xff]), 4).method == :each_pattern
}

fn expect_all_methods_agree(levels: Int, samples: [u16]) {
  shortcut = Codec.new(Code.e8(), levels)
  plain = Codec.new(Code.e8(), levels, shortcuts: false)
  expected = samples.chunks(8).map(received => plain.decode(received))
  expect samples.chunks(8).map(received => shortcut.decode(received)) == expected
  expect shortcut.decode_all(samples) == expected
  expect plain.decode_all(samples) == expected
}

test "the shortcut for E8 gives the same answers as trying each pattern" (seed: u32) {
  var rng = random.new(seed)
  for digit_bits in 0..=7 {
    levels = 2 << digit_bits
    expect_all_methods_agree(levels, awkward_samples(edit rng, Codec.new(Code.e8(), levels), 10))
  }
}

// These are the places where most patterns tie.
test "all methods agree wherever each sample is a level or halfway between two, around the wrap" {
  levels = each(2, 4, 256)
  half_step = 32_768 / levels
  var samples = List<u16>()
  for choices in 0..1 << 16 {
    for i in 0..8 {
      samples.push(u16.wrap((((choices >> (2 * i)) & 3) - 2) * half_step))
    }
  }

  expect_all_methods_agree(levels, samples)
}

// These batches are on each side of the sizes at which `decode_all` changes its method.
fn expect_from_every_method(code: Code, received: [u16], expected: Decoded) {
  for shortcuts in [true, false] {
    codec = Codec.new(code, 16, shortcuts)
    expect codec.decode(received) == expected
    for copies in [1, 4, 5, 31, 32, 33] {
      samples = List.filled_by(copies * received.size, at => received[at % received.size])
      expect codec.decode_all(samples) == List.filled(copies, expected)
    }
  }
}

// `decode` settles a tie in another way for each of these sizes of code.
test "a tie across the wrap has the same answer from every method" {
  for (n, message) in [(4, u64(9)), (5, 73), (8, 37_449)] {
    received = List.filled_by(n, i => if i < 2 { u16(63_488) } else { 8192 })
    expected = Decoded { message, squared_error: 8_388_608, margin: 0 }
    expect_from_every_method(Code.checkerboard(n), received, expected)
  }
}

test "the order of the generators decides which point wins a tie" {
  (e8, reordered) = (Code.e8(), Code.new(8, [0xcc, 0xaa, 0xf0, 0xff]))
  expected = Decoded { message: 16_777_216, squared_error: 16_777_216, margin: 0 }
  for code in [e8, reordered] {
    expect_from_every_method(code, [0, 2048, 2048, 4096, 0, 2048, 2048, 4096], expected)
  }

  expect Codec.new(e8, 16).encode(16_777_216) == [0, 4096, 0, 4096, 0, 4096, 0, 4096]
  expect Codec.new(reordered, 16).encode(16_777_216) == [0, 0, 4096, 4096, 0, 0, 4096, 4096]
}
