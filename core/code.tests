test "a pattern's number selects its generators" {
  expect Code.new(4, [0b0011, 0b0110]).patterns == [0b0000, 0b0011, 0b0110, 0b0101]
}

test "the built-in codes have their textbook sizes and distances" {
  expect Code.e8().dimension == 8 and Code.e7().dimension == 7
  expect Code.e8().patterns.size == 16 and Code.e8().min_distance == 4
  expect Code.e7().patterns.size == 8 and Code.e7().min_distance == 4
  for n in 1..=16 {
    cubic = Code.cubic(n)
    expect cubic.dimension == n and cubic.patterns.size == 1 << n and cubic.min_distance == 1

    checkerboard = Code.checkerboard(n + 1)
    expect checkerboard.dimension == n + 1
    expect checkerboard.patterns.size == 1 << n and checkerboard.min_distance == 2
    expect checkerboard.patterns.all(pattern => pattern.count_ones() % 2 == 0)
  }
}

test "a bad code is refused, with the reason" {
  expect Code.new(0, [1]) fails :bad_dimension(0)
  expect Code.new(33, [1]) fails :bad_dimension(33)
  expect Code.new(4, []) fails :bad_generator_count(0)
  expect Code.new(32, List.filled_by(17, i => u32(1) << i)) fails :bad_generator_count(17)
  expect Code.new(3, [0b001, 0b1000]) fails :generator_too_wide(1)
  expect Code.new(3, [0]) fails :dependent_generator(0)
  expect Code.new(3, [0b011, 0b110, 0b101]) fails :dependent_generator(2)
}

test "a code can use all 32 coordinates" { expect Code.new(32, [0xffff_ffff]).min_distance == 32 }

test "the minimum distance is that of the closest two patterns" (a: u8, b: u8, c: u8) {
  code = Code.new(8, [a, b, c]) catch _ { return }
  var closest = 8
  for i, one in code.patterns {
    for other in code.patterns[..i] { closest = min(closest, (one ^ other).count_ones()) }
  }

  expect code.min_distance == closest
}
