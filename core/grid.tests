test wrapped_distance {
  7, 7      => 0
  3, 10     => 7
  65_535, 0 => 1
  1, 65_530 => 7
  0, 32_768 => 32_768
  0, 32_769 => 32_767
}

test "levels divide the range evenly" {
  four = Grid.with_levels(4) else panic("4 is a power of two")
  expect [four.level(0, 0), four.level(0, 1), four.level(1, 0), four.level(1, 1)]
    == [0, 16_384, 32_768, 49_152]
}

test "rounding finds the nearest level, and the smallest digit in a tie" {
  grid = Grid { digit_bits: each(0..=2) }
  parity = each(0, 1)
  for sample in 0..sample_range {
    distances = List.filled_by(grid.digit_count(), digit => {
      wrapped_distance(u16(sample), grid.level(digit, parity))
    })

    rounded = grid.round(u16(sample), parity)
    expect distances.min() == rounded.distance and distances.find(rounded.distance) == rounded.digit
  }
}
