test wrapped_distance {
  7, 7      => 0
  3, 10     => 7
  65_535, 0 => 1
  1, 65_530 => 7
  0, 32_768 => 32_768
  0, 32_769 => 32_767
}

test "levels divide the range evenly" {
  four = Grid.with_levels(4) else panic("4 is a power of two")
  expect [four.level(0, 0), four.level(0, 1), four.level(1, 0), four.level(1, 1)]
    == [0, 16_384, 32_768, 49_152]
}
