import random
import ../tests/codes { reed_muller }

fn has_shortcut(code: Code, levels: Int) -> Bool {
  BatchShortcut.find(code, Grid.with_levels(levels) else panic("bad levels")) is not none
}

test "the regular codes have a shortcut, whatever the order of their generators" {
  expect has_shortcut(Code.checkerboard(4), each(4, 512))
  expect has_shortcut(each(Code.e7(), Code.e8(), Code.cubic(8)), each(8, 256))
  expect has_shortcut(Code.new(8, [0x55, 0x0f, 0x99, 0xff]), 16)
  expect has_shortcut(reed_muller(), 16)
}

test "there's none for other codes, or where the sums or the digits wouldn't fit" {
  expect not has_shortcut(Code.checkerboard(8), 16)
  expect not has_shortcut(Code.new(8, [0x8b, 0x96, 0xac, 0xd8]), 16)
  expect not has_shortcut(Code.e8(), 4)
  expect not has_shortcut(Code.checkerboard(4), 1024)
}

// A shortcut that called everything a tie would give the right answers, but slowly.
fn expect_just_the_ties(code: Code, grid: Grid, points: Size) {
  shortcut = BatchShortcut.find(code, grid) else panic("there's a shortcut")
  var rng = random.new(1), found = List<Decoded>()
  samples = List.filled_by(points * code.dimension, _ => u16.wrap(rng.next()))
  tied = shortcut.decode(code, grid, samples, edit found)
  expect 0 < tied.size < 100 and tied.size == found.count(answer => answer.margin == 0)
  expect tied.all(point => found[point].margin == 0)
}

test "a shortcut reports just the points that have no margin" {
  code =
    each(Code.checkerboard(4), Code.e7(), Code.e8(), Code.cubic(4), Code.cubic(7), Code.cubic(8))
  expect_just_the_ties(code, Grid { digit_bits: 7 }, 1024)
}

// Their steps are longer, so it takes more points to meet a tie.
test "so does a shortcut for 16 coordinates" {
  code = each(reed_muller(), Code.cubic(16))
  expect_just_the_ties(code, Grid { digit_bits: 3 }, 4096)
}
