// Lemmas about the tables and sums in e8.stet.

part of e8

spec fn window_at(message: u64, low: Int, high: Int) -> u16 {
  require 0 <= low < 16, 0 <= high < 16

  u16(u8.wrap(message >> (8 * (low % 8)))) | (u16(u8.wrap(message >> (8 * (high % 8)))) << 8)
}

proof fn a_layout_finds_a_digit(grid: Grid, message: u64, number: Int, i: Int) {
  require grid.digit_bits < 8, 0 <= number < 16, 0 <= i < 8

  spec layout = layouts_by_digit_bits[grid.digit_bits]
  spec window =
    window_at(message, Int(layout.digit_bytes[2 * i] & 15), Int(layout.digit_bytes[2 * i + 1] & 15))
  claim ((window *% layout.lifts[i]) & layout.digit_mask[i]) | layout.corners[number][i]
      == grid.sample_of(message, 7 - i, is_odd(number, i)) by {
    cases grid.digit_bits, i
  }

  prove layout.corners[number][i] == u16(is_odd(number, i)) << (15 - grid.digit_bits)
}
