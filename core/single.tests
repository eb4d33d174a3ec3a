import random
import ../tests/codes { golay }

// A decoder that called everything a tie would meet its claims, but be slow.
test "hardly any random point is left to the other decoders, but a tie is" {
  code = each(Code.checkerboard(6), Code.cubic(9), golay())
  (cosets, grid) = (Cosets.of(code), Grid { digit_bits: 2 })
  var rng = random.new(1), answered = 0
  for _ in 0..50 {
    received = List.filled_by(code.dimension, _ => u16.wrap(rng.next()))
    answered += Int(decode(code, cosets, grid, received) is not none)
  }

  expect answered >= 48
  expect decode(code, cosets, grid, List.filled(code.dimension, u16(grid.step() / 2))) is none
}
