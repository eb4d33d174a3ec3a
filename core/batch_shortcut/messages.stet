// Packs each point's pattern number and digits into its message.

part of batch_shortcut

inline fn join_messages<n, half>(
  grid: Grid,
  is_long: Bool,
  numbers: Row,
  first: [Row; half],
  second: [Row; half],
  edit parts: [Wide; 3],
) {
  proved require 1 <= grid.digit_bits <= 8, n * grid.digit_bits < if is_long { 64 } else { 32 }
  claim never panics
  claim every at in 0..lanes {
    message_in(parts, n, grid, is_long, at)
      == message_from(n, grid, is_long, numbers[lane_at(at)], first, second, lane_at(at))
  }

  wide_numbers = joined([0; lanes], numbers)
  if is_long {
    parts[0] = wide_numbers
    parts[1] = digits_of<half, half / 2>(grid, first, first)
    parts[2] = digits_of<half, half / 2>(grid, second, second)
  } else {
    digits = digits_of<half, half>(grid, first, second)
    for k in 0..lanes {
      parts[2][k] = (wide_numbers[k] <<% (n * grid.digit_bits)) | digits[k]
    }
  }
}

// Packs the first few digits of `high`, and then as many from the end of `low`. That's done in
// 16-bit lanes for as long as it can be, since wider ones take twice the instructions.
inline fn digits_of<half, count>(grid: Grid, high: [Row; half], low: [Row; half]) -> Wide {
  proved require 1 <= grid.digit_bits, count * grid.digit_bits <= 16
  claim never panics
  claim every at in 0..lanes {
    result[at] == packed_pair(grid, high, low, count, lane_at(at))
  }

  bits = grid.digit_bits
  mask = ~(u16.max_value() >> bits)
  spare_bits = 16 - count * bits
  var upper: Row = [0; lanes], lower: Row = [0; lanes]
  for i in 0..count {
    invariant every k in 0..lanes {
      upper[k] == stacked(grid, high, k, count, i) and lower[k] == stacked(grid, low, k, half, i)
    }

    for k in 0..lanes {
      upper[k] = (upper[k] >> bits) | (high[count - 1 - i][k] & mask)
      lower[k] = (lower[k] >> bits) | (low[half - 1 - i][k] & mask)
    }
  }

  for k in 0..lanes { upper[k] >>= spare_bits }
  var digits = joined(upper, lower)
  for k in 0..lanes { digits[k] >>= spare_bits }
  prove every at in 0..lanes {
    digits[at] == packed_pair(grid, high, low, count, lane_at(at))
  } by {
    stacks_are_joined(grid, high, low, count, lane_at(at))
  }

  digits
}
