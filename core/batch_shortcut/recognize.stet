// Recognizes the codes that have a batch shortcut, and finds their rows and flips.

part of batch_shortcut

// Returns none if there's no batch shortcut for this code with these levels.
pub fn BatchShortcut.find(code: Code, grid: Grid) -> BatchShortcut? {
  claim if result is some(shortcut) { shortcut.is_for(code, grid) }

  if code.dimension is not (4 | 7 | 8 | 16) { return none }
  half_size = code.dimension.ceil_div(2)
  if 2 * half_size * grid.step() > 1 << 16 or grid.digit_bits > 8 { return none }

  var shortcut = BatchShortcut {
    is_cubic: code.is_cubic(),
    number_bits: code.generator_count,
    hadamard_rows: [0; 8],
    flips: [0; 2],
  }

  if shortcut.is_cubic { return shortcut }

  filler = code.dimension % 2
  if code.patterns.size != (4 * half_size) >> filler { return none }
  ones = (u32(1) << half_size) - 1
  for j in 0..half_size {
    invariant every done in 0..j { is_row(code, shortcut.hadamard_rows[done], done) }

    row = e8_patterns[j] & ones
    shortcut.hadamard_rows[j] = try half_of(code, (row | (row << half_size)) >> filler, row)
  }

  if filler == 0 { shortcut.flips[0] = try half_of(code, ones, ones) }
  shortcut.flips[1] = try half_of(code, (ones << half_size) >> filler, ones)
  shortcut
}

fn half_of(code: Code, pattern: u32, parities: u32) -> Half? {
  proved require parities < 256, code.patterns.size <= 256
  claim if result is some(found) { is_half(code, found, pattern, parities) }

  u16(((try code.patterns.find(pattern)) << 8) | parities)
}
