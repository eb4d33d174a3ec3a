// Says what the encoder's output is, and what its rows hold on the way.

part of encoder

// Sample i of a message's point. Any bits of the message beyond the largest are ignored.
pub spec fn sample_of(code: Code, grid: Grid, message: u64, i: Int) -> Int {
  opaque
  if not (0 <= i < code.dimension and messages_fit(code, grid)) { return 0 }
  number = u16.wrap(message >> (code.dimension * grid.digit_bits)) & number_mask(code)
  grid.sample_of(message, code.dimension - 1 - i, is_set(code.pattern(number), i))
}

// One sample of these messages' points, counted from the start of the first.
pub spec fn sample_at(code: Code, grid: Grid, messages: [u64], at: Int) -> Int {
  opaque
  sample_of(code, grid, messages.get(at / code.dimension) else 0, at % code.dimension)
}

// A list has grown by the first few samples of these messages' points.
pub spec fn has_samples(
  code: Code,
  grid: Grid,
  messages: [u64],
  count: Int,
  before: [Sample],
  after: [Sample],
) -> Bool {
  after.size == before.size + count and before.is_prefix_of(after) and every at in 0..count {
    after[before.size + at] == sample_at(code, grid, messages, at)
  }
}

pub proof fn slices_keep_their_samples(
  code: Code,
  grid: Grid,
  messages: [u64],
  first: Int,
  end: Int,
) {
  spec size = code.dimension

  require 0 <= first <= end <= messages.size

  claim every at in first * size..end * size {
    sample_at(code, grid, messages[first..end], at - first * size)
      == sample_at(code, grid, messages, at)
  }
}

proof fn samples_are_joined(
  code: Code,
  grid: Grid,
  messages: [u64],
  cut: Int,
  end: Int,
  start: [Sample],
  between: [Sample],
  after: [Sample],
) {
  spec size = code.dimension

  require 0 <= cut <= end <= messages.size,
    has_samples(code, grid, messages[..cut], cut * size, start, between)
  require has_samples(code, grid, messages[cut..end], (end - cut) * size, between, after)

  claim has_samples(code, grid, messages[..end], end * size, start, after)
}

spec fn is_within(bits: u64, all: u64) -> Bool {
  opaque
  bits <= all
}

spec fn are_seen(messages: [u64], seen: [u64; 8]) -> Bool {
  every at, message in messages { is_within(message, seen[at % 8]) }
}

spec fn word_at(message: u64, lowest_bit: Int) -> u16 {
  require -1000 <= lowest_bit <= 1000

  u16.wrap(message.rotate_right(lowest_bit & 63))
}

// Sixteen coordinates of the pattern that a number selects.
spec fn sixteen_of(code: Code, number: u16, first: Int) -> u16 {
  require first == 0 or first == 16

  u16.wrap(code.pattern(number & number_mask(code)) >> first)
}

spec fn are_tables(code: Code, first: Int, tables: PatternTables) -> Bool {
  require first == 0 or first == 16

  every t in 0..code.generator_count.ceil_div(4) {
    every nibble in 0..16 {
      tables[t][nibble] == sixteen_of(code, u16(nibble << (4 * t)), first)
    }
  }
}

spec fn lowest_nibbles(number: u16, count: Int) -> u16 {
  if 0 <= count < 4 { number & ((u16(1) << (4 * count)) - 1) } else { number }
}

proof fn another_nibble_selects(code: Code, number: u16, t: Int, first: Int) {
  require 0 <= t < 4, first == 0 or first == 16

  spec nibble = u16(Int((number >> (4 * t)) & 15) << (4 * t))
  spec added = if 4 * t < code.generator_count { sixteen_of(code, nibble, first) } else { 0 }
  claim sixteen_of(code, lowest_nibbles(number, t + 1), first)
    == sixteen_of(code, lowest_nibbles(number, t), first) ^ added

  spec mask = number_mask(code)
  spec earlier = lowest_nibbles(number, t) & mask
  prove lowest_nibbles(number, t + 1) & mask == earlier ^ (nibble & mask)
  prove 4 * t < code.generator_count or nibble & mask == 0
  numbers_add_as_patterns_do(code, earlier, nibble & mask)
  sixteens_add(code.pattern(earlier), code.pattern(nibble & mask), first)
}

proof fn sixteens_add(a: Pattern, b: Pattern, first: Int) {
  require first == 0 or first == 16
  claim u16.wrap((a ^ b) >> first) == u16.wrap(a >> first) ^ u16.wrap(b >> first) by bits
}

spec fn pattern_of(code: Code, grid: Grid, message: u64) -> Pattern {
  require messages_fit(code, grid)

  code.pattern(u16.wrap(message >> (code.dimension * grid.digit_bits)) & number_mask(code))
}

spec fn are_patterns(
  code: Code,
  grid: Grid,
  block: MessageBlock,
  first: Int,
  patterns: Row,
) -> Bool {
  require messages_fit(code, grid), first == 0 or first == 16

  every k in 0..lanes {
    patterns[k] == u16.wrap(pattern_of(code, grid, block[point_in_lane(k)]) >> first)
  }
}

proof fn words_have_the_numbers(
  code: Code,
  grid: Grid,
  block: MessageBlock,
  first: Int,
  patterns: Row,
) {
  spec lowest_bit = code.dimension * grid.digit_bits

  require messages_fit(code, grid), first == 0 or first == 16
  require every k in 0..lanes {
    patterns[k] == sixteen_of(code, word_at(block[point_in_lane(k)], lowest_bit), first)
  }

  claim are_patterns(code, grid, block, first, patterns)

  prove every k in 0..lanes {
    patterns[k] == u16.wrap(pattern_of(code, grid, block[point_in_lane(k)]) >> first)
  } by {
    rotating_keeps_a_field(block[point_in_lane(k)], lowest_bit, code.generator_count)
  }
}

proof fn rotating_keeps_a_field(message: u64, lowest_bit: Int, field_bits: Int) {
  require lowest_bit >= 0, 1 <= field_bits <= 16, lowest_bit + field_bits <= 64

  spec mask = u16((1 << field_bits) - 1)
  claim word_at(message, lowest_bit) & mask == u16.wrap(message >> lowest_bit) & mask by bits
}

// A word whose highest bits are digit i of the last few of a message.
spec fn digits_at(message: u64, bits: Int, last_few: Int, i: Int) -> u16 {
  require 0 <= bits <= 15, 0 <= last_few <= max_dimension, 0 <= i < 8
  decreases i

  if i % 4 == 0 or bits > 4 {
    word_at(message, (last_few - i) * bits - 16)
  } else {
    digits_at(message, bits, last_few, i - 1) <<% bits
  }
}

proof fn a_word_has_a_digit(message: u64, end: Int, bits: Int, shift: Int) {
  require bits >= 0, 0 <= shift < 16, shift + bits <= min(end, 16), end < 64, bits <= 15

  spec digit = (message >> (end - shift - bits)) & u64((1 << bits) - 1)
  claim (word_at(message, end - 16) <<% shift) & ~(u16.max_value() >> bits) == digit << (16 - bits)

  the_top_of_a_word_is_a_field(message, end, shift + bits)
  a_field_ends_in_a_digit(
    word_at(message, end - 16),
    message >> (end - (shift + bits)),
    bits,
    shift,
  )
}

proof fn the_top_of_a_word_is_a_field(message: u64, end: Int, field_bits: Int) {
  require 0 <= field_bits <= min(end, 16), end < 64
  claim u64(word_at(message, end - 16)) >> (16 - field_bits)
    == (message >> (end - field_bits)) & ((u64(1) << field_bits) - 1)

  if end >= 16 {
    a_field_is_within_the_message(message, end - 16, field_bits)
  } else {
    a_field_is_at_its_bottom(message, end, field_bits)
  }
}

proof fn a_field_is_within_the_message(message: u64, turn: Int, field_bits: Int) {
  require 0 <= turn < 48, 0 <= field_bits <= 16
  claim u64(u16.wrap(message.rotate_right(turn))) >> (16 - field_bits)
    == (message >> (turn + 16 - field_bits)) & ((u64(1) << field_bits) - 1)

  spec rest = message >> turn
  prove u16.wrap(message.rotate_right(turn)) == u16.wrap(rest) by bits
}

proof fn a_field_is_at_its_bottom(message: u64, end: Int, field_bits: Int) {
  require 0 <= field_bits <= end < 16
  claim u64(u16.wrap(message.rotate_right(end + 48))) >> (16 - field_bits)
    == (message >> (end - field_bits)) & ((u64(1) << field_bits) - 1) by bits
}

proof fn a_field_ends_in_a_digit(word: u16, rest: u64, bits: Int, shift: Int) {
  require 0 <= bits <= 15, 0 <= shift < 16, shift + bits <= 16
  require u64(word) >> (16 - (shift + bits)) == rest & ((u64(1) << (shift + bits)) - 1)
  claim (word <<% shift) & ~(u16.max_value() >> bits)
    == (rest & u64((1 << bits) - 1)) << (16 - bits)
}

proof fn transposing_puts_points_together(
  code: Code,
  grid: Grid,
  block: MessageBlock,
  first: Int,
  columns: Tile,
  tile: Tile,
) {
  spec count = min(8, code.dimension - first)

  require every i in 0..count {
    every k in 0..lanes {
      columns[i][k] == sample_of(code, grid, block[point_in_lane(k)], first + i)
    }
  }

  require every r in 0..8 {
    every k in 0..lanes { tile[r][k] == columns[k % 8][k / 8 * 8 + r] }
  }

  claim is_tile(code, grid, block, first, tile)
}

proof fn shifts_add_up(message: u64, bits: Int, last_few: Int, i: Int) {
  require 0 <= bits <= 4, 0 <= last_few <= max_dimension, 0 <= i < 8
  claim digits_at(message, bits, last_few, i)
    == word_at(message, (last_few - (i - i % 4)) * bits - 16) <<% (i % 4 * bits)

  if i % 4 > 0 {
    shifts_add_up(message, bits, last_few, i - 1)
    spec word = word_at(message, (last_few - (i - i % 4)) * bits - 16)
    prove (word <<% ((i - 1) % 4 * bits)) <<% bits == word <<% (i % 4 * bits)
  }
}

proof fn the_highest_bits_make_a_sample(code: Code, grid: Grid, message: u64, first: Int, i: Int) {
  spec bits = grid.digit_bits

  require messages_fit(code, grid),
    first >= 0,
    first % 8 == 0,
    0 <= i < 8,
    first + i < code.dimension

  spec even = digits_at(message, bits, code.dimension - first, i) & ~(u16.max_value() >> bits)
  spec parities = u16.wrap(pattern_of(code, grid, message) >> (first / 16 * 16))
  claim sample_of(code, grid, message, first + i)
    == if parities & (u16(1) << ((first + i) % 16)) == 0 { even } else { even +% u16(grid.step()) }

  spec after = code.dimension - 1 - (first + i)
  spec digit = (message >> (after * bits)) & u64((1 << bits) - 1)
  spec shifts = if bits > 4 { 0 } else { i % 4 }
  spec end = (code.dimension - first - (i - shifts)) * bits
  if bits <= 4 { shifts_add_up(message, bits, code.dimension - first, i) }

  a_word_has_a_digit(message, end, bits, shifts * bits)
  prove even == digit << (16 - bits)
  sixteen_have_the_bit(pattern_of(code, grid, message), first + i)
}

proof fn sixteen_have_the_bit(pattern: Pattern, i: Int) {
  require 0 <= i < max_dimension
  claim (u16.wrap(pattern >> (i / 16 * 16)) & (u16(1) << (i % 16)) != 0) == is_set(pattern, i)
}

// The tile has the coordinates from `first` on, as they lie in memory.
spec fn is_tile(code: Code, grid: Grid, block: MessageBlock, first: Int, tile: Tile) -> Bool {
  opaque
  every point in 0..lanes {
    every i in 0..min(8, code.dimension - first) {
      tile[point / 4][8 * (point % 4) + i] == sample_of(code, grid, block[point], first + i)
    }
  }
}

proof fn a_tile_has_a_sample(
  code: Code,
  grid: Grid,
  block: MessageBlock,
  first: Int,
  tile: Tile,
  point: Int,
  i: Int,
) {
  require is_tile(code, grid, block, first, tile),
    0 <= point < lanes,
    0 <= first <= i < min(first + 8, code.dimension)
  claim tile[point / 4][8 * (point % 4) + (i - first)]
    == sample_at(code, grid, block, point * code.dimension + i)
}

// Each point has its coordinates from `first` on, and the first few points have eight more.
spec fn are_stored(
  code: Code,
  grid: Grid,
  block: MessageBlock,
  first: Int,
  count: Int,
  points: [Sample],
) -> Bool {
  points.size == lanes * max_dimension and every at in 0..lanes * code.dimension {
    at % code.dimension < (if at / code.dimension < count { first - 8 } else { first })
      or points[at] == sample_at(code, grid, block, at)
  }
}

proof fn points_are_appended(
  code: Code,
  grid: Grid,
  block: MessageBlock,
  count: Int,
  points: [Sample],
  before: [Sample],
) {
  spec size = count * code.dimension

  require 0 <= count <= lanes, are_stored(code, grid, block, 0, 0, points)

  claim 0 <= size <= lanes * code.dimension
  claim has_samples(code, grid, block[..count], size, before, before + points[..size])
}
