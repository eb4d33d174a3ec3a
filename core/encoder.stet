// Encodes a batch, 32 points at a time.

part proofs/encoder

import ./code { Code, Pattern, max_dimension, numbers_add_as_patterns_do }
import ./grid { Grid, Sample }
import ./point { is_set, messages_fit }
import ./rows { Row, Tile, lanes, point_in_lane, transposed }

type MessageBlock = [u64; lanes]

// A rough estimate, which only decides how a batch is shared between cores. Longer points take
// the slower way, and their batches outgrow a core's cache.
pub fn ns_for_each_block(code: Code) -> Int {
  if code.dimension <= 16 { 2 + code.dimension } else { 6 * code.dimension }
}

// Appends the points of some messages. Returns every bit that's set in any message, so that the
// caller can check them all at once. The point of one that's too large is meaningless.
pub fn encode(code: Code, grid: Grid, messages: [u64], edit out: List<Sample>) -> u64 {
  proved require messages_fit(code, grid)
  claim never panics
  claim has_samples(code, grid, messages, messages.size * code.dimension, old out, out)
  claim every message in messages { message <= result }

  whole = messages.size.round_down(lanes)
  seen = match code.dimension {
    4 => encode_blocks<4>(code, grid, messages[..whole], edit out)
    7 => encode_blocks<7>(code, grid, messages[..whole], edit out)
    8 => encode_blocks<8>(code, grid, messages[..whole], edit out)
    16 => encode_blocks<16>(code, grid, messages[..whole], edit out)
    else => return encode_any(code, grid, messages, edit out)
  }

  if whole == messages.size { return seen }
  spec between = out
  seen_later = encode_any(code, grid, messages[whole..], edit out)
  proof samples_are_joined(code, grid, messages, whole, messages.size, old out, between, out)
  seen | seen_later
}

// With a fixed dimension, the samples can be shuffled into place without leaving the registers.
simd fn encode_blocks<n>(code: Code, grid: Grid, messages: [u64], edit out: List<Sample>) -> u64 {
  proved require messages_fit(code, grid), code.dimension == n, messages.size % lanes == 0
  claim never panics
  claim has_samples(code, grid, messages, messages.size * n, old out, out)
  claim every message in messages { message <= result }

  tables = pattern_tables(code, 0)
  var seen = [u64(0); 8]
  for at in 0..messages.size / lanes {
    invariant has_samples(code, grid, messages[..at * lanes], at * lanes * n, old out, out)
    invariant are_seen(messages[..at * lanes], seen)

    spec before = out
    block = load_block(messages[at * lanes..][..lanes], edit seen)
    append_block<n>(code, grid, tables, block, edit out)
    proof samples_are_joined(
      code,
      grid,
      messages,
      at * lanes,
      (at + 1) * lanes,
      old out,
      before,
      out,
    )
  }

  all_bits(seen)
}

inline fn append_block<n>(
  code: Code,
  grid: Grid,
  tables: PatternTables,
  block: MessageBlock,
  edit out: List<Sample>,
) {
  proved require messages_fit(code, grid), code.dimension == n, are_tables(code, 0, tables)
  claim never panics
  claim has_samples(code, grid, block, lanes * n, old out, out)

  patterns = patterns_of(code, tables, word_of(block, n * grid.digit_bits), proof_only(0))
  proof words_have_the_numbers(code, grid, block, 0, patterns)
  var tiles = [[[u16(0); lanes]; 8]; (n + 7) / 8]
  for t in 0..(n + 7) / 8 {
    invariant every done in 0..t { is_tile(code, grid, block, 8 * done, tiles[done]) }

    tiles[t] = tile_of(proof_only(code), grid, block, patterns, n, 8 * t)
  }

  for j in 0..n {
    var row: Row = [0; lanes]
    for k in 0..lanes {
      invariant every done in 0..k { row[done] == sample_at(code, grid, block, lanes * j + done) }

      (point, i) = ((lanes * j + k) / n, (lanes * j + k) % n)
      proof a_tile_has_a_sample(code, grid, block, 8 * (i / 8), tiles[i / 8], point, i)
      row[k] = tiles[i / 8][point / 4][8 * (point % 4) + i % 8]
    }

    out.extend(row)
  }
}

simd fn encode_any(code: Code, grid: Grid, messages: [u64], edit out: List<Sample>) -> u64 {
  proved require messages_fit(code, grid)
  claim never panics
  claim has_samples(code, grid, messages, messages.size * code.dimension, old out, out)
  claim every message in messages { message <= result }

  dimension = code.dimension
  tables = [pattern_tables(code, 0), pattern_tables(code, 16)]
  var seen = [u64(0); 8]
  var padded: MessageBlock = [0; lanes]
  var points = [u16(0); lanes * max_dimension]
  for at in 0..messages.size.ceil_div(lanes) {
    spec done = min(at * lanes, messages.size)

    invariant are_seen(messages[..done], seen)

    (first, end) = (at * lanes, min((at + 1) * lanes, messages.size))
    some_messages = messages[first..end]
    if some_messages.size < lanes { padded[..some_messages.size].copy_from(some_messages) }
    spec before = out
    block =
      load_block(if some_messages.size < lanes { padded[..] } else { some_messages }, edit seen)
    for j in 0..dimension { out.prefetch(out.size + (2 * dimension + j) * lanes) }
    store_block(code, grid, tables, block, edit points)
    proof points_are_appended(code, grid, block, end - first, points, out)
    out.extend(points[..some_messages.size * dimension])
    proof samples_are_joined(code, grid, messages, first, end, old out, before, out)
  }

  all_bits(seen)
}

type Points = [Sample; lanes * max_dimension]

inline fn store_block(
  code: Code,
  grid: Grid,
  tables: [PatternTables; 2],
  block: MessageBlock,
  edit points: Points,
) {
  proved require messages_fit(code, grid),
    are_tables(code, 0, tables[0]),
    are_tables(code, 16, tables[1])
  claim never panics
  claim are_stored(code, grid, block, 0, 0, points)

  dimension = code.dimension
  numbers = word_of(block, dimension * grid.digit_bits)

  // Eight samples are always stored, and any that run into the next point are replaced later.
  for t in reverse 0..dimension.ceil_div(8) {
    // Only a point's last eight can run on, and those are stored first.
    invariant are_stored(code, grid, block, 8 * t, 0, points)

    patterns = patterns_of(code, tables[t / 2], numbers, proof_only(t / 2 * 16))
    proof words_have_the_numbers(code, grid, block, t / 2 * 16, patterns)
    tile = tile_of(proof_only(code), grid, block, patterns, dimension, 8 * t)
    for r in 0..8 {
      for quarter in 0..4 {
        // Points are stored in order, so none is run into once it's done.
        invariant are_stored(code, grid, block, 8 * t + 8, 4 * r + quarter, points)

        start = (4 * r + quarter) * dimension + 8 * t
        edit samples = points[start..][..8]
        for i in 0..8 { samples[i] = tile[r][8 * quarter + i] }
      }
    }
  }
}

inline fn load_block(messages: [u64], edit seen: [u64; 8]) -> MessageBlock {
  proved require messages.size == lanes
  claim never panics
  claim result == messages
    and are_seen(result, seen)
    and every k in 0..8 { is_within((old seen)[k], seen[k]) }

  var block: MessageBlock = [0; lanes]
  for k in 0..lanes { block[k] = messages[k] }
  for k in 0..8 {
    seen[k] |= block[k] | block[8 + k] | block[16 + k] | block[24 + k]
  }

  block
}

inline fn all_bits(seen: [u64; 8]) -> u64 {
  claim every bits in seen { bits <= result }

  var all: u64 = 0
  for bits in seen { all |= bits }

  all
}

// Returns a few coordinates of each point, in the form that they have in memory.
inline fn tile_of(
  code: ProofOnly<Code>,
  grid: Grid,
  block: MessageBlock,
  patterns: Row,
  dimension: Int,
  first: Int,
) -> Tile {
  proved require messages_fit(code, grid),
    dimension == code.dimension,
    0 <= first < dimension,
    first % 8 == 0
  proved require are_patterns(code, grid, block, first / 16 * 16, patterns)
  claim never panics
  claim is_tile(code, grid, block, first, result)

  bits = grid.digit_bits
  digit_mask = ~(u16.max_value() >> bits)
  step = u16(grid.step())

  // The next digit is in the highest bits of these, and four fit there unless they're wide.
  var digits: Row = [0; lanes], columns: Tile = [[0; lanes]; 8]
  for i in 0..8 {
    invariant i == 0 or every k in 0..lanes {
      digits[k] == digits_at(block[point_in_lane(k)], bits, dimension - first, i - 1)
    }

    invariant every done in 0..min(i, dimension - first) {
      every k in 0..lanes {
        columns[done][k] == sample_of(code, grid, block[point_in_lane(k)], first + done)
      }
    }

    if i % 4 == 0 or bits > 4 {
      digits = word_of(block, (dimension - first - i) * bits - 16)
    } else {
      for k in 0..lanes { digits[k] <<%= bits }
    }

    prove every k in 0..lanes {
      digits[k] == digits_at(block[point_in_lane(k)], bits, dimension - first, i)
    }

    parity_mask = u16(1) << ((first + i) % 16)
    for k in 0..lanes {
      even = digits[k] & digit_mask
      columns[i][k] = if patterns[k] & parity_mask == 0 { even } else { even +% step }
    }

    prove every k in 0..lanes {
      first + i >= dimension
        or columns[i][k] == sample_of(code, grid, block[point_in_lane(k)], first + i)
    } by {
      if first + i < dimension {
        the_highest_bits_make_a_sample(code, grid, block[point_in_lane(k)], first, i)
      }
    }
  }

  tile = transposed(columns)
  proof transposing_puts_points_together(code, grid, block, first, columns, tile)
  tile
}

// Returns 16 bits of each message, from this one up and wrapping around, in the lanes that
// `transposed` needs. Narrowing them in two steps lets each step be one shuffle.
inline fn word_of(block: MessageBlock, lowest_bit: Int) -> Row {
  proved require -1000 <= lowest_bit <= 1000
  claim every k in 0..lanes { result[k] == word_at(block[point_in_lane(k)], lowest_bit) }

  var rotated: MessageBlock = [0; lanes], words = [u16(0); 4 * lanes], word: Row = [0; lanes]
  for k in 0..lanes { rotated[k] = block[k].rotate_right(lowest_bit & 63) }
  for j in 0..4 {
    for k in 0..lanes {
      invariant every point in 0..8 * j + (k + 3) / 4 {
        words[4 * point] == u16.wrap(rotated[point])
      }

      words[lanes * j + k] = u16.wrap(rotated[8 * j + k / 4] >> (16 * (k % 4)))
    }
  }

  var pairs = [[u16(0); lanes]; 2]
  for j in 0..2 {
    for k in 0..lanes {
      pairs[j][k] = words[2 * lanes * j + 4 * (point_in_lane(k) % 16)]
    }
  }

  for k in 0..lanes {
    word[k] = if k % 8 < 4 { pairs[0][k] } else { pairs[1][k] }
  }

  word
}

// For each four bits of a pattern's number, 16 coordinates of the patterns that they select. Bits
// beyond the last generator are ignored.
type PatternTables = [[u16; 16]; 4]

fn pattern_tables(code: Code, first: Int) -> PatternTables {
  proved require first == 0 or first == 16
  claim never panics
  claim are_tables(code, first, result)

  var tables: PatternTables = [[0; 16]; 4]
  for t in 0..code.generator_count.ceil_div(4) {
    for nibble in 0..16 {
      number = u16(nibble << (4 * t)) & number_mask(code)
      tables[t][nibble] = u16.wrap(code.patterns[number] >> first)
    }
  }

  tables
}

fn number_mask(code: Code) -> u16 { u16(code.patterns.size - 1) }

// The tables have the coordinates from `first` on.
inline fn patterns_of(
  code: Code,
  tables: PatternTables,
  numbers: Row,
  first: ProofOnly<Int>,
) -> Row {
  proved require first == 0 or first == 16, are_tables(code, first, tables)
  claim never panics
  claim every k in 0..lanes { result[k] == sixteen_of(code, numbers[k], first) }

  var patterns: Row = [0; lanes]
  for t in 0..4 {
    invariant every k in 0..lanes {
      patterns[k] == sixteen_of(code, lowest_nibbles(numbers[k], t), first)
    }

    if t == 0 or 4 * t < code.generator_count {
      table = tables[t]
      for k in 0..lanes { patterns[k] ^= table[Int((numbers[k] >> (4 * t)) & 15)] }
    }

    prove every k in 0..lanes {
      patterns[k] == sixteen_of(code, lowest_nibbles(numbers[k], t + 1), first)
    } by {
      another_nibble_selects(code, numbers[k], t, first)
    }
  }

  patterns
}
