// Encodes a batch, 32 points at a time.

import ./code { Code, max_dimension }
import ./grid { Grid, Sample }
import ./rows { Row, Tile, lanes, point_in_lane, transposed }

type Block = [u64; lanes]

// A rough estimate, which only decides how a batch is shared between cores. Longer points take
// the slower way, and their batches outgrow a core's cache.
pub fn ns_for_each_block(code: Code) -> Int {
  if code.dimension <= 16 { 2 + code.dimension } else { 6 * code.dimension }
}

// Appends the points of some messages. Returns every bit that's set in any message, so that the
// caller can check them all at once. The point of one that's too large is meaningless.
pub fn encode(code: Code, grid: Grid, messages: [u64], edit out: List<Sample>) -> u64 {
  whole = messages.size.round_down(lanes)
  seen = match code.dimension {
    4 => encode_blocks<4>(code, grid, messages[..whole], edit out)
    7 => encode_blocks<7>(code, grid, messages[..whole], edit out)
    8 => encode_blocks<8>(code, grid, messages[..whole], edit out)
    16 => encode_blocks<16>(code, grid, messages[..whole], edit out)
    else => return encode_any(code, grid, messages, edit out)
  }

  if whole == messages.size { return seen }
  seen | encode_any(code, grid, messages[whole..], edit out)
}

// With a fixed dimension, the samples can be shuffled into place without leaving the registers.
simd fn encode_blocks<n>(code: Code, grid: Grid, messages: [u64], edit out: List<Sample>) -> u64 {
  tables = pattern_tables(code, 0)
  var seen = [u64(0); 8]
  for at in 0..messages.size / lanes {
    block = load_block(messages[at * lanes..][..lanes], edit seen)
    patterns = patterns_of(code, tables, word_of(block, n * grid.digit_bits))
    var tiles = [[[u16(0); lanes]; 8]; (n + 7) / 8]
    for t in 0..(n + 7) / 8 { tiles[t] = tile_of(grid, block, patterns, n, 8 * t) }

    for j in 0..n {
      var row: Row = [0; lanes]
      for k in 0..lanes {
        (point, i) = ((lanes * j + k) / n, (lanes * j + k) % n)
        row[k] = tiles[i / 8][point / 4][8 * (point % 4) + i % 8]
      }

      out.extend(row)
    }
  }

  all_bits(seen)
}

simd fn encode_any(code: Code, grid: Grid, messages: [u64], edit out: List<Sample>) -> u64 {
  dimension = code.dimension
  tables = [pattern_tables(code, 0), pattern_tables(code, 16)]
  var seen = [u64(0); 8], padded: Block = [0; lanes], points = [u16(0); lanes * max_dimension]
  for some_messages in messages.chunks(lanes) {
    if some_messages.size < lanes { padded[..some_messages.size].copy_from(some_messages) }
    block =
      load_block(if some_messages.size < lanes { padded[..] } else { some_messages }, edit seen)
    for j in 0..dimension { out.prefetch(out.size + (2 * dimension + j) * lanes) }
    numbers = word_of(block, dimension * grid.digit_bits)

    // Eight samples are always stored, and any that run into the next point are replaced later.
    for t in reverse 0..dimension.ceil_div(8) {
      patterns = patterns_of(code, tables[t / 2], numbers)
      tile = tile_of(grid, block, patterns, dimension, 8 * t)
      for r in 0..8 {
        for quarter in 0..4 {
          edit samples = points[(4 * r + quarter) * dimension + 8 * t..][..8]
          for i in 0..8 { samples[i] = tile[r][8 * quarter + i] }
        }
      }
    }

    out.extend(points[..some_messages.size * dimension])
  }

  all_bits(seen)
}

inline fn load_block(messages: [u64], edit seen: [u64; 8]) -> Block {
  var block: Block = [0; lanes]
  for k in 0..lanes { block[k] = messages[k] }
  for j in 0..lanes / 8 {
    for k in 0..8 { seen[k] |= block[8 * j + k] }
  }

  block
}

inline fn all_bits(seen: [u64; 8]) -> u64 {
  var all: u64 = 0
  for bits in seen { all |= bits }
  all
}

// Returns a few coordinates of each point, in the form that they have in memory.
inline fn tile_of(grid: Grid, block: Block, patterns: Row, dimension: Int, first: Int) -> Tile {
  bits = grid.digit_bits
  digit_mask = ~(u16.max_value() >> bits)
  step = u16(grid.step())

  // The next digit is in the highest bits of these, and four fit there unless they're wide.
  var digits: Row = [0; lanes], columns: Tile = [[0; lanes]; 8]
  for i in 0..8 {
    if i % 4 == 0 or bits > 4 {
      digits = word_of(block, (dimension - first - i) * bits - 16)
    } else {
      for k in 0..lanes { digits[k] <<%= bits }
    }

    parity_mask = u16(1) << ((first + i) % 16)
    for k in 0..lanes {
      even = digits[k] & digit_mask
      columns[i][k] = if patterns[k] & parity_mask == 0 { even } else { even +% step }
    }
  }

  transposed(columns)
}

// Returns 16 bits of each message, from this one up and wrapping around, in the lanes that
// `transposed` needs. Narrowing them in two steps lets each step be one shuffle.
inline fn word_of(block: Block, lowest_bit: Int) -> Row {
  var rotated: Block = [0; lanes], words = [u16(0); 4 * lanes], word: Row = [0; lanes]
  for k in 0..lanes { rotated[k] = block[k].rotate_right(lowest_bit & 63) }
  for j in 0..4 {
    for k in 0..lanes {
      words[lanes * j + k] = u16.wrap(rotated[8 * j + k / 4] >> (16 * (k % 4)))
    }
  }

  var pairs = [[u16(0); lanes]; 2]
  for j in 0..2 {
    for k in 0..lanes {
      pairs[j][k] = words[2 * lanes * j + 4 * (point_in_lane(k) % 16)]
    }
  }

  for k in 0..lanes {
    word[k] = if k % 8 < 4 { pairs[0][k] } else { pairs[1][k] }
  }

  word
}

// For each four bits of a pattern's number, 16 coordinates of the patterns that they select. Bits
// beyond the last generator are ignored.
type PatternTables = [[u16; 16]; 4]

fn pattern_tables(code: Code, first: Int) -> PatternTables {
  var tables: PatternTables = [[0; 16]; 4]
  for t in 0..code.generator_count.ceil_div(4) {
    for nibble in 0..16 {
      tables[t][nibble] =
        u16.wrap(code.patterns[(nibble << (4 * t)) & (code.patterns.size - 1)] >> first)
    }
  }

  tables
}

inline fn patterns_of(code: Code, tables: PatternTables, numbers: Row) -> Row {
  var patterns: Row = [0; lanes]
  for t in 0..4 {
    if t == 0 or 4 * t < code.generator_count {
      table = tables[t]
      for k in 0..lanes { patterns[k] ^= table[Int((numbers[k] >> (4 * t)) & 15)] }
    }
  }

  patterns
}
