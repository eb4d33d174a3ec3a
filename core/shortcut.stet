// Decodes a batch with all of its work in registers, for the codes of 4, 7, 8 and 16 coordinates
// that have a regular structure. Points that end in a tie are left to batch.stet.
//
// D4, E8 and the Reed-Muller (16, 5) code have a row of a Hadamard matrix in both halves of each
// pattern, and either half can be flipped. So a small transform of each half prices them all. E7 is
// E8 with a first coordinate that's always 0, and Zn only has to round each sample.
//
// A shortcut is only used if the sums fit its lanes, so a wrapping operator here is either on a
// sample, or on a signed number that's kept in a u16.

part proofs/halves, proofs/hadamard

import ./code { Code, Pattern, e8_patterns, numbers_add_as_patterns_do }
import ./decoded { Decoded }
import ./grid { Grid, Sample }
import ./point { Block, Point, all_coordinates, is_set }
import ./rows { Row, Tile, lanes, point_in_lane, transposed, zip }

// The parities of half a pattern in the low byte, and the pattern's number in the high one.
type Half = u16

pub data Shortcut {
  is_cubic: Bool,
  number_bits: Int where 1 <= it <= 16,
  hadamard_rows: [Half; 8],
  flips: [Half; 2],
}

// Returns none if there's no shortcut for this code with these levels.
pub fn Shortcut.find(code: Code, grid: Grid) -> Shortcut? {
  claim if result is some(shortcut) { shortcut.is_for(code, grid) }

  if code.dimension is not (4 | 7 | 8 | 16) { return none }
  half_size = code.dimension.ceil_div(2)
  if 2 * half_size * grid.step() > 1 << 16 or grid.digit_bits > 8 { return none }

  var shortcut = Shortcut {
    is_cubic: code.is_cubic(),
    number_bits: code.generator_count,
    hadamard_rows: [0; 8],
    flips: [0; 2],
  }

  if shortcut.is_cubic { return shortcut }

  filler = code.dimension % 2
  if code.patterns.size != (4 * half_size) >> filler { return none }
  ones = (u32(1) << half_size) - 1
  for j in 0..half_size {
    invariant every done in 0..j { is_row(code, shortcut.hadamard_rows[done], done) }

    row = e8_patterns[j] & ones
    shortcut.hadamard_rows[j] = try half_of(code, (row | (row << half_size)) >> filler, row)
  }

  if filler == 0 { shortcut.flips[0] = try half_of(code, ones, ones) }
  shortcut.flips[1] = try half_of(code, (ones << half_size) >> filler, ones)
  shortcut
}

fn half_of(code: Code, pattern: u32, parities: u32) -> Half? {
  proved require parities < 256, code.patterns.size <= 256
  claim if result is some(found) { is_half(code, found, pattern, parities) }

  u16(((try code.patterns.find(pattern)) << 8) | parities)
}

// Appends the answers for some whole blocks. Returns the positions of the points that had ties,
// whose answers may be wrong.
pub fn Shortcut.decode(
  self,
  dimension: Int,
  grid: Grid,
  blocks: [Sample],
  edit out: List<Decoded>,
) -> List<Int> {
  match dimension {
    4 => decode_blocks<4, 2>(self, grid, blocks, edit out)
    7 => decode_blocks<7, 4>(self, grid, blocks, edit out)
    8 => decode_blocks<8, 4>(self, grid, blocks, edit out)
    16 => decode_blocks<16, 8>(self, grid, blocks, edit out)
    else => panic("no shortcut has {dimension} coordinates")
  }
}

// The best pattern for each point, and half of how much more the next best one's distances are.
data Winners { halves: [Row; 2], numbers: Row, leads: Row }

// A block's answers, in the order of `answer_at`. A message of up to 32 bits is all in its last
// part. A longer one has its number in the first, and the digits of each half in the others.
data Answers {
  message_parts: [Wide; 3] = [[0; lanes]; 3],
  errors: Wide = [0; lanes],
  margins: Wide = [0; lanes],
  // A bit for each lane whose point has a tie.
  ties: u32 = 0,
}

type Wide = [u32; lanes]

// Where a point of the block ends up, once `zip` has widened its row.
inline fn answer_at(point: Int) -> Int { point / 16 * 16 + point % 4 * 4 + point / 4 % 4 }

// A Decoded can only be stored a field at a time, which takes as long as the vector work does. So
// each block's answers wait for two blocks, and are then stored between the steps of that one,
// where the two kinds of work can overlap.
simd fn decode_blocks<n, half>(
  shortcut: Shortcut,
  grid: Grid,
  blocks: [Sample],
  edit out: List<Decoded>,
) -> List<Int> {
  require 1 <= grid.digit_bits <= 8, n * grid.digit_bits < 64

  var waiting = [Answers {}; 4], tied_blocks = List<(Int, u32)>()
  is_long = n > 8 or shortcut.number_bits + n * grid.digit_bits > 32
  block_count = blocks.size / (n * lanes)
  for block in 0..block_count {
    for j in 0..n { blocks.prefetch(((block + 8) * n + j) * lanes) }
    due = (block - 2) & 3
    if waiting[due].ties != 0 { tied_blocks.push((block - 2, waiting[due].ties)) }

    samples = load_halves<n, half>(blocks[block * n * lanes..][..n * lanes])
    distances = [distances_to_odd(grid, samples[0]), distances_to_odd(grid, samples[1])]
    if block >= 2 { append_eight<n>(grid, is_long, waiting[due], 0, edit out) }

    winners = if shortcut.is_cubic {
      nearest_parities<n, half>(grid, distances)
    } else {
      best_hadamard_row<n, half>(shortcut, grid, distances)
    }

    if block >= 2 { append_eight<n>(grid, is_long, waiting[due], 8, edit out) }
    first = round_half(grid, samples[0], distances[0], winners.halves[0])
    if block >= 2 { append_eight<n>(grid, is_long, waiting[due], 16, edit out) }
    second = round_half(grid, samples[1], distances[1], winners.halves[1])
    if block >= 2 { append_eight<n>(grid, is_long, waiting[due], 24, edit out) }
    finish<n, half>(grid, is_long, winners, first, second, edit waiting[block & 3])
  }

  for block in max(block_count - 2, 0)..block_count {
    tied_blocks.push((block, waiting[block & 3].ties))
    for first in 0..lanes by 8 {
      append_eight<n>(grid, is_long, waiting[block & 3], first, edit out)
    }
  }

  tied_points(tied_blocks)
}

fn tied_points(tied_blocks: [(Int, u32)]) -> List<Int> {
  var points = List<Int>()
  for (block, tied_lanes) in tied_blocks {
    var rest = tied_lanes
    while rest != 0 {
      points.push(block * lanes + point_in_lane(rest.trailing_zeros()))
      rest &= rest - 1
    }
  }

  points
}

inline fn append_eight<n>(
  grid: Grid,
  is_long: Bool,
  answers: Answers,
  first: Int,
  edit out: List<Decoded>,
) {
  if is_long {
    half_bits = (n + 1) / 2 * grid.digit_bits
    for point in first..first + 8 {
      at = answer_at(point)
      number = u64(answers.message_parts[0][at]) <<% (n * grid.digit_bits)
      message = number
        | (u64(answers.message_parts[1][at]) <<% half_bits)
        | u64(answers.message_parts[2][at])
      out.push(Decoded { message, squared_error: answers.errors[at], margin: answers.margins[at] })
    }
  } else {
    for point in first..first + 8 {
      at = answer_at(point)
      message = answers.message_parts[2][at]
      out.push(Decoded { message, squared_error: answers.errors[at], margin: answers.margins[at] })
    }
  }
}

// Returns a row for each coordinate. If there's an odd number, a row of zeros goes first.
inline fn load_halves<n, half>(block: [Sample]) -> [[Row; half]; 2] {
  require block.size == n * lanes

  var halves = [[[u16(0); lanes]; half]; 2]
  for eighth in 0..(n + 7) / 8 {
    var tile: Tile = [[0; lanes]; 8]
    for r in 0..8 {
      if n >= 8 {
        for k in 0..lanes { tile[r][k] = block[(4 * r + k / 8) * n + 8 * eighth + k % 8] }
      } else {
        // The load is moved back where it would run past the block.
        start = min(4 * r * n, (n - 1) * lanes)
        var loaded: Row = [0; lanes]
        for k in 0..lanes { loaded[k] = block[start + k] }
        for k in 0..lanes {
          tile[r][k] = loaded[(4 * r + k / 8) * n - start + min(max(k % 8 - n % 2, 0), n - 1)]
        }
      }
    }

    columns = transposed(tile)
    for i in 0..min(8, 2 * half) {
      at = 8 * eighth + i
      if at >= n % 2 { halves[at / half][at % half] = columns[i] }
    }
  }

  halves
}

inline fn distances_to_odd<half>(grid: Grid, samples: [Row; half]) -> [Row; half] {
  step = u16(grid.step())
  var distances = [[u16(0); lanes]; half]
  for i in 0..half {
    for k in 0..lanes {
      distances[i][k] = size_of((samples[i][k] & (step +% step -% 1)) -% step)
    }
  }

  distances
}

// The next best pattern of Zn has the other parity for the sample that's nearest to halfway.
inline fn nearest_parities<n, half>(grid: Grid, distances: [[Row; half]; 2]) -> Winners {
  halfway = u16(grid.step() / 2)
  var halves = [[u16(0); lanes]; 2], numbers: Row = [0; lanes], leads: Row = [halfway; lanes]
  for i in n % 2..2 * half {
    for k in 0..lanes {
      leaning = distances[i / half][i % half][k] -% halfway
      halves[i / half][k] |= sign_of(leaning) & (u16(1) << (i % half))
      leads[k] = min(leads[k], size_of(leaning))
    }
  }

  for k in 0..lanes {
    numbers[k] = (halves[0][k] | (halves[1][k] <<% half)) >> (n % 2)
  }

  Winners { halves, numbers, leads }
}

inline fn best_hadamard_row<n, half>(
  shortcut: Shortcut,
  grid: Grid,
  distances: [[Row; half]; 2],
) -> Winners {
  // Each of these is how much nearer a half is to one row of the matrix than to its complement.
  gaps = [hadamard_gaps(grid, distances[0]), hadamard_gaps(grid, distances[1])]
  var best: Row = [0; lanes], second: Row = [0; lanes], winning_row: Row = [0; lanes]
  var winning_gaps = [gaps[0][0], gaps[1][0]]
  for j in 0..half {
    for k in 0..lanes {
      // E7's first half can't be flipped, so its gap counts as it is, plus enough to be positive.
      first = if n % 2 == 0 { size_of(gaps[0][j][k]) } else { gaps[0][j][k] +% (1 << 14) }
      score = first +% size_of(gaps[1][j][k])
      if j > 0 {
        is_better = score > best[k]
        winning_gaps[0][k] = if is_better { gaps[0][j][k] } else { winning_gaps[0][k] }
        winning_gaps[1][k] = if is_better { gaps[1][j][k] } else { winning_gaps[1][k] }
        winning_row[k] = if is_better { shortcut.hadamard_rows[j] } else { winning_row[k] }
        second[k] = if j == 1 { min(score, best[k]) } else { max(second[k], min(score, best[k])) }
      }

      best[k] = if j == 0 { score } else { max(best[k], score) }
    }
  }

  var halves = [winning_row, winning_row], numbers: Row = [0; lanes], leads: Row = [0; lanes]
  for k in 0..lanes { leads[k] = (best[k] -% second[k]) >> 1 }
  for side in n % 2..2 {
    for k in 0..lanes {
      halves[side][k] ^= sign_of(winning_gaps[side][k]) & shortcut.flips[side]
      leads[k] = min(leads[k], size_of(winning_gaps[side][k]))
    }
  }

  for k in 0..lanes {
    numbers[k] = (halves[0][k] ^ halves[1][k] ^ winning_row[k]) >> 8
  }

  Winners { halves, numbers, leads }
}

// Transforms how far each distance is beyond half a step. Only the first sum notices that offset.
inline fn hadamard_gaps<half>(grid: Grid, distances: [Row; half]) -> [Row; half] {
  var gaps = butterflies(distances)
  if half >= 4 { gaps = butterflies(gaps) }
  if half >= 8 { gaps = butterflies(gaps) }
  for k in 0..lanes { gaps[0][k] -%= u16.wrap(half / 2 * grid.step()) }
  gaps
}

inline fn butterflies<half>(x: [Row; half]) -> [Row; half] {
  var y = [[u16(0); lanes]; half]
  for i in 0..half / 2 {
    for k in 0..lanes {
      y[i][k] = x[2 * i][k] +% x[2 * i + 1][k]
      y[i + half / 2][k] = x[2 * i][k] -% x[2 * i + 1][k]
    }
  }

  y
}

// The digits are in the highest bits of `raised`. The errors are in the order of `answer_at`.
data Rounding<half> { raised: [Row; half], errors: Wide, farthest: Row }

inline fn round_half<half>(
  grid: Grid,
  samples: [Row; half],
  to_odd: [Row; half],
  parities: Row,
) -> Rounding<half> {
  step = u16(grid.step())
  var raised = [[u16(0); lanes]; half], distances = [[u16(0); lanes]; half]
  var errors: Wide = [0; lanes], farthest: Row = [0; lanes]
  for i in 0..half {
    for k in 0..lanes {
      is_even = parities[k] & (u16(1) << i) == 0
      raised[i][k] = if is_even { samples[i][k] +% step } else { samples[i][k] }
      distances[i][k] = if is_even { step -% to_odd[i][k] } else { to_odd[i][k] }
      farthest[k] = if i == 0 { distances[i][k] } else { max(farthest[k], distances[i][k]) }
    }
  }

  for pair in 0..half / 2 {
    for side in 0..2 {
      both = zip(distances[2 * pair], distances[2 * pair + 1], side)
      for k in 0..lanes / 2 {
        errors[16 * side + k] +%= u32.wrap(square(both[2 * k]) +% square(both[2 * k + 1]))
      }
    }
  }

  Rounding { raised, errors, farthest }
}

inline fn finish<n, half>(
  grid: Grid,
  is_long: Bool,
  winners: Winners,
  first: Rounding<half>,
  second: Rounding<half>,
  edit answers: Answers,
) {
  step = u16(grid.step())
  var leads: Row = [0; lanes], ties: u32 = 0
  for k in 0..lanes {
    room = step -% max(first.farthest[k], second.farthest[k])
    leads[k] = min(winners.leads[k], room +% room)
  }

  for k in 0..lanes {
    ties |= if leads[k] == 0 { u32(1) << k } else { 0 }
  }

  answers.ties = ties
  wide_leads = joined([0; lanes], leads)
  for k in 0..lanes {
    answers.margins[k] = wide_leads[k] <<% (16 - grid.digit_bits)
  }

  for k in 0..lanes { answers.errors[k] = first.errors[k] +% second.errors[k] }

  numbers = joined([0; lanes], winners.numbers)
  if is_long {
    answers.message_parts[0] = numbers
    answers.message_parts[1] = digits_of<half, half / 2>(grid, first.raised, first.raised)
    answers.message_parts[2] = digits_of<half, half / 2>(grid, second.raised, second.raised)
  } else {
    digits = digits_of<half, half>(grid, first.raised, second.raised)
    for k in 0..lanes {
      answers.message_parts[2][k] = (numbers[k] <<% (n * grid.digit_bits)) | digits[k]
    }
  }
}

// Packs the first few digits of `high`, and then as many from the end of `low`. That's done in
// 16-bit lanes for as long as it can be, since wider ones take twice the instructions.
inline fn digits_of<half, count>(grid: Grid, high: [Row; half], low: [Row; half]) -> Wide {
  bits = grid.digit_bits
  mask = ~(u16.max_value() >> bits)
  spare_bits = 16 - count * bits
  var upper: Row = [0; lanes], lower: Row = [0; lanes]
  for i in 0..count {
    for k in 0..lanes {
      upper[k] = (if i == 0 { 0 } else { upper[k] >> bits }) | (high[count - 1 - i][k] & mask)
      lower[k] = (if i == 0 { 0 } else { lower[k] >> bits }) | (low[half - 1 - i][k] & mask)
    }
  }

  for k in 0..lanes { upper[k] >>= spare_bits }
  var digits = joined(upper, lower)
  for k in 0..lanes { digits[k] >>= spare_bits }
  digits
}

// The result is in the order of `answer_at`.
inline fn joined(high: Row, low: Row) -> [u32; lanes] {
  var wide = [u32(0); lanes]
  for side in 0..2 {
    both = zip(low, high, side)
    for k in 0..lanes / 2 {
      wide[16 * side + k] = u32(both[2 * k]) | (u32(both[2 * k + 1]) << 16)
    }
  }

  wide
}

inline fn square(n: u16) -> i32 { i32(i16.wrap(n)) * i32(i16.wrap(n)) }

inline fn size_of(signed: u16) -> u16 { i16.wrap(signed).abs() }

// All ones if it's negative.
inline fn sign_of(signed: u16) -> u16 { u16.wrap(i16.wrap(signed) >> 15) }
