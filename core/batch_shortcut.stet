// Decodes a batch with all of its work in registers, for the codes of 4, 7, 8 and 16 coordinates
// that have a regular structure. Points that end in a tie are left to batch.stet.
//
// This is only used if the sums fit its lanes, so a wrapping operator here is either on a sample,
// or on a signed number that's kept in a u16.

// Each part has one job. `decode_block`, below, takes a block through them.
part batch_shortcut/recognize
part batch_shortcut/load
part batch_shortcut/cubic
part batch_shortcut/hadamard
part batch_shortcut/round
part batch_shortcut/messages
part batch_shortcut/waiting

part proofs/halves, proofs/hadamard, proofs/cubic, proofs/lanes, proofs/waiting

import ./code { Code, Pattern, e8_patterns, numbers_add_as_patterns_do }
import ./decoded { Decoded }
import ./grid { Grid, Sample, distance_to_odd }
import ./point {
  Block, Point, all_coordinates, bits_go_one_by_one, digits_fit, farthest_is_the_most,
  high_bits_give_the_digit, is_set, low_bits_give_the_distance, messages_fit, point_of,
  runs_of_digits_join, squares_are_limited, to_odd_in_16_bits,
}
import ./rows { Row, Tile, lanes, point_in_lane, transposed, zip }

// The parities of half a pattern in the low byte, and the pattern's number in the high one.
type Half = u16

pub data BatchShortcut {
  is_cubic: Bool,
  number_bits: Int where 1 <= it <= 16,
  hadamard_rows: [Half; 8],
  flips: [Half; 2],
}

// The cheapest pattern for each point, as the parities of its two halves, and its lead.
data WinningHalves { halves: [Row; 2], numbers: Row, leads: Row }

type Wide = [u32; lanes]

// Appends the answers for some whole blocks. Returns the positions of the points that had ties,
// whose answers may be wrong.
pub fn BatchShortcut.decode(
  self,
  code: Code,
  grid: Grid,
  blocks: [Sample],
  edit out: List<Decoded>,
) -> List<Int> {
  spec count = blocks.size / code.dimension
  proved require @is_for(code, grid),
    messages_fit(code, grid),
    blocks.size % (code.dimension * lanes) == 0
  claim never panics
  claim has_answers_but(code, grid, blocks, count, result, old out, out)

  match code.dimension {
    4 => decode_blocks<4, 2>(self, grid, blocks, edit out, proof_only(code))
    7 => decode_blocks<7, 4>(self, grid, blocks, edit out, proof_only(code))
    8 => decode_blocks<8, 4>(self, grid, blocks, edit out, proof_only(code))
    16 => decode_blocks<16, 8>(self, grid, blocks, edit out, proof_only(code))
    else => panic("no shortcut has {code.dimension} coordinates")
  }
}

// Leaves a block's answers to wait, and appends those that have waited long enough.
inline fn decode_block<n, half>(
  shortcut: BatchShortcut,
  grid: Grid,
  is_long: Bool,
  points: [Sample],
  at: Size,
  edit waiting: [Answers; 4],
  edit out: List<Decoded>,
  block: ProofOnly<Block>,
) {
  proved require shortcut.decodes(block, n, half),
    block.grid == grid,
    has_samples(block, points),
    is_long == needs_long(block)
  claim never panics
  claim waiting[at & 3].are_for(block, is_long)
    and waiting[(at - 1) & 3] == (old waiting)[(at - 1) & 3]
  claim (old waiting)[(at - 2) & 3].are_appended(
    n,
    grid,
    is_long,
    if at >= 2 { lanes } else { 0 },
    old out,
    out,
  )

  due = (at - 2) & 3
  start: ProofOnly<List<Decoded>> = proof_only(out)
  samples = load_halves<n, half>(points, block)
  distances = [distances_to_odd(grid, samples[0]), distances_to_odd(grid, samples[1])]
  proof low_bits_give_the_distances(block, 0, samples[0], distances[0])
  if at >= 2 {
    append_eight<n>(grid, is_long, waiting[due], 0, edit out, start)
  }

  winners = if shortcut.is_cubic {
    nearest_parities<n, half>(grid, distances, block)
  } else {
    best_hadamard_row<n, half>(shortcut, grid, distances, block)
  }

  if at >= 2 {
    append_eight<n>(grid, is_long, waiting[due], 8, edit out, start)
  }

  first =
    round_half(grid, samples[0], distances[0], winners.halves[0], proof_only(halves_of(block, 0)))
  if at >= 2 {
    append_eight<n>(grid, is_long, waiting[due], 16, edit out, start)
  }

  second =
    round_half(grid, samples[1], distances[1], winners.halves[1], proof_only(halves_of(block, 1)))
  if at >= 2 {
    append_eight<n>(grid, is_long, waiting[due], 24, edit out, start)
  }

  finish<n, half>(grid, is_long, winners, first, second, edit waiting[at & 3], block)
}

// Where a point of the block ends up, once `zip` has widened its row.
inline fn answer_at(point: Int) -> Int { point / 16 * 16 + point % 4 * 4 + point / 4 % 4 }

// The result is in the order of `answer_at`.
inline fn joined(high: Row, low: Row) -> [u32; lanes] {
  claim every at in 0..lanes {
    result[at] == low[lane_at(at)] + (Int(high[lane_at(at)]) << 16)
  }

  var wide = [u32(0); lanes]
  for side in 0..2 {
    both = zip(low, high, side)
    for k in 0..lanes / 2 {
      wide[16 * side + k] = u32(both[2 * k]) | (u32(both[2 * k + 1]) << 16)
    }
  }

  wide
}

inline fn size_of(signed: u16) -> u16 { i16.wrap(signed).abs() }

// All ones if it's negative.
inline fn sign_of(signed: u16) -> u16 { u16.wrap(i16.wrap(signed) >> 15) }
