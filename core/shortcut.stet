// Decodes a batch with all of its work in registers, for the codes of 4, 7, 8 and 16 coordinates
// that have a regular structure. Points that end in a tie are left to batch.stet.
//
// D4, E8 and the Reed-Muller (16, 5) code have a row of a Hadamard matrix in both halves of each
// pattern, and either half can be flipped. So a small transform of each half prices them all. E7 is
// E8 with a first coordinate that's always 0, and Zn only has to round each sample.
//
// A shortcut is only used if the sums fit its lanes, so a wrapping operator here is either on a
// sample, or on a signed number that's kept in a u16.

part proofs/halves, proofs/hadamard, proofs/cubic, proofs/lanes, proofs/waiting

import ./code { Code, Pattern, e8_patterns, numbers_add_as_patterns_do }
import ./decoded { Decoded }
import ./grid { Grid, Sample }
import ./point {
  Block, Point, all_coordinates, bits_go_one_by_one, digits_fit, farthest_is_the_most,
  high_bits_give_the_digit, is_set, low_bits_give_the_distance, messages_fit, point_of,
  runs_of_digits_join, squares_are_limited, to_odd_in_16_bits,
}
import ./rows { Row, Tile, lanes, point_in_lane, transposed, zip }

// The parities of half a pattern in the low byte, and the pattern's number in the high one.
type Half = u16

pub data Shortcut {
  is_cubic: Bool,
  number_bits: Int where 1 <= it <= 16,
  hadamard_rows: [Half; 8],
  flips: [Half; 2],
}

// Returns none if there's no shortcut for this code with these levels.
pub fn Shortcut.find(code: Code, grid: Grid) -> Shortcut? {
  claim if result is some(shortcut) { shortcut.is_for(code, grid) }

  if code.dimension is not (4 | 7 | 8 | 16) { return none }
  half_size = code.dimension.ceil_div(2)
  if 2 * half_size * grid.step() > 1 << 16 or grid.digit_bits > 8 { return none }

  var shortcut = Shortcut {
    is_cubic: code.is_cubic(),
    number_bits: code.generator_count,
    hadamard_rows: [0; 8],
    flips: [0; 2],
  }

  if shortcut.is_cubic { return shortcut }

  filler = code.dimension % 2
  if code.patterns.size != (4 * half_size) >> filler { return none }
  ones = (u32(1) << half_size) - 1
  for j in 0..half_size {
    invariant every done in 0..j { is_row(code, shortcut.hadamard_rows[done], done) }

    row = e8_patterns[j] & ones
    shortcut.hadamard_rows[j] = try half_of(code, (row | (row << half_size)) >> filler, row)
  }

  if filler == 0 { shortcut.flips[0] = try half_of(code, ones, ones) }
  shortcut.flips[1] = try half_of(code, (ones << half_size) >> filler, ones)
  shortcut
}

fn half_of(code: Code, pattern: u32, parities: u32) -> Half? {
  proved require parities < 256, code.patterns.size <= 256
  claim if result is some(found) { is_half(code, found, pattern, parities) }

  u16(((try code.patterns.find(pattern)) << 8) | parities)
}

// Appends the answers for some whole blocks. Returns the positions of the points that had ties,
// whose answers may be wrong.
pub fn Shortcut.decode(
  self,
  code: Code,
  grid: Grid,
  blocks: [Sample],
  edit out: List<Decoded>,
) -> List<Int> {
  spec count = blocks.size / code.dimension
  proved require @is_for(code, grid),
    messages_fit(code, grid),
    blocks.size % (code.dimension * lanes) == 0
  claim never panics
  claim has_answers_but(code, grid, blocks, count, result, old out, out)

  match code.dimension {
    4 => decode_blocks<4, 2>(self, grid, blocks, edit out, proof_only(code))
    7 => decode_blocks<7, 4>(self, grid, blocks, edit out, proof_only(code))
    8 => decode_blocks<8, 4>(self, grid, blocks, edit out, proof_only(code))
    16 => decode_blocks<16, 8>(self, grid, blocks, edit out, proof_only(code))
    else => panic("no shortcut has {code.dimension} coordinates")
  }
}

// The best pattern for each point, and half of how much more the next best one's distances are.
data Winners { halves: [Row; 2], numbers: Row, leads: Row }

// A block's answers, in the order of `answer_at`. A message of up to 32 bits is all in its last
// part. A longer one has its number in the first, and the digits of each half in the others.
data Answers {
  message_parts: [Wide; 3] = [[0; lanes]; 3],
  errors: Wide = [0; lanes],
  margins: Wide = [0; lanes],
  // A bit for each lane whose point has a tie.
  ties: u32 = 0,
}

type Wide = [u32; lanes]

// Where a point of the block ends up, once `zip` has widened its row.
inline fn answer_at(point: Int) -> Int { point / 16 * 16 + point % 4 * 4 + point / 4 % 4 }

// A Decoded can only be stored a field at a time, which takes as long as the vector work does. So
// each block's answers wait for two blocks, and are then stored between the steps of that one,
// where the two kinds of work can overlap.
simd fn decode_blocks<n, half>(
  shortcut: Shortcut,
  grid: Grid,
  blocks: [Sample],
  edit out: List<Decoded>,
  code: ProofOnly<Code>,
) -> List<Int> {
  require 1 <= grid.digit_bits <= 8, n * grid.digit_bits < 64
  spec batch = Block { code, grid, samples: blocks, first: 0 }
  proved require shortcut.decodes(batch, n, half), blocks.size % (n * lanes) == 0
  claim never panics
  claim has_answers_but(code, grid, blocks, blocks.size / n, result, old out, out)

  var waiting = [Answers {}; 4], tied_blocks = List<(Int, u32)>()
  is_long = n > 8 or shortcut.number_bits + n * grid.digit_bits > 32
  block_count = blocks.size / (n * lanes)
  for at in 0..block_count {
    invariant are_stored(batch, max(at - 2, 0), tied_blocks, old out, out)
    invariant at < 1 or waiting[(at - 1) & 3].are_for(block_at(batch, at - 1), is_long)
    invariant at < 2 or waiting[(at - 2) & 3].are_for(block_at(batch, at - 2), is_long)

    for j in 0..n { blocks.prefetch(((at + 8) * n + j) * lanes) }
    spec (old_out, old_tied, due) = (out, tied_blocks, waiting[(at - 2) & 3])
    ties = waiting[(at - 2) & 3].ties
    if at >= 2 and ties != 0 { tied_blocks.push((at - 2, ties)) }

    samples = blocks[at * n * lanes..][..n * lanes]
    decode_block<n, half>(
      shortcut,
      grid,
      is_long,
      samples,
      at,
      edit waiting,
      edit out,
      proof_only(block_at(batch, at)),
    )
    proof if at >= 2 {
      another_block_is_stored(
        batch,
        at - 2,
        due,
        is_long,
        old_tied,
        tied_blocks,
        old out,
        old_out,
        out,
      )
    }
  }

  for at in max(block_count - 2, 0)..block_count {
    spec (old_out, old_tied) = (out, tied_blocks)
    tied_blocks.push((at, waiting[at & 3].ties))
    for eighth in 0..lanes / 8 {
      append_eight<n>(grid, is_long, waiting[at & 3], 8 * eighth, edit out, proof_only(old_out))
    }

    proof another_block_is_stored(
      batch,
      at,
      waiting[at & 3],
      is_long,
      old_tied,
      tied_blocks,
      old out,
      old_out,
      out,
    )
  }

  tied_points(tied_blocks, proof_only(block_count))
}

// Leaves a block's answers to wait, and appends those that have waited long enough.
inline fn decode_block<n, half>(
  shortcut: Shortcut,
  grid: Grid,
  is_long: Bool,
  points: [Sample],
  at: Size,
  edit waiting: [Answers; 4],
  edit out: List<Decoded>,
  block: ProofOnly<Block>,
) {
  proved require shortcut.decodes(block, n, half),
    block.grid == grid,
    has_samples(block, points),
    is_long == needs_long(block)
  claim never panics
  claim waiting[at & 3].are_for(block, is_long)
    and waiting[(at - 1) & 3] == (old waiting)[(at - 1) & 3]
  claim (old waiting)[(at - 2) & 3].are_appended(
    n,
    grid,
    is_long,
    if at >= 2 { lanes } else { 0 },
    old out,
    out,
  )

  due = (at - 2) & 3
  start: ProofOnly<List<Decoded>> = proof_only(out)
  samples = load_halves<n, half>(points, block)
  distances = [distances_to_odd(grid, samples[0]), distances_to_odd(grid, samples[1])]
  proof low_bits_give_the_distances(block, 0, samples[0], distances[0])
  if at >= 2 {
    append_eight<n>(grid, is_long, waiting[due], 0, edit out, start)
  }

  winners = if shortcut.is_cubic {
    nearest_parities<n, half>(grid, distances, block)
  } else {
    best_hadamard_row<n, half>(shortcut, grid, distances, block)
  }

  if at >= 2 {
    append_eight<n>(grid, is_long, waiting[due], 8, edit out, start)
  }

  first =
    round_half(grid, samples[0], distances[0], winners.halves[0], proof_only(halves_of(block, 0)))
  if at >= 2 {
    append_eight<n>(grid, is_long, waiting[due], 16, edit out, start)
  }

  second =
    round_half(grid, samples[1], distances[1], winners.halves[1], proof_only(halves_of(block, 1)))
  if at >= 2 {
    append_eight<n>(grid, is_long, waiting[due], 24, edit out, start)
  }

  finish<n, half>(grid, is_long, winners, first, second, edit waiting[at & 3], block)
}

fn tied_points(tied_blocks: [(Int, u32)], block_count: ProofOnly<Int>) -> List<Int> {
  proved require block_count <= 1 << 56, every tied in tied_blocks { 0 <= tied.0 < block_count }
  claim never panics
  claim every point in result { 0 <= point < block_count * lanes }
  claim every point in 0..block_count * lanes {
    result.has(point) or not is_tied(tied_blocks, point)
  }

  var points = List<Int>()
  for at, (block, tied_lanes) in tied_blocks {
    var rest = tied_lanes
    while rest != 0 {
      invariant every done in 0..at {
        are_listed(tied_blocks[done].0, tied_blocks[done].1, 0, points)
      }

      invariant are_listed(block, tied_lanes, rest, points)
      decreases rest

      proof only_the_lowest_bit_is_cleared(rest)
      points.push(block * lanes + point_in_lane(rest.trailing_zeros()))
      rest &= rest - 1
    }
  }

  points
}

// `start` is what `out` held before the first of these answers.
inline fn append_eight<n>(
  grid: Grid,
  is_long: Bool,
  answers: Answers,
  first: Int,
  edit out: List<Decoded>,
  start: ProofOnly<List<Decoded>>,
) {
  proved require 0 <= first <= lanes - 8,
    n * grid.digit_bits < 64,
    answers.are_appended(n, grid, is_long, first, start, out)
  claim never panics
  claim answers.are_appended(n, grid, is_long, first + 8, start, out)

  if is_long {
    half_bits = (n + 1) / 2 * grid.digit_bits
    for point in first..first + 8 {
      at = answer_at(point)
      number = u64(answers.message_parts[0][at]) <<% (n * grid.digit_bits)
      message = number
        | (u64(answers.message_parts[1][at]) <<% half_bits)
        | u64(answers.message_parts[2][at])
      out.push(Decoded { message, squared_error: answers.errors[at], margin: answers.margins[at] })
    }
  } else {
    for point in first..first + 8 {
      at = answer_at(point)
      message = answers.message_parts[2][at]
      out.push(Decoded { message, squared_error: answers.errors[at], margin: answers.margins[at] })
    }
  }
}

// Returns a row for each coordinate. If there's an odd number, a row of zeros goes first.
inline fn load_halves<n, half>(points: [Sample], block: ProofOnly<Block>) -> [[Row; half]; 2] {
  require points.size == n * lanes
  proved require block.code.dimension == n, has_samples(block, points)
  claim never panics
  claim are_samples(halves_of(block, 0), result[0]) and are_samples(halves_of(block, 1), result[1])

  var halves = [[[u16(0); lanes]; half]; 2]
  for eighth in 0..(n + 7) / 8 {
    invariant every at in 0..2 * half {
      every k in 0..lanes {
        halves[at / half][at % half][k]
          == if at < 8 * eighth { padded_sample(points, n, k, at) } else { 0 }
      }
    }

    columns = transposed(load_eight<n>(points, eighth))
    prove every i in 0..min(8, 2 * half) {
      every k in 0..lanes {
        8 * eighth + i < n % 2 or columns[i][k] == padded_sample(points, n, k, 8 * eighth + i)
      }
    }

    spec before = halves
    for i in 0..min(8, 2 * half) {
      invariant every at in 0..2 * half {
        halves[at / half][at % half]
          == if max(8 * eighth, n % 2) <= at < 8 * eighth + i {
            columns[at - 8 * eighth]
          } else {
            before[at / half][at % half]
          }
      }

      at = 8 * eighth + i
      if at >= n % 2 { halves[at / half][at % half] = columns[i] }
    }
  }

  proof padded_samples_are_the_halves(block, points, 0, halves[0])
  halves
}

// Returns eight coordinates of each point, as they lie in memory. A shorter point repeats some.
inline fn load_eight<n>(points: [Sample], eighth: Int) -> Tile {
  proved require points.size == n * lanes, 0 <= eighth < (n + 7) / 8
  claim never panics
  claim every r in 0..8 {
    every k in 0..lanes {
      result[r][k] == points[(4 * r + k / 8) * n + min(max(8 * eighth + k % 8 - n % 2, 0), n - 1)]
    }
  }

  var tile: Tile = [[0; lanes]; 8]
  for r in 0..8 {
    if n >= 8 {
      for k in 0..lanes {
        tile[r][k] = points[(4 * r + k / 8) * n + 8 * eighth + k % 8]
      }
    } else {
      // The load is moved back where it would run past the block.
      start = min(4 * r * n, (n - 1) * lanes)
      var loaded: Row = [0; lanes]
      for k in 0..lanes { loaded[k] = points[start + k] }
      for k in 0..lanes {
        tile[r][k] = loaded[(4 * r + k / 8) * n - start + min(max(k % 8 - n % 2, 0), n - 1)]
      }
    }
  }

  tile
}

inline fn distances_to_odd<half>(grid: Grid, samples: [Row; half]) -> [Row; half] {
  claim every i in 0..half {
    every k in 0..lanes {
      result[i][k] == to_odd_in_16_bits(samples[i][k], u16(grid.step()))
    }
  }

  step = u16(grid.step())
  var distances = [[u16(0); lanes]; half]
  for i in 0..half {
    for k in 0..lanes {
      distances[i][k] = size_of((samples[i][k] & (step +% step -% 1)) -% step)
    }
  }

  distances
}

// The next best pattern of Zn has the other parity for the sample that's nearest to halfway.
inline fn nearest_parities<n, half>(
  grid: Grid,
  distances: [[Row; half]; 2],
  block: ProofOnly<Block>,
) -> Winners {
  proved require block.grid == grid, block.code.dimension == n, suits(n, grid), is_cubic(block.code)
  proved require are_distances(halves_of(block, 0), distances[0]),
    are_distances(halves_of(block, 1), distances[1])
  claim never panics
  claim result.are_of(block)

  halfway = u16(grid.step() / 2)
  var halves = [[u16(0); lanes]; 2], numbers: Row = [0; lanes], leads: Row = [halfway; lanes]
  for i in n % 2..2 * half {
    invariant every k in 0..lanes {
      are_nearest(lane(block, k), i - n % 2, halves[0][k], halves[1][k], leads[k])
    }

    spec (old_halves, old_leads) = (halves, leads)
    var parities = halves[i / half]
    for k in 0..lanes {
      leaning = distances[i / half][i % half][k] -% halfway
      parities[k] |= sign_of(leaning) & (u16(1) << (i % half))
      leads[k] = min(leads[k], size_of(leaning))
    }

    halves[i / half] = parities

    prove every k in 0..lanes {
      are_nearest(lane(block, k), i + 1 - n % 2, halves[0][k], halves[1][k], leads[k])
    } by {
      a_half_has_its_samples(lane(block, k), i / half, i % half, false)
      prove distances[i / half][i % half][k] == lane(block, k).to_odd(i - n % 2)
      another_parity_is_nearest(lane(block, k), i, old_halves[0][k], old_halves[1][k], old_leads[k])
    }
  }

  for k in 0..lanes {
    numbers[k] = (halves[0][k] | (halves[1][k] <<% half)) >> (n % 2)
  }

  prove every k in 0..lanes {
    is_winner(lane(block, k), block.code, numbers[k], halves[0][k], halves[1][k], leads[k])
  } by {
    the_nearest_parities_win(lane(block, k), block.code, halves[0][k], halves[1][k], leads[k])
  }

  Winners { halves, numbers, leads }
}

// The best and second best scores of the rows, and the best row with its gaps.
data Ranking { best: Row, second: Row, rows: Row, gaps: [Row; 2] }

inline fn best_hadamard_row<n, half>(
  shortcut: Shortcut,
  grid: Grid,
  distances: [[Row; half]; 2],
  block: ProofOnly<Block>,
) -> Winners {
  proved require block.grid == grid,
    block.code.dimension == n,
    suits(n, grid),
    shortcut.has_rows_of(block.code)
  proved require are_distances(halves_of(block, 0), distances[0]),
    are_distances(halves_of(block, 1), distances[1])
  claim never panics
  claim result.are_of(block)

  // Each of these is how much nearer a half is to one row of the matrix than to its complement.
  gaps = [hadamard_gaps(grid, distances[0]), hadamard_gaps(grid, distances[1])]
  proof the_transform_gives_the_gaps(block, 0, distances[0], gaps[0])
  proof the_transform_gives_the_gaps(block, 1, distances[1], gaps[1])
  ranking = rank_rows<n, half>(shortcut, gaps, block)

  var halves = [ranking.rows, ranking.rows], numbers: Row = [0; lanes], leads: Row = [0; lanes]
  for k in 0..lanes { leads[k] = (ranking.best[k] -% ranking.second[k]) >> 1 }
  if n % 2 == 0 {
    choose_flip(ranking.gaps[0], shortcut.flips[0], edit halves[0], edit leads)
  }

  choose_flip(ranking.gaps[1], shortcut.flips[1], edit halves[1], edit leads)
  for k in 0..lanes {
    numbers[k] = (halves[0][k] ^ halves[1][k] ^ ranking.rows[k]) >> 8
  }

  prove every k in 0..lanes {
    is_winner(lane(block, k), block.code, numbers[k], halves[0][k], halves[1][k], leads[k])
  } by {
    spec point = lane(block, k)
    spec winner = best_of_row(point, best_row(point, half))
    prove ranking.ranks(shortcut, point, k, half)
    prove halves[0][k] == shortcut.half(winner, 0) and halves[1][k] == shortcut.half(winner, 1)
    prove numbers[k] == shortcut.number(winner) and leads[k] == hadamard_lead(point, half)
    the_best_row_wins(shortcut, block.code, point)
  }

  Winners { halves, numbers, leads }
}

inline fn rank_rows<n, half>(
  shortcut: Shortcut,
  gaps: [[Row; half]; 2],
  block: ProofOnly<Block>,
) -> Ranking {
  proved require block.code.dimension == n, are_gaps(block, 0, gaps[0]), are_gaps(block, 1, gaps[1])
  claim every k in 0..lanes { result.ranks(shortcut, lane(block, k), k, half) }

  var best = row_scores<n>(gaps[0][0], gaps[1][0]), second: Row = [0; lanes]
  var rows: Row = [shortcut.hadamard_rows[0]; lanes], low_gaps = gaps[0][0], high_gaps = gaps[1][0]
  for j in 1..half {
    invariant every k in 0..lanes {
      is_ranked(shortcut, lane(block, k), j, best[k], second[k], rows[k], low_gaps[k], high_gaps[k])
    }

    scores = row_scores<n>(gaps[0][j], gaps[1][j])
    for k in 0..lanes {
      is_better = scores[k] > best[k]
      low_gaps[k] = if is_better { gaps[0][j][k] } else { low_gaps[k] }
      high_gaps[k] = if is_better { gaps[1][j][k] } else { high_gaps[k] }
      rows[k] = if is_better { shortcut.hadamard_rows[j] } else { rows[k] }
      second[k] = max(second[k], min(scores[k], best[k]))
      best[k] = max(best[k], scores[k])
    }

    prove every k in 0..lanes {
      is_ranked(
        shortcut,
        lane(block, k),
        j + 1,
        best[k],
        second[k],
        rows[k],
        low_gaps[k],
        high_gaps[k],
      )
    }
  }

  Ranking { best, second, rows, gaps: [low_gaps, high_gaps] }
}

inline fn row_scores<n>(first_gaps: Row, second_gaps: Row) -> Row {
  claim every k in 0..lanes { result[k] == score_of_gaps(n, first_gaps[k], second_gaps[k]) }

  var scores: Row = [0; lanes]
  for k in 0..lanes {
    // E7's first half can't be flipped, so its gap counts as it is, plus enough to be positive.
    first = if n % 2 == 0 { size_of(first_gaps[k]) } else { first_gaps[k] +% (1 << 14) }
    scores[k] = first +% size_of(second_gaps[k])
  }

  scores
}

inline fn choose_flip(gaps: Row, flip: Half, edit halves: Row, edit leads: Row) {
  claim every k in 0..lanes {
    halves[k] == (old halves)[k] ^ (if i16.wrap(gaps[k]) < 0 { flip } else { 0 })
      and leads[k] == min((old leads)[k], size_of(gaps[k]))
  }

  for k in 0..lanes {
    halves[k] ^= sign_of(gaps[k]) & flip
    leads[k] = min(leads[k], size_of(gaps[k]))
  }
}

// Transforms how far each distance is beyond half a step. Only the first sum notices that offset.
inline fn hadamard_gaps<half>(grid: Grid, distances: [Row; half]) -> [Row; half] {
  claim every j in 0..half {
    every k in 0..lanes {
      result[j][k] == u16.wrap(transformed(grid, distances, j, k, half))
    }
  } by {
    cases j
    unfold transformed(grid, distances, j, k, half) 9
  }

  var gaps = butterflies(distances)
  if half >= 4 { gaps = butterflies(gaps) }
  if half >= 8 { gaps = butterflies(gaps) }
  for k in 0..lanes { gaps[0][k] -%= u16.wrap(half / 2 * grid.step()) }
  gaps
}

inline fn butterflies<half>(x: [Row; half]) -> [Row; half] {
  claim every i in 0..half {
    every k in 0..lanes { result[i][k] == butterfly(x, i, k) }
  }

  var y = [[u16(0); lanes]; half]
  for i in 0..half / 2 {
    invariant every done in 0..half {
      every k in 0..lanes {
        done % (half / 2) >= i or y[done][k] == butterfly(x, done, k)
      }
    }

    for k in 0..lanes { y[i][k] = x[2 * i][k] +% x[2 * i + 1][k] }
    for k in 0..lanes { y[i + half / 2][k] = x[2 * i][k] -% x[2 * i + 1][k] }
  }

  y
}

// The digits are in the highest bits of `raised`. The errors are in the order of `answer_at`.
data Rounding<half> { raised: [Row; half], errors: Wide, farthest: Row }

inline fn round_half<half>(
  grid: Grid,
  samples: [Row; half],
  to_odd: [Row; half],
  parities: Row,
  points: ProofOnly<List<Point>>,
) -> Rounding<half> {
  proved require are_samples(points, samples),
    are_distances(points, to_odd),
    grid.digit_bits >= 1,
    every point in points { point.grid == grid }
  claim never panics
  claim result.is_of(points, parities)

  step = u16(grid.step())
  var raised = [[u16(0); lanes]; half]
  var distances = [[u16(0); lanes]; half]
  var farthest: Row = [0; lanes]
  for i in 0..half {
    invariant every k in 0..lanes { farthest[k] == points[k].farthest(parities[k], i) }
    invariant every done in 0..i {
      every k in 0..lanes {
        raised[done][k] == raised_sample(points[k], parities[k], done)
      }
    }

    invariant every done in 0..i {
      every k in 0..lanes {
        distances[done][k] == points[k].distance(done, is_set(parities[k], done))
      }
    }

    prove every k in 0..lanes { (parities[k] & (u16(1) << i) != 0) == is_set(parities[k], i) } by {
      cases i
    }

    for k in 0..lanes {
      is_even = parities[k] & (u16(1) << i) == 0
      raised[i][k] = if is_even { samples[i][k] +% step } else { samples[i][k] }
      distances[i][k] = if is_even { step -% to_odd[i][k] } else { to_odd[i][k] }
      farthest[k] = max(farthest[k], distances[i][k])
    }
  }

  errors = sums_of_squares(distances)
  prove every at in 0..lanes {
    errors[at] == points[lane_at(at)].squared_error(parities[lane_at(at)], half)
  } by {
    prove every end in 0..half + 1 {
      squares_in_lane(distances, lane_at(at), end)
        == points[lane_at(at)].squared_error(parities[lane_at(at)], end)
    }
  }

  Rounding { raised, errors, farthest }
}

// The result is in the order of `answer_at`.
inline fn sums_of_squares<half>(distances: [Row; half]) -> Wide {
  proved require every i in 0..half {
    every k in 0..lanes { distances[i][k] <= 1 << 14 }
  }

  claim never panics
  claim every at in 0..lanes { result[at] == squares_in_lane(distances, lane_at(at), half) }

  var errors: Wide = [0; lanes]
  for pair in 0..half / 2 {
    invariant every at in 0..lanes {
      errors[at] == squares_in_lane(distances, lane_at(at), 2 * pair) and errors[at] <= pair << 29
    }

    squares = squares_of_pairs(distances[2 * pair], distances[2 * pair + 1])
    for at in 0..lanes { errors[at] +%= squares[at] }
  }

  errors
}

inline fn squares_of_pairs(a: Row, b: Row) -> Wide {
  proved require every k in 0..lanes { a[k] <= 1 << 14 and b[k] <= 1 << 14 }
  claim never panics
  claim every at in 0..lanes {
    result[at] == square(a[lane_at(at)]) + square(b[lane_at(at)]) and result[at] <= 1 << 29
  }

  var squares: Wide = [0; lanes]
  for side in 0..2 {
    both = zip(a, b, side)
    for k in 0..lanes / 2 {
      invariant every at in 0..16 * side + k {
        squares[at] == u32.wrap(square(a[lane_at(at)]) +% square(b[lane_at(at)]))
      }

      squares[16 * side + k] = u32.wrap(square(both[2 * k]) +% square(both[2 * k + 1]))
    }
  }

  squares
}

inline fn finish<n, half>(
  grid: Grid,
  is_long: Bool,
  winners: Winners,
  first: Rounding<half>,
  second: Rounding<half>,
  edit answers: Answers,
  block: ProofOnly<Block>,
) {
  proved require block.grid == grid,
    block.code.dimension == n,
    suits(n, grid),
    messages_fit(block.code, grid),
    is_long == needs_long(block)
  proved require winners.are_of(block),
    first.is_of(halves_of(block, 0), winners.halves[0]),
    second.is_of(halves_of(block, 1), winners.halves[1])
  claim never panics
  claim answers.are_for(block, is_long)

  step = u16(grid.step())
  var leads: Row = [0; lanes], errors: Wide = [0; lanes], margins: Wide = [0; lanes]
  for k in 0..lanes {
    room = step -% max(first.farthest[k], second.farthest[k])
    leads[k] = min(winners.leads[k], room +% room)
  }

  answers.ties = zero_lanes(leads)
  wide_leads = joined([0; lanes], leads)
  for k in 0..lanes { margins[k] = wide_leads[k] <<% (16 - grid.digit_bits) }
  answers.margins = margins
  for k in 0..lanes { errors[k] = first.errors[k] +% second.errors[k] }
  answers.errors = errors
  join_messages<n, half>(
    grid,
    is_long,
    winners.numbers,
    first.raised,
    second.raised,
    edit answers.message_parts,
  )

  prove every at in 0..lanes {
    leads[lane_at(at)] == 0
      or lane(block, lane_at(at)).has_answer(block.code, answers.at(n, grid, is_long, at))
  } by {
    spec k = lane_at(at)
    spec (low, high) = (winners.halves[0][k], winners.halves[1][k])
    prove leads[k] == least_lead(lane(block, k), low, high, winners.leads[k])
    prove margins[at] == leads[k] * 2 * grid.step()
    the_parts_make_the_message(
      block,
      k,
      is_long,
      winners.numbers[k],
      low,
      high,
      winners.leads[k],
      first.raised,
      second.raised,
    )
    the_halves_give_the_answer(
      lane(block, k),
      block.code,
      winners.numbers[k],
      low,
      high,
      winners.leads[k],
      answers.at(n, grid, is_long, at),
    )
  }
}

inline fn zero_lanes(row: Row) -> u32 {
  claim every k in 0..lanes { has_bit32(result, k) == (row[k] == 0) }

  var found: u32 = 0
  for k in 0..lanes {
    found |= if row[k] == 0 { u32(1) << k } else { 0 }
  }

  found
}

inline fn join_messages<n, half>(
  grid: Grid,
  is_long: Bool,
  numbers: Row,
  first: [Row; half],
  second: [Row; half],
  edit parts: [Wide; 3],
) {
  proved require 1 <= grid.digit_bits <= 8, n * grid.digit_bits < if is_long { 64 } else { 32 }
  claim never panics
  claim every at in 0..lanes {
    message_in(parts, n, grid, is_long, at)
      == message_from(n, grid, is_long, numbers[lane_at(at)], first, second, lane_at(at))
  }

  wide_numbers = joined([0; lanes], numbers)
  if is_long {
    parts[0] = wide_numbers
    parts[1] = digits_of<half, half / 2>(grid, first, first)
    parts[2] = digits_of<half, half / 2>(grid, second, second)
  } else {
    digits = digits_of<half, half>(grid, first, second)
    for k in 0..lanes {
      parts[2][k] = (wide_numbers[k] <<% (n * grid.digit_bits)) | digits[k]
    }
  }
}

// Packs the first few digits of `high`, and then as many from the end of `low`. That's done in
// 16-bit lanes for as long as it can be, since wider ones take twice the instructions.
inline fn digits_of<half, count>(grid: Grid, high: [Row; half], low: [Row; half]) -> Wide {
  proved require 1 <= grid.digit_bits, count * grid.digit_bits <= 16
  claim never panics
  claim every at in 0..lanes {
    result[at] == packed_pair(grid, high, low, count, lane_at(at))
  }

  bits = grid.digit_bits
  mask = ~(u16.max_value() >> bits)
  spare_bits = 16 - count * bits
  var upper: Row = [0; lanes], lower: Row = [0; lanes]
  for i in 0..count {
    invariant every k in 0..lanes {
      upper[k] == stacked(grid, high, k, count, i) and lower[k] == stacked(grid, low, k, half, i)
    }

    for k in 0..lanes {
      upper[k] = (upper[k] >> bits) | (high[count - 1 - i][k] & mask)
      lower[k] = (lower[k] >> bits) | (low[half - 1 - i][k] & mask)
    }
  }

  for k in 0..lanes { upper[k] >>= spare_bits }
  var digits = joined(upper, lower)
  for k in 0..lanes { digits[k] >>= spare_bits }
  prove every at in 0..lanes {
    digits[at] == packed_pair(grid, high, low, count, lane_at(at))
  } by {
    stacks_are_joined(grid, high, low, count, lane_at(at))
  }

  digits
}

// The result is in the order of `answer_at`.
inline fn joined(high: Row, low: Row) -> [u32; lanes] {
  claim every at in 0..lanes {
    result[at] == low[lane_at(at)] + (Int(high[lane_at(at)]) << 16)
  }

  var wide = [u32(0); lanes]
  for side in 0..2 {
    both = zip(low, high, side)
    for k in 0..lanes / 2 {
      wide[16 * side + k] = u32(both[2 * k]) | (u32(both[2 * k + 1]) << 16)
    }
  }

  wide
}

inline fn square(n: u16) -> i32 { i32(i16.wrap(n)) * i32(i16.wrap(n)) }

inline fn size_of(signed: u16) -> u16 { i16.wrap(signed).abs() }

// All ones if it's negative.
inline fn sign_of(signed: u16) -> u16 { u16.wrap(i16.wrap(signed) >> 15) }
