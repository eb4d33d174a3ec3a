// Decodes 16 points at a time, one in each lane of a vector.
//
// A sample's distances to its nearest even and odd levels add up to one step, so the difference of
// their squares is the step times their difference. Patterns can therefore be ranked by their sums
// of plain distances, which fit in 32 bits, and only the winner's distances have to be squared.
//
// Those sums are at most 32 * 32,768, so the wrapping operators on them never wrap. They're there
// because an overflow check would cost more than the addition.

import ./code { Code, Dimension, e8_patterns, max_dimension }
import ./decoded { Decoded }
import ./grid { Grid, Sample }

const lanes = 16

// One number for each point of a block.
type Row = [i32; lanes]

// The best pattern for each point, and how much more the next best one's distances add up to.
data Winners { numbers: Row, patterns: [u32; lanes], leads: Row }

// Costs are looked up for four coordinates at a time.
const max_groups = max_dimension / 4

type GroupCosts = [[Row; 16]; max_groups]

pub fn decode_each_pattern(code: Code, grid: Grid, samples: [Sample]) -> List<Decoded> {
  in_whole_blocks(samples, code.dimension, (blocks, edit out) => {
    decode_blocks(code, grid, blocks, edit out)
  })
}

// Gives the answers of decode_each_pattern for Code.e8.
pub fn decode_e8(grid: Grid, samples: [Sample]) -> List<Decoded> {
  in_whole_blocks(samples, 8, (blocks, edit out) => decode_e8_blocks(grid, blocks, edit out))
}

// Calls `decode` with whole blocks only, by padding the last one and dropping its extra answers.
fn in_whole_blocks(
  samples: [Sample],
  dimension: Dimension,
  decode: fn([Sample], edit List<Decoded>),
) -> List<Decoded> {
  require samples.size % dimension == 0

  block_size = lanes * dimension
  point_count = samples.size / dimension
  var out = List<Decoded>()
  out.reserve(point_count.round_up(lanes))

  whole = samples.size - samples.size % block_size
  decode(samples[..whole], edit out)
  if whole < samples.size {
    var last = copy samples[whole..]
    last.grow_to(block_size, 0)
    decode(last, edit out)
    out.truncate(point_count)
  }

  out
}

simd fn decode_blocks(code: Code, grid: Grid, samples: [Sample], edit out: List<Decoded>) {
  dimension = code.dimension
  group_count = dimension.ceil_div(4)

  // The rows beyond the last coordinate stay 0, and no pattern selects them.
  var rows = [[i32(0); lanes]; max_dimension], costs: GroupCosts = [[[0; lanes]; 16]; max_groups]
  for block in samples.chunks(lanes * dimension) {
    for k in 0..lanes {
      for i, sample in block[k * dimension..][..dimension] { rows[i][k] = sample }
    }

    for group in 0..group_count {
      for bit in 0..4 {
        extra = cost_of_odd(grid, rows[4 * group + bit])
        for lower in 0..1 << bit {
          costs[group][(1 << bit) + lower] = add(costs[group][lower], extra)
        }
      }
    }

    finish(grid, rows[..dimension], try_each_pattern(code, costs[..group_count]), edit out)
  }
}

simd fn decode_e8_blocks(grid: Grid, samples: [Sample], edit out: List<Decoded>) {
  for block in samples.chunks(lanes * 8) {
    points = block[..lanes * 8]
    var rows = [[i32(0); lanes]; 8], extras = [[i32(0); lanes]; 8]
    for i in 0..8 {
      for k in 0..lanes { rows[i][k] = points[8 * k + i] }
      extras[i] = cost_of_odd(grid, rows[i])
    }

    finish(grid, rows, e8_winners(butterflies(butterflies(butterflies(extras)))), edit out)
  }
}

// Three of these make a Hadamard transform.
inline fn butterflies(x: [Row; 8]) -> [Row; 8] {
  var y = [[i32(0); lanes]; 8]
  for i in 0..4 {
    y[i] = add(x[2 * i], x[2 * i + 1])
    y[i + 4] = subtract(x[2 * i], x[2 * i + 1])
  }

  y
}

// Gap n is how much more pattern n + 8 costs than its complement, pattern n. Each such pair has the
// same total, so the widest gap has the winner and the next widest has the second best.
inline fn e8_winners(gaps: [Row; 8]) -> Winners {
  // A key is a gap's width, negated, with the number of its cheaper pattern in the low four bits.
  // So the least key is the winner's, and has the smallest number in a tie.
  var best: Row = [i32.max_value(); lanes], second: Row = [i32.max_value(); lanes]
  for n in 0..8 {
    for k in 0..lanes {
      scaled = gaps[n][k] <<% 4
      key = min(i32.wrap(n) -% scaled, i32.wrap(n + 8) +% scaled)
      second[k] = min(second[k], max(key, best[k]))
      best[k] = min(best[k], key)
    }
  }

  var numbers: Row = [0; lanes], patterns = [u32(0); lanes], leads: Row = [0; lanes]
  for k in 0..lanes {
    numbers[k] = best[k] & 15
    patterns[k] = e8_patterns[Int(best[k] & 15)]
    leads[k] = ((second[k] >> 4) -% (best[k] >> 4)) >> 1
  }

  Winners { numbers, patterns, leads }
}

// How much farther each sample is from an odd level than from an even one. It may be negative.
inline fn cost_of_odd(grid: Grid, samples: Row) -> Row {
  step = i32(grid.step())
  var extra: Row = [0; lanes]
  for k in 0..lanes {
    to_odd = absolute((samples[k] & (2 * step - 1)) -% step)
    extra[k] = to_odd +% to_odd -% step
  }

  extra
}

// Costs here are relative to that of pattern 0, which is all even.
inline fn try_each_pattern(code: Code, costs: [[Row; 16]]) -> Winners {
  var numbers: Row = [0; lanes], patterns = [u32(0); lanes]
  var best: Row = [0; lanes], second: Row = [i32.max_value(); lanes]
  for number in 1..code.patterns.size {
    pattern = code.patterns[number]
    var cost: Row = [0; lanes], rest = pattern
    for group in costs {
      cost = add(cost, group[Int(rest & 15)])
      rest >>= 4
    }

    for k in 0..lanes {
      // Only a strictly cheaper pattern takes over, so the smallest number wins a tie.
      numbers[k] = if cost[k] < best[k] { i32.wrap(number) } else { numbers[k] }
      patterns[k] = if cost[k] < best[k] { pattern } else { patterns[k] }
      second[k] = min(second[k], max(cost[k], best[k]))
      best[k] = min(best[k], cost[k])
    }
  }

  Winners { numbers, patterns, leads: subtract(second, best) }
}

// Rounds each point within its winning pattern, as Grid.round does, and appends the answers.
inline fn finish(grid: Grid, rows: [Row], winners: Winners, edit out: List<Decoded>) {
  step = i32(grid.step())
  digit_bits = grid.digit_bits
  step_bits = 15 - digit_bits
  var messages = [u64(0); lanes], errors = [0; lanes], farthest: Row = [0; lanes]
  var patterns = winners.patterns
  for k in 0..lanes { messages[k] = u64.wrap(winners.numbers[k]) }
  for row in rows {
    var digits = [u32(0); lanes], squares = [u32(0); lanes]
    for k in 0..lanes {
      offset = i32.wrap((patterns[k] & 1) <<% step_bits)
      raised = (row[k] -% offset +% (step - 1)) & 0xffff
      distance = absolute((raised & (2 * step - 1)) -% (step - 1))
      digits[k] = if raised == 0xffff { 0 } else { u32.wrap(raised) >> (step_bits + 1) }
      squares[k] = u32.wrap(distance *% distance)
      farthest[k] = max(farthest[k], distance)
      patterns[k] >>= 1
    }

    for k in 0..lanes {
      messages[k] = (messages[k] <<% digit_bits) | u64(digits[k])
      errors[k] = errors[k] +% Int(squares[k])
    }
  }

  var leads = winners.leads
  if digit_bits > 0 {
    for k in 0..lanes { leads[k] = min(leads[k], (step -% farthest[k]) *% 4) }
  }

  for k in 0..lanes {
    margin = Int(leads[k]) <<% step_bits
    out.push(Decoded { message: messages[k], squared_error: errors[k], margin })
  }
}

inline fn add(a: Row, b: Row) -> Row {
  var sum: Row = [0; lanes]
  for k in 0..lanes { sum[k] = a[k] +% b[k] }
  sum
}

inline fn subtract(a: Row, b: Row) -> Row {
  var difference: Row = [0; lanes]
  for k in 0..lanes { difference[k] = a[k] -% b[k] }
  difference
}

inline fn absolute(n: i32) -> i32 { max(n, 0 -% n) }
