// Decodes a batch for any code, by pricing each coset of its patterns (see cosets.stet).
//
// Sums here are kept in a type that they fit, so the wrapping operators on them never wrap. They're
// there because an overflow check would cost more than the addition.

import ./code { Code, max_dimension, max_generators }
import ./cosets { Cosets, Section, even_entry }
import ./decoded { Decoded }
import ./grid { Grid, Sample }
import ./rows { Row, lanes, load_tile }

// What costs are kept in. A u16 is twice as fast, and a u32 is enough for any codec.
trait Cost: Plain + Ordered {
  of(n: u16) -> Self
  most() -> Self
  plus(self, other: Self) -> Self
  distance_to(self, other: Self) -> u32
}

u16 is Cost {
  fn of(n: u16) -> u16 { n }
  fn most() -> u16 { u16.max_value() }
  fn plus(self, other: u16) -> u16 { self +% other }
  fn distance_to(self, other: u16) -> u32 { max(self, other) -% min(self, other) }
}

u32 is Cost {
  fn of(n: u16) -> u32 { n }
  fn most() -> u32 { u32.max_value() }
  fn plus(self, other: u32) -> u32 { self +% other }
  fn distance_to(self, other: u32) -> u32 { max(self, other) -% min(self, other) }
}

// A pattern for each point, as its first 16 coordinates and the rest.
type Patterns = [Row; 2]

// The cheapest pattern for each point, and how much more the next cheapest costs.
data Winners { numbers: Row, patterns: Patterns, leads: [u32; lanes] }

// Appends the answers for some whole points.
pub fn decode(code: Code, cosets: Cosets, grid: Grid, samples: [Sample], edit out: List<Decoded>) {
  if costs_fit_16_bits(cosets, grid) {
    decode_with<u16>(code, cosets, grid, samples, edit out)
  } else {
    decode_with<u32>(code, cosets, grid, samples, edit out)
  }
}

// A coordinate costs at most half a step, and a section that can be flipped is only ever charged
// for half of its coordinates.
fn costs_fit_16_bits(cosets: Cosets, grid: Grid) -> Bool {
  var total = 0
  for section in cosets.sections {
    most = section.coordinates.count_ones() * grid.step().ceil_div(2)
    if most > u16.max_value() { return false }
    total += if section.number == 0 { most } else { most / 2 }
  }

  total <= u16.max_value()
}

simd fn decode_with<T: Cost>(
  code: Code,
  cosets: Cosets,
  grid: Grid,
  samples: [Sample],
  edit out: List<Decoded>,
) {
  dimension = code.dimension
  block_size = lanes * dimension
  first_choice = even_entry(dimension) + cosets.sums.size
  var table = List.filled(first_choice + cosets.choices.size, [T.of(0); lanes])
  var rows = [[u16(0); lanes]; max_dimension], padded = List<Sample>()
  for start in 0..samples.size by block_size {
    rest = samples[start..]
    if rest.size < block_size + 7 {
      padded = copy rest
      padded.grow_to(block_size + 7, 0)
    }

    block = if rest.size < block_size + 7 { padded[..] } else { rest }
    for first in 0..dimension by 8 {
      tile = load_tile(block, dimension, first)
      for i in 0..8 { rows[first + i] = tile[i] }
    }

    for j in 0..dimension { rest.prefetch(block_size + j * lanes) }
    fill_table(cosets, grid, rows[..dimension], edit table)
    winners = find_winners(code, cosets, table, table[first_choice..])
    finish(grid, rows[..dimension], winners, min(rest.size / dimension, lanes), edit out)
  }
}

// The costs of the choices go at the end of the table.
inline fn fill_table<T: Cost>(cosets: Cosets, grid: Grid, rows: [Row], edit table: [[T; lanes]]) {
  step = u16(grid.step())
  for i, row in rows {
    var even = [T.of(0); lanes], odd = [T.of(0); lanes]
    for k in 0..lanes {
      to_odd = i16.wrap((row[k] & (step +% step -% 1)) -% step).abs()
      even[k] = T.of((step -% to_odd).saturating_sub(step / 2))
      odd[k] = T.of(to_odd.saturating_sub(step / 2))
    }

    table[even_entry(i)] = even
    table[even_entry(i) + 1] = odd
  }

  for at, sum in cosets.sums {
    table[even_entry(rows.size) + at] = add(table[sum.left], table[sum.right])
  }

  for at, choice in cosets.choices {
    kept = add(table[choice.kept.left], table[choice.kept.right])
    var least = add(table[choice.flipped.left], table[choice.flipped.right])
    for k in 0..lanes { least[k] = min(least[k], kept[k]) }
    table[table.size - cosets.choices.size + at] = least
  }
}

inline fn find_winners<T: Cost>(
  code: Code,
  cosets: Cosets,
  table: [[T; lanes]],
  choices: [[T; lanes]],
) -> Winners {
  var best = [T.most(); lanes], second = [T.most(); lanes], numbers: Row = [0; lanes]

  // The largest codes have three or four sections, and a fixed count unrolls their inner loop.
  match cosets.sections.size {
    3 => rank_cosets(cosets, choices, 3, edit best, edit second, edit numbers)
    4 => rank_cosets(cosets, choices, 4, edit best, edit second, edit numbers)
    count => rank_cosets(cosets, choices, count, edit best, edit second, edit numbers)
  }

  // The next cheapest pattern is either the cheapest of another coset, or a flip from the winner.
  var leads = [u32.max_value(); lanes]
  if cosets.numbers.size > 1 {
    for k in 0..lanes { leads[k] = best[k].distance_to(second[k]) }
  }

  unflipped = patterns_of(code, numbers)
  for section in cosets.sections {
    if section.number == 0 { continue }
    (kept, flipped) = section_costs(section, table, unflipped)
    for k in 0..lanes {
      numbers[k] ^= if flipped[k] < kept[k] { section.number } else { 0 }
    }

    for k in 0..lanes { leads[k] = min(leads[k], kept[k].distance_to(flipped[k])) }
  }

  if has_equal(leads, [0; lanes]) {
    numbers = smallest_numbers(code, cosets, table, choices, best)
  }

  Winners { numbers, patterns: patterns_of(code, numbers), leads }
}

inline fn rank_cosets<T: Cost>(
  cosets: Cosets,
  choices: [[T; lanes]],
  section_count: Int,
  edit best: [T; lanes],
  edit second: [T; lanes],
  edit numbers: Row,
) {
  terms = cosets.terms[..cosets.numbers.size * section_count]
  for coset, number in cosets.numbers {
    costs = total(choices, terms[coset * section_count..][..section_count])
    for k in 0..lanes {
      numbers[k] = if costs[k] < best[k] { number } else { numbers[k] }
      second[k] = min(second[k], max(costs[k], best[k]))
      best[k] = min(best[k], costs[k])
    }
  }
}

// Settles ties, by finding the smallest number among all the patterns that have the least cost.
inline fn smallest_numbers<T: Cost>(
  code: Code,
  cosets: Cosets,
  table: [[T; lanes]],
  choices: [[T; lanes]],
  best: [T; lanes],
) -> Row {
  var smallest: Row = [u16.max_value(); lanes], free_flips = [[u16(0); lanes]; max_generators]
  for coset, number in cosets.numbers {
    costs = total(choices, cosets.terms.chunk(coset, cosets.sections.size))
    if not has_equal(costs, best) { continue }

    // A section that costs the same either way is free to be flipped. Elimination gives each such
    // flip a highest bit of its own, so they can then be tried one at a time.
    var numbers: Row = [number; lanes], count = 0
    unflipped = patterns_of(code, numbers)
    for section in cosets.sections {
      if section.number == 0 { continue }
      (kept, flipped) = section_costs(section, table, unflipped)
      var flips: Row = [0; lanes]
      for k in 0..lanes {
        numbers[k] ^= if flipped[k] < kept[k] { section.number } else { 0 }
        flips[k] = if flipped[k] == kept[k] { section.number } else { 0 }
      }

      free_flips[count] = reduced(flips, free_flips[..count])
      count += 1
    }

    least = reduced(numbers, free_flips[..count])
    for k in 0..lanes {
      smallest[k] = if costs[k] == best[k] { min(smallest[k], least[k]) } else { smallest[k] }
    }
  }

  smallest
}

// Makes each of the flips in turn, wherever it gives a smaller number.
inline fn reduced(numbers: Row, flips: [Row]) -> Row {
  var least = numbers
  for flip in flips {
    for k in 0..lanes { least[k] = min(least[k], least[k] ^ flip[k]) }
  }

  least
}

// Returns what a section costs in each point's own pattern, and what it would cost if flipped.
inline fn section_costs<T: Cost>(
  section: Section,
  table: [[T; lanes]],
  patterns: Patterns,
) -> ([T; lanes], [T; lanes]) {
  var kept = [T.of(0); lanes], flipped = [T.of(0); lanes], rest = section.coordinates
  for _ in 0..section.coordinates.count_ones() {
    i = rest.trailing_zeros()
    rest &= rest -% 1
    even = table[even_entry(i)]
    odd = table[even_entry(i) + 1]
    for k in 0..lanes {
      is_even = patterns[i / 16][k] & (u16(1) << (i % 16)) == 0
      kept[k] = kept[k].plus(if is_even { even[k] } else { odd[k] })
      flipped[k] = flipped[k].plus(if is_even { odd[k] } else { even[k] })
    }
  }

  (kept, flipped)
}

inline fn patterns_of(code: Code, numbers: Row) -> Patterns {
  var patterns: Patterns = [[0; lanes]; 2]
  for bit in 0..code.generator_count {
    generator = code.patterns[1 << bit]
    for k in 0..lanes {
      is_selected = numbers[k] & (u16(1) << bit) != 0
      patterns[0][k] ^= if is_selected { u16.wrap(generator) } else { 0 }
      patterns[1][k] ^= if is_selected { u16(generator >> 16) } else { 0 }
    }
  }

  patterns
}

// Rounds each point within its winning pattern, as Grid.round does, and appends some answers.
inline fn finish(grid: Grid, rows: [Row], winners: Winners, count: Int, edit out: List<Decoded>) {
  step = u16(grid.step())
  digit_bits = grid.digit_bits
  step_bits = 15 - digit_bits
  var messages = [u64(0); lanes], errors = [0; lanes], farthest: Row = [0; lanes]
  for k in 0..lanes { messages[k] = winners.numbers[k] }

  // A run is as many coordinates as have their digits fit in a u16, and their squares in a u32.
  run = if digit_bits == 0 { 3 } else { 15 / digit_bits }
  for first in 0..rows.size by run {
    end = min(first + run, rows.size)
    var digits: Row = [0; lanes], squares = [u32(0); lanes]
    for i in first..end {
      var distances: Row = [0; lanes]
      for k in 0..lanes {
        is_even = winners.patterns[i / 16][k] & (u16(1) << (i % 16)) == 0
        raised = rows[i][k] +% if is_even { step - 1 } else { 0xffff }
        digit = if raised == 0xffff { 0 } else { raised >> 1 >> step_bits }
        digits[k] = (digits[k] <<% digit_bits) | digit
        distances[k] = i16.wrap((raised & (step +% step -% 1)) -% (step - 1)).abs()
        farthest[k] = max(farthest[k], distances[k])
      }

      for k in 0..lanes { squares[k] +%= u32(distances[k]) * u32(distances[k]) }
    }

    run_bits = (end - first) * digit_bits
    for k in 0..lanes {
      messages[k] = (messages[k] <<% run_bits) | u64(digits[k])
      errors[k] +%= Int(squares[k])
    }
  }

  // Costs count each unit of distance beyond half a step once, where a difference of distances
  // counts it twice. The exception is a step of 1, which has no half.
  var leads = [u32(0); lanes]
  for k in 0..lanes {
    leads[k] = winners.leads[k] <<% Int(step > 1)
    if digit_bits > 0 { leads[k] = min(leads[k], 4 * u32(step -% farthest[k])) }
  }

  for k in 0..count {
    margin = Int(leads[k]) << step_bits
    out.push(Decoded { message: messages[k], squared_error: errors[k], margin })
  }
}

inline fn total<T: Cost>(choices: [[T; lanes]], terms: [u16]) -> [T; lanes] {
  var costs = [T.of(0); lanes]
  for term in terms { costs = add(costs, choices[term]) }
  costs
}

inline fn add<T: Cost>(a: [T; lanes], b: [T; lanes]) -> [T; lanes] {
  var sum = [T.of(0); lanes]
  for k in 0..lanes { sum[k] = a[k].plus(b[k]) }
  sum
}

inline fn has_equal<T: Cost>(a: [T; lanes], b: [T; lanes]) -> Bool {
  var found: u32 = 0
  for k in 0..lanes {
    found |= if a[k] == b[k] { u32(1) << k } else { 0 }
  }

  found != 0
}
