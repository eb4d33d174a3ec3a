// Decodes a batch for any code, by pricing each coset of its patterns (see cosets.stet).
//
// Sums here are kept in a type that they're proved to fit, so the wrapping operators on them never
// wrap. They're there because an overflow check would cost more than the addition.

part proofs/batch

import ./code { Code, Pattern, max_dimension, another_generator_is_selected, lowest_bits, selected }
import ./cosets {
  Choice, Cosets, Section, Sum, a_sum_has_its_price, a_term_has_its_sections_prices, cheapened,
  coordinates_come_first, eliminated, even_entry, least_before, least_lead,
  the_cheapest_coset_has_the_winner, the_smallest_wins,
}
import ./decoded { Decoded }
import ./grid { Grid, Sample, distance_to_odd }
import ./point {
  Block, Point, another_run_is_shifted_in, digits_fit, has_answers, is_set,
  low_bits_give_the_distance, messages_fit, prices_are_limited, squares_are_limited,
  the_lowest_coordinate_comes_off, the_winner_gives_the_answer,
}
import ./rows { Row, lanes, load_tile }

// What costs and their sums are kept in. A u16 is twice as fast, and a u32 is enough for any codec.
trait Cost: Plain + Ordered {
  of(n: u16) -> Self
  most() -> Self
  value(self) -> Int
  plus(self, other: Self) -> Self
  distance_to(self, other: Self) -> u32
}

u16 is Cost {
  fn of(n: u16) -> u16 { n }
  fn most() -> u16 { u16.max_value() }
  fn value(self) -> Int { self }
  fn plus(self, other: u16) -> u16 { self +% other }
  fn distance_to(self, other: u16) -> u32 { max(self, other) -% min(self, other) }
}

u32 is Cost {
  fn of(n: u16) -> u32 { n }
  fn most() -> u32 { u32.max_value() }
  fn value(self) -> Int { self }
  fn plus(self, other: u32) -> u32 { self +% other }
  fn distance_to(self, other: u32) -> u32 { max(self, other) -% min(self, other) }
}

// A pattern for each point, as its first 16 coordinates and the rest.
type Patterns = [Row; 2]

// The cheapest pattern for each point, and its lead.
data Winners { numbers: Row, patterns: Patterns, leads: [u32; lanes] }

// Appends the answers for some whole points.
pub fn decode(code: Code, cosets: Cosets, grid: Grid, samples: [Sample], edit out: List<Decoded>) {
  proved require cosets.divide(code), cosets.are_planned(code), messages_fit(code, grid)
  proved require samples.size % code.dimension == 0
  claim never panics
  claim has_answers(code, grid, samples, samples.size / code.dimension, old out, out)

  if costs_fit_16_bits(cosets, grid) {
    decode_with<u16>(code, cosets, grid, samples, edit out)
  } else {
    decode_with<u32>(code, cosets, grid, samples, edit out)
  }
}

// A coordinate costs at most half a step, and a section that can be flipped is only ever charged
// for half of its coordinates.
fn costs_fit_16_bits(cosets: Cosets, grid: Grid) -> Bool {
  proved require cosets.sections.size <= max_dimension
  claim never panics
  claim if result { costs_fit(cosets, grid, u16.max_value()) }

  var total = 0
  for at, section in cosets.sections {
    invariant total == most_before(cosets.sections, grid, at) and total <= at * 65_535

    most = section.coordinates.count_ones() * grid.step().ceil_div(2)
    if most > u16.max_value() { return false }
    total += if section.number == 0 { most } else { most / 2 }
  }

  total <= u16.max_value()
}

simd fn decode_with<T: Cost>(
  code: Code,
  cosets: Cosets,
  grid: Grid,
  samples: [Sample],
  edit out: List<Decoded>,
) {
  proved require cosets.divide(code), cosets.are_planned(code), messages_fit(code, grid)
  proved require samples.size % code.dimension == 0, costs_fit(cosets, grid, T.most().value())
  claim never panics
  claim has_answers(code, grid, samples, samples.size / code.dimension, old out, out)

  dimension = code.dimension
  points = samples.size / dimension
  first_choice = even_entry(dimension) + cosets.sums.size
  var table = List.filled(first_choice + cosets.choices.size, [T.of(0); lanes])
  var rows = [[u16(0); lanes]; max_dimension], padded = List<Sample>()
  for at in 0..points.ceil_div(lanes) {
    invariant has_answers(code, grid, samples, min(at * lanes, points), old out, out)

    block: ProofOnly<Block> = proof_only(Block { code, grid, samples, first: at * lanes })
    rest = samples[at * lanes * dimension..]
    load_rows(code, rest, edit padded, edit rows, block)
    for j in 0..dimension { rest.prefetch((dimension + j) * lanes) }
    fill_table(cosets, grid, rows[..dimension], edit table, block)
    winners = find_winners(code, cosets, table, table[first_choice..], block)
    finish(grid, rows[..dimension], winners, min(points - at * lanes, lanes), edit out, block)
  }
}

// Puts each coordinate of the first points in a row. If they're the last, they're padded first.
inline fn load_rows(
  code: Code,
  rest: [Sample],
  edit padded: List<Sample>,
  edit rows: [Row; max_dimension],
  block: ProofOnly<Block>,
) {
  spec start = block.first * code.dimension
  proved require block.code == code,
    0 <= start <= block.samples.size,
    rest == block.samples[start..]
  claim never panics
  claim block.has_rows(rows[..code.dimension])

  dimension = code.dimension
  least_size = lanes * dimension + 7
  if rest.size < least_size {
    padded = copy rest
    padded.grow_to(least_size, 0)
  }

  samples = if rest.size < least_size { padded[..] } else { rest }
  prove every at in 0..least_size { samples[at] == (block.samples.get(start + at) else 0) }
  for eighth in 0..dimension.ceil_div(8) {
    invariant every i in 0..min(8 * eighth, dimension) {
      every k in 0..lanes { rows[i][k] == samples[k * dimension + i] }
    }

    tile = load_tile(samples, dimension, 8 * eighth)
    for i in 0..8 { rows[8 * eighth + i] = tile[i] }
  }
}

// The prices of the choices go at the end of the table.
inline fn fill_table<T: Cost>(
  cosets: Cosets,
  grid: Grid,
  rows: [Row],
  edit table: [[T; lanes]],
  block: ProofOnly<Block>,
) {
  spec first_choice = even_entry(block.code.dimension) + cosets.sums.size
  proved require cosets.are_planned(block.code), block.grid == grid, block.has_rows(rows)
  proved require table.size == first_choice + cosets.choices.size, starts_with_zeros(table)
  claim never panics
  claim starts_with_zeros(table)
    and has_costs(block, table)
    and has_choices(block, cosets, table[first_choice..])

  step = u16(grid.step())
  for i, row in rows {
    var even = [T.of(0); lanes], odd = [T.of(0); lanes]
    for k in 0..lanes {
      to_odd = distance_to_odd(row[k], step)
      even[k] = T.of((step -% to_odd).saturating_sub(step / 2))
      odd[k] = T.of(to_odd.saturating_sub(step / 2))
    }

    prove every k in 0..lanes {
      even[k].value() == block.point(k).cost(i, false)
        and odd[k].value() == block.point(k).cost(i, true)
    } by {
      low_bits_give_the_distance(block.point(k), i)
    }

    table[even_entry(i)] = even
    table[even_entry(i) + 1] = odd
  }

  proof costs_are_the_first_entries(block, cosets, table)
  for at, sum in cosets.sums {
    invariant every entry in 0..even_entry(rows.size) + at {
      is_entry(block, cosets, entry, table[entry])
    }

    added = add(table[sum.left], table[sum.right])
    proof entries_add_up(block, cosets, sum, table[sum.left], table[sum.right], added)
    prove is_entry(block, cosets, even_entry(rows.size) + at, added)
    table[even_entry(rows.size) + at] = added
  }

  for at, choice in cosets.choices {
    invariant every done in 0..at {
      is_choice(block, cosets.choices[done], table[first_choice + done])
    }

    kept = add(table[choice.kept.left], table[choice.kept.right])
    var least = add(table[choice.flipped.left], table[choice.flipped.right])
    proof entries_add_up(
      block,
      cosets,
      choice.kept,
      table[choice.kept.left],
      table[choice.kept.right],
      kept,
    )
    proof entries_add_up(
      block,
      cosets,
      choice.flipped,
      table[choice.flipped.left],
      table[choice.flipped.right],
      least,
    )
    for k in 0..lanes { least[k] = min(least[k], kept[k]) }
    table[table.size - cosets.choices.size + at] = least
  }
}

inline fn find_winners<T: Cost>(
  code: Code,
  cosets: Cosets,
  table: [[T; lanes]],
  choices: [[T; lanes]],
  block: ProofOnly<Block>,
) -> Winners {
  proved require block.code == code, has_costs(block, table), can_price(block, cosets, choices)
  claim never panics
  claim result.are_of(block)

  var best = [T.most(); lanes], second = [T.most(); lanes], numbers: Row = [0; lanes]

  // The largest codes have three or four sections, and a fixed count unrolls their inner loop.
  match cosets.sections.size {
    3 => rank_cosets(cosets, choices, 3, edit best, edit second, edit numbers, block)
    4 => rank_cosets(cosets, choices, 4, edit best, edit second, edit numbers, block)
    count => rank_cosets(cosets, choices, count, edit best, edit second, edit numbers, block)
  }

  // The next cheapest pattern is either the cheapest of another coset, or a flip from the winner.
  var leads = [u32.max_value(); lanes]
  if cosets.numbers.size > 1 {
    for k in 0..lanes { leads[k] = best[k].distance_to(second[k]) }
  }

  spec coset_leads = leads
  spec winners = best_cosets(block, cosets)
  prove every k in 0..lanes {
    cosets.leads_by(block.point(k), winners[k], leads[k])
      and best[k].value() == cosets.price(block.point(k), winners[k])
      and numbers[k] == cosets.numbers[winners[k]]
  } by {
    the_ranking_finds_the_lead(
      cosets,
      block.point(k),
      best[k].value(),
      second[k].value(),
      numbers[k],
      T.most().value(),
    )
  }

  choose_flips(code, cosets, table, edit numbers, edit leads, block)
  prove every k in 0..lanes {
    numbers[k] < code.patterns.size
      and leads[k] <= 1 << 19
      and block.point(k).leads_by(code, numbers[k], leads[k])
      and leads[k] == cosets.lead(block.point(k), winners[k], coset_leads[k])
  } by {
    the_cheapest_coset_has_the_winner(cosets, code, block.point(k), winners[k], coset_leads[k])
  }

  if has_equal(leads, [0; lanes]) {
    numbers = smallest_numbers(code, cosets, table, choices, best, block)
    prove every k in 0..lanes {
      numbers[k] < code.patterns.size and block.point(k).wins_by(code, numbers[k], leads[k])
    } by {
      the_smallest_wins(cosets, code, block.point(k), winners[k], coset_leads[k])
    }
  }

  Winners { numbers, patterns: patterns_of(code, numbers), leads }
}

inline fn rank_cosets<T: Cost>(
  cosets: Cosets,
  choices: [[T; lanes]],
  section_count: Int,
  edit best: [T; lanes],
  edit second: [T; lanes],
  edit numbers: Row,
  block: ProofOnly<Block>,
) {
  spec most = T.most().value()
  proved require can_price(block, cosets, choices), section_count == cosets.sections.size
  proved require every k in 0..lanes {
    best[k] == T.most() and second[k] == T.most() and numbers[k] == 0
  }

  claim never panics
  claim every k in 0..lanes {
    is_ranked(
      cosets,
      block.point(k),
      cosets.numbers.size,
      best[k].value(),
      second[k].value(),
      numbers[k],
      most,
    )
  }

  terms = cosets.terms[..cosets.numbers.size * section_count]
  for coset, number in cosets.numbers {
    invariant every k in 0..lanes {
      is_ranked(cosets, block.point(k), coset, best[k].value(), second[k].value(), numbers[k], most)
    }

    prices = total(
      choices,
      terms[coset * section_count..][..section_count],
      proof_only(Coset { block, cosets, index: coset }),
    )
    for k in 0..lanes {
      numbers[k] = if prices[k] < best[k] { number } else { numbers[k] }
      second[k] = min(second[k], max(prices[k], best[k]))
      best[k] = min(best[k], prices[k])
    }

    prove every k in 0..lanes {
      is_ranked(
        cosets,
        block.point(k),
        coset + 1,
        best[k].value(),
        second[k].value(),
        numbers[k],
        most,
      )
    }
  }
}

// Makes each flip that's cheaper, and lowers each lead to what a wrong flip would add.
inline fn choose_flips<T: Cost>(
  code: Code,
  cosets: Cosets,
  table: [[T; lanes]],
  edit numbers: Row,
  edit leads: [u32; lanes],
  block: ProofOnly<Block>,
) {
  spec sections = cosets.sections
  proved require block.code == code,
    cosets.divide(code),
    has_costs(block, table),
    costs_fit(cosets, block.grid, T.most().value())
  proved require every k in 0..lanes { numbers[k] < code.patterns.size }
  claim never panics
  claim every k in 0..lanes {
    are_flipped(
      block.point(k),
      sections,
      code.pattern((old numbers)[k]),
      (old numbers)[k],
      (old leads)[k],
      sections.size,
      numbers[k],
      leads[k],
    )
  }

  unflipped = patterns_of(code, numbers)
  for at, section in cosets.sections {
    invariant every k in 0..lanes {
      are_flipped(
        block.point(k),
        sections,
        pattern_in(unflipped, k),
        (old numbers)[k],
        (old leads)[k],
        at,
        numbers[k],
        leads[k],
      )
    }

    if section.number == 0 { continue }
    (kept, flipped) = section_prices(section, table, unflipped, block)
    for k in 0..lanes {
      numbers[k] ^= if flipped[k] < kept[k] { section.number } else { 0 }
    }

    for k in 0..lanes { leads[k] = min(leads[k], kept[k].distance_to(flipped[k])) }
  }
}

// Settles ties, by finding the smallest number among all the patterns that have the least price.
inline fn smallest_numbers<T: Cost>(
  code: Code,
  cosets: Cosets,
  table: [[T; lanes]],
  choices: [[T; lanes]],
  best: [T; lanes],
  block: ProofOnly<Block>,
) -> Row {
  proved require block.code == code, has_costs(block, table), can_price(block, cosets, choices)
  claim never panics
  claim every k in 0..lanes {
    result[k] == cosets.smallest_before(block.point(k), best[k].value(), cosets.numbers.size)
  }

  var smallest: Row = [u16.max_value(); lanes], free_flips = [[u16(0); lanes]; max_dimension]
  for coset, number in cosets.numbers {
    invariant every k in 0..lanes {
      smallest[k] == cosets.smallest_before(block.point(k), best[k].value(), coset)
    }

    prices = total(
      choices,
      cosets.terms.chunk(coset, cosets.sections.size),
      proof_only(Coset { block, cosets, index: coset }),
    )
    if not has_equal(prices, best) { continue }

    least = smallest_in_coset(code, cosets, table, number, edit free_flips, block)
    for k in 0..lanes {
      smallest[k] = if prices[k] == best[k] { min(smallest[k], least[k]) } else { smallest[k] }
    }
  }

  smallest
}

// A section that costs the same either way is free to be flipped. Elimination gives each such flip
// a highest bit of its own, so they can then be tried one at a time.
inline fn smallest_in_coset<T: Cost>(
  code: Code,
  cosets: Cosets,
  table: [[T; lanes]],
  number: u16,
  edit free_flips: [Row; max_dimension],
  block: ProofOnly<Block>,
) -> Row {
  spec sections = cosets.sections
  spec first = code.pattern(number)
  proved require block.code == code,
    cosets.divide(code),
    has_costs(block, table),
    costs_fit(cosets, block.grid, T.most().value())
  proved require number < code.patterns.size
  claim never panics
  claim every k in 0..lanes {
    result[k] == eliminated(
      block.point(k),
      sections,
      first,
      cheapened(block.point(k), sections, first, number, sections.size),
      sections.size,
    )
  }

  var numbers: Row = [number; lanes]
  unflipped = patterns_of(code, numbers)
  for at, section in cosets.sections {
    invariant every k in 0..lanes {
      numbers[k] == cheapened(block.point(k), sections, first, number, at)
    }

    // Each earlier flip has been reduced by those before it.
    invariant every done in 0..at { is_free_flip(block, sections, first, done, free_flips[done]) }

    var flips: Row = [0; lanes]
    if section.number != 0 {
      (kept, flipped) = section_prices(section, table, unflipped, block)
      for k in 0..lanes {
        numbers[k] ^= if flipped[k] < kept[k] { section.number } else { 0 }
        flips[k] = if flipped[k] == kept[k] { section.number } else { 0 }
      }
    }

    proof reducing_eliminates(block, sections, first, flips, free_flips[..at], at)
    free_flips[at] = reduced(flips, free_flips[..at])
  }

  proof reducing_eliminates(
    block,
    sections,
    first,
    numbers,
    free_flips[..sections.size],
    sections.size,
  )
  reduced(numbers, free_flips[..cosets.sections.size])
}

// Makes each of the flips in turn, wherever it gives a smaller number.
inline fn reduced(numbers: Row, flips: [Row]) -> Row {
  claim every k in 0..lanes {
    result[k] == reduced_in_lane(numbers[k], flips, k, flips.size)
  }

  var least = numbers
  for flip in flips {
    for k in 0..lanes { least[k] = min(least[k], least[k] ^ flip[k]) }
  }

  least
}

// Returns a section's price in each point's own pattern, and its price if it were flipped.
inline fn section_prices<T: Cost>(
  section: Section,
  table: [[T; lanes]],
  patterns: Patterns,
  block: ProofOnly<Block>,
) -> ([T; lanes], [T; lanes]) {
  spec all = section.coordinates
  proved require section.is_of(block.code),
    has_costs(block, table),
    section_fits(section, block.grid, T.most().value())
  claim never panics
  claim every k in 0..lanes {
    result.0[k].value() == block.point(k).price_in(all, pattern_in(patterns, k))
      and result.1[k].value() == block.point(k).price_in(all, ~pattern_in(patterns, k))
  }

  var kept = [T.of(0); lanes], flipped = [T.of(0); lanes], rest = section.coordinates
  while rest != 0 {
    invariant every k in 0..lanes {
      are_paid(
        block.point(k),
        all,
        rest,
        pattern_in(patterns, k),
        kept[k].value(),
        flipped[k].value(),
      )
    }

    decreases rest

    spec before = rest
    proof the_lowest_coordinate_comes_off(block.point(0), block.code, rest, 0)
    i = rest.trailing_zeros()
    rest &= rest -% 1
    even = table[even_entry(i)]
    odd = table[even_entry(i) + 1]
    prove has_costs_at(block, table, i)
    for k in 0..lanes {
      is_even = patterns[i / 16][k] & (u16(1) << (i % 16)) == 0
      kept[k] = kept[k].plus(if is_even { even[k] } else { odd[k] })
      flipped[k] = flipped[k].plus(if is_even { odd[k] } else { even[k] })
    }

    prove every k in 0..lanes {
      are_paid(
        block.point(k),
        all,
        rest,
        pattern_in(patterns, k),
        kept[k].value(),
        flipped[k].value(),
      )
    } by {
      halves_have_the_bits(patterns, k, i)
      the_lowest_coordinate_comes_off(block.point(k), block.code, before, pattern_in(patterns, k))
      the_lowest_coordinate_comes_off(block.point(k), block.code, before, ~pattern_in(patterns, k))
      prices_are_limited(block.point(k), all, pattern_in(patterns, k))
    }
  }

  prove every k in 0..lanes {
    block.point(k).price_in(0, pattern_in(patterns, k)) == 0
      and block.point(k).price_in(0, ~pattern_in(patterns, k)) == 0
  }

  (kept, flipped)
}

inline fn patterns_of(code: Code, numbers: Row) -> Patterns {
  proved require every k in 0..lanes { numbers[k] < code.patterns.size }
  claim never panics
  claim every k in 0..lanes { pattern_in(result, k) == code.pattern(numbers[k]) }

  var patterns: Patterns = [[0; lanes]; 2]
  for bit in 0..code.generator_count {
    invariant every k in 0..lanes {
      pattern_in(patterns, k) == code.pattern(lowest_bits(numbers[k], bit))
    }

    generator = code.patterns[1 << bit]
    spec before = patterns
    for k in 0..lanes {
      invariant every j in 0..lanes {
        pattern_in(patterns, j)
          == pattern_in(before, j) ^ if j < k { selected(code, numbers[j], bit) } else { 0 }
      }

      proof halves_are_added(patterns[0][k], patterns[1][k], generator)
      is_selected = numbers[k] & (u16(1) << bit) != 0
      patterns[0][k] ^= if is_selected { u16.wrap(generator) } else { 0 }
      patterns[1][k] ^= if is_selected { u16(generator >> 16) } else { 0 }
    }

    prove every k in 0..lanes {
      pattern_in(patterns, k) == code.pattern(lowest_bits(numbers[k], bit + 1))
    } by {
      another_generator_is_selected(code, numbers[k], bit)
    }
  }

  patterns
}

// Rounds each point within its winning pattern, as Grid.round does, and appends some answers.
inline fn finish(
  grid: Grid,
  rows: [Row],
  winners: Winners,
  count: Int,
  edit out: List<Decoded>,
  block: ProofOnly<Block>,
) {
  proved require block.grid == grid,
    messages_fit(block.code, grid),
    block.has_rows(rows),
    winners.are_of(block),
    0 <= count <= lanes
  claim never panics
  claim block.has_answers(count, old out, out)

  step = u16(grid.step())
  digit_bits = grid.digit_bits
  step_bits = grid.step_bits()
  var messages = [u64(0); lanes], errors = [0; lanes], farthest: Row = [0; lanes]
  for k in 0..lanes { messages[k] = winners.numbers[k] }

  // A run is as many coordinates as have their digits fit in a u16, and their squares in a u32.
  run = if digit_bits == 0 { 3 } else { 15 / digit_bits }
  prove 0 < run <= 15 and run == longest_run(grid)
  var first = 0
  while first < rows.size {
    invariant every k in 0..lanes {
      is_rounded(
        block.point(k),
        block.code,
        winners.numbers[k],
        first,
        messages[k],
        errors[k],
        farthest[k],
      )
    }

    decreases rows.size - first

    end = min(first + run, rows.size)
    spec old_messages = messages
    (digits, squares) = round_run(grid, rows, winners.patterns, first, end, edit farthest, block)
    run_bits = (end - first) * digit_bits
    for k in 0..lanes {
      messages[k] = (messages[k] <<% run_bits) | u64(digits[k])
      errors[k] +%= Int(squares[k])
    }

    prove every k in 0..lanes {
      is_rounded(
        block.point(k),
        block.code,
        winners.numbers[k],
        end,
        messages[k],
        errors[k],
        farthest[k],
      )
    } by {
      another_run_is_shifted_in(
        block.point(k),
        block.code,
        winners.numbers[k],
        old_messages[k],
        digits[k],
        first,
        end,
      )
    }

    first = end
  }

  // A margin is a whole number of steps, and that number fits a u32.
  var margins_in_steps = [u32(0); lanes]
  for k in 0..lanes {
    margins_in_steps[k] = winners.leads[k] <<% grid.cost_bits()
    if digit_bits > 0 {
      margins_in_steps[k] = min(margins_in_steps[k], 4 * u32(step -% farthest[k]))
    }
  }

  for k in 0..count {
    margin = Int(margins_in_steps[k]) << step_bits
    found = Decoded { message: messages[k], squared_error: errors[k], margin }

    // This is where a lane's work meets what a decoder has to answer.
    proof the_winner_gives_the_answer(
      block.point(k),
      block.code,
      winners.numbers[k],
      winners.leads[k],
      found,
    )
    out.push(found)
  }
}

// Returns the digits of a run of coordinates, and the sum of their squared distances.
inline fn round_run(
  grid: Grid,
  rows: [Row],
  patterns: Patterns,
  first: Int,
  end: Int,
  edit farthest: Row,
  block: ProofOnly<Block>,
) -> (Row, [u32; lanes]) {
  proved require block.grid == grid,
    block.has_rows(rows),
    0 <= first <= end <= rows.size,
    end - first <= longest_run(grid)
  proved require every k in 0..lanes {
    farthest[k] == block.point(k).farthest(pattern_in(patterns, k), first)
  }

  claim never panics
  claim every k in 0..lanes {
    is_run(
      block.point(k),
      pattern_in(patterns, k),
      first,
      end,
      result.0[k],
      result.1[k],
      farthest[k],
    )
  }

  step = u16(grid.step())
  digit_bits = grid.digit_bits
  step_bits = grid.step_bits()
  var digits: Row = [0; lanes], squares = [u32(0); lanes]
  for i in first..end {
    invariant every k in 0..lanes {
      is_run(block.point(k), pattern_in(patterns, k), first, i, digits[k], squares[k], farthest[k])
    }

    spec (old_digits, old_squares, old_farthest) = (digits, squares, farthest)
    var distances: Row = [0; lanes]
    for k in 0..lanes {
      is_even = patterns[i / 16][k] & (u16(1) << (i % 16)) == 0
      raised = rows[i][k] +% if is_even { step - 1 } else { 0xffff }
      digit = if raised == 0xffff { 0 } else { raised >> 1 >> step_bits }
      digits[k] = (digits[k] <<% digit_bits) | digit

      // This masks as `distance_to_odd` does. Raising has put the nearest level at `step - 1`.
      distances[k] = i16.wrap((raised & (step +% step -% 1)) -% (step - 1)).abs()
      farthest[k] = max(farthest[k], distances[k])
    }

    for k in 0..lanes { squares[k] +%= u32(distances[k]) * u32(distances[k]) }
    prove every k in 0..lanes {
      is_run(
        block.point(k),
        pattern_in(patterns, k),
        first,
        i + 1,
        digits[k],
        squares[k],
        farthest[k],
      )
    } by {
      halves_have_the_bits(patterns, k, i)
      raising_rounds(block.point(k), i, is_set(pattern_in(patterns, k), i))
      a_run_grows(
        block.point(k),
        pattern_in(patterns, k),
        first,
        i,
        old_digits[k],
        old_squares[k],
        old_farthest[k],
      )
    }
  }

  (digits, squares)
}

inline fn total<T: Cost>(
  choices: [[T; lanes]],
  terms: [u16],
  coset: ProofOnly<Coset>,
) -> [T; lanes] {
  spec block = coset.block
  spec cosets = coset.cosets
  proved require can_price(block, cosets, choices), coset.has_terms(terms)
  claim never panics
  claim every k in 0..lanes {
    result[k].value() == cosets.price(block.point(k), coset.index)
  }

  spec first = cosets.pattern(coset.index)
  var prices = [T.of(0); lanes]
  for at, term in terms {
    invariant every k in 0..lanes {
      prices[k].value() == least_before(block.point(k), cosets.sections, first, at)
    }

    proof a_term_has_its_sections_prices(cosets, block.code, block.point(0), coset.index, at)
    prove term == cosets.terms[coset.index * terms.size + at]
      and is_choice(block, cosets.choices[term], choices[term])
    prices = add(prices, choices[term])
    prove every k in 0..lanes {
      prices[k].value() == least_before(block.point(k), cosets.sections, first, at + 1)
    } by {
      a_term_has_its_sections_prices(cosets, block.code, block.point(k), coset.index, at)
      prices_fit(cosets, block.point(k), first, T.most().value(), at)
    }
  }

  prices
}

inline fn add<T: Cost>(a: [T; lanes], b: [T; lanes]) -> [T; lanes] {
  claim every k in 0..lanes { result[k] == a[k].plus(b[k]) }

  var sum = [T.of(0); lanes]
  for k in 0..lanes { sum[k] = a[k].plus(b[k]) }
  sum
}

inline fn has_equal<T: Cost>(a: [T; lanes], b: [T; lanes]) -> Bool {
  claim result == any k in 0..lanes { a[k] == b[k] }

  var found: u32 = 0
  for k in 0..lanes {
    found |= if a[k] == b[k] { u32(1) << k } else { 0 }
  }

  found != 0
}
