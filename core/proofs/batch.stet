// Says what the rows in batch.stet hold, a lane at a time, and shows that their sums fit.

part of batch

spec fn most_for(section: Section, grid: Grid) -> Int {
  section.coordinates.count_ones() * grid.step().ceil_div(2)
}

spec fn most_before(sections: [Section], grid: Grid, end: Int) -> Int {
  claim result >= 0

  if not 0 < end <= sections.size { return 0 }
  most = most_for(sections[end - 1], grid)
  most_before(sections, grid, end - 1) + if sections[end - 1].number == 0 { most } else { most / 2 }
}

spec fn section_fits(section: Section, grid: Grid, most: Int) -> Bool {
  most >= 1 << 24 or most_for(section, grid) <= most
}

spec fn costs_fit(cosets: Cosets, grid: Grid, most: Int) -> Bool {
  (every section in cosets.sections { section_fits(section, grid, most) })
    and (most >= 1 << 24 or most_before(cosets.sections, grid, cosets.sections.size) <= most)
}

proof fn prices_fit(cosets: Cosets, point: Point, pattern: Pattern, most: Int, at: Int) {
  spec sections = cosets.sections

  require costs_fit(cosets, point.grid, most),
    point.samples.size <= max_dimension,
    0 <= at < sections.size <= max_dimension

  claim max(sections[at].kept(point, pattern), sections[at].flipped(point, pattern)) <= most
  claim least_before(point, sections, pattern, at + 1) <= most

  prices_are_limited(point, sections[at].coordinates, pattern)
  least_prices_are_limited(point, sections, pattern, at + 1)
}

proof fn least_prices_are_limited(point: Point, sections: [Section], pattern: Pattern, end: Int) {
  require point.samples.size <= max_dimension, 0 <= end <= sections.size
  claim least_before(point, sections, pattern, end)
    <= min(most_before(sections, point.grid, end), end << 19)

  if end > 0 {
    least_prices_are_limited(point, sections, pattern, end - 1)
    prices_are_limited(point, sections[end - 1].coordinates, pattern)
  }
}

spec fn starts_with_zeros<T: Cost>(table: [[T; lanes]]) -> Bool {
  table.size > 0 and every k in 0..lanes { table[0][k].value() == 0 }
}

spec fn has_costs_at<T: Cost>(block: Block, table: [[T; lanes]], i: Int) -> Bool {
  0 <= i < max_dimension
    and even_entry(i) + 1 < table.size
    and are_costs(block, i, table[even_entry(i)], table[even_entry(i) + 1])
}

spec fn are_costs<T: Cost>(block: Block, i: Int, even: [T; lanes], odd: [T; lanes]) -> Bool {
  every k in 0..lanes {
    even[k].value() == block.point(k).cost(i, false)
      and odd[k].value() == block.point(k).cost(i, true)
  }
}

spec fn has_costs<T: Cost>(block: Block, table: [[T; lanes]]) -> Bool {
  every i in 0..block.code.dimension { has_costs_at(block, table, i) }
}

// A table's entry is only of use if its price fits.
spec fn holds<T: Cost>(cost: T, price: Int) -> Bool {
  price > T.most().value() or cost.value() == price
}

spec fn is_entry<T: Cost>(block: Block, cosets: Cosets, entry: Int, costs: [T; lanes]) -> Bool {
  opaque
  every k in 0..lanes {
    holds(costs[k], cosets.entry_price(block.code, block.point(k), entry))
  }
}

spec fn is_choice<T: Cost>(block: Block, choice: Choice, costs: [T; lanes]) -> Bool {
  opaque
  every k in 0..lanes {
    is_lesser(
      costs[k],
      choice.kept.piece.price(block.point(k)),
      choice.flipped.piece.price(block.point(k)),
    )
  }
}

spec fn is_lesser<T: Cost>(cost: T, a: Int, b: Int) -> Bool {
  max(a, b) > T.most().value() or cost.value() == min(a, b)
}

spec fn has_choices<T: Cost>(block: Block, cosets: Cosets, choices: [[T; lanes]]) -> Bool {
  choices.size == cosets.choices.size
    and every at in 0..choices.size { is_choice(block, cosets.choices[at], choices[at]) }
}

spec fn can_price<T: Cost>(block: Block, cosets: Cosets, choices: [[T; lanes]]) -> Bool {
  cosets.divide(block.code)
    and cosets.are_planned(block.code)
    and has_choices(block, cosets, choices)
    and costs_fit(cosets, block.grid, T.most().value())
}

proof fn costs_are_the_first_entries<T: Cost>(block: Block, cosets: Cosets, table: [[T; lanes]]) {
  require starts_with_zeros(table),
    has_costs(block, table),
    table.size >= even_entry(block.code.dimension)
  claim every entry in 0..even_entry(block.code.dimension) {
    is_entry(block, cosets, entry, table[entry])
  } by {
    spec i = max(entry - 1, 0) / 2
    prove every k in 0..lanes {
      table[entry][k].value() == cosets.entry_price(block.code, block.point(k), entry)
    } by {
      coordinates_come_first(cosets, block.code, block.point(k), i)
    }
  }
}

proof fn entries_add_up<T: Cost>(
  block: Block,
  cosets: Cosets,
  sum: Sum,
  left: [T; lanes],
  right: [T; lanes],
  added: [T; lanes],
) {
  require sum.adds_up(block.code.dimension, cosets.sums, cosets.sums.size)
  require is_entry(block, cosets, sum.left, left), is_entry(block, cosets, sum.right, right)
  require every k in 0..lanes { added[k] == left[k].plus(right[k]) }
  claim every k in 0..lanes { holds(added[k], sum.piece.price(block.point(k))) } by {
    a_sum_has_its_price(cosets, block.code, block.point(k), sum)
  }
}

// The coset that's being priced, for the points of a block.
spec data Coset { block: Block, cosets: Cosets, index: Int }

spec fn Coset.has_terms(self, terms: [u16]) -> Bool {
  0 <= @index < @cosets.numbers.size
    and terms.size == @cosets.sections.size
    and every at in 0..terms.size { @cosets.terms.get(@index * terms.size + at) == terms[at] }
}

// The first of the cheapest among the first few cosets.
spec fn best_coset(cosets: Cosets, point: Point, end: Int) -> Int {
  claim 0 <= result < max(end, 1)

  if end <= 1 { return 0 }
  earlier = best_coset(cosets, point, end - 1)
  if cosets.price(point, end - 1) < cosets.price(point, earlier) { end - 1 } else { earlier }
}

spec fn best_cosets(block: Block, cosets: Cosets) -> [Int] {
  opaque

  claim result.size == lanes and every k in 0..lanes {
    result[k] == best_coset(cosets, block.point(k), cosets.numbers.size)
  }

  range_list(0, lanes).map(k => best_coset(cosets, block.point(k), cosets.numbers.size))
}

spec fn is_ranked(
  cosets: Cosets,
  point: Point,
  end: Int,
  best: Int,
  second: Int,
  number: Int,
  most: Int,
) -> Bool {
  opaque
  winner = best_coset(cosets, point, end)
  number == (cosets.numbers.get(winner) else 0)
    and best == (if end == 0 { most } else { cosets.price(point, winner) })
    and best <= second
    and (every coset in 0..end { coset == winner or cosets.price(point, coset) >= second })
    and if end <= 1 {
      second == most
    } else {
      any coset in 0..end { coset != winner and cosets.price(point, coset) == second }
    }
}

proof fn the_ranking_finds_the_lead(
  cosets: Cosets,
  point: Point,
  best: Int,
  second: Int,
  number: Int,
  most: Int,
) {
  spec count = cosets.numbers.size

  require count > 0, is_ranked(cosets, point, count, best, second, number, most)

  spec winner = best_coset(cosets, point, count)
  claim best <= second and best == cosets.price(point, winner) and number == cosets.numbers[winner]
  claim cosets.leads_by(point, winner, if count > 1 { second - best } else { u32.max_value() })
}

spec fn are_flipped(
  point: Point,
  sections: [Section],
  first: Pattern,
  first_number: u16,
  coset_lead: Int,
  end: Int,
  number: u16,
  lead: Int,
) -> Bool {
  number == cheapened(point, sections, first, first_number, end)
    and lead == least_lead(point, sections, first, coset_lead, end)
}

spec fn is_free_flip(
  block: Block,
  sections: [Section],
  first: Pattern,
  at: Int,
  flips: Row,
) -> Bool {
  opaque
  0 <= at < sections.size and every k in 0..lanes {
    flips[k] == eliminated(
      block.point(k),
      sections,
      first,
      sections[at].free_flip(block.point(k), first),
      at,
    )
  }
}

spec fn reduced_in_lane(number: u16, flips: [Row], k: Int, end: Int) -> u16 {
  require 0 <= k < lanes

  if not 0 < end <= flips.size { return number }
  rest = reduced_in_lane(number, flips, k, end - 1)
  min(rest, rest ^ flips[end - 1][k])
}

proof fn reducing_eliminates(
  block: Block,
  sections: [Section],
  first: Pattern,
  numbers: Row,
  flips: [Row],
  end: Int,
) {
  require 0 <= end <= flips.size,
    every at in 0..flips.size { is_free_flip(block, sections, first, at, flips[at]) }
  claim every k in 0..lanes {
    reduced_in_lane(numbers[k], flips, k, end)
      == eliminated(block.point(k), sections, first, numbers[k], end)
  }

  if end > 0 {
    reducing_eliminates(block, sections, first, numbers, flips, end - 1)
  }
}

// These are the prices of a pattern and its opposite, in all but the rest of some coordinates.
spec fn are_paid(
  point: Point,
  coordinates: Pattern,
  rest: Pattern,
  pattern: Pattern,
  kept: Int,
  flipped: Int,
) -> Bool {
  kept + point.price_in(rest, pattern) == point.price_in(coordinates, pattern)
    and flipped + point.price_in(rest, ~pattern) == point.price_in(coordinates, ~pattern)
}

spec fn joined(low: u16, high: u16) -> Pattern {
  opaque
  u32(low) | (u32(high) << 16)
}

spec fn pattern_in(patterns: Patterns, k: Int) -> Pattern {
  require 0 <= k < lanes

  joined(patterns[0][k], patterns[1][k])
}

proof fn halves_have_the_bits(patterns: Patterns, k: Int, i: Int) {
  require 0 <= k < lanes, 0 <= i < max_dimension
  claim is_set(pattern_in(patterns, k), i) == (patterns[i / 16][k] & (u16(1) << (i % 16)) != 0)

  claim is_set(~pattern_in(patterns, k), i) != is_set(pattern_in(patterns, k), i)
}

proof fn halves_are_added(low: u16, high: u16, generator: Pattern) {
  claim joined(low ^ u16.wrap(generator), high ^ u16(generator >> 16))
    == joined(low, high) ^ generator
}

spec fn Winners.are_of(self, block: Block) -> Bool {
  every k in 0..lanes {
    @numbers[k] < block.code.patterns.size
      and @leads[k] <= 1 << 19
      and pattern_in(@patterns, k) == block.code.pattern(@numbers[k])
      and block.point(k).wins_by(block.code, @numbers[k], @leads[k])
  }
}

spec fn longest_run(grid: Grid) -> Int {
  if grid.digit_bits == 0 { 3 } else { 15 / grid.digit_bits }
}

spec fn is_rounded(
  point: Point,
  code: Code,
  number: Int,
  end: Int,
  message: Int,
  error: Int,
  farthest: Int,
) -> Bool {
  pattern = code.pattern(number)
  message == point.digits(pattern, number, 0, end)
    and error == point.squared_error(pattern, end)
    and 0 <= error <= end << 32
    and farthest == point.farthest(pattern, end)
}

spec fn is_run(
  point: Point,
  pattern: Pattern,
  first: Int,
  end: Int,
  digits: Int,
  squares: Int,
  farthest: Int,
) -> Bool {
  digits == point.digits(pattern, 0, first, end)
    and squares == point.squared_error(pattern, end) - point.squared_error(pattern, first)
    and farthest == point.farthest(pattern, end)
}

proof fn raising_rounds(point: Point, i: Int, is_odd: Bool) {
  spec step = u16(point.grid.step())
  spec raised = point.sample(i) +% if is_odd { 0xffff } else { step - 1 }
  claim point.digit(i, is_odd)
    == if raised == 0xffff { 0 } else { raised >> 1 >> (15 - point.grid.digit_bits) }

  claim point.distance(i, is_odd) == i16.wrap((raised & (step +% step -% 1)) -% (step - 1)).abs()

  low_bits_give_the_distance(point, i)
}

proof fn a_run_grows(
  point: Point,
  pattern: Pattern,
  first: Int,
  i: Int,
  digits: u16,
  squares: u32,
  farthest: u16,
) {
  require 0 <= first <= i < first + longest_run(point.grid),
    is_run(point, pattern, first, i, digits, squares, farthest)

  spec digit = u16(point.digit(i, is_set(pattern, i)))
  spec distance = u16(point.distance(i, is_set(pattern, i)))
  claim is_run(
    point,
    pattern,
    first,
    i + 1,
    (digits <<% point.grid.digit_bits) | digit,
    squares +% u32(distance) * u32(distance),
    max(farthest, distance),
  )

  digits_fit(point, pattern, 0, 0, first, i + 1)
  prove (i + 1 - first) * point.grid.digit_bits <= 15
  prove point.digits(pattern, 0, first, i + 1) < 1 << 15
  prove (digits <<% point.grid.digit_bits) | digit == point.digits(pattern, 0, first, i + 1)

  squares_are_limited(point, pattern, first, i + 1)
}
