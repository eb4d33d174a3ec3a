// Lemmas about a point's prices and its answer.

part of point

pub proof fn the_winner_gives_the_answer(
  point: Point,
  code: Code,
  number: Int,
  lead: Int,
  found: Decoded,
) {
  require point.wins_by(code, number, lead),
    point.is_rounding(code.pattern(number), number, lead, found)
  claim point.has_answer(code, found)
}

pub proof fn there_is_one_answer(point: Point, code: Code, a: Decoded, b: Decoded) {
  require point.has_answer(code, a), point.has_answer(code, b)
  claim a == b
}

pub proof fn an_answer_has_the_message(point: Point, code: Code, found: Decoded) {
  require point.has_answer(code, found), point.samples.size == code.dimension
  claim found.message == point.message(code)
  claim found.message < 1 << (code.generator_count + code.dimension * point.grid.digit_bits)

  prove every winner: Winner {
    if point.is_answer_by(code, winner, found) {
      found.message == point.message(code)
        and found.message < 1 << (code.generator_count + code.dimension * point.grid.digit_bits)
    }
  } by {
    digits_fit(
      point,
      code.pattern(winner.number),
      winner.number,
      code.generator_count,
      0,
      code.dimension,
    )
  }
}

// A sample's distances to its two nearest levels add up to a step, so the difference of their
// squares is the step times their difference.
pub proof fn prices_rank_errors(point: Point, a: Pattern, b: Pattern, end: Int) {
  require end <= max_dimension

  spec more =
    point.price_before(all_coordinates, a, end) - point.price_before(all_coordinates, b, end)
  claim point.squared_error(a, end) - point.squared_error(b, end)
    == point.in_distance(more) * point.grid.step()

  if end > 0 {
    prices_rank_errors(point, a, b, end - 1)
    spec (odd, even) = (point.distance(end - 1, true), point.distance(end - 1, false))
    prove point.in_distance(point.cost(end - 1, true) - point.cost(end - 1, false)) == odd - even
    prove odd * odd - even * even == (odd - even) * point.grid.step()
  }
}

pub proof fn distance_is_rounded(point: Point, i: Int, is_odd: Bool) {
  claim point.distance(i, is_odd) == point.grid.round(point.sample(i), Int(is_odd)).distance

  roundings_share_a_step(point.grid, point.sample(i))
}

// The vector code finds a distance from the low bits of a sample, and a digit from the high ones.
pub proof fn low_bits_give_the_distance(point: Point, i: Int) {
  spec step = point.grid.step()
  claim point.to_odd(i) == ((Int(point.sample(i)) & (2 * step - 1)) - step).abs()

  claim point.to_odd(i) == to_odd_in_16_bits(point.sample(i), u16(step))
}

pub spec fn to_odd_in_16_bits(sample: Sample, step: u16) -> u16 {
  i16.wrap((sample & (step +% step -% 1)) -% step).abs()
}

pub proof fn high_bits_give_the_digit(point: Point, i: Int, is_odd: Bool) {
  spec raised = point.sample(i) +% if is_odd { 0xffff } else { u16(point.grid.step() - 1) }
  claim point.digit(i, is_odd)
    == if raised == 0xffff { 0 } else { Int(raised) >> (16 - point.grid.digit_bits) }
}

pub proof fn farthest_is_the_most(point: Point, pattern: Pattern, end: Int) {
  require end > 0
  claim every i in 0..end {
    point.distance(i, is_set(pattern, i)) <= point.farthest(pattern, end)
  }

  claim any i in 0..end {
    point.distance(i, is_set(pattern, i)) == point.farthest(pattern, end)
  }

  if end > 1 { farthest_is_the_most(point, pattern, end - 1) }
}

pub proof fn prices_ignore_other_coordinates(
  point: Point,
  coordinates: Pattern,
  a: Pattern,
  b: Pattern,
) {
  require a & coordinates == b & coordinates
  claim point.price_in(coordinates, a) == point.price_in(coordinates, b)
}

pub proof fn prices_add_up(point: Point, a: Pattern, b: Pattern, pattern: Pattern) {
  require a & b == 0
  claim point.price_in(a | b, pattern) == point.price_in(a, pattern) + point.price_in(b, pattern)

  prove every i in 0..max_dimension {
    is_set(a | b, i) == (is_set(a, i) or is_set(b, i)) and not (is_set(a, i) and is_set(b, i))
  }
}

pub proof fn bits_go_one_by_one(a: Pattern, b: Pattern, i: Int) {
  require 0 <= i < max_dimension
  claim is_set(a & b, i) == (is_set(a, i) and is_set(b, i)) by bits
  claim is_set(a | b, i) == (is_set(a, i) or is_set(b, i)) by bits
  claim is_set(a ^ b, i) == (is_set(a, i) != is_set(b, i)) by bits
}

pub proof fn nothing_has_no_price(point: Point, pattern: Pattern) {
  claim point.price_in(0, pattern) == 0
}

pub proof fn one_coordinate_has_its_cost(point: Point, i: Int, pattern: Pattern) {
  require 0 <= i < point.samples.size <= max_dimension
  claim point.price_in(u32(1) << i, pattern) == point.cost(i, is_set(pattern, i))

  prove every other in 0..32 { is_set(u32(1) << i, other) == (other == i) }
  prove every end in 0..point.samples.size + 1 {
    point.price_before(u32(1) << i, pattern, end)
      == if i < end { point.cost(i, is_set(pattern, i)) } else { 0 }
  }
}

pub proof fn a_code_has_every_coordinate(point: Point, code: Code, pattern: Pattern) {
  require point.samples.size == code.dimension
  claim point.price_in(code.coordinates(), pattern) == point.price_in(all_coordinates, pattern)

  prove every i in 0..code.dimension {
    is_set(code.coordinates(), i) and is_set(all_coordinates, i)
  }
}

// Only one of a coordinate's parities has a cost, and that's at most half a step, rounded up.
pub proof fn prices_are_limited(point: Point, coordinates: Pattern, pattern: Pattern) {
  require point.samples.size <= max_dimension

  spec both = point.price_in(coordinates, pattern) + point.price_in(coordinates, ~pattern)
  claim both == point.price_in(coordinates, 0) + point.price_in(coordinates, all_coordinates)
  claim both <= coordinates.count_ones() * point.grid.step().ceil_div(2)
  claim both <= 1 << 19

  opposites_add_up(point, coordinates, pattern, point.samples.size)
  weight_counts_ones(coordinates, max_dimension)
}

proof fn opposites_add_up(point: Point, coordinates: Pattern, pattern: Pattern, end: Int) {
  require end <= max_dimension

  spec both =
    point.price_before(coordinates, pattern, end) + point.price_before(coordinates, ~pattern, end)
  claim both
    == point.price_before(coordinates, 0, end)
      + point.price_before(coordinates, all_coordinates, end)
  claim both <= weight(coordinates, end) * point.grid.step().ceil_div(2)

  if end > 0 {
    opposites_add_up(point, coordinates, pattern, end - 1)
    prove is_set(~pattern, end - 1) != is_set(pattern, end - 1)
  }
}

// A loop that visits some coordinates from the lowest up moves one cost at a time out of the rest.
pub proof fn the_lowest_coordinate_comes_off(
  point: Point,
  code: Code,
  rest: Pattern,
  pattern: Pattern,
) {
  require point.samples.size == code.dimension, rest != 0, rest & ~code.coordinates() == 0

  spec i = rest.trailing_zeros()
  claim 0 <= i < code.dimension and (rest & (rest -% 1)) & ~code.coordinates() == 0
  claim point.price_in(rest, pattern)
    == point.cost(i, is_set(pattern, i)) + point.price_in(rest & (rest -% 1), pattern)

  prove (u32(1) << i) & (rest & (rest -% 1)) == 0
    and (u32(1) << i) | (rest & (rest -% 1)) == rest by bits
  one_coordinate_has_its_cost(point, i, pattern)
  prices_add_up(point, u32(1) << i, rest & (rest -% 1), pattern)
}

// A message that's built a digit at a time always has room for the next.
pub proof fn digits_fit(
  point: Point,
  pattern: Pattern,
  number: Int,
  number_bits: Int,
  first: Int,
  end: Int,
) {
  require number_bits >= 0, 0 <= number < 1 << number_bits, first <= end
  decreases end - first
  claim 0
    <= point.digits(pattern, number, first, end)
    < 1 << (number_bits + (end - first) * point.grid.digit_bits)

  if end > first {
    digits_fit(point, pattern, number, number_bits, first, end - 1)
  }
}

pub proof fn shifting_joins_fields(high: u64, low: u64, low_bits: Int) {
  require 0 <= low_bits < 64, low < 1 << low_bits, high * (1 << low_bits) + low < 1 << 64
  claim (high <<% low_bits) | low == high * (1 << low_bits) + low
}

pub proof fn another_digit_is_shifted_in(
  point: Point,
  code: Code,
  number: Int,
  message: u64,
  i: Int,
) {
  spec pattern = code.pattern(number)

  require messages_fit(code, point.grid), 0 <= number < code.patterns.size, 0 <= i < code.dimension
  require message == point.digits(pattern, number, 0, i)

  claim (message <<% point.grid.digit_bits) | u64(point.digit(i, is_set(pattern, i)))
    == point.digits(pattern, number, 0, i + 1)

  digits_fit(point, pattern, number, code.generator_count, 0, i + 1)
  prove code.generator_count + (i + 1) * point.grid.digit_bits <= 64
  shifting_joins_fields(message, u64(point.digit(i, is_set(pattern, i))), point.grid.digit_bits)
}

// The digits of a run of coordinates can be gathered by themselves, and then joined to the rest.
pub proof fn runs_of_digits_join(
  point: Point,
  pattern: Pattern,
  number: Int,
  first: Int,
  end: Int,
) {
  require 0 <= first <= end
  decreases end - first
  claim point.digits(pattern, number, 0, end)
    == point.digits(pattern, number, 0, first) * (1 << ((end - first) * point.grid.digit_bits))
      + point.digits(pattern, 0, first, end)

  if end > first {
    runs_of_digits_join(point, pattern, number, first, end - 1)
    prove 1 << ((end - first) * point.grid.digit_bits)
      == (1 << ((end - 1 - first) * point.grid.digit_bits)) * point.grid.digit_count()
  }
}

pub proof fn another_run_is_shifted_in(
  point: Point,
  code: Code,
  number: Int,
  message: u64,
  digits: u64,
  first: Int,
  end: Int,
) {
  spec pattern = code.pattern(number)

  require messages_fit(code, point.grid),
    0 <= number < code.patterns.size,
    0 <= first <= end <= code.dimension
  require message == point.digits(pattern, number, 0, first),
    digits == point.digits(pattern, 0, first, end)

  spec run_bits = (end - first) * point.grid.digit_bits
  claim 0 <= run_bits < 64
    and (message <<% run_bits) | digits == point.digits(pattern, number, 0, end)

  digits_fit(point, pattern, number, code.generator_count, 0, end)
  digits_fit(point, pattern, 0, 0, first, end)
  prove code.generator_count + end * point.grid.digit_bits <= 64
  runs_of_digits_join(point, pattern, number, first, end)
  shifting_joins_fields(message, digits, run_bits)
}

pub proof fn points_are_chunks(code: Code, grid: Grid, samples: [Sample], n: Int) {
  require n >= 0, (n + 1) * code.dimension <= samples.size
  claim point_of(code, grid, samples, n)
    == Point { grid, samples: samples[n * code.dimension..(n + 1) * code.dimension] }
}

pub proof fn squares_are_limited(point: Point, pattern: Pattern, first: Int, end: Int) {
  require 0 <= first <= end
  decreases end - first
  claim 0
    <= point.squared_error(pattern, end) - point.squared_error(pattern, first)
    <= (end - first) * point.grid.step() * point.grid.step()

  if end > first { squares_are_limited(point, pattern, first, end - 1) }
}

// Some whole points of a batch are a batch themselves.
pub proof fn slices_keep_their_points(
  code: Code,
  grid: Grid,
  samples: [Sample],
  first: Int,
  end: Int,
) {
  spec size = code.dimension

  require 0 <= first <= end, end * size <= samples.size

  spec slice = samples[first * size..end * size]
  claim slice.size == (end - first) * size
    and slice.size / size == end - first
    and slice.size % size == 0
  claim every n in first..end {
    point_of(code, grid, slice, n - first) == point_of(code, grid, samples, n)
  }
}

pub proof fn answers_are_joined(
  code: Code,
  grid: Grid,
  samples: [Sample],
  cut: Int,
  count: Int,
  start: [Decoded],
  between: [Decoded],
  after: [Decoded],
) {
  require 0 <= cut <= count, samples.size == count * code.dimension
  require has_answers(code, grid, samples[..cut * code.dimension], cut, start, between)
  require has_answers(code, grid, samples[cut * code.dimension..], count - cut, between, after)
  claim has_answers(code, grid, samples, count, start, after)

  slices_keep_their_points(code, grid, samples, 0, cut)
}
