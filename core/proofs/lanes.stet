// Says what the batch shortcut's rows hold, a lane at a time, and shows that their sums fit.

part of batch_shortcut

spec fn BatchShortcut.decodes(self, block: Block, n: Int, half: Int) -> Bool {
  @is_for(block.code, block.grid)
    and messages_fit(block.code, block.grid)
    and block.code.dimension == n
    and half == half_size_of(n)
}

spec fn needs_long(block: Block) -> Bool {
  block.code.dimension > 8
    or block.code.generator_count + block.code.dimension * block.grid.digit_bits > 32
}

spec fn lane(block: Block, k: Int) -> Point {
  require 0 <= k < lanes

  block.point(point_in_lane(k))
}

// The lane whose number ends up here, once `zip` has widened its row.
spec fn lane_at(at: Int) -> Int {
  require 0 <= at < lanes
  claim 0 <= result < lanes

  at % 16 / 4 * 8 + at / 16 * 4 + at % 4
}

// One half of each lane's point.
spec fn halves_of(block: Block, side: Int) -> [Point] {
  opaque

  claim result.size == lanes
    and every k in 0..lanes { result[k] == half_point(lane(block, k), side) }

  range_list(0, lanes).map(k => half_point(block.point(4 * (k % 8) + k / 8), side))
}

spec fn has_samples(block: Block, points: [Sample]) -> Bool {
  start = block.first * block.code.dimension
  points.size == lanes * block.code.dimension
    and every at in 0..points.size { block.samples.get(start + at) == points[at] }
}

spec fn padded_sample(points: [Sample], n: Int, k: Int, at: Int) -> Sample {
  require 0 <= k < lanes

  if at < n % 2 { 0 } else { points.get(point_in_lane(k) * n + at - n % 2) else 0 }
}

spec fn are_samples(points: [Point], rows: [Row]) -> Bool {
  points.size == lanes and every i in 0..rows.size {
    every k in 0..lanes { rows[i][k] == points[k].sample(i) }
  }
}

spec fn are_distances(points: [Point], rows: [Row]) -> Bool {
  points.size == lanes and every i in 0..rows.size {
    every k in 0..lanes { rows[i][k] == points[k].to_odd(i) }
  }
}

proof fn padded_samples_are_the_halves(block: Block, points: [Sample], side: Int, rows: [Row]) {
  spec n = block.code.dimension

  require is_shortcut_size(n),
    has_samples(block, points),
    0 <= side <= 1,
    rows.size == half_size_of(n)
  require every i in 0..rows.size {
    every k in 0..lanes {
      rows[i][k] == padded_sample(points, n, k, if side == 0 { i } else { rows.size + i })
    }
  }

  claim are_samples(halves_of(block, side), rows)
}

proof fn low_bits_give_the_distances(block: Block, side: Int, samples: [Row], distances: [Row]) {
  require are_samples(halves_of(block, side), samples), distances.size == samples.size
  require every i in 0..samples.size {
    every k in 0..lanes {
      distances[i][k] == to_odd_in_16_bits(samples[i][k], u16(block.grid.step()))
    }
  }

  claim are_distances(halves_of(block, side), distances)

  prove every i in 0..samples.size {
    every k in 0..lanes { distances[i][k] == halves_of(block, side)[k].to_odd(i) }
  } by {
    low_bits_give_the_distance(halves_of(block, side)[k], i)
  }
}

spec fn is_winner(point: Point, code: Code, number: Int, low: Half, high: Half, lead: Int) -> Bool {
  point.leads_by(code, number, lead) and are_halves(code.dimension, code.pattern(number), low, high)
}

spec fn WinningHalves.are_of(self, block: Block) -> Bool {
  every k in 0..lanes {
    is_winner(lane(block, k), block.code, @numbers[k], @halves[0][k], @halves[1][k], @leads[k])
  }
}

spec fn butterfly(x: [Row], i: Int, k: Int) -> u16 {
  require 0 <= i < x.size, x.size % 2 == 0, 0 <= k < lanes

  if i < x.size / 2 {
    x[2 * i][k] +% x[2 * i + 1][k]
  } else {
    x[2 * i - x.size][k] -% x[2 * i - x.size + 1][k]
  }
}

// A lane's score for row j of the matrix, from its first few distances.
spec fn transformed(grid: Grid, distances: [Row], j: Int, k: Int, end: Int) -> Int {
  require 0 <= j < 8, 0 <= k < lanes, end <= distances.size

  if end <= 0 {
    return if j == 0 { -(distances.size / 2 * grid.step()) } else { 0 }
  }

  distance = Int(distances[end - 1][k])
  transformed(grid, distances, j, k, end - 1)
    + if is_set(e8_patterns[j], end - 1) { -distance } else { distance }
}

spec fn is_gap(point: Point, side: Int, j: Int, found: u16) -> Bool {
  i16.wrap(found) == gap(point, side, j) and gap(point, side, j).abs() <= 1 << 14
}

spec fn are_gaps(block: Block, side: Int, gaps: [Row]) -> Bool {
  every j in 0..gaps.size {
    every k in 0..lanes { is_gap(lane(block, k), side, j, gaps[j][k]) }
  }
}

proof fn the_transform_gives_the_gaps(block: Block, side: Int, distances: [Row], gaps: [Row]) {
  spec half = half_size_of(block.code.dimension)

  require suits(block.code.dimension, block.grid),
    distances.size == half,
    gaps.size == half,
    are_distances(halves_of(block, side), distances)
  require every j in 0..half {
    every k in 0..lanes {
      gaps[j][k] == u16.wrap(transformed(block.grid, distances, j, k, half))
    }
  }

  claim are_gaps(block, side, gaps)

  prove every j in 0..half {
    every k in 0..lanes { is_gap(lane(block, k), side, j, gaps[j][k]) }
  } by {
    the_transform_gives_a_score(halves_of(block, side)[k], distances, j, k)
  }
}

proof fn the_transform_gives_a_score(point: Point, distances: [Row], j: Int, k: Int) {
  spec half = distances.size

  require half == 2 or half == 4 or half == 8,
    half * point.grid.step() <= 1 << 15,
    point.grid.digit_bits <= 8
  require 0 <= j < half, 0 <= k < lanes, every i in 0..half { distances[i][k] == point.to_odd(i) }

  spec found = score(point, e8_patterns[j], half)
  claim transformed(point.grid, distances, j, k, half) == found and found.abs() <= 1 << 14

  prove point.grid.step() % 2 == 0
}

// E7's scores are lifted, to be positive.
spec fn lifted_score(point: Point, row: Int) -> Int {
  row_score(point, row) + if point.samples.size == 7 { 1 << 14 } else { 0 }
}

spec fn score_of_gaps(n: Int, low: u16, high: u16) -> u16 {
  (if n % 2 == 0 { size_of(low) } else { low +% (1 << 14) }) +% size_of(high)
}

spec fn is_ranked(
  shortcut: BatchShortcut,
  point: Point,
  end: Int,
  best: Int,
  second: Int,
  row: Half,
  low_gap: u16,
  high_gap: u16,
) -> Bool {
  winner = best_row(point, end)
  best == lifted_score(point, winner)
    and second == (if end < 2 { 0 } else { lifted_score(point, second_row(point, end)) })
    and shortcut.hadamard_rows.get(winner) == row
    and is_gap(point, 0, winner, low_gap)
    and is_gap(point, 1, winner, high_gap)
}

spec fn RowRanking.ranks(self, shortcut: BatchShortcut, point: Point, k: Int, end: Int) -> Bool {
  require 0 <= k < lanes

  is_ranked(shortcut, point, end, @best[k], @second[k], @rows[k], @gaps[0][k], @gaps[1][k])
}

spec fn raised_sample(point: Point, parities: Half, i: Int) -> u16 {
  if is_set(parities, i) { point.sample(i) } else { point.sample(i) +% u16(point.grid.step()) }
}

spec fn are_raised(point: Point, parities: Half, raised: [Row], k: Int) -> Bool {
  0 <= k < lanes and every i in 0..raised.size { raised[i][k] == raised_sample(point, parities, i) }
}

spec fn Rounding.is_of(self, points: [Point], parities: Row) -> Bool {
  points.size == lanes
    and (every k in 0..lanes {
      @farthest[k] == points[k].farthest(parities[k], half)
        and are_raised(points[k], parities[k], @raised, k)
    })
    and every at in 0..lanes {
      @errors[at] == points[lane_at(at)].squared_error(parities[lane_at(at)], half)
    }
}

spec fn squares_in_lane(rows: [Row], k: Int, end: Int) -> Int {
  require 0 <= k < lanes, end <= rows.size

  if end <= 0 {
    0
  } else {
    squares_in_lane(rows, k, end - 1) + Int(rows[end - 1][k]) * rows[end - 1][k]
  }
}

// The digits in the highest bits of a lane of some rows, one after another.
spec fn packed(grid: Grid, rows: [Row], k: Int, first: Int, end: Int) -> Int {
  require 0 <= k < lanes, first >= 0, end <= rows.size
  decreases end - first

  if end <= first { return 0 }
  packed(grid, rows, k, first, end - 1) * grid.digit_count()
    + (Int(rows[end - 1][k]) >> (16 - grid.digit_bits))
}

spec fn packed_pair(grid: Grid, high: [Row], low: [Row], count: Int, k: Int) -> Int {
  opaque

  require 0 <= k < lanes, 0 <= count <= min(high.size, low.size)

  packed(grid, high, k, 0, count) * (1 << (count * grid.digit_bits))
    + packed(grid, low, k, low.size - count, low.size)
}

// The last few digits before `end`, at the top of a u16.
spec fn stacked(grid: Grid, rows: [Row], k: Int, end: Int, count: Int) -> u16 {
  require 0 <= k < lanes, count <= end <= rows.size
  decreases count

  if count <= 0 { return 0 }
  (stacked(grid, rows, k, end, count - 1) >> grid.digit_bits)
    | (rows[end - count][k] & ~(u16.max_value() >> grid.digit_bits))
}

proof fn a_stack_is_packed(grid: Grid, rows: [Row], k: Int, end: Int, count: Int) {
  require 0 <= k < lanes,
    count == 1 or count == 2 or count == 4 or count == 8,
    count <= end <= rows.size
  require grid.digit_bits >= 1, count * grid.digit_bits <= 16
  claim stacked(grid, rows, k, end, count)
    == packed(grid, rows, k, end - count, end) << (16 - count * grid.digit_bits)
}

proof fn stacks_are_joined(grid: Grid, high: [Row], low: [Row], count: Int, k: Int) {
  require 0 <= k < lanes,
    count == 1 or count == 2 or count == 4 or count == 8,
    count <= min(high.size, low.size)
  require grid.digit_bits >= 1, count * grid.digit_bits <= 16

  spec spare_bits = 16 - count * grid.digit_bits
  spec upper = stacked(grid, high, k, count, count) >> spare_bits
  claim (stacked(grid, low, k, low.size, count) + (Int(upper) << 16)) >> spare_bits
    == packed_pair(grid, high, low, count, k)

  a_stack_is_packed(grid, high, k, count, count)
  a_stack_is_packed(grid, low, k, low.size, count)
}

spec fn joined_parts(n: Int, grid: Grid, number: u32, first: u32, second: u32) -> u64 {
  require n >= 0, n * grid.digit_bits < 64

  (u64(number) <<% (n * grid.digit_bits))
    | (u64(first) <<% ((n + 1) / 2 * grid.digit_bits))
    | u64(second)
}

spec fn message_in(parts: [Wide; 3], n: Int, grid: Grid, is_long: Bool, at: Int) -> u64 {
  require n >= 0, n * grid.digit_bits < 64, 0 <= at < lanes

  if is_long {
    joined_parts(n, grid, parts[0][at], parts[1][at], parts[2][at])
  } else {
    parts[2][at]
  }
}

spec fn message_from(
  n: Int,
  grid: Grid,
  is_long: Bool,
  number: u16,
  first: [Row],
  second: [Row],
  k: Int,
) -> u64 {
  require n >= 0,
    n * grid.digit_bits < if is_long { 64 } else { 32 },
    0 <= k < lanes,
    first.size == second.size

  half = first.size
  if is_long {
    joined_parts(
      n,
      grid,
      number,
      u32.wrap(packed_pair(grid, first, first, half / 2, k)),
      u32.wrap(packed_pair(grid, second, second, half / 2, k)),
    )
  } else {
    (u32(number) <<% (n * grid.digit_bits)) | u32.wrap(packed_pair(grid, first, second, half, k))
  }
}

// If this is 0, there's a tie.
spec fn margin_in_double_steps(point: Point, low: Half, high: Half, lead: Int) -> Int {
  half = half_size_of(point.samples.size)
  farthest =
    max(half_point(point, 0).farthest(low, half), half_point(point, 1).farthest(high, half))
  min(lead, 2 * (point.grid.step() - farthest))
}

// Raising rounds a sample that's between two levels up, but that would be a tie.
proof fn raised_samples_have_the_digits(
  point: Point,
  parities: Half,
  raised: [Row],
  k: Int,
  first: Int,
  end: Int,
) {
  require are_raised(point, parities, raised, k),
    point.farthest(parities, raised.size) < point.grid.step(),
    0 <= first <= end <= raised.size
  decreases end - first
  claim packed(point.grid, raised, k, first, end) == point.digits(parities, 0, first, end)

  if end > first {
    raised_samples_have_the_digits(point, parities, raised, k, first, end - 1)
    farthest_is_the_most(point, parities, raised.size)
    a_raised_sample_has_its_digit(point, parities, end - 1)
  }
}

proof fn a_raised_sample_has_its_digit(point: Point, parities: Half, i: Int) {
  require point.distance(i, is_set(parities, i)) < point.grid.step()
  claim Int(raised_sample(point, parities, i)) >> (16 - point.grid.digit_bits)
    == point.digit(i, is_set(parities, i))

  high_bits_give_the_digit(point, i, is_set(parities, i))
  low_bits_give_the_distance(point, i)
}

proof fn a_half_is_packed(point: Point, parities: Half, raised: [Row], k: Int) {
  spec half = raised.size

  require are_raised(point, parities, raised, k),
    point.farthest(parities, half) < point.grid.step(),
    half % 2 == 0

  claim packed(point.grid, raised, k, 0, half) == point.digits(parities, 0, 0, half)
  claim packed_pair(point.grid, raised, raised, half / 2, k) == point.digits(parities, 0, 0, half)

  raised_samples_have_the_digits(point, parities, raised, k, 0, half)
  raised_samples_have_the_digits(point, parities, raised, k, 0, half / 2)
  raised_samples_have_the_digits(point, parities, raised, k, half / 2, half)
  runs_of_digits_join(point, parities, 0, half / 2, half)
}

spec fn message_of(n: Int, grid: Grid, number: Int, first: Int, second: Int) -> Int {
  require is_shortcut_size(n)

  number * (1 << (n * grid.digit_bits))
    + first * (1 << (half_size_of(n) * grid.digit_bits))
    + second
}

proof fn shifting_joins_the_parts(n: Int, grid: Grid, number: u16, first: Int, second: Int) {
  spec bits = grid.digit_bits
  spec half = half_size_of(n)

  require suits(n, grid),
    n * bits < 64,
    0 <= first < 1 << ((n - half) * bits),
    0 <= second < 1 << (half * bits)

  spec message = message_of(n, grid, number, first, second)
  claim if message < 1 << 64 {
    joined_parts(n, grid, number, u32.wrap(first), u32.wrap(second)) == message
  }

  claim if message < 1 << 32 and n * bits < 32 {
    (u32(number) <<% (n * bits)) | u32.wrap(first * (1 << (half * bits)) + second) == message
  }
}

proof fn a_message_has_two_halves(point: Point, code: Code, number: Int, low: Half, high: Half) {
  spec n = code.dimension
  spec half = half_size_of(n)
  spec bits = point.grid.digit_bits
  spec pattern = code.pattern(number)

  require point.samples.size == n,
    is_shortcut_size(n),
    0 <= number < code.patterns.size,
    are_halves(n, pattern, low, high)

  spec first = half_point(point, 0).digits(low, 0, 0, half)
  spec second = half_point(point, 1).digits(high, 0, 0, half)
  claim point.digits(pattern, number, 0, n) == message_of(n, point.grid, number, first, second)
  claim 0 <= first < 1 << ((n - half) * bits) and 0 <= second < 1 << (half * bits)
  claim point.digits(pattern, number, 0, n) < 1 << (code.generator_count + n * bits)

  halves_make_a_point(point, pattern, low, high)
  runs_of_digits_join(point, pattern, number, 0, n)
  runs_of_digits_join(point, pattern, 0, n - half, n)
  digits_fit(point, pattern, 0, 0, 0, n - half)
  digits_fit(point, pattern, 0, 0, n - half, n)
  digits_fit(point, pattern, number, code.generator_count, 0, n)
}

proof fn the_parts_make_the_message(
  block: Block,
  k: Int,
  is_long: Bool,
  number: u16,
  low: Half,
  high: Half,
  lead: Int,
  first: [Row],
  second: [Row],
) {
  spec n = block.code.dimension
  spec half = half_size_of(n)
  spec point = lane(block, k)

  require 0 <= k < lanes,
    suits(n, block.grid),
    messages_fit(block.code, block.grid),
    is_long == needs_long(block)
  require first.size == half,
    second.size == half,
    is_winner(point, block.code, number, low, high, lead),
    margin_in_double_steps(point, low, high, lead) > 0
  require are_raised(half_point(point, 0), low, first, k),
    are_raised(half_point(point, 1), high, second, k)

  claim message_from(n, block.grid, is_long, number, first, second, k)
    == point.digits(block.code.pattern(number), number, 0, n)

  a_message_has_two_halves(point, block.code, number, low, high)
  a_half_is_packed(half_point(point, 0), low, first, k)
  a_half_is_packed(half_point(point, 1), high, second, k)
  shifting_joins_the_parts(
    n,
    block.grid,
    number,
    packed(block.grid, first, k, 0, half),
    packed(block.grid, second, k, 0, half),
  )
  prove point.digits(block.code.pattern(number), number, 0, n) < 1 << if is_long { 64 } else { 32 }
}

proof fn the_halves_give_the_answer(
  point: Point,
  code: Code,
  number: Int,
  low: Half,
  high: Half,
  lead: Int,
  found: Decoded,
) {
  spec n = code.dimension
  spec half = half_size_of(n)

  require point.samples.size == n,
    suits(n, point.grid),
    is_winner(point, code, number, low, high, lead),
    margin_in_double_steps(point, low, high, lead) > 0
  require found.message == point.digits(code.pattern(number), number, 0, n)
  require found.squared_error == u32.wrap(
    half_point(point, 0).squared_error(low, half) + half_point(point, 1).squared_error(high, half)
  )
  require found.margin == margin_in_double_steps(point, low, high, lead) * 2 * point.grid.step()

  claim point.has_answer(code, found)

  halves_make_a_point(point, code.pattern(number), low, high)
  squares_are_limited(point, code.pattern(number), 0, n)
  prove n * point.grid.step() * point.grid.step() < 1 << 32
}
