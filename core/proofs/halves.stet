// Shows that a point's prices and its rounding can be worked out a half at a time.

part of batch_shortcut

spec fn is_shortcut_size(n: Int) -> Bool { n == 4 or n == 7 or n == 8 or n == 16 }

spec fn half_size_of(n: Int) -> Int { (n + 1) / 2 }

// The sums fit their lanes.
spec fn suits(n: Int, grid: Grid) -> Bool {
  is_shortcut_size(n) and 2 * half_size_of(n) * grid.step() <= 1 << 16 and 1 <= grid.digit_bits <= 8
}

// Where a half starts. If there's an odd number of samples, a 0 goes before the first.
spec fn start_of(n: Int, side: Int) -> Int {
  (if side == 0 { 0 } else { half_size_of(n) }) - n % 2
}

spec fn half_point(point: Point, side: Int) -> Point {
  opaque
  spec n = point.samples.size
  claim result.grid == point.grid and result.samples.size == half_size_of(n)
  claim every i in 0..half_size_of(n) { result.samples[i] == point.sample(start_of(n, side) + i) }

  start = start_of(point.samples.size, side)
  samples = range_list(0, half_size_of(point.samples.size)).map(i => point.sample(start + i))
  Point { grid: point.grid, samples }
}

spec fn ones_of(n: Int) -> Pattern {
  if n == 4 { 0x3 } else if n == 16 { 0xff } else { 0xf }
}

spec fn side_by_side(n: Int, low: Half, high: Half) -> u64 {
  require is_shortcut_size(n)

  (u64(low) & u64(ones_of(n))) | ((u64(high) & u64(ones_of(n))) << half_size_of(n))
}

// The lowest bits of these two are a pattern's parities in each half.
spec fn are_halves(n: Int, pattern: Pattern, low: Half, high: Half) -> Bool {
  opaque
  is_shortcut_size(n) and u64(pattern) << (n % 2) == side_by_side(n, low, high)
}

proof fn a_half_has_its_parities(
  n: Int,
  pattern: Pattern,
  low: Half,
  high: Half,
  side: Int,
  i: Int,
) {
  require are_halves(n, pattern, low, high), 0 <= side <= 1, 0 <= i < half_size_of(n)
  claim is_shortcut_size(n)
  claim is_set(if side == 0 { low } else { high }, i) == is_set(pattern, start_of(n, side) + i)
}

spec fn price_of_half(point: Point, parities: Half) -> Int {
  point.price_before(all_coordinates, parities, point.samples.size)
}

proof fn a_half_carries_on(
  point: Point,
  pattern: Pattern,
  low: Half,
  high: Half,
  side: Int,
  end: Int,
) {
  spec n = point.samples.size

  require are_halves(n, pattern, low, high), 0 <= side <= 1, 0 <= end <= half_size_of(n)

  spec half = half_point(point, side)
  spec parities = if side == 0 { low } else { high }
  spec start = max(start_of(n, side), 0)
  spec stop = start_of(n, side) + end
  claim point.squared_error(pattern, stop)
    == point.squared_error(pattern, start) + half.squared_error(parities, end)
  claim point.farthest(pattern, stop)
    == max(point.farthest(pattern, start), half.farthest(parities, end))
  claim point.digits(pattern, 0, start, stop) == half.digits(parities, 0, 0, end)
  claim point.price_before(all_coordinates, pattern, stop)
    == point.price_before(all_coordinates, pattern, start)
      + half.price_before(all_coordinates, parities, end)

  if end > 0 {
    a_half_carries_on(point, pattern, low, high, side, end - 1)
    a_half_has_its_parities(n, pattern, low, high, side, end - 1)
    a_half_has_its_samples(point, side, end - 1, is_set(parities, end - 1))
    prove is_set(all_coordinates, end - 1) and (stop == 0 or is_set(all_coordinates, stop - 1))
  }
}

proof fn a_half_has_its_samples(point: Point, side: Int, i: Int, is_odd: Bool) {
  require 0 <= i < half_size_of(point.samples.size)

  spec half = half_point(point, side)
  spec at = start_of(point.samples.size, side) + i
  claim half.to_odd(i) == point.to_odd(at) and half.digit(i, is_odd) == point.digit(at, is_odd)
  claim if at < 0 {
    half.to_odd(i) == point.grid.step() and half.digit(i, false) == 0
  }
}

proof fn halves_make_a_point(point: Point, pattern: Pattern, low: Half, high: Half) {
  spec n = point.samples.size

  require are_halves(n, pattern, low, high)

  spec half = half_size_of(n)
  spec first = half_point(point, 0)
  spec second = half_point(point, 1)
  claim point.price_in(all_coordinates, pattern)
    == price_of_half(first, low) + price_of_half(second, high)
  claim point.squared_error(pattern, n)
    == first.squared_error(low, half) + second.squared_error(high, half)
  claim point.farthest(pattern, n) == max(first.farthest(low, half), second.farthest(high, half))
  claim point.digits(pattern, 0, 0, n - half) == first.digits(low, 0, 0, half)
  claim point.digits(pattern, 0, n - half, n) == second.digits(high, 0, 0, half)

  a_half_carries_on(point, pattern, low, high, 0, half)
  a_half_carries_on(point, pattern, low, high, 1, half)
}
