// Shows that the nearer parity of each sample makes the cheapest pattern of Zn.

part of batch_shortcut

spec fn is_cubic(code: Code) -> Bool {
  code.generator_count == code.dimension
    and every n in 0..code.patterns.size { code.patterns[n] == n }
}

// The nearer parity of each of the first few samples.
spec fn nearest(point: Point, end: Int) -> Pattern {
  if not 0 < end <= 16 { return 0 }
  nearest(point, end - 1) | if point.leaning(end - 1) < 0 { u32(1) << (end - 1) } else { 0 }
}

spec fn least_leaning(point: Point, end: Int) -> Int {
  if end <= 0 {
    point.grid.step() / 2
  } else {
    min(least_leaning(point, end - 1), point.leaning(end - 1).abs())
  }
}

spec fn are_just_halves(n: Int, pattern: Pattern, low: Half, high: Half) -> Bool {
  is_shortcut_size(n) and max(low, high) <= ones_of(n) and are_halves(n, pattern, low, high)
}

spec fn are_nearest(point: Point, end: Int, low: Half, high: Half, lead: Int) -> Bool {
  are_just_halves(point.samples.size, nearest(point, end), low, high)
    and lead == least_leaning(point, end)
}

proof fn another_parity_is_nearest(point: Point, i: Int, low: Half, high: Half, lead: u16) {
  spec n = point.samples.size
  spec half = half_size_of(n)

  require suits(n, point.grid),
    n % 2 <= i < 2 * half,
    are_nearest(point, i - n % 2, low, high, lead)

  spec signed = u16(point.to_odd(i - n % 2)) -% u16(point.grid.step() / 2)
  spec bit = sign_of(signed) & (u16(1) << (i % half))
  claim are_nearest(
    point,
    i + 1 - n % 2,
    if i < half { low | bit } else { low },
    if i < half { high } else { high | bit },
    min(lead, size_of(signed)),
  )

  prove i16.wrap(signed) == point.leaning(i - n % 2)
  prove bit == if point.leaning(i - n % 2) < 0 { u16(1) << (i % half) } else { 0 }
  a_bit_is_set_in_its_half(n, nearest(point, i - n % 2), low, high, i)
}

proof fn a_bit_is_set_in_its_half(n: Int, pattern: Pattern, low: Half, high: Half, i: Int) {
  spec half = half_size_of(n)

  require are_just_halves(n, pattern, low, high), n % 2 <= i < 2 * half

  spec bit = u16(1) << (i % half)
  claim are_just_halves(
    n,
    pattern | (u32(1) << (i - n % 2)),
    if i < half { low | bit } else { low },
    if i < half { high } else { high | bit },
  )

  spec (new_low, new_high) = if i < half { (low | bit, high) } else { (low, high | bit) }
  prove max(new_low, new_high) <= ones_of(n) by bits
  prove u64(pattern) << (n % 2) == side_by_side(n, low, high)
  prove side_by_side(n, new_low, new_high) == side_by_side(n, low, high) | (u64(1) << i) by {
    a_bit_joins_its_half(half, low, high, i)
  }

  prove u64(pattern | (u32(1) << (i - n % 2))) << (n % 2)
    == (u64(pattern) << (n % 2)) | (u64(1) << i) by bits
}

proof fn a_bit_joins_its_half(half: Int, low: Half, high: Half, i: Int) {
  require half == 2 or half == 4 or half == 8, 0 <= i < 2 * half

  spec ones = (u64(1) << half) - 1
  spec bit = u16(1) << (if i < half { i } else { i - half })
  spec both = (u64(low) & ones) | ((u64(high) & ones) << half) | (u64(1) << i)
  claim if i < half {
    (u64(low | bit) & ones) | ((u64(high) & ones) << half) == both
  } by bits

  claim if i >= half {
    (u64(low) & ones) | ((u64(high | bit) & ones) << half) == both
  } by bits
}

proof fn halves_are_joined(n: Int, pattern: Pattern, low: Half, high: Half) {
  require are_just_halves(n, pattern, low, high)
  claim (low | (high <<% half_size_of(n))) >> (n % 2) == pattern and pattern < 1 << n
}

proof fn the_nearest_has_its_parities(point: Point, end: Int, i: Int) {
  require 0 <= end <= 16, 0 <= i < 16
  claim is_set(nearest(point, end), i) == (i < end and point.leaning(i) < 0)

  if end > 0 {
    the_nearest_has_its_parities(point, end - 1, i)
    bits_go_one_by_one(nearest(point, end - 1), u32(1) << (end - 1), i)
  }
}

// A pattern pays for just the samples whose farther parity it has.
proof fn other_parities_cost_their_leanings(point: Point, pattern: Pattern, at: Int, end: Int) {
  spec best = nearest(point, point.samples.size)

  require suits(point.samples.size, point.grid), 0 <= end <= point.samples.size

  spec price = point.price_before(all_coordinates, pattern, end)
  spec share = if 0 <= at < end and is_set(pattern ^ best, at) {
    point.leaning(at).abs()
  } else {
    0
  }

  claim price >= share
  claim if (every i in 0..end { i == at or not is_set(pattern ^ best, i) }) { price == share }

  if end > 0 {
    other_parities_cost_their_leanings(point, pattern, at, end - 1)
    the_nearest_has_its_parities(point, point.samples.size, end - 1)
    bits_go_one_by_one(pattern, best, end - 1)
    prove point.grid.step() % 2 == 0 and is_set(all_coordinates, end - 1)
  }
}

proof fn the_least_leaning_is_one_of_them(point: Point, end: Int) {
  require end > 0, point.grid.step() % 2 == 0
  claim every i in 0..end { least_leaning(point, end) <= point.leaning(i).abs() }
  claim any i in 0..end { least_leaning(point, end) == point.leaning(i).abs() }

  if end > 1 { the_least_leaning_is_one_of_them(point, end - 1) }
}

proof fn numbers_differ_in_a_bit(a: Pattern, b: Pattern, n: Int) {
  require is_shortcut_size(n), a < 1 << n, b < 1 << n, a != b
  claim (a ^ b).trailing_zeros() < n and is_set(a ^ b, (a ^ b).trailing_zeros()) by bits
}

proof fn one_bit_is_flipped(best: Pattern, n: Int, at: Int) {
  require is_shortcut_size(n), best < 1 << n, 0 <= at < n

  spec other = best ^ (u32(1) << at)
  claim other < 1 << n and other != best and other ^ best == u32(1) << at by bits
  claim every i in 0..n { is_set(u32(1) << at, i) == (i == at) }
}

proof fn the_nearest_parities_win(point: Point, code: Code, low: Half, high: Half, lead: Int) {
  spec n = code.dimension

  require is_cubic(code),
    suits(n, point.grid),
    point.samples.size == n,
    are_nearest(point, n, low, high, lead)

  claim is_winner(point, code, (low | (high <<% half_size_of(n))) >> (n % 2), low, high, lead)

  spec best = nearest(point, n)
  halves_are_joined(n, best, low, high)
  other_parities_cost_their_leanings(point, best, -1, n)
  prove point.price(code, best) == 0 and point.grid.step() % 2 == 0
  the_least_leaning_is_one_of_them(point, n)
  prove every other in 0..code.patterns.size {
    other == best or point.price(code, other) >= lead
  } by {
    numbers_differ_in_a_bit(u32(other), best, n)
    other_parities_cost_their_leanings(point, u32(other), (u32(other) ^ best).trailing_zeros(), n)
  }

  prove every at in 0..n {
    if lead == point.leaning(at).abs() {
      any other in 0..code.patterns.size { other != best and point.price(code, other) == lead }
    }
  } by {
    one_bit_is_flipped(best, n, at)
    other_parities_cost_their_leanings(point, best ^ (u32(1) << at), at, n)
    prove point.price(code, best ^ (u32(1) << at)) == lead
  }
}
