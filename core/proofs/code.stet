// Lemmas which show that a linear code's lightest pattern gives the distance of its closest two.

part of code

// The difference of two patterns is the pattern whose number is the difference of theirs.
spec fn is_linear(patterns: [Pattern]) -> Bool {
  opaque
  every a in 0..patterns.size {
    every b in 0..patterns.size { has_difference(patterns, a, b) }
  }
}

spec fn has_difference(patterns: [Pattern], a: Int, b: Int) -> Bool {
  0 <= a < patterns.size
    and 0 <= b < patterns.size
    and a < 65_536
    and b < 65_536
    and 0 <= (a ^ b) < patterns.size
    and patterns[a ^ b] == patterns[a] ^ patterns[b]
}

proof fn doubling_keeps_linear(
  patterns: [Pattern],
  added: [Pattern],
  generator: Pattern,
  bits: Int,
) {
  require 0 <= bits < max_generators, patterns.size == 1 << bits, is_linear(patterns)
  require added.size == patterns.size,
    every n in 0..added.size { added[n] == patterns[n] ^ generator }
  claim is_linear(patterns + added)

  spec half = patterns.size
  spec both = patterns + added
  prove every a in 0..2 * half {
    every b in 0..2 * half { has_difference(both, a, b) }
  } by {
    spec low_a = if a < half { a } else { a - half }
    spec low_b = if b < half { b } else { b - half }
    top_bits_cancel(u16(low_a), u16(low_b), bits)
    generator_cancels(patterns[low_a], patterns[low_b], generator)
  }
}

proof fn top_bits_cancel(a: u16, b: u16, bits: Int) {
  require 0 <= bits < max_generators, a < 1 << bits, b < 1 << bits

  spec top = 1 << bits
  claim (Int(a) + top) ^ (Int(b) + top) == Int(a) ^ Int(b) by bits
  claim (Int(a) + top) ^ Int(b) == (Int(a) ^ Int(b)) + top by bits
  claim Int(a) ^ (Int(b) + top) == (Int(a) ^ Int(b)) + top by bits
}

proof fn generator_cancels(a: Pattern, b: Pattern, generator: Pattern) {
  claim (a ^ generator) ^ (b ^ generator) == a ^ b
  claim (a ^ generator) ^ b == (a ^ b) ^ generator
  claim a ^ (b ^ generator) == (a ^ b) ^ generator
}

proof fn sum_is_as_narrow(a: Pattern, b: Pattern, dimension: Dimension) {
  require a.bit_width() <= dimension, b.bit_width() <= dimension
  claim (a ^ b).bit_width() <= dimension by bits
}

pub proof fn weight_counts_ones(pattern: Pattern, dimension: Dimension) {
  require pattern.bit_width() <= dimension
  claim weight(pattern, dimension) == pattern.count_ones()

  weight_counts_low_ones(pattern, dimension)
  prove low_bits(pattern, dimension) == pattern by bits
}

spec fn low_bits(pattern: Pattern, count: Int) -> Pattern {
  if 0 <= count < 32 { pattern & ((u32(1) << count) - 1) } else { pattern }
}

proof fn weight_counts_low_ones(pattern: Pattern, count: Int) {
  require 0 <= count <= max_dimension
  claim weight(pattern, count) == low_bits(pattern, count).count_ones()

  if count > 0 { weight_counts_low_ones(pattern, count - 1) }
}

proof fn light_patterns_are_the_closest(patterns: [Pattern], dimension: Dimension, distance: Int) {
  require is_linear(patterns),
    every n in 1..patterns.size { weight(patterns[n], dimension) >= distance }
  claim are_apart(patterns, dimension, distance)

  prove every a in 0..patterns.size {
    every b in 0..patterns.size {
      a == b or weight(patterns[a] ^ patterns[b], dimension) >= distance
    }
  } by {
    prove a == b or a ^ b != 0
  }
}

proof fn another_generator_doubles(generators: [Pattern], n: Int, at: Int) {
  require 0 <= at < generators.size <= max_generators, 0 <= n < 1 << at
  claim combination(generators, n, at + 1) == combination(generators, n, at)
  claim combination(generators, (1 << at) + n, at + 1)
    == combination(generators, n, at) ^ generators[at]

  a_higher_bit_selects_none(generators, n, at, at)
  prove (n >> at) & 1 == 0 and (((1 << at) + n) >> at) & 1 == 1 by bits
}

proof fn a_higher_bit_selects_none(generators: [Pattern], n: Int, at: Int, count: Int) {
  require 0 <= count <= at < max_generators, 0 <= n < 1 << at
  claim combination(generators, (1 << at) + n, count) == combination(generators, n, count)

  if count > 0 {
    a_higher_bit_selects_none(generators, n, at, count - 1)
    prove (((1 << at) + n) >> (count - 1)) & 1 == (n >> (count - 1)) & 1 by bits
  }
}

proof fn later_generators_are_unused(generators: [Pattern], n: Int, used: Int, count: Int) {
  require 0 <= used <= count <= generators.size <= max_generators, 0 <= n < 1 << used
  claim combination(generators, n, count) == combination(generators, n, used)
  claim n < 1 << count

  if count > used { later_generators_are_unused(generators, n, used, count - 1) }
}

proof fn the_lightest_is_kept(
  patterns: [Pattern],
  added: [Pattern],
  dimension: Dimension,
  before: Int,
  after: Int,
) {
  require patterns.size > 0
  require (after == before and has_weight(patterns, dimension, before))
    or any n in 0..added.size { weight(added[n], dimension) == after }
  claim has_weight(patterns + added, dimension, after)
}

pub proof fn numbers_add_as_patterns_do(code: Code, a: u16, b: u16) {
  require a < code.patterns.size, b < code.patterns.size
  claim a ^ b < code.patterns.size and code.pattern(a ^ b) == code.pattern(a) ^ code.pattern(b)
  claim (code.pattern(a) == code.pattern(b)) == (a == b)

  prove has_difference(code.patterns, a, b)
  prove weight(0, code.dimension) == 0 by { weight_counts_ones(0, code.dimension) }
}

pub proof fn patterns_stay_within_the_coordinates(code: Code, number: Int) {
  claim code.pattern(number) & ~code.coordinates() == 0

  spec pattern = code.pattern(number)
  prove pattern.bit_width() <= code.dimension
}

pub spec fn lowest_bits(number: u16, count: Int) -> u16 {
  if 0 <= count < 16 { number & ((u16(1) << count) - 1) } else { number }
}

pub spec fn selected(code: Code, number: u16, bit: Int) -> Pattern {
  if 0 <= bit < 16 and number & (u16(1) << bit) != 0 { code.pattern(1 << bit) } else { 0 }
}

pub proof fn another_generator_is_selected(code: Code, number: u16, bit: Int) {
  require 0 <= bit < code.generator_count

  claim code.pattern(lowest_bits(number, bit + 1))
    == code.pattern(lowest_bits(number, bit)) ^ selected(code, number, bit)

  numbers_add_as_patterns_do(code, lowest_bits(number, bit), u16(1) << bit)
  prove lowest_bits(number, bit + 1)
    == lowest_bits(number, bit)
      ^ if number & (u16(1) << bit) != 0 { u16(1) << bit } else { 0 } by bits
}

proof fn cubic_patterns_are_their_numbers(code: Code, number: u16, count: Int) {
  require 0 <= count <= code.generator_count,
    every i in 0..code.generator_count { code.pattern(1 << i) == 1 << i }
  claim code.pattern(lowest_bits(number, count)) == lowest_bits(number, count)

  if count > 0 {
    cubic_patterns_are_their_numbers(code, number, count - 1)
    another_generator_is_selected(code, number, count - 1)
    prove u32(lowest_bits(number, count))
      == u32(lowest_bits(number, count - 1))
        ^ if number & (u16(1) << (count - 1)) != 0 { u32(1) << (count - 1) } else { 0 } by bits
  }
}
