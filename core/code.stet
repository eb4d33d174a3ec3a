// The small binary codes that say which odd and even patterns a lattice allows.

part proofs/code

import ./grid { Parity }

// A pattern has a bit for each coordinate.
pub const max_dimension = 32

// A decoder may have to try every pattern, and each generator doubles their number.
pub const max_generators = 16

pub type Dimension = Int where 1 <= it <= max_dimension

// Bit i of a pattern is set if coordinate i is odd.
pub type Pattern = u32

pub fn parity_at(pattern: Pattern, i: Int) -> Parity {
  require 0 <= i < max_dimension

  Int((pattern >> i) & 1)
}

// A linear binary code. Its lattice is every integer vector whose pattern is in the code.
pub type Code {
  pub readonly dimension: Dimension,
  pub readonly generator_count: Int where 1 <= it <= max_generators,
  // Pattern n is the exclusive or of the generators that the bits of n select.
  pub readonly patterns: List<Pattern>,
  // The fewest coordinates in which two patterns differ.
  pub readonly min_distance: Dimension,
} where patterns.size == 1 << generator_count
  claim @patterns[0] == 0 and every pattern in @patterns { pattern.bit_width() <= @dimension }
  claim is_linear(@patterns) and are_apart(@patterns, @dimension, @min_distance)
  claim has_weight(@patterns, @dimension, @min_distance)

pub type CodeError =
  | bad_dimension(Int)
  | bad_generator_count(Int)
  | generator_too_wide(Int)
  | dependent_generator(Int)

CodeError is Shown {
  fn text(self) -> Text {
    match self {
      :bad_dimension(n) => "a code has 1 to {max_dimension} coordinates, not {n}"
      :bad_generator_count(n) => "a code has 1 to {max_generators} generators, not {n}"
      :generator_too_wide(at) => "generator {at} has a bit beyond the last coordinate"
      :dependent_generator(at) => "generator {at} is zero, or a combination of earlier ones"
    }
  }
}

// Makes the code of every combination of the generators, by exclusive or.
pub fn Code.new(dimension: Int, generators: [Pattern]) -> Code fails CodeError {
  claim never panics
  claim succeeds == are_generators(dimension, generators)
  claim if succeeds { result.is_made_from(dimension, generators) }

  if not 1 <= dimension <= max_dimension { fail :bad_dimension(dimension) }
  if not 1 <= generators.size <= max_generators { fail :bad_generator_count(generators.size) }

  var patterns: List<Pattern> = [0], min_distance = dimension
  for at, generator in generators {
    invariant patterns.size == 1 << at and patterns[0] == 0 and is_linear(patterns)
    invariant every n in 1..patterns.size { weight(patterns[n], dimension) >= min_distance }
    invariant 1 <= min_distance <= dimension
    invariant if at > 0 {
      has_weight(patterns, dimension, min_distance)
    } else {
      min_distance == dimension
    }

    invariant every n in 0..patterns.size { patterns[n] == combination(generators, n, at) }
    invariant every done in 0..at { generators[done].bit_width() <= dimension }
    invariant every pattern in patterns { pattern.bit_width() <= dimension }

    if generator.bit_width() > dimension { fail :generator_too_wide(at) }
    added = patterns.map(pattern => pattern ^ generator)
    prove every n in 0..patterns.size {
      combination(generators, n, at + 1) == patterns[n]
        and combination(generators, patterns.size + n, at + 1) == added[n]
    } by {
      another_generator_doubles(generators, n, at)
    }

    spec before = min_distance
    for n, pattern in added {
      invariant 1 <= min_distance <= before
      invariant every done in 0..n { added[done].count_ones() >= min_distance }
      invariant min_distance == before
        or any done in 0..n { added[done].count_ones() == min_distance }

      // Two messages would share each point.
      if pattern == 0 {
        proof later_generators_are_unused(generators, patterns.size + n, at + 1, generators.size)
        fail :dependent_generator(at)
      }

      // The difference of two patterns is a pattern too, so there's no need to compare pairs.
      min_distance = min(min_distance, pattern.count_ones())
    }

    proof doubling_keeps_linear(patterns, added, generator, at)
    prove every n in 0..added.size {
      added[n].bit_width() <= dimension and weight(added[n], dimension) == added[n].count_ones()
    } by {
      sum_is_as_narrow(patterns[n], generator, dimension)
      weight_counts_ones(added[n], dimension)
    }

    proof the_lightest_is_kept(patterns, added, dimension, before, min_distance)
    patterns.extend(added)
  }

  proof light_patterns_are_the_closest(patterns, dimension, min_distance)
  Code { dimension, generator_count: generators.size, patterns, min_distance }
}

// The lattice Zn, which allows every pattern, as uncoded transmission does. n is from 1 to 16.
pub fn Code.cubic(n: Int) -> Code {
  require 1 <= n <= max_generators

  known_code(n, List.filled_by(n, i => u32(1) << i))
}

// The lattice Dn, whose points have an even sum. n is from 2 to 17. No lattice is denser in three,
// four or five dimensions.
pub fn Code.checkerboard(n: Int) -> Code {
  require 2 <= n <= max_generators + 1

  known_code(n, List.filled_by(n - 1, i => u32(0b11) << i))
}

// The densest lattice in seven dimensions, from the simplex code.
pub fn Code.e7() -> Code { known_code(7, [0b1010101, 0b1100110, 0b1111000]) }

// The densest lattice in eight dimensions, from the extended Hamming code.
pub fn Code.e8() -> Code {
  known_code(8, [0b10101010, 0b11001100, 0b11110000, 0b11111111])
}

// Coordinate i of E8's pattern n is odd if n & i has an odd number of bits set. Patterns 8 to 15
// are the complements of patterns 0 to 7.
pub const e8_patterns: [Pattern; 16] = [
  0x00, 0xaa, 0xcc, 0x66, 0xf0, 0x5a, 0x3c, 0x96, 0xff, 0x55, 0x33, 0x99, 0x0f, 0xa5, 0xc3, 0x69,
]

// Whether this code has the patterns of Code.e8, in the same order.
pub fn Code.is_e8(self) -> Bool { @dimension == 8 and @patterns == e8_patterns }

// Whether this code has the patterns of Code.cubic, in the same order.
pub fn Code.is_cubic(self) -> Bool {
  claim if result {
    @generator_count == @dimension and every n in 0..@patterns.size { @patterns[n] == n }
  }

  for i in 0..@generator_count {
    if @patterns[1 << i] != 1 << i { return false }
  }

  prove every n in 0..@patterns.size { @patterns[n] == n } by {
    cubic_patterns_are_their_numbers(self, u16(n), @generator_count)
    prove lowest_bits(u16(n), @generator_count) == n
  }

  @generator_count == @dimension
}

fn known_code(dimension: Int, generators: [Pattern]) -> Code {
  Code.new(dimension, generators) catch e { panic("a built-in code is invalid: {e}") }
}

// The pattern with this number, for use in claims.
pub spec fn Code.pattern(self, number: Int) -> Pattern { @patterns.get(number) else 0 }

// The pattern that has all of a code's coordinates odd.
pub fn Code.coordinates(self) -> Pattern { u32.max_value() >> (max_dimension - @dimension) }

// Whether coordinate i of the pattern with this number is odd, for use in claims.
pub spec fn Code.parity(self, number: Int, i: Int) -> Int {
  claim 0 <= result <= 1

  if 0 <= number < @patterns.size and 0 <= i < max_dimension {
    parity_at(@patterns[number], i)
  } else {
    0
  }
}

// The exclusive or of those of the first few generators that the bits of a number select.
pub spec fn combination(generators: [Pattern], number: Int, count: Int) -> Pattern {
  if not 0 < count <= min(generators.size, max_generators) { return 0 }
  selected = if (number >> (count - 1)) & 1 == 1 { generators[count - 1] } else { 0 }
  combination(generators, number, count - 1) ^ selected
}

// There are 1 to 16 of them, they fit 1 to 32 coordinates, and no combination of them cancels out.
pub spec fn are_generators(dimension: Int, generators: [Pattern]) -> Bool {
  1 <= dimension <= 32
    and 1 <= generators.size <= 16
    and (every generator in generators { generator.bit_width() <= dimension })
    and every n in 1..1 << generators.size { combination(generators, n, generators.size) != 0 }
}

pub spec fn Code.is_made_from(self, dimension: Int, generators: [Pattern]) -> Bool {
  @dimension == dimension
    and @generator_count == generators.size
    and every n in 0..@patterns.size { @patterns[n] == combination(generators, n, generators.size) }
}

// The number of a pattern that's as near to the first as any is.
pub spec fn Code.lightest(self) -> Int {
  opaque

  claim 0 < result < @patterns.size and weight(@patterns[result], @dimension) == @min_distance

  1 + (@patterns[1..].find_where(pattern => weight(pattern, @dimension) == @min_distance) else 0)
}

// Some pattern besides the first has just this many odd coordinates.
pub spec fn has_weight(patterns: [Pattern], dimension: Int, count: Int) -> Bool {
  opaque
  any n in 1..patterns.size { weight(patterns[n], dimension) == count }
}

// How many of a pattern's first few coordinates are odd.
pub spec fn weight(pattern: Pattern, count: Int) -> Int {
  if 0 < count <= max_dimension {
    weight(pattern, count - 1) + parity_at(pattern, count - 1)
  } else {
    0
  }
}

// Any two of the patterns differ in at least this many coordinates.
pub spec fn are_apart(patterns: [Pattern], dimension: Int, distance: Int) -> Bool {
  opaque
  every a in 0..patterns.size {
    every b in 0..patterns.size {
      a == b or weight(patterns[a] ^ patterns[b], dimension) >= distance
    }
  }
}
