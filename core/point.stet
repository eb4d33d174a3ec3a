// Says what a decoder has to answer for one received point, in terms of the prices of its patterns.
// The plain decoder and each fast one are proved to give that answer. Nothing here is compiled.
//
// README.md in this folder explains the terms in words.

part proofs/point

import ./code { Code, Pattern, max_dimension, weight, weight_counts_ones }
import ./decoded { Decoded }
import ./grid { Grid, Sample, roundings_share_a_step }

pub spec data Point { grid: Grid, samples: List<Sample> }

pub const all_coordinates: Pattern = 0xffff_ffff

pub spec fn is_set(bits: Pattern, i: Int) -> Bool {
  0 <= i < max_dimension and (bits >> i) & 1 == 1
}

pub spec fn messages_fit(code: Code, grid: Grid) -> Bool {
  code.generator_count + code.dimension * grid.digit_bits <= 64
}

pub spec fn Point.sample(self, i: Int) -> Sample { @samples.get(i) else 0 }

// How far sample i is from its nearest odd level.
pub spec fn Point.to_odd(self, i: Int) -> Int {
  opaque

  claim 0 <= result <= @grid.step()

  @grid.round(@sample(i), 1).distance
}

pub spec fn Point.distance(self, i: Int, is_odd: Bool) -> Int {
  if is_odd { @to_odd(i) } else { @grid.step() - @to_odd(i) }
}

pub spec fn Point.digit(self, i: Int, is_odd: Bool) -> Int {
  opaque

  claim 0 <= result < @grid.digit_count()

  @grid.round(@sample(i), Int(is_odd)).digit
}

// How far the nearest level of a parity is beyond half a step.
pub spec fn Point.cost(self, i: Int, is_odd: Bool) -> Int {
  max(@distance(i, is_odd) - @grid.step() / 2, 0)
}

// How much more a sample's odd level costs than its even one.
pub spec fn Point.leaning(self, i: Int) -> Int {
  claim if @grid.digit_bits < 15 { result == @to_odd(i) - @grid.step() / 2 }

  @cost(i, true) - @cost(i, false)
}

// The sum of a pattern's costs in some coordinates, as far as `end`.
pub spec fn Point.price_before(self, coordinates: Pattern, pattern: Pattern, end: Int) -> Int {
  claim result >= 0

  if end <= 0 { return 0 }
  last = if is_set(coordinates, end - 1) { @cost(end - 1, is_set(pattern, end - 1)) } else { 0 }
  @price_before(coordinates, pattern, end - 1) + last
}

pub spec fn Point.price_in(self, coordinates: Pattern, pattern: Pattern) -> Int {
  opaque

  claim result >= 0

  @price_before(coordinates, pattern, @samples.size)
}

pub spec fn Point.price(self, code: Code, number: Int) -> Int {
  @price_in(all_coordinates, code.pattern(number))
}

// The squared distance to the rounding within a pattern, in the first few coordinates.
pub spec fn Point.squared_error(self, pattern: Pattern, end: Int) -> Int {
  if end <= 0 { return 0 }
  distance = @distance(end - 1, is_set(pattern, end - 1))
  @squared_error(pattern, end - 1) + distance * distance
}

// The most that it moves any of those.
pub spec fn Point.farthest(self, pattern: Pattern, end: Int) -> Int {
  claim 0 <= result <= @grid.step()

  if end <= 0 { return 0 }
  max(@farthest(pattern, end - 1), @distance(end - 1, is_set(pattern, end - 1)))
}

// A number, followed by the digits of that rounding in the coordinates from `first` to `end`.
pub spec fn Point.digits(self, pattern: Pattern, number: Int, first: Int, end: Int) -> Int {
  decreases end - first

  if end <= first { return number }
  @digits(pattern, number, first, end - 1) * @grid.digit_count()
    + @digit(end - 1, is_set(pattern, end - 1))
}

// Costs count each unit of distance beyond half a step once, where a difference of distances counts
// it twice. The exception is a step of 1, which has no half.
pub spec fn Point.in_distance(self, costs: Int) -> Int {
  if @grid.step() > 1 { 2 * costs } else { costs }
}

// The runner-up either has another pattern, or rounds the farthest coordinate the other way.
pub spec fn Point.margin(self, lead: Int, farthest: Int) -> Int {
  misrounding = 4 * (@grid.step() - farthest)
  least = if @grid.digit_bits > 0 {
    min(@in_distance(lead), misrounding)
  } else {
    @in_distance(lead)
  }

  least * @grid.step()
}

// This pattern is a cheapest one, and the next cheapest costs just `lead` more.
pub spec fn Point.leads_by(self, code: Code, number: Int, lead: Int) -> Bool {
  opaque
  0 <= number < code.patterns.size
    and lead >= 0
    and (every n in 0..code.patterns.size {
      n == number or @price(code, n) >= @price(code, number) + lead
    })
    and any n in 0..code.patterns.size {
      n != number and @price(code, n) == @price(code, number) + lead
    }
}

// If there's a tie, it also has the smallest number.
pub spec fn Point.wins_by(self, code: Code, number: Int, lead: Int) -> Bool {
  @leads_by(code, number, lead) and (lead > 0 or @is_first(code, number))
}

// The cheapest of the first few patterns, apart from this one.
pub spec fn Point.cheapest_other(self, code: Code, number: Int, end: Int) -> Int {
  opaque

  claim 0 <= result < max(end, 2) and result != number
  claim every n in 0..end { n == number or @price(code, n) >= @price(code, result) }

  if end <= 0 { return Int(number == 0) }
  earlier = @cheapest_other(code, number, end - 1)
  if end - 1 != number and @price(code, end - 1) < @price(code, earlier) {
    end - 1
  } else {
    earlier
  }
}

pub spec fn Point.is_first(self, code: Code, number: Int) -> Bool {
  opaque
  every n in 0..number { @price(code, n) > @price(code, number) }
}

pub spec fn Point.is_rounding(
  self,
  pattern: Pattern,
  number: Int,
  lead: Int,
  found: Decoded,
) -> Bool {
  found.message == @digits(pattern, number, 0, @samples.size)
    and found.squared_error == @squared_error(pattern, @samples.size)
    and found.margin == @margin(lead, @farthest(pattern, @samples.size))
}

spec data Winner { number: Int, lead: Int }

// The answer is the rounding within the winning pattern.
pub spec fn Point.has_answer(self, code: Code, found: Decoded) -> Bool {
  opaque
  any winner: Winner { @is_answer_by(code, winner, found) }
}

// The first of the cheapest among the first few patterns.
spec fn Point.cheapest(self, code: Code, end: Int) -> Int {
  claim 0 <= result < max(end, 1)
  claim every n in 0..end { @price(code, n) >= @price(code, result) + Int(n < result) }

  if end <= 1 { return 0 }
  earlier = @cheapest(code, end - 1)
  if @price(code, end - 1) < @price(code, earlier) { end - 1 } else { earlier }
}

// The message in the answer.
pub spec fn Point.message(self, code: Code) -> Int {
  opaque
  number = @cheapest(code, code.patterns.size)
  @digits(code.pattern(number), number, 0, @samples.size)
}

spec fn Point.is_answer_by(self, code: Code, winner: Winner, found: Decoded) -> Bool {
  @wins_by(code, winner.number, winner.lead)
    and @is_rounding(code.pattern(winner.number), winner.number, winner.lead, found)
}

// Point n of a batch. Any samples beyond the batch's end are 0.
pub spec fn point_of(code: Code, grid: Grid, samples: [Sample], n: Int) -> Point {
  opaque

  claim result.grid == grid and result.samples.size == code.dimension
  claim every i in 0..code.dimension {
    result.samples[i] == (samples.get(n * code.dimension + i) else 0)
  }

  Point {
    grid,
    samples: range_list(0, code.dimension).map(i => samples.get(n * code.dimension + i) else 0),
  }
}

// A list has grown by the answers for a batch's first few points.
pub spec fn has_answers(
  code: Code,
  grid: Grid,
  samples: [Sample],
  count: Int,
  before: [Decoded],
  after: [Decoded],
) -> Bool {
  after.size == before.size + count and before.is_prefix_of(after) and every n in 0..count {
    point_of(code, grid, samples, n).has_answer(code, after[before.size + n])
  }
}

// The points of a batch that are being worked on, from `first` on.
pub spec data Block { code: Code, grid: Grid, samples: List<Sample>, first: Int }

pub spec fn Block.point(self, k: Int) -> Point { point_of(@code, @grid, @samples, @first + k) }

pub spec fn Block.has_rows(self, rows: [[Sample; 32]]) -> Bool {
  rows.size == @code.dimension and every i in 0..rows.size {
    every k in 0..32 { rows[i][k] == @point(k).sample(i) }
  }
}

// A list has grown by the answers for the block's first few points.
pub spec fn Block.has_answers(self, count: Int, before: [Decoded], after: [Decoded]) -> Bool {
  after.size == before.size + count
    and before.is_prefix_of(after)
    and every k in 0..count { @point(k).has_answer(@code, after[before.size + k]) }
}
