// Shows that the best row of the Hadamard matrix, with its best flips, is the cheapest pattern.

part of batch_shortcut

pub spec fn BatchShortcut.is_for(self, code: Code, grid: Grid) -> Bool {
  suits(code.dimension, grid)
    and @number_bits == code.generator_count
    and if @is_cubic { is_cubic(code) } else { @has_rows_of(code) }
}

spec fn BatchShortcut.has_rows_of(self, code: Code) -> Bool {
  n = code.dimension
  ones = ones_of(n)
  is_shortcut_size(n)
    and code.patterns.size == (4 * half_size_of(n)) >> (n % 2)
    and (every j in 0..half_size_of(n) { is_row(code, @hadamard_rows[j], j) })
    and (n == 7 or is_half(code, @flips[0], ones, ones))
    and is_half(code, @flips[1], (ones << half_size_of(n)) >> (n % 2), ones)
}

spec fn is_half(code: Code, half: Half, pattern: Pattern, parities: Pattern) -> Bool {
  half & 0xff == parities and half >> 8 < code.patterns.size and code.pattern(half >> 8) == pattern
}

spec fn is_row(code: Code, half: Half, j: Int) -> Bool {
  require 0 <= j < 8

  n = code.dimension
  row = e8_patterns[j] & ones_of(n)
  is_half(code, half, (row | (row << half_size_of(n))) >> (n % 2), row)
}

// A row of the matrix, and whether each half of it is flipped.
spec data Candidate { row: Int, flips_low: Bool, flips_high: Bool }

spec fn Candidate.is_for(self, n: Int) -> Bool {
  is_shortcut_size(n) and 0 <= @row < half_size_of(n) and not (n == 7 and @flips_low)
}

spec fn BatchShortcut.half(self, candidate: Candidate, side: Int) -> Half {
  require 0 <= side <= 1

  is_flipped = if side == 0 { candidate.flips_low } else { candidate.flips_high }
  (@hadamard_rows.get(candidate.row) else 0) ^ if is_flipped { @flips[side] } else { 0 }
}

spec fn BatchShortcut.number(self, candidate: Candidate) -> u16 {
  opaque
  (@half(candidate, 0) ^ @half(candidate, 1) ^ (@hadamard_rows.get(candidate.row) else 0)) >> 8
}

spec fn parities_of(n: Int, row: Int, is_flipped: Bool) -> Pattern {
  ((e8_patterns.get(row) else 0) & ones_of(n)) ^ if is_flipped { ones_of(n) } else { 0 }
}

spec fn Candidate.pattern(self, n: Int) -> Pattern {
  opaque

  require is_shortcut_size(n)

  (parities_of(n, @row, @flips_low) | (parities_of(n, @row, @flips_high) << half_size_of(n)))
    >> (n % 2)
}

proof fn a_candidate_is_a_pattern(shortcut: BatchShortcut, code: Code, candidate: Candidate) {
  spec n = code.dimension

  require shortcut.has_rows_of(code), candidate.is_for(n)

  spec number = shortcut.number(candidate)
  spec low = shortcut.half(candidate, 0)
  spec high = shortcut.half(candidate, 1)
  claim number < code.patterns.size and code.pattern(number) == candidate.pattern(n)
  claim u32(low) & 0xff == parities_of(n, candidate.row, candidate.flips_low)
  claim u32(high) & 0xff == parities_of(n, candidate.row, candidate.flips_high)
  claim are_halves(n, code.pattern(number), low, high)

  spec row = shortcut.hadamard_rows[candidate.row]
  spec low_flip: Half = if candidate.flips_low { shortcut.flips[0] } else { 0 }
  spec high_flip: Half = if candidate.flips_high { shortcut.flips[1] } else { 0 }
  prove is_row(code, row, candidate.row)
  bytes_go_one_by_one(row, low_flip, high_flip)
  numbers_add_as_patterns_do(code, row >> 8, low_flip >> 8)
  numbers_add_as_patterns_do(code, (row >> 8) ^ (low_flip >> 8), high_flip >> 8)
  flips_make_a_candidate(n, candidate)
  prove code.pattern(number) == candidate.pattern(n) by {
    cases candidate.flips_low, candidate.flips_high
  }

  prove u32(low) & 0xff == parities_of(n, candidate.row, candidate.flips_low)
  prove u32(high) & 0xff == parities_of(n, candidate.row, candidate.flips_high)
  a_candidate_has_its_halves(n, candidate, low, high)
}

proof fn bytes_go_one_by_one(row: Half, low: Half, high: Half) {
  claim ((row ^ low) ^ (row ^ high) ^ row) >> 8 == (row >> 8) ^ (low >> 8) ^ (high >> 8)
  claim u32(row ^ low) & 0xff == u32(row & 0xff) ^ u32(low & 0xff)
  claim u32(row ^ high) & 0xff == u32(row & 0xff) ^ u32(high & 0xff)
}

proof fn flips_make_a_candidate(n: Int, candidate: Candidate) {
  require candidate.is_for(n)

  spec row = e8_patterns[candidate.row] & ones_of(n)
  spec low_flip = if candidate.flips_low { ones_of(n) } else { 0 }
  spec high_flip = if candidate.flips_high { (ones_of(n) << half_size_of(n)) >> (n % 2) } else { 0 }
  claim candidate.pattern(n) == ((row | (row << half_size_of(n))) >> (n % 2)) ^ low_flip ^ high_flip
}

proof fn a_candidate_has_its_halves(n: Int, candidate: Candidate, low: Half, high: Half) {
  require candidate.is_for(n)
  require u32(low) & 0xff == parities_of(n, candidate.row, candidate.flips_low)
  require u32(high) & 0xff == parities_of(n, candidate.row, candidate.flips_high)
  claim are_halves(n, candidate.pattern(n), low, high) by { cases n, candidate.row }
}

// A row's number is in the parities of its coordinates 1, 2 and 4, unless it's flipped.
spec fn candidate_in(n: Int, pattern: Pattern) -> Candidate {
  require is_shortcut_size(n)

  high = (pattern >> (n - half_size_of(n))) & ones_of(n)
  row = if high & 1 == 1 { high ^ ones_of(n) } else { high }
  Candidate {
    row: ((row >> 1) & 3) | ((row >> 2) & 4),
    flips_low: n != 7 and pattern & 1 == 1,
    flips_high: high & 1 == 1,
  }
}

proof fn a_pattern_tells_its_candidate(n: Int, candidate: Candidate) {
  require candidate.is_for(n)
  claim candidate_in(n, candidate.pattern(n)) == candidate
}

proof fn candidates_have_their_own_numbers(
  shortcut: BatchShortcut,
  code: Code,
  a: Candidate,
  b: Candidate,
) {
  require shortcut.has_rows_of(code), a.is_for(code.dimension), b.is_for(code.dimension), a != b
  claim shortcut.number(a) != shortcut.number(b)

  a_candidate_is_a_pattern(shortcut, code, a)
  a_candidate_is_a_pattern(shortcut, code, b)
  a_pattern_tells_its_candidate(code.dimension, a)
  a_pattern_tells_its_candidate(code.dimension, b)
}

spec fn candidate_at(at: Int) -> Candidate {
  Candidate { row: at / 4, flips_low: at % 4 >= 2, flips_high: at % 2 == 1 }
}

spec fn nth_candidate(n: Int, at: Int) -> Candidate {
  candidate_at(if n == 7 { at / 2 * 4 + at % 2 } else { at })
}

// There are as many candidates as patterns, so there's no room for any other pattern.
proof fn every_pattern_is_a_candidate(shortcut: BatchShortcut, code: Code, number: Int) {
  spec n = code.dimension
  spec count = code.patterns.size

  require shortcut.has_rows_of(code), 0 <= number < count

  spec candidate = candidate_in(n, code.pattern(number))
  claim candidate.is_for(n) and shortcut.number(candidate) == number

  prove every at in 0..count {
    nth_candidate(n, at).is_for(n)
      and shortcut.number(nth_candidate(n, at)) < count
      and candidate_in(n, code.pattern(shortcut.number(nth_candidate(n, at))))
        == nth_candidate(n, at)
  } by {
    a_candidate_is_a_pattern(shortcut, code, nth_candidate(n, at))
    a_pattern_tells_its_candidate(n, nth_candidate(n, at))
  }

  if every at in 0..count { shortcut.number(nth_candidate(n, at)) != number } {
    spec numbers = range_list(0, count + 1)
      .map(at => if at < count { Int(shortcut.number(nth_candidate(n, at))) } else { number })

    pigeonhole_in_range(numbers, each => each, 0, count)
  }
}

// The sum of the first few leanings, negated where a pattern is odd.
spec fn score(point: Point, pattern: Pattern, end: Int) -> Int {
  if end <= 0 { return 0 }
  score(point, pattern, end - 1)
    + if is_set(pattern, end - 1) { -point.leaning(end - 1) } else { point.leaning(end - 1) }
}

spec fn all_costs(point: Point, end: Int) -> Int {
  if end <= 0 { 0 } else { all_costs(point, end - 1) + point.leaning(end - 1).abs() }
}

// How much nearer a half of the point is to this row of the matrix than to its complement.
spec fn gap(point: Point, side: Int, row: Int) -> Int {
  opaque
  score(half_point(point, side), e8_patterns.get(row) else 0, half_size_of(point.samples.size))
}

proof fn scores_give_prices(
  point: Point,
  row: Pattern,
  parities: Pattern,
  is_flipped: Bool,
  end: Int,
) {
  require point.grid.digit_bits <= 8,
    end <= 8,
    every i in 0..end { is_set(parities, i) == (is_set(row, i) != is_flipped) }

  spec signed = if is_flipped { -score(point, row, end) } else { score(point, row, end) }
  claim 2 * point.price_before(all_coordinates, parities, end) == all_costs(point, end) - signed

  if end > 0 {
    scores_give_prices(point, row, parities, is_flipped, end - 1)
  }
}

proof fn a_half_has_its_rows_parities(n: Int, row: Int, is_flipped: Bool, parities: Half) {
  require is_shortcut_size(n), 0 <= row < 8, u32(parities) & 0xff == parities_of(n, row, is_flipped)
  claim every i in 0..half_size_of(n) {
    is_set(parities, i) == (is_set(e8_patterns[row], i) != is_flipped)
  }
}

spec fn Candidate.score(self, point: Point) -> Int {
  (if @flips_low { -gap(point, 0, @row) } else { gap(point, 0, @row) })
    + if @flips_high { -gap(point, 1, @row) } else { gap(point, 1, @row) }
}

spec fn costs_of_halves(point: Point) -> Int {
  half = half_size_of(point.samples.size)
  all_costs(half_point(point, 0), half) + all_costs(half_point(point, 1), half)
}

proof fn a_candidates_score_gives_its_price(
  shortcut: BatchShortcut,
  code: Code,
  point: Point,
  candidate: Candidate,
) {
  spec n = code.dimension

  require shortcut.has_rows_of(code),
    candidate.is_for(n),
    point.samples.size == n,
    point.grid.digit_bits <= 8

  claim shortcut.number(candidate) < code.patterns.size
  claim 2 * point.price(code, shortcut.number(candidate))
    == costs_of_halves(point) - candidate.score(point)

  spec (low, high) = (shortcut.half(candidate, 0), shortcut.half(candidate, 1))
  spec row = e8_patterns[candidate.row]
  a_candidate_is_a_pattern(shortcut, code, candidate)
  halves_make_a_point(point, candidate.pattern(n), low, high)
  a_half_has_its_rows_parities(n, candidate.row, candidate.flips_low, low)
  scores_give_prices(half_point(point, 0), row, low, candidate.flips_low, half_size_of(n))
  scores_give_prices(half_point(point, 1), row, high, candidate.flips_high, half_size_of(n))
}

spec fn best_of_row(point: Point, row: Int) -> Candidate {
  Candidate {
    row,
    flips_low: point.samples.size != 7 and gap(point, 0, row) < 0,
    flips_high: gap(point, 1, row) < 0,
  }
}

spec fn row_score(point: Point, row: Int) -> Int { best_of_row(point, row).score(point) }

// The first of the best among the first few rows, and the best of the others.
spec fn best_row(point: Point, end: Int) -> Int {
  claim 0 <= result < max(end, 1)
  claim every row in 0..end { row_score(point, row) <= row_score(point, result) }

  if end <= 1 { return 0 }
  earlier = best_row(point, end - 1)
  if row_score(point, end - 1) > row_score(point, earlier) { end - 1 } else { earlier }
}

spec fn second_row(point: Point, end: Int) -> Int {
  require end >= 2
  claim 0 <= result < end and result != best_row(point, end)
  claim every row in 0..end {
    row == best_row(point, end) or row_score(point, row) <= row_score(point, result)
  }

  if best_row(point, end) == end - 1 { return best_row(point, end - 1) }
  if end == 2 { return 1 }
  earlier = second_row(point, end - 1)
  if row_score(point, end - 1) > row_score(point, earlier) { end - 1 } else { earlier }
}

spec fn hadamard_lead(point: Point, half: Int) -> Int {
  require half >= 2

  row = best_row(point, half)
  over_rows = (row_score(point, row) - row_score(point, second_row(point, half))) / 2
  over_flips = if point.samples.size == 7 {
    gap(point, 1, row).abs()
  } else {
    min(gap(point, 0, row).abs(), gap(point, 1, row).abs())
  }

  min(over_rows, over_flips)
}

proof fn the_best_row_wins(shortcut: BatchShortcut, code: Code, point: Point) {
  spec n = code.dimension

  require shortcut.has_rows_of(code), point.samples.size == n, point.grid.digit_bits <= 8

  spec half = half_size_of(n)
  spec winner = best_of_row(point, best_row(point, half))
  spec number = shortcut.number(winner)
  spec lead = hadamard_lead(point, half)
  claim point.leads_by(code, number, lead)
  claim are_halves(n, code.pattern(number), shortcut.half(winner, 0), shortcut.half(winner, 1))

  a_candidate_is_a_pattern(shortcut, code, winner)
  a_candidates_score_gives_its_price(shortcut, code, point, winner)
  spec second = best_of_row(point, second_row(point, half))
  prove every other in 0..code.patterns.size {
    other == number or point.price(code, other) >= point.price(code, number) + lead
  } by {
    spec candidate = candidate_in(n, code.pattern(other))
    every_pattern_is_a_candidate(shortcut, code, other)
    a_candidates_score_gives_its_price(shortcut, code, point, candidate)
  }

  spec runner_up = if lead == gap(point, 1, winner.row).abs() {
    Candidate { ..winner, flips_high: not winner.flips_high }
  } else if n != 7 and lead == gap(point, 0, winner.row).abs() {
    Candidate { ..winner, flips_low: not winner.flips_low }
  } else {
    second
  }

  a_candidates_score_gives_its_price(shortcut, code, point, runner_up)
  candidates_have_their_own_numbers(shortcut, code, winner, runner_up)
}
