// Lemmas about the scores in single.stet.

part of single

// What's being decoded. The code itself only needs the leanings.
spec data Given { code: Code, point: Point }

spec fn Given.has(self, leanings: Leanings) -> Bool {
  @point.samples.size == @code.dimension and are_leanings(@point, leanings, @code.dimension)
}

spec fn are_leanings(point: Point, leanings: Leanings, end: Int) -> Bool {
  end <= max_dimension and every i in 0..end { leanings[i] == point.leaning(i) }
}

// The sum of the leanings of those of some coordinates that are odd in a pattern.
spec fn odd_sum(point: Point, coordinates: Pattern, pattern: Pattern) -> Int {
  opaque

  require point.samples.size <= max_dimension
  claim -(1 << 19) <= result <= 1 << 19

  proof prices_are_limited(point, coordinates, pattern)

  point.price_in(coordinates, pattern) - point.price_in(coordinates, 0)
}

proof fn the_lowest_leaning_comes_off(
  given: Given,
  leanings: Leanings,
  rest: Pattern,
  pattern: Pattern,
) {
  require given.has(leanings), rest != 0, rest & ~given.code.coordinates() == 0

  spec later = rest & (rest - 1)
  claim rest.trailing_zeros() < max_dimension and later & ~given.code.coordinates() == 0
  claim odd_sum(given.point, rest, pattern) - odd_sum(given.point, later, pattern)
    == if pattern & (rest & (0 -% rest)) == 0 { 0 } else { leanings[rest.trailing_zeros()] }
  claim all_coordinates & (rest & (0 -% rest)) != 0

  the_lowest_coordinate_comes_off(given.point, given.code, rest, pattern)
  the_lowest_coordinate_comes_off(given.point, given.code, rest, 0)

  // A proof in a caller's program needs this said plainly.
  spec i = rest.trailing_zeros()
  prove (pattern & (rest & (0 -% rest)) != 0) == is_set(pattern, i) and not is_set(0, i) by bits
}

proof fn odd_sums_give_the_score(point: Point, coordinates: Pattern, pattern: Pattern) {
  require point.samples.size <= max_dimension
  claim odd_sum(point, 0, pattern) == 0 and odd_sum(point, 0, all_coordinates) == 0
  claim odd_sum(point, coordinates, all_coordinates) - 2 * odd_sum(point, coordinates, pattern)
    == point.price_in(coordinates, ~pattern) - point.price_in(coordinates, pattern)

  nothing_has_no_price(point, 0)
  prices_are_limited(point, coordinates, pattern)
}

// The sum of both parities' costs in the first few sections, which no pattern changes.
spec fn all_costs(point: Point, sections: [Section], end: Int) -> Int {
  if not 0 < end <= sections.size { return 0 }
  coordinates = sections[end - 1].coordinates
  all_costs(point, sections, end - 1)
    + point.price_in(coordinates, 0)
    + point.price_in(coordinates, all_coordinates)
}

spec fn score_before(point: Point, sections: [Section], pattern: Pattern, end: Int) -> Int {
  all_costs(point, sections, end) - 2 * least_before(point, sections, pattern, end)
}

proof fn another_section_is_scored(point: Point, sections: [Section], pattern: Pattern, at: Int) {
  require point.samples.size <= max_dimension, 0 <= at < sections.size

  spec section = sections[at]
  spec added =
    point.price_in(section.coordinates, ~pattern) - point.price_in(section.coordinates, pattern)
  claim score_before(point, sections, pattern, at + 1) - score_before(point, sections, pattern, at)
    == if section.number == 0 { added } else { added.abs() }
  claim added.abs() <= 1 << 19 and score_before(point, sections, pattern, at).abs() <= at << 19

  prices_are_limited(point, section.coordinates, pattern)
  if at > 0 { another_section_is_scored(point, sections, pattern, at - 1) }
}

spec fn score(cosets: Cosets, point: Point, coset: Int) -> Int {
  if coset < cosets.numbers.size {
    all_costs(point, cosets.sections, cosets.sections.size) - 2 * cosets.price(point, coset)
  } else {
    no_score
  }
}

// A lane sees one coset from each block. These are the two highest scores that it has seen.
spec fn ranks_lane(
  cosets: Cosets,
  point: Point,
  lanes: Int,
  k: Int,
  blocks: Int,
  best: Int,
  second: Int,
  first: Int,
) -> Bool {
  opaque

  require lanes == 16 or lanes == 64

  no_score <= second <= best
    and 0 <= first <= max(blocks - 1, 0) * lanes
    and first % lanes == 0
    and best
      == (if blocks == 0 { no_score } else { max(score(cosets, point, first + k), no_score) })
    and (every coset in 0..blocks * lanes {
      coset % lanes != k or coset == first + k or score(cosets, point, coset) <= second
    })
    and (second == no_score or any coset in 0..blocks * lanes {
      coset != first + k and score(cosets, point, coset) == second
    })
}

spec fn rival(best: [i32], second: [i32], places: [i32], winner: Int, k: Int) -> Int {
  if places.get(k) == winner { second.get(k) else 0 } else { best.get(k) else 0 }
}

spec fn is_best_lane(
  best: [i32],
  second: [i32],
  places: [i32],
  winner: Int,
  highest: Int,
  next: Int,
) -> Bool {
  best.size == places.size
    and (every k in 0..best.size {
      best[k] <= highest and rival(best, second, places, winner, k) <= next
    })
    and (any k in 0..best.size { best[k] == highest and places[k] == winner })
    and (next == no_score
      or any k in 0..best.size { rival(best, second, places, winner, k) == next })
}

proof fn the_best_lane_has_the_best_coset(
  cosets: Cosets,
  point: Point,
  best: [i32],
  second: [i32],
  firsts: [i32],
  places: [i32],
  winner: Int,
  highest: Int,
  next: Int,
) {
  spec lanes = best.size

  require lanes == 16 or lanes == 64,
    second.size == lanes,
    firsts.size == lanes,
    places.size == lanes
  require point.samples.size <= max_dimension, 0 < cosets.sections.size <= max_dimension
  require 0 < cosets.numbers.size <= cosets.patterns.size, cosets.patterns.size % lanes == 0
  require every k in 0..lanes {
    ranks_lane(cosets, point, lanes, k, cosets.patterns.size / lanes, best[k], second[k], firsts[k])
      and places[k] == firsts[k] + k
  }

  require is_best_lane(best, second, places, winner, highest, next)

  claim cosets.leads_by(point, winner, (highest - next) / 2) and highest - next <= 1 << 31

  prove every coset in 0..cosets.numbers.size { score(cosets, point, coset).abs() <= 1 << 24 } by {
    another_section_is_scored(
      point,
      cosets.sections,
      cosets.pattern(coset),
      cosets.sections.size - 1,
    )
  }

  prove every coset in 0..cosets.numbers.size {
    score(cosets, point, coset) <= highest
      and (coset == winner or score(cosets, point, coset) <= next)
  } by {
    spec k = coset % lanes
    prove coset == places[k] or score(cosets, point, coset) <= second[k]
  }
}
