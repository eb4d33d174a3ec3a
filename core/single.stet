// Decodes one point for any code, with a coset in each lane (see cosets.stet).
//
// It ranks patterns by their scores (see README.md in this folder). Flipping a section negates its
// part of a score. The wrapping operators on scores are proved not to wrap.

part proofs/single

import ./code { Code, Pattern, max_dimension, parity_at }
import ./cosets {
  Cosets, Section, cheapened, lanes_for, least_before, least_lead, sections_are_of_the_code,
  the_cheapest_coset_has_the_winner,
}
import ./decoded { Decoded }
import ./grid { Grid, Sample }
import ./point {
  Point, all_coordinates, another_digit_is_shifted_in, distance_is_rounded, is_set,
  low_bits_give_the_distance, messages_fit, nothing_has_no_price, prices_are_limited,
  the_lowest_coordinate_comes_off,
}

type Leanings = [i32; max_dimension]

// This is below any score, and far enough above the least i32 to be subtracted from one.
const no_score: i32 = -(1 << 30)

// Returns none if two patterns tie.
pub simd fn decode(code: Code, cosets: Cosets, grid: Grid, received: [Sample]) -> Decoded? {
  require received.size == code.dimension
  spec point = Point { grid, samples: received }
  proved require cosets.divide(code), messages_fit(code, grid)
  claim never panics
  claim if result is some(found) { point.has_answer(code, found) }

  step = grid.step()
  var leanings: Leanings = [0; max_dimension]
  for i, sample in received {
    invariant are_leanings(point, leanings, i)

    proof low_bits_give_the_distance(point, i)

    // This masks as `distance_to_odd` does, and takes the difference of the two levels' distances.
    leanings[i] =
      i32((2 * ((Int(sample) & (2 * step - 1)) - step).abs() - step) >> grid.cost_bits())
    prove leanings[i] == point.leaning(i)
  }

  given: ProofOnly<Given> = proof_only(Given { code, point })
  (coset, coset_lead) = if lanes_for(cosets.numbers.size) == 16 {
    best_coset<16>(cosets, leanings, given)
  } else {
    best_coset<64>(cosets, leanings, given)
  }

  // The next best pattern is either the best of another coset, or a flip from the winner.
  proof sections_are_of_the_code(code, cosets.sections)
  spec first = cosets.pattern(coset)
  var number = cosets.numbers[coset], lead = coset_lead
  for at, section in cosets.sections {
    invariant number == cheapened(point, cosets.sections, first, cosets.numbers[coset], at)
    invariant lead == least_lead(point, cosets.sections, first, coset_lead, at)

    if section.number == 0 { continue }
    part = section_scores<1>(section, leanings, [cosets.patterns[coset]], given)[0]
    number ^= if part < 0 { section.number } else { 0 }
    lead = min(lead, part.abs())
  }

  proof the_cheapest_coset_has_the_winner(cosets, code, point, coset, coset_lead)
  if lead == 0 { return none }
  round_within(code, grid, received, number, lead)
}

inline fn round_within(
  code: Code,
  grid: Grid,
  received: [Sample],
  number: u16,
  lead: Int,
) -> Decoded {
  spec point = Point { grid, samples: received }
  proved require received.size == code.dimension,
    messages_fit(code, grid),
    number < code.patterns.size
  proved require point.wins_by(code, number, lead), 0 <= lead <= 1 << 19
  claim never panics
  claim point.has_answer(code, result)

  pattern = code.patterns[number]
  var message = u64(number), squared_error = 0, farthest = 0
  for i, sample in received {
    invariant message == point.digits(pattern, number, 0, i)
      and farthest == point.farthest(pattern, i)
    invariant squared_error == point.squared_error(pattern, i) and 0 <= squared_error <= i << 30

    rounded = grid.round(sample, parity_at(pattern, i))
    proof distance_is_rounded(point, i, is_set(pattern, i))
    proof another_digit_is_shifted_in(point, code, number, message, i)
    message = (message <<% grid.digit_bits) | u64(rounded.digit)
    squared_error += rounded.distance * rounded.distance
    farthest = max(farthest, rounded.distance)
  }

  var margin = (lead << grid.cost_bits()) * grid.step()
  if grid.digit_bits > 0 { margin = min(margin, grid.misrounding_margin(farthest)) }
  prove margin == point.margin(lead, farthest)
  found = Decoded { message, squared_error, margin }
  found
}

// Returns the best coset and its lead, which is half of how much less the next best one scores.
inline fn best_coset<lanes>(
  cosets: Cosets,
  leanings: Leanings,
  given: ProofOnly<Given>,
) -> (Int, Int) {
  proved require given.has(leanings),
    cosets.divide(given.code),
    lanes == lanes_for(cosets.numbers.size)
  claim never panics
  claim cosets.leads_by(given.point, result.0, result.1) and result.1 <= 1 << 30

  var best = [no_score; lanes], second = [no_score; lanes], places = [i32(0); lanes]
  for block in 0..cosets.patterns.size / lanes {
    invariant every k in 0..lanes {
      ranks_lane(cosets, given.point, lanes, k, block, best[k], second[k], places[k])
    }

    first = block * lanes
    scores = coset_scores<lanes>(cosets, leanings, first, given)
    for k in 0..lanes {
      places[k] = if scores[k] > best[k] { i32.wrap(first) } else { places[k] }
      second[k] = max(second[k], min(scores[k], best[k]))
      best[k] = max(best[k], scores[k])
    }

    prove every k in 0..lanes {
      ranks_lane(cosets, given.point, lanes, k, block + 1, best[k], second[k], places[k])
    }
  }

  spec firsts = places
  for k in 0..lanes { places[k] +%= i32.wrap(k) }
  (winner, highest, next_highest) = best_lane(best, second, places)
  proof the_best_lane_has_the_best_coset(
    cosets, given.point, best, second, firsts, places, winner, highest, next_highest,
  )
  (Int(winner), (Int(highest) - Int(next_highest)) / 2)
}

// Returns the place of the highest score, that score, and the next highest.
inline fn best_lane<lanes>(
  best: [i32; lanes],
  second: [i32; lanes],
  places: [i32; lanes],
) -> (i32, i32, i32) {
  proved require every k in 0..lanes { no_score <= second[k] <= best[k] }
  claim is_best_lane(best, second, places, result.0, result.1, result.2)

  var highest = no_score, winner = i32.max_value(), next_highest = no_score
  for k in 0..lanes {
    invariant every done in 0..k { best[done] <= highest }
    invariant if k == 0 {
      highest == no_score
    } else {
      any done in 0..k { best[done] == highest }
    }

    highest = max(highest, best[k])
  }

  for k in 0..lanes {
    invariant (any done in 0..k { best[done] == highest and places[done] == winner })
      or (winner == i32.max_value() and every done in 0..k { best[done] != highest })

    winner = min(winner, if best[k] == highest { places[k] } else { i32.max_value() })
  }

  for k in 0..lanes {
    invariant every done in 0..k { rival(best, second, places, winner, done) <= next_highest }
    invariant next_highest == no_score
      or any done in 0..k { rival(best, second, places, winner, done) == next_highest }

    next_highest = max(next_highest, if places[k] == winner { second[k] } else { best[k] })
  }

  (winner, highest, next_highest)
}

// Returns the scores of a few cosets, from this one on.
inline fn coset_scores<lanes>(
  cosets: Cosets,
  leanings: Leanings,
  first: Size,
  given: ProofOnly<Given>,
) -> [i32; lanes] {
  proved require given.has(leanings),
    cosets.divide(given.code),
    first + lanes <= cosets.patterns.size
  claim never panics
  claim every k in 0..lanes { result[k] == score(cosets, given.point, first + k) }

  some_patterns = cosets.patterns[first..][..lanes]
  var patterns = [u32(0); lanes], scores = [i32(0); lanes]
  for k in 0..lanes { patterns[k] = some_patterns[k] }
  for at, section in cosets.sections {
    invariant every k in 0..lanes {
      scores[k] == score_before(given.point, cosets.sections, patterns[k], at)
    }

    parts = section_scores(section, leanings, patterns, given)
    if section.number == 0 {
      for k in 0..lanes { scores[k] +%= parts[k] }
    } else {
      for k in 0..lanes { scores[k] +%= max(parts[k], 0 -% parts[k]) }
    }

    prove every k in 0..lanes {
      scores[k] == score_before(given.point, cosets.sections, patterns[k], at + 1)
    } by {
      another_section_is_scored(given.point, cosets.sections, patterns[k], at)
    }
  }

  // Any lanes beyond the last coset are only padding.
  count = i32(cosets.numbers.size - first)
  for k in 0..lanes {
    scores[k] = if i32.wrap(k) < count { scores[k] } else { no_score }
  }

  scores
}

inline fn section_scores<lanes>(
  section: Section,
  leanings: Leanings,
  patterns: [Pattern; lanes],
  given: ProofOnly<Given>,
) -> [i32; lanes] {
  spec point = given.point
  spec all = section.coordinates
  proved require given.has(leanings), section.is_of(given.code)
  claim never panics
  claim every k in 0..lanes {
    result[k] == point.price_in(all, ~patterns[k]) - point.price_in(all, patterns[k])
  }

  var odd_sums = [i32(0); lanes], sum: i32 = 0, rest = section.coordinates
  while rest != 0 {
    invariant sum == odd_sum(point, all, all_coordinates) - odd_sum(point, rest, all_coordinates)
    invariant every k in 0..lanes {
      odd_sums[k] == odd_sum(point, all, patterns[k]) - odd_sum(point, rest, patterns[k])
    }

    decreases rest

    spec before = rest
    proof the_lowest_leaning_comes_off(given, leanings, rest, all_coordinates)
    bit = rest & (0 -% rest)
    leaning = leanings[rest.trailing_zeros()]
    rest &= rest - 1
    sum +%= leaning
    for k in 0..lanes {
      odd_sums[k] = if patterns[k] & bit == 0 { odd_sums[k] } else { odd_sums[k] +% leaning }
    }

    prove every k in 0..lanes {
      odd_sums[k] == odd_sum(point, all, patterns[k]) - odd_sum(point, rest, patterns[k])
    } by {
      the_lowest_leaning_comes_off(given, leanings, before, patterns[k])
    }
  }

  for k in 0..lanes { odd_sums[k] = sum -% odd_sums[k] -% odd_sums[k] }
  prove every k in 0..lanes {
    odd_sums[k] == point.price_in(all, ~patterns[k]) - point.price_in(all, patterns[k])
  } by {
    odd_sums_give_the_score(point, all, patterns[k])
  }

  odd_sums
}
