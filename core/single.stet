// Decodes one point for any code, with a coset in each lane (see cosets.stet).
//
// A sample's leaning is how much farther it is from an odd level than from an even one. A pattern's
// score is the sum of the leanings, negated where it's odd, and the highest score is the cheapest.
// Flipping a section negates its part of that. Scores are at most 32 * 32,768, so they never wrap.

import ./code { Code, Pattern, max_dimension, parity_at }
import ./cosets { Cosets, Section }
import ./decoded { Decoded }
import ./grid { Grid, Sample }

type Leanings = [i32; max_dimension]

// This is below any score, and far enough above the least i32 to be subtracted from one.
const no_score: i32 = -(1 << 30)

// Returns none if two patterns tie.
pub simd fn decode(code: Code, cosets: Cosets, grid: Grid, received: [Sample]) -> Decoded? {
  require received.size == code.dimension

  step = grid.step()
  var leanings: Leanings = [0; max_dimension]
  for i, sample in received {
    leanings[i] = i32(2 * ((Int(sample) & (2 * step - 1)) - step).abs() - step)
  }

  (coset, coset_lead) = if cosets.patterns.size < 64 {
    best_coset<16>(cosets, leanings)
  } else {
    best_coset<64>(cosets, leanings)
  }

  // The next best pattern is either the best of another coset, or a flip from the winner.
  var number = cosets.numbers[coset], lead = coset_lead
  for section in cosets.sections {
    if section.number == 0 { continue }
    part = section_scores<1>(section, leanings, [cosets.patterns[coset]])[0]
    number ^= if part < 0 { section.number } else { 0 }
    lead = min(lead, part.abs())
  }

  if lead == 0 { return none }

  pattern = code.patterns[number]
  var message = u64(number), squared_error = 0, farthest = 0
  for i, sample in received {
    rounded = grid.round(sample, parity_at(pattern, i))
    message = (message <<% grid.digit_bits) | u64(rounded.digit)
    squared_error += rounded.distance * rounded.distance
    farthest = max(farthest, rounded.distance)
  }

  var margin = lead * step
  if grid.digit_bits > 0 { margin = min(margin, grid.cost_of_misrounding(farthest)) }
  Decoded { message, squared_error, margin }
}

// Returns the best coset, and half of how much less the next best one scores.
inline fn best_coset<lanes>(cosets: Cosets, leanings: Leanings) -> (Int, Int) {
  var best = [no_score; lanes], second = [no_score; lanes], places = [i32(0); lanes]
  for first in 0..cosets.patterns.size by lanes {
    some_patterns = cosets.patterns[first..][..lanes]
    var patterns = [u32(0); lanes], scores = [i32(0); lanes]
    for k in 0..lanes { patterns[k] = some_patterns[k] }
    for section in cosets.sections {
      parts = section_scores(section, leanings, patterns)
      if section.number == 0 {
        for k in 0..lanes { scores[k] +%= parts[k] }
      } else {
        for k in 0..lanes { scores[k] +%= max(parts[k], 0 -% parts[k]) }
      }
    }

    for k in 0..lanes {
      places[k] = if scores[k] > best[k] { i32.wrap(first) } else { places[k] }
      second[k] = max(second[k], min(scores[k], best[k]))
      best[k] = max(best[k], scores[k])
    }
  }

  // Any lanes beyond the last coset are only padding.
  count = i32(cosets.numbers.size)
  var highest = no_score, winner = i32.max_value(), next_highest = no_score
  for k in 0..lanes {
    places[k] +%= i32.wrap(k)
    best[k] = if i32.wrap(k) < count { best[k] } else { no_score }
  }

  for k in 0..lanes { highest = max(highest, best[k]) }
  for k in 0..lanes {
    winner = min(winner, if best[k] == highest { places[k] } else { i32.max_value() })
  }

  for k in 0..lanes {
    next_highest = max(next_highest, if places[k] == winner { second[k] } else { best[k] })
  }

  (Int(winner), (Int(highest) - Int(next_highest)) / 2)
}

inline fn section_scores<lanes>(
  section: Section,
  leanings: Leanings,
  patterns: [Pattern; lanes],
) -> [i32; lanes] {
  var odd_sums = [i32(0); lanes], sum: i32 = 0, rest = section.coordinates
  while rest != 0 {
    bit = rest & (0 -% rest)
    leaning = leanings[rest.trailing_zeros()]
    rest &= rest - 1
    sum +%= leaning
    for k in 0..lanes {
      odd_sums[k] = if patterns[k] & bit == 0 { odd_sums[k] } else { odd_sums[k] +% leaning }
    }
  }

  for k in 0..lanes { odd_sums[k] = sum -% odd_sums[k] -% odd_sums[k] }
  odd_sums
}
