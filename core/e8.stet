// The method `:e8_shortcut`, which encodes or decodes one point of E8. Its decoder has a pattern
// and its complement in each lane.
//
// Calls overlap in the processor unless many instructions are waiting for an earlier result. So as
// much as possible is worked out for both parities, before the winning pattern is known.
//
// Apart from those on samples, the wrapping operators here are proved not to wrap.

part proofs/e8

import ./code { Code, e8_patterns }
import ./decoded { Decoded }
import ./grid { Grid, Sample }
import ./point {
  Point, all_coordinates, farthest_is_the_most, high_bits_give_the_digit, is_set,
  low_bits_give_the_distance, the_winner_gives_the_answer,
}

// The eight coordinates, twice. Some of these hold signed numbers.
type Twice = [u16; 16]

type Eight = [i32; 8]

// What an encoder needs for some number of levels.
data Layout {
  // The two bytes of a message that each digit is in, and what moves it to the top of them.
  digit_bytes: [u8; 16] = [0; 16],
  lifts: [u16; 8] = [0; 8],
  digit_mask: [u16; 8] = [0; 8],
  // Each pattern's point when all its digits are 0.
  corners: [[Sample; 8]; 16] = [[0; 8]; 16],
}

const layouts_by_digit_bits: [Layout; 8] = all_layouts()

fn all_layouts() -> [Layout; 8] {
  var layouts = [Layout {}; 8]
  for bits in 0..8 {
    edit layout = layouts[bits]
    for i in 0..8 {
      lowest_bit = (7 - i) * bits
      layout.digit_bytes[2 * i] = u8(lowest_bit / 8)
      layout.digit_bytes[2 * i + 1] = u8(lowest_bit / 8 + 1)
      layout.lifts[i] = if bits == 0 { 0 } else { u16(1 << (16 - bits - lowest_bit % 8)) }
      layout.digit_mask[i] = ~(u16.max_value() >> bits)
      for number in 0..16 {
        layout.corners[number][i] = u16(is_odd(number, i)) << (15 - bits)
      }
    }
  }

  layouts
}

// Returns the point of a message, which mustn't be too large.
pub inline fn encode(grid: Grid, message: u64) -> List<Sample> {
  proved require grid.digit_bits < 8, message >> (8 * grid.digit_bits) < 16
  spec number = Int(message >> (8 * grid.digit_bits))
  claim result.size == 8
  claim every i in 0..8 {
    result[i] == grid.sample_of(message, 7 - i, is_odd(number, i))
  }

  layout = layouts_by_digit_bits[grid.digit_bits]
  corner = layout.corners[Int(message >> (8 * grid.digit_bits))]
  var bytes = [u8(0); 16], picked = [u8(0); 16], point = [u16(0); 8]
  for k in 0..16 { bytes[k] = u8.wrap(message >> (8 * (k % 8))) }
  for k in 0..16 { picked[k] = bytes[Int(layout.digit_bytes[k] & 15)] }
  for i in 0..8 {
    window = u16(picked[2 * i]) | (u16(picked[2 * i + 1]) << 8)
    proof a_layout_finds_a_digit(grid, message, number, i)
    prove window == window_at(
      message,
      Int(layout.digit_bytes[2 * i] & 15),
      Int(layout.digit_bytes[2 * i + 1] & 15),
    )
    point[i] = ((window *% layout.lifts[i]) & layout.digit_mask[i]) | corner[i]
  }

  copy point[..]
}

// What a decoder needs for some number of levels.
data Constants {
  step: Twice,
  half_step: Twice,
  below_two_steps: Twice,
  // Added to a sample, this puts the digit of its nearest even or odd level in its highest bits.
  raise: Twice,
  digit_count: Twice,
  pair_weights: Twice,
  quad_weights: Twice,
  // What's added to a scaled leaning, to give the shortfall of the next level of the same parity.
  misrounding: Eight,
  // The bits that each pattern takes from the odd digits, as `digits_of_both_parities` packs them.
  odd_digits: [u64; 16],
}

const constants_by_digit_bits: [Constants; 8] = all_constants()

fn all_constants() -> [Constants; 8] {
  var all = [constants_for(0); 8]
  for bits in 1..8 { all[bits] = constants_for(bits) }
  all
}

fn constants_for(bits: Int) -> Constants {
  step = 1 << (15 - bits)
  var raise = [u16(step - 1); 16], odd_digits = [u64(0); 16]
  raise[8..].fill(u16.max_value())
  for number in 0..16 {
    for i in 0..8 {
      digit_mask = u64((1 << bits) - 1) << (i / 4 * 32 + (3 - i % 4) * bits)
      if is_odd(number, i) { odd_digits[number] |= digit_mask }
    }
  }

  Constants {
    step: [u16(step); 16],
    half_step: [u16(step / 2); 16],
    below_two_steps: [u16(2 * step - 1); 16],
    raise,
    digit_count: [u16(1 << bits); 16],
    pair_weights: weights_to_join(bits),
    quad_weights: weights_to_join(2 * bits),
    misrounding: [i32(if bits == 0 { 1 << 30 } else { 32 * step }); 8],
    odd_digits,
  }
}

// With these, `weighted_pairs` joins two fields of this many bits.
fn weights_to_join(bits: Int) -> Twice {
  var weights: Twice = [1; 16]
  for k in 0..16 by 2 { weights[k] = u16(1 << bits) }
  weights
}

fn is_odd(number: Int, i: Int) -> Bool { (e8_patterns[number] >> i) & 1 == 1 }

// In turn t, lane n takes pair (n + t) % 4 of the coordinates, with these signs.
const signs: [Twice; 4] = all_signs()

fn all_signs() -> [Twice; 4] {
  var turns = [[u16(0); 16]; 4]
  for turn in 0..4 {
    for k in 0..16 {
      turns[turn][k] = u16.wrap(if is_odd(k / 2, (k + 2 * turn) % 8) { -16 } else { 16 })
    }
  }

  turns
}

// Shifted up by the low four bits of a key, a coordinate's lane is negative if it's odd.
const parities_by_key: [u32; 8] = all_parities()

fn all_parities() -> [u32; 8] {
  var columns = [u32(0); 8]
  for i in 0..8 {
    for number in 0..16 { columns[i] |= u32(is_odd(number, i)) << (16 + number) }
  }

  columns
}

pub simd fn decode(grid: Grid, received: [Sample]) -> Decoded {
  require received.size == 8, grid.digit_bits < 8
  spec point = Point { grid, samples: received }
  claim never panics
  claim every code: Code {
    if code.is_e8() { point.has_answer(code, result) }
  }

  constants = constants_by_digit_bits[grid.digit_bits]
  var samples: Twice = [0; 16], leanings: Twice = [0; 16]
  for k in 0..16 { samples[k] = received[k % 8] }

  // E8's step is never 1, so a leaning is the distance to an odd level, less half a step. This
  // finds that distance as `distance_to_odd` does, with its mask already in the lanes.
  for k in 0..16 {
    to_odd = i16.wrap((samples[k] & constants.below_two_steps[k]) -% constants.step[k]).abs()
    leanings[k] = to_odd -% constants.half_step[k]
  }

  proof constants_are_right(grid)
  prove every k in 0..16 { signed(leanings[k]) == point.leaning(k % 8) } by {
    low_bits_give_the_distance(point, k % 8)
  }

  (even_digits, odd_digits) = digits_of_both_parities(constants, samples, proof_only(point))
  pair_squares = weighted_pairs(leanings, leanings)
  var squares: u32 = 0
  for k in 0..4 { squares +%= u32.wrap(pair_squares[k]) }

  proof squares_fit(leanings)
  prove squares == sum_of_squares(leanings)

  keys = keys_of(leanings)
  bests = spread_max(keys)
  best = bests[0]
  number = Int(~best & 15)
  proof a_key_has_its_number(leanings, keys, best)
  shortfall = least_shortfall(constants, leanings, keys, bests)

  digits = even_digits ^ ((even_digits ^ odd_digits) & constants.odd_digits[number])
  half_bits = 4 * grid.digit_bits
  step_bits = grid.step_bits()

  // A sample's distance is half a step minus its signed leaning, and this sums their squares.
  found = Decoded {
    message: (((u64(number) <<% half_bits) | (digits & 0xffff_ffff)) <<% half_bits)
      | (digits >> 32),
    squared_error: Int(squares) + (((2 << step_bits) - Int(best >> 4)) << step_bits),
    margin: ((Int(shortfall) + 16) >> 5) << (step_bits + 1),
  }

  proof masks_choose_the_digits(point, number, even_digits, odd_digits)
  proof scores_give_the_error(point, leanings, number)
  prove found.squared_error == point.squared_error(e8_patterns[number], 8) by {
    cases grid.digit_bits
  }

  prove found.margin == (shortfall + 16) / 32 * 2 * grid.step() by { cases grid.digit_bits }
  prove every code: Code {
    if code.is_e8() { point.has_answer(code, found) }
  } by {
    the_highest_key_wins(point, code, leanings, keys, number, shortfall, found)
  }

  found
}

// A pattern's key is 16 times its score, plus 15 minus its number, so the winner has the highest
// key even in a tie. Lane n gets the higher key of pattern n and its complement.
inline fn keys_of(leanings: Twice) -> Eight {
  proved require are_leanings(leanings)
  claim are_keys(leanings, result)

  var parts = [[i32(0); 8]; 4], keys: Eight = [0; 8]
  for turn in 0..4 {
    invariant every done in 0..turn {
      every n in 0..8 { parts[done][n] == pair_score(leanings, n, (n + done) % 4) }
    }

    var turned: Twice = [0; 16]
    for k in 0..16 { turned[k] = leanings[k / 8 * 8 + (k + 2 * turn) % 8] }
    parts[turn] = weighted_pairs(turned, signs[turn])
    prove every n in 0..8 { parts[turn][n] == pair_score(leanings, n, (n + turn) % 4) } by {
      cases turn, n
    }
  }

  for n in 0..8 {
    invariant every done in 0..n { keys[done] == higher_key(leanings, done) }

    scaled = (parts[0][n] +% parts[1][n]) +% (parts[2][n] +% parts[3][n])
    prove scaled == 16 * score(leanings, n) by { cases n }
    proof a_complement_has_the_opposite_score(leanings, n)
    keys[n] = max(i32.wrap(15 - n) +% scaled, i32.wrap(7 - n) -% scaled)
  }

  keys
}

// Returns the runner-up's shortfall, which is how far its key is below the winner's, to within 16.
// It either has another pattern, or rounds one coordinate the other way.
inline fn least_shortfall(constants: Constants, leanings: Twice, keys: Eight, bests: Eight) -> u32 {
  spec number = Int(~bests[0] & 15)
  proved require are_leanings(leanings), are_keys(leanings, keys), has_highest_key(leanings, number)
  proved require every k in 0..8 { bests[k] == key(leanings, number) }
  proved require every k in 0..8 {
    constants.misrounding[k] == constants.misrounding[0]
      and 64 * signed(leanings[k]).abs() <= constants.misrounding[0] <= 1 << 30
  }

  claim is_least_shortfall(constants.misrounding[0], leanings, keys, number, result)

  var shortfalls = [u32(0); 8], least = u32.max_value()
  for k in 0..8 {
    invariant every done in 0..k {
      shortfalls[done] == shortfall_in_lane(constants.misrounding[0], leanings, keys, number, done)
    }

    if_odd = constants.misrounding[k] -% 64 * signed(leanings[k])
    if_even = constants.misrounding[k] +% 64 * signed(leanings[k])
    is_odd_here = i32.wrap(parities_by_key[k] <<% Int(bests[k] & 15)) < 0

    proof a_key_finds_its_parities(leanings, number, k)
    prove is_odd_here == is_odd(number, k)
    proof only_the_winner_has_its_key(leanings, number, k)

    // This is 1 less than the difference, which makes the winner's own the largest.
    over_pattern = u32.wrap(bests[k] +% ~keys[k])
    shortfalls[k] = min(u32.wrap(if is_odd_here { if_odd } else { if_even }), over_pattern)
  }

  for k in 0..8 { least = min(least, shortfalls[k]) }
  least
}

// Puts the highest key in every lane.
inline fn spread_max(keys: Eight) -> Eight {
  claim every k in 0..8 { result[k] == highest_of(keys, 0, 3) }

  var most = keys
  for round in 0..3 {
    invariant every k in 0..8 { most[k] == highest_of(keys, k, round) }

    before = most
    for k in 0..8 { most[k] = max(before[k], before[k ^ (1 << round)]) }
  }

  most
}

// Rounds as Grid.round does. The first four digits are in the low half of each result.
inline fn digits_of_both_parities(
  constants: Constants,
  samples: Twice,
  point: ProofOnly<Point>,
) -> (u64, u64) {
  spec bits = point.grid.digit_bits
  proved require bits < 8, are_constants(constants, point.grid)
  proved require every k in 0..16 { samples[k] == point.sample(k % 8) }
  claim result.0 == packed(point, false) and result.1 == packed(point, true)

  var digits: Twice = [0; 16]
  for k in 0..16 {
    invariant every done in 0..k { digits[done] == point.digit(done % 8, done >= 8) }

    raised = samples[k] +% constants.raise[k]
    digit = u16((u32(raised) * u32(constants.digit_count[k])) >> 16)
    digits[k] = if raised == 0xffff { 0 } else { digit }
    proof high_bits_give_the_digit(point, k % 8, k >= 8)
    prove digit == Int(raised) >> (16 - bits) by { cases bits }
  }

  pairs = weighted_pairs(digits, constants.pair_weights)
  prove every k in 0..8 { pairs[k] == two_digits(point, 2 * (k % 4), k >= 4) } by { cases k, bits }
  var narrow: Twice = [0; 16]
  for k in 0..16 { narrow[k] = u16.wrap(pairs[k / 8 * 4 + k % 4]) }
  quads = weighted_pairs(narrow, constants.quad_weights)
  prove every k in 0..8 { quads[k] == four_digits(point, 4 * (k % 2), k >= 4) } by { cases k, bits }
  var bytes = [u8(0); 32]
  for k in 0..32 { bytes[k] = u8.wrap(quads[k / 4] >> (8 * (k % 4))) }
  proof words_are_joined(quads, bytes, 0)
  proof words_are_joined(quads, bytes, 4)
  (bytes.load_le64(0), bytes.load_le64(16))
}

// Multiplies the items by the weights and adds each pair, which is one instruction.
inline fn weighted_pairs(items: Twice, weights: Twice) -> Eight {
  claim every k in 0..8 {
    result[k] == i32.wrap(
      product(items[2 * k], weights[2 * k]) + product(items[2 * k + 1], weights[2 * k + 1])
    )
  }

  var sums: Eight = [0; 8]
  for k in 0..8 {
    sums[k] = signed(items[2 * k]) * signed(weights[2 * k])
      +% signed(items[2 * k + 1]) * signed(weights[2 * k + 1])
  }

  sums
}

inline fn signed(n: u16) -> i32 { i32(i16.wrap(n)) }
