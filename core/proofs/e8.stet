// Lemmas about the tables and sums in e8.stet.

part of e8

spec fn window_at(message: u64, low: Int, high: Int) -> u16 {
  require 0 <= low < 16, 0 <= high < 16

  u16(u8.wrap(message >> (8 * (low % 8)))) | (u16(u8.wrap(message >> (8 * (high % 8)))) << 8)
}

proof fn a_layout_finds_a_digit(grid: Grid, message: u64, number: Int, i: Int) {
  require grid.digit_bits < 8, 0 <= number < 16, 0 <= i < 8

  spec layout = layouts_by_digit_bits[grid.digit_bits]
  spec window =
    window_at(message, Int(layout.digit_bytes[2 * i] & 15), Int(layout.digit_bytes[2 * i + 1] & 15))
  claim ((window *% layout.lifts[i]) & layout.digit_mask[i]) | layout.corners[number][i]
      == grid.sample_of(message, 7 - i, is_odd(number, i)) by {
    cases grid.digit_bits, i
  }

  prove layout.corners[number][i] == u16(is_odd(number, i)) << (15 - grid.digit_bits)
}

spec fn misrounding_of(grid: Grid) -> Int {
  if grid.digit_bits == 0 { 1 << 30 } else { 32 * grid.step() }
}

spec fn are_constants(constants: Constants, grid: Grid) -> Bool {
  (every k in 0..16 {
    constants.step[k] == grid.step()
      and constants.half_step[k] == grid.step() / 2
      and constants.below_two_steps[k] == u16(grid.step()) +% u16(grid.step()) -% 1
      and constants.raise[k] == (if k < 8 { grid.step() - 1 } else { 0xffff })
      and constants.digit_count[k] == grid.digit_count()
      and constants.pair_weights[k] == (if k % 2 == 0 { 1 << grid.digit_bits } else { 1 })
      and constants.quad_weights[k] == (if k % 2 == 0 { 1 << (2 * grid.digit_bits) } else { 1 })
  }) and every k in 0..8 { constants.misrounding[k] == misrounding_of(grid) }
}

proof fn constants_are_right(grid: Grid) {
  require grid.digit_bits < 8
  claim are_constants(constants_by_digit_bits[grid.digit_bits], grid)
}

spec fn product(a: u16, b: u16) -> Int { Int(signed(a)) * Int(signed(b)) }

spec fn are_leanings(leanings: Twice) -> Bool {
  every k in 0..16 {
    -16_384 <= signed(leanings[k]) <= 16_384 and leanings[k] == leanings[k % 8]
  }
}

spec fn are_leanings_of(point: Point, leanings: Twice) -> Bool {
  point.samples.size == 8
    and point.grid.digit_bits < 8
    and every k in 0..8 { signed(leanings[k]) == point.leaning(k) }
}

spec fn signed_leaning(leanings: Twice, number: Int, i: Int) -> Int {
  require 0 <= number < 16, 0 <= i < 8

  if is_odd(number, i) { -Int(signed(leanings[i])) } else { signed(leanings[i]) }
}

spec fn pair_score(leanings: Twice, number: Int, pair: Int) -> Int {
  require 0 <= number < 16, 0 <= pair < 4

  16 * (signed_leaning(leanings, number, 2 * pair) + signed_leaning(leanings, number, 2 * pair + 1))
}

spec fn score_before(leanings: Twice, number: Int, end: Int) -> Int {
  require 0 <= number < 16, end <= 8

  if end <= 0 {
    0
  } else {
    score_before(leanings, number, end - 1) + signed_leaning(leanings, number, end - 1)
  }
}

spec fn score(leanings: Twice, number: Int) -> Int {
  opaque

  require 0 <= number < 16
  claim 16 * result
      == pair_score(leanings, number, 0)
        + pair_score(leanings, number, 1)
        + pair_score(leanings, number, 2)
        + pair_score(leanings, number, 3) by {
    unfold score_before(leanings, number, 8) 9
  }

  claim -(1 << 18) <= result <= 1 << 18

  score_before(leanings, number, 8)
}

spec fn key(leanings: Twice, number: Int) -> Int {
  require 0 <= number < 16

  16 * score(leanings, number) + 15 - number
}

spec fn higher_key(leanings: Twice, n: Int) -> Int {
  require 0 <= n < 8

  max(key(leanings, n), key(leanings, n + 8))
}

spec fn are_keys(leanings: Twice, keys: Eight) -> Bool {
  every n in 0..8 { keys[n] == higher_key(leanings, n) }
}

spec fn has_highest_key(leanings: Twice, number: Int) -> Bool {
  0 <= number < 16 and every n in 0..16 { key(leanings, n) <= key(leanings, number) }
}

proof fn a_complement_has_the_opposite_score(leanings: Twice, n: Int) {
  require 0 <= n < 8
  claim score(leanings, n + 8) == -score(leanings, n) by { cases n }
}

// The highest key in the lanes whose numbers differ from k only in their lowest few bits.
spec fn highest_of(keys: Eight, k: Int, bits: Int) -> Int {
  require 0 <= k < 8, bits <= 3
  decreases bits

  if bits <= 0 { return keys[k] }
  max(highest_of(keys, k, bits - 1), highest_of(keys, k ^ (1 << (bits - 1)), bits - 1))
}

proof fn a_key_has_its_number(leanings: Twice, keys: Eight, best: i32) {
  require are_keys(leanings, keys), best == highest_of(keys, 0, 3)

  spec number = Int(~best & 15)
  claim has_highest_key(leanings, number) and best == key(leanings, number)

  prove every n in 0..16 {
    if key(leanings, n) == best { n == number }
  }
}

proof fn a_key_finds_its_parities(leanings: Twice, number: Int, k: Int) {
  require 0 <= number < 16, 0 <= k < 8
  claim Int(i32(key(leanings, number)) & 15) == 15 - number
  claim (i32.wrap(parities_by_key[k] <<% (15 - number)) < 0) == is_odd(number, k)
}

proof fn only_the_winner_has_its_key(leanings: Twice, number: Int, k: Int) {
  require has_highest_key(leanings, number), 0 <= k < 8
  claim higher_key(leanings, k) <= key(leanings, number)
  claim (higher_key(leanings, k) == key(leanings, number)) == (k == number % 8)
}

spec fn shortfall_in_lane(
  misrounding: Int,
  leanings: Twice,
  keys: Eight,
  number: Int,
  k: Int,
) -> Int {
  require 0 <= number < 16, 0 <= k < 8

  misrounded = misrounding + 64 * signed_leaning(leanings, number, k)
  if k == number % 8 { misrounded } else { min(misrounded, key(leanings, number) - keys[k] - 1) }
}

spec fn is_least_shortfall(
  misrounding: Int,
  leanings: Twice,
  keys: Eight,
  number: Int,
  shortfall: Int,
) -> Bool {
  require 0 <= number < 16

  (every k in 0..8 {
    shortfall <= shortfall_in_lane(misrounding, leanings, keys, number, k)
  })
    and any k in 0..8 {
      shortfall == shortfall_in_lane(misrounding, leanings, keys, number, k)
    }
}

spec fn squares_before(leanings: Twice, end: Int) -> Int {
  require end <= 8

  if end <= 0 {
    0
  } else {
    squares_before(leanings, end - 1) + product(leanings[end - 1], leanings[end - 1])
  }
}

spec fn sum_of_squares(leanings: Twice) -> Int { squares_before(leanings, 8) }

proof fn squares_fit(leanings: Twice) {
  require are_leanings(leanings)
  claim every k in 0..16 { 0 <= product(leanings[k], leanings[k]) <= 1 << 28 }
}

proof fn scores_give_the_error(point: Point, leanings: Twice, number: Int) {
  require are_leanings_of(point, leanings), 0 <= number < 16

  spec step = point.grid.step()
  claim point.squared_error(e8_patterns[number], 8)
    == sum_of_squares(leanings) + (2 * step - score(leanings, number)) * step

  errors_add_up(point, leanings, number, 8)
}

proof fn errors_add_up(point: Point, leanings: Twice, number: Int, end: Int) {
  require are_leanings_of(point, leanings), 0 <= number < 16, 0 <= end <= 8

  spec half = point.grid.step() / 2
  claim point.grid.step() == 2 * half
  claim point.squared_error(e8_patterns[number], end)
    == squares_before(leanings, end)
      + end * half * half
      - 2 * half * score_before(leanings, number, end)

  if end > 0 { errors_add_up(point, leanings, number, end - 1) }
}

proof fn scores_rank_prices(point: Point, leanings: Twice, a: Int, b: Int, end: Int) {
  require are_leanings_of(point, leanings), 0 <= a < 16, 0 <= b < 16, 0 <= end <= 8
  claim score_before(leanings, a, end) - score_before(leanings, b, end)
    == 2 * (
      point.price_before(all_coordinates, e8_patterns[b], end)
        - point.price_before(all_coordinates, e8_patterns[a], end)
    )

  if end > 0 {
    scores_rank_prices(point, leanings, a, b, end - 1)
    prove point.leaning(end - 1) == signed(leanings[end - 1])
  }
}

proof fn the_highest_key_wins(
  point: Point,
  code: Code,
  leanings: Twice,
  keys: Eight,
  number: Int,
  least: Int,
  found: Decoded,
) {
  require code.is_e8(), are_leanings_of(point, leanings), are_keys(leanings, keys)
  require has_highest_key(leanings, number)
  require is_least_shortfall(misrounding_of(point.grid), leanings, keys, number, least)
  require found.message == point.digits(e8_patterns[number], number, 0, 8)
  require found.squared_error == point.squared_error(e8_patterns[number], 8)
  require found.margin == (least + 16) / 32 * 2 * point.grid.step()
  claim point.has_answer(code, found)

  spec second = point.cheapest_other(code, number, 16)
  spec lead = point.price(code, second) - point.price(code, number)
  prove every n in 0..16 {
    score(leanings, number) - score(leanings, n)
      == 2 * (point.price(code, n) - point.price(code, number))
  } by {
    scores_rank_prices(point, leanings, number, n, 8)
  }

  prove point.leads_by(code, number, lead) and point.is_first(code, number)

  spec pattern = e8_patterns[number]
  spec room = point.grid.step() - point.farthest(pattern, 8)
  farthest_is_the_most(point, pattern, 8)
  prove point.grid.step() % 2 == 0
  prove every k in 0..8 {
    point.distance(k, is_set(pattern, k))
      == point.grid.step() / 2 - signed_leaning(leanings, number, k)
  }

  the_runner_up_has_a_lane(leanings, keys, number, second)
  spec rounded = (least + 16) / 32
  prove rounded <= lead and (point.grid.digit_bits == 0 or rounded <= 2 * room)
  prove rounded == lead or (point.grid.digit_bits > 0 and rounded == 2 * room)
  the_winner_gives_the_answer(point, code, number, lead, found)
}

// The winner's lane has only its complement besides, which scores no more than the other lanes do.
proof fn the_runner_up_has_a_lane(leanings: Twice, keys: Eight, number: Int, second: Int) {
  require are_keys(leanings, keys),
    has_highest_key(leanings, number),
    0 <= second < 16,
    second != number
  require every n in 0..16 { n == number or score(leanings, n) <= score(leanings, second) }
  claim every k in 0..8 {
    k == number % 8 or keys[k] < 16 * score(leanings, second) + 16
  }

  claim any k in 0..8 { k != number % 8 and keys[k] >= 16 * score(leanings, second) }

  a_complement_has_the_opposite_score(leanings, number % 8)
}

spec fn two_digits(point: Point, first: Int, is_odd: Bool) -> Int {
  (point.digit(first, is_odd) << point.grid.digit_bits) + point.digit(first + 1, is_odd)
}

spec fn four_digits(point: Point, first: Int, is_odd: Bool) -> Int {
  (two_digits(point, first, is_odd) << (2 * point.grid.digit_bits))
    + two_digits(point, first + 2, is_odd)
}

spec fn packed(point: Point, is_odd: Bool) -> Int {
  four_digits(point, 0, is_odd) + (four_digits(point, 4, is_odd) << 32)
}

proof fn words_are_joined(words: Eight, bytes: [u8; 32], first: Int) {
  require first == 0 or first == 4, words[first] >= 0, words[first + 1] >= 0
  require every k in 0..32 { bytes[k] == u8.wrap(words[k / 4] >> (8 * (k % 4))) }
  claim bytes.load_le64(4 * first) == words[first] + (Int(words[first + 1]) << 32)
}

// Digit i of a word that's packed in that way.
spec fn field(word: u64, bits: Int, i: Int) -> u64 {
  require 0 <= bits < 8, 0 <= i < 8

  (word >> (i / 4 * 32 + (3 - i % 4) * bits)) & ((u64(1) << bits) - 1)
}

spec fn has_only_fields(word: u64, bits: Int) -> Bool {
  require 0 <= bits < 8

  word & 0xffff_ffff < 1 << (4 * bits) and word >> 32 < 1 << (4 * bits)
}

spec fn with_fields(number: Int, word: u64, bits: Int, end: Int) -> Int {
  require 0 <= bits < 8, end <= 8

  if end <= 0 {
    number
  } else {
    with_fields(number, word, bits, end - 1) * (1 << bits) + field(word, bits, end - 1)
  }
}

spec fn chosen(bits: Int, number: Int, even: u64, odd: u64) -> u64 {
  require 0 <= bits < 8, 0 <= number < 16

  even ^ ((even ^ odd) & constants_by_digit_bits[bits].odd_digits[number])
}

proof fn masks_choose_the_digits(point: Point, number: Int, even: u64, odd: u64) {
  require point.grid.digit_bits < 8, 0 <= number < 16
  require even == packed(point, false), odd == packed(point, true)

  spec bits = point.grid.digit_bits
  spec digits = chosen(bits, number, even, odd)
  claim (((u64(number) <<% (4 * bits)) | (digits & 0xffff_ffff)) <<% (4 * bits)) | (digits >> 32)
    == point.digits(e8_patterns[number], number, 0, 8)

  packing_keeps_the_digits(point, false, even)
  packing_keeps_the_digits(point, true, odd)
  masks_choose_fields(bits, number, even, odd)
  fields_make_a_message(bits, number, digits)
  prove every end in 0..9 {
    with_fields(number, digits, bits, end) == point.digits(e8_patterns[number], number, 0, end)
  }
}

proof fn packing_keeps_the_digits(point: Point, is_odd: Bool, word: u64) {
  spec bits = point.grid.digit_bits

  require bits < 8, word == packed(point, is_odd)

  claim has_only_fields(word, bits)
  claim every i in 0..8 { field(word, bits, i) == point.digit(i, is_odd) }
}

proof fn masks_choose_fields(bits: Int, number: Int, even: u64, odd: u64) {
  require 0 <= bits < 8, 0 <= number < 16, has_only_fields(even, bits), has_only_fields(odd, bits)

  spec word = chosen(bits, number, even, odd)
  claim has_only_fields(word, bits) by bits
  claim every i in 0..8 {
    field(word, bits, i) == field(if is_odd(number, i) { odd } else { even }, bits, i)
  } by {
    spec mask = constants_by_digit_bits[bits].odd_digits[number]
    prove field(mask, bits, i) == if is_odd(number, i) { (1 << bits) - 1 } else { 0 } by {
      cases bits, number
    }

    a_mask_chooses_a_field(bits, i, mask, even, odd)
  }
}

proof fn a_mask_chooses_a_field(bits: Int, i: Int, mask: u64, even: u64, odd: u64) {
  require 0 <= bits < 8, 0 <= i < 8

  spec found = field(even ^ ((even ^ odd) & mask), bits, i)
  claim if field(mask, bits, i) == 0 { found == field(even, bits, i) } by bits
  claim if field(mask, bits, i) == (1 << bits) - 1 { found == field(odd, bits, i) } by bits
}

proof fn fields_make_a_message(bits: Int, number: Int, word: u64) {
  require 0 <= bits < 8, 0 <= number < 16, has_only_fields(word, bits)
  claim (((u64(number) <<% (4 * bits)) | (word & 0xffff_ffff)) <<% (4 * bits)) | (word >> 32)
      == with_fields(number, word, bits, 8) by {
    cases bits
    unfold with_fields(number, word, bits, 8) 9
  }
}
