// Lemmas which show that rounding within the nearest pattern finds the nearest point.

part of lattice

spec fn Codec.rounded_digit(self, received: [Sample], number: Int, i: Int) -> Int {
  @grid.round(received.get(i) else 0, @code.parity(number, i)).digit
}

spec fn Codec.rounded_distance(self, received: [Sample], number: Int, i: Int) -> Int {
  @grid.round(received.get(i) else 0, @code.parity(number, i)).distance
}

spec fn Codec.rounded_digits(self, received: [Sample], number: Int) -> [Int] {
  claim @are_digits(result)
  claim every i in 0..@dimension() { result[i] == @rounded_digit(received, number, i) }

  range_list(0, @dimension()).map(i => @rounded_digit(received, number, i))
}

spec fn Codec.are_squares(self, received: [Sample], squares: Squares, end: Int) -> Bool {
  end <= min(received.size, max_dimension) and every i in 0..end {
    squares[i][0] == square(@grid.round(received[i], 0).distance)
      and squares[i][1] == square(@grid.round(received[i], 1).distance)
  }
}

spec fn Codec.is_farthest(self, received: [Sample], number: Int, farthest: Int, end: Int) -> Bool {
  (every i in 0..end { @rounded_distance(received, number, i) <= farthest })
    and if end == 0 {
      farthest == 0
    } else {
      any i in 0..end { @rounded_distance(received, number, i) == farthest }
    }
}

spec fn Codec.misrounding(self, distance: Int) -> Int { 4 * @step() * (@step() - distance) }

proof fn one_coordinate(codec: Codec, received: [Sample], squares: Squares, message: Int, i: Int) {
  require codec.are_squares(received, squares, codec.dimension()),
    message >= 0,
    0 <= i < codec.dimension()

  spec number = codec.pattern_number(message)
  spec parity = codec.code.parity(number, i)
  spec digit = codec.digit(message, i)
  spec rounded = codec.rounded_digit(received, number, i)
  spec distance = codec.rounded_distance(received, number, i)
  spec extra = codec.error_at(received, message, i) - squares[i][parity]
  claim extra >= 0
  claim if digit == rounded { extra == 0 } else { extra >= codec.misrounding(distance) }
  claim if digit < rounded { extra > 0 }
  claim if codec.grid.digit_bits > 0 and digit == codec.grid.next_nearest(received[i], parity) {
    extra == codec.misrounding(distance)
  }

  next_nearest_level(codec.grid, received[i], parity)
  spec actual = codec.grid.distance_to(received[i], digit, parity)
  prove extra == square(actual) - square(distance)
  if digit != rounded { squares_keep_order(2 * codec.step() - distance, actual) }
}

// How much more a message's error is than its pattern's, in the first few coordinates.
spec fn Codec.excess(self, received: [Sample], squares: Squares, message: Int, end: Int) -> Int {
  @error_before(received, message, end)
    - pattern_error_before(@code, squares, @pattern_number(message), end)
}

spec fn Codec.excess_at(self, received: [Sample], squares: Squares, message: Int, i: Int) -> Int {
  if not 0 <= i < max_dimension { return 0 }
  @error_at(received, message, i) - squares[i][@code.parity(@pattern_number(message), i)]
}

// No coordinate's excess is negative, so the total is at least that of any one, and it's exactly
// that if the others are rounded.
proof fn excess_adds_up(
  codec: Codec,
  received: [Sample],
  squares: Squares,
  message: Int,
  at: Int,
  end: Int,
) {
  require codec.are_squares(received, squares, codec.dimension()),
    message >= 0,
    0 <= end <= codec.dimension()

  spec share = if 0 <= at < end { codec.excess_at(received, squares, message, at) } else { 0 }
  claim codec.excess(received, squares, message, end) >= share >= 0
  claim if (every i in 0..end {
    i == at
      or codec.digit(message, i) == codec.rounded_digit(received, codec.pattern_number(message), i)
  }) {
    codec.excess(received, squares, message, end) == share
  }

  if end > 0 {
    excess_adds_up(codec, received, squares, message, at, end - 1)
    one_coordinate(codec, received, squares, message, end - 1)
  }
}

spec fn Codec.rounding(self, received: [Sample], number: Int) -> Int {
  opaque
  @assemble(number, @rounded_digits(received, number), @dimension())
}

proof fn a_rounding_has_its_patterns_error(
  codec: Codec,
  received: [Sample],
  squares: Squares,
  number: Int,
) {
  require codec.are_squares(received, squares, codec.dimension()),
    0 <= number < codec.code.patterns.size

  spec message = codec.rounding(received, number)
  claim codec.is_message(message) and codec.pattern_number(message) == number
  claim every i in 0..codec.dimension() {
    codec.digit(message, i) == codec.rounded_digit(received, number, i)
  }

  claim codec.error(received, message) == error_of(codec.code, squares, number)

  assembling_keeps_the_parts(codec, number, codec.rounded_digits(received, number))
  excess_adds_up(codec, received, squares, message, -1, codec.dimension())
}

// What `decode` knows of its answer, from the way that it was worked out.
spec fn Codec.is_best_rounding(
  self,
  received: [Sample],
  squares: Squares,
  ranking: Ranking,
  farthest: Int,
  found: Decoded,
) -> Bool {
  over_second = ranking.second_error - ranking.best_error
  @are_squares(received, squares, @dimension())
    and ranking.ranks(@code, squares, @code.patterns.size)
    and @is_farthest(received, ranking.best, farthest, @dimension())
    and found.message == @rounding(received, ranking.best)
    and found.squared_error == ranking.best_error
    and found.margin
      == if @grid.digit_bits > 0 { min(over_second, @misrounding(farthest)) } else { over_second }
}

proof fn the_best_rounding_wins(
  codec: Codec,
  received: [Sample],
  squares: Squares,
  ranking: Ranking,
  farthest: Int,
  found: Decoded,
) {
  require codec.is_best_rounding(received, squares, ranking, farthest, found)
  claim codec.is_decoding(received, found)

  a_rounding_has_its_patterns_error(codec, received, squares, ranking.best)
  prove every other: Message {
    if codec.is_message(other) and other != found.message { codec.loses(received, other, found) }
  } by {
    if codec.pattern_number(other) == ranking.best {
      other_digits_lose(codec, received, squares, ranking, farthest, found, other)
    } else {
      other_patterns_lose(codec, received, squares, ranking, farthest, found, other)
    }
  }

  if found.margin == ranking.second_error - ranking.best_error {
    the_second_pattern_is_runner_up(codec, received, squares, ranking, farthest, found)
  } else {
    a_misrounding_is_runner_up(codec, received, squares, ranking, farthest, found)
  }
}

proof fn other_patterns_lose(
  codec: Codec,
  received: [Sample],
  squares: Squares,
  ranking: Ranking,
  farthest: Int,
  found: Decoded,
  other: Int,
) {
  require codec.is_best_rounding(received, squares, ranking, farthest, found)
  require codec.is_message(other), codec.pattern_number(other) != ranking.best
  claim codec.loses(received, other, found)

  a_rounding_has_its_patterns_error(codec, received, squares, ranking.best)
  messages_have_patterns(codec, other)
  excess_adds_up(codec, received, squares, other, -1, codec.dimension())
  if other <= found.message {
    dropping_keeps_order(codec, other, found.message, codec.dimension())
  }
}

proof fn other_digits_lose(
  codec: Codec,
  received: [Sample],
  squares: Squares,
  ranking: Ranking,
  farthest: Int,
  found: Decoded,
  other: Int,
) {
  require codec.is_best_rounding(received, squares, ranking, farthest, found)
  require other >= 0, other != found.message, codec.pattern_number(other) == ranking.best
  claim codec.loses(received, other, found)

  a_rounding_has_its_patterns_error(codec, received, squares, ranking.best)
  a_pattern_and_digits_make_one_message(codec, other, found.message)
  prove every i in 0..codec.dimension() {
    if codec.digit(other, i) != codec.digit(found.message, i) {
      codec.error(received, other) >= found.squared_error + found.margin
        and (codec.error(received, other) > found.squared_error
          or codec.digit(found.message, i) < codec.digit(other, i))
    }
  } by {
    one_coordinate(codec, received, squares, other, i)
    excess_adds_up(codec, received, squares, other, i, codec.dimension())
    prove codec.misrounding(codec.rounded_distance(received, ranking.best, i))
      >= codec.misrounding(farthest)
  }

  if codec.error(received, other) <= found.squared_error {
    digits_keep_order(codec, found.message, other, codec.dimension())
  }
}

proof fn the_second_pattern_is_runner_up(
  codec: Codec,
  received: [Sample],
  squares: Squares,
  ranking: Ranking,
  farthest: Int,
  found: Decoded,
) {
  require codec.is_best_rounding(received, squares, ranking, farthest, found)
  require found.margin == ranking.second_error - ranking.best_error
  claim any other: Message { codec.is_runner_up(received, other, found) }

  a_rounding_has_its_patterns_error(codec, received, squares, ranking.best)
  prove every n in 0..codec.code.patterns.size {
    if n != ranking.best and error_of(codec.code, squares, n) == ranking.second_error {
      any other: Message { codec.is_runner_up(received, other, found) }
    }
  } by {
    a_rounding_has_its_patterns_error(codec, received, squares, n)
    here_is_a_runner_up(codec, received, codec.rounding(received, n), found)
  }
}

proof fn a_misrounding_is_runner_up(
  codec: Codec,
  received: [Sample],
  squares: Squares,
  ranking: Ranking,
  farthest: Int,
  found: Decoded,
) {
  require codec.is_best_rounding(received, squares, ranking, farthest, found)
  require codec.grid.digit_bits > 0, found.margin == codec.misrounding(farthest)
  claim any other: Message { codec.is_runner_up(received, other, found) }

  a_rounding_has_its_patterns_error(codec, received, squares, ranking.best)
  prove every i in 0..codec.dimension() {
    if codec.rounded_distance(received, ranking.best, i) == farthest {
      any other: Message { codec.is_runner_up(received, other, found) }
    }
  } by {
    spec parity = codec.code.parity(ranking.best, i)
    spec digits = codec.rounded_digits(received, ranking.best)
      .with_item_at(i, codec.grid.next_nearest(received[i], parity))
    spec moved = codec.assemble(ranking.best, digits, codec.dimension())
    assembling_keeps_the_parts(codec, ranking.best, digits)
    one_coordinate(codec, received, squares, moved, i)
    excess_adds_up(codec, received, squares, moved, i, codec.dimension())
    here_is_a_runner_up(codec, received, moved, found)
  }
}

proof fn here_is_a_runner_up(codec: Codec, received: [Sample], message: Int, found: Decoded) {
  require codec.is_runner_up(received, message, found)
  claim any other: Message { codec.is_runner_up(received, other, found) }

  prove message <= codec.max_message()
}

proof fn dropping_keeps_order(codec: Codec, a: Int, b: Int, count: Int) {
  require 0 <= a <= b
  claim codec.without_digits(a, count) <= codec.without_digits(b, count)

  if count > 0 { dropping_keeps_order(codec, a, b, count - 1) }
}
