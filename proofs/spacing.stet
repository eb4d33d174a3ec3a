// Lemmas about how far apart the points are.

part of lattice

proof fn distance_is_error(
  codec: Codec,
  samples: [Sample],
  point: [Sample],
  message: Int,
  end: Int,
) {
  require samples.size == codec.dimension(),
    codec.is_point_of(point, message),
    0 <= end <= codec.dimension()
  claim squared_distance_before(samples, point, end) == codec.error_before(samples, message, end)

  if end > 0 { distance_is_error(codec, samples, point, message, end - 1) }
}

proof fn distance_to_itself_is_zero(point: [Sample], end: Int) {
  claim squared_distance_before(point, point, end) == 0
}

proof fn squares_keep_order(a: Int, b: Int) {
  require 0 <= a <= b
  claim square(a) <= square(b)
  claim if a < b { square(a) < square(b) }
}

proof fn points_are_apart(codec: Codec, point: [Sample], a: Int, b: Int) {
  require codec.is_message(a), codec.is_message(b), a != b, codec.is_point_of(point, a)
  claim codec.error(point, b) >= codec.min_squared_spacing()

  messages_have_patterns(codec, a)
  if codec.pattern_number(a) == codec.pattern_number(b) {
    a_pattern_and_digits_make_one_message(codec, a, b)
    another_digit_is_two_steps_away(codec, point, a, b, codec.dimension())
    prove codec.grid.digit_bits > 0
  } else {
    spec difference =
      codec.code.patterns[codec.pattern_number(a)] ^ codec.code.patterns[codec.pattern_number(b)]
    another_parity_is_a_step_away(codec, point, a, b, difference, codec.dimension())
    prove weight(difference, codec.dimension()) >= codec.code.min_distance
  }
}

proof fn coordinates_are_apart(codec: Codec, point: [Sample], a: Int, b: Int, i: Int) {
  require a >= 0, b >= 0, codec.is_point_of(point, a), 0 <= i < codec.dimension()

  spec a_parity = codec.code.parity(codec.pattern_number(a), i)
  spec b_parity = codec.code.parity(codec.pattern_number(b), i)
  claim if a_parity != b_parity { codec.error_at(point, b, i) >= square(codec.step()) }
  claim if a_parity == b_parity and codec.digit(a, i) != codec.digit(b, i) {
    codec.error_at(point, b, i) >= 4 * square(codec.step())
  }

  levels_are_apart(codec.grid, codec.digit(a, i), a_parity, codec.digit(b, i), b_parity)
  spec apart = distance_around(codec.coordinate(a, i), codec.coordinate(b, i))
  prove codec.error_at(point, b, i) == square(apart)
  if apart >= 2 * codec.step() { squares_keep_order(2 * codec.step(), apart) }
}

proof fn another_digit_is_two_steps_away(codec: Codec, point: [Sample], a: Int, b: Int, end: Int) {
  require a >= 0, b >= 0, codec.is_point_of(point, a), 0 <= end <= codec.dimension()
  require codec.pattern_number(a) == codec.pattern_number(b)
  require any i in 0..end { codec.digit(a, i) != codec.digit(b, i) }
  claim codec.error_before(point, b, end) >= 4 * square(codec.step())

  if codec.digit(a, end - 1) != codec.digit(b, end - 1) {
    coordinates_are_apart(codec, point, a, b, end - 1)
  } else {
    another_digit_is_two_steps_away(codec, point, a, b, end - 1)
  }
}

proof fn another_parity_is_a_step_away(
  codec: Codec,
  point: [Sample],
  a: Int,
  b: Int,
  difference: u32,
  end: Int,
) {
  require a >= 0, b >= 0, codec.is_point_of(point, a), 0 <= end <= codec.dimension()
  require codec.pattern_number(a) < codec.code.patterns.size,
    codec.pattern_number(b) < codec.code.patterns.size
  require difference
    == codec.code.patterns[codec.pattern_number(a)] ^ codec.code.patterns[codec.pattern_number(b)]
  claim codec.error_before(point, b, end) >= weight(difference, end) * square(codec.step())

  if end > 0 {
    another_parity_is_a_step_away(codec, point, a, b, difference, end - 1)
    coordinates_are_apart(codec, point, a, b, end - 1)
  }
}

proof fn short_noise_leaves_the_point_nearest(
  codec: Codec,
  message: Message,
  point: [Sample],
  received: [Sample],
  found: Decoded,
) {
  require codec.is_message(message), codec.is_point_of(point, message), received.size == point.size
  require 4 * squared_distance_before(received, point, point.size) < codec.min_squared_spacing()
  require codec.is_decoding(received, found)
  claim found.message == message

  distance_is_error(codec, received, point, message, codec.dimension())
  if found.message != message {
    points_are_apart(codec, point, message, found.message)
    a_detour_is_no_shorter(codec, point, received, message, found.message, codec.dimension())
  }
}

// This is the triangle inequality, in a form that needs no square roots.
proof fn a_detour_is_no_shorter(
  codec: Codec,
  point: [Sample],
  received: [Sample],
  a: Int,
  b: Int,
  end: Int,
) {
  require a >= 0,
    b >= 0,
    codec.is_point_of(point, a),
    received.size == point.size,
    0 <= end <= point.size
  claim codec.error_before(point, b, end)
    <= 2 * codec.error_before(received, a, end) + 2 * codec.error_before(received, b, end)

  if end > 0 {
    spec i = end - 1
    a_detour_is_no_shorter(codec, point, received, a, b, i)
    levels_are_apart(
      codec.grid,
      codec.digit(b, i),
      codec.code.parity(codec.pattern_number(b), i),
      0,
      0,
    )
    a_detour_around(point[i], codec.coordinate(b, i), received[i])
  }
}

proof fn a_detour_around(from: Int, to: Int, via: Int) {
  require 0 <= from < 65_536, 0 <= to < 65_536, 0 <= via < 65_536

  spec first = distance_around(via, from)
  spec second = distance_around(via, to)
  claim square(distance_around(from, to)) <= 2 * square(first) + 2 * square(second)

  squares_keep_order(distance_around(from, to), first + second)

  // The second square isn't negative, so the first is at most the right side.
  prove square(first + second) + square(first - second) == 2 * square(first) + 2 * square(second)
}

// The pattern of a message that's nearest to message 0. If it's 0 too, the last digit is 1.
spec fn Codec.neighboring_pattern(self) -> Int {
  if @grid.digit_bits > 0 and @code.min_distance > 4 { 0 } else { @code.lightest() }
}

spec fn Codec.neighboring_digits(self) -> [Int] {
  claim @are_digits(result)
  claim every i in 0..@dimension() {
    result[i] == Int(@neighboring_pattern() == 0 and i == @dimension() - 1)
  }

  range_list(0, @dimension()).map(i => Int(@neighboring_pattern() == 0 and i == @dimension() - 1))
}

spec fn Codec.neighbor_of_zero(self) -> Int {
  opaque

  claim @is_message(result) and @pattern_number(result) == @neighboring_pattern()
  claim every i in 0..@dimension() { @digit(result, i) == @neighboring_digits()[i] }

  proof assembling_keeps_the_parts(self, @neighboring_pattern(), @neighboring_digits())

  @assemble(@neighboring_pattern(), @neighboring_digits(), @dimension())
}

proof fn the_neighbor_is_that_close(codec: Codec, origin: [Sample]) {
  require codec.is_point_of(origin, 0)
  claim codec.error(origin, codec.neighbor_of_zero()) == codec.min_squared_spacing()

  steps_to_the_neighbor(codec, origin, codec.dimension())
}

proof fn steps_to_the_neighbor(codec: Codec, origin: [Sample], end: Int) {
  require 0 <= end <= origin.size, origin.size == codec.dimension()
  require every sample in origin { sample == 0 }

  spec number = codec.neighboring_pattern()
  spec error = codec.error_before(origin, codec.neighbor_of_zero(), end)
  claim if number == 0 {
    error == if end == origin.size { 4 * square(codec.step()) } else { 0 }
  } else {
    error == weight(codec.code.patterns[number], end) * square(codec.step())
  }

  if end > 0 {
    steps_to_the_neighbor(codec, origin, end - 1)
    spec steps = 2 * codec.neighboring_digits()[end - 1] + codec.code.parity(number, end - 1)
    prove codec.coordinate(codec.neighbor_of_zero(), end - 1) == steps * codec.step()
    prove codec.error_at(origin, codec.neighbor_of_zero(), end - 1)
        == square(steps * codec.step()) by {
      cases steps
    }
  }
}
