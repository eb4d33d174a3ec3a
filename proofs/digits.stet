// Lemmas about how a message is made of a pattern's number and digits.

part of lattice

proof fn dropping_digits_divides(codec: Codec, message: Int, count: Int) {
  require message >= 0, count >= 0
  claim codec.without_digits(message, count) == message / (1 << (count * codec.grid.digit_bits))

  if count > 0 {
    spec bits = codec.grid.digit_bits
    dropping_digits_divides(codec, message, count - 1)
    dividing_twice(message, 1 << ((count - 1) * bits), 1 << bits)
  }
}

proof fn dividing_twice(n: Int, a: Int, b: Int) {
  require n >= 0, a > 0, b > 0
  claim n / a / b == n / (a * b)
}

proof fn messages_have_patterns(codec: Codec, message: Int) {
  require message >= 0
  claim codec.is_message(message) == (codec.pattern_number(message) < codec.code.patterns.size)

  dropping_digits_divides(codec, message, codec.dimension())
}

// If each of the last few digits of a is at most that of b, then what's above them decides.
proof fn digits_keep_order(codec: Codec, a: Int, b: Int, count: Int) {
  require a >= 0, b >= 0, 0 <= count <= codec.dimension()
  require codec.without_digits(a, count) <= codec.without_digits(b, count)
  require every i in codec.dimension() - count..codec.dimension() {
    codec.digit(a, i) <= codec.digit(b, i)
  }

  claim a <= b

  if count > 0 { digits_keep_order(codec, a, b, count - 1) }
}

proof fn a_pattern_and_digits_make_one_message(codec: Codec, a: Int, b: Int) {
  require a >= 0, b >= 0, a != b, codec.pattern_number(a) == codec.pattern_number(b)
  claim any i in 0..codec.dimension() { codec.digit(a, i) != codec.digit(b, i) }

  if every i in 0..codec.dimension() { codec.digit(a, i) == codec.digit(b, i) } {
    digits_keep_order(codec, a, b, codec.dimension())
    digits_keep_order(codec, b, a, codec.dimension())
  }
}

// A pattern's number, followed by the first few of these digits.
spec fn Codec.assemble(self, number: Int, digits: [Int], end: Int) -> Int {
  if end <= 0 or end > digits.size { return number }
  @assemble(number, digits, end - 1) * @grid.digit_count() + digits[end - 1]
}

spec fn Codec.are_digits(self, digits: [Int]) -> Bool {
  digits.size == @dimension() and every i in 0..digits.size { 0 <= digits[i] < @grid.digit_count() }
}

proof fn assembling_keeps_the_parts(codec: Codec, number: Int, digits: [Int]) {
  require 0 <= number < codec.code.patterns.size, codec.are_digits(digits)

  spec message = codec.assemble(number, digits, codec.dimension())
  claim codec.is_message(message) and codec.pattern_number(message) == number
  claim every i in 0..codec.dimension() { codec.digit(message, i) == digits[i] } by {
    dropping_undoes_assembling(codec, number, digits, codec.dimension() - 1 - i)
    assembling_one_digit(codec, number, digits, i + 1)
  }

  assembling_one_digit(codec, number, digits, codec.dimension())
  dropping_undoes_assembling(codec, number, digits, codec.dimension())
  messages_have_patterns(codec, message)
}

proof fn assembling_one_digit(codec: Codec, number: Int, digits: [Int], end: Int) {
  require number >= 0, codec.are_digits(digits), 1 <= end <= digits.size

  spec assembled = codec.assemble(number, digits, end)
  claim assembled >= 0
  claim assembled / codec.grid.digit_count() == codec.assemble(number, digits, end - 1)

  claim assembled % codec.grid.digit_count() == digits[end - 1]

  if end > 1 { assembling_one_digit(codec, number, digits, end - 1) }
}

proof fn dropping_undoes_assembling(codec: Codec, number: Int, digits: [Int], count: Int) {
  require number >= 0, codec.are_digits(digits), 0 <= count <= digits.size
  claim codec.without_digits(codec.assemble(number, digits, digits.size), count)
    == codec.assemble(number, digits, digits.size - count)

  if count > 0 {
    dropping_undoes_assembling(codec, number, digits, count - 1)
    assembling_one_digit(codec, number, digits, digits.size - count + 1)
  }
}

proof fn another_digit_fits(codec: Codec, message: Int, digit: Int, count: Int) {
  spec bits = codec.code.generator_count + count * codec.grid.digit_bits

  require 0 <= count < codec.dimension(), 0 <= digit < codec.grid.digit_count()
  require 0 <= message < 1 << bits

  claim (message << codec.grid.digit_bits) + digit < 1 << (bits + codec.grid.digit_bits) <= 1 << 64
}

proof fn shifts_find_the_pattern(codec: Codec, message: Message) {
  spec digit_bits = codec.dimension() * codec.grid.digit_bits
  claim digit_bits < 64 and codec.pattern_number(message) == message >> digit_bits
  claim codec.is_message(message) == (message >> digit_bits < codec.code.patterns.size)

  dropping_digits_divides(codec, message, codec.dimension())
  messages_have_patterns(codec, message)
}

proof fn shifts_find_the_coordinate(codec: Codec, message: Message, i: Int) {
  require 0 <= i < codec.dimension()

  spec digits_after = codec.dimension() - 1 - i
  spec is_odd = is_set(codec.code.pattern(codec.pattern_number(message)), i)
  claim 0 <= digits_after * codec.grid.digit_bits < 64
  claim codec.coordinate(message, i) == codec.grid.sample_of(message, digits_after, is_odd)

  dropping_digits_divides(codec, message, digits_after)
  prove Int(is_odd) == codec.code.parity(codec.pattern_number(message), i)
  spec rest = message >> (digits_after * codec.grid.digit_bits)
  prove codec.digit(message, i) == rest & u64(codec.grid.digit_count() - 1)
}

proof fn the_encoder_gives_the_points(codec: Codec, messages: [Message], samples: [Sample]) {
  spec size = codec.dimension()

  require every message in messages { codec.is_message(message) }
  require encoder.has_samples(codec.code, codec.grid, messages, messages.size * size, [], samples)

  claim codec.are_points_of(samples, messages)

  prove every at in 0..samples.size { codec.is_sample_at(messages, at, samples[at]) } by {
    the_encoder_gives_a_coordinate(codec, messages[at / size], at % size)
  }
}

proof fn the_encoder_gives_a_coordinate(codec: Codec, message: Message, i: Int) {
  require codec.is_message(message), 0 <= i < codec.dimension()
  claim encoder.sample_of(codec.code, codec.grid, message, i) == codec.coordinate(message, i)

  shifts_find_the_pattern(codec, message)
  shifts_find_the_coordinate(codec, message, i)
  spec number = message >> (codec.dimension() * codec.grid.digit_bits)
  prove u16.wrap(number) & u16(codec.code.patterns.size - 1) == number by {
    cases codec.code.generator_count
  }
}

spec fn are_at_most(messages: [Message], first: Int, end: Int, most: Int) -> Bool {
  every at in max(first, 0)..min(end, messages.size) { messages[at] <= most }
}
