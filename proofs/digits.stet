// Lemmas about how a message is made of a pattern's number and digits.

part of lattice

proof fn dropping_digits_divides(codec: Codec, message: Int, count: Int) {
  require message >= 0, count >= 0
  claim codec.without_digits(message, count) == message / (1 << (count * codec.grid.digit_bits))

  if count > 0 {
    spec bits = codec.grid.digit_bits
    dropping_digits_divides(codec, message, count - 1)
    shift_of_sum((count - 1) * bits, bits)
    dividing_twice(message, 1 << ((count - 1) * bits), 1 << bits)
  }
}

proof fn dividing_twice(n: Int, a: Int, b: Int) {
  require n >= 0, a > 0, b > 0
  claim n / a / b == n / (a * b)
}

proof fn messages_have_patterns(codec: Codec, message: Int) {
  require message >= 0
  claim codec.is_message(message) == (codec.pattern_number(message) < codec.code.patterns.size)

  dropping_digits_divides(codec, message, codec.dimension())
  shift_of_sum(codec.code.generator_count, codec.dimension() * codec.grid.digit_bits)
}

// If each of the last few digits of a is at most that of b, then what's above them decides.
proof fn digits_keep_order(codec: Codec, a: Int, b: Int, count: Int) {
  require a >= 0, b >= 0, 0 <= count <= codec.dimension()
  require codec.without_digits(a, count) <= codec.without_digits(b, count)
  require every i in codec.dimension() - count..codec.dimension() {
    codec.digit(a, i) <= codec.digit(b, i)
  }

  claim a <= b

  if count > 0 {
    prove codec.digit(a, codec.dimension() - count) <= codec.digit(b, codec.dimension() - count)
    digits_keep_order(codec, a, b, count - 1)
  }
}

proof fn a_pattern_and_digits_make_one_message(codec: Codec, a: Int, b: Int) {
  require a >= 0, b >= 0, a != b, codec.pattern_number(a) == codec.pattern_number(b)
  claim any i in 0..codec.dimension() { codec.digit(a, i) != codec.digit(b, i) }

  if every i in 0..codec.dimension() { codec.digit(a, i) == codec.digit(b, i) } {
    digits_keep_order(codec, a, b, codec.dimension())
    digits_keep_order(codec, b, a, codec.dimension())
  }
}
