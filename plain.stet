// The plain encoder and decoder. The faster code is proved to give their answers, so they're kept
// apart from it. They also do the jobs that are too small for it.

part of lattice

fn Codec.plain_encode(self, message: Message) -> List<Sample> fails MessageTooLarge {
  claim never panics
  claim succeeds == @is_message(message)
  claim if succeeds { @is_point_of(result, message) }
  claim if fails problem {
    problem == MessageTooLarge { message, max_message: @max_message() }
  }

  var point = List.filled(@dimension(), u16(0))
  @write_point(message, edit point)
  point
}

inline fn Codec.write_point(self, message: Message, edit point: [Sample]) {
  require point.size == @dimension()
  claim succeeds == @is_message(message)
  claim if succeeds { @is_point_of(point, message) }
  claim if fails problem {
    problem == MessageTooLarge { message, max_message: @max_message() }
  }

  @check_message(message)
  proof dropping_digits_divides(self, message, @dimension())
  proof messages_have_patterns(self, message)
  pattern = @code.patterns[Int(message >> (@dimension() * @grid.digit_bits))]
  var rest = message
  for i in reverse 0..@dimension() {
    invariant rest == @without_digits(message, @dimension() - i)

    digit = Int(rest & u64(@grid.digit_count() - 1))
    prove digit == rest % @grid.digit_count()
    point[i] = @grid.level(digit, parity_at(pattern, i))
    rest >>= @grid.digit_bits
  }
}

fn Codec.plain_decode(self, received: [Sample]) -> Decoded fails WrongSize {
  claim never panics
  claim terminates
  claim succeeds == (received.size == @dimension())
  claim if succeeds { @is_decoding(received, result) }
  claim if succeeds { @point(received).has_answer(@code, result) }
  claim if fails problem {
    problem == WrongSize { samples: received.size, expected: @dimension() }
  }

  if received.size != @dimension() {
    fail WrongSize { samples: received.size, expected: @dimension() }
  }

  squares = @rounding_squares(received)
  ranking = rank_each_pattern(@code, squares)
  (message, farthest) = @round_within(received, ranking.best)

  // The runner-up either has another pattern, or rounds the farthest coordinate the other way.
  var margin = ranking.second_error - ranking.best_error
  if @grid.digit_bits > 0 { margin = min(margin, @grid.misrounding_margin(farthest)) }
  found = Decoded { message, squared_error: ranking.best_error, margin }
  proof the_best_rounding_wins(self, received, squares, ranking, farthest, found)
  proof the_best_rounding_is_the_answer(self, received, squares, ranking, farthest, found)
  found
}

// Returns the nearest message that has this pattern, and the most that any sample is moved.
fn Codec.round_within(self, received: [Sample], number: Int) -> (Message, Int) {
  require received.size == @dimension(), 0 <= number < @code.patterns.size
  spec digits = @rounded_digits(received, number)
  claim result.0 == @assemble(number, digits, @dimension())
  claim @is_farthest(received, number, result.1, @dimension())

  // This follows from that, but a proof in a caller's program needs it said plainly.
  claim 0 <= result.1 <= @step()

  pattern = @code.patterns[number]
  var message = u64(number), farthest = 0
  for i, sample in received {
    invariant message == @assemble(number, digits, i)
    invariant @is_farthest(received, number, farthest, i)

    rounded = @grid.round(sample, parity_at(pattern, i))
    proof another_digit_fits(self, message, rounded.digit, i)
    message = (message << @grid.digit_bits) + u64(rounded.digit)
    farthest = max(farthest, rounded.distance)
  }

  (message, farthest)
}

fn Codec.rounding_squares(self, received: [Sample]) -> Squares {
  require received.size == @dimension()
  claim @are_squares(received, result, @dimension())

  var squares: Squares = [[0; 2]; max_dimension]
  for i, sample in received {
    proof roundings_share_a_step(@grid, sample)
    even = @grid.round(sample, 0).distance
    odd = @step() - even
    squares[i] = [even * even, odd * odd]
  }

  squares
}
