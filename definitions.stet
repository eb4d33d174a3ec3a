// The terms that the public calls' claims, and the laws in laws.stet, are written in. They're never
// compiled.

part of lattice

spec fn Codec.is_message(self, message: Int) -> Bool { 0 <= message < 1 << @bits_per_point() }

// What's left of a message once its last few digits are dropped.
spec fn Codec.without_digits(self, message: Int, count: Int) -> Int {
  claim if message >= 0 { result >= 0 }

  if count <= 0 { message } else { @without_digits(message, count - 1) / @grid.digit_count() }
}

spec fn Codec.pattern_number(self, message: Int) -> Int { @without_digits(message, @dimension()) }

spec fn Codec.digit(self, message: Int, i: Int) -> Int {
  @without_digits(message, @dimension() - 1 - i) % @grid.digit_count()
}

// Sample i of a message's point.
spec fn Codec.coordinate(self, message: Int, i: Int) -> Int {
  @grid.position(@digit(message, i), @code.parity(@pattern_number(message), i))
}

spec fn Codec.is_point_of(self, point: [Sample], message: Int) -> Bool {
  point.size == @dimension() and every i in 0..point.size { point[i] == @coordinate(message, i) }
}

// It's this sample of these messages' points, counted from the start of the first.
spec fn Codec.is_sample_at(self, messages: [Message], at: Int, sample: Sample) -> Bool {
  opaque
  messages.get(at / @dimension()) is some(message)
    and @is_message(message)
    and sample == @coordinate(message, at % @dimension())
}

spec fn Codec.are_points_of(self, samples: [Sample], messages: [Message]) -> Bool {
  samples.size == messages.size * @dimension()
    and every at in 0..samples.size { @is_sample_at(messages, at, samples[at]) }
}

spec fn Codec.names_the_first_bad(self, messages: [Message], problem: MessageTooLarge) -> Bool {
  problem.max_message == @max_message() and any at in 0..messages.size {
    messages[at] == problem.message
      and not @is_message(messages[at])
      and every earlier in 0..at { @is_message(messages[earlier]) }
  }
}

// The squared distance from one of the samples to that coordinate of a message's point.
spec fn Codec.error_at(self, samples: [Sample], message: Int, i: Int) -> Int {
  claim result >= 0

  square(distance_around(samples.get(i) else 0, @coordinate(message, i)))
}

// The sum of those, for the first few coordinates.
spec fn Codec.error_before(self, samples: [Sample], message: Int, end: Int) -> Int {
  claim result >= 0

  if end <= 0 { return 0 }
  @error_before(samples, message, end - 1) + @error_at(samples, message, end - 1)
}

// The squared distance from some samples to a message's point.
spec fn Codec.error(self, samples: [Sample], message: Int) -> Int {
  @error_before(samples, message, @dimension())
}

spec fn squared_distance_before(a: [Sample], b: [Sample], end: Int) -> Int {
  if end <= 0 or end > min(a.size, b.size) { return 0 }
  squared_distance_before(a, b, end - 1) + square(distance_around(a[end - 1], b[end - 1]))
}

// Only one answer meets this, whichever method the codec has.
spec fn Codec.is_decoding(self, received: [Sample], found: Decoded) -> Bool {
  @is_message(found.message)
    and found.squared_error == @error(received, found.message)
    and found.margin >= 0
    and (every other: Message {
      if @is_message(other) and other != found.message { @loses(received, other, found) }
    })
    and any other: Message { @is_runner_up(received, other, found) }
}

// The other message is at least the margin farther, and if it's no farther then it's larger.
spec fn Codec.loses(self, received: [Sample], other: Int, found: Decoded) -> Bool {
  error = @error(received, other)
  error >= found.squared_error + found.margin
    and (error > found.squared_error or other > found.message)
}

spec fn Codec.is_runner_up(self, received: [Sample], other: Int, found: Decoded) -> Bool {
  @is_message(other)
    and other != found.message
    and @error(received, other) == found.squared_error + found.margin
}

// A sample of this many bits has a value for each of the codec's levels.
spec fn Codec.is_width(self, width: Int) -> Bool {
  1 <= width <= 16 and 1 << width >= 2 * @grid.digit_count()
}

// What 1 in a narrow sample is worth in a 16-bit one.
spec fn unit_of(width: Int) -> Int {
  claim result > 0

  if 1 <= width <= 16 { 1 << (16 - width) } else { 1 }
}

spec fn fit_in(samples: [Sample], width: Int) -> Bool {
  1 <= width <= 16 and every sample in samples { sample < 1 << width }
}

spec fn with_zeros_below(samples: [Sample], width: Int) -> [Sample] {
  opaque

  claim result.size == samples.size
  claim every at in 0..samples.size { result[at] == u16.wrap(samples[at] * unit_of(width)) }

  samples.map(sample => u16.wrap(sample * unit_of(width)))
}

// It's the same answer in a narrow sample's units, with nothing rounded.
spec fn is_rescaled(full: Decoded, width: Int, narrow: Decoded) -> Bool {
  narrow.message == full.message
    and narrow.squared_error * square(unit_of(width)) == full.squared_error
    and narrow.margin * square(unit_of(width)) == full.margin
}

spec fn Codec.has_narrow_answer(self, point: Point, width: Int, found: Decoded) -> Bool {
  any full: Decoded {
    point.has_answer(@code, full) and is_rescaled(full, width, found)
  }
}

// The squared distance from some narrow samples to the highest bits of a message's point, in the
// first few coordinates. Their range wraps at 2^width.
spec fn Codec.narrow_error(self, samples: [Sample], message: Int, width: Int, end: Int) -> Int {
  if end <= 0 or end > samples.size or not (1 <= width <= 16) { return 0 }
  direct = (samples[end - 1] - @coordinate(message, end - 1) / unit_of(width)).abs()
  @narrow_error(samples, message, width, end - 1) + square(min(direct, (1 << width) - direct))
}

spec fn Codec.is_narrow_runner_up(
  self,
  received: [Sample],
  other: Int,
  width: Int,
  found: Decoded,
) -> Bool {
  @is_message(other)
    and other != found.message
    and @narrow_error(received, other, width, @dimension()) == found.squared_error + found.margin
}

// Some bytes, cut into messages with the highest bit first.
spec fn Codec.messages_of(self, bytes: [u8]) -> [Message] {
  opaque
  spec message_bits = @bits_per_point()
  claim packing.is_message_count(bytes.size, message_bits, result.size)
  claim every n in 0..result.size {
    result[n] == of_bytes(bytes).value(n * message_bits, message_bits) and @is_message(result[n])
  }

  range_list(0, (8 * bytes.size).ceil_div(@bits_per_point())).map(n => @message_of(bytes, n))
}

spec fn Codec.message_of(self, bytes: [u8], n: Int) -> Message {
  claim @is_message(result)

  proof values_fit(of_bytes(bytes), n * @bits_per_point(), @bits_per_point())

  u64(of_bytes(bytes).value(n * @bits_per_point(), @bits_per_point()))
}

// The bits of the messages that some received points are decoded as.
spec fn Codec.messages_in(self, samples: [Sample]) -> Bits {
  opaque

  claim result.item_bits == @bits_per_point() and result.items.size == samples.size / @dimension()
  claim every n in 0..result.items.size {
    result.items[n] == point_of(@code, @grid, samples, n).message(@code)
  }

  items = range_list(0, samples.size / @dimension())
    .map(n => point_of(@code, @grid, samples, n).message(@code))
  Bits { items, item_bits: @bits_per_point() }
}

// The noise on point n is shorter than half the minimum spacing.
spec fn Codec.has_short_noise(self, sent: [Sample], received: [Sample], n: Int) -> Bool {
  (first, end) = (n * @dimension(), (n + 1) * @dimension())
  0 <= first
    and end <= min(sent.size, received.size)
    and 4 * squared_distance_before(received[first..end], sent[first..end], @dimension())
      < @min_squared_spacing()
}

// What becomes of a message when this point is received. The laws show that `decode` agrees.
spec fn outcome_at(code: Code, sent: Message, received: Point) -> Outcome {
  opaque
  is_tie = any found: Decoded { received.has_answer(code, found) and found.margin == 0 }
  outcome_of(sent, u64.wrap(received.message(code)), is_tie)
}

spec fn outcomes_in(code: Code, grid: Grid, sent: [Message], received: [Sample]) -> [Outcome] {
  opaque

  claim result.size == sent.size and every n in 0..sent.size {
    result[n] == outcome_at(code, sent[n], point_of(code, grid, received, n))
  }

  range_list(0, sent.size).map(n => outcome_at(code, sent[n], point_of(code, grid, received, n)))
}

spec fn is_request(deviation: F64, points: Int, start: Int) -> Bool {
  0.0 <= deviation <= 65_536.0 and start >= 0 and points >= 0 and start + points <= 1 << 48
}

// All the points of a trial. It has no start, no shortcuts and no jobs, so none of them can matter.
spec data Trial { code: Code, grid: Grid, max_message: Message, draws: Draws }

spec fn Codec.trial_of(self, draws: Draws) -> Trial {
  Trial { code: @code, grid: @grid, max_message: @max_message(), draws }
}

spec fn Trial.message(self, n: Int) -> Message { @draws.message_at(@max_message, n) }

// A sample as it's received, counted from the start of point 0.
spec fn Trial.sample(self, at: Int) -> Sample {
  opaque
  sent = encoder.sample_of(@code, @grid, @message(at / @code.dimension), at % @code.dimension)
  u16.wrap(sent) +% @draws.noise_at(at)
}

spec fn Trial.has_replay(self, start: Int, points: Int, replay: Replay) -> Bool {
  replay.messages.size == points
    and replay.samples.size == points * @code.dimension
    and (every n in 0..points { replay.messages[n] == @message(start + n) })
    and every at in 0..replay.samples.size {
      replay.samples[at] == @sample(start * @code.dimension + at)
    }
}

spec fn Trial.point(self, n: Int) -> Point {
  opaque

  claim result.grid == @grid and result.samples.size == @code.dimension
  claim every i in 0..@code.dimension { result.samples[i] == @sample(n * @code.dimension + i) }

  size = @code.dimension
  Point { grid: @grid, samples: range_list(0, size).map(i => @sample(n * size + i)) }
}

spec fn Trial.outcome(self, n: Int) -> Outcome {
  opaque
  outcome_at(@code, @message(n), @point(n))
}

spec fn Trial.outcomes(self, start: Int, points: Int) -> [Outcome] {
  opaque

  claim result.size == max(points, 0)
  claim every n in 0..points { result[n] == @outcome(start + n) }

  range_list(0, max(points, 0)).map(n => @outcome(start + n))
}

// These are the counts of the points from `start`, as far as the limit or the number wanted.
spec fn Trial.has_counts(self, start: Int, wanted: Int, limit: Int, found: Counts) -> Bool {
  sent = @outcomes(start, found.points)
  are_counts_of(found, sent, start) and stops_at(sent, wanted, limit)
}
