// The package's rules, as its callers would see them. Each is proved for every codec.

part of lattice

pub proof fn different_messages_have_different_points(codec: Codec, a: Message, b: Message) {
  require a <= codec.max_message(), b <= codec.max_message(), a != b
  claim squared_distance(codec.encode(a), codec.encode(b)) >= codec.min_squared_spacing()
  claim codec.encode(a) != codec.encode(b)

  points_are_apart(codec, codec.encode(a), a, b)
  distance_to_itself_is_zero(codec.encode(a), codec.dimension())
}

// So the spacing is exact, and not just a lower bound.
pub proof fn some_points_are_that_close(codec: Codec) {
  spec other = codec.neighbor_of_zero()
  claim 0 < other <= codec.max_message()
  claim squared_distance(codec.encode(0), codec.encode(u64(other))) == codec.min_squared_spacing()

  the_neighbor_is_that_close(codec, codec.encode(0))
  distance_is_error(codec, codec.encode(0), codec.encode(u64(other)), other, codec.dimension())
}

pub proof fn no_point_is_nearer(codec: Codec, received: [Sample], other: Message) {
  require received.size == codec.dimension(), other <= codec.max_message()

  spec found = codec.decode(received)
  spec distance = squared_distance(received, codec.encode(other))
  claim if other == found.message {
    distance == found.squared_error
  } else {
    distance >= found.squared_error + found.margin and found.margin >= 0
  }

  claim if distance == found.squared_error { found.message <= other }

  distance_is_error(codec, received, codec.encode(other), other, codec.dimension())
}

// So the laws about `decode` hold of `decode_all` too.
pub proof fn a_batch_has_the_answers_of_its_points(codec: Codec, samples: [Sample], n: Size) {
  spec size = codec.dimension()

  require samples.size % size == 0, n < samples.size / size

  spec received = samples[n * size..][..size]
  claim codec.decode_all(samples).size == samples.size / size
  claim codec.decode_all(samples)[n] == codec.decode(received)

  the_answer_is_that_of_decode(codec, received, codec.decode_all(samples)[n])
}

// Whether a codec has its shortcuts changes no answer, even in a tie.
pub proof fn every_method_gives_the_same_answer(a: Codec, b: Codec, received: [Sample]) {
  require a.code == b.code, a.step() == b.step(), received.size == a.dimension()
  claim a.decode(received) == b.decode(received)
}

// The noise is the distance from the point to what was received. Lengths here are squared, so half
// the spacing is a quarter of its square.
pub proof fn short_noise_changes_nothing(codec: Codec, message: Message, received: [Sample]) {
  require message <= codec.max_message(), received.size == codec.dimension()
  require 4 * squared_distance(received, codec.encode(message)) < codec.min_squared_spacing()
  claim codec.decode(received).message == message

  short_noise_leaves_the_point_nearest(
    codec,
    message,
    codec.encode(message),
    received,
    codec.decode(received),
  )
}

pub proof fn narrow_samples_are_the_highest_bits(codec: Codec, messages: [Message], width: Int) {
  claim if codec.encode_narrow(messages, width) returns narrow
      and codec.encode_all(messages) returns full {
    narrow.size == full.size and every at in 0..full.size { narrow[at] == full[at] >> (16 - width) }
  }
}

pub proof fn narrow_answers_are_rescaled(
  codec: Codec,
  samples: [Sample],
  padded: [Sample],
  width: Int,
  n: Size,
) {
  require codec.is_width(width), fit_in(samples, width), padded == with_zeros_below(samples, width)
  require samples.size % codec.dimension() == 0, n < samples.size / codec.dimension()

  spec (narrow, full) = (codec.decode_narrow(samples, width)[n], codec.decode_all(padded)[n])
  claim is_rescaled(full, width, narrow)

  prove every other: Decoded {
    if point_of(codec.code, codec.grid, padded, n).has_answer(codec.code, other) { other == full }
  } by {
    there_is_one_answer(point_of(codec.code, codec.grid, padded, n), codec.code, other, full)
  }
}

pub proof fn a_width_of_16_encodes_the_same(codec: Codec, messages: [Message]) {
  claim (codec.encode_narrow(messages, 16) succeeds) == (codec.encode_all(messages) succeeds)
  claim if codec.encode_narrow(messages, 16) returns narrow
      and codec.encode_all(messages) returns full {
    narrow == full
  }
}

pub proof fn a_width_of_16_decodes_the_same(codec: Codec, samples: [Sample]) {
  claim (codec.decode_narrow(samples, 16) succeeds) == (codec.decode_all(samples) succeeds)
  claim if codec.decode_narrow(samples, 16) returns narrow
      and codec.decode_all(samples) returns full {
    narrow == full
  }
}

// This holds at any width that's accepted, and is why some aren't.
pub proof fn different_messages_have_different_narrow_points(
  codec: Codec,
  a: Message,
  b: Message,
  width: Int,
) {
  require a != b
  claim if codec.encode_narrow([a], width) returns x and codec.encode_narrow([b], width) returns y {
    x != y
  }

  if codec.encode_narrow([a], width) returns x and codec.encode_narrow([b], width) returns y {
    // With zeros below them, they're the two full points, which are apart.
    a_batch_of_one_is_a_point(codec, a, with_zeros_below(x, width))
    a_batch_of_one_is_a_point(codec, b, with_zeros_below(y, width))
    points_are_apart(codec, with_zeros_below(x, width), a, b)
    distance_is_error(
      codec,
      with_zeros_below(x, width),
      with_zeros_below(y, width),
      b,
      codec.dimension(),
    )
    distance_to_itself_is_zero(with_zeros_below(x, width), codec.dimension())
  }
}

// Distances here are measured on the narrow samples themselves.
pub proof fn no_narrow_point_is_nearer(
  codec: Codec,
  samples: [Sample],
  width: Int,
  n: Size,
  other: Message,
) {
  spec size = codec.dimension()

  require codec.is_width(width), fit_in(samples, width), other <= codec.max_message()
  require samples.size % size == 0, n < samples.size / size

  spec found = codec.decode_narrow(samples, width)[n]
  spec received = samples[n * size..][..size]
  spec distance = codec.narrow_error(received, other, width, size)
  claim if other == found.message {
    distance == found.squared_error
  } else {
    distance >= found.squared_error + found.margin and found.margin >= 0
  }

  claim if distance == found.squared_error { found.message <= other }

  a_narrow_answer_is_a_decoding(codec, samples, width, n, found)
  errors_scale(codec, received, other, width, size)
}

// So a narrow margin is exact, and not just a lower bound.
pub proof fn some_narrow_point_is_the_runner_up(
  codec: Codec,
  samples: [Sample],
  width: Int,
  n: Size,
) {
  spec size = codec.dimension()

  require n < samples.size / size

  spec received = samples[n * size..][..size]
  claim if codec.decode_narrow(samples, width) returns found {
    any other: Message { codec.is_narrow_runner_up(received, other, width, found[n]) }
  }

  if codec.decode_narrow(samples, width) returns found {
    a_narrow_answer_is_a_decoding(codec, samples, width, n, found[n])
    prove every other: Message {
      codec.error(with_zeros_below(received, width), other)
        == codec.narrow_error(received, other, width, size) * square(unit_of(width))
    } by {
      errors_scale(codec, received, other, width, size)
    }
  }
}

// The minimum spacing is in 16-bit units, so the noise is scaled up to meet it.
pub proof fn short_noise_changes_no_narrow_point(
  codec: Codec,
  message: Message,
  samples: [Sample],
  width: Int,
  n: Size,
) {
  spec size = codec.dimension()

  require message <= codec.max_message(), n < samples.size / size

  spec received = samples[n * size..][..size]

  require 4 * codec.narrow_error(received, message, width, size) * square(unit_of(width))
    < codec.min_squared_spacing()

  claim if codec.decode_narrow(samples, width) returns found { found[n].message == message }

  if codec.decode_narrow(samples, width) returns found {
    spec wide = with_zeros_below(received, width)
    a_narrow_answer_is_a_decoding(codec, samples, width, n, found[n])
    errors_scale(codec, received, message, width, size)
    prove every full: Decoded {
      if codec.is_decoding(wide, full) { full.message == message }
    } by {
      short_noise_leaves_the_point_nearest(codec, message, codec.encode(message), wide, full)
    }
  }
}

// So the laws about `decode` say what `decode_bytes` makes of any noise.
pub proof fn bytes_have_the_messages_of_their_points(codec: Codec, samples: [Sample], n: Size) {
  spec size = codec.dimension()

  require n < samples.size / size

  spec received = samples[n * size..][..size]
  claim codec.messages_in(samples).items[n] == codec.decode(received).message

  a_received_point_has_its_message(codec, samples, n)
}

pub proof fn short_noise_changes_no_bytes(codec: Codec, bytes: [u8], received: [Sample]) {
  spec sent = codec.encode_bytes(bytes)

  require received.size == sent.size
  require every n in 0..sent.size / codec.dimension() { codec.has_short_noise(sent, received, n) }

  claim codec.decode_bytes(received, bytes.size) == bytes

  short_noise_changes_no_bits(codec, bytes, codec.encode_bytes(bytes), received)
}

pub proof fn bytes_come_back(codec: Codec, bytes: [u8]) {
  spec sent = codec.encode_bytes(bytes)
  claim codec.decode_bytes(sent, bytes.size) == bytes

  no_noise_is_short(codec, codec.encode_bytes(bytes))
  short_noise_changes_no_bits(codec, bytes, codec.encode_bytes(bytes), codec.encode_bytes(bytes))
}

// So the counts of `count_errors` are those of decoding one point at a time.
pub proof fn each_point_is_counted_as_it_decodes(
  codec: Codec,
  sent: [Message],
  received: [Sample],
  n: Size,
) {
  spec size = codec.dimension()

  require received.size == sent.size * size, n < sent.size

  spec point = received[n * size..][..size]
  spec found = codec.decode(point)
  claim outcomes_in(codec.code, codec.grid, sent, received)[n]
    == outcome_of(sent[n], found.message, found.margin == 0)

  points_are_chunks(codec.code, codec.grid, received, n)
  an_answer_gives_the_outcome(codec.code, sent[n], codec.point(point), codec.decode(point))
}

// With a limit, the replay is of the points that were sent.
pub proof fn a_trial_has_the_counts_of_its_replay(
  codec: Codec,
  seed: u64,
  deviation: F64,
  points: Int,
  start: Int,
  limit: Int?,
) {
  require is_request(deviation, points, start), (limit else 1) >= 1

  spec found = codec.trial(seed, deviation, points, start, limit)
  spec replay = codec.replay(seed, deviation, found.points, start)
  claim if found.points <= 1_000_000 {
    are_counts_of(
      found,
      outcomes_in(codec.code, codec.grid, replay.messages, replay.samples),
      start,
    )
  } by {
    a_replay_has_the_outcomes(
      codec.trial_of(Draws { seed, deviation }),
      start,
      found.points,
      replay,
    )
  }
}

pub proof fn the_parts_add_up(
  codec: Codec,
  seed: u64,
  deviation: F64,
  first: Size,
  second: Size,
  start: Int,
) {
  require is_request(deviation, first + second, start)
  claim if codec.trial(seed, deviation, first, start) returns a
      and codec.trial(seed, deviation, second, start + first) returns b
      and codec.trial(seed, deviation, first + second, start) returns whole {
    whole.points == a.points + b.points
      and whole.wrong_points == a.wrong_points + b.wrong_points
      and whole.wrong_bits == a.wrong_bits + b.wrong_bits
      and whole.ties == a.ties + b.ties
      and whole.first_wrong == (a.first_wrong else b.first_wrong)
  }

  if codec.trial(seed, deviation, first, start) returns a
      and codec.trial(seed, deviation, second, start + first) returns b
      and codec.trial(seed, deviation, first + second, start) returns whole {
    the_whole_is_its_parts(codec.trial_of(Draws { seed, deviation }), start, a, b, whole)
  }
}

pub proof fn shortcuts_change_no_trial(
  a: Codec,
  b: Codec,
  seed: u64,
  deviation: F64,
  points: Int,
  start: Int,
  limit: Int?,
) {
  require a.code == b.code, a.step() == b.step()
  require is_request(deviation, points, start), (limit else 1) >= 1

  spec (x, y) =
    (a.trial(seed, deviation, points, start, limit), b.trial(seed, deviation, points, start, limit))
  claim x == y

  a_trial_has_one_result(
    a.trial_of(Draws { seed, deviation }),
    start,
    points,
    limit else points + 1,
    x,
    y,
  )
}

// The noise's term names no codec, so every codec meets the same noise.
pub proof fn a_replay_is_its_points_and_the_noise(
  codec: Codec,
  seed: u64,
  deviation: F64,
  points: Int,
  start: Int,
  at: Size,
) {
  spec size = codec.dimension()

  require is_request(deviation, points, start), points <= 1_000_000, at < points * size

  spec replay = codec.replay(seed, deviation, points, start)
  spec noise = Draws { seed, deviation }.noise_at(start * size + at)
  claim codec.is_message(replay.messages[at / size])
  claim replay.samples[at] == codec.encode(replay.messages[at / size])[at % size] +% noise

  noisy_points_are_received(codec.trial_of(Draws { seed, deviation }), start, replay.messages)
  the_encoder_gives_a_coordinate(codec, replay.messages[at / size], at % size)
}
