// Lemmas which show that narrowing a point and rescaling an answer drop only zeros.

part of lattice

proof fn coordinates_are_whole_units(codec: Codec, message: Int, i: Int, width: Int) {
  require codec.is_width(width), message >= 0

  spec narrow = codec.coordinate(message, i) / unit_of(width)
  claim narrow * unit_of(width) == codec.coordinate(message, i) and 0 <= narrow < 1 << width

  spec parity = codec.code.parity(codec.pattern_number(message), i)
  levels_are_whole_units(codec.grid, codec.digit(message, i), parity, width)
}

proof fn levels_are_whole_units(grid: Grid, digit: Int, parity: Int, width: Int) {
  require 1 <= width <= 16, 1 << width >= 2 * grid.digit_count()
  require 0 <= digit < grid.digit_count(), 0 <= parity <= 1

  spec narrow = grid.position(digit, parity) / unit_of(width)
  claim narrow * unit_of(width) == grid.position(digit, parity) and 0 <= narrow < 1 << width
}

proof fn narrowing_loses_nothing(
  codec: Codec,
  messages: [Message],
  full: [Sample],
  samples: [Sample],
  width: Int,
) {
  require codec.is_width(width), codec.are_points_of(full, messages), samples.size == full.size
  require every at in 0..full.size { samples[at] == full[at] >> (16 - width) }
  claim fit_in(samples, width) and with_zeros_below(samples, width) == full

  prove every at in 0..full.size {
    samples[at] * unit_of(width) == full[at] and samples[at] < 1 << width
  } by {
    prove codec.is_sample_at(messages, at, full[at])
    coordinates_are_whole_units(
      codec,
      messages[at / codec.dimension()],
      at % codec.dimension(),
      width,
    )
  }
}

proof fn distances_scale(a: Int, b: Int, width: Int) {
  require 1 <= width <= 16, 0 <= a < 1 << width, 0 <= b < 1 << width

  spec unit = unit_of(width)
  spec narrow = min((a - b).abs(), (1 << width) - (a - b).abs())
  claim 0 <= a * unit < 65_536
  claim square(distance_around(a * unit, b * unit)) == square(narrow) * square(unit)

  prove distance_around(a * unit, b * unit) == narrow * unit
}

proof fn errors_scale(codec: Codec, received: [Sample], message: Int, width: Int, end: Int) {
  require codec.is_width(width), fit_in(received, width), message >= 0, 0 <= end <= received.size
  claim codec.error_before(with_zeros_below(received, width), message, end)
    == codec.narrow_error(received, message, width, end) * square(unit_of(width))

  if end > 0 {
    errors_scale(codec, received, message, width, end - 1)
    coordinates_are_whole_units(codec, message, end - 1, width)
    distances_scale(received[end - 1], codec.coordinate(message, end - 1) / unit_of(width), width)
  }
}

proof fn shifting_undoes_scaling(n: Int, width: Int) {
  require 1 <= width <= 16
  claim (n * square(unit_of(width))) >> (2 * (16 - width)) == n
}

// The answer for point n of a batch is a decoding of that point's own samples.
proof fn a_narrow_point_is_decoded(
  codec: Codec,
  samples: [Sample],
  width: Int,
  n: Size,
  full: Decoded,
) {
  spec size = codec.dimension()

  require n < samples.size / size, fit_in(samples, width)
  require point_of(codec.code, codec.grid, with_zeros_below(samples, width), n)
    .has_answer(codec.code, full)

  spec received = samples[n * size..][..size]
  claim fit_in(received, width) and codec.is_decoding(with_zeros_below(received, width), full)

  the_answer_is_the_plain_one(codec, with_zeros_below(received, width), full)
}

// A margin is the difference of two errors, and each of those is a whole number of squared units.
proof fn rescaling_loses_nothing(
  codec: Codec,
  samples: [Sample],
  width: Int,
  n: Size,
  full: Decoded,
) {
  spec size = codec.dimension()

  require codec.is_width(width), n < samples.size / size, fit_in(samples, width)
  require point_of(codec.code, codec.grid, with_zeros_below(samples, width), n)
    .has_answer(codec.code, full)

  spec scale = square(unit_of(width))
  claim (full.squared_error >> (2 * (16 - width))) * scale == full.squared_error
  claim (full.margin >> (2 * (16 - width))) * scale == full.margin

  spec received = samples[n * size..][..size]
  spec error = codec.narrow_error(received, full.message, width, size)
  a_narrow_point_is_decoded(codec, samples, width, n, full)
  errors_scale(codec, received, full.message, width, size)
  shifting_undoes_scaling(error, width)
  prove every other: Message {
    if codec.is_runner_up(with_zeros_below(received, width), other, full) {
      (full.margin >> (2 * (16 - width))) * scale == full.margin
    }
  } by {
    errors_scale(codec, received, other, width, size)
    shifting_undoes_scaling(codec.narrow_error(received, other, width, size) - error, width)
  }
}

proof fn a_narrow_answer_is_a_decoding(
  codec: Codec,
  samples: [Sample],
  width: Int,
  n: Size,
  found: Decoded,
) {
  spec size = codec.dimension()
  spec point = point_of(codec.code, codec.grid, with_zeros_below(samples, width), n)

  require n < samples.size / size,
    fit_in(samples, width),
    codec.has_narrow_answer(point, width, found)

  spec received = samples[n * size..][..size]
  spec wide = with_zeros_below(received, width)
  claim fit_in(received, width)
  claim any full: Decoded {
    codec.is_decoding(wide, full) and is_rescaled(full, width, found)
  }

  prove every full: Decoded {
    if point.has_answer(codec.code, full) { codec.is_decoding(wide, full) }
  } by {
    a_narrow_point_is_decoded(codec, samples, width, n, full)
  }
}

proof fn a_batch_of_one_is_a_point(codec: Codec, message: Message, samples: [Sample]) {
  require codec.are_points_of(samples, [message])
  claim codec.is_point_of(samples, message)
}
