// Lemmas about the calls that carry bytes.

part of lattice

proof fn whole_blocks_are_whole_bytes(
  byte_count: Size,
  message_bits: packing.MessageBits,
  points: Int,
  first: Int,
  end: Int,
) {
  require packing.is_message_count(byte_count, message_bits, points), is_job(points, first, end)

  spec start = first * message_bits / 8
  spec stop = min(end * message_bits / 8, byte_count)
  claim first * message_bits == 8 * start
    and 0 <= start <= stop
    and 0 <= end * message_bits <= 8 * byte_count + 64
  claim if end == points { stop == byte_count } else { end * message_bits == 8 * stop }
  claim packing.message_count(stop - start, message_bits) == end - first
}

proof fn a_job_has_its_messages(
  codec: Codec,
  bytes: [u8],
  first: Int,
  end: Int,
  messages: [Message],
) {
  spec message_bits = codec.bits_per_point()
  spec start = first * message_bits / 8
  spec some_bytes = bytes[start..min(end * message_bits / 8, bytes.size)]

  require bytes.size <= 1 << 56,
    is_job(codec.messages_of(bytes).size, first, end),
    0 <= start <= min(end * message_bits / 8, bytes.size),
    messages.size == end - first
  require every at in 0..messages.size {
    messages[at] == of_bytes(some_bytes).value(at * message_bits, message_bits)
  }

  claim messages == codec.messages_of(bytes)[first..end]

  prove every at in 0..messages.size { messages[at] == codec.messages_of(bytes)[first + at] } by {
    prove 0 <= at * message_bits
      and at * message_bits + message_bits <= end * message_bits - first * message_bits
    copied_bytes_keep_their_bits(some_bytes, bytes, start, at * message_bits, message_bits)
  }
}

proof fn a_job_has_its_bits(
  codec: Codec,
  samples: [Sample],
  first: Int,
  end: Int,
  found: [Decoded],
) {
  spec size = codec.dimension()

  require 0 <= first <= end <= samples.size / size, end * size <= samples.size
  require has_answers(
    codec.code,
    codec.grid,
    samples[first * size..end * size],
    end - first,
    [],
    found,
  )

  spec bits = packing.bits_of(found, codec.bits_per_point())
  claim bits.fit() and every at in 0..found.size {
    codec.messages_in(samples).items.get(first + at) == bits.items[at]
  }

  prove every at in 0..found.size {
    codec.is_message(found[at].message)
      and found[at].message == codec.messages_in(samples).items[first + at]
  } by {
    an_answer_has_the_message(
      point_of(codec.code, codec.grid, samples, first + at),
      codec.code,
      found[at],
    )
  }
}

proof fn a_received_point_has_its_message(codec: Codec, samples: [Sample], n: Int) {
  spec size = codec.dimension()

  require 0 <= n < samples.size / size

  spec received = samples[n * size..][..size]
  claim every found: Decoded {
    if codec.point(received).has_answer(codec.code, found) {
      found.message == codec.messages_in(samples).items[n]
    }
  } by {
    an_answer_has_the_message(codec.point(received), codec.code, found)
  }

  points_are_chunks(codec.code, codec.grid, samples, n)
}

proof fn points_go_by_messages(codec: Codec, samples: [Sample], messages: [Message], n: Int) {
  spec size = codec.dimension()

  require codec.are_points_of(samples, messages), 0 <= n < messages.size

  claim (n + 1) * size <= samples.size
    and codec.is_point_of(samples[n * size..(n + 1) * size], messages[n])
}

proof fn no_noise_is_short(codec: Codec, sent: [Sample]) {
  spec size = codec.dimension()
  claim every n in 0..sent.size / size { codec.has_short_noise(sent, sent, n) } by {
    distance_to_itself_is_zero(sent[n * size..(n + 1) * size], size)
  }
}

proof fn short_noise_changes_no_message(
  codec: Codec,
  message: Message,
  point: [Sample],
  received: [Sample],
) {
  require codec.is_message(message), codec.is_point_of(point, message), received.size == point.size
  require 4 * squared_distance_before(received, point, point.size) < codec.min_squared_spacing()
  claim codec.point(received).message(codec.code) == message

  the_plain_decoder_answers(codec, received)
  prove every found: Decoded {
    if codec.is_plain_answer(received, found) {
      codec.point(received).message(codec.code) == message
    }
  } by {
    an_answer_has_the_message(codec.point(received), codec.code, found)
    short_noise_leaves_the_point_nearest(codec, message, point, received, found)
  }
}

proof fn short_noise_changes_no_bits(
  codec: Codec,
  bytes: [u8],
  sent: [Sample],
  received: [Sample],
) {
  spec size = codec.dimension()
  spec messages = codec.messages_of(bytes)

  require codec.are_points_of(sent, messages), received.size == sent.size
  require every n in 0..sent.size / size { codec.has_short_noise(sent, received, n) }

  claim received.size % size == 0 and received.size / size == messages.size
  claim every at in 0..bytes.size { codec.messages_in(received).value(8 * at, 8) == bytes[at] } by {
    cutting_keeps_the_bits(codec.messages_in(received), of_bytes(bytes), 8 * at, 8)
  }

  prove every n in 0..messages.size { codec.messages_in(received).items[n] == messages[n] } by {
    points_go_by_messages(codec, sent, messages, n)
    points_are_chunks(codec.code, codec.grid, received, n)
    short_noise_changes_no_message(
      codec,
      messages[n],
      sent[n * size..(n + 1) * size],
      received[n * size..(n + 1) * size],
    )
  }
}
