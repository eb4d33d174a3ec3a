// Lemmas about the calls that carry bytes.

part of lattice

proof fn whole_blocks_are_whole_bytes(
  byte_count: Size,
  width: packing.Width,
  points: Int,
  first: Int,
  end: Int,
) {
  require packing.is_message_count(byte_count, width, points), is_job(points, first, end)

  spec start = first * width / 8
  spec stop = min(end * width / 8, byte_count)
  claim first * width == 8 * start
    and 0 <= start <= stop
    and 0 <= end * width <= 8 * byte_count + 64
  claim if end == points { stop == byte_count } else { end * width == 8 * stop }
  claim packing.message_count(stop - start, width) == end - first

  prove first * width == 8 * (4 * (first / lanes) * width)
  prove end % lanes != 0 or end * width == 8 * (4 * (end / lanes) * width)
  prove (end - 1) * width <= (points - 1) * width
    and (first == 0 or first * width <= (points - 1) * width)
  prove first * width <= end * width and (end - 1) * width < 8 * byte_count
  prove (end - first - 1) * width < 8 * (stop - start) <= (end - first) * width
}

proof fn a_job_has_its_messages(
  codec: Codec,
  bytes: [u8],
  first: Int,
  end: Int,
  messages: [Message],
) {
  spec width = codec.bits_per_point()
  spec start = first * width / 8
  spec some_bytes = bytes[start..min(end * width / 8, bytes.size)]

  require bytes.size <= 1 << 56,
    is_job(codec.messages_of(bytes).size, first, end),
    0 <= start <= min(end * width / 8, bytes.size),
    messages.size == end - first
  require every at in 0..messages.size {
    messages[at] == of_bytes(some_bytes).value(at * width, width)
  }

  claim messages == codec.messages_of(bytes)[first..end]

  whole_blocks_are_whole_bytes(bytes.size, width, codec.messages_of(bytes).size, first, end)
  prove every at in 0..messages.size { messages[at] == codec.messages_of(bytes)[first + at] } by {
    prove 0 <= at * width and at * width + width <= end * width - first * width
    copied_bytes_keep_their_bits(some_bytes, bytes, start, at * width, width)
    prove 8 * start + at * width == (first + at) * width
  }
}

proof fn blocks_have_their_samples(first: Int, end: Int, points: Int, size: Int) {
  require first % lanes == 0, end <= points, size > 0
  claim first / lanes * (lanes * size) == first * size and end * size <= points * size
  claim end % lanes != 0 or end / lanes * (lanes * size) == end * size
}

proof fn blocks_have_their_bytes(first: Int, end: Int, width: Int) {
  require first % lanes == 0, first >= 0, end >= 0, width > 0
  claim first / lanes * (4 * width) == first * width / 8
  claim end % lanes != 0 or end / lanes * (4 * width) == end * width / 8
}

proof fn a_job_has_its_bits(
  codec: Codec,
  samples: [Sample],
  first: Int,
  end: Int,
  found: [Decoded],
) {
  spec size = codec.dimension()

  require 0 <= first <= end <= samples.size / size, end * size <= samples.size
  require has_answers(
    codec.code,
    codec.grid,
    samples[first * size..end * size],
    end - first,
    [],
    found,
  )

  spec bits = packing.bits_of(found, codec.bits_per_point())
  claim bits.fit() and every at in 0..found.size {
    codec.messages_in(samples).items.get(first + at) == bits.items[at]
  }

  slices_keep_their_points(codec.code, codec.grid, samples, first, end)
  prove every at in 0..found.size {
    codec.is_message(found[at].message)
      and found[at].message == codec.messages_in(samples).items[first + at]
  } by {
    an_answer_has_the_message(
      point_of(codec.code, codec.grid, samples, first + at),
      codec.code,
      found[at],
    )
  }
}
