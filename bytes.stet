// Sends and receives bytes, by cutting them into messages.

part of lattice

pub data BadByteCount { byte_count: Int }

BadByteCount is Shown {
  fn text(self) -> Text { "a byte count has to be from 0 to 2^56, not {@byte_count}" }
}

pub data WrongPointCount { points: Size, expected: Int }

WrongPointCount is Shown {
  fn text(self) -> Text {
    "that many bytes take {@expected} points, but there are {@points}"
  }
}

// Returns the points that carry these bytes, highest bit first. The last is filled out with zeros.
pub fn Codec.encode_bytes(self, bytes: [u8]) -> List<Sample> {
  claim never panics
  claim terminates
  claim @are_points_of(result, @messages_of(bytes))

  message_bits = @bits_per_point()
  points = packing.message_count(bytes.size, message_bits)
  work = Work {
    points,
    ns_for_each_block: encoder.ns_for_each_block(@code) + packing.ns_for_each_block,
  }

  spec all = @messages_of(bytes)
  block_samples = lanes * @dimension()
  prove all.size == points and points * @dimension() <= points.ceil_div(lanes) * block_samples
  samples = work.list(points * @dimension(), block_samples, u16(0), (first, end, edit out) => {
    @append_points(bytes, first, end, edit out)
  })

  prove every at in 0..samples.size { samples[at] == encoder.sample_at(@code, @grid, all, at) }
  proof the_encoder_gives_the_points(self, all, samples)
  samples
}

// Undoes `encode_bytes`. It needs the number of bytes, since the filling can look like more.
// That may have come through the same noise as the samples, so it can be any Int.
pub fn Codec.decode_bytes(self, samples: [Sample], byte_count: Int) -> List<u8>
    fails PartialPoint | BadByteCount | WrongPointCount {
  spec has_whole_points = samples.size % @dimension() == 0
  spec is_in_range = 0 <= byte_count <= 1 << 56
  claim never panics
  claim terminates
  claim succeeds
    == (has_whole_points
      and is_in_range
      and packing.is_message_count(byte_count, @bits_per_point(), samples.size / @dimension()))
  claim if has_whole_points and not is_in_range {
    fails BadByteCount(problem) and problem.byte_count == byte_count
  }

  claim if succeeds {
    result.size == byte_count and packing.are_written(@messages_in(samples), result, byte_count)
  }

  message_bits = @bits_per_point()
  points = @point_count(samples)
  size = Size.of(byte_count) else fail BadByteCount { byte_count }
  expected = packing.message_count(size, message_bits)
  if points != expected { fail WrongPointCount { points, expected } }

  work = Work {
    points,
    ns_for_each_block: @decoder.ns_for_each_block(@code) + packing.ns_for_each_block,
  }

  block_bytes = lanes / 8 * message_bits
  prove size <= points.ceil_div(lanes) * block_bytes
  work.list(size, block_bytes, u8(0), (first, end, edit out) => {
    @append_bytes(samples, size, first, end, edit out)
  })
}

// Appends one job's share of the points that carry these bytes.
fn Codec.append_points(self, bytes: [u8], first: Int, end: Int, edit out: List<Sample>) {
  spec all = @messages_of(bytes)
  spec block_samples = lanes * @dimension()
  spec start = first / lanes * block_samples
  require is_job(packing.message_count(bytes.size, @bits_per_point()), first, end)
  proved require out.is_empty()
  claim never panics
  claim start + out.size
    == if end == all.size { all.size * @dimension() } else { end / lanes * block_samples }
  claim start + out.size <= all.size * @dimension()
  claim every at in start..start + out.size {
    out[at - start] == encoder.sample_at(@code, @grid, all, at)
  }

  message_bits = @bits_per_point()
  proof whole_blocks_are_whole_bytes(bytes.size, message_bits, @messages_of(bytes).size, first, end)
  messages = packing.split(
    bytes[first * message_bits / 8..min(end * message_bits / 8, bytes.size)],
    message_bits,
  )
  proof a_job_has_its_messages(self, bytes, first, end, messages)
  proof encoder.slices_keep_their_samples(@code, @grid, @messages_of(bytes), first, end)
  _ = encoder.encode(@code, @grid, messages, edit out)
}

// Appends the bytes that one job's points carry.
fn Codec.append_bytes(
  self,
  samples: [Sample],
  byte_count: Size,
  first: Int,
  end: Int,
  edit out: List<u8>,
) {
  spec points = samples.size / @dimension()
  spec block_bytes = lanes / 8 * @bits_per_point()
  spec start = first / lanes * block_bytes
  require is_job(samples.size / @dimension(), first, end)
  proved require out.is_empty(), packing.is_message_count(byte_count, @bits_per_point(), points)
  claim never panics
  claim start + out.size == if end == points { byte_count } else { end / lanes * block_bytes }
  claim start + out.size <= byte_count
  claim every at in start..start + out.size {
    out[at - start] == @messages_in(samples).value(8 * at, 8)
  }

  message_bits = @bits_per_point()
  proof whole_blocks_are_whole_bytes(
    byte_count,
    message_bits,
    samples.size / @dimension(),
    first,
    end,
  )
  found = @decode_job(samples[first * @dimension()..end * @dimension()])
  proof a_job_has_its_bits(self, samples, first, end, found)
  size = min(end * message_bits / 8, byte_count) - first * message_bits / 8
  out.extend(packing.join(found, message_bits, size))
  prove every at in 0..size {
    out[at] == @messages_in(samples).value(first * message_bits + 8 * at, 8)
  } by {
    slices_keep_their_bits(
      packing.bits_of(found, message_bits),
      @messages_in(samples),
      first,
      8 * at,
      8,
    )
  }
}
