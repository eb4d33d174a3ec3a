// Shows that shifting words reads and writes the bits that bits.stet describes.

part of packing

proof fn bytes_are_big_endian(bytes: [u8], at: Int, count: Int) {
  require at >= 0, count >= 0, at + count <= bytes.size
  claim of_bytes(bytes).value(8 * at, 8 * count) == big_endian(bytes[at..at + count])

  if count > 0 {
    bytes_are_big_endian(bytes, at, count - 1)
    values_join(of_bytes(bytes), 8 * at, 8 * (count - 1), 8)
  }
}

proof fn a_shifted_word_starts_with_the_bits(
  bytes: [u8],
  at: Int,
  skip: Int,
  message_bits: MessageBits,
) {
  require at >= 0, at + 9 <= bytes.size, 0 <= skip < 8

  spec shifted = bytes.load_be64(at) <<% skip
  spec word = if message_bits > 57 { shifted | (u64(bytes[at + 8]) >> (8 - skip)) } else { shifted }
  claim word >> (64 - message_bits) == of_bytes(bytes).value(8 * at + skip, message_bits)

  spec bits = of_bytes(bytes)
  spec first = 8 * at + skip
  bytes_are_big_endian(bytes, at, 8)
  values_join(bits, 8 * at, skip, 64 - skip)
  prove shifted == bits.value(first, 64 - skip) << skip
  if message_bits > 57 {
    an_item_is_its_bits(bits, at + 8)
    values_split(bits, 8 * at + 64, skip, 8 - skip)
    values_join(bits, first, 64 - skip, skip)
    spec low = u64(bytes[at + 8]) >> (8 - skip)
    prove low == bits.value(first + (64 - skip), skip)
    low_bits_fill_the_gap(bytes.load_be64(at), low, skip)
    values_split(bits, first, message_bits, 64 - message_bits)
  } else {
    values_split(bits, first, message_bits, 64 - skip - message_bits)
    shifts_cancel(bits.value(first, 64 - skip), skip, 64 - skip - message_bits)
  }
}

proof fn low_bits_fill_the_gap(high: u64, low: u64, count: Int) {
  require 0 <= count < 8, low < 1 << count
  claim (high <<% count) | low == (high <<% count) + low by bits
}

proof fn shifts_cancel(n: Int, up: Int, farther: Int) {
  require n >= 0, 0 <= up <= 64, farther >= 0
  claim (n << up) >> (up + farther) == n >> farther
}

spec fn Writer.place(self) -> Int { 8 * @at + @pending_count }

spec fn Writer.has_written(self, bits: Bits, count: Int, bytes: [u8]) -> Bool {
  @place() == count
    and are_written(bits, bytes, @at)
    and starts_with(@pending, bits, 8 * @at, @pending_count)
}

// A word has a few of the bits at its top, and nothing else.
spec fn starts_with(word: u64, bits: Bits, first: Int, count: Int) -> Bool {
  0 <= count < 64 and word == bits.value(first, count) << (64 - count)
}

proof fn a_value_joins_the_pending_bits(
  bits: Bits,
  first: Int,
  count: Int,
  value_bits: Int,
  pending: u64,
  value: u64,
) {
  require count < 8,
    1 <= value_bits <= 56,
    starts_with(pending, bits, first, count),
    value == bits.value(first + count, value_bits)
  claim starts_with(
    pending | (value <<% (64 - (count + value_bits))),
    bits,
    first,
    count + value_bits,
  )

  values_join(bits, first, count, value_bits)
  fields_sit_side_by_side(bits.value(first, count), count, value, value_bits, pending)
}

proof fn fields_sit_side_by_side(high: Int, count: Int, low: u64, value_bits: Int, word: u64) {
  require 0 <= count < 8,
    1 <= value_bits <= 56,
    0 <= high < 1 << count,
    low < 1 << value_bits,
    word == high << (64 - count)
  claim word | (low <<% (64 - (count + value_bits)))
    == (high * (1 << value_bits) + low) << (64 - (count + value_bits))

  spec shifted = low <<% (64 - (count + value_bits))
  prove shifted == low << (64 - (count + value_bits)) and shifted < 1 << (64 - count)
  prove word | shifted == word + shifted by { cases count }
}

proof fn whole_bytes_are_written(
  bits: Bits,
  before: [u8],
  after: [u8],
  at: Int,
  count: Int,
  word: u64,
) {
  require 0 <= at,
    at + 8 <= before.size,
    are_written(bits, before, at),
    starts_with(word, bits, 8 * at, count)
  require after == before[..at] + big_endian_bytes(word, 8) + before[at + 8..]
  claim are_written(bits, after, at + count / 8)

  prove every done in at..at + count / 8 { after[done] == bits.value(8 * done, 8) } by {
    spec k = done - at
    values_split(bits, 8 * at, 8 * k + 8, count - (8 * k + 8))
    shifts_cancel(bits.value(8 * at, count), 64 - count, count - (8 * k + 8))
    values_split(bits, 8 * at, 8 * k, 8)
  }
}

proof fn the_rest_is_pending(bits: Bits, first: Int, count: Int, word: u64) {
  require starts_with(word, bits, first, count)
  claim starts_with(word <<% (count & 56), bits, first + count / 8 * 8, count % 8)

  values_join(bits, first, count / 8 * 8, count % 8)
}
