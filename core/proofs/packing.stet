// Shows that shifting words reads and writes the bits that bits.stet describes.

part of packing

proof fn bytes_are_big_endian(bytes: [u8], at: Int, count: Int) {
  require at >= 0, count >= 0, at + count <= bytes.size
  claim of_bytes(bytes).value(8 * at, 8 * count) == big_endian(bytes[at..at + count])

  if count > 0 {
    bytes_are_big_endian(bytes, at, count - 1)
    values_join(of_bytes(bytes), 8 * at, 8 * (count - 1), 8)
    an_item_is_its_bits(of_bytes(bytes), at + count - 1)
    prove bytes[at..at + count][..count - 1] == bytes[at..at + count - 1]
  }
}

proof fn a_shifted_word_starts_with_the_bits(bytes: [u8], at: Int, skip: Int, width: Width) {
  require at >= 0, at + 9 <= bytes.size, 0 <= skip < 8

  spec shifted = bytes.load_be64(at) <<% skip
  spec word = if width > 57 { shifted | (u64(bytes[at + 8]) >> (8 - skip)) } else { shifted }
  claim word >> (64 - width) == of_bytes(bytes).value(8 * at + skip, width)

  spec bits = of_bytes(bytes)
  spec first = 8 * at + skip
  bytes_are_big_endian(bytes, at, 8)
  loads_64(bytes, at)
  values_join(bits, 8 * at, skip, 64 - skip)
  prove shifted == bits.value(first, 64 - skip) << skip by { cases skip }
  if width > 57 {
    an_item_is_its_bits(bits, at + 8)
    values_split(bits, 8 * at + 64, skip, 8 - skip)
    values_join(bits, first, 64 - skip, skip)
    spec low = u64(bytes[at + 8]) >> (8 - skip)
    prove low == bits.value(first + (64 - skip), skip)
    low_bits_fill_the_gap(bytes.load_be64(at), low, skip)
    prove word == bits.value(first, 64)
    values_split(bits, first, width, 64 - width)
  } else {
    values_split(bits, first, width, 64 - skip - width)
    shifts_cancel(bits.value(first, 64 - skip), skip, 64 - skip - width)
  }
}

proof fn low_bits_fill_the_gap(high: u64, low: u64, count: Int) {
  require 0 <= count < 8, low < 1 << count
  claim (high <<% count) | low == (high <<% count) + low by bits
}

proof fn shifts_cancel(n: Int, up: Int, farther: Int) {
  require n >= 0, 0 <= up <= 64, farther >= 0
  claim (n << up) >> (up + farther) == n >> farther
}
