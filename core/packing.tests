test "the highest bit comes first, and the last message is filled with zeros" {
  expect split([0b101_100_01, 0b1_111_000_1], 3) == [0b101, 0b100, 0b011, 0b111, 0b000, 0b100]
}

test "bits in the filling are ignored" { expect join([0xabc_def], 24, 1) == [0xab] }

test "joining undoes splitting, at every width" (bytes: List<u8>) {
  for width in 1..=64 {
    messages = split(bytes, width)
    expect messages.all(message => message.bit_width() <= width)
    expect join(messages, width, bytes.size) == bytes
  }
}
