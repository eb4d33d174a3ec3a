import ../tests/model { model_split }

fn joined(messages: [u64], message_bits: MessageBits, byte_count: Size) -> List<u8> {
  join(
    messages.map(message => Decoded { message, squared_error: 0, margin: 0 }),
    message_bits,
    byte_count,
  )
}

test "the highest bit comes first, and the last message is filled with zeros" {
  expect split([0b101_100_01, 0b1_111_000_1], 3) == [0b101, 0b100, 0b011, 0b111, 0b000, 0b100]
}

test "bits in the filling are ignored" { expect joined([0xabc_def], 24, 1) == [0xab] }

test "joining undoes splitting, for messages of every length" (bytes: List<u8>) {
  for message_bits in 1..=64 {
    messages = split(bytes, message_bits)
    expect messages.all(message => message.bit_width() <= message_bits)
    expect joined(messages, message_bits, bytes.size) == bytes
  }
}

test "splitting agrees with the model, wherever the bytes end" {
  bytes = List.filled_by(each(0..=80), i => u8.wrap(0xa7 * (i + 1)))
  for message_bits in 1..=64 {
    expect split(bytes, message_bits) == model_split(bytes, message_bits)
    expect joined(model_split(bytes, message_bits), message_bits, bytes.size) == bytes
  }
}
