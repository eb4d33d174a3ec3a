fn joined(messages: [u64], width: Width, byte_count: Size) -> List<u8> {
  join(messages.map(message => Decoded { message, squared_error: 0, margin: 0 }), width, byte_count)
}

// Takes one bit at a time.
fn plain_split(bytes: [u8], width: Width) -> List<u64> {
  List.filled_by((8 * bytes.size).ceil_div(width), at => {
    var message: u64 = 0
    for bit in at * width..(at + 1) * width {
      message = (message << 1) | u64(((bytes.get(bit / 8) else 0) >> (7 - bit % 8)) & 1)
    }

    message
  })
}

test "the highest bit comes first, and the last message is filled with zeros" {
  expect split([0b101_100_01, 0b1_111_000_1], 3) == [0b101, 0b100, 0b011, 0b111, 0b000, 0b100]
}

test "bits in the filling are ignored" { expect joined([0xabc_def], 24, 1) == [0xab] }

test "joining undoes splitting, at every width" (bytes: List<u8>) {
  for width in 1..=64 {
    messages = split(bytes, width)
    expect messages.all(message => message.bit_width() <= width)
    expect joined(messages, width, bytes.size) == bytes
  }
}

test "splitting agrees with the plain version, wherever the bytes end" {
  bytes = List.filled_by(each(0..=80), i => u8.wrap(0xa7 * (i + 1)))
  for width in 1..=64 {
    expect split(bytes, width) == plain_split(bytes, width)
    expect joined(plain_split(bytes, width), width, bytes.size) == bytes
  }
}
