// Cuts bytes into messages of a few bits each, and joins them again. The highest bit comes first.

part proofs/packing

import ./bits {
  Bits, an_item_is_its_bits, copied_bytes_keep_their_bits, of_bytes, values_fit, values_join,
  values_split,
}

pub type Width = Int where 1 <= it <= 64

// Roughly how long it takes to split or join 32 messages.
pub const ns_for_each_block = 20

pub fn message_count(byte_count: Size, width: Width) -> Int {
  claim is_message_count(byte_count, width, result)

  (8 * byte_count).ceil_div(width)
}

// These are just enough messages to hold the bytes.
pub spec fn is_message_count(byte_count: Int, width: Int, count: Int) -> Bool {
  count >= 0 and (count - 1) * width < 8 * byte_count <= count * width
}

// The last message is filled out with zeros.
pub fn split(bytes: [u8], width: Width) -> List<u64> {
  claim never panics
  claim result.size == message_count(bytes.size, width)
  claim every at in 0..result.size { result[at] == of_bytes(bytes).value(at * width, width) }

  count = message_count(bytes.size, width)

  // Reading a message looks at nine bytes, so the last few come from a padded copy.
  direct = 8 * max(bytes.size - 8, 0) / width
  var messages = List.filled(count, u64(0))
  for at in 0..direct {
    invariant messages.size == count
      and every done in 0..at { messages[done] == of_bytes(bytes).value(done * width, width) }

    prove (at + 1) * width <= direct * width
    messages[at] = bits_at(bytes, at * width, width)
  }

  skipped = direct * width / 8
  var last = [u8(0); 32]
  last[..bytes.size - skipped].copy_from(bytes[skipped..])
  prove every at in 0..64 { (last.get(at) else 0) == (bytes.get(skipped + at) else 0) }
  for at in direct..count {
    invariant messages.size == count
      and every done in 0..at { messages[done] == of_bytes(bytes).value(done * width, width) }

    prove direct * width <= at * width < 8 * bytes.size
    proof copied_bytes_keep_their_bits(last, bytes, skipped, at * width - 8 * skipped, width)
    messages[at] = bits_at(last, at * width - 8 * skipped, width)
  }

  messages
}

inline fn bits_at(bytes: [u8], first_bit: Size, width: Width) -> u64 {
  proved require first_bit / 8 + 9 <= bytes.size
  claim never panics
  claim result == of_bytes(bytes).value(first_bit, width)

  (at, skip) = (first_bit >> 3, first_bit & 7)
  var bits = bytes.load_be64(at) <<% skip
  if width > 57 { bits |= u64(bytes[at + 8]) >> (8 - skip) }
  proof a_shifted_word_starts_with_the_bits(bytes, at, skip, width)
  bits >> (64 - width)
}

// The bits beyond the last byte are ignored, whatever noise has made of them.
pub inline fn join<T>(
  items: [T],
  message_of: fn(T) -> u64,
  width: Width,
  byte_count: Size,
) -> List<u8> {
  require items.size == message_count(byte_count, width)

  // Eight bytes are stored at a time, and the filling can be almost as long again.
  var bytes = List.filled(byte_count + 16, u8(0))
  var writer = Writer {}
  if width <= 56 {
    for item in items { writer.write(edit bytes, message_of(item), width) }
  } else {
    for item in items {
      writer.write(edit bytes, message_of(item) >> 32, width - 32)
      writer.write(edit bytes, message_of(item) & 0xffff_ffff, 32)
    }
  }

  bytes.truncate(byte_count)
  bytes
}

// The highest few bits of `pending` are those of a byte that isn't full yet.
data Writer { at: Size = 0, pending: u64 = 0, pending_count: Int where 0 <= it < 8 = 0 }

inline fn Writer.write(edit self, edit bytes: [u8], value: u64, width: Int) {
  require 1 <= width <= 56

  count = @pending_count + width
  bits = @pending | (value <<% (64 - count))
  bytes.store_be64(@at, bits)
  @at += count >> 3
  @pending = bits <<% (count & 56)
  @pending_count = count & 7
}
