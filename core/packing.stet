// Cuts bytes into messages of a few bits each, and joins them again. The highest bit comes first.

part proofs/packing

import ./bits {
  Bits, an_item_is_its_bits, copied_bytes_keep_their_bits, of_bytes, values_join, values_split,
}
import ./decoded { Decoded }

pub type MessageBits = Int where 1 <= it <= 64

// Roughly how long it takes to split or join 32 messages.
pub const ns_for_each_block = 20

pub fn message_count(byte_count: Size, message_bits: MessageBits) -> Int {
  claim is_message_count(byte_count, message_bits, result)

  (8 * byte_count).ceil_div(message_bits)
}

// These are just enough messages to hold the bytes.
pub spec fn is_message_count(byte_count: Int, message_bits: Int, count: Int) -> Bool {
  count >= 0 and (count - 1) * message_bits < 8 * byte_count <= count * message_bits
}

// The last message is filled out with zeros.
pub fn split(bytes: [u8], message_bits: MessageBits) -> List<u64> {
  claim never panics
  claim result.size == message_count(bytes.size, message_bits)
  claim every at in 0..result.size {
    result[at] == of_bytes(bytes).value(at * message_bits, message_bits)
  }

  count = message_count(bytes.size, message_bits)

  // Reading a message looks at nine bytes, so the last few come from a padded copy.
  direct = 8 * max(bytes.size - 8, 0) / message_bits
  var messages = List.filled(count, u64(0))
  for at in 0..direct {
    messages[at] = bits_at(bytes, at * message_bits, message_bits)
  }

  skipped = direct * message_bits / 8
  var last = [u8(0); 32]
  last[..bytes.size - skipped].copy_from(bytes[skipped..])
  for at in direct..count {
    invariant messages.size == count and every done in 0..at {
      messages[done] == of_bytes(bytes).value(done * message_bits, message_bits)
    }

    proof copied_bytes_keep_their_bits(
      last,
      bytes,
      skipped,
      at * message_bits - 8 * skipped,
      message_bits,
    )
    messages[at] = bits_at(last, at * message_bits - 8 * skipped, message_bits)
  }

  messages
}

inline fn bits_at(bytes: [u8], first_bit: Size, message_bits: MessageBits) -> u64 {
  proved require first_bit / 8 + 9 <= bytes.size
  claim never panics
  claim result == of_bytes(bytes).value(first_bit, message_bits)

  (at, skip) = (first_bit >> 3, first_bit & 7)
  var bits = bytes.load_be64(at) <<% skip
  if message_bits > 57 { bits |= u64(bytes[at + 8]) >> (8 - skip) }
  proof a_shifted_word_starts_with_the_bits(bytes, at, skip, message_bits)
  bits >> (64 - message_bits)
}

// The bits beyond the last byte are ignored, whatever noise has made of them.
pub inline fn join(found: [Decoded], message_bits: MessageBits, byte_count: Size) -> List<u8> {
  require found.size == message_count(byte_count, message_bits)
  spec bits = bits_of(found, message_bits)
  proved require bits.fit()
  claim never panics
  claim result.size == byte_count and are_written(bits, result, byte_count)

  // Eight bytes are stored at a time, and the filling can be almost as long again.
  var bytes = List.filled(byte_count + 16, u8(0))
  var writer = Writer {}
  source: ProofOnly<Bits> = proof_only(bits_of(found, message_bits))
  if message_bits <= 56 {
    for at, answer in found {
      invariant bytes.size == byte_count + 16 and writer.has_written(bits, at * message_bits, bytes)

      proof an_item_is_its_bits(bits, at)
      writer.write(edit bytes, answer.message, message_bits, source)
    }
  } else {
    for at, answer in found {
      invariant bytes.size == byte_count + 16 and writer.has_written(bits, at * message_bits, bytes)

      proof an_item_is_its_bits(bits, at)
      proof values_split(bits, at * message_bits, message_bits - 32, 32)
      writer.write(edit bytes, answer.message >> 32, message_bits - 32, source)
      writer.write(edit bytes, answer.message & 0xffff_ffff, 32, source)
    }
  }

  bytes.truncate(byte_count)
  bytes
}

// The highest few bits of `pending` are those of a byte that isn't full yet.
data Writer { at: Size = 0, pending: u64 = 0, pending_count: Int where 0 <= it < 8 = 0 }

// The value is the next few bits of the source.
inline fn Writer.write(
  edit self,
  edit bytes: [u8],
  value: u64,
  value_bits: Int,
  source: ProofOnly<Bits>,
) {
  require 1 <= value_bits <= 56
  proved require @has_written(source, @place(), bytes),
    value == source.value(@place(), value_bits),
    @at + 8 <= bytes.size
  claim never panics
  claim @has_written(source, (old self).place() + value_bits, bytes)

  count = @pending_count + value_bits
  bits = @pending | (value <<% (64 - count))
  proof a_value_joins_the_pending_bits(source, 8 * @at, @pending_count, value_bits, @pending, value)
  bytes.store_be64(@at, bits)
  proof whole_bytes_are_written(source, old bytes, bytes, @at, count, bits)
  proof the_rest_is_pending(source, 8 * @at, count, bits)
  @at += count >> 3
  @pending = bits <<% (count & 56)
  @pending_count = count & 7
}

// The messages of some answers, for use in claims.
pub spec fn bits_of(found: [Decoded], message_bits: Int) -> Bits {
  opaque

  claim result.item_bits == message_bits and result.items.size == found.size
  claim every at in 0..found.size { result.items[at] == found[at].message }

  Bits { items: found.map(answer => Int(answer.message)), item_bits: message_bits }
}

pub spec fn are_written(bits: Bits, bytes: [u8], count: Int) -> Bool {
  count <= bytes.size and every at in 0..count { bytes[at] == bits.value(8 * at, 8) }
}
