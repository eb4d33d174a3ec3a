// Cuts bytes into messages of a few bits each, and joins them again. The highest bit comes first.

pub type Width = Int where 1 <= it <= 64

pub fn message_count(byte_count: Size, width: Width) -> Int { (8 * byte_count).ceil_div(width) }

// The last message is filled out with zeros.
pub fn split(bytes: [u8], width: Width) -> List<u64> {
  var messages = List<u64>(), pending = PendingBits {}
  messages.reserve(message_count(bytes.size, width))
  for byte in bytes {
    pending.push(byte, 8)
    while pending.count >= width { messages.push(pending.pop(width)) }
  }

  if pending.count > 0 {
    pending.push(0, width - pending.count)
    messages.push(pending.pop(width))
  }

  messages
}

// The bits beyond the last byte are ignored, whatever noise has made of them.
pub fn join(messages: [u64], width: Width, byte_count: Size) -> List<u8> {
  require messages.size == message_count(byte_count, width)

  var bytes = List<u8>(), pending = PendingBits {}
  bytes.reserve(byte_count)
  for message in messages {
    pending.push(message, width)
    while pending.count >= 8 and bytes.size < byte_count { bytes.push(u8(pending.pop(8))) }
  }

  bytes
}

// A queue of bits, which never has to hold more than a message and a byte.
data PendingBits { bits: i128 = 0, count: Int = 0 }

fn PendingBits.push(edit self, value: u64, width: Width) {
  @bits = (@bits << width) | i128(value)
  @count += width
}

fn PendingBits.pop(edit self, width: Width) -> u64 {
  @count -= width
  oldest = @bits >> @count
  @bits -= oldest << @count
  u64(oldest)
}
