// Measures how often a codec loses a point to noise.

part of lattice

pub type Counts = counts.Counts

// Decodes what came through a channel of your own, and counts its errors. Points are numbered from
// 0, and there has to be just one for each message.
pub fn Codec.count_errors(self, sent: [Message], received: [Sample]) -> Counts
    fails WrongSize | MessageTooLarge {
  expected = sent.size * @dimension()
  if received.size != expected { fail WrongSize { samples: received.size, expected } }
  @check_messages(sent)
  found = @decode_all(received) catch _ { panic("there's a whole point for each message") }
  counts.count(sent, found, 0)
}
