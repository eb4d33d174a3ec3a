// Sends and receives one point at a time.

part of lattice

// The plain decoder makes an addition for each coordinate of each pattern, but has almost nothing
// to set up. Up to this many additions, as for D4 and E7, it's quicker than core/single.stet.
const max_plain_additions = 64

// core/single.stet gives up on a tie. Up to this many additions, as for D7, the plain decoder
// settles one sooner than core/batch.stet, which sets up and decodes a whole block.
const max_plain_additions_in_a_tie = 512

pub data MessageTooLarge { message: Message, max_message: Message }

MessageTooLarge is Shown {
  fn text(self) -> Text {
    "message {@message} is more than the largest, {@max_message}"
  }
}

pub data WrongSize { samples: Size, expected: Size }

WrongSize is Shown {
  fn text(self) -> Text { "expected {@expected} samples, but got {@samples}" }
}

// Returns the point that carries a message.
pub fn Codec.encode(self, message: Message) -> List<Sample> fails MessageTooLarge {
  claim never panics
  claim succeeds == @is_message(message)
  claim if succeeds { @is_point_of(result, message) }
  claim same as Codec.plain_encode

  if @method == :each_pattern { return @plain_encode(message) }
  @check_message(message)
  proof shifts_find_the_pattern(self, message)
  point = e8.encode(@grid, message)
  prove every i in 0..8 { point[i] == @coordinate(message, i) } by {
    shifts_find_the_coordinate(self, message, i)
  }

  point
}

// Finds the point that's nearest to what was received. In a tie, the smallest message wins.
pub fn Codec.decode(self, received: [Sample]) -> Decoded fails WrongSize {
  claim never panics
  claim terminates
  claim succeeds == (received.size == @dimension())
  claim if succeeds { @is_decoding(received, result) }
  claim if succeeds { @point(received).has_answer(@code, result) }
  claim same as Codec.plain_decode

  if received.size != @dimension() {
    fail WrongSize { samples: received.size, expected: @dimension() }
  }

  found = match @method {
    :each_pattern => @decode_any_code(received)
    :e8_shortcut => e8.decode(@grid, received)
  }

  proof the_answer_is_the_plain_one(self, received, found)
  found
}

inline fn Codec.check_message(self, message: Message) fails MessageTooLarge {
  if message > @max_message() {
    fail MessageTooLarge { message, max_message: @max_message() }
  }
}

// Uses the quickest decoder for the code's size, among those that take any code.
simd fn Codec.decode_any_code(self, received: [Sample]) -> Decoded fails WrongSize {
  proved require received.size == @dimension()
  claim never panics
  claim succeeds and @point(received).has_answer(@code, result)

  additions = @code.patterns.size * @dimension()
  if additions <= max_plain_additions { return @plain_decode(received) }
  if single.decode(@code, @decoder.cosets, @grid, received) is some(found) { return found }
  if additions <= max_plain_additions_in_a_tie { return @plain_decode(received) }

  var settled = List<Decoded>()
  batch.decode(@code, @decoder.cosets, @grid, received, edit settled)
  settled[0]
}
