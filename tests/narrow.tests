// Sends and receives batches of narrow samples.

import lattice { Code, Codec, MessageTooLarge }
import random
import ./helpers { any_codec, any_message, codec_of }
import ./model { small_models }

fn e8() -> Codec { Codec.new(Code.e8(), 16) }

fn d4() -> Codec { Codec.new(Code.checkerboard(4), 8) }

// The widths that have a value for each of a codec's levels.
fn widths_of(codec: Codec) -> List<Int> {
  List.filled_by(16, n => n + 1).filter(width => 1 << width >= 65_536 / codec.step())
}

test "a batch is encoded at 8, 10 and 12 bits" {
  expect e8().encode_narrow([123_456_789, 1], 8)
    == [64, 208, 240, 128, 208, 128, 64, 176, 0, 0, 0, 0, 0, 0, 0, 32]
  expect d4().encode_narrow([2047], 10) == [896, 768, 768, 896]
  expect e8().encode_narrow([123_456_789], 12) == [1024, 3328, 3840, 2048, 3328, 2048, 1024, 2816]
}

test "no messages are encoded as no samples" { expect e8().encode_narrow([], 8).is_empty() }

test "narrow samples are the highest bits of the full ones, for any code" (seed: u32) {
  var rng = random.new(seed)
  codec = any_codec(edit rng, 1 + rng.below(7))
  messages = List.filled_by(rng.below(70), _ => any_message(edit rng, codec))
  full = codec.encode_all(messages)
  expect codec.encode_narrow(messages, 16) == full
  for width in widths_of(codec) {
    expect codec.encode_narrow(messages, width) == full.map(sample => sample >> (16 - width))
  }
}

test "no width that's accepted gives two messages the same point" {
  model = small_models[each(0..small_models.size)]
  messages = List.filled_by(model.message_count(), n => u64(n))
  for width in 1..=16 {
    samples = codec_of(model).encode_narrow(messages, width) catch :too_narrow(_, _) {
      // A width is only refused if it has to be.
      cut = model.points().map(point => point.map(sample => sample >> (16 - width)))
      expect Set.of(cut).size < messages.size
      continue
    }

    expect Set.of(samples.chunks(model.dimension).map(point => copy point)).size == messages.size
  }
}

test "a width outside 1 to 16 is refused, and named" {
  width = each(0, 17, -1, Int.min_value(), Int.max_value())
  expect e8().encode_narrow([1], width) fails :bad_width(width)
  expect e8().encode_narrow([], width) fails :bad_width(width)
}

test "a width with fewer values than there are levels is refused, and named" {
  width = each(1..4)
  expect e8().encode_narrow([1], width) fails :too_narrow(width, 4)
  expect e8().encode_narrow([], width) fails :too_narrow(width, 4)
}

test "the first message that's too large is refused, unless the width is bad" {
  messages: List<u64> = [1, 268_435_456, 268_435_457]
  expect e8().encode_narrow(messages, 8) fails MessageTooLarge {
    message: 268_435_456,
    max_message: 268_435_455,
  }

  expect e8().encode_narrow(messages, 17) fails :bad_width(17)
}

test "a refusal's text names the bad value" {
  expect ("{e8().encode_narrow([], 17)}" catch e { "{e}" })
    == "a width has to be from 1 to 16 bits, not 17"
  expect ("{e8().encode_narrow([], 3)}" catch e { "{e}" })
    == "this codec's levels need a width of 4 bits or more, not 3"
}
