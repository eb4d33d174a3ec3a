// Sends and receives batches of narrow samples.

import lattice { Code, Codec, Decoded, MessageTooLarge, PartialPoint, SampleTooLarge }
import random
import ./helpers { any_codec, any_message, awkward_samples, codec_of, levels_of, refusal }
import ./model { model_decode, small_models }

fn e8() -> Codec { Codec.new(Code.e8(), 16) }

fn d4() -> Codec { Codec.new(Code.checkerboard(4), 8) }

// The widths that have a value for each of a codec's levels.
fn widths_of(codec: Codec) -> List<Int> {
  List.filled_by(16, n => n + 1).filter(width => 1 << width >= levels_of(codec))
}

test "a batch is encoded at 8, 10 and 12 bits" {
  expect e8().encode_narrow([123_456_789, 1], 8)
    == [64, 208, 240, 128, 208, 128, 64, 176, 0, 0, 0, 0, 0, 0, 0, 32]
  expect d4().encode_narrow([2047], 10) == [896, 768, 768, 896]
  expect e8().encode_narrow([123_456_789], 12) == [1024, 3328, 3840, 2048, 3328, 2048, 1024, 2816]
}

test "no messages are encoded as no samples" { expect e8().encode_narrow([], 8).is_empty() }

test "narrow samples are the highest bits of the full ones, for any code" (seed: u32) {
  var rng = random.new(seed)
  codec = any_codec(edit rng, 1 + rng.below(7))
  messages = List.filled_by(rng.below(70), _ => any_message(edit rng, codec))
  full = codec.encode_all(messages)
  expect codec.encode_narrow(messages, 16) == full
  for width in widths_of(codec) {
    expect codec.encode_narrow(messages, width) == full.map(sample => sample >> (16 - width))
  }
}

test "narrow decoding agrees with a search of every narrow point" {
  model = small_models[each(0..small_models.size)]
  codec = codec_of(model)
  var rng = random.new(1)
  for width in widths_of(codec) {
    points = model.points(width)
    samples = awkward_samples(edit rng, codec, 12).map(sample => sample >> (16 - width))
    found = codec.decode_narrow(samples, width)
    expect found.map(answer => (Int(answer.message), answer.squared_error, answer.margin))
      == samples.chunks(model.dimension).map(received => model_decode(points, received, width))
  }
}

test "narrow answers are the full ones in other units, for any code" (seed: u32) {
  var rng = random.new(seed)
  codec = any_codec(edit rng, 1 + rng.below(7))
  full = awkward_samples(edit rng, codec, rng.below(40))
  expect codec.decode_narrow(full, 16) == codec.decode_all(full)

  width = rng.choice(widths_of(codec)) else panic("every codec fits 16 bits")
  unit = u16(1) << (16 - width)
  samples = full.map(sample => sample / unit)
  scaled_up = codec.decode_narrow(samples, width).map(found => Decoded {
    message: found.message,
    squared_error: found.squared_error * unit * unit,
    margin: found.margin * unit * unit,
  })

  expect scaled_up == codec.decode_all(samples.map(sample => sample * unit))
}

test "no width that's accepted gives two messages the same point" {
  model = small_models[each(0..small_models.size)]
  messages = List.filled_by(model.message_count(), n => u64(n))
  for width in 1..=16 {
    samples = codec_of(model).encode_narrow(messages, width) catch :too_narrow(_, _) {
      // A width is only refused if it has to be.
      expect Set.of(model.points(width)).size < messages.size
      continue
    }

    expect Set.of(samples.chunks(model.dimension).map(point => copy point)).size == messages.size
  }
}

test "a width outside 1 to 16 is refused, and named" {
  width = each(0, 17, -1, Int.min_value(), Int.max_value())
  expect e8().encode_narrow([1], width) fails :bad_width(width)
  expect e8().encode_narrow([], width) fails :bad_width(width)
  expect e8().decode_narrow([0; 8], width) fails :bad_width(width)
  expect e8().decode_narrow([], width) fails :bad_width(width)
}

test "a width with fewer values than there are levels is refused, and named" {
  width = each(1..4)
  expect e8().encode_narrow([1], width) fails :too_narrow(width, 4)
  expect e8().encode_narrow([], width) fails :too_narrow(width, 4)
  expect e8().decode_narrow([0; 8], width) fails :too_narrow(width, 4)
  expect e8().decode_narrow([], width) fails :too_narrow(width, 4)
}

test "the first message that's too large is refused, unless the width is bad" {
  messages: List<u64> = [1, 268_435_456, 268_435_457]
  expect e8().encode_narrow(messages, 8) fails MessageTooLarge {
    message: 268_435_456,
    max_message: 268_435_455,
  }

  expect e8().encode_narrow(messages, 17) fails :bad_width(17)
}

test "the first sample that's too large is refused, unless the width or the size is bad" {
  samples: List<u16> = [0, 255, 256, 0, 300, 0, 0, 0]
  expect e8().decode_narrow(samples, 8) fails SampleTooLarge { sample: 256, max_sample: 255 }
  expect e8().decode_narrow(samples[..7], 8) fails PartialPoint { samples: 7, dimension: 8 }
  expect e8().decode_narrow([0; 7], 8) fails PartialPoint { samples: 7, dimension: 8 }
  expect e8().decode_narrow(samples[..7], 17) fails :bad_width(17)
}

test "a sample that's too large is found anywhere in a batch, at every width" {
  codec = Codec.new(Code.cubic(1), 2)
  width = each(1..16)
  max_sample = (u16(1) << width) - 1
  var samples = List.filled(100, max_sample)
  expect codec.decode_narrow(samples, width).size == 100
  for at in reverse 0..100 {
    sample = max_sample + 1 + u16(at)
    samples[at] = sample
    expect codec.decode_narrow(samples, width) fails SampleTooLarge { sample, max_sample }
  }
}

test "a refusal's text names the bad value" {
  expect refusal(() => e8().encode_narrow([], 17)) == "a width has to be from 1 to 16 bits, not 17"
  expect refusal(() => e8().encode_narrow([], 3))
    == "this codec's levels need a width of 4 bits or more, not 3"
  expect "{SampleTooLarge { sample: 256, max_sample: 255 }}"
    == "sample 256 is more than the largest, 255"
}
