// Sends and receives batches whose samples have fewer than 16 bits.
//
// These are calls of their own, since a width on `encode_all` or `decode_all` would add failures
// that every caller of those had to handle.

part of lattice

const sample_bits = 16

// A width that's too narrow comes with the least that the codec can have.
pub type WidthError = bad_width(Int) | too_narrow(Int, Int)

WidthError is Shown {
  fn text(self) -> Text {
    match self {
      :bad_width(n) => "a width has to be from 1 to {sample_bits} bits, not {n}"
      :too_narrow(n, least) => "this codec's levels need a width of {least} bits or more, not {n}"
    }
  }
}

pub data SampleTooLarge { sample: Sample, max_sample: Sample }

SampleTooLarge is Shown {
  fn text(self) -> Text { "sample {@sample} is more than the largest, {@max_sample}" }
}

// Returns the points of `encode_all`, with each sample cut to its highest `width` bits.
pub fn Codec.encode_narrow(self, messages: [Message], width: Int) -> List<Sample>
    fails WidthError | MessageTooLarge {
  spare = @spare_bits(width)
  var samples = @encode_all(messages)
  narrow(edit samples, spare)
  samples
}

// Finds the messages that `decode_all` would, with zeros below each sample's `width` bits. Squared
// errors and margins are in the narrow samples' own units.
pub fn Codec.decode_narrow(self, samples: [Sample], width: Int) -> List<Decoded>
    fails WidthError | PartialPoint | SampleTooLarge {
  spare = @spare_bits(width)
  _ = @point_count(samples)
  check_samples(samples, u16.max_value() >> spare)
  var found = @decode_all(widened(samples, spare))
  rescale(edit found, spare)
  found
}

// How many of a 16-bit sample's lowest bits a width leaves out.
type SpareBits = Int where 0 <= it < sample_bits

fn Codec.spare_bits(self, width: Int) -> SpareBits fails WidthError {
  if not (1 <= width <= sample_bits) { fail :bad_width(width) }

  // Fewer bits can't tell an odd level from an even one, so messages would share their points.
  least = sample_bits - @grid.step_bits()
  if width < least { fail :too_narrow(width, least) }
  sample_bits - width
}

simd fn check_samples(samples: [Sample], max_sample: Sample) fails SampleTooLarge {
  for sample in samples {
    if sample > max_sample { fail SampleTooLarge { sample, max_sample } }
  }
}

simd fn narrow(edit samples: [Sample], spare: SpareBits) {
  for edit sample in samples { sample >>= spare }
}

simd fn widened(samples: [Sample], spare: SpareBits) -> List<Sample> {
  samples.map(sample => sample << spare)
}

// This drops only zeros, since the levels and the widened samples all have zeros in the spare bits.
fn rescale(edit found: [Decoded], spare: SpareBits) {
  for edit answer in found {
    answer.squared_error >>= 2 * spare
    answer.margin >>= 2 * spare
  }
}
