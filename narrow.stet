// Sends and receives batches whose samples have fewer than 16 bits.
//
// These are calls of their own, since a width on `encode_all` or `decode_all` would add failures
// that every caller of those had to handle.

part of lattice

const sample_bits = 16

// A width that's too narrow comes with the least that the codec can have.
pub type WidthError = bad_width(Int) | too_narrow(Int, Int)

WidthError is Shown {
  fn text(self) -> Text {
    match self {
      :bad_width(n) => "a width has to be from 1 to {sample_bits} bits, not {n}"
      :too_narrow(n, least) => "this codec's levels need a width of {least} bits or more, not {n}"
    }
  }
}

pub data SampleTooLarge { sample: Sample, max_sample: Sample }

SampleTooLarge is Shown {
  fn text(self) -> Text { "sample {@sample} is more than the largest, {@max_sample}" }
}

// Returns the points of `encode_all`, with each sample cut to its highest `width` bits.
pub fn Codec.encode_narrow(self, messages: [Message], width: Int) -> List<Sample>
    fails WidthError | MessageTooLarge {
  claim never panics
  claim terminates
  claim succeeds == (@is_width(width) and messages.all(message => @is_message(message)))
  claim if succeeds {
    fit_in(result, width) and @are_points_of(with_zeros_below(result, width), messages)
  }

  spare = @spare_bits(width)
  var samples = @encode_all(messages)
  spec full = samples
  narrow(edit samples, spare)
  proof narrowing_loses_nothing(self, messages, full, samples, width)
  samples
}

// Finds the messages that `decode_all` would, with zeros below each sample's `width` bits. Squared
// errors and margins are in the narrow samples' own units.
pub fn Codec.decode_narrow(self, samples: [Sample], width: Int) -> List<Decoded>
    fails WidthError | PartialPoint | SampleTooLarge {
  spec wide = with_zeros_below(samples, width)
  claim never panics
  claim terminates
  claim succeeds
    == (@is_width(width) and samples.size % @dimension() == 0 and fit_in(samples, width))
  claim if succeeds {
    result.size == samples.size / @dimension() and every n in 0..result.size {
      @has_narrow_answer(point_of(@code, @grid, wide, n), width, result[n])
    }
  }

  spare = @spare_bits(width)
  _ = @point_count(samples)
  check_samples(samples, u16.max_value() >> spare)
  var found = @decode_all(widened(samples, spare))
  spec full = found
  rescale(edit found, spare)
  prove every n in 0..found.size { is_rescaled(full[n], width, found[n]) } by {
    rescaling_loses_nothing(self, samples, width, n, full[n])
  }

  found
}

// How many of a 16-bit sample's lowest bits a width leaves out.
type SpareBits = Int where 0 <= it < sample_bits

fn Codec.spare_bits(self, width: Int) -> SpareBits fails WidthError {
  claim never panics
  claim succeeds == @is_width(width)
  claim if succeeds { result == 16 - width }

  if not (1 <= width <= sample_bits) { fail :bad_width(width) }

  // Fewer bits can't tell an odd level from an even one, so messages would share their points.
  least = sample_bits - @grid.step_bits()
  if width < least { fail :too_narrow(width, least) }
  sample_bits - width
}

simd fn check_samples(samples: [Sample], max_sample: Sample) fails SampleTooLarge {
  claim never panics
  claim succeeds == every sample in samples { sample <= max_sample }

  for sample in samples {
    if sample > max_sample { fail SampleTooLarge { sample, max_sample } }
  }
}

simd fn narrow(edit samples: [Sample], spare: SpareBits) {
  claim never panics
  claim every at in 0..samples.size { samples[at] == (old samples)[at] >> spare }

  for edit sample in samples { sample >>= spare }
}

simd fn widened(samples: [Sample], spare: SpareBits) -> List<Sample> {
  proved require fit_in(samples, 16 - spare)
  claim never panics
  claim result == with_zeros_below(samples, 16 - spare)

  samples.map(sample => sample << spare)
}

// This drops only zeros, since the levels and the widened samples all have zeros in the spare bits.
fn rescale(edit found: [Decoded], spare: SpareBits) {
  claim never panics
  claim every n in 0..found.size {
    found[n].message == (old found)[n].message
      and found[n].squared_error == (old found)[n].squared_error >> (2 * spare)
      and found[n].margin == (old found)[n].margin >> (2 * spare)
  }

  for edit answer in found {
    answer.squared_error >>= 2 * spare
    answer.margin >>= 2 * spare
  }
}
