// Measures how often a codec loses a point to noise.

part of lattice

pub type Counts = counts.Counts

const max_decibels = 100.0

// Each case has the value that was refused.
pub type TrialError = bad_ratio(F64)

TrialError is Shown {
  fn text(self) -> Text {
    match self {
      :bad_ratio(x) => "a ratio has to be from -{max_decibels} to {max_decibels} decibels, not {x}"
    }
  }
}

// The noise's standard deviation, in sample units, at a volume-to-noise ratio. That allows for a
// codec's rate, so equal ratios are a fair way to compare lattices.
pub fn Codec.deviation_at(self, decibels: F64) -> F64 fails TrialError {
  if not (-max_decibels <= decibels <= max_decibels) { fail :bad_ratio(decibels) }

  // Each point has as much room as a cube with this side.
  side = F64(sample_range) / (F64(@bits_per_point()) / F64(@dimension())).exp2()
  side / (tau * 1.0.exp() * 10.0.pow(decibels / 10.0)).sqrt()
}

// Decodes what came through a channel of your own, and counts its errors. Points are numbered from
// 0, and there has to be just one for each message.
pub fn Codec.count_errors(self, sent: [Message], received: [Sample]) -> Counts
    fails WrongSize | MessageTooLarge {
  expected = sent.size * @dimension()
  if received.size != expected { fail WrongSize { samples: received.size, expected } }
  @check_messages(sent)
  found = @decode_all(received) catch _ { panic("there's a whole point for each message") }
  counts.count(sent, found, 0)
}
