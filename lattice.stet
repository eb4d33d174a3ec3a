// Carries bits as points of dense lattices, and removes noise by finding the nearest point.
//
// A point is a list of 16-bit samples, whose range wraps. Each coordinate is on one of a few evenly
// spaced levels, and a binary code says which coordinates may be on odd levels together.
//
// core/README.md explains the terms that the decoders share, and where everything is.

pub module

// This file makes a codec. Each of these parts has its failures, its calls and then its helpers.
part points
part batches
part bytes
part narrow
part trials
part distance

// These say what the calls have to answer, and prove that they do.
part plain
part definitions
part laws
part proofs/bytes
part proofs/digits
part proofs/narrow
part proofs/nearest
part proofs/prices
part proofs/spacing
part proofs/trials

import math { tau }
import ./core/batch
import ./core/bits {
  Bits, copied_bytes_keep_their_bits, cutting_keeps_the_bits, of_bytes, slices_keep_their_bits,
  values_fit,
}
import ./core/code { max_dimension, parity_at, weight }
import ./core/counts { Outcome, are_counts_of, outcome_of, outcomes_of, stops_at, wrong_in }
import ./core/decoded
import ./core/decoder { Decoder }
import ./core/draws { Draws, ns_for_each_draw }
import ./core/e8
import ./core/encoder
import ./core/grid {
  Grid, distance_around, levels_are_apart, next_nearest_level, roundings_share_a_step, sample_range,
  square, wrapped_distance,
}
import ./core/jobs { Work, is_job }
import ./core/packing
import ./core/point {
  Point, an_answer_has_the_message, distance_is_rounded, has_answers, is_set, point_of,
  points_are_chunks, prices_rank_errors, slices_keep_their_points, there_is_one_answer,
}
import ./core/ranking { Squares, Ranking, pattern_error_before, error_of, rank_each_pattern }
import ./core/rows { lanes }
import ./core/single

pub type Code = code.Code
pub type CodeError = code.CodeError
pub type Decoded = decoded.Decoded
pub type Dimension = code.Dimension
pub type Sample = grid.Sample

// A message's highest bits are the number of its pattern. Below them is a digit for each
// coordinate, first to last, which picks one of the levels that the pattern allows there.
pub type Message = u64

const max_message_bits = 64

// How `decode` finds a single point's best pattern. It changes how long that takes, and never the
// answer. A batch shortcut doesn't show here.
pub type Method = each_pattern | e8_shortcut

pub type Codec {
  pub readonly code: Code,
  pub readonly method: Method,
  grid: Grid,
  decoder: Decoder,
} where message_bits_of(code, grid) <= max_message_bits, method == :each_pattern or code.is_e8()
  claim @decoder.is_for(@code, @grid)

pub type SetupError = bad_levels(Int) | too_many_bits(Int)

SetupError is Shown {
  fn text(self) -> Text {
    match self {
      :bad_levels(n) => "the number of levels has to be a power of two from 2 to 65536, not {n}"
      :too_many_bits(n) => "a point would carry {n} bits, and a message holds {max_message_bits}"
    }
  }
}

// Makes a codec whose coordinates each have this many levels. More levels carry more bits, and
// leave less room for noise.
//
// A shortcut is a faster decoder for particular codes. E8 has one for single points, and it and a
// few others have one for batches. `shortcuts: false` turns off both kinds.
pub fn Codec.new(take code: Code, levels: Int, shortcuts: Bool = true) -> Codec fails SetupError {
  claim succeeds == any digit_bits in 0..16 {
    levels == 2 << digit_bits and code.generator_count + code.dimension * digit_bits <= 64
  }

  claim if succeeds { result.code == code and result.step() * levels == 65_536 }

  grid = Grid.with_levels(levels) else fail :bad_levels(levels)
  bits = message_bits_of(code, grid)
  if bits > max_message_bits { fail :too_many_bits(bits) }
  method: Method = if shortcuts and code.is_e8() { :e8_shortcut } else { :each_pattern }
  decoder = Decoder.new(code, grid, shortcuts)
  Codec { code, method, grid, decoder }
}

// The number of samples in a point.
pub fn Codec.dimension(self) -> Dimension { @code.dimension }

pub fn Codec.bits_per_point(self) -> Int { message_bits_of(@code, @grid) }

// Every number from 0 to this one is a message.
pub fn Codec.max_message(self) -> Message {
  claim result == (1 << @bits_per_point()) - 1

  u64.max_value() >> (max_message_bits - @bits_per_point())
}

// The distance from one level to the next.
pub fn Codec.step(self) -> Int { @grid.step() }

// The squared distance between the two closest points.
pub fn Codec.min_squared_spacing(self) -> Int {
  claim result > 0

  // Points with the same pattern are two steps apart, unless each pattern has just one point.
  squared_steps = if @grid.digit_bits == 0 {
    @code.min_distance
  } else {
    min(@code.min_distance, 4)
  }

  squared_steps * @step() * @step()
}

fn message_bits_of(code: Code, grid: Grid) -> Int {
  code.generator_count + code.dimension * grid.digit_bits
}
