import lattice { Code, Codec, Counts }
import random { Rng }
import ./codes { reed_muller }
import ./model { Model }

pub fn codec_of(model: Model) -> Codec {
  Codec.new(Code.new(model.dimension, model.generators), model.levels)
}

// Returns the samples of some received points. Those of two points in three are on a level, halfway
// between two, or just beside such a place, since ties would otherwise hardly ever happen.
pub fn awkward_samples(edit rng: Rng, codec: Codec, point_count: Int) -> List<u16> {
  var samples = List<u16>()
  for _ in 0..point_count {
    kind = rng.below(3)
    for _ in 0..codec.dimension() {
      half_steps = rng.below(2 * levels_of(codec))
      samples.push(u16.wrap(match kind {
        0 => rng.below(65_536)
        1 => half_steps * codec.step() / 2
        else => half_steps * codec.step() / 2 + rng.below(3) - 1
      }))
    }
  }

  samples
}

// Returns the text of a call's failure, or none if it answers.
pub fn refusal<T, E: Shown>(call: fn() -> T fails E) -> Text? {
  _ = call() catch e { return "{e}" }
  none
}

pub fn levels_of(codec: Codec) -> Int { 65_536 / codec.step() }

pub fn any_message(edit rng: Rng, codec: Codec) -> u64 { rng.next() & codec.max_message() }

// Codecs that are too large for the model to search, and are at or near a limit.
pub fn large_codecs() -> List<Codec> {
  [
    Codec.new(Code.cubic(1), 65_536),
    Codec.new(Code.cubic(4), 65_536),
    Codec.new(Code.cubic(8), 256),
    Codec.new(Code.checkerboard(4), 32_768),
    Codec.new(Code.checkerboard(5), 8192),
    Codec.new(Code.e7(), 512),
    Codec.new(Code.e8(), 16),
    Codec.new(Code.e8(), 256),
    Codec.new(Code.new(21, [0x1f_ffff]), 16),
    Codec.new(Code.new(32, [0xffff_0000, 0x00ff_ff00, 0x8f0f_0f0f]), 4),
  ]
}

// Codes that researchers use, and some that only resemble them.
pub fn usual_codes() -> List<Code> {
  [
    Code.cubic(4),
    Code.cubic(5),
    Code.cubic(7),
    Code.cubic(8),
    Code.new(4, [0b0011, 0b0001, 0b1100, 0b1000]),
    Code.checkerboard(4),
    Code.checkerboard(9),
    Code.e7(),
    Code.e8(),
    Code.new(7, [0x78, 0x33, 0x55]),
    Code.new(7, [0x17, 0x2e, 0x5c]),
    Code.new(8, [0x55, 0x0f, 0x99, 0xff]),
    Code.new(8, [0x8b, 0x96, 0xac, 0xd8]),
    reed_muller(),
    Code.new(16, [0x00ff, 0x5555, 0x9999, 0xff00, 0x0f0f]),
  ]
}

// The code's codecs, with every number of levels that it can have.
pub fn at_every_level(code: Code) -> List<Codec> {
  most_digit_bits = min((64 - code.generator_count) / code.dimension, 15)
  List.filled_by(most_digit_bits + 1, digit_bits => Codec.new(code, 2 << digit_bits))
}

// Half of these have light generators, which give a code sections that can be flipped.
pub fn any_code(edit rng: Rng, generator_count: Int) -> Code {
  dimension = generator_count + rng.below(33 - generator_count)
  ands = 2 * rng.below(2)
  var generators = List<u32>(), reduced = List<u32>()
  while generators.size < generator_count {
    var generator = u32(rng.below(1 << dimension))
    for _ in 0..ands { generator &= u32(rng.below(1 << dimension)) }
    generator |= u32(1) << rng.below(dimension)

    // Elimination leaves nothing of a generator that's a combination of earlier ones.
    var rest = generator
    for earlier in reduced { rest = min(rest, rest ^ earlier) }
    if rest == 0 { continue }
    generators.push(generator)
    reduced.push(rest)
  }

  Code.new(dimension, generators)
}

// A third of these have as many levels as they can, and so the longest messages.
pub fn any_codec(edit rng: Rng, generator_count: Int) -> Codec {
  code = any_code(edit rng, generator_count)
  most_digit_bits = min((64 - generator_count) / code.dimension, 15)
  digit_bits = if rng.below(3) == 0 { most_digit_bits } else { rng.below(most_digit_bits + 1) }
  Codec.new(code, 2 << digit_bits, shortcuts: rng.below(4) > 0)
}

// Points whose sums of distances are as large or as small as they can be, since their samples are
// all on levels, or all just beside them, or all halfway between two.
pub fn extreme_samples(edit rng: Rng, codec: Codec) -> List<u16> {
  var samples = List<u16>()
  for message in [0, any_message(edit rng, codec), codec.max_message()] {
    for shift in [0, 1, codec.step() / 2, codec.step(), -codec.step()] {
      samples.append(codec.encode(message).map(sample => sample +% u16.wrap(shift)))
    }
  }

  for _ in 0..8 * codec.dimension() { samples.push(u16.wrap(rng.below(4) * codec.step())) }
  samples
}

// A slow model of counting errors, which decodes a point and compares a bit at a time.
pub fn counts_one_at_a_time(codec: Codec, sent: [u64], received: [u16], start: Int = 0) -> Counts {
  var counts = Counts {}
  for n, message in sent {
    found = codec.decode(received.chunk(n, codec.dimension()))
    counts.points += 1
    if found.margin == 0 { counts.ties += 1 }
    if found.message == message { continue }
    counts.wrong_points += 1
    if counts.first_wrong is none { counts.first_wrong = start + n }
    for bit in 0..64 {
      if (found.message >> bit) & 1 != (message >> bit) & 1 { counts.wrong_bits += 1 }
    }
  }

  counts
}
