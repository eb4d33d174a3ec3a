// Carries bits as points of dense lattices, and removes noise by finding the nearest point.
//
// A point is a list of 16-bit samples, whose range wraps. Each coordinate is on one of a few evenly
// spaced levels, and a binary code says which coordinates may be on odd levels together.

pub module

part plain
part narrow
part trials
part definitions
part laws
part proofs/bytes
part proofs/digits
part proofs/narrow
part proofs/nearest
part proofs/prices
part proofs/spacing
part proofs/trials

import math { tau }
import ./core/batch
import ./core/bits {
  Bits, copied_bytes_keep_their_bits, cutting_keeps_the_bits, of_bytes, slices_keep_their_bits,
  values_fit,
}
import ./core/code { max_dimension, parity_at, weight }
import ./core/counts { Outcome, are_counts_of, outcome_of, outcomes_of, stops_at, wrong_in }
import ./core/decoded
import ./core/decoder { Decoder }
import ./core/draws { Draws, ns_for_each_draw }
import ./core/e8
import ./core/encoder
import ./core/grid {
  Grid, distance_around, levels_are_apart, next_nearest_level, roundings_share_a_step, sample_range,
  square, wrapped_distance,
}
import ./core/jobs { Work, is_job }
import ./core/packing
import ./core/point {
  Point, an_answer_has_the_message, distance_is_rounded, has_answers, is_set, point_of,
  points_are_chunks, prices_rank_errors, slices_keep_their_points, there_is_one_answer,
}
import ./core/ranking { Costs, Ranking, cost_before, cost_of, rank_each_pattern }
import ./core/rows { lanes }
import ./core/single

pub type Code = code.Code
pub type CodeError = code.CodeError
pub type Decoded = decoded.Decoded
pub type Dimension = code.Dimension
pub type Sample = grid.Sample

// A message's highest bits are the number of its pattern. Below them is a digit for each
// coordinate, first to last, which picks one of the levels that the pattern allows there.
pub type Message = u64

const max_message_bits = 64

// A batch of fewer points than this is quicker one at a time, since a block has 32 lanes.
const few_points = 5

// How `decode` finds the best pattern. It changes how long that takes, and never the answer.
pub type Method = each_pattern | e8_shortcut

pub type Codec {
  pub readonly code: Code,
  pub readonly method: Method,
  grid: Grid,
  decoder: Decoder,
} where message_bits(code, grid) <= max_message_bits, method == :each_pattern or code.is_e8()
  claim @decoder.is_for(@code, @grid)

fn message_bits(code: Code, grid: Grid) -> Int {
  code.generator_count + code.dimension * grid.digit_bits
}

pub type SetupError = bad_levels(Int) | too_many_bits(Int)

SetupError is Shown {
  fn text(self) -> Text {
    match self {
      :bad_levels(n) => "the number of levels has to be a power of two from 2 to 65536, not {n}"
      :too_many_bits(n) => "a point would carry {n} bits, and a message holds {max_message_bits}"
    }
  }
}

pub data MessageTooLarge { message: Message, max_message: Message }

MessageTooLarge is Shown {
  fn text(self) -> Text {
    "message {@message} is more than the largest, {@max_message}"
  }
}

pub data WrongSize { samples: Size, expected: Size }

WrongSize is Shown {
  fn text(self) -> Text { "expected {@expected} samples, but got {@samples}" }
}

pub data PartialPoint { samples: Size, dimension: Dimension }

PartialPoint is Shown {
  fn text(self) -> Text {
    "{@samples} samples aren't a whole number of points of {@dimension}"
  }
}

pub data BadByteCount { byte_count: Int }

BadByteCount is Shown {
  fn text(self) -> Text { "a byte count has to be from 0 to 2^56, not {@byte_count}" }
}

pub data WrongPointCount { points: Size, expected: Int }

WrongPointCount is Shown {
  fn text(self) -> Text {
    "that many bytes take {@expected} points, but there are {@points}"
  }
}

// Makes a codec whose coordinates each have this many levels. More levels carry more bits, and
// leave less room for noise. It uses a shortcut for E8 and a few other codes, unless that's off.
pub fn Codec.new(take code: Code, levels: Int, shortcuts: Bool = true) -> Codec fails SetupError {
  claim succeeds == any digit_bits in 0..16 {
    levels == 2 << digit_bits and code.generator_count + code.dimension * digit_bits <= 64
  }

  claim if succeeds { result.code == code and result.step() * levels == 65_536 }

  grid = Grid.with_levels(levels) else fail :bad_levels(levels)
  bits = message_bits(code, grid)
  if bits > max_message_bits { fail :too_many_bits(bits) }
  method: Method = if shortcuts and code.is_e8() { :e8_shortcut } else { :each_pattern }
  decoder = Decoder.new(code, grid, shortcuts)
  Codec { code, method, grid, decoder }
}

// The number of samples in a point.
pub fn Codec.dimension(self) -> Dimension { @code.dimension }

pub fn Codec.bits_per_point(self) -> Int { message_bits(@code, @grid) }

// Every number from 0 to this one is a message.
pub fn Codec.max_message(self) -> Message {
  claim result == (1 << @bits_per_point()) - 1

  u64.max_value() >> (max_message_bits - @bits_per_point())
}

// The distance from one level to the next.
pub fn Codec.step(self) -> Int { @grid.step() }

// The squared distance between the two closest points.
pub fn Codec.min_squared_spacing(self) -> Int {
  claim result > 0

  // Points with the same pattern are two steps apart, unless each pattern has just one point.
  squared_steps = if @grid.digit_bits == 0 {
    @code.min_distance
  } else {
    min(@code.min_distance, 4)
  }

  squared_steps * @step() * @step()
}

// Returns the point that carries a message.
pub fn Codec.encode(self, message: Message) -> List<Sample> fails MessageTooLarge {
  claim never panics
  claim succeeds == @is_message(message)
  claim if succeeds { @is_point_of(result, message) }
  claim same as Codec.plain_encode

  if @method == :each_pattern { return @plain_encode(message) }
  @check_message(message)
  proof shifts_find_the_pattern(self, message)
  point = e8.encode(@grid, message)
  prove every i in 0..8 { point[i] == @coordinate(message, i) } by {
    shifts_find_the_coordinate(self, message, i)
  }

  point
}

// Returns the points that carry these messages, one after another.
pub fn Codec.encode_all(self, messages: [Message]) -> List<Sample> fails MessageTooLarge {
  claim never panics
  claim terminates
  claim succeeds == messages.all(message => @is_message(message))
  claim if succeeds { @are_points_of(result, messages) }
  claim if fails problem { @names_the_first_bad(messages, problem) }

  if messages.size < few_points {
    var samples = List.filled(messages.size * @dimension(), u16(0))
    for at, message in messages {
      invariant samples.size == messages.size * @dimension()
        and every done in 0..at { @is_message(messages[done]) }

      @write_point(message, edit samples.chunk(at, @dimension()))
    }

    return samples
  }

  (samples, seen) = @encode_unchecked(messages)
  if seen > @max_message() { @check_messages(messages) }
  proof the_encoder_gives_the_points(self, messages, samples)
  samples
}

// Also returns a number that no message is above, and that's too large only if one of them is.
fn Codec.encode_unchecked(self, messages: [Message]) -> (List<Sample>, u64) {
  spec size = messages.size * @dimension()
  claim never panics
  claim encoder.has_samples(@code, @grid, messages, size, [], result.0)
  claim every message in messages { message <= result.1 }

  work = Work { points: messages.size, ns_for_each_block: encoder.ns_for_each_block(@code) }
  if not work.is_worth_sharing() {
    var samples = List<Sample>()
    samples.reserve_exact(messages.size * @dimension())
    seen = encoder.encode(@code, @grid, messages, edit samples)
    return (samples, seen)
  }

  (samples, seen) = work.shared_list(
    messages.size * @dimension(),
    lanes * @dimension(),
    u16(0),
    (first, end, edit out) => {
      proof encoder.slices_keep_their_samples(@code, @grid, messages, first, end)
      encoder.encode(@code, @grid, messages[first..end], edit out)
    },
  )

  prove every job in 0..seen.size {
    are_at_most(messages, job * work.job_points(), (job + 1) * work.job_points(), seen[job])
  }

  prove every at in 0..messages.size {
    at / work.job_points() < seen.size and messages[at] <= seen[at / work.job_points()]
  }

  (samples, seen.max() else 0)
}

fn Codec.check_messages(self, messages: [Message]) fails MessageTooLarge {
  claim never panics
  claim succeeds == every message in messages { @is_message(message) }
  claim if fails problem { @names_the_first_bad(messages, problem) }

  for message in messages { @check_message(message) }
}

inline fn Codec.check_message(self, message: Message) fails MessageTooLarge {
  if message > @max_message() {
    fail MessageTooLarge { message, max_message: @max_message() }
  }
}

// Finds the point that's nearest to what was received. In a tie, the smallest message wins.
pub fn Codec.decode(self, received: [Sample]) -> Decoded fails WrongSize {
  claim never panics
  claim terminates
  claim succeeds == (received.size == @dimension())
  claim if succeeds { @is_decoding(received, result) }
  claim if succeeds { @point(received).has_answer(@code, result) }
  claim same as Codec.plain_decode

  if received.size != @dimension() {
    fail WrongSize { samples: received.size, expected: @dimension() }
  }

  found = match @method {
    :each_pattern => @decode_without_shortcut(received)
    :e8_shortcut => e8.decode(@grid, received)
  }

  proof the_answer_is_the_plain_one(self, received, found)
  found
}

// The plain decoder is the quickest for the smallest codes. A tie needs either it or the batch
// code, which takes longer to start.
simd fn Codec.decode_without_shortcut(self, received: [Sample]) -> Decoded fails WrongSize {
  proved require received.size == @dimension()
  claim never panics
  claim succeeds and @point(received).has_answer(@code, result)

  additions = @code.patterns.size * @dimension()
  if additions <= 64 { return @plain_decode(received) }
  if single.decode(@code, @decoder.cosets, @grid, received) is some(found) { return found }
  if additions <= 512 { return @plain_decode(received) }

  var settled = List<Decoded>()
  batch.decode(@code, @decoder.cosets, @grid, received, edit settled)
  settled[0]
}

// Decodes points that were received one after another. It gives the answers of `decode`, and is
// several times faster. A large batch is shared between cores.
pub fn Codec.decode_all(self, samples: [Sample]) -> List<Decoded> fails PartialPoint {
  claim never panics
  claim terminates
  claim succeeds == (samples.size % @dimension() == 0)
  claim if succeeds {
    has_answers(@code, @grid, samples, samples.size / @dimension(), [], result)
  }

  points = @point_count(samples)
  if points < (if @method == :e8_shortcut { lanes } else { few_points }) {
    var found = List<Decoded>()
    found.reserve_exact(points)
    for n in 0..points {
      proof points_are_chunks(@code, @grid, samples, n)
      found.push(@decode(samples.chunk(n, @dimension())) catch _ {
        panic("each chunk is a whole point")
      })
    }

    return found
  }

  work = Work { points, ns_for_each_block: @decoder.ns_for_each_block(@code) }
  blank = Decoded { message: 0, squared_error: 0, margin: 0 }
  work.list(points, lanes, blank, (first, end, edit out) => {
    proof slices_keep_their_points(@code, @grid, samples, first, end)
    @decoder.decode_batch(@code, @grid, samples[first * @dimension()..end * @dimension()], edit out)
  })
}

// Returns the points that carry these bytes, highest bit first. The last is filled out with zeros.
pub fn Codec.encode_bytes(self, bytes: [u8]) -> List<Sample> {
  claim never panics
  claim terminates
  claim @are_points_of(result, @messages_of(bytes))

  width = @bits_per_point()
  points = packing.message_count(bytes.size, width)
  work = Work {
    points,
    ns_for_each_block: encoder.ns_for_each_block(@code) + packing.ns_for_each_block,
  }

  spec all = @messages_of(bytes)
  block_samples = lanes * @dimension()
  prove all.size == points and points * @dimension() <= points.ceil_div(lanes) * block_samples
  samples = work.list(points * @dimension(), block_samples, u16(0), (first, end, edit out) => {
    @append_points(bytes, first, end, edit out)
  })

  prove every at in 0..samples.size { samples[at] == encoder.sample_at(@code, @grid, all, at) }
  proof the_encoder_gives_the_points(self, all, samples)
  samples
}

// Appends one job's share of the points that carry these bytes.
fn Codec.append_points(self, bytes: [u8], first: Int, end: Int, edit out: List<Sample>) {
  spec all = @messages_of(bytes)
  spec block_samples = lanes * @dimension()
  spec start = first / lanes * block_samples
  require is_job(packing.message_count(bytes.size, @bits_per_point()), first, end)
  proved require out.is_empty()
  claim never panics
  claim start + out.size
    == if end == all.size { all.size * @dimension() } else { end / lanes * block_samples }
  claim start + out.size <= all.size * @dimension()
  claim every at in start..start + out.size {
    out[at - start] == encoder.sample_at(@code, @grid, all, at)
  }

  width = @bits_per_point()
  proof whole_blocks_are_whole_bytes(bytes.size, width, @messages_of(bytes).size, first, end)
  messages = packing.split(bytes[first * width / 8..min(end * width / 8, bytes.size)], width)
  proof a_job_has_its_messages(self, bytes, first, end, messages)
  proof encoder.slices_keep_their_samples(@code, @grid, @messages_of(bytes), first, end)
  _ = encoder.encode(@code, @grid, messages, edit out)
}

// Undoes `encode_bytes`. It needs the number of bytes, since the filling can look like more.
// That may have come through the same noise as the samples, so it can be any Int.
pub fn Codec.decode_bytes(self, samples: [Sample], byte_count: Int) -> List<u8>
    fails PartialPoint | BadByteCount | WrongPointCount {
  spec has_whole_points = samples.size % @dimension() == 0
  spec is_in_range = 0 <= byte_count <= 1 << 56
  claim never panics
  claim terminates
  claim succeeds
    == (has_whole_points
      and is_in_range
      and packing.is_message_count(byte_count, @bits_per_point(), samples.size / @dimension()))
  claim if has_whole_points and not is_in_range {
    fails BadByteCount(problem) and problem.byte_count == byte_count
  }

  claim if succeeds {
    result.size == byte_count and packing.are_written(@messages_in(samples), result, byte_count)
  }

  width = @bits_per_point()
  points = @point_count(samples)
  size = Size.of(byte_count) else fail BadByteCount { byte_count }
  expected = packing.message_count(size, width)
  if points != expected { fail WrongPointCount { points, expected } }

  work = Work {
    points,
    ns_for_each_block: @decoder.ns_for_each_block(@code) + packing.ns_for_each_block,
  }

  block_bytes = lanes / 8 * width
  prove size <= points.ceil_div(lanes) * block_bytes
  work.list(size, block_bytes, u8(0), (first, end, edit out) => {
    @append_bytes(samples, size, first, end, edit out)
  })
}

// Appends the bytes that one job's points carry.
fn Codec.append_bytes(
  self,
  samples: [Sample],
  byte_count: Size,
  first: Int,
  end: Int,
  edit out: List<u8>,
) {
  spec points = samples.size / @dimension()
  spec block_bytes = lanes / 8 * @bits_per_point()
  spec start = first / lanes * block_bytes
  require is_job(samples.size / @dimension(), first, end)
  proved require out.is_empty(), packing.is_message_count(byte_count, @bits_per_point(), points)
  claim never panics
  claim start + out.size == if end == points { byte_count } else { end / lanes * block_bytes }
  claim start + out.size <= byte_count
  claim every at in start..start + out.size {
    out[at - start] == @messages_in(samples).value(8 * at, 8)
  }

  width = @bits_per_point()
  proof whole_blocks_are_whole_bytes(byte_count, width, samples.size / @dimension(), first, end)
  var found = List<Decoded>()
  found.reserve_exact(end - first)
  @decoder.decode_batch(@code, @grid, samples[first * @dimension()..end * @dimension()], edit found)

  proof a_job_has_its_bits(self, samples, first, end, found)
  size = min(end * width / 8, byte_count) - first * width / 8
  out.extend(packing.join(found, width, size))
  prove every at in 0..size {
    out[at] == @messages_in(samples).value(first * width + 8 * at, 8)
  } by {
    slices_keep_their_bits(packing.bits_of(found, width), @messages_in(samples), first, 8 * at, 8)
  }
}

fn Codec.point_count(self, samples: [Sample]) -> Size fails PartialPoint {
  if samples.size % @dimension() != 0 {
    fail PartialPoint { samples: samples.size, dimension: @dimension() }
  }

  samples.size / @dimension()
}

// The sum of the squared differences of two points' samples, each taken the shorter way around.
// The second has to have as many samples as the first.
pub fn squared_distance(a: [Sample], b: [Sample]) -> Int fails WrongSize {
  require a.size <= 1 << 32  // The sum of more might not fit in an Int.
  claim never panics
  claim succeeds == (a.size == b.size)
  claim if succeeds { result == squared_distance_before(a, b, a.size) }
  claim if fails problem { problem == WrongSize { samples: b.size, expected: a.size } }

  if a.size != b.size { fail WrongSize { samples: b.size, expected: a.size } }

  var total = 0
  for i, sample in a {
    invariant total == squared_distance_before(a, b, i) and 0 <= total <= i << 30

    distance = wrapped_distance(sample, b[i])
    total += distance * distance
  }

  total
}
