// Times a researcher's sweep of error rates. Only the package's calls are timed. Name some parts to
// run just those, as in `sweep e8 golay bytes`.
//
// The answers go to standard output and the times to standard error, so builds can be compared.

import io
import lattice { Code, Codec, Decoded, Sample }
import random { Rng }
import ../tests/codes { golay, reed_muller }

const points_per_batch = 65_536

// Drawing fresh noise for every sample takes far longer than the codec does, so by default each
// call starts at a random place in one long list of draws. With --fresh-noise the calls are further
// apart, which lets the caches cool and idle cores sleep.
type Channel { rng: Rng, draws: List<F64>, is_fresh: Bool }

fn Channel.new(is_fresh: Bool) -> Channel {
  var rng = random.new(1)
  draws = List.filled_by(1 << 20, _ => rng.normal())
  Channel { rng, draws, is_fresh }
}

fn Channel.messages(edit self, codec: Codec, count: Size) -> List<u64> {
  List.filled_by(count, _ => @rng.next() & codec.max_message())
}

// The deviation runs from 0.15 to 0.4 of a step as the round goes from first to last.
fn Channel.add_noise(edit self, codec: Codec, edit samples: [Sample], round: Int, rounds: Int) {
  deviation = (0.15 + 0.25 * F64(round) / F64(max(rounds - 1, 1))) * F64(codec.step())
  start = @rng.below(@draws.size)
  for at in 0..samples.size {
    noise = deviation
      * if @is_fresh { @rng.normal() } else { @draws[(start + at) & (@draws.size - 1)] }
    samples[at] +%= u16.wrap((noise + 1_048_576.5).to_int_clamped(0, 1 << 21))
  }
}

data Tally { encoding: Duration = 0s, decoding: Duration = 0s, errors: Int = 0, digest: u64 = 0 }

fn Tally.add(edit self, sent: u64, found: Decoded) {
  @errors += Int(found.message != sent)
  @digest = @digest *% 31 +% found.message +% u64(3 * found.squared_error + 5 * found.margin)
}

fn timed<T: Owned, E>(edit total: Duration, work: fn() -> T fails E) -> T fails E {
  start = Clock.monotonic()
  answer = work()
  total += Clock.monotonic() - start
  answer
}

fn in_batches(edit channel: Channel, take code: Code, levels: Int, batches: Int) -> Tally {
  var tally = Tally {}
  codec = timed(edit tally.encoding, () => Codec.new(code, levels))
  for round in 0..batches {
    sent = channel.messages(codec, points_per_batch)
    var samples = timed(edit tally.encoding, () => codec.encode_all(sent))
    channel.add_noise(codec, edit samples, round, batches)
    found = timed(edit tally.decoding, () => codec.decode_all(samples))
    for at, message in sent { tally.add(message, found[at]) }
  }

  tally
}

// The clock is too slow to read for each point, so the calls are timed a thousand at a time.
fn one_at_a_time(edit channel: Channel, take code: Code, levels: Int, thousands: Int) -> Tally {
  var tally = Tally {}, samples = List<Sample>(), found = List<Decoded>()
  codec = timed(edit tally.encoding, () => Codec.new(code, levels))
  for round in 0..thousands {
    sent = channel.messages(codec, 1000)
    samples.clear()
    timed(edit tally.encoding, () => {
      for message in sent { samples.extend(codec.encode(message)) }
    })

    channel.add_noise(codec, edit samples, round, thousands)
    found.clear()
    timed(edit tally.decoding, () => {
      for point in samples.chunks(codec.dimension()) { found.push(codec.decode(point)) }
    })

    for at, message in sent { tally.add(message, found[at]) }
  }

  tally
}

fn as_bytes(edit channel: Channel, byte_count: Size) -> Tally {
  var tally = Tally {}
  codec = Codec.new(Code.e8(), 16)
  sent = channel.rng.bytes(byte_count)
  var samples = timed(edit tally.encoding, () => codec.encode_bytes(sent))
  rounds = samples.size.ceil_div(points_per_batch)
  for round in 0..rounds {
    channel.add_noise(codec, edit samples.chunk_up_to(round, points_per_batch), round, rounds)
  }

  found = timed(edit tally.decoding, () => codec.decode_bytes(samples, byte_count))
  for at, byte in sent {
    tally.add(byte, Decoded { message: found[at], squared_error: 0, margin: 0 })
  }

  tally
}

type Part = e8 | e7 | d4 | reed_muller | z8 | d16 | golay | single_e8 | single_golay | bytes

fn run(edit channel: Channel, part: Part) -> Tally {
  match part {
    :e8 => in_batches(edit channel, Code.e8(), 16, 1600)
    :e7 => in_batches(edit channel, Code.e7(), 16, 300)
    :d4 => in_batches(edit channel, Code.checkerboard(4), 16, 300)
    :reed_muller => in_batches(edit channel, reed_muller(), 16, 150)
    :z8 => in_batches(edit channel, Code.cubic(8), 16, 80)
    :d16 => in_batches(edit channel, Code.checkerboard(16), 16, 2)
    :golay => in_batches(edit channel, golay(), 8, 16)
    :single_e8 => one_at_a_time(edit channel, Code.e8(), 16, 10_000)
    :single_golay => one_at_a_time(edit channel, golay(), 8, 16)
    :bytes => as_bytes(edit channel, 64 << 20)
  }
}

fn milliseconds(time: Duration) -> Text { (1000.0 * time.float_seconds()).to_fixed(1).pad_start(8) }

fn main() {
  args = Env.args().map(arg => "{arg}")
  wanted = args.filter(arg => arg != "--fresh-noise")
  var channel = Channel.new(is_fresh: wanted.size < args.size), total = 0s
  for part in Part.all {
    if not (wanted.is_empty() or wanted.has(part.name)) { continue }
    tally = run(edit channel, part)
    total += tally.encoding + tally.decoding
    name = part.name.pad_end(13)
    Console.print("{name}{tally.errors} errors, digest {tally.digest.hex(16)}")
    io.print_error(
      "{name}{milliseconds(tally.encoding)} ms to encode {milliseconds(tally.decoding)} ms to decode"
    )
  }

  io.print_error("in all       {milliseconds(total)} ms")
}
