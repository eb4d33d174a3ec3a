// Times a trial beside the loop that a caller would otherwise write, in nanoseconds for each point.
// Set STET_CORES=1 to compare them on one core.

import lattice { Code, Codec }
import random { Rng }
import ../tests/codes { golay }

// Counts a batch's wrong points without `trial`, by drawing its messages and noise from `random`.
fn by_hand(edit rng: Rng, codec: Codec, deviation: F64, points: Size) -> Int {
  sent = List.filled_by(points, _ => rng.next() & codec.max_message())
  received = codec.encode_all(sent).map(sample => {
    noise = (rng.normal() * deviation).round().to_int() else panic("the noise is finite")
    sample +% u16.wrap(noise)
  })

  found = codec.decode_all(received)
  var errors = 0
  for at, message in sent { errors += Int(found[at].message != message) }
  errors
}

// The two take turns, so that a busy machine slows both.
fn print_times(name: Str, codec: Codec, decibels: F64, batches: Int = 40) {
  deviation = codec.deviation_at(decibels)
  batch = 56_000 / codec.dimension()
  var rng = random.new(1), times = [0s, 0s], errors = [0, 0]
  for turn in 0..10 {
    start = Clock.monotonic()
    for _ in 0..batches { errors[0] += by_hand(edit rng, codec, deviation, batch) }
    middle = Clock.monotonic()
    errors[1] += codec.trial(u64(turn), deviation, batches * batch).wrong_points
    times[0] += middle - start
    times[1] += Clock.monotonic() - middle
  }

  points = F64(10 * batches * batch)
  columns = times.map(time => (1e9 * time.float_seconds() / points).to_fixed(1))
    + errors.map(wrong => (F64(wrong) / points).to_fixed(5))
  Console.print(name.pad_end(18) + columns.map(column => column.pad_start(10)).join(""))
}

fn main() {
  var rng = random.new(2)
  largest = Code.new(32, List.filled_by(16, _ => u32.wrap(rng.next())))
  Console.print("                     by hand     trial    their rates of error")
  print_times("Z1 at -6 dB", Codec.new(Code.cubic(1), 16), -6.0)
  print_times("D2", Codec.new(Code.checkerboard(2), 16), 3.0)
  print_times("D4", Codec.new(Code.checkerboard(4), 16), 3.0)
  print_times("E7", Codec.new(Code.e7(), 16), 3.0)
  print_times("E8", Codec.new(Code.e8(), 16), 3.0)
  print_times("E8, no shortcut", Codec.new(Code.e8(), 16, shortcuts: false), 3.0)
  print_times("Golay (24, 12)", Codec.new(golay(), 4), 3.0)
  print_times("A random (32, 16)", Codec.new(largest, 4), 3.0, batches: 2)
}
