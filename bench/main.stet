// Times encoding and decoding on one core, in nanoseconds for each point.

import lattice { Code, Codec }
import random
import extra/timing
import ../tests/codes { golay }

const points_per_batch = 4096

fn print_times(name: Str, codec: Codec) {
  var rng = random.new(1)
  messages = List.filled_by(points_per_batch, _ => rng.next() & codec.max_message())
  samples = List.filled_by(points_per_batch * codec.dimension(), _ => u16.wrap(rng.next()))
  to_send = timing.inputs([messages])
  received = timing.inputs([samples])
  report = timing.run(timing.Options { time_per_case: 300ms, rounds: 10 }, (edit bench) => {
    bench.time("encode_all", to_send, batch => codec.encode_all(batch))
    bench.time(
      "decode",
      received,
      batch => batch.chunks(codec.dimension()).map(p => codec.decode(p)),
    )
    bench.time("decode_all", received, batch => codec.decode_all(batch))
  })

  times =
    report.cases.map(case => (case.median() / F64(points_per_batch)).to_fixed(1).pad_start(12))
  Console.print(name.pad_end(18) + times.join(""))
}

fn main() {
  Console.print("ns for each point   encode_all      decode  decode_all")
  print_times("D4", Codec.new(Code.checkerboard(4), 16))
  print_times("E7", Codec.new(Code.e7(), 16))
  print_times("E8, no shortcut", Codec.new(Code.e8(), 16, shortcuts: false))
  print_times("E8, shortcut", Codec.new(Code.e8(), 16))
  print_times("Golay (24, 12)", Codec.new(golay(), 4))
}
