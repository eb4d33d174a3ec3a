// Runs long trials, checks their rates and prints their counts. Unlike a test, a built program uses
// the real vector instructions and several cores. The ranges are five standard errors on each side.

import lattice { Code, Codec, Counts }

fn report(name: Str, counts: Counts, is_right: Bool) {
  if not is_right { panic("{name}: {counts}") }
  Console.print("{name}: {counts}")
}

fn check_a_rate() {
  codec = Codec.new(Code.e8(), 16)
  deviation = codec.deviation_at(3.0)
  whole = codec.trial(1, deviation, 10_000_000)
  report(
    "E8 at 3 dB",
    whole,
    33_600 <= whole.wrong_points <= 35_700 and 183_000 <= whole.wrong_bits <= 195_000,
  )

  plain = Codec.new(Code.e8(), 16, shortcuts: false).trial(1, deviation, 10_000_000)
  report("With no shortcut", plain, plain == whole)

  a = codec.trial(1, deviation, 3_333_333)
  b = codec.trial(1, deviation, 6_666_667, start: 3_333_333)
  sum = Counts {
    points: a.points + b.points,
    wrong_points: a.wrong_points + b.wrong_points,
    wrong_bits: a.wrong_bits + b.wrong_bits,
    ties: a.ties + b.ties,
    first_wrong: a.first_wrong else b.first_wrong,
  }

  report("In two parts", sum, sum == whole)
}

fn check_the_tail() {
  counts = Codec.new(Code.cubic(1), 16).trial(1, 409.6, 200_000_000)
  report("Z1 at five deviations", counts, 65 <= counts.wrong_points <= 170)
}

fn check_a_limit(limit: Int) {
  codec = Codec.new(Code.e7(), 16)
  deviation = codec.deviation_at(3.0)
  counts = codec.trial(1, deviation, 1 << 48, limit: limit)
  report(
    "E7 to {limit} wrong points",
    counts,
    counts.wrong_points == limit
      and codec.trial(1, deviation, counts.points) == counts
      and codec.trial(1, deviation, counts.points - 1).wrong_points == limit - 1,
  )
}

// The longest replay, of the very last points.
fn check_a_replay(name: Str, codec: Codec) {
  (deviation, points) = (codec.deviation_at(1.0), 1_000_000)
  start = (1 << 48) - points
  replay = codec.replay(1, deviation, points, start)
  own = codec.count_errors(replay.messages, replay.samples)
  counts = codec.trial(1, deviation, points, start)
  report(name, counts, counts == Counts { ..own, first_wrong: own.first_wrong.map(n => start + n) })
}

fn main() {
  check_a_rate()
  check_the_tail()
  for limit in [100, 150_000] { check_a_limit(limit) }
  check_a_replay("E8's last points", Codec.new(Code.e8(), 256))
  wide = Code.new(32, [0xffff_0000, 0x00ff_ff00, 0x8f0f_0f0f])
  check_a_replay("The last points of 32 samples", Codec.new(wide, 4))
}
