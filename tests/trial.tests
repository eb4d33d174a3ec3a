// Compares trials with their replays, and with each other.

import lattice { Code, Codec, Counts }
import random
import ./helpers { any_codec, at_every_level, counts_one_at_a_time, levels_of, usual_codes }

fn replayed(codec: Codec, seed: u64, deviation: F64, points: Int, start: Int) -> Counts {
  replay = codec.replay(seed, deviation, points, start)
  counts_one_at_a_time(codec, replay.messages, replay.samples, start)
}

test "a trial has the counts of its replay, decoded one point at a time" (seed: u64) {
  var rng = random.new(seed)
  codec = any_codec(edit rng, 1 + rng.below(7))
  deviation = 0.5 * rng.float() * F64(codec.step())
  (points, start) = (rng.below(1 << rng.below(11)), rng.below(1 << rng.below(48)))
  expect codec.trial(seed, deviation, points, start)
    == replayed(codec, seed, deviation, points, start)
}

// The most levels have the smallest step, and so many ties.
test "a trial of several jobs has those counts too, with shortcuts or without" {
  code = usual_codes()[each(0..usual_codes().size)]
  codecs = at_every_level(code)
  for codec in [codecs[2], codecs[codecs.size - 1]] {
    deviation = codec.deviation_at(2.0)
    counts = codec.trial(7, deviation, 5000, start: 77)
    expect counts.wrong_points > 0 and counts == replayed(codec, 7, deviation, 5000, 77)
    plain = Codec.new(code, levels_of(codec), shortcuts: false)
    expect plain.trial(7, deviation, 5000, start: 77) == counts
  }
}

test "a late trial has the counts of its replay, given as my own channel" {
  codec = Codec.new(Code.e8(), 16)
  (deviation, start) = (codec.deviation_at(0.0), 1_000_000_000_000)
  replay = codec.replay(1, deviation, 1000, start)
  own = codec.count_errors(replay.messages, replay.samples)
  first = own.first_wrong else panic("0 decibels is a lot of noise")
  expect codec.trial(1, deviation, 1000, start) == Counts { ..own, first_wrong: start + first }
}

test "the parts' counts add up to the whole's" (seed: u64) {
  var rng = random.new(seed)
  codec = Codec.new(Code.checkerboard(4), 512)
  (start, first, second) = (rng.below(1000), rng.below(5000), rng.below(5000))
  deviation = codec.deviation_at(6.0 * rng.float())
  a = codec.trial(seed, deviation, first, start)
  b = codec.trial(seed, deviation, second, start + first)
  expect codec.trial(seed, deviation, first + second, start) == Counts {
    points: first + second,
    wrong_points: a.wrong_points + b.wrong_points,
    wrong_bits: a.wrong_bits + b.wrong_bits,
    ties: a.ties + b.ties,
    first_wrong: a.first_wrong else b.first_wrong,
  }
}

test "no points, and no noise, have no errors" (seed: u64) {
  codec = Codec.new(Code.e8(), 16)
  nothing = Counts { points: 0, wrong_points: 0, wrong_bits: 0, ties: 0, first_wrong: none }
  expect codec.trial(seed, 65_536.0, 0, start: 5) == nothing
  expect codec.trial(seed, 0.0, 1000) == Counts { ..nothing, points: 1000 }
}

test "nothing but noise leaves one point in 16 right" {
  expect 936_200
    <= Codec.new(Code.cubic(1), 16).trial(1, 65_536.0, 1_000_000).wrong_points
    <= 938_800
}

test "a trial of 2^48 points stops just after the one that reaches its limit" (seed: u64) {
  codec = Codec.new(Code.e7(), 16)
  deviation = codec.deviation_at(3.0)
  counts = codec.trial(seed, deviation, 1 << 48, limit: 100)
  expect counts.wrong_points == 100
  expect codec.trial(seed, deviation, counts.points) == counts
  expect codec.trial(seed, deviation, counts.points - 1).wrong_points == 99
}

test "a trial with a limit is extended by taking the wrong points so far off its limit" {
  codec = Codec.new(Code.e8(), 16)
  deviation = codec.deviation_at(3.0)
  expect codec.trial(1, deviation, 10_000, limit: 100)
    == Counts { points: 10_000, wrong_points: 34, wrong_bits: 179, ties: 0, first_wrong: 426 }
  expect codec.trial(1, deviation, 1 << 40, start: 10_000, limit: 66)
    == Counts { points: 17_036, wrong_points: 66, wrong_bits: 350, ties: 0, first_wrong: 10_655 }
  expect codec.trial(1, deviation, 1 << 40, limit: 100)
    == Counts { points: 27_036, wrong_points: 100, wrong_bits: 529, ties: 0, first_wrong: 426 }
}

test "100 wrong points of E7 take about 23,000" {
  codec = Codec.new(Code.e7(), 16)
  expect 11_500 <= codec.trial(1, codec.deviation_at(3.0), 1 << 48, limit: 100).points <= 34_500
}

// These points make several jobs, each of whole blocks of 32. In light noise a limit is often a
// job's last wrong point, and in heavy noise it can be the job's very first or last point.
test "a limit counts the points up to it, and nothing later" {
  codec = Codec.new(Code.new(32, List.filled_by(9, i => u32(0x00b7_1d63) << i)), 2)
  (deviation, points, start) = (each(11_300.0, 65_536.0), 1300, 1000)
  replay = codec.replay(3, deviation, points, start)
  var wrong = 0
  for n, found in codec.decode_all(replay.samples) {
    if found.message == replay.messages[n] { continue }
    wrong += 1
    if wrong <= 30 or n % 64 == 0 or n % 64 == 63 {
      expect codec.trial(3, deviation, points, start, limit: wrong)
        == codec.trial(3, deviation, n + 1, start)
    }
  }

  expect wrong > 10
  expect codec.trial(3, deviation, points, start, limit: wrong + 1)
    == replayed(codec, 3, deviation, points, start)
}
