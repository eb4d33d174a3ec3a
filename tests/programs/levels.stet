// Checks what README.md says about the number of levels at which to compare lattices.

import lattice { Code, Codec, Counts }
import random { Rng }
import ../codes { reed_muller }

// These are README.md's two limits.
const least_levels = 4
const least_deviation = 20.0

// Each generator has a coordinate of its own, so they're independent. There's room for 16 levels.
fn any_code(edit rng: Rng) -> Code {
  dimension = 1 + rng.below(16)
  count = 1 + rng.below(min(dimension, 6))
  generators = List.filled_by(count, i => {
    shared_bits = rng.below(1 << (dimension - count))
    u32((shared_bits << count) | (1 << i))
  })

  Code.new(dimension, generators)
}

// A rate is the lattice's own only if the number of levels doesn't change it.
fn check_rates_agree(code: Code, decibels: F64) {
  var counts = List<Int>()
  for levels in List.filled_by(16, digit_bits => 2 << digit_bits) {
    codec = Codec.new(copy code, levels) catch :too_many_bits(_) { break }
    deviation = codec.deviation_at(decibels)
    if levels >= least_levels and deviation >= least_deviation {
      counts.push(codec.trial(1, deviation, 2_000_000).wrong_points)
    }
  }

  Console.print(
    "{code.dimension} coordinates, {code.patterns.size} patterns, {decibels} dB: {counts}"
  )
  if counts.size < 3 { panic("too few levels were compared") }
  if counts.any(a => counts.any(b => 100 * a > 101 * b)) { panic("rates differ by over 1%") }
}

// Each case is a number of levels, and its wrong points in 10 million at 3 decibels.
fn check_counts(name: Str, code: Code, cases: [(Int, Int)]) {
  for (levels, expected) in cases {
    codec = Codec.new(copy code, levels)
    wrong = codec.trial(1, codec.deviation_at(3.0), 10_000_000).wrong_points
    Console.print("{name} at {levels} levels: {wrong}")
    if wrong != expected { panic("the count has changed") }
  }
}

// The most levels have a step of 1, so rounding the noise makes about nine times as many errors.
fn check_the_smallest_step() {
  (coarse, fine) = (Codec.new(Code.checkerboard(4), 16), Codec.new(Code.checkerboard(4), 65_536))
  usual = coarse.trial(1, coarse.deviation_at(3.0), 2_000_000).wrong_points
  counts = fine.trial(1, fine.deviation_at(3.0), 2_000_000)
  Console.print("D4 at 65536 levels: {counts}")
  if not (8 * usual < counts.wrong_points < 10 * usual) { panic("the rate has changed") }

  expected = Counts {
    points: 2_000_000,
    wrong_points: 96_769,
    wrong_bits: 258_054,
    ties: 108_146,
    first_wrong: 3,
  }

  if counts != expected { panic("the counts have changed") }
}

fn main() {
  check_the_smallest_step()
  if Env.args().any(arg => "{arg}" == "--smallest-step-only") { return }

  check_counts("E8", Code.e8(), [(2, 32_600), (4, 34_934), (8, 34_934)])
  check_counts("Reed-Muller", reed_muller(), [(2, 7121), (4, 53_059), (8, 53_066)])
  d4_cases = [(16, 55_183), (512, 55_237), (4096, 60_512), (32_768, 1_154_597)]
  check_counts("D4", Code.checkerboard(4), d4_cases)

  var rng = random.new(1)
  usual = [Code.cubic(1), Code.checkerboard(4), Code.e7(), Code.e8(), reed_muller()]
  for code in usual + List.filled_by(12, _ => any_code(edit rng)) {
    for decibels in [0.0, 3.0] { check_rates_agree(code, decibels) }
  }
}
