// Checks what README.md says about the number of levels at which to compare lattices.

import lattice { Code, Codec }

fn reed_muller() -> Code { Code.new(16, [0xffff, 0xaaaa, 0xcccc, 0xf0f0, 0xff00]) }

// Each case is a number of levels, and its wrong points in 10 million at 3 decibels.
fn check_counts(name: Str, code: Code, cases: [(Int, Int)]) {
  for (levels, expected) in cases {
    codec = Codec.new(copy code, levels)
    wrong = codec.trial(1, codec.deviation_at(3.0), 10_000_000).wrong_points
    if wrong != expected {
      panic("{name} at {levels} levels has {wrong} wrong, not {expected}")
    }
  }
}

fn main() {
  check_counts("E8", Code.e8(), [(2, 32_600), (4, 34_934), (8, 34_934)])
  check_counts("Reed-Muller", reed_muller(), [(2, 7121), (4, 53_059), (8, 53_066)])
  d4_cases = [(16, 55_183), (512, 55_237), (4096, 60_512), (32_768, 1_154_597)]
  check_counts("D4", Code.checkerboard(4), d4_cases)
}
