// Turns volume-to-noise ratios into deviations.

import lattice { Code, Codec }
import ./helpers { refusal }

fn deviation(take code: Code, decibels: F64) -> Text {
  Codec.new(code, 16).deviation_at(decibels).to_fixed(3)
}

test "a ratio's deviation allows for the codec's rate" {
  expect deviation(Code.e8(), 3.0) == "992.288"
  expect deviation(Code.e7(), 3.0) == "1042.653"
  expect deviation(Code.checkerboard(4), 3.0) == "834.411"
  expect deviation(Code.cubic(1), 0.0) == "991.112"
}

test "a ratio may be from -100 to 100 decibels" {
  expect deviation(Code.cubic(1), -100.0) == "99111208.763"
  expect deviation(Code.cubic(1), 100.0) == "0.010"
}

test "any other ratio is refused, and named" {
  bad = each(101.0, 100.000001, -100.000001, F64.infinity(), -F64.infinity(), F64.nan())
  expect Codec.new(Code.e8(), 16).deviation_at(bad) fails :bad_ratio(_)
  expect refusal(() => deviation(Code.e8(), bad))
    == "a ratio has to be from -100 to 100 decibels, not {bad}"
}
