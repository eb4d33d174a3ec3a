// Gives a trial and a replay every kind of bad request, and the good ones beside them.

import lattice { Code, Codec }
import ./helpers { refusal }

const last = (1 << 48) - 1

// A trial and a replay both have to give this refusal, or both answer if it's none.
fn expect_of_both(deviation: F64, points: Int, start: Int, expected: Text?) {
  codec = Codec.new(Code.new(32, [0xffff_ffff]), 4)
  expect refusal(() => codec.trial(u64.max_value(), deviation, points, start)) == expected
  expect refusal(() => codec.replay(u64.max_value(), deviation, points, start)) == expected
}

test "a deviation has to be a number from 0 to 65,536" {
  bad = each(-1.0, -1e-300, 65_536.001, 65_537.0, F64.infinity(), F64.nan())
  expect_of_both(bad, each(0, 1), 0, "a deviation has to be from 0 to 65536, not {bad}")
  for good in [0.0, 5e-324, 65_536.0] { expect_of_both(good, 1, 0, none) }
}

test "the start and the number of points can't be negative" {
  bad = each(-1, Int.min_value())
  expect_of_both(1.0, 0, bad, "the start has to be 0 or more, not {bad}")
  expect_of_both(1.0, bad, 5, "the number of points has to be 0 or more, not {bad}")
}

test "the start and the number of points add up to at most 2^48" {
  expect_of_both(1.0, 1, last, none)
  expect_of_both(1.0, 0, last + 1, none)
  most = Int.max_value()
  for (points, start) in [(2, last), (0, last + 2), (last + 2, 0), (most, most), (1, most)] {
    expect_of_both(1.0, points, start, "a start of {start} and {points} points add up to over 2^48")
  }
}

test "a limit has to be 1 or more" {
  codec = Codec.new(Code.e8(), 16)
  bad = each(0, -1, Int.min_value())
  points = each(0, 1)
  expect refusal(() => codec.trial(1, 1.0, points, limit: bad))
    == "a limit on wrong points has to be 1 or more, not {bad}"
  for good in [1, Int.max_value()] { expect codec.trial(1, 1.0, 5, limit: good).points == 5 }
}

test "of several bad values, the deviation is named first, then the start, points and limit" {
  codec = Codec.new(Code.e8(), 16)
  expect codec.trial(1, -1.0, -3, start: -2, limit: 0) fails :bad_deviation(x) and x == -1.0
  expect codec.trial(1, 1.0, -3, start: -2, limit: 0) fails :bad_start(-2)
  expect codec.trial(1, 1.0, -3, start: 0, limit: 0) fails :bad_points(-3)
  expect codec.trial(1, 1.0, 3, start: 0, limit: 0) fails :bad_limit(0)
}
