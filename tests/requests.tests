// Gives a trial and a replay every kind of bad request, and the good ones beside them.

import lattice { Code, Codec }

const last = (1 << 48) - 1

// Returns the text of the failure, or none if there isn't one. It has to be the same for both
// calls.
fn refusal(deviation: F64, points: Int, start: Int) -> Text? {
  codec = Codec.new(Code.new(32, [0xffff_ffff]), 4)
  var texts: [Text?; 2] = [none, none]
  _ = codec.trial(u64.max_value(), deviation, points, start) catch e { texts[0] = "{e}" }
  _ = codec.replay(u64.max_value(), deviation, points, start) catch e { texts[1] = "{e}" }
  expect texts[0] == texts[1]
  texts[0]
}

test "a deviation has to be a number from 0 to 65,536" {
  bad = each(-1.0, -1e-300, 65_536.001, 65_537.0, F64.infinity(), F64.nan())
  expect refusal(bad, each(0, 1), 0) == "a deviation has to be from 0 to 65536, not {bad}"
  for good in [0.0, 5e-324, 65_536.0] { expect refusal(good, 1, 0) is none }
}

test "the start and the number of points can't be negative" {
  bad = each(-1, Int.min_value())
  expect refusal(1.0, 0, bad) == "the start has to be 0 or more, not {bad}"
  expect refusal(1.0, bad, 5) == "the number of points has to be 0 or more, not {bad}"
}

test "the start and the number of points add up to at most 2^48" {
  expect refusal(1.0, 1, last) is none
  expect refusal(1.0, 0, last + 1) is none
  most = Int.max_value()
  for (points, start) in [(2, last), (0, last + 2), (last + 2, 0), (most, most), (1, most)] {
    expect refusal(1.0, points, start)
      == "a start of {start} and {points} points add up to over 2^48"
  }
}

test "a limit has to be 1 or more" {
  codec = Codec.new(Code.e8(), 16)
  bad = each(0, -1, Int.min_value())
  expect ("{codec.trial(1, 1.0, each(0, 1), limit: bad)}" catch e { "{e}" })
    == "a limit on wrong points has to be 1 or more, not {bad}"
  for good in [1, Int.max_value()] { expect codec.trial(1, 1.0, 5, limit: good).points == 5 }
}
