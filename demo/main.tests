import system { FakeLog, FakeStdout }

test "the demo's words survive the noise" {
  var stdout = FakeStdout.new()
  code = with Console = edit stdout, Log = FakeLog.new() { main() }
  expect code == 0
  expect stdout.out.starts_with("Received: Meet me at the nearest point.\n")
}

test "E8 loses far fewer points than a square grid that carries as much" {
  square = wrong_points_per_sample(Codec.new(Code.checkerboard(2), 16), 3.0, 400_000)
  e8 = wrong_points_per_sample(Codec.new(Code.e8(), 16), 3.0, 400_000)
  expect 0.0 < e8 < square / 5.0
}

test "at an equal ratio, D4 is better than the square grid" {
  square = wrong_points_per_sample(Codec.new(Code.checkerboard(2), 16), 3.0, 400_000)
  d4 = wrong_points_per_sample(Codec.new(Code.checkerboard(4), 16), 3.0, 400_000)
  expect 0.0 < d4 < square / 2.0
}
