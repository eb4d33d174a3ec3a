import system { FakeLog, FakeStdout }

test "the demo's words survive the noise" {
  var stdout = FakeStdout.new()
  code = with Console = edit stdout, Log = FakeLog.new() { main() }
  expect code == 0
  expect stdout.out.starts_with("Received: Meet me at the nearest point.\n")
}

test "E8 loses far fewer points than a square grid that carries as much" {
  var rng = random.new(5)
  square = count_errors(edit rng, Codec.new(Code.checkerboard(2), 16), 20_000, 1000.0)
  e8 = count_errors(edit rng, Codec.new(Code.e8(), 16), 5000, 1000.0)
  expect 0 < e8 < square / 5
}
