import system { FakeLog, FakeStdout }

test "the demo prints its playlist" {
  var stdout = FakeStdout.new()
  code = with Console = edit stdout, Log = FakeLog.new() { main() }
  expect code == 0
  expect stdout.out.utf8_lossy().lines() == [
    " 0.0  Still Water",
    "17.2  First Frost (or Slow Train, Low Tide)",
    "16.3  Paper Boats (or Long Shadows)",
    "16.4  Porch Light",
    "13.9  Market Day",
    "29.7  Open Road",
    "19.8  Fireworks",
    "A new song would help most between Market Day and Open Road.",
  ]
}
