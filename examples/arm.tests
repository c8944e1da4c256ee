import system { FakeLog, FakeStdout }

test "the cup follows whatever holds it" {
  var stdout = FakeStdout.new()
  code = with Console = edit stdout, Log = FakeLog.new() { main() }
  expect code == 0
  expect stdout.out.utf8_lossy().lines() == [
    "At first: nothing holds the cup",
    "Picked up: the cup is at (5, 4)",
    "Swung round: the cup is at (-3, 4)",
    "Handed over: the cup is at (-3, 4)",
  ]
}
