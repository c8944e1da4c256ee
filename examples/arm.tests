import system { FakeLog, FakeStdout }

test "the cup follows whatever holds it" {
  var stdout = FakeStdout.new()
  code = with Console = edit stdout, Log = FakeLog.new() { main() }
  expect code == 0
  expect stdout.out.utf8_lossy().lines() == [
    "At first: nothing holds the cup",
    "Picked up: the cup is at (5, 4), and the hand sees it at (1, 0)",
    "Swung round: the cup is at (-3, 4), and the hand sees it at (1, 0)",
    "Handed over: the cup is at (-3, 4), and the hand sees it at (1, 0)",
    "Swung back: the cup is at (-3, 4), and the hand sees it at (1, 8)",
  ]
}

test "a placement's inverse undoes it, from either side" {
  place = Placement { x: each(-2, 0, 3), y: each(0, 5), turns: each(0..4) }
  expect compose(place, inverse(place)) == Placement {}
  expect compose(inverse(place), place) == Placement {}
}
