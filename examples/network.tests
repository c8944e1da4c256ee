import system { FakeLog, FakeStdout }

test "a cable is only used if it widens the tree" {
  var stdout = FakeStdout.new()
  code = with Console = edit stdout, Log = FakeLog.new() { main() }
  expect code == 0
  expect stdout.out.utf8_lossy().lines() == [
    "Offered Oslo-Berlin at 10. Oslo to Rome: no route",
    "Offered Paris-Rome at 40. Oslo to Rome: no route",
    "Offered Berlin-Paris at 100. Oslo to Rome: 10 Gb/s, limited by Oslo-Berlin",
    "Offered Oslo-Rome at 5. Oslo to Rome: 10 Gb/s, limited by Oslo-Berlin",
    "Offered Oslo-Paris at 80. Oslo to Rome: 40 Gb/s, limited by Paris-Rome",
  ]
}
