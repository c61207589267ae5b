import system { FakeLog, FakeStdout }

test "the booking that would go over capacity is turned away" {
  var stdout = FakeStdout.new()
  code = with Console = edit stdout, Log = FakeLog.new() { main() }
  expect code == 0
  expect stdout.out.utf8_lossy().lines() == [
    "booked 4 on days 3..10",
    "booked 5 on days 8..15",
    "no room for 3 on days 5..12: day 8 would be over capacity",
    "booked 5 on days 10..20",
    "the busiest day has 10 guests",
  ]
}
