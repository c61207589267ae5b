import system { FakeLog, FakeStdout }

test "the mistake is found, and so is the row at each offset" {
  var stdout = FakeStdout.new()
  code = with Console = edit stdout, Log = FakeLog.new() { main() }
  expect code == 0

  output = stdout.out.utf8_lossy()
  lines = output.lines()
  expect lines[0] == "layout: no counterexample in these samples"
  expect lines[1].starts_with("mistake: apply(compose(set_to(40), grow_by(5)), ")
  expect lines[2..] == [
    "offset 0 is in row 0, which starts at 0",
    "offset 2000 is in row 100, which starts at 2000",
    "offset 5000 is in row 172, which starts at 4990",
    "offset 22749 is in row 999, which starts at 22730",
    "offset 22750 is past the end",
  ]
}
