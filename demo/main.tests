import system { FakeStdout }

test "times before 0 go in the windows before it" {
  var stdout = FakeStdout.new()
  with Console = edit stdout { print_windows(60) }
  expect stdout.out.utf8_lossy().lines() == [
    "-61 is 59 s into window -2",
    "-60 starts window -1",
    "-1 is 59 s into window -1",
    "0 starts window 0",
    "59 is 59 s into window 0",
    "3600 starts window 60",
  ]
}
