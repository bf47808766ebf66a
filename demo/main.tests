import system { FakeLog, FakeStdout }

test "the summary tells three stories, and the follow-up adds a fourth" {
  var stdout = FakeStdout.new()
  code = with Console = edit stdout, Log = FakeLog.new() { main() }
  expect code == 0
  expect stdout.out.utf8_lossy().lines() == [
    "Summary (30 words):",
    "  About 400 residents were moved to the high school. [stands for 2 others]",
    "  Inspectors visited the site in March. [context]",
    "  They warned of cracks in the spillway. [stands for 2 others]",
    "  Rain broke the Elm Valley dam on Monday. [stands for 3 others]",
    "What else (12 words):",
    "  Route 9 is closed until Friday. [stands for 1 other]",
    "  Engineers blame cracks in the spillway. [stands for 2 others]",
  ]
}
