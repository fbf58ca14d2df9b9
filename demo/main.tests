import system { FakeLog, FakeStdout }

test "the error reaches the total until its cell is mended, and the summaries skip the blank" {
  var stdout = FakeStdout.new()
  code = with Console = edit stdout, Log = FakeLog.new() { main() }
  expect code == 0
  expect stdout.out.utf8_lossy().lines() == [
    "   Bolts      40    0.25      10",
    "  Hinges   a few     3.5 #VALUE!",
    "   Nails            0.05       0",
    "   Total                 #VALUE!",
    "",
    "COUNT 1, COUNTA 2",
    "MIN 40, MAX 40",
    "AVERAGE 40",
    "",
    "   Bolts      40    0.25      10",
    "  Hinges       3     3.5    10.5",
    "   Nails            0.05       0",
    "   Total                    20.5",
    "",
    "COUNT 2, COUNTA 2",
    "MIN 3, MAX 40",
    "AVERAGE 21.5",
    "",
    "1152921504606846976 is too wide for a cell, whose integers run from -1125899906842623 to 1125899906842623",
  ]
}
