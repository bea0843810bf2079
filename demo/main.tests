import system { FakeLog, FakeStdout }

test "the offline edits conflict until the laptop combines them" {
  var stdout = FakeStdout.new()
  code = with Console = edit stdout, Log = FakeLog.new() { main() }
  expect code == 0
  expect stdout.out.utf8_lossy().lines() == [
    "Back online, the laptop has both edits:",
    "  bread, eggs",
    "  bread, milk",
    "The laptop combines them, and the phone gets the result:",
    "  bread, eggs, milk",
    "An old message arrives again, and changes nothing:",
    "  bread, eggs, milk",
  ]
}
