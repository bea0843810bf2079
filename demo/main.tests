import system { FakeLog, FakeStdout }

test "the offline edits conflict until they're combined, and saves spare a new one" {
  var stdout = FakeStdout.new()
  code = with Console = edit stdout, Log = FakeLog.new() { main() }
  expect code == 0
  expect stdout.out.utf8_lossy().lines() == [
    "Back online, the laptop has both edits:",
    "  bread, eggs",
    "  bread, milk",
    "The laptop combines them, and the phone gets the result:",
    "  bread, eggs, milk",
    "An old message arrives again, and changes nothing:",
    "  bread, eggs, milk",
    `The laptop saves "t".`,
    `The laptop saves "te". Someone else has edited this.`,
    `The laptop saves "tea". Someone else has edited this.`,
    "It has its last draft, and the phone's edit:",
    "  bread, eggs, milk, tea",
    "  bread, milk",
  ]
}
