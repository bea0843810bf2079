import system { FakeLog, FakeStdout }

test "the offline edits conflict until they're combined, and saves spare a new one" {
  var stdout = FakeStdout.new()
  code = with Console = edit stdout, Log = FakeLog.new() { main() }
  expect code == 0
  expect stdout.out.utf8_lossy().lines() == [
    "Back online, the laptop has both edits:",
    "  bread, eggs",
    "  bread, milk",
    "The laptop combines them, and the phone gets the result:",
    "  bread, eggs, milk",
    "An old message arrives again, and changes nothing:",
    "  bread, eggs, milk",
    `The laptop saves "t".`,
    `The laptop saves "te". Someone else has edited this.`,
    `The laptop saves "tea". Someone else has edited this.`,
    "It has its last draft, and the phone's edit:",
    "  bread, eggs, milk, tea",
    "  bread, milk",
  ]
}

// The value in two versions of an app. Replicas "a" and "c" run the newer one, and "b" the older.
data Task is Json { text: Text, due: Int? = none }
data OlderTask is Json { text: Text }

const whole = `{"entries":[{"replica":"a","counter":1,"values":[{"text":"tea","due":5}]}]}`

fn written_at_a(due: Int?) -> Register<Text, Task> {
  var a = Register<Text, Task>.new()
  a.write("a", Context.empty(), Task { text: "tea", due })
  a
}

test "an older app refuses a value that it can't keep whole, so the others still agree" {
  var a = written_at_a(5), b = Register<Text, OlderTask>.new(), c = Register<Text, Task>.new()
  expect receive(json.encode(a), edit b) fails json.Error { .. }
  receive(json.encode(b), edit c)
  expect b == Register.new() and c == Register.new()

  receive(json.encode(a), edit c)
  receive(json.encode(c), edit a)
  expect json.encode(a) == whole and json.encode(c) == whole
}

test "it accepts one that has nothing new" {
  var b = Register<Text, OlderTask>.new()
  receive(json.encode(written_at_a(none)), edit b)
  expect b.read().values == [OlderTask { text: "tea" }]
}

data OpenTask is Json { text: Text, rest: json.Unknown = json.Unknown.empty() }

fn expect_whole_through<V: Owned + Json>() {
  var a = written_at_a(5), b = Register<Text, V>.new(), c = Register<Text, Task>.new()
  receive(json.encode(a), edit b)
  receive(json.encode(b), edit c)
  expect json.encode(c) == whole

  receive(json.encode(a), edit c)
  receive(json.encode(c), edit a)
  expect json.encode(a) == whole and json.encode(c) == whole
}

test "an older app that keeps what it doesn't know passes the whole value on" {
  expect_whole_through<OpenTask>()
  expect_whole_through<json.AsText<OpenTask>>()
  expect_whole_through<json.RawJson>()
}
