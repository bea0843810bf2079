import sim

type Note = Register<Text, Text>

test "a new register has no values, and its context is empty" {
  reading = Note.new().read()
  expect reading.values.is_empty() and reading.context == Context.empty()
}

test "a write replaces the value that its writer read" {
  var note = Note.new()
  note.write("a", Context.empty(), "tea")
  note.write("a", note.read().context, "coffee")
  expect note.read().values == ["coffee"]
}

test "two clients who write from one old context through one replica both survive" {
  var note = Note.new()
  note.write("a", Context.empty(), "tea")
  seen = note.read().context
  note.write("a", seen, "coffee")
  note.write("a", seen, "cocoa")
  expect note.read().values == ["coffee", "cocoa"]
}

test "a write replaces only the part of a conflict that its writer read" {
  var note = Note.new()
  note.write("a", Context.empty(), "tea")
  seen = note.read().context
  note.write("a", Context.empty(), "coffee")
  note.write("a", seen, "cocoa")
  expect note.read().values == ["coffee", "cocoa"]
}

test "equal values from separate writes are both kept" {
  var note = Note.new()
  for _ in 0..2 { note.write("a", Context.empty(), "tea") }
  expect note.read().values == ["tea", "tea"]
}

test "a replica that was rolled back refuses a context from its lost writes" {
  var note = Note.new()
  note.write("a", Context.empty(), "tea")
  backup = copy note
  note.write("a", note.read().context, "coffee")

  var restored = copy backup
  expect restored.write("a", note.read().context, "cocoa") fails :context_ahead
  expect restored == backup

  // It can carry on under an identifier that has never been used.
  restored.write("a2", note.read().context, "cocoa")
  expect restored.read().values == ["cocoa"]
}

test "a replica's counter never wraps around" {
  var note = Note {
    entries: [Entry { replica: "a", counter: :up_to(Int.max_value() - 1), values: [] }],
  }

  note.write("a", Context.empty(), "last")
  before = copy note
  expect note.write("a", note.read().context, "too many") fails :counter_exhausted
  expect note == before and note.read().values == ["last"]
}

test "each refusal says why" {
  ahead = json.decode<Context<Text>>(`{"latest":[{"replica":"a","counter":1}]}`)
  var note = Note.new()
  expect note.write("a", ahead, "tea") fails :context_ahead
  expect "{WriteError.context_ahead}"
    == "the context has seen writes by this replica that its register hasn't"

  note =
    json.decode<Note>(`{"entries":[{"replica":"a","counter":9223372036854775807,"values":[]}]}`)

  expect note.write("a", Context.empty(), "tea") fails :counter_exhausted
  expect "{WriteError.counter_exhausted}"
    == "this replica can't number any more writes to the register"
}

// With plain version vectors, these two clients would add a value with every write.
test "two clients who take turns from stale contexts leave two values and one entry" {
  var register = Register<Text, Int>.new()
  var contexts: List<Context<Text>> = [Context.empty(), Context.empty()]
  for turn in 0..1000 {
    register.write("a", contexts[turn % 2], turn)
    contexts[turn % 2] = register.read().context
  }

  expect register.read().values == [998, 999]
  expect register.entries.size == 1 and register.read().context.latest.size == 1
}

fn written_at(replica: Str, value: Str) -> Note {
  var note = Note.new()
  note.write(replica, Context.empty(), value)
  note
}

test "concurrent writes at two replicas both survive, in the same order on each" {
  var a = written_at("a", "tea"), b = written_at("b", "coffee")
  a.merge(b)
  b.merge(a)
  expect a.read().values == ["tea", "coffee"] and a == b
}

test "a replaced value doesn't come back from a stale replica" {
  stale = written_at("a", "tea")
  var note = Note.new()
  note.merge(stale)
  note.write("b", note.read().context, "coffee")
  note.merge(stale)
  expect note.read().values == ["coffee"]
}

test "a write replaces a value that reaches its replica only afterward" {
  var a = written_at("a", "tea"), b = Note.new()
  b.write("b", a.read().context, "coffee")
  b.merge(a)
  a.merge(b)
  expect b.read().values == ["coffee"] and a == b
}

test "a write keeps a value at its replica that its writer didn't read" {
  a = written_at("a", "tea")
  var b = written_at("b", "coffee")
  b.write("b", a.read().context, "cocoa")
  b.merge(a)
  expect b.read().values == ["coffee", "cocoa"]
}

test "one merge can drop a replica's old value, keep another and add a new one" {
  var a = written_at("a", "tea")
  seen = a.read().context
  a.write("a", Context.empty(), "coffee")
  var b = copy a
  a.write("a", seen, "cocoa")
  b.merge(a)
  expect b.read().values == ["coffee", "cocoa"]
}

test "copies that wrongly share an identifier merge with no error, and a value can be lost" {
  var first = written_at("a", "tea"), second = written_at("a", "milk")
  first.merge(second)
  second.merge(first)
  expect first.read().values == ["tea"] and second.read().values == ["milk"]

  first.write("b", first.read().context, "cocoa")
  second.merge(first)
  expect json.encode(each(first, second))
    == `{"entries":[{"replica":"a","counter":1,"values":[]},`
      + `{"replica":"b","counter":1,"values":["cocoa"]}]}`
}

fn conflict() -> Note {
  var note = written_at("a", "tea")
  note.merge(written_at("b", "coffee"))
  note
}

test "resolving replaces the conflict everywhere, and keeps a value that it didn't see" {
  var note = conflict()
  expect note.resolve("a", values => values.join(" or "))
  note.merge(conflict())
  note.merge(written_at("c", "cocoa"))
  expect note.read().values == ["tea or coffee", "cocoa"]
}

// Has five values from three replicas, which arrived in neither their order nor its reverse.
fn large_conflict() -> Note {
  var note = written_at("b", "tea")
  note.write("b", Context.empty(), "cocoa")
  note.merge(written_at("c", "milk"))
  note.merge(written_at("a", "water"))
  note.write("b", Context.empty(), "coffee")
  note
}

test "both kinds of read list each value once, by replica and then oldest first" {
  note = large_conflict()
  expect note.read().values == ["water", "tea", "cocoa", "coffee", "milk"]
  expect note.read_as(value => value.size).values == [5, 3, 5, 6, 4]
}

test "a resolver is given every value that its result replaces" {
  var note = large_conflict()
  expect note.resolve("b", values => values.join(" "))
  expect note.read().values == ["water tea cocoa coffee milk"]
}

test "resolving writes nothing if there's no conflict" {
  before = each(Note.new(), written_at("a", "tea"))
  var note = copy before
  expect not note.resolve("a", _ => "unwanted")
  expect note == before
}

data Undecided {}

fn give_up(_values: [Text]) -> Text { fail Undecided {} }

test "a resolver that fails leaves the conflict as it was" {
  var note = conflict()
  expect note.resolve("a", give_up) fails Undecided {}
  expect note == conflict()
}

test "resolving at a replica whose counter is used up leaves the conflict as it was" {
  var note = Note {
    entries: [Entry { replica: "a", counter: :up_to(Int.max_value()), values: ["x", "y"] }],
  }

  before = copy note
  expect note.resolve("a", values => values[0]) fails :counter_exhausted
  expect note == before
}

test "two replicas that resolve at once conflict again, until one of them resolves that" {
  var a = conflict(), b = conflict()
  a.resolve("a", values => values[0])
  b.resolve("b", values => values[0])
  a.merge(b)
  expect a.read().values == ["tea", "tea"]
  a.resolve("a", values => values[0])
  b.merge(a)
  expect b.read().values == ["tea"]
}

unique type Ticket { seat: Int }

test "values that can't be copied or compared are written, merged and read" {
  var a = Register<(Text, u8), Ticket>.new(), b = Register<(Text, u8), Ticket>.new()
  a.write(("east", 1), Context.empty(), Ticket { seat: 12 })
  b.write(("east", 2), Context.empty(), Ticket { seat: 14 })
  a.merge(b)
  reading = a.read_as(ticket => ticket.seat)
  expect reading.values == [12, 14]
  a.write(("east", 1), reading.context, Ticket { seat: 16 })
  expect a.read_as(ticket => ticket.seat).values == [16]
}

// Whether an entry has room for four times its values and a few more, or has any room and no
// values. A list doesn't say how much room it has, so this asks for that much and sees whether it
// allocates.
fn has_room_to_spare(edit register: Register<Text, Int>) -> Bool {
  for edit entry in register.entries {
    more = if entry.values.is_empty() { 1 } else { 3 * entry.values.size + 16 }
    if sim.bytes_allocated(() => entry.values.reserve_exact(more)) == 0 { return true }
  }

  false
}

// A thousand values that conflict at replica "a", and the context of a read after each write.
fn pile_up() -> (Register<Text, Int>, List<Context<Text>>) {
  var register = Register<Text, Int>.new(), contexts = List<Context<Text>>()
  for value in 0..1000 {
    register.write("a", Context.empty(), value)
    contexts.push(register.read().context)
  }

  (register, contexts)
}

type Settling = write_here | write_elsewhere | resolve | merge

test "a conflict that's settled at once gives its memory back" {
  var (register, contexts) = pile_up()
  match each(Settling.all) {
    :write_here => register.write("a", contexts[999], -1)
    :write_elsewhere => register.write("b", contexts[999], -1)
    :resolve => register.resolve("a", _ => -1)
    :merge => {
      var other = Register<Text, Int>.new()
      other.write("b", contexts[999], -1)
      register.merge(other)
    }
  }

  expect register.read().values == [-1]
  expect not has_room_to_spare(edit register)
}

test "a conflict that dwindles gives its memory back as it goes" {
  var (register, contexts) = pile_up()
  var other = Register<Text, Int>.new()
  left = each(0, 1, 2, 10, 100, 200)
  for context in contexts[..1000 - left] {
    other.write("b", context, -1)
    register.merge(other)
  }

  expect register.entries[0].values.size == left
  expect not has_room_to_spare(edit register)
}

test "a conflict that grows and shrinks keeps little spare room" (rounds: List<(u8, u8)>) {
  var writer = Register<Text, Int>.new(), follower = Register<Text, Int>.new()
  var contexts: List<Context<Text>> = [Context.empty()]
  for (added, kept) in rounds {
    for value in 0..Int(added) {
      writer.write("a", Context.empty(), value)
      contexts.push(writer.read().context)
    }

    follower.merge(writer)
    writer.write("a", contexts[max(0, contexts.size - 1 - Int(kept))], -1)
    follower.merge(writer)
  }

  expect not has_room_to_spare(edit writer) and not has_room_to_spare(edit follower)
}

test "the tests above can see room that's to spare" {
  var (register, _) = pile_up()
  register.entries[0].values.truncate(200)
  expect has_room_to_spare(edit register)
}
