// Registers travel between replicas, and contexts go to clients and back.
import bytes
import codec
import json
import mvregister { Context, Reading, Register, StoredContext, StoredRegister }
import ./helpers { Note }

fn sample() -> Note {
  var a = Note.new(), b = Note.new()
  a.write("a", Context.empty(), "tea")
  b.write("b", a.read().context, "coffee")
  b.write("b", a.read().context, "cocoa")
  b
}

test "the JSON of a register and of a reading is as documented" {
  expect json.encode(sample())
    == `{"entries":[{"replica":"a","counter":1,"values":[]},`
      + `{"replica":"b","counter":2,"values":["coffee","cocoa"]}]}`
  expect json.encode(sample().read())
    == `{"values":["coffee","cocoa"],`
      + `"context":{"latest":[{"replica":"a","counter":1},{"replica":"b","counter":2}]}}`
}

fn expect_stored_as<T: bytes.Bytes<bytes.Anywhere> + Equal + Owned>(value: T, hex: Str) {
  expect codec.hex(bytes.encode(value)) == hex
  expect codec.from_hex(hex) is some(stored) and bytes.try_decode<T>(stored) == value
}

// The version from before saves wrote these. It can't read a record that has any other field.
test "a program that never saves reads and writes the bytes that it always has" {
  entries = "a2038f427c78e89001604161026246636f6666656545636f636f614162"
  context = "813603a2028f42e890014161024162"
  expect_stored_as(sample(), "81abed" + entries)
  expect_stored_as(sample().read().context, context)
  expect_stored_as(sample().read(), "827c78fb9c6246636f6666656545636f636f61" + context)
  expect_stored_as<List<Note>>([sample(), Note.new()], "a201abed" + entries + "60")
}

test "a register and a context with gaps keep their bytes, and so do their rows in a store" {
  var note = Note.new()
  note.write("a", Context.empty(), "milk")
  draft = note.save("a", Context.empty(), "t")
  context = note.save("a", draft.context, "tea").context
  expect_stored_as(note, "81abeda1038f427c78e8904c830fa0f3b4f8bb420103400362446d696c6b437465614161")
  expect_stored_as(context, "813603a1028f42e8904b830fa0f3b4f8bb404101034161")

  expect_stored_as(
    note.to_stored(),
    "81abeda1049e228f427c78e890830fa0f3b4f8bb42010340030362446d696c6b437465614161",
  )
  expect_stored_as(context.to_stored(), "813603a1039e228f42e890830fa0f3b4f8bb40410103034161")
  expect note.to_stored().load() == note and context.to_stored().load() == context
}

test "the JSON from before saves still loads" {
  register = `{"entries":[{"replica":"a","counter":1,"values":[]},`
    + `{"replica":"b","counter":2,"values":["coffee","cocoa"]}]}`
  context = `{"latest":[{"replica":"a","counter":1},{"replica":"b","counter":2}]}`
  reading = `{"values":["coffee","cocoa"],"context":` + context + "}"
  expect json.decode<Note>(register) == sample()
  expect json.decode<Context<Text>>(context) == sample().read().context
  expect json.decode<Reading<Text, Text>>(reading) == sample().read()
}

type Replica = Int where 0 <= it < 3

test "registers and readings read back as they were" (writes: List<(Replica, Bool, Text?)>) {
  var register = Register<Int, Text?>.new()
  for (replica, has_read, value) in writes {
    context = if has_read { register.read().context } else { Context.empty() }
    register.write(replica, context, value)
  }

  expect json.decode<Register<Int, Text?>>(json.encode(register)) == register
  expect bytes.try_decode<Register<Int, Text?>>(bytes.encode(register)) == register
  reading = register.read()
  expect json.decode<Reading<Int, Text?>>(json.encode(reading)) == reading
  expect bytes.try_decode<Reading<Int, Text?>>(bytes.encode(reading)) == reading
}

test "a context that went to a client as text still replaces what it read" {
  var note = sample()
  token = json.encode(note.read().context)
  note.write("b", json.decode<Context<Text>>(token), "water")
  expect note.read().values == ["water"]
}

test "a malformed context is rejected" {
  dots = each(
    `{"replica":"b","counter":1},{"replica":"a","counter":1}`,
    `{"replica":"a","counter":1},{"replica":"a","counter":2}`,
    `{"replica":"a","counter":0}`,
    `{"replica":"a","counter":-1}`,
    `{"replica":"a","counter":9223372036854775808}`,
  )

  expect json.try_decode<Context<Text>>(`{"latest":[` + dots + "]}") is none
}

test "a malformed register is rejected" {
  entries = each(
    `{"replica":"b","counter":1,"values":[]},{"replica":"a","counter":1,"values":[]}`,
    `{"replica":"a","counter":1,"values":[]},{"replica":"a","counter":2,"values":[]}`,
    `{"replica":"a","counter":0,"values":[]}`,
    `{"replica":"a","counter":1,"values":["tea","coffee"]}`,
  )

  expect json.try_decode<Note>(`{"entries":[` + entries + "]}") is none
}

// These have a register's fields, but none of its rules.
data LooseEntry { replica: Text, counter: Int, values: List<Text> }
data LooseRegister is bytes.Bytes { entries: List<LooseEntry> }

test "bytes are read as a register exactly if they keep its rules" {
  values = List<Text>.filled(each(0..=2), "tea")
  first = LooseEntry { replica: "b", counter: each(-1..=2), values }
  second = LooseEntry { replica: each("a", "b", "c"), counter: 1, values: [] }
  is_sound = first.counter >= max(1, first.values.size) and second.replica == "c"
  encoded = bytes.encode(LooseRegister { entries: [first, second] })
  expect (bytes.try_decode<Note>(encoded) is not none) == is_sound
}

// The same for the types that a store keeps.
data LooseGaps { last: Int, missing: List<Int>, held: List<Int> }
data LooseStoredEntry { replica: Text, counter: Int, values: List<Text>, gaps: LooseGaps? }
data LooseStoredRegister is bytes.Bytes { entries: List<LooseStoredEntry> }
data LooseStoredCovered { replica: Text, counter: Int, gaps: LooseGaps? }
data LooseStoredContext is bytes.Bytes { latest: List<LooseStoredCovered> }

test "a store's row is read exactly if it keeps the rules" {
  counter = each(0..=3)
  values = List<Text>.filled(each(0..=2), "tea")
  held: List<Int> = each([], [1])
  gaps: LooseGaps? = each(none, LooseGaps { last: 3, missing: [2], held })
  next: Text = each("a", "b", "c")
  entries: List<LooseStoredEntry> = [
    LooseStoredEntry { replica: "b", counter, values, gaps },
    LooseStoredEntry { replica: next, counter: 1, values: [], gaps: none },
  ]

  is_counted = next == "c" and if gaps is none { counter >= 1 } else { counter == 3 }
  has_room = if gaps is none { values.size <= counter } else { values.size == held.size }
  register = bytes.encode(LooseStoredRegister { entries })
  expect (bytes.try_decode<StoredRegister<Text, Text>>(register) is not none)
    == (is_counted and has_room)

  latest = entries.map(it => LooseStoredCovered {
    replica: it.replica,
    counter: it.counter,
    gaps: it.gaps,
  })

  context = bytes.encode(LooseStoredContext { latest })
  expect (bytes.try_decode<StoredContext<Text>>(context) is not none)
    == (is_counted and (gaps is none or held.is_empty()))
}

test "gaps in a store's row and in a register's own bytes are never taken for each other" {
  var note = sample()
  note.write("b", note.save("b", Context.empty(), "t").context, "tea")
  expect bytes.try_decode<Note>(bytes.encode(note.to_stored())) is none
  expect bytes.try_decode<StoredRegister<Text, Text>>(bytes.encode(note)) is none
}

// A value, and what older versions of its app might have had. demo/main.tests syncs them by JSON.
data Task is bytes.Bytes, json.Json { text: Text, due: Int? = none }
data OlderTask is bytes.Bytes { text: Text }
data KeepsBytes is bytes.Bytes { text: Text, rest: bytes.Unknown = bytes.Unknown.empty() }
data KeepsJson is json.Json { text: Text, rest: json.Unknown = json.Unknown.empty() }

test "in bytes, an older app refuses a newer one's value or keeps it whole" {
  var newer = Register<Text, Task>.new()
  newer.write("a", Context.empty(), Task { text: "tea", due: 5 })
  message = bytes.encode(newer)
  expect bytes.try_decode<Register<Text, OlderTask>>(message) is none
  expect bytes.try_decode<Register<Text, KeepsBytes>>(message) is some(kept)
    and bytes.encode(kept) == message

  received = json.decode_strict<Register<Text, json.AsText<KeepsJson>>>(json.encode(newer))
  row = bytes.encode(received.to_stored())
  expect bytes.try_decode<StoredRegister<Text, json.AsText<KeepsJson>>>(row) is some(stored)
    and json.encode(stored.load()) == json.encode(newer)
}
