// Editors who send their value on a timer.
import json
import mvregister { Context, Register }
import ./helpers { Editor, Note, context_of, note_of, note_with }

fn after_tea() -> (Note, Editor) {
  var a = Note.new(), editor = Editor {}
  expect editor.send(edit a, "a", "tea") == :stored(0)
  (a, editor)
}

test "a value that's sent again and again is stored once" {
  var (a, editor) = after_tea()
  for _ in 0..1000 { expect editor.send(edit a, "a", "tea") == :skipped(0) }
  expect a == note_with("1", `["tea"]`)
}

test "going back to an earlier value stores it" {
  var (a, editor) = after_tea()
  expect editor.send(edit a, "a", "coffee") == :stored(0)
  expect editor.send(edit a, "a", "tea") == :stored(0)
  expect a == note_with("3", `["tea"]`)
}

test "a skip counts someone else's value, and its context spares it" {
  var a = Note.new(), ann = Editor {}, bo = Editor {}
  ann.send(edit a, "a", "A1")
  bo.send(edit a, "a", "B1")
  expect ann.send(edit a, "a", "A1") == :skipped(1)
  _ = a.save("a", ann.context, "A2")
  expect a.read().values == ["B1", "A2"]
}

test "a value that was replaced elsewhere is skipped until this copy knows of that" {
  var laptop = Note.new(), phone = Note.new()
  laptop.write("laptop", Context.empty(), "draft")
  phone.merge(laptop)
  var editor = Editor { context: laptop.read().context }
  phone.write("phone", phone.read().context, "milk")
  expect editor.send(edit laptop, "laptop", "draft") == :skipped(0)
  laptop.merge(phone)
  expect laptop.read().values == ["milk"]

  expect editor.send(edit laptop, "laptop", "draft") == :stored(1)
  expect editor.send(edit laptop, "laptop", "draft") == :skipped(1)
  expect laptop.read().values == ["draft", "milk"]
}

test "another replica that has the value skips it too, and an ordinary save never does" {
  var (a, editor) = after_tea()
  var b = Note.new()
  b.merge(a)
  editor.context = json.decode<Context<Text>>(json.encode(editor.context))
  expect editor.send(edit b, "b", "tea") == :skipped(0)
  expect b == a
  _ = b.save("b", editor.context, "tea")
  expect b == note_of([("a", "1", "[]"), ("b", "1", `["tea"]`)])
}

test "a context that's ahead is refused, even with an equal value" {
  before = note_of([("b", "2", `["cocoa"]`)])
  var note = copy before
  expect note.save_if_changed("b", context_of([("b", "3")]), "cocoa") fails :context_ahead
  expect note == before

  context = context_of([("b", "2")])
  var editor = Editor { context }
  expect editor.send(edit note, "b", "cocoa") == :skipped(0)
  expect editor.context == context
}

test "a replica whose counter is used up refuses even an equal value" {
  before = note_with("9223372036854775807", `["tea"]`)
  var note = copy before, editor = Editor { context: note.read().context }
  expect editor.send(edit note, "a", each("tea", "coffee")) fails :counter_exhausted
  expect note == before
  expect editor.send(edit note, "b", "tea") == :skipped(0)
}

test "two editors who type the same value each keep their own, and store it once" {
  var (a, ann) = after_tea()
  var bo = Editor {}
  expect bo.send(edit a, "a", "tea") == :stored(1)
  expect ann.send(edit a, "a", "tea") == :skipped(1)
  expect bo.send(edit a, "a", "tea") == :skipped(1)
  if each(true, false) { ann.send(edit a, "a", "milk") } else { bo.send(edit a, "a", "milk") }
  expect a.read().values == ["tea", "milk"]
}

test "changing to someone else's value replaces the editor's own draft, and not theirs" {
  var (a, _) = after_tea()
  var bo = Editor {}
  bo.send(edit a, "a", "te")
  expect bo.send(edit a, "a", "tea") == :stored(1)
  expect a.read().values == ["tea", "tea"]
}

test "choosing one side of a conflict settles it" {
  var (a, _) = after_tea()
  a.write("a", Context.empty(), each("milk", "tea"))
  var editor = Editor { context: a.read().context }
  expect editor.send(edit a, "a", "tea") == :stored(0)
  expect editor.send(edit a, "a", "tea") == :skipped(0)
  expect a.read().values == ["tea"]
}

test "going back to a value at a replica that lacks the later draft still replaces that draft" {
  var (a, editor) = after_tea()
  var b = copy a
  editor.send(edit a, "a", "coffee")
  expect editor.send(edit b, "b", "tea") == :stored(0)
  a.merge(b)
  expect a.read().values == ["tea"]
}

test "values are compared by ==, so zero's sign is no change, and a NaN always is" {
  var register = Register<Int, F64>.new()
  zero = register.save_if_changed(1, Context.empty(), 0.0)
  expect not register.save_if_changed(1, zero.context, -0.0).is_stored
  nan = register.save_if_changed(1, zero.context, 0.0 / 0.0)
  expect register.save_if_changed(1, nan.context, 0.0 / 0.0).is_stored
}

test "a deletion conflicts, is stored and is skipped like any other value" {
  var a = Register<Text, Text?>.new(), b = Register<Text, Text?>.new()
  a.write("a", Context.empty(), "tea")
  b.merge(a)
  a.write("a", a.read().context, none)
  b.write("b", b.read().context, "milk")
  a.merge(b)
  expect json.encode(a)
    == `{"entries":[{"replica":"a","counter":2,"values":[null]},`
      + `{"replica":"b","counter":1,"values":["milk"]}]}`

  sent = a.save_if_changed("a", a.read().context, none)
  expect sent.is_stored and sent.others == 0
  expect not a.save_if_changed("a", sent.context, none).is_stored
  expect json.encode(a)
    == `{"entries":[{"replica":"a","counter":3,"values":[null]},`
      + `{"replica":"b","counter":1,"values":[]}]}`
}
