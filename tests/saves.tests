// Editors who keep saving, each with the context from their own last save.
import bytes
import json
import mvregister { Context, Register }
import ./helpers { Editor, Note, context_of, note_of, note_with }

test "twenty saves leave one draft, and the edit that arrived meanwhile" {
  var laptop = Note.new(), phone = Note.new()
  laptop.write("laptop", Context.empty(), "draft")
  phone.merge(laptop)
  var editor = Editor { context: laptop.read().context }
  phone.write("phone", phone.read().context, "milk")
  laptop.merge(phone)
  for draft in 1..=20 { expect editor.save(edit laptop, "laptop", "d{draft}") == 1 }
  expect laptop.read().values == ["d20", "milk"]
}

// Ann and Bo have taken turns at replica "a". `earlier` has its state after each save.
data Turns { a: Note, ann: Editor, earlier: List<Note>, reports: List<Int> }

fn take_turns() -> Turns {
  var a = Note.new(), editors = List.filled(2, Editor {})
  var earlier = List<Note>(), reports = List<Int>()
  for turn, value in ["A1", "B1", "A2", "B2", "A3"] {
    reports.push(editors[turn % 2].save(edit a, "a", value))
    earlier.push(a)
  }

  Turns { a, ann: editors[0], earlier, reports }
}

test "two editors who take turns at one replica each keep their latest" {
  turns = take_turns()
  expect turns.reports == [0, 1, 1, 1, 1]
  expect turns.a.read().values == ["B2", "A3"]
}

// Ann's context goes through JSON, and she saves at a new replica.
fn moved_to_b(ann: Editor) -> Note {
  var b = Note.new()
  expect b.save("b", json.decode<Context<Text>>(json.encode(ann.context)), "A4").others == 0
  expect b.read().values == ["A4"]
  b
}

fn exchange(edit first: Note, edit second: Note) {
  first.merge(second)
  second.merge(first)
}

test "a save at a replica that has none of the earlier ones replaces only its editor's drafts" {
  turns = take_turns()
  var a = copy turns.a, b = moved_to_b(turns.ann)
  if each(true, false) { exchange(edit a, edit b) } else { exchange(edit b, edit a) }
  expect a == b and a.read().values == ["B2", "A4"]
  for stale in turns.earlier {
    b.merge(stale)
    expect b == a
  }
}

type Trip = direct | as_json | as_bytes

test "a read at that replica doesn't cover the value that has yet to arrive" {
  turns = take_turns()
  var a = copy turns.a, b = moved_to_b(turns.ann)
  match each(Trip.all) {
    :direct => {}
    :as_json => b = json.decode<Note>(json.encode(b))
    :as_bytes => b = bytes.try_decode<Note>(bytes.encode(b)) else panic("it was just encoded")
  }

  b.write("b", b.read().context, "C")
  expect b.read().values == ["C"]
  exchange(edit a, edit b)
  expect a.read().values == ["B2", "C"] and b == a
}

test "a replica drops a replaced value before its replacement arrives" {
  var turns = take_turns(), c = Note.new()
  c.merge(turns.earlier[1])
  expect c.read().values == ["A1", "B1"]
  expect turns.ann.save(edit c, "c", "A4") == 0
  expect c.read().values == ["A4"]
  c.merge(turns.a)
  expect c.read().values == ["B2", "A4"]
}

test "a save spares a resolution, and a context that's used twice keeps both values" {
  var turns = take_turns()
  turns.a.resolve("a", _ => "R")
  expect turns.a.save("a", turns.ann.context, "A4").others == 1
  expect turns.a.read().values == ["R", "A4"]
  turns.a.write("a", turns.ann.context, "A5")
  expect turns.a.read().values == ["R", "A4", "A5"]
}

test "a register from before saves refuses a context that's ahead, and takes other saves" {
  before = note_of([("a", "1", "[]"), ("b", "2", `["coffee","cocoa"]`)])
  var note = copy before
  expect note.save("b", context_of([("b", "3")]), "water") fails :context_ahead
  expect note == before

  var editor = Editor { context: context_of([("a", "1"), ("b", "1")]) }
  expect editor.save(edit note, "b", "water") == 1
  expect note.read().values == ["cocoa", "water"]
  editor.save(edit note, "b", "juice")
  expect note.read().values == ["cocoa", "juice"]
}

test "a save is refused once its replica's counter is used up" {
  var note = note_with("9223372036854775806", `["tea"]`), editor = Editor {}
  expect editor.save(edit note, "a", "last") == 1
  before = copy note
  expect editor.save(edit note, "a", "too many") fails :counter_exhausted
  expect note == before
}

test "with nobody else's value to spare, a save's context is that of a read" {
  var turns = take_turns()
  saved = turns.a.save(each("a", "b"), turns.a.read().context, "all")
  expect saved.others == 0 and saved.context == turns.a.read().context
}

unique type Ticket { seat: Int }

test "values that can't be copied are saved" {
  var register = Register<Int, Ticket>.new(), context = Context<Int>.empty()
  register.write(1, Context.empty(), Ticket { seat: 1 })
  for seat in 2..5 { context = register.save(1, context, Ticket { seat }).context }
  expect register.read_as(ticket => ticket.seat).values == [1, 4]
}

// The size of some JSON, but for its digits.
fn shape_size(text: Str) -> Int { text.bytes.count(byte => not byte.is_digit()) }

test "saving on and on makes neither the registers nor the contexts grow" {
  does_ann_move = each(false, true)
  var a = Note.new(), b = Note.new(), ann = Editor {}, bo = Editor {}
  var sizes = List<[Int; 4]>()
  for round in 0..500 {
    if does_ann_move and round % 2 == 1 {
      ann.save(edit b, "b", "A{round}")
    } else {
      ann.save(edit a, "a", "A{round}")
    }

    bo.save(edit a, "a", "B{round}")
    sizes.push([
      shape_size(json.encode(a)),
      shape_size(json.encode(b)),
      shape_size(json.encode(ann.context)),
      shape_size(json.encode(bo.context)),
    ])
  }

  // Ann's moves repeat every two rounds, and so do the sizes. Ten saves are five rounds.
  for round in 5..500 { expect sizes[round] == sizes[round - 2] }
  exchange(edit a, edit b)
  expect a.read().values == if does_ann_move { ["B499", "A499"] } else { ["A499", "B499"] }
}
