// Registers and contexts that leave out some of a replica's writes.
import json
import mvregister { Context }
import ./helpers { context_with, note_with }

test "a write keeps the values that its context leaves out" {
  var note = note_with("4", `["1","2","3","4"]`)
  note.write("a", context_with(`{"last":4,"missing":[1,3]}`), "5")
  expect note == note_with(`{"last":5,"held":[1,3,5]}`, `["1","3","5"]`)
  note.write("a", Context.empty(), "6")
  expect note == note_with(`{"last":6,"held":[1,3,5,6]}`, `["1","3","5","6"]`)
}

test "a missing write takes its place in the order when it arrives, and the gap closes" {
  var note = note_with(`{"last":3,"missing":[2],"held":[1,3]}`, `["1","3"]`)
  note.merge(note_with("2", `["1","2"]`))
  expect note == note_with("3", `["1","2","3"]`)
}

test "a write stays missing until either copy has seen it" {
  var note = note_with(`{"last":4,"missing":[1,2,3]}`, "[]")
  note.merge(note_with(`{"last":7,"missing":[2,4,6],"held":[3]}`, `["3"]`))
  expect note == note_with(`{"last":7,"missing":[2,6],"held":[3]}`, `["3"]`)
}

test "neither a read nor a resolve covers a missing write" {
  var note = note_with(`{"last":3,"missing":[2],"held":[1,3]}`, `["1","3"]`)
  expect note.read().context == context_with(`{"last":3,"missing":[2]}`)
  expect note.resolve("b", values => values.join("+"))
  note.merge(note_with("3", `["1","2","3"]`))
  expect note.read().values == ["2", "1+3"]
}

// Only a replica that was rolled back can lack one of its own writes.
test "a context is ahead if it covers a write of the replica's own that's missing" {
  before = note_with(`{"last":3,"missing":[2]}`, "[]")
  var note = copy before
  expect note.write("a", context_with(each("2", "3", "4")), "4") fails :context_ahead
  expect note == before
  note.write("a", note.read().context, "4")
  expect note.read().values == ["4"]
}

test "a counter with gaps never wraps around" {
  before = note_with(`{"last":9223372036854775807,"held":[1]}`, `["1"]`)
  var note = copy before
  expect note.write("a", Context.empty(), "too many") fails :counter_exhausted
  expect note == before
}

test "a register with gaps has to number each of its values, and a context can't hold any" {
  expect note_with(`{"last":3,"missing":[1]}`, `["x"]`) fails json.Error { .. }
  expect note_with(`{"last":3,"held":[1]}`, each("[]", `["x","y"]`)) fails json.Error { .. }
  expect context_with(`{"last":3,"missing":[2],"held":[1]}`) fails json.Error { .. }
}
