// What the tests in this folder share.
import json
import mvregister { Context, Register }

pub type Note = Register<Text, Text>

// A register, given each entry's replica and the JSON of its counter and its values. It has to be
// written just as it was read, so comparing another register with it checks that one's JSON too.
pub fn note_of(entries: [(Text, Text, Text)]) -> Note {
  var listed = List<Text>()
  for (replica, counter, values) in entries {
    listed.push(`{"replica":"` + replica + `","counter":` + counter + `,"values":` + values + "}")
  }

  text = `{"entries":[` + listed.join(",") + "]}"
  note = json.decode<Note>(text)
  expect json.encode(note) == text
  note
}

// A context, given each replica and the JSON of its counter.
pub fn context_of(latest: [(Text, Text)]) -> Context<Text> {
  var listed = List<Text>()
  for (replica, counter) in latest {
    listed.push(`{"replica":"` + replica + `","counter":` + counter + "}")
  }

  json.decode<Context<Text>>(`{"latest":[` + listed.join(",") + "]}")
}

// The same, where only replica "a" has written.
pub fn note_with(counter: Str, values: Str) -> Note { note_of([("a", counter, values)]) }
pub fn context_with(counter: Str) -> Context<Text> { context_of([("a", counter)]) }

// Gives each save the context from its last.
pub data Editor { context: Context<Text> = Context.empty() }

// Returns the number of other values.
pub fn Editor.save(edit self, edit note: Note, replica: Str, value: Str) -> ignorable Int {
  saved = note.save(replica, @context, value)
  @context = saved.context
  saved.others
}

// Each has the number of other values.
pub type Answer = stored(Int) | skipped(Int)

// To send a value is to save it if changed.
pub fn Editor.send(edit self, edit note: Note, replica: Str, value: Str) -> ignorable Answer {
  before = copy note
  sent = note.save_if_changed(replica, @context, value)
  expect sent.is_stored == (note != before)
  @context = sent.context
  if sent.is_stored { :stored(sent.others) } else { :skipped(sent.others) }
}
