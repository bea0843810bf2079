#!/bin/sh
# A server has to be able to keep registers, contexts and readings in its store.
set -e
. test/helpers.sh
new_importer server

copy_example "In a server's store"
test "$(stet run src/main.stet)" = 'tea, milk'

write_server Stored <<'END'
import json

fn begin(edit state: State) -> Text {
  var note = mvregister.Register<Text, Text>.new()
  note.write("a", mvregister.Context.empty(), "milk")
  draft = note.save("a", mvregister.Context.empty(), "t")
  state.contexts.put("k", note.save("a", draft.context, "tea").context.to_stored())
  state.readings.put("k", note.read().to_stored())
  state.notes.put("k", note.to_stored())
  "stored"
}

fn go_on(state: State) -> Text? {
  var note = try state.notes.get("k")?.load()
  context = try state.contexts.get("k")?.load()
  reading = try state.readings.get("k")?.load()
  found = "{json.encode(note)} {reading == note.read()}"
  others = note.save("a", context, "teas").others
  "{found} {others} {note.read().values.join(",")}"
}

fn change(edit state: State) -> Text? { go_on(state) else begin(edit state) }
END

stet accept
build_server
test "$(./server)" = stored
test "$(./server)" = \
  '{"entries":[{"replica":"a","counter":{"last":3,"held":[1,3]},"values":["milk","tea"]}]} true 1 milk,teas'
