#!/bin/sh
# A server that was built with the package at 27a234a adds today's, and changes nothing else. Its
# check has to pass with nothing to accept, and every row has to load as it was.
set -e
. test/helpers.sh

if ! git -C "$package" archive -o "$work/before.tar" 27a234a; then
  echo "this checkout's history doesn't have 27a234a" > "${SKIP_FILE:-/dev/stderr}"
  exit 0
fi

mkdir before
tar -xf before.tar -C before
new_importer server ../before
write_server Stored <<'END'
import json

// The first run stores a row without gaps and a row with them in each table.
fn store_rows(edit state: State) {
  var note = mvregister.Register<Text, Text>.new()
  note.write("a", mvregister.Context.empty(), "milk")
  state.put("plain", note, note.read().context)
  draft = note.save("a", mvregister.Context.empty(), "t")
  saved = note.save("a", draft.context, "tea")
  state.put("gapped", note, saved.context)
}

fn State.put(
  edit self,
  key: Text,
  note: mvregister.Register<Text, Text>,
  context: mvregister.Context<Text>,
) {
  @notes.put(key, note.to_stored())
  @contexts.put(key, context.to_stored())
  @readings.put(key, note.read().to_stored())
}

fn State.describe(self, key: Text) -> Text? {
  note = try @notes.get(key)?.load()
  context = try @contexts.get(key)?.load()
  "{json.encode(note)}\n{json.encode(context)}\n{@readings.get(key)?.load() == note.read()}"
}

fn change(edit state: State) -> Text? {
  if not state.notes.has("plain") {
    store_rows(edit state)
    return "stored"
  }

  "{try state.describe("plain")}\n{try state.describe("gapped")}"
}
END

rows='{"entries":[{"replica":"a","counter":1,"values":["milk"]}]}
{"latest":[{"replica":"a","counter":1}]}
true
{"entries":[{"replica":"a","counter":{"last":3,"held":[1,3]},"values":["milk","tea"]}]}
{"latest":[{"replica":"a","counter":{"last":3,"missing":[1]}}]}
true'

stet accept
build_server
test "$(./server)" = stored
test "$(./server)" = "$rows"

add_package "$package"
stet check
build_server
test "$(./server)" = "$rows"
