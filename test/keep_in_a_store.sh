#!/bin/sh
# A server has to be able to keep registers, contexts and readings in its store. Each run of the
# program opens the store afresh, as a restart does.
set -e
package=$PWD
work=$(mktemp -d)
trap 'rm -rf "$work"' EXIT

cd "$work"
stet new app server empty > /dev/null
cd app
stet add "$package" local/mvregister > /dev/null
export DATA="$work/data"

# First, the example in README.md.
awk '/^```/ { inside = $0 == "```stet" && ++count == 4; next } inside' "$package/README.md" \
  > src/main.stet
test "$(stet run src/main.stet)" = 'tea, milk'

cat > src/main.stet <<'END'
import json
import local/mvregister { Context, Register, StoredContext, StoredReading, StoredRegister }
import server/rules
import server/saved_state
import server/store

type State {
  notes: store.Table<Text, StoredRegister<Text, Text>> = store.Table(),
  contexts: store.Table<Text, StoredContext<Text>> = store.Table(),
  readings: store.Table<Text, StoredReading<Text, Text>> = store.Table(),
}

State is store.Tables
State is saved_state.Stored { fn rules(_before: State, _after: State, edit _tx: saved_state.Tx) {} }

const database = saved_state.Database<State>.new()

fn begin(edit state: State) -> Text {
  var note = Register<Text, Text>.new()
  note.write("a", Context.empty(), "milk")
  draft = note.save("a", Context.empty(), "t")
  state.contexts.put("k", note.save("a", draft.context, "tea").context.to_stored())
  state.readings.put("k", note.read().to_stored())
  state.notes.put("k", note.to_stored())
  "stored"
}

fn go_on(state: State) -> Text? {
  var note = try state.notes.get("k")?.load()
  context = try state.contexts.get("k")?.load()
  reading = try state.readings.get("k")?.load()
  found = "{json.encode(note)} {reading == note.read()}"
  others = note.save("a", context, "teas").others
  "{found} {others} {note.read().values.join(",")}"
}

fn main() {
  with saved_state.Store = database.open() {
    Console.print(database.change(rules.no_caller(), (state, _) => go_on(state) else begin(edit state)))
  }
}
END

stet accept
stet build src/main.stet --dev -o server
test "$(./server)" = stored
test "$(./server)" = \
  '{"entries":[{"replica":"a","counter":{"last":3,"held":[1,3]},"values":["milk","tea"]}]} true 1 milk,teas'
