#!/bin/sh
# A server from before saves is upgraded as README.md says, and its tables have to open with nothing
# lost and nothing to vouch for. To use the real package from then, pass a checkout of ca45f56.
set -e
. test/helpers.sh

# These are that version's saved types, word for word.
stet new before package empty --name mvregister > /dev/null
cat > before/mvregister.stet <<'END'
pub module

import bytes { Bytes }
import json { Json }

pub type Counter = Int where it >= 1
pub data Dot<R: Key + Ordered + Copy + Owned> { replica: R, counter: Counter }

pub type Context<R: Key + Ordered + Copy + Owned> { latest: List<Dot<R>> }
  claim every i in 1..@latest.size { @latest[i - 1].replica < @latest[i].replica },
    "must list each replica once, in order"

pub Context<R: Key + Ordered + Copy + Owned + Json> is Json
pub Context<R: Key + Ordered + Copy + Owned + Bytes<For>> is Bytes

data Entry<R: Key + Ordered + Copy + Owned, V: Owned> {
  replica: R,
  counter: Counter,
  values: List<V>,
} where values.size <= counter, "can't have more values than writes"

pub type Register<R: Key + Ordered + Copy + Owned, V: Owned> { entries: List<Entry<R, V>> }
  claim every i in 1..@entries.size { @entries[i - 1].replica < @entries[i].replica },
    "must list each replica once, in order"

pub Register<R: Key + Ordered + Copy + Owned + Json, V: Owned + Json> is Json
pub Register<R: Key + Ordered + Copy + Owned + Bytes<For>, V: Owned + Bytes<For>> is Bytes

pub data Reading<R: Key + Ordered + Copy + Owned, V> { values: List<V>, context: Context<R> }

pub Reading<R: Key + Ordered + Copy + Owned + Json, V: Json> is Json
pub Reading<R: Key + Ordered + Copy + Owned + Bytes<For>, V: Bytes<For>> is Bytes
END

new_importer server "${1:-../before}"
write_server '' <<'END'
import json

fn change(edit state: State) -> Text? {
  note = `{"entries":[{"replica":"a","counter":2,"values":["tea","milk"]}]}`
  reading = json.decode<mvregister.Reading<Text, Text>>(
    `{"values":["tea","milk"],"context":{"latest":[{"replica":"a","counter":2}]}}`
  )

  state.notes.put("k", json.decode<mvregister.Register<Text, Text>>(note))
  state.contexts.put("k", reading.context)
  state.readings.put("k", reading)
  "stored"
}
END
stet accept
build_server
test "$(./server)" = stored

# The new server reports what it finds, and then leaves a gap in the old row.
add_package "$package"
write_server Stored <<'END'
import bytes
import codec

fn change(edit state: State) -> Text? {
  var note = try state.notes.get("k")?.load()
  reading = note.read()
  is_as_read = state.readings.get("k")?.load() == reading
    and state.contexts.get("k")?.load() == reading.context
  hex = codec.hex(bytes.encode(note))
  note.write("a", note.save("a", mvregister.Context.empty(), "j").context, "jam")
  state.notes.put("k", note.to_stored())
  "{reading.values.join(",")} {is_as_read} {hex}"
}
END
stet accept Register=StoredRegister Entry=StoredEntry Context=StoredContext Dot=StoredCovered \
  Reading=StoredReading
build_server
test "$(./server)" = 'tea,milk true 81abeda1038f427c78e890026243746561446d696c6b4161'
./server | grep '^tea,milk,jam false '
