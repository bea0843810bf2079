#!/bin/sh
# A program that adds this package has to be releasable. Its release proves the package's guards
# again, with less help from the claims than they get here, so only a project of its own shows that.
# This one makes every call and uses both formats, on several kinds of type, and may never panic.
set -e
. test/helpers.sh
new_importer tool

cat > src/main.stet <<'END'
must not panic

import bytes { Bytes }
import json { Json }
import local/mvregister { Context, Reading, Register }
import uuid

data Doc is Json, Bytes { title: Text, tags: Map<Text, Int> }
data Undecided {}
unique type Ticket { seat: Int }

fn settle<R: Key + Ordered + Copy + Owned, V: Owned + Copy>(a: R, b: R, value: V) -> Register<R, V> {
  var ours = Register<R, V>.new(), theirs = Register<R, V>.new()
  ours.write(a, Context.empty(), copy value)
  theirs.write(b, Context.empty(), copy value)
  ours.merge(theirs)
  ours.resolve(a, values => copy (values.first() else fail Undecided {}))
  saved = ours.save(a, ours.read().context, copy value)
  ours.write(a, saved.context, copy value)
  ours
}

fn is_skipped<R: Key + Ordered + Copy + Owned, V: Owned + Copy + Equal>(
  take register: Register<R, V>,
  replica: R,
  value: V,
) -> Bool {
  sent = register.save_if_changed(replica, register.read().context, copy value)
  not register.save_if_changed(replica, sent.context, copy value).is_stored
}

fn main() {
  texts = settle<Text, Text>("a", "b", "tea")
  floats = settle<(Text, u8), F64>(("a", 1), ("a", 2), 1.5)
  docs = settle<uuid.Uuid, Doc?>(uuid.v4(Random.bytes(16)), uuid.v4(Random.bytes(16)), none)
  marks = settle<(List<Text>, Int), ()>((["eu", "west"], 1), (["eu"], 2), ())

  var tickets = Register<Int, Ticket>.new(), others = Register<Int, Ticket>.new()
  others.write(1, Context.empty(), Ticket { seat: 12 })
  tickets.merge(others)
  mine = tickets.save(1, Context.empty(), Ticket { seat: 14 })
  seats = tickets.read_as(ticket => ticket.seat)

  checks = [
    texts.read().values == ["tea"] and floats.read().values == [1.5] and seats.values == [12, 14],
    is_skipped<Text, Text>(texts, "b", "milk") and is_skipped<(Text, u8), F64>(floats, ("a", 2), 1.5),
    is_skipped<(List<Text>, Int), ()>(marks, (["eu"], 2), ()),
    mine.others == 1 and bytes.try_decode<Context<Int>>(bytes.encode(mine.context)) == mine.context,
    json.try_decode<Register<uuid.Uuid, Doc?>>(json.encode(docs)) == docs,
    bytes.try_decode<Register<uuid.Uuid, Doc?>>(bytes.encode(docs)) == docs,
    json.try_decode<Reading<Int, Int>>(json.encode(seats)) == seats,
    bytes.try_decode<Reading<Int, Int>>(bytes.encode(seats)) == seats,
    docs.to_stored().load() == docs and marks.to_stored().load() == marks,
    seats.to_stored().load() == seats and mine.context.to_stored().load() == mine.context,
  ]

  Console.print("{checks.all(passed => passed)}")
}
END

# A guard is only proved if the program reaches it, so a new call has to be added above.
for call in $(sed -n 's/^pub fn \([A-Za-z]*\.\)\{0,1\}\([a-z_]*\).*/\2/p' \
    "$package/mvregister.stet" "$package/stored.stet"); do
  grep -q "\.$call(" src/main.stet || { echo "the program never calls $call"; exit 1; }
done

stet accept
expect_release_prints true

# A proof that's searched for again with the importer's types may not be found. So whichever calls a
# program makes, its release mustn't need any of this package's claims.
grep 'not proved here, because they all belong to packages' out/main.report
