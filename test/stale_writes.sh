#!/bin/sh
# A write whose context covers only what's known to be replaced mustn't slow down as values pile up.
# The program takes about a second, and would take many minutes if each write went through them all.
set -e
mkdir -p tmp
trap 'rm -f tmp/stale.stet tmp/stale' EXIT

cat > tmp/stale.stet <<'END'
import mvregister { Context, Register }

fn write_beside_an_editor() -> Bool {
  var note = Register<Text, Text>.new()
  note.write("a", Context.empty(), "base")
  stale = note.read().context
  note.write("a", stale, "w")
  draft = note.save("a", Context.empty(), "d1")
  _ = note.save("a", draft.context, "d2")

  start = Clock.monotonic()
  for _ in 0..100_000 { note.write("a", stale, "x") }
  Clock.monotonic() - start < 1s
    and note.read().values == ["w", "d2"] + List<Text>.filled(100_000, "x")
}

fn main() { Console.print("{write_beside_an_editor()}") }
END

stet build tmp/stale.stet -o tmp/stale > /dev/null
test "$(timeout 30 tmp/stale)" = true
