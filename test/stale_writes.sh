#!/bin/sh
# A write whose context covers only what's known to be replaced mustn't slow down as values pile up.
# The program takes about a second, and would take many minutes if each write went through them all.
set -e
mkdir -p tmp
trap 'rm -f tmp/stale.stet tmp/stale' EXIT

cat > tmp/stale.stet <<'END'
import mvregister { Context, Register }
import random

fn write_beside_an_editor() -> Bool {
  var note = Register<Text, Text>.new()
  note.write("a", Context.empty(), "base")
  stale = note.read().context
  note.write("a", stale, "w")
  draft = note.save("a", Context.empty(), "d1")
  _ = note.save("a", draft.context, "d2")

  start = Clock.monotonic()
  for _ in 0..100_000 { note.write("a", stale, "x") }
  Clock.monotonic() - start < 1s
    and note.read().values == ["w", "d2"] + List<Text>.filled(100_000, "x")
}

data World { copies: List<Register<Int, Int>>, contexts: List<Context<Int>> }

fn World.wander(edit self, edit rng: random.Rng) {
  for _ in 0..rng.below(12) {
    at = rng.below(3)
    client = rng.below(3)
    match rng.below(6) {
      0 => @contexts[client] = @copies[at].read().context
      1 => @copies[at].write(at, @contexts[client], 0)
      2 => @copies[at].merge(copy @copies[rng.below(3)])
      else => @contexts[client] = @copies[at].save(at, @contexts[client], 0).context
    }
  }
}

// The context and the register may each have gaps, at any replica, and the pile may be held where
// the writes go or be missing there. The first write replaces all that the context covers.
fn write_after_any_history(seed: u64) -> Bool {
  var rng = random.new(seed)
  var world = World {
    copies: List.filled(3, Register<Int, Int>.new()),
    contexts: List.filled(3, Context<Int>.empty()),
  }

  world.wander(edit rng)
  stale = copy world.contexts[0]
  piled = rng.below(3)
  for _ in 0..50_000 { world.copies[piled].write(piled, Context.empty(), 0) }
  world.wander(edit rng)

  at = rng.below(3)
  start = Clock.monotonic()
  for _ in 0..100_000 { world.copies[at].write(at, stale, 1) }
  Clock.monotonic() - start < 2s and world.copies[at].read().values.sum() == 100_000
}

fn main() {
  var is_quick = write_beside_an_editor()
  for seed in 0..100 { is_quick = is_quick and write_after_any_history(u64(seed)) }
  Console.print("{is_quick}")
}
END

stet build tmp/stale.stet -o tmp/stale > /dev/null
test "$(timeout 30 tmp/stale)" = true
