// Facts about a Network that the prover needs help to see.
part of network

// A write keeps the Network's claims, for the register that took it and for all the others.
proof fn write_keeps_rules(
  network: Network,
  before: Note,
  after: Note,
  dot: Dot<Text>,
  write: Write,
) {
  require follows_from(before, network.writes), not network.writes.has(dot)

  // A context that covers a write also covers all that the write had seen.
  require every seen: Dot<Text> {
    if write.context.covers(seen) { network.writes.has(seen) }
  }

  require every seen: Dot<Text> {
    every earlier: Dot<Text> {
      if write.context.covers(seen) and had_seen(network.writes, seen, earlier) {
        write.context.covers(earlier)
      }
    }
  }

  require after.value_at(dot) == write.value
  require every other: Dot<Text> {
    other == dot
      or if write.context.covers(other) {
        after.has_replaced(other)
      } else {
        after.value_at(other) == before.value_at(other)
          and after.has_seen(other) == before.has_seen(other)
      }
  }

  spec writes = network.writes.with_entry(dot, write)
  claim follows_from(after, writes)
  claim every note: Note {
    if follows_from(note, network.writes) { follows_from(note, writes) }
  } by {
    if follows_from(note, network.writes) { ignores_new_write(note, network.writes, dot, write) }
  }

  ignores_new_write(before, network.writes, dot, write)
  prove after.has_seen(dot)
  prove every seen: Dot<Text> { write.context.covers(seen) == had_seen(writes, dot, seen) }
}

proof fn ignores_new_write(note: Note, writes: Writes, dot: Dot<Text>, write: Write) {
  require follows_from(note, writes), not writes.has(dot)
  claim follows_from(note, writes.with_entry(dot, write))
}

proof fn same_writes_same_values(a: Note, b: Note, writes: Writes) {
  require follows_from(a, writes), follows_from(b, writes)
  require every dot: Dot<Text> { a.has_seen(dot) == b.has_seen(dot) }
  claim every dot: Dot<Text> { a.value_at(dot) == b.value_at(dot) } by {
    prove a.has_replaced(dot) == b.has_replaced(dot)
    prove a.has_seen(dot) == b.has_seen(dot)
    cases a.has_seen(dot)
  }
}
