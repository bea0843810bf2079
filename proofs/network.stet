// Facts about a Network that the prover needs help to see.
part of network

// A write keeps the Network's claims, for the register that took it and for all the others.
proof fn write_keeps_rules(
  network: Network,
  before: Note,
  after: Note,
  dot: Dot<Text>,
  write: Write,
) {
  require follows_from(before, network.writes), not network.writes.has(dot)

  // A context that covers a write also covers all that the write had seen.
  require every seen: Dot<Text> {
    if write.context.covers(seen) { network.writes.has(seen) }
  }

  require every seen: Dot<Text> {
    every earlier: Dot<Text> {
      if write.context.covers(seen) and had_seen(network.writes, seen, earlier) {
        write.context.covers(earlier)
      }
    }
  }

  require after.value_at(dot) == write.value
  require every other: Dot<Text> {
    other == dot
      or if write.context.covers(other) {
        after.has_replaced(other)
      } else {
        after.value_at(other) == before.value_at(other)
          and after.has_seen(other) == before.has_seen(other)
      }
  }

  spec writes = network.writes.with_entry(dot, write)
  claim follows_from(after, writes)
  claim every note: Note {
    if follows_from(note, network.writes) { follows_from(note, writes) }
  }
}
