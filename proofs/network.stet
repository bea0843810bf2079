// Facts about a Network that the prover needs help to see.
part of network

// A write keeps the Network's claims, for the register that took it and for all the others.
proof fn write_keeps_rules(
  network: Network,
  before: Note,
  after: Note,
  dot: Dot<Text>,
  write: Write,
) {
  require follows_from(before, network.writes), not network.writes.has(dot)
  require is_honest(write.context, network.writes)
  require after.value_at(dot) == write.value
  require every other: Dot<Text> {
    other == dot
      or if write.context.covers(other) {
        after.has_replaced(other)
      } else {
        after.value_at(other) == before.value_at(other)
          and after.has_seen(other) == before.has_seen(other)
      }
  }

  spec writes = network.writes.with_entry(dot, write)
  claim follows_from(after, writes)
  claim every note: Note {
    if follows_from(note, network.writes) { follows_from(note, writes) }
  }

  claim every context: Context<Text> {
    if is_honest(context, network.writes) { is_honest(context, writes) }
  }

  claim every editor in network.editors { covers_its_own(editor, writes) }

  prove every later: Dot<Text> {
    every earlier: Dot<Text> {
      if had_seen(network.writes, later, earlier) { had_seen(writes, later, earlier) }
    }
  }
}

// So does the context that a save returns.
proof fn save_keeps_rules(
  network: Network,
  before: Note,
  editor: Editor,
  next: Editor,
  dot: Dot<Text>,
  write: Write,
) {
  require follows_from(before, network.writes), not network.writes.has(dot)
  require is_honest(editor.context, network.writes), covers_its_own(editor, network.writes)
  require identical(write.context, editor.context), identical(next.opened, editor.opened)
  require every other: Dot<Text> {
    next.drafts.has(other) == (other == dot or editor.drafts.has(other))
      and next.context.covers(other)
        == (other == dot or editor.context.covers(other) or before.has_replaced(other))
  }

  spec writes = network.writes.with_entry(dot, write)
  claim is_honest(next.context, writes)
  claim covers_its_own(next, writes)
}

// And so does the context that a skipped save returns.
proof fn skip_keeps_rules(network: Network, note: Note, editor: Editor, next: Editor) {
  require follows_from(note, network.writes)
  require is_honest(editor.context, network.writes), covers_its_own(editor, network.writes)
  require identical(next.opened, editor.opened), identical(next.drafts, editor.drafts)
  require every dot: Dot<Text> {
    next.context.covers(dot) == (editor.context.covers(dot) or note.has_replaced(dot))
  }

  claim is_honest(next.context, network.writes)
  claim covers_its_own(next, network.writes)
}
