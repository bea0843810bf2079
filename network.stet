// Laws about whole histories. This file is only here for its proofs, and users can't import it.
//
// A Network is any number of replicas that are used as the spec asks: each has its own identifier,
// none is ever rolled back, and each context comes from a read or a save. Its methods are the steps
// of a history, and call the real register. So the type's claims hold after any steps, in any
// order.
part proofs/network

import ./mvregister {
  Context, Counter, Dot, Register, dots_decide_equality, dots_name_the_values, one_counter_each,
}

type Note = Register<Text, Text>

// What a client handed to a replica.
pub data Write { value: Text, context: Context<Text> }

type Writes = SpecMap<Dot<Text>, Write>

// What an editor holds between its saves.
data Editor {
  context: Context<Text>,
  // The context of the read that it began with, and the writes that it has saved since.
  opened: Context<Text>,
  drafts: ProofOnly<SpecSet<Dot<Text>>>,
}

spec fn Editor.has_read_or_saved(self, dot: Dot<Text>) -> Bool {
  @opened.covers(dot) or @drafts.has(dot)
}

pub type Network {
  // Each replica's register, by its identifier. One that's absent has yet to take a step.
  replicas: Map<Text, Note>,
  // States that replicas have been in. Each may be merged or read later, any number of times.
  snapshots: List<Note>,
  // States that editors have been in. Each may save from here, any number of times.
  editors: List<Editor>,
  // Every write that any replica has accepted.
  writes: ProofOnly<Writes>,
}
  claim every _, note in @replicas { follows_from(note, @writes) }
  claim every note in @snapshots { follows_from(note, @writes) }
  claim every editor in @editors { is_honest(editor.context, @writes) }

  // An editor's context covers all that it has read or saved. Whatever else it covers had already
  // been replaced by some write.
  claim every editor in @editors { covers_its_own(editor, @writes) }

  // A replica knows of all its own writes.
  claim every dot, _ in @writes {
    @replicas.get(dot.replica) is some(note) and note.has_seen(dot)
  }

// The register knows only of real writes, and holds the values that they were given. It has
// replaced exactly those writes that another one which it knows of had seen.
spec fn follows_from(note: Note, writes: Writes) -> Bool {
  (every dot: Dot<Text> {
    if note.has_seen(dot) {
      writes.get(dot) is some(write)
        and (note.has_replaced(dot) or note.value_at(dot) == write.value)
    }
  })
    and every dot: Dot<Text> {
      note.has_replaced(dot)
        == any later: Dot<Text> { note.has_seen(later) and had_seen(writes, later, dot) }
    }
}

// The context covers only real writes, and with each one, all that it had seen.
spec fn is_honest(context: Context<Text>, writes: Writes) -> Bool {
  (every seen: Dot<Text> {
    if context.covers(seen) { writes.has(seen) }
  })
    and every seen: Dot<Text> {
      every earlier: Dot<Text> {
        if context.covers(seen) and had_seen(writes, seen, earlier) { context.covers(earlier) }
      }
    }
}

spec fn covers_its_own(editor: Editor, writes: Writes) -> Bool {
  every dot: Dot<Text> {
    if editor.has_read_or_saved(dot) {
      editor.context.covers(dot)
    } else if editor.context.covers(dot) {
      any later: Dot<Text> { had_seen(writes, later, dot) }
    } else {
      true
    }
  }
}

// Whether the client who made the later write had seen the earlier one.
spec fn had_seen(writes: Writes, later: Dot<Text>, earlier: Dot<Text>) -> Bool {
  writes.get(later) is some(write) and write.context.covers(earlier)
}

pub fn Network.new() -> Network {
  Network {
    replicas: Map(),
    snapshots: [],
    editors: [],
    writes: proof_only(SpecMap<Dot<Text>, Write>()),
  }
}

// Whether some replica holds this register, or held it at a snapshot.
pub spec fn Network.has_state(self, note: Note) -> Bool {
  @snapshots.has(note) or any _, current in @replicas { current == note }
}

spec fn Network.writes_by(self, replica: Text) -> Int {
  @replicas.get(replica)?.seen_from(replica) else 0
}

spec fn Network.knows_of(self, replica: Text, dot: Dot<Text>) -> Bool {
  @replicas.get(replica) is some(note) and note.has_seen(dot)
}

// Whether someone who reads or merges this snapshot learns of the write.
spec fn Network.shows(self, snapshot: Size, dot: Dot<Text>) -> Bool {
  @snapshots.get(snapshot) is some(note) and note.has_seen(dot)
}

// Whether the replica's latest write had seen this one.
spec fn Network.latest_had_seen(self, replica: Text, dot: Dot<Text>) -> Bool {
  Counter.of(@writes_by(replica)) is some(counter)
    and had_seen(@writes, Dot { replica, counter }, dot)
}

// A replica's register is kept for a message or a client.
pub fn Network.take_snapshot(edit self, replica: Text) {
  claim @snapshots == old @snapshots + [(old @replicas).get(replica) else Note.new()]

  @snapshots.push(@replicas.get(replica) else Note.new())
}

// A snapshot arrives at a replica. One that's out of range stands for a new register.
pub fn Network.deliver(edit self, replica: Text, snapshot: Size) {
  claim every dot: Dot<Text> {
    @knows_of(replica, dot) == ((old self).knows_of(replica, dot) or @shows(snapshot, dot))
  }

  var note = copy @replicas.get(replica) else Note.new()
  note.merge(@snapshots.get(snapshot) else Note.new())
  @replicas[replica] = note
}

// A client that read a snapshot writes to a replica. If that's out of range, it has read nothing.
pub fn Network.write(edit self, replica: Text, snapshot: Size, value: Text) {
  // An honest write is never taken for a rollback.
  claim if (old self).writes_by(replica) < Int.max_value() { succeeds }
  claim if succeeds { @has_added(old self, replica, value) }
  claim if succeeds {
    every dot: Dot<Text> { @latest_had_seen(replica, dot) == @shows(snapshot, dot) }
  }

  context = if @snapshots.get(snapshot) is some(seen) {
    seen.read().context
  } else {
    Context.empty()
  }

  var note = copy @replicas.get(replica) else Note.new()
  spec before = note
  note.write(replica, context, value)
  spec dot = Dot { replica, counter: note.seen_from(replica) }
  proof write_keeps_rules(self, before, note, dot, Write { value, context })
  @writes = proof_only(@writes.with_entry(dot, Write { value, context }))
  @replicas[replica] = note
}

// An editor reads a snapshot. If that's out of range, it begins with the empty context.
pub fn Network.open(edit self, snapshot: Size) {
  claim @editors.size == old @editors.size + 1
  claim @editors.last() is some(editor) and every dot: Dot<Text> {
    editor.opened.covers(dot) == @shows(snapshot, dot) and not editor.drafts.has(dot)
  }

  context = if @snapshots.get(snapshot) is some(seen) {
    seen.read().context
  } else {
    Context.empty()
  }

  @editors.push(Editor { context, opened: context, drafts: proof_only(SpecSet<Dot<Text>>()) })
}

// An editor saves at any replica. This stands for a plain write with its context too, which does
// the same to the register.
pub fn Network.save(edit self, replica: Text, editor: Size, value: Text) {
  require editor < @editors.size

  spec was = (old @editors)[editor]
  claim if (old self).writes_by(replica) < Int.max_value() { succeeds }
  claim if succeeds { @has_added(old self, replica, value) }
  claim if succeeds { @has_next_editor(old self, was, replica, is_stored: true) }
  claim if succeeds { @latest_spares_others(old self, was, replica) }

  // The save replaces what its editor read, and all of its earlier drafts.
  claim if succeeds {
    every dot: Dot<Text> {
      if was.has_read_or_saved(dot) { @latest_had_seen(replica, dot) }
    }
  }

  Editor { context, opened, drafts } = @editors[editor]
  var note = copy @replicas.get(replica) else Note.new()
  spec before = note
  saved = note.save(replica, context, value)
  spec dot = Dot { replica, counter: note.seen_from(replica) }
  next = Editor { context: saved.context, opened, drafts: proof_only(drafts.with_key(dot)) }
  proof {
    write_keeps_rules(self, before, note, dot, Write { value, context })
    save_keeps_rules(self, before, was, next, dot, Write { value, context })
  }

  @writes = proof_only(@writes.with_entry(dot, Write { value, context }))
  @replicas[replica] = note
  @editors.push(next)
}

// An editor saves if changed, and learns whether its value was stored.
pub fn Network.save_if_changed(edit self, replica: Text, editor: Size, value: Text) -> Bool {
  require editor < @editors.size

  spec was = (old @editors)[editor]
  claim if (old self).writes_by(replica) < Int.max_value() { succeeds }
  claim if succeeds and result { @has_added(old self, replica, value) }
  claim if succeeds and not result { identical(@writes, old @writes) }
  claim if succeeds { @has_next_editor(old self, was, replica, is_stored: result) }
  claim if succeeds and result { @latest_spares_others(old self, was, replica) }

  // Either way the replica holds the value, and has replaced all else that the editor read or
  // saved.
  claim if succeeds {
    @replicas.get(replica) is some(note) and any own: Dot<Text> {
      note.value_at(own) == value and every dot: Dot<Text> {
        if was.has_read_or_saved(dot) { dot == own or note.has_replaced(dot) }
      }
    }
  }

  Editor { context, opened, drafts } = @editors[editor]
  var note = copy @replicas.get(replica) else Note.new()
  spec before = note
  sent = note.save_if_changed(replica, context, value)
  if sent.is_stored {
    spec dot = Dot { replica, counter: note.seen_from(replica) }
    next = Editor { context: sent.context, opened, drafts: proof_only(drafts.with_key(dot)) }
    proof {
      write_keeps_rules(self, before, note, dot, Write { value, context })
      save_keeps_rules(self, before, was, next, dot, Write { value, context })
    }

    @writes = proof_only(@writes.with_entry(dot, Write { value, context }))
    @editors.push(next)
  } else {
    next = Editor { context: sent.context, opened, drafts }
    proof skip_keeps_rules(self, before, was, next)
    @editors.push(next)
  }

  // Without this, it takes a long search to see that each replica still knows of its own writes.
  prove every dot, _ in @writes {
    if dot.replica == replica { note.has_seen(dot) } else { (old self).knows_of(dot.replica, dot) }
  }

  @replicas[replica] = note
  sent.is_stored
}

// A replica resolves its conflict, if it has one. That's a write which has seen all that it holds.
pub fn Network.resolve(edit self, replica: Text) -> Text? {
  claim if (old self).writes_by(replica) < Int.max_value() { succeeds }
  claim if succeeds {
    (result is not none) == ((old @replicas).get(replica) is some(note) and note.value_count() >= 2)
  }

  claim if succeeds and result is some(value) { @has_added(old self, replica, value) }
  claim if succeeds and result is not none {
    every dot: Dot<Text> {
      @latest_had_seen(replica, dot) == (old self).knows_of(replica, dot)
    }
  }

  var note = copy @replicas.get(replica) else Note.new()
  spec before = note
  reading = note.read()
  if not note.resolve(replica, values => values.join(" ")) { return none }
  value = note.read().values.first() else panic("resolving leaves one value")
  spec dot = Dot { replica, counter: note.seen_from(replica) }
  proof write_keeps_rules(self, before, note, dot, Write { value, context: reading.context })
  @writes = proof_only(@writes.with_entry(dot, Write { value, context: reading.context }))
  @replicas[replica] = note
  value
}

// There's one more write, whose dot is new. It had only seen writes that were made before it, and
// its replica holds its value.
spec fn Network.has_added(self, before: Network, replica: Text, value: Text) -> Bool {
  counter = Counter.of(before.writes_by(replica) + 1) else return false
  dot = Dot { replica, counter }
  write = @writes.get(dot) else return false
  note = @replicas.get(replica) else return false
  not before.writes.has(dot)
    and identical(@writes, before.writes.with_entry(dot, write))
    and note.value_at(dot) == value
    and every seen: Dot<Text> {
      if write.context.covers(seen) { before.writes.has(seen) }
    }
}

// The editor goes on, with the replica's latest write as one more draft if its value was stored. A
// skip gives it no new draft, so it gains no right to replace anyone's value.
spec fn Network.has_next_editor(
  self,
  before: Network,
  was: Editor,
  replica: Text,
  is_stored: Bool,
) -> Bool {
  @editors.size == before.editors.size + 1
    and @editors.last() is some(next)
    and next.opened == was.opened
    and every dot: Dot<Text> {
      next.drafts.has(dot)
        == (was.drafts.has(dot)
          or (is_stored and dot.replica == replica and dot.counter == @writes_by(replica)))
    }
}

// The replica's latest write replaces nothing but what the editor read or saved, unless an earlier
// write already had.
spec fn Network.latest_spares_others(self, before: Network, editor: Editor, replica: Text) -> Bool {
  every dot: Dot<Text> {
    if @latest_had_seen(replica, dot) and not editor.has_read_or_saved(dot) {
      any earlier: Dot<Text> { had_seen(before.writes, earlier, dot) }
    }
  }
}

// No dot names two values, and no copy is ahead of a replica on that replica's own writes. These
// are the conditions that the laws in proved.stet ask for.
pub proof fn states_are_consistent(network: Network, a: Note, b: Note) {
  require network.has_state(a), network.has_state(b)
  claim a.is_consistent_with(b)
  claim every replica: Text { a.seen_from(replica) <= network.writes_by(replica) } by {
    if Counter.of(a.seen_from(replica)) is some(counter) {
      prove a.has_seen(Dot { replica, counter })
    }
  }
}

// Replicas that know of the same writes are equal, however those writes reached them.
pub proof fn same_writes_agree(network: Network, a: Note, b: Note) {
  require network.has_state(a), network.has_state(b)
  require every dot: Dot<Text> { a.has_seen(dot) == b.has_seen(dot) }
  claim a == b

  // So what each has seen decides what it has replaced, and which values it holds.
  prove follows_from(a, network.writes) and follows_from(b, network.writes)

  dots_decide_equality(a, b)
}

// A replica that knows of a write shows its value, unless some write had seen it.
pub proof fn unseen_value_is_shown(network: Network, note: Note, dot: Dot<Text>) {
  require network.has_state(note), note.has_seen(dot)
  require every later: Dot<Text> { not had_seen(network.writes, later, dot) }
  claim network.writes.get(dot) is some(write) and note.read().values.has(write.value)
}

// A replica that knows of a write holds nothing that the write had seen.
pub proof fn seen_value_is_gone(network: Network, note: Note, later: Dot<Text>, dot: Dot<Text>) {
  require network.has_state(note), note.has_seen(later), had_seen(network.writes, later, dot)
  claim note.has_replaced(dot)
}

// However many writes and clients there have been, a register has at most one counter for each
// replica that has accepted a write. A read's context has as many.
pub proof fn counters_are_few(network: Network, note: Note, writers: [Text]) {
  require network.has_state(note)
  require every dot, _ in network.writes { writers.has(dot.replica) }
  claim note.counter_count() <= writers.size

  one_counter_each(note, writers)
}

// It stores one value for each write that it knows of and that no write it knows of had seen.
pub proof fn only_survivors_are_stored(network: Network, note: Note) {
  require network.has_state(note)

  spec dots = note.current_dots()
  claim note.value_count() == dots.size
  claim every dot: Dot<Text> {
    dots.has(dot)
      == (note.has_seen(dot) and not any later: Dot<Text> {
        note.has_seen(later) and had_seen(network.writes, later, dot)
      })
  }

  dots_name_the_values(note)
}
