// Laws about several calls. This file is only here for its proofs, and users can't import it.
//
// The laws about formats are in round_trips.stet, and those about whole histories are in
// network.stet. What's in proofs/ only serves to get claims proved.
part round_trips, proofs/instances, proofs/tally_bytes

import bytes
import json
import ./mvregister {
  Context, Counter, Dot, Reading, Register, StoredContext, StoredReading, StoredRegister,
  WriteError, dots_decide_equality, dots_name_the_values,
}
import ./network { Network, states_are_consistent }
import ./tally { Gaps, Tally }

pub type Note = Register<Text, Text>

pub fn merged(a: Note, b: Note) -> Note {
  var both = copy a
  both.merge(b)
  both
}

pub proof fn merge_is_idempotent(a: Note) {
  claim merged(a, a) == a

  dots_decide_equality(merged(a, a), a)
}

pub proof fn merge_is_commutative(a: Note, b: Note) {
  require a.is_consistent_with(b)
  claim merged(a, b) == merged(b, a)

  dots_decide_equality(merged(a, b), merged(b, a))
}

pub proof fn merge_is_associative(a: Note, b: Note, c: Note) {
  claim merged(merged(a, b), c) == merged(a, merged(b, c))

  dots_decide_equality(merged(merged(a, b), c), merged(a, merged(b, c)))
}

// A read has one value for each surviving write and no others, by replica and then oldest first.
pub proof fn read_is_in_order(note: Note) {
  spec dots = note.current_dots()
  claim every dot: Dot<Text> { dots.has(dot) == (note.value_at(dot) is not none) }
  claim every i in 1..dots.size { dots[i - 1].comes_before(dots[i]) }
  claim note.read().values.size == dots.size
  claim every i, dot in dots { note.value_at(dot) == note.read().values[i] }

  dots_name_the_values(note)
}

pub fn merged_all(states: [Note]) -> Note {
  claim is_join_of(result, states)

  var note = Note.new()
  for state in states { note.merge(state) }
  note
}

spec fn is_join_of(note: Note, states: [Note]) -> Bool {
  every dot: Dot<Text> {
    note.has_seen(dot) == (any state in states { state.has_seen(dot) })
      and note.has_replaced(dot) == (any state in states { state.has_replaced(dot) })
      and (note.value_at(dot) is none
        or any state in states { state.value_at(dot) == note.value_at(dot) })
  }
}

// Two replicas that merge the same states end up equal, whatever the order or repetition.
pub proof fn replicas_converge(ours: [Note], theirs: [Note]) {
  require every state in ours { theirs.has(state) }, every state in theirs { ours.has(state) }
  require every a in ours {
    every b in theirs { a.is_consistent_with(b) }
  }

  claim merged_all(ours) == merged_all(theirs)

  dots_decide_equality(merged_all(ours), merged_all(theirs))
}

// Replicas with their own identifiers and no rollback always meet the conditions of those laws.
pub proof fn network_merges_commute(network: Network, a: Note, b: Note) {
  require network.has_state(a), network.has_state(b)
  claim merged(a, b) == merged(b, a)

  // This is the condition that the law asks for.
  states_are_consistent(network, a, b)
  merge_is_commutative(a, b)
}

pub proof fn network_converges(network: Network, ours: [Note], theirs: [Note]) {
  require every state in ours { theirs.has(state) }, every state in theirs { ours.has(state) }
  require every state in ours { network.has_state(state) }
  claim merged_all(ours) == merged_all(theirs)

  prove every a in ours {
    every b in theirs { a.is_consistent_with(b) }
  } by {
    states_are_consistent(network, a, b)
  }

  replicas_converge(ours, theirs)
}

// Outside a Network too, a write keeps registers consistent, provided that no other copy is ahead
// of the writer on its own writes.
pub fn write_stays_consistent(
  edit note: Note,
  other: Note,
  replica: Text,
  context: Context<Text>,
  value: Text,
) {
  proved require note.is_consistent_with(other), other.seen_from(replica) <= note.seen_from(replica)
  claim note.is_consistent_with(other)

  note.write(replica, context, value)
}

pub proof fn merge_stays_consistent(a: Note, b: Note, other: Note) {
  require a.is_consistent_with(other), b.is_consistent_with(other)
  claim merged(a, b).is_consistent_with(other)
}

// Neither client's value is lost, even though both go through one replica.
pub fn write_twice_from_one_context(
  edit note: Note,
  replica: Text,
  context: Context<Text>,
  first: Text,
  second: Text,
) -> List<Text> {
  claim if succeeds { result.has(first) and result.has(second) }

  note.write(replica, context, first)
  spec first_dot = Dot { replica, counter: note.seen_from(replica) }
  note.write(replica, context, second)
  prove note.value_at(first_dot) == first
  prove note.value_at(Dot { replica, counter: note.seen_from(replica) }) == second
  note.read().values
}

// A save is refused just when a write is, and does the same to the register.
pub fn save_beside_write(
  edit saved: Note,
  edit written: Note,
  replica: Text,
  context: Context<Text>,
  value: Text,
) -> (WriteError?, WriteError?) {
  proved require saved == written
  claim result.0 == result.1 and saved == written

  var save_refusal: WriteError? = none, write_refusal: WriteError? = none
  _ = saved.save(replica, context, value) catch refusal { save_refusal = refusal }
  written.write(replica, context, value) catch refusal { write_refusal = refusal }
  (save_refusal, write_refusal)
}

pub type Change = write(replica: Text, context: Context<Text>, value: Text) | merge(Note)

// Whether a change comes from a write that had seen this dot.
spec fn Change.replaces(self, dot: Dot<Text>) -> Bool {
  match self {
    :write(_, context, _) => context.covers(dot)
    :merge(other) => other.has_replaced(dot)
  }
}

pub fn apply_all(edit note: Note, changes: [Change]) {
  // A value stays until something that has seen it arrives.
  claim every dot: Dot<Text> {
    if (old note).value_at(dot) is not none
        and not (any change in changes { change.replaces(dot) }) {
      note.value_at(dot) == (old note).value_at(dot)
    }
  }

  // A replaced value never comes back.
  claim every dot: Dot<Text> {
    if (old note).has_replaced(dot) { note.has_replaced(dot) }
  }

  for change in changes {
    match change {
      :write(replica, context, value) => note.write(replica, context, value) catch _ { continue }
      :merge(other) => note.merge(other)
    }
  }
}

// Whether it's stored or skipped, a value that's sent is current afterward, and all else that its
// context covers has been replaced. That's what `keep_sending` starts from.
pub fn send(edit note: Note, replica: Text, context: Context<Text>, value: Text) -> Context<Text> {
  claim if succeeds {
    any own: Dot<Text> { note.stands_for(own, result, value) }
  }

  sent = note.save_if_changed(replica, context, value)
  prove if sent.is_stored {
    note.stands_for(Dot { replica, counter: note.seen_from(replica) }, sent.context, value)
  }

  sent.context
}

// Sends that value again after each round of other people's changes, with the context from the last
// send, and returns whether it was ever stored. It isn't, unless one of those changes replaces it.
pub fn keep_sending(
  edit note: Note,
  replica: Text,
  context: Context<Text>,
  value: Text,
  own: Dot<Text>,
  rounds: [List<Change>],
) -> Bool {
  proved require note.stands_for(own, context, value)
  claim if succeeds and result {
    any changes in rounds {
      any change in changes { change.replaces(own) }
    }
  }

  var latest = copy context
  for done, changes in rounds {
    invariant note.stands_for(own, latest, value) or any earlier in rounds[..done] {
      any change in earlier { change.replaces(own) }
    }

    apply_all(edit note, changes)
    sent = note.save_if_changed(replica, latest, value)
    if sent.is_stored { return true }
    latest = sent.context
  }

  false
}
