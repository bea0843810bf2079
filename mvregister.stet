// A replicated register that keeps every value that no later write has seen.
//
// Each write is named by a *dot*: the replica that accepted it, and that replica's count of writes
// so far. A read returns the current values and a context, which covers the dots that it saw. A
// write hands that context back, and replaces just the values whose dots it covers. A save is a
// write that returns the context for its writer's next one.
//
// This file has the types and calls that the package offers, and stored.stet adds their forms for a
// server's store. The claims are in the words of terms.stet. The other parts are private.

pub module

part contexts, entry, merging, stored, terms, writing, proofs/lemmas

must only panic explicitly

import bytes { Bytes }
import json { Json }
import ./tally { Gaps, Tally, holds_last_few, is_listed, is_rising, same_numbers, same_tally }

// One replica's copy of a register, where R identifies a replica and V is the value's type. R has
// to be a Key only to rule out floats, since a NaN has no place in their order.
//
// The entries are sorted by replica, so registers that know the same writes are equal.
pub type Register<R: Key + Ordered + Copy + Owned, V: Owned> { entries: List<Entry<R, V>> }
  // If this claim had a message, `stet check` couldn't compare an importer's old R or V with a new.
  claim every i in 1..@entries.size { @entries[i - 1].replica < @entries[i].replica }

Register is Equal
pub Register<R: Key + Ordered + Copy + Owned + Json, V: Owned + Json> is Json
pub Register<R: Key + Ordered + Copy + Owned + Bytes<For>, V: Owned + Bytes<For>> is Bytes

// What a writer has seen, as a version vector that may have gaps. Use a context only with the
// register that it came from, or with another replica's copy of that register.
pub type Context<R: Key + Ordered + Copy + Owned> { latest: List<Covered<R>> }
  // Like Register's, this claim mustn't have a message.
  claim every i in 1..@latest.size { @latest[i - 1].replica < @latest[i].replica }

Context is Equal
pub Context<R: Key + Ordered + Copy + Owned + Json> is Json
pub Context<R: Key + Ordered + Copy + Owned + Bytes<For>> is Bytes

// The current values, and the context to hand back with a write that replaces them. There are
// several values if writes conflict, and none before the first write.
pub data Reading<R: Key + Ordered + Copy + Owned, V> { values: List<V>, context: Context<R> }

pub Reading<R: Key + Ordered + Copy + Owned + Json, V: Json> is Json
pub Reading<R: Key + Ordered + Copy + Owned + Bytes<For>, V: Bytes<For>> is Bytes

// The context for the editor's next save, and how many values besides the saved one are current in
// this copy of the register.
pub data Saved<R: Key + Ordered + Copy + Owned> { context: Context<R>, others: Int }

// The same from a save that may be skipped. If nothing was stored, the equal value counts as the
// saved one.
pub data MaybeSaved<R: Key + Ordered + Copy + Owned> {
  context: Context<R>,
  others: Int,
  is_stored: Bool,
}

// Why a write or a save was refused.
pub type WriteError =
  // The context has seen writes by this replica that the register hasn't. Either the register was
  // rolled back, two replicas share an identifier, or the context is from another register.
  | context_ahead
  // This replica's counter is at the largest Int, which in practice takes a forged context.
  | counter_exhausted

WriteError is Shown {
  fn text(self) -> LogLine {
    match self {
      :context_ahead => "the context has seen writes by this replica that its register hasn't"
      :counter_exhausted => "this replica can't number any more writes to the register"
    }
  }
}

// The number of one write. A replica's first is number 1.
//
// Not all that's called a counter is one of these. Before there were saves, the number of a
// replica's last write said which of its writes had been seen. That now takes a Tally, but public
// and saved names can't change. So the `counter` of an Entry or a Covered is a whole Tally, as it
// is in JSON, and `counter_count` counts those. In a Dot or a store's row, it's one write's number.
pub type Counter = Int where it >= 1

// The name of one write. Callers only need it to use this package's claims in their own proofs.
pub data Dot<R: Key + Ordered + Copy + Owned> { replica: R, counter: Counter }

// A register that has never been written.
pub fn Register.new() -> Register<R, V> {
  claim every dot: Dot<R> { not result.has_seen(dot) and result.value_at(dot) is none }

  Register { entries: [] }
}

// The context of a writer who has read nothing. A write with it replaces no value.
pub fn Context.empty() -> Context<R> {
  claim every dot: Dot<R> { not result.covers(dot) }

  Context { latest: [] }
}

// Returns copies of the current values, ordered by the replica that accepted them and then oldest
// first, so that replicas which agree list them alike.
pub fn Register.read<R, V: Owned + Copy>(self) -> Reading<R, V> {
  claim every dot: Dot<R> { result.context.covers(dot) == @has_seen(dot) }
  claim result.context.counter_count() == @counter_count()

  // Every current value is shown, and nothing else is.
  claim every dot: Dot<R> {
    if @value_at(dot) is some(value) {
      any shown in result.values { identical(shown, value) }
    }
  }

  claim every shown in result.values {
    any dot: Dot<R> { identical(@value_at(dot), some(shown)) }
  }

  claim result.values.size == @value_count()
  claim identical(result.values, @current_values())

  proof {
    every_value_has_a_dot(self)
    values_add_up(@entries)
  }

  Reading { values: @entries.flat_map(entry => copy entry.values), context: @context() }
}

// Reads what `view` makes of each value, in the same order. Use it for values that are too large to
// copy, or that can't be copied.
pub fn Register.read_as<R, V, U>(self, view: fn(V) -> U) -> Reading<R, U> {
  claim every dot: Dot<R> { result.context.covers(dot) == @has_seen(dot) }
  claim result.context.counter_count() == @counter_count()
  claim every dot: Dot<R> {
    if @value_at(dot) is some(value) {
      any shown in result.values { identical(shown, view(value)) }
    }
  }

  claim identical(result.values, @current_values().map(view))

  proof {
    views_follow_values(@entries, view)
    dots_name_the_values(self)
  }

  Reading { values: @entries.flat_map(entry => entry.values.map(view)), context: @context() }
}

// Stores a value, and discards those that the context covers, including any that only arrive later.
// The context may come from a read or a save at any replica. `replica` identifies the one that
// holds this copy of the register, and no other copy may be written under that identifier.
pub fn Register.write(edit self, replica: R, context: Context<R>, take value: V) fails WriteError {
  claim if (old self).refusal(replica, context) is some(error) { fails error } else { succeeds }
  claim if fails { identical(self, old self) }
  claim if succeeds { @seen_from(replica) == (old self).seen_from(replica) + 1 }
  claim if succeeds { @has_written(old self, replica, context, old value) }

  // Building this just before the merge makes a write 2% slower.
  replaced = Register<R, V>.having_replaced(context)
  if @is_behind(context, replica) { fail :context_ahead }
  @append(replica, value)
  @merge(replaced)
}

// Writes a value just as `write` does, for an editor that will go on to write again without
// reading. The context that's returned replaces this value, and spares everyone else's.
pub fn Register.save(edit self, replica: R, context: Context<R>, take value: V) -> Saved<R>
    fails WriteError {
  claim if (old self).refusal(replica, context) is some(error) { fails error } else { succeeds }
  claim if fails { identical(self, old self) }
  claim if succeeds { @has_written(old self, replica, context, old value) }
  claim if succeeds {
    result.context.follows_save(old self, replica, context, is_stored: true)
  }

  claim if succeeds { result.others == @value_count() - 1 }

  @write(replica, context, value)
  Saved { context: @context_after(replica, @last_write(replica)), others: @count_values() - 1 }
}

// Saves a value, unless all that it would replace is one equal value which is current in this copy.
// Then it stores nothing, and answers as if it had just saved that one.
//
// Any other equal value is no reason to skip. If the context doesn't cover it, it's someone else's,
// and each editor's next save would discard the other's value. If the context covers more, a skip
// would leave a value or a draft that this editor meant to replace.
pub fn Register.save_if_changed<R, V: Owned + Equal>(
  edit self,
  replica: R,
  context: Context<R>,
  take value: V,
) -> MaybeSaved<R> fails WriteError {
  claim if (old self).refusal(replica, context) is some(error) { fails error } else { succeeds }
  claim if succeeds {
    result.is_stored == not any dot: Dot<R> { (old self).stands_for(dot, context, old value) }
  }

  claim if fails or not result.is_stored { identical(self, old self) }
  claim if succeeds and result.is_stored { @has_written(old self, replica, context, old value) }

  // After a skip, the equal value is among those that the given context covered.
  claim if succeeds {
    result.context.follows_save(old self, replica, context, result.is_stored)
  }

  claim if succeeds { result.others == @value_count() - 1 }

  // What `save` refuses is never skipped. A context that's ahead covers a write that isn't here.
  if @last_write(replica) < Int.max_value() and @context_after_skip(context, value) is some(next) {
    return MaybeSaved { context: next, others: @count_values() - 1, is_stored: false }
  }

  saved = @save(replica, context, value)
  MaybeSaved { context: saved.context, others: saved.others, is_stored: true }
}

// Takes in all the writes that another replica's copy has received. A value survives unless one of
// the two copies knows it to be replaced. Merges may be reordered, regrouped and repeated.
pub fn Register.merge(edit self, take other: Register<R, V>) {
  claim every replica: R {
    @seen_from(replica) == max((old self).seen_from(replica), (old other).seen_from(replica))
  }

  claim every dot: Dot<R> {
    @has_seen(dot) == ((old self).has_seen(dot) or (old other).has_seen(dot))
  }

  claim every dot: Dot<R> {
    if (old self).has_replaced(dot) or (old other).has_replaced(dot) {
      @has_replaced(dot)
    } else {
      identical(@value_at(dot), (old self).value_at(dot) else (old other).value_at(dot))
    }
  }

  // New replicas are added together, since inserting each in its place would take quadratic time.
  newcomers = merge_shared(edit @entries, other.entries)
  if not newcomers.is_empty() { add_sorted(edit @entries, newcomers) }
}

// If there are two or more values, replaces them with what `combine` makes of them, and returns
// true. If `combine` fails, nothing changes.
//
// This is a write like any other. If two replicas resolve a conflict at once, their results
// conflict in turn, so `combine` should cope with values that overlap, as a union does and a sum
// doesn't.
pub fn Register.resolve<R, V: Owned + Copy, E>(
  edit self,
  replica: R,
  combine: fn([V]) -> V fails E,
) -> ignorable Bool fails WriteError | E {
  spec last = (old self).seen_from(replica)

  claim if (old self).value_count() < 2 {
    succeeds
  } else if combine((old self).read().values) returns _ {
    if last == Int.max_value() { fails :counter_exhausted } else { succeeds }
  } else {
    fails
  }

  claim if succeeds { result == ((old self).value_count() >= 2) }
  claim if fails or not result { identical(self, old self) }

  // What `combine` makes of all the values is stored under the replica's next dot. It replaces the
  // writes that had been seen, and none that have yet to arrive.
  claim if succeeds and result {
    every dot: Dot<R> {
      if (old self).is_next_dot(dot, replica) {
        identical(@value_at(dot), some(combine((old self).read().values)))
      } else if (old self).has_seen(dot) {
        @has_replaced(dot)
      } else {
        not @has_seen(dot)
      }
    }
  }

  claim if succeeds and result {
    identical(@current_values(), [combine((old self).read().values)])
  }

  reading = @read()
  if reading.values.size < 2 { return false }
  @write(replica, reading.context, combine(reading.values))
  proof has_one_value(self, Dot { replica, counter: last + 1 })
  true
}
