// A replicated register that keeps every value that no later write has seen.
//
// Each write is named by a *dot*: the replica that accepted it, and that replica's count of writes
// so far. A read returns the current values and a context, which covers the dots that it saw. A
// write hands that context back, and replaces just the values whose dots it covers. A save is a
// write that returns the context for its writer's next one.

pub module

part entry, stored, terms, proofs/lemmas

must only panic explicitly

import bytes { Bytes }
import json { Json }
import ./tally { Gaps, Tally, holds_last_few, is_listed, is_rising, same_numbers, same_tally }

// A replica's first write is number 1.
pub type Counter = Int where it >= 1

// The name of one write. Callers only need it to use this package's claims in their own proofs.
pub data Dot<R: Key + Ordered + Copy + Owned> { replica: R, counter: Counter }

// The writes of one replica that a context covers.
data Covered<R: Key + Ordered + Copy + Owned> { replica: R, counter: Tally }
  where counter.held().is_empty(), "can't hold values"

// What a writer has seen, as a version vector that may have gaps. Use a context only with the
// register that it came from, or with another replica's copy of that register.
pub type Context<R: Key + Ordered + Copy + Owned> { latest: List<Covered<R>> }
  // Like Register's, this claim mustn't have a message.
  claim every i in 1..@latest.size { @latest[i - 1].replica < @latest[i].replica }

Context is Equal
pub Context<R: Key + Ordered + Copy + Owned + Json> is Json
pub Context<R: Key + Ordered + Copy + Owned + Bytes<For>> is Bytes

// The context of a writer who has read nothing. A write with it replaces no value.
pub fn Context.empty() -> Context<R> {
  claim every dot: Dot<R> { not result.covers(dot) }

  Context { latest: [] }
}

// One replica's copy of a register, where R identifies a replica and V is the value's type. R has
// to be a Key only to rule out floats, since a NaN has no place in their order.
//
// The entries are sorted by replica, so registers that know the same writes are equal.
pub type Register<R: Key + Ordered + Copy + Owned, V: Owned> { entries: List<Entry<R, V>> }
  // If this claim had a message, `stet check` couldn't compare an importer's old R or V with a new.
  claim every i in 1..@entries.size { @entries[i - 1].replica < @entries[i].replica }

Register is Equal
pub Register<R: Key + Ordered + Copy + Owned + Json, V: Owned + Json> is Json
pub Register<R: Key + Ordered + Copy + Owned + Bytes<For>, V: Owned + Bytes<For>> is Bytes

// The current values, and the context to hand back with a write that replaces them. There are
// several values if writes conflict, and none before the first write.
pub data Reading<R: Key + Ordered + Copy + Owned, V> { values: List<V>, context: Context<R> }

pub Reading<R: Key + Ordered + Copy + Owned + Json, V: Json> is Json
pub Reading<R: Key + Ordered + Copy + Owned + Bytes<For>, V: Bytes<For>> is Bytes

// The context for the editor's next save, and how many values besides the saved one are current in
// this copy of the register.
pub data Saved<R: Key + Ordered + Copy + Owned> { context: Context<R>, others: Int }

// The same from a save that may be skipped. If nothing was stored, the equal value counts as the
// saved one.
pub data MaybeSaved<R: Key + Ordered + Copy + Owned> {
  context: Context<R>,
  others: Int,
  is_stored: Bool,
}

// Why a write or a save was refused.
pub type WriteError =
  // The context has seen writes by this replica that the register hasn't. Either the register was
  // rolled back, two replicas share an identifier, or the context is from another register.
  | context_ahead
  // This replica's counter is at the largest Int, which in practice takes a forged context.
  | counter_exhausted

WriteError is Shown {
  fn text(self) -> LogLine {
    match self {
      :context_ahead => "the context has seen writes by this replica that its register hasn't"
      :counter_exhausted => "this replica can't number any more writes to the register"
    }
  }
}

// A register that has never been written.
pub fn Register.new() -> Register<R, V> {
  claim every dot: Dot<R> { not result.has_seen(dot) and result.value_at(dot) is none }

  Register { entries: [] }
}

// Returns copies of the current values, ordered by the replica that accepted them and then oldest
// first, so that replicas which agree list them alike.
pub fn Register.read<R, V: Owned + Copy>(self) -> Reading<R, V> {
  claim every dot: Dot<R> { result.context.covers(dot) == @has_seen(dot) }
  claim result.context.counter_count() == @counter_count()

  // Every current value is shown, and nothing else is.
  claim every dot: Dot<R> {
    if @value_at(dot) is some(value) {
      any shown in result.values { identical(shown, value) }
    }
  }

  claim every shown in result.values {
    any dot: Dot<R> { identical(@value_at(dot), some(shown)) }
  }

  claim result.values.size == @value_count()
  claim identical(result.values, @current_values())

  proof {
    every_value_has_a_dot(self)
    values_add_up(@entries)
  }

  Reading { values: @entries.flat_map(entry => copy entry.values), context: @context() }
}

// Reads what `view` makes of each value, in the same order. Use it for values that are too large to
// copy, or that can't be copied.
pub fn Register.read_as<R, V, U>(self, view: fn(V) -> U) -> Reading<R, U> {
  claim every dot: Dot<R> { result.context.covers(dot) == @has_seen(dot) }
  claim result.context.counter_count() == @counter_count()
  claim every dot: Dot<R> {
    if @value_at(dot) is some(value) {
      any shown in result.values { identical(shown, view(value)) }
    }
  }

  claim identical(result.values, @current_values().map(view))

  proof {
    views_follow_values(@entries, view)
    dots_name_the_values(self)
  }

  Reading { values: @entries.flat_map(entry => entry.values.map(view)), context: @context() }
}

// This is private so that a context always comes with the values that it covers. One that was taken
// alone, say just after a write, could replace values that its holder never saw.
fn Register.context(self) -> Context<R> {
  claim every dot: Dot<R> { result.covers(dot) == @has_seen(dot) }
  claim result.counter_count() == @counter_count()

  Context {
    latest: @entries.map(entry => Covered {
      replica: entry.replica,
      counter: entry.counter.without_values(),
    }),
  }
}

// Stores a value, and discards those that the context covers, including any that only arrive later.
// The context may come from a read or a save at any replica. `replica` identifies the one that
// holds this copy of the register, and no other copy may be written under that identifier.
pub fn Register.write(edit self, replica: R, context: Context<R>, take value: V) fails WriteError {
  spec last = (old self).seen_from(replica)

  claim if context.is_ahead_of(old self, replica) {
    fails :context_ahead
  } else if last == Int.max_value() {
    fails :counter_exhausted
  } else {
    succeeds
  }

  claim if fails { identical(self, old self) }
  claim if succeeds { @seen_from(replica) == last + 1 }

  // The value is stored under the replica's next dot, and other values survive unless they're
  // covered.
  claim if succeeds {
    every dot: Dot<R> {
      if dot.replica == replica and dot.counter == last + 1 {
        identical(@value_at(dot), some(old value))
      } else if context.covers(dot) {
        @has_replaced(dot)
      } else {
        identical(@value_at(dot), (old self).value_at(dot))
          and @has_seen(dot) == (old self).has_seen(dot)
      }
    }
  }

  covered = Register<R, V>.having_replaced(context)
  if covered.is_ahead_of(self, replica) { fail :context_ahead }
  @append(replica, value)
  @merge(covered)
}

// Writes a value just as `write` does, for an editor that will go on to write again without
// reading. The context that's returned replaces this value, and spares everyone else's.
pub fn Register.save(edit self, replica: R, context: Context<R>, take value: V) -> Saved<R>
    fails WriteError {
  spec last = (old self).seen_from(replica)

  claim if context.is_ahead_of(old self, replica) {
    fails :context_ahead
  } else if last == Int.max_value() {
    fails :counter_exhausted
  } else {
    succeeds
  }

  claim if fails { identical(self, old self) }
  claim if succeeds {
    every dot: Dot<R> {
      if dot.replica == replica and dot.counter == last + 1 {
        identical(@value_at(dot), some(old value))
      } else if context.covers(dot) {
        @has_replaced(dot)
      } else {
        identical(@value_at(dot), (old self).value_at(dot))
          and @has_seen(dot) == (old self).has_seen(dot)
      }
    }
  }

  // The new context covers this write, what the given one covered, and what's known to be replaced.
  claim if succeeds {
    every dot: Dot<R> {
      result.context.covers(dot)
        == ((dot.replica == replica and dot.counter == last + 1)
          or context.covers(dot)
          or (old self).has_replaced(dot))
    }
  }

  claim if succeeds { result.others == @value_count() - 1 }

  @write(replica, context, value)
  Saved { context: @context_after(replica, @last_write(replica)), others: @count_values() - 1 }
}

// Saves a value, unless all that it would replace is one equal value which is current in this copy.
// Then it stores nothing, and answers as if it had just saved that one.
//
// Any other equal value is no reason to skip. If the context doesn't cover it, it's someone else's,
// and each editor's next save would discard the other's value. If the context covers more, a skip
// would leave a value or a draft that this editor meant to replace.
pub fn Register.save_if_changed<R, V: Owned + Equal>(
  edit self,
  replica: R,
  context: Context<R>,
  take value: V,
) -> MaybeSaved<R> fails WriteError {
  spec last = (old self).seen_from(replica)

  claim if context.is_ahead_of(old self, replica) {
    fails :context_ahead
  } else if last == Int.max_value() {
    fails :counter_exhausted
  } else {
    succeeds
  }

  claim if succeeds {
    result.is_stored == not any dot: Dot<R> { (old self).stands_for(dot, context, old value) }
  }

  claim if fails or not result.is_stored { identical(self, old self) }
  claim if succeeds and result.is_stored {
    every dot: Dot<R> {
      if dot.replica == replica and dot.counter == last + 1 {
        identical(@value_at(dot), some(old value))
      } else if context.covers(dot) {
        @has_replaced(dot)
      } else {
        identical(@value_at(dot), (old self).value_at(dot))
          and @has_seen(dot) == (old self).has_seen(dot)
      }
    }
  }

  // After a skip, the equal value is among those that the given context covered.
  claim if succeeds {
    every dot: Dot<R> {
      result.context.covers(dot)
        == ((result.is_stored and dot.replica == replica and dot.counter == last + 1)
          or context.covers(dot)
          or (old self).has_replaced(dot))
    }
  }

  claim if succeeds { result.others == @value_count() - 1 }

  // What `save` refuses is never skipped. A context that's ahead covers a write that isn't here.
  if @last_write(replica) < Int.max_value() and @context_after_skip(context, value) is some(next) {
    return MaybeSaved { context: next, others: @count_values() - 1, is_stored: false }
  }

  saved = @save(replica, context, value)
  MaybeSaved { context: saved.context, others: saved.others, is_stored: true }
}

// The context for the editor's next save, or none if this one can't be skipped.
fn Register.context_after_skip<R, V: Owned + Equal>(
  self,
  context: Context<R>,
  value: V,
) -> Context<R>? {
  claim (result is not none) == any dot: Dot<R> { @stands_for(dot, context, value) }
  claim if result is some(next) {
    every dot: Dot<R> {
      next.covers(dot) == (context.covers(dot) or @has_replaced(dot))
    }
  }

  covered = Register<R, V>.having_replaced(context)
  equal = try @find_among(covered, value)
  next = @context_after(equal.replica, equal.counter)
  if covered.is_within(Register<R, V>.having_replaced(next)) { next } else { none }
}

// A current write of an equal value, among those that the other register has seen.
fn Register.find_among<R, V: Owned + Equal>(self, other: Register<R, V>, value: V) -> Dot<R>? {
  claim if result is some(dot) {
    other.has_seen(dot) and @has_equal_at(dot, value)
  } else {
    not any dot: Dot<R> { other.has_seen(dot) and @has_equal_at(dot, value) }
  }

  for entry in @entries {
    theirs = position_of(other.entries, entry.replica) else continue
    for at, number in entry.numbers() {
      if other.entries[theirs].counter.has(number) and entry.values[at] == value {
        return Dot { replica: entry.replica, counter: number }
      }
    }
  }

  none
}

// Whether the other register has seen every write that this one has.
fn Register.is_within(self, other: Register<R, V>) -> Bool {
  claim result == every dot: Dot<R> {
    if @has_seen(dot) { other.has_seen(dot) }
  }

  @entries.all(entry => not @is_ahead_of(other, entry.replica))
}

// The number of the replica's last write, or 0 if the register has seen none.
fn Register.last_write(self, replica: R) -> Int {
  claim result == @seen_from(replica)

  at = position_of(@entries, replica) else return 0
  @entries[at].counter.last()
}

// Covers this write by the replica, and every write that has been replaced.
fn Register.context_after(self, replica: R, number: Int) -> Context<R> {
  claim every dot: Dot<R> {
    result.covers(dot)
      == (@has_replaced(dot)
        or (dot.replica == replica and dot.counter == number and @has_seen(dot)))
  }

  var latest = List<Covered<R>>()
  for done, entry in @entries {
    invariant every covered in latest {
      every i in done..@entries.size { covered.replica < @entries[i].replica }
    }

    invariant every dot: Dot<R> {
      (covered_of(latest, dot.replica) is some(covered) and covered.counter.includes(dot.counter))
        == (entry_of(@entries[..done], dot.replica) is some(passed)
          and (passed.has_replaced(dot.counter)
            or (dot.replica == replica
              and dot.counter == number
              and passed.counter.includes(number))))
    }

    and_also = if entry.replica == replica { some(number) } else { none }
    if entry.replaced(and_also) is some(counter) {
      latest.push(Covered { replica: entry.replica, counter })
    }
  }

  Context { latest }
}

// This lists the values, since a sum of sizes can't be proved to fit and a list's size always does.
fn Register.count_values(self) -> Size {
  claim result == @value_count()

  proof {
    views_follow_values(@entries, _ => true)
    dots_name_the_values(self)
  }

  @entries.flat_map(entry => entry.values.map(_ => true)).size
}

// A register that has no values, and knows that every write which the context covers is replaced.
fn Register.having_replaced(context: Context<R>) -> Register<R, V> {
  claim every replica: R { result.seen_from(replica) == context.seen_from(replica) }
  claim every dot: Dot<R> {
    result.has_seen(dot) == context.covers(dot) and result.value_at(dot) is none
  }

  Register {
    entries: context.latest.map(covered => Entry {
      replica: covered.replica,
      counter: covered.counter,
      values: [],
    }),
  }
}

// Whether this register has seen a write by the replica that the other hasn't.
fn Register.is_ahead_of(self, other: Register<R, V>, replica: R) -> Bool {
  claim result == any dot: Dot<R> {
    dot.replica == replica and @has_seen(dot) and not other.has_seen(dot)
  }

  ours = position_of(@entries, replica) else return false
  prove @has_seen(Dot { replica, counter: @entries[ours].counter.last() })
  theirs = position_of(other.entries, replica) else return true
  prove every counter: Counter {
    @has_seen(Dot { replica, counter }) == @entries[ours].counter.includes(counter)
      and other.has_seen(Dot { replica, counter })
        == other.entries[theirs].counter.includes(counter)
  }

  not @entries[ours].counter.is_within(other.entries[theirs].counter)
}

// If there are two or more values, replaces them with what `combine` makes of them, and returns
// true. If `combine` fails, nothing changes.
//
// This is a write like any other. If two replicas resolve a conflict at once, their results
// conflict in turn, so `combine` should cope with values that overlap, as a union does and a sum
// doesn't.
pub fn Register.resolve<R, V: Owned + Copy, E>(
  edit self,
  replica: R,
  combine: fn([V]) -> V fails E,
) -> ignorable Bool fails WriteError | E {
  spec last = (old self).seen_from(replica)

  claim if (old self).value_count() < 2 {
    succeeds
  } else if combine((old self).read().values) returns _ {
    if last == Int.max_value() { fails :counter_exhausted } else { succeeds }
  } else {
    fails
  }

  claim if succeeds { result == ((old self).value_count() >= 2) }
  claim if fails or not result { identical(self, old self) }

  // What `combine` makes of all the values is stored under the replica's next dot. It replaces the
  // writes that had been seen, and none that have yet to arrive.
  claim if succeeds and result {
    every dot: Dot<R> {
      if dot.replica == replica and dot.counter == last + 1 {
        identical(@value_at(dot), some(combine((old self).read().values)))
      } else if (old self).has_seen(dot) {
        @has_replaced(dot)
      } else {
        not @has_seen(dot)
      }
    }
  }

  claim if succeeds and result {
    identical(@current_values(), [combine((old self).read().values)])
  }

  reading = @read()
  if reading.values.size < 2 { return false }
  @write(replica, reading.context, combine(reading.values))
  proof has_one_value(self, Dot { replica, counter: last + 1 })
  true
}

// Stores a value as the replica's next write, unless its counter is used up.
fn Register.append(edit self, replica: R, take value: V) fails WriteError {
  spec last = (old self).seen_from(replica)

  claim if last == Int.max_value() { fails :counter_exhausted } else { succeeds }
  claim if fails { identical(self, old self) }
  claim if succeeds { @seen_from(replica) == last + 1 }
  claim every other: R {
    other == replica or @seen_from(other) == (old self).seen_from(other)
  }

  claim every dot: Dot<R> {
    if succeeds and dot.replica == replica and dot.counter == last + 1 {
      identical(@value_at(dot), some(old value)) and @has_seen(dot)
    } else {
      identical(@value_at(dot), (old self).value_at(dot))
        and @has_seen(dot) == (old self).has_seen(dot)
    }
  }

  at = @entries.partition_point(entry => entry.replica < replica)
  if at < @entries.size and @entries[at].replica == replica {
    @entries[at].append(value)
  } else {
    @entries.insert(at, Entry { replica, counter: :up_to(1), values: [value] })
  }
}

// Takes in all the writes that another replica's copy has received. A value survives unless one of
// the two copies knows it to be replaced. Merges may be reordered, regrouped and repeated.
pub fn Register.merge(edit self, take other: Register<R, V>) {
  claim every replica: R {
    @seen_from(replica) == max((old self).seen_from(replica), (old other).seen_from(replica))
  }

  claim every dot: Dot<R> {
    @has_seen(dot) == ((old self).has_seen(dot) or (old other).has_seen(dot))
  }

  claim every dot: Dot<R> {
    if (old self).has_replaced(dot) or (old other).has_replaced(dot) {
      @has_replaced(dot)
    } else {
      identical(@value_at(dot), (old self).value_at(dot) else (old other).value_at(dot))
    }
  }

  // New replicas are added together, since inserting each in its place would take quadratic time.
  newcomers = merge_shared(edit @entries, other.entries)
  if not newcomers.is_empty() { add_sorted(edit @entries, newcomers) }
}

// Merges each incoming entry into the one for its replica, and returns those that have none.
fn merge_shared<R: Key + Ordered + Copy + Owned, V: Owned>(
  edit entries: List<Entry<R, V>>,
  take incoming: List<Entry<R, V>>,
) -> List<Entry<R, V>> {
  proved require is_ascending(entries), is_ascending(incoming)
  claim is_ascending(entries) and is_ascending(result)
  claim every replica: R {
    if entry_of(old entries, replica) is none {
      entry_of(entries, replica) is none
        and identical(entry_of(result, replica), entry_of(old incoming, replica))
    } else {
      entry_of(result, replica) is none
        and is_merged(
          entry_of(entries, replica),
          entry_of(old entries, replica),
          entry_of(old incoming, replica),
        )
    }
  }

  var newcomers = List<Entry<R, V>>()
  for done, entry in take incoming {
    // This is why the newcomers stay in order.
    invariant every newcomer in newcomers {
      every i in done..old incoming.size { newcomer.replica < (old incoming)[i].replica }
    }

    invariant every replica: R {
      if entry_of(old entries, replica) is none {
        entry_of(entries, replica) is none
          and identical(entry_of(newcomers, replica), entry_of((old incoming)[..done], replica))
      } else {
        entry_of(newcomers, replica) is none
          and is_merged(
            entry_of(entries, replica),
            entry_of(old entries, replica),
            entry_of((old incoming)[..done], replica),
          )
      }
    }

    if position_of(entries, entry.replica) is some(at) {
      entries[at].merge(entry)
    } else {
      newcomers.push(entry)
    }
  }

  newcomers
}

// Adds entries for replicas that have none, and restores the order.
fn add_sorted<R: Key + Ordered + Copy + Owned, V: Owned>(
  edit entries: List<Entry<R, V>>,
  take newcomers: List<Entry<R, V>>,
) {
  proved require is_ascending(entries), is_ascending(newcomers)
  proved require every replica: R {
    entry_of(entries, replica) is none or entry_of(newcomers, replica) is none
  }

  claim is_ascending(entries)
  claim every replica: R {
    identical(
      entry_of(entries, replica),
      entry_of(old entries, replica) else entry_of(old newcomers, replica),
    )
  }

  // With the second requirement, this shows that no replica ends up listed twice.
  prove every entry in entries { entry_of(entries, entry.replica) is not none }
  entries.append(newcomers)

  // An importer needs this step, since it doesn't get the proofs that are saved here.
  proof replicas_can_be_sorted(entries)
  entries.sort_with((a, b) => a.replica < b.replica)
}

fn position_of<R: Key + Ordered + Copy + Owned, V: Owned>(
  entries: [Entry<R, V>],
  replica: R,
) -> Int? {
  proved require is_ascending(entries)

  // This stands alone, since an importer's release only uses short claims to prove an index safe.
  claim if result is some(at) { 0 <= at < entries.size }
  claim if result is some(at) {
    identical(entry_of(entries, replica), some(entries[at]))
  } else {
    entry_of(entries, replica) is none
  }

  at = entries.partition_point(entry => entry.replica < replica)
  if at < entries.size and entries[at].replica == replica { at } else { none }
}
