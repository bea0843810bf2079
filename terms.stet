// The terms that the claims are written in. None of this is compiled.
part of mvregister

// The number of the last write by a replica that the context covers. It may leave earlier ones out.
pub spec fn Context.seen_from(self, replica: R) -> Int {
  covered_of(@latest, replica)?.counter.last() else 0
}

pub spec fn Context.covers(self, dot: Dot<R>) -> Bool {
  covered_of(@latest, dot.replica) is some(covered) and covered.counter.includes(dot.counter)
}

// Whether the context covers a write by this replica that the register hasn't seen.
pub spec fn Context.is_ahead_of<R, V: Owned>(self, register: Register<R, V>, replica: R) -> Bool {
  any dot: Dot<R> {
    dot.replica == replica and @covers(dot) and not register.has_seen(dot)
  }
}

// The number of the last write by a replica that the register has seen. It may lack earlier ones.
pub spec fn Register.seen_from(self, replica: R) -> Int {
  entry_of(@entries, replica)?.counter.last() else 0
}

// Whether the register holds the write's value, or knows that it has been replaced.
pub spec fn Register.has_seen(self, dot: Dot<R>) -> Bool {
  entry_of(@entries, dot.replica) is some(entry) and entry.counter.includes(dot.counter)
}

// A write's value, if it's one of the current ones.
pub spec fn Register.value_at(self, dot: Dot<R>) -> V? {
  claim if result is not none { @has_seen(dot) }

  entry = entry_of(@entries, dot.replica) else return none
  entry.value_of(dot.counter)
}

pub spec fn Register.has_replaced(self, dot: Dot<R>) -> Bool {
  @has_seen(dot) and @value_at(dot) is none
}

// Why any kind of write with this context is refused at this replica, if it is.
pub spec fn Register.refusal(self, replica: R, context: Context<R>) -> WriteError? {
  if context.is_ahead_of(self, replica) {
    :context_ahead
  } else if @seen_from(replica) == Int.max_value() {
    :counter_exhausted
  } else {
    none
  }
}

// Whether the replica's next write will have this dot.
pub spec fn Register.is_next_dot(self, dot: Dot<R>, replica: R) -> Bool {
  dot.replica == replica and dot.counter == @seen_from(replica) + 1
}

// Whether this is what a write makes of `before`. The value is stored under the replica's next dot,
// and other values survive unless they're covered.
pub spec fn Register.has_written(
  self,
  before: Register<R, V>,
  replica: R,
  context: Context<R>,
  value: V,
) -> Bool {
  every dot: Dot<R> {
    if before.is_next_dot(dot, replica) {
      identical(@value_at(dot), some(value))
    } else if context.covers(dot) {
      @has_replaced(dot)
    } else {
      identical(@value_at(dot), before.value_at(dot)) and @has_seen(dot) == before.has_seen(dot)
    }
  }
}

// Whether this is the context that a save at `before` returns. It covers the new write if there is
// one, all that the given context covered, and all that was known to be replaced.
pub spec fn Context.follows_save<R, V: Owned>(
  self,
  before: Register<R, V>,
  replica: R,
  given: Context<R>,
  is_stored: Bool,
) -> Bool {
  every dot: Dot<R> {
    @covers(dot)
      == ((is_stored and before.is_next_dot(dot, replica))
        or given.covers(dot)
        or before.has_replaced(dot))
  }
}

pub spec fn Register.has_equal_at<R, V: Owned + Equal>(self, dot: Dot<R>, value: V) -> Bool {
  @value_at(dot) is some(current) and current == value
}

// Whether this write can stand for a save of the value. Its own value is current and equal, and of
// the writes that the context covers, it's the only one that isn't known to be replaced.
pub spec fn Register.stands_for<R, V: Owned + Equal>(
  self,
  dot: Dot<R>,
  context: Context<R>,
  value: V,
) -> Bool {
  @has_equal_at(dot, value) and context.covers(dot) and every other: Dot<R> {
    if context.covers(other) { other == dot or @has_replaced(other) }
  }
}

// No dot names different values in the two registers. It takes a shared identifier or a write from
// a rolled-back state to break this.
pub spec fn Register.is_consistent_with(self, other: Register<R, V>) -> Bool {
  every dot: Dot<R> {
    @value_at(dot) is none
      or other.value_at(dot) is none
      or identical(@value_at(dot), other.value_at(dot))
  }
}

// How many tallies there are, each of which may have gaps. Besides those, a register stores only
// its `value_count` values.
pub spec fn Context.counter_count(self) -> Int { @latest.size }
pub spec fn Register.counter_count(self) -> Int { @entries.size }

pub spec fn Register.value_count(self) -> Int { @entries.sum(entry => entry.values.size) }

// The surviving values, as a read lists them, and the dot of each. `read_is_in_order` in
// proved.stet says what that order is.
pub spec fn Register.current_values(self) -> [V] { values_in(@entries) }
pub spec fn Register.current_dots(self) -> [Dot<R>] { dots_in(@entries) }

// By replica, and then oldest first.
pub spec fn Dot.comes_before(self, other: Dot<R>) -> Bool {
  @replica < other.replica or (@replica == other.replica and @counter < other.counter)
}

spec fn values_in<R: Key + Ordered + Copy + Owned, V: Owned>(entries: [Entry<R, V>]) -> [V] {
  entries.flat_map(entry => entry.values)
}

spec fn dots_in<R: Key + Ordered + Copy + Owned, V: Owned>(entries: [Entry<R, V>]) -> [Dot<R>] {
  last = entries.last() else return []
  dots_in(entries[..entries.size - 1]) + last.first_dots(last.values.size)
}

// The dots of an entry's oldest few values.
spec fn Entry.first_dots(self, count: Int) -> [Dot<R>] {
  decreases count
  claim result.size == if count <= @values.size { max(count, 0) } else { 0 }
  claim every i, dot in result { dot.replica == @replica and dot.counter == @number_at(i) }

  if count <= 0 or count > @values.size { return [] }
  @first_dots(count - 1) + [Dot { replica: @replica, counter: @number_at(count - 1) }]
}

spec fn covered_of<R: Key + Ordered + Copy + Owned>(
  latest: [Covered<R>],
  replica: R,
) -> Covered<R>? {
  latest.first_where(covered => covered.replica == replica)
}

spec fn entry_of<R: Key + Ordered + Copy + Owned, V: Owned>(
  entries: [Entry<R, V>],
  replica: R,
) -> Entry<R, V>? {
  entries.first_where(entry => entry.replica == replica)
}

spec fn is_ascending<R: Key + Ordered + Copy + Owned, V: Owned>(entries: [Entry<R, V>]) -> Bool {
  every j in 0..entries.size {
    every i in 0..j { entries[i].replica < entries[j].replica }
  }
}

// The number of the write whose value is at this position.
spec fn Entry.number_at(self, at: Int) -> Int {
  @counter.held().get(at) else (@counter.last() - @values.size + at + 1)
}

// The value of the write with this number, if it's current.
spec fn Entry.value_of(self, number: Int) -> V? {
  claim if result is not none { number >= 1 and @counter.includes(number) }

  match @counter {
    :up_to(last) => @values.get(number - (last - @values.size) - 1)
    :gapped(gaps) => @values.get(try gaps.held.find_where(held => held == number))
  }
}

spec fn is_in_order<V: Owned>(writes: [Numbered<V>]) -> Bool {
  every j in 0..writes.size {
    every i in 0..j { writes[i].number < writes[j].number }
  }
}

// These are the entry's values, each with its number.
spec fn is_listing_of<R: Key + Ordered + Copy + Owned, V: Owned>(
  writes: [Numbered<V>],
  entry: Entry<R, V>,
) -> Bool {
  (every write in writes { identical(entry.value_of(write.number), some(write.value)) })
    and every number: Counter {
      if entry.value_of(number) is not none {
        any write in writes { write.number == number }
      }
    }
}

spec fn Entry.has_replaced(self, number: Int) -> Bool {
  @counter.includes(number) and @value_of(number) is none
}

// This has seen what either has seen, and replaced what either has replaced.
spec fn Entry.is_merge_of(self, a: Entry<R, V>, b: Entry<R, V>) -> Bool {
  @replica == a.replica
    and @counter.last() == max(a.counter.last(), b.counter.last())
    and every number: Counter {
      @counter.includes(number) == (a.counter.includes(number) or b.counter.includes(number))
        and if a.has_replaced(number) or b.has_replaced(number) {
          @value_of(number) is none
        } else {
          identical(@value_of(number), a.value_of(number) else b.value_of(number))
        }
    }
}

// The same, where a register may have no entry for the replica.
spec fn is_merged<R: Key + Ordered + Copy + Owned, V: Owned>(
  merged: Entry<R, V>?,
  a: Entry<R, V>?,
  b: Entry<R, V>?,
) -> Bool {
  ours = a else return identical(merged, b)
  theirs = b else return identical(merged, a)
  merged is some(both) and both.is_merge_of(ours, theirs)
}
