// The steps of `write`, then those of `save`, and then those of `save_if_changed`.
part of mvregister

// Whether this register has seen a write by the replica that the other hasn't.
fn Register.is_ahead_of(self, other: Register<R, V>, replica: R) -> Bool {
  claim result == any dot: Dot<R> {
    dot.replica == replica and @has_seen(dot) and not other.has_seen(dot)
  }

  ours = position_of(@entries, replica) else return false
  prove @has_seen(Dot { replica, counter: @entries[ours].counter.last() })
  theirs = position_of(other.entries, replica) else return true
  prove every counter: Counter {
    @has_seen(Dot { replica, counter }) == @entries[ours].counter.includes(counter)
      and other.has_seen(Dot { replica, counter })
        == other.entries[theirs].counter.includes(counter)
  }

  not @entries[ours].counter.is_within(other.entries[theirs].counter)
}

// Stores a value as the replica's next write, unless its counter is used up.
fn Register.append(edit self, replica: R, take value: V) fails WriteError {
  spec last = (old self).seen_from(replica)

  claim if last == Int.max_value() { fails :counter_exhausted } else { succeeds }
  claim if fails { identical(self, old self) }
  claim if succeeds { @seen_from(replica) == last + 1 }
  claim every other: R {
    other == replica or @seen_from(other) == (old self).seen_from(other)
  }

  claim every dot: Dot<R> {
    if succeeds and dot.replica == replica and dot.counter == last + 1 {
      identical(@value_at(dot), some(old value)) and @has_seen(dot)
    } else {
      identical(@value_at(dot), (old self).value_at(dot))
        and @has_seen(dot) == (old self).has_seen(dot)
    }
  }

  at = @entries.partition_point(entry => entry.replica < replica)
  if at < @entries.size and @entries[at].replica == replica {
    @entries[at].append(value)
  } else {
    @entries.insert(at, Entry { replica, counter: :up_to(1), values: [value] })
  }
}

// A register that has no values, and knows that every write which the context covers is replaced.
fn Register.having_replaced(context: Context<R>) -> Register<R, V> {
  claim every replica: R { result.seen_from(replica) == context.seen_from(replica) }
  claim every dot: Dot<R> {
    result.has_seen(dot) == context.covers(dot) and result.value_at(dot) is none
  }

  Register {
    entries: context.latest.map(covered => Entry {
      replica: covered.replica,
      counter: covered.counter,
      values: [],
    }),
  }
}

// The number of the replica's last write, or 0 if the register has seen none.
fn Register.last_write(self, replica: R) -> Int {
  claim result == @seen_from(replica)

  at = position_of(@entries, replica) else return 0
  @entries[at].counter.last()
}

// This lists the values, since a sum of sizes can't be proved to fit and a list's size always does.
fn Register.count_values(self) -> Size {
  claim result == @value_count()

  proof {
    views_follow_values(@entries, _ => true)
    dots_name_the_values(self)
  }

  @entries.flat_map(entry => entry.values.map(_ => true)).size
}

// The context for the editor's next save, or none if this one can't be skipped.
fn Register.context_after_skip<R, V: Owned + Equal>(
  self,
  context: Context<R>,
  value: V,
) -> Context<R>? {
  claim (result is not none) == any dot: Dot<R> { @stands_for(dot, context, value) }
  claim if result is some(next) {
    every dot: Dot<R> {
      next.covers(dot) == (context.covers(dot) or @has_replaced(dot))
    }
  }

  covered = Register<R, V>.having_replaced(context)
  equal = try @find_among(covered, value)
  next = @context_after(equal.replica, equal.counter)
  if covered.is_within(Register<R, V>.having_replaced(next)) { next } else { none }
}

// A current write of an equal value, among those that the other register has seen.
fn Register.find_among<R, V: Owned + Equal>(self, other: Register<R, V>, value: V) -> Dot<R>? {
  claim if result is some(dot) {
    other.has_seen(dot) and @has_equal_at(dot, value)
  } else {
    not any dot: Dot<R> { other.has_seen(dot) and @has_equal_at(dot, value) }
  }

  for entry in @entries {
    theirs = position_of(other.entries, entry.replica) else continue
    for at, number in entry.numbers() {
      if other.entries[theirs].counter.has(number) and entry.values[at] == value {
        return Dot { replica: entry.replica, counter: number }
      }
    }
  }

  none
}

// Whether the other register has seen every write that this one has.
fn Register.is_within(self, other: Register<R, V>) -> Bool {
  claim result == every dot: Dot<R> {
    if @has_seen(dot) { other.has_seen(dot) }
  }

  @entries.all(entry => not @is_ahead_of(other, entry.replica))
}
