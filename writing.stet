// The steps of `write`, then those of `save`, and then those of `save_if_changed`.
part of mvregister

// Whether the context covers a write by the replica that this register hasn't seen.
fn Register.is_behind(self, context: Context<R>, replica: R) -> Bool {
  claim result == context.is_ahead_of(self, replica)

  covered = context.position_of(replica) else return false
  prove context.covers(Dot { replica, counter: context.latest[covered].counter.last() })
  seen = position_of(@entries, replica) else return true
  prove every counter: Counter {
    context.covers(Dot { replica, counter }) == context.latest[covered].counter.includes(counter)
      and @has_seen(Dot { replica, counter }) == @entries[seen].counter.includes(counter)
  }

  not context.latest[covered].counter.is_within(@entries[seen].counter)
}

// Stores a value as the replica's next write, unless its counter is used up.
fn Register.append(edit self, replica: R, take value: V) fails WriteError {
  spec last = (old self).seen_from(replica)

  claim if last == Int.max_value() { fails :counter_exhausted } else { succeeds }
  claim if fails { identical(self, old self) }
  claim if succeeds { @seen_from(replica) == last + 1 }
  claim every other: R {
    other == replica or @seen_from(other) == (old self).seen_from(other)
  }

  claim every dot: Dot<R> {
    if succeeds and dot.replica == replica and dot.counter == last + 1 {
      identical(@value_at(dot), some(old value)) and @has_seen(dot)
    } else {
      identical(@value_at(dot), (old self).value_at(dot))
        and @has_seen(dot) == (old self).has_seen(dot)
    }
  }

  at = @entries.partition_point(entry => entry.replica < replica)
  if at < @entries.size and @entries[at].replica == replica {
    @entries[at].append(value)
  } else {
    @entries.insert(at, Entry { replica, counter: :up_to(1), values: [value] })
  }
}

// A register that has no values, and knows that every write which the context covers is replaced.
// A write merges this in, so that `merge` is the only code that ever discards a value.
fn Register.having_replaced(context: Context<R>) -> Register<R, V> {
  claim every replica: R { result.seen_from(replica) == context.seen_from(replica) }
  claim every dot: Dot<R> {
    result.has_seen(dot) == context.covers(dot) and result.value_at(dot) is none
  }

  Register {
    entries: context.latest.map(covered => Entry {
      replica: covered.replica,
      counter: covered.counter,
      values: [],
    }),
  }
}

// The number of the replica's last write, or 0 if the register has seen none.
fn Register.last_write(self, replica: R) -> Int {
  claim result == @seen_from(replica)

  at = position_of(@entries, replica) else return 0
  @entries[at].counter.last()
}

// This lists the values, since a sum of sizes can't be proved to fit and a list's size always does.
fn Register.count_values(self) -> Size {
  claim result == @value_count()

  proof {
    views_follow_values(@entries, _ => true)
    dots_name_the_values(self)
  }

  @entries.flat_map(entry => entry.values.map(_ => true)).size
}

// The context for the editor's next save, or none if this one can't be skipped.
fn Register.context_after_skip<R, V: Owned + Equal>(
  self,
  context: Context<R>,
  value: V,
) -> Context<R>? {
  claim (result is not none) == any dot: Dot<R> { @stands_for(dot, context, value) }
  claim if result is some(next) {
    every dot: Dot<R> {
      next.covers(dot) == (context.covers(dot) or @has_replaced(dot))
    }
  }

  equal = try @find_covered(context, value)
  next = @context_after(equal.replica, equal.counter)
  if context.is_within(next) { next } else { none }
}

// A current write of an equal value, among those that the context covers.
fn Register.find_covered<R, V: Owned + Equal>(self, context: Context<R>, value: V) -> Dot<R>? {
  claim if result is some(dot) {
    context.covers(dot) and @has_equal_at(dot, value)
  } else {
    not any dot: Dot<R> { context.covers(dot) and @has_equal_at(dot, value) }
  }

  for entry in @entries {
    covered = context.position_of(entry.replica) else continue
    for at, number in entry.numbers() {
      if context.latest[covered].counter.has(number) and entry.values[at] == value {
        return Dot { replica: entry.replica, counter: number }
      }
    }
  }

  none
}
