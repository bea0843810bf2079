// Facts that the prover needs help to see.
part of mvregister

// The types' claims only compare neighbors, so that a decoder can test them in linear time.
proof fn neighbors_order_all<R: Key + Ordered + Copy + Owned, V: Owned>(entries: [Entry<R, V>]) {
  require every i in 1..entries.size { entries[i - 1].replica < entries[i].replica }
  claim is_ascending(entries)
}

// For an identifier such as a list of texts beside a number, the prover needs this on its own.
proof fn replicas_can_be_sorted<R: Key + Ordered + Copy + Owned, V: Owned>(entries: [Entry<R, V>]) {
  claim is_strict_weak_order(entries, (a, b) => a.replica < b.replica)

  // Given two replicas in order, any other comes after the first or before the second.
  prove every a in entries {
    every b in entries {
      every c in entries {
        not a.replica < c.replica or a.replica < b.replica or b.replica < c.replica
      }
    }
  } by {
    order_is_total(a.replica, b.replica, c.replica)
  }
}

proof fn order_is_total<R: Key + Ordered + Copy + Owned>(a: R, b: R, c: R) {
  claim if a < c { a < b or b < c }
}

proof fn every_value_has_a_dot<R: Key + Ordered + Copy + Owned, V: Owned>(
  register: Register<R, V>,
) {
  claim every entry in register.entries {
    every at, value in entry.values {
      identical(
        register.value_at(Dot { replica: entry.replica, counter: entry.number_at(at) }),
        some(value),
      )
    }
  }
}

proof fn values_add_up<R: Key + Ordered + Copy + Owned, V: Owned + Copy>(entries: [Entry<R, V>]) {
  claim entries.flat_map(entry => copy entry.values).size == entries.sum(entry => entry.values.size)
}

proof fn views_follow_values<R: Key + Ordered + Copy + Owned, V: Owned, U>(
  entries: [Entry<R, V>],
  view: fn(V) -> U,
) {
  claim identical(entries.flat_map(entry => entry.values.map(view)), values_in(entries).map(view))
}

internal proof fn dots_name_the_values<R: Key + Ordered + Copy + Owned, V: Owned>(
  register: Register<R, V>,
) {
  spec dots = register.current_dots()
  claim dots.size == register.current_values().size and dots.size == register.value_count()
  claim every i, dot in dots {
    identical(register.value_at(dot), some(register.current_values()[i]))
  }

  claim every i in 1..dots.size { dots[i - 1].comes_before(dots[i]) }
  claim every dot: Dot<R> {
    if register.value_at(dot) is not none {
      any listed in dots { identical(listed, dot) }
    }
  }

  dots_name_values_in(register.entries)
}

proof fn dots_name_values_in<R: Key + Ordered + Copy + Owned, V: Owned>(entries: [Entry<R, V>]) {
  require is_ascending(entries)

  spec dots = dots_in(entries)
  claim dots.size == values_in(entries).size
    and dots.size == entries.sum(entry => entry.values.size)
  claim every i, dot in dots {
    entry_of(entries, dot.replica) is some(entry)
      and identical(entry.value_of(dot.counter), some(values_in(entries)[i]))
  }

  claim every i in 1..dots.size { dots[i - 1].comes_before(dots[i]) }
  claim every dot: Dot<R> {
    if entry_of(entries, dot.replica) is some(entry) and entry.value_of(dot.counter) is not none {
      any listed in dots { identical(listed, dot) }
    }
  }

  if entries.last() is some(last) {
    dots_name_values_in(entries[..entries.size - 1])

    // The last entry's dots follow the others, and name its values in order.
    spec numbers = last.numbers()
    prove every at, number in numbers { number == last.number_at(at) }
    prove identical(entry_of(entries, last.replica), some(last))
  }
}

proof fn has_one_value<R: Key + Ordered + Copy + Owned, V: Owned>(
  register: Register<R, V>,
  only: Dot<R>,
) {
  require every dot: Dot<R> { (register.value_at(dot) is not none) == identical(dot, only) }
  claim register.current_values().size == 1
  claim identical(register.value_at(only), some(register.current_values()[0]))

  dots_name_the_values(register)
}

internal proof fn one_counter_each<R: Key + Ordered + Copy + Owned, V: Owned>(
  register: Register<R, V>,
  writers: [R],
) {
  require every dot: Dot<R> {
    if register.has_seen(dot) { writers.has(dot.replica) }
  }

  claim register.counter_count() <= writers.size

  prove every entry in register.entries { writers.has(entry.replica) } by {
    prove register.has_seen(Dot { replica: entry.replica, counter: entry.counter.last() })
  }

  pigeonhole(register.entries, entry => entry.replica, writers)
}

// There's only one way to store what a register knows.
internal proof fn dots_decide_equality<R: Key + Ordered + Copy + Owned, V: Owned>(
  a: Register<R, V>,
  b: Register<R, V>,
) {
  require every dot: Dot<R> {
    a.has_seen(dot) == b.has_seen(dot) and identical(a.value_at(dot), b.value_at(dot))
  }

  claim identical(a, b)

  neighbors_order_all(a.entries)
  neighbors_order_all(b.entries)
  prove every entry in a.entries { identical(entry_of(b.entries, entry.replica), some(entry)) } by {
    has_same_entry(a, b, entry)
  }

  prove every entry in b.entries { identical(entry_of(a.entries, entry.replica), some(entry)) } by {
    has_same_entry(b, a, entry)
  }
}

proof fn has_same_entry<R: Key + Ordered + Copy + Owned, V: Owned>(
  a: Register<R, V>,
  b: Register<R, V>,
  entry: Entry<R, V>,
) {
  require every dot: Dot<R> {
    a.has_seen(dot) == b.has_seen(dot) and identical(a.value_at(dot), b.value_at(dot))
  }

  require identical(entry_of(a.entries, entry.replica), some(entry))
  claim identical(entry_of(b.entries, entry.replica), some(entry))

  replica = entry.replica
  prove b.has_seen(Dot { replica, counter: entry.counter.last() })
  if entry_of(b.entries, replica) is some(other) {
    prove every counter: Counter {
      entry.counter.includes(counter) == other.counter.includes(counter)
        and identical(entry.value_of(counter), other.value_of(counter))
    } by {
      prove a.has_seen(Dot { replica, counter }) == b.has_seen(Dot { replica, counter })
    }

    same_writes(entry, other)
  }
}

proof fn same_writes<R: Key + Ordered + Copy + Owned, V: Owned>(a: Entry<R, V>, b: Entry<R, V>) {
  require every number: Counter {
    a.counter.includes(number) == b.counter.includes(number)
      and identical(a.value_of(number), b.value_of(number))
  }

  claim identical(a.counter, b.counter) and identical(a.values, b.values)

  spec ours = a.numbers()
  spec theirs = b.numbers()
  same_numbers(ours, theirs)
  same_tally(a.counter, b.counter, ours)
}
