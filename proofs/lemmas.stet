part of mvregister

proof fn neighbors_order_all<R: Key + Ordered + Copy + Owned, V: Owned>(entries: [Entry<R, V>]) {
  require every i in 1..entries.size { entries[i - 1].replica < entries[i].replica }
  claim is_ascending(entries)
}

proof fn every_value_has_a_dot<R: Key + Ordered + Copy + Owned, V: Owned>(
  register: Register<R, V>,
) {
  claim every entry in register.entries {
    every at, value in entry.values {
      identical(
        register.value_at(Dot {
          replica: entry.replica,
          counter: entry.counter - entry.values.size + at + 1,
        }),
        some(value),
      )
    }
  }

  neighbors_order_all(register.entries)
}

proof fn values_add_up<R: Key + Ordered + Copy + Owned, V: Owned + Copy>(entries: [Entry<R, V>]) {
  claim entries.flat_map(entry => copy entry.values).size == entries.sum(entry => entry.values.size)
}
