part of mvregister

proof fn neighbors_order_all<R: Key + Ordered + Copy + Owned, V: Owned>(entries: [Entry<R, V>]) {
  require every i in 1..entries.size { entries[i - 1].replica < entries[i].replica }
  claim is_ascending(entries)
}
