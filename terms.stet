// The terms that the claims are written in. None of this is compiled.
part of mvregister

spec fn entry_of<R: Key + Ordered + Copy + Owned, V: Owned>(
  entries: [Entry<R, V>],
  replica: R,
) -> Entry<R, V>? {
  entries.first_where(entry => entry.replica == replica)
}

spec fn is_ascending<R: Key + Ordered + Copy + Owned, V: Owned>(entries: [Entry<R, V>]) -> Bool {
  every j in 0..entries.size {
    every i in 0..j { entries[i].replica < entries[j].replica }
  }
}

spec fn Register.seen_from(self, replica: R) -> Int { entry_of(@entries, replica)?.counter else 0 }

// The value of the write with this number, if it's current.
spec fn Entry.value_of(self, counter: Int) -> V? {
  @values.get(counter - (@counter - @values.size) - 1)
}

spec fn Entry.is_merge_of(self, a: Entry<R, V>, b: Entry<R, V>) -> Bool {
  @replica == a.replica
    and @counter == max(a.counter, b.counter)
    and @counter - @values.size == max(a.counter - a.values.size, b.counter - b.values.size)
    and every counter in @counter - @values.size + 1..@counter + 1 {
      identical(
        @value_of(counter),
        if counter <= a.counter { a.value_of(counter) } else { b.value_of(counter) },
      )
    }
}

spec fn is_merged<R: Key + Ordered + Copy + Owned, V: Owned>(
  merged: Entry<R, V>?,
  a: Entry<R, V>?,
  b: Entry<R, V>?,
) -> Bool {
  ours = a else return identical(merged, b)
  theirs = b else return identical(merged, a)
  merged is some(both) and both.is_merge_of(ours, theirs)
}
