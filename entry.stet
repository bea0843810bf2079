// What a register keeps for one replica, and how a write or a merge changes that.
part of mvregister

// What a register knows of one replica's writes. The tally says which it has seen, and which of
// those `values` belong to, oldest first. The others that it has seen have been replaced.
data Entry<R: Key + Ordered + Copy + Owned, V: Owned> {
  replica: R,
  counter: Tally,
  values: List<V>,
} where counter.fits(values.size), "must have a write for each value"

// Moves the entry out, so that its tally and its values can change together.
fn Entry.take_out(edit self) -> Entry<R, V> {
  claim identical(result, old self)

  replace(edit self, Entry { replica: @replica, counter: :up_to(1), values: [] })
}

// Stores a value as the next write, unless the counter is used up.
fn Entry.append(edit self, take value: V) fails WriteError {
  spec last = (old self).counter.last()

  claim if last == Int.max_value() { fails :counter_exhausted } else { succeeds }
  claim if fails { identical(self, old self) }
  claim identical(@replica, old @replica)
  claim if succeeds { @counter.last() == last + 1 }
  claim if succeeds {
    every number: Counter {
      if number == last + 1 {
        identical(@value_of(number), some(old value))
      } else {
        identical(@value_of(number), (old self).value_of(number))
          and @counter.includes(number) == (old self).counter.includes(number)
      }
    }
  }

  if @counter.last() == Int.max_value() { fail :counter_exhausted }
  if @counter is :up_to(number) {
    @counter = :up_to(number + 1)
    @values.push(value)
  } else {
    Entry { replica, counter: tally, values } = @take_out()
    var more = values
    more.push(value)
    self = Entry { replica, counter: tally.with_next(), values: more }
  }
}

// Keeps the values that neither entry knows to be replaced.
fn Entry.merge(edit self, take other: Entry<R, V>) {
  claim @is_merge_of(old self, old other)

  if @counter is :up_to(_) and other.counter is :up_to(_) {
    @merge_without_gaps(other)
  } else if not @has_replaced_all(other.counter) {
    self = merged_with_gaps(@take_out(), other)
  }
}

// Whether all of these writes are known to be replaced. A large entry makes this no slower.
fn Entry.has_replaced_all(self, writes: Tally) -> Bool {
  claim result == every number: Counter {
    if writes.includes(number) { @has_replaced(number) }
  }

  writes.is_within(@counter) and match @counter {
    :up_to(last) => writes.last() <= last - @values.size
    :gapped(gaps) => not writes.has_any(gaps.held)
  }
}

// Here each entry's values are its last few writes, so they needn't be looked at one by one.
fn Entry.merge_without_gaps(edit self, take other: Entry<R, V>) {
  require @counter is :up_to(_), other.counter is :up_to(_)
  claim @is_merge_of(old self, old other)

  ours = @counter.last()
  theirs = other.counter.last()
  last = max(ours, theirs)
  survivors = last - max(ours - @values.size, theirs - other.values.size)
  unseen = min(last - ours, survivors)
  discarded = @values.size + unseen - survivors

  // A conflict gives its memory back whenever its size falls below a power of two, so that even one
  // which is settled a little at a time keeps room for under four times its values. A small one
  // only does so once it's empty, since it may well grow again with the next write.
  frees_room =
    survivors == 0 or (@values.size >= 8 and survivors.bit_width() < @values.size.bit_width())

  var values = @values.take()
  values.remove_range(0, discarded)
  values.append(other.values.split_off(other.values.size - unseen))
  if frees_room { values.shrink_to_fit() }
  @counter = :up_to(last)
  @values = values
}

// A value, and the number of its write.
data Numbered<V: Owned> { number: Counter, value: V }

fn merged_with_gaps<R: Key + Ordered + Copy + Owned, V: Owned>(
  take ours: Entry<R, V>,
  take theirs: Entry<R, V>,
) -> Entry<R, V> {
  claim result.is_merge_of(old ours, old theirs)

  spec a = ours
  spec b = theirs
  our_numbers = ours.numbers()
  their_numbers = theirs.numbers()
  var survivors = numbered(our_numbers, take ours.values)
  var unseen = numbered(their_numbers, take theirs.values)

  // Each list starts with all of its entry's values.
  prove is_listing_of(survivors, a) and is_listing_of(unseen, b)
  survivors.retain(
    write => not theirs.counter.has(write.number) or is_listed(their_numbers, write.number)
  )
  unseen.retain(write => not ours.counter.has(write.number))
  prove is_in_order(survivors) and is_in_order(unseen)

  // What's left is just our values that they haven't replaced, and theirs that we haven't seen.
  prove every write in survivors {
    identical(a.value_of(write.number), some(write.value)) and not b.has_replaced(write.number)
  }

  // Those of theirs are as they hold them.
  prove every write in unseen {
    identical(b.value_of(write.number), some(write.value)) and not a.counter.includes(write.number)
  }

  prove every number: Counter {
    if a.value_of(number) is not none and not b.has_replaced(number) {
      any write in survivors { write.number == number }
    }
  }

  // None of theirs that we haven't seen is left out, either.
  prove every number: Counter {
    if b.value_of(number) is not none and not a.counter.includes(number) {
      any write in unseen { write.number == number }
    }
  }

  // A write that was missing goes between the others.
  writes = interleaved(survivors, unseen)
  tally = ours.counter.union(theirs.counter, writes.map(write => write.number))
  Entry.of(ours.replica, tally, writes)
}

fn interleaved<V: Owned>(
  take some_writes: List<Numbered<V>>,
  take others: List<Numbered<V>>,
) -> List<Numbered<V>> {
  proved require is_in_order(some_writes), is_in_order(others)
  proved require every a in some_writes {
    every b in others { a.number != b.number }
  }

  claim is_in_order(result)
  claim is_permutation(result, old some_writes + old others)

  some_writes.append(others)
  some_writes.sort_with((a, b) => a.number < b.number)
  some_writes
}

// The tally has to hold just these writes.
fn Entry.of(take replica: R, take tally: Tally, take writes: List<Numbered<V>>) -> Entry<R, V> {
  require tally.fits(writes.size)
  proved require is_in_order(writes), tally.holds(writes.map(write => write.number))
  claim identical(result.replica, old replica) and identical(result.counter, old tally)
  claim is_listing_of(old writes, result)

  proof {
    if tally is :up_to(last) { holds_last_few(last, writes.map(write => write.number)) }
  }

  var values = List<V>()
  for done, write in take writes {
    invariant values.size == done
    invariant every at, value in values { identical(value, (old writes)[at].value) }

    values.push(write.value)
  }

  Entry { replica, counter: tally, values }
}

// The writes that have been replaced, and perhaps a current one as well. It's none if there are
// none.
fn Entry.replaced(self, and_also: Int?) -> Tally? {
  claim if result is some(tally) { tally.held().is_empty() }
  claim every number: Counter {
    (result is some(tally) and tally.includes(number))
      == (@has_replaced(number) or (and_also == number and @counter.includes(number)))
  }

  var spared = @numbers()
  if and_also is some(covered) { spared.retain(number => number != covered) }
  @counter.without(spared)
}

// The number of each value's write.
fn Entry.numbers(self) -> List<Counter> {
  claim result.size == @values.size
  claim is_rising(result) and @counter.holds(result)
  claim every at, number in result {
    @counter.includes(number) and identical(@value_of(number), some(@values[at]))
  }

  claim every number: Counter { result.has(number) == (@value_of(number) is not none) }

  match @counter {
    :up_to(last) => {
      numbers = List<Counter>.filled_by(@values.size, at => last - @values.size + at + 1)
      proof holds_last_few(last, numbers)
      numbers
    }
    :gapped(gaps) => copy gaps.held
  }
}

fn numbered<V: Owned>(numbers: [Counter], take values: List<V>) -> List<Numbered<V>> {
  require numbers.size == values.size
  claim result.size == numbers.size
  claim every at, pair in result {
    pair.number == numbers[at] and identical(pair.value, (old values)[at])
  }

  var pairs = List<Numbered<V>>()
  for at, value in take values { pairs.push(Numbered { number: numbers[at], value }) }
  pairs
}
