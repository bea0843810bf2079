// The types that a server's store keeps, since it refuses a tally's hand-written bytes.
//
// Each has the fields that its namesake had before saves, and an optional one for gaps. So a table
// from then opens as it is. They have no JSON, whose readers would skip the gaps and misread the
// rest.
//
// The conversions are left to the caller. As a StandIn's, they'd have to be vouched for at each
// change to the value's type. And if a tally had a second line just for stores, no importer's type
// that `is Bytes` could hold a register.
part of mvregister

pub type StoredRegister<R: Key + Ordered + Copy + Owned, V: Owned> {
  entries: List<StoredEntry<R, V>>,
}
  claim every i in 1..@entries.size { @entries[i - 1].replica < @entries[i].replica }

StoredRegister is Equal
pub StoredRegister<R: Key + Ordered + Copy + Owned + Bytes<For>, V: Owned + Bytes<For>> is Bytes

data StoredEntry<R: Key + Ordered + Copy + Owned, V: Owned> {
  replica: R,
  counter: Counter,
  values: List<V>,
  gaps: Box<Gaps>? = none,
}
  where if gaps is some(listed) {
    listed.last == counter and listed.held.size == values.size
  } else {
    values.size <= counter
  }

pub fn Register.to_stored<R, V: Owned + Copy>(self) -> StoredRegister<R, V> {
  StoredRegister {
    entries: @entries.map(entry => StoredEntry {
      replica: entry.replica,
      counter: entry.counter.last(),
      values: entry.values,
      gaps: entry.counter.gaps(),
    }),
  }
}

pub fn StoredRegister.load<R, V: Owned + Copy>(self) -> Register<R, V> {
  Register {
    entries: @entries.map(entry => Entry {
      replica: entry.replica,
      counter: tally_of(entry.counter, entry.gaps),
      values: entry.values,
    }),
  }
}

pub type StoredContext<R: Key + Ordered + Copy + Owned> { latest: List<StoredCovered<R>> }
  claim every i in 1..@latest.size { @latest[i - 1].replica < @latest[i].replica }

StoredContext is Equal
pub StoredContext<R: Key + Ordered + Copy + Owned + Bytes<For>> is Bytes

data StoredCovered<R: Key + Ordered + Copy + Owned> {
  replica: R,
  counter: Counter,
  gaps: Box<Gaps>? = none,
} where if gaps is some(listed) { listed.last == counter and listed.held.is_empty() }

pub fn Context.to_stored(self) -> StoredContext<R> {
  StoredContext {
    latest: @latest.map(covered => StoredCovered {
      replica: covered.replica,
      counter: covered.counter.last(),
      gaps: covered.counter.gaps(),
    }),
  }
}

pub fn StoredContext.load(self) -> Context<R> {
  Context {
    latest: @latest.map(covered => Covered {
      replica: covered.replica,
      counter: tally_of(covered.counter, covered.gaps),
    }),
  }
}

pub data StoredReading<R: Key + Ordered + Copy + Owned, V> {
  values: List<V>,
  context: StoredContext<R>,
}

pub StoredReading<R: Key + Ordered + Copy + Owned + Bytes<For>, V: Bytes<For>> is Bytes

pub fn Reading.to_stored<R, V: Copy>(self) -> StoredReading<R, V> {
  StoredReading { values: @values, context: @context.to_stored() }
}

pub fn StoredReading.load<R, V: Copy>(self) -> Reading<R, V> {
  Reading { values: @values, context: @context.load() }
}

inline fn tally_of(counter: Counter, gaps: Box<Gaps>?) -> Tally {
  if gaps is some(listed) { :gapped(listed) } else { :up_to(counter) }
}
