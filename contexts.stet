// What a context is made of, and how a register makes one for a read or a save.
part of mvregister

// The writes of one replica that a context covers.
data Covered<R: Key + Ordered + Copy + Owned> { replica: R, counter: Tally }
  where counter.held().is_empty(), "can't hold values"

fn Context.position_of(self, replica: R) -> Int? {
  // This stands alone, since an importer's release only uses short claims to prove an index safe.
  claim if result is some(at) { 0 <= at < @latest.size }
  claim if result is some(at) {
    identical(covered_of(@latest, replica), some(@latest[at]))
  } else {
    covered_of(@latest, replica) is none
  }

  at = @latest.partition_point(covered => covered.replica < replica)
  if at < @latest.size and @latest[at].replica == replica { at } else { none }
}

// Whether the other context covers every write that this one does.
fn Context.is_within(self, other: Context<R>) -> Bool {
  claim result == every dot: Dot<R> {
    if @covers(dot) { other.covers(dot) }
  }

  @latest.all(covered => other.covers_all(covered))
}

fn Context.covers_all(self, writes: Covered<R>) -> Bool {
  claim result == every counter: Counter {
    if writes.counter.includes(counter) { @covers(Dot { replica: writes.replica, counter }) }
  }

  at = @position_of(writes.replica) else return false
  writes.counter.is_within(@latest[at].counter)
}

// This is private so that a context always comes with the values that it covers. One that was taken
// alone, say just after a write, could replace values that its holder never saw.
fn Register.context(self) -> Context<R> {
  claim every dot: Dot<R> { result.covers(dot) == @has_seen(dot) }
  claim result.counter_count() == @counter_count()

  Context {
    latest: @entries.map(entry => Covered {
      replica: entry.replica,
      counter: entry.counter.without_values(),
    }),
  }
}

// Covers this write by the replica, and every write that has been replaced.
fn Register.context_after(self, replica: R, number: Int) -> Context<R> {
  claim every dot: Dot<R> {
    result.covers(dot)
      == (@has_replaced(dot)
        or (dot.replica == replica and dot.counter == number and @has_seen(dot)))
  }

  var latest = List<Covered<R>>()
  for done, entry in @entries {
    invariant every covered in latest {
      every i in done..@entries.size { covered.replica < @entries[i].replica }
    }

    invariant every dot: Dot<R> {
      (covered_of(latest, dot.replica) is some(covered) and covered.counter.includes(dot.counter))
        == (entry_of(@entries[..done], dot.replica) is some(passed)
          and (passed.has_replaced(dot.counter)
            or (dot.replica == replica
              and dot.counter == number
              and passed.counter.includes(number))))
    }

    and_also = if entry.replica == replica { some(number) } else { none }
    if entry.replaced(and_also) is some(tally) {
      latest.push(Covered { replica: entry.replica, counter: tally })
    }
  }

  Context { latest }
}
