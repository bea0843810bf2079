// What a context is made of, and how a register makes one for a read or a save.
part of mvregister

// The writes of one replica that a context covers.
data Covered<R: Key + Ordered + Copy + Owned> { replica: R, counter: Tally }
  where counter.held().is_empty(), "can't hold values"

// This is private so that a context always comes with the values that it covers. One that was taken
// alone, say just after a write, could replace values that its holder never saw.
fn Register.context(self) -> Context<R> {
  claim every dot: Dot<R> { result.covers(dot) == @has_seen(dot) }
  claim result.counter_count() == @counter_count()

  Context {
    latest: @entries.map(entry => Covered {
      replica: entry.replica,
      counter: entry.counter.without_values(),
    }),
  }
}

// Covers this write by the replica, and every write that has been replaced.
fn Register.context_after(self, replica: R, number: Int) -> Context<R> {
  claim every dot: Dot<R> {
    result.covers(dot)
      == (@has_replaced(dot)
        or (dot.replica == replica and dot.counter == number and @has_seen(dot)))
  }

  var latest = List<Covered<R>>()
  for done, entry in @entries {
    invariant every covered in latest {
      every i in done..@entries.size { covered.replica < @entries[i].replica }
    }

    invariant every dot: Dot<R> {
      (covered_of(latest, dot.replica) is some(covered) and covered.counter.includes(dot.counter))
        == (entry_of(@entries[..done], dot.replica) is some(passed)
          and (passed.has_replaced(dot.counter)
            or (dot.replica == replica
              and dot.counter == number
              and passed.counter.includes(number))))
    }

    and_also = if entry.replica == replica { some(number) } else { none }
    if entry.replaced(and_also) is some(counter) {
      latest.push(Covered { replica: entry.replica, counter })
    }
  }

  Context { latest }
}
