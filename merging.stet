// A register's entries as a sorted list: finding one, and merging another register's into them.
part of mvregister

fn position_of<R: Key + Ordered + Copy + Owned, V: Owned>(
  entries: [Entry<R, V>],
  replica: R,
) -> Int? {
  proved require is_ascending(entries)

  // This stands alone, since an importer's release only uses short claims to prove an index safe.
  claim if result is some(at) { 0 <= at < entries.size }
  claim if result is some(at) {
    identical(entry_of(entries, replica), some(entries[at]))
  } else {
    entry_of(entries, replica) is none
  }

  at = entries.partition_point(entry => entry.replica < replica)
  if at < entries.size and entries[at].replica == replica { at } else { none }
}

// Merges each incoming entry into the one for its replica, and returns those that have none.
fn merge_shared<R: Key + Ordered + Copy + Owned, V: Owned>(
  edit entries: List<Entry<R, V>>,
  take incoming: List<Entry<R, V>>,
) -> List<Entry<R, V>> {
  proved require is_ascending(entries), is_ascending(incoming)
  claim is_ascending(entries) and is_ascending(result)
  claim every replica: R {
    if entry_of(old entries, replica) is none {
      entry_of(entries, replica) is none
        and identical(entry_of(result, replica), entry_of(old incoming, replica))
    } else {
      entry_of(result, replica) is none
        and is_merged(
          entry_of(entries, replica),
          entry_of(old entries, replica),
          entry_of(old incoming, replica),
        )
    }
  }

  var newcomers = List<Entry<R, V>>()
  for done, entry in take incoming {
    // This is why the newcomers stay in order.
    invariant every newcomer in newcomers {
      every i in done..old incoming.size { newcomer.replica < (old incoming)[i].replica }
    }

    invariant every replica: R {
      if entry_of(old entries, replica) is none {
        entry_of(entries, replica) is none
          and identical(entry_of(newcomers, replica), entry_of((old incoming)[..done], replica))
      } else {
        entry_of(newcomers, replica) is none
          and is_merged(
            entry_of(entries, replica),
            entry_of(old entries, replica),
            entry_of((old incoming)[..done], replica),
          )
      }
    }

    if position_of(entries, entry.replica) is some(at) {
      entries[at].merge(entry)
    } else {
      newcomers.push(entry)
    }
  }

  newcomers
}

// Adds entries for replicas that have none, and restores the order.
fn add_sorted<R: Key + Ordered + Copy + Owned, V: Owned>(
  edit entries: List<Entry<R, V>>,
  take newcomers: List<Entry<R, V>>,
) {
  proved require is_ascending(entries), is_ascending(newcomers)
  proved require every replica: R {
    entry_of(entries, replica) is none or entry_of(newcomers, replica) is none
  }

  claim is_ascending(entries)
  claim every replica: R {
    identical(
      entry_of(entries, replica),
      entry_of(old entries, replica) else entry_of(old newcomers, replica),
    )
  }

  // With the second requirement, this shows that no replica ends up listed twice.
  prove every entry in entries { entry_of(entries, entry.replica) is not none }
  entries.append(newcomers)

  // An importer needs this step, since it doesn't get the proofs that are saved here.
  proof replicas_can_be_sorted(entries)
  entries.sort_with((a, b) => a.replica < b.replica)
}
