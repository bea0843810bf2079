// Which of one replica's writes a register has seen, or a context covers.
//
// Without saves, that's always the writes from the first up to some number. A save's context leaves
// out other people's values, so it can have gaps, and so can a register that it's given to.
//
// A function with a `proved require` mustn't be `pub`. An importer's release would prove it again
// at each caller, for the importer's own types, and for some of those no proof is found.

part proofs/tally

import bytes { Bytes }
import format
import json { Json }
import ./mvregister { Counter }

// There's only one tally for any writes, so registers and contexts can be compared by their parts.
pub type Tally =
  // Every write up to this one. A register's values are those of the last few.
  | up_to(Counter)
  // Anything else. It's boxed so that the usual case stays small.
  | gapped(Box<Gaps>)

// Every write up to `last`, except those that are `missing`. In a register, `held` has the number
// of each value's write. The writes that are in neither list have been replaced, and take no room.
pub type Gaps {
  pub readonly last: Counter,
  pub readonly missing: List<Counter> = [],
  pub readonly held: List<Counter> = [],
}
  claim every i in 1..@missing.size { @missing[i - 1] < @missing[i] },
    "must list each missing write once, in order"
  claim every i in 1..@held.size { @held[i - 1] < @held[i] },
    "must list each held write once, in order"
  claim every number in @missing { number < @last }, "can only miss writes before the last"
  claim every number in @held { number <= @last }, "can't hold a write after the last"
  // allow(slow-guard): the inner loop is a binary search.
  claim every number in @missing { not is_listed(@held, number) }, "can't hold a missing write"
  claim has_gap(@last, @missing, @held), "must have a gap"

pub Gaps is Json { omits_defaults = true }
pub Gaps is Bytes

// In both formats, `up_to` is a bare number, as counters were before there were saves. So that
// version can read a tally that has no gaps, and it rejects one that has instead of misreading it.
pub Tally is Json { tag = :untagged }

// Bytes have no untagged variants, so gaps go in a byte string, which a reader can see coming.
// Calling their own `put_to` here would leave guards that `stet add` can't prove.
pub Tally is Bytes {
  fn put_to(self, edit out: bytes.Out, _: format.Levels) {
    match self {
      :up_to(last) => out.put_int(last)
      :gapped(gaps) => out.put_bytes(bytes.encode(gaps.value))
    }
  }

  fn get_from<I: format.Reader of bytes.In>(edit input: I, _: format.Levels) -> Tally? {
    has_contents = input.own(raw => raw.declares_at_most(0)) is none
    if not has_contents { return :up_to(try Counter.of(try input.int())) }
    :gapped(Box.of(try bytes.try_decode<Gaps>(try input.bytes())))
  }
}

// Whether a write is missing, or the held ones aren't simply the last few.
fn has_gap(last: Counter, missing: [Counter], held: [Counter]) -> Bool {
  not missing.is_empty() or (held.first() is some(oldest) and oldest - 1 != last - held.size)
}

// The lists are as in Gaps.
internal fn Tally.of(
  last: Counter,
  take missing: List<Counter>,
  take held: List<Counter>,
) -> Tally {
  proved require is_rising(missing), is_rising(held)
  proved require every number in missing { number < last and not held.has(number) }
  proved require every number in held { number <= last }
  claim result.last() == last and result.missing() == old missing
  claim result.fits((old held).size)
  claim result.holds(old held)

  claim if (old held).is_empty() { result.held().is_empty() }

  proof numbers_fit(held)
  if not has_gap(last, missing, held) { return :up_to(last) }
  :gapped(Box.of(Gaps { last, missing, held }))
}

pub fn Tally.last(self) -> Counter {
  match self {
    :up_to(last) => last
    :gapped(gaps) => gaps.last
  }
}

pub fn Tally.gaps(self) -> Box<Gaps>? {
  if self is :gapped(gaps) { gaps } else { none }
}

pub fn Tally.missing(self) -> [Counter] {
  claim is_rising(result)

  if self is :gapped(gaps) { gaps.missing } else { [] }
}

pub fn Tally.held(self) -> [Counter] {
  if self is :gapped(gaps) { gaps.held } else { [] }
}

pub spec fn Tally.includes(self, number: Int) -> Bool {
  number <= @last() and not any missed in @missing() { missed == number }
}

// Whether a register can keep this many values with this tally.
pub fn Tally.fits(self, count: Int) -> Bool {
  match self {
    :up_to(last) => count <= last
    :gapped(gaps) => count == gaps.held.size
  }
}

// Whether these are the numbers of the values that a register keeps with this tally.
pub spec fn Tally.holds(self, numbers: [Counter]) -> Bool {
  match self {
    :up_to(last) => every at, number in numbers { number == last - numbers.size + at + 1 }
    :gapped(gaps) => gaps.held == numbers
  }
}

pub fn Tally.has(self, number: Counter) -> Bool {
  claim result == @includes(number)

  number <= @last() and not is_listed(@missing(), number)
}

// Whether the other tally has every write that this one has.
pub fn Tally.is_within(self, other: Tally) -> Bool {
  claim result == every number: Counter {
    if @includes(number) { other.includes(number) }
  }

  @last() <= other.last() and not @has_any(other.missing())
}

// However many numbers there are, this only goes past those that the tally lists as missing.
internal fn Tally.has_any(self, numbers: [Counter]) -> Bool {
  proved require is_rising(numbers)
  claim result == any number in numbers { @includes(number) }

  for number in numbers {
    if number > @last() { return false }
    if @has(number) { return true }
  }

  false
}

// The same writes, as a context has them.
pub fn Tally.without_values(self) -> Tally {
  claim result.held().is_empty()
  claim result.last() == @last() and result.missing() == @missing()

  match self {
    :up_to(last) => :up_to(last)
    :gapped(gaps) => Tally.of(gaps.last, gaps.missing, [])
  }
}

// The same again, but for some that are left out. It's none if that leaves no write.
internal fn Tally.without(self, take numbers: List<Counter>) -> Tally? {
  proved require is_rising(numbers), every number in numbers { @includes(number) }
  claim if result is some(rest) { rest.held().is_empty() }
  claim every number: Counter {
    (result is some(rest) and rest.includes(number))
      == (@includes(number) and not (old numbers).has(number))
  }

  var missing = numbers, last = @last()
  missing.extend(@missing())
  missing.sort()

  // A tally ends with a write that it has.
  while missing.last() == last {
    decreases missing.size
    invariant is_rising(missing) and every number in missing { number <= last }
    invariant every number: Counter {
      (number <= last and not missing.has(number))
        == (@includes(number) and not (old numbers).has(number))
    }

    missing.pop()
    last = try Counter.of(last - 1)
  }

  Tally.of(last, missing, [])
}

// The writes that either tally has, of which these are held.
internal fn Tally.union(self, other: Tally, take held: List<Counter>) -> Tally {
  proved require is_rising(held),
    every number in held { @includes(number) or other.includes(number) }
  claim result.last() == max(@last(), other.last())
  claim every number: Counter {
    result.includes(number) == (@includes(number) or other.includes(number))
  }

  claim result.fits((old held).size)
  claim result.holds(old held)

  missing = @missing().filter(number => not other.has(number))
    + other.missing().filter(number => number > @last())
  Tally.of(max(@last(), other.last()), missing, held)
}

// The same writes and the next one, which is held.
pub fn Tally.with_next(take self) -> Tally {
  require @last() < Int.max_value()
  claim if old self is :gapped(gaps) { result.fits(gaps.held.size + 1) }

  match take self {
    :up_to(last) => :up_to(last + 1)
    :gapped(gaps) => {
      var more = gaps
      more.last += 1
      more.held.push(more.last)
      :gapped(more)
    }
  }
}

pub spec fn is_rising(numbers: [Counter]) -> Bool {
  every j in 0..numbers.size {
    every i in 0..j { numbers[i] < numbers[j] }
  }
}

// Looks for a number among some that are in order.
pub fn is_listed(numbers: [Counter], number: Counter) -> Bool {
  claim if is_rising(numbers) { result == numbers.has(number) }

  numbers.get(numbers.partition_point(other => other < number)) == number
}
