// Which of one replica's writes a register has seen, or a context covers.
//
// Without saves, that's always the writes from number 1 up to some counter. A save's context leaves
// out other people's values, so it can have gaps, and so can a register that it's given to.

import bytes { Bytes }
import format
import json { Json }
import ./mvregister { Counter }

// There's only one tally for any writes, so registers and contexts can be compared by their parts.
pub type Tally =
  // Every write up to this one. A register's values are those of the last few.
  | up_to(Counter)
  // Anything else. It's boxed so that the usual case stays small.
  | gapped(Box<Gaps>)

// Every write up to `last`, except those that are `missing`. In a register, `held` has the number
// of each value's write. The writes that are in neither list have been replaced, and take no room.
pub type Gaps {
  pub readonly last: Counter,
  pub readonly missing: List<Counter> = [],
  pub readonly held: List<Counter> = [],
}
  claim every i in 1..@missing.size { @missing[i - 1] < @missing[i] },
    "must list each missing write once, in order"
  claim every i in 1..@held.size { @held[i - 1] < @held[i] },
    "must list each held write once, in order"
  claim every number in @missing { number < @last }, "can only miss writes before the last"
  claim every number in @held { number <= @last }, "can't hold a write after the last"
  claim every number in @missing { not is_listed(@held, number) }, "can't hold a missing write"
  claim has_gap(@last, @missing, @held), "must have a gap"

pub Gaps is Json { omits_defaults = true }
pub Gaps is Bytes

// In both formats, `up_to` is a bare number, as counters were before there were saves. So that
// version can read a tally that has no gaps, and it rejects one that has instead of misreading it.
pub Tally is Json { tag = :untagged }

// Bytes have no untagged variants. Gaps go in a list of one, which a reader can see coming.
pub Tally is Bytes {
  fn put_to(self, edit out: bytes.Out, depth: format.Levels) {
    match self {
      :up_to(last) => out.put_int(last)
      :gapped(gaps) => format.Coded<bytes.Format<For>>.put_to([gaps], edit out, depth)
    }
  }

  fn get_from<I: format.Reader of bytes.In>(edit input: I, depth: format.Levels) -> Tally? {
    has_items = input.own(raw => raw.declares_at_most(0)) is none
    if not has_items { return :up_to(try Counter.of(try input.int())) }
    [gaps] = try get_part<[Box<Gaps>; 1], For, I>(edit input, depth)
    :gapped(gaps)
  }
}

fn get_part<T: Bytes<For> + Owned, For: bytes.Use, I: format.Reader of bytes.In>(
  edit input: I,
  depth: format.Levels,
) -> T? {
  T.get_from(edit input, depth)
}

// Whether a write is missing, or the held ones aren't simply the last few.
fn has_gap(last: Counter, missing: [Counter], held: [Counter]) -> Bool {
  not missing.is_empty() or (held.first() is some(oldest) and oldest <= last - held.size)
}

// The lists are as in Gaps.
pub fn Tally.of(last: Counter, take missing: List<Counter>, take held: List<Counter>) -> Tally {
  if not has_gap(last, missing, held) { return :up_to(last) }
  :gapped(Box.of(Gaps { last, missing, held }))
}

pub fn Tally.last(self) -> Counter {
  match self {
    :up_to(last) => last
    :gapped(gaps) => gaps.last
  }
}

pub fn Tally.missing(self) -> [Counter] {
  if self is :gapped(gaps) { gaps.missing } else { [] }
}

pub fn Tally.held(self) -> [Counter] {
  if self is :gapped(gaps) { gaps.held } else { [] }
}

pub spec fn Tally.includes(self, number: Int) -> Bool {
  number <= @last() and not any missed in @missing() { missed == number }
}

pub fn Tally.has(self, number: Counter) -> Bool {
  claim result == @includes(number)

  number <= @last() and not is_listed(@missing(), number)
}

// Whether the other tally has every write that this one has.
pub fn Tally.is_within(self, other: Tally) -> Bool {
  @last() <= other.last() and other.missing().all(number => not @has(number))
}

// The same writes, as a context has them.
pub fn Tally.without_values(self) -> Tally {
  claim result.held().is_empty()

  match self {
    :up_to(last) => :up_to(last)
    :gapped(gaps) => Tally.of(gaps.last, gaps.missing, [])
  }
}

// The same again, but for some that are left out. It's none if that leaves no write.
pub fn Tally.without(self, take numbers: List<Counter>) -> Tally? {
  var missing = numbers, last = @last()
  missing.extend(@missing())
  missing.sort()

  // A tally ends with a write that it has.
  while missing.last() == last {
    missing.pop()
    last = try Counter.of(last - 1)
  }

  Tally.of(last, missing, [])
}

// The writes that either tally has, of which these are held.
pub fn Tally.union(self, other: Tally, take held: List<Counter>) -> Tally {
  missing = @missing().filter(number => not other.has(number))
    + other.missing().filter(number => number > @last())
  Tally.of(max(@last(), other.last()), missing, held)
}

// Adds the next write, as one that's held. Returns false if there's no number left for it.
pub fn Tally.add_next(edit self) -> Bool {
  last = @last()
  if last == Int.max_value() { return false }
  match edit self {
    :up_to(counter) => counter = last + 1
    :gapped(gaps) => gaps.add_next()
  }

  true
}

fn Gaps.add_next(edit self) {
  @last += 1
  @held.push(@last)
}

// Looks for a number among some that are in order.
pub fn is_listed(numbers: [Counter], number: Counter) -> Bool {
  numbers.get(numbers.partition_point(other => other < number)) == number
}
