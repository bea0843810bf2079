// Facts about tallies that the prover needs help to see.
part of tally

// Numbers that rise go up by at least one each time.
proof fn numbers_fit(numbers: [Counter]) {
  require is_rising(numbers)
  claim every j in 0..numbers.size {
    every i in 0..j { numbers[i] + (j - i) <= numbers[j] }
  }
}

pub proof fn same_numbers(a: [Counter], b: [Counter]) {
  require is_rising(a), is_rising(b)
  require every number: Counter { a.has(number) == b.has(number) }
  claim a == b

  same_members_sorted(a, b, (x, y) => x < y)
}

// There's only one tally for the same writes and held numbers.
pub proof fn same_tally(a: Tally, b: Tally, held: [Counter]) {
  require every number: Counter { a.includes(number) == b.includes(number) }
  require a.holds(held), b.holds(held)
  claim identical(a, b)

  prove a.includes(a.last()) and b.includes(b.last())

  same_numbers(a.missing(), b.missing())
}

// Without gaps, each of the last few writes is held. The prover usually sees that from their
// values, but not if those hold no data.
pub proof fn holds_last_few(last: Counter, numbers: [Counter]) {
  require Tally.up_to(last).holds(numbers)
  claim every number: Counter {
    if last - numbers.size < number <= last { numbers.has(number) }
  } by {
    if last - numbers.size < number <= last {
      prove numbers[number - (last - numbers.size) - 1] == number
    }
  }
}
