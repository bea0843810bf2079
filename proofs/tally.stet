// Facts about tallies that the prover needs help to see.
part of tally

// Numbers that rise go up by at least one each time.
proof fn numbers_fit(numbers: [Counter]) {
  require is_rising(numbers)
  claim every j in 0..numbers.size {
    every i in 0..j { numbers[i] + (j - i) <= numbers[j] }
  }
}

pub proof fn same_numbers(a: [Counter], b: [Counter]) {
  require is_rising(a), is_rising(b)
  require every number: Counter { a.has(number) == b.has(number) }
  claim a == b

  same_members_sorted(a, b, (x, y) => x < y)
}

// There's only one tally for the same writes and held numbers.
pub proof fn same_tally(a: Tally, b: Tally, held: [Counter]) {
  require every number: Counter { a.includes(number) == b.includes(number) }
  require a.holds(held), b.holds(held)
  claim identical(a, b)

  prove a.includes(a.last()) and b.includes(b.last())

  same_numbers(a.missing(), b.missing())
}
