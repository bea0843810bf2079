import bytes
import json

data Holder is Json, Bytes { tally: Tally }

test "a tally only has gaps if it misses a write, or holds others than the last few" {
  expect Tally.of(5, [], []) == :up_to(5)
  expect Tally.of(5, [], [4, 5]) == :up_to(5)
  expect Tally.of(5, [], [3, 5]) is :gapped(_)
  expect Tally.of(5, [], [4]) is :gapped(_)
  expect Tally.of(5, [1], [5]) is :gapped(_)
}

test "a tally has the writes up to its last, except the missing ones" {
  number = each(1..=7)
  expect Tally.of(5, [1, 3], [2]).has(number) == (number is 2 | 4 | 5)
}

test "a tally's JSON is a number, unless it has gaps" {
  expect json.encode(Tally.of(5, [], [5])) == "5"
  expect json.encode(Tally.of(5, [4], [])) == `{"last":5,"missing":[4]}`
  expect json.encode(Tally.of(5, [1], [3, 5])) == `{"last":5,"missing":[1],"held":[3,5]}`
}

test "a tally reads back, and none of its bytes can be cut off" {
  last = each(5, 300, Int.max_value())
  holder = Holder { tally: Tally.of(last, each([], [1, 3]), each([], [2, last])) }
  expect json.decode<Holder>(json.encode(holder)) == holder
  encoded = bytes.encode(holder)
  expect bytes.try_decode<Holder>(encoded) == holder
  for size in 0..encoded.size { expect bytes.try_decode<Holder>(encoded[..size]) is none }
}

// This has the fields of Gaps, but none of its rules.
data LooseGaps is Json, Bytes { last: Int, missing: List<Int>, held: List<Int> }
data LooseHolder is Bytes { tally: List<u8> }

fn LooseGaps.is_sound(self) -> Bool {
  listed = @missing + @held
  @missing.is_sorted()
    and @held.is_sorted()
    and Set.of(listed).size == listed.size
    and listed.all(number => 1 <= number <= @last)
    and not @missing.has(@last)
    and not (@missing.is_empty() and @held.all(number => number > @last - @held.size))
}

test "gaps are read exactly if they keep their rules" {
  var lists: List<List<Int>> = [[]]
  for first in 0..=4 {
    lists.push([first])
    for second in 0..=4 { lists.push([first, second]) }
  }

  last = each(0..=3)
  for missing in lists {
    for held in lists {
      gaps = LooseGaps { last, missing, held }
      encoded = bytes.encode(LooseHolder { tally: bytes.encode(gaps) })
      expect (bytes.try_decode<Holder>(encoded) is not none) == gaps.is_sound()
      expect (json.try_decode<Tally>(json.encode(gaps)) is not none) == gaps.is_sound()
    }
  }
}

test "bytes that aren't just one record of gaps aren't a tally" {
  gaps = bytes.encode(LooseGaps { last: 2, missing: [1], held: [] })
  tally: List<u8> = each([], [1], gaps + gaps)
  expect bytes.try_decode<Holder>(bytes.encode(LooseHolder { tally })) is none
}
