#!/bin/sh
# Two editors take turns for a million saves, at one replica and then with one of them going back and
# forth between two. That has to be quick, and leave no more than the first few saves did. Then
# they send the same two values a million times, and only the first two may be stored.
set -e
mkdir -p tmp
trap 'rm -f tmp/million.stet tmp/million' EXIT

cat > tmp/million.stet <<'END'
import json
import mvregister { Context, Register }

// Prints the values that are left, and all that's stored with its digits removed.
fn take_turns(saves: Int, does_ann_move: Bool) {
  var a = Register<Text, Text>.new(), b = Register<Text, Text>.new()
  var ann = Context<Text>.empty(), bo = Context<Text>.empty()
  for round in 0..saves / 2 {
    ann = if does_ann_move and round % 2 == 0 {
      b.save("b", ann, "A{round}").context
    } else {
      a.save("a", ann, "A{round}").context
    }

    bo = a.save("a", bo, "B{round}").context
  }

  stored = json.encode((copy a, copy b, ann, bo))
  a.merge(b)
  Console.print(stored.bytes.filter(byte => not byte.is_digit()).utf8_lossy())
  Console.print(a.read().values.join(" "))
}

fn keep_sending(sends: Int) {
  var a = Register<Text, Text>.new(), ann = Context<Text>.empty(), bo = Context<Text>.empty()
  for _ in 0..sends / 2 {
    ann = a.save_if_changed("a", ann, "A").context
    bo = a.save_if_changed("a", bo, "B").context
  }

  Console.print(json.encode(a))
}

fn main() {
  for does_ann_move in [false, true] {
    // Ann's moves repeat every four saves, so both of these stop at the same point.
    take_turns(8, does_ann_move)
    take_turns(1_000_000, does_ann_move)
  }

  keep_sending(1_000_000)
}
END

stet build tmp/million.stet -o tmp/million > /dev/null
output=$(timeout 20 tmp/million)
line() { echo "$output" | sed -n "$1p"; }
test "$(line 1)" = "$(line 3)"
test "$(line 4)" = "A499999 B499999"
test "$(line 5)" = "$(line 7)"
test "$(line 8)" = "A499999 B499999"
test "$(line 9)" = '{"entries":[{"replica":"a","counter":2,"values":["A","B"]}]}'
