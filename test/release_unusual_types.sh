#!/bin/sh
# A program that makes one write has to be releasable, however unusual its types.
set -e
. test/helpers.sh
new_importer tool

release_one_write() {
  cat > src/main.stet <<END
import local/mvregister { Context, Register }

$unusual_declarations

fn main() {
  var register = Register<$1>.new()
  register.write($2, Context.empty(), $3)
  Console.print("{register.read().values.size}")
}
END
  expect_release_prints 1
}

for_each_unusual_type release_one_write
