#!/bin/sh
# If an importer has a claim on a function that calls this package, its release proves the package's
# claims again, for its own types. This tries those that the prover finds hardest. It takes a few
# minutes, so the gate leaves it out. Run it from the project's top.
set -e
. test/helpers.sh
new_importer tool

release_with() {
  cat > src/main.stet <<END
import local/mvregister { Context, Register }

$unusual_declarations

pub fn make_every_call(edit register: Register<$1>) -> Int {
  claim if succeeds { result >= 0 }

  register.write($2, Context.empty(), $3)
  register.merge(copy register)
  register.resolve($2, _ => $3)
  saved = register.save($2, register.read().context, $3)
  _ = register.save_if_changed($2, saved.context.to_stored().load(), $3)
  register.to_stored().load().read_as(_ => true).values.size
}

fn main() {
  var register = Register<$1>.new()
  Console.print("{make_every_call(edit register)}")
}
END
  expect_release_prints 1
}

for_each_unusual_type release_with
