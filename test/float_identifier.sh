#!/bin/sh
# A NaN has no place in the order of replicas, so the compiler has to refuse a float as an identifier.
mkdir -p tmp
trap 'rm -f tmp/identifier.stet' EXIT

check_with() {
  cat > tmp/identifier.stet <<END
import mvregister { Register }

fn main() { Console.print("{Register<$1, Text>.new().read().values.size}") }
END
  stet check tmp/identifier.stet 2>&1
}

check_with Int || exit 1
if report=$(check_with F64); then
  echo "F64 was accepted as an identifier"
  exit 1
fi

echo "$report" | grep 'unmet-trait.*F64'
