#!/bin/sh
# A program that saves registers has to be able to change its value type, with Stet's usual checks.
set -e
package=$PWD
work=$(mktemp -d)
trap 'rm -rf "$work"' EXIT

cd "$work"
stet new app tool empty > /dev/null
cd app
stet add "$package" local/mvregister > /dev/null

cat > recorded.txt <<'END'
import bytes { Bytes }
import local/mvregister { Register }

type Stars = Int where 0 <= it <= 5
data Doc is Bytes { text: Text, stars: Stars = 0 }
data File is Bytes { note: Register<Text, Doc> }

fn main() { Console.print("{bytes.try_decode<File>("x") is none}") }
END
cp recorded.txt src/main.stet
stet accept

check_after() {
  sed "$1" recorded.txt > src/main.stet
  stet check 2>&1
}

check_after 's/= 0 }/= 0, due: Int? = none }/'
check_after 's/<= 5/<= 10/'
check_after 's/<= 5/<= 3/' | grep 'error: old-bytes: Some `Stars` values that were saved may not pass'
