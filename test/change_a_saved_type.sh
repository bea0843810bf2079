#!/bin/sh
# A change to a saved value or identifier type has to be checked inside this package's types just as
# it is inside a plain list, in both formats.
set -e
. test/helpers.sh
new_importer tool

# Records the types of a program that saves a $1 in the format $2.
record() {
  case $2 in
    bytes) line='bytes.Bytes' ;;
    json) line='json.Json { is_saved = true }' ;;
  esac

  cat > recorded.txt <<END
import $2
import local/mvregister

type Id = Int where 1 <= it <= 99
type Stars = Int where 0 <= it <= 5
type Kind = memo | task
data Doc { text: Text, kind: Kind, stars: Stars = 0 }
data File { note: $1 }
File is $line

fn main() { Console.print("{$2.try_decode<File>("x") is none}") }
END
  cp recorded.txt src/main.stet
  rm -rf saved
  stet accept > /dev/null
}

# After the edit $1, check has to pass, or else every error has to give the reason $2.
expect_after() {
  sed "$1" recorded.txt > src/main.stet
  if stet check > report.txt 2>&1; then
    test "$2" = passes && return
  elif grep ': error: ' report.txt > errors.txt && ! grep -qv "old-bytes: .*$2" errors.txt; then
    test "$2" != passes && return
  fi

  echo "$holder as $format, after $1, expected: $2"
  cat report.txt
  exit 1
}

change_the_value() {
  expect_after 's/= 0 }/= 0, due: Int? = none }/' passes
  expect_after 's/<= 5/<= 10/' passes
  expect_after 's/| task/| task | event/' passes
  expect_after 's/<= 5/<= 3/' 'Some `Stars` values that were saved may not pass'
  expect_after 's/= 0 }/= 0, due: Int }/' '`Doc.due`'
  expect_after 's/| task/| event/' '`Kind.task`'
}

change_the_identifier() {
  expect_after 's/<= 99/<= 999/' passes
  expect_after 's/<= 99/<= 9/' 'Some `Id` values that were saved may not pass'
}

# Takes a format, and then the types to save in it.
change_each() {
  format=$1
  shift
  for holder; do
    record "$holder" $format
    case $holder in *Doc*) change_the_value ;; esac
    case $holder in *Id*) change_the_identifier ;; esac
  done
}

for format in bytes json; do
  change_each $format 'List<(Id, Doc)>' 'mvregister.Register<Text, Doc>' \
    'mvregister.Register<Id, Doc>' 'mvregister.Reading<Id, Doc>' 'mvregister.Context<Id>'
done

change_each bytes 'mvregister.StoredRegister<Id, Doc>' 'mvregister.StoredReading<Id, Doc>'
