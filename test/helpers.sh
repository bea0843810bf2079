# What the scripts in test/ and slow/ share. They read this from the project's top, and it moves
# them to a folder of their own. It has no #! line, so `stet test` doesn't run it.
package=$PWD
work=$(mktemp -d)
trap 'rm -rf "$work"' EXIT
cd "$work"
export DATA="$work/data"

# Makes a project of the kind $1, enters it, and adds this package, or the version in the folder $2.
new_importer() {
  stet new app "$1" empty > /dev/null
  cd app
  add_package "${2:-$package}"
}

add_package() { stet add "$1" local/mvregister > /dev/null; }

# Makes the program README.md's example under the heading $1. It fails unless there's exactly one.
copy_example() {
  awk -v wanted="## $1" '
    /^#/ { heading = $0 }
    /^```/ { inside = $0 == "```stet" && heading == wanted; count += inside; next }
    inside
    END { exit count != 1 }
  ' "$package/README.md" > src/main.stet && return

  echo "README.md needs exactly one example under \"$1\""
  exit 1
}

# The program has to be released, and then print $1.
expect_release_prints() {
  stet release
  test "$(out/main)" = "$1"
}

# Runs $1 for each kind of register that has stopped a release before. It's given the two types, an
# identifier and a value, and its program needs these declarations.
unusual_declarations='pub data Nothing {}'
for_each_unusual_type() {
  "$1" '(List<Text>, Int), Text' '(["eu", "west"], 1)' '"x"'
  "$1" '(Text, List<Text>), Text' '("eu", ["west"])' '"x"'
  "$1" 'Text, ()' '"a"' '()'
  "$1" 'Text, Nothing' '"a"' 'Nothing {}'
}

# Makes the program a server with tables of the types $1Register, $1Context and $1Reading. Standard
# input has its other imports and its `change`. Each run opens the store afresh, as a restart does,
# makes that change and prints the result.
write_server() {
  cat > src/main.stet <<END
import local/mvregister
import server/rules
import server/saved_state
import server/store
$(cat)

type State {
  notes: store.Table<Text, mvregister.$1Register<Text, Text>> = store.Table(),
  contexts: store.Table<Text, mvregister.$1Context<Text>> = store.Table(),
  readings: store.Table<Text, mvregister.$1Reading<Text, Text>> = store.Table(),
}

State is store.Tables
State is saved_state.Stored { fn rules(_before: State, _after: State, edit _tx: saved_state.Tx) {} }

const database = saved_state.Database<State>.new()

fn main() {
  with saved_state.Store = database.open() {
    Console.print(database.change(rules.no_caller(), (state, _) => change(edit state)) else "lost")
  }
}
END
}

build_server() { stet build src/main.stet --dev -o server; }
