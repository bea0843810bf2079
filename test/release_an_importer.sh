#!/bin/sh
# A program that adds this package has to be releasable. Its release proves the package's guards
# again, with less help from the claims than they get here, so only a project of its own shows that.
set -e
package=$PWD
work=$(mktemp -d)
trap 'rm -rf "$work"' EXIT

cd "$work"
stet new app tool empty > /dev/null
cd app
stet add "$package" local/mvregister

# The program is the example in README.md.
sed -n '/^```stet$/,/^```$/{/^```/!p;}' "$package/README.md" > src/main.stet
stet release
test "$(out/app)" = "coffee, cocoa
coffee or cocoa"
