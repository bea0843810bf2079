#!/bin/sh
# The examples in README.md have to run as shown, in a project that adds this package.
# keep_in_a_store.sh runs the one for a server.
set -e
. test/helpers.sh
new_importer tool

copy_example "Getting started"
expect_release_prints "coffee, cocoa
coffee or cocoa"

copy_example "An editor that keeps saving"
expect_release_prints "1 other
1 other
1 other
tea, milk"

# A release is slow, and release_every_call.sh has this one's call too.
copy_example "A client that sends its value on a timer"
test "$(stet run src/main.stet)" = "stored
skipped
stored"
