#!/bin/sh
# Runs README.md's example on the built program, $PROGRAM, and expects just the output that it shows.
set -e

example=$(sed -n '/^```console$/,/^```$/p' "$(dirname "$0")/../README.md" | grep -v '^```')
mkdir path archive
ln -s "$PROGRAM" path/negatives
PATH=$PWD/path:$PATH

printf '%s\n' "$example" | grep -v '^\$ ' > expected
printf '%s\n' "$example" | sed -n 's/^\$ //p' | (cd archive && sh -e) > printed 2>&1
diff expected printed
