#!/bin/sh
# Runs the examples in README.md with the built program, $PROGRAM, and compares what they print.
set -eu

project=$(cd "$(dirname "$0")/.." && pwd)
ln -s "$PROGRAM" later
cp -R "$project/examples" .

sed -n '/^```console$/,/^```$/p' "$project/README.md" | grep -v '^```' > session
sed -n 's/^\$ //p' session > commands
PATH="$PWD:$PATH" sh -e commands > out
grep -v '^\$ ' session | diff - out
