#!/bin/sh
# Runs a short script through the built program, $PROGRAM, in an empty folder.
set -eu

"$PROGRAM" init db
printf 'install ann north 10\nupdate ann 15\n' | "$PROGRAM" run db > out
"$PROGRAM" read db total north >> out
printf 'committed 1\ncommitted 2\ntotal north 5 (evaluated 1)\n' | diff - out
