#!/bin/sh
# Runs the built program, $PROGRAM, on the sample season. It starts in an empty folder.
set -eu
samples=$(dirname "$0")/../testdata

"$PROGRAM" "$samples/season.json" --library "$samples/scores" --out plan
diff -r "$samples/expected" plan

code=0
"$PROGRAM" "$samples/season.json" --library lost --out plan 2> err || code=$?
test "$code" = 2
# The runtime may add a line of its own about the sandbox.
test "$(grep ^divisi: err)" = 'divisi: lost: no such file or directory'
