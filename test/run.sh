#!/bin/sh
# Tests the output and exit codes of the built program, $PROGRAM. It runs in an empty folder.
set -eu
demo=$(dirname "$0")/../demo

"$PROGRAM" "$demo/farm.json" "$demo/requests.json" > out
diff "$demo/plan.txt" out

code=0
"$PROGRAM" missing 2> err || code=$?
test "$code" = 2
grep -q 'no such file or folder' err

"$PROGRAM" --help > out
grep -q usage out
