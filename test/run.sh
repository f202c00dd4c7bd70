#!/bin/sh
# Tests the output and exit codes of the built program, $PROGRAM. It runs in an empty folder.
set -eu
example="$(dirname "$0")/../examples/checkout.json"

"$PROGRAM" "$example" --trials 100 > report
grep -q '^no retries  *safe  *100/100 ' report
grep -q '^every 5s  *UNSAFE  *0/100 ' report
grep -q '^immediate  *UNSAFE  *[1-9][0-9]/100 ' report

# Only the built program runs real vector instructions.
"$PROGRAM" "$example" --trials 100 --plain | diff report -

# In each of the six rows of totals, requests = served + abandoned + waiting.
tail -n 6 report | awk '$(NF-5) != $(NF-4) + $(NF-3) + $(NF-2) { exit 1 }'

code=0
"$PROGRAM" missing 2> err || code=$?
[ "$code" = 2 ]
grep -q 'no such file or folder' err

"$PROGRAM" --help | grep -q usage
