#!/bin/sh
# Tests the output and exit codes of the built program, $PROGRAM. It runs in an empty folder.
set -eu
example="$(dirname "$0")/../examples/checkout.json"

"$PROGRAM" "$example" --trials 100 > report
grep -q '^no retries  *safe  *100/100 ' report
grep -q '^every 5s  *UNSAFE  *0/100 ' report
grep -q '^immediate  *UNSAFE  *[1-9][0-9]/100 ' report

# Only the built program runs real vector instructions.
"$PROGRAM" "$example" --trials 100 --plain | diff report -

# In each of the six rows of totals, requests = served + abandoned + waiting.
tail -n 6 report | awk '$(NF-5) != $(NF-4) + $(NF-3) + $(NF-2) { exit 1 }'

# README.md says that this verdict depends on the tick.
for tick in 50ms 10ms; do
  sed "s/\"timeout\"/\"tick\": \"$tick\", &/" "$example" | "$PROGRAM" - > finer
  grep -q '^immediate  *safe  *1000/1000 ' finer
done

# --why only adds to the report. bench/why.sh checks its speed.
"$PROGRAM" "$example" > usual
"$PROGRAM" "$example" --why > why
head -n "$(wc -l < usual)" why | diff usual -
grep -q '^immediate  *stuck  *197  *2.0s  *20.0s  *-  *585$' why

# The trial that it says to watch is one that failed, after the shortest outage.
"$PROGRAM" "$example" --watch immediate --trial 585 > watched
grep -q '^Trial 585 of immediate, with seed 1: outage 2.0s, recovery never$' watched

# --target only adds to the report too. This is README's example.
"$PROGRAM" "$example" --target 1m > shortlist
cat usual - <<'END' | diff - shortlist

Safe choices for a target of 60.0s
policy         p95  abandoned
with jitter  30.4s       0.0%
10% budget    2.8s      11.4%
no retries    2.6s      11.4%
END

code=0
"$PROGRAM" "$example" --target 2s > shortlist || code=$?
[ "$code" = 1 ]
printf '\nNo safe choice for a target of 2.0s\n' | cat usual - | diff - shortlist

# Output that was lost gives 3, with or without a safe choice.
for target in 1m 2s; do
  code=0
  "$PROGRAM" "$example" --target $target > /dev/full 2> err || code=$?
  [ "$code" = 3 ]
done

code=0
"$PROGRAM" missing 2> err || code=$?
[ "$code" = 2 ]
grep -q 'no such file or folder' err

"$PROGRAM" --help | grep -q usage
