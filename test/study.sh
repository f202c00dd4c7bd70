#!/bin/sh
# Compares the built program, $PROGRAM, with its plain run on the studies that it's tuned for. They
# have storms and early stops, narrow and wide jitter, and both sizes of lane.
set -eu
study="$(dirname "$0")/../bench/study.sh"

for service in "6000 1" "6000 3" "6000" "240000 3"; do
  sh "$study" $service > study.json
  "$PROGRAM" study.json --trials 3 > vector
  "$PROGRAM" study.json --trials 3 --plain | diff vector -
done

# Those leave out the two largest sizes of plane, and windows that are too wide for a table.
cat > wide.json <<'END'
{ "traffic": { "per_second": 6000, "noise_percent": 20 },
  "service": { "per_second": 10000, "queue_limit": 30000 },
  "outage": { "shortest": "10s", "longest": "2m" }, "timeout": "2s",
  "policies": [{ "name": "wide", "attempts": 4, "delay": "90s", "growth": 1.5, "jitter": "full" }] }
END
"$PROGRAM" wide.json --trials 33 > vector
"$PROGRAM" wide.json --trials 33 --plain | diff vector -
