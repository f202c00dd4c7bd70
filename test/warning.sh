#!/bin/sh
# Tests when the built program, $PROGRAM, warns of a slow policy, and that losing the warning is
# harmless.
set -eu

# This would take minutes, and the warning comes before that.
cat > busy.json <<'END'
{ "traffic": { "per_second": 65000, "noise_percent": 20 }, "service": { "per_second": 130000 },
  "outage": { "shortest": "10s", "longest": "60s" }, "timeout": "1s", "duration": "30m",
  "policies": [{ "name": "backoff", "attempts": 20, "delay": "1s", "growth": 2, "max_delay": "1m",
                 "jitter": "full" }] }
END
mkfifo errors
timeout 60 "$PROGRAM" busy.json > report 2> errors &
read -r line < errors
kill $!
wait $! 2> /dev/null || true
echo "$line" | grep -q '"backoff" will be slow.*fewer trials'
[ ! -s report ]

cat > rich.json <<'END'
{ "traffic": { "per_second": 2 }, "service": { "per_second": 10 },
  "outage": { "shortest": "4s", "longest": "4s" }, "timeout": "2s",
  "policies": [{ "name": "rich", "attempts": 2,
                 "budget": { "percent": 10, "reserve": 1000000000 } }] }
END
"$PROGRAM" rich.json -n 2 > usual 2> warning
grep -q '"rich" will be slow' warning

# Standard error is full, closed, and then a pipe whose reader has gone.
"$PROGRAM" rich.json -n 2 > report 2> /dev/full
diff usual report

"$PROGRAM" rich.json -n 2 > report 2>&-
diff usual report

true < errors &
exec 3> errors
wait $!
"$PROGRAM" rich.json -n 2 > report 2>&3
diff usual report
