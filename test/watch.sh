#!/bin/sh
# Fails unless the built program, $PROGRAM, shows a trial in at most five times as long as it takes
# to report on it. This one is a long storm, with many attempts and wide jitter.
set -eu

cat > study.json <<'END'
{ "traffic": { "per_second": 400 }, "service": { "per_second": 1000, "queue_limit": 1500 },
  "outage": { "shortest": "10s", "longest": "5m" }, "timeout": "1s", "duration": "2h",
  "policies": [{ "name": "backoff", "attempts": 100, "delay": "1s", "growth": 2, "max_delay": "1m",
                 "jitter": "full" }] }
END

now() { date +%s%N; }

start=$(now)
"$PROGRAM" study.json -n 1 > report
middle=$(now)
"$PROGRAM" study.json --watch backoff > watched
end=$(now)

echo "-n 1 took $(((middle - start) / 1000000)) ms, and --watch $(((end - middle) / 1000000)) ms"
[ $((end - middle)) -le $((5 * (middle - start))) ]

# Its rows add up to the report's totals.
tail -n +4 watched | awk '
  { requests += $2; served += $3; abandoned += $4; waiting = $5; attempts += $6; wasted += $7 }
  END { print "backoff", requests, served, abandoned, waiting, attempts, wasted }' > totals
tail -n 1 report | tr -s ' ' | diff - totals
