#!/bin/sh
# Runs the built program, $PROGRAM, at its limits.
set -eu

# The most trials, and the longest target.
cat > short.json <<'END'
{ "traffic": { "per_second": 600, "noise_percent": 20 },
  "service": { "per_second": 1000, "queue_limit": 1500 },
  "outage": { "shortest": "2s", "longest": "10s" }, "timeout": "1s", "duration": "40s",
  "policies": [{ "name": "budget", "attempts": 3, "delay": "1s", "budget": { "percent": 10 } }] }
END
"$PROGRAM" short.json --trials 1000000 --target 40s > report
grep -q '^budget  *safe  *1000000/1000000 ' report
[ "$(tail -n 1 report | tr -s ' ')" = "$(awk 'NR == 4 { print $1, $5, $7 }' report)" ]

# The same, with so little time that many fail. Each of those is slow, and is counted once.
sed 's/"40s"/"21s"/' short.json > shorter.json
"$PROGRAM" shorter.json --trials 1000000 --why > why
recovered=$(sed -n 's|^budget  *UNSAFE  *\([0-9]*\)/1000000 .*|\1|p' why)
grep -q "^budget  *slow  *$((1000000 - recovered)) " why

# The most ticks and attempts, at a rate that still fits in the lanes.
cat > long.json <<'END'
{ "traffic": { "per_second": 1000, "noise_percent": 100 },
  "service": { "per_second": 1200, "queue_limit": 5000 },
  "outage": { "shortest": "1s", "longest": "9000s" }, "timeout": "1s", "duration": "10000s",
  "policies": [{ "name": "stubborn", "attempts": 100, "delay": "100ms", "jitter": "full" }] }
END
"$PROGRAM" long.json --trials 2 --why > vector
"$PROGRAM" long.json --trials 2 --why --plain | diff vector -
"$PROGRAM" long.json --watch stubborn --every 100ms > vector
"$PROGRAM" long.json --watch stubborn --every 100ms --plain | diff vector -

# Everything at its largest. The service is down for 90,000 ticks, and never catches up.
cat > busy.json <<'END'
{ "traffic": { "per_second": 1000000000, "noise_percent": 100, "herd": 1000000000 },
  "service": { "per_second": 1000000000, "queue_limit": 1000000000 },
  "outage": { "shortest": "900000s", "longest": "900000s" },
  "timeout": "20s", "tick": "10s", "duration": "1000000s",
  "policies": [{ "name": "huge", "attempts": 100, "delay": "10s", "jitter": "full",
                 "budget": { "percent": 10000, "reserve": 1000000000 } }] }
END
"$PROGRAM" busy.json --trials 1 > report
grep -q '^huge  *UNSAFE  *0/1 ' report
set -- $(tail -n 1 report)
[ "$2" -eq $(($3 + $4 + $5)) ]
[ "$6" -le $((100 * $2)) ]

# The most rows, which add up to those totals.
"$PROGRAM" busy.json --watch huge --every 10s | tail -n +4 > rows
[ "$(wc -l < rows)" -eq 100000 ]
requests=0 served=0 abandoned=0 attempts=0 wasted=0
while read -r _ new answered gone waiting sent late _; do
  requests=$((requests + new)) served=$((served + answered)) abandoned=$((abandoned + gone))
  attempts=$((attempts + sent)) wasted=$((wasted + late)) left=$waiting
  [ $requests -eq $((served + abandoned + waiting)) ]
done < rows
[ "huge $requests $served $abandoned $left $attempts $wasted" = "$*" ]
