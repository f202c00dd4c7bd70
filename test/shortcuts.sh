#!/bin/sh
# Runs the built program, $PROGRAM, on studies that each catch one of the lanes' shortcuts or limits
# going a little too far.
set -eu

# Takes a study on standard input, a pattern that its report has to match, and any options.
check() {
  pattern=$1
  shift
  cat > study.json
  "$PROGRAM" study.json "$@" > vector
  "$PROGRAM" study.json "$@" --plain | diff vector -
  grep -q "$pattern" vector || { cat vector; exit 1; }
}

# Nothing is waiting during this outage, but it's too soon to stop, since it hasn't ended.
check '^p  *safe  *1000/1000 ' <<'END'
{ "traffic": { "per_second": 10 }, "service": { "per_second": 100 },
  "outage": { "shortest": "60s", "longest": "60s", "capacity_percent": 50 }, "timeout": "1s",
  "policies": [{ "name": "p", "attempts": 1 }] }
END

# A run of quiet ticks lets the service gain more on a storm than the usual traffic would.
check '^p  *UNSAFE  *0/1000 ' <<'END'
{ "traffic": { "per_second": 1000, "noise_percent": 100 }, "service": { "per_second": 2000 },
  "outage": { "shortest": "150s", "longest": "150s" }, "timeout": "9s",
  "tick": "1s", "duration": "380s", "policies": [{ "name": "p", "attempts": 4 }] }
END

# So do retries that wait for most of their window. None of the 220 million requests is served.
check '^p  *220000000  *0 ' <<'END'
{ "traffic": { "per_second": 1000 }, "service": { "per_second": 2000 },
  "outage": { "shortest": "40s", "longest": "40s" }, "timeout": "2s",
  "tick": "1s", "duration": "220s",
  "policies": [{ "name": "p", "attempts": 2, "delay": "70s", "jitter": "full" }] }
END

# Each tick's requests fit in a lane, but not the six billion a trial that are waiting to retry.
check '^p  *50000000000  *20000000000  *0  *30000000000 ' --trials 5 <<'END'
{ "traffic": { "per_second": 100000000 }, "service": { "per_second": 200000000, "queue_limit": 0 },
  "outage": { "shortest": "60s", "longest": "60s" }, "timeout": "100ms", "duration": "100s",
  "policies": [{ "name": "p", "attempts": 2, "delay": "100s" }] }
END

# The counts fit in short lanes, but the window's width doesn't.
check '^p  *350000  *350000  *0  *0  *350050 ' --trials 5 <<'END'
{ "traffic": { "per_second": 10 }, "service": { "per_second": 100, "queue_limit": 0 },
  "outage": { "shortest": "1s", "longest": "1s" }, "timeout": "1s", "duration": "7000s",
  "policies": [{ "name": "p", "attempts": 2, "delay": "7000s", "jitter": "full" }] }
END
