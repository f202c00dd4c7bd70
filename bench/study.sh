#!/bin/sh
# Prints a team's study of a dozen policies, for the traffic per second in $1 and a queue that holds
# $2 seconds of capacity. With no $2, the queue has no limit.
set -eu
capacity=$(($1 * 10 / 6))
limit=${2:+, \"queue_limit\": $((capacity * ${2:-0}))}

cat <<END
{
  "traffic": { "per_second": $1, "noise_percent": 20 },
  "service": { "per_second": $capacity$limit },
  "outage": { "shortest": "10s", "longest": "2m" },
  "timeout": "2s",
  "duration": "15m",
  "policies": [
    { "name": "no retries", "attempts": 1 },
    { "name": "immediate", "attempts": 3 },
    { "name": "every 5s", "attempts": 4, "delay": "5s" },
    { "name": "100ms doubling", "attempts": 8, "delay": "100ms", "growth": 2, "max_delay": "30s" },
    { "name": "100ms full", "attempts": 6, "delay": "100ms", "growth": 2, "max_delay": "30s",
      "jitter": "full" },
    { "name": "1s equal", "attempts": 6, "delay": "1s", "growth": 2, "max_delay": "30s",
      "jitter": "equal" },
    { "name": "1s full", "attempts": 8, "delay": "1s", "growth": 2, "max_delay": "60s",
      "jitter": "full" },
    { "name": "30s equal", "attempts": 4, "delay": "30s", "growth": 2, "max_delay": "60s",
      "jitter": "equal" },
    { "name": "immediate 10%", "attempts": 3, "budget": { "percent": 10, "reserve": 100 } },
    { "name": "every 1s 20%", "attempts": 4, "delay": "1s",
      "budget": { "percent": 20, "reserve": 100 } },
    { "name": "1s full 10%", "attempts": 5, "delay": "1s", "growth": 2, "max_delay": "30s",
      "jitter": "full", "budget": { "percent": 10, "reserve": 100 } },
    { "name": "30s full 20%", "attempts": 4, "delay": "30s", "growth": 2, "max_delay": "60s",
      "jitter": "full", "budget": { "percent": 20, "reserve": 100 } }
  ]
}
END
