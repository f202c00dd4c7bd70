{
  "traffic": { "per_second": 600, "noise_percent": 20, "herd": 5000 },
  "service": { "per_second": 1000, "queue_limit": 1500 },
  "outage": { "shortest": "2s", "longest": "20s" },
  "timeout": "1s",
  "duration": "5m",
  "policies": [
    { "name": "no retries", "attempts": 1 },
    { "name": "immediate", "attempts": 3 },
    { "name": "backoff", "attempts": 3, "delay": "10s", "growth": 2 },
    { "name": "backoff, jitter", "attempts": 3, "delay": "20s", "growth": 2, "jitter": "full" },
    { "name": "long jitter", "attempts": 3, "delay": "60s", "growth": 2, "jitter": "full" },
    { "name": "10% budget", "attempts": 3, "delay": "1s", "growth": 2, "jitter": "full", "budget": { "percent": 10, "reserve": 100 } }
  ]
}
