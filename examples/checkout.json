{
  "traffic": { "per_second": 400, "noise_percent": 20, "herd": 10000 },
  "service": { "per_second": 1000, "queue_limit": 1500 },
  "outage": { "shortest": "2s", "longest": "20s" },
  "timeout": "1s",
  "policies": [
    { "name": "no retries", "attempts": 1 },
    { "name": "immediate", "attempts": 4 },
    { "name": "every 5s", "attempts": 4, "delay": "5s" },
    { "name": "backoff", "attempts": 4, "delay": "30s", "growth": 2, "max_delay": "1m" },
    { "name": "with jitter", "attempts": 4, "delay": "30s", "growth": 2, "max_delay": "1m",
      "jitter": "equal" },
    { "name": "10% budget", "attempts": 4, "delay": "1s", "growth": 2, "jitter": "full",
      "budget": { "percent": 10, "reserve": 100 } }
  ]
}
