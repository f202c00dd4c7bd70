# Notes

## Open questions about the spec

- **What does "recover" mean?** The spec doesn't say. Here a trial has recovered if, after its last
  failed attempt, the queue emptied and no retry was left waiting, and nothing then failed for the
  `settle` time at the end of the run. That's strict: a service whose ordinary noise already makes
  attempts fail can be called unsafe under every policy.
- **How random is jitter?** The spec asks for counts, and not a record for each request. So the
  requests that fail together are spaced evenly over their jitter window, from a random starting
  point. Each delay is equally likely, but they clump less than independent draws would.

## Rules that must always hold

1. Every request is counted once: as served, as abandoned or as still waiting.
2. The counts are those of a plain run with the same seed, on any machine.
3. No request is tried more often than its policy allows.
4. A policy that failed to recover in any trial is never called safe.
5. Clients never retry more than their budget allows.
6. Every policy faces the same outages and the same traffic.
