# Notes

## Open questions about the spec

- **What does "recover" mean?** The spec doesn't say. Here a trial has recovered if, after its last
  failed attempt, the queue emptied and no retry was left waiting, and nothing then failed for the
  `settle` time at the end of the run. That's strict: a service whose ordinary noise already makes
  attempts fail can be called unsafe under every policy.
- **How random is jitter?** The spec asks for counts, and not a record for each request. So the
  requests that fail together are spaced evenly over their jitter window, from a random starting
  point. Each delay is equally likely, but they clump less than independent draws would.

## Rules that must always hold

1. Every request is counted once: as served, as abandoned or as still waiting.
2. The counts are those of a plain run with the same seed, on any machine.
3. No request is tried more often than its policy allows.
4. A policy that failed to recover in any trial is never called safe.
5. Clients never retry more than their budget allows.
6. Every policy faces the same outages and the same traffic.

## Other rules that a user would notice

- A trial begins as its outage does, with an empty queue. There's no warm-up.
- An attempt that fails in one tick is retried in the next at the earliest, even with no delay.
- A delay that has grown to part of a tick is rounded up, and so is the low end of `equal` jitter.
  Jitter applies after `max_delay`.
- Noise is rounded up to a whole request, so it's relatively larger where a tick has only a few.
- When only some of a tick's attempts are refused, time out or are denied by the budget, each is
  equally likely to be among them, whether it's a first attempt or a retry.
- A retry is charged to the budget when its attempt fails, and not when it's sent. A request that's
  denied one is abandoned.
- An attempt that has timed out keeps its place in the queue, and counts as wasted only once the
  service has worked on it.
- The queue is looked at as each tick ends. So recovery times are rounded up to a tick, a trial with
  no outage takes at least one, and a `settle` of `0s` counts as one.
- The percentiles count a trial that never recovered as the slowest.
- More trials with the same seed only add outages, so they can't turn an unsafe policy safe.
- A file is refused if it has an unknown field, two policies of one name, or a `duration` that isn't
  more than the longest outage plus `settle`. Spaces around a name, and how its accents were typed,
  don't make it another name. Its case does.
