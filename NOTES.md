# Notes

## Open questions about the spec

- **What does "recover" mean?** The spec doesn't say. Here a trial has recovered if, after its last
  failed attempt, the queue emptied and no retry was left waiting, and nothing then failed for the
  `settle` time at the end of the run. That's strict: a service whose ordinary noise already makes
  attempts fail can be called unsafe under every policy. With no outage at all, 800 a second with
  30% noise, a service of 1,000 and a `queue_limit` of 10 is unsafe in 3 of 1,000 trials, and takes
  minutes to "recover" in others. The alternative is to allow the failures of a run with no outage.
- **How random is jitter?** The spec asks for counts, and not a record for each request. So the
  requests that fail together are spaced evenly over their jitter window, from a random starting
  point. Each delay is equally likely, but they clump less than independent draws would. The
  alternative is a draw for each request, which would cost far more. In nine small studies, that
  gave the same verdicts, and abandoned shares within 0.2 of a percentage point.
- **Should an idle service save up part of an attempt?** It doesn't: requests and capacity are each
  dealt out to ticks in whole numbers, and may miss each other. That shows with a `queue_limit` of 0
  or a `timeout` of one tick. At 3 requests a second and no queue, a service of 3 a second is safe,
  but one of 7 refuses two thirds of them. A `tick` of `1s` avoids it. The alternative is to carry
  unused capacity into the next tick, which would change most reports.
- **Must different seeds give different outages?** They nearly always do. But about one pair of
  seeds in 4,000 shares most of a million trials, as 39 and 61 do, and one in 4 million shares most
  of 1,000, as 798 and 1135 do. The alternative is to hash a trial's number before it meets the
  seed, which would change every seed's report.

## Rules that must always hold

1. Every request is counted once: as served, as abandoned or as still waiting.
2. The counts are those of a plain run with the same seed, on any machine.
3. No request is tried more often than its policy allows.
4. A policy that failed to recover in any trial is never called safe.
5. Clients never retry more than their budget allows.
6. Every policy faces the same outages and the same traffic.

## Other rules that a user would notice

- A trial begins as its outage does, with an empty queue. There's no warm-up.
- An attempt that fails in one tick is retried in the next at the earliest, even with no delay.
- Times are read to the microsecond, and anything finer is dropped.
- A delay that has grown to part of a tick is rounded up, and so is the low end of `equal` jitter.
  Jitter applies after `max_delay`.
- Noise is rounded up to a whole request, so it's relatively larger where a tick has only a few.
- When only some of a tick's attempts are refused, time out or are denied by the budget, each is
  equally likely to be among them, whether it's a first attempt or a retry.
- A retry is charged to the budget when its attempt fails, and not when it's sent. A request that's
  denied one is abandoned.
- An attempt that has timed out keeps its place in the queue, and counts as wasted only once the
  service has worked on it.
- The queue is looked at as each tick ends. So recovery times are rounded up to a tick, a trial with
  no outage takes at least one, and a `settle` of `0s` counts as one.
- The percentiles count a trial that never recovered as the slowest.
- More trials with the same seed only add outages, so they can't turn an unsafe policy safe.
- A file is refused if it has an unknown field, two policies of one name, or a `duration` that isn't
  more than the longest outage plus `settle`. Spaces around a name, and how its accents were typed,
  don't make it another name. Its case does.
