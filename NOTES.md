# Notes

## Open questions about the spec

- A verdict can depend on `tick`. In README.md's example, "immediate" is UNSAFE at the default of
  `100ms` and safe at `10ms`, and REVIEWS.md has a rarer policy that goes the other way. Should
  users be told to check a verdict at a finer tick, or should the default be finer? Neither is done.

## Rules that must always hold

1. Every request is counted once: as served, as abandoned or as still waiting.
2. The counts are those of a plain run with the same seed, on any machine.
3. No request is tried more often than its policy allows.
4. A policy that failed to recover in any trial is never called safe. So it's never on
   `--target`'s shortlist, whatever its `p95`.
5. Clients never retry more than their budget allows.
6. Every policy faces the same outages and the same traffic.
7. A watched trial is the very one that the report counted. Its rows add up to its share of the
   totals, and at each row's end the requests so far equal those served, abandoned and waiting.
8. Each failed trial has exactly one cause, and no other trial has any.
9. `--why` changes nothing in the report above it. A policy that's only slow is still UNSAFE.
10. `--target` changes nothing in the output above the shortlist.
11. No policy on the shortlist has a `p95` over the target.
12. The exit code is 1 exactly when the output says that there's no safe choice. Output that
couldn't be written says nothing, and gives 3.
13. From a trial's start to any tick, noise moves the number of requests by no more than
    `noise_percent` of the usual number.
14. No two policies in a report have names that are shown alike.
15. Without jitter, a refused request is sent again exactly its delay later, or in the next tick if
    that's zero.

## Other rules that a user would notice

- A trial begins as its outage does, with an empty queue. There's no warm-up.
- Any failed attempt counts against recovery, even one that ordinary noise would cause with no
  outage. So a noisy service with a short queue can be unsafe under every policy.
- The requests that fail together are spaced evenly over their jitter window, from a random starting
  point. Each delay is equally likely, but they clump less than independent draws would.
- An idle service doesn't save up part of an attempt. Requests and capacity are each dealt out to
  ticks in whole numbers, and may miss each other with a `queue_limit` of 0 or a `timeout` of one
  tick. A `tick` of `1s` avoids it.
- Different seeds nearly always give different outages, but needn't. About one pair in 4,000 shares
  most of a million trials, as 39 and 61 do.
- A refusal happens as its tick begins and a timeout as its tick ends, and a delay counts from
  there. But no attempt is retried in the tick that it failed in, even with no delay.
- A tick's refused attempts and its timed-out ones are two groups. Each is granted by the budget and
  spread over its jitter window by itself, with the same rolls. The refused are granted first, and
  the reserve's limit applies only after both.
- Times are read to the microsecond, and anything finer is dropped.
- A delay that has grown to part of a tick is rounded up, and so is the low end of `equal` jitter.
  Jitter applies after `max_delay`.
- Each tick's usual requests, without the herd, times `noise_percent`, add to an allowance that
  starts at zero. The tick varies by up to the allowance's whole requests, and the fraction is
  carried on. So on a small service most ticks don't vary, and a few vary by one.
- When only some of a tick's attempts are refused, time out or are denied by the budget, each is
  equally likely to be among them, whether it's a first attempt or a retry.
- A retry is charged to the budget when its attempt fails, and not when it's sent. A request that's
  denied one is abandoned.
- An attempt that has timed out keeps its place in the queue, and counts as wasted only once the
  service has worked on it.
- The queue is looked at as each tick ends. So recovery times are rounded up to a tick, a trial with
  no outage takes at least one, and a `settle` of `0s` counts as one.
- The percentiles count a trial that never recovered as the slowest.
- More trials with the same seed only add outages, so they can't turn an unsafe policy safe.
- A file is refused if it has an unknown field, two policies of one name, or a `duration` that isn't
  more than the longest outage plus `settle`.
- Names are compared as they're shown. Invisible characters are ignored, all that print as `�` count
  as the same character, and every kind of space counts as a plain one. Spaces around a name, and
  how its accents were typed, don't make it another name. Its case does, and so does a tab or a line
  break at either end, since that prints as `�`. Letters of different alphabets are never the same.
- The runs that `--why` compares a trial with have that trial's own noise and jitter rolls. A longer
  run has the same `settle`, and a row's `shortest` and `longest` are always the real outages'.
- `--watch` matches a name as the file's names are compared, and shows a control character in it as
  the report does. It's refused with `--trials` even if that's the default of 1,000.
- An `--every` that's longer than `duration` gives one row.
- A policy gets at most one warning that it will be slow. The report's all come before any trial
  runs. `--why` only gives one as it begins a run that's too large for the lanes, so there's none
  for a longer run that no trial needs. A warning that can't be written is dropped.
- `--target` is checked before any trial runs. It can't be longer than `duration` even with `--why`,
  whose longer runs don't count toward the shortlist.
