# Notes

## Rules that must always hold

1. Every request is counted once: as served, as abandoned or as still waiting. That's so at the end
   of a trial, and at the end of each row of `--watch`.
2. The counts are those of a plain run with the same seed, on any machine.
3. No request is tried more often than its policy allows.
4. Clients never retry more than their budget allows.
5. A policy that failed to recover in any trial is never called safe, even if it was only slow.
   `--target` lists only safe policies, and none whose `p95` is over the target.
6. Every policy faces the same outages and the same traffic.
7. A watched trial is the very one that the report counted, and its rows add up to its share of the
   totals.
8. Each failed trial has exactly one cause, and no other trial has any.
9. `--why` and `--target` each add to the output, and change nothing above what they add.
10. The exit code is 1 exactly when the output says that there's no safe choice. Output that
    couldn't be written says nothing, and gives 3.
11. From a trial's start to any tick, noise moves the number of requests by no more than
    `noise_percent` of the usual number.
12. No two policies in a report have names that are shown alike.
13. Without jitter, a refused request is sent again exactly its delay later, or in the next tick if
    that's zero.

## Other rules that a user would notice

Traffic and the service:
- A trial begins as its outage does, with an empty queue. There's no warm-up.
- Each tick's usual requests, without the herd, times `noise_percent`, add to an allowance that
  starts at zero. The tick varies by up to the allowance's whole requests. So on a small service
  most ticks don't vary, and a few vary by one.
- An idle service doesn't save up part of an attempt. Requests and capacity are each dealt out to
  ticks in whole numbers, and may miss each other with a `queue_limit` of 0 or a `timeout` of one
  tick. A `tick` of `1s` avoids it.
- An attempt that has timed out keeps its place in the queue, and counts as wasted only once the
  service has worked on it.

Failures and retries:
- A tick's refused attempts and its timed-out ones are two groups. Refusals happen as the tick
  begins and timeouts as it ends, but no attempt is retried in the tick that it failed in.
- The budget is charged for a retry when its attempt fails. It grants the refused group first, and
  the reserve's limit applies only after both.
- When only some of a tick's attempts are refused, time out or are denied by the budget, each is
  equally likely to be among them, whether it's a first attempt or a retry.
- Each group is spaced evenly over its jitter window by itself, from a random starting point that's
  the same for both. Each delay is equally likely, but they clump less than independent draws would.
- Jitter applies after `max_delay`, and the low end of `equal` jitter is rounded up to a tick.

Recovery and the report:
- Any failed attempt counts against recovery, even one that ordinary noise would cause with no
  outage. So a noisy service with a short queue can be unsafe under every policy.
- The queue is looked at as each tick ends. So recovery times are rounded up to a tick, a trial with
  no outage takes at least one, and a `settle` of `0s` counts as one.
- The percentiles count a trial that never recovered as the slowest.
- More trials with the same seed only add outages, so they can't turn an unsafe policy safe.
- Different seeds nearly always give different outages, but needn't. About one pair in 4,000 shares
  most of a million trials, as 39 and 61 do.

The file:
- A file is refused if it has an unknown field, or a `duration` that isn't more than the longest
  outage plus `settle`.
- Times are read to the microsecond, and anything finer is dropped.
- Names are compared as they're shown, both in the file and for `--watch`. Invisible characters are
  ignored, all that print as `�` count as the same character, and every kind of space counts as a
  plain one. Spaces around a name, and how its accents were typed, don't make it another name. Its
  case does, and so does a tab or a line break at either end, since that prints as `�`. Letters of
  different alphabets are never the same.

The options:
- The runs that `--why` compares a trial with have that trial's own noise and jitter rolls, and the
  same `settle`. A row's `shortest` and `longest` are always the real outages'.
- `--target` is checked before any trial runs, and the longer runs of `--why` don't count toward it.
- `--watch` shows a control character in a name as the report does, and gives one row if `--every`
  is longer than `duration`.
- A policy gets at most one warning that it will be slow. The report's all come before any trial
  runs. `--why` only gives one as it begins a run that's too large for the lanes, so there's none
  for a longer run that no trial needs. A warning that can't be written is dropped.
