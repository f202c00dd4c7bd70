# Reviews

## 2027-01-07, at 29b48f7

No bug found. Four gaps that README.md or NOTES.md already names could hurt a user, and are below.

Tried, in the built program:
- About 33,000 random studies, with ticks of 1ms to 10s, rates up to a billion, and jitter windows
  at the widths where the lanes change method. Each matched `--plain`. A separate script worked out
  the percentages, the shortlist and the exit code again. For one policy of each, it also rebuilt
  the totals and percentiles from `--watch` of every trial, and checked any `--why` rows by them.
- `--target` at a `p95`, a tick under it, at `duration` and a tick over, and in about 30 spellings.
  All 16 given cases match.
- Files that were cut short, doubled, nested, linked or in UTF-16, odd numbers, times and names, the
  program's own output as input, a full disk, and closed streams.
- 100,000 ticks with 100 attempts and the longest timeout and delay. That took 1.4 s and 4.9 GB on
  four cores, which is within what README.md says.

### For the owner to decide

1. **A slightly busier service takes minutes in place of a fraction of a second, with no warning.**
   README.md says that a policy whose counts might not fit in a lane runs plainly. Ordinary studies
   reach that:

   ```json
   { "traffic": { "per_second": 65000, "noise_percent": 20 }, "service": { "per_second": 130000 },
     "outage": { "shortest": "10s", "longest": "60s" }, "timeout": "1s", "duration": "30m",
     "policies": [{ "name": "backoff", "attempts": 20, "delay": "1s", "growth": 2,
                    "max_delay": "1m", "jitter": "full" }] }
   ```

   This took 252 s on four cores. With rates of 60,000 and 120,000 it took 0.2 s. With 3,600 and
   7,200, 100 attempts and a `duration` of `5m`, the report took 0.1 s, but `--why -n 100` took
   198 s. With 3,500 and 7,000, `--why` took 3.6 s for all 1,000 trials. Is that acceptable?

2. **On a small service, 1% noise is 100% noise, and can change the verdict.** NOTES.md says that
   noise is rounded up to a whole request. README.md's table says that requests vary "by up to this
   much".

   ```json
   { "traffic": { "per_second": 8, "noise_percent": 1 }, "service": { "per_second": 10 },
     "outage": { "shortest": "2s", "longest": "10s" }, "timeout": "1s",
     "policies": [{ "name": "once", "attempts": 1 }] }
   ```

   This is UNSAFE, with a `p95` of 203.3s, and `--target 1m` finds no safe choice. A `noise_percent`
   of 100 prints the same bytes. With 0 it's safe, with a `p95` of 38.4s. Should a small noise stay
   small when a tick has only a request or two?

3. **A policy can meet a 5-second target while its callers wait four minutes.** As README.md says,
   a recovery time ends when the queue is first empty, even if retries are still to come.

   ```json
   { "traffic": { "per_second": 400 }, "service": { "per_second": 1000, "queue_limit": 1500 },
     "outage": { "shortest": "2s", "longest": "20s" }, "timeout": "1s",
     "policies": [{ "name": "late", "attempts": 2, "delay": "4m" }] }
   ```

   `--target 5s` lists it with a `p95` of 2.5s and 0.0% abandoned, so no policy could beat it on
   abandoned requests. Nothing in the report shows the wait. Should a target be about the service
   alone, or its callers too?

4. **An UNSAFE policy whose `p95` meets the target is left off the shortlist.** This is NOTES.md's
   open question. The file in 2 recovers in 995 of 1,000 trials, and `--target 4m` finds no safe
   choice. That follows SPEC.md, and I'd keep it.
