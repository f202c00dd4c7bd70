# Reviews

## 2027-01-07, at 29b48f7

No bug found. Four gaps that README.md or NOTES.md already names could hurt a user, and are below.

Tried, in the built program:
- About 33,000 random studies, with ticks of 1ms to 10s, rates up to a billion, and jitter windows
  at the widths where the lanes change method. Each matched `--plain`. A separate script worked out
  the percentages, the shortlist and the exit code again. For one policy of each, it also rebuilt
  the totals and percentiles from `--watch` of every trial, and checked any `--why` rows by them.
- `--target` at a `p95`, a tick under it, at `duration` and a tick over, and in about 30 spellings.
  All 16 given cases match.
- Files that were cut short, doubled, nested, linked or in UTF-16, odd numbers, times and names, the
  program's own output as input, a full disk, and closed streams.
- 100,000 ticks with 100 attempts and the longest timeout and delay. That took 1.4 s and 4.9 GB on
  four cores, which is within what README.md says.

### For the owner to decide

1. **A slightly busier service takes minutes in place of a fraction of a second, with no warning.**
   README.md says that a policy whose counts might not fit in a lane runs plainly. Ordinary studies
   reach that:

   ```json
   { "traffic": { "per_second": 65000, "noise_percent": 20 }, "service": { "per_second": 130000 },
     "outage": { "shortest": "10s", "longest": "60s" }, "timeout": "1s", "duration": "30m",
     "policies": [{ "name": "backoff", "attempts": 20, "delay": "1s", "growth": 2,
                    "max_delay": "1m", "jitter": "full" }] }
   ```

   This took 252 s on four cores. With rates of 60,000 and 120,000 it took 0.2 s. With 3,600 and
   7,200, 100 attempts and a `duration` of `5m`, the report took 0.1 s, but `--why -n 100` took
   198 s. With 3,500 and 7,000, `--why` took 3.6 s for all 1,000 trials. Is that acceptable?

2. **On a small service, 1% noise is 100% noise, and can change the verdict.** NOTES.md says that
   noise is rounded up to a whole request. README.md's table says that requests vary "by up to this
   much".

   ```json
   { "traffic": { "per_second": 8, "noise_percent": 1 }, "service": { "per_second": 10 },
     "outage": { "shortest": "2s", "longest": "10s" }, "timeout": "1s",
     "policies": [{ "name": "once", "attempts": 1 }] }
   ```

   This is UNSAFE, with a `p95` of 203.3s, and `--target 1m` finds no safe choice. A `noise_percent`
   of 100 prints the same bytes. With 0 it's safe, with a `p95` of 38.4s. Should a small noise stay
   small when a tick has only a request or two?

3. **A policy can meet a 5-second target while its callers wait four minutes.** As README.md says,
   a recovery time ends when the queue is first empty, even if retries are still to come.

   ```json
   { "traffic": { "per_second": 400 }, "service": { "per_second": 1000, "queue_limit": 1500 },
     "outage": { "shortest": "2s", "longest": "20s" }, "timeout": "1s",
     "policies": [{ "name": "late", "attempts": 2, "delay": "4m" }] }
   ```

   `--target 5s` lists it with a `p95` of 2.5s and 0.0% abandoned, so no policy could beat it on
   abandoned requests. Nothing in the report shows the wait. Should a target be about the service
   alone, or its callers too?

4. **An UNSAFE policy whose `p95` meets the target is left off the shortlist.** This is NOTES.md's
   open question. The file in 2 recovers in 995 of 1,000 trials, and `--target 4m` finds no safe
   choice. That follows SPEC.md, and I'd keep it.

## 2027-01-07, at f0766d5

One bug, in the speed of `--watch`. There are also two questions for the owner about ticks, and
both matter more than the bug.

The last review mostly compared the program with itself, so this one looked elsewhere:
- A separate tick-by-tick model, which was written after reading the code and uses the same dice.
  On 4,000 random files, with seeds up to 2^64 - 1, it gave the same totals, verdicts, percentiles
  and `--why` rows. That covers the rates, noise and jitter windows that both engines share.
- 2,000 studies at both the default tick and `1ms`, and a few in a simulator with continuous time.
- A build without AVX-512, on one core. It printed the same bytes for 8,200 studies of up to 100,000
  ticks and 100 attempts, many near the most that a lane holds, and none panicked. Four more were
  stopped at 40 s. Each had a budget too large for a lane, which is the last review's first gap.
- The example under valgrind, a study on one, three and four cores, and about 70 odd values, names
  and options.

### Bug

1. **`--watch` takes half a minute or more where README.md promises well under a second.**

   ```json
   { "traffic": { "per_second": 400 }, "service": { "per_second": 1000, "queue_limit": 1500 },
     "outage": { "shortest": "10s", "longest": "5m" }, "timeout": "1s", "duration": "2h",
     "policies": [{ "name": "backoff", "attempts": 100, "delay": "1s", "growth": 2,
                    "max_delay": "1m", "jitter": "full" }] }
   ```

   README.md says that `--watch` "takes well under a second unless a `timeout` or a jitter window is
   thousands of ticks long". Here the timeout is 10 ticks and the longest delay is 600.

   `--watch backoff` took 36 s. The report took 2.4 s for that same trial (`-n 1`), and 19 s for all
   1,000. With a `duration` of `10000s` and a `max_delay` of `99s`, `--watch` took 71 s. With 20
   attempts and `1h`, it took 2.1 s.

### For the owner to decide

1. **The default tick can call a policy safe that never recovers at a finer one.** Nothing in
   README.md or the report says that a verdict depends on `tick`.

   ```json
   { "traffic": { "per_second": 100, "herd": 10000 },
     "service": { "per_second": 1000, "queue_limit": 1100 },
     "outage": { "shortest": "2s", "longest": "2s" }, "timeout": "500ms", "duration": "100s",
     "policies": [{ "name": "p", "attempts": 10, "delay": "500ms" }] }
   ```

   This is safe, 1000/1000, with a `worst` of 14.7s. With a `tick` of `20ms`, `10ms` or `1ms` it's
   0/1000, and it didn't recover in continuous time either.

   The other way round is more common. In README.md's own example, "immediate" is UNSAFE, but with
   `"tick": "10ms"` it's safe, with a `worst` of 3.22s. Of 2,000 studies with a queue limit and a
   delay of 100ms to 1s, 68 were UNSAFE at the default tick and safe at `1ms`. Only the one above
   went from safe to UNSAFE.

   SPEC.md asks for a run that goes tick by tick, so I don't count this as a bug. Should users be
   told to check a verdict at a finer tick, or should the default be finer?

2. **After a refusal, every delay is a tick longer than the file says, which can reverse the
   shortlist.** README.md says that attempts "are refused at once", and that `delay` is the wait
   before the retry. But at the default tick, a refused request with a `delay` of `100ms` is sent
   every 200ms, as `--watch` with `--every 100ms` shows. NOTES.md only says that a retry comes in
   the next tick at the earliest.

   ```json
   { "traffic": { "per_second": 400 }, "service": { "per_second": 5000, "queue_limit": 0 },
     "outage": { "shortest": "2s", "longest": "2s" }, "timeout": "1s", "duration": "1m",
     "policies": [{ "name": "quick", "attempts": 11, "delay": "100ms" },
                  { "name": "slow", "attempts": 2, "delay": "1500ms" }] }
   ```

   "quick" uses up its attempts in one second, so it should abandon the 400 requests of the outage's
   first second, and "slow" should abandon 200. With `-n 1 --target 10s`, they abandon 0 and 160,
   and "quick" is listed first. With a `tick` of `1ms` it's 396 and 199, and "slow" is first. The
   separate model gives 400 and 200 once the extra tick is taken out. That doesn't cure 1.

   I'd call this a bug, but by that model four of the 16 given cases depend on the extra tick, and
   src/plain.tests expects it. Should a delay count from the refusal, which would change those
   cases, or should README.md say that a refusal takes a tick?
