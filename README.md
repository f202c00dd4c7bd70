# Retry Storm Simulator

After a brief outage, clients that all retry together can keep a service down. This command helps a
team choose a retry policy that won't. You describe your traffic, your service and some candidate
policies in a file. It runs every policy through the same simulated outages, and shows which let the
service recover and which keep it overloaded.

## Comparing policies

This is `examples/checkout.json`. A service that can handle 1,000 requests a second gets about 400,
and goes down for 2 to 20 seconds, just as a herd of 10,000 more arrives. There are six policies to
compare. [The file's settings](#the-files-settings) are all listed below.

```json
{
  "traffic": { "per_second": 400, "noise_percent": 20, "herd": 10000 },
  "service": { "per_second": 1000, "queue_limit": 1500 },
  "outage": { "shortest": "2s", "longest": "20s" },
  "timeout": "1s",
  "policies": [
    { "name": "no retries", "attempts": 1 },
    { "name": "immediate", "attempts": 4 },
    { "name": "every 5s", "attempts": 4, "delay": "5s" },
    { "name": "backoff", "attempts": 4, "delay": "30s", "growth": 2, "max_delay": "1m" },
    { "name": "with jitter", "attempts": 4, "delay": "30s", "growth": 2, "max_delay": "1m",
      "jitter": "equal" },
    { "name": "10% budget", "attempts": 4, "delay": "1s", "growth": 2, "jitter": "full",
      "budget": { "percent": 10, "reserve": 100 } }
  ]
}
```

Build the program with Stet, and give it the file:

```sh
stet build -o tmp/retry-storm
tmp/retry-storm examples/checkout.json
```

```text
1,000 outages for each policy, with seed 1

policy       verdict  recovered  median     p95   worst  abandoned  wasted work
no retries   safe     1000/1000    2.6s    2.6s    2.7s      11.4%         1.6%
immediate    UNSAFE    803/1000    4.8s   never   never      28.4%        38.8%
every 5s     UNSAFE      0/1000   never   never   never      94.2%        99.8%
backoff      safe     1000/1000  146.0s  154.0s  154.3s       6.4%        11.4%
with jitter  safe     1000/1000   23.5s   30.4s   31.1s       0.0%         9.6%
10% budget   safe     1000/1000    2.7s    2.8s    2.9s      11.4%         1.6%

Totals over all trials
policy        requests     served  abandoned  waiting   attempts     wasted
no retries   130007666  115139458   14868208        0  130007666    1865059
immediate    130007666   92878867   36927806   200993  242127594   58985404
every 5s     130007666     605321  122433345  6969000  505262063  288131312
backoff      130007666  121676121    8331545        0  170432186   15718770
with jitter  130007666  130007666          0        0  159769404   13790246
10% budget   130007666  115201350   14806316        0  131632974    1901317
```

A *trial* is one simulated outage and the minutes after it. In the first table:

- **verdict** is `safe` only if every trial recovered. That's evidence about these outages, and not
  a guarantee about others.
- **median, p95** and **worst** are recovery times, from the end of the outage until the queue is
  first empty after the last failed attempt. `never` means that it didn't happen in the run.
- **abandoned** is the share of requests that ran out of attempts or of budget.
- **wasted work** is the share of the service's work that was for attempts that had timed out.

A trial has recovered if its queue has emptied with no retry left waiting, and nothing fails after
that, for at least the last `settle` of the run. So give long delays a long `duration`.

A verdict near the edge can depend on `tick`, in either direction: a finer one can make an UNSAFE
policy safe, or a safe one UNSAFE. In this example, "immediate" is UNSAFE at the default of `100ms`,
and safe at `50ms` and `10ms`. So once you've chosen a policy, run it again with a finer `tick`.

`--trials N` sets the number of trials, which is 1,000 by default and may be up to a million.
`--seed N` chooses their outages, and the same seed always gives the same report. `--plain` runs the
trials one at a time without SIMD, and should print the same report. To read the file from standard
input, give `-` as its name.

The exit code is 1 if `--target` finds no safe choice, 2 for bad input, and 3 if the report couldn't
be written. Otherwise it's 0, whatever the verdicts.

## Meeting a recovery target

`--target TIME` adds a shortlist of the safe policies whose `p95` is TIME or less. It comes below
the report, and below anything that `--why` adds.

```sh
tmp/retry-storm examples/checkout.json --target 1m
```

That prints the report above, and then this:

```text
Safe choices for a target of 60.0s
policy         p95  abandoned
with jitter  30.4s       0.0%
10% budget    2.8s      11.4%
no retries    2.6s      11.4%
```

"backoff" is safe, but too slow. A policy's `worst` may be over the target, but an UNSAFE policy is
never listed, even if so few of its trials failed that its `p95` meets the target.

A target is about the service's recovery, and not how long callers wait. A policy that retries after
four minutes can meet a target of five seconds, with nothing abandoned.

The policy with the fewest abandoned requests comes first, by the count in the totals and not by the
rounded percentage. On a tie, the lower `p95` comes first, and then the file's order.

If no policy qualifies, it prints `No safe choice for a target of 60.0s` and exits with 1, so a
build script can stop there. TIME has to be a positive multiple of `tick`, and no longer than
`duration`. `--target` can't be used with `--watch`.

## Explaining an UNSAFE verdict

`--why` adds a table of causes below the report. If every policy is safe, it adds `No trial failed`.

```sh
tmp/retry-storm examples/checkout.json --why
```

That prints the report above, and then this:

```text
Why trials failed (a longer run is 3000.0s)
policy     cause  trials  shortest  longest  recovery  watch
immediate  stuck     197      2.0s    20.0s         -    585
every 5s   stuck    1000      2.0s    20.0s         -     24
```

A *longer run* is the same trial with ten times the `duration`, or 100,000 ticks if that's less.
Each trial that didn't recover gets the first of these causes that fits:

1. The cause is **baseline** if, with an outage of `0s` and no herd, the trial fails to recover in
   `duration`, or in a longer run, or in both.
2. It's **slow** if the trial recovers in a longer run. **recovery** is the worst time that any such
   trial took, and the policy is still UNSAFE.
3. Otherwise it's **stuck**. The trial didn't recover in the longer run, but it might later.

**shortest** and **longest** are the range of those trials' outages. **watch** is the number of the
one with the shortest, the lowest on a tie. Trials are numbered from 1, so trial 7 is the one that
`-n 7` adds to `-n 6`.

## Watching one trial

`--watch NAME` shows one trial of a policy over time, in place of the report.

```sh
tmp/retry-storm examples/checkout.json --watch immediate --trial 585 --every 1m
```

```text
Trial 585 of immediate, with seed 1: outage 2.0s, recovery never

 until  requests  served  abandoned  waiting  attempts  wasted  backlog
 60.0s     34176     174      33035      967    134771   57826     1500
120.0s     23833       0      23768     1032     94911   60000     1500
180.0s     23893       0      23937      988     95963   60000     1500
240.0s     24117       0      24130      975     96841   60000     1500
300.0s     23932       0      23936      971     95423   60000     1500
```

**waiting** and **backlog** are as a row ends, and the others count what happened during it. The
backlog is the attempts in the service's queue, timed out or not.

`--trial N` chooses the trial (1, up to a million). `--every TIME` is each row's length, and has to
be a positive multiple of `tick`. By default it's the fewest ticks that give at most 30 rows. Both
need `--watch`, which can't be used with `--why` or `--trials`. `--seed` applies to `--why` and
`--watch` alike, so watch a trial with the seed that it failed with.

## The file's settings

A field with no default has to be given. Times are written as in `250ms`, `2s` or `1m30s`.

| Field | Default | Meaning |
|-|-|-|
| `traffic.per_second` | | New requests. It can't be more than the service's rate. |
| `traffic.noise_percent` | 0 | New requests vary evenly by up to this much, either way. Less than a whole request is carried into the next tick. |
| `traffic.herd` | 0 | Extra requests that all arrive as the outage begins, such as reconnections. |
| `service.per_second` | | The attempts that the service can work through. |
| `service.queue_limit` | no limit | Attempts beyond this backlog are refused at once, at no cost. |
| `outage.shortest`, `.longest` | | Each trial draws its outage's length from this range. |
| `outage.capacity_percent` | 0 | How much of its rate the service keeps during the outage. |
| `timeout` | | How long a caller waits for each attempt. |
| `duration` | `5m` | The length of a trial, from the start of its outage. |
| `settle` | `10s` | How long a trial has to end in good health. |
| `tick` | `100ms` | The step, from 1ms to 10s. Every other time has to be a multiple of it. |

| A policy's field | Default | Meaning |
|-|-|-|
| `name` | | What the report calls it. No two may be shown alike. |
| `attempts` | | The most tries for one request, counting the first. |
| `delay` | `0s` | The wait before the first retry, from the refusal or the timeout. |
| `growth` | 1 | Each later delay is this many times the one before. It may have two decimal places. |
| `max_delay` | no limit | Where delays stop growing. None may be longer than `duration`. |
| `jitter` | `off` | `full` waits from none of the delay to all of it, and `equal` from half to all. |
| `budget.percent` | no budget | The retries that all clients together earn for every 100 new requests. |
| `budget.reserve` | 0 | The unused retries that can be saved up. It starts full. |
| `timeout` | the file's | This policy's own timeout. |

A trial may have up to 100,000 ticks, and a request 100 attempts. Rates and counts go up to a
billion, and `budget.percent` to 10,000.

The service has one first-in, first-out queue, and can't tell that a caller has given up. New
requests keep coming however it's doing. NOTES.md has the finer points.

## Speed

Thirty-two trials run side by side in 16-bit or 32-bit SIMD lanes, on every core. They stop once all
have recovered, and skip the middle of a storm that an unlimited queue can never get out of. Neither
changes a count.

On four cores with AVX-512, the example takes 0.02 s, and a million five-minute trials of a policy
that recovers take under a second. The four studies in `bench/load.sh` take about 4 s and 13 MB,
or about twice as long with only AVX2. Long storms with a queue limit and jitter cost the most,
since refusals and timeouts are each spread over their window, especially once that's over 1,400
ticks wide. One trial costs about as much as 32.

A policy runs plainly if its counts might not fit in a lane. That's when the requests that are
waiting at one time could make more than about a billion attempts, a budget could hold more than
about 40 million retries, or a busy service with no queue limit does over 67 million attempts a
tick. That can be a thousand times slower, and takes over half a minute for one trial with the
longest `timeout` and `duration`. So before a policy first runs plainly, for the report or for
`--why`, a line on standard error says that it will be slow. There's none under `--plain` or
`--watch`.

Memory grows with the attempts times the delays and the timeout. At the limits it's 2.6 GB a core,
or 3.9 GB with a queue limit.

`--why` runs each failed trial again for up to 22 times its length. The example takes 0.1 s, or 90 s
with a million trials. If a policy's delays and timeouts add up to more than `duration`, more
requests can be waiting in a longer run, so that may run plainly where the report didn't.

`--watch` uses the lanes too, and usually takes about as long as `-n 1`. It runs every tick, so it
takes longer where the report can skip a storm. It's slow when that one trial is: two hours of storm
with 100 attempts and a jitter window of 600 ticks take 3 s, and windows of thousands of ticks can
take 20 s or more. It runs plainly under `--plain`, or if the policy doesn't fit in a lane, and
gives no warning. Those two hours then take 20 s to a minute, and wider windows take longer still.

## What's proved, and what's tested

The program has two engines: the fast SIMD *lanes*, and the simple *plain run* that `--plain`
chooses. For every file that's accepted, and any run that finishes, it's proved that they give the
same counts and recovery times. It's also proved that every request is counted once, that retries
keep to their attempt limit and their budget, and that a policy is called safe exactly if it
recovered in every trial.

It's only tested that a run finishes without a panic, that the random draws are fair, that the
file's JSON is read correctly, and that each figure is printed in its place. And no proof can say
that your real service behaves as the simulated one does.

The rest of this section has the details. `src/model.stet` gives a trial as equations, which both
engines are proved to follow, and `src/rules.stet` proves the rules from those equations.
`stet prove` checks the proofs, which takes about five minutes from scratch on four cores, and
`stet test --scripts` runs the tests.

### Proved

These hold for any run that finishes. They say nothing about one that panics, runs out of memory or
never ends, or that a closed pipe stops, which gives an exit code of 141.

- **The file.** Its rates, times, noise, herd and queue limit reach the simulation unchanged, and so
  do each policy's name, attempts, timeout and budget. Before jitter, each delay is the file's,
  rounded up to a tick. No two policies have the same name, once each is reduced to how it's shown.
- **Traffic.** Every policy meets the same outages, and the same new requests in each tick. From a
  trial's start to any tick, those are the herd and the file's rate, give or take no more than
  `noise_percent` of the rate's. The service works at the file's rate, in and out of the outage,
  apart from the part of an attempt that's carried into the next tick.
- **Counts.** The engines agree whatever shortcuts the lanes take, and `--plain` never uses the
  lanes. Every request is served, abandoned, in the queue or waiting to retry. The lanes' own count
  of waiting requests isn't proved, but is checked against the others at the end of every trial.
- **Retries.** Each follows a failed attempt with the number before it, and none has a number above
  `attempts`. Without jitter, a refused request that's retried is sent exactly its delay later, or
  in the next tick if that's zero. One that timed out is sent its delay after the end of that tick.
  These are rules about counts, since neither engine keeps a record of any one request.
- **Budgets.** Retries stay within the budget over a whole trial. In any part of one, the budget
  grants no more than it earns there, plus the reserve and a fraction of a retry.
- **Recovery.** A trial counts as recovered exactly if, with `settle` to spare, its outage was over,
  its queue was empty and no retry was waiting, and nothing failed after that. At the time that's
  reported, the queue is empty and the last failure is past, though retries may still be waiting.
- **The report.** Each policy's verdict, totals and percentiles come from exactly the trials that
  were asked for, once each.
- **`--watch`.** It shows the trial that the report counts under that number, with the same outage
  and recovery time. Its rows have the length that was asked for, and add up to its share of the
  totals. At each row's end, the requests so far are those served, abandoned and waiting.
- **`--why`.** It gives each trial that failed the first cause that fits, and no other trial any.
  Each policy has one row for each cause that has trials, in order, with those trials' figures.
- **`--target`.** It picks exactly the safe policies that recovered within the target in at least
  95% of the trials, once each, with their own figures and in the order that's described above. If
  it picks none, the output says `No safe choice` and the exit code is 1. If it picks any, the code
  is 0. Either code comes only once all the output is printed, and no other run exits with 1.

### Only tested

- Runs finish without a panic, the lanes' check of their waiting requests always passes, and the
  built program's vector instructions do what the source says. The lanes are compared with the plain
  run on generated scenarios, at the largest counts that fit, and in the built program on 2,000
  random studies and on five that strain the shortcuts.
- The equations are the simulation that's described here. The plain run matches cases worked out by
  hand, and a simulator that follows each request, in which none is counted twice or tried too
  often.
- The random draws are fair, each outage's length is in the file's range, and each tick's new
  requests vary by its share of the noise. The equations and both engines share that code, so
  `--plain` wouldn't show a mistake in it.
- The file's JSON is decoded correctly, its defaults are filled in, and the right files and options
  are refused. `full` and `equal` jitter allow the right shortest wait.
- Names that look alike are reduced to the same one, in the file and for `--watch`.
- A policy that's too large for the lanes gets its one warning before it runs, and losing that
  changes nothing. The exit code is 3 only if output was lost.
- The percentages are right, each figure is printed in its row and column, and `--why` and
  `--target` leave the output above them as it is.
