// One trial over time, which is what --watch shows.
import ./model { Model }
import ./scenario { Count, Ticks }

pub data Timeline { outage: Ticks, recovery: Ticks?, periods: List<Period> }

// A row of a timeline. `waiting` and `backlog` are as the period ends, and the rest count what
// happened during it.
pub data Period {
  until: Ticks,
  requests: Count,
  served: Count,
  abandoned: Count,
  waiting: Count,
  attempts: Count,
  wasted: Count,
  backlog: Count,  // the attempts in the queue, timed out or not
}

// What a trial has counted from its start to the end of a tick, and its backlog then.
pub data RunningTotal {
  requests: Count = 0,
  served: Count = 0,
  abandoned: Count = 0,
  attempts: Count = 0,
  wasted: Count = 0,
  backlog: Count = 0,
}

// The period from an earlier total to this one, which is at `until`.
fn RunningTotal.since(self, earlier: RunningTotal, until: Ticks) -> Period {
  Period {
    until,
    requests: @requests - earlier.requests,
    served: @served - earlier.served,
    abandoned: @abandoned - earlier.abandoned,
    waiting: @requests - @served - @abandoned,
    attempts: @attempts - earlier.attempts,
    wasted: @wasted - earlier.wasted,
    backlog: @backlog,
  }
}

pub spec fn RunningTotal.is_of(self, trial: Model, until: Int) -> Bool {
  sums = trial.sums(until)
  @requests == sums.requests
    and @served == sums.served
    and @abandoned == sums.abandoned
    and @attempts == sums.attempts
    and @wasted == sums.worked - sums.served
    and @backlog == trial.queued(until)
}

// There's one for the end of each of the trial's first ticks.
pub spec fn are_running_totals(totals: [RunningTotal], trial: Model) -> Bool {
  every tick, so_far in totals { so_far.is_of(trial, tick + 1) }
}

// Cuts a trial's running totals into periods of `length` ticks. The last may be shorter.
pub fn Timeline.new(
  outage: Ticks,
  recovery: Ticks?,
  totals: [RunningTotal],
  length: Int,
  trial: ProofOnly<Model>,
) -> Timeline {
  require length >= 1
  proved require outage == trial.outage_end() and recovery == trial.recovery()
  proved require totals.size == trial.scenario.ticks and are_running_totals(totals, trial)
  claim result.is_of(trial, length)

  var periods = List<Period>(), until = 0, earlier = RunningTotal {}
  while until < totals.size {
    invariant until == end_of(periods, periods.size) <= totals.size
    invariant earlier == if until == 0 { RunningTotal {} } else { totals[until - 1] }
    invariant every at, period in periods {
      start = end_of(periods, at)
      start < period.until == min(start + length, totals.size) and period.is_of(trial, start)
    }

    until += min(length, totals.size - until)
    periods.push(totals[until - 1].since(earlier, until))
    earlier = totals[until - 1]
  }

  Timeline { outage, recovery, periods }
}

// It's this trial, cut into periods of `length` ticks.
pub spec fn Timeline.is_of(self, trial: Model, length: Int) -> Bool {
  ticks = trial.scenario.ticks
  @outage == trial.outage_end()
    and @recovery == trial.recovery()
    and end_of(@periods, @periods.size) == ticks
    and every at, period in @periods {
      start = end_of(@periods, at)
      start < period.until == min(start + length, ticks) and period.is_of(trial, start)
    }
}

// When the first `count` periods end.
pub spec fn end_of(periods: [Period], count: Int) -> Int { periods.get(count - 1)?.until else 0 }

pub spec fn Period.is_of(self, trial: Model, start: Int) -> Bool {
  (before, after) = (trial.sums(start), trial.sums(@until))
  @requests == after.requests - before.requests
    and @served == after.served - before.served
    and @abandoned == after.abandoned - before.abandoned
    and @attempts == after.attempts - before.attempts
    and @wasted == (after.worked - after.served) - (before.worked - before.served)
    and @waiting == trial.waiting(@until)
    and @backlog == trial.queued(@until)
}
