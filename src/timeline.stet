// One trial over time, which is what --watch shows.
import ./model { Model }
import ./scenario { Count, Ticks }

pub data Timeline { outage: Ticks, recovery: Ticks?, periods: List<Period> }

// `waiting` and `backlog` are as the period ends, and the rest count what happened during it.
pub data Period {
  until: Ticks,
  requests: Count = 0,
  served: Count = 0,
  abandoned: Count = 0,
  waiting: Count = 0,
  attempts: Count = 0,
  wasted: Count = 0,
  backlog: Count = 0,  // the attempts in the queue, timed out or not
}

// What's left of a period once an earlier one with the same start is taken off.
fn Period.after(self, earlier: Period) -> Period {
  Period {
    ..self,
    requests: @requests - earlier.requests,
    served: @served - earlier.served,
    abandoned: @abandoned - earlier.abandoned,
    attempts: @attempts - earlier.attempts,
    wasted: @wasted - earlier.wasted,
  }
}

// There's one for each of the trial's first ticks, which covers the whole trial until that one's
// end.
pub spec fn are_running_totals(totals: [Period], trial: Model) -> Bool {
  every tick, so_far in totals { so_far.until == tick + 1 and so_far.is_of(trial, 0) }
}

// Cuts a trial's running totals into periods of `length` ticks. The last may be shorter.
pub fn Timeline.new(
  outage: Ticks,
  recovery: Ticks?,
  totals: [Period],
  length: Int,
  trial: ProofOnly<Model>,
) -> Timeline {
  require length >= 1
  proved require outage == trial.outage_end() and recovery == trial.recovery()
  proved require totals.size == trial.scenario.ticks and are_running_totals(totals, trial)
  claim result.is_of(trial, length)

  var periods = List<Period>(), earlier = Period { until: 0 }
  while earlier.until < totals.size {
    invariant earlier.until == end_of(periods, periods.size) <= totals.size
    invariant earlier.until == 0 or earlier == totals[earlier.until - 1]
    invariant earlier.until > 0 or earlier == Period { until: 0 }
    invariant every at, period in periods {
      start = end_of(periods, at)
      start < period.until == min(start + length, totals.size) and period.is_of(trial, start)
    }

    so_far = totals[earlier.until + min(length, totals.size - earlier.until) - 1]
    periods.push(so_far.after(earlier))
    earlier = so_far
  }

  Timeline { outage, recovery, periods }
}

// It's this trial, cut into periods of `length` ticks.
pub spec fn Timeline.is_of(self, trial: Model, length: Int) -> Bool {
  ticks = trial.scenario.ticks
  @outage == trial.outage_end()
    and @recovery == trial.recovery()
    and end_of(@periods, @periods.size) == ticks
    and every at, period in @periods {
      start = end_of(@periods, at)
      start < period.until == min(start + length, ticks) and period.is_of(trial, start)
    }
}

// When the first `count` periods end.
pub spec fn end_of(periods: [Period], count: Int) -> Int { periods.get(count - 1)?.until else 0 }

pub spec fn Period.is_of(self, trial: Model, start: Int) -> Bool {
  (before, after) = (trial.sums(start), trial.sums(@until))
  @requests == after.requests - before.requests
    and @served == after.served - before.served
    and @abandoned == after.abandoned - before.abandoned
    and @attempts == after.attempts - before.attempts
    and @wasted == (after.worked - after.served) - (before.worked - before.served)
    and @waiting == trial.waiting(@until)
    and @backlog == trial.queued(@until)
}
