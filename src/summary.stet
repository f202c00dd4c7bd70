// Adds up a policy's trials, and judges it.
import ./model { Model }
import ./scenario { Count, Outcome, Ticks, max_ticks }

part proofs/summary

pub type Verdict = safe | unsafe

// The sums over a million trials may not fit in an Int.
pub data Totals {
  requests: i128 = 0,
  served: i128 = 0,
  abandoned: i128 = 0,
  waiting: i128 = 0,
  attempts: i128 = 0,
  wasted: i128 = 0,
}

pub type Summary {
  pub readonly trials: Int,
  pub readonly totals: Totals,
  pub readonly verdict: Verdict,
  recoveries: List<Recovery>,  // each time once, quickest first
}
  claim (@verdict is :safe) == (within(@recoveries, max_ticks) == @trials)
    and within(@recoveries, max_ticks) <= @trials
  claim is_in_order(@recoveries)
  claim @totals.requests == @totals.served + @totals.abandoned + @totals.waiting

// It has these trials' counts and recovery times, and no others.
pub spec fn Summary.is_of(self, trials: [Model]) -> Bool {
  every measure: Measure {
    @measure(measure) == trials.sum(trial => of_model(trial, measure))
  }
}

// How many trials took this long to recover.
data Recovery { ticks: Ticks, trials: Count }

pub fn summarize(outcomes: [Outcome]) -> Summary {
  require not outcomes.is_empty()
  claim (result.verdict is :safe) == every outcome in outcomes { outcome.recovery is not none }
  claim every measure: Measure {
    result.measure(measure) == outcomes.sum(outcome => of_outcome(outcome, measure))
  }

  var times = List<Recovery>()
  for at, outcome in outcomes {
    invariant every most: Ticks {
      within(times, most) == outcomes[..at].sum(each => of_outcome(each, :within(most)))
    }

    if outcome.recovery is some(ticks) { times.push(Recovery { ticks, trials: 1 }) }
  }

  Summary {
    trials: outcomes.size,
    totals: add_up(outcomes),
    verdict: if outcomes.all(outcome => outcome.recovery is not none) { :safe } else { :unsafe },
    recoveries: merged(times),
  }
}

// Joins the summaries of some batches of trials, so that their outcomes needn't all be kept.
pub fn combine(batches: [Summary]) -> Summary {
  require not batches.is_empty()
  claim (result.verdict is :safe) == every batch in batches { batch.verdict is :safe }
  claim every measure: Measure {
    result.measure(measure) == batches.sum(batch => batch.measure(measure))
  }

  var times = List<Recovery>()
  for at, batch in batches {
    invariant every most: Ticks {
      within(times, most) == batches[..at].sum(each => each.measure(:within(most)))
    }

    invariant within(times, max_ticks) <= batches[..at].sum(each => each.trials)
    invariant (within(times, max_ticks) == batches[..at].sum(each => each.trials))
      == every each in batches[..at] { each.verdict is :safe }

    times.extend(batch.recoveries)
  }

  Summary {
    trials: batches.sum(batch => batch.trials),
    totals: add_up_batches(batches),
    verdict: if batches.all(batch => batch.verdict is :safe) { :safe } else { :unsafe },
    recoveries: merged(times),
  }
}

fn merged(take recoveries: List<Recovery>) -> List<Recovery> {
  claim is_in_order(result)
    and every most: Ticks { within(result, most) == within(old recoveries, most) }

  recoveries.sort_by_int(recovery => recovery.ticks)
  var distinct = List<Recovery>()
  for at, recovery in recoveries {
    invariant every most: Ticks { within(distinct, most) == within(recoveries[..at], most) }
    invariant is_in_order(distinct)
      and every each in distinct { at > 0 and each.ticks <= recoveries[at - 1].ticks }

    if edit distinct.last() is some(last) and last.ticks == recovery.ticks {
      last.trials += recovery.trials
    } else {
      distinct.push(recovery)
    }
  }

  distinct
}

fn add_up(outcomes: [Outcome]) -> Totals {
  claim result.requests == outcomes.sum(outcome => outcome.requests)
  claim result.served == outcomes.sum(outcome => outcome.served)
  claim result.abandoned == outcomes.sum(outcome => outcome.abandoned)
  claim result.waiting == outcomes.sum(outcome => outcome.waiting)
  claim result.attempts == outcomes.sum(outcome => outcome.attempts)
  claim result.wasted == outcomes.sum(outcome => outcome.wasted)
  claim result.requests == result.served + result.abandoned + result.waiting

  var totals = Totals {}
  for outcome in outcomes {
    totals.requests += outcome.requests
    totals.served += outcome.served
    totals.abandoned += outcome.abandoned
    totals.waiting += outcome.waiting
    totals.attempts += outcome.attempts
    totals.wasted += outcome.wasted
  }

  totals
}

fn add_up_batches(batches: [Summary]) -> Totals {
  claim result.requests == batches.sum(batch => batch.totals.requests)
  claim result.served == batches.sum(batch => batch.totals.served)
  claim result.abandoned == batches.sum(batch => batch.totals.abandoned)
  claim result.waiting == batches.sum(batch => batch.totals.waiting)
  claim result.attempts == batches.sum(batch => batch.totals.attempts)
  claim result.wasted == batches.sum(batch => batch.totals.wasted)
  claim result.requests == result.served + result.abandoned + result.waiting

  var totals = Totals {}
  for batch in batches {
    totals.requests += batch.totals.requests
    totals.served += batch.totals.served
    totals.abandoned += batch.totals.abandoned
    totals.waiting += batch.totals.waiting
    totals.attempts += batch.totals.attempts
    totals.wasted += batch.totals.wasted
  }

  totals
}

pub fn Summary.recovered(self) -> Int {
  claim result == @measure(:within(max_ticks))

  @recoveries.sum(recovery => recovery.trials)
}

// The time by which this share of all the trials had recovered, or none if too few ever did.
// Leaving out the trials that didn't would flatter the worst policies most.
pub fn Summary.recovery_percentile(self, percent: Int) -> Ticks? {
  require 1 <= percent <= 100
  claim if @trials > 0 {
    every ticks: Ticks {
      (result is some(time) and time <= ticks)
        == (100 * @measure(:within(ticks)) >= percent * @trials)
    }
  }

  var wanted = (@trials * percent).ceil_div(100)
  for at, recovery in @recoveries {
    invariant @trials <= 0 or wanted > 0

    wanted -= recovery.trials
    prove every ticks: Ticks {
      if ticks < recovery.ticks {
        within(@recoveries, ticks) <= within(@recoveries[..at], max_ticks)
      } else {
        within(@recoveries, ticks) >= within(@recoveries[..at + 1], max_ticks)
      }
    } by {
      splits(@recoveries, at, ticks)
    }

    if wanted <= 0 { return recovery.ticks }
  }

  none
}
