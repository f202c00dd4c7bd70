// Adds up a policy's trials, and judges it.
import ./scenario { Outcome, Ticks }

pub type Verdict = safe | unsafe

// The sums over a million trials may not fit in an Int.
pub data Totals {
  requests: i128 = 0,
  served: i128 = 0,
  abandoned: i128 = 0,
  waiting: i128 = 0,
  attempts: i128 = 0,
  wasted: i128 = 0,
}

pub type Summary {
  pub readonly trials: Int,
  pub readonly totals: Totals,
  pub readonly verdict: Verdict,
  recoveries: List<Recovery>,  // each time once, quickest first
}
  claim @totals.requests == @totals.served + @totals.abandoned + @totals.waiting

// How many trials took this long to recover.
data Recovery { ticks: Ticks, trials: Int }

pub fn summarize(outcomes: [Outcome]) -> Summary {
  require not outcomes.is_empty()
  claim (result.verdict is :safe) == every outcome in outcomes { outcome.recovery is not none }

  times = outcomes.filter_map(outcome => outcome.recovery)
  Summary {
    trials: outcomes.size,
    totals: add_up(outcomes),
    verdict: if outcomes.all(outcome => outcome.recovery is not none) { :safe } else { :unsafe },
    recoveries: merged(times.map(ticks => Recovery { ticks, trials: 1 })),
  }
}

// Joins the summaries of some batches of trials, so that their outcomes needn't all be kept.
pub fn combine(batches: [Summary]) -> Summary {
  require not batches.is_empty()
  claim (result.verdict is :safe) == every batch in batches { batch.verdict is :safe }

  Summary {
    trials: batches.sum(batch => batch.trials),
    totals: add_up_batches(batches),
    verdict: if batches.all(batch => batch.verdict is :safe) { :safe } else { :unsafe },
    recoveries: merged(batches.flat_map(batch => batch.recoveries)),
  }
}

fn merged(take recoveries: List<Recovery>) -> List<Recovery> {
  recoveries.sort_by_int(recovery => recovery.ticks)
  var distinct = List<Recovery>()
  for recovery in recoveries {
    if edit distinct.last() is some(last) and last.ticks == recovery.ticks {
      last.trials += recovery.trials
    } else {
      distinct.push(recovery)
    }
  }

  distinct
}

fn add_up(outcomes: [Outcome]) -> Totals {
  claim result.requests == outcomes.sum(outcome => outcome.requests)
  claim result.requests == result.served + result.abandoned + result.waiting

  var totals = Totals {}
  for outcome in outcomes {
    totals.requests += outcome.requests
    totals.served += outcome.served
    totals.abandoned += outcome.abandoned
    totals.waiting += outcome.waiting
    totals.attempts += outcome.attempts
    totals.wasted += outcome.wasted
  }

  totals
}

fn add_up_batches(batches: [Summary]) -> Totals {
  claim result.requests == batches.sum(batch => batch.totals.requests)
  claim result.requests == result.served + result.abandoned + result.waiting

  var totals = Totals {}
  for batch in batches {
    totals.requests += batch.totals.requests
    totals.served += batch.totals.served
    totals.abandoned += batch.totals.abandoned
    totals.waiting += batch.totals.waiting
    totals.attempts += batch.totals.attempts
    totals.wasted += batch.totals.wasted
  }

  totals
}

pub fn Summary.recovered(self) -> Int { @recoveries.sum(recovery => recovery.trials) }

// The time by which this share of all the trials had recovered, or none if too few ever did.
// Leaving out the trials that didn't would flatter the worst policies most.
pub fn Summary.recovery_percentile(self, percent: Int) -> Ticks? {
  require 1 <= percent <= 100

  var wanted = (@trials * percent).ceil_div(100)
  for recovery in @recoveries {
    wanted -= recovery.trials
    if wanted <= 0 { return recovery.ticks }
  }

  none
}
