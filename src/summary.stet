// Adds up a policy's trials, and judges it.
import ./scenario { Outcome, Ticks }

pub type Verdict = safe | unsafe

// The sums over a million trials may not fit in an Int.
pub data Totals {
  requests: i128 = 0,
  served: i128 = 0,
  abandoned: i128 = 0,
  waiting: i128 = 0,
  attempts: i128 = 0,
  wasted: i128 = 0,
}

pub type Summary {
  pub readonly trials: Int,
  pub readonly totals: Totals,
  pub readonly verdict: Verdict,
  recoveries: List<Ticks>,  // of the trials that recovered, quickest first
}

pub fn summarize(outcomes: [Outcome]) -> Summary {
  require not outcomes.is_empty()
  claim (result.verdict is :safe) == every outcome in outcomes { outcome.recovery is not none }

  Summary {
    trials: outcomes.size,
    totals: add_up(outcomes),
    verdict: if outcomes.all(outcome => outcome.recovery is not none) { :safe } else { :unsafe },
    recoveries: outcomes.filter_map(outcome => outcome.recovery).sorted(),
  }
}

fn add_up(outcomes: [Outcome]) -> Totals {
  claim result.requests == outcomes.sum(outcome => outcome.requests)
  claim result.requests == result.served + result.abandoned + result.waiting

  var totals = Totals {}
  for outcome in outcomes {
    totals.requests += outcome.requests
    totals.served += outcome.served
    totals.abandoned += outcome.abandoned
    totals.waiting += outcome.waiting
    totals.attempts += outcome.attempts
    totals.wasted += outcome.wasted
  }

  totals
}

pub fn Summary.recovered(self) -> Int { @recoveries.size }

// The time by which this share of all the trials had recovered, or none if too few ever did.
// Leaving out the trials that didn't would flatter the worst policies most.
pub fn Summary.recovery_percentile(self, percent: Int) -> Ticks? {
  require 1 <= percent <= 100

  @recoveries.get((@trials * percent).ceil_div(100) - 1)
}
