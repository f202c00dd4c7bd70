// What a summary adds up, for an outcome, a model and the summary itself.
part of summary

pub spec type Measure =
  | trials
  | requests
  | served
  | abandoned
  | waiting
  | attempts
  | wasted
  | within(Ticks)  // the trials that recovered in this time or less

pub spec fn Summary.measure(self, measure: Measure) -> Int {
  match measure {
    :trials => @trials
    :requests => @totals.requests
    :served => @totals.served
    :abandoned => @totals.abandoned
    :waiting => @totals.waiting
    :attempts => @totals.attempts
    :wasted => @totals.wasted
    :within(most) => within(@recoveries, most)
  }
}

pub spec fn of_outcome(outcome: Outcome, measure: Measure) -> Int {
  match measure {
    :trials => 1
    :requests => outcome.requests
    :served => outcome.served
    :abandoned => outcome.abandoned
    :waiting => outcome.waiting
    :attempts => outcome.attempts
    :wasted => outcome.wasted
    :within(most) => if outcome.recovery is some(ticks) and ticks <= most { 1 } else { 0 }
  }
}

pub spec fn of_model(model: Model, measure: Measure) -> Int {
  opaque

  sums = model.sums(model.scenario.ticks)
  match measure {
    :trials => 1
    :requests => sums.requests
    :served => sums.served
    :abandoned => sums.abandoned
    :waiting => model.waiting(model.scenario.ticks)
    :attempts => sums.attempts
    :wasted => sums.worked - sums.served
    :within(most) => if model.recovery() is some(ticks) and ticks <= most { 1 } else { 0 }
  }
}

pub proof fn measures_alike(outcomes: [Outcome], trials: [Model], measure: Measure) {
  require outcomes.size == trials.size, every at, trial in trials { trial.ends_in(outcomes[at]) }
  claim outcomes.sum(outcome => of_outcome(outcome, measure))
    == trials.sum(trial => of_model(trial, measure))

  if trials.size > 0 {
    last = trials.size - 1
    measures_alike(outcomes[..last], trials[..last], measure)
  }
}

// A summary of some trials is safe exactly if each of them recovered.
pub proof fn Summary.judges(self, trials: [Model]) {
  require @is_of(trials)
  claim @trials == trials.size
  claim (@verdict is :safe) == every trial in trials { trial.recovery() is not none }

  prove @measure(:trials) == trials.sum(trial => of_model(trial, :trials))
  prove @measure(:within(max_ticks)) == trials.sum(trial => of_model(trial, :within(max_ticks)))

  counts_recovered(trials)
}

proof fn counts_recovered(trials: [Model]) {
  spec recovered = trials.sum(trial => of_model(trial, :within(max_ticks)))
  claim trials.sum(trial => of_model(trial, :trials)) == trials.size and recovered <= trials.size
  claim (recovered == trials.size) == every trial in trials { trial.recovery() is not none }

  if trials.last() is some(last) {
    counts_recovered(trials[..trials.size - 1])
    drains_in_time(last, last.scenario.ticks)
  }
}

proof fn drains_in_time(model: Model, tick: Ticks) {
  claim if model.progress(tick).drained_at is some(drained) { drained <= tick }

  if tick > model.start { drains_in_time(model, tick - 1) }
}

spec fn within(recoveries: [Recovery], most: Int) -> Int {
  recoveries.sum(recovery => if recovery.ticks <= most { recovery.trials } else { 0 })
}

spec fn is_in_order(recoveries: [Recovery]) -> Bool {
  every later in 0..recoveries.size {
    every earlier in 0..later { recoveries[earlier].ticks < recoveries[later].ticks }
  }
}

proof fn splits(recoveries: [Recovery], at: Int, ticks: Ticks) {
  require is_in_order(recoveries), 0 <= at < recoveries.size
  claim if ticks < recoveries[at].ticks {
    within(recoveries, ticks) <= within(recoveries[..at], max_ticks)
  } else {
    within(recoveries, ticks) >= within(recoveries[..at + 1], max_ticks)
  }
}
