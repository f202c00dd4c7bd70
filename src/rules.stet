// The rules in NOTES.md, proved of a trial's equations. So they hold whichever engine runs it.
//
// That the engines follow the equations is claimed in `plain.run` and `vector.Plan.run`, and that
// the verdict follows from the trials in `trials.run`.
import ./dice { Dice }
import ./model { Model }
import ./recovery { Pulse, is_recovery }
import ./scenario { Failure, Policy, Scenario, Ticks }
import ./shares
import ./summary { of_model }
import ./timeline { Timeline, end_of }

// The requests that aren't served or abandoned are all in the queue, or waiting to retry.
pub proof fn requests_are_counted_once(trial: Model, tick: Ticks) {
  spec sums = trial.sums(tick)
  spec retrying = trial.all_scheduled(trial.limit(), tick)
  claim sums.requests == sums.served + sums.abandoned + trial.live(tick) + retrying
  claim trial.live(tick) >= 0 and retrying >= 0

  trial.waits(tick)
}

// Each retry follows an attempt of its own that failed, and there's none after the last number.
pub proof fn attempts_are_limited(trial: Model, tick: Ticks) {
  require trial.start <= tick

  spec limit = trial.policy.delays.size + 1
  claim trial.sent(tick).size == limit
  claim every attempt in 1..limit {
    trial.total(:sent, attempt, tick) <= trial.total(:retried, attempt - 1, tick)
      and trial.retried(tick)[attempt - 1] <= trial.failed(tick)[attempt - 1]
      and trial.total(:sent, attempt, tick) <= trial.total(:sent, attempt - 1, tick)
  } by {
    trial.is_in_order(attempt - 1, tick)
  }

  claim trial.sums(tick).attempts <= limit * trial.sums(tick).requests

  trial.begins()
  trial.stays_small(trial.start, tick)
  trial.balances(tick)
}

// Without jitter, a refused request is sent again exactly its delay later, or in the next tick if
// that's zero. A timeout comes as its tick ends, so its delay counts from the next. Only a budget
// can keep one from being sent, and those that it grants are on time too.
pub proof fn retries_are_on_time(trial: Model, retry: Int, tick: Ticks) {
  require 0 <= retry < trial.policy.delays.size, trial.policy.delays[retry].width() == 1

  spec delay = trial.policy.delays[retry].shortest
  spec due = trial.refused(tick - max(delay, 1))[retry] + trial.late(tick - 1 - delay)[retry]
  claim trial.sent(tick)[retry + 1] <= due
  claim if trial.policy.budget is none { trial.sent(tick)[retry + 1] == due }
  claim trial.sent(tick)[retry + 1]
    == trial.retried_for(:refusal, tick - max(delay, 1))[retry]
      + trial.retried_for(:timeout, tick - 1 - delay)[retry]

  trial.sends_retries(retry, tick)
  waits_its_delay(trial, :refusal, retry, tick, tick)
  waits_its_delay(trial, :timeout, retry, tick, tick)
  grants_all(trial, :refusal, retry, tick - max(delay, 1))
  grants_all(trial, :timeout, retry, tick - 1 - delay)
}

proof fn waits_its_delay(trial: Model, failure: Failure, retry: Int, until: Int, tick: Int) {
  require 0 <= retry < trial.policy.delays.size, trial.policy.delays[retry].width() == 1

  spec failed_at = tick - failure.ticks_until_retry(trial.policy.delays[retry].shortest)
  claim trial.due_for(failure, retry, until, tick)
    == if failed_at < until { trial.retried_for(failure, failed_at)[retry] } else { 0 }

  if until > trial.start { waits_its_delay(trial, failure, retry, until - 1, tick) }
}

proof fn grants_all(trial: Model, failure: Failure, retry: Int, tick: Int) {
  require 0 <= retry < trial.policy.delays.size

  spec failed = trial.group(failure, tick)[retry]
  claim if tick < trial.start { failed == 0 }
  claim if trial.policy.budget is none { trial.retried_for(failure, tick)[retry] == failed }

  shares.is_whole(trial.retried_for(failure, tick), trial.hopeful(failure, tick))
}

spec fn all_granted(trial: Model, tick: Int) -> Int { trial.totals(:retried, trial.limit(), tick) }

// No stretch of ticks is granted more than it earns, besides the reserve and a part of one retry.
// Over a whole trial there's no such part, even counting the retries that are still to be sent.
pub proof fn retries_are_within_budget(trial: Model, first: Ticks, tick: Ticks) {
  require trial.start <= first <= tick

  spec sums = trial.sums(tick)
  claim if trial.policy.budget is some(budget) {
    100 * (all_granted(trial, tick) - all_granted(trial, first))
        < 100 * (budget.reserve + 1) + budget.percent * (sums.requests - trial.sums(first).requests)
      and 100 * (sums.attempts - sums.requests)
        <= 100 * budget.reserve + budget.percent * sums.requests
  }

  claim if trial.policy.budget is some(budget) {
    100 * (sums.attempts - sums.requests + trial.all_scheduled(trial.limit(), tick))
      <= 100 * budget.reserve + budget.percent * sums.requests
  }

  pays(trial, first, tick)
  trial.adds_all(trial.limit(), trial.start)
  trial.waits(tick)
  trial.balances(tick)
}

proof fn pays(trial: Model, first: Ticks, tick: Ticks) {
  require trial.start <= first <= tick
  claim if trial.policy.budget is some(budget) {
    100 * (all_granted(trial, tick) - all_granted(trial, first)) + trial.credit(tick)
      <= trial.credit(first)
        + budget.percent * (trial.sums(tick).requests - trial.sums(first).requests)
  }

  if tick > first {
    pays(trial, first, tick - 1)
    trial.steps(tick - 1)
    trial.adds_all(trial.limit(), tick - 1)
    unfold trial.credit(tick)
  }
}

pub proof fn policies_face_the_same(
  scenario: Scenario,
  dice: Dice,
  one: Policy,
  other: Policy,
  tick: Ticks,
) {
  spec first = Model { scenario, policy: one, dice }
  spec second = Model { scenario, policy: other, dice }
  claim first.outage_end() == second.outage_end() and first.capacity(tick) == second.capacity(tick)
  claim first.sent(tick)[0] == second.sent(tick)[0]
  claim first.sums(tick).requests == dice.requests_before(scenario, tick)
}

// From a trial's start to any tick, noise moves the number of requests by no more than its
// percentage of the usual number.
pub proof fn noise_is_within_its_share(trial: Model, tick: Ticks) {
  require trial.start == 0

  spec usual = trial.scenario.traffic.before(tick)
  spec herd = if tick > 0 { trial.scenario.herd } else { 0 }
  claim (trial.sums(tick).requests - herd - usual).abs() <= usual * trial.scenario.noise / 100

  if tick > 0 {
    noise_is_within_its_share(trial, tick - 1)
    trial.steps(tick - 1)
  }
}

spec fn history(trial: Model, ticks: Ticks) -> [Pulse] {
  claim result.size == ticks and every tick, pulse in result { pulse == trial.pulse(tick) }

  if ticks == 0 { [] } else { history(trial, ticks - 1) + [trial.pulse(ticks - 1)] }
}

// A trial is said to have recovered exactly if it did, and at the right time.
pub proof fn recovery_is_earned(trial: Model) {
  require trial.start == 0

  spec scenario = trial.scenario
  claim if trial.recovery() is some(time) {
    0 <= time and trial.outage_end() + time + scenario.settle <= scenario.ticks
  }

  claim is_recovery(
    trial.recovery(),
    history(trial, scenario.ticks),
    trial.outage_end(),
    scenario.settle,
  )

  tracks_progress(trial, scenario.ticks)
}

proof fn tracks_progress(trial: Model, tick: Ticks) {
  require trial.start == 0
  claim trial.progress(tick).has_followed(history(trial, tick))

  if tick > 0 { tracks_progress(trial, tick - 1) }
}

// The report never flatters a policy. This goes by a trial's own counts, and not by its pulses.
pub proof fn recovery_is_never_early(trial: Model) {
  require trial.start == 0

  // The backlog really is gone by the time that's reported.
  claim if trial.recovery() is some(time) { is_over_by(trial, trial.outage_end() + time) }

  // No request was left waiting, with all of `settle` still to come.
  claim if trial.recovery() is not none {
    any tick in 0..trial.scenario.ticks - trial.scenario.settle + 1 {
      is_over_by(trial, tick) and trial.waiting(tick) == 0
    }
  }

  recovery_is_earned(trial)
  tracks_progress(trial, trial.scenario.ticks)
  if trial.progress(trial.scenario.ticks).cleared_at is some(cleared) { trial.waits(cleared) }
}

// As this tick begins, any herd has come, the outage is over, the queue is empty, and the last
// attempt to fail has done so.
spec fn is_over_by(trial: Model, tick: Int) -> Bool {
  (tick > 0 or trial.scenario.herd == 0)
    and trial.outage_end() <= tick
    and trial.queued(tick) == 0
    and every later in tick..trial.scenario.ticks { trial.failed(later).sum() == 0 }
}

// A watched trial's rows add up to what the report counts for it.
pub proof fn rows_add_up(trial: Model, timeline: Timeline, length: Int) {
  require trial.start == 0, timeline.is_of(trial, length)

  spec rows = timeline.periods
  claim rows.sum(row => row.requests) == of_model(trial, :requests)
  claim rows.sum(row => row.served) == of_model(trial, :served)
  claim rows.sum(row => row.abandoned) == of_model(trial, :abandoned)
  claim rows.sum(row => row.attempts) == of_model(trial, :attempts)
  claim rows.sum(row => row.wasted) == of_model(trial, :wasted)
  claim (rows.last()?.waiting else 0) == of_model(trial, :waiting)

  adds_rows(trial, timeline, length, rows.size)
}

// At each row's end, the requests so far are served, abandoned, in the queue or waiting to retry.
pub proof fn rows_balance(trial: Model, timeline: Timeline, length: Int, at: Int) {
  require trial.start == 0, timeline.is_of(trial, length), 0 <= at < timeline.periods.size

  spec rows = timeline.periods[..at + 1]
  spec last = timeline.periods[at]
  claim rows.sum(row => row.requests)
    == rows.sum(row => row.served) + rows.sum(row => row.abandoned) + last.waiting
  claim last.waiting == trial.live(last.until) + trial.all_scheduled(trial.limit(), last.until)

  adds_rows(trial, timeline, length, at + 1)
  requests_are_counted_once(trial, last.until)
}

proof fn adds_rows(trial: Model, timeline: Timeline, length: Int, count: Int) {
  require trial.start == 0, timeline.is_of(trial, length), 0 <= count <= timeline.periods.size

  spec rows = timeline.periods[..count]
  spec sums = trial.sums(end_of(timeline.periods, count))
  claim rows.sum(row => row.requests) == sums.requests
  claim rows.sum(row => row.served) == sums.served
  claim rows.sum(row => row.abandoned) == sums.abandoned
  claim rows.sum(row => row.attempts) == sums.attempts
  claim rows.sum(row => row.wasted) == sums.worked - sums.served

  if count > 0 { adds_rows(trial, timeline, length, count - 1) }
}
