// Why no count is too large for a lane, if `fits` says so.
part of fits

pub spec fn is_fit(scenario: Scenario, policy: Policy) -> Bool {
  opaque

  fits(scenario, policy)
}

spec fn busiest_of(scenario: Scenario) -> Int {
  2 * scenario.traffic.per_100k_ticks.ceil_div(100_000)
}

// Its backlog is no more than the requests before it could have made.
pub spec fn is_fitting(model: Model) -> Bool {
  opaque

  earlier = if model.start == 0 {
    0
  } else {
    model.scenario.herd + busiest_of(model.scenario) * model.start
  }

  is_fit(model.scenario, model.policy) and model.backlog <= model.limit() * earlier
}

proof fn requests_are_few(model: Model, from: Int, to: Int) {
  require model.start <= from <= to <= max_ticks
  decreases to - from
  claim model.total(:sent, 0, to) - model.total(:sent, 0, from)
    <= busiest_of(model.scenario) * (to - from)
      + if from == 0 < to { model.scenario.herd } else { 0 }

  if from < to { requests_are_few(model, from, to - 1) }
}

pub proof fn block_fits(model: Model, first: Ticks, last: Ticks) {
  require is_fitting(model),
    model.start <= first <= last <= min(first + block, model.scenario.ticks)
  claim model.load(first, last) <= most_stale
  claim model.sums(last).requests - model.sums(first).requests + model.waiting(first) <= most_stale

  (scenario, policy) = (model.scenario, model.policy)
  unfold is_fit(scenario, policy)
  storm.lifetime_is_lead(scenario, policy)
  model.stays_small(first, last)
  from = max(first + 1 - policy.lifetime(), model.start)
  requests_are_few(model, from, last)
  span = min(policy.lifetime() + block, max(scenario.ticks, 1))
  prove busiest_of(scenario) * (last - from) <= busiest_of(scenario) * span
  most = scenario.herd + busiest_of(scenario) * span
  prove model.recent(first, last) <= most and most * model.limit() <= most_stale
}

pub proof fn backlog_is_small(model: Model, tick: Ticks, later: Ticks) {
  require is_fitting(model), model.start <= tick <= later, later > 0
  claim model.queued(tick)
    <= model.limit() * (model.scenario.herd + busiest_of(model.scenario) * later)

  model.begins()
  model.stays_small(model.start, tick)
  requests_are_few(model, model.start, tick)
  queue_is_sent(model, tick)
  busiest = busiest_of(model.scenario)
  earlier = if model.start == 0 { 0 } else { model.scenario.herd + busiest * model.start }
  prove earlier + model.recent(model.start, tick) <= model.scenario.herd + busiest * later
}

proof fn queue_is_sent(model: Model, tick: Ticks) {
  require model.start <= tick
  claim model.queued(tick) <= model.backlog + model.sums(tick).attempts

  if tick > model.start { queue_is_sent(model, tick - 1) }
}

pub proof fn backlog_fits(model: Model, tick: Ticks) {
  require is_fitting(model), model.start <= tick <= model.scenario.ticks, tick > 0
  claim queue.can_set_aside(model, tick)

  model.refuses(tick)
  backlog_is_small(model, tick, model.scenario.ticks)
}

pub proof fn credit_fits(model: Model, tick: Ticks) {
  require is_fitting(model)
  claim if model.policy.budget is some(budget) {
    model.credit(tick) + model.fresh(tick) * budget.percent <= u32.max_value()
      and budget.most_kept() <= u32.max_value()
  }
}

// A block's new requests fit in a lane, which doesn't depend on the policy.
pub spec fn arrivals_fit(scenario: Scenario) -> Bool {
  scenario.herd + busiest_of(scenario) * min(block, max(scenario.ticks, 1)) <= most_stale
}

pub proof fn fits_arrivals(scenario: Scenario, policy: Policy) {
  require is_fit(scenario, policy)
  claim arrivals_fit(scenario)
}

pub proof fn block_arrives(scenario: Scenario, dice: Dice, first: Ticks, last: Ticks) {
  require arrivals_fit(scenario), first <= last <= min(first + block, scenario.ticks)
  claim 0
    <= dice.requests_before(scenario, last) - dice.requests_before(scenario, first)
    <= most_stale

  model = Model { scenario, policy: Policy { timeout: 1 }, dice }
  model.counts_requests(first)
  model.counts_requests(last)
  model.balances(first)
  model.balances(last)
  requests_are_few(model, first, last)
}
