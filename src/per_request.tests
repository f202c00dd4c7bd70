// A model that keeps a record for every request, where the simulators keep only counts. So it can
// see whether any one request is counted twice or tried too often. Of the program's code it uses
// only the dice and the scenario's rates, so that it meets the same outage and the same traffic.
import ./dice { Dice, Purpose }
import ./plain
import ./samples
import ./scenario { Outcome, Policy, Scenario }
import ./timeline { Period }

type State = due(Int) | queued | served | abandoned

data Request { state: State, tries: Int = 0 }

// `caller` is the request's position. An attempt stays in the queue after its caller gives up.
data Attempt { caller: Int, sent_at: Int, has_timed_out: Bool = false }

// What each tick left behind.
data Health { had_trouble: Bool, has_backlog: Bool, has_retries: Bool }

data World {
  scenario: Scenario,
  policy: Policy,
  dice: Dice,
  credit: Int,
  requests: List<Request> = [],
  queue: List<Attempt> = [],
  admitted: List<List<Int>> = [],  // the callers who joined the queue in each tick
  wasted: Int = 0,
  history: List<Health> = [],
}

fn World.new(scenario: Scenario, policy: Policy, dice: Dice) -> World {
  World { scenario, policy, dice, credit: 100 * (policy.budget?.reserve else 0) }
}

fn follow(scenario: Scenario, policy: Policy, dice: Dice) -> World {
  var world = World.new(scenario, policy, dice)
  for tick in 0..scenario.ticks { world.step(tick) }
  world
}

fn World.step(edit self, tick: Int) {
  is_down = tick < @dice.outage_length(@scenario)
  capacity = (if is_down { @scenario.outage_capacity } else { @scenario.capacity }).at(tick)

  arrivals = @scenario.arrivals(tick)
  fresh = arrivals.fewest + @dice.below(arrivals.choices, tick, :arrivals)
  for _ in 0..fresh { @requests.push(Request { state: :due(tick) }) }

  refused = @send(tick, capacity)
  for _ in 0..min(capacity, @queue.size) {
    attempt = @queue.remove(0)
    if attempt.has_timed_out { @wasted += 1 } else { @requests[attempt.caller].state = :served }
  }

  late = @time_out(tick)
  @credit += fresh * (@policy.budget?.percent else 0)
  @retry(tick, refused, failed_at: tick)
  @retry(tick, late, failed_at: tick + 1)
  @credit = min(@credit, 100 * (@policy.budget?.reserve else 0) + 99)
  @history.push(Health {
    had_trouble: is_down or not refused.is_empty() or not late.is_empty(),
    has_backlog: not @queue.is_empty(),
    has_retries: @requests.any(request => request.state is :due(_)),
  })
}

// Sends every request that's due, and returns the ones that the queue refuses.
fn World.send(edit self, tick: Int, capacity: Int) -> List<Int> {
  var sent = List<Int>()
  for caller, edit request in @requests {
    if request.state != :due(tick) { continue }
    request = Request { state: :queued, tries: request.tries + 1 }
    sent.push(caller)
  }

  room = if @scenario.queue_limit is some(limit) {
    limit + capacity - @queue.size
  } else {
    sent.size
  }

  refused = @choose(sent, max(sent.size - room, 0), tick, :refusals)
  sent.retain(caller => not refused.has(caller))
  for caller in sent { @queue.push(Attempt { caller, sent_at: tick }) }
  @admitted.push(sent)
  refused
}

// The attempts of one tick have no order among themselves, so it's only at their deadline that the
// dice say which of them were the ones to be served.
fn World.time_out(edit self, tick: Int) -> List<Int> {
  var missed = 0
  for edit attempt in @queue {
    if attempt.sent_at + @policy.timeout - 1 == tick {
      attempt.has_timed_out = true
      missed += 1
    }
  }

  batch = @admitted.get(tick + 1 - @policy.timeout) else return []
  for caller in batch { @requests[caller].state = :served }
  @choose(batch, missed, tick, :timeouts)
}

// A refusal happens as its tick begins, and a timeout as it ends, which is when the next begins.
fn World.retry(edit self, tick: Int, failed: [Int], failed_at: Int) {
  for caller in failed { @requests[caller].state = :abandoned }
  var hopeful = failed.filter(caller => @requests[caller].tries <= @policy.delays.size)

  if @policy.budget is not none {
    denied = @choose(hopeful, max(hopeful.size - @credit / 100, 0), tick, :budget)
    hopeful.retain(caller => not denied.has(caller))
    @credit -= 100 * hopeful.size
  }

  for retry, window in @policy.delays {
    group = hopeful.filter(caller => @requests[caller].tries == retry + 1)
    width = window.longest - window.shortest + 1
    phase = @dice.below(width, tick, :jitter(retry))
    for place, caller in group {
      delay = window.shortest + ((place + 1) * width - phase - 1) / group.size
      expect window.shortest <= delay <= window.longest
      @requests[caller].state = :due(max(failed_at + delay, tick + 1))
    }
  }
}

fn World.choose(self, callers: [Int], wanted: Int, tick: Int, purpose: Purpose) -> List<Int> {
  circle = callers.sorted_by(caller => @requests[caller].tries)
  start = @dice.below(circle.size, tick, purpose)
  List.filled_by(wanted, i => circle[(start + i) % circle.size])
}

fn World.outcome(self) -> Outcome {
  Outcome {
    requests: @requests.size,
    served: @requests.count(request => request.state is :served),
    abandoned: @requests.count(request => request.state is :abandoned),
    waiting: @requests.count(request => request.state is :queued | :due(_)),
    attempts: @requests.sum(request => request.tries),
    wasted: @wasted,
    recovery: @recovery(),
  }
}

fn World.recovery(self) -> Int? {
  calm_from = (@history.find_last_where(health => health.had_trouble) else -1) + 1

  // What a tick left behind is how things stand as the next one begins.
  first = max(calm_from, 1)
  calm = @history[first - 1..]
  drained = first + try calm.find_where(health => not health.has_backlog)
  cleared = first + try calm.find_where(health => not health.has_backlog and not health.has_retries)
  if @history.size - cleared < max(@scenario.settle, 1) { return none }
  drained - @dice.outage_length(@scenario)
}

test "the plain run counts what happens to each request" (seed: u64) {
  (scenario, policy) = samples.sample(seed)
  dice = Dice.new(seed, 0)
  world = follow(scenario, policy, dice)
  expect plain.run(scenario, policy, dice) == world.outcome()
  expect world.requests.all(request => 1 <= request.tries <= policy.delays.size + 1)
}

test "each period has what happened to the requests during it" (seed: u64) {
  (scenario, policy) = samples.sample(seed)
  dice = Dice.new(seed, 0)
  length = each(1, 7, Int.max_value())

  var world = World.new(scenario, policy, dice)
  var periods = List<Period>(), before = world.outcome()
  for tick in 0..scenario.ticks {
    world.step(tick)
    if (tick + 1) % length != 0 and tick + 1 < scenario.ticks { continue }

    now = world.outcome()
    periods.push(Period {
      until: tick + 1,
      requests: now.requests - before.requests,
      served: now.served - before.served,
      abandoned: now.abandoned - before.abandoned,
      waiting: now.waiting,
      attempts: now.attempts - before.attempts,
      wasted: now.wasted - before.wasted,
      backlog: world.queue.size,
    })

    before = now
  }

  watched = plain.run_in_periods(scenario, policy, dice, length)
  expect watched.periods == periods and watched.recovery == world.recovery()
}

test "retries stay within the budget" (seed: u64) {
  (scenario, policy) = samples.sample(seed)
  budget = policy.budget else return
  outcome = plain.run(scenario, policy, Dice.new(seed, 0))
  retries = outcome.attempts - outcome.requests
  expect retries <= budget.reserve + outcome.requests * budget.percent / 100
}

test "every policy meets the same traffic" (seed: u64, other_seed: u64) {
  (scenario, policy) = samples.sample(seed)
  (_, other) = samples.sample(other_seed)
  dice = Dice.new(seed, 0)
  expect plain.run(scenario, policy, dice).requests == plain.run(scenario, other, dice).requests
}
