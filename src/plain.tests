// The expected counts here were worked out by hand.
import ./samples { per_tick }
import ./scenario { Budget }

// Ten requests a tick for 20 ticks, with the service down for the first three.
fn small_outage(capacity: Int) -> Scenario {
  Scenario {
    ticks: 20,
    traffic: per_tick(10),
    capacity: per_tick(capacity),
    shortest_outage: 3,
    longest_outage: 3,
  }
}

fn run_once(scenario: Scenario, policy: Policy) -> Outcome { run(scenario, policy, Dice.new(1, 0)) }

test "patient callers are all served once the backlog drains" {
  // The backlog of 30 shrinks by 10 a tick, and is gone in the third tick after the outage.
  expect run_once(small_outage(20), Policy { timeout: 10 }) == Outcome {
    requests: 200,
    served: 200,
    abandoned: 0,
    waiting: 0,
    attempts: 200,
    wasted: 0,
    recovery: 3,
  }
}

test "the service wastes work on callers who have timed out" {
  // Tick 3 is spent on stale attempts, so its own time out too. Tick 4 has room for none of its
  // own either, and tick 5 catches up.
  expect run_once(small_outage(20), Policy { timeout: 1 }) == Outcome {
    requests: 200,
    served: 150,
    abandoned: 50,
    waiting: 0,
    attempts: 200,
    wasted: 50,
    recovery: 3,
  }
}

test "one retry each keeps a service down that would have recovered" {
  // From tick 1 on, 20 attempts arrive in each tick, so the stale ones never run out.
  expect run_once(small_outage(20), Policy { timeout: 1, delays: [Window.exactly(0)] }) == Outcome {
    requests: 200,
    served: 0,
    abandoned: 190,
    waiting: 10,
    attempts: 390,
    wasted: 340,
    recovery: none,
  }
}

test "a full queue refuses attempts, which costs the service nothing" {
  // The 30 that were refused come back in ticks 5 to 7.
  scenario = Scenario { ..small_outage(20), queue_limit: 0 }
  expect run_once(scenario, Policy { timeout: 1, delays: [Window.exactly(5)] }) == Outcome {
    requests: 200,
    served: 200,
    abandoned: 0,
    waiting: 0,
    attempts: 230,
    wasted: 0,
    recovery: 0,
  }
}

test "a service that's only slowed down keeps serving" {
  scenario = Scenario { ..small_outage(20), queue_limit: 0, outage_capacity: per_tick(4) }
  expect run_once(scenario, Policy { timeout: 1 }).abandoned == 18
}

test "a trial hasn't recovered while retries are still waiting" {
  scenario = Scenario { ..small_outage(20), queue_limit: 0 }
  outcome = run_once(scenario, Policy { timeout: 1, delays: [Window.exactly(18)] })
  expect outcome.waiting == 10 and outcome.recovery is none
}

test "a trial hasn't recovered while its queue hasn't drained, even if nothing failed" {
  outcome = run_once(small_outage(10), Policy { timeout: 10 })
  expect outcome.abandoned == 0 and outcome.waiting == 30 and outcome.recovery is none
}

test "a trial has to stay healthy for the whole settling time" {
  // The queue is first empty as tick 5 ends, which leaves 14 ticks.
  policy = Policy { timeout: 10 }
  expect run_once(Scenario { ..small_outage(20), settle: 14 }, policy).recovery == 3
  expect run_once(Scenario { ..small_outage(20), settle: 15 }, policy).recovery is none
}

test "with no time to settle, a trial still has to end with a healthy tick" {
  scenario = Scenario { ..small_outage(20), queue_limit: 0 }
  expect run_once(Scenario { ..scenario, ticks: 3 }, Policy { timeout: 1 }).recovery is none
  expect run_once(Scenario { ..scenario, ticks: 4 }, Policy { timeout: 1 }).recovery == 0
}

test "a herd with no outage takes until it's been worked off" {
  scenario = Scenario { ..small_outage(20), shortest_outage: 0, longest_outage: 0 }
  (herd, ticks) = each((0, 1), (10, 1), (11, 2), (50, 5))
  expect run_once(Scenario { ..scenario, herd }, Policy { timeout: 10 }).recovery == ticks
}

test "retries that swamp the service again undo its recovery" {
  // The herd is refused in tick 0 and comes back in tick 10, when most of it is refused for good.
  // New requests that it crowds out are served in tick 20.
  scenario = Scenario { ..small_outage(20), ticks: 30, queue_limit: 0, herd: 100 }
  expect run_once(scenario, Policy { timeout: 1, delays: [Window.exactly(10)] }).recovery == 8
}

test "no attempt number is favored when some have to be chosen" {
  var chosen = [0; 3]
  for tick in 0..2000 {
    for attempt, count in choose([70, 20, 10], 30, Dice.new(1, 0), tick, :refusals) {
      chosen[attempt] += count
    }
  }

  expect chosen.sum() == 60_000
  for attempt, fair in [42_000, 12_000, 6000] { expect (chosen[attempt] - fair).abs() < fair / 10 }
}

// How many retries come due in each of the first eight ticks, if `count` fail in tick 0.
fn scheduled(failure: Failure, count: Count, window: Window, dice: Dice) -> List<Int> {
  policy = Policy { timeout: 1, delays: [window] }
  var trial = Trial { scenario: small_outage(20), policy, dice, outage_end: 3 }
  trial.schedule(0, failure, 0, count, window)
  List.filled_by(8, tick => trial.due.get((tick, 1)) else 0)
}

test "jitter spreads retries evenly over their window, and loses none" (count: u32, dice: Dice) {
  due = scheduled(:timeout, count, Window { shortest: 2, longest: 5 }, dice)
  expect due[3..7].sum() == count and due.sum() == count
  expect due[3..7].all(share => count / 4 <= share <= count / 4 + 1)
}

test "a refusal's retry comes a tick sooner than a timeout's, but not in its own tick" (
  dice: Dice,
) {
  window = Window { shortest: 0, longest: 3 }
  expect scheduled(:timeout, 8, window, dice) == [0, 2, 2, 2, 2, 0, 0, 0]
  expect scheduled(:refusal, 8, window, dice) == [0, 4, 2, 2, 0, 0, 0, 0]
}

test "a lone retry is equally likely to get each delay" {
  var seen = [0; 8]
  for trial in 0..2000 {
    due = scheduled(:timeout, 1, Window { shortest: 2, longest: 5 }, Dice.new(1, u32(trial)))
    for tick, count in due { seen[tick] += count }
  }

  expect seen[3..7].all(count => 430 < count < 570)
}

test "jitter lets a herd through that a fixed delay doesn't" {
  scenario = Scenario { ..small_outage(20), ticks: 60, queue_limit: 0, herd: 100 }
  together = Policy { timeout: 1, delays: [Window.exactly(20)] }
  apart = Policy { timeout: 1, delays: [Window { shortest: 10, longest: 30 }] }
  expect run_once(scenario, together).abandoned >= 90
  expect run_once(scenario, apart).abandoned == 0
}

fn retries_granted(scenario: Scenario, budget: Budget) -> Int {
  outcome = run_once(scenario, Policy { timeout: 1, delays: [Window.exactly(0)], budget })
  outcome.attempts - outcome.requests
}

test "a budget grants its reserve, and then its share of new requests" {
  // Ten requests are refused in each of the outage's three ticks.
  scenario = Scenario { ..small_outage(20), queue_limit: 0 }
  expect retries_granted(scenario, Budget { percent: 0 }) == 0
  expect retries_granted(scenario, Budget { percent: 0, reserve: 14 }) == 14
  expect retries_granted(scenario, Budget { percent: 20 }) == 6
  expect retries_granted(scenario, Budget { percent: 20, reserve: 14 }) == 20
  expect retries_granted(scenario, Budget { percent: 100 }) == 30
}

test "parts of a retry add up" {
  scenario = Scenario { ..small_outage(20), queue_limit: 0 }
  expect retries_granted(scenario, Budget { percent: 4 }) == 1
}

test "a budget can't be saved up beyond its reserve" {
  // Nothing fails until the first ten requests time out, in tick 9.
  scenario = Scenario { ..small_outage(20), ticks: 11, shortest_outage: 11, longest_outage: 11 }
  budget = Budget { percent: 20, reserve: 3 }
  outcome = run_once(scenario, Policy { timeout: 10, delays: [Window.exactly(0)], budget })
  expect outcome.attempts - outcome.requests == 5
}

test "a budget lets a service recover that retries keep down" {
  policy = Policy { timeout: 1, delays: [Window.exactly(0)], budget: Budget { percent: 10 } }
  expect run_once(small_outage(20), policy).recovery is not none
}
