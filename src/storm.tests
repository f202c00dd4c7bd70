import ./dice { Dice }
import ./plain
import ./scenario { Budget, Rate, Window }

// The herd has all timed out, and nothing has been served, by the end of the outage.
fn after_a_herd(herd: Int) -> Scenario {
  Scenario {
    ticks: 100,
    traffic: Rate { per_100k_ticks: 600_000 },
    herd,
    capacity: Rate { per_100k_ticks: 1_000_000 },
    shortest_outage: 2,
    longest_outage: 2,
  }
}

fn storm_of(scenario: Scenario, policy: Policy) -> Storm? {
  Storm.of(scenario, Timetable.new(scenario), policy)
}

test "the service gains on a storm until its retries have begun to time out" {
  // It gains 10 a tick for 2 ticks, and then 4 a tick for 22.
  policy = Policy { timeout: 2, delays: [Window.exactly(20)] }
  expect storm_of(after_a_herd(0), policy) == Storm { backlog: 108, resume: 64 }
}

test "a service with more than that backlog never serves another request" {
  policy = Policy { timeout: 2, delays: [Window.exactly(20)] }
  expect plain.run(after_a_herd(109), policy, Dice.new(1, 0)).served == 0
  expect plain.run(after_a_herd(50), policy, Dice.new(1, 0)).served > 0
}

test "without retries it gains until the end" {
  expect storm_of(after_a_herd(0), Policy { timeout: 2 })?.backlog == 412
}

test "nothing is skipped with a queue limit, a budget, or a request that can outlast the run" {
  expect storm_of(Scenario { ..after_a_herd(0), queue_limit: 500 }, Policy { timeout: 2 }) is none
  expect storm_of(after_a_herd(0), Policy { timeout: 2, budget: Budget { percent: 10 } }) is none
  expect storm_of(after_a_herd(0), Policy { timeout: 101 }) is none
}
