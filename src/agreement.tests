import random
import ./rows { block }
import ./samples { named, per_tick }
import ./scenario { Budget, Rate, Window }
import ./storm { Storm }
import ./summary
import ./trials
import ./vector { most_short }

pub fn dice_from(seed: u64) -> [Dice; lanes] {
  var dice = [Dice { key: 0 }; lanes]
  for k in 0..lanes { dice[k] = Dice.new(seed, u32(k)) }
  dice
}

fn expect_agreement(scenario: Scenario, policy: Policy, seed: u64) {
  dice = dice_from(seed)
  expected = plainly(scenario, policy, dice)
  if fits(scenario, policy) {
    expect in_lanes(scenario, policy, dice) == expected

    length = 1 + Int(seed % 3)
    expect Plan.new(scenario, Timetable.new(scenario), policy).watch(dice[0], length)
      == plain.run_in_periods(scenario, policy, dice[0], length)
  } else {
    expect trials.run(scenario, [named(policy)], seed, lanes, :vector)
      == [summary.summarize(expected)]
  }
}

test "every lane matches a plain run with the same seed" (seed: u64) {
  (scenario, policy) = samples.sample(seed)
  expect fits(scenario, policy)
  expect_agreement(scenario, policy, seed)
}

// Scales a sample's counts up, and leaves its times alone.
fn scaled(scenario: Scenario, policy: Policy, factor: Int) -> (Scenario, Policy) {
  larger = Scenario {
    ..scenario,
    traffic: Rate { per_100k_ticks: scenario.traffic.per_100k_ticks * factor },
    capacity: Rate { per_100k_ticks: scenario.capacity.per_100k_ticks * factor },
    outage_capacity: Rate { per_100k_ticks: scenario.outage_capacity.per_100k_ticks * factor },
    herd: scenario.herd * factor,
    queue_limit: scenario.queue_limit.map(limit => limit * factor),
  }

  budget = policy.budget.map(budget => Budget { ..budget, reserve: budget.reserve * factor })
  (larger, Policy { ..policy, budget })
}

test "the lanes match at the largest counts that fit in them, and beyond" (seed: u64) {
  (scenario, policy) = samples.sample(seed)
  var factor = 0
  for bit in reverse 0..24 {
    (larger, its_policy) = scaled(scenario, policy, factor + (1 << bit))
    if fits(larger, its_policy) { factor += 1 << bit }
  }

  (largest, its_policy) = scaled(scenario, policy, min(factor * each(1, 16), 1 << 24))
  expect_agreement(largest, its_policy, seed)
}

fn herd_of(herd: Int) -> Scenario {
  Scenario {
    ticks: 12,
    traffic: per_tick(0),
    herd,
    capacity: per_tick(300_000_000),
    queue_limit: 100_000_000,
    shortest_outage: 1,
    longest_outage: 4,
  }
}

test "the lanes match for the largest herd" {
  policy = Policy { timeout: 2, delays: [Window { shortest: 0, longest: 2 }] }
  expect fits(herd_of(1_000_000_000), policy)
  expect_agreement(herd_of(1_000_000_000), policy, 1)
}

test "the lanes match when the capacity or the credit is too large for one" {
  policy = Policy { timeout: 2, delays: [Window.exactly(1)] }
  expect_agreement(Scenario { ..herd_of(50), capacity: per_tick(1 << 32) }, policy, 1)

  budget = Budget { percent: 10, reserve: each(42_949_666, 42_949_667, 42_949_673, 1_000_000_000) }
  expect_agreement(herd_of(50), Policy { ..policy, budget }, 1)
}

test "the lanes match when the timeout is as long as the run" {
  scenario = Scenario { ..herd_of(50), shortest_outage: 9, longest_outage: 14 }
  expect_agreement(scenario, Policy { timeout: each(11, 12, 13, 14, 100_000) }, 1)
}

test "the lanes match with the most attempts" {
  scenario = Scenario { ..herd_of(5), ticks: 160, queue_limit: 0, longest_outage: 300 }
  policy = Policy { timeout: 1, delays: List.filled(99, Window { shortest: 0, longest: 1 }) }
  expect_agreement(scenario, policy, 1)
}

// Ten million requests a tick. The service is down until they've made a backlog of five billion.
fn large_service(queue_limit: Int?) -> Scenario {
  Scenario {
    ticks: 800,
    traffic: per_tick(10_000_000),
    noise: 10,
    capacity: per_tick(33_000_000),
    queue_limit,
    shortest_outage: 480,
    longest_outage: 520,
  }
}

test "the lanes match when a trial's totals and its backlog are too large for one" {
  scenario = large_service(each(none, 1_000_000_000))
  policy = Policy { timeout: 2 }
  expect fits(scenario, policy)
  expect_agreement(scenario, policy, 1)
}

test "the lanes match when the service could clear all of a lane's backlog in one block" {
  scenario = Scenario { ..large_service(none), capacity: per_tick(each(67_108_863, 200_000_000)) }
  expect_agreement(scenario, Policy { timeout: 2 }, 1)
}

test "the lanes match over several blocks, whether or not they can stop early" (seed: u64) {
  (scenario, policy) = samples.sample(seed)
  expect_agreement(Scenario { ..scenario, ticks: scenario.ticks + 2 * block }, policy, seed)
}

// Retries of timeouts and of refusals come back together, and are too many for short lanes.
pub fn outgrowing() -> (Scenario, Policy) {
  scenario = Scenario {
    ticks: 40,
    traffic: per_tick(5400),
    capacity: per_tick(5400),
    queue_limit: 9000,
    shortest_outage: 5,
    longest_outage: 30,
  }

  policy = Policy { timeout: 2, delays: [Window.exactly(0), Window { shortest: 0, longest: 1 }] }
  (scenario, policy)
}

test "trials that outgrow short lanes are run again in wide ones" {
  (scenario, policy) = outgrowing()
  expect_agreement(scenario, policy, 1)
}

test "the lanes match where the counts just fit in short ones" (seed: u64) {
  (scenario, policy) = samples.sample(seed)
  busiest = max(Timetable.new(scenario).busiest, 1)
  (larger, its_policy) = scaled(scenario, policy, most_short / (busiest * policy.attempt_limit()))
  expect_agreement(larger, its_policy, seed)
}

// A sample that may storm, and is long enough to have a middle.
fn stormy(seed: u64) -> (Scenario, Policy) {
  (scenario, policy) = samples.sample(seed)
  longer = Scenario {
    ..scenario,
    ticks: scenario.ticks + policy.lifetime() + 2 * block,
    queue_limit: none,
    capacity: Rate { per_100k_ticks: scenario.capacity.per_100k_ticks / 2 },
    shortest_outage: 4 * scenario.shortest_outage,
    longest_outage: 4 * scenario.longest_outage,
  }

  (longer, Policy { ..policy, budget: none })
}

test "the lanes match when they skip the middle of a storm" (seed: u64) {
  (scenario, policy) = stormy(seed)
  expect_agreement(scenario, policy, seed)
}

test "a storm is skipped from within its outage, and with retries in a wide window" {
  scenario = Scenario {
    ticks: each(255, 256, 257) + 41,
    traffic: per_tick(10),
    noise: 20,
    capacity: per_tick(12),
    shortest_outage: 30,
    longest_outage: 150,
    outage_capacity: Rate { per_100k_ticks: 150_000 },
  }

  policy = Policy { timeout: 2, delays: [Window.exactly(1), Window { shortest: 3, longest: 130 }] }
  storm =
    Storm.of(scenario, Timetable.new(scenario), policy) else panic("it has no limit or budget")
  expect storm.backlog < 100 and storm.resume >= 4 * block
  expect_agreement(scenario, policy, 1)
}

test "a group can stop early just before the end, while a wide window is still turning" {
  scenario = Scenario {
    ticks: 131,
    traffic: per_tick(40),
    capacity: per_tick(400),
    queue_limit: 0,
    shortest_outage: 8,
    longest_outage: 8,
  }

  expect_agreement(
    scenario,
    Policy { timeout: 1, delays: [Window { shortest: 0, longest: 108 }] },
    1,
  )
}

test "the lanes match when a wide window empties at about the end of the run" (seed: u64) {
  (scenario, policy) = samples.sample(seed)
  var rng = random.new(seed)
  shortest = rng.below(2) * rng.below(block)
  window = Window { shortest, longest: shortest + 3 * block + rng.below(block) }
  quick_to_recover = Scenario {
    ..scenario,
    ticks: scenario.ticks + window.longest,
    capacity: per_tick(100),
  }

  expect_agreement(quick_to_recover, Policy { ..policy, delays: [window] }, seed)
}
