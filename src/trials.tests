import ./samples { named }
import ./scenario { Budget, Rate }

fn summarize_plainly(scenario: Scenario, policy: Policy, count: Size) -> Summary {
  summary.summarize(
    List.filled_by(count, trial => plain.run(scenario, policy, Dice.new(7, u32(trial))))
  )
}

test "a trial doesn't depend on the engine, or on how many others there are" {
  (scenario, policy) = samples.sample(each(1, 2, 3))
  count = each(1, 15, 16, 17, 31, 32, 33, 70)
  expect run(scenario, [named(policy)], 7, count, each(:vector, :plain))
    == [summarize_plainly(scenario, policy, count)]
}

test "policies that fit in lanes can be in one study with those that don't" {
  (scenario, policy) = samples.sample(1)
  rich = Policy { ..policy, budget: Budget { percent: 10, reserve: 1_000_000_000 } }
  expect not fits(scenario, rich)
  expect run(scenario, [named(rich), named(policy)], 7, 5, :vector)
    == [summarize_plainly(scenario, rich, 5), summarize_plainly(scenario, policy, 5)]
}

test "any trials can be run again, and come back in the order that they were asked for" {
  (scenario, policy) = samples.sample(each(1, 2, 3))
  numbers = List.filled_by(each(0, 1, 32, 33, 70), at => u32(999_999 - 1000 * at))
  expect recoveries(scenario, named(policy), 7, numbers, each(:vector, :plain))
    == numbers.map(trial => plain.run(scenario, policy, Dice.new(7, trial)).recovery)
}

test "every job is in one batch" {
  // Each trial's traffic is drawn from a million choices, so the totals tell trials apart.
  traffic = Rate { per_100k_ticks: 50_000_000_000 }
  scenario = Scenario {
    ticks: 1,
    traffic,
    noise: 100,
    capacity: traffic,
    shortest_outage: 0,
    longest_outage: 1,
  }

  policy = Policy { timeout: 1 }
  jobs = each(1, most_batches - 1, most_batches, most_batches + 1, 3 * most_batches + 7)
  expect in_batches(:plainly(scenario, policy, 7), jobs)
    == summarize_plainly(scenario, policy, jobs)
}
