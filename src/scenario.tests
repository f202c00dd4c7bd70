fn scenario_with(per_tick: Int, noise: Percent, herd: Requests) -> Scenario {
  traffic = Rate { per_100k_ticks: 100_000 * per_tick }
  Scenario {
    ticks: 9,
    traffic,
    noise,
    herd,
    capacity: traffic,
    shortest_outage: 1,
    longest_outage: 1,
  }
}

test "a fraction of a request carries into the next tick" {
  rate = Rate { per_100k_ticks: 250_000 }
  expect List.filled_by(4, tick => rate.at(tick)) == [2, 3, 2, 3]
}

type PerThousand = Int where 0 <= it <= 1000 * max_per_tick

test "any thousand ticks hold exactly the rate" (per_thousand: PerThousand, start: u16) {
  rate = Rate { per_100k_ticks: 100 * per_thousand }
  expect List.filled_by(1000, tick => rate.at(tick + start)).sum() == per_thousand
}

test "noise is as wide below the usual traffic as above it" {
  expect scenario_with(100, 20, 0).arrivals(1) == Arrivals { fewest: 80, choices: 41 }
  expect scenario_with(100, 0, 0).arrivals(1) == Arrivals { fewest: 100, choices: 1 }
  expect scenario_with(1, 20, 0).arrivals(1) == Arrivals { fewest: 1, choices: 1 }
  expect scenario_with(1, 20, 0).arrivals(4) == Arrivals { fewest: 0, choices: 3 }
  expect scenario_with(0, 100, 0).arrivals(1) == Arrivals { fewest: 0, choices: 1 }
}

test "each tick varies by the whole requests in its allowance" (scenario: Scenario) {
  var hundredths = 0
  for tick in 0..200 {
    usual = scenario.traffic.at(tick)
    hundredths += usual * scenario.noise
    swing = hundredths / 100
    hundredths -= 100 * swing

    herd = if tick == 0 { scenario.herd } else { 0 }
    expect scenario.arrivals(tick)
      == Arrivals { fewest: usual + herd - swing, choices: 2 * swing + 1 }
  }
}

test "the herd arrives in the first tick only" {
  expect scenario_with(10, 0, 500).arrivals(0).fewest == 510
  expect scenario_with(10, 0, 500).arrivals(1).fewest == 10
}
