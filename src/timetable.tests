import ./scenario { Rate }

fn uneven(capacity: Int) -> Scenario {
  Scenario {
    ticks: 3500,
    traffic: Rate { per_100k_ticks: 1_000_100 },
    noise: 20,
    herd: 500,
    capacity: Rate { per_100k_ticks: 100 * capacity },
    shortest_outage: 1,
    longest_outage: 1,
    outage_capacity: Rate { per_100k_ticks: 77_700 },
  }
}

test "the timetable has every tick's rates" {
  scenario = uneven(20_333)
  timetable = Timetable.new(scenario)
  for tick in 0..scenario.ticks {
    (rates, arrivals) = (timetable.from(tick - tick % block)[tick % block], scenario.arrivals(tick))
    expect rates.fewest == arrivals.fewest and rates.choices == arrivals.choices
    expect rates.when_down == scenario.outage_capacity.at(tick)
    expect rates.when_up == scenario.capacity.at(tick)
  }
}

test "one busy tick in a thousand is enough for a service not to keep up" {
  // That tick has 11 requests, and up to 2 more by noise.
  expect Timetable.new(uneven(13_000)).keeps_up
  expect not Timetable.new(uneven(12_000)).keeps_up
}
