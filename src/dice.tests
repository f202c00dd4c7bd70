import ./rows
import ./scenario { Rate }

// Pearson's chi-squared statistic for 64 equally likely values. Fair dice give about 63, and over
// 110 only twice in 10,000 tries.
fn unevenness(draw: fn(Int) -> Int) -> Int {
  var counts = [0; 64]
  for i in 0..6400 { counts[draw(i)] += 1 }
  counts.sum(count => (count - 100) * (count - 100)) / 100
}

test "rolls are even across ticks, trials and seeds" {
  expect unevenness(tick => Dice.new(1, 0).below(64, tick, :arrivals)) < 110
  expect unevenness(trial => Dice.new(1, u32(trial)).below(64, 0, :outage)) < 110
  expect unevenness(seed => Dice.new(u64(seed), 0).below(64, 0, :outage)) < 110
  expect unevenness(seed => Dice.new(u64(seed) << 32, 0).below(64, 0, :outage)) < 110
}

test "a roll says nothing about its neighbors" {
  first = Dice.new(1, 0)
  second = Dice.new(1, 1)
  expect unevenness(t => 8 * first.below(8, t, :arrivals) + first.below(8, t + 1, :arrivals)) < 110
  expect unevenness(t => 8 * first.below(8, t, :jitter(0)) + first.below(8, t, :jitter(1))) < 110
  expect unevenness(t => 8 * first.below(8, t, :arrivals) + second.below(8, t, :arrivals)) < 110
}

test "an outage's length is within the scenario's range" (scenario: Scenario, dice: Dice) {
  expect scenario.shortest_outage <= dice.outage_length(scenario) <= scenario.longest_outage
}

test "outages and traffic reach both ends of their ranges" {
  traffic = Rate { per_100k_ticks: 1_000_000 }
  scenario = Scenario {
    ticks: 9,
    traffic,
    noise: 20,
    capacity: traffic,
    shortest_outage: 3,
    longest_outage: 5,
  }

  trials = List.filled_by(100, trial => Dice.new(1, u32(trial)))
  expect Set.of(trials.map(dice => dice.outage_length(scenario))) == Set.of([3, 4, 5])
  expect Set.of(trials.map(dice => dice.new_requests(scenario, 1))) == Set.of([8, 9, 10, 11, 12])
}

test "a row of dice rolls as each of them does" (keys: Row, choices: Row, tick: Ticks) {
  var rolls = Rolls.new()
  dice = RowDice.new(keys)
  short_choices = rows.from_wide<u16>(choices)
  wide = rolls.below(choices, dice, tick, :jitter(7))
  short = rolls.below(short_choices, dice, tick, :jitter(7))
  for k, key in keys {
    expect wide[k] == Dice { key }.below(choices[k], tick, :jitter(7))
    expect short[k] == Dice { key }.below(short_choices[k], tick, :jitter(7))
  }
}
