import ./plain
import ./samples { named }
import ./scenario { Rate, Window }

// Gives one trial its cause as README.md says to, with every run done plainly.
fn diagnose(scenario: Scenario, policy: Policy, dice: Dice) -> (Cause, Ticks?)? {
  if plain.run(scenario, policy, dice).recovery is not none { return none }

  var rerun = copy scenario
  (rerun.shortest_outage, rerun.herd) = (0, 0)
  rerun.longest_outage = 0
  for ticks in [scenario.ticks, 10 * scenario.ticks] {
    rerun.ticks = ticks
    if plain.run(rerun, policy, dice).recovery is none { return (Cause.baseline, none) }
  }

  recovery = plain.run(Scenario { ..scenario, ticks: 10 * scenario.ticks }, policy, dice).recovery
  (if recovery is none { Cause.stuck } else { Cause.slow }, recovery)
}

fn expected_findings(scenario: Scenario, policy: Policy, seed: u64, count: Size) -> List<Finding> {
  dice = List.filled_by(count, trial => Dice.new(seed, u32(trial)))
  diagnoses = dice.map(one => diagnose(scenario, policy, one))
  Cause.all.filter_map(cause => {
    members = List.filled_by(count, trial => trial).filter(trial => diagnoses[trial]?.0 == cause)
    outages = members.map(trial => dice[trial].outage_length(scenario))
    shortest = try outages.min()
    Finding {
      cause,
      trials: members.size,
      shortest,
      longest: try outages.max(),
      recovery: members.filter_map(trial => diagnoses[trial]?.1).max(),
      watch: u32(members[try outages.find(shortest)]),
    }
  })
}

test "each failed trial has the first cause that fits" (seed: u64) {
  (scenario, policy) = samples.sample(seed)
  expect explain(scenario, named(policy), seed, 3, :vector)
    == expected_findings(scenario, policy, seed, 3)
}

test "one policy can have all three causes, among trials that recover" {
  // Noise sometimes makes an attempt time out, and a long outage starts a storm.
  scenario = Scenario {
    ticks: 16,
    settle: 2,
    traffic: Rate { per_100k_ticks: 600_000 },
    noise: 80,
    capacity: Rate { per_100k_ticks: 1_000_000 },
    shortest_outage: 0,
    longest_outage: 5,
  }

  policy = Policy { timeout: 1, delays: [Window.exactly(4)] }
  findings = explain(scenario, named(policy), 1, 70, each(:vector, :plain))
  expect findings == expected_findings(scenario, policy, 1, 70)
  expect findings.map(finding => finding.cause) == [:baseline, :slow, :stuck]
  expect findings.sum(finding => finding.trials) < 70
}

test "a longer run is ten times as long, up to the most ticks" {
  (scenario, _) = samples.sample(1)
  (ticks, expected) = each((1, 10), (9_999, 99_990), (10_001, 100_000), (100_000, 100_000))
  expect longer(Scenario { ..scenario, ticks }) == Scenario { ..scenario, ticks: expected }
}
