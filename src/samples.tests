// Small random scenarios and policies, in which queues, timeouts, jitter and budgets all come into
// play. Values that are generated from the types alone are mostly too large to run.
import random
import ./scenario { Budget, Candidate, Policy, Rate, Scenario, Window }

pub fn per_tick(requests: Int) -> Rate { Rate { per_100k_ticks: 100_000 * requests } }

pub fn sample(seed: u64) -> (Scenario, Policy) {
  var rng = random.new(seed)
  scenario = any_scenario(edit rng)
  (scenario, any_policy(edit rng))
}

pub fn named(policy: Policy) -> Candidate { Candidate { name: "p", policy } }

fn any_scenario(edit rng: random.Rng) -> Scenario {
  traffic = rng.below(800_000)
  shortest_outage = rng.below(8)
  Scenario {
    ticks: 1 + rng.below(60),
    settle: rng.below(6),
    traffic: Rate { per_100k_ticks: traffic },
    noise: rng.below(2) * rng.below(101),
    herd: rng.below(2) * rng.below(40),
    capacity: Rate { per_100k_ticks: traffic + rng.below(1_200_000) },
    queue_limit: if rng.below(3) == 0 { none } else { rng.below(2) * rng.below(40) },
    shortest_outage,
    longest_outage: shortest_outage + rng.below(10),
    outage_capacity: Rate { per_100k_ticks: rng.below(2) * rng.below(traffic + 1) },
  }
}

fn any_policy(edit rng: random.Rng) -> Policy {
  var policy = Policy { timeout: 1 + rng.below(6) }
  for _ in 0..rng.below(5) {
    shortest = rng.below(6)
    policy.delays.push(Window { shortest, longest: shortest + rng.below(2) * rng.below(12) })
  }

  if rng.below(2) == 0 {
    policy.budget = Budget { percent: rng.below(150), reserve: rng.below(2) * rng.below(30) }
  }

  policy
}
