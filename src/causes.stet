// Finds out why a policy's trials failed, by running them again with no outage and for longer.
import ./dice { Dice }
import ./scenario { Count, Policy, Scenario, Ticks, max_ticks }
import ./trials { Engine }

pub type Cause = baseline | slow | stuck

// All of a policy's trials that failed for one cause.
pub data Finding {
  cause: Cause,
  trials: Count,
  shortest: Ticks,  // of their outages
  longest: Ticks,
  recovery: Ticks?,  // the worst in a longer run, if they're slow
  watch: u32,        // the first of those with the shortest outage, counting from 0
}

pub fn longer(scenario: Scenario) -> Scenario {
  Scenario { ..scenario, ticks: min(10 * scenario.ticks, max_ticks) }
}

fn calm(scenario: Scenario) -> Scenario {
  Scenario { ..scenario, shortest_outage: 0, longest_outage: 0, herd: 0 }
}

// Has a finding for each cause that has trials. Each run is only of the trials that have no cause
// yet, since a longer one costs ten times as much.
pub fn explain(
  scenario: Scenario,
  policy: Policy,
  seed: u64,
  count: Size,
  engine: Engine,
) -> List<Finding> {
  real = split(scenario, policy, seed, trials.by_outage(scenario, seed, count), engine)
  early = split(calm(scenario), policy, seed, real.failed, engine)
  late = split(longer(calm(scenario)), policy, seed, early.recovered, engine)
  patient = split(longer(scenario), policy, seed, late.recovered, engine)

  findings = [
    describe(:baseline, early.failed + late.failed, none, scenario, seed),
    describe(:slow, patient.recovered, patient.worst, scenario, seed),
    describe(:stuck, patient.failed, none, scenario, seed),
  ]
  findings.filter_map(finding => finding)
}

// Some trials' numbers, by whether they recovered, and the longest that any took to.
data Split { failed: List<u32> = [], recovered: List<u32> = [], worst: Ticks? = none }

fn split(scenario: Scenario, policy: Policy, seed: u64, numbers: [u32], engine: Engine) -> Split {
  var parts = Split {}
  for at, recovery in trials.recoveries(scenario, policy, seed, numbers, engine) {
    if recovery is some(time) {
      parts.recovered.push(numbers[at])
      parts.worst = max(parts.worst else time, time)
    } else {
      parts.failed.push(numbers[at])
    }
  }

  parts
}

fn describe(
  cause: Cause,
  numbers: [u32],
  recovery: Ticks?,
  scenario: Scenario,
  seed: u64,
) -> Finding? {
  var watch = try numbers.first()
  var shortest = Dice.new(seed, watch).outage_length(scenario), longest = shortest
  for trial in numbers {
    outage = Dice.new(seed, trial).outage_length(scenario)
    if (outage, trial) < (shortest, watch) { (shortest, watch) = (outage, trial) }
    longest = max(longest, outage)
  }

  Finding { cause, trials: numbers.size, shortest, longest, recovery, watch }
}
