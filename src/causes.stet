// Finds out why a policy's trials failed, by running them again with no outage and for longer.
import ./dice { Dice }
import ./engine { Engine }
import ./model { Model }
import ./scenario { Candidate, Count, Policy, Scenario, Ticks, max_ticks }
import ./summary { Summary }
import ./trials { all_numbers }

part proofs/causes

pub type Cause = baseline | slow | stuck

// All of a policy's trials that failed for one cause.
pub data Finding {
  cause: Cause,
  trials: Count,
  shortest: Ticks,  // of their outages
  longest: Ticks,
  recovery: Ticks?,  // the worst in a longer run, if they're slow
  watch: u32,        // the first of those with the shortest outage, counting from 0
}

// A policy's trials, one for each number. Its methods say what the causes mean, and don't use the
// code that finds them.
pub spec data Series { scenario: Scenario, policy: Policy, seed: u64 }

spec fn Series.longer(self) -> Series {
  ticks = if @scenario.ticks < 10_000 { 10 * @scenario.ticks } else { 100_000 }
  Series { ..self, scenario: Scenario { ..@scenario, ticks } }
}

spec fn Series.calm(self) -> Series {
  Series {
    ..self,
    scenario: Scenario { ..@scenario, shortest_outage: 0, longest_outage: 0, herd: 0 },
  }
}

spec fn Series.cause(self, trial: u32) -> Cause? {
  if @time(trial) is not none { return none }
  if @calm().time(trial) is none or @calm().longer().time(trial) is none { return :baseline }
  if @longer().time(trial) is none { :stuck } else { :slow }
}

// There's one finding for each cause that any of the first `count` trials has, in order.
pub spec fn Series.is_explained(self, count: Int, findings: [Finding]) -> Bool {
  opaque

  numbers = all_numbers(count)
  (every finding in findings { finding.is_of(self, @with_cause(finding.cause, numbers)) })
    and (every at in 1..findings.size { Int(findings[at - 1].cause) < Int(findings[at].cause) })
    and every trial in numbers {
      if @cause(trial) is some(cause) {
        any finding in findings { finding.cause == cause }
      }
    }
}

pub fn longer(scenario: Scenario) -> Scenario {
  Scenario { ..scenario, ticks: min(10 * scenario.ticks, max_ticks) }
}

fn calm(scenario: Scenario) -> Scenario {
  Scenario { ..scenario, shortest_outage: 0, longest_outage: 0, herd: 0 }
}

// Has a finding for each cause that has trials. Each run is only of the trials that have no cause
// yet, since a longer one costs ten times as much.
pub fn explain(
  scenario: Scenario,
  candidate: Candidate,
  seed: u64,
  count: Size,
  engine: Engine,
) -> List<Finding> {
  spec series = Series { scenario, policy: candidate.policy, seed }
  claim series.is_explained(count, result)

  // No failed trial is left out or counted twice, and none that recovered is counted.
  claim result.sum(finding => finding.trials) == series.failing(all_numbers(count)).size

  claim before trials.recoveries(engine: chosen) { chosen == engine }

  reruns = Reruns { candidate, seed, engine }
  order = trials.by_outage(scenario, seed, count)
  real = reruns.split(scenario, order)
  early = reruns.split(calm(scenario), real.failed)
  late = reruns.split(longer(calm(scenario)), early.recovered)
  baseline = early.failed + late.failed
  patient = reruns.split(longer(scenario), late.recovered)

  findings = [
    finding_of(:baseline, baseline, none, scenario, seed),
    finding_of(:slow, patient.recovered, patient.worst, scenario, seed),
    finding_of(:stuck, patient.failed, none, scenario, seed),
  ]

  proof {
    numbers = all_numbers(count)
    series.narrows(order)
    series.ignores_order(findings[0], :baseline, baseline, order, numbers)
    series.ignores_order(findings[1], :slow, patient.recovered, order, numbers)
    series.ignores_order(findings[2], :stuck, patient.failed, order, numbers)
    series.gathers(findings, count)
  }

  findings.filter_map(finding => finding)
}

// Some trials' numbers, by whether they recovered, and the longest that any took to.
data Split { failed: List<u32> = [], recovered: List<u32> = [], worst: Ticks? = none }

// What stays the same each time that a policy's trials are run again.
data Reruns { candidate: Candidate, seed: u64, engine: Engine }

fn Reruns.split(self, scenario: Scenario, numbers: [u32]) -> Split {
  spec series = Series { scenario, policy: @candidate.policy, seed: @seed }
  claim result.failed == series.failing(numbers)
  claim result.recovered == series.recovering(numbers)
  claim series.is_worst(result.worst, result.recovered)

  var parts = Split {}
  for at, recovery in trials.recoveries(scenario, @candidate, @seed, numbers, @engine) {
    invariant parts.failed == series.failing(numbers[..at])
    invariant parts.recovered == series.recovering(numbers[..at])
    invariant series.is_worst(parts.worst, parts.recovered)

    if recovery is some(time) {
      parts.recovered.push(numbers[at])
      parts.worst = max(parts.worst else time, time)
    } else {
      parts.failed.push(numbers[at])
    }
  }

  parts
}

fn finding_of(
  cause: Cause,
  numbers: [u32],
  recovery: Ticks?,
  scenario: Scenario,
  seed: u64,
) -> Finding? {
  claim (result is none) == numbers.is_empty()
  claim if result is some(finding) {
    finding.cause == cause
      and finding.recovery == recovery
      and finding.describes(scenario, seed, numbers)
  }

  var watch = try numbers.first()
  var shortest = Dice.new(seed, watch).outage_length(scenario), longest = shortest
  for at, trial in numbers {
    invariant numbers.has(watch) and outage_of(scenario, seed, watch) == shortest
    invariant any each in numbers { outage_of(scenario, seed, each) == longest }
    invariant every each in numbers[..at] {
      length = outage_of(scenario, seed, each)
      shortest <= length <= longest and (length > shortest or each >= watch)
    }

    outage = Dice.new(seed, trial).outage_length(scenario)
    if (outage, trial) < (shortest, watch) { (shortest, watch) = (outage, trial) }
    longest = max(longest, outage)
  }

  Finding { cause, trials: numbers.size, shortest, longest, recovery, watch }
}
