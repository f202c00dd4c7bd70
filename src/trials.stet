// Runs all of each policy's trials, on every core.
import parallel
import ./dice { Dice }
import ./engine { Engine }
import ./fits { arrivals_fit, fits, fits_arrivals }
import ./group { Group }
import ./model { Model }
import ./plain
import ./rows { lanes }
import ./scenario { Candidate, Outcome, Policy, Scenario, Ticks }
import ./summary { Measure, Summary, of_model }
import ./timeline { Timeline }
import ./timetable { Timetable }
import ./vector { Plan }

part proofs/trials

// A trial's outcome depends on the seed and its number, and not on the engine, the number of cores
// or how many other trials there are.
pub fn run(
  scenario: Scenario,
  candidates: [Candidate],
  seed: u64,
  count: Size,
  engine: Engine,
) -> List<Summary> {
  // Each policy is judged on the same trials, once each, and the engine makes no difference.
  claim result.size == candidates.size
  claim every at, candidate in candidates {
    result[at].is_of(numbered_trials(scenario, candidate.policy, seed, count))
  }

  // A policy is safe exactly if it recovered in every trial that was asked for.
  claim every at, candidate in candidates {
    result[at].trials == count
      and (result[at].verdict is :safe)
        == every trial in numbered_trials(scenario, candidate.policy, seed, count) {
          trial.recovery() is not none
        }
  } by {
    result[at].judges(numbered_trials(scenario, candidate.policy, seed, count))
  }

  claim if engine is :plain { run_in_lanes never called }

  // The warnings all come first, so that nobody waits for one slow policy to hear of the next.
  engines = candidates.map(candidate => engine.choose_and_warn(scenario, candidate))
  if not engines.has(:vector) {
    return candidates.map(candidate => run_plainly(scenario, candidate.policy, seed, count))
  }

  prove every candidate in candidates {
    if fits(scenario, candidate.policy) { arrivals_fit(scenario) }
  } by {
    fits_arrivals(scenario, candidate.policy)
  }

  timetable = Timetable.new(scenario)
  groups = group_by_outage(scenario, timetable, seed, count)
  List.filled_by(candidates.size, at => {
    policy = candidates[at].policy
    match engines[at] {
      :plain => run_plainly(scenario, policy, seed, count)
      :vector => run_in_lanes(Plan.new(scenario, timetable, policy), groups, seed, count)
    }
  })
}

// Trial number n has the dice `Dice.new(seed, n)`.
pub spec fn numbered_trials(scenario: Scenario, policy: Policy, seed: u64, count: Int) -> [Model] {
  numbered_dice(seed, count).map(dice => Model { scenario, policy, dice })
}

// One of `run`'s trials, in periods of `length` ticks.
pub fn watch(
  scenario: Scenario,
  policy: Policy,
  seed: u64,
  trial: u32,
  length: Int,
  engine: Engine,
) -> Timeline {
  require length >= 1
  claim every count: Size {
    if numbered_trials(scenario, policy, seed, count).get(trial) is some(counted) {
      result.is_of(counted, length)
    }
  }

  claim if engine is :plain { Plan.new never called }

  // A trial that the report would run in lanes is never watched at the plain run's speed.
  claim if engine is :vector and fits(scenario, policy) { plain.Trial.step never called }

  dice = Dice.new(seed, trial)
  match engine.choose(scenario, policy) {
    :plain => plain.run_in_periods(scenario, policy, dice, length)
    :vector => Plan.new(scenario, Timetable.new(scenario), policy).watch(dice, length)
  }
}

// How long each of these trials takes to recover. It's quickest if they're in `by_outage`'s order.
pub fn recoveries(
  scenario: Scenario,
  candidate: Candidate,
  seed: u64,
  numbers: [u32],
  engine: Engine,
) -> List<Ticks?> {
  claim result.size == numbers.size
  claim every at, trial in numbers {
    result[at]
      == Model { scenario, policy: candidate.policy, dice: Dice.new(seed, trial) }.recovery()
  }

  claim if engine is :plain { Plan.new never called }

  // A run with no trials needs no warning.
  if numbers.is_empty() { return [] }

  policy = candidate.policy
  if engine.choose_and_warn(scenario, candidate) is :plain {
    return parallel.map(
      numbers,
      trial => plain.run(scenario, policy, Dice.new(seed, trial)).recovery,
    )
  }

  proof fits_arrivals(scenario, policy)
  timetable = Timetable.new(scenario)
  plan = Plan.new(scenario, timetable, policy)
  by_group = parallel.filled_by(numbers.size.ceil_div(lanes), group => {
    plan.run(new_group(scenario, timetable, seed, numbers, group)).map(outcome => outcome.recovery)
  })

  List.filled_by(numbers.size, at => by_group[at / lanes][at % lanes])
}

fn run_plainly(scenario: Scenario, policy: Policy, seed: u64, count: Size) -> Summary {
  claim result.is_of(numbered_trials(scenario, policy, seed, count))
  claim before in_batches(jobs, _) { jobs is :plainly(..) }

  in_batches(:plainly(scenario, policy, seed), count)
}

fn run_in_lanes(plan: Plan, groups: [Group], _seed: u64, count: Size) -> Summary {
  proved require are_groups(groups, plan.scenario, _seed, count)
  claim result.is_of(numbered_dice(_seed, count).map(dice => plan.model(dice))) by {
    ignores_order(result, plan, grouped_dice(groups, count), numbered_dice(_seed, count))
  }

  in_batches(:in_lanes(plan, groups), count)
}

// A group runs until its last lane has recovered, so this puts similar outages together. The
// longest come first, so that the cores finish together.
pub fn by_outage(scenario: Scenario, seed: u64, count: Size) -> List<u32> {
  claim is_permutation(result, all_numbers(count)) and count <= 1 << 32

  var order = List.filled_by(count, trial => u32(trial))
  order.sort_by_int(trial => -Dice.new(seed, trial).outage_length(scenario))
  order
}

fn group_by_outage(
  scenario: Scenario,
  timetable: Timetable,
  seed: u64,
  count: Size,
) -> List<Group> {
  proved require timetable.is_of(scenario) and arrivals_fit(scenario)
  claim are_groups(result, scenario, seed, count)

  order = by_outage(scenario, seed, count)
  groups = parallel.filled_by(
    count.ceil_div(lanes),
    group => new_group(scenario, timetable, seed, order, group),
  )
  proof reorders(groups, order, all_numbers(count), seed, count)
  groups
}

// The last group repeats a trial to fill up.
fn new_group(
  scenario: Scenario,
  timetable: Timetable,
  seed: u64,
  order: [u32],
  group: Size,
) -> Group {
  proved require timetable.is_of(scenario) and arrivals_fit(scenario)
  claim result.is_of(scenario) and has_dice(result, seed, order, group)

  var dice = [Dice { key: 0 }; lanes]
  for k in 0..lanes {
    dice[k] = Dice.new(seed, order[min(group * lanes + k, order.size - 1)])
  }

  Group.new(scenario, timetable, dice)
}

// A policy's trials, as jobs of one trial or of one group.
type Jobs = plainly(read Scenario, read Policy, u64) | in_lanes(read Plan, [Group])

fn Jobs.trials_each(self) -> Size {
  if self is :plainly(..) { 1 } else { lanes }
}

fn Jobs.run(self, job: Size) -> List<Outcome> {
  proved require @is_ready()
  claim result.size == @trials_each()
  claim every k, outcome in result { @trial(job * @trials_each() + k).ends_in(outcome) }
  claim if self is :plainly(..) { Plan.run never called }

  match self {
    :plainly(scenario, policy, seed) => [plain.run(scenario, policy, Dice.new(seed, u32(job)))]
    :in_lanes(plan, groups) => plan.run(groups[job])
  }
}

// Enough to keep every core busy to the end. Only the running ones' outcomes are in memory.
const most_batches = 512

fn in_batches(jobs: Jobs, count: Size) -> Summary {
  proved require jobs.is_ready()
  claim result.is_of(jobs.trials(count))

  batches = min(count.ceil_div(jobs.trials_each()), most_batches)
  summaries = parallel.filled_by(batches, batch => run_batch(jobs, count, batch, batches))
  prove every measure: Measure {
    summaries.sum(summary => summary.measure(measure))
      == jobs.trials(count).sum(trial => of_model(trial, measure))
  } by {
    if batches > 0 { covers(jobs, count, summaries, batches, measure) }
  }

  summary.combine(summaries)
}

fn run_batch(jobs: Jobs, count: Size, batch: Size, batches: Size) -> Summary {
  proved require jobs.is_ready() and batch < batches
  spec trials = jobs.batch(count, batch, batches)
  claim result.is_of(trials)

  size = jobs.trials_each()
  all_jobs = count.ceil_div(size)
  proof divides_evenly(jobs, count, batch, batches)
  var outcomes = List<Outcome>()
  for job in batch * all_jobs / batches..(batch + 1) * all_jobs / batches {
    invariant outcomes.size == min(job * size, count) - jobs.first_in(count, batch, batches)
    invariant every at, outcome in outcomes {
      jobs.trial(jobs.first_in(count, batch, batches) + at).ends_in(outcome)
    }

    outcomes.extend(jobs.run(job).first_items(count - job * size))
  }

  prove every measure: Measure {
    outcomes.sum(outcome => summary.of_outcome(outcome, measure))
      == trials.sum(trial => of_model(trial, measure))
  } by {
    summary.measures_alike(outcomes, trials, measure)
  }

  summary.summarize(outcomes)
}
