// Runs all of each policy's trials, on every core.
import parallel
import ./dice { Dice }
import ./plain
import ./rows { lanes }
import ./scenario { Outcome, Policy, Scenario }
import ./summary { Summary }
import ./timetable { Timetable }
import ./vector { Group }

pub type Engine = vector | plain

// A trial's outcome depends on the seed and its number, and not on the engine, the number of cores
// or how many other trials there are.
pub fn run(
  scenario: Scenario,
  policies: [Policy],
  seed: u64,
  count: Size,
  engine: Engine,
) -> List<Summary> {
  if engine is :plain or not policies.any(policy => vector.fits(scenario, policy)) {
    return policies.map(policy => run_plainly(scenario, policy, seed, count))
  }

  prove every policy in policies {
    if vector.fits(scenario, policy) { vector.arrivals_fit(scenario) }
  } by {
    vector.fits_arrivals(scenario, policy)
  }

  timetable = Timetable.new(scenario)
  groups = group_by_outage(scenario, timetable, seed, count)
  policies.map(policy => {
    if not vector.fits(scenario, policy) { return run_plainly(scenario, policy, seed, count) }

    plan = vector.Plan.new(scenario, timetable, policy)
    in_batches(groups.size, group => {
      var outcomes = plan.run(groups[group])
      outcomes.truncate(count - group * lanes)
      outcomes
    })
  })
}

fn run_plainly(scenario: Scenario, policy: Policy, seed: u64, count: Size) -> Summary {
  in_batches(count, trial => [plain.run(scenario, policy, Dice.new(seed, u32(trial)))])
}

// A group runs until its last lane has recovered, so this puts similar outages together. The
// longest come first, so that the cores finish together. The last group repeats a trial to fill up.
fn group_by_outage(
  scenario: Scenario,
  timetable: Timetable,
  seed: u64,
  count: Size,
) -> List<Group> {
  proved require timetable.is_of(scenario) and vector.arrivals_fit(scenario)
  claim every group in result { group.is_of(scenario) }

  var order = List.filled_by(count, trial => u32(trial))
  order.sort_by_int(trial => -Dice.new(seed, trial).outage_length(scenario))
  parallel.filled_by(count.ceil_div(lanes), group => {
    var dice = [Dice { key: 0 }; lanes]
    for k in 0..lanes {
      dice[k] = Dice.new(seed, order[min(group * lanes + k, count - 1)])
    }

    Group.new(scenario, timetable, dice)
  })
}

// Enough to keep every core busy to the end. Only the running ones' outcomes are in memory.
const most_batches = 512

fn in_batches(jobs: Size, run_job: pure fn(Int) -> List<Outcome>) -> Summary {
  batches = min(jobs, most_batches)
  summary.combine(parallel.filled_by(batches, batch => {
    var outcomes = List<Outcome>()
    for job in batch * jobs / batches..(batch + 1) * jobs / batches {
      outcomes.append(run_job(job))
    }

    summary.summarize(outcomes)
  }))
}
