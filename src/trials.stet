// Runs all of a policy's trials, on every core.
import parallel
import ./dice { Dice }
import ./plain
import ./rows { lanes }
import ./scenario { Outcome, Policy, Scenario }
import ./summary { Summary }
import ./vector

pub type Engine = vector | plain

// A trial's outcome depends on the seed and its number, and not on the engine, the number of cores
// or how many other trials there are.
pub fn run(scenario: Scenario, policy: Policy, seed: u64, count: Size, engine: Engine) -> Summary {
  if engine is :plain or not vector.fits(scenario, policy) {
    return in_batches(count, trial => [plain.run(scenario, policy, Dice.new(seed, u32(trial)))])
  }

  plan = vector.Plan.new(scenario, policy)
  in_batches(count.ceil_div(lanes), group => {
    var outcomes = plan.run(vector.dice_from(seed, group * lanes))
    outcomes.truncate(count - group * lanes)  // The last group may have run some spare trials.
    outcomes
  })
}

// Enough to keep every core busy to the end. Only the running ones' outcomes are in memory.
const most_batches = 512

fn in_batches(jobs: Size, run_job: pure fn(Int) -> List<Outcome>) -> Summary {
  batches = min(jobs, most_batches)
  summary.combine(parallel.filled_by(batches, batch => {
    var outcomes = List<Outcome>()
    for job in batch * jobs / batches..(batch + 1) * jobs / batches {
      outcomes.append(run_job(job))
    }

    summary.summarize(outcomes)
  }))
}
