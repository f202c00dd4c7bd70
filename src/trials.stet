// Runs all of a policy's trials, on every core.
import parallel
import ./dice { Dice }
import ./plain
import ./rows { lanes }
import ./scenario { Outcome, Policy, Scenario }
import ./vector

pub type Engine = vector | plain

// A trial's outcome depends on the seed and its number, and not on the engine, the number of cores
// or how many other trials there are.
pub fn run(
  scenario: Scenario,
  policy: Policy,
  seed: u64,
  count: Size,
  engine: Engine,
) -> List<Outcome> {
  if engine is :plain or not vector.fits(scenario, policy) {
    return parallel.filled_by(
      count,
      trial => plain.run(scenario, policy, Dice.new(seed, u32(trial))),
    )
  }

  plan = vector.Plan.new(scenario, policy)
  groups = parallel.filled_by(count.ceil_div(lanes), group => {
    plan.run(vector.dice_from(seed, group * lanes))
  })

  var outcomes = List<Outcome>()
  for group in take groups { outcomes.append(group) }
  outcomes.truncate(count)  // The last group may have run some spare trials.
  outcomes
}
