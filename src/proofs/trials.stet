// Why each trial is in one group, and in one batch.
part of trials

spec fn dice_of(seed: u64, trial: Int) -> Dice { Dice.new(seed, u32(trial.floor_mod(1 << 32))) }

pub spec fn all_numbers(count: Int) -> [u32] {
  range_list(0, count).map(trial => u32(trial.floor_mod(1 << 32)))
}

spec fn numbered_dice(seed: u64, count: Int) -> [Dice] {
  range_list(0, count).map(trial => dice_of(seed, trial))
}

spec fn grouped_at(groups: [Group], trial: Int) -> Dice {
  groups.get(trial / lanes)?.dice(trial.floor_mod(lanes)) else Dice { key: 0 }
}

spec fn grouped_dice(groups: [Group], count: Int) -> [Dice] {
  range_list(0, count).map(trial => grouped_at(groups, trial))
}

spec fn are_groups(groups: [Group], scenario: Scenario, seed: u64, count: Int) -> Bool {
  (every group in groups { group.is_of(scenario) })
    and is_permutation(grouped_dice(groups, count), numbered_dice(seed, count))
}

spec fn has_dice(group: Group, seed: u64, order: [u32], number: Int) -> Bool {
  every k in 0..lanes {
    if order.get(number * lanes + k) is some(trial) { group.dice(k) == Dice.new(seed, trial) }
  }
}

proof fn reorders(groups: [Group], order: [u32], numbers: [u32], seed: u64, count: Size) {
  require is_permutation(order, numbers),
    numbers.size == count,
    every at, number in numbers { number == at }
  require groups.size == count.ceil_div(lanes),
    every number, group in groups { has_dice(group, seed, order, number) }
  claim is_permutation(grouped_dice(groups, count), numbered_dice(seed, count))

  prove numbered_dice(seed, count) == numbers.map(trial => dice_of(seed, trial))

  prove grouped_dice(groups, count) == order.map(trial => dice_of(seed, trial))
}

proof fn ignores_order(summary: Summary, plan: Plan, grouped: [Dice], numbered: [Dice]) {
  spec before = grouped.map(dice => plan.model(dice))
  spec after = numbered.map(dice => plan.model(dice))

  require is_permutation(grouped, numbered), summary.is_of(before)

  claim summary.is_of(after)
}

spec fn Jobs.is_ready(self) -> Bool {
  if self is :in_lanes(plan, groups) {
    every group in groups { group.is_of(plan.scenario) }
  }
}

// In the order that they're run.
spec fn Jobs.trial(self, at: Int) -> Model {
  match self {
    :plainly(scenario, policy, seed) => Model { scenario, policy, dice: dice_of(seed, at) }
    :in_lanes(plan, groups) => plan.model(grouped_at(groups, at))
  }
}

spec fn Jobs.trials(self, count: Int) -> [Model] { range_list(0, count).map(at => @trial(at)) }

spec fn Jobs.first_in(self, count: Size, batch: Int, batches: Int) -> Int {
  if batches <= 0 { return 0 }
  (batch * count.ceil_div(@trials_each()) / batches * @trials_each()).clamp(0, count)
}

spec fn Jobs.batch(self, count: Size, batch: Int, batches: Int) -> [Model] {
  first = @first_in(count, batch, batches)
  @trials(count)[first..max(@first_in(count, batch + 1, batches), first)]
}

proof fn divides_evenly(jobs: Jobs, count: Size, batch: Int, batches: Int) {
  require 0 <= batch < batches

  spec all_jobs = count.ceil_div(jobs.trials_each())
  claim 0 <= batch * all_jobs / batches <= (batch + 1) * all_jobs / batches <= all_jobs
  claim jobs.first_in(count, batch, batches) <= jobs.first_in(count, batch + 1, batches)
  claim jobs.first_in(count, 0, batches) == 0 and jobs.first_in(count, batches, batches) == count
}

proof fn covers(jobs: Jobs, count: Size, summaries: [Summary], done: Int, measure: Measure) {
  spec batches = summaries.size

  require 0 <= done <= batches, batches > 0
  require every batch, summary in summaries { summary.is_of(jobs.batch(count, batch, batches)) }

  spec end = if done == batches { count } else { jobs.first_in(count, done, batches) }
  claim summaries[..done].sum(summary => summary.measure(measure))
    == jobs.trials(count)[..end].sum(trial => of_model(trial, measure))

  divides_evenly(jobs, count, max(done - 1, 0), batches)
  if done > 0 {
    covers(jobs, count, summaries, done - 1, measure)
    prove summaries[done - 1].is_of(jobs.batch(count, done - 1, batches))
  }
}
