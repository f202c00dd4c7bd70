// Why narrowing the trials down, one run after another, gives each the first cause that fits.
part of causes

spec fn Series.time(self, trial: u32) -> Int? {
  opaque

  Model { scenario: @scenario, policy: @policy, dice: Dice.new(@seed, trial) }.recovery()
}

spec fn Series.failing(self, numbers: [u32]) -> [u32] {
  numbers.filter(trial => @time(trial) is none)
}

spec fn Series.recovering(self, numbers: [u32]) -> [u32] {
  numbers.filter(trial => @time(trial) is not none)
}

spec fn Series.with_cause(self, cause: Cause, numbers: [u32]) -> [u32] {
  numbers.filter(trial => @cause(trial) == cause)
}

// It's the longest that any of these trials takes to recover, if there are any.
spec fn Series.is_worst(self, worst: Int?, numbers: [u32]) -> Bool {
  most = worst else return numbers.size == 0
  (every trial in numbers { @time(trial) is some(time) and time <= most })
    and any trial in numbers { @time(trial) == most }
}

spec fn outage_of(scenario: Scenario, seed: u64, trial: u32) -> Int {
  opaque

  Dice.new(seed, trial).outage_length(scenario)
}

spec fn Finding.describes(self, scenario: Scenario, seed: u64, numbers: [u32]) -> Bool {
  @trials == numbers.size
    and numbers.has(@watch)
    and outage_of(scenario, seed, @watch) == @shortest
    and (any trial in numbers { outage_of(scenario, seed, trial) == @longest })
    and every trial in numbers {
      outage = outage_of(scenario, seed, trial)
      @shortest <= outage <= @longest and (outage > @shortest or trial >= @watch)
    }
}

// All of its figures are those of these trials.
spec fn Finding.is_of(self, series: Series, numbers: [u32]) -> Bool {
  @describes(series.scenario, series.seed, numbers)
    and if @cause is :slow {
      series.longer().is_worst(@recovery, numbers)
    } else {
      @recovery is none
    }
}

spec fn Series.is_found(self, found: Finding?, cause: Cause, numbers: [u32]) -> Bool {
  finding = found else return numbers.size == 0
  finding.cause == cause and finding.is_of(self, numbers)
}

proof fn Series.narrows(self, order: [u32]) {
  spec early = @calm().failing(@failing(order))
  spec rest = @calm().recovering(@failing(order))
  spec late = @calm().longer().failing(rest)
  spec sound = @calm().longer().recovering(rest)
  claim is_permutation(early + late, @with_cause(:baseline, order))
  claim @longer().recovering(sound) == @with_cause(:slow, order)
  claim @longer().failing(sound) == @with_cause(:stuck, order)

  if order.size > 0 { @narrows(order[..order.size - 1]) }
}

proof fn Series.ignores_order(
  self,
  found: Finding?,
  cause: Cause,
  members: [u32],
  order: [u32],
  numbers: [u32],
) {
  require @is_found(found, cause, members)
  require is_permutation(members, @with_cause(cause, order)), is_permutation(order, numbers)
  claim @is_found(found, cause, @with_cause(cause, numbers))

  prove is_permutation(members, @with_cause(cause, numbers))
}

proof fn Series.gathers(self, found: [Finding?; 3], count: Int) {
  spec numbers = all_numbers(count)

  require @is_found(found[0], :baseline, @with_cause(:baseline, numbers))
  require @is_found(found[1], :slow, @with_cause(:slow, numbers))
  require @is_found(found[2], :stuck, @with_cause(:stuck, numbers))

  spec findings = found.filter_map(finding => finding)
  claim @is_explained(count, findings)
  claim findings.sum(finding => finding.trials) == @failing(numbers).size

  @has_one_cause_each(numbers)
}

proof fn Series.has_one_cause_each(self, numbers: [u32]) {
  claim @failing(numbers).size
    == @with_cause(:baseline, numbers).size
      + @with_cause(:slow, numbers).size
      + @with_cause(:stuck, numbers).size

  if numbers.size > 0 { @has_one_cause_each(numbers[..numbers.size - 1]) }
}

// A trial fails here exactly if it does in the report, so a safe policy has nothing to explain.
pub proof fn Series.matches_report(self, summary: Summary, count: Int) {
  spec counted = trials.numbered_trials(@scenario, @policy, @seed, count)

  require summary.is_of(counted)

  claim every at, trial in all_numbers(count) {
    (@cause(trial) is none) == (counted[at].recovery() is not none)
  }

  claim if summary.verdict is :safe { @is_explained(count, []) }

  summary.judges(counted)
  prove every at, trial in all_numbers(count) { @time(trial) == counted[at].recovery() }
}
