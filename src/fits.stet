// Says whether a policy's counts are small enough for the lanes.
import ./dice { Dice }
import ./model { Model }
import ./queue { most_stale }
import ./rows { block }
import ./scenario { Policy, Scenario, Ticks, max_ticks }
import ./storm

part proofs/fits

// Whether every count is sure to fit in a lane. None is more than the attempts of the requests that
// take part in one block, apart from the credit, the backlog, and places in a `CircleDraw`, which
// may be twice that.
pub fn fits(scenario: Scenario, policy: Policy) -> Bool {
  busiest_tick = 2 * scenario.traffic.per_100k_ticks.ceil_div(100_000)
  span = min(policy.lifetime() + block, max(scenario.ticks, 1))
  attempts = (scenario.herd + busiest_tick * span) * policy.attempt_limit()
  all_attempts = (scenario.herd + busiest_tick * scenario.ticks) * policy.attempt_limit()
  credit = match policy.budget {
    some(budget) => budget.most_kept() + (scenario.herd + busiest_tick) * budget.percent
    none => 0
  }

  // While some of a backlog is set aside, the rest has to outlast a block.
  backlog_fits = scenario.queue_limit is not none
    or min(all_attempts, block * scenario.most_capacity() + 1) <= most_stale

  backlog_fits and max(2 * attempts, credit) <= u32.max_value()
}
