// Runs 32 trials side by side, one in each SIMD lane, with exactly the plain run's results.
//
// All the lanes are at the same tick of the same policy, so they always use the same row of each
// table, and nothing has to be gathered or scattered. Only the counts in the rows differ.
//
// A `Plan` is the way in. `Plan.run` runs a group of trials, and `Plan.watch` follows one.
import ./calendar { Calendar, Tables, horizon }
import ./circle { CircleDraw, Draw }
import ./counter { Counter, LaneTotals }
import ./credit { Credit }
import ./dice { Dice, Rolls, RowDice }
import ./early { EarlyCalendar }
import ./fits { backlog_fits, backlog_is_small, block_fits, credit_fits, fits, is_fit, is_fitting }
import ./group { Group }
import ./health { Health }
import ./model { Model, Sums, tick_in }
import ./queue { FailureCounts, Queue, most_stale }
import ./recovery { Progress }
import ./rows {
  Counts, Lane, Row, block, each_count, each_lane, each_short, empty, from_wide, is_zero, lane_size,
  lanes, minus, plus, widen, wrapped, zeros,
}
import ./scenario { Failure, Outcome, Policy, Retry, Scenario, Ticks, max_ticks }
import ./shares
import ./storm { Storm }
import ./timeline { RunningTotal, Timeline, are_running_totals }
import ./timetable { Rates, Timetable }

part vector/state, vector/tick, vector/failures, vector/shortcuts, vector/watch
part proofs/vector/plan, proofs/vector/state, proofs/vector/tick, proofs/vector/failures
part proofs/vector/retries, proofs/vector/shortcuts

// Short lanes are exact while no tick has more attempts than this. Then a tick's failures leave a
// lane's top bit clear.
pub const most_short: u16 = (1 << 14) - 1

// A calendar's count may be up to its width more than two ticks' failures.
const widest_short = 1 << 15

// What all of a policy's trials have in common.
pub type Plan {
  pub readonly scenario: Scenario,
  timetable: Timetable,
  policy: Policy,
  tables: Tables,
  storm: Storm?,
}
  claim @is_valid()

pub spec fn Plan.model(self, dice: Dice) -> Model {
  Model { scenario: @scenario, policy: @policy, dice }
}

pub fn Plan.new(scenario: Scenario, timetable: Timetable, policy: Policy) -> Plan {
  proved require fits(scenario, policy) and timetable.is_of(scenario) and timetable.quietest >= 0
  claim result.scenario == scenario
    and every dice: Dice { result.model(dice) == Model { scenario, policy, dice } }

  Plan {
    scenario,
    timetable,
    policy,
    tables: Tables.new(policy.delays),
    storm: Storm.of(scenario, timetable, policy),
  }
}

// Tries short lanes first, if it looks as if they'll do.
pub fn Plan.run(self, group: Group) -> List<Outcome> {
  proved require group.is_of(@scenario)
  claim result.size == lanes
    and every k, outcome in result { @model(group.dice(k)).ends_in(outcome) }

  if @is_small() and @run_in<u16>(group) is some(outcomes) { return outcomes }

  @run_in<u32>(group) else panic("only short lanes can be too short")
}

fn Plan.is_small(self) -> Bool {
  @timetable.busiest * @policy.attempt_limit() <= most_short
    and @policy.delays.all(window => window.width() <= widest_short)
}

fn Plan.run_in<T: Lane>(self, group: Group) -> List<Outcome>? {
  proved require group.is_of(@scenario) and @suits<T>()
  claim if result is some(outcomes) {
    outcomes.size == lanes
      and every k, outcome in outcomes { @model(group.dice(k)).ends_in(outcome) }
  }

  var state = LaneState<T>.new(self, group.keys)
  spec models = state.models
  prove every k in 0..lanes {
    group.requests[k] == models[k].sums(@scenario.ticks).requests
  } by {
    models[k].counts_requests(@scenario.ticks)
  }

  if state.run(self, group.requests) { state.outcomes(@scenario, proof_only(models)) } else { none }
}
