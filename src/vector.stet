// Runs 32 trials side by side, one in each SIMD lane, with exactly the plain run's results.
//
// All the lanes are at the same tick of the same policy, so they always use the same row of each
// table, and nothing has to be gathered or scattered. Only the counts in the rows differ.
import ./calendar { Calendar, Tables }
import ./counter { Counter, Totals }
import ./dice { Dice, Rolls }
import ./health { Health }
import ./plain
import ./queue { Failures, Queue, most_stale }
import ./rows {
  Row, block, each_lane, excess, high_product, is_zero, lanes, least, minus, plus, zeros,
}
import ./scenario { Budget, Outcome, Policy, Scenario, Ticks }
import ./timetable { Timetable }

type Trials {
  keys: Row,
  outage_end: Row,
  refusal_rolls: Rolls = Rolls.new(),
  timeout_rolls: Rolls = Rolls.new(),
  budget_rolls: Rolls = Rolls.new(),

  // For each tick of this block, its new requests, and all that have been in the block by then.
  arrivals: [Row; block] = [zeros; block],
  involved: [Row; block] = [zeros; block],
  waiting: Row = zeros,  // as the block began

  queue: Queue,
  health: Health,
  batches: List<Row>,  // the queue's ring of batches, with a row for each attempt number
  failed: List<Row>,   // this tick's failures, by attempt number
  calendars: List<Calendar>,
  due: Row = zeros,  // the retries for the next tick, which are in its batch already
  credit: Row,

  requests: Counter = Counter {},
  attempts: Counter = Counter {},
  abandoned: Counter = Counter {},
}

// Whether every count is sure to fit in a lane. None is more than the attempts of the requests that
// take part in one block, apart from the credit, the backlog, and places in a `Choice`, which may
// be twice that.
pub fn fits(scenario: Scenario, policy: Policy) -> Bool {
  busiest_tick = 2 * scenario.traffic.per_thousand_ticks.ceil_div(1000)
  span = min(policy.lifetime() + block, scenario.ticks)
  attempts = (scenario.herd + busiest_tick * span) * policy.attempt_limit()
  all_attempts = (scenario.herd + busiest_tick * scenario.ticks) * policy.attempt_limit()
  credit = match policy.budget {
    some(budget) => budget.most_kept() + (scenario.herd + busiest_tick) * budget.percent
    none => 0
  }

  // While some of a backlog is set aside, the rest has to outlast a block.
  fastest = max(scenario.capacity.per_thousand_ticks, scenario.outage_capacity.per_thousand_ticks)
  backlog_fits = scenario.queue_limit is not none
    or min(all_attempts, block * fastest.ceil_div(1000) + 1) <= most_stale

  backlog_fits and max(2 * attempts, credit) <= u32.max_value()
}

// A trial for each lane. They're the same under every policy, and so are their numbers of requests.
pub type Group { keys: Row, requests: Totals }

pub simd fn Group.new(scenario: Scenario, timetable: Timetable, dice: [Dice; lanes]) -> Group {
  keys = each_lane(k => dice[k].key)
  var requests = Counter {}
  for start in 0..scenario.ticks by block {
    for tick in start..min(start + block, scenario.ticks) {
      requests.add(timetable.arrivals(keys, tick))
    }

    requests.carry()
  }

  Group { keys, requests: requests.earlier }
}

fn run_plainly(scenario: Scenario, policy: Policy, dice: [Dice; lanes]) -> List<Outcome> {
  dice.map(one => plain.run(scenario, policy, one))
}

pub fn run(scenario: Scenario, policy: Policy, dice: [Dice; lanes]) -> List<Outcome> {
  proved require fits(scenario, policy)
  tested claim same as run_plainly

  timetable = Timetable.new(scenario)
  Plan.new(scenario, timetable, policy).run(Group.new(scenario, timetable, dice))
}

// What all of a policy's trials have in common.
pub type Plan { scenario: Scenario, timetable: Timetable, policy: Policy, tables: Tables }

pub fn Plan.new(scenario: Scenario, timetable: Timetable, policy: Policy) -> Plan {
  proved require fits(scenario, policy)

  Plan { scenario, timetable, policy, tables: Tables.new(policy.delays) }
}

pub fn Plan.run(self, group: Group) -> List<Outcome> {
  var trials = Trials.new(self, group.keys)
  trials.run(self, group.requests)
  trials.outcomes(@scenario)
}

fn Trials.new(plan: Plan, keys: Row) -> Trials {
  (scenario, policy) = (plan.scenario, plan.policy)
  batch_count = min(policy.timeout, scenario.ticks + 1)
  outage_end = each_lane(k => u32(Dice { key: keys[k] }.outage_length(scenario)))
  Trials {
    keys,
    outage_end,
    queue: Queue.new(scenario.queue_limit, batch_count),
    health: Health.new(outage_end),
    batches: List.filled(batch_count * policy.attempt_limit(), zeros),
    calendars: List.filled_by(
      policy.delays.size,
      retry => Calendar.new(policy.delays[retry], retry, plan.tables),
    ),
    failed: List.filled(policy.attempt_limit(), zeros),
    credit: [u32(100 * (policy.budget?.reserve else 0)); lanes],
  }
}

simd fn Trials.run(edit self, plan: Plan, all_requests: Totals) {
  ticks = plan.scenario.ticks
  for start in 0..ticks by block {
    end = min(start + block, ticks)
    for tick in start..end {
      @arrivals[tick % block] = plan.timetable.arrivals(@keys, tick)
      @requests.add(@arrivals[tick % block])
      @involved[tick % block] = plus(@waiting, @requests.recent)
    }

    for tick in start..end { @step(plan, tick) }
    if end % block == 0 {
      for edit calendar in @calendars { calendar.end_block() }
    }

    @waiting = @waiting_after(end - 1)
    @carry()
    if plan.timetable.keeps_up and @is_idle() {
      @serve_the_rest(all_requests)
      return
    }
  }
}

inline fn Trials.waiting_after(self, tick: Ticks) -> Row {
  minus(@involved[tick % block], plus(@queue.served.recent, @abandoned.recent))
}

// In every lane, the outage is over and no request is waiting.
inline fn Trials.is_idle(self) -> Bool {
  is_zero(@waiting) and is_zero(@queue.length) and @health.has_cleared()
}

// Nothing can fail again, so each request that's still to come is answered as it arrives.
fn Trials.serve_the_rest(edit self, all_requests: Totals) {
  for k in 0..lanes {
    rest = all_requests[k] - @requests.earlier[k]
    @requests.earlier[k] += rest
    @attempts.earlier[k] += rest
    @queue.worked.earlier[k] += rest
    @queue.served.earlier[k] += rest
  }
}

// Makes room in the lanes for another block.
inline fn Trials.carry(edit self) {
  @requests.carry()
  @attempts.carry()
  @abandoned.carry()
  @queue.carry()
}

inline fn Trials.step(edit self, plan: Plan, tick: Ticks) {
  rates = plan.timetable.at(tick)
  capacity =
    each_lane(k => if u32(tick) < @outage_end[k] { rates.when_down } else { rates.when_up })
  fresh = @arrivals[tick % block]
  sent = plus(fresh, @due)
  @attempts.add(sent)

  newest = @queue.newest * @failed.size
  @batches[newest] = fresh
  failures = @queue.step(sent, capacity)
  oldest = @queue.newest * @failed.size
  @refuse(newest, sent, failures.refused, tick)
  @time_out(oldest, failures, tick)

  all_failures = plus(failures.refused, failures.late)
  @give_up(plan.policy, all_failures, fresh, tick)
  @health.note(tick, all_failures, @queue.length, @waiting_after(tick))
  @retry(oldest, tick)
}

// Moves the attempts that were refused from the batch that begins at `first` to `failed`.
inline fn Trials.refuse(edit self, first: Size, sent: Row, refused: Row, tick: Ticks) {
  if is_zero(refused) { return }

  var choice = Choice.new(@refusal_rolls.at(@keys, tick, :refusals), sent, refused)
  edit batch = @batches[first..][..@failed.size]
  for attempt, edit failed in @failed {
    failed = choice.among_next(batch[attempt])
    batch[attempt] = minus(batch[attempt], failed)
  }
}

// Adds the late attempts of the batch that begins at `first` to `failed`.
inline fn Trials.time_out(edit self, first: Size, failures: Failures, tick: Ticks) {
  if is_zero(failures.late) { return }

  batch = @batches[first..][..@failed.size]
  if is_zero(minus(failures.oldest, failures.late)) {
    for attempt, edit failed in @failed { failed = plus(failed, batch[attempt]) }
  } else {
    var choice =
      Choice.new(@timeout_rolls.at(@keys, tick, :timeouts), failures.oldest, failures.late)
    for attempt, edit failed in @failed { failed = plus(failed, choice.among_next(batch[attempt])) }
  }
}

// Takes out of `failed` the requests that have used their last attempt, or are denied a retry.
inline fn Trials.give_up(edit self, policy: Policy, failures: Row, fresh: Row, tick: Ticks) {
  last = @failed.size - 1
  wanted = minus(failures, @failed[last])
  @abandoned.add(@failed[last])
  @failed[last] = zeros

  budget = policy.budget else return
  denied = minus(wanted, @spend(budget, wanted, fresh))
  if is_zero(denied) { return }

  @abandoned.add(denied)
  var choice = Choice.new(@budget_rolls.at(@keys, tick, :budget), wanted, denied)
  for edit failed in @failed[..last] { failed = minus(failed, choice.among_next(failed)) }
}

// Empties `failed` into the calendars, and starts the next tick's batch at `first`.
inline fn Trials.retry(edit self, first: Size, tick: Ticks) {
  edit batch = @batches[first + 1..][..@calendars.size]
  edit failed = @failed[..@calendars.size]
  var all_due = zeros
  for retry, edit calendar in @calendars {
    batch[retry] = calendar.advance(failed[retry], @keys, tick)
    failed[retry] = zeros
    all_due = plus(all_due, batch[retry])
  }

  @due = all_due
}

inline fn Trials.spend(edit self, budget: Budget, wanted: Row, fresh: Row) -> Row {
  credit = each_lane(k => @credit[k] +% fresh[k] *% u32(budget.percent))
  granted = least(wanted, rows.hundreds(credit))
  @credit = least(each_lane(k => credit[k] -% 100 *% granted[k]), [u32(budget.most_kept()); lanes])
  granted
}

// The waiting requests are counted from the calendars themselves, so that Outcome's check would
// notice one that had gone missing there.
fn Trials.outcomes(edit self, scenario: Scenario) -> List<Outcome> {
  var waiting = plus(@queue.live, @due)
  for edit calendar in @calendars { waiting = plus(waiting, calendar.drain(scenario.ticks)) }

  List.filled_by(lanes, k => Outcome {
    requests: @requests.earlier[k],
    served: @queue.served.earlier[k],
    abandoned: @abandoned.earlier[k],
    waiting: waiting[k],
    attempts: @attempts.earlier[k],
    wasted: @queue.worked.earlier[k] - @queue.served.earlier[k],
    recovery: @health.recovery(k, scenario),
  })
}

// Some requests out of a circle: those from `start` to `end`, and `wrapped` more from its
// beginning.
type Choice { start: Row, end: Row, wrapped: Row, passed: Row = zeros, chosen: Row }

inline fn Choice.new(roll: Row, total: Row, wanted: Row) -> Choice {
  start = high_product(roll, total)
  end = plus(start, wanted)
  Choice { start, end, wrapped: excess(end, total), chosen: start }
}

// How many of the next `count` requests in the circle are chosen. `chosen` counts from `start`.
inline fn Choice.among_next(edit self, count: Row) -> Row {
  @passed = plus(@passed, count)
  chosen = each_lane(k => min(max(@passed[k], @start[k]), @end[k]) +% min(@passed[k], @wrapped[k]))
  minus(chosen, replace(edit @chosen, chosen))
}
