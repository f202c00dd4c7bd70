// Runs 32 trials side by side, one in each SIMD lane, with exactly the plain run's results.
//
// All the lanes are at the same tick of the same policy, so they always use the same row of each
// table, and nothing has to be gathered or scattered. Only the counts in the rows differ.
import ./calendar { Calendar, Tables }
import ./dice { Dice, Rolls }
import ./plain
import ./rows {
  Row, block, each_lane, excess, high_product, is_zero, lanes, least, minus, plus, zeros,
}
import ./scenario { Budget, Count, Outcome, Policy, Scenario, Ticks }
import ./timetable { Timetable }

// A backlog can outgrow a lane, if the queue has no limit. The rest of it is then set aside.
const most_stale = (1 << 31) - 1

// A count for each lane that isn't limited to 32 bits.
type Totals = [Int; lanes]

// A count that only grows. A lane has what's been added in this block of ticks.
type Counter { recent: Row = zeros, earlier: Totals = [0; lanes] }

inline fn Counter.add(edit self, count: Row) { @recent = plus(@recent, count) }

inline fn Counter.carry(edit self) {
  for k in 0..lanes { @earlier[k] += @recent[k] }
  @recent = zeros
}

fn Counter.total(self, lane: Int) -> Count { @earlier[lane] + @recent[lane] }

// Stands for a tick that hasn't come yet. It's later than any real one.
const not_yet = u32.max_value()

type Trials {
  keys: Row,
  outage_end: Row,
  arrivals: [Row; block] = [zeros; block],
  refusal_rolls: Rolls = Rolls.new(),
  timeout_rolls: Rolls = Rolls.new(),
  budget_rolls: Rolls = Rolls.new(),

  // The queue. Serving it only has to lower `stale` and `live`, since it's first in, first out:
  // at a batch's deadline, whatever is live beyond the later batches has to be its own.
  stale: Row = zeros,
  stale_aside: Totals = [0; lanes],
  live: Row = zeros,
  batches: List<Row>,  // a ring with a batch for each tick of the timeout, and a row per attempt
  batch_sizes: List<Row>,
  all_batches: Row = zeros,  // the sum of `batch_sizes`
  newest: Size = 0,

  calendars: List<Calendar>,
  due: Row = zeros,          // the retries for the next tick, which are in its batch already
  backing_off: Row = zeros,  // those, and the ones in the calendars
  failed: List<Row>,         // this tick's failures, by attempt
  credit: Row,

  requests: Counter = Counter {},
  served: Counter = Counter {},
  abandoned: Counter = Counter {},
  retries: Counter = Counter {},
  wasted: Counter = Counter {},

  drained_at: Row = [not_yet; lanes],
  cleared_at: Row = [not_yet; lanes],
}

// Whether every count is sure to fit in a lane. None is more than the attempts of the requests that
// take part in one block, apart from the credit, the backlog, and places in a `Choice`, which may
// be twice that.
pub fn fits(scenario: Scenario, policy: Policy) -> Bool {
  busiest_tick = 2 * scenario.traffic.per_thousand_ticks.ceil_div(1000)
  span = min(policy.lifetime() + block, scenario.ticks)
  attempts = (scenario.herd + busiest_tick * span) * policy.attempt_limit()
  all_attempts = (scenario.herd + busiest_tick * scenario.ticks) * policy.attempt_limit()
  credit = match policy.budget {
    some(budget) => budget.most_kept() + (scenario.herd + busiest_tick) * budget.percent
    none => 0
  }

  // While some of a backlog is set aside, the rest has to outlast a block.
  fastest = max(scenario.capacity.per_thousand_ticks, scenario.outage_capacity.per_thousand_ticks)
  backlog_fits = scenario.queue_limit is not none
    or min(all_attempts, block * fastest.ceil_div(1000) + 1) <= most_stale

  backlog_fits and max(2 * attempts, credit) <= u32.max_value()
}

// A trial for each lane. They're the same under every policy, and so are their numbers of requests.
pub type Group { keys: Row, requests: Totals }

pub simd fn Group.new(scenario: Scenario, timetable: Timetable, dice: [Dice; lanes]) -> Group {
  keys = each_lane(k => dice[k].key)
  var requests = Counter {}
  for start in 0..scenario.ticks by block {
    for tick in start..min(start + block, scenario.ticks) {
      requests.add(timetable.arrivals(keys, tick))
    }

    requests.carry()
  }

  Group { keys, requests: requests.earlier }
}

fn run_plainly(scenario: Scenario, policy: Policy, dice: [Dice; lanes]) -> List<Outcome> {
  dice.map(one => plain.run(scenario, policy, one))
}

pub fn run(scenario: Scenario, policy: Policy, dice: [Dice; lanes]) -> List<Outcome> {
  proved require fits(scenario, policy)
  tested claim same as run_plainly

  timetable = Timetable.new(scenario)
  Plan.new(scenario, timetable, policy).run(Group.new(scenario, timetable, dice))
}

// What all of a policy's trials have in common.
pub type Plan { scenario: Scenario, timetable: Timetable, policy: Policy, tables: Tables }

pub fn Plan.new(scenario: Scenario, timetable: Timetable, policy: Policy) -> Plan {
  proved require fits(scenario, policy)

  Plan { scenario, timetable, policy, tables: Tables.new(policy.delays) }
}

pub fn Plan.run(self, group: Group) -> List<Outcome> {
  var trials = Trials.new(self, group.keys)
  trials.run(self, group.requests)
  trials.outcomes(@scenario)
}

fn Trials.new(plan: Plan, keys: Row) -> Trials {
  (scenario, policy) = (plan.scenario, plan.policy)
  batch_count = min(policy.timeout, scenario.ticks + 1)
  Trials {
    keys,
    outage_end: each_lane(k => u32(Dice { key: keys[k] }.outage_length(scenario))),
    batches: List.filled(batch_count * policy.attempt_limit(), zeros),
    batch_sizes: List.filled(batch_count, zeros),
    calendars: List.filled_by(
      policy.delays.size,
      retry => Calendar.new(policy.delays[retry], retry, plan.tables),
    ),
    failed: List.filled(policy.attempt_limit(), zeros),
    credit: [u32(100 * (policy.budget?.reserve else 0)); lanes],
  }
}

simd fn Trials.run(edit self, plan: Plan, all_requests: Totals) {
  ticks = plan.scenario.ticks
  for start in 0..ticks by block {
    end = min(start + block, ticks)
    for tick in start..end {
      @arrivals[tick % block] = plan.timetable.arrivals(@keys, tick)
      @requests.add(@arrivals[tick % block])
    }

    for tick in start..end { @step(plan, tick) }
    if end % block == 0 {
      for edit calendar in @calendars { calendar.end_block() }
    }

    @carry()
    if plan.timetable.keeps_up and @is_idle() {
      @serve_the_rest(all_requests)
      return
    }
  }
}

// In every lane, the outage is over and no request is waiting.
inline fn Trials.is_idle(self) -> Bool {
  is_zero(
    each_lane(k => @stale[k] | @live[k] | @backing_off[k] | u32(Int(@cleared_at[k] == not_yet)))
  )
}

// Nothing can fail again, so each request that's still to come is answered as it arrives.
fn Trials.serve_the_rest(edit self, all_requests: Totals) {
  for k in 0..lanes { @served.earlier[k] += all_requests[k] - @requests.earlier[k] }
  @requests.earlier = all_requests
}

// Makes room in the lanes for another block.
inline fn Trials.carry(edit self) {
  @requests.carry()
  @served.carry()
  @abandoned.carry()
  @retries.carry()
  @wasted.carry()
  for k in 0..lanes {
    stale = @stale_aside[k] + @stale[k]
    @stale[k] = u32(min(stale, most_stale))
    @stale_aside[k] = stale - @stale[k]
  }
}

inline fn Trials.step(edit self, plan: Plan, tick: Ticks) {
  rates = plan.timetable.at(tick)
  capacity = @by_state(tick, rates.when_down, rates.when_up)
  fresh = @arrivals[tick % block]
  @send(fresh)

  refused = match plan.scenario.queue_limit {
    some(limit) => @refuse(tick, capacity, u32(limit))
    none => zeros
  }

  @work(capacity)
  failures = plus(refused, @time_out(tick))
  @retry(plan.policy, tick, failures, fresh)
  @note_health(tick, failures)
}

inline fn Trials.by_state(self, tick: Ticks, down: u32, up: u32) -> Row {
  each_lane(k => if u32(tick) < @outage_end[k] { down } else { up })
}

// Makes the newest batch, from the new requests and the retries that have come due.
inline fn Trials.send(edit self, fresh: Row) {
  @batches[@newest * @failed.size] = fresh
  @backing_off = minus(@backing_off, @due)
  @retries.add(@due)

  sent = plus(fresh, @due)
  @batch_sizes[@newest] = sent
  @all_batches = plus(@all_batches, sent)
  @live = plus(@live, sent)
}

// Takes what the queue has no room for back out of the newest batch, and returns how many that is.
inline fn Trials.refuse(edit self, tick: Ticks, capacity: Row, limit: u32) -> Row {
  refused = excess(excess(plus(@stale, @live), capacity), [limit; lanes])
  if is_zero(refused) { return zeros }

  var choice = Choice.new(@refusal_rolls.at(@keys, tick, :refusals), @batch_sizes[@newest], refused)
  first = @newest * @failed.size
  for attempt, edit failed in @failed {
    sent = @batches[first + attempt]
    failed = choice.among_next(sent)
    @batches[first + attempt] = minus(sent, failed)
  }

  @batch_sizes[@newest] = minus(@batch_sizes[@newest], refused)
  @all_batches = minus(@all_batches, refused)
  @live = minus(@live, refused)
  refused
}

inline fn Trials.work(edit self, capacity: Row) {
  wasted = least(@stale, capacity)
  @stale = minus(@stale, wasted)
  @wasted.add(wasted)

  served = least(@live, minus(capacity, wasted))
  @live = minus(@live, served)
  @served.add(served)
}

// Retires the oldest batch, whose place the next tick's takes. Returns how many of it timed out.
inline fn Trials.time_out(edit self, tick: Ticks) -> Row {
  oldest = after(@newest, @batch_sizes.size)
  @newest = oldest
  @all_batches = minus(@all_batches, @batch_sizes[oldest])

  late = excess(@live, @all_batches)
  if is_zero(late) { return zeros }

  first = oldest * @failed.size
  if is_zero(minus(@batch_sizes[oldest], late)) {
    for attempt, edit failed in @failed { failed = plus(failed, @batches[first + attempt]) }
  } else {
    var choice = Choice.new(@timeout_rolls.at(@keys, tick, :timeouts), @batch_sizes[oldest], late)
    for attempt, edit failed in @failed {
      failed = plus(failed, choice.among_next(@batches[first + attempt]))
    }
  }

  @live = minus(@live, late)
  @stale = plus(@stale, late)
  late
}

// Abandons or reschedules this tick's failures, and so leaves `failed` empty.
inline fn Trials.retry(edit self, policy: Policy, tick: Ticks, failures: Row, fresh: Row) {
  wanted = minus(failures, replace(edit @failed[@calendars.size], zeros))
  granted = if policy.budget is some(budget) { @spend(budget, wanted, fresh) } else { wanted }
  @abandoned.add(minus(failures, granted))
  @backing_off = plus(@backing_off, granted)

  denied = minus(wanted, granted)
  if not is_zero(denied) {
    var choice = Choice.new(@budget_rolls.at(@keys, tick, :budget), wanted, denied)
    for edit failed in @failed { failed = minus(failed, choice.among_next(failed)) }
  }

  first = @newest * @failed.size
  var all_due = zeros
  for retry, edit calendar in @calendars {
    due = calendar.advance(replace(edit @failed[retry], zeros), @keys, tick)
    @batches[first + retry + 1] = due
    all_due = plus(all_due, due)
  }

  @due = all_due
}

inline fn Trials.spend(edit self, budget: Budget, wanted: Row, fresh: Row) -> Row {
  credit = each_lane(k => @credit[k] +% fresh[k] *% u32(budget.percent))
  granted = least(wanted, rows.hundreds(credit))
  @credit = least(each_lane(k => credit[k] -% 100 *% granted[k]), [u32(budget.most_kept()); lanes])
  granted
}

inline fn Trials.note_health(edit self, tick: Ticks, failures: Row) {
  trouble = plus(failures, @by_state(tick, 1, 0))
  queued = plus(@stale, @live)
  unfinished = plus(queued, @backing_off)
  @drained_at = first_empty(@drained_at, queued, trouble, tick)
  @cleared_at = first_empty(@cleared_at, unfinished, trouble, tick)
}

// Updates the first tick since the last trouble in which `count` was 0.
inline fn first_empty(so_far: Row, count: Row, trouble: Row, tick: Ticks) -> Row {
  now = each_lane(k => if count[k] == 0 { u32(tick) } else { not_yet })
  each_lane(k => if trouble[k] == 0 { min(so_far[k], now[k]) } else { not_yet })
}

// The waiting requests are counted from the calendars themselves, so that Outcome's check would
// notice one that had gone missing there.
fn Trials.outcomes(edit self, scenario: Scenario) -> List<Outcome> {
  var waiting = plus(@live, @due)
  for edit calendar in @calendars { waiting = plus(waiting, calendar.drain(scenario.ticks)) }

  List.filled_by(lanes, k => {
    has_settled = Int(@cleared_at[k]) + scenario.settle <= scenario.ticks
    Outcome {
      requests: @requests.total(k),
      served: @served.total(k),
      abandoned: @abandoned.total(k),
      waiting: waiting[k],
      attempts: @requests.total(k) + @retries.total(k),
      wasted: @wasted.total(k),
      recovery: if has_settled { Int(@drained_at[k]) - @outage_end[k] } else { none },
    }
  })
}

inline fn after(at: Size, ring_size: Size) -> Size {
  if at + 1 < ring_size { at + 1 } else { 0 }
}

// Some requests out of a circle: those from `start` to `end`, and `wrapped` more from its
// beginning.
type Choice { start: Row, end: Row, wrapped: Row, passed: Row = zeros, chosen: Row }

inline fn Choice.new(roll: Row, total: Row, wanted: Row) -> Choice {
  start = high_product(roll, total)
  end = plus(start, wanted)
  Choice { start, end, wrapped: excess(end, total), chosen: start }
}

// How many of the next `count` requests in the circle are chosen. `chosen` counts from `start`.
inline fn Choice.among_next(edit self, count: Row) -> Row {
  @passed = plus(@passed, count)
  chosen = each_lane(k => min(max(@passed[k], @start[k]), @end[k]) +% min(@passed[k], @wrapped[k]))
  minus(chosen, replace(edit @chosen, chosen))
}
