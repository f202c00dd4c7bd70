// Runs 32 trials side by side, one in each SIMD lane, with exactly the plain run's results.
//
// All the lanes are at the same tick of the same policy, so they always use the same row of each
// table, and nothing has to be gathered or scattered. Only the counts in the rows differ.
import ./calendar { Calendar, Tables, horizon }
import ./circle { CircleDraw, Draw }
import ./counter { Counter, LaneTotals }
import ./dice { Dice, Rolls, RowDice }
import ./early { EarlyCalendar }
import ./fits { backlog_fits, backlog_is_small, block_fits, credit_fits, fits, is_fit, is_fitting }
import ./group { Group }
import ./health { Health }
import ./model { Model, Sums, tick_in }
import ./queue { FailureCounts, Queue, most_stale }
import ./recovery { Progress }
import ./rows {
  Counts, Lane, Row, block, each_count, each_lane, each_short, empty, from_wide, is_zero, lane_size,
  lanes, least, minus, plus, widen, wrapped, zeros,
}
import ./scenario { Budget, Failure, Outcome, Policy, Retry, Scenario, Ticks, max_ticks }
import ./shares
import ./storm { Storm }
import ./timeline { RunningTotal, Timeline, are_running_totals }
import ./timetable { Rates, Timetable }

part proofs/vector

// Short lanes are exact while no tick has more attempts than this. Then a tick's failures leave a
// lane's top bit clear.
pub const most_short: u16 = (1 << 14) - 1

// A calendar's count may be up to its width more than two ticks' failures.
const widest_short = 1 << 15

type LaneState<T: Lane> {
  dice: RowDice,
  outage_end: Row,
  now: Ticks = 0,  // the next tick to run
  refusal_rolls: Rolls = Rolls.new(),
  timeout_rolls: Rolls = Rolls.new(),
  budget_rolls: Rolls = Rolls.new(),

  // For each tick of this block, its new requests, and all that have been in the block by then.
  arrivals: [Counts<T>; block],
  involved: [Row; block] = [zeros; block],
  waiting: Row = zeros,  // as the block began

  models: ProofOnly<List<Model>>,  // what each lane follows
  queue: Queue,
  health: Health,
  batches: List<Counts<T>>,       // the queue's ring of batches, with a row for each attempt number
  failed: List<Counts<T>>,        // one group of this tick's failures, by attempt number
  refused: List<Counts<T>>,       // this tick's refusals that have been granted a retry
  calendars: List<Calendar<T>>,   // for the retries of timeouts
  early: List<EarlyCalendar<T>>,  // for those of refusals, if there can be any
  due: Counts<T>,                 // the retries for the next tick, which are in its batch already
  credit: Row,

  requests: Counter = Counter {},
  attempts: Counter = Counter {},
  abandoned: Counter = Counter {},

  is_watched: Bool = false,
  running_totals: List<RunningTotal> = [],  // the first lane's, if it's watched
}
  claim @models.size == lanes

// What all of a policy's trials have in common.
pub type Plan {
  pub readonly scenario: Scenario,
  timetable: Timetable,
  policy: Policy,
  tables: Tables,
  storm: Storm?,
}
  claim @is_valid()

pub spec fn Plan.model(self, dice: Dice) -> Model {
  Model { scenario: @scenario, policy: @policy, dice }
}

pub fn Plan.new(scenario: Scenario, timetable: Timetable, policy: Policy) -> Plan {
  proved require fits(scenario, policy) and timetable.is_of(scenario) and timetable.quietest >= 0
  claim result.scenario == scenario
    and every dice: Dice { result.model(dice) == Model { scenario, policy, dice } }

  Plan {
    scenario,
    timetable,
    policy,
    tables: Tables.new(policy.delays),
    storm: Storm.of(scenario, timetable, policy),
  }
}

// Tries short lanes first, if it looks as if they'll do.
pub fn Plan.run(self, group: Group) -> List<Outcome> {
  proved require group.is_of(@scenario)
  claim result.size == lanes
    and every k, outcome in result { @model(group.dice(k)).ends_in(outcome) }

  if @is_small() and @run_in<u16>(group) is some(outcomes) { return outcomes }

  @run_in<u32>(group) else panic("only short lanes can be too short")
}

fn Plan.is_small(self) -> Bool {
  @timetable.busiest * @policy.attempt_limit() <= most_short
    and @policy.delays.all(window => window.width() <= widest_short)
}

fn Plan.run_in<T: Lane>(self, group: Group) -> List<Outcome>? {
  proved require group.is_of(@scenario) and @suits<T>()
  claim if result is some(outcomes) {
    outcomes.size == lanes
      and every k, outcome in outcomes { @model(group.dice(k)).ends_in(outcome) }
  }

  var state = LaneState<T>.new(self, group.keys)
  spec models = state.models
  prove every k in 0..lanes {
    group.requests[k] == models[k].sums(@scenario.ticks).requests
  } by {
    models[k].counts_requests(@scenario.ticks)
  }

  if state.run(self, group.requests) { state.outcomes(@scenario, proof_only(models)) } else { none }
}

// Runs one trial, in periods of `length` ticks. Even with every lane on the same one, that's much
// quicker than a plain run.
pub fn Plan.watch(self, dice: Dice, length: Int) -> Timeline {
  require length >= 1
  claim result.is_of(@model(dice), length)

  if @is_small() and @watch_in<u16>(dice, length) is some(timeline) { return timeline }

  @watch_in<u32>(dice, length) else panic("only short lanes can be too short")
}

// Any tick may be shown, so this takes no shortcuts.
fn Plan.watch_in<T: Lane>(self, dice: Dice, length: Int) -> Timeline? {
  spec model = @model(dice)
  proved require length >= 1 and @suits<T>()
  claim if result is some(timeline) { timeline.is_of(model, length) }

  var state = LaneState<T>.new(self, [dice.key; lanes], is_watched: true)
  while state.now < @scenario.ticks {
    invariant state.is_watched and state.offset(0) == Sums {} and state.has_totals(state.now)

    if not state.run_block(self, min(state.now + block, @scenario.ticks)) { return none }
  }

  recovery = state.health.recovery(0, @scenario)
  Timeline.new(
    dice.outage_length(@scenario),
    recovery,
    state.running_totals,
    length,
    proof_only(model),
  )
}

fn Plan.calendars<T: Lane>(self) -> List<Calendar<T>> {
  proved require @suits<T>()
  claim result.size == @policy.delays.size
  claim every retry, calendar in result {
    every dice: RowDice {
      every first: Ticks {
        if first % block == 0 {
          calendar.is_empty_at(dice, retry, @policy.delays[retry], first)
        }
      }
    }
  }

  List.filled_by(
    @policy.delays.size,
    retry => Calendar<T>.new(@policy.delays[retry], retry, @tables),
  )
}

fn Plan.early_calendars<T: Lane>(self) -> List<EarlyCalendar<T>> {
  proved require @suits<T>()
  claim result.size == if @scenario.queue_limit is none { 0 } else { @policy.delays.size }
  claim every retry, calendar in result {
    every dice: RowDice { calendar.is_empty_at(dice, retry, @policy.delays[retry], 0) }
  }

  if @scenario.queue_limit is none { return [] }
  List.filled_by(
    @policy.delays.size,
    retry => EarlyCalendar<T>.new(@policy.delays[retry], retry, @tables),
  )
}

fn LaneState.new(plan: Plan, keys: Row, is_watched: Bool = false) -> LaneState<T> {
  proved require plan.suits<T>()
  claim result.is_between_blocks() and result.is_of(plan) and result.now == 0 by {
    result.begins(0)
  }

  claim result.models == plan.models(keys) and every k in 0..lanes { result.offset(k) == Sums {} }
  claim result.is_watched == is_watched and result.running_totals.size == 0

  (scenario, policy) = (plan.scenario, plan.policy)
  batch_count = min(policy.timeout, scenario.ticks + 1)
  outage_end = each_lane(k => u32(Dice { key: keys[k] }.outage_length(scenario)))
  LaneState {
    dice: RowDice.new(keys),
    outage_end,
    models: proof_only(plan.models(keys)),
    arrivals: [empty<T>(); block],
    due: empty(),
    queue: Queue.new(scenario.queue_limit, batch_count),
    health: Health.new(outage_end),
    batches: List.filled(batch_count * policy.attempt_limit(), empty<T>()),
    calendars: plan.calendars<T>(),
    early: plan.early_calendars<T>(),
    failed: List.filled(policy.attempt_limit(), empty<T>()),
    refused: List.filled(policy.attempt_limit(), empty<T>()),
    credit: [u32(100 * (policy.budget?.reserve else 0)); lanes],
    is_watched,
  }
}

// Returns false if a tick had too many attempts for the lanes.
fn LaneState.run(edit self, plan: Plan, all_requests: LaneTotals) -> Bool {
  spec trials = old @models
  proved require @is_between_blocks()
    and @is_of(plan)
    and @now == 0
    and @stands_for(trials, plan, false, 0)
  proved require every k, trial in trials {
    all_requests[k] == trial.sums(plan.scenario.ticks).requests
  }

  claim if result {
    every k, trial in trials { @ends_as(k, trial) }
  }

  spec var left_at: Ticks = 0
  ticks = plan.scenario.ticks
  var has_skipped = false
  while @now < ticks {
    invariant @is_between_blocks() and @is_of(plan) and (@now % block == 0 or @now == ticks)
    invariant @stands_for(trials, plan, has_skipped, left_at)

    if not @run_block(plan, min(@now + block, ticks)) { return false }

    if plan.timetable.keeps_up and @is_idle() {
      prove not has_skipped by {
        if has_skipped {
          @models[0].storms(@models[0].start, @now, plan.timetable.quietest)
          @models[0].waits(@now)
        }
      }

      @serve_the_rest(all_requests, proof_only(plan))
      return true
    }

    if plan.storm is some(storm) and @now < storm.resume and @is_swamped(storm) {
      prove not has_skipped
      prove every k in 0..lanes { trials[k].is_swamped(@now, plan.timetable.quietest) } by {
        plan.is_swamping(trials[k], @now)
      }

      proof trials[0].leads_more(0, trials[0].limit())
      spec left_at = @now
      @skip(plan, storm.resume)
      prove every k in 0..lanes { @models[k].is_swamped(@now, plan.timetable.quietest) } by {
        @models[k].begins()
      }

      has_skipped = true
    }
  }

  spec counted = self
  if has_skipped { @abandon_the_rest(all_requests) }
  prove every k in 0..lanes { @ends_as(k, trials[k]) } by {
    if has_skipped {
      ends_storm(
        trials[k],
        @models[k],
        left_at,
        plan.timetable.quietest,
        counted.counted(k),
        @counted(k),
      )
    }
  }

  true
}

simd fn LaneState.run_block(edit self, plan: Plan, end: Ticks) -> Bool {
  spec has_totals =
    old @is_watched and (old self).offset(0) == Sums {} and (old self).has_totals(old @now)
  proved require @is_between_blocks() and @is_of(plan) and @now % block == 0
  proved require @now < end <= min(@now + block, plan.scenario.ticks)
  claim if result { @is_between_blocks() and @now == end }
  claim if result {
    every k in 0..lanes { @offset(k) == (old self).offset(k) }
  }

  claim if result and has_totals { @has_totals(end) }

  start = replace(edit @now, end)
  @roll_arrivals(plan, start, end)
  rates = plan.timetable.from(start)
  for tick in start..end {
    invariant @follows(start, tick) and @has_calendars(start, tick)
    invariant if has_totals { @has_totals(tick) and @counted(0) == @models[0].sums(start) }

    prove every k in 0..lanes { is_capacity(rates[tick % block], @models[k], tick) } by {
      plan.foresees(@models[k], tick)
    }

    if not @step(plan.policy, rates[tick % block], tick) { return false }
    if @is_watched { @running_totals.push(@running_total(tick)) }
  }

  if end % block == 0 { @end_block(proof_only(start)) }
  @waiting = @waiting_after(end - 1)
  prove every k in 0..lanes { @waiting[k] == @models[k].waiting(end) } by { @models[k].waits(end) }
  prove every k in 0..lanes { queue.can_set_aside(@models[k], end) } by {
    backlog_fits(@models[k], end)
  }

  @carry(proof_only(start))
  true
}

inline fn LaneState.end_block(edit self, first: ProofOnly<Ticks>) {
  spec tick = first + block
  proved require @has_calendars(first, tick)
  claim @has_calendars(tick, tick)

  for edit calendar in @calendars { calendar.end_block(proof_only(@dice), proof_only(first)) }
}

simd fn LaneState.roll_arrivals(edit self, plan: Plan, start: Ticks, end: Ticks) {
  proved require are_alike(@models, @dice, @outage_end)
    and @is_of(plan)
    and @requests.recent == zeros
  proved require start % block == 0
    and @models[0].start <= start < end <= min(start + block, plan.scenario.ticks)
  proved require every k, model in @models { @waiting[k] == model.waiting(start) }
  claim @has_arrivals(start, end) and @requests.earlier == old @requests.earlier
  claim every k, model in @models {
    @requests.recent[k] == model.sums(end).requests - model.sums(start).requests
  }

  var so_far = zeros
  plan.timetable.each_arrival<T>(@dice, start, end, (place, fresh) => {
    invariant @has_arrivals(start, min(start + place, end))
    invariant every k, model in @models {
      so_far[k] == model.sums(min(start + place, end)).requests - model.sums(start).requests
    }

    prove every k in 0..lanes { fresh[k].wide() == @models[k].fresh(start + place) } by {
      plan.foresees(@models[k], start + place)
    }

    prove every k in 0..lanes {
      so_far[k] + fresh[k].wide()
        == @models[k].sums(start + place + 1).requests - @models[k].sums(start).requests
        <= most_stale - @waiting[k]
    } by {
      block_fits(@models[k], start, start + place + 1)
    }

    @arrivals[place] = fresh
    so_far = plus(so_far, widen(fresh))
    @involved[place] = plus(@waiting, so_far)
  })

  @requests.add(so_far)
}

// The first lane's, once this tick has run.
fn LaneState.running_total(self, tick: Ticks) -> RunningTotal {
  spec first = tick - tick % block
  spec model = @models[0]
  proved require tick < max_ticks and @follows(first, tick + 1) and @has_arrivals(first, tick + 1)
  proved require @waiting[0] == model.waiting(first)
  claim if model.start == 0 and @counted(0) == model.sums(first) { result.is_of(model, tick + 1) }

  served = @queue.served.total(0)
  RunningTotal {
    requests: @requests.earlier[0] + @involved[tick % block][0] - @waiting[0],
    served,
    abandoned: @abandoned.total(0),
    attempts: @attempts.total(0),
    wasted: @queue.worked.total(0) - served,
    backlog: @queue.stale(0) + @queue.live[0],
  }
}

inline fn LaneState.waiting_after(self, tick: Ticks) -> Row {
  minus(@involved[tick % block], plus(@queue.served.recent, @abandoned.recent))
}

// In every lane, the outage is over and no request is waiting.
inline fn LaneState.is_idle(self) -> Bool {
  @outage_end.all(end => end <= @now)
    and is_zero(@waiting)
    and is_zero(@queue.length)
    and @health.has_cleared()
}

// Nothing can fail again, so each request that's still to come is answered as it arrives.
fn LaneState.serve_the_rest(edit self, all_requests: LaneTotals, plan: ProofOnly<Plan>) {
  proved require @is_between_blocks()
    and @is_of(plan)
    and plan.timetable.keeps_up
    and @now > 0
    and @is_idle()
  proved require every k, model in @models {
    @offset(k) == Sums {} and all_requests[k] == model.sums(plan.scenario.ticks).requests
  }

  claim every k, model in @models { @ends_as(k, model) } by {
    plan.is_idling(model, @now)
    model.stays_idle(@now, plan.scenario.ticks)
  }

  for k in 0..lanes {
    invariant every lane in 0..lanes {
      more = if lane < k { all_requests[lane] - (old @requests).earlier[lane] } else { 0 }
      @counted(lane) == joined(
        (old self).counted(lane),
        Sums { requests: 1, attempts: 1, worked: 1, served: 1 },
        more,
      )
    }

    rest = all_requests[k] - @requests.earlier[k]
    @requests.earlier[k] += rest
    @attempts.earlier[k] += rest
    @queue.worked.earlier[k] += rest
    @queue.served.earlier[k] += rest
  }
}

fn LaneState.is_swamped(self, storm: Storm) -> Bool {
  claim if result {
    every k in 0..lanes { @queue.stale_in(k) > storm.backlog }
  }

  for k in 0..lanes {
    if @queue.stale(k) <= storm.backlog { return false }
  }

  true
}

// Goes on to a later tick of a storm. The backlog is left as it is, since it's large enough
// already.
fn LaneState.skip(edit self, plan: Plan, resume: Ticks) {
  spec models = old @models
  spec left_at = old @now
  proved require @is_between_blocks() and @is_of(plan) and @can_skip(resume)
  claim @is_between_blocks() and @is_of(plan) and @now == resume
  claim every k, model in models { @models[k] == resumed_from(model, left_at, resume) }
  claim every k, model in models {
    @offset(k) == joined((old self).offset(k), skipped(model, left_at, resume), 1)
  }

  @abandon_scheduled()
  @abandon_batched()
  spec worked = @queue.worked.earlier
  spec queue = @queue
  for k in 0..lanes {
    invariant @queue == queue.with_worked(@queue.worked.earlier)
    invariant every lane, model in models {
      @queue.worked.earlier[lane]
        == worked[lane]
          + if lane < k { model.all_capacity(resume) - model.all_capacity(left_at) } else { 0 }
    }

    proof {
      unfold models[k].all_capacity(resume)
      unfold models[k].all_capacity(left_at)
    }

    @queue.worked.earlier[k] += plan.scenario.capacity_between(@now, resume, @outage_end[k])
  }

  spec resumed = models.map(model => resumed_from(model, left_at, resume))
  prove every k in 0..lanes { is_fitting(resumed[k]) } by {
    resumes_fitting(models[k], left_at, resume)
  }

  prove every k in 0..lanes { @health.progress(k) == Progress {} } by {
    models[k].is_troubled(left_at)
  }

  prove every k in 0..lanes { @credit[k] == 0 }
  prove every k in 0..lanes {
    models[k].waiting(left_at)
      == models[k].in_batches(left_at) + models[k].all_scheduled(@failed.size, left_at)
  } by {
    models[k].waits(left_at)
  }

  @now = resume
  @queue.drop_live(@models, proof_only(left_at), proof_only(resumed))
  @models = proof_only(resumed)
  @batches.fill(empty())
  (@due, @waiting) = (empty<T>(), zeros)
  @calendars.clear()  // This frees their memory first.
  @calendars = plan.calendars<T>()
  proof @begins(resume)
}

fn LaneState.abandon_scheduled(edit self) {
  proved require @is_between_blocks() and @models[0].scenario.queue_limit is none
  claim every k, model in @models {
    @abandoned.earlier[k] == (old @abandoned).earlier[k] + model.all_scheduled(@failed.size, @now)
      and @attempts.earlier[k] == (old @attempts).earlier[k] + model.promised(@failed.size, @now)
  } by {
    model.is_in_order(@failed.size - 1, @now)
  }

  claim @abandoned.recent == old @abandoned.recent and @attempts.recent == old @attempts.recent

  limit = @failed.size
  for retry in 0..limit - 1 {
    invariant @calendars.size == limit - 1
      and every later in retry..limit - 1 { @calendars[later] == (old @calendars)[later] }
    invariant every k, model in @models {
      @abandoned.earlier[k] == (old @abandoned).earlier[k] + model.all_scheduled(retry, @now)
        and @attempts.earlier[k] == (old @attempts).earlier[k] + model.promised(retry, @now)
    }

    scheduled = @drain(retry)
    prove every k in 0..lanes {
      model = @models[k]
      model.all_scheduled(retry + 1, @now) == model.all_scheduled(retry, @now) + scheduled[k]
        and model.promised(retry + 1, @now)
          == model.promised(retry, @now) + scheduled[k] * (limit - 1 - retry)
    }

    @abandon_later(scheduled, limit - 1 - retry)
  }
}

// Behind a stale attempt, none of a batch has been served. The newest hasn't been sent yet.
fn LaneState.abandon_batched(edit self) {
  spec size = (old @models)[0].ring_size()
  spec newest = old @queue.newest
  proved require @is_set_up() and newest < size == @models[0].policy.timeout
  proved require every k, model in @models { has_ring(@batches, newest, k, model, @now) }
  claim every k, model in @models {
    @abandoned.earlier[k] == (old @abandoned).earlier[k] + model.in_batches(@now)
      and @attempts.earlier[k]
        == (old @attempts).earlier[k]
          + model.unused(@failed.size, @now)
          - model.unused(@failed.size, @now + 1 - size)
  } by {
    model.balances(@now)
    model.balances(@now + 1 - size)
  }

  claim @abandoned.recent == old @abandoned.recent and @attempts.recent == old @attempts.recent

  limit = @failed.size
  proof shares.remainder_is(@batches.size, limit, size, 0)
  for batch in 0..@batches.size / limit {
    invariant every k, model in @models {
      @abandoned.earlier[k]
          == (old @abandoned).earlier[k]
            + in_slots(batch, newest, size, @now, tick => model.totals(:admitted, limit, tick))
        and @attempts.earlier[k]
          == (old @attempts).earlier[k]
            + in_slots(batch, newest, size, @now, tick => model.unused(limit, tick))
    }

    if batch == @queue.newest { continue }
    spec sent_at = tick_in(batch, newest, size, @now)
    prove every k in 0..lanes {
      has_counts(@batches, batch * limit, @models[k].admitted(sent_at), k)
    } by {
      unfold has_ring(@batches, newest, k, @models[k], @now)
    }

    @abandon_batch(batch * limit, proof_only(sent_at))
  }
}

fn LaneState.abandon_batch(edit self, first: Size, sent_at: ProofOnly<Int>) {
  proved require every k, model in @models {
    model.limit() == @failed.size and has_counts(@batches, first, model.admitted(sent_at), k)
  }

  claim @has_abandoned(old self, @failed.size, sent_at)

  limit = @failed.size
  for attempt in 0..limit {
    prove every k in 0..lanes {
      adds_admitted(@models[k], attempt, sent_at, @batches[first + attempt][k].wide())
    } by {
      @models[k].adds(attempt, sent_at)
    }

    @abandon_later(widen(@batches[first + attempt]), limit - 1 - attempt)
  }
}

fn LaneState.abandon_later(edit self, requests: Row, more_attempts: Int) {
  claim every k, count in requests {
    @abandoned.earlier[k] == (old @abandoned).earlier[k] + count
      and @attempts.earlier[k] == (old @attempts).earlier[k] + count * more_attempts
  }

  claim @abandoned.recent == old @abandoned.recent and @attempts.recent == old @attempts.recent

  for k, count in requests {
    @abandoned.earlier[k] += count
    @attempts.earlier[k] += count * more_attempts
  }
}

// Counts the requests that arrived in the ticks that were skipped.
fn LaneState.abandon_the_rest(edit self, all_requests: LaneTotals) {
  spec each_one = Sums { requests: 1, attempts: old @failed.size, abandoned: 1 }
  claim every k in 0..lanes {
    @counted(k)
      == joined((old self).counted(k), each_one, all_requests[k] - (old @requests).earlier[k])
  }

  for k in 0..lanes {
    rest = all_requests[k] - @requests.earlier[k]
    @requests.earlier[k] += rest
    @abandoned.earlier[k] += rest
    @attempts.earlier[k] += rest * @failed.size
  }
}

// Makes room in the lanes for another block.
inline fn LaneState.carry(edit self, first: ProofOnly<Ticks>) {
  @requests.carry()
  @attempts.carry()
  @abandoned.carry()
  @queue.carry(@models, first, proof_only(@now))
}

inline fn LaneState.step(edit self, policy: Policy, rates: Rates, tick: Ticks) -> Bool {
  spec first = tick - tick % block
  spec models = old @models
  proved require @follows(first, tick)
    and @has_calendars(first, tick)
    and @has_arrivals(first, tick + 1)
  proved require tick < models[0].scenario.ticks and policy == models[0].policy
  proved require every model in models { is_capacity(rates, model, tick) }
  claim if result {
    @follows(first, tick + 1) and @has_calendars(first, tick + 1)
  }

  claim every k in 0..lanes { @counted(k) == (old self).counted(k) }

  capacity =
    each_lane(k => if u32(tick) < @outage_end[k] { rates.when_down } else { rates.when_up })
  fresh = @arrivals[tick % block]
  sent = each_count(k => fresh[k].add_to_check(@due[k]))
  if T.is_short and not is_zero(each_short(k => sent[k].short() & ~most_short)) { return false }

  prove every k in 0..lanes {
    sent[k].wide() == models[k].sent(tick).sum()
      and (not T.is_short or sent[k].wide() <= most_short)
  } by {
    sends_all(models[k], tick)
  }

  prove every k in 0..lanes {
    tick_fits<T>(models[k], tick) and has_sufficed<T>(models[k], tick + 1)
  } by {
    fits_tick<T>(models[k], tick)
  }

  prove every k in 0..lanes { is_roomy(models[k], first, tick) } by {
    has_room(models[k], first, tick)
  }

  @attempts.add(widen(sent))

  newest = @queue.newest * @failed.size
  @batches[newest] = fresh
  counts = @queue.step(widen(sent), capacity, @models, proof_only(tick))
  oldest = @queue.newest * @failed.size
  if policy.budget is some(budget) { @earn(budget, widen(fresh)) }
  prove every k in 0..lanes { @credit[k] == models[k].earned(tick) } by {
    credit_fits(models[k], tick)
  }

  @refuse(policy, newest, sent, counts.refused, tick)
  spec abandoned = @abandoned.recent
  prove every k in 0..lanes {
    has_ring(@batches, @queue.newest, k, models[k], tick + 1)
      and has_counts(@batches, oldest, models[k].oldest(tick), k)
  } by {
    keeps_ring(@batches, old @batches, old @queue.newest, k, models[k], tick)
    turns_ring(@batches, old @queue.newest, @queue.newest, k, models[k], tick)
  }

  @time_out(policy, oldest, counts, tick)
  if policy.budget is some(budget) { @credit = least(@credit, [u32(budget.most_kept()); lanes]) }
  prove every k in 0..lanes { @credit[k] == models[k].credit(tick + 1) } by {
    keeps_credit(models[k], tick)
  }

  all_failures = plus(counts.refused, counts.late)
  prove every k in 0..lanes {
    @abandoned.recent[k] == models[k].sums(tick + 1).abandoned - models[k].sums(first).abandoned
  } by {
    abandons_both(models[k], first, tick, abandoned[k], @abandoned.recent[k])
  }

  waiting = @waiting_after(tick)
  prove every k in 0..lanes {
    waiting[k] == models[k].waiting(tick + 1) and all_failures[k] == models[k].failed(tick).sum()
  }

  @health.note(tick, all_failures, @queue.length, waiting)
  prove every k in 0..lanes { @health.progress(k) == models[k].progress(tick + 1) } by {
    unfold models[k].progress(tick + 1)
  }

  spec batches = @batches
  @retry_timeouts(oldest, tick)
  @retry_refusals(oldest, tick)
  prove every k in 0..lanes { has_ring(@batches, @queue.newest, k, models[k], tick + 1) } by {
    keeps_ring(@batches, batches, @queue.newest, k, models[k], tick + 1)
  }

  proof @keeps_rolls(tick, tick + 1)
  true
}

// Takes the attempts that were refused out of the batch that begins at `first`, and puts those that
// will be retried in `refused`.
inline fn LaneState.refuse(
  edit self,
  policy: Policy,
  first: Size,
  sent: Counts<T>,
  refused: Row,
  tick: Ticks,
) {
  proved require @is_stepping(tick) and policy == @models[0].policy
  proved require is_blank(@failed) and is_blank(@refused) and @refused.size == @failed.size
  proved require every k, model in @models {
    has_counts(@batches, first, model.sent(tick), k)
      and sent[k].wide() == model.sent(tick).sum()
      and refused[k] == model.refusals(tick)
      and @credit[k] == model.credit_for(:refusal, tick)
  }

  claim @is_stepping(tick) and is_same_outside(@batches, old @batches, first, @failed.size)
  claim is_blank(@failed) and @refused.size == @failed.size == (old @failed).size
  claim @has_given_up(old self, @refused, :refusal, tick)
  claim every k, model in @models { has_counts(@batches, first, model.admitted(tick), k) }

  proof @draws(:refusal, tick)
  if is_zero(refused) { return }

  spec draws = draws_of(@models, :refusals, tick)
  start = @refusal_rolls.below(sent, @dice, tick, :refusals)
  var circle = CircleDraw.new(sent, from_wide<T>(refused), start, proof_only(draws))
  edit batch = @batches[first..][..@failed.size]
  for attempt, edit failed in @failed {
    invariant every done in 0..attempt {
      every k, model in @models {
        batch[done][k].wide() == model.admitted(tick)[done]
          and @failed[done][k].wide() == model.refused(tick)[done]
      }
    }

    failed = circle.among_next(batch[attempt], proof_only(draws), proof_only(attempt))
    batch[attempt] = minus(batch[attempt], failed)
  }

  @give_up(policy, proof_only(:refusal), refused, tick)
  swap(edit @failed, edit @refused)
}

// Puts in `failed` the late attempts of the batch that begins at `first`, if they'll be retried.
inline fn LaneState.time_out(
  edit self,
  policy: Policy,
  first: Size,
  counts: FailureCounts,
  tick: Ticks,
) {
  proved require @is_stepping(tick) and policy == @models[0].policy and is_blank(@failed)
  proved require every k, model in @models {
    has_counts(@batches, first, model.oldest(tick), k)
      and counts.are_of(k, model, tick)
      and @credit[k] == model.credit_for(:timeout, tick)
  }

  claim @is_stepping(tick) and @has_given_up(old self, @failed, :timeout, tick)

  proof @draws(:timeout, tick)
  if is_zero(counts.late) { return }

  batch = @batches[first..][..@failed.size]
  if is_zero(minus(counts.oldest, counts.late)) {
    for attempt, edit failed in @failed {
      invariant has_late(@failed, @models, tick, attempt)

      failed = batch[attempt]
    }
  } else {
    total = from_wide<T>(counts.oldest)
    start = @timeout_rolls.below(total, @dice, tick, :timeouts)
    spec draws = draws_of(@models, :timeouts, tick)
    var circle = CircleDraw.new(total, from_wide<T>(counts.late), start, proof_only(draws))
    for attempt, edit failed in @failed {
      invariant circle.is_at(draws, attempt) and has_late(@failed, @models, tick, attempt)

      failed = circle.among_next(batch[attempt], proof_only(draws), proof_only(attempt))
    }
  }

  @give_up(policy, proof_only(:timeout), counts.late, tick)
}

// Takes out of `failed` the requests that have used their last attempt, or are denied a retry.
inline fn LaneState.give_up(
  edit self,
  policy: Policy,
  failure: ProofOnly<Failure>,
  failures: Row,
  tick: Ticks,
) {
  proved require @is_stepping(tick) and policy == @models[0].policy
  proved require every k, model in @models {
    has_counts(@failed, 0, model.group(failure, tick), k)
      and failures[k] == model.group(failure, tick).sum()
      and @credit[k] == model.credit_for(failure, tick)
  }

  claim @is_stepping(tick) and @has_given_up(old self, @failed, failure, tick)

  proof @draws(failure, tick)
  last = @failed.size - 1
  exhausted = widen(@failed[last])
  @abandoned.add(exhausted)
  @failed[last] = empty()

  if policy.budget is none { return }
  wanted = minus(failures, exhausted)
  denied = minus(wanted, @spend(wanted))
  if is_zero(denied) { return }

  @abandoned.add(denied)
  total = from_wide<T>(wanted)
  spec draws = draws_of(@models, :denials(failure), tick)
  spec hopeful = @failed
  start = @budget_rolls.below(total, @dice, tick, :budget)
  var circle = CircleDraw.new(total, from_wide<T>(denied), start, proof_only(draws))
  for attempt, edit failed in @failed[..last] {
    invariant circle.is_at(draws, attempt) and is_same_outside(@failed, hopeful, 0, attempt)
    invariant every done in 0..attempt {
      every k, model in @models {
        @failed[done][k].wide() == model.retried_for(failure, tick)[done]
      }
    }

    failed = minus(failed, circle.among_next(failed, proof_only(draws), proof_only(attempt)))
  }
}

// Empties `failed` into the calendars, and starts the next tick's batch at `first`.
inline fn LaneState.retry_timeouts(edit self, first: Size, tick: Ticks) {
  spec start = tick - tick % block
  proved require @is_stepping(tick)
    and @calendars.size == @failed.size - 1
    and @has_calendars(start, tick)
  proved require has_retried(@failed, @models, :timeout, tick)

  claim @has_calendars(start, tick + 1) and @has_timeouts(first, tick + 1) and is_blank(@failed)
  claim is_same_outside(@batches, old @batches, first, @failed.size)

  proof @draws(:timeout, tick)
  edit batch = @batches[first + 1..][..@calendars.size]
  edit failed = @failed[..@calendars.size]
  var all_due = empty<T>()
  for retry, edit calendar in @calendars {
    invariant every other, each in @calendars {
      has_dues(each, other, @dice, @models, start, if other < retry { tick + 1 } else { tick })
    }

    invariant every later in retry..failed.size { failed[later] == (old @failed)[later] }
    invariant every k, model in @models {
      all_due[k].wide() == checked<T>(model.all_due(:timeout, retry, tick + 1))
        and every done in 0..retry {
          failed[done][k].wide() == 0
            and batch[done][k].wide() == model.due_for(:timeout, done, tick + 1, tick + 1)
        }
    }

    spec before = calendar
    prove every k in 0..lanes {
      failed[retry][k].wide() == @models[k].retried_for(:timeout, tick)[retry]
        and 2 * failed[retry][k].wide() < lane_size<T>()
    } by {
      prove is_drawn(@models[k], :timeout, tick, retry) and tick_fits<T>(@models[k], tick)
    }

    prove before.is_sound(@dice, before.retry, before.window, start, tick) by {
      unfold has_dues(before, retry, @dice, @models, start, tick)
    }

    calendar.advance(failed[retry], @dice, tick, edit batch[retry])
    proof advances_dues(calendar, before, retry, @dice, @models, tick, failed[retry], batch[retry])
    failed[retry] = empty()
    all_due = each_count(k => all_due[k].add_to_check(batch[retry][k]))
  }

  @due = all_due
}

// Empties `refused` into the early calendars, and adds to the next tick's batch at `first`.
inline fn LaneState.retry_refusals(edit self, first: Size, tick: Ticks) {
  proved require @is_stepping(tick) and @has_early(tick) and @has_timeouts(first, tick + 1)
  proved require @refused.size == @failed.size and has_retried(@refused, @models, :refusal, tick)

  claim @has_early(tick + 1) and @has_retries(first, tick + 1) by {
    @sends_retries(first, tick + 1)
  }

  claim is_blank(@refused) and is_same_outside(@batches, old @batches, first, @failed.size)

  proof @draws(:refusal, tick)
  prove every at in 0..@refused.size {
    every k in 0..lanes { at < @early.size or @refused[at][k].wide() == 0 }
  } by {
    if @models[k].scenario.queue_limit is none { @models[k].refuses_nothing(at, tick) }
  }

  edit batch = @batches[first + 1..][..@early.size]
  edit refused = @refused[..@early.size]
  var all_due = @due
  for retry, edit calendar in @early {
    invariant every other, each in @early {
      has_early_dues(each, other, @dice, @models, if other < retry { tick + 1 } else { tick })
    }

    invariant every k, model in @models {
      all_due[k].wide() == checked<T>(
        model.all_due(:timeout, model.limit() - 1, tick + 1)
          + model.all_due(:refusal, retry, tick + 1)
      )
        and every done in 0..retry {
          refused[done][k].wide() == 0
            and batch[done][k].wide() == wrapped<T>(model.due(done, tick + 1, tick + 1))
        }
    }

    spec before = calendar
    prove every k in 0..lanes {
      refused[retry][k].wide() == @models[k].retried_for(:refusal, tick)[retry]
        and 2 * refused[retry][k].wide() < lane_size<T>()
    } by {
      prove is_drawn(@models[k], :refusal, tick, retry) and tick_fits<T>(@models[k], tick)
    }

    prove before.is_sound(@dice, retry, @models[0].policy.delays[retry], tick)

    due = calendar.advance(refused[retry], @dice, tick)
    proof advances_early_dues(calendar, before, retry, @dice, @models, tick, refused[retry], due)
    refused[retry] = empty()
    batch[retry] = plus(batch[retry], due)
    all_due = each_count(k => all_due[k].add_to_check(due[k]))
  }

  @due = all_due
}

inline fn LaneState.earn(edit self, budget: Budget, fresh: Row) {
  claim every k in 0..lanes {
    @credit[k] == wrapped<u32>((old @credit)[k] + fresh[k] * budget.percent)
  }

  @credit = each_lane(k => @credit[k] +% fresh[k] *% u32(budget.percent))
}

inline fn LaneState.spend(edit self, wanted: Row) -> Row {
  claim every k in 0..lanes {
    result[k] == min(wanted[k], (old @credit)[k] / 100)
      and @credit[k] == (old @credit)[k] - 100 * result[k]
  }

  granted = least(wanted, rows.hundreds(@credit))
  @credit = each_lane(k => @credit[k] -% 100 *% granted[k])
  granted
}

// Empties a calendar, and returns all the requests that were waiting for its retry, apart from any
// in an early calendar.
fn LaneState.drain(edit self, retry: Int) -> Row {
  spec is_valid = (old self).can_drain(retry)
  claim every k in 0..lanes {
    if is_valid { result[k] == @models[k].scheduled(retry, @now) }
  } by {
    (old self).drains(retry, k)
  }

  claim every other, calendar in @calendars {
    other == retry or calendar == (old @calendars)[other]
  }

  due = widen(@batches[@queue.newest * @failed.size + retry + 1])
  plus(due, @calendars[retry].drain(@dice, @now))
}

// The waiting requests are counted from the calendars themselves, so that Outcome's check would
// notice one that had gone missing there.
fn LaneState.outcomes(
  edit self,
  scenario: Scenario,
  trials: ProofOnly<List<Model>>,
) -> List<Outcome> {
  proved require trials.size == lanes
    and every k, trial in trials { trial.scenario == scenario and @ends_as(k, trial) }
  claim result.size == lanes and every k, outcome in result { trials[k].ends_in(outcome) }

  var waiting = @queue.live
  for retry in 0..@calendars.size { waiting = plus(waiting, @drain(retry)) }
  for edit calendar in @early { waiting = plus(waiting, calendar.drain(@dice, @now)) }

  List.filled_by(lanes, k => Outcome {
    requests: @requests.earlier[k],
    served: @queue.served.earlier[k],
    abandoned: @abandoned.earlier[k],
    waiting: waiting[k],
    attempts: @attempts.earlier[k],
    wasted: @queue.worked.earlier[k] - @queue.served.earlier[k],
    recovery: @health.recovery(k, scenario),
  })
}
