// Runs 32 trials side by side, one in each SIMD lane, with exactly the plain run's results.
//
// All the lanes are at the same tick of the same policy, so they always use the same row of each
// table, and nothing has to be gathered or scattered. Only the counts in the rows differ.
import ./calendar { Calendar, Tables }
import ./counter { Counter, Totals }
import ./dice { Dice, Rolls, RowDice }
import ./health { Health }
import ./model { Model }
import ./plain
import ./queue { Failures, Queue, most_stale }
import ./rows {
  Counts, Lane, Row, block, each_count, each_lane, each_short, empty, excess, from_wide, greatest,
  is_zero, lanes, least, minus, plus, widen, zeros,
}
import ./scenario { Budget, Outcome, Policy, Scenario, Ticks, max_ticks }
import ./storm { Storm }
import ./timetable { Rates, Timetable }

part proofs/fits

// Short lanes are exact while no tick has more attempts than this. Then a tick's failures, which
// come from two batches, leave a lane's top bit clear.
const most_short: u16 = (1 << 14) - 1

// A calendar's count may be up to its width more than any tick's failures.
const widest_short = 1 << 15

type Trials<T: Lane> {
  dice: RowDice,
  outage_end: Row,
  now: Ticks = 0,  // the next tick to run
  refusal_rolls: Rolls = Rolls.new(),
  timeout_rolls: Rolls = Rolls.new(),
  budget_rolls: Rolls = Rolls.new(),

  // For each tick of this block, its new requests, and all that have been in the block by then.
  arrivals: [Counts<T>; block],
  involved: [Row; block] = [zeros; block],
  waiting: Row = zeros,  // as the block began

  models: ProofOnly<List<Model>>,  // what each lane follows
  queue: Queue,
  health: Health,
  batches: List<Counts<T>>,  // the queue's ring of batches, with a row for each attempt number
  failed: List<Counts<T>>,   // this tick's failures, by attempt number
  calendars: List<Calendar<T>>,
  due: Counts<T>,  // the retries for the next tick, which are in its batch already
  credit: Row,

  requests: Counter = Counter {},
  attempts: Counter = Counter {},
  abandoned: Counter = Counter {},
}

// Whether every count is sure to fit in a lane. None is more than the attempts of the requests that
// take part in one block, apart from the credit, the backlog, and places in a `Choice`, which may
// be twice that.
pub fn fits(scenario: Scenario, policy: Policy) -> Bool {
  busiest_tick = 2 * scenario.traffic.per_thousand_ticks.ceil_div(1000)
  span = min(policy.lifetime() + block, max(scenario.ticks, 1))
  attempts = (scenario.herd + busiest_tick * span) * policy.attempt_limit()
  all_attempts = (scenario.herd + busiest_tick * scenario.ticks) * policy.attempt_limit()
  credit = match policy.budget {
    some(budget) => budget.most_kept() + (scenario.herd + busiest_tick) * budget.percent
    none => 0
  }

  // While some of a backlog is set aside, the rest has to outlast a block.
  backlog_fits = scenario.queue_limit is not none
    or min(all_attempts, block * scenario.most_capacity() + 1) <= most_stale

  backlog_fits and max(2 * attempts, credit) <= u32.max_value()
}

// A trial for each lane. They're the same under every policy, and so are their numbers of requests.
pub type Group { keys: Row, requests: Totals }

pub spec fn Group.dice(self, k: Int) -> Dice {
  require 0 <= k < lanes

  Dice { key: @keys[k] }
}

pub spec fn Group.is_of(self, scenario: Scenario) -> Bool {
  every k in 0..lanes {
    @requests[k] == @dice(k).requests_before(scenario, scenario.ticks)
  }
}

pub simd fn Group.new(scenario: Scenario, timetable: Timetable, dice: [Dice; lanes]) -> Group {
  proved require timetable.is_of(scenario) and arrivals_fit(scenario)
  claim result.is_of(scenario) and every k in 0..lanes { result.dice(k) == dice[k] }

  keys = each_lane(k => dice[k].key)
  row_dice = RowDice.new(keys)
  var requests = Counter {}
  for start in 0..scenario.ticks by block {
    invariant requests.recent == zeros
    invariant every k in 0..lanes {
      requests.earlier[k] == dice[k].requests_before(scenario, min(start, scenario.ticks))
    }

    end = min(start + block, scenario.ticks)
    timetable.each_arrival<u32>(row_dice, start, end, (place, fresh) => {
      invariant every k in 0..lanes {
        requests.earlier[k] == dice[k].requests_before(scenario, start)
          and requests.earlier[k] + requests.recent[k]
            == dice[k].requests_before(scenario, min(start + place, end))
      }

      proof has_room_for(timetable, scenario, start + place)
      prove every k in 0..lanes { fresh[k] == dice[k].new_requests(scenario, start + place) }
      prove every k in 0..lanes { requests.recent[k] + fresh[k] <= most_stale } by {
        block_arrives(scenario, dice[k], start, start + place + 1)
      }

      requests.add(fresh)
    })

    requests.carry()
  }

  Group { keys, requests: requests.earlier }
}

fn run_plainly(scenario: Scenario, policy: Policy, dice: [Dice; lanes]) -> List<Outcome> {
  dice.map(one => plain.run(scenario, policy, one))
}

pub fn run(scenario: Scenario, policy: Policy, dice: [Dice; lanes]) -> List<Outcome> {
  proved require fits(scenario, policy)
  tested claim same as run_plainly

  proof fits_arrivals(scenario, policy)
  timetable = Timetable.new(scenario)
  Plan.new(scenario, timetable, policy).run(Group.new(scenario, timetable, dice))
}

// What all of a policy's trials have in common.
pub type Plan {
  scenario: Scenario,
  timetable: Timetable,
  policy: Policy,
  tables: Tables,
  storm: Storm?,
}

pub fn Plan.new(scenario: Scenario, timetable: Timetable, policy: Policy) -> Plan {
  proved require fits(scenario, policy)

  Plan {
    scenario,
    timetable,
    policy,
    tables: Tables.new(policy.delays),
    storm: Storm.of(scenario, timetable, policy),
  }
}

// Tries short lanes first, if it looks as if they'll do.
pub fn Plan.run(self, group: Group) -> List<Outcome> {
  is_small = @timetable.busiest * @policy.attempt_limit() <= most_short
    and @policy.delays.all(window => window.width() <= widest_short)
  if is_small and @run_in<u16>(group) is some(outcomes) { return outcomes }

  @run_in<u32>(group) else panic("only short lanes can be too short")
}

fn Plan.run_in<T: Lane>(self, group: Group) -> List<Outcome>? {
  var trials = Trials<T>.new(self, group.keys)
  if trials.run(self, group.requests) { trials.outcomes(@scenario) } else { none }
}

spec fn Plan.models(self, keys: Row) -> [Model] {
  range_list(0, lanes)
    .map(k => Model { scenario: @scenario, policy: @policy, dice: Dice { key: keys[k] } })
}

fn Plan.calendars<T: Lane>(self) -> List<Calendar<T>> {
  List.filled_by(
    @policy.delays.size,
    retry => Calendar<T>.new(@policy.delays[retry], retry, @tables),
  )
}

fn Trials.new(plan: Plan, keys: Row) -> Trials<T> {
  (scenario, policy) = (plan.scenario, plan.policy)
  batch_count = min(policy.timeout, scenario.ticks + 1)
  outage_end = each_lane(k => u32(Dice { key: keys[k] }.outage_length(scenario)))
  Trials {
    dice: RowDice.new(keys),
    outage_end,
    models: proof_only(plan.models(keys)),
    arrivals: [empty<T>(); block],
    due: empty(),
    queue: Queue.new(scenario.queue_limit, batch_count),
    health: Health.new(outage_end),
    batches: List.filled(batch_count * policy.attempt_limit(), empty<T>()),
    calendars: plan.calendars<T>(),
    failed: List.filled(policy.attempt_limit(), empty<T>()),
    credit: [u32(100 * (policy.budget?.reserve else 0)); lanes],
  }
}

// Returns false if a tick had too many attempts for the lanes.
fn Trials.run(edit self, plan: Plan, all_requests: Totals) -> Bool {
  ticks = plan.scenario.ticks
  var has_skipped = false
  while @now < ticks {
    if not @run_block(plan, min(@now + block, ticks)) { return false }

    if plan.timetable.keeps_up and @is_idle() {
      @serve_the_rest(all_requests)
      break
    }

    if plan.storm is some(storm) and @now < storm.resume and @is_swamped(storm) {
      @skip(plan, storm.resume)
      has_skipped = true
    }
  }

  if has_skipped { @abandon_the_rest(all_requests) }
  true
}

simd fn Trials.run_block(edit self, plan: Plan, end: Ticks) -> Bool {
  start = replace(edit @now, end)
  @roll_arrivals(plan.timetable, start, end)
  rates = plan.timetable.from(start)
  for tick in start..end {
    if not @step(plan.policy, rates[tick % block], tick) { return false }
  }

  if end % block == 0 {
    for edit calendar in @calendars { calendar.end_block(proof_only(@dice), proof_only(start)) }
  }

  @waiting = @waiting_after(end - 1)
  @carry(proof_only(start))
  true
}

simd fn Trials.roll_arrivals(edit self, timetable: Timetable, start: Ticks, end: Ticks) {
  var so_far = zeros
  timetable.each_arrival<T>(@dice, start, end, (place, fresh) => {
    @arrivals[place] = fresh
    so_far = plus(so_far, widen(fresh))
    @involved[place] = plus(@waiting, so_far)
  })

  @requests.add(so_far)
}

inline fn Trials.waiting_after(self, tick: Ticks) -> Row {
  minus(@involved[tick % block], plus(@queue.served.recent, @abandoned.recent))
}

// In every lane, the outage is over and no request is waiting.
inline fn Trials.is_idle(self) -> Bool {
  is_zero(@waiting) and is_zero(@queue.length) and @health.has_cleared()
}

// Nothing can fail again, so each request that's still to come is answered as it arrives.
fn Trials.serve_the_rest(edit self, all_requests: Totals) {
  for k in 0..lanes {
    rest = all_requests[k] - @requests.earlier[k]
    @requests.earlier[k] += rest
    @attempts.earlier[k] += rest
    @queue.worked.earlier[k] += rest
    @queue.served.earlier[k] += rest
  }
}

fn Trials.is_swamped(self, storm: Storm) -> Bool {
  for k in 0..lanes {
    if @queue.stale(k) <= storm.backlog { return false }
  }

  true
}

spec fn resumed_from(model: Model, tick: Ticks, resume: Ticks) -> Model {
  backlog = if model.scenario.queue_limit is none { max(model.stale(tick), 0) } else { 0 }
  Model { ..model, start: resume, backlog }
}

// Goes on to a later tick of a storm. The backlog is left as it is, since it's large enough
// already.
fn Trials.skip(edit self, plan: Plan, resume: Ticks) {
  spec left_at = @now
  limit = @failed.size
  for retry in 0..limit - 1 { @abandon_later(@drain(retry), limit - 1 - retry) }

  // Behind a stale attempt, none of a batch has been served. The newest hasn't been sent yet.
  for batch in 0..@batches.size / limit {
    if batch == @queue.newest { continue }
    for attempt in 0..limit {
      @abandon_later(widen(@batches[batch * limit + attempt]), limit - 1 - attempt)
    }
  }

  for k in 0..lanes {
    @queue.worked.earlier[k] += plan.scenario.capacity_between(@now, resume, @outage_end[k])
  }

  @now = resume
  spec resumed = @models.map(model => resumed_from(model, left_at, resume))
  @queue.drop_live(@models, proof_only(left_at), proof_only(resumed))
  @models = proof_only(resumed)
  @batches.fill(empty())
  (@due, @waiting) = (empty<T>(), zeros)
  @calendars.clear()  // This frees their memory first.
  @calendars = plan.calendars<T>()
}

fn Trials.abandon_later(edit self, requests: Row, more_attempts: Int) {
  for k, count in requests {
    @abandoned.earlier[k] += count
    @attempts.earlier[k] += count * more_attempts
  }
}

// Counts the requests that arrived in the ticks that were skipped.
fn Trials.abandon_the_rest(edit self, all_requests: Totals) {
  for k in 0..lanes {
    rest = all_requests[k] - @requests.earlier[k]
    @requests.earlier[k] += rest
    @abandoned.earlier[k] += rest
    @attempts.earlier[k] += rest * @failed.size
  }
}

// Makes room in the lanes for another block.
inline fn Trials.carry(edit self, first: ProofOnly<Ticks>) {
  @requests.carry()
  @attempts.carry()
  @abandoned.carry()
  @queue.carry(@models, first, proof_only(@now))
}

inline fn Trials.step(edit self, policy: Policy, rates: Rates, tick: Ticks) -> Bool {
  capacity =
    each_lane(k => if u32(tick) < @outage_end[k] { rates.when_down } else { rates.when_up })
  fresh = @arrivals[tick % block]
  sent = each_count(k => fresh[k].add_to_check(@due[k]))
  if T.is_short and not is_zero(each_short(k => sent[k].short() & ~most_short)) { return false }

  @attempts.add(widen(sent))

  newest = @queue.newest * @failed.size
  @batches[newest] = fresh
  failures = @queue.step(widen(sent), capacity, @models, proof_only(tick))
  oldest = @queue.newest * @failed.size
  @refuse(newest, sent, failures.refused, tick)
  @time_out(oldest, failures, tick)

  all_failures = plus(failures.refused, failures.late)
  @give_up(policy, all_failures, fresh, tick)
  @health.note(tick, all_failures, @queue.length, @waiting_after(tick))
  @retry(oldest, tick)
  true
}

// Moves the attempts that were refused from the batch that begins at `first` to `failed`.
inline fn Trials.refuse(edit self, first: Size, sent: Counts<T>, refused: Row, tick: Ticks) {
  if is_zero(refused) { return }

  var choice =
    Choice.new(sent, from_wide<T>(refused), @refusal_rolls.below(sent, @dice, tick, :refusals))
  edit batch = @batches[first..][..@failed.size]
  for attempt, edit failed in @failed {
    failed = choice.among_next(batch[attempt])
    batch[attempt] = minus(batch[attempt], failed)
  }
}

// Adds the late attempts of the batch that begins at `first` to `failed`.
inline fn Trials.time_out(edit self, first: Size, failures: Failures, tick: Ticks) {
  if is_zero(failures.late) { return }

  batch = @batches[first..][..@failed.size]
  if is_zero(minus(failures.oldest, failures.late)) {
    for attempt, edit failed in @failed { failed = plus(failed, batch[attempt]) }
  } else {
    total = from_wide<T>(failures.oldest)
    start = @timeout_rolls.below(total, @dice, tick, :timeouts)
    var choice = Choice.new(total, from_wide<T>(failures.late), start)
    for attempt, edit failed in @failed { failed = plus(failed, choice.among_next(batch[attempt])) }
  }
}

// Takes out of `failed` the requests that have used their last attempt, or are denied a retry.
inline fn Trials.give_up(edit self, policy: Policy, failures: Row, fresh: Counts<T>, tick: Ticks) {
  last = @failed.size - 1
  exhausted = widen(@failed[last])
  @abandoned.add(exhausted)
  @failed[last] = empty()

  budget = policy.budget else return
  wanted = minus(failures, exhausted)
  denied = minus(wanted, @spend(budget, wanted, widen(fresh)))
  if is_zero(denied) { return }

  @abandoned.add(denied)
  total = from_wide<T>(wanted)
  var choice =
    Choice.new(total, from_wide<T>(denied), @budget_rolls.below(total, @dice, tick, :budget))
  for edit failed in @failed[..last] { failed = minus(failed, choice.among_next(failed)) }
}

// Empties `failed` into the calendars, and starts the next tick's batch at `first`.
inline fn Trials.retry(edit self, first: Size, tick: Ticks) {
  edit batch = @batches[first + 1..][..@calendars.size]
  edit failed = @failed[..@calendars.size]
  var all_due = empty<T>()
  for retry, edit calendar in @calendars {
    calendar.advance(failed[retry], @dice, tick, edit batch[retry])
    failed[retry] = empty()
    all_due = each_count(k => all_due[k].add_to_check(batch[retry][k]))
  }

  @due = all_due
}

inline fn Trials.spend(edit self, budget: Budget, wanted: Row, fresh: Row) -> Row {
  credit = each_lane(k => @credit[k] +% fresh[k] *% u32(budget.percent))
  granted = least(wanted, rows.hundreds(credit))
  @credit = least(each_lane(k => credit[k] -% 100 *% granted[k]), [u32(budget.most_kept()); lanes])
  granted
}

// Empties a calendar, and returns all the requests that were waiting for its retry.
fn Trials.drain(edit self, retry: Int) -> Row {
  due = widen(@batches[@queue.newest * @failed.size + retry + 1])
  plus(due, @calendars[retry].drain(@dice, @now))
}

// The waiting requests are counted from the calendars themselves, so that Outcome's check would
// notice one that had gone missing there.
fn Trials.outcomes(edit self, scenario: Scenario) -> List<Outcome> {
  var waiting = @queue.live
  for retry in 0..@calendars.size { waiting = plus(waiting, @drain(retry)) }

  List.filled_by(lanes, k => Outcome {
    requests: @requests.earlier[k],
    served: @queue.served.earlier[k],
    abandoned: @abandoned.earlier[k],
    waiting: waiting[k],
    attempts: @attempts.earlier[k],
    wasted: @queue.worked.earlier[k] - @queue.served.earlier[k],
    recovery: @health.recovery(k, scenario),
  })
}

// Some requests out of a circle: those from `start` to `end`, and `wrapped` more from its
// beginning.
type Choice<T: Lane> {
  start: Counts<T>,
  end: Counts<T>,
  wrapped: Counts<T>,
  passed: Counts<T>,
  chosen: Counts<T>,
}

inline fn Choice.new(total: Counts<T>, wanted: Counts<T>, start: Counts<T>) -> Choice<T> {
  end = plus(start, wanted)
  Choice { start, end, wrapped: excess(end, total), passed: empty(), chosen: start }
}

// How many of the next `count` requests in the circle are chosen. `chosen` counts from `start`.
inline fn Choice.among_next(edit self, count: Counts<T>) -> Counts<T> {
  @passed = plus(@passed, count)
  chosen = plus(least(greatest(@passed, @start), @end), least(@passed, @wrapped))
  more = minus(chosen, @chosen)
  @chosen = chosen
  more
}
