// Runs one trial in the obvious way. This is the definition of the simulation.
//
// The service has one queue, and works through it in order. It can't tell that a caller has timed
// out, so it does that attempt's work all the same.
import ./dice { Dice, Purpose }
import ./recovery { Pulse, Watch, is_recovery }
import ./scenario { Count, Outcome, Policy, Scenario, Ticks, Window }

// Counts of requests, with the first attempts at position 0.
type ByAttempt = List<Count>

// The attempts that joined the queue in one tick.
data Batch { last_tick: Int, admitted: ByAttempt, unanswered: Count }

type Trial {
  scenario: Scenario,
  policy: Policy,
  dice: Dice,
  outage_end: Ticks,

  stale: Count = 0,                     // attempts at the front of the queue that have timed out
  batches: List<Batch> = [],            // the rest of the queue, oldest first
  due: Map<(Int, Int), Count> = Map(),  // retries, by the tick that they're due and their attempt
  credit: Count = 0,                    // what's left of the retry budget, in hundredths of a retry

  requests: Count = 0,
  served: Count = 0,
  abandoned: Count = 0,
  attempts: Count = 0,
  wasted: Count = 0,

  watch: Watch = Watch {},
  history: ProofOnly<List<Pulse>> = proof_only([]),
  sent: ProofOnly<List<ByAttempt>> = proof_only([]),  // in each tick
}
  // No retry is ever scheduled beyond the attempt limit.
  claim every key, _ in @due { 1 <= key.1 < @policy.attempt_limit() }
  claim every _, count in @due { count > 0 }
  claim every batch in @batches { batch.admitted.size == @policy.attempt_limit() }

spec fn Trial.retries_waiting(self) -> Int { @due.values().sum() }

// The requests that are neither served, abandoned nor waiting. There are none between ticks.
spec fn Trial.unaccounted(self) -> Int {
  @requests - @served - @abandoned - @batches.sum(batch => batch.unanswered) - @retries_waiting()
}

// The retries that have been sent, or are waiting to be.
spec fn Trial.retries(self) -> Int { @attempts - @requests + @retries_waiting() }

// All the attempts with this number that have been sent.
spec fn Trial.tried(self, attempt: Int) -> Int { @sent.sum(sent => sent.get(attempt) else 0) }

// The attempts with this number that have left the queue, and have no retry, sent or waiting.
spec fn Trial.not_retried(self, attempt: Int) -> Int {
  @tried(attempt)
    - @batches.sum(batch => batch.admitted.get(attempt) else 0)
    - @due_for(attempt + 1)
    - @tried(attempt + 1)
}

spec fn Trial.due_for(self, attempt: Int) -> Int {
  @due.entry_list().sum(entry => if entry.key.1 == attempt { entry.value } else { 0 })
}

// A trial never changes what it was given.
spec fn Trial.is_same_trial(self, other: Trial) -> Bool {
  @scenario == other.scenario
    and @policy == other.policy
    and @dice == other.dice
    and @outage_end == other.outage_end
}

pub fn run(scenario: Scenario, policy: Policy, dice: Dice) -> Outcome {
  // Every policy faces the same traffic.
  claim result.requests == dice.requests_before(scenario, scenario.ticks)

  // The requests make no more attempts than their limit allows.
  claim result.attempts <= policy.attempt_limit() * result.requests

  // Clients never retry more than their budget allows.
  claim if policy.budget is some(budget) {
    100 * (result.attempts - result.requests)
      <= 100 * budget.reserve + budget.percent * result.requests
  }

  // A trial is said to have recovered exactly if it did, and at the right time.
  claim is_recovery(
    result.recovery,
    run_to_end(scenario, policy, dice).history,
    dice.outage_length(scenario),
    scenario.settle,
  )

  // None has recovered before its outage is over, or without the time to settle.
  claim if result.recovery is some(time) {
    dice.outage_length(scenario) + time + scenario.settle <= scenario.ticks
  }

  run_to_end(scenario, policy, dice).outcome()
}

fn run_to_end(scenario: Scenario, policy: Policy, dice: Dice) -> Trial {
  // Every request is counted once.
  claim result.unaccounted() == 0

  claim result.scenario == scenario and result.outage_end == dice.outage_length(scenario)

  // Each retry follows an attempt of its own, with the number before.
  claim every attempt in 0..policy.delays.size {
    result.tried(attempt + 1) <= result.tried(attempt)
  }

  claim result.attempts <= policy.attempt_limit() * result.requests
  claim result.history.size == scenario.ticks and result.watch.has_followed(result.history)
  claim result.requests == dice.requests_before(scenario, scenario.ticks)
  claim if policy.budget is some(budget) {
    100 * result.retries() <= 100 * budget.reserve + budget.percent * result.requests
  }

  var trial = Trial { scenario, policy, dice, outage_end: dice.outage_length(scenario) }
  if policy.budget is some(budget) { trial.credit = 100 * budget.reserve }
  spec start = trial
  for tick in 0..scenario.ticks {
    invariant trial.is_same_trial(start)
    invariant every attempt in 0..policy.delays.size { trial.not_retried(attempt) >= 0 }
    invariant trial.is_logged()
    invariant trial.history.size == tick and trial.watch.has_followed(trial.history)
    invariant trial.requests == dice.requests_before(scenario, tick)
    invariant if policy.budget is some(budget) {
      100 * trial.retries() + trial.credit <= 100 * budget.reserve + budget.percent * trial.requests
    }

    spec before = trial
    trial.step(tick)
    proof recovery.follows_a_tick(before.watch, before.history, tick, trial.history[tick])
  }

  proof attempts_add_up(trial)
  trial
}

spec fn Trial.is_logged(self) -> Bool {
  @requests == @tried(0)
    and @attempts == @sent.sum(sent => sent.sum())
    and every sent in @sent { sent.size == @policy.attempt_limit() }
}

proof fn attempts_add_up(trial: Trial) {
  require trial.is_logged()
  require every a in 0..trial.policy.delays.size { trial.tried(a + 1) <= trial.tried(a) }
  claim trial.attempts <= trial.policy.attempt_limit() * trial.requests

  numbers = range_list(0, trial.policy.attempt_limit())
  prove every a in 0..trial.policy.attempt_limit() { trial.tried(a) <= trial.requests }
  sum_by_rows_or_columns(
    trial.sent,
    numbers,
    (sent, a) => sent.get(a) else 0,
    sent => sent.sum(),
    a => trial.tried(a),
  )
  sum_bounds(numbers, a => trial.tried(a), 0, trial.requests)
}

fn Trial.outcome(self) -> Outcome {
  Outcome {
    requests: @requests,
    served: @served,
    abandoned: @abandoned,
    waiting: @callers_in_queue() + @due.values().sum(),
    attempts: @attempts,
    wasted: @wasted,
    recovery: @watch.recovery(@scenario, @outage_end),
  }
}

fn Trial.step(edit self, tick: Ticks) {
  claim @unaccounted() == (old self).unaccounted()
  claim @is_same_trial(old self)
  claim if (old self).is_logged() { @is_logged() }
  claim every a in 0..@policy.delays.size { @not_retried(a) >= (old self).not_retried(a) }
  claim @requests == old @requests + @dice.new_requests(@scenario, tick)

  // Each attempt that fails is retried or abandoned, so this sees a failure by what it leads to.
  claim @history
    == old @history + [
      Pulse {
        had_trouble: tick < @outage_end
          or @retries() + @abandoned > (old self).retries() + old @abandoned,
        has_backlog: @stale + @batches.sum(batch => batch.unanswered) > 0,
        has_retries: @retries_waiting() > 0,
      },
    ]
  claim @watch == (old @watch).after(tick, @history[@history.size - 1])

  // Each retry is paid for, and less than one more than the reserve is carried over. So a quiet
  // spell can't be spent on a larger burst later.
  claim if @policy.budget is some(budget) {
    100 * (@retries() - (old self).retries()) + @credit
        <= old @credit + budget.percent * (@requests - old @requests)
      and @credit < 100 * (budget.reserve + 1)
  }

  is_down = tick < @outage_end
  capacity = if is_down { @scenario.outage_capacity.at(tick) } else { @scenario.capacity.at(tick) }

  sent = @send(tick)
  refused = @admit(tick, sent, capacity)
  @work(capacity)
  late = @time_out(tick)
  failed: ByAttempt = List.filled_by(refused.size, attempt => refused[attempt] + late[attempt])
  @retry(tick, failed, sent[0])
  @note_health(tick, is_down or failed.sum() > 0)
}

fn Trial.callers_in_queue(self) -> Count { @batches.sum(batch => batch.unanswered) }

fn Trial.queued(self) -> Count { @stale + @callers_in_queue() }

// Returns this tick's new requests, and the retries that have come due.
fn Trial.send(edit self, tick: Ticks) -> ByAttempt {
  claim result.size == @policy.attempt_limit()
  claim @unaccounted() == (old self).unaccounted() + result.sum()
  claim result[0] == @dice.new_requests(@scenario, tick) and @requests == old @requests + result[0]
  claim @retries() == (old self).retries()
  claim @sent == old @sent + [result] and @attempts == old @attempts + result.sum()
  claim every a in 0..@policy.delays.size {
    @not_retried(a) == (old self).not_retried(a) + result[a]
  }

  fresh = @dice.new_requests(@scenario, tick)
  var sent: ByAttempt = [fresh]
  for attempt in 1..@policy.attempt_limit() {
    invariant sent.size == attempt
    invariant every a in 1..@policy.attempt_limit() {
      @due_for(a) + (sent.get(a) else 0) == (old self).due_for(a)
    }

    sent.push(@due.swap_remove((tick, attempt)) else 0)
  }

  @sent = proof_only(@sent + [sent])
  @requests += fresh
  @attempts += sent.sum()
  sent
}

// Queues what fits, and returns the rest. The limit is on what's left after this tick's work.
fn Trial.admit(edit self, tick: Ticks, sent: ByAttempt, capacity: Count) -> ByAttempt {
  proved require sent.size == @policy.attempt_limit()
  claim result.size == sent.size
  claim @unaccounted() == (old self).unaccounted() - sent.sum() + result.sum()
  claim every a in 0..@policy.delays.size {
    @not_retried(a) == (old self).not_retried(a) - sent[a] + result[a]
  }

  excess = match @scenario.queue_limit {
    some(limit) => max(@queued() + sent.sum() - capacity - limit, 0)
    none => 0
  }

  refused = choose(sent, excess, @dice, tick, :refusals)
  admitted: ByAttempt = List.filled_by(sent.size, attempt => sent[attempt] - refused[attempt])
  last_tick = tick + @policy.timeout - 1
  @batches.push(Batch { last_tick, admitted, unanswered: sent.sum() - excess })
  refused
}

fn Trial.work(edit self, capacity: Count) {
  claim @unaccounted() == (old self).unaccounted()
  claim every a in 0..@policy.delays.size { @not_retried(a) == (old self).not_retried(a) }

  wasted = min(@stale, capacity)
  @stale -= wasted
  @wasted += wasted

  var left = capacity - wasted
  for edit batch in @batches {
    answered = min(batch.unanswered, left)
    batch.unanswered -= answered
    left -= answered
    @served += answered
  }
}

// Returns the attempts whose time has run out. They stay in the queue, as stale ones.
fn Trial.time_out(edit self, tick: Ticks) -> ByAttempt {
  claim result.size == @policy.attempt_limit()
  claim @unaccounted() == (old self).unaccounted() + result.sum()
  claim every a in 0..@policy.delays.size {
    @not_retried(a) >= (old self).not_retried(a) + result[a]
  }

  if @batches[0].last_tick > tick { return List.filled(@policy.attempt_limit(), 0) }

  oldest = @batches.remove(0)
  @stale += oldest.unanswered
  choose(oldest.admitted, oldest.unanswered, @dice, tick, :timeouts)
}

// A request is abandoned if it has used its last attempt, or if the budget has no retry for it.
fn Trial.retry(edit self, tick: Ticks, take failed: ByAttempt, fresh: Count) {
  proved require failed.size == @policy.attempt_limit()
  claim @unaccounted() == (old self).unaccounted() - (old failed).sum()
  claim every a in 0..@policy.delays.size {
    @not_retried(a) >= (old self).not_retried(a) - (old failed)[a]
  }

  claim if @policy.budget is some(budget) {
    100 * (@retries_waiting() - (old self).retries_waiting()) + @credit
        <= old @credit + budget.percent * fresh
      and @credit < 100 * (budget.reserve + 1)
  }

  @abandoned += failed.remove(@policy.delays.size)

  wanted = failed.sum()
  denied = choose(failed, wanted - @spend(wanted, fresh), @dice, tick, :budget)
  @abandoned += denied.sum()
  spec before = @unaccounted()
  for attempt, count in failed {
    invariant @unaccounted() == before - failed[..attempt].sum() + denied[..attempt].sum()
    invariant every a in 0..@policy.delays.size {
      @due_for(a + 1) <= (old self).due_for(a + 1) + if a < attempt { failed[a] } else { 0 }
    }

    @schedule(tick, attempt, count - denied[attempt], @policy.delays[attempt])
  }
}

// Adds what `fresh` new requests earn to the budget, and returns how many retries it grants.
fn Trial.spend(edit self, wanted: Count, fresh: Count) -> Count {
  budget = @policy.budget else return wanted
  credit = @credit + fresh * budget.percent
  granted = min(wanted, credit / 100)
  @credit = min(credit - 100 * granted, budget.most_kept())
  granted
}

// Spaces the requests evenly over the window, from a random starting point.
fn Trial.schedule(edit self, tick: Ticks, failed_attempt: Int, count: Count, window: Window) {
  proved require 0 <= failed_attempt < @policy.delays.size
  claim @retries_waiting() == (old self).retries_waiting() + count
  claim every a in 0..@policy.attempt_limit() {
    @due_for(a) == (old self).due_for(a) + if a == failed_attempt + 1 { count } else { 0 }
  }

  if count == 0 { return }

  width = window.width()
  phase = @dice.below(width, tick, :jitter(failed_attempt))
  var placed = 0
  for slot in 0..width {
    invariant placed == (count * slot + phase) / width
    invariant @retries_waiting() == (old self).retries_waiting() + placed
    invariant every a in 0..@policy.attempt_limit() {
      @due_for(a) == (old self).due_for(a) + if a == failed_attempt + 1 { placed } else { 0 }
    }

    due_by_now = Int((i128(count) * (slot + 1) + phase) / width)
    if due_by_now > placed {
      due_tick = tick + 1 + window.shortest + slot
      @due.get_or_insert((due_tick, failed_attempt + 1), 0) += due_by_now - placed
    }

    placed = due_by_now
  }
}

fn Trial.note_health(edit self, tick: Ticks, had_trouble: Bool) {
  pulse = Pulse { had_trouble, has_backlog: @queued() > 0, has_retries: not @due.is_empty() }
  @watch = @watch.after(tick, pulse)
  @history = proof_only(@history + [pulse])
}

// Chooses `wanted` of the counted requests. They stand in a circle, in order of attempt, and are
// taken in a row from a random place. So each is as likely to be chosen as any other.
fn choose(
  counts: ByAttempt,
  wanted: Count,
  dice: Dice,
  tick: Ticks,
  purpose: Purpose,
) -> ByAttempt {
  require wanted <= counts.sum()
  claim result.size == counts.size and result.sum() == wanted
  claim every i in 0..counts.size { result[i] <= counts[i] }

  total = counts.sum()
  start = dice.below(total, tick, purpose)
  var chosen: ByAttempt = [], from = 0
  for at, count in counts {
    invariant chosen.size == at and from == counts[..at].sum()
    invariant chosen.sum()
      == min(max(from - start, 0), wanted) + min(from, max(start + wanted - total, 0))
    invariant every i in 0..at { chosen[i] <= counts[i] }

    before_wrapping = overlap(from, from + count, start, start + wanted)
    after_wrapping = overlap(from, from + count, 0, start + wanted - total)
    chosen.push(before_wrapping + after_wrapping)
    from += count
  }

  chosen
}

fn overlap(from: Int, to: Int, other_from: Int, other_to: Int) -> Count {
  max(min(to, other_to) - max(from, other_from), 0)
}
