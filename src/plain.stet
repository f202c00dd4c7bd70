// Runs one trial in the obvious way. This is the definition of the simulation.
//
// The service has one queue, and works through it in order. It can't tell that a caller has timed
// out, so it does that attempt's work all the same.
//
// The claims here show that it follows model.stet's equations. rules.stet has the rules.
import ./dice { Dice, Purpose }
import ./model { Model }
import ./recovery { Progress, Pulse }
import ./scenario { Count, Failure, Outcome, Policy, Scenario, Ticks, Window, max_ticks }
import ./shares { chosen_at, resent, share }
import ./timeline { RunningTotal, Timeline, are_running_totals }

part proofs/plain

// Counts of requests, with the first attempts at position 0.
type ByAttempt = List<Count>

// The attempts that joined the queue in one tick.
data Batch { last_tick: Int, admitted: ByAttempt, unanswered: Count }

type Trial {
  scenario: Scenario,
  policy: Policy,
  dice: Dice,
  outage_end: Ticks,

  stale: Count = 0,                     // attempts at the front of the queue that have timed out
  batches: List<Batch> = [],            // the rest of the queue, oldest first
  due: Map<(Int, Int), Count> = Map(),  // retries, by the tick that they're due and their attempt
  credit: Count = 0,                    // what's left of the retry budget, in hundredths of a retry

  requests: Count = 0,
  served: Count = 0,
  abandoned: Count = 0,
  attempts: Count = 0,
  wasted: Count = 0,

  progress: Progress = Progress {},
}
  // No retry is ever scheduled beyond the attempt limit.
  claim every key, _ in @due { 1 <= key.1 < @policy.attempt_limit() }
  claim every _, count in @due { count > 0 }
  claim every batch in @batches { batch.admitted.size == @policy.attempt_limit() }

pub fn run(scenario: Scenario, policy: Policy, dice: Dice) -> Outcome {
  spec model = Model { scenario, policy, dice }
  claim model.ends_in(result)

  var trial = Trial.new(scenario, policy, dice)
  for tick in 0..scenario.ticks {
    invariant trial.model() == model and trial.follows(tick)

    trial.step(tick)
  }

  trial.outcome()
}

// Runs a trial as `run` does, in periods of `length` ticks. The last may be shorter.
pub fn run_in_periods(scenario: Scenario, policy: Policy, dice: Dice, length: Int) -> Timeline {
  require length >= 1
  spec model = Model { scenario, policy, dice }
  claim result.is_of(model, length)

  var trial = Trial.new(scenario, policy, dice)
  var totals = List<RunningTotal>()
  for tick in 0..scenario.ticks {
    invariant trial.model() == model and trial.follows(tick)
    invariant totals.size == tick and are_running_totals(totals, model)

    trial.step(tick)
    totals.push(trial.running_total())
  }

  Timeline.new(trial.outage_end, trial.outcome().recovery, totals, length, proof_only(model))
}

fn Trial.new(scenario: Scenario, policy: Policy, dice: Dice) -> Trial {
  var trial = Trial { scenario, policy, dice, outage_end: dice.outage_length(scenario) }
  if policy.budget is some(budget) { trial.credit = 100 * budget.reserve }
  trial
}

fn Trial.running_total(self) -> RunningTotal {
  RunningTotal {
    requests: @requests,
    served: @served,
    abandoned: @abandoned,
    attempts: @attempts,
    wasted: @wasted,
    backlog: @queued(),
  }
}

fn Trial.outcome(self) -> Outcome {
  Outcome {
    requests: @requests,
    served: @served,
    abandoned: @abandoned,
    waiting: @callers_in_queue() + @due.values().sum(),
    attempts: @attempts,
    wasted: @wasted,
    recovery: @progress.recovery(@scenario, @outage_end),
  }
}

fn Trial.step(edit self, tick: Ticks) {
  proved require tick < max_ticks and @follows(tick)
  claim @follows(tick + 1)

  is_down = tick < @outage_end
  capacity = if is_down { @scenario.outage_capacity.at(tick) } else { @scenario.capacity.at(tick) }

  spec model = @model()
  prove capacity == model.capacity(tick)
  proof @counts_stale(tick)
  sent = @send(tick)
  refused = @admit(tick, sent, capacity)
  @work(capacity, proof_only(tick))
  late = @time_out(tick)
  proof @counts_stale(tick + 1)
  had_trouble = is_down or refused.sum() + late.sum() > 0
  @retry_all(tick, refused, late, sent[0])
  prove @has_sums(tick + 1) by {
    unfold model.sums(tick + 1)
    model.admits(tick)
  }

  @note_health(tick, had_trouble)
}

fn Trial.callers_in_queue(self) -> Count { @batches.sum(batch => batch.unanswered) }

fn Trial.queued(self) -> Count { @stale + @callers_in_queue() }

// Returns this tick's new requests, and the retries that have come due.
fn Trial.send(edit self, tick: Ticks) -> ByAttempt {
  proved require @has_retries(tick, tick)
  claim result == @model().sent(tick) and @has_retries(tick, tick + 1)
  claim result.size == @policy.attempt_limit()
  claim @unaccounted() == (old self).unaccounted() + result.sum()
  claim @requests == old @requests + result[0]
  claim @attempts == old @attempts + result.sum()

  fresh = @dice.new_requests(@scenario, tick)
  var sent: ByAttempt = [fresh]
  for attempt in 1..@policy.attempt_limit() {
    invariant sent == @model().sent(tick)[..attempt]
    invariant every a in 1..@policy.attempt_limit() {
      every t: Int {
        if t > tick or a >= attempt { @due_at(t, a) == (old self).due_at(t, a) }
      }
    }

    sent.push(@due.swap_remove((tick, attempt)) else 0)
  }

  @requests += fresh
  @attempts += sent.sum()
  sent
}

// Queues what fits, and returns the rest. The limit is on what's left after this tick's work.
fn Trial.admit(edit self, tick: Ticks, sent: ByAttempt, capacity: Count) -> ByAttempt {
  spec worked = (old self).model().all_admitted(tick) - (old self).model().queued(tick)
  proved require sent == @model().sent(tick) and capacity == @model().capacity(tick)
  proved require @has_queue(@first_batch(tick), tick, worked)
  claim result == @model().refused(tick) and @has_queue(@first_batch(tick), tick + 1, worked)
  claim result.size == sent.size
  claim @unaccounted() == (old self).unaccounted() - sent.sum() + result.sum()

  excess = match @scenario.queue_limit {
    some(limit) => max(@queued() + sent.sum() - capacity - limit, 0)
    none => 0
  }

  refused = choose(sent, excess, @dice, tick, :refusals)
  prove excess == @model().refusals(tick)
  prove refused == @model().refused(tick)
  admitted: ByAttempt = List.filled_by(sent.size, attempt => sent[attempt] - refused[attempt])
  prove admitted == @model().admitted(tick) by { unfold @model().admitted(tick) }
  proof @model().admits(tick)
  last_tick = tick + @policy.timeout - 1
  @batches.push(Batch { last_tick, admitted, unanswered: sent.sum() - excess })
  refused
}

fn Trial.work(edit self, capacity: Count, tick: ProofOnly<Ticks>) {
  spec model = (old self).model()
  spec first = (old self).first_batch(tick)
  spec before = model.all_admitted(tick) - model.queued(tick)
  spec after = model.all_admitted(tick + 1) - model.queued(tick + 1)
  proved require capacity == model.capacity(tick) and @has_queue(first, tick + 1, before)
  claim @has_queue(first, tick + 1, after)
  claim @wasted + @stale == old @wasted + old @stale
  claim @served + @wasted == old @served + old @wasted + after - before
  claim @unaccounted() == (old self).unaccounted()

  wasted = min(@stale, capacity)
  @stale -= wasted
  @wasted += wasted

  var left = capacity - wasted
  prove after == min(before + capacity, model.all_admitted(tick + 1))

  proof model.admits_more(first, tick + 1)
  for at, edit batch in @batches {
    invariant @batches.size == tick + 1 - first
    invariant left == min(max(before + capacity - model.all_admitted(first + at), 0), capacity)
    invariant @served + @wasted + left == old @served + old @wasted + capacity
    invariant @unaccounted() == (old self).unaccounted()
    invariant every i, each in @batches {
      each.is_of(model, first + i, if i < at { after } else { before })
    }

    proof model.admits(first + at)
    proof model.admits_more(first + at + 1, tick + 1)
    answered = min(batch.unanswered, left)
    batch.unanswered -= answered
    left -= answered
    @served += answered
  }
}

// Returns the attempts whose time has run out. They stay in the queue, as stale ones.
fn Trial.time_out(edit self, tick: Ticks) -> ByAttempt {
  spec model = (old self).model()
  spec worked = model.all_admitted(tick + 1) - model.queued(tick + 1)
  proved require @has_queue(@first_batch(tick), tick + 1, worked)
  claim result == model.late(tick) and @has_queue(@first_batch(tick + 1), tick + 1, worked)
  claim result.size == @policy.attempt_limit()
  claim @unaccounted() == (old self).unaccounted() + result.sum()

  if @batches[0].last_tick > tick { return List.filled(@policy.attempt_limit(), 0) }

  oldest = @batches.remove(0)
  prove oldest.unanswered == model.timeouts(tick)
  @stale += oldest.unanswered
  choose(oldest.admitted, oldest.unanswered, @dice, tick, :timeouts)
}

// The refused are granted first, and the reserve's limit only applies after both groups.
fn Trial.retry_all(
  edit self,
  tick: Ticks,
  take refused: ByAttempt,
  take late: ByAttempt,
  fresh: Count,
) {
  spec model = (old self).model()
  proved require refused == model.refused(tick) and late == model.late(tick)
  proved require fresh == model.fresh(tick)
  proved require @credit == model.credit(tick) and @has_retries(tick, tick + 1)
  claim @credit == model.credit(tick + 1) and @has_retries(tick + 1, tick + 1)
  claim @abandoned == old @abandoned + model.failed(tick).sum() - model.granted(tick)
  claim @unaccounted() == (old self).unaccounted() - (old refused).sum() - (old late).sum()

  if @policy.budget is some(budget) { @credit += fresh * budget.percent }
  @retry(tick, :refusal, refused)
  @retry(tick, :timeout, late)
  if @policy.budget is some(budget) { @credit = min(@credit, budget.most_kept()) }
}

// A request is abandoned if it has used its last attempt, or if the budget has no retry for it.
fn Trial.retry(edit self, tick: Ticks, failure: Failure, take failed: ByAttempt) {
  spec model = (old self).model()
  spec granted = model.granted_for(failure, tick)
  proved require failed == model.group(failure, tick) and @credit == model.credit_for(failure, tick)
  proved require @has_some_retries(failure, 0, tick)
  claim @has_some_retries(failure, @policy.delays.size, tick)
  claim @credit == old @credit - if @policy.budget is none { 0 } else { 100 * granted }
  claim @abandoned == old @abandoned + (old failed).sum() - granted
  claim @unaccounted() == (old self).unaccounted() - (old failed).sum()
  claim @retries_waiting() == (old self).retries_waiting() + granted

  @abandoned += failed.remove(@policy.delays.size)

  wanted = failed.sum()
  denied = choose(failed, wanted - @spend(wanted), @dice, tick, :budget)
  @abandoned += denied.sum()
  prove failed == model.hopeful(failure, tick)
  prove denied.sum() == wanted - granted by { model.grants(failure, tick) }
  prove every a, count in failed { count - denied[a] == model.retried_for(failure, tick)[a] } by {
    unfold model.retried_for(failure, tick)
  }

  spec before = @unaccounted()
  for attempt, count in failed {
    invariant @has_some_retries(failure, attempt, tick)
    invariant @unaccounted() == before - failed[..attempt].sum() + denied[..attempt].sum()

    @schedule(tick, failure, attempt, count - denied[attempt], @policy.delays[attempt])
  }
}

// Returns how many retries the budget grants.
fn Trial.spend(edit self, wanted: Count) -> Count {
  if @policy.budget is none { return wanted }

  granted = min(wanted, @credit / 100)
  @credit -= 100 * granted
  granted
}

// Spaces the requests evenly over the window, from a random starting point.
fn Trial.schedule(
  edit self,
  tick: Ticks,
  failure: Failure,
  failed_attempt: Int,
  count: Count,
  window: Window,
) {
  spec first = shares.phase(old @dice, window.width(), tick, failed_attempt)
  proved require 0 <= failed_attempt < @policy.delays.size
  claim @has_added(old self, failed_attempt + 1, due => {
    resent(failure, count, first, window, window.width(), due - tick)
  })

  claim @retries_waiting() == (old self).retries_waiting() + count

  if count == 0 { return }

  width = window.width()
  phase = @dice.below(width, tick, :jitter(failed_attempt))
  var placed = 0
  for slot in 0..width {
    invariant @has_added(old self, failed_attempt + 1, due => {
      resent(failure, count, first, window, slot, due - tick)
    })

    invariant placed == (count * slot + phase) / width
    invariant @retries_waiting() == (old self).retries_waiting() + placed

    due_by_now = Int((i128(count) * (slot + 1) + phase) / width)
    prove due_by_now - placed == share(count, first, width, slot)

    if due_by_now > placed {
      due_tick = tick + failure.ticks_until_retry(window.shortest + slot)
      @due.get_or_insert((due_tick, failed_attempt + 1), 0) += due_by_now - placed
    }

    placed = due_by_now
  }
}

fn Trial.note_health(edit self, tick: Ticks, had_trouble: Bool) {
  spec model = (old self).model()
  proved require tick < max_ticks and @progress == model.progress(tick) and @has_counts(tick + 1)
  proved require had_trouble == model.pulse(tick).had_trouble
  claim @progress == model.progress(tick + 1)

  proof @counts_stale(tick + 1)
  pulse = Pulse { had_trouble, has_backlog: @queued() > 0, has_retries: not @due.is_empty() }
  @progress = @progress.after(tick, pulse)
}

// Chooses `wanted` of the counted requests. They stand in a circle, in order of attempt, and are
// taken in a row from a random place. So each is as likely to be chosen as any other.
fn choose(
  counts: ByAttempt,
  wanted: Count,
  dice: Dice,
  tick: Ticks,
  purpose: Purpose,
) -> ByAttempt {
  require wanted <= counts.sum()
  claim result == shares.chosen(counts, wanted, dice.rolled(tick, purpose))
  claim result.size == counts.size and result.sum() == wanted
  claim every i in 0..counts.size { result[i] <= counts[i] }

  total = counts.sum()
  start = dice.below(total, tick, purpose)
  var chosen: ByAttempt = [], from = 0
  for at, count in counts {
    invariant chosen.size == at and from == counts[..at].sum()
    invariant every i in 0..at {
      chosen[i] == chosen_at(counts, i, wanted, dice.rolled(tick, purpose))
    }

    before_wrapping = overlap(from, from + count, start, start + wanted)
    after_wrapping = overlap(from, from + count, 0, start + wanted - total)
    chosen.push(before_wrapping + after_wrapping)
    from += count
  }

  chosen
}

fn overlap(from: Int, to: Int, other_from: Int, other_to: Int) -> Count {
  max(min(to, other_to) - max(from, other_from), 0)
}
