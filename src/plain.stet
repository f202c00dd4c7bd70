// Runs one trial in the obvious way. This is the definition of the simulation.
//
// The service has one queue, and works through it in order. It can't tell that a caller has timed
// out, so it does that attempt's work all the same.
import ./dice { Dice, Purpose }
import ./scenario { Count, Outcome, Policy, Scenario, Ticks, Window }

// Counts of requests, with the first attempts at position 0.
type ByAttempt = List<Count>

// The attempts that joined the queue in one tick.
data Batch { last_tick: Int, admitted: ByAttempt, unanswered: Count }

type Trial {
  scenario: Scenario,
  policy: Policy,
  dice: Dice,
  outage_end: Ticks,

  stale: Count = 0,                     // attempts at the front of the queue that have timed out
  batches: List<Batch> = [],            // the rest of the queue, oldest first
  due: Map<(Int, Int), Count> = Map(),  // retries, by the tick that they're due and their attempt
  credit: Count = 0,                    // what's left of the retry budget, in hundredths of a retry

  requests: Count = 0,
  served: Count = 0,
  abandoned: Count = 0,
  attempts: Count = 0,
  wasted: Count = 0,

  // Since the last failure, when the queue was first empty, and when no retry was left either.
  drained_at: Int? = none,
  cleared_at: Int? = none,
}

pub fn run(scenario: Scenario, policy: Policy, dice: Dice) -> Outcome {
  var trial = Trial { scenario, policy, dice, outage_end: dice.outage_length(scenario) }
  if policy.budget is some(budget) { trial.credit = 100 * budget.reserve }
  for tick in 0..scenario.ticks { trial.step(tick) }

  Outcome {
    requests: trial.requests,
    served: trial.served,
    abandoned: trial.abandoned,
    waiting: trial.callers_in_queue() + trial.due.values().sum(),
    attempts: trial.attempts,
    wasted: trial.wasted,
    recovery: trial.recovery(),
  }
}

fn Trial.step(edit self, tick: Ticks) {
  is_down = tick < @outage_end
  capacity = if is_down { @scenario.outage_capacity.at(tick) } else { @scenario.capacity.at(tick) }

  sent = @send(tick)
  refused = @admit(tick, sent, capacity)
  @work(capacity)
  late = @time_out(tick)
  failed: ByAttempt = List.filled_by(refused.size, attempt => refused[attempt] + late[attempt])
  @retry(tick, failed, sent[0])
  @note_health(tick, is_down or failed.sum() > 0)
}

fn Trial.callers_in_queue(self) -> Count { @batches.sum(batch => batch.unanswered) }

fn Trial.queued(self) -> Count { @stale + @callers_in_queue() }

// Returns this tick's new requests, and the retries that have come due.
fn Trial.send(edit self, tick: Ticks) -> ByAttempt {
  arrivals = @scenario.arrivals(tick)
  fresh = arrivals.fewest + @dice.below(arrivals.choices, tick, :arrivals)

  var sent: ByAttempt = [fresh]
  for attempt in 1..@policy.attempt_limit() { sent.push(@due.swap_remove((tick, attempt)) else 0) }
  @requests += fresh
  @attempts += sent.sum()
  sent
}

// Queues what fits, and returns the rest. The limit is on what's left after this tick's work.
fn Trial.admit(edit self, tick: Ticks, sent: ByAttempt, capacity: Count) -> ByAttempt {
  excess = match @scenario.queue_limit {
    some(limit) => max(@queued() + sent.sum() - capacity - limit, 0)
    none => 0
  }

  refused = choose(sent, excess, @dice, tick, :refusals)
  admitted: ByAttempt = List.filled_by(sent.size, attempt => sent[attempt] - refused[attempt])
  last_tick = tick + @policy.timeout - 1
  @batches.push(Batch { last_tick, admitted, unanswered: sent.sum() - excess })
  refused
}

fn Trial.work(edit self, capacity: Count) {
  wasted = min(@stale, capacity)
  @stale -= wasted
  @wasted += wasted

  var left = capacity - wasted
  for edit batch in @batches {
    answered = min(batch.unanswered, left)
    batch.unanswered -= answered
    left -= answered
    @served += answered
  }
}

// Returns the attempts whose time has run out. They stay in the queue, as stale ones.
fn Trial.time_out(edit self, tick: Ticks) -> ByAttempt {
  if @batches[0].last_tick > tick { return List.filled(@policy.attempt_limit(), 0) }

  oldest = @batches.remove(0)
  @stale += oldest.unanswered
  choose(oldest.admitted, oldest.unanswered, @dice, tick, :timeouts)
}

// A request is abandoned if it has used its last attempt, or if the budget has no retry for it.
fn Trial.retry(edit self, tick: Ticks, take failed: ByAttempt, fresh: Count) {
  @abandoned += failed.remove(@policy.delays.size)

  wanted = failed.sum()
  denied = choose(failed, wanted - @spend(wanted, fresh), @dice, tick, :budget)
  @abandoned += denied.sum()
  for attempt, count in failed {
    @schedule(tick, attempt, count - denied[attempt], @policy.delays[attempt])
  }
}

// Adds what `fresh` new requests earn to the budget, and returns how many retries it grants.
fn Trial.spend(edit self, wanted: Count, fresh: Count) -> Count {
  budget = @policy.budget else return wanted
  credit = @credit + fresh * budget.percent
  granted = min(wanted, credit / 100)
  @credit = min(credit - 100 * granted, budget.most_kept())
  granted
}

// Spaces the requests evenly over the window, from a random starting point.
fn Trial.schedule(edit self, tick: Ticks, failed_attempt: Int, count: Count, window: Window) {
  if count == 0 { return }

  width = window.width()
  phase = @dice.below(width, tick, :jitter(failed_attempt))
  var placed = 0
  for slot in 0..width {
    due_by_now = Int((i128(count) * (slot + 1) + phase) / width)
    if due_by_now > placed {
      due_tick = tick + 1 + window.shortest + slot
      @due.get_or_insert((due_tick, failed_attempt + 1), 0) += due_by_now - placed
    }

    placed = due_by_now
  }
}

fn Trial.note_health(edit self, tick: Ticks, had_trouble: Bool) {
  if had_trouble {
    (@drained_at, @cleared_at) = (none, none)
  } else if @queued() == 0 {
    @drained_at = @drained_at else tick
    if @due.is_empty() { @cleared_at = @cleared_at else tick }
  }
}

// A quiet service hasn't recovered while retries are still waiting, since they may swamp it again.
fn Trial.recovery(self) -> Ticks? {
  if (try @cleared_at) + @scenario.settle > @scenario.ticks { return none }
  (try @drained_at) - @outage_end
}

// Chooses `wanted` of the counted requests. They stand in a circle, in order of attempt, and are
// taken in a row from a random place. So each is as likely to be chosen as any other.
fn choose(
  counts: ByAttempt,
  wanted: Count,
  dice: Dice,
  tick: Ticks,
  purpose: Purpose,
) -> ByAttempt {
  require wanted <= counts.sum()

  total = counts.sum()
  start = dice.below(total, tick, purpose)
  var chosen: ByAttempt = [], from = 0
  for count in counts {
    before_wrapping = overlap(from, from + count, start, start + wanted)
    after_wrapping = overlap(from, from + count, 0, start + wanted - total)
    chosen.push(before_wrapping + after_wrapping)
    from += count
  }

  chosen
}

fn overlap(from: Int, to: Int, other_from: Int, other_to: Int) -> Count {
  max(min(to, other_to) - max(from, other_from), 0)
}
