// A trial as a set of equations, which only proofs use. The plain run and the lanes are each proved
// to follow them, which is how they're known to agree.
//
// A list of counts has one for each attempt number. A state or a total is as its tick begins. Each
// `decreases` gives the last tick that a function needs, and its place in that tick's work.
import ./dice { Dice }
import ./recovery { Pulse, Progress }
import ./scenario { Failure, Outcome, Policy, Scenario, Ticks, max_ticks }
import ./shares { both, chosen, is_part, is_whole, phase, resent, resent_before, share_is, without }

part proofs/model, proofs/shortcuts

// A real trial starts at tick 0 with no backlog. The lanes start again after skipping a storm.
pub spec data Model {
  scenario: Scenario,
  policy: Policy,
  dice: Dice,
  start: Ticks = 0,
  backlog: Int = 0,
} where backlog >= 0, backlog == 0 or scenario.queue_limit is none

pub spec fn Model.limit(self) -> Int { @policy.delays.size + 1 }

pub spec fn Model.outage_end(self) -> Ticks { @dice.outage_length(@scenario) }

pub spec fn Model.is_counts(self, counts: [Int]) -> Bool {
  counts.size == @limit() and every count in counts { count >= 0 }
}

pub spec fn Model.fresh(self, tick: Int) -> Int {
  opaque

  claim result >= 0 and if tick < @start { result == 0 }

  if @start <= tick <= max_ticks { @dice.new_requests(@scenario, tick) } else { 0 }
}

pub spec fn Model.capacity(self, tick: Int) -> Int {
  opaque

  claim result >= 0

  if not (0 <= tick <= max_ticks) { return 0 }
  (if tick < @outage_end() { @scenario.outage_capacity } else { @scenario.capacity }).at(tick)
}

pub spec fn Model.sent(self, tick: Int) -> [Int] {
  opaque

  decreases (max(tick + 1, 0), 0)
  claim @is_counts(result) and result[0] == @fresh(tick)
  claim if tick < @start { result.sum() == 0 }

  if tick < @start { return range_list(0, @limit()).map(_ => 0) }
  [@fresh(tick)] + range_list(0, @limit() - 1).map(retry => @due(retry, tick, tick))
}

pub spec fn Model.refusals(self, tick: Int) -> Int {
  opaque

  decreases (max(tick + 1, 0), 1)
  claim 0 <= result <= @sent(tick).sum()

  if tick < @start { return 0 }
  limit = @scenario.queue_limit else return 0
  (@queued(tick) + @sent(tick).sum() - @capacity(tick) - limit).clamp(0, @sent(tick).sum())
}

pub spec fn Model.refused(self, tick: Int) -> [Int] {
  opaque

  decreases (max(tick + 1, 0), 2)
  claim is_part(result, @sent(tick)) and result.sum() == @refusals(tick)

  chosen(@sent(tick), @refusals(tick), @dice.rolled(tick, :refusals))
}

pub spec fn Model.admitted(self, tick: Int) -> [Int] {
  opaque

  decreases (max(tick + 1, 0), 3)
  claim @is_counts(result) and result.sum() == @sent(tick).sum() - @refusals(tick)

  without(@sent(tick), @refused(tick))
}

// The batch whose deadline is the end of this tick.
pub spec fn Model.oldest(self, tick: Int) -> [Int] {
  decreases (max(tick + 1, 0), 4)

  @admitted(tick + 1 - @policy.timeout)
}

pub spec fn Model.queued(self, tick: Int) -> Int {
  opaque

  decreases (max(tick, 0), 5)
  claim result >= 0

  if tick <= @start { return @backlog }
  max(@queued(tick - 1) + @admitted(tick - 1).sum() - @capacity(tick - 1), 0)
}

// All that were admitted and haven't met their deadline, whether or not they've been served.
pub spec fn Model.in_batches(self, tick: Int) -> Int {
  decreases (max(tick, 0), 6)

  @all_admitted(tick) - @all_admitted(tick + 1 - @policy.timeout)
}

pub spec fn Model.all_admitted(self, tick: Int) -> Int {
  opaque

  decreases (max(tick, 0), 5)
  claim result >= 0

  if tick <= @start { 0 } else { @all_admitted(tick - 1) + @admitted(tick - 1).sum() }
}

// The queue holds the newest attempts, so these are the ones whose callers are still there.
pub spec fn Model.live(self, tick: Int) -> Int { min(@queued(tick), @in_batches(tick)) }

pub spec fn Model.timeouts(self, tick: Int) -> Int {
  opaque

  decreases (max(tick + 1, 0), 7)
  claim 0 <= result <= @oldest(tick).sum()

  (@queued(tick + 1) - @in_batches(tick + 1)).clamp(0, @oldest(tick).sum())
}

pub spec fn Model.late(self, tick: Int) -> [Int] {
  opaque

  decreases (max(tick + 1, 0), 8)
  claim is_part(result, @oldest(tick)) and result.sum() == @timeouts(tick)

  chosen(@oldest(tick), @timeouts(tick), @dice.rolled(tick, :timeouts))
}

pub spec fn Model.failed(self, tick: Int) -> [Int] {
  opaque

  claim @is_counts(result) and result.sum() == @refusals(tick) + @timeouts(tick)

  both(@refused(tick), @late(tick))
}

// A tick's refusals and its timeouts are retried as two groups.
pub spec fn Model.group(self, failure: Failure, tick: Int) -> [Int] {
  decreases (max(tick + 1, 0), 9)

  if failure is :refusal { @refused(tick) } else { @late(tick) }
}

// The failures that weren't their request's last attempt.
pub spec fn Model.hopeful(self, failure: Failure, tick: Int) -> [Int] {
  decreases (max(tick + 1, 0), 10)

  @group(failure, tick)[..@limit() - 1]
}

// The budget during a tick, before it has granted anything.
pub spec fn Model.earned(self, tick: Int) -> Int {
  decreases (max(tick, 0), 15)

  @credit(tick) + @fresh(tick) * (@policy.budget?.percent else 0)
}

// The refusals are granted first.
pub spec fn Model.granted_for(self, failure: Failure, tick: Int) -> Int {
  opaque

  decreases (max(tick + 1, 0), 11)
  claim 0 <= result <= @hopeful(failure, tick).sum()

  if tick < @start { return 0 }
  if @policy.budget is none { return @hopeful(failure, tick).sum() }
  ahead = if failure is :timeout { @hopeful(:refusal, tick).sum() } else { 0 }
  min(@hopeful(failure, tick).sum(), max(@earned(tick) / 100 - ahead, 0))
}

pub spec fn Model.granted(self, tick: Int) -> Int {
  opaque

  decreases (max(tick + 1, 0), 12)
  claim result == @granted_for(:refusal, tick) + @granted_for(:timeout, tick)
  claim 0 <= result <= @refusals(tick) + @timeouts(tick)

  @granted_for(:refusal, tick) + @granted_for(:timeout, tick)
}

pub spec fn Model.credit(self, tick: Int) -> Int {
  opaque

  decreases (max(tick, 0), 14)
  claim result >= 0

  budget = @policy.budget else return 0
  if tick <= @start { return 100 * budget.reserve }
  (@earned(tick - 1) - 100 * @granted(tick - 1)).clamp(0, 100 * budget.reserve + 99)
}

pub spec fn Model.retried_for(self, failure: Failure, tick: Int) -> [Int] {
  opaque

  decreases (max(tick + 1, 0), 12)
  claim is_part(result, @hopeful(failure, tick)) and result.sum() == @granted_for(failure, tick)

  hopeful = @hopeful(failure, tick)
  denials = hopeful.sum() - @granted_for(failure, tick)
  without(hopeful, chosen(hopeful, denials, @dice.rolled(tick, :budget)))
}

pub spec fn Model.retried(self, tick: Int) -> [Int] {
  opaque

  claim is_part(result, @failed(tick)[..@limit() - 1]) and result.sum() == @granted(tick)

  both(@retried_for(:refusal, tick), @retried_for(:timeout, tick))
}

// The retries for `tick`, out of those that were granted to one group in `failed_at`.
pub spec fn Model.spaced(self, failure: Failure, retry: Int, failed_at: Int, tick: Int) -> Int {
  require 0 <= retry < @policy.delays.size
  decreases (max(failed_at + 1, 0), 13)

  window = @policy.delays[retry]
  first = phase(@dice, window.width(), failed_at, retry)
  count = @retried_for(failure, failed_at)[retry]
  resent(failure, count, first, window, window.width(), tick - failed_at)
}

// The retries for `tick`, out of those that were granted for this failure before `until`.
pub spec fn Model.due_for(self, failure: Failure, retry: Int, until: Int, tick: Int) -> Int {
  opaque

  require 0 <= retry < @policy.delays.size
  decreases (max(until, 0), 14)
  claim result >= 0

  if until <= @start { return 0 }
  @due_for(failure, retry, until - 1, tick) + @spaced(failure, retry, until - 1, tick)
}

pub spec fn Model.due(self, retry: Int, until: Int, tick: Int) -> Int {
  require 0 <= retry < @policy.delays.size
  decreases (max(until, 0), 15)

  @due_for(:refusal, retry, until, tick) + @due_for(:timeout, retry, until, tick)
}

pub spec data Sums {
  requests: Int = 0,
  attempts: Int = 0,
  worked: Int = 0,  // served or wasted
  served: Int = 0,
  abandoned: Int = 0,
}

pub spec fn Model.sums(self, tick: Int) -> Sums {
  opaque

  if tick <= @start { return Sums {} }
  (last, earlier) = (tick - 1, @sums(tick - 1))
  admitted = @admitted(last).sum()
  Sums {
    requests: earlier.requests + @fresh(last),
    attempts: earlier.attempts + @sent(last).sum(),
    worked: earlier.worked + @queued(last) + admitted - @queued(tick),
    served: earlier.served + @live(last) + admitted - @timeouts(last) - @live(tick),
    abandoned: earlier.abandoned + @failed(last).sum() - @granted(last),
  }
}

pub spec fn Model.waiting(self, tick: Int) -> Int {
  @sums(tick).requests - @sums(tick).served - @sums(tick).abandoned
}

pub spec fn Model.pulse(self, tick: Int) -> Pulse {
  Pulse {
    had_trouble: tick < @outage_end() or @failed(tick).sum() > 0,
    has_backlog: @queued(tick + 1) > 0,
    has_retries: @waiting(tick + 1) > @live(tick + 1),
  }
}

pub spec fn Model.progress(self, tick: Ticks) -> Progress {
  opaque

  if tick <= @start { Progress {} } else { @progress(tick - 1).after(tick - 1, @pulse(tick - 1)) }
}

pub spec fn Model.recovery(self) -> Int? {
  @progress(@scenario.ticks).time(@scenario, @outage_end())
}

pub spec fn Model.ends_in(self, outcome: Outcome) -> Bool {
  sums = @sums(@scenario.ticks)
  outcome.requests == sums.requests
    and outcome.served == sums.served
    and outcome.abandoned == sums.abandoned
    and outcome.attempts == sums.attempts
    and outcome.wasted == sums.worked - sums.served
    and outcome.recovery == @recovery()
}
