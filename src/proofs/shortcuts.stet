// Why a trial that's idle can stop, and why the middle of a storm can be left out.
part of model

// Nothing is left of the outage, and the service can answer each later tick's new requests.
pub spec fn Model.is_idle(self, tick: Ticks) -> Bool {
  @start <= tick
    and @outage_end() <= tick
    and @waiting(tick) == 0
    and @queued(tick) == 0
    and @progress(tick).drained_at is not none
    and @progress(tick).cleared_at is not none
    and every later in tick..@scenario.ticks { @fresh(later) <= @capacity(later) }
}

pub proof fn Model.stays_idle(self, from: Ticks, tick: Ticks) {
  require @is_idle(from), from <= tick <= @scenario.ticks

  spec then = @sums(from)
  spec now = @sums(tick)
  spec rest = now.requests - then.requests
  claim @waiting(tick) == 0 and @queued(tick) == 0 and @progress(tick) == @progress(from)
  claim now.attempts == then.attempts + rest and now.abandoned == then.abandoned
  claim now.worked == then.worked + rest and now.served == then.served + rest

  if tick > from {
    last = tick - 1
    @stays_idle(from, last)
    @waits(last)
    prove every attempt in 1..@limit() { @sent(last)[attempt] == 0 } by {
      @has_few_due(attempt - 1, last, last)
    }

    prove @sent(last)[1..].sum() == 0
    @refuses(last)
    @steps(last)
  }
}

pub spec fn Model.stale(self, tick: Int) -> Int { @queued(tick) - @in_batches(tick) }

// The stale attempts that a new request in each tick has added by this many ticks into a storm,
// with the longest delays. It counts the first `count` attempt numbers.
pub spec fn stale_within(policy: Policy, count: Int, ticks: Int) -> Int {
  opaque

  if count <= 0 { return 0 }
  stale_within(policy, count - 1, ticks)
    + max(ticks - lead_of(policy, count - 1) - policy.timeout, 0)
}

// With at least `quietest` new requests in each tick, the service never gets through this backlog.
pub spec fn outlasts(backlog: Int, scenario: Scenario, policy: Policy, quietest: Int) -> Bool {
  scenario.queue_limit is none
    and policy.budget is none
    and quietest >= 0
    and backlog > 0
    and every ticks in 0..scenario.ticks + 1 {
      ticks * scenario.most_capacity()
          - quietest * stale_within(policy, policy.delays.size + 1, ticks)
        < backlog
    }
}

pub spec fn Model.is_swamped(self, tick: Ticks, quietest: Int) -> Bool {
  opaque

  @start <= tick
    and outlasts(@stale(tick), @scenario, @policy, quietest)
    and every later in tick..@scenario.ticks { @fresh(later) >= quietest }
}

pub spec fn Model.all_capacity(self, tick: Ticks) -> Int {
  opaque

  @scenario.capacity_before(tick, @outage_end())
}

pub proof fn Model.has_capacity(self, tick: Ticks) {
  require tick < max_ticks
  claim @all_capacity(tick + 1) == @all_capacity(tick) + @capacity(tick)
  claim @capacity(tick) <= @scenario.most_capacity()
}

pub proof fn Model.refuses_nothing(self, attempt: Int, tick: Int) {
  require @scenario.queue_limit is none, 0 <= attempt < @limit()
  claim @admitted(tick)[attempt] == @sent(tick)[attempt] and @refused(tick)[attempt] == 0
  claim @total(:admitted, attempt, tick) == @total(:sent, attempt, tick)

  if tick > @start { @refuses_nothing(attempt, tick - 1) }
}

// No request has ended between these ticks without using all of its attempts.
spec fn Model.keeps_trying(self, from: Int, tick: Int) -> Bool {
  every attempt in 0..@limit() - 1 { @ended(attempt, tick) == @ended(attempt, from) }
}

proof fn Model.keeps_arriving(self, from: Ticks, tick: Int, quietest: Int) {
  require from <= tick, every later in from..tick { @fresh(later) >= quietest }
  claim @total(:sent, 0, tick) - @total(:sent, 0, from) >= quietest * (tick - from)

  if tick > from { @keeps_arriving(from, tick - 1, quietest) }
}

proof fn Model.ends_none(self, count: Int, from: Int, tick: Int) {
  require 0 <= count < @limit(), @keeps_trying(from, tick)
  claim @all_ended(count, tick) == @all_ended(count, from)

  if count > 0 { @ends_none(count - 1, from, tick) }
}

proof fn Model.goes_stale(self, count: Int, from: Ticks, tick: Ticks, quietest: Int) {
  require 0 <= count <= @limit(),
    from <= tick,
    @scenario.queue_limit is none,
    @keeps_trying(from, tick)
  require every later in from..tick { @fresh(later) >= quietest }

  spec timeout = @policy.timeout
  claim @totals(:admitted, count, tick + 1 - timeout)
      - @totals(:admitted, count, from + 1 - timeout)
    >= quietest * stale_within(@policy, count, tick + 1 - from)

  if count > 0 {
    attempt = count - 1
    arrival = tick + 1 - timeout - @lead(attempt)
    @goes_stale(attempt, from, tick, quietest)
    @refuses_nothing(attempt, tick + 1 - timeout)
    @refuses_nothing(attempt, from + 1 - timeout)
    if arrival > from {
      @keeps_arriving(from, arrival, quietest)
      @moves_on(attempt, arrival, tick)
      @accounts(attempt, from)
      @ends_none(attempt, from, tick)
      @grows(attempt, from + 1 - timeout, from)
    }
  }
}

// In a tick that only reaches stale attempts, the whole oldest batch fails, and is retried.
proof fn Model.wastes(self, tick: Ticks, attempt: Int) {
  require @start <= tick, @scenario.queue_limit is none, @policy.budget is none
  require @stale(tick) > @capacity(tick), 0 <= attempt < @limit() - 1
  claim @retried_for(:timeout, tick)[attempt] == @sent(tick + 1 - @policy.timeout)[attempt]
  claim @retried_for(:refusal, tick)[attempt] == 0
  claim @ended(attempt, tick + 1) == @ended(attempt, tick)

  @steps(tick)
  @refuses_nothing(attempt, tick)
  @refuses_nothing(attempt, tick + 1 - @policy.timeout)
  is_whole(@late(tick), @oldest(tick))
  is_whole(@retried_for(:timeout, tick), @hopeful(:timeout, tick))
  @flows(attempt, tick)
  @adds(attempt, tick + 1 - @policy.timeout)
}

// A swamped service never serves another request.
pub proof fn Model.storms(self, from: Ticks, tick: Ticks, quietest: Int) {
  require @is_swamped(from, quietest), from <= tick <= @scenario.ticks

  spec worked = @all_capacity(tick) - @all_capacity(from)
  claim @sums(tick).served == @sums(from).served
    and @sums(tick).worked == @sums(from).worked + worked
  claim worked <= (tick - from) * @scenario.most_capacity() and @keeps_trying(from, tick)
  claim @stale(tick) > 0 and if tick < @scenario.ticks { @stale(tick) > @capacity(tick) }

  if tick > from {
    @storms(from, tick - 1, quietest)
    @steps(tick - 1)
    @has_capacity(tick - 1)
    prove every attempt in 0..@limit() - 1 { @ended(attempt, tick) == @ended(attempt, from) } by {
      @wastes(tick - 1, attempt)
    }
  }

  if tick < @scenario.ticks {
    @goes_stale(@limit(), from, tick, quietest)
    @balances(tick)
    @balances(from)
    @balances(tick + 1 - @policy.timeout)
    @balances(from + 1 - @policy.timeout)
  }
}

pub proof fn Model.is_troubled(self, tick: Ticks) {
  require @stale(tick) > 0
  claim @progress(tick) == Progress {}

  if tick > @start {
    @steps(tick - 1)
    if @stale(tick - 1) > 0 { @is_troubled(tick - 1) }
  }
}

// The attempts that are left to all those that have been admitted, for the first `count` numbers.
pub spec fn Model.unused(self, count: Int, tick: Int) -> Int {
  opaque

  if count <= 0 {
    0
  } else {
    @unused(count - 1, tick) + @total(:admitted, count - 1, tick) * (@limit() - count)
  }
}

// The same, for the requests that are waiting to retry.
pub spec fn Model.promised(self, count: Int, tick: Int) -> Int {
  opaque

  if count <= 0 {
    0
  } else {
    @promised(count - 1, tick) + @scheduled(count - 1, tick) * (@limit() - count)
  }
}

// The attempts that the waiting requests of a storm have still to make.
pub spec fn Model.owed(self, count: Int, tick: Int) -> Int {
  @unused(count, tick) - @unused(count, tick + 1 - @policy.timeout) + @promised(count, tick)
}

spec fn Model.forgone(self, count: Int, tick: Int) -> Int {
  @limit() * @total(:sent, 0, tick)
    - @totals(:sent, count, tick)
    - @owed(count, tick)
    - (@limit() - count) * @total(:sent, count, tick)
}

proof fn Model.forgoes_none(self, count: Int, from: Int, tick: Int) {
  require 0 <= count <= @limit(), @keeps_trying(from, tick)
  claim @forgone(count, tick) == @forgone(count, from)

  @forgoes(count, from)
  if count > 0 { @forgoes_none(count - 1, from, tick) }
}

proof fn Model.forgoes(self, count: Int, tick: Int) {
  require 0 <= count <= @limit()
  claim @forgone(count, tick)
    == if count == 0 {
      0
    } else {
      @forgone(count - 1, tick) + @ended(count - 1, tick) * (@limit() - count)
    }
}

// `other` is this trial's storm from `from` on, started again with none of its requests.
pub spec fn Model.is_resumed_by(self, other: Model, from: Ticks, quietest: Int) -> Bool {
  @start == 0
    and other.scenario == @scenario
    and other.policy == @policy
    and other.dice == @dice
    and from <= other.start <= @scenario.ticks - @lead(@limit())
    and @is_swamped(from, quietest)
    and other.is_swamped(other.start, quietest)
}

spec fn Model.agrees_on(self, other: Model, attempt: Int) -> Bool {
  require 0 <= attempt < @limit(), other.policy == @policy

  every tick in other.start + @lead(attempt)..@scenario.ticks {
    @sent(tick)[attempt] == other.sent(tick)[attempt]
  }
}

// Retries from before the lead have all been sent by `tick`, and the later ones are the same.
proof fn Model.retries_alike(
  self,
  other: Model,
  from: Ticks,
  quietest: Int,
  retry: Int,
  until: Int,
  tick: Int,
) {
  require @is_resumed_by(other, from, quietest),
    0 <= retry < @policy.delays.size,
    @agrees_on(other, retry)
  require until <= tick, other.start + @lead(retry + 1) <= tick <= @scenario.ticks
  claim @due(retry, until, tick) == other.due(retry, until, tick)
  claim @total(:retried, retry, until) - @due_before(retry, until, tick)
    == other.total(:retried, retry, until) - other.due_before(retry, until, tick)

  unfold @due_before(retry, until, tick)
  unfold lead_of(@policy, retry + 1)
  if until > 0 {
    last = until - 1
    @retries_alike(other, from, quietest, retry, last, tick)
    @adds(retry, last)
    other.adds(retry, last)
    @flows(retry, last)
    other.flows(retry, last)
    if last >= tick - 1 - @policy.delays[retry].longest {
      @storms(from, last, quietest)
      other.storms(other.start, last, quietest)
      @wastes(last, retry)
      other.wastes(last, retry)
    }
  }
}

proof fn Model.sends_alike(self, other: Model, from: Ticks, quietest: Int, attempt: Int) {
  require @is_resumed_by(other, from, quietest), 0 <= attempt < @limit()
  claim @agrees_on(other, attempt)

  if attempt > 0 { @sends_alike(other, from, quietest, attempt - 1) }
  prove every tick in other.start + @lead(attempt)..@scenario.ticks {
    @sent(tick)[attempt] == other.sent(tick)[attempt]
  } by {
    if attempt > 0 {
      @retries_alike(other, from, quietest, attempt - 1, tick, tick)
    }
  }
}

proof fn Model.admits_alike(self, other: Model, attempt: Int, first: Int, tick: Int) {
  require other.policy == @policy, other.scenario == @scenario, @scenario.queue_limit is none
  require 0 <= attempt < @limit(), @agrees_on(other, attempt)
  require other.start + @lead(attempt) <= first <= tick <= @scenario.ticks
  claim @total(:admitted, attempt, tick) - @total(:admitted, attempt, first)
    == other.total(:admitted, attempt, tick) - other.total(:admitted, attempt, first)

  if tick > first {
    @admits_alike(other, attempt, first, tick - 1)
    @refuses_nothing(attempt, tick - 1)
    other.refuses_nothing(attempt, tick - 1)
  }
}

proof fn Model.holds_alike(self, other: Model, from: Ticks, quietest: Int, attempt: Int) {
  require @is_resumed_by(other, from, quietest), 0 <= attempt < @limit()

  spec end = @scenario.ticks
  claim @batched(attempt, end) == other.batched(attempt, end)
    and @scheduled(attempt, end) == other.scheduled(attempt, end)

  @sends_alike(other, from, quietest, attempt)
  @leads_more(attempt, @limit())
  @admits_alike(other, attempt, end + 1 - @policy.timeout, end)
  @is_in_order(attempt, end)
  if attempt < @limit() - 1 {
    @retries_alike(other, from, quietest, attempt, end, end)
    @sends_retries(attempt, end)
    other.sends_retries(attempt, end)
  }
}

proof fn Model.owes_alike(self, other: Model, from: Ticks, quietest: Int, count: Int) {
  require @is_resumed_by(other, from, quietest), 0 <= count <= @limit()

  spec end = @scenario.ticks
  spec first = @scenario.ticks + 1 - @policy.timeout
  claim @owed(count, end) == other.owed(count, end)
    and @all_scheduled(count, end) == other.all_scheduled(count, end)
  claim @totals(:admitted, count, end) - @totals(:admitted, count, first)
    == other.totals(:admitted, count, end) - other.totals(:admitted, count, first)

  other.owes(count, end)
  if count > 0 {
    @owes_alike(other, from, quietest, count - 1)
    @holds_alike(other, from, quietest, count - 1)
  }
}

proof fn Model.owes(self, count: Int, tick: Int) {
  require count >= 0
  claim @owed(count, tick)
    == if count == 0 {
      0
    } else {
      @owed(count - 1, tick)
        + (@batched(count - 1, tick) + @scheduled(count - 1, tick)) * (@limit() - count)
    }
}

pub proof fn Model.begins(self) {
  claim @sums(@start) == Sums {} and @queued(@start) == @backlog and @in_batches(@start) == 0
  claim @progress(@start) == Progress {}
    and @credit(@start) == 100 * (@policy.budget?.reserve else 0)
  claim @sent(@start).sum() == @fresh(@start)
    and every attempt in 1..@limit() { @sent(@start)[attempt] == 0 }
  claim every count in 0..@limit() + 1 { @owed(count, @start) == 0 }

  prove every attempt in 1..@limit() { @sent(@start)[attempt] == 0 }
}

// How a trial ends, given where its storm was left and how the one that resumed it ends.
pub proof fn Model.resumes(self, other: Model, from: Ticks, quietest: Int) {
  require @is_resumed_by(other, from, quietest)

  spec end = @scenario.ticks
  spec left = @sums(from)
  spec resumed = other.sums(end)
  spec whole = @sums(end)
  spec rest = whole.requests - left.requests - resumed.requests
  claim whole.served == left.served + resumed.served
  claim whole.abandoned == left.abandoned + @waiting(from) + rest + resumed.abandoned
  claim whole.attempts == left.attempts + @owed(@limit(), from) + rest * @limit() + resumed.attempts
  claim whole.worked
    == left.worked + @all_capacity(other.start) - @all_capacity(from) + resumed.worked
  claim @progress(end) == other.progress(end)

  @storms(from, end, quietest)
  other.storms(other.start, end, quietest)
  other.begins()
  @is_troubled(end)
  @owes_alike(other, from, quietest, @limit())
  @balances(from)
  @balances(end)
  other.balances(other.start)
  other.balances(end)
  prove @waiting(end) == other.waiting(end) by {
    @waits(end)
    other.waits(end)
    @balances(end + 1 - @policy.timeout)
    other.balances(end + 1 - @policy.timeout)
  }

  @forgoes_none(@limit(), from, end)
  other.forgoes_none(@limit(), other.start, end)
}
