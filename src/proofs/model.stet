// What follows from the equations: where requests are, and how long they can take.
part of model

pub proof fn Model.admits(self, tick: Int) {
  about @all_admitted(tick), @admitted(tick)
  claim @all_admitted(tick + 1) == @all_admitted(tick) + @admitted(tick).sum()
}

pub proof fn Model.admits_more(self, earlier: Int, later: Int) {
  require earlier <= later
  decreases later - earlier
  claim @all_admitted(earlier) <= @all_admitted(later)

  if earlier < later { @admits_more(earlier, later - 1) }
}

pub spec type Flow = sent | admitted | retried

// One attempt number's count in a tick.
pub spec fn Model.flow(self, flow: Flow, attempt: Int, tick: Int) -> Int {
  opaque

  claim result >= 0 and if tick < @start { result == 0 }

  counts = match flow {
    :sent => @sent(tick)
    :admitted => @admitted(tick)
    :retried => @retried(tick)
  }

  if tick < @start { 0 } else { counts.get(attempt) else 0 }
}

pub proof fn Model.flows(self, attempt: Int, tick: Int) {
  require 0 <= attempt < @limit()
  claim @flow(:sent, attempt, tick) == @sent(tick)[attempt]
  claim @flow(:admitted, attempt, tick) == @admitted(tick)[attempt]
  claim @flow(:retried, attempt, tick) == (@retried(tick).get(attempt) else 0)
  claim @admitted(tick)[attempt] == @sent(tick)[attempt] - @refused(tick)[attempt]
  claim @failed(tick)[attempt] == @refused(tick)[attempt] + @late(tick)[attempt]
  claim attempt == @limit() - 1
    or @retried(tick)[attempt]
      == @retried_for(:refusal, tick)[attempt] + @retried_for(:timeout, tick)[attempt]
}

// The same, over all the ticks before this one.
pub spec fn Model.total(self, flow: Flow, attempt: Int, tick: Int) -> Int {
  opaque

  claim result >= 0 and if tick <= @start or attempt >= @limit() { result == 0 }

  if tick <= @start or attempt >= @limit() { return 0 }
  @total(flow, attempt, tick - 1) + @flow(flow, attempt, tick - 1)
}

pub proof fn Model.adds(self, attempt: Int, tick: Int) {
  require 0 <= attempt < @limit()
  claim @total(:sent, attempt, tick + 1) == @total(:sent, attempt, tick) + @sent(tick)[attempt]
  claim @total(:admitted, attempt, tick + 1)
    == @total(:admitted, attempt, tick) + @admitted(tick)[attempt]
  claim @total(:retried, attempt, tick + 1)
    == @total(:retried, attempt, tick) + (@retried(tick).get(attempt) else 0)

  @flows(attempt, tick)
}

// The attempts with this number in the batches that haven't met their deadline.
pub spec fn Model.batched(self, attempt: Int, tick: Int) -> Int {
  @total(:admitted, attempt, tick) - @total(:admitted, attempt, tick + 1 - @policy.timeout)
}

// The requests that have made this attempt, and are waiting to make the next.
pub spec fn Model.scheduled(self, attempt: Int, tick: Int) -> Int {
  @total(:retried, attempt, tick) - @total(:sent, attempt + 1, tick)
}

// The requests whose last attempt had this number, and is out of the batches.
pub spec fn Model.ended(self, attempt: Int, tick: Int) -> Int {
  @total(:sent, attempt, tick) - @batched(attempt, tick) - @total(:retried, attempt, tick)
}

pub proof fn Model.grows(self, attempt: Int, earlier: Int, later: Int) {
  require 0 <= attempt < @limit(), earlier <= later
  decreases later - earlier
  claim 0
    <= @total(:admitted, attempt, later) - @total(:admitted, attempt, earlier)
    <= @total(:sent, attempt, later) - @total(:sent, attempt, earlier)
  claim @total(:retried, attempt, earlier) <= @total(:retried, attempt, later)
  claim @ended(attempt, earlier) <= @ended(attempt, later)

  if earlier < later {
    @grows(attempt, earlier, later - 1)
    @adds(attempt, later - @policy.timeout)
    @flows(attempt, later - 1)
  }
}

// Of the retries that were granted before `until`, those that are due before `tick`.
pub spec fn Model.due_before(self, retry: Int, until: Int, tick: Int) -> Int {
  opaque

  require 0 <= retry < @policy.delays.size

  if until <= @start { return 0 }
  (window, last) = (@policy.delays[retry], until - 1)
  first = phase(@dice, window.width(), last, retry)
  @due_before(retry, last, tick)
    + resent_before(:refusal, @retried_for(:refusal, last)[retry], first, window, tick - last)
    + resent_before(:timeout, @retried_for(:timeout, last)[retry], first, window, tick - last)
}

pub proof fn Model.comes_due(self, retry: Int, until: Int, tick: Int) {
  require 0 <= retry < @policy.delays.size

  spec certain = min(until, tick - 1 - @policy.delays[retry].longest)
  claim @due_before(retry, until, tick + 1)
    == @due_before(retry, until, tick) + @due(retry, until, tick)
  claim @total(:retried, retry, certain)
    <= @due_before(retry, until, tick)
    <= @total(:retried, retry, until)

  if until > @start {
    @comes_due(retry, until - 1, tick)
    @adds(retry, until - 1)
    @flows(retry, until - 1)
  }
}

pub proof fn Model.sends_retries(self, retry: Int, tick: Int) {
  require 0 <= retry < @policy.delays.size
  claim @total(:sent, retry + 1, tick) == @due_before(retry, tick, tick)
  claim @sent(tick)[retry + 1] == @due(retry, tick, tick)

  if tick > @start {
    @sends_retries(retry, tick - 1)
    @comes_due(retry, tick - 1, tick - 1)
  }
}

// A tick's retries of one failure, over the first `count` attempt numbers.
pub spec fn Model.all_due(self, failure: Failure, count: Int, tick: Int) -> Int {
  opaque

  claim result >= 0

  if not (0 < count <= @policy.delays.size) { return 0 }
  @all_due(failure, count - 1, tick) + @due_for(failure, count - 1, tick, tick)
}

pub proof fn Model.sends_all_due(self, count: Int, tick: Int) {
  require 0 <= count <= @policy.delays.size

  spec retries = @sent(tick)[1..]
  claim retries[..count].sum() == @all_due(:refusal, count, tick) + @all_due(:timeout, count, tick)
  claim every retry in 0..count {
    retries[retry] == @due(retry, tick, tick) <= retries[..count].sum()
  }

  claim if @scenario.queue_limit is none {
    @all_due(:refusal, count, tick) == 0
      and every retry in 0..count { @due_for(:refusal, retry, tick, tick) == 0 }
  }

  if count > 0 {
    @sends_all_due(count - 1, tick)
    @sends_retries(count - 1, tick)
    if @scenario.queue_limit is none { @has_none_refused(count - 1, tick, tick) }
  }
}

pub proof fn Model.has_none_refused(self, retry: Int, until: Int, tick: Int) {
  require 0 <= retry < @policy.delays.size, @scenario.queue_limit is none
  claim @due_for(:refusal, retry, until, tick) == 0

  if until > @start {
    @has_none_refused(retry, until - 1, tick)
    @refuses_nothing(retry, until - 1)
  }
}

pub proof fn Model.is_in_order(self, attempt: Int, tick: Int) {
  require 0 <= attempt < @limit()
  claim @batched(attempt, tick) >= 0
    and @scheduled(attempt, tick) >= 0
    and @ended(attempt, tick) >= 0
  claim attempt < @limit() - 1 or @total(:retried, attempt, tick) == 0

  @grows(attempt, min(tick, 0), tick)
  if attempt < @limit() - 1 {
    @sends_retries(attempt, tick)
    @comes_due(attempt, tick, tick)
  }

  if attempt == @limit() - 1 and tick > @start { @is_in_order(attempt, tick - 1) }
}

pub proof fn Model.is_scheduled(self, retry: Int, tick: Int, from: Int, to: Int) {
  require 0 <= retry < @policy.delays.size, from <= to
  decreases to - from
  claim @due_before(retry, tick, from) <= @due_before(retry, tick, to)

  if from < to {
    @is_scheduled(retry, tick, from, to - 1)
    @comes_due(retry, tick, to - 1)
  }
}

// No tick has more retries due than are waiting.
pub proof fn Model.has_few_due(self, retry: Int, tick: Int, later: Int) {
  require 0 <= retry < @policy.delays.size, tick <= later
  claim @due(retry, tick, later) <= @scheduled(retry, tick)

  @sends_retries(retry, tick)
  @is_scheduled(retry, tick, tick, later)
  @comes_due(retry, tick, later)
  @comes_due(retry, tick, later + 1)
}

// A total over the first `count` attempt numbers.
pub spec fn Model.totals(self, flow: Flow, count: Int, tick: Int) -> Int {
  opaque

  if count <= 0 {
    0
  } else {
    @totals(flow, count - 1, tick) + @total(flow, count - 1, tick)
  }
}

pub proof fn Model.adds_all(self, count: Int, tick: Int) {
  require 0 <= count <= @limit()
  claim @totals(:sent, count, tick + 1) == @totals(:sent, count, tick) + @sent(tick)[..count].sum()
  claim @totals(:admitted, count, tick + 1)
    == @totals(:admitted, count, tick) + @admitted(tick)[..count].sum()
  claim @totals(:retried, count, tick + 1)
    == @totals(:retried, count, tick) + @retried(tick)[..min(count, @limit() - 1)].sum()
  claim if tick <= @start {
    @totals(:sent, count, tick) == 0
      and @totals(:admitted, count, tick) == 0
      and @totals(:retried, count, tick) == 0
  }

  if count > 0 {
    @adds_all(count - 1, tick)
    @adds(count - 1, tick)
  }
}

pub proof fn Model.balances(self, tick: Int) {
  spec sums = @sums(tick)
  claim sums.requests == @total(:sent, 0, tick) and sums.attempts == @totals(:sent, @limit(), tick)
  claim @all_admitted(tick) == @totals(:admitted, @limit(), tick)
  claim @waiting(tick)
    == @live(tick) + @totals(:retried, @limit(), tick) - sums.attempts + sums.requests
  claim sums.worked == @backlog + @all_admitted(tick) - @queued(tick)

  if tick > @start {
    @balances(tick - 1)
    @adds_all(@limit(), tick - 1)
  }
}

pub proof fn Model.counts_requests(self, tick: Ticks) {
  require @start <= tick
  claim @sums(tick).requests
    == @dice.requests_before(@scenario, tick) - @dice.requests_before(@scenario, @start)

  if tick > @start { @counts_requests(tick - 1) }
}

pub spec fn Model.all_ended(self, count: Int, tick: Int) -> Int {
  opaque

  if count <= 0 { 0 } else { @all_ended(count - 1, tick) + @ended(count - 1, tick) }
}

pub spec fn Model.all_scheduled(self, count: Int, tick: Int) -> Int {
  opaque

  if count <= 0 {
    0
  } else {
    @all_scheduled(count - 1, tick) + @scheduled(count - 1, tick)
  }
}

// Each request that has made none of the later attempts is somewhere in the first `count`.
pub proof fn Model.accounts(self, count: Int, tick: Int) {
  require 0 <= count <= @limit()

  spec batched =
    @totals(:admitted, count, tick) - @totals(:admitted, count, tick + 1 - @policy.timeout)
  claim @total(:sent, 0, tick)
    == @total(:sent, count, tick) + batched + @all_scheduled(count, tick) + @all_ended(count, tick)
  claim @all_scheduled(count, tick)
    == @totals(:retried, count, tick)
      - @totals(:sent, count, tick)
      + @total(:sent, 0, tick)
      - @total(:sent, count, tick)
  claim batched >= 0 and @all_ended(count, tick) >= 0 and @all_scheduled(count, tick) >= 0
  claim every attempt in 0..count { @scheduled(attempt, tick) <= @all_scheduled(count, tick) }

  if count > 0 {
    @accounts(count - 1, tick)
    @is_in_order(count - 1, tick)
  }
}

pub proof fn Model.waits(self, tick: Int) {
  claim @waiting(tick) == @live(tick) + @all_scheduled(@limit(), tick)
  claim @sums(tick).requests
    == @in_batches(tick) + @all_scheduled(@limit(), tick) + @all_ended(@limit(), tick)
  claim @in_batches(tick) >= 0 and @all_scheduled(@limit(), tick) >= 0
  claim every attempt in 0..@limit() {
    0 <= @scheduled(attempt, tick) <= @all_scheduled(@limit(), tick)
  } by {
    @is_in_order(attempt, tick)
  }

  @accounts(@limit(), tick)
  @balances(tick)
  @balances(tick + 1 - @policy.timeout)
}

// A request that makes this attempt does so within this many ticks of arriving.
pub spec fn lead_of(policy: Policy, attempt: Int) -> Int {
  opaque

  claim result >= 0

  if attempt <= 0 { return 0 }
  lead_of(policy, attempt - 1) + policy.timeout + (policy.delays.get(attempt - 1)?.longest else 0)
}

pub spec fn Model.lead(self, attempt: Int) -> Int { lead_of(@policy, attempt) }

pub proof fn Model.leads(self, attempt: Int) {
  require 0 <= attempt <= @policy.delays.size
  claim @lead(attempt)
    == attempt * @policy.timeout + @policy.delays[..attempt].sum(window => window.longest)

  if attempt > 0 { @leads(attempt - 1) }
}

pub proof fn Model.leads_more(self, earlier: Int, later: Int) {
  require 0 <= earlier < later
  claim @lead(earlier) + @policy.timeout <= @lead(later)

  if earlier < later - 1 { @leads_more(earlier, later - 1) }
}

// Those that arrived early enough have made this attempt by its lead, unless they had ended.
proof fn Model.moves_on(self, attempt: Int, arrival: Int, tick: Int) {
  require 0 <= attempt <= @limit(), arrival + @lead(attempt) <= tick + 1
  claim @total(:sent, 0, arrival)
    <= @total(:sent, attempt, arrival + @lead(attempt)) + @all_ended(attempt, tick)

  if attempt > 0 {
    (last, next) = (attempt - 1, arrival + @lead(attempt))
    sent_by = arrival + @lead(last)
    out_by = sent_by + @policy.timeout - 1
    @moves_on(last, arrival, tick)
    @grows(last, sent_by, out_by)
    @grows(last, out_by, tick)
    @is_in_order(last, out_by)
    if attempt < @limit() {
      @sends_retries(last, next)
      @comes_due(last, next, next)
    }
  }
}

proof fn Model.ends_more(self, count: Int, earlier: Int, later: Int) {
  require 0 <= count <= @limit(), earlier <= later
  claim @all_ended(count, earlier) <= @all_ended(count, later)

  if count > 0 {
    @ends_more(count - 1, earlier, later)
    @grows(count - 1, earlier, later)
  }
}

// The requests that may be unfinished at some time from `first` to `last`.
pub spec fn Model.recent(self, first: Int, last: Int) -> Int {
  @total(:sent, 0, last) - @total(:sent, 0, first + 1 - @lead(@limit()))
}

proof fn Model.attempts_few(self, count: Int, first: Int, last: Int) {
  require 0 <= count <= @limit(), first <= last
  claim @totals(:sent, count, last)
      - @totals(:sent, count, first)
      + @totals(:admitted, count, first)
      - @totals(:admitted, count, first + 1 - @policy.timeout)
    <= count * @recent(first, last)

  if count > 0 {
    (attempt, arrival) = (count - 1, first + 1 - @lead(@limit()))
    @attempts_few(attempt, first, last)
    @moves_on(attempt, arrival, first)
    @accounts(attempt, last)
    @ends_more(attempt, first, last)
    @grows(attempt, arrival + @lead(attempt), first + 1 - @policy.timeout)
    @grows(attempt, first + 1 - @policy.timeout, first)
  }
}

// This is why `vector.fits` can leave out all but the recent requests.
pub proof fn Model.stays_small(self, first: Int, last: Int) {
  require first <= last
  claim @sums(last).attempts - @sums(first).attempts + @in_batches(first)
    <= @limit() * @recent(first, last)
  claim @sums(last).requests - @sums(first).requests + @waiting(first) <= @recent(first, last)

  @attempts_few(@limit(), first, last)
  @moves_on(@limit(), first + 1 - @lead(@limit()), first)
  @waits(first)
  @balances(first)
  @balances(last)
  @balances(first + 1 - @policy.timeout)
}

// One tick's worth of each total.
pub proof fn Model.steps(self, tick: Int) {
  require tick >= @start

  spec now = @sums(tick)
  spec next = @sums(tick + 1)
  spec admitted = @admitted(tick).sum()
  claim @queued(tick + 1) == max(@queued(tick) + admitted - @capacity(tick), 0)
  claim @in_batches(tick + 1) == @in_batches(tick) + admitted - @oldest(tick).sum()
  claim @in_batches(tick) >= 0 and @in_batches(tick + 1) >= 0
  claim next.requests == now.requests + @fresh(tick)
    and next.attempts == now.attempts + @sent(tick).sum()
  claim next.worked == now.worked + @queued(tick) + admitted - @queued(tick + 1)
  claim next.served == now.served + @live(tick) + admitted - @timeouts(tick) - @live(tick + 1)
  claim next.abandoned == now.abandoned + @failed(tick).sum() - @granted(tick)
  claim @timeouts(tick) == min(@live(tick) + admitted, @queued(tick + 1)) - @live(tick + 1)

  @admits_more(tick + 2 - @policy.timeout, tick + 1)
}

// What's left of the budget when it's this group's turn.
pub spec fn Model.credit_for(self, failure: Failure, tick: Int) -> Int {
  if failure is :refusal or @policy.budget is none { return @earned(tick) }
  @earned(tick) - 100 * @granted_for(:refusal, tick)
}

pub proof fn Model.grants(self, failure: Failure, tick: Int) {
  require tick >= @start

  spec wanted = @hopeful(failure, tick).sum()
  claim @credit_for(failure, tick) >= 0
  claim @granted_for(failure, tick)
    == if @policy.budget is none { wanted } else { min(wanted, @credit_for(failure, tick) / 100) }
}

pub proof fn Model.refuses(self, tick: Int) {
  require tick >= @start
  claim match @scenario.queue_limit {
    some(limit) => @queued(tick) <= limit
      and @refusals(tick) == max(@queued(tick) + @sent(tick).sum() - @capacity(tick) - limit, 0)
    none => @refusals(tick) == 0
  }

  if tick > @start { @refuses(tick - 1) }
}

// With windows of any width, a tick gets at most one more from each slot than an even share. It can
// get two slots of the last tick's refusals.
pub proof fn Model.spreads(self, failure: Failure, retry: Int, until: Int, tick: Int, most: Int) {
  require 0 <= retry < @policy.delays.size, most >= 0
  require every earlier in @start..until { @retried_for(failure, earlier)[retry] <= most }

  spec window = @policy.delays[retry]
  spec lag = if failure is :timeout { 1 } else { 0 }
  spec slots = (until + lag + window.longest - tick).clamp(0, window.width())
    + if until >= tick { 1 } else { 0 }
  claim @due_for(failure, retry, until, tick) <= slots * (most / window.width() + 1)

  if until > @start {
    @spreads(failure, retry, until - 1, tick, most)
    count = @retried_for(failure, until - 1)[retry]
    (first, slot) =
      (phase(@dice, window.width(), until - 1, retry), tick + 1 - lag - until - window.shortest)
    prove count / window.width() <= most / window.width()
    share_is(count, first, window.width(), 0)
    if 0 <= slot < window.width() { share_is(count, first, window.width(), slot) }
  }
}

// The attempts that are in a batch at some time from `first` to `last`.
pub spec fn Model.load(self, first: Int, last: Int) -> Int {
  @in_batches(first) + @sums(last).attempts - @sums(first).attempts
}

// A ring of batches needn't be longer than the run.
pub spec fn Model.ring_size(self) -> Int { min(@policy.timeout, @scenario.ticks + 1) }

// The tick whose batch is in a slot of the ring, when `tick` has the newest one.
pub spec fn tick_in(slot: Int, newest: Int, size: Int, tick: Int) -> Int {
  if slot <= newest { tick - newest + slot } else { tick - newest + slot - size }
}

pub proof fn Model.is_blank(self, tick: Int) {
  require tick < @start
  claim every count in @admitted(tick) { count == 0 }
}

pub proof fn Model.retires(self, tick: Int) {
  require tick < @scenario.ticks
  claim @oldest(tick) == @admitted(tick + 1 - @ring_size())
}
