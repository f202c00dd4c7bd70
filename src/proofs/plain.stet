// How the plain run's state matches the model's.
part of plain

spec fn Trial.model(self) -> Model { Model { scenario: @scenario, policy: @policy, dice: @dice } }

// The trial is as the model is when this tick begins.
spec fn Trial.follows(self, tick: Ticks) -> Bool {
  model = @model()
  @outage_end == model.outage_end()
    and @has_retries(tick, tick)
    and @credit == model.credit(tick)
    and @progress == model.progress(tick)
    and @has_counts(tick)
}

// Its queue and its totals are the model's, and every request is counted once.
spec fn Trial.has_counts(self, tick: Int) -> Bool {
  @has_queue_at(tick) and @has_sums(tick) and @unaccounted() == 0
}

spec fn Trial.retries_waiting(self) -> Int { @due.values().sum() }

// The requests that are neither served, abandoned nor waiting. There are none between ticks.
spec fn Trial.unaccounted(self) -> Int {
  @requests - @served - @abandoned - @batches.sum(batch => batch.unanswered) - @retries_waiting()
}

spec fn Trial.has_sums(self, tick: Int) -> Bool {
  sums = @model().sums(tick)
  @requests == sums.requests
    and @attempts == sums.attempts
    and @served + @wasted == sums.worked
    and @served == sums.served
    and @abandoned == sums.abandoned
}

// From tick `from` on, it has the retries that were granted before `until`.
spec fn Trial.has_retries(self, until: Int, from: Int) -> Bool {
  every retry in 0..@policy.delays.size {
    every tick: Int {
      if tick >= from { @due_at(tick, retry + 1) == @model().due(retry, until, tick) }
    }
  }
}

// It's partway through the retries of `now`, and has done the first `done` attempt numbers of this
// failure's.
spec fn Trial.has_some_retries(self, failure: Failure, done: Int, now: Int) -> Bool {
  every retry in 0..@policy.delays.size {
    every tick: Int {
      refusals = if failure is :timeout or retry < done { now + 1 } else { now }
      timeouts = if failure is :timeout and retry < done { now + 1 } else { now }
      if tick > now {
        @due_at(tick, retry + 1)
          == @model().due_for(:refusal, retry, refusals, tick)
            + @model().due_for(:timeout, retry, timeouts, tick)
      }
    }
  }
}

// It has the retries that it had before, and `more` of this attempt number for each tick.
spec fn Trial.has_added(self, before: Trial, attempt: Int, more: fn(Int) -> Int) -> Bool {
  every each in 1..@policy.attempt_limit() {
    every tick: Int {
      @due_at(tick, each)
        == before.due_at(tick, each) + if each == attempt { more(tick) } else { 0 }
    }
  }
}

spec fn Trial.due_at(self, tick: Int, attempt: Int) -> Int { @due.get((tick, attempt)) else 0 }

spec fn Trial.first_batch(self, tick: Int) -> Int { max(tick + 1 - @policy.timeout, 0) }

// It has the batches of the ticks from `first` to `end`, and has worked through this many attempts.
spec fn Trial.has_queue(self, first: Int, end: Int, worked: Int) -> Bool {
  model = @model()
  0 <= first
    and worked <= model.all_admitted(end)
    and @batches.size == end - first
    and @stale == max(model.all_admitted(first) - worked, 0)
    and @stale + @batches.sum(batch => batch.unanswered) == model.all_admitted(end) - worked
    and every at, batch in @batches { batch.is_of(model, first + at, worked) }
}

spec fn Trial.has_queue_at(self, tick: Int) -> Bool {
  @has_queue(@first_batch(tick), tick, @model().all_admitted(tick) - @model().queued(tick))
}

proof fn Trial.counts_stale(self, tick: Int) {
  require @has_queue_at(tick)
  claim @stale == @model().queued(tick) - @model().live(tick)
}

spec fn Batch.is_of(self, model: Model, tick: Int, worked: Int) -> Bool {
  @last_tick == tick + model.policy.timeout - 1
    and @admitted == model.admitted(tick)
    and @unanswered
      == max(min(model.all_admitted(tick + 1) - worked, model.admitted(tick).sum()), 0)
}
