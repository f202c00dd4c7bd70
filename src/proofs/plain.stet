// Why the plain run keeps to the attempt limit, and how its state matches the model's.
part of plain

spec fn Trial.is_logged(self) -> Bool {
  @requests == @tried(0)
    and @attempts == @sent.sum(sent => sent.sum())
    and every sent in @sent { sent.size == @policy.attempt_limit() }
}

proof fn attempts_add_up(trial: Trial) {
  require trial.is_logged()
  require every a in 0..trial.policy.delays.size { trial.tried(a + 1) <= trial.tried(a) }
  claim trial.attempts <= trial.policy.attempt_limit() * trial.requests

  numbers = range_list(0, trial.policy.attempt_limit())
  prove every a in 0..trial.policy.attempt_limit() { trial.tried(a) <= trial.requests }
  sum_by_rows_or_columns(
    trial.sent,
    numbers,
    (sent, a) => sent.get(a) else 0,
    sent => sent.sum(),
    a => trial.tried(a),
  )
  sum_bounds(numbers, a => trial.tried(a), 0, trial.requests)
}

spec fn Trial.model(self) -> Model { Model { scenario: @scenario, policy: @policy, dice: @dice } }

// The trial is as the model is when this tick begins.
spec fn Trial.follows(self, tick: Ticks) -> Bool {
  model = @model()
  @outage_end == model.outage_end()
    and @has_retries(tick, tick)
    and @has_queue(@first_batch(tick), tick, model.all_admitted(tick) - model.queued(tick))
    and @credit == model.credit(tick)
    and @progress == model.progress(tick)
    and @unaccounted() == 0
    and @has_sums(tick)
}

spec fn Trial.has_sums(self, tick: Int) -> Bool {
  sums = @model().sums(tick)
  @requests == sums.requests
    and @attempts == sums.attempts
    and @served + @wasted == sums.worked
    and @served == sums.served
    and @abandoned == sums.abandoned
}

// From tick `from` on, it has the retries that were granted before `until`.
spec fn Trial.has_retries(self, until: Int, from: Int) -> Bool {
  every retry in 0..@policy.delays.size {
    every tick: Int {
      if tick >= from { @due_at(tick, retry + 1) == @model().due(retry, until, tick) }
    }
  }
}

// It's partway through the retries of `now`, and has done the first `done` attempt numbers of this
// failure's.
spec fn Trial.has_some_retries(self, failure: Failure, done: Int, now: Int) -> Bool {
  every retry in 0..@policy.delays.size {
    every tick: Int {
      refusals = if failure is :timeout or retry < done { now + 1 } else { now }
      timeouts = if failure is :timeout and retry < done { now + 1 } else { now }
      if tick > now {
        @due_at(tick, retry + 1)
          == @model().due_for(:refusal, retry, refusals, tick)
            + @model().due_for(:timeout, retry, timeouts, tick)
      }
    }
  }
}

spec fn Trial.due_at(self, tick: Int, attempt: Int) -> Int { @due.get((tick, attempt)) else 0 }

spec fn Trial.first_batch(self, tick: Int) -> Int { max(tick + 1 - @policy.timeout, 0) }

// It has the batches of the ticks from `first` to `end`, and has worked through this many attempts.
spec fn Trial.has_queue(self, first: Int, end: Int, worked: Int) -> Bool {
  model = @model()
  0 <= first
    and worked <= model.all_admitted(end)
    and @batches.size == end - first
    and @stale == max(model.all_admitted(first) - worked, 0)
    and @stale + @batches.sum(batch => batch.unanswered) == model.all_admitted(end) - worked
    and every at, batch in @batches { batch.is_of(model, first + at, worked) }
}

spec fn Batch.is_of(self, model: Model, tick: Int, worked: Int) -> Bool {
  @last_tick == tick + model.policy.timeout - 1
    and @admitted == model.admitted(tick)
    and @unanswered
      == max(min(model.all_admitted(tick + 1) - worked, model.admitted(tick).sum()), 0)
}
