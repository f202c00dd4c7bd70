// Why stopping early and skipping a storm change no count.
part of vector

proof fn Plan.is_idling(self, model: Model, tick: Ticks) {
  require model.scenario == @scenario,
    model.start <= tick,
    tick > 0,
    @timetable.keeps_up,
    model.outage_end() <= tick
  claim every later in tick..@scenario.ticks { model.fresh(later) <= model.capacity(later) }
}

proof fn Plan.is_swamping(self, model: Model, tick: Ticks) {
  require model.scenario == @scenario, model.policy == @policy, model.start <= tick, tick > 0
  require @storm is some(storm) and model.stale(tick) > storm.backlog
  claim model.is_swamped(tick, @timetable.quietest)
}

// What's counted by the time that a storm is resumed.
spec fn skipped(model: Model, tick: Ticks, resume: Ticks) -> Sums {
  more = Sums {
    attempts: model.owed(model.limit(), tick),
    worked: model.all_capacity(resume) - model.all_capacity(tick),
    abandoned: model.waiting(tick),
  }

  joined(model.sums(tick), more, 1)
}

spec fn resumed_from(model: Model, tick: Ticks, resume: Ticks) -> Model {
  backlog = if model.scenario.queue_limit is none { max(model.stale(tick), 0) } else { 0 }
  Model { ..model, start: resume, backlog }
}

spec fn LaneState.can_skip(self, resume: Ticks) -> Bool {
  model = @models[0]
  0 < @now <= resume <= model.scenario.ticks - model.policy.timeout
    and resume % block == 0
    and model.scenario.queue_limit is none
    and model.policy.budget is none
    and every lane in @models { lane.stale(@now) > 0 }
}

proof fn resumes_fitting(model: Model, tick: Ticks, resume: Ticks) {
  require is_fitting(model), model.start <= tick <= resume, resume > 0
  claim is_fitting(resumed_from(model, tick, resume))

  unfold is_fitting(model)
  backlog_is_small(model, tick, resume)
  model.waits(tick)
}

// Of a total that grows by each tick's batch, the part in the ring's first `slots`.
spec fn in_slots(slots: Int, newest: Int, size: Int, tick: Int, total: fn(Int) -> Int) -> Int {
  total(tick - newest + min(slots, newest))
    - total(tick - newest)
    + if slots > newest { total(tick - newest - size + slots) - total(tick + 1 - size) } else { 0 }
}

spec fn adds_admitted(model: Model, attempt: Int, tick: Int, count: Int) -> Bool {
  model.totals(:admitted, attempt + 1, tick + 1) - model.totals(:admitted, attempt + 1, tick)
      == model.totals(:admitted, attempt, tick + 1) - model.totals(:admitted, attempt, tick) + count
    and model.unused(attempt + 1, tick + 1) - model.unused(attempt + 1, tick)
      == model.unused(attempt, tick + 1)
        - model.unused(attempt, tick)
        + count * (model.limit() - 1 - attempt)
}

// It has counted the first `count` attempt numbers of the batch that was sent in this tick.
spec fn LaneState.has_abandoned(self, before: LaneState<T>, count: Int, tick: Int) -> Bool {
  @abandoned.recent == before.abandoned.recent
    and @attempts.recent == before.attempts.recent
    and every k, model in @models {
      @abandoned.earlier[k]
          == before.abandoned.earlier[k]
            + model.totals(:admitted, count, tick + 1)
            - model.totals(:admitted, count, tick)
        and @attempts.earlier[k]
          == before.attempts.earlier[k] + model.unused(count, tick + 1) - model.unused(count, tick)
    }
}

// The lanes' models are the real trials, or else those trials' storms, resumed.
spec fn LaneState.stands_for(
  self,
  trials: [Model],
  plan: Plan,
  has_skipped: Bool,
  left_at: Ticks,
) -> Bool {
  trials.size == lanes and every k, trial in trials {
    if has_skipped {
      trial.is_resumed_by(@models[k], left_at, plan.timetable.quietest)
        and @models[k].start == plan.storm?.resume
        and @offset(k) == skipped(trial, left_at, @models[k].start)
    } else {
      @models[k] == trial and @offset(k) == Sums {}
    }
  }
}

proof fn ends_storm(
  trial: Model,
  resumed: Model,
  left_at: Ticks,
  quietest: Int,
  counted: Sums,
  all: Sums,
) {
  spec end = trial.scenario.ticks

  require trial.is_resumed_by(resumed, left_at, quietest)
  require joined(counted, resumed.sums(end), -1) == skipped(trial, left_at, resumed.start)
  require all == joined(
    counted,
    Sums { requests: 1, attempts: trial.limit(), abandoned: 1 },
    trial.sums(end).requests - counted.requests,
  )

  claim all == trial.sums(end) and trial.progress(end) == resumed.progress(end)

  trial.resumes(resumed, left_at, quietest)
}
