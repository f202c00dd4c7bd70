// How each lane's state matches its model's.
part of vector

// The lanes' models are of one plan and one stretch of ticks, with each lane's own dice.
spec fn are_alike(models: [Model], dice: RowDice, outage_end: Row) -> Bool {
  models.size == lanes and every k, model in models {
    model.scenario == models[0].scenario
      and model.policy == models[0].policy
      and model.start == models[0].start
      and model.dice == dice.lane(k)
      and model.outage_end() == outage_end[k]
      and is_fitting(model)
  }
}

spec fn LaneState.is_set_up(self) -> Bool {
  are_alike(@models, @dice, @outage_end)
    and @has_sizes()
    and @timeouts.calendars.size == @attempt_limit - 1
    and @refusals.calendars.size
      == if @models[0].scenario.queue_limit is none { 0 } else { @attempt_limit - 1 }
    and @batches.size == @models[0].ring_size() * @attempt_limit
}

spec fn LaneState.has_sizes(self) -> Bool {
  @attempt_limit == @models[0].limit() == @refusals.failed.size == @timeouts.failed.size
}

spec fn LaneState.has_rolls(self, tick: Int) -> Bool {
  @refusals.rolls.is_ready(@dice, tick, :refusals)
    and @timeouts.rolls.is_ready(@dice, tick, :timeouts)
    and @credit.is_ready(@dice, tick)
}

// Apart from the calendars, each lane is as its model is when `tick` begins. The counters were last
// carried at `first`.
spec fn LaneState.follows(self, first: Int, tick: Ticks) -> Bool {
  @is_set_up()
    and @models[0].start <= first <= tick <= @models[0].scenario.ticks
    and @has_rolls(tick)
    and is_blank(@timeouts.failed)
    and is_blank(@refusals.failed)
    and @has_refusals_due(tick)
    and @has_retries(@queue.newest * @attempt_limit, tick)
    and every k, model in @models {
      has_sufficed<T>(model, tick)
        and @queue.follows(k, model, first, tick)
        and has_ring(@batches, @queue.newest, k, model, tick)
        and @credit.hundredths[k] == model.credit(tick)
        and @health.is_at(k, tick, model.outage_end())
        and @health.progress(k) == model.progress(tick)
        and @attempts.recent[k] == model.sums(tick).attempts - model.sums(first).attempts
        and @abandoned.recent[k] == model.sums(tick).abandoned - model.sums(first).abandoned
    }
}

spec fn LaneState.has_arrivals(self, first: Int, end: Int) -> Bool {
  end <= first + block and every place in 0..end - first {
    every k, model in @models {
      @arrivals[place][k].wide() == model.fresh(first + place)
        and @involved[place][k]
          == model.waiting(first)
            + model.sums(first + place + 1).requests
            - model.sums(first).requests
    }
  }
}

spec fn LaneState.is_between_blocks(self) -> Bool {
  @follows(@now, @now)
    and @has_timeouts_due(@now - @now % block, @now)
    and @requests.recent == zeros
    and every k, model in @models { @waiting[k] == model.waiting(@now) }
}

// It has watched the first lane's trial from its start, until this tick.
spec fn LaneState.has_totals(self, tick: Int) -> Bool {
  @models[0].start == 0
    and @running_totals.size == tick
    and are_running_totals(@running_totals, @models[0])
}

spec fn LaneState.counted(self, k: Int) -> Sums {
  require 0 <= k < lanes

  Sums {
    requests: @requests.earlier[k],
    attempts: @attempts.earlier[k],
    worked: @queue.worked.earlier[k],
    served: @queue.served.earlier[k],
    abandoned: @abandoned.earlier[k],
  }
}

spec fn joined(a: Sums, b: Sums, times: Int) -> Sums {
  Sums {
    requests: a.requests + times * b.requests,
    attempts: a.attempts + times * b.attempts,
    worked: a.worked + times * b.worked,
    served: a.served + times * b.served,
    abandoned: a.abandoned + times * b.abandoned,
  }
}

// What a lane has counted that its model hasn't. It's nothing, until a storm is skipped.
spec fn LaneState.offset(self, k: Int) -> Sums {
  require 0 <= k < lanes

  joined(@counted(k), @models[k].sums(@now), -1)
}

spec fn LaneState.ends_as(self, k: Int, model: Model) -> Bool {
  require 0 <= k < lanes

  @counted(k) == model.sums(model.scenario.ticks)
    and @health.is_at(k, max_ticks, model.outage_end())
    and @health.progress(k) == model.progress(model.scenario.ticks)
}

spec fn LaneState.is_of(self, plan: Plan) -> Bool {
  @models[0].scenario == plan.scenario and @models[0].policy == plan.policy and plan.suits<T>()
}

// The lanes are empty, as they are when their models start.
spec fn LaneState.is_blank_at(self, tick: Ticks) -> Bool {
  @is_set_up()
    and @now == tick
    and tick == @models[0].start <= @models[0].scenario.ticks
    and tick % block == 0
    and @has_rolls(tick)
    and is_blank(@timeouts.failed)
    and is_blank(@refusals.failed)
    and is_blank(@batches)
    and @waiting == zeros
    and @requests.recent == zeros
    and @attempts.recent == zeros
    and @abandoned.recent == zeros
    and (not T.is_short or is_narrow(@models[0].policy))
    and (every retry, calendar in @timeouts.calendars {
      calendar.is_empty_at(@dice, retry, @models[0].policy.delays[retry], tick)
    })
    and (every retry, calendar in @refusals.calendars {
      calendar.is_empty_at(@dice, retry, @models[0].policy.delays[retry], tick)
    })
    and every k, model in @models {
      @due[k].wide() == 0
        and @queue.follows(k, model, tick, tick)
        and @credit.hundredths[k] == 100 * (model.policy.budget?.reserve else 0)
        and @health.is_at(k, tick, model.outage_end())
        and @health.progress(k) == Progress {}
    }
}

proof fn LaneState.begins(self, tick: Ticks) {
  require @is_blank_at(tick)
  claim @is_between_blocks() and every model in @models { model.sums(tick) == Sums {} }

  limit = @attempt_limit
  prove every k in 0..lanes {
    @models[k].sums(tick) == Sums {}
      and @models[k].credit(tick) == @credit.hundredths[k]
      and @models[k].progress(tick) == Progress {}
  } by {
    @models[k].begins()
  }

  prove every k in 0..lanes {
    has_counts(@batches, @queue.newest * limit + 1, @models[k].sent(tick)[1..], k)
      and @models[k].sent(tick)[1..].sum() == 0
  } by {
    @models[k].begins()
  }

  prove every k in 0..lanes { has_ring(@batches, @queue.newest, k, @models[k], tick) } by {
    begins_ring(@batches, @queue.newest, k, @models[k])
  }

  prove every retry in 0..@timeouts.calendars.size {
    has_timeout_dues(@timeouts.calendars[retry], retry, @dice, @models, tick, tick)
  }

  prove every retry in 0..@refusals.calendars.size {
    has_refusal_dues(@refusals.calendars[retry], retry, @dice, @models, tick)
  }
}
