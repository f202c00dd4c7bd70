// How the calendars match the retries that each lane's model has due.
part of vector

// The calendar has what each lane's model has due for its timeouts.
spec fn has_timeout_dues<T: Lane>(
  calendar: Calendar<T>,
  retry: Int,
  dice: RowDice,
  models: [Model],
  first: Int,
  tick: Int,
) -> Bool {
  opaque

  models.size == lanes
    and tick <= first + block
    and calendar.retry == retry
    and calendar.is_sound(dice, retry, calendar.window, first, tick)
    and every k, model in models {
      0 <= retry < model.policy.delays.size
        and calendar.window == model.policy.delays[retry]
        and every later in tick..horizon {
          calendar.pending(k, first, tick, later) == model.due_for(:timeout, retry, tick, later + 1)
        }
    }
}

// And this one has the same for its refusals, apart from this tick's, which it has given out.
spec fn has_refusal_dues<T: Lane>(
  calendar: EarlyCalendar<T>,
  retry: Int,
  dice: RowDice,
  models: [Model],
  tick: Size,
) -> Bool {
  opaque

  models.size == lanes and every k, model in models {
    0 <= retry < model.policy.delays.size
      and calendar.is_sound(dice, retry, model.policy.delays[retry], tick)
      and every later in tick + 1..horizon {
        calendar.pending(k, tick, later) == model.due_for(:refusal, retry, tick, later)
      }
  }
}

spec fn LaneState.has_timeouts_due(self, first: Int, tick: Int) -> Bool {
  every retry, calendar in @timeouts.calendars {
    has_timeout_dues(calendar, retry, @dice, @models, first, tick)
  }
}

spec fn LaneState.has_refusals_due(self, tick: Size) -> Bool {
  @refusals.calendars.size
      == (if @models[0].scenario.queue_limit is none { 0 } else { @attempt_limit - 1 })
    and every retry, calendar in @refusals.calendars {
      has_refusal_dues(calendar, retry, @dice, @models, tick)
    }
}

proof fn advances_timeout_dues<T: Lane>(
  calendar: Calendar<T>,
  before: Calendar<T>,
  retry: Retry,
  dice: RowDice,
  models: [Model],
  tick: Ticks,
  failed: Counts<T>,
  due: Counts<T>,
) {
  spec first = tick - tick % block

  require models.size == lanes, has_timeout_dues(before, retry, dice, models, first, tick)
  require calendar.retry == before.retry, calendar.window == before.window
  require calendar.is_sound(dice, retry, calendar.window, first, tick + 1),
    calendar.has_advanced(before, failed, dice, retry, tick, due)
  require every k, model in models {
    retry < model.policy.delays.size
      and model.dice == dice.lane(k)
      and model.start <= tick
      and dues_fit<T>(model, tick + 1)
      and failed[k].wide() == model.retried_for(:timeout, tick)[retry]
  }

  claim has_timeout_dues(calendar, retry, dice, models, first, tick + 1)
  claim every k, model in models {
    due[k].wide() == model.due_for(:timeout, retry, tick + 1, tick + 1)
  }

  prove every k in 0..lanes {
    every later in tick + 1..horizon {
      calendar.pending(k, first, tick + 1, later)
        == models[k].due_for(:timeout, retry, tick + 1, later + 1)
    }
  } by {
    unfold dues_fit<T>(models[k], tick + 1)
  }

  prove every k in 0..lanes {
    due[k].wide() == models[k].due_for(:timeout, retry, tick + 1, tick + 1)
  } by {
    unfold dues_fit<T>(models[k], tick + 1)
  }
}

proof fn advances_refusal_dues<T: Lane>(
  calendar: EarlyCalendar<T>,
  before: EarlyCalendar<T>,
  retry: Retry,
  dice: RowDice,
  models: [Model],
  tick: Ticks,
  refused: Counts<T>,
  due: Counts<T>,
) {
  require models.size == lanes, has_refusal_dues(before, retry, dice, models, tick)
  require every k, model in models {
    retry < model.policy.delays.size
      and model.policy == models[0].policy
      and model.dice == dice.lane(k)
      and model.start <= tick
      and dues_fit<T>(model, tick + 1)
      and refused[k].wide() == model.retried_for(:refusal, tick)[retry]
  }

  spec window = models[0].policy.delays[retry]

  require calendar.is_sound(dice, retry, window, tick + 1),
    calendar.has_advanced(before, refused, dice, retry, window, tick, due)

  claim has_refusal_dues(calendar, retry, dice, models, tick + 1)
  claim every k, model in models {
    due[k].wide() == model.due_for(:refusal, retry, tick + 1, tick + 1)
  }

  prove every k in 0..lanes {
    every later in tick + 2..horizon {
      calendar.pending(k, tick + 1, later) == models[k].due_for(:refusal, retry, tick + 1, later)
    }
  } by {
    unfold dues_fit<T>(models[k], tick + 1)
  }

  prove every k in 0..lanes {
    due[k].wide() == models[k].due_for(:refusal, retry, tick + 1, tick + 1)
  } by {
    unfold dues_fit<T>(models[k], tick + 1)
  }
}

// The batch that begins at `first` has this tick's retries of timeouts.
spec fn LaneState.has_timeouts(self, first: Int, tick: Int) -> Bool {
  0 <= first <= @batches.size - @attempt_limit and every k, model in @models {
    @due[k].wide() == checked<T>(model.all_due(:timeout, model.limit() - 1, tick))
      and every retry in 0..model.limit() - 1 {
        @batches[first + 1 + retry][k].wide() == model.due_for(:timeout, retry, tick, tick)
      }
  }
}

// It has all of this tick's retries. Those of both failures together may be too many for a short
// lane, and then `due` shows it.
spec fn LaneState.has_retries(self, first: Int, tick: Int) -> Bool {
  every k, model in @models {
    retries = model.sent(tick)[1..]
    @due[k].wide() == checked<T>(retries.sum())
      and if model.scenario.queue_limit is none or retries.sum() < lane_size<T>() {
        has_counts(@batches, first + 1, retries, k)
      }
  }
}

proof fn LaneState.sends_retries(self, first: Int, tick: Int) {
  require are_alike(@models, @dice, @outage_end), @attempt_limit == @models[0].limit()
  require 0 <= first <= @batches.size - @attempt_limit
  require if @models[0].scenario.queue_limit is none {
    @has_timeouts(first, tick)
  } else {
    every k, model in @models {
      count = model.limit() - 1
      @due[k].wide()
          == checked<T>(model.all_due(:timeout, count, tick) + model.all_due(:refusal, count, tick))
        and every retry in 0..count {
          @batches[first + 1 + retry][k].wide() == wrapped<T>(model.due(retry, tick, tick))
        }
    }
  }

  claim @has_retries(first, tick)

  prove every k in 0..lanes {
    model = @models[k]
    retries = model.sent(tick)[1..]
    @due[k].wide() == checked<T>(retries.sum())
      and if model.scenario.queue_limit is none or retries.sum() < lane_size<T>() {
        has_counts(@batches, first + 1, retries, k)
      }
  } by {
    @models[k].sends_all_due(@attempt_limit - 1, tick)
  }
}

proof fn drains_dues<T: Lane>(
  calendar: Calendar<T>,
  retry: Int,
  dice: RowDice,
  models: [Model],
  tick: Ticks,
  k: Int,
  end: Int,
) {
  spec first = tick - tick % block

  require 0 <= k < lanes, models.size == lanes, 0 <= retry < models[k].policy.delays.size
  require has_timeout_dues(calendar, retry, dice, models, first, tick), tick <= end <= horizon
  require models[k].scenario.queue_limit is none

  claim calendar.all_pending(k, first, tick, end)
    == models[k].due_before(retry, tick, end + 1) - models[k].due_before(retry, tick, tick + 1)

  if end > tick {
    drains_dues(calendar, retry, dice, models, tick, k, end - 1)
    models[k].comes_due(retry, tick, end)
    models[k].has_none_refused(retry, tick, end)
  }
}

spec fn LaneState.can_drain(self, retry: Int) -> Bool {
  @is_set_up()
    and @models[0].scenario.queue_limit is none
    and 0 <= retry < @timeouts.calendars.size
    and @models[0].start <= @now <= @models[0].scenario.ticks
    and @has_retries(@queue.newest * @attempt_limit, @now)
    and has_timeout_dues(
      @timeouts.calendars[retry],
      retry,
      @dice,
      @models,
      @now - @now % block,
      @now,
    )
}

proof fn LaneState.drains(self, retry: Int, k: Int) {
  require @can_drain(retry), 0 <= k < lanes

  spec first = @now - @now % block
  spec calendar = @timeouts.calendars[retry]
  claim calendar.is_sound(@dice, calendar.retry, calendar.window, first, @now)
  claim @models[k].scheduled(retry, @now)
    == @batches[@queue.newest * @attempt_limit + retry + 1][k].wide()
      + calendar.all_pending(k, first, @now, horizon)
  claim 0 <= @models[k].scheduled(retry, @now) <= most_stale

  model = @models[k]
  drains_dues(calendar, retry, @dice, @models, @now, k, horizon)
  model.sends_retries(retry, @now)
  model.comes_due(retry, @now, @now)
  model.comes_due(retry, @now, horizon + 1)
  model.waits(@now)
  block_fits(model, @now, @now)
}
