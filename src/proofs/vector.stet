// How each lane's state matches its model's.
part of vector

spec fn has_counts<T: Lane>(rows: [Counts<T>], first: Int, counts: [Int], k: Int) -> Bool {
  require 0 <= k < lanes

  0 <= first <= rows.size - counts.size
    and every attempt in 0..counts.size { rows[first + attempt][k].wide() == counts[attempt] }
}

spec fn is_blank<T: Lane>(rows: [Counts<T>]) -> Bool {
  every row in rows {
    every k in 0..lanes { row[k].wide() == 0 }
  }
}

spec fn is_same_outside<T: Lane>(
  rows: [Counts<T>],
  before: [Counts<T>],
  first: Int,
  count: Int,
) -> Bool {
  rows.size == before.size
    and every at, row in rows { first <= at < first + count or row == before[at] }
}

// Each slot but the newest has what was admitted in its tick.
spec fn has_ring<T: Lane>(
  batches: [Counts<T>],
  newest: Int,
  k: Int,
  model: Model,
  tick: Int,
) -> Bool {
  opaque

  require 0 <= k < lanes

  every slot in 0..model.ring_size() {
    slot == newest
      or has_counts(
        batches,
        slot * model.limit(),
        model.admitted(tick_in(slot, newest, model.ring_size(), tick)),
        k,
      )
  }
}

proof fn keeps_ring<T: Lane>(
  batches: [Counts<T>],
  before: [Counts<T>],
  newest: Int,
  k: Int,
  model: Model,
  tick: Int,
) {
  spec limit = model.limit()

  require 0 <= k < lanes,
    has_ring(before, newest, k, model, tick),
    is_same_outside(batches, before, newest * limit, limit)

  claim has_ring(batches, newest, k, model, tick)
}

proof fn turns_ring<T: Lane>(
  batches: [Counts<T>],
  newest: Int,
  next: Int,
  k: Int,
  model: Model,
  tick: Int,
) {
  require 0 <= k < lanes, has_ring(batches, newest, k, model, tick), tick < model.scenario.ticks
  require 0 <= newest < model.ring_size(),
    next == if newest + 1 < model.ring_size() { newest + 1 } else { 0 }
  require has_counts(batches, newest * model.limit(), model.admitted(tick), k)
  claim has_ring(batches, next, k, model, tick + 1)
    and has_counts(batches, next * model.limit(), model.oldest(tick), k)

  model.retires(tick)
  unfold has_ring(batches, newest, k, model, tick)
}

// The calendar has what each lane's model has due for its timeouts.
spec fn has_dues<T: Lane>(
  calendar: Calendar<T>,
  retry: Int,
  dice: RowDice,
  models: [Model],
  first: Int,
  tick: Int,
) -> Bool {
  opaque

  models.size == lanes
    and tick <= first + block
    and calendar.retry == retry
    and calendar.is_sound(dice, retry, calendar.window, first, tick)
    and every k, model in models {
      0 <= retry < model.policy.delays.size
        and calendar.window == model.policy.delays[retry]
        and every later in tick..horizon {
          calendar.pending(k, first, tick, later) == model.due_for(:timeout, retry, tick, later + 1)
        }
    }
}

// And this one has the same for its refusals, apart from this tick's, which it has given out.
spec fn has_early_dues<T: Lane>(
  calendar: EarlyCalendar<T>,
  retry: Int,
  dice: RowDice,
  models: [Model],
  tick: Size,
) -> Bool {
  opaque

  models.size == lanes and every k, model in models {
    0 <= retry < model.policy.delays.size
      and calendar.is_sound(dice, retry, model.policy.delays[retry], tick)
      and every later in tick + 1..horizon {
        calendar.pending(k, tick, later) == model.due_for(:refusal, retry, tick, later)
      }
  }
}

// Short lanes have been enough for the ticks before this one.
spec fn has_sufficed<T: Lane>(model: Model, tick: Int) -> Bool {
  opaque

  not T.is_short
    or (is_narrow(model.policy)
      and every earlier in model.start..tick { model.sent(earlier).sum() <= most_short })
}

spec fn is_narrow(policy: Policy) -> Bool {
  every window in policy.delays { window.width() <= widest_short }
}

spec fn dues_fit<T: Lane>(model: Model, until: Int) -> Bool {
  opaque

  every retry in 0..model.policy.delays.size {
    every later in until..horizon + 1 {
      model.due_for(:refusal, retry, until, later) < lane_size<T>()
        and model.due_for(:timeout, retry, until, later) < lane_size<T>()
    }
  }
}

// The tick's failures leave a lane's top bit clear, and no calendar's count wraps.
spec fn tick_fits<T: Lane>(model: Model, tick: Int) -> Bool {
  2 * model.sent(tick).sum() < lane_size<T>()
    and 2 * model.oldest(tick).sum() < lane_size<T>()
    and dues_fit<T>(model, tick + 1)
}

proof fn fits_tick<T: Lane>(model: Model, tick: Ticks) {
  require is_fitting(model),
    model.start <= tick < model.scenario.ticks,
    has_sufficed<T>(model, tick)
  require not T.is_short or model.sent(tick).sum() <= most_short
  claim tick_fits<T>(model, tick) and has_sufficed<T>(model, tick + 1)

  block_fits(model, tick, tick + 1)
  model.steps(tick)
  model.waits(tick + 1)
  prove every retry in 0..model.policy.delays.size {
    every later in tick + 1..horizon + 1 {
      model.due_for(:refusal, retry, tick + 1, later) < lane_size<T>()
        and model.due_for(:timeout, retry, tick + 1, later) < lane_size<T>()
    }
  } by {
    model.has_few_due(retry, tick + 1, later)

    // Each failure has its own calendar, so each only has to fit by itself.
    if T.is_short {
      fits_short(model, :refusal, retry, tick + 1, later)
      fits_short(model, :timeout, retry, tick + 1, later)
    }
  }
}

// This is where `most_short` and `widest_short` come from.
proof fn fits_short(model: Model, failure: Failure, retry: Int, until: Int, later: Int) {
  require 0 <= retry < model.policy.delays.size, model.policy.delays[retry].width() <= widest_short
  require every earlier in model.start..until { model.sent(earlier).sum() <= most_short }
  claim model.due_for(failure, retry, until, later) < 1 << 16

  prove every earlier in model.start..until {
    model.retried_for(failure, earlier)[retry] <= most_short
  } by {
    draws(model, failure, earlier, retry)
  }

  model.spreads(failure, retry, until, later, most_short)
}

proof fn advances_dues<T: Lane>(
  calendar: Calendar<T>,
  before: Calendar<T>,
  retry: Retry,
  dice: RowDice,
  models: [Model],
  tick: Ticks,
  failed: Counts<T>,
  due: Counts<T>,
) {
  spec first = tick - tick % block

  require models.size == lanes, has_dues(before, retry, dice, models, first, tick)
  require calendar.retry == before.retry, calendar.window == before.window
  require calendar.is_sound(dice, retry, calendar.window, first, tick + 1),
    calendar.has_advanced(before, failed, dice, retry, tick, due)
  require every k, model in models {
    retry < model.policy.delays.size
      and model.dice == dice.lane(k)
      and model.start <= tick
      and dues_fit<T>(model, tick + 1)
      and failed[k].wide() == model.retried_for(:timeout, tick)[retry]
  }

  claim has_dues(calendar, retry, dice, models, first, tick + 1)
  claim every k, model in models {
    due[k].wide() == model.due_for(:timeout, retry, tick + 1, tick + 1)
  }

  prove every k in 0..lanes {
    every later in tick + 1..horizon {
      calendar.pending(k, first, tick + 1, later)
        == models[k].due_for(:timeout, retry, tick + 1, later + 1)
    }
  } by {
    unfold dues_fit<T>(models[k], tick + 1)
  }

  prove every k in 0..lanes {
    due[k].wide() == models[k].due_for(:timeout, retry, tick + 1, tick + 1)
  } by {
    unfold dues_fit<T>(models[k], tick + 1)
  }
}

proof fn advances_early_dues<T: Lane>(
  calendar: EarlyCalendar<T>,
  before: EarlyCalendar<T>,
  retry: Retry,
  dice: RowDice,
  models: [Model],
  tick: Ticks,
  refused: Counts<T>,
  due: Counts<T>,
) {
  require models.size == lanes, has_early_dues(before, retry, dice, models, tick)
  require every k, model in models {
    retry < model.policy.delays.size
      and model.policy == models[0].policy
      and model.dice == dice.lane(k)
      and model.start <= tick
      and dues_fit<T>(model, tick + 1)
      and refused[k].wide() == model.retried_for(:refusal, tick)[retry]
  }

  spec window = models[0].policy.delays[retry]

  require calendar.is_sound(dice, retry, window, tick + 1),
    calendar.has_advanced(before, refused, dice, retry, window, tick, due)

  claim has_early_dues(calendar, retry, dice, models, tick + 1)
  claim every k, model in models {
    due[k].wide() == model.due_for(:refusal, retry, tick + 1, tick + 1)
  }

  prove every k in 0..lanes {
    every later in tick + 2..horizon {
      calendar.pending(k, tick + 1, later) == models[k].due_for(:refusal, retry, tick + 1, later)
    }
  } by {
    unfold dues_fit<T>(models[k], tick + 1)
  }

  prove every k in 0..lanes {
    due[k].wide() == models[k].due_for(:refusal, retry, tick + 1, tick + 1)
  } by {
    unfold dues_fit<T>(models[k], tick + 1)
  }
}

proof fn drains_dues<T: Lane>(
  calendar: Calendar<T>,
  retry: Int,
  dice: RowDice,
  models: [Model],
  tick: Ticks,
  k: Int,
  end: Int,
) {
  spec first = tick - tick % block

  require 0 <= k < lanes, models.size == lanes, 0 <= retry < models[k].policy.delays.size
  require has_dues(calendar, retry, dice, models, first, tick), tick <= end <= horizon
  require models[k].scenario.queue_limit is none

  claim calendar.all_pending(k, first, tick, end)
    == models[k].due_before(retry, tick, end + 1) - models[k].due_before(retry, tick, tick + 1)

  if end > tick {
    drains_dues(calendar, retry, dice, models, tick, k, end - 1)
    models[k].comes_due(retry, tick, end)
    models[k].has_none_refused(retry, tick, end)
  }
}

// What `add_to_check` makes of a sum.
spec fn checked<T: Lane>(sum: Int) -> Int {
  if T.is_short { min(sum, lane_size<T>() - 1) } else { wrapped<T>(sum) }
}

// The lanes' models are of one plan and one stretch of ticks, with each lane's own dice.
spec fn are_alike(models: [Model], dice: RowDice, outage_end: Row) -> Bool {
  models.size == lanes and every k, model in models {
    model.scenario == models[0].scenario
      and model.policy == models[0].policy
      and model.start == models[0].start
      and model.dice == dice.lane(k)
      and model.outage_end() == outage_end[k]
      and is_fitting(model)
  }
}

spec fn LaneState.is_set_up(self) -> Bool {
  are_alike(@models, @dice, @outage_end)
    and @failed.size == @models[0].limit()
    and @refused.size == @failed.size
    and @calendars.size == @failed.size - 1
    and @batches.size == @models[0].ring_size() * @failed.size
}

spec fn LaneState.has_rolls(self, tick: Int) -> Bool {
  @refusal_rolls.is_ready(@dice, tick, :refusals)
    and @timeout_rolls.is_ready(@dice, tick, :timeouts)
    and @budget_rolls.is_ready(@dice, tick, :budget)
}

spec fn LaneState.has_calendars(self, first: Int, tick: Int) -> Bool {
  every retry, calendar in @calendars { has_dues(calendar, retry, @dice, @models, first, tick) }
}

spec fn LaneState.has_early(self, tick: Size) -> Bool {
  @early.size == (if @models[0].scenario.queue_limit is none { 0 } else { @failed.size - 1 })
    and every retry, calendar in @early { has_early_dues(calendar, retry, @dice, @models, tick) }
}

// The batch that begins at `first` has this tick's retries of timeouts.
spec fn LaneState.has_timeouts(self, first: Int, tick: Int) -> Bool {
  0 <= first <= @batches.size - @failed.size and every k, model in @models {
    @due[k].wide() == checked<T>(model.all_due(:timeout, model.limit() - 1, tick))
      and every retry in 0..model.limit() - 1 {
        @batches[first + 1 + retry][k].wide() == model.due_for(:timeout, retry, tick, tick)
      }
  }
}

// It has all of this tick's retries. Those of both failures together may be too many for a short
// lane, and then `due` shows it.
spec fn LaneState.has_retries(self, first: Int, tick: Int) -> Bool {
  every k, model in @models {
    retries = model.sent(tick)[1..]
    @due[k].wide() == checked<T>(retries.sum())
      and if model.scenario.queue_limit is none or retries.sum() < lane_size<T>() {
        has_counts(@batches, first + 1, retries, k)
      }
  }
}

proof fn LaneState.sends_retries(self, first: Int, tick: Int) {
  require are_alike(@models, @dice, @outage_end), @failed.size == @models[0].limit()
  require 0 <= first <= @batches.size - @failed.size
  require if @models[0].scenario.queue_limit is none {
    @has_timeouts(first, tick)
  } else {
    every k, model in @models {
      count = model.limit() - 1
      @due[k].wide()
          == checked<T>(model.all_due(:timeout, count, tick) + model.all_due(:refusal, count, tick))
        and every retry in 0..count {
          @batches[first + 1 + retry][k].wide() == wrapped<T>(model.due(retry, tick, tick))
        }
    }
  }

  claim @has_retries(first, tick)

  prove every k in 0..lanes {
    model = @models[k]
    retries = model.sent(tick)[1..]
    @due[k].wide() == checked<T>(retries.sum())
      and if model.scenario.queue_limit is none or retries.sum() < lane_size<T>() {
        has_counts(@batches, first + 1, retries, k)
      }
  } by {
    @models[k].sends_all_due(@failed.size - 1, tick)
  }
}

// Apart from the calendars, each lane is as its model is when `tick` begins. The counters were last
// carried at `first`.
spec fn LaneState.follows(self, first: Int, tick: Ticks) -> Bool {
  @is_set_up()
    and @models[0].start <= first <= tick <= @models[0].scenario.ticks
    and @has_rolls(tick)
    and is_blank(@failed)
    and is_blank(@refused)
    and @has_early(tick)
    and @has_retries(@queue.newest * @failed.size, tick)
    and every k, model in @models {
      has_sufficed<T>(model, tick)
        and @queue.follows(k, model, first, tick)
        and has_ring(@batches, @queue.newest, k, model, tick)
        and @credit[k] == model.credit(tick)
        and @health.is_at(k, tick, model.outage_end())
        and @health.progress(k) == model.progress(tick)
        and @attempts.recent[k] == model.sums(tick).attempts - model.sums(first).attempts
        and @abandoned.recent[k] == model.sums(tick).abandoned - model.sums(first).abandoned
    }
}

spec fn LaneState.has_arrivals(self, first: Int, end: Int) -> Bool {
  end <= first + block and every place in 0..end - first {
    every k, model in @models {
      @arrivals[place][k].wide() == model.fresh(first + place)
        and @involved[place][k]
          == model.waiting(first)
            + model.sums(first + place + 1).requests
            - model.sums(first).requests
    }
  }
}

spec fn LaneState.is_between_blocks(self) -> Bool {
  @follows(@now, @now)
    and @has_calendars(@now - @now % block, @now)
    and @requests.recent == zeros
    and every k, model in @models { @waiting[k] == model.waiting(@now) }
}

// It has watched the first lane's trial from its start, until this tick.
spec fn LaneState.has_totals(self, tick: Int) -> Bool {
  @models[0].start == 0
    and @running_totals.size == tick
    and are_running_totals(@running_totals, @models[0])
}

spec fn LaneState.counted(self, k: Int) -> Sums {
  require 0 <= k < lanes

  Sums {
    requests: @requests.earlier[k],
    attempts: @attempts.earlier[k],
    worked: @queue.worked.earlier[k],
    served: @queue.served.earlier[k],
    abandoned: @abandoned.earlier[k],
  }
}

spec fn joined(a: Sums, b: Sums, times: Int) -> Sums {
  Sums {
    requests: a.requests + times * b.requests,
    attempts: a.attempts + times * b.attempts,
    worked: a.worked + times * b.worked,
    served: a.served + times * b.served,
    abandoned: a.abandoned + times * b.abandoned,
  }
}

// What a lane has counted that its model hasn't. It's nothing, until a storm is skipped.
spec fn LaneState.offset(self, k: Int) -> Sums {
  require 0 <= k < lanes

  joined(@counted(k), @models[k].sums(@now), -1)
}

// What's counted by the time that a storm is resumed.
spec fn skipped(model: Model, tick: Ticks, resume: Ticks) -> Sums {
  more = Sums {
    attempts: model.owed(model.limit(), tick),
    worked: model.all_capacity(resume) - model.all_capacity(tick),
    abandoned: model.waiting(tick),
  }

  joined(model.sums(tick), more, 1)
}

spec fn resumed_from(model: Model, tick: Ticks, resume: Ticks) -> Model {
  backlog = if model.scenario.queue_limit is none { max(model.stale(tick), 0) } else { 0 }
  Model { ..model, start: resume, backlog }
}

spec fn LaneState.ends_as(self, k: Int, model: Model) -> Bool {
  require 0 <= k < lanes

  @counted(k) == model.sums(model.scenario.ticks)
    and @health.is_at(k, max_ticks, model.outage_end())
    and @health.progress(k) == model.progress(model.scenario.ticks)
}

spec fn Plan.is_valid(self) -> Bool {
  is_fit(@scenario, @policy)
    and @timetable.is_of(@scenario)
    and if @storm is some(storm) { storm.is_of(@scenario, @policy, @timetable.quietest) }
}

// It's worth trying in this size of lane.
spec fn Plan.suits<T: Lane>(self) -> Bool {
  not T.is_short or (@timetable.busiest <= most_short and is_narrow(@policy))
}

spec fn Plan.models(self, keys: Row) -> [Model] {
  opaque

  claim result.size == lanes and every k in 0..lanes { result[k] == @model(Dice { key: keys[k] }) }

  range_list(0, lanes).map(k => @model(Dice { key: keys[k] }))
}

spec fn LaneState.is_of(self, plan: Plan) -> Bool {
  @models[0].scenario == plan.scenario and @models[0].policy == plan.policy and plan.suits<T>()
}

// What the timetable says of a tick, in a model's terms.
proof fn Plan.foresees(self, model: Model, tick: Ticks) {
  require model.scenario == @scenario, model.start <= tick < @scenario.ticks

  spec rates = @timetable.at(tick)
  claim model.fresh(tick) == model.dice.new_requests(@scenario, tick)
    and @timetable.describes(@scenario, tick)
  claim 1 <= rates.choices and rates.fewest + rates.choices <= u32.max_value()
  claim min(model.capacity(tick), u32.max_value())
    == if tick < model.outage_end() { rates.when_down } else { rates.when_up }
  claim tick == 0 or model.fresh(tick) >= @timetable.quietest
  claim if @timetable.keeps_up and tick >= max(model.outage_end(), 1) {
    model.fresh(tick) <= model.capacity(tick)
  }
}

proof fn Plan.is_swamping(self, model: Model, tick: Ticks) {
  require model.scenario == @scenario, model.policy == @policy, model.start <= tick, tick > 0
  require @storm is some(storm) and model.stale(tick) > storm.backlog
  claim model.is_swamped(tick, @timetable.quietest)
}

proof fn Plan.is_idling(self, model: Model, tick: Ticks) {
  require model.scenario == @scenario,
    model.start <= tick,
    tick > 0,
    @timetable.keeps_up,
    model.outage_end() <= tick
  claim every later in tick..@scenario.ticks { model.fresh(later) <= model.capacity(later) }
}

// The lanes are empty, as they are when their models start.
spec fn LaneState.is_blank_at(self, tick: Ticks) -> Bool {
  @is_set_up()
    and @now == tick
    and tick == @models[0].start <= @models[0].scenario.ticks
    and tick % block == 0
    and @has_rolls(tick)
    and is_blank(@failed)
    and is_blank(@refused)
    and is_blank(@batches)
    and @waiting == zeros
    and @requests.recent == zeros
    and @attempts.recent == zeros
    and @abandoned.recent == zeros
    and (not T.is_short or is_narrow(@models[0].policy))
    and (every retry, calendar in @calendars {
      calendar.is_empty_at(@dice, retry, @models[0].policy.delays[retry], tick)
    })
    and @early.size == (if @models[0].scenario.queue_limit is none { 0 } else { @failed.size - 1 })
    and (every retry, calendar in @early {
      calendar.is_empty_at(@dice, retry, @models[0].policy.delays[retry], tick)
    })
    and every k, model in @models {
      @due[k].wide() == 0
        and @queue.follows(k, model, tick, tick)
        and @credit[k] == 100 * (model.policy.budget?.reserve else 0)
        and @health.is_at(k, tick, model.outage_end())
        and @health.progress(k) == Progress {}
    }
}

proof fn LaneState.begins(self, tick: Ticks) {
  require @is_blank_at(tick)
  claim @is_between_blocks() and every model in @models { model.sums(tick) == Sums {} }

  limit = @failed.size
  prove every k in 0..lanes {
    @models[k].sums(tick) == Sums {}
      and @models[k].credit(tick) == @credit[k]
      and @models[k].progress(tick) == Progress {}
  } by {
    @models[k].begins()
  }

  prove every k in 0..lanes {
    has_counts(@batches, @queue.newest * limit + 1, @models[k].sent(tick)[1..], k)
      and @models[k].sent(tick)[1..].sum() == 0
  } by {
    @models[k].begins()
  }

  prove every k in 0..lanes { has_ring(@batches, @queue.newest, k, @models[k], tick) } by {
    begins_ring(@batches, @queue.newest, k, @models[k])
  }

  prove every retry in 0..@calendars.size {
    has_dues(@calendars[retry], retry, @dice, @models, tick, tick)
  }

  prove every retry in 0..@early.size { has_early_dues(@early[retry], retry, @dice, @models, tick) }
}

proof fn begins_ring<T: Lane>(batches: [Counts<T>], newest: Int, k: Int, model: Model) {
  spec size = model.ring_size()
  spec limit = model.limit()

  require 0 <= k < lanes, is_blank(batches), batches.size == size * limit, 0 <= newest < size

  claim has_ring(batches, newest, k, model, model.start)
}

spec type Drawn = refusals | timeouts | denials(Failure)

spec fn draw_of(model: Model, drawn: Drawn, tick: Int) -> Draw {
  match drawn {
    :refusals => Draw {
      counts: model.sent(tick),
      wanted: model.refusals(tick),
      roll: model.dice.rolled(tick, :refusals),
    }
    :timeouts => Draw {
      counts: model.oldest(tick),
      wanted: model.timeouts(tick),
      roll: model.dice.rolled(tick, :timeouts),
    }
    :denials(failure) => Draw {
      counts: model.hopeful(failure, tick),
      wanted: model.hopeful(failure, tick).sum() - model.granted_for(failure, tick),
      roll: model.dice.rolled(tick, :budget),
    }
  }
}

spec fn draws_of(models: [Model], drawn: Drawn, tick: Int) -> [Draw] {
  opaque

  claim result.size == models.size
    and every k, model in models { result[k] == draw_of(model, drawn, tick) }

  models.map(model => draw_of(model, drawn, tick))
}

// What one group's draws do to one attempt number.
spec fn is_drawn(model: Model, failure: Failure, tick: Int, attempt: Int) -> Bool {
  require 0 <= attempt < model.limit()

  (group, retried) = (model.group(failure, tick), model.retried_for(failure, tick))
  draw = draw_of(model, if failure is :refusal { :refusals } else { :timeouts }, tick)
  draw.at(attempt) == group[attempt] <= group.sum()
    and model.admitted(tick)[attempt] == model.sent(tick)[attempt] - model.refused(tick)[attempt]
    and (if draw.wanted == draw.counts.sum() { group[attempt] == draw.counts[attempt] })
    and (attempt == model.limit() - 1
      or (draw_of(model, :denials(failure), tick).at(attempt) == group[attempt] - retried[attempt]
        and 0 <= retried[attempt] <= group[attempt]))
    and if model.granted_for(failure, tick) == model.hopeful(failure, tick).sum() {
      retried == model.hopeful(failure, tick)
    }
}

proof fn draws(model: Model, failure: Failure, tick: Int, attempt: Int) {
  require 0 <= attempt < model.limit()
  claim is_drawn(model, failure, tick, attempt)

  model.flows(attempt, tick)
  shares.is_whole(model.refused(tick), model.sent(tick))
  shares.is_whole(model.late(tick), model.oldest(tick))
  shares.is_whole(model.retried_for(failure, tick), model.hopeful(failure, tick))
}

// Of a total that grows by each tick's batch, the part in the ring's first `slots`.
spec fn in_slots(slots: Int, newest: Int, size: Int, tick: Int, total: fn(Int) -> Int) -> Int {
  total(tick - newest + min(slots, newest))
    - total(tick - newest)
    + if slots > newest { total(tick - newest - size + slots) - total(tick + 1 - size) } else { 0 }
}

spec fn adds_admitted(model: Model, attempt: Int, tick: Int, count: Int) -> Bool {
  model.totals(:admitted, attempt + 1, tick + 1) - model.totals(:admitted, attempt + 1, tick)
      == model.totals(:admitted, attempt, tick + 1) - model.totals(:admitted, attempt, tick) + count
    and model.unused(attempt + 1, tick + 1) - model.unused(attempt + 1, tick)
      == model.unused(attempt, tick + 1)
        - model.unused(attempt, tick)
        + count * (model.limit() - 1 - attempt)
}

// It has counted the first `count` attempt numbers of the batch that was sent in this tick.
spec fn LaneState.has_abandoned(self, before: LaneState<T>, count: Int, tick: Int) -> Bool {
  @abandoned.recent == before.abandoned.recent
    and @attempts.recent == before.attempts.recent
    and every k, model in @models {
      @abandoned.earlier[k]
          == before.abandoned.earlier[k]
            + model.totals(:admitted, count, tick + 1)
            - model.totals(:admitted, count, tick)
        and @attempts.earlier[k]
          == before.attempts.earlier[k] + model.unused(count, tick + 1) - model.unused(count, tick)
    }
}

spec fn LaneState.can_skip(self, resume: Ticks) -> Bool {
  model = @models[0]
  0 < @now <= resume <= model.scenario.ticks - model.policy.timeout
    and resume % block == 0
    and model.scenario.queue_limit is none
    and model.policy.budget is none
    and every lane in @models { lane.stale(@now) > 0 }
}

proof fn resumes_fitting(model: Model, tick: Ticks, resume: Ticks) {
  require is_fitting(model), model.start <= tick <= resume, resume > 0
  claim is_fitting(resumed_from(model, tick, resume))

  unfold is_fitting(model)
  backlog_is_small(model, tick, resume)
  model.waits(tick)
}

proof fn LaneState.keeps_rolls(self, tick: Ticks, later: Int) {
  require @has_rolls(tick), tick <= later
  claim @has_rolls(later)
}

// The lanes' models are the real trials, or else those trials' storms, resumed.
spec fn LaneState.stands_for(
  self,
  trials: [Model],
  plan: Plan,
  has_skipped: Bool,
  left_at: Ticks,
) -> Bool {
  trials.size == lanes and every k, trial in trials {
    if has_skipped {
      trial.is_resumed_by(@models[k], left_at, plan.timetable.quietest)
        and @models[k].start == plan.storm?.resume
        and @offset(k) == skipped(trial, left_at, @models[k].start)
    } else {
      @models[k] == trial and @offset(k) == Sums {}
    }
  }
}

spec fn is_capacity(rates: Rates, model: Model, tick: Int) -> Bool {
  min(model.capacity(tick), u32.max_value())
    == if tick < model.outage_end() { rates.when_down } else { rates.when_up }
}

proof fn sends_all(model: Model, tick: Ticks) {
  require is_fitting(model), model.start <= tick < model.scenario.ticks
  claim model.sent(tick).sum() == model.fresh(tick) + model.sent(tick)[1..].sum() <= most_stale
  claim model.sent(tick)[1..].sum() >= 0

  block_fits(model, tick, tick + 1)
  model.steps(tick)
}

// The block's totals still fit after this tick.
spec fn is_roomy(model: Model, first: Int, tick: Int) -> Bool {
  (now, next) = (model.sums(tick), model.sums(tick + 1))
  model.load(first, tick + 1) <= most_stale
    and model.in_batches(first) >= 0
    and model.waiting(tick + 1) >= 0
    and model.in_batches(tick + 1) >= 0
    and next.attempts == now.attempts + model.sent(tick).sum()
    and next.abandoned
      == now.abandoned + model.failed(tick).sum() - model.granted(tick)
      >= now.abandoned
}

proof fn has_room(model: Model, first: Ticks, tick: Ticks) {
  require is_fitting(model), model.start <= first <= tick < min(first + block, model.scenario.ticks)
  claim is_roomy(model, first, tick)

  block_fits(model, first, tick + 1)
  model.waits(first)
  model.waits(tick + 1)
}

// What each stage of a tick takes for granted.
spec fn LaneState.is_stepping(self, tick: Ticks) -> Bool {
  are_alike(@models, @dice, @outage_end)
    and @failed.size == @models[0].limit()
    and @models[0].start <= tick < @models[0].scenario.ticks
    and @has_rolls(tick)
    and every model in @models { tick_fits<T>(model, tick) }
}

proof fn LaneState.draws(self, failure: Failure, tick: Ticks) {
  require @is_stepping(tick)
  claim every k in 0..lanes {
    every attempt in 0..@failed.size { is_drawn(@models[k], failure, tick, attempt) }
  } by {
    draws(@models[k], failure, tick, attempt)
  }

  claim every k in 0..lanes { grants(@models[k], failure, tick) } by {
    @models[k].grants(failure, tick)
  }
}

// The attempts before this one have their timeouts.
spec fn has_late<T: Lane>(failed: [Counts<T>], models: [Model], tick: Int, attempt: Int) -> Bool {
  models.size == lanes and attempt <= failed.size and every done in 0..attempt {
    every k, model in models { failed[done][k].wide() == model.late(tick).get(done) }
  }
}

// These rows have just the failures of one group that are retried.
spec fn has_retried<T: Lane>(
  rows: [Counts<T>],
  models: [Model],
  failure: Failure,
  tick: Int,
) -> Bool {
  models.size == lanes and rows.size > 0 and every k, model in models {
    has_counts(rows, 0, model.retried_for(failure, tick), k) and rows[rows.size - 1][k].wide() == 0
  }
}

// It has paid for one group's retries, which are in `rows`, and abandoned the rest.
spec fn LaneState.has_given_up(
  self,
  before: LaneState<T>,
  rows: [Counts<T>],
  failure: Failure,
  tick: Int,
) -> Bool {
  has_retried(rows, @models, failure, tick)
    and @abandoned.earlier == before.abandoned.earlier
    and every k, model in @models {
      granted = model.granted_for(failure, tick)
      @credit[k] == before.credit[k] - (if model.policy.budget is none { 0 } else { 100 * granted })
        and @abandoned.recent[k]
          == wrapped<u32>(before.abandoned.recent[k] + model.group(failure, tick).sum() - granted)
    }
}

// What a block has abandoned fits in a lane, after either of a tick's groups.
proof fn abandons_both(model: Model, first: Ticks, tick: Ticks, between: u32, after: u32) {
  spec before = model.sums(tick).abandoned - model.sums(first).abandoned
  spec refused = model.group(:refusal, tick).sum() - model.granted_for(:refusal, tick)
  spec late = model.group(:timeout, tick).sum() - model.granted_for(:timeout, tick)

  require is_fitting(model), model.start <= first <= tick < min(first + block, model.scenario.ticks)
  require before >= 0, model.sums(tick + 1).served >= model.sums(first).served
  require between == wrapped<u32>(before + refused), after == wrapped<u32>(between + late)

  claim after == model.sums(tick + 1).abandoned - model.sums(first).abandoned

  block_fits(model, first, tick + 1)
  model.steps(tick)
  model.waits(tick + 1)
  prove refused >= 0 and late >= 0
  prove before + refused + late == model.sums(tick + 1).abandoned - model.sums(first).abandoned
  prove before + refused + late <= most_stale
  prove between == before + refused
}

// How the budget goes for one group.
spec fn grants(model: Model, failure: Failure, tick: Int) -> Bool {
  (group, hopeful) = (model.group(failure, tick), model.hopeful(failure, tick).sum())
  hopeful == group.sum() - group[model.limit() - 1] <= group.sum()
    and model.granted_for(failure, tick)
      == if model.policy.budget is none {
        hopeful
      } else {
        min(hopeful, model.credit_for(failure, tick) / 100)
      }
}

proof fn keeps_credit(model: Model, tick: Ticks) {
  require is_fitting(model), model.start <= tick
  claim match model.policy.budget {
    none => model.credit(tick + 1) == model.credit(tick)
    some(budget) => budget.most_kept() <= u32.max_value()
      and model.credit(tick + 1)
        == min(model.earned(tick) - 100 * model.granted(tick), budget.most_kept())
  }
}

spec fn LaneState.can_drain(self, retry: Int) -> Bool {
  @is_set_up()
    and @models[0].scenario.queue_limit is none
    and 0 <= retry < @calendars.size
    and @models[0].start <= @now <= @models[0].scenario.ticks
    and @has_retries(@queue.newest * @failed.size, @now)
    and has_dues(@calendars[retry], retry, @dice, @models, @now - @now % block, @now)
}

proof fn LaneState.drains(self, retry: Int, k: Int) {
  require @can_drain(retry), 0 <= k < lanes

  spec first = @now - @now % block
  spec calendar = @calendars[retry]
  claim calendar.is_sound(@dice, calendar.retry, calendar.window, first, @now)
  claim @models[k].scheduled(retry, @now)
    == @batches[@queue.newest * @failed.size + retry + 1][k].wide()
      + calendar.all_pending(k, first, @now, horizon)
  claim 0 <= @models[k].scheduled(retry, @now) <= most_stale

  model = @models[k]
  drains_dues(calendar, retry, @dice, @models, @now, k, horizon)
  model.sends_retries(retry, @now)
  model.comes_due(retry, @now, @now)
  model.comes_due(retry, @now, horizon + 1)
  model.waits(@now)
  block_fits(model, @now, @now)
}

proof fn ends_storm(
  trial: Model,
  resumed: Model,
  left_at: Ticks,
  quietest: Int,
  counted: Sums,
  all: Sums,
) {
  spec end = trial.scenario.ticks

  require trial.is_resumed_by(resumed, left_at, quietest)
  require joined(counted, resumed.sums(end), -1) == skipped(trial, left_at, resumed.start)
  require all == joined(
    counted,
    Sums { requests: 1, attempts: trial.limit(), abandoned: 1 },
    trial.sums(end).requests - counted.requests,
  )

  claim all == trial.sums(end) and trial.progress(end) == resumed.progress(end)

  trial.resumes(resumed, left_at, quietest)
}
