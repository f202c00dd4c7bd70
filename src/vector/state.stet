// What the lanes hold, and how they run from a trial's start to its end, a block of ticks at a
// time.
part of vector

type LaneState<T: Lane> {
  dice: RowDice,
  outage_end: Row,
  attempt_limit: Size,
  now: Ticks = 0,  // the next tick to run

  // For each tick of this block, its new requests, and all that have been in the block by then.
  arrivals: [Counts<T>; block],
  involved: [Row; block] = [zeros; block],
  waiting: Row = zeros,  // as the block began

  models: ProofOnly<List<Model>>,  // what each lane follows
  queue: Queue,
  health: Health,
  batches: List<Counts<T>>,  // the queue's ring of batches, with a row for each attempt number
  refusals: FailureGroup<T, EarlyCalendar<T>>,
  timeouts: FailureGroup<T, Calendar<T>>,
  due: Counts<T>,  // the retries for the next tick, which are in its batch already
  credit: Credit,

  requests: Counter = Counter {},
  attempts: Counter = Counter {},
  abandoned: Counter = Counter {},

  is_watched: Bool = false,
  running_totals: List<RunningTotal> = [],  // the first lane's, if it's watched
}
  claim @models.size == lanes

fn LaneState.new(plan: Plan, keys: Row, is_watched: Bool = false) -> LaneState<T> {
  proved require plan.suits<T>()
  claim result.is_between_blocks() and result.is_of(plan) and result.now == 0 by {
    result.begins(0)
  }

  claim result.models == plan.models(keys) and every k in 0..lanes { result.offset(k) == Sums {} }
  claim result.is_watched == is_watched and result.running_totals.size == 0

  (scenario, policy) = (plan.scenario, plan.policy)
  batch_count = min(policy.timeout, scenario.ticks + 1)
  outage_end = each_lane(k => u32(Dice { key: keys[k] }.outage_length(scenario)))
  none_failed = List.filled(policy.attempt_limit(), empty<T>())
  LaneState {
    dice: RowDice.new(keys),
    outage_end,
    attempt_limit: policy.attempt_limit(),
    models: proof_only(plan.models(keys)),
    arrivals: [empty<T>(); block],
    due: empty(),
    queue: Queue.new(scenario.queue_limit, batch_count),
    health: Health.new(outage_end),
    batches: List.filled(batch_count * policy.attempt_limit(), empty<T>()),
    refusals: FailureGroup { failed: none_failed, calendars: plan.refusal_calendars<T>() },
    timeouts: FailureGroup { failed: none_failed, calendars: plan.timeout_calendars<T>() },
    credit: Credit.new(policy.budget),
    is_watched,
  }
}

// Returns false if a tick had too many attempts for the lanes.
fn LaneState.run(edit self, plan: Plan, all_requests: LaneTotals) -> Bool {
  spec trials = old @models
  proved require @is_between_blocks()
    and @is_of(plan)
    and @now == 0
    and @stands_for(trials, plan, false, 0)
  proved require every k, trial in trials {
    all_requests[k] == trial.sums(plan.scenario.ticks).requests
  }

  claim if result {
    every k, trial in trials { @ends_as(k, trial) }
  }

  spec var left_at: Ticks = 0
  ticks = plan.scenario.ticks
  var has_skipped = false
  while @now < ticks {
    // Each pass begins between two blocks, with every lane as its model is.
    invariant @is_between_blocks() and @is_of(plan) and (@now % block == 0 or @now == ticks)
    invariant @stands_for(trials, plan, has_skipped, left_at)

    if not @run_block(plan, min(@now + block, ticks)) { return false }

    if plan.timetable.keeps_up and @is_idle() {
      prove not has_skipped by {
        if has_skipped {
          @models[0].storms(@models[0].start, @now, plan.timetable.quietest)
        }
      }

      @serve_the_rest(all_requests, proof_only(plan))
      return true
    }

    if plan.storm is some(storm) and @now < storm.resume and @is_swamped(storm) {
      prove not has_skipped
      prove every k in 0..lanes { trials[k].is_swamped(@now, plan.timetable.quietest) } by {
        plan.is_swamping(trials[k], @now)
      }

      proof trials[0].leads_more(0, trials[0].limit())
      spec left_at = @now
      @skip(plan, storm.resume)
      prove every k in 0..lanes { @models[k].is_swamped(@now, plan.timetable.quietest) } by {
        @models[k].begins()
      }

      has_skipped = true
    }
  }

  spec counted = self
  if has_skipped { @abandon_the_rest(all_requests) }
  prove every k in 0..lanes { @ends_as(k, trials[k]) } by {
    if has_skipped {
      ends_storm(
        trials[k],
        @models[k],
        left_at,
        plan.timetable.quietest,
        counted.counted(k),
        @counted(k),
      )
    }
  }

  true
}

simd fn LaneState.run_block(edit self, plan: Plan, end: Ticks) -> Bool {
  spec has_totals =
    old @is_watched and (old self).offset(0) == Sums {} and (old self).has_totals(old @now)
  proved require @is_between_blocks() and @is_of(plan) and @now % block == 0
  proved require @now < end <= min(@now + block, plan.scenario.ticks)
  claim if result { @is_between_blocks() and @now == end }
  claim if result {
    every k in 0..lanes { @offset(k) == (old self).offset(k) }
  }

  claim if result and has_totals { @has_totals(end) }

  start = replace(edit @now, end)
  @roll_arrivals(plan, start, end)
  rates = plan.timetable.from(start)
  for tick in start..end {
    invariant @follows(start, tick) and @has_timeouts_due(start, tick)
    invariant if has_totals { @has_totals(tick) and @counted(0) == @models[0].sums(start) }

    prove every k in 0..lanes { is_capacity(rates[tick % block], @models[k], tick) } by {
      plan.foresees(@models[k], tick)
    }

    if not @step(plan.policy, rates[tick % block], tick) { return false }
    if @is_watched { @running_totals.push(@running_total(tick)) }
  }

  if end % block == 0 { @end_block(proof_only(start)) }
  @waiting = @waiting_after(end - 1)
  prove every k in 0..lanes { @waiting[k] == @models[k].waiting(end) } by { @models[k].waits(end) }
  prove every k in 0..lanes { queue.can_set_aside(@models[k], end) } by {
    backlog_fits(@models[k], end)
  }

  @carry(proof_only(start))
  true
}

simd fn LaneState.roll_arrivals(edit self, plan: Plan, start: Ticks, end: Ticks) {
  proved require are_alike(@models, @dice, @outage_end)
    and @is_of(plan)
    and @requests.recent == zeros
  proved require start % block == 0
    and @models[0].start <= start < end <= min(start + block, plan.scenario.ticks)
  proved require every k, model in @models { @waiting[k] == model.waiting(start) }
  claim @has_arrivals(start, end) and @requests.earlier == old @requests.earlier
  claim every k, model in @models {
    @requests.recent[k] == model.sums(end).requests - model.sums(start).requests
  }

  var so_far = zeros
  plan.timetable.each_arrival<T>(@dice, start, end, (place, fresh) => {
    invariant @has_arrivals(start, min(start + place, end))
    invariant every k, model in @models {
      so_far[k] == model.sums(min(start + place, end)).requests - model.sums(start).requests
    }

    prove every k in 0..lanes { fresh[k].wide() == @models[k].fresh(start + place) } by {
      plan.foresees(@models[k], start + place)
    }

    prove every k in 0..lanes {
      so_far[k] + fresh[k].wide()
        == @models[k].sums(start + place + 1).requests - @models[k].sums(start).requests
        <= most_stale - @waiting[k]
    } by {
      block_fits(@models[k], start, start + place + 1)
    }

    @arrivals[place] = fresh
    so_far = plus(so_far, widen(fresh))
    @involved[place] = plus(@waiting, so_far)
  })

  @requests.add(so_far)
}

inline fn LaneState.waiting_after(self, tick: Ticks) -> Row {
  minus(@involved[tick % block], plus(@queue.served.recent, @abandoned.recent))
}

// The refusals' calendars look a tick ahead, so they end their own blocks.
inline fn LaneState.end_block(edit self, first: ProofOnly<Ticks>) {
  spec tick = first + block
  proved require @has_timeouts_due(first, tick)
  claim @has_timeouts_due(tick, tick)

  for edit calendar in @timeouts.calendars {
    calendar.end_block(proof_only(@dice), proof_only(first))
  }
}

// Makes room in the lanes for another block.
inline fn LaneState.carry(edit self, first: ProofOnly<Ticks>) {
  @requests.carry()
  @attempts.carry()
  @abandoned.carry()
  @queue.carry(@models, first, proof_only(@now))
}

// The waiting requests are counted from the calendars themselves, so that Outcome's check would
// notice one that had gone missing there.
fn LaneState.outcomes(
  edit self,
  scenario: Scenario,
  trials: ProofOnly<List<Model>>,
) -> List<Outcome> {
  proved require trials.size == lanes
    and every k, trial in trials { trial.scenario == scenario and @ends_as(k, trial) }
  claim result.size == lanes and every k, outcome in result { trials[k].ends_in(outcome) }

  var waiting = @queue.live
  for retry in 0..@attempt_limit - 1 { waiting = plus(waiting, @drain(retry)) }

  List.filled_by(lanes, k => Outcome {
    requests: @requests.earlier[k],
    served: @queue.served.earlier[k],
    abandoned: @abandoned.earlier[k],
    waiting: waiting[k],
    attempts: @attempts.earlier[k],
    wasted: @queue.worked.earlier[k] - @queue.served.earlier[k],
    recovery: @health.recovery(k, scenario),
  })
}

// Empties both groups' calendars for a retry, and returns all the requests that were waiting for
// it.
fn LaneState.drain(edit self, retry: Int) -> Row {
  spec is_valid = (old self).can_drain(retry)
  claim every k in 0..lanes {
    if is_valid { result[k] == @models[k].scheduled(retry, @now) }
  } by {
    (old self).drains(retry, k)
  }

  claim every other, calendar in @timeouts.calendars {
    other == retry or calendar == (old @timeouts).calendars[other]
  }

  due = widen(@batches[@queue.newest * @attempt_limit + retry + 1])
  waiting = plus(due, @timeouts.calendars[retry].drain(@dice, @now))
  if @refusals.calendars.is_empty() { return waiting }

  plus(waiting, @refusals.calendars[retry].drain(@dice, @now))
}
