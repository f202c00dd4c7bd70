// Retries or abandons a tick's failed attempts. Its refusals and its timeouts are two groups.
part of vector

// A tick's refusals, or its timeouts, on their way to being retried. A refusal's retry is due a
// tick sooner, so each group has its own kind of calendar.
data FailureGroup<T: Lane, C> {
  rolls: Rolls = Rolls.new(),  // choose which of a batch's attempts fail
  failed: List<Counts<T>>,     // by attempt number, and empty between ticks
  calendars: List<C>,          // one for each retry
}

fn Plan.timeout_calendars<T: Lane>(self) -> List<Calendar<T>> {
  proved require @suits<T>()
  claim result.size == @policy.delays.size
  claim every retry, calendar in result {
    every dice: RowDice {
      every first: Ticks {
        if first % block == 0 {
          calendar.is_empty_at(dice, retry, @policy.delays[retry], first)
        }
      }
    }
  }

  List.filled_by(
    @policy.delays.size,
    retry => Calendar<T>.new(@policy.delays[retry], retry, @tables),
  )
}

// With no queue limit, nothing is refused.
fn Plan.refusal_calendars<T: Lane>(self) -> List<EarlyCalendar<T>> {
  proved require @suits<T>()
  claim result.size == if @scenario.queue_limit is none { 0 } else { @policy.delays.size }
  claim every retry, calendar in result {
    every dice: RowDice { calendar.is_empty_at(dice, retry, @policy.delays[retry], 0) }
  }

  if @scenario.queue_limit is none { return [] }
  List.filled_by(
    @policy.delays.size,
    retry => EarlyCalendar<T>.new(@policy.delays[retry], retry, @tables),
  )
}

// Takes the attempts that were refused out of the batch that begins at `first`, and puts those that
// will be retried in the refusals' group.
inline fn LaneState.refuse(
  edit self,
  policy: Policy,
  first: Size,
  sent: Counts<T>,
  refused: Row,
  tick: Ticks,
) {
  proved require @is_stepping(tick) and policy == @models[0].policy
  proved require is_blank(@refusals.failed)
  proved require every k, model in @models {
    has_counts(@batches, first, model.sent(tick), k)
      and sent[k].wide() == model.sent(tick).sum()
      and refused[k] == model.refusals(tick)
      and @credit.hundredths[k] == model.credit_for(:refusal, tick)
  }

  claim @is_stepping(tick) and is_same_outside(@batches, old @batches, first, @attempt_limit)
  claim @has_given_up(old self, @refusals.failed, :refusal, tick)
  claim every k, model in @models { has_counts(@batches, first, model.admitted(tick), k) }

  proof all_draw(@models, :refusal, tick)
  if is_zero(refused) { return }

  spec draws = draws_of(@models, :refusals, tick)
  start = @refusals.rolls.below(sent, @dice, tick, :refusals)
  var circle = CircleDraw.new(sent, from_wide<T>(refused), start, proof_only(draws))
  edit batch = @batches[first..][..@refusals.failed.size]
  for attempt, edit failed in @refusals.failed {
    invariant every done in 0..attempt {
      every k, model in @models {
        batch[done][k].wide() == model.admitted(tick)[done]
          and @refusals.failed[done][k].wide() == model.refused(tick)[done]
      }
    }

    failed = circle.among_next(batch[attempt], proof_only(draws), proof_only(attempt))
    batch[attempt] = minus(batch[attempt], failed)
  }

  abandoned =
    @refusals.give_up(refused, policy, edit @credit, @dice, tick, @models, proof_only(:refusal))
  @abandoned.add(abandoned)
}

// Finds the late attempts of the batch that begins at `first`, and puts those that will be retried
// in the timeouts' group.
inline fn LaneState.time_out(
  edit self,
  policy: Policy,
  first: Size,
  counts: FailureCounts,
  tick: Ticks,
) {
  proved require @is_stepping(tick) and policy == @models[0].policy and is_blank(@timeouts.failed)
  proved require every k, model in @models {
    has_counts(@batches, first, model.oldest(tick), k)
      and counts.are_of(k, model, tick)
      and @credit.hundredths[k] == model.credit_for(:timeout, tick)
  }

  claim @is_stepping(tick) and @has_given_up(old self, @timeouts.failed, :timeout, tick)

  proof all_draw(@models, :timeout, tick)
  if is_zero(counts.late) { return }

  batch = @batches[first..][..@timeouts.failed.size]
  if is_zero(minus(counts.oldest, counts.late)) {
    for attempt, edit failed in @timeouts.failed {
      invariant has_late(@timeouts.failed, @models, tick, attempt)

      failed = batch[attempt]
    }
  } else {
    total = from_wide<T>(counts.oldest)
    start = @timeouts.rolls.below(total, @dice, tick, :timeouts)
    spec draws = draws_of(@models, :timeouts, tick)
    var circle = CircleDraw.new(total, from_wide<T>(counts.late), start, proof_only(draws))
    for attempt, edit failed in @timeouts.failed {
      invariant circle.is_at(draws, attempt) and has_late(@timeouts.failed, @models, tick, attempt)

      failed = circle.among_next(batch[attempt], proof_only(draws), proof_only(attempt))
    }
  }

  abandoned =
    @timeouts.give_up(counts.late, policy, edit @credit, @dice, tick, @models, proof_only(:timeout))
  @abandoned.add(abandoned)
}

// Takes out the requests that have used their last attempt, or are denied a retry, and returns how
// many those were. `count` is how many failed.
inline fn FailureGroup.give_up(
  edit self,
  count: Row,
  policy: Policy,
  edit credit: Credit,
  dice: RowDice,
  tick: Ticks,
  models: ProofOnly<List<Model>>,
  failure: ProofOnly<Failure>,
) -> Row {
  proved require models.size == lanes and credit.is_ready(dice, tick)
  proved require @failed.size == policy.attempt_limit()
  proved require every k, model in models {
    model.policy == policy
      and model.dice == dice.lane(k)
      and model.start <= tick
      and has_counts(@failed, 0, model.group(failure, tick), k)
      and count[k] == model.group(failure, tick).sum()
      and 2 * count[k] < lane_size<T>()
      and credit.hundredths[k] == model.credit_for(failure, tick)
  }

  claim credit.is_ready(dice, tick) and has_retried(@failed, models, failure, tick)
  claim every k, model in models {
    result[k] == count[k] - model.granted_for(failure, tick)
      and credit.hundredths[k] == (old credit).hundredths[k] - cost_of(model, failure, tick)
  }

  proof all_draw(models, failure, tick)
  last = @failed.size - 1
  exhausted = widen(@failed[last])
  @failed[last] = empty()
  if policy.budget is none { return exhausted }

  spec draws = draws_of(models, :denials(failure), tick)
  denied =
    credit.grant(edit @failed[..last], minus(count, exhausted), dice, tick, proof_only(draws))
  plus(exhausted, denied)
}

// Moves the timeouts into their calendars, and starts the next tick's batch at `first`.
inline fn LaneState.retry_timeouts(edit self, first: Size, tick: Ticks) {
  spec start = tick - tick % block
  proved require @is_stepping(tick)
    and @timeouts.calendars.size == @attempt_limit - 1
    and @has_timeouts_due(start, tick)
  proved require has_retried(@timeouts.failed, @models, :timeout, tick)

  claim @has_timeouts_due(start, tick + 1)
    and @has_timeouts(first, tick + 1)
    and is_blank(@timeouts.failed)
  claim is_same_outside(@batches, old @batches, first, @attempt_limit)

  proof all_draw(@models, :timeout, tick)
  edit batch = @batches[first + 1..][..@timeouts.calendars.size]
  edit failed = @timeouts.failed[..@timeouts.calendars.size]
  var all_due = empty<T>()
  for retry, edit calendar in @timeouts.calendars {
    invariant every other, each in @timeouts.calendars {
      has_timeout_dues(
        each,
        other,
        @dice,
        @models,
        start,
        if other < retry { tick + 1 } else { tick },
      )
    }

    invariant every k, model in @models {
      all_due[k].wide() == checked<T>(model.all_due(:timeout, retry, tick + 1))
        and every done in 0..retry {
          failed[done][k].wide() == 0
            and batch[done][k].wide() == model.due_for(:timeout, done, tick + 1, tick + 1)
        }
    }

    spec before = calendar
    prove every k in 0..lanes {
      failed[retry][k].wide() == @models[k].retried_for(:timeout, tick)[retry]
        and 2 * failed[retry][k].wide() < lane_size<T>()
    } by {
      prove is_drawn(@models[k], :timeout, tick, retry) and tick_fits<T>(@models[k], tick)
    }

    prove before.is_sound(@dice, before.retry, before.window, start, tick) by {
      unfold has_timeout_dues(before, retry, @dice, @models, start, tick)
    }

    calendar.advance(failed[retry], @dice, tick, edit batch[retry])
    proof advances_timeout_dues(
      calendar,
      before,
      retry,
      @dice,
      @models,
      tick,
      failed[retry],
      batch[retry],
    )
    failed[retry] = empty()
    all_due = each_count(k => all_due[k].add_to_check(batch[retry][k]))
  }

  @due = all_due
}

// Moves the refusals into their calendars, and adds to the next tick's batch at `first`.
inline fn LaneState.retry_refusals(edit self, first: Size, tick: Ticks) {
  proved require @is_stepping(tick) and @has_refusals_due(tick) and @has_timeouts(first, tick + 1)
  proved require has_retried(@refusals.failed, @models, :refusal, tick)

  claim @has_refusals_due(tick + 1) and @has_retries(first, tick + 1) by {
    @sends_retries(first, tick + 1)
  }

  claim is_blank(@refusals.failed)
    and is_same_outside(@batches, old @batches, first, @attempt_limit)

  proof all_draw(@models, :refusal, tick)
  prove every at in 0..@refusals.failed.size {
    every k in 0..lanes {
      at < @refusals.calendars.size or @refusals.failed[at][k].wide() == 0
    }
  } by {
    if @models[k].scenario.queue_limit is none { @models[k].refuses_nothing(at, tick) }
  }

  edit batch = @batches[first + 1..][..@refusals.calendars.size]
  edit failed = @refusals.failed[..@refusals.calendars.size]
  var all_due = @due
  for retry, edit calendar in @refusals.calendars {
    invariant every other, each in @refusals.calendars {
      has_refusal_dues(each, other, @dice, @models, if other < retry { tick + 1 } else { tick })
    }

    invariant every k, model in @models {
      all_due[k].wide() == checked<T>(
        model.all_due(:timeout, model.limit() - 1, tick + 1)
          + model.all_due(:refusal, retry, tick + 1)
      )
        and every done in 0..retry {
          failed[done][k].wide() == 0
            and batch[done][k].wide() == wrapped<T>(model.due(done, tick + 1, tick + 1))
        }
    }

    spec before = calendar
    prove every k in 0..lanes {
      failed[retry][k].wide() == @models[k].retried_for(:refusal, tick)[retry]
        and 2 * failed[retry][k].wide() < lane_size<T>()
    } by {
      prove is_drawn(@models[k], :refusal, tick, retry) and tick_fits<T>(@models[k], tick)
    }

    prove before.is_sound(@dice, retry, @models[0].policy.delays[retry], tick)

    due = calendar.advance(failed[retry], @dice, tick)
    proof advances_refusal_dues(calendar, before, retry, @dice, @models, tick, failed[retry], due)
    failed[retry] = empty()
    batch[retry] = plus(batch[retry], due)
    all_due = each_count(k => all_due[k].add_to_check(due[k]))
  }

  @due = all_due
}
