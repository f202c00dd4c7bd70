// Retries or abandons a tick's failed attempts. Its refusals and its timeouts are two groups.
part of vector

fn Plan.calendars<T: Lane>(self) -> List<Calendar<T>> {
  proved require @suits<T>()
  claim result.size == @policy.delays.size
  claim every retry, calendar in result {
    every dice: RowDice {
      every first: Ticks {
        if first % block == 0 {
          calendar.is_empty_at(dice, retry, @policy.delays[retry], first)
        }
      }
    }
  }

  List.filled_by(
    @policy.delays.size,
    retry => Calendar<T>.new(@policy.delays[retry], retry, @tables),
  )
}

fn Plan.early_calendars<T: Lane>(self) -> List<EarlyCalendar<T>> {
  proved require @suits<T>()
  claim result.size == if @scenario.queue_limit is none { 0 } else { @policy.delays.size }
  claim every retry, calendar in result {
    every dice: RowDice { calendar.is_empty_at(dice, retry, @policy.delays[retry], 0) }
  }

  if @scenario.queue_limit is none { return [] }
  List.filled_by(
    @policy.delays.size,
    retry => EarlyCalendar<T>.new(@policy.delays[retry], retry, @tables),
  )
}

// Takes the attempts that were refused out of the batch that begins at `first`, and puts those that
// will be retried in `refused`.
inline fn LaneState.refuse(
  edit self,
  policy: Policy,
  first: Size,
  sent: Counts<T>,
  refused: Row,
  tick: Ticks,
) {
  proved require @is_stepping(tick) and policy == @models[0].policy
  proved require is_blank(@failed) and is_blank(@refused) and @refused.size == @failed.size
  proved require every k, model in @models {
    has_counts(@batches, first, model.sent(tick), k)
      and sent[k].wide() == model.sent(tick).sum()
      and refused[k] == model.refusals(tick)
      and @credit[k] == model.credit_for(:refusal, tick)
  }

  claim @is_stepping(tick) and is_same_outside(@batches, old @batches, first, @failed.size)
  claim is_blank(@failed) and @refused.size == @failed.size == (old @failed).size
  claim @has_given_up(old self, @refused, :refusal, tick)
  claim every k, model in @models { has_counts(@batches, first, model.admitted(tick), k) }

  proof @draws(:refusal, tick)
  if is_zero(refused) { return }

  spec draws = draws_of(@models, :refusals, tick)
  start = @refusal_rolls.below(sent, @dice, tick, :refusals)
  var circle = CircleDraw.new(sent, from_wide<T>(refused), start, proof_only(draws))
  edit batch = @batches[first..][..@failed.size]
  for attempt, edit failed in @failed {
    invariant every done in 0..attempt {
      every k, model in @models {
        batch[done][k].wide() == model.admitted(tick)[done]
          and @failed[done][k].wide() == model.refused(tick)[done]
      }
    }

    failed = circle.among_next(batch[attempt], proof_only(draws), proof_only(attempt))
    batch[attempt] = minus(batch[attempt], failed)
  }

  @give_up(policy, proof_only(:refusal), refused, tick)
  swap(edit @failed, edit @refused)
}

// Puts in `failed` the late attempts of the batch that begins at `first`, if they'll be retried.
inline fn LaneState.time_out(
  edit self,
  policy: Policy,
  first: Size,
  counts: FailureCounts,
  tick: Ticks,
) {
  proved require @is_stepping(tick) and policy == @models[0].policy and is_blank(@failed)
  proved require every k, model in @models {
    has_counts(@batches, first, model.oldest(tick), k)
      and counts.are_of(k, model, tick)
      and @credit[k] == model.credit_for(:timeout, tick)
  }

  claim @is_stepping(tick) and @has_given_up(old self, @failed, :timeout, tick)

  proof @draws(:timeout, tick)
  if is_zero(counts.late) { return }

  batch = @batches[first..][..@failed.size]
  if is_zero(minus(counts.oldest, counts.late)) {
    for attempt, edit failed in @failed {
      invariant has_late(@failed, @models, tick, attempt)

      failed = batch[attempt]
    }
  } else {
    total = from_wide<T>(counts.oldest)
    start = @timeout_rolls.below(total, @dice, tick, :timeouts)
    spec draws = draws_of(@models, :timeouts, tick)
    var circle = CircleDraw.new(total, from_wide<T>(counts.late), start, proof_only(draws))
    for attempt, edit failed in @failed {
      invariant circle.is_at(draws, attempt) and has_late(@failed, @models, tick, attempt)

      failed = circle.among_next(batch[attempt], proof_only(draws), proof_only(attempt))
    }
  }

  @give_up(policy, proof_only(:timeout), counts.late, tick)
}

// Takes out of `failed` the requests that have used their last attempt, or are denied a retry.
inline fn LaneState.give_up(
  edit self,
  policy: Policy,
  failure: ProofOnly<Failure>,
  failures: Row,
  tick: Ticks,
) {
  proved require @is_stepping(tick) and policy == @models[0].policy
  proved require every k, model in @models {
    has_counts(@failed, 0, model.group(failure, tick), k)
      and failures[k] == model.group(failure, tick).sum()
      and @credit[k] == model.credit_for(failure, tick)
  }

  claim @is_stepping(tick) and @has_given_up(old self, @failed, failure, tick)

  proof @draws(failure, tick)
  last = @failed.size - 1
  exhausted = widen(@failed[last])
  @abandoned.add(exhausted)
  @failed[last] = empty()

  if policy.budget is none { return }
  wanted = minus(failures, exhausted)
  denied = minus(wanted, @spend(wanted))
  if is_zero(denied) { return }

  @abandoned.add(denied)
  total = from_wide<T>(wanted)
  spec draws = draws_of(@models, :denials(failure), tick)
  spec hopeful = @failed
  start = @budget_rolls.below(total, @dice, tick, :budget)
  var circle = CircleDraw.new(total, from_wide<T>(denied), start, proof_only(draws))
  for attempt, edit failed in @failed[..last] {
    invariant circle.is_at(draws, attempt) and is_same_outside(@failed, hopeful, 0, attempt)
    invariant every done in 0..attempt {
      every k, model in @models {
        @failed[done][k].wide() == model.retried_for(failure, tick)[done]
      }
    }

    failed = minus(failed, circle.among_next(failed, proof_only(draws), proof_only(attempt)))
  }
}

// Empties `failed` into the calendars, and starts the next tick's batch at `first`.
inline fn LaneState.retry_timeouts(edit self, first: Size, tick: Ticks) {
  spec start = tick - tick % block
  proved require @is_stepping(tick)
    and @calendars.size == @failed.size - 1
    and @has_calendars(start, tick)
  proved require has_retried(@failed, @models, :timeout, tick)

  claim @has_calendars(start, tick + 1) and @has_timeouts(first, tick + 1) and is_blank(@failed)
  claim is_same_outside(@batches, old @batches, first, @failed.size)

  proof @draws(:timeout, tick)
  edit batch = @batches[first + 1..][..@calendars.size]
  edit failed = @failed[..@calendars.size]
  var all_due = empty<T>()
  for retry, edit calendar in @calendars {
    invariant every other, each in @calendars {
      has_dues(each, other, @dice, @models, start, if other < retry { tick + 1 } else { tick })
    }

    invariant every later in retry..failed.size { failed[later] == (old @failed)[later] }
    invariant every k, model in @models {
      all_due[k].wide() == checked<T>(model.all_due(:timeout, retry, tick + 1))
        and every done in 0..retry {
          failed[done][k].wide() == 0
            and batch[done][k].wide() == model.due_for(:timeout, done, tick + 1, tick + 1)
        }
    }

    spec before = calendar
    prove every k in 0..lanes {
      failed[retry][k].wide() == @models[k].retried_for(:timeout, tick)[retry]
        and 2 * failed[retry][k].wide() < lane_size<T>()
    } by {
      prove is_drawn(@models[k], :timeout, tick, retry) and tick_fits<T>(@models[k], tick)
    }

    prove before.is_sound(@dice, before.retry, before.window, start, tick) by {
      unfold has_dues(before, retry, @dice, @models, start, tick)
    }

    calendar.advance(failed[retry], @dice, tick, edit batch[retry])
    proof advances_dues(calendar, before, retry, @dice, @models, tick, failed[retry], batch[retry])
    failed[retry] = empty()
    all_due = each_count(k => all_due[k].add_to_check(batch[retry][k]))
  }

  @due = all_due
}

// Empties `refused` into the early calendars, and adds to the next tick's batch at `first`.
inline fn LaneState.retry_refusals(edit self, first: Size, tick: Ticks) {
  proved require @is_stepping(tick) and @has_early(tick) and @has_timeouts(first, tick + 1)
  proved require @refused.size == @failed.size and has_retried(@refused, @models, :refusal, tick)

  claim @has_early(tick + 1) and @has_retries(first, tick + 1) by {
    @sends_retries(first, tick + 1)
  }

  claim is_blank(@refused) and is_same_outside(@batches, old @batches, first, @failed.size)

  proof @draws(:refusal, tick)
  prove every at in 0..@refused.size {
    every k in 0..lanes { at < @early.size or @refused[at][k].wide() == 0 }
  } by {
    if @models[k].scenario.queue_limit is none { @models[k].refuses_nothing(at, tick) }
  }

  edit batch = @batches[first + 1..][..@early.size]
  edit refused = @refused[..@early.size]
  var all_due = @due
  for retry, edit calendar in @early {
    invariant every other, each in @early {
      has_early_dues(each, other, @dice, @models, if other < retry { tick + 1 } else { tick })
    }

    invariant every k, model in @models {
      all_due[k].wide() == checked<T>(
        model.all_due(:timeout, model.limit() - 1, tick + 1)
          + model.all_due(:refusal, retry, tick + 1)
      )
        and every done in 0..retry {
          refused[done][k].wide() == 0
            and batch[done][k].wide() == wrapped<T>(model.due(done, tick + 1, tick + 1))
        }
    }

    spec before = calendar
    prove every k in 0..lanes {
      refused[retry][k].wide() == @models[k].retried_for(:refusal, tick)[retry]
        and 2 * refused[retry][k].wide() < lane_size<T>()
    } by {
      prove is_drawn(@models[k], :refusal, tick, retry) and tick_fits<T>(@models[k], tick)
    }

    prove before.is_sound(@dice, retry, @models[0].policy.delays[retry], tick)

    due = calendar.advance(refused[retry], @dice, tick)
    proof advances_early_dues(calendar, before, retry, @dice, @models, tick, refused[retry], due)
    refused[retry] = empty()
    batch[retry] = plus(batch[retry], due)
    all_due = each_count(k => all_due[k].add_to_check(due[k]))
  }

  @due = all_due
}
