// Runs one tick in every lane.
part of vector

inline fn LaneState.step(edit self, policy: Policy, rates: Rates, tick: Ticks) -> Bool {
  spec first = tick - tick % block
  spec models = old @models
  proved require @follows(first, tick)
    and @has_timeouts_due(first, tick)
    and @has_arrivals(first, tick + 1)
  proved require tick < models[0].scenario.ticks and policy == models[0].policy
  proved require every model in models { is_capacity(rates, model, tick) }
  claim if result {
    @follows(first, tick + 1) and @has_timeouts_due(first, tick + 1)
  }

  claim every k in 0..lanes { @counted(k) == (old self).counted(k) }

  capacity =
    each_lane(k => if u32(tick) < @outage_end[k] { rates.when_down } else { rates.when_up })
  fresh = @arrivals[tick % block]
  sent = each_count(k => fresh[k].add_to_check(@due[k]))
  if T.is_short and not is_zero(each_short(k => sent[k].short() & ~most_short)) { return false }

  prove every k in 0..lanes {
    sent[k].wide() == models[k].sent(tick).sum()
      and (not T.is_short or sent[k].wide() <= most_short)
  } by {
    sends_all(models[k], tick)
  }

  prove every k in 0..lanes {
    tick_fits<T>(models[k], tick) and has_sufficed<T>(models[k], tick + 1)
  } by {
    fits_tick<T>(models[k], tick)
  }

  prove every k in 0..lanes { is_roomy(models[k], first, tick) } by {
    has_room(models[k], first, tick)
  }

  @attempts.add(widen(sent))

  newest = @queue.newest * @attempt_limit
  @batches[newest] = fresh
  counts = @queue.step(widen(sent), capacity, @models, proof_only(tick))
  oldest = @queue.newest * @attempt_limit
  if policy.budget is some(budget) { @credit.earn(budget, widen(fresh)) }
  prove every k in 0..lanes { @credit.hundredths[k] == models[k].earned(tick) } by {
    credit_fits(models[k], tick)
  }

  @refuse(policy, newest, sent, counts.refused, tick)
  spec abandoned = @abandoned.recent
  prove every k in 0..lanes {
    has_ring(@batches, @queue.newest, k, models[k], tick + 1)
      and has_counts(@batches, oldest, models[k].oldest(tick), k)
  } by {
    keeps_ring(@batches, old @batches, old @queue.newest, k, models[k], tick)
    turns_ring(@batches, old @queue.newest, @queue.newest, k, models[k], tick)
  }

  @time_out(policy, oldest, counts, tick)
  if policy.budget is some(budget) { @credit.keep_reserve(budget) }
  prove every k in 0..lanes { @credit.hundredths[k] == models[k].credit(tick + 1) } by {
    keeps_credit(models[k], tick)
  }

  all_failures = plus(counts.refused, counts.late)
  prove every k in 0..lanes {
    @abandoned.recent[k] == models[k].sums(tick + 1).abandoned - models[k].sums(first).abandoned
  } by {
    abandons_both(models[k], first, tick, abandoned[k], @abandoned.recent[k])
  }

  waiting = @waiting_after(tick)
  prove every k in 0..lanes {
    waiting[k] == models[k].waiting(tick + 1) and all_failures[k] == models[k].failed(tick).sum()
  }

  @health.note(tick, all_failures, @queue.length, waiting)
  prove every k in 0..lanes { @health.progress(k) == models[k].progress(tick + 1) } by {
    unfold models[k].progress(tick + 1)
  }

  spec batches = @batches
  @retry_timeouts(oldest, tick)
  @retry_refusals(oldest, tick)
  prove every k in 0..lanes { has_ring(@batches, @queue.newest, k, models[k], tick + 1) } by {
    keeps_ring(@batches, batches, @queue.newest, k, models[k], tick + 1)
  }

  proof @keeps_rolls(tick, tick + 1)
  true
}
