// Counts the ticks that needn't be run: those after every lane has recovered, and the middle of a
// storm that none can get out of. storm.stet says why all of a storm's requests are abandoned.
part of vector

// In every lane, the outage is over and no request is waiting.
inline fn LaneState.is_idle(self) -> Bool {
  @outage_end.all(end => end <= @now)
    and is_zero(@waiting)
    and is_zero(@queue.length)
    and @health.has_cleared()
}

// Nothing can fail again, so each request that's still to come is answered as it arrives.
fn LaneState.serve_the_rest(edit self, all_requests: LaneTotals, plan: ProofOnly<Plan>) {
  proved require @is_between_blocks()
    and @is_of(plan)
    and plan.timetable.keeps_up
    and @now > 0
    and @is_idle()
  proved require every k, model in @models {
    @offset(k) == Sums {} and all_requests[k] == model.sums(plan.scenario.ticks).requests
  }

  claim every k, model in @models { @ends_as(k, model) } by {
    plan.is_idling(model, @now)
    model.stays_idle(@now, plan.scenario.ticks)
  }

  for k in 0..lanes {
    invariant every lane in 0..lanes {
      more = if lane < k { all_requests[lane] - (old @requests).earlier[lane] } else { 0 }
      @counted(lane) == joined(
        (old self).counted(lane),
        Sums { requests: 1, attempts: 1, worked: 1, served: 1 },
        more,
      )
    }

    rest = all_requests[k] - @requests.earlier[k]
    @requests.earlier[k] += rest
    @attempts.earlier[k] += rest
    @queue.worked.earlier[k] += rest
    @queue.served.earlier[k] += rest
  }
}

fn LaneState.is_swamped(self, storm: Storm) -> Bool {
  claim if result {
    every k in 0..lanes { @queue.stale_in(k) > storm.backlog }
  }

  for k in 0..lanes {
    if @queue.stale(k) <= storm.backlog { return false }
  }

  true
}

// Goes on to a later tick of a storm. The backlog is left as it is, since it's large enough
// already.
fn LaneState.skip(edit self, plan: Plan, resume: Ticks) {
  spec models = old @models
  spec left_at = old @now
  proved require @is_between_blocks() and @is_of(plan) and @can_skip(resume)
  claim @is_between_blocks() and @is_of(plan) and @now == resume
  claim every k, model in models { @models[k] == resumed_from(model, left_at, resume) }
  claim every k, model in models {
    @offset(k) == joined((old self).offset(k), skipped(model, left_at, resume), 1)
  }

  @abandon_scheduled()
  @abandon_queued()
  spec worked = @queue.worked.earlier
  for k in 0..lanes {
    invariant every lane, model in models {
      @queue.worked.earlier[lane]
        == worked[lane]
          + if lane < k { model.all_capacity(resume) - model.all_capacity(left_at) } else { 0 }
    }

    @queue.worked.earlier[k] += plan.scenario.capacity_between(@now, resume, @outage_end[k])
  }

  spec resumed = models.map(model => resumed_from(model, left_at, resume))
  prove every k in 0..lanes { is_fitting(resumed[k]) } by {
    resumes_fitting(models[k], left_at, resume)
  }

  prove every k in 0..lanes { @health.progress(k) == Progress {} } by {
    models[k].is_troubled(left_at)
  }

  prove every k in 0..lanes { @credit.hundredths[k] == 0 }
  prove every k in 0..lanes {
    models[k].waiting(left_at)
      == models[k].in_batches(left_at) + models[k].all_scheduled(@attempt_limit, left_at)
  } by {
    models[k].waits(left_at)
  }

  @now = resume
  @queue.drop_live(@models, proof_only(left_at), proof_only(resumed))
  @models = proof_only(resumed)
  @batches.fill(empty())
  (@due, @waiting) = (empty<T>(), zeros)
  @timeouts.calendars.clear()  // This frees their memory first.
  @timeouts.calendars = plan.timeout_calendars<T>()
  proof @begins(resume)
}

// Counts the requests that are waiting to retry.
fn LaneState.abandon_scheduled(edit self) {
  proved require @is_between_blocks() and @models[0].scenario.queue_limit is none
  claim every k, model in @models {
    @abandoned.earlier[k] == (old @abandoned).earlier[k] + model.all_scheduled(@attempt_limit, @now)
      and @attempts.earlier[k] == (old @attempts).earlier[k] + model.promised(@attempt_limit, @now)
  } by {
    model.is_in_order(@attempt_limit - 1, @now)
  }

  claim @abandoned.recent == old @abandoned.recent and @attempts.recent == old @attempts.recent

  limit = @attempt_limit
  for retry in 0..limit - 1 {
    invariant @timeouts.calendars.size == limit - 1 and every later in retry..limit - 1 {
      @timeouts.calendars[later] == (old @timeouts).calendars[later]
    }

    invariant every k, model in @models {
      @abandoned.earlier[k] == (old @abandoned).earlier[k] + model.all_scheduled(retry, @now)
        and @attempts.earlier[k] == (old @attempts).earlier[k] + model.promised(retry, @now)
    }

    scheduled = @drain(retry)
    prove every k in 0..lanes {
      model = @models[k]
      model.all_scheduled(retry + 1, @now) == model.all_scheduled(retry, @now) + scheduled[k]
        and model.promised(retry + 1, @now)
          == model.promised(retry, @now) + scheduled[k] * (limit - 1 - retry)
    }

    @count_as_doomed(scheduled, limit - 1 - retry)
  }
}

// Counts the requests in the queue's batches. Behind a stale attempt, none of a batch has been
// served. The newest hasn't been sent yet.
fn LaneState.abandon_queued(edit self) {
  spec size = (old @models)[0].ring_size()
  spec newest = old @queue.newest
  proved require @is_set_up() and newest < size == @models[0].policy.timeout
  proved require every k, model in @models { has_ring(@batches, newest, k, model, @now) }
  claim every k, model in @models {
    @abandoned.earlier[k] == (old @abandoned).earlier[k] + model.in_batches(@now)
      and @attempts.earlier[k]
        == (old @attempts).earlier[k]
          + model.unused(@attempt_limit, @now)
          - model.unused(@attempt_limit, @now + 1 - size)
  } by {
    model.balances(@now)
    model.balances(@now + 1 - size)
  }

  claim @abandoned.recent == old @abandoned.recent and @attempts.recent == old @attempts.recent

  limit = @attempt_limit
  proof shares.remainder_is(@batches.size, limit, size, 0)
  for batch in 0..@batches.size / limit {
    invariant every k, model in @models {
      @abandoned.earlier[k]
          == (old @abandoned).earlier[k]
            + in_slots(batch, newest, size, @now, tick => model.totals(:admitted, limit, tick))
        and @attempts.earlier[k]
          == (old @attempts).earlier[k]
            + in_slots(batch, newest, size, @now, tick => model.unused(limit, tick))
    }

    if batch == @queue.newest { continue }
    spec sent_at = tick_in(batch, newest, size, @now)
    prove every k in 0..lanes {
      has_counts(@batches, batch * limit, @models[k].admitted(sent_at), k)
    } by {
      unfold has_ring(@batches, newest, k, @models[k], @now)
    }

    @abandon_batch(batch * limit, proof_only(sent_at))
  }
}

fn LaneState.abandon_batch(edit self, first: Size, sent_at: ProofOnly<Int>) {
  proved require every k, model in @models {
    model.limit() == @attempt_limit and has_counts(@batches, first, model.admitted(sent_at), k)
  }

  claim @has_abandoned(old self, @attempt_limit, sent_at)

  limit = @attempt_limit
  for attempt in 0..limit {
    prove every k in 0..lanes {
      adds_admitted(@models[k], attempt, sent_at, @batches[first + attempt][k].wide())
    } by {
      @models[k].adds(attempt, sent_at)
    }

    @count_as_doomed(widen(@batches[first + attempt]), limit - 1 - attempt)
  }
}

// Each of these requests will make this many more attempts, and then be abandoned.
fn LaneState.count_as_doomed(edit self, requests: Row, more_attempts: Int) {
  claim every k, count in requests {
    @abandoned.earlier[k] == (old @abandoned).earlier[k] + count
      and @attempts.earlier[k] == (old @attempts).earlier[k] + count * more_attempts
  }

  claim @abandoned.recent == old @abandoned.recent and @attempts.recent == old @attempts.recent

  for k, count in requests {
    @abandoned.earlier[k] += count
    @attempts.earlier[k] += count * more_attempts
  }
}

// Counts the requests that arrived in the ticks that were skipped.
fn LaneState.abandon_the_rest(edit self, all_requests: LaneTotals) {
  spec each_one = Sums { requests: 1, attempts: old @attempt_limit, abandoned: 1 }
  claim every k in 0..lanes {
    @counted(k)
      == joined((old self).counted(k), each_one, all_requests[k] - (old @requests).earlier[k])
  }

  for k in 0..lanes {
    rest = all_requests[k] - @requests.earlier[k]
    @requests.earlier[k] += rest
    @abandoned.earlier[k] += rest
    @attempts.earlier[k] += rest * @attempt_limit
  }
}
