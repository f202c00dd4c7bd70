// How the draws and the budget split a tick's failures, as they do the model's.
part of vector

spec type Drawn = refusals | timeouts | denials(Failure)

spec fn draw_of(model: Model, drawn: Drawn, tick: Int) -> Draw {
  match drawn {
    :refusals => Draw {
      counts: model.sent(tick),
      wanted: model.refusals(tick),
      roll: model.dice.rolled(tick, :refusals),
    }
    :timeouts => Draw {
      counts: model.oldest(tick),
      wanted: model.timeouts(tick),
      roll: model.dice.rolled(tick, :timeouts),
    }
    :denials(failure) => Draw {
      counts: model.hopeful(failure, tick),
      wanted: model.hopeful(failure, tick).sum() - model.granted_for(failure, tick),
      roll: model.dice.rolled(tick, :budget),
    }
  }
}

spec fn draws_of(models: [Model], drawn: Drawn, tick: Int) -> [Draw] {
  opaque

  claim result.size == models.size
    and every k, model in models { result[k] == draw_of(model, drawn, tick) }

  models.map(model => draw_of(model, drawn, tick))
}

// What one group's draws do to one attempt number.
spec fn is_drawn(model: Model, failure: Failure, tick: Int, attempt: Int) -> Bool {
  require 0 <= attempt < model.limit()

  (group, retried) = (model.group(failure, tick), model.retried_for(failure, tick))
  draw = draw_of(model, if failure is :refusal { :refusals } else { :timeouts }, tick)
  draw.at(attempt) == group[attempt] <= group.sum()
    and model.admitted(tick)[attempt] == model.sent(tick)[attempt] - model.refused(tick)[attempt]
    and (if draw.wanted == draw.counts.sum() { group[attempt] == draw.counts[attempt] })
    and (attempt == model.limit() - 1
      or (draw_of(model, :denials(failure), tick).at(attempt) == group[attempt] - retried[attempt]
        and 0 <= retried[attempt] <= group[attempt]))
    and if model.granted_for(failure, tick) == model.hopeful(failure, tick).sum() {
      retried == model.hopeful(failure, tick)
    }
}

proof fn draws(model: Model, failure: Failure, tick: Int, attempt: Int) {
  require 0 <= attempt < model.limit()
  claim is_drawn(model, failure, tick, attempt)

  model.flows(attempt, tick)
  shares.is_whole(model.refused(tick), model.sent(tick))
  shares.is_whole(model.late(tick), model.oldest(tick))
  shares.is_whole(model.retried_for(failure, tick), model.hopeful(failure, tick))
}

// How the budget goes for one group.
spec fn grants(model: Model, failure: Failure, tick: Int) -> Bool {
  (group, hopeful) = (model.group(failure, tick), model.hopeful(failure, tick).sum())
  hopeful == group.sum() - group[model.limit() - 1] <= group.sum()
    and model.granted_for(failure, tick)
      == if model.policy.budget is none {
        hopeful
      } else {
        min(hopeful, model.credit_for(failure, tick) / 100)
      }
}

proof fn all_draw(models: [Model], failure: Failure, tick: Ticks) {
  require models.size == lanes, every model in models { model.start <= tick }
  claim every k in 0..lanes {
    every attempt in 0..models[k].limit() { is_drawn(models[k], failure, tick, attempt) }
  } by {
    draws(models[k], failure, tick, attempt)
  }

  claim every k in 0..lanes { grants(models[k], failure, tick) } by {
    models[k].grants(failure, tick)
  }
}

// What one group's retries take from the credit.
spec fn cost_of(model: Model, failure: Failure, tick: Int) -> Int {
  if model.policy.budget is none { 0 } else { 100 * model.granted_for(failure, tick) }
}

// The attempts before this one have their timeouts.
spec fn has_late<T: Lane>(failed: [Counts<T>], models: [Model], tick: Int, attempt: Int) -> Bool {
  models.size == lanes and attempt <= failed.size and every done in 0..attempt {
    every k, model in models { failed[done][k].wide() == model.late(tick).get(done) }
  }
}

// These rows have just the failures of one group that are retried.
spec fn has_retried<T: Lane>(
  rows: [Counts<T>],
  models: [Model],
  failure: Failure,
  tick: Int,
) -> Bool {
  models.size == lanes and rows.size > 0 and every k, model in models {
    has_counts(rows, 0, model.retried_for(failure, tick), k) and rows[rows.size - 1][k].wide() == 0
  }
}

// It has paid for one group's retries, which are in `rows`, and abandoned the rest.
spec fn LaneState.has_given_up(
  self,
  before: LaneState<T>,
  rows: [Counts<T>],
  failure: Failure,
  tick: Int,
) -> Bool {
  has_retried(rows, @models, failure, tick)
    and @abandoned.earlier == before.abandoned.earlier
    and every k, model in @models {
      granted = model.granted_for(failure, tick)
      @credit.hundredths[k] == before.credit.hundredths[k] - cost_of(model, failure, tick)
        and @abandoned.recent[k]
          == wrapped<u32>(before.abandoned.recent[k] + model.group(failure, tick).sum() - granted)
    }
}
