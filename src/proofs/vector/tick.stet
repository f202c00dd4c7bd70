// Why a tick's counts fit in the lanes, and why the ring of batches has the right ones.
part of vector

spec fn has_counts<T: Lane>(rows: [Counts<T>], first: Int, counts: [Int], k: Int) -> Bool {
  require 0 <= k < lanes

  0 <= first <= rows.size - counts.size
    and every attempt in 0..counts.size { rows[first + attempt][k].wide() == counts[attempt] }
}

spec fn is_blank<T: Lane>(rows: [Counts<T>]) -> Bool {
  every row in rows {
    every k in 0..lanes { row[k].wide() == 0 }
  }
}

spec fn is_same_outside<T: Lane>(
  rows: [Counts<T>],
  before: [Counts<T>],
  first: Int,
  count: Int,
) -> Bool {
  rows.size == before.size
    and every at, row in rows { first <= at < first + count or row == before[at] }
}

// Each slot but the newest has what was admitted in its tick.
spec fn has_ring<T: Lane>(
  batches: [Counts<T>],
  newest: Int,
  k: Int,
  model: Model,
  tick: Int,
) -> Bool {
  opaque

  require 0 <= k < lanes

  every slot in 0..model.ring_size() {
    slot == newest
      or has_counts(
        batches,
        slot * model.limit(),
        model.admitted(tick_in(slot, newest, model.ring_size(), tick)),
        k,
      )
  }
}

proof fn begins_ring<T: Lane>(batches: [Counts<T>], newest: Int, k: Int, model: Model) {
  spec size = model.ring_size()
  spec limit = model.limit()

  require 0 <= k < lanes, is_blank(batches), batches.size == size * limit, 0 <= newest < size

  claim has_ring(batches, newest, k, model, model.start)
}

proof fn keeps_ring<T: Lane>(
  batches: [Counts<T>],
  before: [Counts<T>],
  newest: Int,
  k: Int,
  model: Model,
  tick: Int,
) {
  spec limit = model.limit()

  require 0 <= k < lanes,
    has_ring(before, newest, k, model, tick),
    is_same_outside(batches, before, newest * limit, limit)

  claim has_ring(batches, newest, k, model, tick)
}

proof fn turns_ring<T: Lane>(
  batches: [Counts<T>],
  newest: Int,
  next: Int,
  k: Int,
  model: Model,
  tick: Int,
) {
  require 0 <= k < lanes, has_ring(batches, newest, k, model, tick), tick < model.scenario.ticks
  require 0 <= newest < model.ring_size(),
    next == if newest + 1 < model.ring_size() { newest + 1 } else { 0 }
  require has_counts(batches, newest * model.limit(), model.admitted(tick), k)
  claim has_ring(batches, next, k, model, tick + 1)
    and has_counts(batches, next * model.limit(), model.oldest(tick), k)

  model.retires(tick)
  unfold has_ring(batches, newest, k, model, tick)
}

// Short lanes have been enough for the ticks before this one.
spec fn has_sufficed<T: Lane>(model: Model, tick: Int) -> Bool {
  opaque

  not T.is_short
    or (is_narrow(model.policy)
      and every earlier in model.start..tick { model.sent(earlier).sum() <= most_short })
}

spec fn dues_fit<T: Lane>(model: Model, until: Int) -> Bool {
  opaque

  every retry in 0..model.policy.delays.size {
    every later in until..horizon + 1 {
      model.due_for(:refusal, retry, until, later) < lane_size<T>()
        and model.due_for(:timeout, retry, until, later) < lane_size<T>()
    }
  }
}

// The tick's failures leave a lane's top bit clear, and no calendar's count wraps.
spec fn tick_fits<T: Lane>(model: Model, tick: Int) -> Bool {
  2 * model.sent(tick).sum() < lane_size<T>()
    and 2 * model.oldest(tick).sum() < lane_size<T>()
    and dues_fit<T>(model, tick + 1)
}

proof fn fits_tick<T: Lane>(model: Model, tick: Ticks) {
  require is_fitting(model),
    model.start <= tick < model.scenario.ticks,
    has_sufficed<T>(model, tick)
  require not T.is_short or model.sent(tick).sum() <= most_short
  claim tick_fits<T>(model, tick) and has_sufficed<T>(model, tick + 1)

  block_fits(model, tick, tick + 1)
  model.steps(tick)
  model.waits(tick + 1)
  prove every retry in 0..model.policy.delays.size {
    every later in tick + 1..horizon + 1 {
      model.due_for(:refusal, retry, tick + 1, later) < lane_size<T>()
        and model.due_for(:timeout, retry, tick + 1, later) < lane_size<T>()
    }
  } by {
    model.has_few_due(retry, tick + 1, later)

    // Each failure has its own calendar, so each only has to fit by itself.
    if T.is_short {
      fits_short(model, :refusal, retry, tick + 1, later)
      fits_short(model, :timeout, retry, tick + 1, later)
    }
  }
}

// This is where `most_short` and `widest_short` come from.
proof fn fits_short(model: Model, failure: Failure, retry: Int, until: Int, later: Int) {
  require 0 <= retry < model.policy.delays.size, model.policy.delays[retry].width() <= widest_short
  require every earlier in model.start..until { model.sent(earlier).sum() <= most_short }
  claim model.due_for(failure, retry, until, later) < 1 << 16

  prove every earlier in model.start..until {
    model.retried_for(failure, earlier)[retry] <= most_short
  } by {
    draws(model, failure, earlier, retry)
  }

  model.spreads(failure, retry, until, later, most_short)
}

// What `add_to_check` makes of a sum.
spec fn checked<T: Lane>(sum: Int) -> Int {
  if T.is_short { min(sum, lane_size<T>() - 1) } else { wrapped<T>(sum) }
}

spec fn is_capacity(rates: Rates, model: Model, tick: Int) -> Bool {
  min(model.capacity(tick), u32.max_value())
    == if tick < model.outage_end() { rates.when_down } else { rates.when_up }
}

proof fn sends_all(model: Model, tick: Ticks) {
  require is_fitting(model), model.start <= tick < model.scenario.ticks
  claim model.sent(tick).sum() == model.fresh(tick) + model.sent(tick)[1..].sum() <= most_stale
  claim model.sent(tick)[1..].sum() >= 0

  block_fits(model, tick, tick + 1)
  model.steps(tick)
}

// The block's totals still fit after this tick.
spec fn is_roomy(model: Model, first: Int, tick: Int) -> Bool {
  (now, next) = (model.sums(tick), model.sums(tick + 1))
  model.load(first, tick + 1) <= most_stale
    and model.in_batches(first) >= 0
    and model.waiting(tick + 1) >= 0
    and model.in_batches(tick + 1) >= 0
    and next.attempts == now.attempts + model.sent(tick).sum()
    and next.abandoned
      == now.abandoned + model.failed(tick).sum() - model.granted(tick)
      >= now.abandoned
}

proof fn has_room(model: Model, first: Ticks, tick: Ticks) {
  require is_fitting(model), model.start <= first <= tick < min(first + block, model.scenario.ticks)
  claim is_roomy(model, first, tick)

  block_fits(model, first, tick + 1)
  model.waits(first)
  model.waits(tick + 1)
}

// What each stage of a tick takes for granted.
spec fn LaneState.is_stepping(self, tick: Ticks) -> Bool {
  are_alike(@models, @dice, @outage_end)
    and @has_sizes()
    and @models[0].start <= tick < @models[0].scenario.ticks
    and @has_rolls(tick)
    and every model in @models { tick_fits<T>(model, tick) }
}

proof fn LaneState.keeps_rolls(self, tick: Ticks, later: Int) {
  require @has_rolls(tick), tick <= later
  claim @has_rolls(later)
}

// What a block has abandoned fits in a lane, after either of a tick's groups.
proof fn abandons_both(model: Model, first: Ticks, tick: Ticks, between: u32, after: u32) {
  spec before = model.sums(tick).abandoned - model.sums(first).abandoned
  spec refused = model.group(:refusal, tick).sum() - model.granted_for(:refusal, tick)
  spec late = model.group(:timeout, tick).sum() - model.granted_for(:timeout, tick)

  require is_fitting(model), model.start <= first <= tick < min(first + block, model.scenario.ticks)
  require before >= 0, model.sums(tick + 1).served >= model.sums(first).served
  require between == wrapped<u32>(before + refused), after == wrapped<u32>(between + late)

  claim after == model.sums(tick + 1).abandoned - model.sums(first).abandoned

  block_fits(model, first, tick + 1)
  model.steps(tick)
  model.waits(tick + 1)
  prove refused >= 0 and late >= 0
  prove before + refused + late == model.sums(tick + 1).abandoned - model.sums(first).abandoned
  prove before + refused + late <= most_stale
  prove between == before + refused
}

proof fn keeps_credit(model: Model, tick: Ticks) {
  require is_fitting(model), model.start <= tick
  claim match model.policy.budget {
    none => model.credit(tick + 1) == model.credit(tick)
    some(budget) => budget.most_kept() <= u32.max_value()
      and model.credit(tick + 1)
        == min(model.earned(tick) - 100 * model.granted(tick), budget.most_kept())
  }
}
