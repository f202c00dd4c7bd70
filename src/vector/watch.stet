// Follows one trial over time, for --watch.
part of vector

// Runs one trial, in periods of `length` ticks. Even with every lane on the same one, that's much
// quicker than a plain run.
pub fn Plan.watch(self, dice: Dice, length: Int) -> Timeline {
  require length >= 1
  claim result.is_of(@model(dice), length)

  if @is_small() and @watch_in<u16>(dice, length) is some(timeline) { return timeline }

  @watch_in<u32>(dice, length) else panic("only short lanes can be too short")
}

// Any tick may be shown, so this takes no shortcuts.
fn Plan.watch_in<T: Lane>(self, dice: Dice, length: Int) -> Timeline? {
  spec model = @model(dice)
  proved require length >= 1 and @suits<T>()
  claim if result is some(timeline) { timeline.is_of(model, length) }

  var state = LaneState<T>.new(self, [dice.key; lanes], is_watched: true)
  while state.now < @scenario.ticks {
    invariant state.is_watched and state.offset(0) == Sums {} and state.has_totals(state.now)

    if not state.run_block(self, min(state.now + block, @scenario.ticks)) { return none }
  }

  recovery = state.health.recovery(0, @scenario)
  Timeline.new(
    dice.outage_length(@scenario),
    recovery,
    state.running_totals,
    length,
    proof_only(model),
  )
}

// The first lane's, once this tick has run.
fn LaneState.running_total(self, tick: Ticks) -> RunningTotal {
  spec first = tick - tick % block
  spec model = @models[0]
  proved require tick < max_ticks and @follows(first, tick + 1) and @has_arrivals(first, tick + 1)
  proved require @waiting[0] == model.waiting(first)
  claim if model.start == 0 and @counted(0) == model.sums(first) { result.is_of(model, tick + 1) }

  served = @queue.served.total(0)
  RunningTotal {
    requests: @requests.earlier[0] + @involved[tick % block][0] - @waiting[0],
    served,
    abandoned: @abandoned.total(0),
    attempts: @attempts.total(0),
    wasted: @queue.worked.total(0) - served,
    backlog: @queue.stale(0) + @queue.live[0],
  }
}
