// What a plan says of its trials' models.
part of vector

spec fn Plan.is_valid(self) -> Bool {
  is_fit(@scenario, @policy)
    and @timetable.is_of(@scenario)
    and if @storm is some(storm) { storm.is_of(@scenario, @policy, @timetable.quietest) }
}

// It's worth trying in this size of lane.
spec fn Plan.suits<T: Lane>(self) -> Bool {
  not T.is_short or (@timetable.busiest <= most_short and is_narrow(@policy))
}

spec fn is_narrow(policy: Policy) -> Bool {
  every window in policy.delays { window.width() <= widest_short }
}

spec fn Plan.models(self, keys: Row) -> [Model] {
  opaque

  claim result.size == lanes and every k in 0..lanes { result[k] == @model(Dice { key: keys[k] }) }

  range_list(0, lanes).map(k => @model(Dice { key: keys[k] }))
}

// What the timetable says of a tick, in a model's terms.
proof fn Plan.foresees(self, model: Model, tick: Ticks) {
  require model.scenario == @scenario, model.start <= tick < @scenario.ticks

  spec rates = @timetable.at(tick)
  claim model.fresh(tick) == model.dice.new_requests(@scenario, tick)
    and @timetable.describes(@scenario, tick)
  claim 1 <= rates.choices and rates.fewest + rates.choices <= u32.max_value()
  claim min(model.capacity(tick), u32.max_value())
    == if tick < model.outage_end() { rates.when_down } else { rates.when_up }
  claim tick == 0 or model.fresh(tick) >= @timetable.quietest
  claim if @timetable.keeps_up and tick >= max(model.outage_end(), 1) {
    model.fresh(tick) <= model.capacity(tick)
  }
}
