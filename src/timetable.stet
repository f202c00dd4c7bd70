// A scenario's rates, worked out for each tick in 32 bits, so that the lanes needn't divide.
import ./dice { Roll, RowDice, scaled }
import ./rows { Counts, Lane, block, lane_size, lanes, plus }
import ./scenario { Scenario, Ticks, max_ticks }

// A capacity that's too large for a lane is as good as the largest that fits, since no count
// reaches either.
pub data Rates { fewest: u32, choices: u32, when_down: u32, when_up: u32 }

fn Rates.most(self) -> Int { Int(@fewest) + @choices - 1 }

pub type Timetable {
  rates: List<Rates>,           // by tick, in whole blocks
  pub readonly busiest: Int,    // the most new requests in any tick
  pub readonly quietest: Int,   // the fewest in any but the first
  pub readonly keeps_up: Bool,  // once it's up, the service can answer any tick's new requests
}

// What `Rates` should hold for a tick.
pub spec fn Rates.are_of(self, scenario: Scenario, tick: Ticks) -> Bool {
  @fewest == scenario.arrivals(tick).fewest
    and @choices == scenario.arrivals(tick).choices
    and @when_down == min(scenario.outage_capacity.at(tick), u32.max_value())
    and @when_up == min(scenario.capacity.at(tick), u32.max_value())
}

pub spec fn Timetable.at(self, tick: Ticks) -> Rates {
  @rates.get(tick) else Rates { fewest: 0, choices: 0, when_down: 0, when_up: 0 }
}

pub spec fn Timetable.is_of(self, scenario: Scenario) -> Bool {
  opaque

  every tick in 0..scenario.ticks { @describes(scenario, tick) }
}

pub spec fn Timetable.describes(self, scenario: Scenario, tick: Ticks) -> Bool {
  rates = @at(tick)
  most = rates.fewest + rates.choices - 1
  rates.are_of(scenario, tick)
    and most <= @busiest
    and (tick == 0 or @quietest <= rates.fewest)
    and (tick == 0 or not @keeps_up or most <= rates.when_up)
}

pub fn Timetable.new(scenario: Scenario) -> Timetable {
  claim result.is_of(scenario) and result.quietest >= 0

  rates = List.filled_by(max(scenario.ticks, 1).round_up(block), tick => {
    arrivals = scenario.arrivals(tick)
    Rates {
      fewest: u32(arrivals.fewest),
      choices: u32(arrivals.choices),
      when_down: u32(min(scenario.outage_capacity.at(tick), u32.max_value())),
      when_up: u32(min(scenario.capacity.at(tick), u32.max_value())),
    }
  })

  later = rates[1..]
  keeps_up = later.all(tick => tick.most() <= tick.when_up)
  timetable = Timetable {
    rates,
    busiest: rates.map(tick => tick.most()).max() else 0,
    quietest: later.map(tick => tick.fewest).min() else 0,
    keeps_up,
  }

  timetable
}

// The rates for a block of ticks.
pub inline fn Timetable.from(self, start: Ticks) -> [Rates] {
  claim result.size == block
  claim if start % block == 0 {
    every tick in start..min(start + block, max_ticks) { result[tick - start] == @at(tick) }
  }

  @rates[start..][..block]
}

// Gives `use` the new requests of each tick from `start` to `end`, which are in one block.
pub inline fn Timetable.each_arrival<T: Lane>(
  self,
  dice: RowDice,
  start: Ticks,
  end: Ticks,
  use: fn(Int, Counts<T>),
) {
  rates = @from(start)
  dice.roll_block(start, :arrivals, (place, roll) => {
    if start + place < end { use(place, rates[place].arrivals<T>(roll)) }
  })
}

inline fn Rates.arrivals<T: Lane>(self, roll: Roll) -> Counts<T> {
  claim every k in 0..lanes {
    if @choices >= 1 and @fewest + @choices < lane_size<T>() {
      result[k].wide() == @fewest + scaled(u32(65_536 * roll.high[k] + roll.low[k]), @choices)
    }
  }

  plus([T.from_wide(@fewest); lanes], roll.below([T.from_wide(@choices); lanes]))
}
