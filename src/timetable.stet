// A scenario's rates, worked out for each tick in 32 bits, so that the lanes needn't divide.
import ./dice { RowDice }
import ./rows { Counts, Lane, Place, block, lanes, plus }
import ./scenario { Scenario, Ticks }

// A capacity that's too large for a lane is as good as the largest that fits, since no count
// reaches either.
pub data Rates { fewest: u32, choices: u32, when_down: u32, when_up: u32 }

fn Rates.most(self) -> Int { Int(@fewest) + @choices - 1 }

// After the first tick, which has the herd, the rates repeat this often.
const period = 1000

pub type Timetable {
  rates: List<Rates>,
  pub readonly busiest: Int,    // the most new requests in any tick
  pub readonly quietest: Int,   // the fewest in any but the first
  pub readonly keeps_up: Bool,  // once it's up, the service can answer any tick's new requests
}

pub fn Timetable.new(scenario: Scenario) -> Timetable {
  rates = List.filled_by(min(scenario.ticks, period) + block, tick => {
    arrivals = scenario.arrivals(tick)
    Rates {
      fewest: u32(arrivals.fewest),
      choices: u32(arrivals.choices),
      when_down: u32(min(scenario.outage_capacity.at(tick), u32.max_value())),
      when_up: u32(min(scenario.capacity.at(tick), u32.max_value())),
    }
  })

  later = rates[1..]
  keeps_up = later.all(tick => tick.most() <= tick.when_up)
  Timetable {
    rates,
    busiest: rates.map(tick => tick.most()).max() else 0,
    quietest: later.map(tick => tick.fewest).min() else 0,
    keeps_up,
  }
}

// The rates for a block of ticks.
pub inline fn Timetable.from(self, start: Ticks) -> [Rates] {
  claim result.size == block

  @rates[if start == 0 { 0 } else { 1 + (start - 1) % period }..][..block]
}

// Gives `use` the new requests of each tick from `start` to `end`, which are in one block.
pub inline fn Timetable.each_arrival<T: Lane>(
  self,
  dice: RowDice,
  start: Ticks,
  end: Ticks,
  use: fn(Place, Counts<T>),
) {
  rates = @from(start)
  dice.roll_block(start, :arrivals, (place, roll) => {
    if start + place < end {
      extra = roll.below([T.from_wide(rates[place].choices); lanes])
      use(place, plus([T.from_wide(rates[place].fewest); lanes], extra))
    }
  })
}
