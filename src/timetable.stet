// A scenario's rates, worked out for each tick in 32 bits, so that the lanes needn't divide.
import ./dice
import ./rows { Row, high_product, lanes, plus }
import ./scenario { Scenario, Ticks }

// A capacity that's too large for a lane is as good as the largest that fits, since no count
// reaches either.
pub data Rates { fewest: u32, choices: u32, when_down: u32, when_up: u32 }

// After the first tick, which has the herd, the rates repeat this often.
const period = 1000

pub type Timetable {
  rates: List<Rates>,
  pub readonly keeps_up: Bool,  // once it's up, the service can answer any tick's new requests
}

pub fn Timetable.new(scenario: Scenario) -> Timetable {
  rates = List.filled_by(min(scenario.ticks, 1 + period), tick => {
    arrivals = scenario.arrivals(tick)
    Rates {
      fewest: u32(arrivals.fewest),
      choices: u32(arrivals.choices),
      when_down: u32(min(scenario.outage_capacity.at(tick), u32.max_value())),
      when_up: u32(min(scenario.capacity.at(tick), u32.max_value())),
    }
  })

  later = rates[min(1, rates.size)..]
  keeps_up = later.all(tick => Int(tick.fewest) + tick.choices - 1 <= tick.when_up)
  Timetable { rates, keeps_up }
}

pub inline fn Timetable.at(self, tick: Ticks) -> Rates {
  @rates[if tick == 0 { 0 } else { 1 + (tick - 1) % period }]
}

// The new requests of the trials that have these keys.
pub inline fn Timetable.arrivals(self, keys: Row, tick: Ticks) -> Row {
  rates = @at(tick)
  plus(
    [rates.fewest; lanes],
    high_product(dice.roll_each(keys, tick, :arrivals), [rates.choices; lanes]),
  )
}
