// A trial's random numbers. Each is a hash of the seed, the trial, the tick and its purpose, and
// not the next of a sequence. So a simulator can skip the ones that it doesn't need, and every
// policy meets the same outages and the same traffic.
import ./rows { Row, block, each_lane, zeros }
import ./scenario { Count, Scenario, Ticks, max_attempts, max_ticks }

pub type Purpose = outage | arrivals | refusals | timeouts | budget | jitter(retry: Int)

pub data Dice { key: u32 }

// Each step can be undone, so no two trials of one seed get the same key.
pub fn Dice.new(seed: u64, trial: u32) -> Dice {
  Dice { key: mix(mix(trial ^ mix(u32.wrap(seed))) +% mix(u32(seed >> 32) ^ 0x9e37_79b9)) }
}

// Chris Wellons's lowbias32 hash. It needs only operations that 32-bit vector lanes have.
inline fn mix(value: u32) -> u32 {
  once = (value ^ (value >> 16)) *% 0x7feb_352d
  twice = (once ^ (once >> 15)) *% 0x846c_a68b
  twice ^ (twice >> 16)
}

const purposes = 5 + max_attempts

pub inline fn Dice.roll(self, tick: Ticks, purpose: Purpose) -> u32 {
  number = match purpose {
    :outage => 0
    :arrivals => 1
    :refusals => 2
    :timeouts => 3
    :budget => 4
    :jitter(retry) => 5 + retry
  }

  mix(@key ^ mix(u32(tick * purposes + number + 1)))
}

// A number from 0 to `choices - 1`, or 0 if there are no choices.
pub fn Dice.below(self, choices: Count, tick: Ticks, purpose: Purpose) -> Count {
  claim result < max(choices, 1)

  Int(i128(@roll(tick, purpose)) * choices / (1 << 32))
}

// The rolls of the dice that have these keys.
pub inline fn roll_each(keys: Row, tick: Ticks, purpose: Purpose) -> Row {
  each_lane(k => Dice { key: keys[k] }.roll(tick, purpose))
}

// The rolls for one purpose, which are made a block at a time, once one of them is needed.
pub type Rolls { rolls: [Row; block] = [zeros; block], until: Int = 0 }

pub fn Rolls.new() -> Rolls { Rolls {} }

// `tick` can't be less than it was in the last call.
pub inline fn Rolls.at(edit self, keys: Row, tick: Ticks, purpose: Purpose) -> Row {
  if tick >= @until {
    @until = min(tick - tick % block + block, max_ticks)
    for later in tick..@until { @rolls[later % block] = roll_each(keys, later, purpose) }
  }

  @rolls[tick % block]
}

pub fn Dice.outage_length(self, scenario: Scenario) -> Ticks {
  choices = scenario.longest_outage - scenario.shortest_outage + 1
  scenario.shortest_outage + @below(choices, 0, :outage)
}
