// A trial's random numbers. Each is a hash of the seed, the trial, the tick and its purpose, and
// not the next of a sequence. So a simulator can skip the ones that it doesn't need, and every
// policy meets the same outages and the same traffic.
import ./rows {
  Counts, Lane, Row, ShortRow, block, each_count, each_lane, each_short, lanes, short_zeros,
}
import ./scenario { Count, Retry, Scenario, Ticks, max_attempts }

pub type Purpose = outage | arrivals | refusals | timeouts | budget | jitter(retry: Retry)

pub data Dice { key: u32 }

// Each step can be undone, so no two trials of one seed get the same key.
pub fn Dice.new(seed: u64, trial: u32) -> Dice {
  Dice { key: mix(mix(trial ^ mix(u32.wrap(seed))) +% mix(u32(seed >> 32) ^ 0x9e37_79b9)) }
}

// Chris Wellons's lowbias32 hash. It needs only operations that 32-bit vector lanes have.
inline fn mix(value: u32) -> u32 { fold(stir(fold(value))) }

inline fn fold(value: u32) -> u32 { value ^ (value >> 16) }

inline fn stir(value: u32) -> u32 {
  once = value *% 0x7feb_352d
  (once ^ (once >> 15)) *% 0x846c_a68b
}

const purposes = 5 + max_attempts

inline fn Purpose.number(self) -> Int {
  match self {
    :outage => 0
    :arrivals => 1
    :refusals => 2
    :timeouts => 3
    :budget => 4
    :jitter(retry) => 5 + retry
  }
}

// Both engines share the dice, so comparing them wouldn't show one roll being used for two things.
pub proof fn rolls_are_apart(tick: Ticks, purpose: Purpose, other_tick: Ticks, other: Purpose) {
  require tick != other_tick or purpose != other
  claim tick * purposes + purpose.number() != other_tick * purposes + other.number()
}

// What `roll` gives, for any tick at all.
pub spec fn Dice.rolled(self, tick: Int, purpose: Purpose) -> u32 {
  opaque

  mix(@key ^ salt_of(tick, purpose))
}

spec fn salt_of(tick: Int, purpose: Purpose) -> u32 {
  mix(u32((tick * purposes + purpose.number() + 1).floor_mod(1 << 32)))
}

pub inline fn Dice.roll(self, tick: Ticks, purpose: Purpose) -> u32 {
  claim result == @rolled(tick, purpose)

  mix(@key ^ mix(u32(tick * purposes + purpose.number() + 1)))
}

// A number from 0 to `choices - 1`, or 0 if there are no choices.
pub fn Dice.below(self, choices: Count, tick: Ticks, purpose: Purpose) -> Count {
  claim result == scaled(@rolled(tick, purpose), choices)
  claim result < max(choices, 1)

  Int(i128(@roll(tick, purpose)) * choices / (1 << 32))
}

pub spec fn scaled(roll: u32, choices: Int) -> Int {
  opaque

  claim if choices >= 0 { 0 <= result < max(choices, 1) }

  roll * choices / (1 << 32)
}

pub fn Dice.outage_length(self, scenario: Scenario) -> Ticks {
  choices = scenario.longest_outage - scenario.shortest_outage + 1
  scenario.shortest_outage + @below(choices, 0, :outage)
}

pub fn Dice.new_requests(self, scenario: Scenario, tick: Ticks) -> Count {
  arrivals = scenario.arrivals(tick)
  arrivals.fewest + @below(arrivals.choices, tick, :arrivals)
}

// The new requests in all the ticks before this one. No policy has a say in them.
pub spec fn Dice.requests_before(self, scenario: Scenario, tick: Ticks) -> Int {
  if tick == 0 {
    0
  } else {
    @requests_before(scenario, tick - 1) + @new_requests(scenario, tick - 1)
  }
}

// The dice of a row of trials. Folding two numbers' exclusive or is the same as folding each, so
// the keys are only folded once.
pub type RowDice { folded: Row }

pub fn RowDice.new(keys: Row) -> RowDice {
  claim every k in 0..lanes { result.lane(k) == Dice { key: keys[k] } }

  RowDice { folded: each_lane(k => fold(keys[k])) }
}

// Folding a number twice gives it back.
pub spec fn RowDice.lane(self, k: Int) -> Dice {
  require 0 <= k < lanes

  Dice { key: fold(@folded[k]) }
}

// A roll for each lane, in halves.
pub data Roll { high: ShortRow, low: ShortRow }

pub spec fn Roll.is_of(self, dice: RowDice, tick: Int, purpose: Purpose) -> Bool {
  every k in 0..lanes {
    65_536 * @high[k] + @low[k] == dice.lane(k).rolled(tick, purpose)
  }
}

// Makes the rolls for the block of ticks that `tick` is in, and gives `use` each with its place.
pub inline fn RowDice.roll_block(self, tick: Size, purpose: Purpose, use: fn(Int, Roll)) {
  first = u32((tick - tick % block) * purposes + purpose.number() + 1)
  salts = each_lane(place => fold(mix(first +% u32(place * purposes))))
  for place, salt in salts[..] {
    use(place, @roll(salt, proof_only(tick - tick % block + place), proof_only(purpose)))
  }
}

inline fn RowDice.roll(self, salt: u32, tick: ProofOnly<Int>, purpose: ProofOnly<Purpose>) -> Roll {
  proved require salt == fold(salt_of(tick, purpose))
  claim result.is_of(self, tick, purpose)

  stirred = each_lane(k => stir(@folded[k] ^ salt))
  high = each_short(k => u16(stirred[k] >> 16))
  prove every k in 0..lanes { @lane(k).rolled(tick, purpose) == fold(stirred[k]) } by {
    folds_apart(@folded[k], salt_of(tick, purpose))
  }

  prove every k in 0..lanes {
    fold(stirred[k]) == 65_536 * high[k] + (u16.wrap(stirred[k]) ^ high[k])
  }

  Roll { high, low: each_short(k => u16.wrap(stirred[k]) ^ high[k]) }
}

proof fn folds_apart(folded: u32, salt: u32) {
  claim fold(fold(folded) ^ salt) == folded ^ fold(salt)
}

// As `Dice.below` does, for each lane.
pub inline fn Roll.below<T: Lane>(self, choices: Counts<T>) -> Counts<T> {
  claim every k in 0..lanes {
    result[k].wide() == scaled(u32(65_536 * @high[k] + @low[k]), choices[k].wide())
  }

  each_count(k => choices[k].scale(@high[k], @low[k]))
}

// The rolls for one purpose, which are made a block at a time, once one of them is needed.
pub type Rolls { rolls: [Roll; block], until: Int = 0 }

// It can give this purpose's rolls, from this tick on.
pub spec fn Rolls.is_ready(self, dice: RowDice, tick: Int, purpose: Purpose) -> Bool {
  opaque

  @until <= tick
    or (@until == tick - tick % block + block
      and every place in 0..block { @rolls[place].is_of(dice, @until - block + place, purpose) })
}

pub fn Rolls.new() -> Rolls {
  claim every dice: RowDice {
    every purpose: Purpose {
      every tick: Ticks { result.is_ready(dice, tick, purpose) }
    }
  }

  Rolls { rolls: [Roll { high: short_zeros, low: short_zeros }; block] }
}

// `tick` can't be less than it was in the last call.
pub inline fn Rolls.below<T: Lane>(
  edit self,
  choices: Counts<T>,
  dice: RowDice,
  tick: Size,
  purpose: Purpose,
) -> Counts<T> {
  claim if (old self).is_ready(dice, tick, purpose) {
    @is_ready(dice, tick, purpose) and every k in 0..lanes {
      result[k].wide() == scaled(dice.lane(k).rolled(tick, purpose), choices[k].wide())
    }
  }

  if tick >= @until { @refill(dice, tick, purpose) }
  @rolls[tick % block].below(choices)
}

simd fn Rolls.refill(edit self, dice: RowDice, tick: Size, purpose: Purpose) {
  claim @until > tick and @is_ready(dice, tick, purpose)

  @until = tick - tick % block + block
  dice.roll_block(tick, purpose, (place, roll) => { @rolls[place] = roll })
}
