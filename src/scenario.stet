// What the simulators are given, and what they return. All times here are in ticks.

// These limits bound a trial's memory, and keep every count of one trial within an Int.
pub const max_ticks = 100_000
pub const max_attempts = 100
pub const max_per_tick = 10_000_000_000

pub type Ticks = Int where 0 <= it <= max_ticks
pub type Count = Int where 0 <= it
pub type Requests = Int where 0 <= it <= 1_000_000_000
pub type Retry = Int where 0 <= it < max_attempts  // 0 is the one after the first attempt
pub type Percent = Int where 0 <= it <= 100

// This is exact for any whole percentage of a rate per second, even if a tick is a millisecond.
pub data Rate { per_100k_ticks: Int } where 0 <= per_100k_ticks <= 100_000 * max_per_tick

// The whole requests that fall in this tick. What's left over carries into the next.
pub fn Rate.at(self, tick: Ticks) -> Count {
  claim if tick < max_ticks { result == @before(tick + 1) - @before(tick) }

  Int(i128(tick + 1) * @per_100k_ticks / 100_000) - @before(tick)
}

// The whole requests in the ticks before this one.
pub fn Rate.before(self, tick: Ticks) -> Count { Int(i128(tick) * @per_100k_ticks / 100_000) }

// Each trial begins as its outage does, with an empty queue.
pub data Scenario {
  ticks: Ticks,
  settle: Ticks = 0,  // how long a trial has to end in good health, to count as recovered
  traffic: Rate,
  noise: Percent = 0,
  herd: Requests = 0,  // extra requests that all arrive in the first tick
  capacity: Rate,
  queue_limit: Requests? = none,
  shortest_outage: Ticks,
  longest_outage: Ticks,
  outage_capacity: Rate = Rate { per_100k_ticks: 0 },
} where shortest_outage <= longest_outage

// When a trial has to be clear by. Even with no time to settle, it has to end with a healthy tick.
pub fn Scenario.deadline(self) -> Int { @ticks - max(@settle, 1) }

// The most that the service can do in any tick.
pub fn Scenario.most_capacity(self) -> Count {
  max(@capacity.per_100k_ticks, @outage_capacity.per_100k_ticks).ceil_div(100_000)
}

pub spec fn Scenario.capacity_before(self, tick: Ticks, outage_end: Ticks) -> Int {
  back_up = min(outage_end, tick)
  @outage_capacity.before(back_up) + @capacity.before(tick) - @capacity.before(back_up)
}

// All that the service can do from `start` up to `end`.
pub fn Scenario.capacity_between(self, start: Ticks, end: Ticks, outage_end: Ticks) -> Count {
  require start <= end
  claim result == @capacity_before(end, outage_end) - @capacity_before(start, outage_end)

  back_up = outage_end.clamp(start, end)
  @outage_capacity.before(back_up)
    - @outage_capacity.before(start)
    + @capacity.before(end)
    - @capacity.before(back_up)
}

// The number of new requests in a tick is `fewest`, or up to `choices - 1` more.
pub data Arrivals { fewest: Count, choices: Count }

// Each tick's usual requests add to an allowance of noise. The tick varies by up to the allowance's
// whole requests, and the fraction is carried on.
pub fn Scenario.arrivals(self, tick: Ticks) -> Arrivals {
  usual = @traffic.at(tick)
  carried = @traffic.before(tick) * @noise % 100
  swing = (carried + usual * @noise) / 100
  Arrivals { fewest: usual - swing + if tick == 0 { @herd } else { 0 }, choices: 2 * swing + 1 }
}

// The delays that a retry may wait for, which are all equally likely. Without jitter there's one.
pub data Window { shortest: Ticks, longest: Ticks } where shortest <= longest

pub fn Window.exactly(delay: Ticks) -> Window { Window { shortest: delay, longest: delay } }

pub fn Window.width(self) -> Int { @longest - @shortest + 1 }

// A refusal happens as its tick begins, and a timeout as its tick ends.
pub type Failure = refusal | timeout

// How many ticks after the failure's own a retry is sent. It's never in the same one.
pub fn Failure.ticks_until_retry(self, delay: Ticks) -> Int {
  match self {
    :refusal => max(delay, 1)
    :timeout => delay + 1
  }
}

// All the clients share one budget. Each new request earns `percent` hundredths of a retry, and
// up to `reserve` whole retries are kept from one tick to the next. The reserve starts full.
pub data Budget { percent: BudgetPercent, reserve: Requests = 0 }

pub type BudgetPercent = Int where 0 <= it <= 100 * max_attempts

// In hundredths of a retry. A part of a retry is always kept, or slow traffic would never earn one.
pub fn Budget.most_kept(self) -> Count { 100 * @reserve + 99 }

pub data Policy {
  timeout: Ticks,  // an attempt can be served in the tick that it's sent and `timeout - 1` more
  delays: List<Window> = [],  // the wait before each retry
  budget: Budget? = none,
} where timeout >= 1, delays.size < max_attempts

pub fn Policy.attempt_limit(self) -> Int { @delays.size + 1 }

// A request is served or abandoned within this many ticks, counting the one that it arrives in.
pub fn Policy.lifetime(self) -> Count {
  @timeout * @attempt_limit() + @delays.sum(window => window.longest)
}

// A policy, and the name that its user knows it by.
pub data Candidate { name: Text, policy: Policy }

// How one trial ended.
pub data Outcome {
  requests: Count,
  served: Count,
  abandoned: Count,
  waiting: Count,  // in the queue with a caller who's still there, or waiting to retry
  attempts: Count,
  wasted: Count,     // attempts that the service worked on after they had timed out
  recovery: Ticks?,  // counted from the end of the outage, and none if it didn't recover
} where requests == served + abandoned + waiting
