// Reads the JSON file in which a team describes its service, and turns its times into ticks.
import big
import json { Json }
import time
import ./names
import ./scenario {
  Budget, BudgetPercent, Candidate, Percent, Policy, Rate, Requests, Scenario, Ticks, Window,
  max_attempts, max_ticks,
}

pub data Study { tick: Duration, scenario: Scenario, candidates: List<Candidate> }

// A file that's well formed, but whose values don't make sense together.
pub data Mistake { field: Text, reason: Text }

pub Mistake is Shown {
  fn text(self) -> Text { "\"{@field}\": {@reason}" }
}

data File {
  traffic: Traffic,
  service: Service,
  outage: Outage,
  timeout: Span,
  policies: List<FilePolicy>,
  duration: Span = Span { length: 5m },
  settle: Span = Span { length: 10s },
  tick: Span = Span { length: 100ms },
}

data Traffic { per_second: Requests, noise_percent: Percent = 0, herd: Requests = 0 }
data Service { per_second: Requests, queue_limit: Requests? }
data Outage { shortest: Span, longest: Span, capacity_percent: Percent = 0 }

data FilePolicy {
  name: Name,
  attempts: Attempts,
  delay: Span = Span { length: 0s },
  growth: Growth = 1,
  max_delay: Span?,
  jitter: Jitter = :off,
  budget: FileBudget?,
  timeout: Span?,
}

data FileBudget { percent: BudgetPercent, reserve: Requests = 0 }

type Name = Text where not it.is_blank(), "can't be blank"
type Attempts = Int where 1 <= it <= max_attempts
type Hundredths = Decimal(2)
type Growth = Hundredths where it >= 1, "must be at least 1"
type Jitter = off | equal | full

File is Json

// A length of time, written as "250ms" or "1m30s".
pub data Span { length: Duration } where length >= 0s

pub Span is Shown {
  fn text(self) -> Text { "{@length}" }
}

pub Span is FromText {
  misfit = "must be a length of time, such as 250ms or 2s"

  fn read(text: Str) -> Span? {
    length = try time.parse_duration(text)
    if length < 0s { none } else { Span { length } }
  }
}

pub fn parse(source: [u8]) -> Study { json.decode_strict<File>(source).study() }

fn File.study(self) -> Study {
  // The rules are proved for a study, and this makes them hold for its file.
  claim if succeeds {
    result.tick == @tick.length and @has_scenario(result.scenario)
  }

  claim if succeeds {
    result.candidates.size == @policies.size and every at, candidate in result.candidates {
      candidate.name == @policies[at].name and @has_policy(@policies[at], candidate.policy)
    }
  }

  // No two of its policies have the same name.
  claim if succeeds {
    every at, candidate in result.candidates {
      every earlier in result.candidates[..at] {
        names.key(earlier.name) != names.key(candidate.name)
      }
    }
  }

  tick = @tick.length
  if not (1ms <= tick <= 10s) or tick.micros() % 1000 != 0 {
    fail mistake("tick", "must be a whole number of milliseconds, from 1ms to 10s")
  }

  scenario = @scenario()
  if @policies.is_empty() { fail mistake("policies", "must have at least one policy") }

  var candidates = List<Candidate>(), keys = Set<Text>()
  for index, given in @policies {
    invariant every candidate in candidates { keys.has(names.key(candidate.name)) }

    path = "policies[{index}]"
    key = names.key(given.name)
    if keys.has(key) {
      fail mistake("{path}.name", "is the name of an earlier policy")
    }

    keys.add(key)
    candidates.push(Candidate { name: given.name, policy: @policy(given, path) })
  }

  Study { tick, scenario, candidates }
}

pub fn Study.named(self, name: Str) -> read Candidate? {
  key = names.key(name)
  @candidates.first_where(candidate => names.key(candidate.name) == key)
}

fn mistake(field: Str, reason: Str) -> Mistake { Mistake { field, reason } }

// At any tick, the rate has come to this share of `per_second`, short of less than one request.
spec fn File.gives(self, rate: Rate, per_second: Int, percent: Int) -> Bool {
  every ticks: Ticks {
    rate.before(ticks) == ticks * @tick.length.ms() * per_second * percent / (1000 * 100)
  }
}

spec fn File.lasts(self, span: Span, ticks: Ticks) -> Bool {
  span.length.micros() == ticks * @tick.length.micros()
}

// The simulation has the file's rates and times, whatever the length of a tick.
spec fn File.has_scenario(self, scenario: Scenario) -> Bool {
  @gives(scenario.traffic, @traffic.per_second, 100)
    and @gives(scenario.capacity, @service.per_second, 100)
    and @gives(scenario.outage_capacity, @service.per_second, @outage.capacity_percent)
    and @lasts(@duration, scenario.ticks)
    and @lasts(@settle, scenario.settle)
    and @lasts(@outage.shortest, scenario.shortest_outage)
    and @lasts(@outage.longest, scenario.longest_outage)
    and scenario.noise == @traffic.noise_percent
    and scenario.herd == @traffic.herd
    and scenario.queue_limit == @service.queue_limit
}

fn File.scenario(self) -> Scenario {
  claim if succeeds { @has_scenario(result) }

  ticks = @in_ticks(@duration, "duration")
  settle = @in_ticks(@settle, "settle")
  shortest_outage = @in_ticks(@outage.shortest, "outage.shortest")
  longest_outage = @in_ticks(@outage.longest, "outage.longest")
  if longest_outage < shortest_outage {
    fail mistake("outage.longest", "is less than outage.shortest")
  }

  if ticks <= longest_outage + settle {
    fail mistake(
      "duration",
      "must be more than outage.longest plus settle, to leave time to recover",
    )
  }

  if @traffic.per_second > @service.per_second {
    fail mistake("traffic.per_second", "is more than the service can handle with no outage at all")
  }

  Scenario {
    ticks,
    settle,
    traffic: @rate(@traffic.per_second),
    noise: @traffic.noise_percent,
    herd: @traffic.herd,
    capacity: @rate(@service.per_second),
    queue_limit: @service.queue_limit,
    shortest_outage,
    longest_outage,
    outage_capacity: @rate(@service.per_second, @outage.capacity_percent),
  }
}

spec fn File.has_policy(self, given: FilePolicy, policy: Policy) -> Bool {
  policy.attempt_limit() == given.attempts
    and policy.budget?.percent == given.budget?.percent
    and policy.budget?.reserve == given.budget?.reserve
    and @lasts(given.timeout else @timeout, policy.timeout)
    and @has_delays(given, policy.delays)
}

fn File.policy(self, given: FilePolicy, path: Str) -> Policy {
  claim if succeeds { @has_policy(given, result) }

  timeout_field = if given.timeout is none { "timeout" } else { "{path}.timeout" }
  timeout = @in_ticks(given.timeout else @timeout, timeout_field)
  if timeout == 0 { fail mistake(timeout_field, "must be at least one tick") }

  budget = given.budget.map(budget => Budget { percent: budget.percent, reserve: budget.reserve })
  Policy { timeout, delays: @delays(given, path), budget }
}

// This many ticks are enough for the delay that a policy asks for before this retry.
spec fn File.covers(self, ticks: Int, given: FilePolicy, retry: Size) -> Bool {
  opaque

  micros = ticks * @tick.length.micros()
  micros * big.power(100, retry)
      >= given.delay.length.micros() * big.power(given.growth.units, retry)
    or (given.max_delay is some(most) and micros >= most.length.micros())
}

// Before jitter, each delay is the file's, rounded up to a tick. With no jitter, that's all it can
// be.
spec fn File.has_delays(self, given: FilePolicy, windows: [Window]) -> Bool {
  every retry, window in windows {
    @covers(window.longest, given, retry)
      and not @covers(window.longest - 1, given, retry)
      and if given.jitter is :off { window.width() == 1 }
  }
}

fn File.delays(self, given: FilePolicy, path: Str) -> List<Window> {
  claim if succeeds {
    result.size == given.attempts - 1 and @has_delays(given, result)
  }

  @require_whole(given.delay, "{path}.delay")
  if given.max_delay is some(most) {
    @require_whole(most, "{path}.max_delay")
    if most.length < given.delay.length { fail mistake("{path}.max_delay", "is less than delay") }
  }

  var windows = List<Window>()
  for attempt in 2..=given.attempts {
    delay = @delay(given, windows.size)
    if delay > @duration.length / @tick.length {
      fail mistake(
        path,
        "waits longer than the whole run before attempt {attempt}: set max_delay, or raise duration",
      )
    }

    windows.push(given.jitter.window(delay))
  }

  windows
}

// In ticks. A delay grows as an exact fraction, so that no rounding compounds.
fn File.delay(self, given: FilePolicy, retry: Size) -> Int {
  require @tick.length > 0s
  require if given.max_delay is some(most) { most.length.micros() % @tick.length.micros() == 0 }
  claim if 0 <= result <= max_ticks {
    @covers(result, given, retry) and not @covers(result - 1, given, retry)
  }

  grown = big.Integer.from_int(given.growth.units).pow(retry).mul_int(given.delay.length.micros())
  tick = big.Integer.from_int(100).pow(retry).mul_int(@tick.length.micros())
  rounded = grown.div_rounded(tick, :ceiling) else panic("a tick is never 0")
  prove every n: Int {
    (n * tick.value() >= grown.value()) == (n >= rounded.value())
  }

  ticks = rounded.to_int() else Int.max_value()  // That's longer than any run.
  if given.max_delay is some(most) { min(ticks, most.length / @tick.length) } else { ticks }
}

fn Jitter.window(self, delay: Ticks) -> Window {
  match self {
    :off => Window.exactly(delay)
    :equal => Window { shortest: delay.ceil_div(2), longest: delay }
    :full => Window { shortest: 0, longest: delay }
  }
}

fn File.rate(self, per_second: Requests, percent: Percent = 100) -> Rate {
  Rate { per_100k_ticks: per_second * percent * @tick.length.ms() }
}

fn File.in_ticks(self, span: Span, field: Str) -> Ticks {
  claim if succeeds { @lasts(span, result) }

  @require_whole(span, field)
  Ticks.of(span.length / @tick.length)
    else fail mistake(field, "is more than {max_ticks.with_commas()} ticks of {@tick}")
}

// Rounding a time that the user gave would test another policy than the one they described.
fn File.require_whole(self, span: Span, field: Str) {
  claim if succeeds { span.length.micros() % @tick.length.micros() == 0 }

  if span.length.micros() % @tick.length.micros() != 0 {
    fail mistake(field, "is {span}, which isn't a whole number of ticks of {@tick}")
  }
}
