pub const minimal = """
  \{
    "traffic": \{ "per_second": 805 },
    "service": \{ "per_second": 1000 },
    "outage": \{ "shortest": "5s", "longest": "10s" },
    "timeout": "1s",
    "policies": [\{ "name": "a", "attempts": 1 }]
  }
  """

fn with_policy(fields: Str) -> Text { minimal.replace(`"attempts": 1`, fields) }

fn with_setting(setting: Str) -> Text { minimal.replace(`"timeout"`, setting + `, "timeout"`) }

fn delays_of(fields: Str) -> List<(Int, Int)> {
  policy = parse(with_policy(fields)).candidates[0].policy
  policy.delays.map(window => (window.shortest, window.longest))
}

// The field that a file is refused for.
pub fn refused_field(source: Str) -> Text {
  _ = parse(source) catch e {
    return match e {
      json.Error(error) => error.path
      Mistake(mistake) => mistake.field
    }
  }

  "nothing"
}

test "what's left out has a default" {
  scenario = Scenario {
    ticks: 3000,
    settle: 100,
    traffic: Rate { per_100k_ticks: 8_050_000 },
    capacity: Rate { per_100k_ticks: 10_000_000 },
    shortest_outage: 50,
    longest_outage: 100,
  }

  candidate = Candidate { name: "a", policy: Policy { timeout: 10 } }
  expect parse(minimal) == Study { tick: 100ms, scenario, candidates: [candidate] }
}

test "every setting reaches the scenario" {
  source = with_setting(`"tick": "50ms", "duration": "1m", "settle": "2s"`)
    .replace("805", `805, "noise_percent": 20, "herd": 7`)
    .replace("1000", `1000, "queue_limit": 9`)
    .replace(`"10s"`, `"10s", "capacity_percent": 25`)
  expect parse(source).scenario == Scenario {
    ticks: 1200,
    settle: 40,
    traffic: Rate { per_100k_ticks: 4_025_000 },
    noise: 20,
    herd: 7,
    capacity: Rate { per_100k_ticks: 5_000_000 },
    queue_limit: 9,
    shortest_outage: 100,
    longest_outage: 200,
    outage_capacity: Rate { per_100k_ticks: 1_250_000 },
  }
}

test "a policy may have its own timeout and a budget" {
  source = with_policy(`"attempts": 1, "timeout": "3s", "budget": {"percent": 10, "reserve": 5}`)
  expect parse(source).candidates[0].policy
    == Policy { timeout: 30, budget: Budget { percent: 10, reserve: 5 } }
}

test "the first try counts as an attempt" (attempts: Attempts) {
  expect parse(with_policy("\"attempts\": {attempts}")).candidates[0].policy.attempt_limit()
    == attempts
}

test "delays grow up to their maximum" {
  expect delays_of(`"attempts": 5, "delay": "1s", "growth": 2, "max_delay": "5s"`)
    == [(10, 10), (20, 20), (40, 40), (50, 50)]
  expect delays_of(`"attempts": 6, "delay": "100ms", "growth": 1.5`)
    == [(1, 1), (2, 2), (3, 3), (4, 4), (6, 6)]
  expect delays_of(`"attempts": 100, "delay": "1s", "growth": 9e15, "max_delay": "5m"`)[98]
    == (3000, 3000)
}

test "a delay is only rounded once it has grown" {
  // 1.25 to the power of 44 is 18,367.1.
  source = with_setting(`"tick": "1ms", "duration": "100s"`)
    .replace(`"attempts": 1`, `"attempts": 46, "delay": "1ms", "growth": 1.25`)
  expect parse(source).candidates[0].policy.delays[44] == Window.exactly(18_368)
}

test "jitter shortens a delay by up to half, or by up to all of it" {
  expect delays_of(`"attempts": 2, "delay": "900ms", "jitter": "equal"`) == [(5, 9)]
  expect delays_of(`"attempts": 2, "delay": "900ms", "jitter": "full"`) == [(0, 9)]
}

test "a wrong setting is refused by name" {
  expect refused_field(with_setting(`"tick": "0s"`)) == "tick"
  expect refused_field(with_setting(`"tick": "1500us"`)) == "tick"
  expect refused_field(with_setting(`"tick": "11s"`)) == "tick"
  expect refused_field(with_setting(`"tick": "1ms"`)) == "duration"
  expect refused_field(with_setting(`"duration": "20s"`)) == "duration"
  expect refused_field(with_setting(`"duration": "20100ms"`)) == "nothing"
  expect refused_field(with_setting(`"settle": "-1s"`)) == "settle"
  expect refused_field(with_setting(`"setle": "1s"`)) == "setle"
  expect refused_field(minimal.replace(`"1s"`, `"0s"`)) == "timeout"
  expect refused_field(minimal.replace(`"1s"`, `"150ms"`)) == "timeout"
  expect refused_field(minimal.replace(`"5s"`, `"11s"`)) == "outage.longest"
  expect refused_field(minimal.replace("805", "1001")) == "traffic.per_second"
  expect refused_field(minimal.replace("805", "-1")) == "traffic.per_second"
  expect refused_field(minimal.replace(`{ "name": "a", "attempts": 1 }`, "")) == "policies"
}

test "a wrong policy is refused by name" {
  for (fields, field) in [
    (`"attempts": 0`, "policies[0].attempts"),
    (`"attempts": 101`, "policies[0].attempts"),
    (`"attempts": 2, "growth": 0.5`, "policies[0].growth"),
    (`"attempts": 2, "jitter": "some"`, "policies[0].jitter"),
    (`"attempts": 2, "delay": "10ms"`, "policies[0].delay"),
    (`"attempts": 2, "delay": "2s", "max_delay": "1s"`, "policies[0].max_delay"),
    (`"attempts": 2, "timeout": "0s"`, "policies[0].timeout"),
    (`"attempts": 11, "delay": "1s", "growth": 2`, "policies[0]"),
    (`"attempts": 1 }, { "name": "a", "attempts": 2`, "policies[1].name"),
  ] {
    expect refused_field(with_policy(fields)) == field
  }
}

test "a damaged file is read or refused, and never panics" (position: u16, new_byte: u8?) {
  var source =
    with_policy(`"attempts": 9, "delay": "1s", "growth": 1.5, "jitter": "full"`).into_bytes()
  index = Int(position) % source.size
  if new_byte is some(byte) { source[index] = byte } else { source.truncate(index) }
  _ = parse(source) catch _ { return }
}
