// The input files for the tests of the whole command. A test changes only what it's about.

// A setting that's none is left out of the file, and so has the program's own default.
pub data StudyFile {
  traffic: Int,
  noise_percent: Int? = none,
  herd: Int? = none,
  service: Int,
  queue_limit: Int? = none,
  outage: (Text, Text),  // the shortest and the longest
  capacity_percent: Int? = none,
  timeout: Text = "2s",
  tick: Text? = "1s",
  duration: Text? = none,
  settle: Text? = none,
  policies: List<Text> = [policy("once", 1)],
}

// `name` is as the file spells it, and `settings` has any other fields, in JSON.
pub fn policy(name: Str, attempts: Int, settings: Str = "") -> Text {
  object([quoted("name", name), number("attempts", attempts), settings])
}

pub fn StudyFile.json(self) -> Text {
  traffic = object([
    number("per_second", @traffic),
    number("noise_percent", @noise_percent),
    number("herd", @herd),
  ])

  service = object([number("per_second", @service), number("queue_limit", @queue_limit)])
  outage = object([
    quoted("shortest", @outage.0),
    quoted("longest", @outage.1),
    number("capacity_percent", @capacity_percent),
  ])

  object([
    "\"traffic\": {traffic}, \"service\": {service}, \"outage\": {outage}",
    quoted("timeout", @timeout),
    quoted("tick", @tick),
    quoted("duration", @duration),
    quoted("settle", @settle),
    "\"policies\": [{@policies.join(", ")}]",
  ])
}

fn object(fields: [Text]) -> Text { "\{ {fields.filter(field => field != "").join(", ")} }" }

fn number(name: Str, value: Int?) -> Text { "\"{name}\": {value else return ""}" }

fn quoted(name: Str, value: Text?) -> Text { "\"{name}\": \"{value else return ""}\"" }

const small_budget = `"budget": { "percent": 10, "reserve": 5 }`

// Nothing here is random. These are the outages that plain.tests works out by hand.
pub const small = StudyFile {
  traffic: 10,
  service: 20,
  outage: ("3s", "3s"),
  timeout: "1s",
  duration: "20s",
  settle: "0s",
  policies: [policy("give up", 1), policy("retry", 2), policy("wait", 1, `"timeout": "10s"`)],
}

// It's short enough to watch in a few rows.
pub const brief = StudyFile {
  traffic: 2,
  service: 6,
  outage: ("3s", "3s"),
  duration: "9s",
  settle: "2s",
  policies: [policy("once", 1), policy("twice", 2, `"delay": "1s"`)],
}

// Attempts are refused and time out in the same ticks.
pub const short_queue = StudyFile {
  traffic: 2,
  service: 10,
  queue_limit: 2,
  outage: ("4s", "4s"),
  duration: "12s",
  settle: "2s",
}

// Its longer outages are too much for every policy.
pub const noisy = StudyFile {
  traffic: 6,
  noise_percent: 20,
  service: 10,
  outage: ("1s", "30s"),
  duration: "1m",
  policies: [
    policy("once", 1),
    policy("eager", 3),
    policy("patient", 1, `"timeout": "40s"`),
    policy("budget", 4, `"delay": "1s", "growth": 2, "jitter": "full", ` + small_budget),
  ],
}

// One policy is unsafe, one is safe but slow, and two are quick.
pub const mixed = StudyFile {
  traffic: 4,
  noise_percent: 20,
  service: 12,
  queue_limit: 40,
  outage: ("2s", "20s"),
  duration: "3m",
  policies: [
    policy("once", 1),
    policy("eager", 5),
    policy("backoff", 3, `"delay": "15s", "jitter": "equal"`),
    policy("budget", 3, `"delay": "1s", "jitter": "full", ` + small_budget),
  ],
}
