// --target, which lists the safe choices.
import server/scenarios { CommandResult }
import /src/main { run_study, with_tool }
import ./studies { StudyFile, mixed, policy, short_queue, small }
import ./tables

// Either engine gives this with --target, and the part above the shortlist without it.
fn expect_target(study: StudyFile, usual_options: Str, target: Str, expected: Str, exit_code: u8) {
  options = "{usual_options}{each("", " --plain")}"
  with_tool(() => {
    expect run_study(study, "{options} --target {target}")
      == CommandResult { exit_code, stdout: expected }

    usual = run_study(study, options)
    added = expected.strip_prefix(usual.stdout) else panic("--target changed the report")
    expect usual.exit_code == 0
    expect added.starts_with(if exit_code == 0 { "\nSafe choices" } else { "\nNo safe choice" })
  })
}

test "--target lists the policies whose p95 meets it, whatever their worst" with scenarios {
  usual = """
    40 outages for each policy, with seed 1

    policy   verdict  recovered  median    p95  worst  abandoned  wasted work
    once     safe         40/40    5.0s   6.0s   6.0s       8.0%         6.0%
    eager    UNSAFE        4/40   never  never  never      86.5%        96.2%
    backoff  safe         40/40   10.0s  30.0s  37.0s       1.2%        11.2%
    budget   safe         40/40    6.0s   6.0s   6.0s       8.0%         6.5%

    Totals over all trials
    policy   requests  served  abandoned  waiting  attempts  wasted
    once        28752   26448       2304        0     28752    1690
    eager       28752    2860      24865     1027    130046   71936
    backoff     28752   28415        337        0     32962    3587
    budget      28752   26466       2286        0     29183    1828

    """

  with_backoff = """
    policy     p95  abandoned
    backoff  30.0s       1.2%
    budget    6.0s       8.0%
    once      6.0s       8.0%

    """

  without_backoff = """
    policy   p95  abandoned
    budget  6.0s       8.0%
    once    6.0s       8.0%

    """

  target = each(30, 29, 28, 27)
  rows = if target == 30 { with_backoff } else { without_backoff }
  expected = "{usual}\nSafe choices for a target of {target}.0s\n{rows}"
  expect_target(mixed, "-n 40", "{target}s", expected, exit_code: 0)
}

test "--target exits with 1 if there's no safe choice, and says so below --why" with scenarios {
  expected = """
    20 outages for each policy, with seed 3

    policy   verdict  recovered  median    p95  worst  abandoned  wasted work
    once     safe         20/20    5.0s   5.0s   6.0s       6.9%         5.2%
    eager    UNSAFE        3/20   never  never  never      81.5%        94.0%
    backoff  safe         20/20    9.0s  27.0s  28.0s       0.6%         8.6%
    budget   safe         20/20    5.0s   6.0s   6.0s       6.8%         5.6%

    Totals over all trials
    policy   requests  served  abandoned  waiting  attempts  wasted
    once        14413   13421        992        0     14413     734
    eager       14413    2172      11750      491     62312   34225
    backoff     14413   14332         81        0     16059    1352
    budget      14413   13436        977        0     14611     798

    Why trials failed (a longer run is 1800.0s)
    policy  cause  trials  shortest  longest  recovery  watch
    eager   stuck      17      4.0s    20.0s         -      2

    No safe choice for a target of 3.0s

    """

  expect_target(mixed, "-n 20 --seed 3 --why", "3s", expected, exit_code: 1)
}

const tied = StudyFile {
  ..short_queue,
  queue_limit: 8,
  duration: "1m",
  settle: none,
  policies: [
    policy("once", 1),
    policy("late", 2, `"delay": "10s"`),
    policy("soon", 2, `"delay": "2s"`),
    policy("also late", 2, `"delay": "10s"`),
  ],
}

test "the shortlist breaks a tie by p95, and then by the file's order" with scenarios {
  expected = """
    3 outages for each policy, with seed 1

    policy     verdict  recovered  median   p95  worst  abandoned  wasted work
    once       safe           3/3    1.0s  1.0s   1.0s       5.0%         5.0%
    late       safe           3/3    1.0s  1.0s   1.0s       0.0%         4.8%
    soon       safe           3/3    2.0s  2.0s   2.0s       0.0%         4.8%
    also late  safe           3/3    1.0s  1.0s   1.0s       0.0%         4.8%

    Totals over all trials
    policy     requests  served  abandoned  waiting  attempts  wasted
    once            360     342         18        0       360      18
    late            360     360          0        0       378      18
    soon            360     360          0        0       378      18
    also late       360     360          0        0       378      18

    Safe choices for a target of 60.0s
    policy      p95  abandoned
    late       1.0s       0.0%
    also late  1.0s       0.0%
    soon       2.0s       0.0%
    once       1.0s       5.0%

    """

  expect_target(tied, "-n 3", "1m", expected, exit_code: 0)
}

test "the shortlist goes by the count of abandoned requests, and not the percentage"
    with scenarios {
  study = StudyFile {
    traffic: 2000,
    noise_percent: 20,
    service: 6000,
    queue_limit: 2000,
    outage: ("1s", "6s"),
    timeout: "500ms",
    tick: "50ms",
    duration: "30s",
    settle: "5s",
    policies: [
      policy("once", 1),
      policy("budget", 2, `"delay": "8s", "budget": { "percent": 0, "reserve": 2 }`),
    ],
  }

  expected = """
    4 outages for each policy, with seed 1

    policy  verdict  recovered  median    p95  worst  abandoned  wasted work
    once    safe           4/4   0.50s  0.55s  0.55s      15.8%         3.8%
    budget  safe           4/4   0.50s  0.55s  0.55s      15.8%         3.8%

    Totals over all trials
    policy  requests  served  abandoned  waiting  attempts  wasted
    once      239628  201810      37818        0    239628    8000
    budget    239628  201818      37810        0    239636    8000

    Safe choices for a target of 0.55s
    policy    p95  abandoned
    budget  0.55s      15.8%
    once    0.55s      15.8%

    """

  expect_target(study, "-n 4", "550ms", expected, exit_code: 0)
}

test "refused requests use up their attempts as quickly as their delays say" with scenarios {
  study = StudyFile {
    traffic: 400,
    service: 5000,
    queue_limit: 0,
    outage: ("2s", "2s"),
    timeout: "1s",
    tick: none,
    duration: "1m",
    policies: [policy("quick", 11, `"delay": "100ms"`), policy("slow", 2, `"delay": "1500ms"`)],
  }

  expected = """
    1 outage for each policy, with seed 1

    policy  verdict  recovered  median   p95  worst  abandoned  wasted work
    quick   safe           1/1    0.0s  0.0s   0.0s       1.7%         0.0%
    slow    safe           1/1    0.0s  0.0s   0.0s       0.8%         0.0%

    Totals over all trials
    policy  requests  served  abandoned  waiting  attempts  wasted
    quick      24000   23600        400        0     30200       0
    slow       24000   23800        200        0     24800       0

    Safe choices for a target of 10.0s
    policy   p95  abandoned
    slow    0.0s       0.8%
    quick   0.0s       1.7%

    """

  expect_target(study, "-n 1", "10s", expected, exit_code: 0)
}

test "an unsafe policy is no safe choice, even if its p95 meets the target" with scenarios {
  study = StudyFile { ..small, outage: ("1s", "10s") }
  with_tool(() => {
    run = run_study(study, "-n 20 --seed 3 --target 20s")
    expect tables.comparison(run.stdout, "give up").pick(["verdict", "recovered", "median", "p95"])
      == ["UNSAFE", "19/20", "6.0s", "9.0s"]
    expect run.stdout.ends_with("\n\nNo safe choice for a target of 20.0s\n") and run.exit_code == 1
  })
}

test "a policy that recovered from all but one of 40 outages is no safe choice" with scenarios {
  study = StudyFile { ..mixed, queue_limit: 35, policies: [policy("eager", 3)] }

  expected = """
    40 outages for each policy, with seed 1

    policy  verdict  recovered  median    p95  worst  abandoned  wasted work
    eager   UNSAFE       39/40   13.0s  96.0s  never      16.2%        30.7%

    Totals over all trials
    policy  requests  served  abandoned  waiting  attempts  wasted
    eager      28752   24063       4668       21     39021   10651

    No safe choice for a target of 120.0s

    """

  expect_target(study, "-n 40", "2m", expected, exit_code: 1)
}

// Works the shortlist's rows out from the report above it, as a reader would.
fn read_off(report: Str, target: Int) -> List<List<Text>> {
  var choices = List<(Int, F64, List<Text>)>()
  for row in tables.comparisons(report) {
    if row.cell("verdict") != "safe" { continue }

    p95 = row.cell("p95").trim_suffix("s").to_float() else panic("a safe policy has a p95")
    abandoned = tables.totals(report, row.cell("policy")).count("abandoned")
    if p95 <= F64(target) {
      choices.push((abandoned, p95, row.pick(["policy", "p95", "abandoned"])))
    }
  }

  choices.sorted_by(((abandoned, p95, _)) => (abandoned, p95)).map(((_, _, cells)) => cells)
}

test "the shortlist is the one that a reader would find in the report" (seed: u64, time: u8)
    with scenarios {
  target = 1 + Int(time) % 32
  with_tool(() => {
    run = run_study(mixed, "-n {1 + seed % 3} --seed {seed} --target {target}s")
    [_title, _comparison, _totals, added] =
      tables.sections(run.stdout) else panic("--target adds one section to the report's three")
    lines = added.lines().map(line => tables.cells_in(line))
    expected = read_off(run.stdout, target)
    if expected.is_empty() {
      expect run.exit_code == 1 and lines == [["No safe choice for a target of {target}.0s"]]
    } else {
      heading: List<List<Text>> = [
        ["Safe choices for a target of {target}.0s"],
        ["policy", "p95", "abandoned"],
      ]
      expect run.exit_code == 0 and lines == heading + expected
    }
  })
}

test "a target that can't be used is refused by name" with scenarios {
  options = each(
    "1500ms",
    "0s",
    "-2s",
    "10",
    "never",
    "61s",
    "61s --why",
    "1000000h",
    "10s --watch once",
    "10s --watch once --why -n 3",
  )

  with_tool(() => {
    refused = run_study(tied, "--target {options}")
    expect refused.exit_code == 2 and refused.stdout == "" and refused.stderr.contains("--target")
  })
}

test "a policy with no requests is a safe choice, with no share abandoned" with scenarios {
  study = StudyFile {
    traffic: 0,
    service: 10,
    outage: ("2s", "2s"),
    timeout: "1s",
    duration: "20s",
    policies: [policy("idle", 3)],
  }

  expected = """
    2 outages for each policy, with seed 1

    policy  verdict  recovered  median   p95  worst  abandoned  wasted work
    idle    safe           2/2    0.0s  0.0s   0.0s          -            -

    Totals over all trials
    policy  requests  served  abandoned  waiting  attempts  wasted
    idle           0       0          0        0         0       0

    Safe choices for a target of 1.0s
    policy   p95  abandoned
    idle    0.0s          -

    """

  expect_target(study, "-n 2", "1s", expected, exit_code: 0)
}
