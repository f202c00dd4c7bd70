// These tests run the real main on a simulated machine.
import server/scenarios { CommandResult, run_command, start_command }
import ./command/studies { StudyFile, brief, mixed, noisy, policy, short_queue, small }
import ./command/tables

const small_report = """
  2 outages for each policy, with seed 1

  policy   verdict  recovered  median    p95  worst  abandoned  wasted work
  give up  safe           2/2    3.0s   3.0s   3.0s      25.0%        25.0%
  retry    UNSAFE         0/2   never  never  never      95.0%       100.0%
  wait     safe           2/2    3.0s   3.0s   3.0s       0.0%         0.0%

  Totals over all trials
  policy   requests  served  abandoned  waiting  attempts  wasted
  give up       400     300        100        0       400     100
  retry         400       0        380       20       780     680
  wait          400     400          0        0       400       0

  """

// The machine has a file named "small".
fn with_tool(scene: fn()) {
  scenarios.run(main, autostart: false, files: [("small", small.json())], scene)
}

// Gives the study on standard input.
fn run_study(study: StudyFile, options: Str) -> CommandResult {
  run_command("- {options}", input: study.json())
}

// Either engine prints this and nothing else.
fn expect_output(study: StudyFile, options: Str, expected: Str) {
  engine = each("", " --plain")
  with_tool(() => {
    expect run_study(study, options + engine) == CommandResult { stdout: expected }
  })
}

const varied = StudyFile { ..small, outage: ("3s", "14s") }

fn refusal(message: Str) -> CommandResult {
  CommandResult { exit_code: 2, stderr: "retry-storm: {message}\n" }
}

fn warning(name: Str) -> Text {
  "retry-storm: \"{name}\" will be slow, since its counts are too large for SIMD: try fewer trials\n"
}

test "the report compares the policies" with scenarios {
  with_tool(() => {
    expect run_command("small -n 2") == CommandResult { stdout: small_report }
    expect run_command("- --trials 2", input: small.json())
      == CommandResult { stdout: small_report }
  })
}

test "a policy that survives only the shorter outages is unsafe" with scenarios {
  with_tool(() => {
    row = tables.comparison(run_study(varied, "-n 40").stdout, "give up")
    expect row.cell("verdict") == "UNSAFE"
    expect row.cell("recovered").trim_suffix("/40").to_int() is some(count) and 0 < count < 40
  })
}

test "a backlog has to be gone for the whole settling time, at any tick" with scenarios {
  (duration, expected) = each(("300s", "UNSAFE 0/1 never"), ("310s", "safe 1/1 150.0s"))

  // The backlog of 15,000 shrinks by 100 a second, and is gone 300 seconds into the run.
  study = StudyFile {
    traffic: 100,
    service: 200,
    outage: ("150s", "150s"),
    timeout: "200s",
    tick: each("10s", "1s"),
    duration,
    settle: "10s",
  }

  with_tool(() => {
    row = tables.comparison(run_study(study, each("-n 1", "-n 1 --plain")).stdout, "once")
    expect row.pick(["verdict", "recovered", "median"]).join(" ") == expected
  })
}

test "a slowed service keeps its share of its rate, at any tick" with scenarios {
  // It does 1.5 attempts a second during the outage, which is enough for all of the traffic.
  study = StudyFile {
    traffic: 1,
    herd: 3,
    service: 3,
    outage: ("8s", "8s"),
    capacity_percent: 50,
    timeout: "3s",
    tick: each("100ms", "1ms"),
    duration: "9s",
    settle: "0s",
  }

  with_tool(() => {
    row = tables.totals(run_study(study, "-n 1").stdout, "once")
    expect row.pick(["requests", "served", "attempts"]) == ["12", "12", "12"]
    expect row.pick(["abandoned", "waiting", "wasted"]) == ["0", "0", "0"]
  })
}

test "the seed decides the outages" with scenarios {
  with_tool(() => {
    first = run_study(varied, "-n 9 --seed 5").stdout
    expect run_study(varied, "-n 9 --seed 5").stdout == first
    expect run_study(varied, "-n 9 --seed 6").stdout.replace("seed 6", "seed 5") != first
  })
}

test "--plain prints the same report" with scenarios {
  with_tool(() => {
    expect run_study(varied, "-n 20 --plain") == run_study(varied, "-n 20")
  })
}

test "bad input is refused with a reason" with scenarios {
  with_tool(() => {
    expect run_command("x") == refusal(`"x": no such file or folder`)
    expect run_command("-", input: small.json().replace(`"attempts": 2`, `"attempts": 0`))
      == refusal(`"policies[1].attempts": must be 1 to 100`)
    expect run_command("-", input: small.json().replace(`"10s"`, `"1500ms"`))
      == refusal(`"policies[2].timeout": is 1.5s, which isn't a whole number of ticks of 1s`)
    expect run_command(each("", "small -n 0", "small -n 1000001", "small --seed -1")).exit_code == 2
  })
}

test "a reader that goes away ends the tool with 141" with scenarios {
  with_tool(() => {
    process = start_command("small -n 1")
    process.close_output()
    expect process.wait_for_exit(1m) == 141
  })
}

const brief_timeline = """
  Trial 1 of twice, with seed 1: outage 3.0s, recovery 3.0s

  until  requests  served  abandoned  waiting  attempts  wasted  backlog
   2.0s         4       0          0        4         4       0        4
   4.0s         4       2          0        6         6       4        4
   6.0s         4      10          0        0         6       0        0
   8.0s         4       4          0        0         4       0        0
   9.0s         2       2          0        0         2       0        0

  """

test "--watch shows one trial over time" with scenarios {
  expect_output(brief, "--watch twice --every 2s", brief_timeline)
}

test "--watch shows the trial and the seed that it's given" with scenarios {
  expected = """
    Trial 7 of budget, with seed 2: outage 2.0s, recovery 5.0s

    until  requests  served  abandoned  waiting  attempts  wasted  backlog
     3.0s        20       4          2       14        23       6       13
     6.0s        16      23          4        3        20       7        3
     9.0s        19      22          0        0        19       0        0
    12.0s        19      19          0        0        19       0        0
    15.0s        19      19          0        0        19       0        0
    18.0s        16      16          0        0        16       0        0
    21.0s        21      21          0        0        21       0        0
    24.0s        18      18          0        0        18       0        0
    27.0s        17      17          0        0        17       0        0
    30.0s        21      21          0        0        21       0        0
    33.0s        18      18          0        0        18       0        0
    36.0s        16      16          0        0        16       0        0
    39.0s        17      17          0        0        17       0        0
    42.0s        19      19          0        0        19       0        0
    45.0s        16      16          0        0        16       0        0
    48.0s        19      19          0        0        19       0        0
    51.0s        19      19          0        0        19       0        0
    54.0s        17      17          0        0        17       0        0
    57.0s        16      16          0        0        16       0        0
    60.0s        18      18          0        0        18       0        0
    63.0s        18      18          0        0        18       0        0
    66.0s        19      19          0        0        19       0        0
    69.0s        19      19          0        0        19       0        0
    70.0s         7       7          0        0         7       0        0

    """

  study = StudyFile { ..noisy, duration: "70s" }
  expect_output(study, "--watch budget --trial 7 --seed 2", expected)
}

test "a watched trial is the one that its number adds to the totals" with scenarios {
  name = each("eager", "budget")
  with_tool(() => {
    before = tables.totals(run_study(noisy, "-n 6 --seed 3").stdout, name)
    after = tables.totals(run_study(noisy, "-n 7 --seed 3").stdout, name)
    rows = tables.periods(run_study(noisy, "--watch {name} --trial 7 --seed 3").stdout)
    for column in ["requests", "served", "abandoned", "attempts", "wasted"] {
      expect rows.sum(row => row.count(column)) == after.count(column) - before.count(column)
    }

    expect rows.last()?.count("waiting") == after.count("waiting") - before.count("waiting")
  })
}

test "a watched trial has at most 30 rows, unless --every says otherwise" with scenarios {
  (duration, options, row_count) = each(
    ("30s", "", 30),
    ("31s", "", 16),
    ("60s", "", 30),
    ("60s", " --every 1s", 60),
    ("60s", " --every 59s", 2),
    ("60s", " --every 1m", 1),
    ("60s", " --every 1000h", 1),
  )

  with_tool(() => {
    study = StudyFile { ..small, duration }
    watched = run_study(study, "--watch retry --trial 1000000{options}").stdout
    [title, _] = tables.sections(watched) else panic("it has more than a title and a table")
    expect title == "Trial 1000000 of retry, with seed 1: outage 3.0s, recovery never"

    rows = tables.periods(watched)
    expect rows.size == row_count and rows.last()?.cell("until") == duration.replace("s", ".0s")
  })
}

test "--watch matches a name as the file does, and shows the file's spelling" with scenarios {
  (in_file, asked, shown) = each(
    (" twice ", "twice", " twice "),
    ("twice", "twice\u{a0}", "twice"),
    (`e\u0301`, "\u{e9}", "e\u{301}"),
    (`\u00e9`, "e\u{301}", "\u{e9}"),
    (`\u001btwice\n`, "\u{1b}twice\u{fffd}", "\u{fffd}twice\u{fffd}"),
  )

  with_tool(() => {
    file = brief.json().replace("twice", in_file)
    watched = run_command("- --watch {asked} --every 2s", input: file)
    expect watched == CommandResult { stdout: brief_timeline.replace("twice", shown) }
  })
}

test "an option that can't be followed is refused by name" with scenarios {
  (options, name) = each(
    ("--watch Twice", "Twice"),
    ("--watch twice --every 1500ms", "--every"),
    ("--watch twice --every 0s", "--every"),
    ("--watch twice --every -2s", "--every"),
    ("--watch twice --every 2", "--every"),
    ("--watch twice --trial 0", "--trial"),
    ("--watch twice --trial 1000001", "--trial"),
    ("--trial 1", "--trial"),
    ("--every 1s", "--every"),
    ("--watch twice -n 1000", "--trials"),
    ("--watch twice --why", "--why"),
    ("--why --trial 1", "--trial"),
  )

  with_tool(() => {
    refused = run_study(brief, options)
    expect refused.exit_code == 2 and refused.stdout == "" and refused.stderr.contains(name)
  })
}

// Either engine gives this with --why, and the part above the causes without it.
fn expect_why(study: StudyFile, usual_options: Str, expected: Str) {
  options = "{usual_options}{each("", " --plain")}"
  with_tool(() => {
    expect run_study(study, "{options} --why") == CommandResult { stdout: expected }

    usual = run_study(study, options).stdout
    added = expected.strip_prefix(usual) else panic("--why changed the report")
    expect added.starts_with("\nWhy trials failed") or added == "\nNo trial failed\n"
  })
}

test "--why tells slow policies from stuck ones, and both are unsafe" with scenarios {
  expected = """
    20 outages for each policy, with seed 1

    policy   verdict  recovered  median    p95  worst  abandoned  wasted work
    once     UNSAFE        9/20   never  never  never      64.4%        63.8%
    eager    UNSAFE        0/20   never  never  never      91.4%        99.9%
    patient  UNSAFE        9/20   never  never  never       0.0%         0.0%
    budget   UNSAFE        9/20   never  never  never      68.7%        69.7%

    Totals over all trials
    policy   requests  served  abandoned  waiting  attempts  wasted
    once         7147    2498       4600       49      7147    4400
    eager        7147      12       6533      602     20698    8398
    patient      7147    6898          0      249      7147       0
    budget       7147    2158       4910       79      7743    4969

    Why trials failed (a longer run is 600.0s)
    policy   cause  trials  shortest  longest  recovery  watch
    once     slow       11     20.0s    30.0s     45.0s      6
    eager    stuck      20      2.0s    30.0s         -     17
    patient  slow       11     20.0s    30.0s     45.0s      6
    budget   slow       11     20.0s    30.0s     58.0s      6

    """

  expect_why(noisy, "-n 20", expected)
}

test "--why finds the trials that fail with no outage, and leaves out a safe policy"
    with scenarios {
  study = StudyFile {
    traffic: 8,
    noise_percent: 50,
    herd: 30,
    service: 10,
    queue_limit: 4,
    outage: ("2s", "20s"),
    timeout: "3s",
    duration: "40s",
    policies: [
      policy("once", 1),
      policy("backoff", 4, `"delay": "5s", "growth": 2, "jitter": "equal"`),
    ],
  }

  expected = """
    12 outages for each policy, with seed 5

    policy   verdict  recovered  median    p95  worst  abandoned  wasted work
    once     safe         12/12    3.0s  24.0s  24.0s      33.1%         1.7%
    backoff  UNSAFE        0/12   never  never  never       8.4%         1.4%

    Totals over all trials
    policy   requests  served  abandoned  waiting  attempts  wasted
    once         4157    2783       1374        0      4157      48
    backoff      4157    3410        351      396      8655      48

    Why trials failed (a longer run is 400.0s)
    policy   cause     trials  shortest  longest  recovery  watch
    backoff  baseline       1      5.0s     5.0s         -     11
    backoff  slow          11      4.0s    20.0s    370.0s      2

    """

  expect_why(study, "-n 12 --seed 5", expected)
}

test "a longer run stops at 100,000 ticks" with scenarios {
  study = StudyFile {
    traffic: 900,
    service: 1000,
    outage: ("7s", "12s"),
    timeout: "2ms",
    tick: "1ms",
    duration: "50s",
    settle: "1s",
  }

  expected = """
    6 outages for each policy, with seed 1

    policy  verdict  recovered  median    p95  worst  abandoned  wasted work
    once    UNSAFE         0/6   never  never  never     >99.9%       100.0%

    Totals over all trials
    policy  requests  served  abandoned  waiting  attempts  wasted
    once      270000       0     269994        6    270000  239136

    Why trials failed (a longer run is 100.000s)
    policy  cause  trials  shortest  longest  recovery  watch
    once    slow        2    7.419s   8.483s   76.338s      5
    once    stuck       4   10.310s  11.970s         -      6

    """

  expect_why(study, "-n 6", expected)
}

test "--why says so if no trial failed" with scenarios {
  study = StudyFile {
    traffic: 2,
    service: 10,
    outage: ("1s", "5s"),
    duration: "30s",
    policies: [policy("twice", 2, `"delay": "1s"`)],
  }

  expected = """
    3 outages for each policy, with seed 1

    policy  verdict  recovered  median   p95  worst  abandoned  wasted work
    twice   safe           3/3    3.0s  3.0s   3.0s       4.4%        14.9%

    Totals over all trials
    policy  requests  served  abandoned  waiting  attempts  wasted
    twice        180     172          8        0       202      30

    No trial failed

    """

  expect_why(study, "-n 3", expected)
}

// Either engine gives this with --target, and the part above the shortlist without it.
fn expect_target(study: StudyFile, usual_options: Str, target: Str, expected: Str, exit_code: u8) {
  options = "{usual_options}{each("", " --plain")}"
  with_tool(() => {
    expect run_study(study, "{options} --target {target}")
      == CommandResult { exit_code, stdout: expected }

    usual = run_study(study, options)
    added = expected.strip_prefix(usual.stdout) else panic("--target changed the report")
    expect usual.exit_code == 0
    expect added.starts_with(if exit_code == 0 { "\nSafe choices" } else { "\nNo safe choice" })
  })
}

test "--target lists the policies whose p95 meets it, whatever their worst" with scenarios {
  usual = """
    40 outages for each policy, with seed 1

    policy   verdict  recovered  median    p95  worst  abandoned  wasted work
    once     safe         40/40    5.0s   6.0s   6.0s       8.0%         6.0%
    eager    UNSAFE        4/40   never  never  never      86.5%        96.2%
    backoff  safe         40/40   10.0s  30.0s  37.0s       1.2%        11.2%
    budget   safe         40/40    6.0s   6.0s   6.0s       8.0%         6.5%

    Totals over all trials
    policy   requests  served  abandoned  waiting  attempts  wasted
    once        28752   26448       2304        0     28752    1690
    eager       28752    2860      24865     1027    130046   71936
    backoff     28752   28415        337        0     32962    3587
    budget      28752   26466       2286        0     29183    1828

    """

  with_backoff = """
    policy     p95  abandoned
    backoff  30.0s       1.2%
    budget    6.0s       8.0%
    once      6.0s       8.0%

    """

  without_backoff = """
    policy   p95  abandoned
    budget  6.0s       8.0%
    once    6.0s       8.0%

    """

  target = each(30, 29, 28, 27)
  rows = if target == 30 { with_backoff } else { without_backoff }
  expected = "{usual}\nSafe choices for a target of {target}.0s\n{rows}"
  expect_target(mixed, "-n 40", "{target}s", expected, exit_code: 0)
}

test "--target exits with 1 if there's no safe choice, and says so below --why" with scenarios {
  expected = """
    20 outages for each policy, with seed 3

    policy   verdict  recovered  median    p95  worst  abandoned  wasted work
    once     safe         20/20    5.0s   5.0s   6.0s       6.9%         5.2%
    eager    UNSAFE        3/20   never  never  never      81.5%        94.0%
    backoff  safe         20/20    9.0s  27.0s  28.0s       0.6%         8.6%
    budget   safe         20/20    5.0s   6.0s   6.0s       6.8%         5.6%

    Totals over all trials
    policy   requests  served  abandoned  waiting  attempts  wasted
    once        14413   13421        992        0     14413     734
    eager       14413    2172      11750      491     62312   34225
    backoff     14413   14332         81        0     16059    1352
    budget      14413   13436        977        0     14611     798

    Why trials failed (a longer run is 1800.0s)
    policy  cause  trials  shortest  longest  recovery  watch
    eager   stuck      17      4.0s    20.0s         -      2

    No safe choice for a target of 3.0s

    """

  expect_target(mixed, "-n 20 --seed 3 --why", "3s", expected, exit_code: 1)
}

const tied = StudyFile {
  ..short_queue,
  queue_limit: 8,
  duration: "1m",
  settle: none,
  policies: [
    policy("once", 1),
    policy("late", 2, `"delay": "10s"`),
    policy("soon", 2, `"delay": "2s"`),
    policy("also late", 2, `"delay": "10s"`),
  ],
}

test "the shortlist breaks a tie by p95, and then by the file's order" with scenarios {
  expected = """
    3 outages for each policy, with seed 1

    policy     verdict  recovered  median   p95  worst  abandoned  wasted work
    once       safe           3/3    1.0s  1.0s   1.0s       5.0%         5.0%
    late       safe           3/3    1.0s  1.0s   1.0s       0.0%         4.8%
    soon       safe           3/3    2.0s  2.0s   2.0s       0.0%         4.8%
    also late  safe           3/3    1.0s  1.0s   1.0s       0.0%         4.8%

    Totals over all trials
    policy     requests  served  abandoned  waiting  attempts  wasted
    once            360     342         18        0       360      18
    late            360     360          0        0       378      18
    soon            360     360          0        0       378      18
    also late       360     360          0        0       378      18

    Safe choices for a target of 60.0s
    policy      p95  abandoned
    late       1.0s       0.0%
    also late  1.0s       0.0%
    soon       2.0s       0.0%
    once       1.0s       5.0%

    """

  expect_target(tied, "-n 3", "1m", expected, exit_code: 0)
}

test "the shortlist goes by the count of abandoned requests, and not the percentage"
    with scenarios {
  study = StudyFile {
    traffic: 2000,
    noise_percent: 20,
    service: 6000,
    queue_limit: 2000,
    outage: ("1s", "6s"),
    timeout: "500ms",
    tick: "50ms",
    duration: "30s",
    settle: "5s",
    policies: [
      policy("once", 1),
      policy("budget", 2, `"delay": "8s", "budget": { "percent": 0, "reserve": 2 }`),
    ],
  }

  expected = """
    4 outages for each policy, with seed 1

    policy  verdict  recovered  median    p95  worst  abandoned  wasted work
    once    safe           4/4   0.50s  0.55s  0.55s      15.8%         3.8%
    budget  safe           4/4   0.50s  0.55s  0.55s      15.8%         3.8%

    Totals over all trials
    policy  requests  served  abandoned  waiting  attempts  wasted
    once      239628  201810      37818        0    239628    8000
    budget    239628  201818      37810        0    239636    8000

    Safe choices for a target of 0.55s
    policy    p95  abandoned
    budget  0.55s      15.8%
    once    0.55s      15.8%

    """

  expect_target(study, "-n 4", "550ms", expected, exit_code: 0)
}

test "an unsafe policy is no safe choice, even if its p95 meets the target" with scenarios {
  study = StudyFile { ..small, outage: ("1s", "10s") }
  with_tool(() => {
    run = run_study(study, "-n 20 --seed 3 --target 20s")
    expect tables.comparison(run.stdout, "give up").pick(["verdict", "recovered", "median", "p95"])
      == ["UNSAFE", "19/20", "6.0s", "9.0s"]
    expect run.stdout.ends_with("\n\nNo safe choice for a target of 20.0s\n") and run.exit_code == 1
  })
}

test "a policy that recovered from all but one of 40 outages is no safe choice" with scenarios {
  study = StudyFile { ..mixed, queue_limit: 35, policies: [policy("eager", 3)] }

  expected = """
    40 outages for each policy, with seed 1

    policy  verdict  recovered  median    p95  worst  abandoned  wasted work
    eager   UNSAFE       39/40   13.0s  96.0s  never      16.2%        30.7%

    Totals over all trials
    policy  requests  served  abandoned  waiting  attempts  wasted
    eager      28752   24063       4668       21     39021   10651

    No safe choice for a target of 120.0s

    """

  expect_target(study, "-n 40", "2m", expected, exit_code: 1)
}

test "a target that can't be used is refused by name" with scenarios {
  options = each(
    "1500ms",
    "0s",
    "-2s",
    "10",
    "never",
    "61s",
    "61s --why",
    "1000000h",
    "10s --watch once",
    "10s --watch once --why -n 3",
  )

  with_tool(() => {
    refused = run_study(tied, "--target {options}")
    expect refused.exit_code == 2 and refused.stdout == "" and refused.stderr.contains("--target")
  })
}

// Works the shortlist's rows out from the report above it, as a reader would.
fn read_off(report: Str, target: Int) -> List<List<Text>> {
  var choices = List<(Int, F64, List<Text>)>()
  for row in tables.comparisons(report) {
    if row.cell("verdict") != "safe" { continue }

    p95 = row.cell("p95").trim_suffix("s").to_float() else panic("a safe policy has a p95")
    abandoned = tables.totals(report, row.cell("policy")).count("abandoned")
    if p95 <= F64(target) {
      choices.push((abandoned, p95, row.pick(["policy", "p95", "abandoned"])))
    }
  }

  choices.sorted_by(((abandoned, p95, _)) => (abandoned, p95)).map(((_, _, cells)) => cells)
}

test "the shortlist is the one that a reader would find in the report" (seed: u64, time: u8)
    with scenarios {
  target = 1 + Int(time) % 32
  with_tool(() => {
    run = run_study(mixed, "-n {1 + seed % 3} --seed {seed} --target {target}s")
    [_title, _comparison, _totals, added] =
      tables.sections(run.stdout) else panic("--target adds one section to the report's three")
    lines = added.lines().map(line => tables.cells_in(line))
    expected = read_off(run.stdout, target)
    if expected.is_empty() {
      expect run.exit_code == 1 and lines == [["No safe choice for a target of {target}.0s"]]
    } else {
      heading: List<List<Text>> = [
        ["Safe choices for a target of {target}.0s"],
        ["policy", "p95", "abandoned"],
      ]
      expect run.exit_code == 0 and lines == heading + expected
    }
  })
}

test "a little noise doesn't make a small service unsafe" with scenarios {
  study = StudyFile {
    traffic: 8,
    noise_percent: 1,
    service: 10,
    outage: ("2s", "10s"),
    timeout: "1s",
    tick: none,
  }

  expected = """
    100 outages for each policy, with seed 1

    policy  verdict  recovered  median    p95  worst  abandoned  wasted work
    once    safe       100/100   27.2s  38.4s  40.2s       9.0%         9.0%

    Totals over all trials
    policy  requests  served  abandoned  waiting  attempts  wasted
    once      239992  218475      21481       36    239992   21481

    Safe choices for a target of 60.0s
    policy    p95  abandoned
    once    38.4s       9.0%

    """

  expect_output(study, "-n 100 --target 1m", expected)
}

test "a tick only varies once the noise has added up to a whole request" with scenarios {
  study = StudyFile {
    traffic: 5,
    noise_percent: 8,
    service: 10,
    outage: ("0s", "0s"),
    duration: "15s",
    settle: "2s",
  }

  expected = """
    Trial 1 of once, with seed 1: outage 0.0s, recovery 1.0s

    until  requests  served  abandoned  waiting  attempts  wasted  backlog
     1.0s         5       5          0        0         5       0        0
     2.0s         5       5          0        0         5       0        0
     3.0s         4       4          0        0         4       0        0
     4.0s         5       5          0        0         5       0        0
     5.0s         4       4          0        0         4       0        0
     6.0s         5       5          0        0         5       0        0
     7.0s         5       5          0        0         5       0        0
     8.0s         5       5          0        0         5       0        0
     9.0s         5       5          0        0         5       0        0
    10.0s         6       6          0        0         6       0        0
    11.0s         5       5          0        0         5       0        0
    12.0s         5       5          0        0         5       0        0
    13.0s         6       6          0        0         6       0        0
    14.0s         5       5          0        0         5       0        0
    15.0s         6       6          0        0         6       0        0

    """

  expect_output(study, "--watch once --every 1s", expected)
}

test "two policies that would print under one name are refused" with scenarios {
  (first, second) = each(("backoff", `back\u200boff`), (`a\tb`, `a\nb`))
  study = StudyFile { ..brief, policies: [policy(first, 1), policy(second, 2, `"delay": "1s"`)] }
  with_tool(() => {
    expect run_study(study, "-n 2")
      == refusal(`"policies[1].name": is the name of an earlier policy`)
  })
}

test "a policy that has to run plainly is named in a warning" with scenarios {
  study = StudyFile {
    ..short_queue,
    policies: [
      policy("once", 1),
      policy("deep reserve", 2, `"budget": { "percent": 10, "reserve": 1000000000 }`),
    ],
  }

  expected = """
    2 outages for each policy, with seed 1

    policy        verdict  recovered  median   p95  worst  abandoned  wasted work
    once          safe           2/2    1.0s  1.0s   1.0s      33.3%        11.1%
    deep reserve  safe           2/2    1.0s  1.0s   1.0s      25.0%        10.0%

    Totals over all trials
    policy        requests  served  abandoned  waiting  attempts  wasted
    once                48      32         16        0        48       4
    deep reserve        48      36         12        0        64       4

    """

  with_tool(() => {
    run = run_study(study, "-n 2")
    expect run.stderr == warning("deep reserve")
    expect run.exit_code == 0 and run.stdout == expected
  })
}

// Policies for a very busy service, by when their counts are too large for a lane. `soon_recovered`
// is too large for a longer run, but needs none.
table Load          | attempts: Int | settings: Str {
  light             | 1             | ""
  soon_recovered    | 2             | `"delay": "1s"`
  in_longer_runs    | 2             | `"delay": "10s"`
  always_and_safe   | 1             | `"budget": { "percent": 200 }`
  always_and_unsafe | 2             | `"delay": "10s", "budget": { "percent": 200 }`
}

// Its policies are named p0, p1 and so on.
fn busy(loads: [Load]) -> StudyFile {
  StudyFile {
    traffic: 20_000_000,
    service: 60_000_000,
    queue_limit: 0,
    outage: ("1s", "1s"),
    timeout: "1s",
    duration: "12s",
    settle: "2s",
    policies: List.filled_by(
      loads.size,
      at => policy("p{at}", loads[at].attempts, loads[at].settings),
    ),
  }
}

// The warnings for the policies that have one of these loads.
fn warnings(loads: [Load], slow: [Load]) -> Text {
  List.filled_by(loads.size, at => if slow.has(loads[at]) { warning("p{at}") } else { "" }).join("")
}

type Loads = List<Load> where 1 <= it.size <= 6

test "each policy that runs plainly has one warning, and no other has any" (loads: Loads)
    with scenarios {
  for_report = warnings(loads, [:always_and_safe, :always_and_unsafe])
  for_why = warnings(loads, [:in_longer_runs])
  with_tool(() => {
    for (options, stderr) in [("-n 2", for_report), ("-n 2 --why", for_report + for_why)] {
      plainly = run_study(busy(loads), "{options} --plain")
      expect plainly.exit_code == 0 and plainly.stderr == ""
      expect run_study(busy(loads), options) == CommandResult { ..plainly, stderr }
    }

    watched = run_study(busy(loads), "--watch p0")
    expect watched.exit_code == 0 and watched.stderr == ""
  })
}

test "--why has no warning for a longer run that no trial needs" with scenarios {
  // With so much noise, each trial fails within its duration even with no outage.
  study = StudyFile { ..busy([:in_longer_runs]), noise_percent: 100, service: 20_000_000 }
  with_tool(() => {
    run = run_study(study, "-n 2 --why")
    expect tables.causes(run.stdout).map(row => row.pick(["policy", "cause", "trials"]))
      == [["p0", "baseline", "2"]]
    expect run.stderr == ""
  })
}

test "a warning is one line, with the whole name as the report shows it" with scenarios {
  (in_file, shown) =
    each((`a\nb\u001b[31m`, "a\u{fffd}b\u{fffd}[31m"), ("x".repeat(2000), "x".repeat(2000)))
  with_tool(() => {
    file = busy([:always_and_safe]).json().replace("p0", in_file)
    expect run_command("- -n 1", input: file).stderr == warning(shown)
  })
}

test "refused requests use up their attempts as quickly as their delays say" with scenarios {
  study = StudyFile {
    traffic: 400,
    service: 5000,
    queue_limit: 0,
    outage: ("2s", "2s"),
    timeout: "1s",
    tick: none,
    duration: "1m",
    policies: [policy("quick", 11, `"delay": "100ms"`), policy("slow", 2, `"delay": "1500ms"`)],
  }

  expected = """
    1 outage for each policy, with seed 1

    policy  verdict  recovered  median   p95  worst  abandoned  wasted work
    quick   safe           1/1    0.0s  0.0s   0.0s       1.7%         0.0%
    slow    safe           1/1    0.0s  0.0s   0.0s       0.8%         0.0%

    Totals over all trials
    policy  requests  served  abandoned  waiting  attempts  wasted
    quick      24000   23600        400        0     30200       0
    slow       24000   23800        200        0     24800       0

    Safe choices for a target of 10.0s
    policy   p95  abandoned
    slow    0.0s       0.8%
    quick   0.0s       1.7%

    """

  expect_target(study, "-n 1", "10s", expected, exit_code: 0)
}

test "the budget grants a tick's refused attempts before its timed-out ones" with scenarios {
  study = StudyFile {
    ..short_queue,
    policies: [policy("budget", 2, `"delay": "3s", "budget": { "percent": 50, "reserve": 0 }`)],
  }

  expected = """
    Trial 1 of budget, with seed 1: outage 4.0s, recovery 1.0s

    until  requests  served  abandoned  waiting  attempts  wasted  backlog
     1.0s         2       0          0        2         2       0        2
     2.0s         2       0          3        1         2       0        2
     3.0s         2       0          1        2         2       0        2
     4.0s         2       0          1        3         2       0        2
     5.0s         2       3          0        2         3       2        0
     6.0s         2       3          0        1         3       0        0
     7.0s         2       3          0        0         3       0        0
     8.0s         2       2          0        0         2       0        0
     9.0s         2       2          0        0         2       0        0
    10.0s         2       2          0        0         2       0        0
    11.0s         2       2          0        0         2       0        0
    12.0s         2       2          0        0         2       0        0

    """

  expect_output(study, "--watch budget --every 1s", expected)
}
