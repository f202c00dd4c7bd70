// --why, which gives each failed trial a cause.
import server/scenarios { CommandResult }
import /src/main { run_study, with_tool }
import ./studies { StudyFile, noisy, policy }

// Either engine gives this with --why, and the part above the causes without it.
fn expect_why(study: StudyFile, usual_options: Str, expected: Str) {
  options = "{usual_options}{each("", " --plain")}"
  with_tool(() => {
    expect run_study(study, "{options} --why") == CommandResult { stdout: expected }

    usual = run_study(study, options).stdout
    added = expected.strip_prefix(usual) else panic("--why changed the report")
    expect added.starts_with("\nWhy trials failed") or added == "\nNo trial failed\n"
  })
}

test "--why tells slow policies from stuck ones, and both are unsafe" with scenarios {
  expected = """
    20 outages for each policy, with seed 1

    policy   verdict  recovered  median    p95  worst  abandoned  wasted work
    once     UNSAFE        9/20   never  never  never      64.4%        63.8%
    eager    UNSAFE        0/20   never  never  never      91.4%        99.9%
    patient  UNSAFE        9/20   never  never  never       0.0%         0.0%
    budget   UNSAFE        9/20   never  never  never      68.7%        69.7%

    Totals over all trials
    policy   requests  served  abandoned  waiting  attempts  wasted
    once         7147    2498       4600       49      7147    4400
    eager        7147      12       6533      602     20698    8398
    patient      7147    6898          0      249      7147       0
    budget       7147    2158       4910       79      7743    4969

    Why trials failed (a longer run is 600.0s)
    policy   cause  trials  shortest  longest  recovery  watch
    once     slow       11     20.0s    30.0s     45.0s      6
    eager    stuck      20      2.0s    30.0s         -     17
    patient  slow       11     20.0s    30.0s     45.0s      6
    budget   slow       11     20.0s    30.0s     58.0s      6

    """

  expect_why(noisy, "-n 20", expected)
}

test "--why finds the trials that fail with no outage, and leaves out a safe policy"
    with scenarios {
  study = StudyFile {
    traffic: 8,
    noise_percent: 50,
    herd: 30,
    service: 10,
    queue_limit: 4,
    outage: ("2s", "20s"),
    timeout: "3s",
    duration: "40s",
    policies: [
      policy("once", 1),
      policy("backoff", 4, `"delay": "5s", "growth": 2, "jitter": "equal"`),
    ],
  }

  expected = """
    12 outages for each policy, with seed 5

    policy   verdict  recovered  median    p95  worst  abandoned  wasted work
    once     safe         12/12    3.0s  24.0s  24.0s      33.1%         1.7%
    backoff  UNSAFE        0/12   never  never  never       8.4%         1.4%

    Totals over all trials
    policy   requests  served  abandoned  waiting  attempts  wasted
    once         4157    2783       1374        0      4157      48
    backoff      4157    3410        351      396      8655      48

    Why trials failed (a longer run is 400.0s)
    policy   cause     trials  shortest  longest  recovery  watch
    backoff  baseline       1      5.0s     5.0s         -     11
    backoff  slow          11      4.0s    20.0s    370.0s      2

    """

  expect_why(study, "-n 12 --seed 5", expected)
}

test "a longer run stops at 100,000 ticks" with scenarios {
  study = StudyFile {
    traffic: 900,
    service: 1000,
    outage: ("7s", "12s"),
    timeout: "2ms",
    tick: "1ms",
    duration: "50s",
    settle: "1s",
  }

  expected = """
    6 outages for each policy, with seed 1

    policy  verdict  recovered  median    p95  worst  abandoned  wasted work
    once    UNSAFE         0/6   never  never  never     >99.9%       100.0%

    Totals over all trials
    policy  requests  served  abandoned  waiting  attempts  wasted
    once      270000       0     269994        6    270000  239136

    Why trials failed (a longer run is 100.000s)
    policy  cause  trials  shortest  longest  recovery  watch
    once    slow        2    7.419s   8.483s   76.338s      5
    once    stuck       4   10.310s  11.970s         -      6

    """

  expect_why(study, "-n 6", expected)
}

test "--why says so if no trial failed" with scenarios {
  study = StudyFile {
    traffic: 2,
    service: 10,
    outage: ("1s", "5s"),
    duration: "30s",
    policies: [policy("twice", 2, `"delay": "1s"`)],
  }

  expected = """
    3 outages for each policy, with seed 1

    policy  verdict  recovered  median   p95  worst  abandoned  wasted work
    twice   safe           3/3    3.0s  3.0s   3.0s       4.4%        14.9%

    Totals over all trials
    policy  requests  served  abandoned  waiting  attempts  wasted
    twice        180     172          8        0       202      30

    No trial failed

    """

  expect_why(study, "-n 3", expected)
}
