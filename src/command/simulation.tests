// How the file's rates, delays and budgets play out in a trial.
import server/scenarios
import /src/main { expect_output, run_study, with_tool }
import ./studies { StudyFile, policy, short_queue }
import ./tables

test "a backlog has to be gone for the whole settling time, at any tick" with scenarios {
  (duration, expected) = each(("300s", "UNSAFE 0/1 never"), ("310s", "safe 1/1 150.0s"))

  // The backlog of 15,000 shrinks by 100 a second, and is gone 300 seconds into the run.
  study = StudyFile {
    traffic: 100,
    service: 200,
    outage: ("150s", "150s"),
    timeout: "200s",
    tick: each("10s", "1s"),
    duration,
    settle: "10s",
  }

  with_tool(() => {
    row = tables.comparison(run_study(study, each("-n 1", "-n 1 --plain")).stdout, "once")
    expect row.pick(["verdict", "recovered", "median"]).join(" ") == expected
  })
}

test "a slowed service keeps its share of its rate, at any tick" with scenarios {
  // It does 1.5 attempts a second during the outage, which is enough for all of the traffic.
  study = StudyFile {
    traffic: 1,
    herd: 3,
    service: 3,
    outage: ("8s", "8s"),
    capacity_percent: 50,
    timeout: "3s",
    tick: each("100ms", "1ms"),
    duration: "9s",
    settle: "0s",
  }

  with_tool(() => {
    row = tables.totals(run_study(study, "-n 1").stdout, "once")
    expect row.pick(["requests", "served", "attempts"]) == ["12", "12", "12"]
    expect row.pick(["abandoned", "waiting", "wasted"]) == ["0", "0", "0"]
  })
}

test "the budget grants a tick's refused attempts before its timed-out ones" with scenarios {
  study = StudyFile {
    ..short_queue,
    policies: [policy("budget", 2, `"delay": "3s", "budget": { "percent": 50, "reserve": 0 }`)],
  }

  expected = """
    Trial 1 of budget, with seed 1: outage 4.0s, recovery 1.0s

    until  requests  served  abandoned  waiting  attempts  wasted  backlog
     1.0s         2       0          0        2         2       0        2
     2.0s         2       0          3        1         2       0        2
     3.0s         2       0          1        2         2       0        2
     4.0s         2       0          1        3         2       0        2
     5.0s         2       3          0        2         3       2        0
     6.0s         2       3          0        1         3       0        0
     7.0s         2       3          0        0         3       0        0
     8.0s         2       2          0        0         2       0        0
     9.0s         2       2          0        0         2       0        0
    10.0s         2       2          0        0         2       0        0
    11.0s         2       2          0        0         2       0        0
    12.0s         2       2          0        0         2       0        0

    """

  expect_output(study, "--watch budget --every 1s", expected)
}
