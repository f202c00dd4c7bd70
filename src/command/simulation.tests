// How the file's rates, delays and budgets play out in a trial.
import server/scenarios { CommandResult }
import /src/main { expect_output, run_study, with_tool }
import ./studies { StudyFile, policy, short_queue }
import ./tables

test "a backlog has to be gone for the whole settling time, at any tick" with scenarios {
  (duration, expected) = each(("300s", "UNSAFE 0/1 never"), ("310s", "safe 1/1 150.0s"))

  // The backlog of 15,000 shrinks by 100 a second, and is gone 300 seconds into the run.
  study = StudyFile {
    traffic: 100,
    service: 200,
    outage: ("150s", "150s"),
    timeout: "200s",
    tick: each("10s", "1s"),
    duration,
    settle: "10s",
  }

  with_tool(() => {
    row = tables.comparison(run_study(study, each("-n 1", "-n 1 --plain")).stdout, "once")
    expect row.pick(["verdict", "recovered", "median"]).join(" ") == expected
  })
}

test "a slowed service keeps its share of its rate, at any tick" with scenarios {
  // It does 1.5 attempts a second during the outage, which is enough for all of the traffic.
  study = StudyFile {
    traffic: 1,
    herd: 3,
    service: 3,
    outage: ("8s", "8s"),
    capacity_percent: 50,
    timeout: "3s",
    tick: each("100ms", "1ms"),
    duration: "9s",
    settle: "0s",
  }

  with_tool(() => {
    row = tables.totals(run_study(study, "-n 1").stdout, "once")
    expect row.pick(["requests", "served", "attempts"]) == ["12", "12", "12"]
    expect row.pick(["abandoned", "waiting", "wasted"]) == ["0", "0", "0"]
  })
}

test "the budget grants a tick's refused attempts before its timed-out ones" with scenarios {
  study = StudyFile {
    ..short_queue,
    policies: [policy("budget", 2, `"delay": "3s", "budget": { "percent": 50, "reserve": 0 }`)],
  }

  expected = """
    Trial 1 of budget, with seed 1: outage 4.0s, recovery 1.0s

    until  requests  served  abandoned  waiting  attempts  wasted  backlog
     1.0s         2       0          0        2         2       0        2
     2.0s         2       0          3        1         2       0        2
     3.0s         2       0          1        2         2       0        2
     4.0s         2       0          1        3         2       0        2
     5.0s         2       3          0        2         3       2        0
     6.0s         2       3          0        1         3       0        0
     7.0s         2       3          0        0         3       0        0
     8.0s         2       2          0        0         2       0        0
     9.0s         2       2          0        0         2       0        0
    10.0s         2       2          0        0         2       0        0
    11.0s         2       2          0        0         2       0        0
    12.0s         2       2          0        0         2       0        0

    """

  expect_output(study, "--watch budget --every 1s", expected)
}

test "a herd meets a slowed service, and a policy's own timeout outlasts it" with scenarios {
  study = StudyFile {
    traffic: 30,
    herd: 200,
    service: 50,
    queue_limit: 120,
    outage: ("3s", "12s"),
    capacity_percent: 35,
    tick: none,
    duration: "1m",
    policies: [
      policy("once", 1),
      policy("eager", 3),
      policy("patient", 2, `"delay": "5s", "timeout": "10s"`),
    ],
  }

  expected = """
    5 outages for each policy, with seed 1

    policy   verdict  recovered  median    p95  worst  abandoned  wasted work
    once     safe           5/5    6.0s   6.0s   6.0s      22.9%        14.9%
    eager    UNSAFE         0/5   never  never  never      93.2%        98.7%
    patient  safe           5/5   10.5s  10.6s  10.6s       5.3%         0.0%

    Totals over all trials
    policy   requests  served  abandoned  waiting  attempts  wasted
    once        10000    7715       2285        0     10000    1346
    eager       10000     175       9324      501     29072   13426
    patient     10000    9474        526        0     11055       0

    """

  expect_output(study, "-n 5", expected)
}

test "delays that grow by a fraction are rounded up, and stop at their maximum" with scenarios {
  study = StudyFile {
    traffic: 0,
    herd: 5,
    service: 10,
    queue_limit: 0,
    outage: ("12s", "12s"),
    timeout: "1s",
    duration: "18s",
    settle: "0s",
    policies: [policy("grows slowly", 6, `"delay": "1s", "growth": 1.5, "max_delay": "4s"`)],
  }

  expected = """
    Trial 1 of grows slowly, with seed 1: outage 12.0s, recovery 0.0s

    until  requests  served  abandoned  waiting  attempts  wasted  backlog
     1.0s         5       0          0        5         5       0        0
     2.0s         0       0          0        5         5       0        0
     3.0s         0       0          0        5         0       0        0
     4.0s         0       0          0        5         5       0        0
     5.0s         0       0          0        5         0       0        0
     6.0s         0       0          0        5         0       0        0
     7.0s         0       0          0        5         5       0        0
     8.0s         0       0          0        5         0       0        0
     9.0s         0       0          0        5         0       0        0
    10.0s         0       0          0        5         0       0        0
    11.0s         0       0          0        5         5       0        0
    12.0s         0       0          0        5         0       0        0
    13.0s         0       0          0        5         0       0        0
    14.0s         0       0          0        5         0       0        0
    15.0s         0       5          0        0         5       0        0
    16.0s         0       0          0        0         0       0        0
    17.0s         0       0          0        0         0       0        0
    18.0s         0       0          0        0         0       0        0

    """

  // The name is asked for with a no-break space.
  expect_output(study, "--watch grows\u{a0}slowly --every 1s", expected)
}

test "a storm with no queue limit never ends, with the largest seed" with scenarios {
  study = StudyFile {
    traffic: 10,
    noise_percent: 20,
    service: 15,
    outage: ("30s", "50s"),
    duration: "10m",
    policies: [
      policy("once", 1),
      policy("storm", 4, `"delay": "3s", "growth": 2, "jitter": "equal"`),
    ],
  }

  expected = """
    33 outages for each policy, with seed 18446744073709551615

    policy  verdict  recovered  median    p95   worst  abandoned  wasted work
    once    safe         33/33   74.0s  99.0s  100.0s      18.1%        18.1%
    storm   UNSAFE        0/33   never  never   never      96.2%       100.0%

    Totals over all trials
    policy  requests  served  abandoned  waiting  attempts  wasted
    once      197972  162123      35849        0    197972   35849
    storm     197972       0     190391     7581    779529  278400

    """

  expect_output(study, "-n 33 --seed 18446744073709551615", expected)
}

test "wide and vast jitter windows end a storm that a narrow one doesn't" with scenarios {
  study = StudyFile {
    traffic: 20,
    service: 50,
    queue_limit: 80,
    outage: ("10s", "20s"),
    timeout: "1s",
    tick: none,
    duration: "4m",
    policies: [
      policy("narrow", 3, `"delay": "5s", "jitter": "full"`),
      policy("wide", 3, `"delay": "30s", "jitter": "full"`),
      policy("vast", 3, `"delay": "200s", "jitter": "full"`),
    ],
  }

  expected = """
    33 outages for each policy, with seed 1

    policy  verdict  recovered  median    p95  worst  abandoned  wasted work
    narrow  UNSAFE        0/33   never  never  never      96.9%       100.0%
    wide    safe         33/33    5.4s   8.5s   9.3s       0.4%         3.0%
    vast    safe         33/33    2.9s   3.0s   3.1s      <0.1%         2.1%

    Totals over all trials
    policy  requests  served  abandoned  waiting  attempts  wasted
    narrow    158400       0     153512     4888    468563  370185
    wide      158400  157713        687        0    173458    4833
    vast      158400  158387         13        0    169927    3457

    """

  with_tool(() => {
    expect run_study(study, "-n 33") == CommandResult { stdout: expected }
  })
}
