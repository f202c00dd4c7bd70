// How far noise moves the traffic.
import server/scenarios
import /src/main { expect_output }
import ./studies { StudyFile }

test "a little noise doesn't make a small service unsafe" with scenarios {
  study = StudyFile {
    traffic: 8,
    noise_percent: 1,
    service: 10,
    outage: ("2s", "10s"),
    timeout: "1s",
    tick: none,
  }

  expected = """
    100 outages for each policy, with seed 1

    policy  verdict  recovered  median    p95  worst  abandoned  wasted work
    once    safe       100/100   27.2s  38.4s  40.2s       9.0%         9.0%

    Totals over all trials
    policy  requests  served  abandoned  waiting  attempts  wasted
    once      239992  218475      21481       36    239992   21481

    Safe choices for a target of 60.0s
    policy    p95  abandoned
    once    38.4s       9.0%

    """

  expect_output(study, "-n 100 --target 1m", expected)
}

test "a tick only varies once the noise has added up to a whole request" with scenarios {
  study = StudyFile {
    traffic: 5,
    noise_percent: 8,
    service: 10,
    outage: ("0s", "0s"),
    duration: "15s",
    settle: "2s",
  }

  expected = """
    Trial 1 of once, with seed 1: outage 0.0s, recovery 1.0s

    until  requests  served  abandoned  waiting  attempts  wasted  backlog
     1.0s         5       5          0        0         5       0        0
     2.0s         5       5          0        0         5       0        0
     3.0s         4       4          0        0         4       0        0
     4.0s         5       5          0        0         5       0        0
     5.0s         4       4          0        0         4       0        0
     6.0s         5       5          0        0         5       0        0
     7.0s         5       5          0        0         5       0        0
     8.0s         5       5          0        0         5       0        0
     9.0s         5       5          0        0         5       0        0
    10.0s         6       6          0        0         6       0        0
    11.0s         5       5          0        0         5       0        0
    12.0s         5       5          0        0         5       0        0
    13.0s         6       6          0        0         6       0        0
    14.0s         5       5          0        0         5       0        0
    15.0s         6       6          0        0         6       0        0

    """

  expect_output(study, "--watch once --every 1s", expected)
}
