import ./scenario { Outcome }

test "a share is rounded, but not to nothing or to everything" {
  expect share(1, 3) == "33.3%"
  expect share(2, 3) == "66.7%"
  expect share(0, 5) == "0.0%"
  expect share(5, 5) == "100.0%"
  expect share(1, 1_000_000) == "<0.1%"
  expect share(999_999, 1_000_000) == ">99.9%"
  expect share(0, 0) == "-"
}

test "a recovery time is exact for any tick" {
  expect recovery_time(123, 100ms) == "12.3s"
  expect recovery_time(3, 50ms) == "0.15s"
  expect recovery_time(3, 1ms) == "0.003s"
  expect recovery_time(0, 2s) == "0.0s"
  expect recovery_time(none, 2s) == "never"
}

test "each column has its own figure" {
  // The trials take from 1 to 200 seconds to recover.
  outcomes = List.filled_by(200, trial => Outcome {
    requests: 10,
    served: 6,
    abandoned: 3,
    waiting: 1,
    attempts: 17,
    wasted: 2,
    recovery: trial + 1,
  })

  entry = Entry { name: "p", summary: summary.summarize(outcomes) }
  expect comparison_row(entry, 1s)
    == ["p", "safe", "200/200", "100.0s", "190.0s", "200.0s", "30.0%", "25.0%"]
  expect totals_row(entry) == ["p", "2000", "1200", "600", "200", "3400", "400"]
}
