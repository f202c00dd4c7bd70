test "a share is rounded, but not to nothing or to everything" {
  expect share(1, 3) == "33.3%"
  expect share(2, 3) == "66.7%"
  expect share(0, 5) == "0.0%"
  expect share(5, 5) == "100.0%"
  expect share(1, 1_000_000) == "<0.1%"
  expect share(999_999, 1_000_000) == ">99.9%"
  expect share(0, 0) == "-"
}

test "a recovery time is exact for any tick" {
  expect recovery_time(123, 100ms) == "12.3s"
  expect recovery_time(3, 50ms) == "0.15s"
  expect recovery_time(3, 1ms) == "0.003s"
  expect recovery_time(0, 2s) == "0.0s"
  expect recovery_time(none, 2s) == "never"
}
