fn trial(recovery: Ticks?) -> Outcome {
  Outcome { requests: 10, served: 7, abandoned: 2, waiting: 1, attempts: 15, wasted: 4, recovery }
}

test "one failure in a thousand trials is unsafe" {
  var outcomes = List.filled(1000, trial(5))
  expect summarize(outcomes).verdict == :safe

  outcomes[each(0, 500, 999)] = trial(none)
  expect summarize(outcomes).verdict == :unsafe
  expect summarize(outcomes).recovered() == 999
}

test "trials that never recovered count as the slowest" {
  summary = summarize([trial(30), trial(none), trial(10), trial(20)])
  expect summary.recovery_percentile(50) == 20
  expect summary.recovery_percentile(75) == 30
  expect summary.recovery_percentile(76) is none
  expect summary.recovery_percentile(100) is none
}

test "a single trial is every percentile" {
  expect summarize([trial(7)]).recovery_percentile(each(1, 50, 100)) == 7
}

test "the counts are added up" {
  expect summarize([trial(1), trial(none)]).totals
    == Totals { requests: 20, served: 14, abandoned: 4, waiting: 2, attempts: 30, wasted: 8 }
}

test "totals can be larger than an Int" {
  most = Int.max_value()
  large = Outcome { ..trial(1), requests: most, served: most, abandoned: 0, waiting: 0 }
  expect summarize([large, large]).totals.served == 2 * i128(most)
}

test "trials that took as long as each other all count toward a percentile" {
  summary = summarize([trial(9), trial(5), trial(5), trial(5)])
  expect summary.recovery_percentile(75) == 5
  expect summary.recovery_percentile(76) == 9
}

test "two batches combine to the summary of all their trials" (
  first: List<u8?>,
  second: List<u8?>,
) {
  one = [trial(3)] + first.map(time => trial(time.map(ticks => ticks % 8)))
  other = [trial(4)] + second.map(time => trial(time.map(ticks => ticks % 8)))
  expect combine([summarize(one), summarize(other)]) == summarize(one + other)
}
