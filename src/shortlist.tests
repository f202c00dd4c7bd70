import ./scenario { Count, Outcome }

// A policy whose trials take these times, and each abandon this many requests.
fn policy(times: [Ticks?], abandoned: Count = 0) -> Summary {
  summary.summarize(times.map(recovery => Outcome {
    requests: abandoned,
    served: 0,
    abandoned,
    waiting: 0,
    attempts: abandoned,
    wasted: 0,
    recovery,
  }))
}

// Of 100 trials, the unlucky ones take `time` and the rest take 5 ticks.
fn mostly_quick(unlucky: Int, time: Ticks?) -> Summary {
  policy(List.filled_by(100, trial => if trial < unlucky { time } else { 5 }))
}

fn chosen(summaries: [Summary], target: Ticks) -> List<Int> {
  choose(summaries, target).map(choice => choice.policy)
}

test "a p95 equal to the target is quick enough" {
  expect choose([policy([7], 3)], 7) == [Choice { policy: 0, p95: 7, abandoned: 3 }]
  expect chosen([policy([7])], 6) == []
}

test "up to one trial in twenty may be slower than the target" {
  expect chosen([mostly_quick(5, 900), mostly_quick(6, 900)], 5) == [0]
}

test "a policy that failed any trial is left out, whatever its p95" {
  expect mostly_quick(5, none).recovery_percentile(95) == 5
  expect chosen([mostly_quick(each(1, 5, 6, 100), none)], each(5, 100_000)) == []
}

test "the fewest abandoned come first, then the lower p95, then the file's order" {
  summaries = [policy([1], 9), policy([4], 2), policy([3], 2), policy([4], 2), policy([5], 1)]
  expect chosen(summaries, 5) == [4, 2, 1, 3, 0]
}

test "counts that are larger than an Int are ranked exactly" {
  most = Int.max_value()
  expect chosen([policy([1, 1], most), policy([2, 2], most - 1), policy([3, 3], 1)], 3) == [2, 1, 0]
}
