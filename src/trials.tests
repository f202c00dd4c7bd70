import ./samples

test "a trial doesn't depend on the engine, or on how many others there are" {
  (scenario, policy) = samples.sample(each(1, 2, 3))
  count = each(1, 15, 16, 17, 31, 32, 33)
  expect run(scenario, policy, 7, count, :vector) == run(scenario, policy, 7, 40, :plain)[..count]
}
