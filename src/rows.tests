fn expect_exact<T: Lane>(counts: Counts<T>, divisor: Int) {
  (quotients, remainders) = Divisor.new(divisor).divide(counts)
  for k, count in widen(counts) {
    expect quotients[k].wide() == count / divisor and remainders[k] == count % divisor
  }
}

fn expect_all_exact(row: Row, divisor: Int) {
  expect hundreds(row) == each_lane(k => row[k] / 100)
  expect_exact(each_lane(k => row[k] >> 1), divisor)
  expect_exact(each_short(k => u16.wrap(row[k]) >> 1), divisor)
}

test "dividing a row is exact" (row: Row, divisor: u16) {
  expect_all_exact(row, max(divisor >> 1, 2))
}

test "dividing the largest counts is exact" {
  divisor = each(2, 3, 7, 100, 255, 1024, 1025, 1447, 32_767, 32_768)
  expect_all_exact(each_lane(k => u32.max_value() - u32(3 * k)), divisor)
}

test "a roll scales the same in a short lane as in a wide one" (count: u16, high: u16, low: u16) {
  expect count.scale(high, low) == u32(count).scale(high, low)
}
