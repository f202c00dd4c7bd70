fn expect_exact(row: Row, divisor: u32) {
  expect hundreds(row) == each_lane(k => row[k] / 100)

  counts = each_lane(k => row[k] >> 1)
  expect Divisor.new(divisor).divide(counts)
    == (each_lane(k => counts[k] / divisor), each_lane(k => counts[k] % divisor))
}

test "dividing a row is exact" (row: Row, divisor: u32) { expect_exact(row, max(divisor >> 2, 2)) }

test "dividing the largest counts is exact" {
  divisor: u32 = each(2, 3, 7, 100, 65_536, 65_537, 100_001, 1 << 30)
  expect_exact(each_lane(k => u32.max_value() - u32(3 * k)), divisor)
}
