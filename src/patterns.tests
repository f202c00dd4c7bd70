import ./rows { Divisor, from_wide, zeros }

// Compares some of the ticks of a pattern with the formula that the plain run uses.
fn expect_pattern(table: Patterns, remainder: Int, first_phase: Int, slots: [Int]) {
  width = table.width
  remainders = [u16(remainder); lanes]
  phases = each_lane(k => u32((first_phase + k) % width))
  var rotations = [zeros]
  table.look_up([remainders], edit rotations)
  fractions = Divisor.new(width).fractions(from_wide<u16>(phases))
  for k, start in table.starts(remainders, rotations[0], fractions) {
    for slot in slots {
      carried = (remainder * slot + phases[k]) % width
      bit = (table.bytes[start + slot / 8] >> (slot % 8)) & 1
      expect (bit == 1) == (carried + remainder >= width)
    }
  }
}

test "a small table has every pattern, from every phase" {
  width = each(2, 7, 24, 28, 30, 31, 32)
  table = Patterns.new(width)
  for remainder in 0..width {
    expect_pattern(table, remainder, 0, List.filled_by(width, slot => slot))
  }
}

test "the largest tables find the rotations that need the most precision" {
  width = each(most_width - 1, most_width)  // The first is prime.
  table = Patterns.new(width)
  for remainder in 0..width {
    expect_pattern(table, remainder, width - 16, [0, 1, width / 2, width - 1])
  }
}
