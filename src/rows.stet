// Arithmetic on a row of counts, one for each lane. In a `simd fn`, each of these becomes a few
// vector instructions. Sums wrap instead of being checked, so the caller has to know that they fit.

pub const lanes = 16

pub type Row = [u32; lanes]

pub const zeros: Row = [0; lanes]

pub inline fn each_lane(f: fn(Int) -> u32) -> Row {
  var row = zeros
  for lane in 0..lanes { row[lane] = f(lane) }
  row
}

pub inline fn plus(a: Row, b: Row) -> Row { each_lane(k => a[k] +% b[k]) }

pub inline fn minus(a: Row, b: Row) -> Row { each_lane(k => a[k] -% b[k]) }

pub inline fn least(a: Row, b: Row) -> Row { each_lane(k => min(a[k], b[k])) }

// How far `a` is above `b`, or 0 if it isn't.
pub inline fn excess(a: Row, b: Row) -> Row { minus(a, least(a, b)) }

// The top half of each product. It scales a roll to a number below `b`.
pub inline fn high_product(a: Row, b: Row) -> Row {
  each_lane(k => u32((u64(a[k]) * u64(b[k])) >> 32))
}

// Returns the quotients and remainders. Vectors can't divide integers, so this multiplies by the
// reciprocal, which gives the quotient or one less.
pub inline fn divide(row: Row, divisor: u32) -> (Row, Row) {
  require divisor > 0

  guess = high_product(row, [u32.max_value() / divisor; lanes])
  rest = each_lane(k => row[k] -% guess[k] *% divisor)
  (
    each_lane(k => if rest[k] >= divisor { guess[k] +% 1 } else { guess[k] }),
    each_lane(k => if rest[k] >= divisor { rest[k] -% divisor } else { rest[k] }),
  )
}

pub inline fn is_zero(row: Row) -> Bool {
  var bits: u32 = 0
  for count in row { bits |= count }
  bits == 0
}

test "dividing a row is exact" (row: Row, divisor: u32) {
  if divisor == 0 { return }

  (quotients, remainders) = divide(row, divisor)
  for k in 0..lanes {
    expect (quotients[k], remainders[k]) == (row[k] / divisor, row[k] % divisor)
  }
}

test "dividing the largest counts is exact" {
  divisor: u32 = each(1, 2, 3, 100, 65_536, 100_001, u32.max_value())
  row = each_lane(k => u32.max_value() - u32(k))
  expect divide(row, divisor)
    == (each_lane(k => row[k] / divisor), each_lane(k => row[k] % divisor))
}
