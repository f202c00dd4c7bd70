// Arithmetic on a row of counts, one for each lane. In a `simd fn`, each of these becomes a few
// vector instructions. Sums wrap instead of being checked, so the caller has to know that they fit.
import masks

pub const lanes = 32

// The ticks whose rolls are made together. A hash is a long chain of slow steps, so it's much
// quicker to work on many at once than to wait for each.
pub const block = 32

pub type Row = [u32; lanes]

pub const zeros: Row = [0; lanes]

pub inline fn each_lane(f: fn(Int) -> u32) -> Row {
  var row = zeros
  for lane in 0..lanes { row[lane] = f(lane) }
  row
}

// For numbers that are known to be small. It takes half the instructions that a Row does.
pub type ShortRow = [u16; lanes]

pub const short_zeros: ShortRow = [0; lanes]

pub inline fn each_short(f: fn(Int) -> u16) -> ShortRow {
  var row = short_zeros
  for lane in 0..lanes { row[lane] = f(lane) }
  row
}

pub inline fn shorten(row: Row) -> ShortRow { each_short(k => u16.wrap(row[k])) }

pub inline fn widen(row: ShortRow) -> Row { each_lane(k => u32(row[k])) }

pub inline fn plus(a: Row, b: Row) -> Row { each_lane(k => a[k] +% b[k]) }

pub inline fn minus(a: Row, b: Row) -> Row { each_lane(k => a[k] -% b[k]) }

pub inline fn least(a: Row, b: Row) -> Row { each_lane(k => min(a[k], b[k])) }

// How far `a` is above `b`, or 0 if it isn't.
pub inline fn excess(a: Row, b: Row) -> Row { minus(a, least(a, b)) }

// The top half of each product. It scales a roll to a number below `b`.
pub inline fn high_product(a: Row, b: Row) -> Row {
  each_lane(k => u32((u64(a[k]) * u64(b[k])) >> 32))
}

// Vectors can't divide integers, so this has the reciprocals to multiply by, which are rounded up.
pub type Divisor {
  pub readonly value: u32,
  reciprocal: u32,  // of 2^(32 + shift)
  shift: Shift,
  short_reciprocal: u32,  // of 2^32
}

type Shift = Int where 0 <= it < 31

pub fn Divisor.new(value: u32) -> Divisor {
  require 2 <= value <= 1 << 30

  shift = (value - 1).bit_width() - 1
  Divisor {
    value,
    reciprocal: u32((1 << (32 + shift)).ceil_div(Int(value))),
    shift,
    short_reciprocal: u32((1 << 32).ceil_div(Int(value))),
  }
}

// Returns the quotients and remainders of counts that are below 2^31.
pub inline fn Divisor.divide(self, row: Row) -> (Row, Row) {
  product = high_product(row, [@reciprocal; lanes])
  quotients = each_lane(k => product[k] >> @shift)
  (quotients, each_lane(k => row[k] -% quotients[k] *% @value))
}

// Divides numbers that are less than the divisor, in 65,536ths. Each answer is a little too large,
// by less than 1 + value / 65,536.
pub inline fn Divisor.fractions(self, row: ShortRow) -> ShortRow {
  (high, low) = (u16(@short_reciprocal >> 16), u16.wrap(@short_reciprocal))
  each_short(k => row[k] *% high +% u16((u32(row[k]) * u32(low)) >> 16) +% 1)
}

// Returns the quotients by 100, for any counts.
pub inline fn hundreds(row: Row) -> Row {
  product = high_product(row, [0x51eb_851f; lanes])
  each_lane(k => product[k] >> 5)
}

pub inline fn is_zero(row: Row) -> Bool { masks.bitmask_x16(k => (row[k] | row[k + 16]) != 0) == 0 }

pub inline fn has_zero(row: Row) -> Bool {
  masks.bitmask_x16(k => min(row[k], row[k + 16]) == 0) != 0
}
