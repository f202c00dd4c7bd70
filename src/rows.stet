// Arithmetic on a row of counts, one for each lane. In a `simd fn`, each of these becomes a few
// vector instructions. Sums wrap instead of being checked, so the caller has to know that they fit.
import masks

pub const lanes = 32

// The ticks whose rolls are made together. A hash is a long chain of slow steps, so it's much
// quicker to work on many at once than to wait for each.
pub const block = 32

// A tick's position in its block.
pub type Place = Int where 0 <= it < block

pub type Counts<T> = [T; lanes]
pub type Row = Counts<u32>
pub type ShortRow = Counts<u16>  // takes half the instructions, or less

pub const zeros: Row = [0; lanes]
pub const short_zeros: ShortRow = [0; lanes]

// What a lane counts one tick's attempts in. Most services' fit in 16 bits.
pub trait Lane: Number {
  const is_short: Bool
  from_wide(count: u32) -> Self
  from_short(count: u16) -> Self
  wide(self) -> u32
  short(self) -> u16
  add(self, other: Self) -> Self
  subtract(self, other: Self) -> Self

  // A sum that's too large for a short lane stays at its largest, so that it can be noticed.
  add_to_check(self, other: Self) -> Self

  // The number below this one that a roll chooses, given the roll's halves.
  scale(self, high: u16, low: u16) -> Self

  // For a count whose top bit is clear.
  quotient(self, divisor: Divisor) -> Self
}

u16 is Lane {
  is_short = true
  inline fn from_wide(count: u32) -> u16 { u16.wrap(count) }
  inline fn from_short(count: u16) -> u16 { count }
  inline fn wide(self) -> u32 { self }
  inline fn short(self) -> u16 { self }
  inline fn add(self, other: u16) -> u16 { self +% other }
  inline fn subtract(self, other: u16) -> u16 { self -% other }
  inline fn add_to_check(self, other: u16) -> u16 { @saturating_add(other) }

  inline fn scale(self, high: u16, low: u16) -> u16 {
    claim result == self * (65_536 * high + low) / (1 << 32)

    (top, middle) = (high_half(self, high), self *% high)
    if middle +% high_half(self, low) < middle { top +% 1 } else { top }
  }

  inline fn quotient(self, divisor: Divisor) -> u16 {
    claim if self < 1 << 15 { result == self / divisor.value }

    proof if self < 1 << 15 {
      reciprocal_divides(self, divisor.value, divisor.short_reciprocal, 1 << 16, 1 << divisor.shift)
    }

    high_half(self, divisor.short_reciprocal) >> divisor.shift
  }
}

u32 is Lane {
  is_short = false
  inline fn from_wide(count: u32) -> u32 { count }
  inline fn from_short(count: u16) -> u32 { count }
  inline fn wide(self) -> u32 { self }
  inline fn short(self) -> u16 { u16.wrap(self) }
  inline fn add(self, other: u32) -> u32 { self +% other }
  inline fn subtract(self, other: u32) -> u32 { self -% other }
  inline fn add_to_check(self, other: u32) -> u32 { self +% other }

  inline fn scale(self, high: u16, low: u16) -> u32 {
    claim result == self * (65_536 * high + low) / (1 << 32)

    high_word(self, (u32(high) << 16) | u32(low))
  }

  inline fn quotient(self, divisor: Divisor) -> u32 {
    claim if self < 1 << 31 { result == self / divisor.value }

    proof if self < 1 << 31 {
      reciprocal_divides(self, divisor.value, divisor.reciprocal, 1 << 32, 1 << divisor.shift)
    }

    high_word(self, divisor.reciprocal) >> divisor.shift
  }
}

// Where a lane's sums wrap.
pub spec fn lane_size<T: Lane>() -> Int {
  if T.is_short { 1 << 16 } else { 1 << 32 }
}

// What a lane holds, if this is added up in it.
pub spec fn wrapped<T: Lane>(count: Int) -> Int { count.floor_mod(lane_size<T>()) }

pub inline fn high_half(a: u16, b: u16) -> u16 { u16((u32(a) * u32(b)) >> 16) }

inline fn high_word(a: u32, b: u32) -> u32 { u32((u64(a) * u64(b)) >> 32) }

pub inline fn empty<T: Lane>() -> Counts<T> {
  zero: T = 0
  [zero; lanes]
}

pub inline fn each_count<T: Lane>(f: fn(Int) -> T) -> Counts<T> {
  claim every lane in 0..lanes { result[lane] == f(lane) }

  var row = empty<T>()
  for lane in 0..lanes { row[lane] = f(lane) }
  row
}

pub inline fn each_lane(f: fn(Int) -> u32) -> Row { each_count<u32>(k => f(k)) }

pub inline fn each_short(f: fn(Int) -> u16) -> ShortRow { each_count<u16>(k => f(k)) }

pub inline fn widen<T: Lane>(row: Counts<T>) -> Row { each_lane(k => row[k].wide()) }

pub inline fn from_short<T: Lane>(row: ShortRow) -> Counts<T> {
  each_count(k => T.from_short(row[k]))
}

pub inline fn from_wide<T: Lane>(row: Row) -> Counts<T> { each_count(k => T.from_wide(row[k])) }

pub inline fn plus<T: Lane>(a: Counts<T>, b: Counts<T>) -> Counts<T> {
  each_count(k => a[k].add(b[k]))
}

pub inline fn minus<T: Lane>(a: Counts<T>, b: Counts<T>) -> Counts<T> {
  each_count(k => a[k].subtract(b[k]))
}

pub inline fn least<T: Lane>(a: Counts<T>, b: Counts<T>) -> Counts<T> {
  each_count(k => min(a[k], b[k]))
}

pub inline fn greatest<T: Lane>(a: Counts<T>, b: Counts<T>) -> Counts<T> {
  each_count(k => max(a[k], b[k]))
}

// How far `a` is above `b`, or 0 if it isn't.
pub inline fn excess<T: Lane>(a: Counts<T>, b: Counts<T>) -> Counts<T> { minus(a, least(a, b)) }

pub inline fn is_zero<T: Lane>(row: Counts<T>) -> Bool {
  claim result == every k in 0..lanes { row[k].wide() == 0 }

  if T.is_short { return masks.bitmask_x32(k => row[k].short() != 0) == 0 }
  masks.bitmask_x16(k => (row[k].wide() | row[k + 16].wide()) != 0) == 0
}

pub inline fn has_zero(row: Row) -> Bool {
  claim result == any k in 0..lanes { row[k] == 0 }

  masks.bitmask_x16(k => min(row[k], row[k + 16]) == 0) != 0
}

// Vectors can't divide integers, so this has the reciprocals to multiply by, which are rounded up.
pub type Divisor {
  pub readonly value: u16,
  shift: Shift,
  reciprocal: u32,        // of 2^(32 + shift)
  short_reciprocal: u16,  // of 2^(16 + shift)

  // These are rows already, since it takes an instruction to fill one with a 16-bit number.
  pub readonly values: ShortRow,
  fraction_high: ShortRow,  // the halves of the reciprocal of 2^32
  fraction_low: ShortRow,
}
  claim 1 << @shift < @value <= 2 << @shift
  claim is_reciprocal(@reciprocal, @value, (1 << 32) * (1 << @shift))
  claim is_reciprocal(@short_reciprocal, @value, (1 << 16) * (1 << @shift))
  claim every k in 0..lanes {
    @values[k] == @value
      and is_reciprocal(65_536 * @fraction_high[k] + @fraction_low[k], @value, 1 << 32)
  }

spec fn is_reciprocal(reciprocal: Int, value: Int, of: Int) -> Bool {
  of <= reciprocal * value < of + value
}

proof fn reciprocal_divides(count: Int, value: Int, reciprocal: Int, word: Int, power: Int) {
  require 0 <= 2 * count < word, 0 < power < value <= 2 * power
  require is_reciprocal(reciprocal, value, word * power)
  claim count * reciprocal / word / power == count / value

  (quotient, error) = (count / value, reciprocal * value - word * power)
  prove count * error < word * power
  prove quotient * (word * power) <= count * reciprocal
  prove count * reciprocal < (quotient + 1) * (word * power)
}

type Shift = Int where 0 <= it < 15

pub fn Divisor.new(value: Int) -> Divisor {
  require 2 <= value <= 1 << 15
  claim result.value == value

  shift = (value - 1).bit_width() - 1
  fraction = (1 << 32).ceil_div(value)
  Divisor {
    value: u16(value),
    shift,
    reciprocal: u32((1 << (32 + shift)).ceil_div(value)),
    short_reciprocal: u16((1 << (16 + shift)).ceil_div(value)),
    values: [u16(value); lanes],
    fraction_high: [u16(fraction >> 16); lanes],
    fraction_low: [u16.wrap(fraction); lanes],
  }
}

// Returns the quotients and remainders of counts whose top bit is clear.
pub inline fn Divisor.divide<T: Lane>(self, row: Counts<T>) -> (Counts<T>, ShortRow) {
  claim every k in 0..lanes {
    if 2 * row[k].wide() < lane_size<T>() {
      result.0[k].wide() == row[k].wide() / @value and result.1[k] == row[k].wide() % @value
    }
  }

  quotients = each_count(k => row[k].quotient(self))
  (quotients, each_short(k => row[k].short() -% quotients[k].short() *% @values[k]))
}

// Divides numbers that are less than the divisor, in 65,536ths. Each answer is a little too large,
// by less than 1 + value / 65,536.
pub inline fn Divisor.fractions(self, row: ShortRow) -> ShortRow {
  claim every k in 0..lanes {
    if row[k] < @value { is_fraction(result[k], row[k], @value, 1) }
  } by {
    scales_up(row[k], @value, @fraction_high[k], @fraction_low[k])
  }

  each_short(k => row[k] *% @fraction_high[k] +% high_half(row[k], @fraction_low[k]) +% 1)
}

// It's `part / whole` in 65,536ths, with the errors of this many answers from `fractions`.
pub spec fn is_fraction(fraction: Int, part: Int, whole: Int, errors: Int) -> Bool {
  opaque

  error = fraction * whole - 65_536 * part
  0 <= error and 65_536 * error <= errors * whole * (65_536 + whole)
}

proof fn scales_up(part: u16, whole: u16, high: u16, low: u16) {
  require part < whole <= 1 << 15, is_reciprocal(65_536 * high + low, whole, 1 << 32)

  spec fraction = part * high + part * low / 65_536 + 1
  claim part *% high +% high_half(part, low) +% 1 == fraction
    and is_fraction(fraction, part, whole, 1)

  // The error has two parts: the reciprocal was rounded up, and so is the product.
  reciprocal = 65_536 * high + low
  (error, rounding) = (reciprocal * whole - (1 << 32), 65_536 * fraction - part * reciprocal)
  prove 65_536 * (fraction * whole - 65_536 * part) == part * error + rounding * whole
}

// The whole part that a fraction stands for.
pub spec fn part_of(fraction: u16, whole: Int) -> Int { fraction * whole / 65_536 }

pub spec fn bit_of(value: Int, bit: Int) -> Int {
  opaque

  require value >= 0, bit >= 0
  claim 0 <= result <= 1

  (value >> bit) & 1
}

// Returns the quotients by 100, for any counts.
pub inline fn hundreds(row: Row) -> Row {
  claim every k in 0..lanes { result[k] == row[k] / 100 }

  each_lane(k => high_word(row[k], 0x51eb_851f) >> 5)
}
