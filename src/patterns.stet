// A table of the ticks that get an extra retry, for a jitter window of one width.
//
// That depends on the remainder and the phase. But the phase only rotates a remainder's pattern, so
// the table has one string of bits for each remainder, which repeats for long enough to be read
// from any starting place. It's there eight times, so that every place begins a byte in one of
// them.
import hint
import ./rows { Row, ShortRow, each_lane, lanes }

// The widest window whose rotations can be found in 32 bits. Its table takes 4 MB.
pub const most_width = 1448

// A pattern may be read from up to this many ticks into its window, for a whole width.
pub const most_skipped = 32

// A reader may take this many bytes more than it needs.
pub const padding = 72

pub type Width = Int where 1 <= it <= most_width

pub type Patterns {
  pub readonly width: Width,
  pub readonly bytes: List<u8>,
  copy_size: Size,
  rotations: List<u32>,  // by remainder
}

fn string_bits(width: Width) -> Int { 2 * width + most_skipped }

pub fn Patterns.new(width: Width) -> Patterns {
  copy_size = (width * string_bits(width)).ceil_div(8) + padding
  var bytes = List.filled(8 * copy_size, u8(0))
  for remainder in 1..width {
    var carried = 0
    for bit in remainder * string_bits(width)..(remainder + 1) * string_bits(width) {
      carried += remainder
      is_extra = carried >= width
      carried -= width * Int(is_extra)
      bytes[bit >> 3] |= u8(Int(is_extra)) << (bit & 7)
    }
  }

  for shift in 1..8 {
    at = shift * copy_size
    shift_down(bytes[..at][..copy_size], edit bytes[at..][..copy_size], shift)
  }

  rotations = List.filled_by(width, remainder => rotation(remainder, width))
  Patterns { width, bytes, copy_size, rotations }
}

simd fn shift_down(from: [u8], edit to: [u8], bits: Int) {
  require from.size == to.size, 1 <= bits < 8

  for at in 1..from.size {
    to[at - 1] = u8.wrap((u16(from[at]) << 8 | u16(from[at - 1])) >> bits)
  }
}

// A pattern repeats with the period of remainder / width in its lowest terms. To raise its phase by
// one in those terms is to start `inverse` ticks later. This has the period in its low 11 bits, and
// as a whole is inverse / period in 32 bits, rounded up.
fn rotation(remainder: Int, width: Width) -> u32 {
  common = remainder.gcd(width)
  period = width / common
  fraction = (inverse(remainder / common, period) << 32).ceil_div(period)
  u32(fraction + (period - fraction).floor_mod(1 << 11))
}

// The number that gives 1 when it's multiplied by `value`, by the extended Euclidean algorithm.
fn inverse(value: Int, modulus: Int) -> Int {
  var a = modulus, b = value, times_a = 0, times_b = 1
  while b > 0 {
    (a, b, times_a, times_b) = (b, a % b, times_b, times_a - a / b * times_b)
  }

  times_a.floor_mod(modulus)
}

pub fn Patterns.look_up(self, remainders: [ShortRow], edit rotations: [Row]) {
  require rotations.size == remainders.size

  hint.no_inline()

  table = @rotations[..]
  for at, row in remainders {
    for k in 0..lanes { rotations[at][k] = table[row[k]] }
  }
}

// The byte at which each lane's pattern goes on, after its first `skipped` ticks. `phases` are in
// 65,536ths of the width.
pub inline fn Patterns.starts(
  self,
  remainders: ShortRow,
  rotations: Row,
  phases: ShortRow,
  skipped: u32,
) -> Row {
  (stride, copy_size) = (u32(string_bits(@width)), u32(@copy_size))
  each_lane(k => {
    period = rotations[k] & 2047
    phase = (u32(phases[k]) *% period) >> 16
    rotated = ((((phase *% rotations[k]) >> 11) +% 1) *% period) >> 21
    bit = u32(remainders[k]) *% stride +% rotated +% skipped
    (bit & 7) *% copy_size +% (bit >> 3)
  })
}
