// A table of the ticks that get an extra retry, for a jitter window of one width.
//
// That depends on the remainder and the phase. But the phase only rotates a remainder's pattern, so
// the table has a string of bits in which the pattern repeats until every rotation has begun a
// byte. If the width is even, one string can't reach them all, and a remainder has up to eight.
import ./rows { Row, ShortRow, each_lane, each_short, high_half, lanes, short_zeros }

// The widest window whose rotations can be found in the bits that `rotation` has for them.
pub const most_width = 1400

// A reader may take this many bytes more than it needs.
const padding = 64

pub type Width = Int where 2 <= it <= most_width

pub type Patterns {
  pub readonly width: Width,
  pub readonly bytes: List<u8>,
  strings: u16,  // for each remainder
  string_size: u32,
  rotations: List<u32>,  // by remainder
}

// A whole width can be read from any of its starting places.
fn string_size(width: Width) -> Int { width / width.gcd(8) + width.ceil_div(8) }

// In bytes.
pub fn table_size(width: Width) -> Int { width * width.gcd(8) * string_size(width) + padding }

pub fn Patterns.new(width: Width) -> Patterns {
  (strings, size) = (width.gcd(8), string_size(width))
  var bytes = List.filled(table_size(width), u8(0))
  for remainder in 0..width {
    // The phases at which a string's bytes begin are this far apart.
    gap = width.gcd(8 * remainder)
    for string in 0..strings {
      at = (remainder * strings + string) * size
      write_string(
        edit bytes[at..][..size.round_up(lanes)],
        width,
        remainder,
        string * gap / strings,
      )
    }
  }

  rotations = List.filled_by(width, remainder => rotation(remainder, width))
  Patterns { width, bytes, strings: u16(strings), string_size: u32(size), rotations }
}

// Each lane makes one byte at a time.
simd fn write_string(edit bytes: [u8], width: Width, remainder: Int, phase: Int) {
  var carried = short_zeros, next = phase
  byte_step = 8 * remainder % width
  for edit start in carried {
    start = u16(next)
    next += if next + byte_step < width { byte_step } else { byte_step - width }
  }

  (step, leap) = (u16(remainder), u16((lanes - 1) * byte_step % width))
  for at in 0..bytes.size by lanes {
    var bits = short_zeros
    for bit in 0..8 {
      bits = each_short(k => if carried[k] +% step >= u16(width) {
        bits[k] | (u16(1) << bit)
      } else {
        bits[k]
      })

      carried = add_around(carried, step, u16(width))
    }

    edit part = bytes[at..at + lanes]
    for k in 0..lanes { part[k] = u8.wrap(bits[k]) }
    carried = add_around(carried, leap, u16(width))
  }
}

// Where the difference wraps below zero it's huge, so the smaller of the two is the remainder.
inline fn add_around(row: ShortRow, step: u16, width: u16) -> ShortRow {
  each_short(k => min(row[k] +% step, row[k] +% step -% width))
}

// A string repeats after `period` bytes, and the next higher phase in it is `inverse` bytes on.
// This has the period in its low 11 bits, and as a whole is inverse / period in 32 bits, rounded
// up.
fn rotation(remainder: Int, width: Width) -> u32 {
  gap = width.gcd(8 * remainder)
  period = width / gap
  fraction = (inverse(8 * remainder / gap, period) << 32).ceil_div(period)
  u32(fraction + (period - fraction).floor_mod(1 << 11))
}

// The number that gives 1 when it's multiplied by `value`, by the extended Euclidean algorithm.
fn inverse(value: Int, modulus: Int) -> Int {
  var a = modulus, b = value, times_a = 0, times_b = 1
  while b > 0 {
    (a, b, times_a, times_b) = (b, a % b, times_b, times_a - a / b * times_b)
  }

  times_a.floor_mod(modulus)
}

pub fn Patterns.look_up(self, remainders: [ShortRow], edit rotations: [Row]) {
  require rotations.size == remainders.size

  table = @rotations[..]
  for at, row in remainders {
    for k in 0..lanes { rotations[at][k] = table[row[k]] }
  }
}

// The byte at which each lane's pattern begins. `phases` are in 65,536ths of the width.
pub inline fn Patterns.starts(self, remainders: ShortRow, rotations: Row, phases: ShortRow) -> Row {
  (high, low) = (each_short(k => u16(rotations[k] >> 16)), each_short(k => u16.wrap(rotations[k])))
  periods = each_short(k => low[k] & 2047)

  // The whole part of phase * period is the gaps to go along a string. The rest chooses the string.
  gaps = each_short(k => high_half(phases[k], periods[k]))
  strings =
    each_short(k => remainders[k] *% @strings +% high_half(phases[k] *% periods[k], @strings))
  along =
    each_short(k => high_half(gaps[k] *% high[k] +% high_half(gaps[k], low[k]) +% 1, periods[k]))
  each_lane(k => u32(strings[k]) *% @string_size +% u32(along[k]))
}
