// A table of the ticks that get an extra retry, for a jitter window of one width.
//
// That depends on the remainder and the phase. But the phase only rotates a remainder's pattern, so
// the table has a string of bits in which the pattern repeats until every rotation has begun a
// byte. If the width is even, one string can't reach them all, and a remainder has up to eight.
import ./rows {
  Row, ShortRow, bit_of, each_lane, each_short, high_half, lanes, part_of, short_zeros,
}
import ./shares { carried_to, carries_on, carries_once, extra, remainder_is }

part proofs/patterns

// The widest window whose rotations can be found in the bits that `rotation` has for them.
pub const most_width = 1400

// A reader may take this many bytes more than it needs.
const padding = 64

pub type Width = Int where 2 <= it <= most_width

pub type Patterns {
  pub readonly width: Width,
  pub readonly bytes: List<u8>,
  strings: u16,  // for each remainder
  string_size: u32,
  rotations: List<u32>,  // by remainder
}
  claim @is_complete()

// A bit of the string that begins at this byte.
pub spec fn bit_at(bytes: [u8], start: Int, bit: Int) -> Int {
  bit_of(bytes.get(start + bit / 8) else 0, bit.floor_mod(8))
}

pub spec fn Patterns.has_pattern(self, start: Int, remainder: Int, phase: Int) -> Bool {
  opaque

  every slot in 0..@width {
    bit_at(@bytes, start, slot) == extra(slot, remainder, phase, @width)
  }
}

// A whole width can be read from any of its starting places.
fn string_size(width: Width) -> Int { width / width.gcd(8) + width.ceil_div(8) }

// In bytes.
pub fn table_size(width: Width) -> Int { width * width.gcd(8) * string_size(width) + padding }

pub fn Patterns.new(width: Width) -> Patterns {
  claim result.width == width

  (strings, size) = (width.gcd(8), string_size(width))
  var bytes = List.filled(table_size(width), u8(0))
  for remainder in 0..width {
    invariant every number in 0..remainder * strings { has_string(bytes, number, width) }

    // The phases at which a string's bytes begin are this far apart.
    gap = width.gcd(8 * remainder)
    for string in 0..strings {
      spec before = bytes
      at = (remainder * strings + string) * size
      prove 0 <= string * gap / strings < width
      write_string(
        edit bytes[at..][..size.round_up(lanes)],
        width,
        remainder,
        string * gap / strings,
      )

      prove every number in 0..remainder * strings + string {
        has_string(bytes, number, width)
      } by {
        keeps_string(before, bytes, number, width, at)
      }

      prove has_string(bytes, remainder * strings + string, width) by {
        remainder_is(remainder * strings + string, strings, remainder, string)
      }
    }
  }

  rotations = List.filled_by(width, remainder => rotation(remainder, width))
  Patterns { width, bytes, strings: u16(strings), string_size: u32(size), rotations }
}

// Each lane makes one byte at a time.
simd fn write_string(edit bytes: [u8], width: Width, remainder: Int, phase: Int) {
  proved require 0 <= remainder < width and 0 <= phase < width
  claim is_string(bytes, 0, bytes.size, remainder, phase, width)

  var carried = short_zeros, next = phase
  byte_step = 8 * remainder % width
  for k, edit start in carried {
    invariant next == carried_to(8 * k, remainder, phase, width)
    invariant every i in 0..k { carried[i] == carried_to(8 * i, remainder, phase, width) }

    start = u16(next)
    next += if next + byte_step < width { byte_step } else { byte_step - width }
  }

  (step, leap) = (u16(remainder), u16((lanes - 1) * byte_step % width))
  proof remainder_is(
    8 * (lanes - 1) * remainder,
    width,
    (lanes - 1) * (8 * remainder / width) + (lanes - 1) * byte_step / width,
    leap,
  )

  for at in 0..bytes.size by lanes {
    invariant is_string(bytes, 0, min(at, bytes.size), remainder, phase, width)
    invariant every k in 0..lanes {
      carried[k] == carried_to(8 * (at + k), remainder, phase, width)
    }

    spec first = carried
    var bits = short_zeros
    for bit in 0..8 {
      invariant every k in 0..lanes {
        carried[k] == carried_to(bit, remainder, first[k], width)
          and has_bits(bits[k], bit, remainder, first[k], width)
      }

      spec earlier = bits
      bits = each_short(k => if carried[k] +% step >= u16(width) {
        bits[k] | (u16(1) << bit)
      } else {
        bits[k]
      })

      prove every k in 0..lanes { has_bits(bits[k], bit + 1, remainder, first[k], width) } by {
        adds_bit(earlier[k], bit, remainder, first[k], width)
      }

      carried = add_around(carried, step, u16(width))
      prove every k in 0..lanes {
        carried[k] == carried_to(bit + 1, remainder, first[k], width)
      } by {
        carries_once(bit, remainder, first[k], width)
      }
    }

    prove every k in 0..lanes { is_byte(u8.wrap(bits[k]), remainder, first[k], width) }
    edit part = bytes[at..at + lanes]
    for k in 0..lanes { part[k] = u8.wrap(bits[k]) }
    carried = add_around(carried, leap, u16(width))
    prove every k in 0..lanes {
      carried[k] == carried_to(8 * (at + lanes + k), remainder, phase, width)
    } by {
      carries_on(8 * (at + k), 8, remainder, phase, width)
      leaps(8 * (at + k) + 8, 8 * (lanes - 1), remainder, phase, width)
    }
  }
}

// Where the difference wraps below zero it's huge, so the smaller of the two is the remainder.
inline fn add_around(row: ShortRow, step: u16, width: u16) -> ShortRow {
  claim every k in 0..lanes {
    if row[k] < width and step < width and width <= most_width {
      result[k] == if row[k] + step < width { row[k] + step } else { row[k] + step - width }
    }
  }

  each_short(k => min(row[k] +% step, row[k] +% step -% width))
}

// A string repeats after `period` bytes, and the next higher phase in it is `inverse` bytes on.
// This has the period in its low 11 bits, and as a whole is inverse / period in 32 bits, rounded
// up.
fn rotation(remainder: Int, width: Width) -> u32 {
  proved require 0 <= remainder < width
  claim is_rotation(result, remainder, width)

  gap = width.gcd(8 * remainder)
  period = width / gap
  prove every common in 2..period + 1 {
    period % common != 0 or 8 * remainder / gap % common != 0
  } by {
    divides_both(common, remainder, width)
  }

  bytes_on = inverse(8 * remainder / gap, period)
  fraction = (bytes_on << 32).ceil_div(period)
  rounded_up = u32(fraction + (period - fraction).floor_mod(1 << 11))
  prove 0 <= rounded_up * period - (bytes_on << 32) < 2048 * period
  rounded_up
}

// The number that gives 1 when it's multiplied by `value`, by the extended Euclidean algorithm.
fn inverse(value: Int, modulus: Int) -> Int {
  proved require value >= 0 and modulus >= 1
  proved require every common in 2..modulus + 1 { modulus % common != 0 or value % common != 0 }
  claim is_inverse(result, value, modulus)

  var a = modulus, b = value, times_a = 0, times_b = 1
  spec var turns = (1, 0)
  while b > 0 {
    invariant a >= 1 and b >= 0 and same_divisors(a, b, modulus, value)
    invariant a == times_a * value + turns.0 * modulus and b == times_b * value + turns.1 * modulus

    spec turns = (turns.1, turns.0 - a / b * turns.1)
    (a, b, times_a, times_b) = (b, a % b, times_b, times_a - a / b * times_b)
  }

  prove modulus % a == 0 and value % a == 0
  proof remainder_is(
    times_a.floor_mod(modulus) * value - 1,
    modulus,
    -turns.0 - times_a.floor_div(modulus) * value,
    0,
  )

  times_a.floor_mod(modulus)
}

pub spec fn Patterns.turns(self, remainder: u16, rotation: u32) -> Bool {
  remainder < @width and is_rotation(rotation, remainder, @width)
}

pub fn Patterns.look_up(self, remainders: [ShortRow], edit rotations: [Row]) {
  require rotations.size == remainders.size
  claim every at, row in remainders {
    every k in 0..lanes { @turns(row[k], rotations[at][k]) }
  }

  table = @rotations[..]
  for at, row in remainders {
    for k in 0..lanes { rotations[at][k] = table[row[k]] }
  }
}

// The byte at which each lane's pattern begins. `phases` are in 65,536ths of the width.
pub inline fn Patterns.starts(self, remainders: ShortRow, rotations: Row, phases: ShortRow) -> Row {
  claim every k in 0..lanes {
    if @turns(remainders[k], rotations[k]) {
      @has_pattern(result[k], remainders[k], part_of(phases[k], @width))
    }
  }

  (high, low) = (each_short(k => u16(rotations[k] >> 16)), each_short(k => u16.wrap(rotations[k])))
  periods = each_short(k => low[k] & 2047)

  // The whole part of phase * period is the gaps to go along a string. The rest chooses the string.
  gaps = each_short(k => high_half(phases[k], periods[k]))
  strings =
    each_short(k => remainders[k] *% @strings +% high_half(phases[k] *% periods[k], @strings))
  along =
    each_short(k => high_half(gaps[k] *% high[k] +% high_half(gaps[k], low[k]) +% 1, periods[k]))
  starts = each_lane(k => u32(strings[k]) *% @string_size +% u32(along[k]))
  prove every k in 0..lanes {
    if @turns(remainders[k], rotations[k]) {
      @has_pattern(starts[k], remainders[k], part_of(phases[k], @width))
    }
  } by {
    @starts_there(remainders[k], rotations[k], phases[k])
    prove periods[k] == rotations[k] % 2048 and rotations[k] == 65_536 * high[k] + low[k]
    prove gaps[k] == phases[k] * periods[k] / 65_536
    prove strings[k] == remainders[k] * @strings + string_of(phases[k], periods[k], @strings)
    prove gaps[k] *% high[k] +% high_half(gaps[k], low[k]) +% 1
      == (gaps[k] * rotations[k] / 65_536 + 1) % 65_536
    prove starts[k] == @start_of(remainders[k], rotations[k], phases[k])
  }

  starts
}
