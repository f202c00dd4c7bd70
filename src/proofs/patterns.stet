// Why a pattern can be read from where `Patterns.starts` says.
part of patterns

// The byte has the extras of the eight slots that begin at this phase.
pub spec fn is_byte(byte: u8, remainder: Int, phase: Int, width: Int) -> Bool {
  opaque

  every bit in 0..8 { bit_of(byte, bit) == extra(bit, remainder, phase, width) }
}

spec fn is_string(bytes: [u8], at: Int, size: Int, remainder: Int, phase: Int, width: Int) -> Bool {
  0 <= at <= bytes.size - size and every i in at..at + size {
    is_byte(bytes[i], remainder, carried_to(8 * (i - at), remainder, phase, width), width)
  }
}

spec fn gap_of(remainder: Int, width: Width) -> Int {
  claim result >= 1

  if 0 <= remainder < width { width.gcd(8 * remainder) } else { 1 }
}

// Strings are numbered by remainder, and then by phase.
spec fn has_string(bytes: [u8], number: Int, width: Width) -> Bool {
  opaque

  (strings, size) = (width.gcd(8), string_size(width))
  (remainder, string) = (number / strings, number % strings)
  is_string(
    bytes,
    number * size,
    size,
    remainder,
    string * gap_of(remainder, width) / strings,
    width,
  )
}

proof fn keeps_string(before: [u8], after: [u8], number: Int, width: Width, end: Int) {
  require number >= 0, has_string(before, number, width), before.size == after.size
  require (number + 1) * string_size(width) <= end <= after.size
  require every i in 0..end { after[i] == before[i] }
  claim has_string(after, number, width)
}

spec fn is_inverse(inverse: Int, value: Int, modulus: Int) -> Bool {
  0 <= inverse < modulus and (inverse * value - 1).floor_mod(modulus) == 0
}

spec fn is_rotation(rotation: u32, remainder: Int, width: Width) -> Bool {
  opaque

  gap = gap_of(remainder, width)
  period = width / gap
  rotation % 2048 == period
    and is_inverse(rotation * period / (1 << 32), 8 * remainder / gap, period)
    and rotation * period % (1 << 32) < 2048 * period
}

spec fn Patterns.is_complete(self) -> Bool {
  opaque

  @strings == @width.gcd(8)
    and @string_size == string_size(@width)
    and @rotations.size == @width
    and (every remainder, rotation in @rotations { is_rotation(rotation, remainder, @width) })
    and every number in 0..@width * @strings { has_string(@bytes, number, @width) }
}

proof fn divides_both(common: Int, remainder: Int, width: Width) {
  require 0 <= remainder < width, common >= 1
  require (width / gap_of(remainder, width)) % common == 0
  require (8 * remainder / gap_of(remainder, width)) % common == 0
  claim common == 1

  gap = gap_of(remainder, width)
  remainder_is(width, gap * common, width / gap / common, 0)
  remainder_is(8 * remainder, gap * common, 8 * remainder / gap / common, 0)
  prove gap % (gap * common) == 0
}

// The phases at which a remainder's strings begin are a step apart, which divides the remainder.
proof fn step_divides(remainder: Int, width: Width) {
  require 0 <= remainder < width

  spec gap = gap_of(remainder, width)
  claim gap % width.gcd(8) == 0 and remainder % (gap / width.gcd(8)) == 0

  strings = width.gcd(8)
  prove strings
    == if width % 8 == 0 { 8 } else if width % 4 == 0 { 4 } else if width % 2 == 0 { 2 } else { 1 }
  prove gap % strings == 0
  (step, period, times) = (gap / strings, width / gap, 8 * remainder / gap)

  // With fewer than eight strings, they've taken all of the width's factors of two.
  prove strings == 8 or step % 2 == 1
  prove (times * strings) % 8 == 0 by { odd_cancels(step, times * strings) }
  remainder_is(remainder, step, times * strings / 8, 0)
}

proof fn odd_cancels(odd: Int, other: Int) {
  require odd >= 0, other >= 0
  claim if odd % 2 == 1 and odd * other % 8 == 0 { other % 8 == 0 }
}

// A phase gives the same extras as the multiple of the step below it.
proof fn rounds_down(slot: Int, remainder: Int, phase: Int, width: Int, step: Int) {
  require slot >= 0, remainder >= 0, phase >= 0, width > 0, step > 0
  require remainder % step == 0, width % step == 0
  claim extra(slot, remainder, phase, width) == extra(slot, remainder, phase / step * step, width)

  (few, narrow) = (remainder / step, width / step)
  steps = few * slot + phase / step
  (turns, left) = (steps / narrow, steps % narrow)
  prove steps * step == turns * width + left * step
  remainder_is(remainder * slot + phase, width, turns, left * step + phase % step)
  prove if left + few < narrow { left * step + remainder + step <= width }
}

spec fn along_of(gaps: Int, rotation: u32, period: Int) -> Int {
  (gaps * rotation / 65_536 + 1) % 65_536 * period / 65_536
}

// This is where `most_width` comes from: the error has to stay below 2^32.
proof fn finds_along(gaps: Int, rotation: u32, period: Int) {
  require 0 <= gaps < period <= most_width, rotation * period % (1 << 32) < 2048 * period
  claim along_of(gaps, rotation, period) == gaps * (rotation * period / (1 << 32)) % period

  (inverse, error) = (rotation * period / (1 << 32), rotation * period % (1 << 32))
  (turns, along) = (gaps * inverse / period, gaps * inverse % period)
  product = gaps * rotation / 65_536 + 1
  rounding = 65_536 * product - gaps * rotation
  prove gaps * error <= most_width * 2048 * most_width and rounding * period <= 65_536 * most_width
}

proof fn goes_by_gaps(gaps: Int, inverse: Int, value: Int, period: Int) {
  require 0 <= gaps < period, value >= 0, is_inverse(inverse, value, period)
  claim value * (gaps * inverse % period) % period == gaps
}

spec fn string_of(fraction: u16, period: Int, strings: Int) -> Int {
  fraction * period % 65_536 * strings / 65_536
}

proof fn splits_phase(fraction: u16, period: Int, strings: Int, step: Int) {
  require period > 0, strings > 0, step > 0

  spec gaps = fraction * period / 65_536
  spec string = string_of(fraction, period, strings)
  claim 0 <= gaps < period and 0 <= string < strings
  claim part_of(fraction, step * period * strings) / step == gaps * strings + string

  steps = fraction * period * strings
  prove steps / 65_536 == gaps * strings + string
}

spec fn Patterns.start_of(self, remainder: Int, rotation: u32, fraction: u16) -> Int {
  period = rotation % 2048
  (remainder * @strings + string_of(fraction, period, @strings)) * @string_size
    + along_of(fraction * period / 65_536, rotation, period)
}

proof fn Patterns.starts_there(self, remainder: Int, rotation: u32, fraction: u16) {
  require 0 <= remainder < @width, is_rotation(rotation, remainder, @width)

  spec start = @start_of(remainder, rotation, fraction)
  claim @has_pattern(start, remainder, part_of(fraction, @width))
  claim @strings <= 8 and @string_size <= 2 * most_width and 0 <= start < 1 << 32

  step_divides(remainder, @width)
  (gap, strings, size) = (gap_of(remainder, @width), Int(@strings), Int(@string_size))
  (step, period, value) = (gap / strings, @width / gap, 8 * remainder / gap)
  prove gap == step * strings and @width == gap * period and 8 * remainder == gap * value
  splits_phase(fraction, period, strings, step)
  (gaps, string) = (fraction * period / 65_536, string_of(fraction, period, strings))
  finds_along(gaps, rotation, period)
  goes_by_gaps(gaps, rotation * period / (1 << 32), value, period)
  along = along_of(gaps, rotation, period)
  prove 0 <= along < period <= @width / strings

  phase = part_of(fraction, @width)
  prove carried_to(8 * along, remainder, string * step, @width) == phase / step * step by {
    remainder_is(
      remainder * (8 * along) + string * step,
      @width,
      value * along / period,
      phase / step * step,
    )
  }

  number = remainder * strings + string
  remainder_is(number, strings, remainder, string)
  prove number < @width * strings and string * gap / strings == string * step
  prove is_string(@bytes, number * size, size, remainder, string * step, @width) by {
    unfold has_string(@bytes, number, @width)
  }

  prove start == number * size + along and along + @width.ceil_div(8) <= size
  prove @width % step == 0
  prove every slot in 0..@width {
    bit_at(@bytes, start, slot) == extra(slot, remainder, phase, @width)
  } by {
    first = carried_to(8 * (along + slot / 8), remainder, string * step, @width)
    prove is_byte(@bytes[start + slot / 8], remainder, first, @width)
    carries_on(8 * (along + slot / 8), slot % 8, remainder, string * step, @width)
    carries_on(8 * along, slot, remainder, string * step, @width)
    rounds_down(slot, remainder, phase, @width, step)
  }
}

spec fn same_divisors(a: Int, b: Int, first: Int, second: Int) -> Bool {
  every common: Int {
    if common >= 1 and a % common == 0 and b % common == 0 {
      first % common == 0 and second % common == 0
    }
  }
}

proof fn leaps(slot: Int, more: Int, remainder: Int, phase: Int, width: Int) {
  require width > 0, more >= 0, remainder >= 0

  spec sum = carried_to(slot, remainder, phase, width) + more * remainder % width
  claim carried_to(slot + more, remainder, phase, width)
    == if sum < width { sum } else { sum - width }

  carries_on(slot, more, remainder, phase, width)
}

spec fn has_bits(bits: u16, count: Int, remainder: Int, phase: Int, width: Int) -> Bool {
  0 <= count <= 8
    and bits < 1 << count
    and every bit in 0..count { bit_of(bits, bit) == extra(bit, remainder, phase, width) }
}

proof fn adds_bit(bits: u16, bit: Int, remainder: Int, phase: Int, width: Int) {
  require bit < 8, has_bits(bits, bit, remainder, phase, width)

  spec more = if extra(bit, remainder, phase, width) == 1 { bits | (u16(1) << bit) } else { bits }
  claim has_bits(more, bit + 1, remainder, phase, width)
}
