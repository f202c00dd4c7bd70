// Counts the extra retries in each tick of a wide jitter window, 512 ticks to an instruction.
//
// Each lane has its counts in planes: one string of bits for their ones, another for their twos,
// and so on. Patterns are added to those a block at a time, as a circuit would add them.
import ./patterns { Patterns }
import ./rows { Row, ShortRow, block, each_lane, lanes, zeros }

const block_planes = 5  // enough to count to just under a block
const chunk = 64        // the bytes that are added at once

pub type Place = Int where 0 <= it < block

pub type Tally {
  patterns: Frozen<Patterns>,

  // This block's failures, by tick.
  remainders: [Row; block] = [zeros; block],
  starts: [Row; block] = [zeros; block],

  plane_count: Size,
  planes: List<u8>,  // by lane, and then from the ones up. Each begins with this block
  kept: List<u8>,    // marks the bits of a plane that still count once it has moved on by a block

  // This block's counts. A row has a tick's in its low half, and 16 ticks later in its high half.
  counts: [Row; 16] = [zeros; 16],
}

pub fn Tally.new(patterns: Frozen<Patterns>) -> Tally {
  require patterns.width >= block

  plane_count = (patterns.width + block).bit_width()
  plane_size = patterns.width.ceil_div(8).round_up(chunk)
  kept_bits = patterns.width - block
  Tally {
    patterns,
    plane_count,
    planes: List.filled(lanes * plane_count * plane_size + block / 8, u8(0)),
    kept: List.filled_by(plane_size, at => u8((1 << (kept_bits - 8 * at).clamp(0, 8)) - 1)),
  }
}

// The extras that earlier blocks left for this tick.
pub inline fn Tally.due(self, place: Place) -> Row {
  each_lane(k => (@counts[place & 15][k] >> (place & 16)) & 0xffff)
}

pub inline fn Tally.note(edit self, place: Place, remainder: Row) { @remainders[place] = remainder }

// Moves on to the next block, and adds a whole width of each noted pattern from there. So each runs
// past its window, by repeating the ticks that it had in this block.
pub simd fn Tally.add_block(edit self, phases: [ShortRow; block]) {
  for place in 0..block { @patterns.look_up(@remainders[place], edit @starts[place]) }
  for place in 0..block {
    @starts[place] =
      @patterns.starts(@remainders[place], @starts[place], phases[place], u32(block - place))
  }

  add_patterns(edit @planes, @plane_count, @kept, @patterns.bytes, @starts)
  @read_counts()
}

// Moves on from a block in which nothing failed.
pub simd fn Tally.skip_block(edit self) {
  for plane in 0..lanes * @plane_count {
    for at in 0..@kept.size by chunk {
      to = plane * @kept.size + at
      store(edit @planes, to, moved(@planes, to, load(@kept, at)))
    }
  }

  @read_counts()
}

type Bits = [u8; chunk]

inline fn each_byte(f: fn(Int) -> u8) -> Bits {
  var bits = [u8(0); chunk]
  for k in 0..chunk { bits[k] = f(k) }
  bits
}

inline fn load(bytes: [u8], at: Size) -> Bits {
  part = bytes[at..at + chunk]
  each_byte(k => part[k])
}

inline fn store(edit bytes: [u8], at: Size, bits: Bits) {
  edit part = bytes[at..at + chunk]
  for k in 0..chunk { part[k] = bits[k] }
}

// What a chunk of a plane holds after it has moved on by a block.
inline fn moved(planes: [u8], at: Size, kept: Bits) -> Bits {
  bits = load(planes, at + block / 8)
  each_byte(k => bits[k] & kept[k])
}

// A full adder for each bit. It returns the carries.
inline fn add(edit plane: Bits, a: Bits, b: Bits) -> Bits {
  carries = each_byte(k => (a[k] & b[k]) | (plane[k] & (a[k] ^ b[k])))
  plane = each_byte(k => plane[k] ^ a[k] ^ b[k])
  carries
}

// Adds eight strings of bits to the three lowest planes, and returns the carries into the eights.
inline fn add_eight(edit low: [Bits; block_planes], string: fn(Int) -> Bits) -> Bits {
  twos = (add(edit low[0], string(0), string(1)), add(edit low[0], string(2), string(3)))
  fours = add(edit low[1], twos.0, twos.1)
  more_twos = (add(edit low[0], string(4), string(5)), add(edit low[0], string(6), string(7)))
  more_fours = add(edit low[1], more_twos.0, more_twos.1)
  add(edit low[2], fours, more_fours)
}

inline fn add_sixteen(edit low: [Bits; block_planes], string: fn(Int) -> Bits) -> Bits {
  eights = (add_eight(edit low, i => string(i)), add_eight(edit low, i => string(8 + i)))
  add(edit low[3], eights.0, eights.1)
}

// This is the hot loop.
simd fn add_patterns(
  edit planes: [u8],
  plane_count: Size,
  all_kept: [u8],
  patterns: [u8],
  starts: [Row; block],
) {
  plane_size = all_kept.size
  for lane in 0..lanes {
    for at in 0..plane_size by chunk {
      (kept, table) = (load(all_kept, at), patterns[at..])
      first = lane * plane_count * plane_size + at
      var low = [[u8(0); chunk]; block_planes]
      for plane in 0..block_planes { low[plane] = moved(planes, first + plane * plane_size, kept) }

      sixteens = add_sixteen(edit low, place => load(table, starts[place][lane]))
      more_sixteens = add_sixteen(edit low, place => load(table, starts[16 + place][lane]))
      var carries = add(edit low[4], sixteens, more_sixteens)
      for plane in 0..block_planes { store(edit planes, first + plane * plane_size, low[plane]) }

      for plane in block_planes..plane_count {
        bits = moved(planes, first + plane * plane_size, kept)
        store(edit planes, first + plane * plane_size, each_byte(k => bits[k] ^ carries[k]))
        carries = each_byte(k => bits[k] & carries[k])
      }
    }
  }
}

// Turns the first word of each plane into counts, by transposing both of its halves as 16 by 16
// bits.
simd fn Tally.read_counts(edit self) {
  for plane in 0..@plane_count {
    for lane in 0..lanes {
      @counts[plane][lane] = @planes.load_le32((lane * @plane_count + plane) * @kept.size)
    }
  }

  for plane in @plane_count..16 { @counts[plane] = zeros }
  swap_corners(edit @counts, 8, 0x00ff_00ff)
  swap_corners(edit @counts, 4, 0x0f0f_0f0f)
  swap_corners(edit @counts, 2, 0x3333_3333)
  swap_corners(edit @counts, 1, 0x5555_5555)
}

// Swaps the upper right and lower left quarters of each square that's twice `side` across.
inline fn swap_corners(edit words: [Row; 16], side: Int, left: u32) {
  for pair in 0..8 {
    top = pair / side * 2 * side + pair % side
    (upper, lower) = (words[top], words[top + side])
    words[top] = each_lane(k => (upper[k] & left) | ((lower[k] <<% side) & ~left))
    words[top + side] = each_lane(k => ((upper[k] >> side) & left) | (lower[k] & ~left))
  }
}
