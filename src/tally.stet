// Counts the extra retries in each tick of a wide jitter window, 512 ticks to an instruction.
//
// Each lane has its counts in planes: one string of bits for their ones, another for their twos,
// and so on. Patterns are added to those a block at a time, as a circuit would add them.
import ./patterns { Patterns }
import ./rows { Place, Row, ShortRow, block, each_lane, each_short, lanes, short_zeros, zeros }

const block_planes = 5  // enough to count to just under a block
const word = block / 8  // in bytes

// In bytes. Each has its own copy of the hot loop.
const plane_sizes = [32, 64, 96, 128, 192]

pub type Tally {
  patterns: Frozen<Patterns>,

  // This block's failures, by tick.
  remainders: [ShortRow; block] = [short_zeros; block],

  plane_count: Size,
  planes: List<u8>,  // by lane, and then from the ones up. Each begins with this block
  kept: List<u8>,    // marks the bits of a plane that still count once it has moved on by a block

  first_words: [Row; 16] = [zeros; 16],              // of each plane
  counts: [ShortRow; block] = [short_zeros; block],  // for this block's ticks
}

pub fn Tally.new(patterns: Frozen<Patterns>) -> Tally {
  require patterns.width >= block

  plane_count = (patterns.width + block).bit_width()
  plane_size = plane_sizes.first_where(size => 8 * size >= patterns.width) else panic("too wide")
  kept_bits = patterns.width - block
  Tally {
    patterns,
    plane_count,
    planes: List.filled(lanes * plane_count * plane_size + word, u8(0)),
    kept: List.filled_by(plane_size, at => u8((1 << (kept_bits - 8 * at).clamp(0, 8)) - 1)),
  }
}

// The extras that earlier blocks left for this tick.
pub inline fn Tally.due(self, place: Place) -> ShortRow { @counts[place] }

pub inline fn Tally.note(edit self, place: Place, remainder: ShortRow) {
  @remainders[place] = remainder
}

// Moves on to the next block, and adds a whole width of each noted pattern from there. So each runs
// past its window, by repeating the ticks that it had in this block. `phases` are where they've got
// to.
pub simd fn Tally.add_block(edit self, phases: [ShortRow; block]) {
  var starts = [zeros; block]
  @patterns.look_up(@remainders, edit starts)
  for place, edit start in starts[..] {
    start = @patterns.starts(@remainders[place], start, phases[place])
  }

  match @kept.size {
    32 => @add_patterns<32>(starts)
    64 => @add_patterns<64>(starts)
    96 => @add_patterns<96>(starts)
    128 => @add_patterns<128>(starts)
    else => @add_patterns<192>(starts)
  }

  @read_counts()
}

// Moves on from a block in which nothing failed.
pub simd fn Tally.skip_block(edit self) {
  match @kept.size {
    32 => @move_planes<32>()
    64 => @move_planes<64>()
    96 => @move_planes<96>()
    128 => @move_planes<128>()
    else => @move_planes<192>()
  }

  @read_counts()
}

inline fn Tally.move_planes<n>(edit self) {
  (kept, count) = (load<n>(@kept, 0), @plane_count)
  edit planes = @planes[..]
  for plane in 0..count {
    for lane, edit first_word in @first_words[plane][..] {
      at = (lane * count + plane) * n
      store(edit planes, at, moved(planes, at, kept))
      first_word = planes.load_le32(at)
    }
  }
}

inline fn each_byte<n>(f: fn(Int) -> u8) -> [u8; n] {
  var bits = [u8(0); n]
  for k in 0..n { bits[k] = f(k) }
  bits
}

inline fn load<n>(bytes: [u8], at: Size) -> [u8; n] {
  require at <= bytes.size - n

  each_byte<n>(k => bytes[at + k])
}

inline fn store<n>(edit bytes: [u8], at: Size, bits: [u8; n]) {
  require at <= bytes.size - n

  for k in 0..n { bytes[at + k] = bits[k] }
}

// What a part of a plane holds after it has moved on by a block.
inline fn moved<n>(planes: [u8], at: Size, kept: [u8; n]) -> [u8; n] {
  bits = load<n>(planes, at + word)
  each_byte<n>(k => bits[k] & kept[k])
}

// A full adder for each bit. It returns the carries.
inline fn add<n>(edit plane: [u8; n], a: [u8; n], b: [u8; n]) -> [u8; n] {
  carries = each_byte<n>(k => (a[k] & b[k]) | (plane[k] & (a[k] ^ b[k])))
  plane = each_byte<n>(k => plane[k] ^ a[k] ^ b[k])
  carries
}

// Adds eight strings of bits to the three lowest planes, and returns the carries into the eights.
inline fn add_eight<n>(edit low: [[u8; n]; block_planes], string: fn(Int) -> [u8; n]) -> [u8; n] {
  twos = (add(edit low[0], string(0), string(1)), add(edit low[0], string(2), string(3)))
  fours = add(edit low[1], twos.0, twos.1)
  more_twos = (add(edit low[0], string(4), string(5)), add(edit low[0], string(6), string(7)))
  more_fours = add(edit low[1], more_twos.0, more_twos.1)
  add(edit low[2], fours, more_fours)
}

inline fn add_sixteen<n>(edit low: [[u8; n]; block_planes], string: fn(Int) -> [u8; n]) -> [u8; n] {
  eights = (add_eight(edit low, i => string(i)), add_eight(edit low, i => string(8 + i)))
  add(edit low[3], eights.0, eights.1)
}

// Loads a lane's pattern, and asks for the next lane's. A load that crosses two cache lines is slow
// unless both are near already.
inline fn fetch<n>(table: [u8], starts: Row, lane: Int) -> [u8; n] {
  next = Int(starts[(lane + 1) % lanes])
  for offset in 0..n by 64 { table.prefetch(next + offset) }
  table.prefetch(next + n - 1)
  load<n>(table, starts[lane])
}

// This is the hot loop, for planes of `n` bytes.
inline fn Tally.add_patterns<n>(edit self, starts: [Row; block]) {
  require @plane_count >= block_planes

  (kept, table, count) = (load<n>(@kept, 0), @patterns.bytes[..], @plane_count)
  for lane in 0..lanes {
    edit planes = @planes[lane * count * n..][..count * n + word]
    var low = [[u8(0); n]; block_planes]
    for plane in 0..block_planes { low[plane] = moved(planes, plane * n, kept) }

    sixteens = add_sixteen(edit low, place => fetch<n>(table, starts[place], lane))
    more_sixteens = add_sixteen(edit low, place => fetch<n>(table, starts[16 + place], lane))
    var carries = add(edit low[4], sixteens, more_sixteens)
    for plane in 0..block_planes { store(edit planes, plane * n, low[plane]) }

    for plane in block_planes..count {
      bits = moved(planes, plane * n, kept)
      sums = each_byte<n>(k => bits[k] ^ carries[k])
      store(edit planes, plane * n, sums)
      carries = each_byte<n>(k => bits[k] & carries[k])
    }

    for plane in 0..count { @first_words[plane][lane] = planes.load_le32(plane * n) }
  }
}

// Turns the first word of each plane into counts, by transposing both of its halves as 16 by 16
// bits.
simd fn Tally.read_counts(edit self) {
  var words = copy @first_words
  swap_corners(edit words, 8, 0x00ff_00ff)
  swap_corners(edit words, 4, 0x0f0f_0f0f)
  swap_corners(edit words, 2, 0x3333_3333)
  swap_corners(edit words, 1, 0x5555_5555)
  for place, pair in words {
    @counts[place] = each_short(k => u16.wrap(pair[k]))
    @counts[place + 16] = each_short(k => u16(pair[k] >> 16))
  }
}

// Swaps the upper right and lower left quarters of each square that's twice `side` across.
inline fn swap_corners(edit words: [Row; 16], side: Int, left: u32) {
  for pair in 0..8 {
    top = pair / side * 2 * side + pair % side
    (upper, lower) = (words[top], words[top + side])
    words[top] = each_lane(k => (upper[k] & left) | ((lower[k] <<% side) & ~left))
    words[top + side] = each_lane(k => ((upper[k] >> side) & left) | (lower[k] & ~left))
  }
}
