// What the planes' bits add up to.
part of tally

// The count for one tick, in `count` planes of `n` bytes that begin at the byte `at`.
spec fn total(planes: [u8], at: Int, n: Int, count: Int, tick: Int) -> Int {
  opaque

  claim result >= 0 and if count >= 0 { result < 1 << count }

  if count <= 0 { return 0 }
  total(planes, at, n, count - 1, tick)
    + bit_at(planes, at + (count - 1) * n, tick) * (1 << (count - 1))
}

// The same, once they've moved on by a block.
spec fn moved_total(planes: [u8], at: Int, n: Int, count: Int, tick: Int, width: Int) -> Int {
  if tick + block < width { total(planes, at, n, count, tick + block) } else { 0 }
}

spec fn moved_bit(planes: [u8], at: Int, tick: Int, width: Int) -> Int {
  if tick + block < width { bit_at(planes, at, tick + block) } else { 0 }
}

spec fn is_mask(kept: [u8], width: Int) -> Bool {
  opaque

  width <= 8 * kept.size and every tick in 0..8 * kept.size {
    bit_at(kept, 0, tick) == if tick + block < width { 1 } else { 0 }
  }
}

proof fn bits_combine(a: u8, b: u8, c: u8, bit: Int) {
  require 0 <= bit < 8
  claim bit_of(a & b, bit) == min(bit_of(a, bit), bit_of(b, bit))
  claim bit_of(a ^ b, bit) + 2 * bit_of(a & b, bit) == bit_of(a, bit) + bit_of(b, bit)
  claim bit_of(c ^ a ^ b, bit) + 2 * bit_of((a & b) | (c & (a ^ b)), bit)
    == bit_of(a, bit) + bit_of(b, bit) + bit_of(c, bit)
}

proof fn same_total(a: [u8], at: Int, b: [u8], other_at: Int, n: Int, count: Int, tick: Int) {
  require 0 <= tick < 8 * n, count >= 0
  require 0 <= at <= a.size - count * n, 0 <= other_at <= b.size - count * n
  require every i in at..at + count * n { a[i] == b[i - at + other_at] }
  claim total(a, at, n, count, tick) == total(b, other_at, n, count, tick)

  if count > 0 { same_total(a, at, b, other_at, n, count - 1, tick) }
}

spec fn has_moved(after: [u8], before: [u8], at: Int, width: Int) -> Bool {
  every tick in 0..width {
    bit_at(after, at, tick) == moved_bit(before, at, tick, width)
  }
}

proof fn total_moves(
  after: [u8],
  before: [u8],
  at: Int,
  n: Int,
  count: Int,
  tick: Int,
  width: Int,
) {
  require 0 <= tick < width
  require every plane in 0..count { has_moved(after, before, at + plane * n, width) }
  claim total(after, at, n, count, tick) == moved_total(before, at, n, count, tick, width)

  if count > 0 { total_moves(after, before, at, n, count - 1, tick, width) }
}

spec fn low_total<n>(low: [[u8; n]; block_planes], tick: Int) -> Int {
  bit_at(low[0], 0, tick)
    + 2 * bit_at(low[1], 0, tick)
    + 4 * bit_at(low[2], 0, tick)
    + 8 * bit_at(low[3], 0, tick)
    + 16 * bit_at(low[4], 0, tick)
}

// What the patterns of a block's first `places` have for one tick.
spec fn added(table: [u8], starts: [Row], lane: Int, places: Int, tick: Int) -> Int {
  opaque

  require 0 <= lane < lanes, places <= starts.size
  claim 0 <= result <= max(places, 0)

  if places <= 0 { return 0 }
  added(table, starts, lane, places - 1, tick) + bit_at(table, starts[places - 1][lane], tick)
}

proof fn adds_extras(
  patterns: Patterns,
  starts: [Row],
  remainders: [ShortRow],
  phases: [ShortRow],
  lane: Int,
  places: Int,
  tick: Int,
) {
  require 0 <= lane < lanes, 0 <= tick < patterns.width
  require places <= starts.size, places <= remainders.size, places <= phases.size
  require every place in 0..places {
    patterns.has_pattern(
      starts[place][lane],
      remainders[place][lane],
      part_of(phases[place][lane], patterns.width),
    )
  }

  claim added(patterns.bytes, starts, lane, places, tick)
    == extras(remainders, phases, patterns.width, lane, places, tick)

  if places > 0 {
    adds_extras(patterns, starts, remainders, phases, lane, places - 1, tick)
  }
}

// It has the first block of the plane that begins at `at`.
spec fn is_first_word(first: u32, planes: [u8], at: Int) -> Bool {
  every tick in 0..block { bit_of(first, tick) == bit_at(planes, at, tick) }
}

proof fn loads_word(planes: [u8], at: Size) {
  require at + word <= planes.size <= 1 << 48
  claim is_first_word(planes.load_le32(at), planes, at)
}

spec fn Tally.has_first_words(self, lane: Int, count: Int) -> Bool {
  require 0 <= lane < lanes, count <= 16

  every plane in 0..count {
    is_first_word(@first_words[plane][lane], @planes, (lane * @plane_count + plane) * @kept.size)
  }
}

proof fn reads_total(value: u16, planes: [u8], at: Int, n: Int, count: Int, tick: Int) {
  require 0 <= count <= 16
  require every plane in 0..count { bit_of(value, plane) == bit_at(planes, at + plane * n, tick) }
  claim total(planes, at, n, count, tick) == value % (1 << count)

  if count > 0 {
    reads_total(value, planes, at, n, count - 1, tick)
    next_bit(value, count - 1)
  }
}

proof fn next_bit(value: u16, bit: Int) {
  require 0 <= bit < 16
  claim value % (1 << (bit + 1)) == value % (1 << bit) + bit_of(value, bit) * (1 << bit)
}

proof fn has_no_more_bits(value: u16, count: Int) {
  require 0 <= count <= 16, every bit in count..16 { bit_of(value, bit) == 0 }
  decreases 16 - count
  claim value % (1 << count) == value

  if count < 16 { has_no_more_bits(value, count + 1) }
}

spec fn is_corner(side: Int, left: u32) -> Bool {
  (side == 8 and left == 0x00ff_00ff)
    or (side == 4 and left == 0x0f0f_0f0f)
    or (side == 2 and left == 0x3333_3333)
    or (side == 1 and left == 0x5555_5555)
}

spec fn swapped(words: [Row; 16], row: Int, k: Int, side: Int, left: u32) -> u32 {
  require 0 <= row < 16, 0 <= k < lanes, is_corner(side, left)

  if row / side % 2 == 0 {
    (words[row][k] & left) | ((words[row + side][k] <<% side) & ~left)
  } else {
    ((words[row - side][k] >> side) & left) | (words[row][k] & ~left)
  }
}

spec fn is_swapped(after: [Row; 16], before: [Row; 16], side: Int, left: u32) -> Bool {
  is_corner(side, left) and every row in 0..16 {
    every k in 0..lanes { after[row][k] == swapped(before, row, k, side, left) }
  }
}

// `number`, with the bit that `side` has taken from `other`.
spec fn traded(number: Int, other: Int, side: Int) -> Int {
  require side > 0

  if other / side % 2 == number / side % 2 {
    number
  } else if number / side % 2 == 0 {
    number + side
  } else {
    number - side
  }
}

proof fn swaps_bits(upper: u32, lower: u32, side: Int, left: u32, bit: Int) {
  require is_corner(side, left), 0 <= bit < 32
  claim bit_of((upper & left) | ((lower <<% side) & ~left), bit)
    == if bit / side % 2 == 0 { bit_of(upper, bit) } else { bit_of(lower, bit - side) }
  claim bit_of(((upper >> side) & left) | (lower & ~left), bit)
    == if bit / side % 2 == 0 { bit_of(upper, bit + side) } else { bit_of(lower, bit) }
}

proof fn trades(
  after: [Row; 16],
  before: [Row; 16],
  side: Int,
  left: u32,
  row: Int,
  k: Int,
  bit: Int,
) {
  require is_swapped(after, before, side, left), 0 <= row < 16, 0 <= k < lanes, 0 <= bit < 32
  claim 0 <= traded(row, bit, side) < 16 and 0 <= traded(bit, row, side) < 32
  claim bit_of(after[row][k], bit)
    == bit_of(before[traded(row, bit, side)][k], traded(bit, row, side))

  top = if row / side % 2 == 0 { row } else { row - side }
  swaps_bits(before[top][k], before[top + side][k], side, left, bit)
}

// The stages are the words at first, and after each swap.
proof fn transposes(stages: [[Row; 16]], row: Int, k: Int, bit: Int) {
  require stages.size == 5, 0 <= row < 16, 0 <= k < lanes, 0 <= bit < 32
  require is_swapped(stages[1], stages[0], 8, 0x00ff_00ff),
    is_swapped(stages[2], stages[1], 4, 0x0f0f_0f0f)
  require is_swapped(stages[3], stages[2], 2, 0x3333_3333),
    is_swapped(stages[4], stages[3], 1, 0x5555_5555)
  claim bit_of(stages[4][row][k], bit) == bit_of(stages[0][bit % 16][k], bit / 16 * 16 + row)

  trades(stages[4], stages[3], 1, 0x5555_5555, row, k, bit)
  trades(stages[3], stages[2], 2, 0x3333_3333, row / 2 * 2 + bit % 2, k, bit / 2 * 2 + row % 2)
  trades(stages[2], stages[1], 4, 0x0f0f_0f0f, row / 4 * 4 + bit % 4, k, bit / 4 * 4 + row % 4)
  trades(stages[1], stages[0], 8, 0x00ff_00ff, row / 8 * 8 + bit % 8, k, bit / 8 * 8 + row % 8)
}

proof fn halves(pair: u32, bit: Int) {
  require 0 <= bit < 16
  claim bit_of(u16.wrap(pair), bit) == bit_of(pair, bit)
  claim bit_of(pair >> 16, bit) == bit_of(pair, bit + 16)
  claim bit_of(0, bit) == 0 and bit_of(0, bit + 16) == 0
}

spec fn pair_of(row: Int, side: Int) -> Int {
  opaque

  claim if 0 <= row < 16 { 0 <= result < 8 }

  if side == 8 {
    row % 8
  } else if side == 4 {
    row / 8 * 4 + row % 4
  } else if side == 2 {
    row / 4 * 2 + row % 2
  } else {
    row / 2
  }
}

proof fn pairs_up(pair: Int, side: Int) {
  require 0 <= pair < 8, side == 1 or side == 2 or side == 4 or side == 8

  spec top = pair / side * 2 * side + pair % side
  claim 0 <= top < 16 - side and top / side % 2 == 0 and (top + side) / side % 2 == 1
  claim every row in 0..16 {
    (pair_of(row, side) == pair) == (row == top or row == top + side)
  }
}

proof fn Tally.reads_count(self, lane: Int, place: Int) {
  require 0 <= lane < lanes, 0 <= place < block, @has_first_words(lane, @plane_count)
  require every plane in 0..16 {
    bit_of(@counts[place][lane], plane) == bit_of(@first_words[plane][lane], place)
  }

  claim @counts[place][lane] == @count(lane, place)

  reads_total(
    @counts[place][lane],
    @planes,
    lane * @plane_count * @kept.size,
    @kept.size,
    @plane_count,
    place,
  )
  has_no_more_bits(@counts[place][lane], @plane_count)
}

// The planes have a sum, unless it's too large for them.
spec fn is_sum(total: Int, sum: Int, planes: Int) -> Bool {
  planes < 0 or sum >= 1 << planes or total == sum
}

spec fn Tally.has_added(self, before: Tally, starts: [Row; block], lane: Int) -> Bool {
  require 0 <= lane < lanes

  every tick in 0..@patterns.width {
    is_sum(
      @count(lane, tick),
      before.count(lane, tick + block) + added(@patterns.bytes, starts, lane, block, tick),
      @plane_count,
    )
  }
}

spec fn Tally.is_like(self, other: Tally) -> Bool {
  @patterns == other.patterns and @plane_count == other.plane_count and @kept == other.kept
}

proof fn Tally.adds_a_lane(
  self,
  before: Tally,
  planes: [u8],
  earlier: [u8],
  starts: [Row; block],
  lane: Int,
) {
  spec (n, count, width) = (@kept.size, @plane_count, @patterns.width)

  require 0 <= lane < lanes,
    @is_like(before),
    planes.size == count * n + word,
    earlier.size == planes.size
  require every i in 0..count * n {
    @planes.get(lane * count * n + i) == planes[i]
      and before.planes.get(lane * count * n + i) == earlier[i]
  }

  require every tick in 0..width {
    is_sum(
      total(planes, 0, n, count, tick),
      moved_total(earlier, 0, n, count, tick, width)
        + added(@patterns.bytes, starts, lane, block, tick),
      count,
    )
  }

  claim @has_added(before, starts, lane)

  prove every tick in 0..width {
    total(planes, 0, n, count, tick) == @count(lane, tick)
      and total(earlier, 0, n, count, tick) == before.count(lane, tick)
  } by {
    same_total(planes, 0, @planes, lane * count * n, n, count, tick)
    same_total(earlier, 0, before.planes, lane * count * n, n, count, tick)
  }
}

proof fn Tally.keeps_a_lane(self, before: Tally, first: Tally, starts: [Row; block], lane: Int) {
  spec (n, count) = (@kept.size, @plane_count)

  require 0 <= lane < lanes, @is_like(before)
  require before.has_first_words(lane, count), before.has_added(first, starts, lane)
  require every i in 0..(lane + 1) * count * n { @planes.get(i) == before.planes.get(i) }
  require every plane in 0..count { @first_words[plane][lane] == before.first_words[plane][lane] }

  claim @has_first_words(lane, count) and @has_added(first, starts, lane)

  unfold is_mask(@kept, @patterns.width)
}

// Planes move from the ones up, and then by lane. Those before this one have, and the rest haven't.
spec fn is_moving(
  planes: [u8],
  before: [u8],
  first_words: [Row; 16],
  n: Int,
  count: Int,
  width: Int,
  plane: Int,
  lane: Int,
) -> Bool {
  count <= 16 and every k in 0..lanes {
    every other in 0..count {
      is_moved_if(
        other < plane or (other == plane and k < lane),
        planes,
        before,
        first_words[other][k],
        (k * count + other) * n,
        width,
      )
    }
  }
}

spec fn is_moved_if(
  is_done: Bool,
  planes: [u8],
  before: [u8],
  first: u32,
  at: Int,
  width: Int,
) -> Bool {
  if is_done {
    return has_moved(planes, before, at, width) and is_first_word(first, planes, at)
  }

  every tick in 0..width { bit_at(planes, at, tick) == bit_at(before, at, tick) }
}

proof fn moves_another(
  planes: [u8],
  earlier: [u8],
  before: [u8],
  first_words: [Row; 16],
  earlier_words: [Row; 16],
  n: Int,
  count: Int,
  width: Int,
  plane: Int,
  lane: Int,
) {
  spec at = (lane * count + plane) * n

  require 0 <= lane < lanes,
    0 <= plane < count,
    block <= width <= 8 * n,
    planes.size == earlier.size
  require is_moving(earlier, before, earlier_words, n, count, width, plane, lane)
  require has_moved(planes, earlier, at, width), is_first_word(first_words[plane][lane], planes, at)
  require every i in 0..planes.size { at <= i < at + n or planes[i] == earlier[i] }
  require every other in 0..count {
    every k in 0..lanes {
      (other == plane and k == lane) or first_words[other][k] == earlier_words[other][k]
    }
  }

  claim is_moving(planes, before, first_words, n, count, width, plane, lane + 1)

  prove every k in 0..lanes {
    every other in 0..count {
      is_moved_if(
        other < plane or (other == plane and k <= lane),
        planes,
        before,
        first_words[other][k],
        (k * count + other) * n,
        width,
      )
    }
  } by {
    there = (k * count + other) * n
    prove is_moved_if(
      other < plane or (other == plane and k < lane),
      earlier,
      before,
      earlier_words[other][k],
      there,
      width,
    )
  }
}
