// Counts the extra retries in each tick of a wide jitter window, 512 ticks to an instruction.
//
// Each lane has its counts in planes: one string of bits for their ones, another for their twos,
// and so on. Patterns are added to those a block at a time, as a circuit would add them.
import ./patterns { Patterns, bit_at }
import ./rows {
  Place, Row, ShortRow, bit_of, block, each_lane, each_short, lanes, part_of, short_zeros, zeros,
}
import ./shares { extra }

part proofs/tally

const block_planes = 5  // enough to count to just under a block
const word = block / 8  // in bytes

// In bytes. Each has its own copy of the hot loop.
const plane_sizes = [32, 64, 96, 128, 192]

pub type Tally {
  pub readonly patterns: Frozen<Patterns>,

  // This block's failures, by tick.
  pub readonly remainders: [ShortRow; block] = [short_zeros; block],

  plane_count: Size,
  planes: List<u8>,  // by lane, and then from the ones up. Each begins with this block
  kept: List<u8>,    // marks the bits of a plane that still count once it has moved on by a block

  first_words: [Row; 16] = [zeros; 16],              // of each plane
  counts: [ShortRow; block] = [short_zeros; block],  // for this block's ticks
}
  claim block <= @patterns.width and is_mask(@kept, @patterns.width) and plane_sizes.has(@kept.size)
  claim block_planes <= @plane_count <= 16 and @patterns.width + block < 1 << @plane_count
  claim @planes.size == lanes * @plane_count * @kept.size + word
  claim every plane in @plane_count..16 { @first_words[plane] == zeros }

// The extras that earlier blocks left for a tick, which is counted from the start of this block.
pub spec fn Tally.count(self, lane: Int, tick: Int) -> Int {
  if tick >= @patterns.width { return 0 }
  total(@planes, lane * @plane_count * @kept.size, @kept.size, @plane_count, tick)
}

// This block's counts have been read, and the planes have room for another block's.
pub spec fn Tally.is_ready(self) -> Bool {
  every k in 0..lanes {
    (every place in 0..block { @counts[place][k] == @count(k, place) })
      and every tick in 0..@patterns.width { @count(k, tick) < @patterns.width + block - tick }
  }
}

// What the failures of a block's first `places` have for a tick, counted from the block's end.
pub spec fn extras(
  remainders: [ShortRow],
  phases: [ShortRow],
  width: Int,
  lane: Int,
  places: Int,
  tick: Int,
) -> Int {
  opaque

  require 0 <= lane < lanes, places <= remainders.size, places <= phases.size
  claim 0 <= result <= max(places, 0)

  if places <= 0 { return 0 }
  extras(remainders, phases, width, lane, places - 1, tick)
    + extra(tick, remainders[places - 1][lane], part_of(phases[places - 1][lane], width), width)
}

pub fn Tally.new(patterns: Frozen<Patterns>) -> Tally {
  require patterns.width >= block
  claim result.patterns == patterns
    and result.remainders == [short_zeros; block]
    and result.is_ready()
  claim every k in 0..lanes {
    every tick in 0..patterns.width { result.count(k, tick) == 0 }
  }

  plane_count = (patterns.width + block).bit_width()
  plane_size = plane_sizes.first_where(size => 8 * size >= patterns.width) else panic("too wide")
  kept_bits = patterns.width - block
  kept = List.filled_by(plane_size, at => u8((1 << (kept_bits - 8 * at).clamp(0, 8)) - 1))

  planes = List.filled(lanes * plane_count * plane_size + word, u8(0))
  prove every k in 0..lanes {
    every tick in 0..patterns.width {
      total(planes, k * plane_count * plane_size, plane_size, plane_count, tick) == 0
    }
  }

  Tally { patterns, plane_count, planes, kept }
}

// The extras that earlier blocks left for this tick.
pub inline fn Tally.due(self, place: Place) -> ShortRow {
  claim if @is_ready() {
    every k in 0..lanes { result[k] == @count(k, place) }
  }

  @counts[place]
}

pub inline fn Tally.note(edit self, place: Place, remainder: ShortRow) {
  @remainders[place] = remainder
}

// Moves on to the next block, and adds a whole width of each noted pattern from there. So each runs
// past its window, by repeating the ticks that it had in this block. `phases` are where they've got
// to.
pub simd fn Tally.add_block(edit self, phases: [ShortRow; block]) {
  claim if (old self).is_ready() {
    @is_ready() and every k in 0..lanes {
      every tick in 0..@patterns.width {
        @count(k, tick)
          == (old self).count(k, tick + block)
            + extras(@remainders, phases, @patterns.width, k, block, tick)
      }
    }
  }

  var starts = [zeros; block]
  @patterns.look_up(@remainders, edit starts)
  for place, edit start in starts[..] {
    invariant every done in 0..place {
      every k in 0..lanes {
        @patterns.has_pattern(
          starts[done][k],
          @remainders[done][k],
          part_of(phases[done][k], @patterns.width),
        )
      }
    }

    start = @patterns.starts(@remainders[place], start, phases[place])
  }

  prove every k in 0..lanes {
    every tick in 0..@patterns.width {
      added(@patterns.bytes, starts, k, block, tick)
        == extras(@remainders, phases, @patterns.width, k, block, tick)
    }
  } by {
    adds_extras(@patterns.value, starts, @remainders, phases, k, block, tick)
  }

  match @kept.size {
    32 => @add_patterns<32>(starts)
    64 => @add_patterns<64>(starts)
    96 => @add_patterns<96>(starts)
    128 => @add_patterns<128>(starts)
    else => @add_patterns<192>(starts)
  }

  @read_counts()
}

// Moves on from a block in which nothing failed.
pub simd fn Tally.skip_block(edit self) {
  claim if (old self).is_ready() { @is_ready() }
  claim every k in 0..lanes {
    every tick in 0..@patterns.width { @count(k, tick) == (old self).count(k, tick + block) }
  }

  match @kept.size {
    32 => @move_planes<32>()
    64 => @move_planes<64>()
    96 => @move_planes<96>()
    128 => @move_planes<128>()
    else => @move_planes<192>()
  }

  @read_counts()
}

inline fn Tally.move_planes<n>(edit self) {
  proved require n == @kept.size
  claim every k in 0..lanes { @has_first_words(k, @plane_count) }
  claim every k in 0..lanes {
    every tick in 0..@patterns.width { @count(k, tick) == (old self).count(k, tick + block) }
  }

  (kept, count) = (load<n>(@kept, 0), @plane_count)
  spec width = @patterns.width
  spec before = @planes
  edit planes = @planes[..]
  for plane in 0..count {
    for lane, edit first_word in @first_words[plane][..] {
      spec earlier = (planes, @first_words)
      at = (lane * count + plane) * n
      store(edit planes, at, moved(planes, at, kept, proof_only(width)))
      first_word = planes.load_le32(at)
      proof loads_word(planes, at)
      proof moves_another(
        planes, earlier.0, before, @first_words, earlier.1, n, count, width, plane, lane,
      )
    }
  }

  prove every k in 0..lanes {
    every tick in 0..width { @count(k, tick) == (old self).count(k, tick + block) }
  } by {
    total_moves(@planes, before, k * count * n, n, count, tick, width)
  }
}

inline fn each_byte<n>(f: fn(Int) -> u8) -> [u8; n] {
  claim every k in 0..n { result[k] == f(k) }

  var bits = [u8(0); n]
  for k in 0..n { bits[k] = f(k) }
  bits
}

inline fn load<n>(bytes: [u8], at: Size) -> [u8; n] {
  require at <= bytes.size - n
  claim result == bytes[at..at + n]
  claim every tick in 0..8 * n { bit_at(result, 0, tick) == bit_at(bytes, at, tick) }

  each_byte<n>(k => bytes[at + k])
}

inline fn store<n>(edit bytes: [u8], at: Size, bits: [u8; n]) {
  require at <= bytes.size - n
  claim every tick in 0..8 * n { bit_at(bytes, at, tick) == bit_at(bits, 0, tick) }
  claim every i in 0..bytes.size { at <= i < at + n or bytes[i] == (old bytes)[i] }

  for k in 0..n { bytes[at + k] = bits[k] }
}

// What a part of a plane holds after it has moved on by a block.
inline fn moved<n>(planes: [u8], at: Size, kept: [u8; n], width: ProofOnly<Int>) -> [u8; n] {
  proved require is_mask(kept, width)
  claim every tick in 0..width {
    bit_at(result, 0, tick) == moved_bit(planes, at, tick, width)
  }

  bits = load<n>(planes, at + word)
  prove every tick in 0..width {
    bit_of(bits[tick / 8] & kept[tick / 8], tick % 8) == moved_bit(planes, at, tick, width)
  } by {
    bits_combine(bits[tick / 8], kept[tick / 8], 0, tick % 8)
  }

  each_byte<n>(k => bits[k] & kept[k])
}

// A full adder for each bit. It returns the carries.
inline fn add<n>(edit plane: [u8; n], a: [u8; n], b: [u8; n]) -> [u8; n] {
  claim every tick in 0..8 * n {
    bit_at(plane, 0, tick) + 2 * bit_at(result, 0, tick)
      == bit_at(old plane, 0, tick) + bit_at(a, 0, tick) + bit_at(b, 0, tick)
  } by {
    bits_combine(a[tick / 8], b[tick / 8], (old plane)[tick / 8], tick % 8)
  }

  carries = each_byte<n>(k => (a[k] & b[k]) | (plane[k] & (a[k] ^ b[k])))
  plane = each_byte<n>(k => plane[k] ^ a[k] ^ b[k])
  carries
}

// Adds eight strings of bits to the three lowest planes, and returns the carries into the eights.
inline fn add_eight<n>(edit low: [[u8; n]; block_planes], string: fn(Int) -> [u8; n]) -> [u8; n] {
  twos = (add(edit low[0], string(0), string(1)), add(edit low[0], string(2), string(3)))
  fours = add(edit low[1], twos.0, twos.1)
  more_twos = (add(edit low[0], string(4), string(5)), add(edit low[0], string(6), string(7)))
  more_fours = add(edit low[1], more_twos.0, more_twos.1)
  add(edit low[2], fours, more_fours)
}

inline fn add_sixteen<n>(edit low: [[u8; n]; block_planes], string: fn(Int) -> [u8; n]) -> [u8; n] {
  eights = (add_eight(edit low, i => string(i)), add_eight(edit low, i => string(8 + i)))
  add(edit low[3], eights.0, eights.1)
}

// Loads a lane's pattern, and asks for the next lane's. A load that crosses two cache lines is slow
// unless both are near already.
inline fn fetch<n>(table: [u8], starts: Row, lane: Int) -> [u8; n] {
  proved require 0 <= lane < lanes
  claim every tick in 0..8 * n { bit_at(result, 0, tick) == bit_at(table, starts[lane], tick) }

  next = Int(starts[(lane + 1) % lanes])
  for offset in 0..n by 64 { table.prefetch(next + offset) }
  table.prefetch(next + n - 1)
  load<n>(table, starts[lane])
}

// This is the hot loop, for planes of `n` bytes.
inline fn Tally.add_patterns<n>(edit self, starts: [Row; block]) {
  require @plane_count >= block_planes
  proved require n == @kept.size
  claim every k in 0..lanes { @has_first_words(k, @plane_count) }
  claim every k in 0..lanes { @has_added(old self, starts, k) }

  (kept, table, count) = (load<n>(@kept, 0), @patterns.bytes[..], @plane_count)
  spec width = @patterns.width

  // This is `lanes`. With a constant the loop would be unrolled, and a whole run 15% slower.
  all_lanes = min(@planes.size / (count * n), lanes)
  proof shares.remainder_is(@planes.size, count * n, lanes, word)
  for lane in 0..all_lanes {
    invariant every i in lane * count * n..@planes.size { @planes[i] == (old @planes)[i] }
    invariant every k in 0..lane {
      @has_first_words(k, count) and @has_added(old self, starts, k)
    }

    spec before = self
    edit planes = @planes[lane * count * n..][..count * n + word]
    spec earlier = planes
    add_to_lane(edit planes, count, kept, table, starts, lane, proof_only(width))
    for plane in 0..count {
      invariant every other in 0..16 {
        every k in 0..lanes {
          if k == lane and other < plane {
            is_first_word(@first_words[other][k], planes, other * n)
          } else {
            @first_words[other][k] == before.first_words[other][k]
          }
        }
      }

      @first_words[plane][lane] = planes.load_le32(plane * n)
      proof loads_word(planes, plane * n)
    }

    prove @has_added(old self, starts, lane) by {
      @adds_a_lane(old self, planes, earlier, starts, lane)
    }

    prove @has_first_words(lane, count)
    prove every k in 0..lane {
      @has_first_words(k, count) and @has_added(old self, starts, k)
    } by {
      @keeps_a_lane(before, old self, starts, k)
    }
  }
}

inline fn add_to_lane<n>(
  edit planes: [u8],
  count: Size,
  kept: [u8; n],
  table: [u8],
  starts: [Row; block],
  lane: Int,
  width: ProofOnly<Int>,
) {
  proved require is_mask(kept, width) and 0 <= lane < lanes
  proved require block_planes <= count <= 16 and planes.size == count * n + word
  claim every i in count * n..planes.size { planes[i] == (old planes)[i] }
  claim every tick in 0..width {
    is_sum(
      total(planes, 0, n, count, tick),
      moved_total(old planes, 0, n, count, tick, width) + added(table, starts, lane, block, tick),
      count,
    )
  }

  var low = [[u8(0); n]; block_planes]
  for plane in 0..block_planes { low[plane] = moved(planes, plane * n, kept, width) }

  prove every tick in 0..width {
    low_total(low, tick) == moved_total(planes, 0, n, block_planes, tick, width)
  }

  var carries = add_all(edit low, table, starts, lane)
  for plane in 0..block_planes {
    invariant every done in 0..plane {
      every tick in 0..width { bit_at(planes, done * n, tick) == bit_at(low[done], 0, tick) }
    }

    store(edit planes, plane * n, low[plane])
  }

  prove every tick in 0..width {
    total(planes, 0, n, block_planes, tick) == low_total(low, tick)
  }

  for plane in block_planes..count {
    invariant every i in plane * n..planes.size { planes[i] == (old planes)[i] }

    // The planes so far, with what they carry into this one, hold the old counts and the patterns.
    invariant every tick in 0..width {
      total(planes, 0, n, plane, tick) + bit_at(carries, 0, tick) * (1 << plane)
        == moved_total(old planes, 0, n, plane, tick, width)
          + added(table, starts, lane, block, tick)
    }

    spec (before, carried) = (planes, carries)
    bits = moved(planes, plane * n, kept, width)
    sums = each_byte<n>(k => bits[k] ^ carries[k])
    store(edit planes, plane * n, sums)
    carries = each_byte<n>(k => bits[k] & carries[k])
    prove every tick in 0..width {
      total(planes, 0, n, plane + 1, tick) + bit_at(carries, 0, tick) * (1 << (plane + 1))
        == moved_total(old planes, 0, n, plane + 1, tick, width)
          + added(table, starts, lane, block, tick)
    } by {
      bits_combine(bits[tick / 8], carried[tick / 8], 0, tick % 8)
      prove bit_at(planes, plane * n, tick) + 2 * bit_at(carries, 0, tick)
        == moved_bit(old planes, plane * n, tick, width) + bit_at(carried, 0, tick)
      same_total(planes, 0, before, 0, n, plane, tick)
    }
  }
}

// Adds a lane's patterns to its lowest planes, and returns the carries out of those.
inline fn add_all<n>(
  edit low: [[u8; n]; block_planes],
  table: [u8],
  starts: [Row; block],
  lane: Int,
) -> [u8; n] {
  proved require 0 <= lane < lanes
  claim every tick in 0..8 * n {
    low_total(low, tick) + 32 * bit_at(result, 0, tick)
      == low_total(old low, tick) + added(table, starts, lane, block, tick)
  } by {
    unfold added(table, starts, lane, block, tick) 33
  }

  sixteens = add_sixteen(edit low, place => fetch<n>(table, starts[place], lane))
  more_sixteens = add_sixteen(edit low, place => fetch<n>(table, starts[16 + place], lane))
  add(edit low[4], sixteens, more_sixteens)
}

// Turns the first word of each plane into counts, by transposing both of its halves as 16 by 16
// bits.
simd fn Tally.read_counts(edit self) {
  proved require every k in 0..lanes { @has_first_words(k, @plane_count) }
  claim every k in 0..lanes {
    every place in 0..block { @counts[place][k] == @count(k, place) }
  } by {
    @reads_count(k, place)
  }

  var words = copy @first_words
  transpose(edit words)
  for place, pair in words {
    invariant every done in 0..place {
      every k in 0..lanes {
        @counts[done][k] == u16.wrap(words[done][k])
          and @counts[done + 16][k] == words[done][k] >> 16
      }
    }

    @counts[place] = each_short(k => u16.wrap(pair[k]))
    @counts[place + 16] = each_short(k => u16(pair[k] >> 16))
  }

  prove every k in 0..lanes {
    every place in 0..block {
      every plane in 0..16 {
        bit_of(@counts[place][k], plane) == bit_of(@first_words[plane][k], place)
      }
    }
  } by {
    halves(words[place % 16][k], plane)
  }
}

inline fn transpose(edit words: [Row; 16]) {
  claim every row in 0..16 {
    every k in 0..lanes {
      every bit in 0..32 {
        bit_of(words[row][k], bit) == bit_of((old words)[bit % 16][k], bit / 16 * 16 + row)
      }
    }
  }

  spec var stages: [[Row; 16]] = [words]
  swap_corners(edit words, 8, 0x00ff_00ff)
  spec stages += [words]
  swap_corners(edit words, 4, 0x0f0f_0f0f)
  spec stages += [words]
  swap_corners(edit words, 2, 0x3333_3333)
  spec stages += [words]
  swap_corners(edit words, 1, 0x5555_5555)
  prove every row in 0..16 {
    every k in 0..lanes {
      every bit in 0..32 {
        bit_of(words[row][k], bit) == bit_of((old words)[bit % 16][k], bit / 16 * 16 + row)
      }
    }
  } by {
    transposes(stages + [words], row, k, bit)
  }
}

// Swaps the upper right and lower left quarters of each square that's twice `side` across.
inline fn swap_corners(edit words: [Row; 16], side: Int, left: u32) {
  proved require is_corner(side, left)
  claim is_swapped(words, old words, side, left)

  for pair in 0..8 {
    invariant every row in 0..16 {
      every k in 0..lanes {
        words[row][k]
          == if pair_of(row, side) < pair {
            swapped(old words, row, k, side, left)
          } else {
            (old words)[row][k]
          }
      }
    }

    top = pair / side * 2 * side + pair % side
    proof pairs_up(pair, side)
    (upper, lower) = (words[top], words[top + side])
    words[top] = each_lane(k => (upper[k] & left) | ((lower[k] <<% side) & ~left))
    words[top + side] = each_lane(k => ((upper[k] >> side) & left) | (lower[k] & ~left))
  }
}
