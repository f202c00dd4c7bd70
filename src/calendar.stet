// Holds the retries of one attempt number until they're due, for a row of trials.
//
// The requests that fail together are spaced evenly over their window. So each of its ticks gets
// the quotient of their count by its width, and some ticks get one extra, which uses up the
// remainder. The quotients cost the same for any width, and the work is in finding the extras.
import ./dice { RowDice, Rolls }
import ./patterns { Patterns }
import ./rows {
  Counts, Divisor, Lane, Row, ShortRow, block, each_count, each_short, empty, from_short,
  is_fraction, is_zero, lane_size, lanes, least, minus, part_of, plus, short_zeros, widen, wrapped,
  zeros,
}
import ./scenario { Retry, Ticks, Window, max_ticks }
import ./shares {
  carried_to, carries_on, carries_once, comes_around, extra, phase, share, share_is,
}
import ./tally { Tally, extras }

part proofs/calendar

// No retry is due this late.
pub const horizon = 3 * max_ticks

pub type Calendar<T: Lane> {
  pub readonly window: Window,
  pub readonly retry: ProofOnly<Retry>,
  spread: Spread<T>,     // spaces the retries out as if the window began at once
  wait: Delay<T>,        // then holds them until it really does
  busy_until: Size = 0,  // from this tick on it's empty
}

type Spread<T: Lane> = together | narrow(Box<Narrow<T>>) | wide(Box<Wide<T>>) | vast(Box<Vast<T>>)

// Below this width it's quicker to visit each tick than to use a table.
const least_wide = 96

// A table takes up to twice its width squared. This bounds the bytes in all of a policy's tables.
const table_room = 16_000_000

// The tables that a policy's calendars share, by their width.
pub type Tables { by_width: Map<Int, Frozen<Patterns>> }
  claim every width, table in @by_width { table.width == width }

pub fn Tables.new(windows: [Window]) -> Tables {
  var by_width = Map<Int, Frozen<Patterns>>(), room = table_room
  for window in reverse windows {
    width = window.width()
    if not (least_wide <= width <= patterns.most_width) or by_width.has(width) { continue }
    if patterns.table_size(width) > room { continue }

    by_width[width] = Frozen.of(Patterns.new(width))
    room -= patterns.table_size(width)
  }

  Tables { by_width }
}

pub fn Calendar.new(window: Window, retry: Retry, tables: Tables) -> Calendar<T> {
  claim every dice: RowDice {
    every first: Ticks {
      if first % block == 0 and 2 * window.width() <= lane_size<T>() {
        result.is_empty_at(dice, retry, window, first)
      }
    }
  } by {
    result.begins(dice, retry, first)
  }

  width = window.width()
  spread: Spread<T> = if width == 1 {
    :together
  } else if tables.by_width.get(width) is some(table) {
    :wide(Box.of(Wide.new(table, retry)))
  } else if width <= most_narrow {
    :narrow(Box.of(Narrow.new(width, retry)))
  } else {
    :vast(Box.of(Vast.new(width, retry)))
  }

  Calendar { window, retry: proof_only(retry), spread, wait: Delay.new(window.shortest) }
}

// What `advance` will give for a later tick, if nothing more fails.
pub spec fn Calendar.pending(self, lane: Int, first: Int, tick: Int, later: Int) -> Int {
  opaque

  require 0 <= lane < lanes, tick <= first + block
  claim 0 <= result < lane_size<T>()

  if later - tick < @window.shortest { return @wait.ahead(lane, later - tick) }
  @spread.pending(lane, first, tick, later - @window.shortest)
}

// Takes the requests that failed in this tick, and sets `due` to the retries for the next.
pub inline fn Calendar.advance(
  edit self,
  failed: Counts<T>,
  dice: RowDice,
  tick: Size,
  edit due: Counts<T>,
) {
  spec retry = old @retry
  spec first = tick - tick % block
  spec window = old @window
  spec is_valid = (old self).is_sound(dice, retry, window, first, tick)
    and is_halved(failed)
    and tick + 1 < horizon
  claim if is_valid { @is_sound(dice, retry, window, first, tick + 1) }
  claim if is_valid { @has_advanced(old self, failed, dice, retry, tick, due) }
  claim @busy_until == old @busy_until or not every k in 0..lanes { failed[k].wide() == 0 }

  has_failures = not is_zero(failed)
  if has_failures {
    @busy_until = tick + @window.longest + 1 + block
  } else if tick >= @busy_until {
    due = empty()  // An empty calendar needn't turn.
    proof if is_valid { @rests(failed, dice, retry, tick, due) }
    return
  }

  spaced = @spread.advance(
    failed,
    dice,
    tick,
    has_failures,
    @retry,
    proof_only(window.width()),
    proof_only(old @busy_until - window.shortest),
  )
  @wait.pass(spaced, edit due)
  proof if is_valid { @advances(old self, failed, spaced, dice, retry, tick, due) }
}

inline fn Spread.advance(
  edit self,
  failed: Counts<T>,
  dice: RowDice,
  tick: Size,
  has_failures: Bool,
  retry: ProofOnly<Retry>,
  width: ProofOnly<Int>,
  quiet: ProofOnly<Int>,
) -> Counts<T> {
  spec first = tick - tick % block
  spec next_quiet = if has_failures { tick + width + block } else { quiet }
  spec is_valid = width >= 1
    and (old self).is_shaped(dice, retry, width, quiet, first, tick)
    and is_halved(failed)
    and tick + 1 < horizon
    and (has_failures or every k in 0..lanes { failed[k].wide() == 0 })
  claim if is_valid { @is_shaped(dice, retry, width, next_quiet, first, tick + 1) }

  claim every k in 0..lanes {
    if is_valid {
      result[k].wide() == wrapped<T>(
        (old self).pending(k, first, tick, tick) + gain(failed, dice, retry, width, k, tick, tick)
      )
    }
  }

  claim every k in 0..lanes {
    every later in tick + 1..horizon {
      if is_valid {
        @pending(k, first, tick + 1, later) == wrapped<T>(
          (old self).pending(k, first, tick, later)
            + gain(failed, dice, retry, width, k, tick, later)
        )
      }
    }
  } by {
    unfold (old self).pending(k, first, tick, later)
    unfold @pending(k, first, tick + 1, later)
  }

  match edit self {
    :together => failed
    :narrow(narrow) => narrow.advance(failed, dice, tick, has_failures)
    :wide(wide) => {
      spec before = wide.value
      spaced = wide.advance(failed, dice, tick, has_failures)
      proof if is_valid {
        wide.advances(before, failed, dice, tick, spaced)
        wide.calms(before, failed, dice, tick, spaced, quiet - width, next_quiet - width)
      }

      spaced
    }
    :vast(vast) => vast.advance(failed, dice, tick)
  }
}

// What `advance` will give for this tick, which has to be its next, if nothing fails in it.
pub inline fn Calendar.peek(self, dice: ProofOnly<RowDice>, tick: Size) -> Counts<T> {
  spec first = tick - tick % block
  claim every k in 0..lanes {
    if @is_sound(dice, @retry, @window, first, tick) {
      result[k].wide() == @pending(k, first, tick, tick)
    }
  }

  if @window.shortest > 0 { return @wait.peek() }

  place = tick % block
  match @spread {
    :together => empty()
    :narrow(narrow) =>
      plus(minus(narrow.quotients, narrow.expiring.peek()), from_short(narrow.extras[0]))
    :wide(wide) => {
      extras = plus(from_short<T>(wide.soon[place]), from_short<T>(wide.tally.due(place)))
      plus(minus(wide.quotients, wide.expiring.peek()), extras)
    }
    :vast(vast) => vast.blocks[vast.current][place]
  }
}

// This has to be called after the last tick of each block.
pub inline fn Calendar.end_block(edit self, dice: ProofOnly<RowDice>, first: ProofOnly<Int>) {
  spec retry = old @retry
  spec tick = first + block
  spec is_valid = (old self).is_sound(dice, retry, old @window, first, tick)
  claim if is_valid {
    @is_sound(dice, retry, @window, tick, tick) and @has_ended(old self, first)
  } by {
    @ends(old self, dice, retry, first)
  }

  match edit @spread {
    :together | :narrow(_) => {}
    :wide(wide) => wide.end_block(dice, first)
    :vast(vast) => vast.end_block(dice, first)
  }

  prove if is_valid {
    @spread.is_shaped(dice, retry, @window.width(), @busy_until - @window.shortest, tick, tick)
  }
}

// Empties the calendar, and returns how many retries were in it. `from` has to be its next tick.
pub simd fn Calendar.drain(edit self, dice: RowDice, from: Ticks) -> Row {
  spec retry = old @retry
  spec first = from - from % block
  spec before = old self
  spec is_valid = before.is_sound(dice, retry, before.window, first, from)
  claim every k in 0..lanes {
    if is_valid {
      result[k] == wrapped<u32>(before.all_pending(k, first, from, horizon))
    }
  } by {
    before.is_quiet(dice, retry, k, from, horizon)
  }

  prove if is_valid { @busy_until < horizon - 1 } by {
    unfold @is_sound(dice, retry, @window, first, from)
  }

  var waiting = zeros, due = empty<T>()
  for tick in from..@busy_until {
    invariant @busy_until == before.busy_until and @window == before.window and @retry == retry
    invariant if is_valid {
      @is_sound(dice, retry, before.window, tick - tick % block, tick) and every k in 0..lanes {
        waiting[k] == wrapped<u32>(before.all_pending(k, first, from, tick))
          and every later in tick..horizon {
            @pending(k, tick - tick % block, tick, later) == before.pending(k, first, from, later)
          }
      }
    }

    @advance(empty(), dice, tick, edit due)
    waiting = plus(waiting, widen(due))
    if (tick + 1) % block == 0 { @end_block(proof_only(dice), proof_only(tick + 1 - block)) }
  }

  waiting
}

// Where in its window each tick's failures begin, in 65,536ths. They're rolled a block at a time.
type Phases { retry: Retry, rows: [ShortRow; block] = [short_zeros; block], until: Int = 0 }

inline fn Phases.roll(edit self, dice: RowDice, tick: Size, width: Divisor) {
  claim if tick < old @until { self == old self } else { @is_fresh(dice, width.value, tick) }
  claim @retry == old @retry

  if tick >= @until { @refill(dice, tick, width) }
}

simd fn Phases.refill(edit self, dice: RowDice, tick: Size, width: Divisor) {
  claim @is_fresh(dice, width.value, tick)

  @until = tick - tick % block + block
  dice.roll_block(tick, :jitter(@retry), (place, roll) => {
    invariant every done in 0..place {
      every k in 0..lanes {
        is_fraction(
          @rows[done][k],
          phase(dice.lane(k), width.value, tick - tick % block + done, @retry),
          width.value,
          1,
        )
      }
    }

    @rows[place] = width.fractions(roll.below(width.values))
  })
}

// Gives each row back a fixed number of ticks later.
type Delay<T: Lane> { ring: List<Counts<T>>, at: Size = 0 }
  claim @at < @ring.size

fn Delay.new(ticks: Size) -> Delay<T> {
  claim result.ring.size == ticks + 1
  claim every k in 0..lanes {
    every calls in 0..ticks { result.ahead(k, calls) == 0 }
  }

  Delay { ring: List.filled(ticks + 1, empty<T>()) }
}

inline fn Delay.pass(edit self, row: Counts<T>, edit earlier: Counts<T>) {
  claim @has_taken(old self, row)
  claim every k in 0..lanes {
    earlier[k].wide() == if @ring.size == 1 { row[k].wide() } else { (old self).ahead(k, 0) }
  }

  @ring[@at] = row
  @at = if @at + 1 < @ring.size { @at + 1 } else { 0 }
  earlier = @ring[@at]
}

// The row that it will give back next.
inline fn Delay.peek(self) -> Counts<T> {
  claim every k in 0..lanes { @ring.size == 1 or result[k].wide() == @ahead(k, 0) }

  @ring[if @at + 1 < @ring.size { @at + 1 } else { 0 }]
}

// How much a count has grown since it was given that long ago.
inline fn Delay.growth(edit self, row: Counts<T>) -> Counts<T> {
  claim @has_taken(old self, row)
  claim every k in 0..lanes {
    @ring.size == 1 or result[k].wide() == wrapped<T>(row[k].wide() - (old self).ahead(k, 0))
  }

  @ring[@at] = row
  @at = if @at + 1 < @ring.size { @at + 1 } else { 0 }
  minus(row, @ring[@at])
}

// Where a tick's failures have their extras. `place` is how far the remainders have added up toward
// the next one, and `step` is what each tick adds. Both are in 65,536ths, so an extra is a carry.
data Spacing { step: ShortRow, place: ShortRow }

// The widest window that a Spacing gets right from end to end. Its `step` and `place` are each
// rounded up by less than 1 + width / 65,536. After n ticks that's still too little to cause a
// wrong carry, as long as (n + 1) * (1 + width / 65,536) <= 65,536 / width.
const most_narrow = 255

// `extras` has a row for each tick from this one on, of which the last is empty. This adds to them,
// and takes out the first.
inline fn Spacing.add_and_shift(self, edit extras: [ShortRow]) -> ShortRow {
  spec width = (old extras).size
  spec is_exact = stays_exact(width, width) and @is_precise(width)
  claim if is_exact {
    extras[width - 1] == (old extras)[width - 1]
      and (every k in 0..lanes {
        result[k] == ((old extras)[0][k] + @extra(k, 0, width)) % 65_536
      })
      and every ahead in 1..width {
        every k in 0..lanes {
          extras[ahead - 1][k] == ((old extras)[ahead][k] + @extra(k, ahead, width)) % 65_536
        }
      }
  }

  var place = each_short(k => @place[k] +% @step[k])
  proof if is_exact { @goes_on(@place, place, 0, width) }

  due = with_carries(extras[0], place, @step)
  for ahead in 1..extras.size {
    invariant if is_exact {
      @has_reached(place, ahead, width) and every done in 1..ahead {
        every k in 0..lanes {
          extras[done - 1][k] == ((old extras)[done][k] + @extra(k, done, width)) % 65_536
        }
      }
    }

    spec before = place
    place = each_short(k => place[k] +% @step[k])
    proof @goes_on(before, place, ahead, width)
    extras[ahead - 1] = with_carries(extras[ahead], place, @step)
  }

  due
}

// Returns the place after the last of these ticks.
inline fn Spacing.add_to(self, edit extras: [ShortRow], width: ProofOnly<Int>) -> ShortRow {
  spec is_exact = stays_exact((old extras).size, width) and @is_precise(width)
  claim if is_exact {
    @has_reached(result, extras.size, width) and every slot, row in extras {
      every k in 0..lanes {
        row[k] == ((old extras)[slot][k] + @extra(k, slot, width)) % 65_536
      }
    }
  }

  var place = @place
  for slot, edit due in extras {
    invariant if is_exact {
      @has_reached(place, slot, width) and every done in 0..slot {
        every k in 0..lanes {
          extras[done][k] == ((old extras)[done][k] + @extra(k, done, width)) % 65_536
        }
      }
    }

    spec before = place
    place = each_short(k => place[k] +% @step[k])
    proof @goes_on(before, place, slot, width)
    due = with_carries(due, place, @step)
  }

  place
}

inline fn with_carries(extras: ShortRow, place: ShortRow, step: ShortRow) -> ShortRow {
  each_short(k => if place[k] < step[k] { extras[k] +% 1 } else { extras[k] })
}

// A window in which it's quickest to visit every tick.
type Narrow<T: Lane> {
  divisor: Divisor,
  phases: Phases,
  quotients: Counts<T>,  // the sum of all that there have been, which may wrap
  expiring: Delay<T>,
  extras: List<ShortRow>,
}

fn Narrow.new(width: Size, retry: Retry) -> Narrow<T> {
  claim every dice: RowDice {
    every first: Ticks {
      if width <= most_narrow { result.is_sound(dice, retry, width, first, first) }
    }
  }

  claim every k in 0..lanes {
    every tick: Ticks {
      every later in tick..horizon { result.pending(k, tick, later) == 0 }
    }
  }

  Narrow {
    divisor: Divisor.new(width),
    phases: Phases { retry },
    quotients: empty(),
    expiring: Delay.new(width),
    extras: List.filled(width, short_zeros),
  }
}

inline fn Narrow.advance(
  edit self,
  failed: Counts<T>,
  dice: RowDice,
  tick: Size,
  has_failures: Bool,
) -> Counts<T> {
  spec first = tick - tick % block
  spec width = Int(old @divisor.value)
  spec retry = old @phases.retry
  spec is_valid = (old self).is_sound(dice, retry, width, first, tick)
    and is_halved(failed)
    and (has_failures or every k in 0..lanes { failed[k].wide() == 0 })
  claim if is_valid {
    @is_sound(dice, retry, width, first, tick + 1) and every k in 0..lanes {
      result[k].wide() == wrapped<T>(
        (old self).pending(k, tick, tick) + gain(failed, dice, retry, width, k, tick, tick)
      )
        and every later in tick + 1..horizon {
          wrapped<T>(@pending(k, tick + 1, later)) == wrapped<T>(
            (old self).pending(k, tick, later) + gain(failed, dice, retry, width, k, tick, later)
          )
        }
    }
  }

  // With no failures, any phases will do.
  if has_failures { @phases.roll(dice, tick, @divisor) }

  (quotient, remainder) = @divisor.divide(failed)
  @quotients = plus(@quotients, quotient)
  spacing = Spacing { step: @divisor.fractions(remainder), place: @phases.rows[tick % block] }
  proof if is_valid {
    prove every row in @phases.rows {
      every k in 0..lanes { is_precise(row[k], width) }
    } by {
      if has_failures and tick >= old @phases.until { @phases.are_precise(dice, width, tick) }
    }

    spacing.spaces(failed, quotient, remainder, dice, retry, width, tick)
  }

  plus(@expiring.growth(@quotients), from_short(spacing.add_and_shift(edit @extras)))
}

// A window whose extras are added a block of ticks at a time, by a Tally. Those that fall in their
// own block can't wait for that, and are found as a narrow window's are.
//
// The tally has those again, a width later. That's also when a quotient expires, so one subtraction
// takes care of both.
type Wide<T: Lane> {
  divisor: Divisor,
  quotients: Counts<T>,  // the sum of all that there have been, which may wrap
  expiring: Delay<T>,
  soon: [ShortRow; block] = [short_zeros; block],
  phases: Phases,
  blocks_left: Size = 0,       // until the tally is empty
  has_failures: Bool = false,  // in this block
  tally: Tally,
}

fn Wide.new(table: Frozen<Patterns>, retry: Retry) -> Wide<T> {
  claim every dice: RowDice {
    every first: Ticks {
      if first % block == 0 { result.is_sound(dice, retry, table.width, first, first) }
    }
  }

  claim every calm: Int {
    every first: Ticks {
      if first % block == 0 { result.is_calm(calm, first, first) }
    }
  }

  Wide {
    divisor: Divisor.new(table.width),
    phases: Phases { retry },
    quotients: empty(),
    expiring: Delay.new(table.width),
    tally: Tally.new(table),
  }
}

inline fn Wide.advance(
  edit self,
  failed: Counts<T>,
  dice: RowDice,
  tick: Size,
  has_failures: Bool,
) -> Counts<T> {
  spec first = tick - tick % block
  spec width = Int(old @divisor.value)
  spec retry = old @phases.retry
  spec is_valid = (old self).is_sound(dice, retry, width, first, tick)
    and is_halved(failed)
    and tick + 1 < horizon
    and (has_failures or every k in 0..lanes { failed[k].wide() == 0 })
  claim if is_valid { @is_sound(dice, retry, width, first, tick + 1) }
  claim if is_valid { @has_noted(old self, failed, dice, tick, result) }
  claim if is_valid and not has_failures { @tally.remainders[tick % block] == short_zeros }
  claim every other in 0..block {
    other == tick % block or @tally.remainders[other] == (old @tally).remainders[other]
  }

  place = tick % block
  if has_failures {
    @phases.roll(dice, tick, @divisor)
    (quotient, remainder) = @divisor.divide(failed)
    @quotients = plus(@quotients, quotient)
    @tally.note(place, remainder)
    @has_failures = true
    spacing = Spacing { step: @divisor.fractions(remainder), place: @phases.rows[place] }
    proof if is_valid {
      spacing.spaces(failed, quotient, remainder, dice, retry, width, tick)
    }

    @phases.rows[place] = spacing.add_to(edit @soon[place..], proof_only(width))
    prove if is_valid { @has_spaced(old self, failed, dice, tick) } by {
      prove every k in 0..lanes {
        part_of(@phases.rows[place][k], width)
          == carried_to(block - place, remainder[k], phase(dice.lane(k), width, tick, retry), width)
      } by {
        has_part(
          @phases.rows[place][k],
          carried_to(block - place, remainder[k], phase(dice.lane(k), width, tick, retry), width),
          width,
          block - place + 1,
        )
      }
    }
  } else {
    @tally.note(place, short_zeros)
  }

  prove if is_valid { @has_spaced(old self, failed, dice, tick) }
  spec spaced = self
  recent = @expiring.growth(plus(@quotients, from_short(@soon[place])))
  @soon[place] = short_zeros
  due = plus(recent, from_short<T>(@tally.due(place)))
  proof if is_valid { @notes(spaced, old self, failed, dice, tick, due) }
  due
}

inline fn Wide.end_block(edit self, dice: ProofOnly<RowDice>, first: ProofOnly<Int>) {
  spec tick = first + block
  spec width = Int(old @divisor.value)
  spec retry = old @phases.retry
  spec is_valid = (old self).is_sound(dice, retry, width, first, tick)
  claim if is_valid { @is_sound(dice, retry, width, tick, tick) }
  claim if is_valid {
    every k in 0..lanes {
      (every other in tick - width..horizon {
        @level(k, tick, tick, other) == (old self).level(k, first, tick, other)
      })
        and every later in tick..horizon {
          @tallied(k, tick, tick, later) == (old self).tallied(k, first, tick, later)
        }
    }
  }

  claim @quotients == old @quotients and @tally.remainders == old @tally.remainders

  prove every k in 0..lanes {
    every later in 0..width {
      if is_valid and not @has_failures {
        extras(@tally.remainders, @phases.rows, width, k, block, later) == 0
      }
    }
  } by {
    same_extras(
      @tally.remainders, @phases.rows, @tally.remainders, @phases.rows, width, k, block, later,
    )
  }

  if replace(edit @has_failures, false) {
    @tally.add_block(@phases.rows)
    @blocks_left = Int(@divisor.value).ceil_div(block)
  } else if @blocks_left > 0 {
    @tally.skip_block()
    @blocks_left -= 1
  }
}

// A window of a block or more, whose double fits in a lane. Its ticks may not fit in a cache, so
// only this block's get their retries at once. The later ones are visited once, as the block ends.
type Vast<T: Lane> {
  width: u32,
  retry: Retry,
  rolls: Rolls,
  blocks: List<[Counts<T>; block]>,  // a ring, in which `current` is this block
  current: Size = 0,
  unfinished: List<Line<T>> = [],  // one for each tick of this block that had failures
}

fn Vast.new(width: Size, retry: Retry) -> Vast<T> {
  require width >= block
  claim every dice: RowDice {
    every first: Ticks {
      if first % block == 0 and 2 * width <= lane_size<T>() {
        result.is_sound(dice, retry, width, first, first)
      }
    }
  }

  claim every k in 0..lanes {
    every first: Ticks {
      every later in first..horizon { result.pending(k, first, later) == 0 }
    }
  }

  blocks = List.filled(width.ceil_div(block), [empty<T>(); block])
  Vast { width: u32(width), retry, rolls: Rolls.new(), blocks }
}

simd fn Vast.advance(edit self, failed: Counts<T>, dice: RowDice, tick: Size) -> Counts<T> {
  spec first = tick - tick % block
  spec width = Int(old @width)
  spec retry = old @retry
  spec is_valid = (old self).is_sound(dice, retry, width, first, tick) and tick + 1 < horizon
  claim if is_valid { @is_sound(dice, retry, width, first, tick + 1) }

  claim if is_valid {
    every k in 0..lanes {
      result[k].wide() == wrapped<T>(
        (old self).pending(k, first, tick) + gain(failed, dice, retry, width, k, tick, tick)
      )
        and every later in tick + 1..horizon {
          wrapped<T>(@pending(k, first, later)) == wrapped<T>(
            (old self).pending(k, first, later) + gain(failed, dice, retry, width, k, tick, later)
          )
        }
    }
  }

  edit ticks = @blocks[@current][tick % block..]
  if not is_zero(failed) {
    widths = [T.from_wide(@width); lanes]
    var line = Line {
      quotient: each_count(k => T.from_wide(failed[k].wide() / @width)),
      remainder: each_count(k => T.from_wide(failed[k].wide() % @width)),
      width: widths,
      carried: @rolls.below(widths, dice, tick, :jitter(@retry)),
      ticks_left: @width,
    }

    prove if is_valid { line.is_sound() }
    prove every k in 0..lanes {
      every later in tick..horizon {
        if is_valid {
          line.at(k, later - tick) == gain(failed, dice, retry, width, k, tick, later)
        }
      }
    } by {
      if later - tick < width {
        share_is(failed[k].wide(), line.carried[k].wide(), width, later - tick)
      }
    }

    line.add_to(edit ticks)
    prove every k in 0..lanes {
      every later in first + block..horizon {
        if is_valid {
          lines_at(@unfinished + [line], @unfinished.size + 1, k, later - first - block)
            == lines_at(@unfinished, @unfinished.size, k, later - first - block)
              + gain(failed, dice, retry, width, k, tick, later)
        }
      }
    } by {
      adds_a_line(@unfinished, line, @unfinished.size, k, later - first - block)
    }

    @unfinished.push(line)
  }

  replace(edit ticks[0], empty())
}

// The block that has just ended is empty, and becomes the ring's last.
simd fn Vast.end_block(edit self, dice: ProofOnly<RowDice>, first: ProofOnly<Int>) {
  spec tick = first + block
  spec width = Int(old @width)
  spec retry = old @retry
  spec is_valid = (old self).is_sound(dice, retry, width, first, tick)
  spec lines = old @unfinished
  claim if is_valid { @is_sound(dice, retry, width, tick, tick) }
  claim if is_valid {
    every k in 0..lanes {
      every later in tick..horizon {
        wrapped<T>(@pending(k, tick, later)) == wrapped<T>((old self).pending(k, first, later))
      }
    }
  }

  @current = (@current + 1) % @blocks.size
  prove every k in 0..lanes {
    every offset in 0..horizon {
      if is_valid { @stored(k, offset) == (old self).stored(k, offset + block) }
    }
  } by {
    prove (old self).stored(k, offset % block) == 0
  }

  if @unfinished.is_empty() { return }

  spec turned = self
  for ahead in 0..@blocks.size {
    invariant if is_valid {
      (every i, line in @unfinished { line.has_passed(lines[i], block * ahead) })
        and every k in 0..lanes {
          every offset in 0..horizon {
            @stored(k, offset) == wrapped<T>(
              turned.stored(k, offset)
                + if offset < block * ahead { lines_at(lines, lines.size, k, offset) } else { 0 }
            )
          }
        }
    }

    prove if is_valid {
      (@current + ahead) % @blocks.size == around(@current + ahead, @blocks.size)
    }

    edit ticks = @blocks[(@current + ahead) % @blocks.size]
    add_lines(edit @unfinished, edit ticks, proof_only(lines), proof_only(block * ahead))
  }

  @unfinished.clear()
}

inline fn add_lines<T: Lane>(
  edit lines: [Line<T>],
  edit ticks: [Counts<T>; block],
  whole: ProofOnly<List<Line<T>>>,
  passed: ProofOnly<Int>,
) {
  spec is_valid = passed >= 0
    and whole.size == (old lines).size
    and every i, line in old lines { line.has_passed(whole[i], passed) }
  claim if is_valid {
    (every i, line in lines { line.has_passed(whole[i], passed + block) })
      and every place in 0..block {
        every k in 0..lanes {
          ticks[place][k].wide() == wrapped<T>(
            (old ticks)[place][k].wide() + lines_at(whole, whole.size, k, passed + place)
          )
        }
      }
  }

  for done, edit line in lines {
    invariant if is_valid {
      (every i, each in lines {
        each.has_passed(whole[i], if i < done { passed + block } else { passed })
      })
        and every place in 0..block {
          every k in 0..lanes {
            ticks[place][k].wide()
              == wrapped<T>((old ticks)[place][k].wide() + lines_at(whole, done, k, passed + place))
          }
        }
    }

    line.add_to(edit ticks)
  }
}

// Works as Bresenham's algorithm does. Each tick gets the quotient, and one more whenever the
// remainders have added up to the width.
type Line<T: Lane> {
  quotient: Counts<T>,
  remainder: Counts<T>,
  width: Counts<T>,
  carried: Counts<T>,
  ticks_left: Size,
}

// Adds to the line's next ticks, as far as it goes.
//
// Where `reduced` wraps below zero it's huge, so the smaller of the two is the one to carry. That
// keeps a comparison's latency out of the chain from one pass to the next.
inline fn Line.add_to(edit self, edit ticks: [Counts<T>]) {
  spec before = old self
  claim if before.is_sound() { @has_passed(before, ticks.size) }
  claim if before.is_sound() {
    every ahead, due in ticks {
      every k in 0..lanes {
        due[k].wide() == wrapped<T>((old ticks)[ahead][k].wide() + before.at(k, ahead))
      }
    }
  }

  reached = min(ticks.size, @ticks_left)
  (quotient, one_more) = (@quotient, plus(@quotient, [T.from_short(1); lanes]))
  (remainder, reduction) = (@remainder, minus(@remainder, @width))
  var carried = @carried
  for ahead, edit due in ticks[..reached] {
    invariant if before.is_sound() {
      (every k in 0..lanes { carried[k].wide() == before.carried_by(k, ahead) })
        and every done in 0..ahead {
          every k in 0..lanes {
            ticks[done][k].wide() == wrapped<T>((old ticks)[done][k].wide() + before.at(k, done))
          }
        }
    }

    sum = plus(carried, remainder)
    reduced = plus(carried, reduction)
    carried = least(sum, reduced)
    prove every k in 0..lanes {
      if before.is_sound() {
        carried[k].wide() == before.carried_by(k, ahead + 1)
          and before.at(k, ahead) == quotient[k].wide() + if carried[k] == sum[k] { 0 } else { 1 }
      }
    } by {
      carries_once(ahead, @remainder[k].wide(), @carried[k].wide(), @width[k].wide())
    }

    due = plus(due, each_count(k => if carried[k] == sum[k] { quotient[k] } else { one_more[k] }))
  }

  @carried = carried
  @ticks_left -= reached
  prove every k in 0..lanes {
    every ahead in 0..@ticks_left {
      if before.is_sound() { @at(k, ahead) == before.at(k, ahead + reached) }
    }
  } by {
    carries_on(reached, ahead, @remainder[k].wide(), before.carried[k].wide(), @width[k].wide())
  }
}
