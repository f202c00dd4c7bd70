// Holds the retries of one attempt number until they're due, for a row of trials.
//
// The requests that fail together are spaced evenly over their window. So each of its ticks gets
// the quotient of their count by its width, and some ticks get one extra, which uses up the
// remainder. The quotients cost the same for any width, and the work is in finding the extras.
import ./dice { RowDice, Rolls }
import ./patterns { Patterns }
import ./rows {
  Counts, Divisor, Lane, Row, ShortRow, block, each_count, each_short, empty, from_short, is_zero,
  lanes, least, minus, plus, short_zeros, widen, zeros,
}
import ./scenario { Ticks, Window }
import ./tally { Tally }

pub type Calendar<T: Lane> {
  window: Window,
  spread: Spread<T>,    // spaces the retries out as if the window began at once
  wait: Delay<T>,       // then holds them until it really does
  busy_until: Int = 0,  // from this tick on it's empty
}

type Spread<T: Lane> = together | narrow(Box<Narrow<T>>) | wide(Box<Wide<T>>) | vast(Box<Vast<T>>)

// Below this width it's quicker to visit each tick than to use a table.
const least_wide = 96

// A table takes up to twice its width squared. This bounds the bytes in all of a policy's tables.
const table_room = 16_000_000

// The tables that a policy's calendars share, by their width.
pub type Tables { by_width: Map<Int, Frozen<Patterns>> }

pub fn Tables.new(windows: [Window]) -> Tables {
  var by_width = Map<Int, Frozen<Patterns>>(), room = table_room
  for window in reverse windows {
    width = window.width()
    if not (least_wide <= width <= patterns.most_width) or by_width.has(width) { continue }
    if patterns.table_size(width) > room { continue }

    by_width[width] = Frozen.of(Patterns.new(width))
    room -= patterns.table_size(width)
  }

  Tables { by_width }
}

pub fn Calendar.new(window: Window, retry: Int, tables: Tables) -> Calendar<T> {
  width = window.width()
  spread: Spread<T> = if width == 1 {
    :together
  } else if tables.by_width.get(width) is some(table) {
    :wide(Box.of(Wide.new(table, retry)))
  } else if width <= most_narrow {
    :narrow(Box.of(Narrow.new(width, retry)))
  } else {
    :vast(Box.of(Vast.new(width, retry)))
  }

  Calendar { window, spread, wait: Delay.new(window.shortest) }
}

// Takes the requests that failed in this tick, and sets `due` to the retries for the next.
pub inline fn Calendar.advance(
  edit self,
  failed: Counts<T>,
  dice: RowDice,
  tick: Size,
  edit due: Counts<T>,
) {
  has_failures = not is_zero(failed)
  if has_failures {
    @busy_until = tick + @window.longest + 1 + block
  } else if tick >= @busy_until {
    due = empty()  // An empty calendar needn't turn.
    return
  }

  match edit @spread {
    :together => @wait.pass(failed, edit due)
    :narrow(narrow) => @wait.pass(narrow.advance(failed, dice, tick, has_failures), edit due)
    :wide(wide) => @wait.pass(wide.advance(failed, dice, tick, has_failures), edit due)
    :vast(vast) => @wait.pass(vast.advance(failed, dice, tick), edit due)
  }
}

// This has to be called after the last tick of each block.
pub inline fn Calendar.end_block(edit self) {
  match edit @spread {
    :together | :narrow(_) => {}
    :wide(wide) => wide.end_block()
    :vast(vast) => vast.end_block()
  }
}

// Empties the calendar, and returns how many retries were in it. `from` has to be its next tick.
pub simd fn Calendar.drain(edit self, dice: RowDice, from: Ticks) -> Row {
  var waiting = zeros, due = empty<T>()
  for tick in from..@busy_until {
    @advance(empty(), dice, tick, edit due)
    waiting = plus(waiting, widen(due))
    if (tick + 1) % block == 0 { @end_block() }
  }

  waiting
}

// Where in its window each tick's failures begin, in 65,536ths. They're rolled a block at a time.
type Phases { retry: Int, rows: [ShortRow; block] = [short_zeros; block], until: Int = 0 }

inline fn Phases.roll(edit self, dice: RowDice, tick: Size, width: Divisor) {
  if tick >= @until { @refill(dice, tick, width) }
}

simd fn Phases.refill(edit self, dice: RowDice, tick: Size, width: Divisor) {
  @until = tick - tick % block + block
  dice.roll_block(tick, :jitter(@retry), (place, roll) => {
    @rows[place] = width.fractions(roll.below(width.values))
  })
}

// Gives each row back a fixed number of ticks later.
type Delay<T: Lane> { ring: List<Counts<T>>, at: Size = 0 }

fn Delay.new(ticks: Size) -> Delay<T> { Delay { ring: List.filled(ticks + 1, empty<T>()) } }

inline fn Delay.pass(edit self, row: Counts<T>, edit earlier: Counts<T>) {
  @ring[@at] = row
  @at = if @at + 1 < @ring.size { @at + 1 } else { 0 }
  earlier = @ring[@at]
}

// How much a count has grown since it was given that long ago.
inline fn Delay.growth(edit self, row: Counts<T>) -> Counts<T> {
  @ring[@at] = row
  @at = if @at + 1 < @ring.size { @at + 1 } else { 0 }
  minus(row, @ring[@at])
}

// Where a tick's failures have their extras. `place` is how far the remainders have added up toward
// the next one, and `step` is what each tick adds. Both are in 65,536ths, so an extra is a carry.
data Spacing { step: ShortRow, place: ShortRow }

// Each part is rounded up by less than 1 + width / 65,536. After n ticks that's still too little to
// cause a wrong carry, as long as (n + 1) * (1 + width / 65,536) <= 65,536 / width.

// The widest window that a Spacing gets right from end to end.
const most_narrow = 255

// `extras` has a row for each tick from this one on, of which the last is empty. This adds to them,
// and takes out the first.
inline fn Spacing.add_and_shift(self, edit extras: [ShortRow]) -> ShortRow {
  var place = each_short(k => @place[k] +% @step[k])
  due = with_carries(extras[0], place, @step)
  for ahead in 1..extras.size {
    place = each_short(k => place[k] +% @step[k])
    extras[ahead - 1] = with_carries(extras[ahead], place, @step)
  }

  due
}

// Returns the place after the last of these ticks.
inline fn Spacing.add_to(self, edit extras: [ShortRow]) -> ShortRow {
  var place = @place
  for edit due in extras {
    place = each_short(k => place[k] +% @step[k])
    due = with_carries(due, place, @step)
  }

  place
}

inline fn with_carries(extras: ShortRow, place: ShortRow, step: ShortRow) -> ShortRow {
  each_short(k => if place[k] < step[k] { extras[k] +% 1 } else { extras[k] })
}

// A window in which it's quickest to visit every tick.
type Narrow<T: Lane> {
  divisor: Divisor,
  phases: Phases,
  quotients: Counts<T>,  // the sum of all that there have been, which may wrap
  expiring: Delay<T>,
  extras: List<ShortRow>,
}

fn Narrow.new(width: Size, retry: Int) -> Narrow<T> {
  Narrow {
    divisor: Divisor.new(width),
    phases: Phases { retry },
    quotients: empty(),
    expiring: Delay.new(width),
    extras: List.filled(width, short_zeros),
  }
}

inline fn Narrow.advance(
  edit self,
  failed: Counts<T>,
  dice: RowDice,
  tick: Size,
  has_failures: Bool,
) -> Counts<T> {
  // With no failures, any phases will do.
  if has_failures { @phases.roll(dice, tick, @divisor) }

  (quotient, remainder) = @divisor.divide(failed)
  @quotients = plus(@quotients, quotient)
  spacing = Spacing { step: @divisor.fractions(remainder), place: @phases.rows[tick % block] }
  plus(@expiring.growth(@quotients), from_short(spacing.add_and_shift(edit @extras)))
}

// A window whose extras are added a block of ticks at a time, by a Tally. Those that fall in their
// own block can't wait for that, and are found as a narrow window's are.
//
// The tally has those again, a width later. That's also when a quotient expires, so one subtraction
// takes care of both.
type Wide<T: Lane> {
  divisor: Divisor,
  quotients: Counts<T>,  // the sum of all that there have been, which may wrap
  expiring: Delay<T>,
  soon: [ShortRow; block] = [short_zeros; block],
  phases: Phases,
  blocks_left: Size = 0,       // until the tally is empty
  has_failures: Bool = false,  // in this block
  tally: Tally,
}

fn Wide.new(table: Frozen<Patterns>, retry: Int) -> Wide<T> {
  Wide {
    divisor: Divisor.new(table.width),
    phases: Phases { retry },
    quotients: empty(),
    expiring: Delay.new(table.width),
    tally: Tally.new(table),
  }
}

inline fn Wide.advance(
  edit self,
  failed: Counts<T>,
  dice: RowDice,
  tick: Size,
  has_failures: Bool,
) -> Counts<T> {
  place = tick % block
  if has_failures {
    @phases.roll(dice, tick, @divisor)
    (quotient, remainder) = @divisor.divide(failed)
    @quotients = plus(@quotients, quotient)
    @tally.note(place, remainder)
    @has_failures = true
    spacing = Spacing { step: @divisor.fractions(remainder), place: @phases.rows[place] }
    @phases.rows[place] = spacing.add_to(edit @soon[place..])
  } else {
    @tally.note(place, short_zeros)
  }

  recent = @expiring.growth(plus(@quotients, from_short(@soon[place])))
  @soon[place] = short_zeros
  plus(recent, from_short(@tally.due(place)))
}

inline fn Wide.end_block(edit self) {
  if replace(edit @has_failures, false) {
    @tally.add_block(@phases.rows)
    @blocks_left = Int(@divisor.value).ceil_div(block)
  } else if @blocks_left > 0 {
    @tally.skip_block()
    @blocks_left -= 1
  }
}

// A window of a block or more, whose double fits in a lane. Its ticks may not fit in a cache, so
// only this block's get their retries at once. The later ones are visited once, as the block ends.
type Vast<T: Lane> {
  width: u32,
  retry: Int,
  rolls: Rolls,
  blocks: List<[Counts<T>; block]>,  // a ring, in which `current` is this block
  current: Size = 0,
  unfinished: List<Line<T>> = [],  // one for each tick of this block that had failures
}

fn Vast.new(width: Size, retry: Int) -> Vast<T> {
  require width >= block

  blocks = List.filled(width.ceil_div(block), [empty<T>(); block])
  Vast { width: u32(width), retry, rolls: Rolls.new(), blocks }
}

simd fn Vast.advance(edit self, failed: Counts<T>, dice: RowDice, tick: Size) -> Counts<T> {
  edit ticks = @blocks[@current][tick % block..]
  if not is_zero(failed) {
    widths = [T.from_wide(@width); lanes]
    var line = Line {
      quotient: each_count(k => T.from_wide(failed[k].wide() / @width)),
      remainder: each_count(k => T.from_wide(failed[k].wide() % @width)),
      width: widths,
      carried: @rolls.below(widths, dice, tick, :jitter(@retry)),
      ticks_left: @width,
    }

    line.add_to(edit ticks)
    @unfinished.push(line)
  }

  replace(edit ticks[0], empty())
}

// The block that has just ended is empty, and becomes the ring's last.
simd fn Vast.end_block(edit self) {
  @current = (@current + 1) % @blocks.size
  if @unfinished.is_empty() { return }

  for ahead in 0..@blocks.size {
    edit ticks = @blocks[(@current + ahead) % @blocks.size]
    for edit line in @unfinished { line.add_to(edit ticks) }
  }

  @unfinished.clear()
}

// Works as Bresenham's algorithm does. Each tick gets the quotient, and one more whenever the
// remainders have added up to the width.
type Line<T: Lane> {
  quotient: Counts<T>,
  remainder: Counts<T>,
  width: Counts<T>,
  carried: Counts<T>,
  ticks_left: Size,
}

// Adds to the line's next ticks, as far as it goes.
//
// Where `reduced` wraps below zero it's huge, so the smaller of the two is the one to carry. That
// keeps a comparison's latency out of the chain from one pass to the next.
inline fn Line.add_to(edit self, edit ticks: [Counts<T>]) {
  reached = min(ticks.size, @ticks_left)
  (quotient, one_more) = (@quotient, plus(@quotient, [T.from_short(1); lanes]))
  (remainder, reduction) = (@remainder, minus(@remainder, @width))
  var carried = @carried
  for edit due in ticks[..reached] {
    sum = plus(carried, remainder)
    reduced = plus(carried, reduction)
    carried = least(sum, reduced)
    due = plus(due, each_count(k => if carried[k] == sum[k] { quotient[k] } else { one_more[k] }))
  }

  @carried = carried
  @ticks_left -= reached
}
