// What each kind of calendar has pending for a later tick, and why that changes as it should.
//
// A calendar is next advanced at `tick`, in the block that begins at `first`. Between that block's
// last tick and `end_block`, `tick` is `first + block`. Counts here may be off by a wrap.
part of calendar

pub spec fn is_in_block(first: Int, tick: Int) -> Bool {
  0 <= first <= tick <= first + block and first % block == 0 and tick < horizon
}

spec fn around(index: Int, size: Int) -> Int {
  if index < size { index } else { index - size }
}

// What it will give back after this many more calls.
spec fn Delay.ahead(self, lane: Int, calls: Int) -> Int {
  require 0 <= lane < lanes

  if not (0 <= calls < @ring.size - 1) { return 0 }
  @ring[around(@at + 1 + calls, @ring.size)][lane].wide()
}

spec fn Delay.has_taken(self, before: Delay<T>, row: Counts<T>) -> Bool {
  @ring.size == before.ring.size and every k in 0..lanes {
    every calls in 0..@ring.size - 1 {
      @ahead(k, calls)
        == if calls == @ring.size - 2 { row[k].wide() } else { before.ahead(k, calls + 1) }
    }
  }
}

// The top bit of each count is clear.
pub spec fn is_halved<T: Lane>(row: Counts<T>) -> Bool {
  every k in 0..lanes { 2 * row[k].wide() < lane_size<T>() }
}

// What a lane's failures in `tick` add to a later one, if their window begins at once.
pub spec fn gain<T: Lane>(
  failed: Counts<T>,
  dice: RowDice,
  retry: Retry,
  width: Int,
  lane: Int,
  tick: Int,
  later: Int,
) -> Int {
  require 0 <= lane < lanes, width >= 1

  share(failed[lane].wide(), phase(dice.lane(lane), width, tick, retry), width, later - tick)
}

spec fn Phases.is_ready(self, dice: RowDice, width: Int, first: Int, tick: Int) -> Bool {
  @until <= first
    or (@until == first + block and every place in max(tick - first, 0)..block {
      every k in 0..lanes {
        is_fraction(@rows[place][k], phase(dice.lane(k), width, first + place, @retry), width, 1)
      }
    })
}

// A Spacing is right for this many slots of a window.
spec fn stays_exact(slots: Int, width: Int) -> Bool {
  (2 <= width <= most_narrow and slots <= width)
    or (2 <= width <= patterns.most_width and slots <= block)
}

proof fn has_part(fraction: u16, part: Int, width: Int, errors: Int) {
  require stays_exact(errors - 1, width), is_fraction(fraction, part, width, errors)
  claim part_of(fraction, width) == part and 0 <= part < width
}

spec fn is_precise(fraction: u16, width: Int) -> Bool {
  is_fraction(fraction, part_of(fraction, width), width, 1)
}

spec fn Spacing.is_precise(self, width: Int) -> Bool {
  every k in 0..lanes { is_precise(@step[k], width) and is_precise(@place[k], width) }
}

spec fn Spacing.extra(self, lane: Int, slot: Int, width: Int) -> Int {
  require 0 <= lane < lanes

  extra(slot, part_of(@step[lane], width), part_of(@place[lane], width), width)
}

// `place` is where this many slots have taken it.
spec fn Spacing.has_reached(self, place: ShortRow, slots: Int, width: Int) -> Bool {
  every k in 0..lanes {
    is_fraction(
      place[k],
      carried_to(slots, part_of(@step[k], width), part_of(@place[k], width), width),
      width,
      slots + 1,
    )
  }
}

proof fn Spacing.goes_on(self, place: ShortRow, next: ShortRow, slot: Int, width: Int) {
  require slot >= 0, every k in 0..lanes { next[k] == place[k] +% @step[k] }
  claim if stays_exact(slot + 1, width)
      and @is_precise(width)
      and @has_reached(place, slot, width) {
    @has_reached(next, slot + 1, width)
      and every k in 0..lanes { (next[k] < @step[k]) == (@extra(k, slot, width) == 1) }
  }

  if stays_exact(slot + 1, width) and @is_precise(width) and @has_reached(place, slot, width) {
    prove every k in 0..lanes {
      is_fraction(
        next[k],
        carried_to(slot + 1, part_of(@step[k], width), part_of(@place[k], width), width),
        width,
        slot + 2,
      ) and (next[k] < @step[k]) == (@extra(k, slot, width) == 1)
    } by {
      carries(place[k], @step[k], slot, part_of(@step[k], width), part_of(@place[k], width), width)
    }
  }
}

proof fn carries(place: u16, step: u16, slot: Int, remainder: Int, phase: Int, width: Int) {
  require slot >= 0, stays_exact(slot + 1, width), is_fraction(step, remainder, width, 1)
  require is_fraction(place, carried_to(slot, remainder, phase, width), width, slot + 1)
  claim is_fraction(place +% step, carried_to(slot + 1, remainder, phase, width), width, slot + 2)
  claim (place +% step < step) == (extra(slot, remainder, phase, width) == 1)

  carries_once(slot, remainder, phase, width)
}

spec fn Narrow.pending(self, lane: Int, tick: Int, later: Int) -> Int {
  require 0 <= lane < lanes

  ahead = later - tick
  if not (0 <= ahead < @extras.size) { return 0 }
  @quotients[lane].wide() - @expiring.ahead(lane, ahead) + @extras[ahead][lane]
}

spec fn Narrow.is_sound(
  self,
  dice: RowDice,
  retry: Int,
  width: Int,
  first: Int,
  tick: Int,
) -> Bool {
  @divisor.value == width
    and width <= most_narrow
    and @extras.size == width
    and @expiring.ring.size == width + 1
    and @phases.retry == retry
    and @phases.is_ready(dice, width, first, tick)
    and (every row in @phases.rows {
      every k in 0..lanes { is_precise(row[k], width) }
    })
    and every ahead, row in @extras {
      every k in 0..lanes { row[k] < width - ahead }
    }
}

// What `expiring` has been given for a tick, or will be if nothing more fails.
spec fn Wide.level(self, lane: Int, first: Int, tick: Int, other: Int) -> Int {
  require 0 <= lane < lanes

  if other < tick { return @expiring.ahead(lane, other - tick + @divisor.value) }
  @quotients[lane].wide()
    + if 0 <= other - first < block { Int(@soon[other - first][lane]) } else { 0 }
}

// What the tally has for a tick, or will have once this block has ended.
spec fn Wide.tallied(self, lane: Int, first: Int, tick: Int, later: Int) -> Int {
  require 0 <= lane < lanes, tick <= first + block

  beyond = later - first - block
  @tally.count(lane, later - first)
    + if 0 <= beyond < @divisor.value {
      extras(@tally.remainders, @phases.rows, @divisor.value, lane, tick - first, beyond)
    } else {
      0
    }
}

spec fn Wide.pending(self, lane: Int, first: Int, tick: Int, later: Int) -> Int {
  require 0 <= lane < lanes, tick <= first + block

  @level(lane, first, tick, later)
    - @level(lane, first, tick, later - @divisor.value)
    + @tallied(lane, first, tick, later)
}

spec fn Wide.is_sound(self, dice: RowDice, retry: Int, width: Int, first: Int, tick: Int) -> Bool {
  is_in_block(first, tick)
    and @divisor.value == width
    and @tally.patterns.width == width
    and @expiring.ring.size == width + 1
    and @phases.retry == retry
    and @phases.is_ready(dice, width, first, tick)
    and @tally.is_ready()
    and (if @has_failures {
      @phases.until == first + block
    } else {
      every place in 0..tick - first { @tally.remainders[place] == short_zeros }
    })
    and (every place, row in @soon {
      every k in 0..lanes {
        row[k] <= if first + place < tick { 0 } else { tick - first }
      }
    })
    and every k in 0..lanes {
      every later in block * @blocks_left..width { @tally.count(k, later) == 0 }
    }
}

// Nothing has failed since a block before `calm`. Each part then empties by itself, and not only
// their sum, so it's harmless that an empty calendar doesn't turn.
spec fn Wide.is_calm(self, calm: Int, first: Int, tick: Int) -> Bool {
  width = @divisor.value
  is_in_block(first, tick)
    and (every k in 0..lanes {
      (every other in max(calm, tick - width)..horizon {
        @level(k, first, tick, other) == @quotients[k].wide()
      })
        and every later in max(calm + width, tick)..horizon { @tallied(k, first, tick, later) == 0 }
    })
    and every place, row in @tally.remainders {
      first + place + (if first + place < tick { block } else { 0 }) <= calm or row == short_zeros
    }
}

// The first `places` have the same patterns in both.
proof fn same_extras(
  remainders: [ShortRow],
  phases: [ShortRow],
  other_remainders: [ShortRow],
  other_phases: [ShortRow],
  width: Int,
  lane: Int,
  places: Int,
  tick: Int,
) {
  require 0 <= lane < lanes, width > 0, places <= block
  require remainders.size == block,
    phases.size == block,
    other_remainders.size == block,
    other_phases.size == block
  require every place in 0..places {
    remainders[place] == other_remainders[place]
      and (remainders[place] == short_zeros or phases[place] == other_phases[place])
  }

  claim extras(remainders, phases, width, lane, places, tick)
    == extras(other_remainders, other_phases, width, lane, places, tick)
  claim if every place in 0..places { remainders[place] == short_zeros } {
    extras(remainders, phases, width, lane, places, tick) == 0
  }

  if places > 0 {
    same_extras(remainders, phases, other_remainders, other_phases, width, lane, places - 1, tick)
  }
}

// What it adds to the tick that's this many from its next one.
spec fn Line.at(self, lane: Int, ahead: Int) -> Int {
  opaque

  require 0 <= lane < lanes
  claim if ahead >= @ticks_left { result == 0 }

  if ahead >= @ticks_left { return 0 }
  @quotient[lane].wide()
    + extra(ahead, @remainder[lane].wide(), @carried[lane].wide(), @width[lane].wide())
}

spec fn Line.is_sound(self) -> Bool {
  opaque

  every k in 0..lanes {
    width = @width[k].wide()
    @remainder[k].wide() < width and @carried[k].wide() < width and 2 * width <= lane_size<T>()
  }
}

spec fn Line.has_passed(self, before: Line<T>, ticks: Int) -> Bool {
  @is_sound() and @ticks_left == max(before.ticks_left - ticks, 0) and every k in 0..lanes {
    every ahead in 0..@ticks_left { @at(k, ahead) == before.at(k, ahead + ticks) }
  }
}

spec fn lines_at<T: Lane>(lines: [Line<T>], count: Int, lane: Int, ahead: Int) -> Int {
  opaque

  require 0 <= lane < lanes, count <= lines.size
  claim if every i in 0..count { ahead >= lines[i].ticks_left } { result == 0 }

  if count <= 0 {
    0
  } else {
    lines_at(lines, count - 1, lane, ahead) + lines[count - 1].at(lane, ahead)
  }
}

proof fn adds_a_line<T: Lane>(lines: [Line<T>], line: Line<T>, count: Int, lane: Int, ahead: Int) {
  require 0 <= lane < lanes, count <= lines.size
  claim lines_at(lines + [line], count, lane, ahead) == lines_at(lines, count, lane, ahead)

  if count > 0 { adds_a_line(lines, line, count - 1, lane, ahead) }
}

// What the ring has for the tick that's this far from the start of the current block.
spec fn Vast.stored(self, lane: Int, offset: Int) -> Int {
  require 0 <= lane < lanes

  if not (0 <= offset < block * @blocks.size) or @current >= @blocks.size { return 0 }
  @blocks[around(@current + offset / block, @blocks.size)][offset % block][lane].wide()
}

spec fn Vast.pending(self, lane: Int, first: Int, later: Int) -> Int {
  require 0 <= lane < lanes

  beyond = later - first - block
  @stored(lane, later - first)
    + if beyond >= 0 { lines_at(@unfinished, @unfinished.size, lane, beyond) } else { 0 }
}

spec fn Vast.is_sound(self, dice: RowDice, retry: Int, width: Int, first: Int, tick: Int) -> Bool {
  is_in_block(first, tick)
    and @width == width
    and block <= width <= block * @blocks.size
    and 2 * width <= lane_size<T>()
    and @current < @blocks.size
    and @retry == retry
    and @rolls.is_ready(dice, tick, :jitter(@retry))
    and (every line in @unfinished { line.is_sound() and line.ticks_left <= width })
    and every place in 0..tick - first {
      every k in 0..lanes { @stored(k, place) == 0 }
    }
}

spec fn Spread.pending(self, lane: Int, first: Int, tick: Int, later: Int) -> Int {
  opaque

  require 0 <= lane < lanes, tick <= first + block
  claim 0 <= result < lane_size<T>()

  match self {
    :together => 0
    :narrow(narrow) => wrapped<T>(narrow.pending(lane, tick, later))
    :wide(wide) => wrapped<T>(wide.pending(lane, first, tick, later))
    :vast(vast) => wrapped<T>(vast.pending(lane, first, later))
  }
}

// It has nothing for `quiet`, or any later tick.
spec fn Spread.is_sound(
  self,
  dice: RowDice,
  retry: Int,
  width: Int,
  quiet: Int,
  first: Int,
  tick: Int,
) -> Bool {
  is_in_block(first, tick)
    and quiet <= tick + width + block - 1
    and @is_shaped(dice, retry, width, quiet, first, tick)
    and every k in 0..lanes {
      every later in max(quiet, tick)..horizon { @pending(k, first, tick, later) == 0 }
    }
}

spec fn Spread.is_shaped(
  self,
  dice: RowDice,
  retry: Int,
  width: Int,
  quiet: Int,
  first: Int,
  tick: Int,
) -> Bool {
  opaque

  match self {
    :together => width == 1
    :narrow(narrow) => narrow.is_sound(dice, retry, width, first, tick)
    :wide(wide) =>
      wide.is_sound(dice, retry, width, first, tick) and wide.is_calm(quiet - width, first, tick)
    :vast(vast) => vast.is_sound(dice, retry, width, first, tick)
  }
}

proof fn Spread.rests(
  self,
  dice: RowDice,
  retry: Int,
  width: Int,
  quiet: Int,
  first: Int,
  tick: Int,
) {
  require @is_sound(dice, retry, width, quiet, first, tick),
    quiet <= tick < first + block,
    tick + 1 < horizon
  claim @is_sound(dice, retry, width, quiet, first, tick + 1)

  if self is :wide(wide) { wide.rests(dice, retry, width, quiet - width, first, tick) }

  prove every k in 0..lanes {
    every later in tick + 1..horizon { @pending(k, first, tick + 1, later) == 0 }
  } by {
    unfold @pending(k, first, tick + 1, later)
    unfold @pending(k, first, tick, later - 1)
  }
}

proof fn Wide.rests(self, dice: RowDice, retry: Int, width: Int, calm: Int, first: Int, tick: Int) {
  require @is_sound(dice, retry, width, first, tick), @is_calm(calm, first, tick)
  require calm + width <= tick < first + block, tick + 1 < horizon
  claim @is_sound(dice, retry, width, first, tick + 1) and @is_calm(calm, first, tick + 1)

  prove every k in 0..lanes { @soon[tick - first][k] == 0 } by {
    prove @level(k, first, tick, tick) == @quotients[k].wide()
  }
}

spec fn Line.carried_by(self, lane: Int, ahead: Int) -> Int {
  require 0 <= lane < lanes

  carried_to(ahead, @remainder[lane].wide(), @carried[lane].wide(), @width[lane].wide())
}

// All the rows are for the block that this tick is in.
spec fn Phases.is_fresh(self, dice: RowDice, width: Int, tick: Int) -> Bool {
  first = tick - tick % block
  @until == first + block and @is_ready(dice, width, first, first)
}

proof fn Phases.are_precise(self, dice: RowDice, width: Int, tick: Int) {
  require @is_fresh(dice, width, tick), stays_exact(0, width)
  claim every row in @rows {
    every k in 0..lanes { is_precise(row[k], width) }
  }
}

proof fn Spacing.spaces<T: Lane>(
  self,
  failed: Counts<T>,
  quotient: Counts<T>,
  remainder: ShortRow,
  dice: RowDice,
  retry: Retry,
  width: Int,
  tick: Int,
) {
  require stays_exact(0, width)
  require every k in 0..lanes {
    quotient[k].wide() == failed[k].wide() / width
      and remainder[k] == failed[k].wide() % width
      and is_fraction(@step[k], remainder[k], width, 1)
      and (is_fraction(@place[k], phase(dice.lane(k), width, tick, retry), width, 1)
        or (failed[k].wide() == 0 and is_precise(@place[k], width)))
  }

  claim @is_precise(width)
  claim every k in 0..lanes {
    part_of(@step[k], width) == remainder[k]
      and (if is_fraction(@place[k], phase(dice.lane(k), width, tick, retry), width, 1) {
        part_of(@place[k], width) == phase(dice.lane(k), width, tick, retry)
      })
  }

  claim every k in 0..lanes {
    every later in tick..tick + width {
      gain(failed, dice, retry, width, k, tick, later)
        == quotient[k].wide() + @extra(k, later - tick, width)
    }
  }

  prove every k in 0..lanes {
    part_of(@step[k], width) == remainder[k]
      and (if is_fraction(@place[k], phase(dice.lane(k), width, tick, retry), width, 1) {
        part_of(@place[k], width) == phase(dice.lane(k), width, tick, retry)
      })
  }

  prove every k in 0..lanes {
    every later in tick..tick + width {
      gain(failed, dice, retry, width, k, tick, later)
        == quotient[k].wide() + @extra(k, later - tick, width)
    }
  } by {
    share_is(failed[k].wide(), phase(dice.lane(k), width, tick, retry), width, later - tick)
  }
}

// Whether a later tick gets an extra from a lane's failures, if their pattern goes on for ever.
spec fn Wide.extra(
  self,
  failed: Counts<T>,
  dice: RowDice,
  lane: Int,
  tick: Int,
  later: Int,
) -> Int {
  require 0 <= lane < lanes

  width = @divisor.value
  extra(
    later - tick,
    failed[lane].wide() % width,
    phase(dice.lane(lane), width, tick, @phases.retry),
    width,
  )
}

// It has taken a tick's failures, and hasn't yet given out that tick's retries.
spec fn Wide.has_spaced(
  self,
  before: Wide<T>,
  failed: Counts<T>,
  dice: RowDice,
  tick: Size,
) -> Bool {
  (place, width) = (tick % block, @divisor.value)
  (every earlier in 0..place {
    @tally.remainders[earlier] == before.tally.remainders[earlier]
      and (@tally.remainders[earlier] == short_zeros
        or @phases.rows[earlier] == before.phases.rows[earlier])
  })
    and every k in 0..lanes {
      remainder = failed[k].wide() % width
      @quotients[k].wide() == wrapped<T>(before.quotients[k].wide() + failed[k].wide() / width)
        and @tally.remainders[place][k] == remainder
        and (remainder == 0
          or part_of(@phases.rows[place][k], width) == carried_to(
            block - place,
            remainder,
            phase(dice.lane(k), width, tick, @phases.retry),
            width,
          ))
        and every other in 0..block {
          @soon[other][k]
            == before.soon[other][k]
              + if other < place {
                0
              } else {
                before.extra(failed, dice, k, tick, tick - place + other)
              }
        }
    }
}

spec fn Wide.has_noted(
  self,
  before: Wide<T>,
  failed: Counts<T>,
  dice: RowDice,
  tick: Size,
  due: Counts<T>,
) -> Bool {
  (first, width) = (tick - tick % block, @divisor.value)
  every k in 0..lanes {
    quotient = failed[k].wide() / width
    @quotients[k].wide() == wrapped<T>(before.quotients[k].wide() + quotient)
      and due[k].wide() == wrapped<T>(
        before.pending(k, first, tick, tick) + quotient + before.extra(failed, dice, k, tick, tick)
      )
      and (every other in tick + 1 - width..horizon {
        more = if other < tick {
          0
        } else if other < first + block {
          quotient + before.extra(failed, dice, k, tick, other)
        } else {
          quotient
        }

        wrapped<T>(@level(k, first, tick + 1, other))
            == wrapped<T>(before.level(k, first, tick, other) + more)
          and (failed[k].wide() > 0
            or before.level(k, first, tick, other) != before.quotients[k].wide()
            or @level(k, first, tick + 1, other) == @quotients[k].wide())
      })
      and every later in tick + 1..horizon {
        more = if first + block <= later < first + block + width {
          before.extra(failed, dice, k, tick, later)
        } else {
          0
        }

        @tallied(k, first, tick + 1, later) == before.tallied(k, first, tick, later) + more
      }
  }
}

proof fn Wide.notes(
  self,
  spaced: Wide<T>,
  before: Wide<T>,
  failed: Counts<T>,
  dice: RowDice,
  tick: Size,
  due: Counts<T>,
) {
  spec first = tick - tick % block
  spec place = tick % block
  spec width = Int(@divisor.value)

  require before.is_sound(dice, @phases.retry, width, first, tick),
    spaced.has_spaced(before, failed, dice, tick)
  require spaced.divisor == @divisor,
    spaced.phases == @phases,
    spaced.quotients == @quotients,
    spaced.tally == @tally
  require @expiring.ring.size == width + 1, @tally.patterns.width == width
  require every other in 0..block { other == place or @soon[other] == spaced.soon[other] }
  require every k in 0..lanes {
    latest = wrapped<T>(@quotients[k].wide() + spaced.soon[place][k])
    due[k].wide() == wrapped<T>(latest - before.expiring.ahead(k, 0) + before.tally.count(k, place))
      and (every calls in 0..width {
        @expiring.ahead(k, calls)
          == if calls == width - 1 { latest } else { before.expiring.ahead(k, calls + 1) }
      })
      and every later in 0..width { @tally.count(k, later) == before.tally.count(k, later) }
  }

  claim @has_noted(before, failed, dice, tick, due)

  prove every k in 0..lanes {
    every later in tick + 1..horizon {
      more = if first + block <= later < first + block + width {
        before.extra(failed, dice, k, tick, later)
      } else {
        0
      }

      @tallied(k, first, tick + 1, later) == before.tallied(k, first, tick, later) + more
    }
  } by {
    beyond = later - first - block
    unfold extras(@tally.remainders, @phases.rows, width, k, place + 1, beyond)
    same_extras(
      @tally.remainders, @phases.rows, before.tally.remainders, before.phases.rows, width, k, place,
      beyond,
    )
    carries_on(
      block - place,
      beyond,
      failed[k].wide() % width,
      phase(dice.lane(k), width, tick, @phases.retry),
      width,
    )
  }
}

proof fn Wide.advances(
  self,
  before: Wide<T>,
  failed: Counts<T>,
  dice: RowDice,
  tick: Size,
  due: Counts<T>,
) {
  spec first = tick - tick % block
  spec width = Int(@divisor.value)
  spec retry = @phases.retry

  require @has_noted(before, failed, dice, tick, due),
    before.divisor == @divisor,
    before.phases.retry == retry,
    tick < horizon,
    width >= block

  claim every k in 0..lanes {
    due[k].wide() == wrapped<T>(
      before.pending(k, first, tick, tick) + gain(failed, dice, retry, width, k, tick, tick)
    )
  } by {
    share_is(failed[k].wide(), phase(dice.lane(k), width, tick, retry), width, 0)
  }

  claim every k in 0..lanes {
    every later in tick + 1..horizon {
      wrapped<T>(@pending(k, first, tick + 1, later)) == wrapped<T>(
        before.pending(k, first, tick, later) + gain(failed, dice, retry, width, k, tick, later)
      )
    }
  } by {
    start = phase(dice.lane(k), width, tick, retry)
    if later - tick < width { share_is(failed[k].wide(), start, width, later - tick) }
    comes_around(later - tick - width, failed[k].wide() % width, start, width)
  }
}

proof fn Wide.calms(
  self,
  before: Wide<T>,
  failed: Counts<T>,
  dice: RowDice,
  tick: Size,
  due: Counts<T>,
  calm: Int,
  next_calm: Int,
) {
  spec first = tick - tick % block
  spec width = Int(@divisor.value)

  require @is_sound(dice, @phases.retry, width, first, tick + 1), before.divisor == @divisor
  require @has_noted(before, failed, dice, tick, due), before.is_calm(calm, first, tick)
  require every other in 0..block {
    other == tick % block or @tally.remainders[other] == before.tally.remainders[other]
  }

  require next_calm == tick + block
    or (next_calm == calm
      and @tally.remainders[tick % block] == short_zeros
      and every k in 0..lanes { failed[k].wide() == 0 })

  claim @is_calm(next_calm, first, tick + 1)
}

pub spec fn Calendar.is_sound(
  self,
  dice: RowDice,
  retry: Int,
  window: Window,
  first: Int,
  tick: Int,
) -> Bool {
  opaque

  @window == window
    and @retry == retry
    and @wait.ring.size == window.shortest + 1
    and @spread.is_sound(dice, retry, window.width(), @busy_until - window.shortest, first, tick)
    and every k in 0..lanes {
      every calls in max(@busy_until - tick, 0)..window.shortest { @wait.ahead(k, calls) == 0 }
    }
}

pub spec fn Calendar.is_empty_at(
  self,
  dice: RowDice,
  retry: Int,
  window: Window,
  first: Int,
) -> Bool {
  @window == window and @is_sound(dice, retry, window, first, first) and every k in 0..lanes {
    every later in first..horizon { @pending(k, first, first, later) == 0 }
  }
}

proof fn Calendar.begins(self, dice: RowDice, retry: Int, first: Ticks) {
  spec width = @window.width()

  require first % block == 0,
    @retry == retry,
    @busy_until == 0,
    @wait.ring.size == @window.shortest + 1
  require every k in 0..lanes {
    every calls in 0..@window.shortest { @wait.ahead(k, calls) == 0 }
  }

  require match @spread {
    :together => width == 1
    :narrow(narrow) => narrow.is_sound(dice, retry, width, first, first) and every k in 0..lanes {
      every later in first..horizon { narrow.pending(k, first, later) == 0 }
    }
    :wide(wide) => wide.is_sound(dice, retry, width, first, first)
      and wide.is_calm(-@window.shortest - width, first, first)
    :vast(vast) => vast.is_sound(dice, retry, width, first, first) and every k in 0..lanes {
      every later in first..horizon { vast.pending(k, first, later) == 0 }
    }
  }

  claim @is_empty_at(dice, retry, @window, first)

  unfold @is_sound(dice, retry, @window, first, first)
}

// It has added the tick's failures to what was pending, and given out that tick's share.
pub spec fn Calendar.has_advanced(
  self,
  before: Calendar<T>,
  failed: Counts<T>,
  dice: RowDice,
  retry: Retry,
  tick: Size,
  due: Counts<T>,
) -> Bool {
  first = tick - tick % block
  every k in 0..lanes {
    due[k].wide() == wrapped<T>(
      before.pending(k, first, tick, tick)
        + gain(failed, dice, retry, @window.width(), k, tick, tick - @window.shortest)
    )
      and every later in tick + 1..horizon {
        @pending(k, first, tick + 1, later) == wrapped<T>(
          before.pending(k, first, tick, later)
            + gain(failed, dice, retry, @window.width(), k, tick, later - @window.shortest)
        )
      }
  }
}

proof fn Calendar.rests(
  self,
  failed: Counts<T>,
  dice: RowDice,
  retry: Retry,
  tick: Size,
  due: Counts<T>,
) {
  spec first = tick - tick % block

  require @is_sound(dice, retry, @window, first, tick), @busy_until <= tick < horizon - 1
  require every k in 0..lanes { failed[k].wide() == 0 and due[k].wide() == 0 }

  claim @is_sound(dice, retry, @window, first, tick + 1)
    and @has_advanced(self, failed, dice, retry, tick, due)

  @spread.rests(dice, retry, @window.width(), @busy_until - @window.shortest, first, tick)

  prove every k in 0..lanes {
    every later in tick + 1..horizon { @pending(k, first, tick + 1, later) == 0 }
  }
}

proof fn Calendar.advances(
  self,
  before: Calendar<T>,
  failed: Counts<T>,
  spaced: Counts<T>,
  dice: RowDice,
  retry: Retry,
  tick: Size,
  due: Counts<T>,
) {
  spec first = tick - tick % block
  spec width = @window.width()
  spec shortest = @window.shortest

  require before.is_sound(dice, retry, @window, first, tick), tick + 1 < horizon
  require @busy_until == tick + @window.longest + 1 + block
    or (@busy_until == before.busy_until and every k in 0..lanes { failed[k].wide() == 0 })
  require @spread.is_shaped(dice, retry, width, @busy_until - shortest, first, tick + 1)
  require @retry == retry, @wait.has_taken(before.wait, spaced)
  require every k in 0..lanes {
    due[k].wide() == (if @wait.ring.size == 1 { spaced[k].wide() } else { before.wait.ahead(k, 0) })
      and spaced[k].wide() == wrapped<T>(
        before.spread.pending(k, first, tick, tick)
          + gain(failed, dice, retry, width, k, tick, tick)
      )
      and every later in tick + 1..horizon {
        @spread.pending(k, first, tick + 1, later) == wrapped<T>(
          before.spread.pending(k, first, tick, later)
            + gain(failed, dice, retry, width, k, tick, later)
        )
      }
  }

  claim @is_sound(dice, retry, @window, first, tick + 1)
    and @has_advanced(before, failed, dice, retry, tick, due)
}

pub spec fn Calendar.has_ended(self, before: Calendar<T>, first: Int) -> Bool {
  tick = first + block
  every k in 0..lanes {
    every later in tick..horizon {
      @pending(k, tick, tick, later) == before.pending(k, first, tick, later)
    }
  }
}

proof fn Calendar.ends(self, before: Calendar<T>, dice: RowDice, retry: Retry, first: Int) {
  spec tick = first + block

  require before.is_sound(dice, retry, @window, first, tick),
    @retry == retry,
    @wait == before.wait,
    @busy_until == before.busy_until
  require @spread.is_shaped(
    dice,
    retry,
    @window.width(),
    @busy_until - @window.shortest,
    tick,
    tick,
  )
  require every k in 0..lanes {
    every later in tick..horizon {
      @spread.pending(k, tick, tick, later) == before.spread.pending(k, first, tick, later)
    }
  }

  claim @is_sound(dice, retry, @window, tick, tick) and @has_ended(before, first)
}

pub spec fn Calendar.all_pending(self, lane: Int, first: Int, tick: Int, end: Int) -> Int {
  opaque

  require 0 <= lane < lanes, tick <= first + block
  decreases end - tick

  if end <= tick {
    0
  } else {
    @all_pending(lane, first, tick, end - 1) + @pending(lane, first, tick, end - 1)
  }
}

proof fn Calendar.is_quiet(self, dice: RowDice, retry: Retry, lane: Int, tick: Size, end: Int) {
  spec first = tick - tick % block

  require 0 <= lane < lanes,
    @is_sound(dice, retry, @window, first, tick),
    max(@busy_until, tick) <= end <= horizon

  claim @all_pending(lane, first, tick, end)
    == @all_pending(lane, first, tick, max(@busy_until, tick))

  if end > max(@busy_until, tick) { @is_quiet(dice, retry, lane, tick, end - 1) }
}
