// Holds the retries of refused attempts, for one attempt number and a row of trials.
//
// A refusal happens as its tick begins, so its retry is due a tick sooner than a Calendar would
// have it. This looks a tick ahead in one. A retry with no delay can't be seen that soon, and so
// comes in the next tick all the same.
import ./calendar { Calendar, Tables, gain, horizon, is_halved }
import ./dice { RowDice }
import ./rows { Counts, Lane, Row, block, empty, lane_size, lanes, minus, plus, widen, wrapped }
import ./scenario { Retry, Ticks, Window }

pub type EarlyCalendar<T: Lane> {
  calendar: Calendar<T>,
  given: Counts<T>,  // what's next in the calendar, which has been given out already
}

pub spec fn EarlyCalendar.is_sound(
  self,
  dice: RowDice,
  retry: Int,
  window: Window,
  tick: Size,
) -> Bool {
  opaque

  first = tick - tick % block
  @calendar.window == window
    and @calendar.retry == retry
    and @calendar.is_sound(dice, retry, window, first, tick)
    and every k in 0..lanes { @given[k].wide() == @calendar.pending(k, first, tick, tick) }
}

// The retries that it has for a tick after this one.
pub spec fn EarlyCalendar.pending(self, lane: Int, tick: Size, later: Int) -> Int {
  require 0 <= lane < lanes

  @calendar.pending(lane, tick - tick % block, tick, later)
}

pub spec fn EarlyCalendar.is_empty_at(
  self,
  dice: RowDice,
  retry: Int,
  window: Window,
  tick: Size,
) -> Bool {
  @is_sound(dice, retry, window, tick) and every k in 0..lanes {
    every later in tick + 1..horizon { @pending(k, tick, later) == 0 }
  }
}

pub fn EarlyCalendar.new(window: Window, retry: Retry, tables: Tables) -> EarlyCalendar<T> {
  claim every dice: RowDice {
    every first: Ticks {
      if first % block == 0 and 2 * window.width() <= lane_size<T>() {
        result.is_empty_at(dice, retry, window, first)
      }
    }
  }

  EarlyCalendar { calendar: Calendar<T>.new(window, retry, tables), given: empty() }
}

// It has added the tick's refusals to what was pending, and given out the next tick's share.
pub spec fn EarlyCalendar.has_advanced(
  self,
  before: EarlyCalendar<T>,
  refused: Counts<T>,
  dice: RowDice,
  retry: Retry,
  window: Window,
  tick: Size,
  due: Counts<T>,
) -> Bool {
  (width, shortest) = (window.width(), window.shortest)
  every k in 0..lanes {
    due[k].wide() == wrapped<T>(
      before.pending(k, tick, tick + 1)
        + gain(refused, dice, retry, width, k, tick, tick + 1 - shortest)
        + gain(refused, dice, retry, width, k, tick, tick - shortest)
    )
      and every later in tick + 2..horizon {
        @pending(k, tick + 1, later) == wrapped<T>(
          before.pending(k, tick, later)
            + gain(refused, dice, retry, width, k, tick, later - shortest)
        )
      }
  }
}

// Takes the requests that were refused in this tick, and returns the retries for the next.
pub inline fn EarlyCalendar.advance(
  edit self,
  refused: Counts<T>,
  dice: RowDice,
  tick: Ticks,
) -> Counts<T> {
  spec retry = old @calendar.retry
  spec window = old @calendar.window
  spec is_valid = (old self).is_sound(dice, retry, window, tick) and is_halved(refused)
  claim if is_valid { @is_sound(dice, retry, window, tick + 1) }
  claim if is_valid {
    @has_advanced(old self, refused, dice, retry, window, tick, result)
  }

  var due = empty<T>()
  @calendar.advance(refused, dice, tick, edit due)
  undelayed = minus(due, @given)
  if (tick + 1) % block == 0 {
    @calendar.end_block(proof_only(dice), proof_only(tick + 1 - block))
  }

  @given = @calendar.peek(proof_only(dice), tick + 1)
  plus(undelayed, @given)
}

// Empties the calendar, and returns how many retries it had still to give. `from` has to be its
// next tick.
pub fn EarlyCalendar.drain(edit self, dice: RowDice, from: Ticks) -> Row {
  minus(@calendar.drain(dice, from), widen(replace(edit @given, empty())))
}
