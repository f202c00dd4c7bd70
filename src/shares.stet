// The two ways in which requests are shared out, as formulas that only proofs use.
import ./dice { Dice, scaled }
import ./scenario { Failure, Retry, Window }

pub spec fn is_part(part: [Int], whole: [Int]) -> Bool {
  part.size == whole.size and every i in 0..whole.size { 0 <= part[i] <= whole[i] }
}

pub spec fn both(a: [Int], b: [Int]) -> [Int] {
  opaque

  require a.size == b.size
  claim result.size == a.size and every i in 0..a.size { result[i] == a[i] + b[i] }
  claim result.sum() == a.sum() + b.sum()

  range_list(0, a.size).map(i => a[i] + b[i])
}

pub spec fn without(a: [Int], b: [Int]) -> [Int] {
  opaque

  require a.size == b.size
  claim result.size == a.size and every i in 0..a.size { result[i] == a[i] - b[i] }
  claim result.sum() == a.sum() - b.sum()

  range_list(0, a.size).map(i => a[i] - b[i])
}

// `wanted` requests are taken in a row from a circle of `total`, from a place that the roll
// chooses. This is how many are among the circle's first `passed`.
pub spec fn chosen_by(passed: Int, total: Int, wanted: Int, roll: u32) -> Int {
  start = scaled(roll, total)
  min(max(passed - start, 0), wanted) + min(passed, max(start + wanted - total, 0))
}

pub spec fn chosen_at(counts: [Int], at: Int, wanted: Int, roll: u32) -> Int {
  require 0 <= at < counts.size

  chosen_by(counts[..at].sum() + counts[at], counts.sum(), wanted, roll)
    - chosen_by(counts[..at].sum(), counts.sum(), wanted, roll)
}

// How many of each count are chosen.
pub spec fn chosen(counts: [Int], wanted: Int, roll: u32) -> [Int] {
  opaque

  require 0 <= wanted <= counts.sum(), every count in counts { count >= 0 }
  claim is_part(result, counts) and result.sum() == wanted

  parts = range_list(0, counts.size).map(at => chosen_at(counts, at, wanted, roll))
  prove every n in 0..counts.size + 1 {
    parts[..n].sum() == chosen_by(counts[..n].sum(), counts.sum(), wanted, roll)
  }

  parts
}

// Where the spacing begins, for the requests that fail in this tick.
pub spec fn phase(dice: Dice, width: Int, tick: Int, retry: Retry) -> Int {
  scaled(dice.rolled(tick, :jitter(retry)), width)
}

// `count` requests are spaced evenly over a window. This many are in its first `slots`.
pub spec fn placed(count: Int, phase: Int, width: Int, slots: Int) -> Int {
  opaque

  require count >= 0, 0 <= phase < width
  claim 0 <= result <= count
  claim if slots <= 0 { result == 0 }
  claim if slots >= width { result == count }

  (count * slots.clamp(0, width) + phase) / width
}

// And this many are in one slot, which may be outside the window.
pub spec fn share(count: Int, phase: Int, width: Int, slot: Int) -> Int {
  opaque

  require count >= 0, 0 <= phase < width
  claim result == placed(count, phase, width, slot + 1) - placed(count, phase, width, slot)
  claim result >= 0

  unfold placed(count, phase, width, slot + 1)
  unfold placed(count, phase, width, slot)
  placed(count, phase, width, slot + 1) - placed(count, phase, width, slot)
}

// Of those in a window's first `slots`, this many are sent `after` ticks after they failed. A
// refused request with no delay has to wait for the next tick.
pub spec fn resent(
  failure: Failure,
  count: Int,
  phase: Int,
  window: Window,
  slots: Int,
  after: Int,
) -> Int {
  require count >= 0, 0 <= phase < window.width()

  if after < 1 { return 0 }
  slot = after - window.shortest - if failure is :timeout { 1 } else { 0 }
  is_joined = failure is :refusal and after == 1 and slot - 1 < slots
  (if slot < slots { share(count, phase, window.width(), slot) } else { 0 })
    + if is_joined { share(count, phase, window.width(), slot - 1) } else { 0 }
}

// Of all the window's, this many are sent sooner than that.
pub spec fn resent_before(
  failure: Failure,
  count: Int,
  phase: Int,
  window: Window,
  after: Int,
) -> Int {
  require count >= 0, 0 <= phase < window.width()

  if after <= 1 { return 0 }
  slots = after - window.shortest - if failure is :timeout { 1 } else { 0 }
  placed(count, phase, window.width(), slots)
}

// Each slot gets the quotient of the count by the width. The remainders add up from slot to slot,
// and this is what they've come to before one of them.
pub spec fn carried_to(slot: Int, remainder: Int, phase: Int, width: Int) -> Int {
  opaque

  claim if width > 0 { 0 <= result < width }
  claim if slot == 0 and 0 <= phase < width { result == phase }

  if width > 0 { (remainder * slot + phase).floor_mod(width) } else { 0 }
}

// A slot gets one more whenever they reach the width.
pub spec fn extra(slot: Int, remainder: Int, phase: Int, width: Int) -> Int {
  if carried_to(slot, remainder, phase, width) + remainder >= width { 1 } else { 0 }
}

pub proof fn remainder_is(value: Int, width: Int, quotient: Int, remainder: Int) {
  require 0 <= remainder < width, value == quotient * width + remainder
  claim value.floor_mod(width) == remainder and value.floor_div(width) == quotient
}

pub proof fn carries_on(slot: Int, more: Int, remainder: Int, phase: Int, width: Int) {
  require width > 0
  claim carried_to(slot + more, remainder, phase, width)
    == carried_to(more, remainder, carried_to(slot, remainder, phase, width), width)

  so_far = carried_to(slot, remainder, phase, width)
  remainder_is(
    remainder * (slot + more) + phase,
    width,
    (remainder * slot + phase).floor_div(width) + (remainder * more + so_far).floor_div(width),
    carried_to(more, remainder, so_far, width),
  )
}

pub proof fn carries_once(slot: Int, remainder: Int, phase: Int, width: Int) {
  require 0 <= remainder < width
  claim carried_to(slot + 1, remainder, phase, width)
    == carried_to(slot, remainder, phase, width)
      + remainder
      - width * extra(slot, remainder, phase, width)

  carries_on(slot, 1, remainder, phase, width)
}

pub proof fn comes_around(slot: Int, remainder: Int, phase: Int, width: Int) {
  require width > 0
  claim carried_to(slot + width, remainder, phase, width)
    == carried_to(slot, remainder, phase, width)
}

pub proof fn share_is(count: Int, phase: Int, width: Int, slot: Int) {
  require count >= 0, 0 <= phase < width, 0 <= slot < width
  claim share(count, phase, width, slot) == count / width + extra(slot, count % width, phase, width)

  (quotient, remainder) = (count / width, count % width)
  (so_far, more) = (carried_to(slot, remainder, phase, width), extra(slot, remainder, phase, width))
  before = quotient * slot + (remainder * slot + phase) / width
  remainder_is(count * slot + phase, width, before, so_far)
}

pub proof fn is_whole(part: [Int], whole: [Int]) {
  require is_part(part, whole)
  claim part.sum() <= whole.sum() and if part.sum() == whole.sum() { part == whole }
  claim every count in part { count <= part.sum() }
}
