// Random failures to feed a calendar, and when the plain run's formula has their retries due.
import random
import ./dice { Dice }
import ./rows { Row, each_lane, lanes, zeros }
import ./scenario { Failure, Window }

// The attempt that fails, which decides its jitter rolls.
pub const retry = 3

pub data Feed {
  keys: Row,
  failed: List<Row>,  // in each tick
  due: List<Row>,     // in each tick, including those after the last failure
}

// Each count has up to `bits` bits. Only the first `busy_ticks` of every hundred have any.
pub fn Feed.new(
  failure: Failure,
  window: Window,
  ticks: Int,
  seed: u64,
  bits: Int,
  busy_ticks: Int = 100,
) -> Feed {
  var rng = random.new(seed)
  var feed = Feed {
    keys: each_lane(k => Dice.new(seed, u32(k)).key),
    failed: List.filled(ticks, zeros),
    due: List.filled(ticks + window.longest + 2, zeros),
  }

  width = window.width()
  for tick in 0..ticks {
    if tick % 100 >= busy_ticks or rng.below(4) == 0 { continue }

    for k in 0..lanes {
      count = rng.below(2 << rng.below(bits))
      feed.failed[tick][k] = u32(count)
      phase = Dice { key: feed.keys[k] }.below(width, tick, :jitter(retry))
      for slot in 0..width {
        share = (count * (slot + 1) + phase) / width - (count * slot + phase) / width
        delay = window.shortest + slot
        wait = if failure is :refusal { max(delay, 1) } else { delay + 1 }
        feed.due[tick + wait][k] += u32(share)
      }
    }
  }

  feed
}

// `advance` takes a tick's failures, and should return the next tick's retries.
pub fn Feed.expect_on_time(self, advance: fn(Row, Int) -> Row) {
  for tick, failed in @failed { expect advance(failed, tick) == @due[tick + 1] }
}

// What a calendar should still hold after that.
pub fn Feed.left_over(self) -> Row {
  each_lane(k => u32(@due[@failed.size + 1..].sum(row => Int(row[k]))))
}
