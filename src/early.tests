import ./rows { from_wide }
import ./spacing { Feed }

// The feed has quiet spells, in which a calendar can empty.
fn expect_early(window: Window, ticks: Int, seed: u64) {
  feed = Feed(:refusal, window, ticks, seed, bits: 14, busy_ticks: 40)
  expect_early_in<u16>(window, feed)
  expect_early_in<u32>(window, feed)
}

fn expect_early_in<T: Lane>(window: Window, feed: Feed) {
  var calendar = EarlyCalendar<T>.new(window, spacing.retry, Tables.new([window]))
  dice = RowDice.new(feed.keys)
  feed.expect_on_time((refused, tick) => widen(calendar.advance(from_wide<T>(refused), dice, tick)))
  expect calendar.drain(dice, feed.failed.size) == feed.left_over()
}

test "each retry is due its delay later, or in the next tick" (
  shortest: u8,
  spread: u8,
  seed: u64,
) {
  window = Window { shortest: shortest % 3, longest: shortest % 3 + spread % 6 }
  expect_early(window, 1 + Int(seed % 140), seed)
}

test "retries in wide windows are on time across the ends of blocks" {
  window = Window { shortest: each(0, 1), longest: each(100, 1500) }
  expect_early(window, each(2 * block, 2 * block + 1), 1)
}
