import random
import ./dice { Dice }
import ./rows { each_lane, from_wide, zeros }

fn expect_early(window: Window, ticks: Int, seed: u64) {
  expect_early_in<u16>(window, ticks, seed)
  expect_early_in<u32>(window, ticks, seed)
}

// Feeds a calendar random counts, with quiet spells in which it can empty.
fn expect_early_in<T: Lane>(window: Window, ticks: Int, seed: u64) {
  var calendar = EarlyCalendar<T>.new(window, 3, Tables.new([window])), rng = random.new(seed)
  keys = each_lane(k => Dice.new(seed, u32(k)).key)
  width = window.width()
  var expected = List.filled(ticks + window.longest + 2, zeros)
  for tick in 0..ticks {
    var refused = zeros
    if tick % 100 < 40 and rng.below(4) > 0 {
      for k in 0..lanes {
        count = rng.below(2 << rng.below(14))
        refused[k] = u32(count)
        phase = Dice { key: keys[k] }.below(width, tick, :jitter(3))
        for slot in 0..width {
          share = (count * (slot + 1) + phase) / width - (count * slot + phase) / width
          expected[tick + max(window.shortest + slot, 1)][k] += u32(share)
        }
      }
    }

    expect widen(calendar.advance(from_wide<T>(refused), RowDice.new(keys), tick))
      == expected[tick + 1]
  }

  expect calendar.drain(RowDice.new(keys), ticks)
    == each_lane(k => u32(expected[ticks + 1..].sum(row => Int(row[k]))))
}

test "each retry is due its delay later, or in the next tick" (
  shortest: u8,
  spread: u8,
  seed: u64,
) {
  window = Window { shortest: shortest % 3, longest: shortest % 3 + spread % 6 }
  expect_early(window, 1 + Int(seed % 140), seed)
}

test "so are those in wider windows, across the ends of blocks" {
  window = Window { shortest: each(0, 1), longest: each(100, 1500) }
  expect_early(window, each(2 * block, 2 * block + 1), 1)
}
