import ./rows { each_lane, from_wide }
import ./spacing { Feed }

fn Calendar.step(edit self, failed: Row, keys: Row, tick: Size) -> Row {
  var due = empty<T>()
  @advance(from_wide(failed), RowDice.new(keys), tick, edit due)
  if (tick + 1) % block == 0 {
    @end_block(proof_only(RowDice.new(keys)), proof_only(tick + 1 - block))
  }

  widen(due)
}

// Feeds a calendar random counts, and compares it with the formula that the plain run uses.
fn expect_even_spacing(window: Window, tables: Tables, ticks: Int, seed: u64) {
  expect_even_in(Calendar<u16>.new(window, spacing.retry, tables), ticks, seed)
  expect_even_in(Calendar<u32>.new(window, spacing.retry, tables), ticks, seed)
}

fn expect_even_in<T: Lane>(take calendar: Calendar<T>, ticks: Int, seed: u64) {
  feed = Feed(:timeout, calendar.window, ticks, seed, bits: if T.is_short { 15 } else { 24 })
  feed.expect_on_time((failed, tick) => calendar.step(failed, feed.keys, tick))
  expect calendar.drain(RowDice.new(zeros), ticks) == feed.left_over()
}

test "retries come due as they do in the plain run" (shortest: u8, spread: u8, seed: u64) {
  window = Window { shortest: shortest % 8, longest: shortest % 8 + spread % 12 }
  expect_even_spacing(window, Tables.new([window]), 30, seed)
}

test "retries come due on time at the widths where the method changes" {
  width = each(most_narrow, most_narrow + 1)
  expect_even_spacing(Window { shortest: 1, longest: width }, Tables.new([]), 40, 1)
}

test "retries come due on time in the widest window that short lanes take" {
  window = Window { shortest: 1, longest: 1 << 15 }
  expect_even_in(Calendar<u16>.new(window, spacing.retry, Tables.new([])), 2, 1)
}

// Uses the method for the widest windows on one that's quicker to check.
fn vast_calendar<T: Lane>(width: Int) -> Calendar<T> {
  window = Window { shortest: 1, longest: width }
  Calendar {
    window,
    retry: proof_only(spacing.retry),
    spread: :vast(Box.of(Vast.new(width, spacing.retry))),
    wait: Delay.new(window.shortest),
  }
}

test "retries come due on time in a ring of blocks, as it goes around" {
  width = each(block, block + 1, block + 2, 2 * block - 1, 2 * block, 2 * block + 1)
  expect_even_in(vast_calendar<u16>(width), 4 * block + 5, 1)
  expect_even_in(vast_calendar<u32>(width), 4 * block + 5, 1)
}

test "retries come due on time in windows that are read from a table" {
  window = Window {
    shortest: 1,
    longest: each(least_wide, 256, 257, 512, 513, 1024, 1025, patterns.most_width),
  }

  expect_even_spacing(window, Tables.new([window]), 70, 1)
}

test "a calendar that has emptied can be used again" {
  window = Window { shortest: 2, longest: 1 + each(1, 4, 100, 1500) }
  var calendar = Calendar<u16>.new(window, 0, Tables.new([window]))
  for tick in [0, 2021, 4095] {
    expect calendar.step([7; lanes], zeros, tick) == zeros
    expect calendar.drain(RowDice.new(zeros), tick + 1) == [7; lanes]
    expect calendar.step(zeros, zeros, tick + 2000) == zeros
  }
}

test "a tally's counts can reach the width" {
  width = each(127, 128, 255)
  window = Window { shortest: 0, longest: width - 1 }
  var calendar = Calendar<u16>.new(window, 0, Tables.new([window])), due = zeros
  keys = each_lane(k => u32(k))
  ticks = 2 * width + 40
  for tick in 0..ticks {
    due = plus(due, calendar.step([u32(width - 1); lanes], keys, tick))
  }

  expect plus(due, calendar.drain(RowDice.new(zeros), ticks)) == [u32(ticks * (width - 1)); lanes]
}
