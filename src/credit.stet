// What's left of the retry budget in each lane.
import ./circle { CircleDraw, Draw }
import ./dice { Rolls, RowDice }
import ./rows {
  Counts, Lane, Row, each_lane, from_wide, is_zero, lane_size, lanes, least, minus, wrapped,
}
import ./scenario { Budget, Ticks }

pub type Credit {
  pub readonly hundredths: Row,  // of a retry
  rolls: Rolls,                  // choose which requests are denied
}

pub spec fn Credit.is_ready(self, dice: RowDice, tick: Int) -> Bool {
  @rolls.is_ready(dice, tick, :budget)
}

// The reserve starts full.
pub fn Credit.new(budget: Budget?) -> Credit {
  Credit { hundredths: [u32(100 * (budget?.reserve else 0)); lanes], rolls: Rolls.new() }
}

pub inline fn Credit.earn(edit self, budget: Budget, fresh: Row) {
  claim every k in 0..lanes {
    @hundredths[k] == wrapped<u32>((old @hundredths)[k] + fresh[k] * budget.percent)
  }

  @hundredths = each_lane(k => @hundredths[k] +% fresh[k] *% u32(budget.percent))
}

// Drops what can't be saved for the next tick.
pub inline fn Credit.keep_reserve(edit self, budget: Budget) {
  @hundredths = least(@hundredths, [u32(budget.most_kept()); lanes])
}

// Pays for all that it can of the `wanted` retries, which `hopeful` has by attempt number. It takes
// the rest out of that, and returns how many it denied.
pub inline fn Credit.grant<T: Lane>(
  edit self,
  edit hopeful: [Counts<T>],
  wanted: Row,
  dice: RowDice,
  tick: Ticks,
  denials: ProofOnly<List<Draw>>,
) -> Row {
  proved require @is_ready(dice, tick) and denials.size == lanes
  proved require every k, draw in denials {
    draw.is_valid()
      and draw.counts.size == hopeful.size
      and wanted[k] == draw.counts.sum()
      and 2 * wanted[k] < lane_size<T>()
      and draw.wanted == max(wanted[k] - @hundredths[k] / 100, 0)
      and draw.roll == dice.lane(k).rolled(tick, :budget)
      and every attempt, row in hopeful { row[k].wide() == draw.counts[attempt] }
  }

  claim @is_ready(dice, tick) and are_left(hopeful, denials)
  claim every k, draw in denials {
    result[k] == draw.wanted
      and @hundredths[k] == (old @hundredths)[k] - 100 * (wanted[k] - draw.wanted)
  }

  denied = minus(wanted, @spend(wanted))
  if is_zero(denied) { return denied }

  total = from_wide<T>(wanted)
  start = @rolls.below(total, dice, tick, :budget)
  var circle = CircleDraw.new(total, from_wide<T>(denied), start, denials)
  for attempt, edit row in hopeful {
    invariant circle.is_at(denials, attempt) and are_left(hopeful[..attempt], denials)

    row = minus(row, circle.among_next(row, denials, proof_only(attempt)))
  }

  denied
}

// The rows have the requests that each lane's draw didn't choose.
spec fn are_left<T: Lane>(counts: [Counts<T>], draws: [Draw]) -> Bool {
  draws.size == lanes and every attempt, row in counts {
    every k, draw in draws { row[k].wide() + draw.at(attempt) == draw.counts.get(attempt) }
  }
}

inline fn Credit.spend(edit self, wanted: Row) -> Row {
  claim every k in 0..lanes {
    result[k] == min(wanted[k], (old @hundredths)[k] / 100)
      and @hundredths[k] == (old @hundredths)[k] - 100 * result[k]
  }

  granted = least(wanted, rows.hundreds(@hundredths))
  @hundredths = each_lane(k => @hundredths[k] -% 100 *% granted[k])
  granted
}
