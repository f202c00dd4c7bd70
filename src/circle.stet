// Chooses some of each lane's requests, with none favored for its attempt number. They stand in a
// circle, in order of attempt, and are taken in a row from a random place.
import ./dice
import ./rows { Counts, Lane, empty, excess, greatest, lane_size, lanes, least, minus, plus }
import ./shares { chosen, chosen_by }

// Some requests out of a circle: those from `start` to `end`, and `wrapped` more from its
// beginning.
pub type CircleDraw<T: Lane> {
  start: Counts<T>,
  end: Counts<T>,
  wrapped: Counts<T>,
  passed: Counts<T>,
  chosen: Counts<T>,
}

pub inline fn CircleDraw.new(
  total: Counts<T>,
  wanted: Counts<T>,
  start: Counts<T>,
  draws: ProofOnly<List<Draw>>,
) -> CircleDraw<T> {
  proved require draws.size == lanes and every k, draw in draws {
    draw.is_valid()
      and total[k].wide() == draw.counts.sum()
      and 2 * total[k].wide() < lane_size<T>()
      and wanted[k].wide() == draw.wanted
      and start[k].wide() == dice.scaled(draw.roll, draw.counts.sum())
  }

  claim result.is_at(draws, 0)

  end = plus(start, wanted)
  CircleDraw { start, end, wrapped: excess(end, total), passed: empty(), chosen: start }
}

// How many of the next `count` requests in the circle are chosen. `chosen` counts from `start`.
pub inline fn CircleDraw.among_next(
  edit self,
  count: Counts<T>,
  draws: ProofOnly<List<Draw>>,
  at: ProofOnly<Int>,
) -> Counts<T> {
  proved require @is_at(draws, at)
    and draws.size == lanes
    and every k, draw in draws { count[k].wide() == draw.counts.get(at) }
  claim @is_at(draws, at + 1)
  claim every k, draw in draws { result[k].wide() == draw.at(at) }

  @passed = plus(@passed, count)
  chosen = plus(least(greatest(@passed, @start), @end), least(@passed, @wrapped))
  more = minus(chosen, @chosen)
  @chosen = chosen
  more
}

// Some of the counted requests, as a roll chooses them.
pub spec data Draw { counts: [Int], wanted: Int, roll: u32 }

pub spec fn Draw.is_valid(self) -> Bool {
  0 <= @wanted <= @counts.sum() and every count in @counts { count >= 0 }
}

pub spec fn Draw.at(self, at: Int) -> Int {
  if @is_valid() { chosen(@counts, @wanted, @roll).get(at) else 0 } else { 0 }
}

pub spec fn CircleDraw.is_at(self, draws: [Draw], at: Int) -> Bool {
  opaque

  draws.size == lanes and every k, draw in draws {
    total = draw.counts.sum()
    start = dice.scaled(draw.roll, total)
    draw.is_valid()
      and 0 <= at <= draw.counts.size
      and 2 * total < lane_size<T>()
      and @start[k].wide() == start
      and @end[k].wide() == start + draw.wanted
      and @wrapped[k].wide() == max(start + draw.wanted - total, 0)
      and @passed[k].wide() == draw.counts[..at].sum()
      and @chosen[k].wide()
        == start + chosen_by(draw.counts[..at].sum(), total, draw.wanted, draw.roll)
  }
}
