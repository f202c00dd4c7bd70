// A count for each lane that only grows, and isn't limited to 32 bits.
import ./rows { Row, lanes, plus, zeros }

pub type LaneTotals = [Int; lanes]

// `recent` is what's been added in this block of ticks, which has to fit in a lane.
pub data Counter { recent: Row = zeros, earlier: LaneTotals = [0; lanes] }

pub inline fn Counter.add(edit self, count: Row) { @recent = plus(@recent, count) }

pub inline fn Counter.total(self, lane: Int) -> Int { @earlier[lane] + @recent[lane] }

// Makes room for another block.
pub inline fn Counter.carry(edit self) {
  claim @recent == zeros
    and every k in 0..lanes { @earlier[k] == (old @earlier)[k] + (old @recent)[k] }

  for k in 0..lanes { @earlier[k] += @recent[k] }
  @recent = zeros
}
