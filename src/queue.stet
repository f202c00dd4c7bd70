// The service's queue in each lane, as counts that don't tell one attempt number from another.
//
// It's first in, first out, so the attempts that have timed out are all at its front. And at a
// batch's deadline, whatever is live beyond the later batches has to be its own.
import ./counter { Counter, Totals }
import ./rows { Row, lanes, least, minus, plus, zeros }
import ./scenario { Requests }

// A backlog can outgrow a lane, if the queue has no limit. The rest of it is then set aside.
pub const most_stale = (1 << 31) - 1

pub type Queue {
  limit: Row,
  pub readonly length: Row = zeros,
  pub readonly live: Row = zeros,  // the attempts in it whose callers are still waiting
  set_aside: Totals = [0; lanes],

  batch_sizes: List<Row>,         // a ring, with what was admitted in each tick of the timeout
  later_batches: Row = zeros,     // the sum of those that haven't met their deadline
  pub readonly newest: Size = 0,  // the place in the ring of this tick's batch

  pub served: Counter = Counter {},
  pub worked: Counter = Counter {},  // served or wasted
}

pub fn Queue.new(limit: Requests?, batches: Size) -> Queue {
  Queue {
    limit: [u32(limit else u32.max_value()); lanes],
    batch_sizes: List.filled(batches, zeros),
  }
}

// Of the attempts that were just sent, some were refused. Of the `oldest` batch, some were late.
pub data Failures { refused: Row, oldest: Row, late: Row }

// Runs a tick, and retires the oldest batch, whose place the next tick's takes.
pub inline fn Queue.step(edit self, sent: Row, capacity: Row) -> Failures {
  offered = plus(@length, sent)
  worked = least(offered, capacity)
  left = minus(offered, worked)
  @length = least(left, @limit)
  @worked.add(worked)

  refused = minus(left, @length)
  admitted = minus(sent, refused)
  callers = plus(@live, admitted)
  unanswered = least(callers, @length)
  @served.add(minus(callers, unanswered))

  @batch_sizes[@newest] = admitted
  @newest = if @newest + 1 < @batch_sizes.size { @newest + 1 } else { 0 }
  oldest = @batch_sizes[@newest]
  @later_batches = minus(plus(@later_batches, admitted), oldest)
  @live = least(unanswered, @later_batches)
  Failures { refused, oldest, late: minus(unanswered, @live) }
}

pub inline fn Queue.stale(self, lane: Int) -> Int { @set_aside[lane] + @length[lane] - @live[lane] }

// Leaves only the stale attempts.
pub fn Queue.drop_live(edit self) {
  @length = minus(@length, @live)
  (@live, @later_batches) = (zeros, zeros)
  @batch_sizes.fill(zeros)
}

// Makes room in the lanes for another block.
pub inline fn Queue.carry(edit self) {
  @served.carry()
  @worked.carry()
  for k in 0..lanes {
    stale = @stale(k)
    kept = min(stale, most_stale)
    @length[k] = u32(kept + @live[k])
    @set_aside[k] = stale - kept
  }
}
