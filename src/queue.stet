// The service's queue in each lane, as counts that don't tell one attempt number from another.
//
// It's first in, first out, so the attempts that have timed out are all at its front. And at a
// batch's deadline, whatever is live beyond the later batches has to be its own.
import ./counter { Counter, LaneTotals }
import ./model { Model, tick_in }
import ./rows { Row, block, lanes, least, minus, plus, zeros }
import ./scenario { Requests, Ticks }

part proofs/queue

// A backlog can outgrow a lane, if the queue has no limit. The rest of it is then set aside.
pub const most_stale = (1 << 31) - 1

pub type Queue {
  limit: Row,
  pub readonly length: Row = zeros,
  pub readonly live: Row = zeros,  // the attempts in it whose callers are still waiting
  set_aside: LaneTotals = [0; lanes],

  batch_sizes: List<Row>,         // a ring, with what was admitted in each tick of the timeout
  later_batches: Row = zeros,     // the sum of those that haven't met their deadline
  pub readonly newest: Size = 0,  // the place in the ring of this tick's batch

  pub served: Counter = Counter {},
  pub worked: Counter = Counter {},  // served or wasted
}

pub fn Queue.new(limit: Requests?, batches: Size) -> Queue {
  claim result.newest == 0 and result.served == Counter {} and result.worked == Counter {}
  claim every model: Model {
    every k in 0..lanes {
      if model.backlog == 0
          and model.scenario.queue_limit == limit
          and model.ring_size() == batches {
        result.follows(k, model, model.start, model.start)
      }
    }
  } by {
    model.begins()
  }

  Queue {
    limit: [u32(limit else u32.max_value()); lanes],
    batch_sizes: List.filled(batches, zeros),
  }
}

// Of the attempts that were just sent, some were refused. Of the `oldest` batch, some were late.
pub data FailureCounts { refused: Row, oldest: Row, late: Row }

// Runs a tick, and retires the oldest batch, whose place the next tick's takes.
pub inline fn Queue.step(
  edit self,
  sent: Row,
  capacity: Row,
  models: ProofOnly<List<Model>>,
  tick: ProofOnly<Ticks>,
) -> FailureCounts {
  spec is_valid = models.size == lanes and every k in 0..lanes {
    (old self).can_step(k, models[k], tick, sent[k], capacity[k])
  }

  claim every k in 0..lanes {
    if is_valid {
      @follows(k, models[k], tick - tick % block, tick + 1) and result.are_of(k, models[k], tick)
    }
  } by {
    models[k].steps(tick)
  }

  claim if is_valid {
    @newest == if old @newest + 1 < models[0].ring_size() { old @newest + 1 } else { 0 }
  }

  claim @served.earlier == old @served.earlier and @worked.earlier == old @worked.earlier

  offered = plus(@length, sent)
  worked = least(offered, capacity)
  left = minus(offered, worked)
  @length = least(left, @limit)
  @worked.add(worked)

  refused = minus(left, @length)
  admitted = minus(sent, refused)
  prove every k in 0..lanes {
    if is_valid {
      refused[k] == models[k].refusals(tick)
        and admitted[k] == models[k].admitted(tick).sum()
        and @set_aside[k] + @length[k] == models[k].queued(tick + 1)
        and worked[k] + @length[k] == (old @length)[k] + admitted[k]
        and worked[k] <= models[k].scenario.most_capacity()
    }
  } by {
    models[k].steps(tick)
    models[k].refuses(tick)
  }

  callers = plus(@live, admitted)
  unanswered = least(callers, @length)
  @served.add(minus(callers, unanswered))

  @batch_sizes[@newest] = admitted
  @newest = if @newest + 1 < @batch_sizes.size { @newest + 1 } else { 0 }
  oldest = @batch_sizes[@newest]
  prove every k in 0..lanes {
    if is_valid {
      @has_batches(k, models[k], tick + 1) and oldest[k] == models[k].oldest(tick).sum()
    }
  } by {
    @turns(old self, k, models[k], tick)
  }

  @later_batches = minus(plus(@later_batches, admitted), oldest)
  @live = least(unanswered, @later_batches)
  FailureCounts { refused, oldest, late: minus(unanswered, @live) }
}

pub inline fn Queue.stale(self, lane: Int) -> Int { @set_aside[lane] + @length[lane] - @live[lane] }

// Leaves only the stale attempts.
pub fn Queue.drop_live(
  edit self,
  models: ProofOnly<List<Model>>,
  tick: ProofOnly<Ticks>,
  resumed: ProofOnly<List<Model>>,
) {
  claim every k in 0..lanes {
    if models.size == lanes
        and resumed.size == lanes
        and (old self).follows(k, models[k], tick, tick)
        and resumed[k].scenario == models[k].scenario
        and resumed[k].policy == models[k].policy
        and resumed[k].backlog == models[k].stale(tick) > 0 {
      @follows(k, resumed[k], resumed[k].start, resumed[k].start)
    }
  } by {
    resumed[k].begins()
  }

  @length = minus(@length, @live)
  (@live, @later_batches) = (zeros, zeros)
  @batch_sizes.fill(zeros)
}

// Makes room in the lanes for another block.
pub inline fn Queue.carry(
  edit self,
  models: ProofOnly<List<Model>>,
  first: ProofOnly<Ticks>,
  tick: ProofOnly<Ticks>,
) {
  claim every k in 0..lanes {
    if models.size == lanes
        and (old self).follows(k, models[k], first, tick)
        and can_set_aside(models[k], tick) {
      @follows(k, models[k], tick, tick)
    }
  }

  claim every k in 0..lanes {
    @served.earlier[k] == (old @served).earlier[k] + (old @served).recent[k]
      and @worked.earlier[k] == (old @worked).earlier[k] + (old @worked).recent[k]
  }

  @served.carry()
  @worked.carry()
  for k in 0..lanes {
    stale = @stale(k)
    kept = min(stale, most_stale)
    @length[k] = u32(kept + @live[k])
    @set_aside[k] = stale - kept
  }
}
