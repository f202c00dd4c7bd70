// How a lane's queue matches the model's.
part of queue

// The lane is as the model is when `tick` begins. It last made room in the lanes at `first`.
pub spec fn Queue.follows(self, k: Int, model: Model, first: Int, tick: Int) -> Bool {
  require 0 <= k < lanes

  @has_length(k, model, first, tick)
    and @served.recent[k] == model.sums(tick).served - model.sums(first).served
    and @worked.recent[k] == model.sums(tick).worked - model.sums(first).worked
    and @served.recent[k] <= @worked.recent[k]
    and @length[k] + @worked.recent[k] <= most_stale + model.load(first, tick)
    and @has_batches(k, model, tick)
}

spec fn Queue.has_length(self, k: Int, model: Model, first: Int, tick: Int) -> Bool {
  require 0 <= k < lanes

  @limit[k] == (model.scenario.queue_limit else u32.max_value())
    and @set_aside[k] + @length[k] == model.queued(tick)
    and @live[k] == model.live(tick)
    and @later_batches[k] == model.in_batches(tick) <= model.load(first, tick)
    and (@set_aside[k] == 0
      or (@set_aside[k] > 0
        and model.scenario.queue_limit is none
        and @length[k] - @live[k] > max(first + block - tick, 0) * model.scenario.most_capacity()))
}

spec fn Queue.has_batches(self, k: Int, model: Model, tick: Int) -> Bool {
  require 0 <= k < lanes

  has_sizes(@batch_sizes, @newest, k, model, tick)
    and @newest < @batch_sizes.size == model.ring_size()
}

spec fn has_sizes(sizes: [Row], newest: Int, k: Int, model: Model, tick: Int) -> Bool {
  opaque

  require 0 <= k < lanes

  every slot, size in sizes {
    slot == newest or size[k] == model.admitted(tick_in(slot, newest, sizes.size, tick)).sum()
  }
}

pub spec fn FailureCounts.are_of(self, k: Int, model: Model, tick: Int) -> Bool {
  require 0 <= k < lanes

  @refused[k] == model.refusals(tick)
    and @oldest[k] == model.oldest(tick).sum()
    and @late[k] == model.timeouts(tick)
}

// The lane is ready for a tick, in which the model's counts fit.
pub spec fn Queue.can_step(
  self,
  k: Int,
  model: Model,
  tick: Ticks,
  sent: u32,
  capacity: u32,
) -> Bool {
  require 0 <= k < lanes

  first = tick - tick % block
  model.start <= tick < model.scenario.ticks
    and @follows(k, model, first, tick)
    and sent == model.sent(tick).sum()
    and capacity == min(model.capacity(tick), u32.max_value())
    and model.load(first, tick + 1) <= most_stale
}

proof fn Queue.turns(self, before: Queue, k: Int, model: Model, tick: Ticks) {
  require 0 <= k < lanes, tick < model.scenario.ticks, before.has_batches(k, model, tick)
  require @batch_sizes.size == before.batch_sizes.size
  require @newest == if before.newest + 1 < @batch_sizes.size { before.newest + 1 } else { 0 }
  require @batch_sizes[before.newest][k] == model.admitted(tick).sum()
  require every slot, size in @batch_sizes {
    slot == before.newest or size == before.batch_sizes[slot]
  }

  claim @has_batches(k, model, tick + 1) and @batch_sizes[@newest][k] == model.oldest(tick).sum()

  unfold has_sizes(before.batch_sizes, before.newest, k, model, tick)
}

pub spec fn Queue.stale_in(self, k: Int) -> Int {
  require 0 <= k < lanes

  @set_aside[k] + @length[k] - @live[k]
}

// If any of the backlog has to be set aside, the rest outlasts a block.
pub spec fn can_set_aside(model: Model, tick: Int) -> Bool {
  model.queued(tick) <= most_stale
    or (model.scenario.queue_limit is none and block * model.scenario.most_capacity() < most_stale)
}
