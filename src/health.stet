// Follows each lane's recovery. In a storm no queue is empty, and then a tick only notes trouble.
import ./recovery { Pulse, Progress }
import ./rows { Row, each_lane, has_zero, is_zero, lanes, zeros }
import ./scenario { Scenario, Ticks, max_ticks }

// Stands for a tick that hasn't come yet. It's later than any real one.
const not_yet = u32.max_value()

pub type Health {
  pub readonly outage_end: Row,
  trouble: Row = zeros,  // isn't 0 if there has been any since the times below were updated

  // Since the last trouble, when the queue was first empty, and when no retry was left either.
  drained_at: Row = [not_yet; lanes],
  cleared_at: Row = [not_yet; lanes],
}

// What the plain run would have in this lane.
pub spec fn Health.progress(self, lane: Int) -> Progress {
  require 0 <= lane < lanes

  if @trouble[lane] != 0 { return Progress {} }
  Progress { drained_at: if_come(@drained_at[lane]), cleared_at: if_come(@cleared_at[lane]) }
}

spec fn if_come(tick: u32) -> Int? {
  if tick == not_yet { none } else { Int(tick) }
}

// A lane has noted nothing later than the start of this tick.
pub spec fn Health.is_at(self, lane: Int, tick: Int, outage_end: Int) -> Bool {
  require 0 <= lane < lanes

  progress = @progress(lane)
  @outage_end[lane] == outage_end
    and (if progress.drained_at is some(drained) { drained <= tick })
    and (if progress.cleared_at is some(cleared) {
      progress.drained_at is not none and cleared <= tick
    })
}

pub fn Health.new(outage_end: Row) -> Health {
  claim every k in 0..lanes {
    result.progress(k) == Progress {} and result.is_at(k, 0, outage_end[k])
  }

  Health { outage_end }
}

// `failures` only has to be 0 where there were none. `waiting` counts all the unfinished requests.
pub inline fn Health.note(edit self, tick: Ticks, failures: Row, queued: Row, waiting: Row) {
  claim every k in 0..lanes {
    if (old self).is_at(k, tick, @outage_end[k]) {
      @is_at(k, tick + 1, @outage_end[k])
        and @progress(k) == (old self).progress(k).after(tick, Pulse {
          had_trouble: tick < @outage_end[k] or failures[k] > 0,
          has_backlog: queued[k] > 0,
          has_retries: waiting[k] > 0,
        })
    }
  }

  @trouble = each_lane(k => if u32(tick) < @outage_end[k] { 1 } else { @trouble[k] | failures[k] })
  if not has_zero(queued) { return }

  now = u32(tick + 1)
  @drained_at = @first_zero(@drained_at, queued, now)
  @cleared_at = @first_zero(@cleared_at, each_lane(k => queued[k] | waiting[k]), now)
  @trouble = zeros
}

inline fn Health.first_zero(self, so_far: Row, count: Row, now: u32) -> Row {
  each_lane(k => {
    earlier = if @trouble[k] == 0 { so_far[k] } else { not_yet }
    if count[k] == 0 { min(earlier, now) } else { earlier }
  })
}

// Whether every lane has been clear at some time since its last trouble.
pub inline fn Health.has_cleared(self) -> Bool {
  claim result == every k in 0..lanes { @progress(k).cleared_at is not none }

  is_zero(each_lane(k => if @cleared_at[k] == not_yet { 1 } else { @trouble[k] }))
}

// How long a lane took to recover, once its trial has ended.
pub fn Health.recovery(self, lane: Int, scenario: Scenario) -> Ticks? {
  claim every outage_end: Ticks {
    if @is_at(lane, max_ticks, outage_end) { result == @progress(lane).time(scenario, outage_end) }
  }

  if @trouble[lane] != 0 or Int(@cleared_at[lane]) > scenario.deadline() { return none }
  Int(@drained_at[lane]) - @outage_end[lane]
}
