// Follows each lane's recovery. In a storm no queue is empty, and then a tick only notes trouble.
import ./rows { Row, each_lane, has_zero, is_zero, lanes, zeros }
import ./scenario { Scenario, Ticks }

// Stands for a tick that hasn't come yet. It's later than any real one.
const not_yet = u32.max_value()

pub type Health {
  outage_end: Row,
  trouble: Row = zeros,  // isn't 0 if an attempt has failed since the ticks below were updated

  // Since the last failure, when the queue was first empty, and when no retry was left either.
  drained_at: Row = [not_yet; lanes],
  cleared_at: Row = [not_yet; lanes],
}

pub fn Health.new(outage_end: Row) -> Health { Health { outage_end } }

// `failures` only has to be 0 where there were none. `waiting` counts all the unfinished requests.
pub inline fn Health.note(edit self, tick: Ticks, failures: Row, queued: Row, waiting: Row) {
  @trouble = each_lane(k => @trouble[k] | failures[k])
  if not has_zero(queued) { return }

  busy = each_lane(k => if u32(tick) < @outage_end[k] { 1 } else { failures[k] | queued[k] })
  @drained_at = @first_zero(@drained_at, busy, tick)
  @cleared_at = @first_zero(@cleared_at, each_lane(k => busy[k] | waiting[k]), tick)
  @trouble = zeros
}

inline fn Health.first_zero(self, so_far: Row, count: Row, tick: Ticks) -> Row {
  each_lane(k => {
    earlier = if @trouble[k] == 0 { so_far[k] } else { not_yet }
    if count[k] == 0 { min(earlier, u32(tick)) } else { earlier }
  })
}

// Whether every lane has been clear at some time since its last trouble.
pub inline fn Health.has_cleared(self) -> Bool {
  is_zero(each_lane(k => if @cleared_at[k] == not_yet { 1 } else { @trouble[k] }))
}

// How long a lane took to recover, once its trial has ended.
pub fn Health.recovery(self, lane: Int, scenario: Scenario) -> Ticks? {
  if @trouble[lane] != 0 or Int(@cleared_at[lane]) + scenario.settle > scenario.ticks {
    return none
  }

  Int(@drained_at[lane]) - @outage_end[lane]
}
