// One trial over time, which is what --watch shows.
import ./scenario { Count, Ticks }

pub data Timeline { outage: Ticks, recovery: Ticks?, periods: List<Period> }

// `waiting` and `backlog` are as the period ends, and the rest count what happened during it.
pub data Period {
  until: Ticks,
  requests: Count = 0,
  served: Count = 0,
  abandoned: Count = 0,
  waiting: Count = 0,
  attempts: Count = 0,
  wasted: Count = 0,
  backlog: Count = 0,  // the attempts in the queue, timed out or not
}

// What's left of a period once an earlier one with the same start is taken off.
pub fn Period.after(self, earlier: Period) -> Period {
  Period {
    ..self,
    requests: @requests - earlier.requests,
    served: @served - earlier.served,
    abandoned: @abandoned - earlier.abandoned,
    attempts: @attempts - earlier.attempts,
    wasted: @wasted - earlier.wasted,
  }
}
