// Decides whether a trial recovered, from what each of its ticks left behind.
import ./scenario { Scenario, Ticks }

pub data Pulse {
  had_trouble: Bool,  // the service was down, or an attempt failed
  has_backlog: Bool,
  has_retries: Bool,  // some are waiting to be sent
}

// Since the last trouble, when the queue was first empty, and when no retry was left either. Each
// is the number of ticks that had ended by then.
pub data Progress { drained_at: Int? = none, cleared_at: Int? = none }

pub fn Progress.after(self, tick: Ticks, pulse: Pulse) -> Progress {
  so_far = if pulse.had_trouble { Progress {} } else { self }
  if pulse.has_backlog { return so_far }

  now = tick + 1
  Progress {
    drained_at: so_far.drained_at else now,
    cleared_at: if pulse.has_retries { so_far.cleared_at } else { so_far.cleared_at else now },
  }
}

// A quiet service hasn't recovered while retries are still waiting, since they may swamp it again.
pub fn Progress.recovery(self, scenario: Scenario, outage_end: Ticks) -> Ticks? {
  claim result == @time(scenario, outage_end)

  if (try @cleared_at) > scenario.deadline() { return none }
  (try @drained_at) - outage_end
}

// The rest of this file says what recovering means. `history` has a pulse for each tick.

// The tick before this one left the queue empty, and there was no trouble ever after.
pub spec fn is_drained(history: [Pulse], tick: Int) -> Bool {
  0 < tick <= history.size
    and not history[tick - 1].has_backlog
    and every later in tick..history.size { not history[later].had_trouble }
}

pub spec fn is_cleared(history: [Pulse], tick: Int) -> Bool {
  is_drained(history, tick) and not history[tick - 1].has_retries
}

// A trial recovered if it cleared with `settle` ticks to spare, and at least one. It took until it
// first drained.
pub spec fn is_recovery(time: Int?, history: [Pulse], outage_end: Int, settle: Int) -> Bool {
  latest = history.size - max(settle, 1)
  match time {
    none => every tick in 0..latest + 1 { not is_cleared(history, tick) }
    some(ticks) => (any tick in 0..latest + 1 { is_cleared(history, tick) })
      and is_drained(history, outage_end + ticks)
      and every tick in 0..outage_end + ticks { not is_drained(history, tick) }
  }
}

pub spec fn Progress.time(self, scenario: Scenario, outage_end: Int) -> Int? {
  if (try @cleared_at) > scenario.deadline() { return none }
  (try @drained_at) - outage_end
}

pub spec fn Progress.has_followed(self, history: [Pulse]) -> Bool {
  (if @drained_at is some(tick) { is_drained(history, tick) })
    and (every tick in 0..(@drained_at else history.size + 1) { not is_drained(history, tick) })
    and (if @cleared_at is some(tick) { is_cleared(history, tick) })
    and (every tick in 0..(@cleared_at else history.size + 1) { not is_cleared(history, tick) })
}
