// Why the service's lead only has to be worked out at the deadlines and at the end.
part of storm

pub proof fn lifetime_is_lead(scenario: Scenario, policy: Policy) {
  claim policy.lifetime() == lead_of(policy, policy.attempt_limit())

  model.Model { scenario, policy, dice: dice.Dice { key: 0 } }.leads(policy.delays.size)
}

spec fn are_deadlines(deadlines: [Int], policy: Policy) -> Bool {
  every attempt, deadline in deadlines { deadline == lead_of(policy, attempt) + policy.timeout }
}

spec fn overdue(deadlines: [Int], ticks: Int) -> Int {
  deadlines.sum(deadline => max(ticks - deadline, 0))
}

proof fn counts_stale(deadlines: [Int], policy: Policy, count: Int, ticks: Int) {
  require are_deadlines(deadlines, policy), 0 <= count <= deadlines.size
  claim overdue(deadlines[..count], ticks) == stale_within(policy, count, ticks)

  if count > 0 { counts_stale(deadlines, policy, count - 1, ticks) }
}

spec fn gain(deadlines: [Int], capacity: Int, quietest: Int, ticks: Int) -> Int {
  ticks * capacity - quietest * overdue(deadlines, ticks)
}

proof fn is_straight(deadlines: [Int], ticks: Int) {
  claim if not deadlines.has(ticks) {
    overdue(deadlines, ticks - 1) + overdue(deadlines, ticks + 1) == 2 * overdue(deadlines, ticks)
  }

  claim if every deadline in deadlines { deadline >= ticks } { overdue(deadlines, ticks) == 0 }

  if deadlines.size > 0 { is_straight(deadlines[..deadlines.size - 1], ticks) }
}

// Between deadlines the gain is a straight line, so it can be followed uphill to one, or to an end.
proof fn climbs(
  deadlines: [Int],
  capacity: Int,
  quietest: Int,
  ticks: Int,
  end: Int,
  greatest: Int,
  way: Int,
) {
  require 0 <= ticks <= end,
    way == 1 or way == -1,
    greatest >= 0,
    gain(deadlines, capacity, quietest, end) <= greatest
  require every deadline in deadlines {
    deadline >= 0 and gain(deadlines, capacity, quietest, deadline) <= greatest
  }

  require gain(deadlines, capacity, quietest, ticks - way)
    <= gain(deadlines, capacity, quietest, ticks)
  decreases if way == 1 { end - ticks } else { ticks }
  claim gain(deadlines, capacity, quietest, ticks) <= greatest

  is_straight(deadlines, ticks)
  if 0 < ticks < end and not deadlines.has(ticks) {
    climbs(deadlines, capacity, quietest, ticks + way, end, greatest, way)
  }
}

proof fn peaks(
  deadlines: [Int],
  capacity: Int,
  quietest: Int,
  ticks: Int,
  end: Int,
  greatest: Int,
) {
  require 0 <= ticks <= end, greatest >= 0, gain(deadlines, capacity, quietest, end) <= greatest
  require every deadline in deadlines {
    deadline >= 0 and gain(deadlines, capacity, quietest, deadline) <= greatest
  }

  claim gain(deadlines, capacity, quietest, ticks) <= greatest

  is_straight(deadlines, ticks)
  if not deadlines.has(ticks) {
    is_rising =
      gain(deadlines, capacity, quietest, ticks - 1) <= gain(deadlines, capacity, quietest, ticks)
    climbs(deadlines, capacity, quietest, ticks, end, greatest, if is_rising { 1 } else { -1 })
  }
}
