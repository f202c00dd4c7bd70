// Tells when a service will never catch up, so that the middle of its trial needn't be run.
//
// With no queue limit and no budget, a large enough backlog of stale attempts makes every later
// attempt time out. The service then wastes all its work, and each request uses all its attempts.
// Only the last requests are still waiting at the end, and nothing earlier affects where they are.
import ./scenario { Policy, Scenario, Ticks }
import ./rows { block }
import ./timetable { Timetable }

pub data Storm {
  backlog: Int,   // a service that has more stale attempts than this never reaches a live one
  resume: Ticks,  // every request that arrives before this tick is abandoned by the end
}

pub fn Storm.of(scenario: Scenario, timetable: Timetable, policy: Policy) -> Storm? {
  if scenario.queue_limit is not none or policy.budget is not none { return none }

  resume = try Ticks.of(scenario.ticks - policy.lifetime())
  Storm {
    backlog: greatest_lead(scenario, timetable.quietest, policy),
    resume: resume - resume % block,
  }
}

// How far the service could ever gain on its backlog, if every attempt times out. That's with the
// least traffic and the longest delays, and leaves out the requests that are already waiting.
fn greatest_lead(scenario: Scenario, quietest: Int, policy: Policy) -> Int {
  // A request has added its nth stale attempt after the nth of these.
  var deadlines: List<Int> = [policy.timeout]
  for retry, window in policy.delays {
    deadlines.push(deadlines[retry] + window.longest + policy.timeout)
  }

  // The lead grows more slowly after each deadline, so it's greatest at one of them or at the end.
  var greatest = 0
  for ticks in deadlines + [scenario.ticks] {
    added = quietest * deadlines.sum(deadline => max(ticks - deadline, 0))
    greatest = max(greatest, ticks * scenario.most_capacity() - added)
  }

  greatest
}
