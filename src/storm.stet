// Tells when a service will never catch up, so that the middle of its trial needn't be run.
//
// With no queue limit and no budget, a large enough backlog of stale attempts makes every later
// attempt time out. The service then wastes all its work, and each request uses all its attempts.
// Only the last requests are still waiting at the end, and nothing earlier affects where they are.
import ./dice
import ./model { lead_of, outlasts, stale_within }
import ./scenario { Policy, Scenario, Ticks }
import ./rows { block }
import ./timetable { Timetable }

part proofs/storm

pub data Storm {
  backlog: Int,   // a service that has more stale attempts than this never reaches a live one
  resume: Ticks,  // every request that arrives before this tick is abandoned by the end
}

pub spec fn Storm.is_of(self, scenario: Scenario, policy: Policy, quietest: Int) -> Bool {
  outlasts(@backlog + 1, scenario, policy, quietest)
    and @resume % block == 0
    and @resume + lead_of(policy, policy.attempt_limit()) <= scenario.ticks
}

pub fn Storm.of(scenario: Scenario, timetable: Timetable, policy: Policy) -> Storm? {
  claim if result is some(storm) and timetable.quietest >= 0 {
    storm.is_of(scenario, policy, timetable.quietest)
  } by {
    lifetime_is_lead(scenario, policy)
  }

  if scenario.queue_limit is not none or policy.budget is not none { return none }

  resume = try Ticks.of(scenario.ticks - policy.lifetime())
  Storm {
    backlog: greatest_lead(scenario, timetable.quietest, policy),
    resume: resume - resume % block,
  }
}

// How far the service could ever gain on its backlog, if every attempt times out. That's with the
// least traffic and the longest delays, and leaves out the requests that are already waiting.
fn greatest_lead(scenario: Scenario, quietest: Int, policy: Policy) -> Int {
  claim result >= 0
  claim every ticks in 0..scenario.ticks + 1 {
    ticks * scenario.most_capacity()
        - quietest * stale_within(policy, policy.attempt_limit(), ticks)
      <= result
  }

  // A request has added its nth stale attempt after the nth of these.
  var deadlines: List<Int> = [policy.timeout]
  for retry, window in policy.delays {
    invariant deadlines.size == retry + 1 and are_deadlines(deadlines, policy)

    deadlines.push(deadlines[retry] + window.longest + policy.timeout)
  }

  // The lead grows more slowly after each deadline, so it's greatest at one of them or at the end.
  var greatest = 0
  spec points = deadlines + [scenario.ticks]
  for at, ticks in deadlines + [scenario.ticks] {
    invariant every i in 0..at {
      gain(deadlines, scenario.most_capacity(), quietest, points[i]) <= greatest
    }

    added = quietest * deadlines.sum(deadline => max(ticks - deadline, 0))
    greatest = max(greatest, ticks * scenario.most_capacity() - added)
  }

  prove every ticks in 0..scenario.ticks + 1 {
    ticks * scenario.most_capacity()
        - quietest * stale_within(policy, policy.attempt_limit(), ticks)
      <= greatest
  } by {
    peaks(deadlines, scenario.most_capacity(), quietest, ticks, scenario.ticks, greatest)
    counts_stale(deadlines, policy, deadlines.size, ticks)
  }

  greatest
}
