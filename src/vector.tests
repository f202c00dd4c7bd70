// agreement.tests compares the lanes with the plain run. These tests look inside them.
import ./agreement { dice_from }
import ./samples { per_tick }
import ./scenario { Window }

// The proofs would also hold of lanes that never took a shortcut, and only the time would show it.
test "an ordinary study stays in short lanes, and stops early or skips its storm" {
  scenario = Scenario {
    ticks: 300,
    traffic: per_tick(10),
    capacity: per_tick(20),
    shortest_outage: 3,
    longest_outage: 3,
  }

  retries = each(0, 2)
  timetable = Timetable.new(scenario)
  plan = Plan.new(scenario, timetable, Policy {
    timeout: 1,
    delays: List.filled(retries, Window.exactly(0)),
  })

  var state = LaneState<u16>.new(plan, Group.new(scenario, timetable, dice_from(1)).keys)
  expect state.run_block(plan, block) and timetable.keeps_up
  expect state.is_idle() == (retries == 0)
  expect (plan.storm is some(storm) and state.is_swamped(storm)) == (retries == 2)
}

test "short lanes give up on trials that outgrow them" {
  (scenario, policy) = agreement.outgrowing()
  timetable = Timetable.new(scenario)
  group = Group.new(scenario, timetable, dice_from(1))
  expect Plan.new(scenario, timetable, policy).run_in<u16>(group) is none
}
