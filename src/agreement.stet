// Checks the two engines against each other. It's here to be proved and tested, and the program
// never calls it. The lanes' real entry point is `vector.Plan`.
import ./dice { Dice }
import ./fits { fits, fits_arrivals }
import ./group { Group }
import ./plain
import ./rows { lanes }
import ./scenario { Outcome, Policy, Scenario }
import ./timetable { Timetable }
import ./vector { Plan }

pub fn plainly(scenario: Scenario, policy: Policy, dice: [Dice; lanes]) -> List<Outcome> {
  dice.map(one => plain.run(scenario, policy, one))
}

pub fn in_lanes(scenario: Scenario, policy: Policy, dice: [Dice; lanes]) -> List<Outcome> {
  proved require fits(scenario, policy)
  claim result.size == lanes and every k, outcome in result {
    if plain.run(scenario, policy, dice[k]) returns expected { outcome == expected }
  }

  // The proof is only of calls that return, so this tests that the lanes do.
  tested claim same as plainly

  proof fits_arrivals(scenario, policy)
  timetable = Timetable.new(scenario)
  Plan.new(scenario, timetable, policy).run(Group.new(scenario, timetable, dice))
}
