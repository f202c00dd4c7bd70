// The trials that run side by side in the lanes.
import ./counter { Counter, LaneTotals }
import ./dice { Dice, RowDice }
import ./fits { arrivals_fit, block_arrives }
import ./queue { most_stale }
import ./rows { Row, block, each_lane, lanes }
import ./scenario { Scenario }
import ./timetable { Timetable }

// A trial for each lane. They're the same under every policy, and so are their numbers of requests.
pub type Group { pub readonly keys: Row, pub readonly requests: LaneTotals }

pub spec fn Group.dice(self, k: Int) -> Dice {
  require 0 <= k < lanes

  Dice { key: @keys[k] }
}

pub spec fn Group.is_of(self, scenario: Scenario) -> Bool {
  every k in 0..lanes {
    @requests[k] == @dice(k).requests_before(scenario, scenario.ticks)
  }
}

pub simd fn Group.new(scenario: Scenario, timetable: Timetable, dice: [Dice; lanes]) -> Group {
  proved require timetable.is_of(scenario) and arrivals_fit(scenario)
  claim result.is_of(scenario) and every k in 0..lanes { result.dice(k) == dice[k] }

  keys = each_lane(k => dice[k].key)
  row_dice = RowDice.new(keys)
  var requests = Counter {}
  for start in 0..scenario.ticks by block {
    end = min(start + block, scenario.ticks)
    timetable.each_arrival<u32>(row_dice, start, end, (place, fresh) => {
      invariant every k in 0..lanes {
        requests.earlier[k] == dice[k].requests_before(scenario, start)
          and requests.earlier[k] + requests.recent[k]
            == dice[k].requests_before(scenario, min(start + place, end))
      }

      prove every k in 0..lanes { fresh[k] == dice[k].new_requests(scenario, start + place) }
      prove every k in 0..lanes { requests.recent[k] + fresh[k] <= most_stale } by {
        block_arrives(scenario, dice[k], start, start + place + 1)
      }

      requests.add(fresh)
    })

    requests.carry()
  }

  Group { keys, requests: requests.earlier }
}
