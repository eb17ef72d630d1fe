// Finds the best history while keeping only the contenders, whose ceilings reach some goal. If a
// schedule then scores the goal, every history that could match it was kept, so it's the best, and
// ties went as they would among all histories. If none does, the goal is lowered.
import ./ceiling { Ceiling }
import ./state_table { StateTable }
import ./walk { Ending, Goal, Route, none_refused }

// A table was full. Dropping a contender could lose the best schedule.
pub data Overflow {}

const no_goal = Int.min_value()

// The ending's count covers only the contenders. `all_states` is the size of the largest table that
// keeping every history would need.
pub fn best<words>(route: Route, ceiling: Ceiling, all_states: Size) -> Ending<words> {
  claim StateTable.drop_worse_half.calls.size == 0

  point = ceiling.parts_per_point()
  top = ceiling.of_month().round_down(point)
  var goal = top, most_states = 0
  loop {
    ending = walk.run<words>(
      Route { ..route, goal: Goal { ceiling, reach: goal } },
      () => fail Overflow {},
    )

    most_states = max(most_states, ending.most_states)
    found = ending.last.map(kept => kept.score * point) else no_goal
    best_refused = ending.losses.best_refused
    if found > best_refused or best_refused == none_refused {
      return Ending { ..ending, most_states }
    }

    // The goal's distance from the top doubles, until that would only repeat most of the work.
    is_crowded = ending.most_states > all_states / 16
    lower = min(best_refused.round_down(point), goal - (top - goal))
    goal = max(found, if is_crowded { no_goal } else { lower })
  }
}
