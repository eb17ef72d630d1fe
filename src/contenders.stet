// Finds the best history while keeping only the contenders, whose ceilings reach some goal. If a
// schedule then scores the goal, every history that could match it was kept, so it's the best, and
// ties went as they would among all histories. If none does, the goal is lowered.
import ./ceiling { Ceiling }
import ./walk { Ending, Route }

// A table was full. Dropping a contender could lose the best schedule.
pub data Overflow {}

const no_goal = Int.min_value()

// The ending's count covers only the contenders. `all_states` is the size of the largest table that
// keeping every history would need.
pub fn best<words>(route: Route, ceiling: Ceiling, all_states: Size) -> Ending<words> {
  top = ceiling.of_month()
  var goal = top, most_states = 0
  loop {
    var best_refused = no_goal
    ending = walk.run<words>(
      route,
      (day, choice, state, score) => {
        reach = ceiling.after(day, choice, state, score)
        if reach < goal { best_refused = max(best_refused, reach) }
        reach >= goal
      },
      (edit _, _) => fail Overflow {},
    )

    most_states = max(most_states, ending.most_states)
    found = ending.last?.score else no_goal
    if found >= goal or found > best_refused or best_refused == no_goal {
      return Ending { last: ending.last, most_states }
    }

    // The goal's distance from the top doubles, until that would only repeat most of the work.
    is_crowded = ending.most_states > all_states / 16
    goal = max(found, if is_crowded { no_goal } else { min(best_refused, goal - (top - goal)) })
  }
}
