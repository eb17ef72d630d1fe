// Finds the best history while keeping only the contenders, whose ceilings reach some goal. If a
// schedule then scores the goal, every history that could match it was kept, so it's the best, and
// ties went as they would among all histories. If none does, the goal is lowered. If there are very
// many contenders, most of them tie, and a dive may find the first without keeping the rest.
import ./ceiling { Ceiling }
import ./dive
import ./month { max_days }
import ./moves
import ./rules { Pattern }
import ./state_table { StateTable }
import ./walk { Ending, Goal, Route, none_refused }

const no_goal = Int.min_value()

// With more contenders than this on one day, a dive is worth trying. Two tables of this size have
// been freed by then, which leaves room for its two ceilings.
pub fn crowd_for(ceiling: Ceiling, words: state_table.TallyWords) -> Size {
  (1 << 15) + state_table.capacity_within(ceiling.bytes(), words)
}

// The ending's count covers only the contenders. `all_states` is the size of the largest table that
// keeping every history would need.
pub fn best<words>(route: Route, ceiling: Ceiling, all_states: Size, crowd: Size) -> Ending<words> {
  proved require moves.are_of(route.month, route.days), ceiling.is_for(route.month, route.days)
  claim StateTable.drop_worse_half.calls.size == 0, Log.line.calls.size == 0
  claim before StateTable<words>.reset(_, capacity) { capacity <= max(route.max_capacity, 1) }

  // Whatever was left out, no valid schedule scores more.
  claim if succeeds {
    every pattern: Pattern {
      if pattern.is_valid(route.month) { result.matches(pattern) }
    }
  }

  point = ceiling.parts_per_point()
  top = ceiling.of_month().round_down(point)
  var goal = top, highest = ceiling.of_month(), most_states = 0
  var may_dive = crowd <= route.max_capacity
  loop {
    invariant ceiling.is_above_all(highest), not may_dive or crowd <= route.max_capacity

    max_capacity = if may_dive { crowd } else { route.max_capacity }
    attempt = Route { ..route, max_capacity, goal: Goal { ceiling, reach: goal } }
    ending = walk.run<words>(attempt) catch overflow {
      if not may_dive { fail overflow }
      if dive.best<words>(route, ceiling, highest) is some(found) {
        return Ending { last: found, most_states: crowd }
      }

      may_dive = false
      continue
    }

    most_states = max(most_states, ending.most_states)
    found = ending.last.map(kept => kept.score * point) else no_goal
    best_refused = ending.losses.best_refused
    if found > best_refused or best_refused == none_refused {
      prove every pattern: Pattern {
        if pattern.is_valid(route.month) { ending.matches(pattern) }
      } by {
        mul_monotonic(max_days * i32.min_value(), pattern.score(), point)
        prove not ceiling.is_above(none_refused, pattern)
        prove ending.matches(pattern) or ceiling.is_above(best_refused, pattern)
        if ending.last is some(kept) and kept.score < pattern.score() {
          mul_monotonic(kept.score, pattern.score(), point)
        }
      }

      return Ending { ..ending, most_states }
    }

    highest = best_refused

    // The goal's distance from the top doubles, until that would only repeat most of the work.
    is_crowded = ending.most_states > all_states / 16
    lower = min(best_refused.round_down(point), goal - (top - goal))
    goal = max(found, if is_crowded { no_goal } else { lower })
  }
}
