// Finds the best history while keeping only the contenders, whose ceilings reach some goal. If a
// schedule then scores the goal, every history that could match it was kept, so it's the best, and
// ties went as they would among all histories. If none does, the goal is lowered. If there are very
// many contenders, most of them tie, and a dive may find the first without keeping the rest.
import ./ceiling { Ceiling }
import ./dive
import ./month { max_days }
import ./moves
import ./rules { Pattern }
import ./state_table { StateTable }
import ./walk { Ending, Goal, Route, none_refused }

// Keeping this many takes about a tenth of a second, which is all that's lost by not diving sooner.
// With 16 times as many, a large pool that's scored by its minutes would first wait for seconds.
const few_contenders = 1 << 15

// With more contenders than this on one day, a dive is worth trying. Two tables of this size have
// been freed by then, which leaves room for its two ceilings.
pub fn dive_threshold(ceiling: Ceiling, words: state_table.TallyWords) -> Size {
  few_contenders + state_table.capacity_within(ceiling.bytes(), words)
}

// The ending's count covers only the contenders. `all_states` is the size of the largest table that
// keeping every history would need. It dives once, if a day has more contenders than `dive_above`.
pub fn best<words>(
  route: Route,
  ceiling: Ceiling,
  all_states: Size,
  dive_above: Size,
) -> Ending<words> {
  proved require moves.are_of(route.month, route.days), ceiling.is_for(route.month, route.days)
  claim StateTable.drop_worse_half.calls.size == 0, Log.line.calls.size == 0
  claim before StateTable<words>.reset(_, capacity) { capacity <= max(route.max_capacity, 1) }

  // Whatever was left out, no valid schedule scores more.
  claim if succeeds {
    every pattern: Pattern {
      if pattern.is_valid(route.month) { result.matches(pattern) }
    }
  }

  var descent = Descent(ceiling, all_states)
  if dive_above > route.max_capacity { return descent.finish<words>(route, ceiling) }

  descent.finish<words>(Route { ..route, max_capacity: dive_above }, ceiling) catch _ {
    found = dive.best<words>(route, ceiling, descent.upper_bound)
      else return descent.finish<words>(route, ceiling)
    Ending { last: found, most_states: dive_above }
  }
}

// How far the goal has been lowered. Goals and bounds are in parts of a point, as ceilings are.
type Descent {
  first_goal: Int,
  goal: Int,
  upper_bound: Int,  // No valid schedule scores more.
  all_states: Size,
  most_states: Size = 0,
}

const no_goal = Int.min_value()

// Once a walk keeps one in this many of all states, a few more doublings would cost as much as
// keeping them all. The value matters little: large pools take about as long with 2 or with 256.
const share_of_states = 16

fn Descent.new(ceiling: Ceiling, all_states: Size) -> Descent {
  upper_bound = ceiling.of_month()
  goal = upper_bound.round_down(ceiling.parts_per_point())
  Descent { first_goal: goal, goal, upper_bound, all_states }
}

// Walks with lower and lower goals, until the best schedule is found. If a table overflows, a later
// call goes on from the same goal.
fn Descent.finish<words>(edit self, route: Route, ceiling: Ceiling) -> Ending<words> {
  proved require moves.are_of(route.month, route.days), ceiling.is_for(route.month, route.days)
  proved require ceiling.is_above_all(@upper_bound)
  claim ceiling.is_above_all(@upper_bound)
  claim StateTable.drop_worse_half.calls.size == 0, Log.line.calls.size == 0
  claim before StateTable<words>.reset(_, capacity) { capacity <= max(route.max_capacity, 1) }
  claim if succeeds {
    every pattern: Pattern {
      if pattern.is_valid(route.month) { result.matches(pattern) }
    }
  }

  point = ceiling.parts_per_point()
  loop {
    invariant ceiling.is_above_all(@upper_bound)

    ending = walk.run<words>(Route { ..route, goal: Goal { ceiling, reach: @goal } })
    @most_states = max(@most_states, ending.most_states)
    found = ending.last.map(kept => kept.score * point) else no_goal
    best_refused = ending.losses.best_refused
    if found > best_refused or best_refused == none_refused {
      prove every pattern: Pattern {
        if pattern.is_valid(route.month) { ending.matches(pattern) }
      } by {
        mul_monotonic(max_days * i32.min_value(), pattern.score(), point)
        prove not ceiling.is_above(none_refused, pattern)
        prove ending.matches(pattern) or ceiling.is_above(best_refused, pattern)
        if ending.last is some(kept) and kept.score < pattern.score() {
          mul_monotonic(kept.score, pattern.score(), point)
        }
      }

      return Ending { ..ending, most_states: @most_states }
    }

    @upper_bound = best_refused
    @goal = max(found, @next_goal(ending.most_states, point))
  }
}

// The distance from the first goal doubles, until that would only repeat most of the work.
fn Descent.next_goal(self, states_kept: Size, point: Int) -> Int {
  if states_kept > @all_states / share_of_states { return no_goal }
  min(@upper_bound.round_down(point), @goal - (@first_goal - @goal))
}
