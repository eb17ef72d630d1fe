// Finds the best schedule when very many tie, by trying one history at a time in the order that
// breaks ties. It only looks for a score that none can beat, so the first to reach that wins.
import ./ceiling { Ceiling }
import ./month { Days }
import ./moves
import ./outlook { Outlook }
import ./rules { Pattern }
import ./state { Key, State }
import ./tally { Tally }
import ./walk { Route }

// A dive that gets there seldom tries more than a few thousand.
const max_states = 1 << 16

// The cheaper ceilings' prices are lower by one part in this many. No one price suits every way of
// scoring. Without the large discount, pools with an unpaid break take seconds, and without the
// small one, so do more of those with rounded pay or a night rate.
const large_discount = 8
const small_discount = 128

data TooManyStates {}

// `upper_bound` is the lowest ceiling that's known for the month, in parts of a point. Returns none
// if no schedule has the score that it looks for, or if one isn't found soon. The tally counts only
// that schedule.
pub fn best<words>(route: Route, ceiling: Ceiling, upper_bound: Int) -> Tally<words>? {
  proved require ceiling.is_for(route.month, route.days), ceiling.is_above_all(upper_bound)
  claim if result is some(found) {
    every pattern: Pattern {
      if pattern.is_valid(route.month) { found.score >= pattern.score() }
    }
  }

  // The ceiling allows for everything but the exact hours, and the outlook for little else.
  outlook = Outlook(route.month)
  top_score = min(upper_bound.floor_div(ceiling.parts_per_point()), try outlook.of_month())

  // Days off are tried first, so most histories that fail have too few minutes left to work. They
  // tie with the rest at the ceiling's own price, but fall behind at a lower one.
  cheaper = [ceiling.at_lower_price(large_discount), ceiling.at_lower_price(small_discount)]
  var dive = Dive { route, outlook, ceiling, cheaper, top_score }
  dive.finish(0, moves.first_state(route.month), tally.empty_history<words>()) catch _ { none }
}

type Dive {
  route: read Route,
  outlook: Outlook,
  ceiling: read Ceiling,
  cheaper: [Ceiling; 2],
  top_score: Int,                        // in whole points
  tried: Map<(Days, Key), Int> = Map(),  // the highest score with which each day's state was tried
}

// Returns the first way to finish the history that has the top score.
fn Dive.finish<words>(edit self, day: Days, from: State, history: Tally<words>) -> Tally<words>? {
  claim @top_score == old @top_score
  claim if succeeds and result is some(found) { found.score >= @top_score }

  if day == @route.days.size {
    return if history.score >= @top_score { some(history) } else { none }
  }

  if @tried.get((day, from.key())) is some(score) and score >= history.score { return none }
  if @tried.size == max_states { fail TooManyStates {} }
  @tried[(day, from.key())] = history.score

  choices = @route.days[day]
  for choice in 0..=choices.shifts.size {
    to = choices.try_choice(from, choice) else continue
    score = choices.shifts.get(choice - 1)?.score else 0
    if not @could_reach_top(day, choice, to, history.score + score) { continue }
    var longer = history
    longer.extend(@route.layout.fields[day], choice, score)
    if @finish(day + 1, to, longer) is some(found) { return found }
  }

  none
}

inline fn Dive.could_reach_top(self, day: Days, choice: Size, to: State, score: Int) -> Bool {
  @reaches_top(@ceiling, day, choice, to, score)
    and @outlook.best_total(day + 1, to.worked, score) >= @top_score
    and @cheaper.all(ceiling => @reaches_top(ceiling, day, choice, to, score))
}

inline fn Dive.reaches_top(
  self,
  ceiling: Ceiling,
  day: Days,
  choice: Size,
  to: State,
  score: Int,
) -> Bool {
  ceiling.after(day, choice, to, score) >= @top_score * ceiling.parts_per_point()
}
