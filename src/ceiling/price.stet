// Looks for the price of a minute that gives the lowest ceiling.
part of ceiling

// This many points for this many minutes. Gains are multiplied by `minutes`, to keep them whole.
data Price { points: Int, minutes: Minutes }

inline fn Price.gain(self, score: Int, minutes: Int) -> Int { score * @minutes - @points * minutes }

const free = Price { points: 0, minutes: 1 }

// Ignores the scores, and pays for every minute.
const longest = Price { points: -1, minutes: 0 }

// The search for a price may stop anywhere. It seldom needs more than eight rounds.
const max_rounds = 16

data Totals { score: Int = 0, minutes: Int = 0 }

// Keeps a schedule on each side of the edge of the target, and tries the price at which they tie,
// until that finds no better schedule.
fn Ceiling.find_price(edit self) {
  proved require @is_laid_out()
  claim @is_sound(), @has_same_problem(old self)

  best = @solve(free)
  if @limits.min_worked <= best.minutes <= @limits.max_worked { return }
  is_over = best.minutes > @limits.max_worked
  edge = if is_over { @limits.max_worked } else { @limits.min_worked - 1 }
  var short = if is_over { Totals {} } else { best }
  var long = if is_over { best } else { @solve(longest) }
  if long.minutes <= edge {
    _ = @solve(free)  // Nothing meets the target.
    return
  }

  for round in 0..max_rounds {
    invariant @is_laid_out(), @has_same_problem(old self), short.minutes <= edge < long.minutes
    invariant round == 0 or @is_sound()

    price = Price { points: long.score - short.score, minutes: long.minutes - short.minutes }
    found = @solve(price)
    if price.gain(found.score, found.minutes) == price.gain(long.score, long.minutes) { return }
    if found.minutes > edge { long = found } else { short = found }
  }
}

// Returns the ceiling at a price that's lower by about one part in this many.
pub fn Ceiling.at_lower_price(self, parts: Int) -> Ceiling {
  proved require @is_sound()

  var other = copy self
  _ = other.solve(Price { ..@price, points: @price.points - max(@price.points.abs() / parts, 1) })
  other
}
