// Why a state has all that matters about a history. What it has forgotten, the rest of the month's
// offers couldn't have used.
part of moves

// These are the moves of this month.
pub spec fn are_of(month: Month, days: [Moves]) -> Bool {
  days.size == month.offers.size
    and month.days_over == 0
    and rules.offers_are_clear(month)
    and days[days.size - 1].later.minutes == 0
    and (every day in 0..days.size { days[day].is_of(month, day) })
    and every day in 0..days.size { supply(days, day).covers(month.offers[day], days[day].later) }
}

spec fn Moves.is_of(self, month: Month, day: Int) -> Bool {
  limits = month.limits
  0 <= day < month.offers.size
    and @limits == limits
    and @rested == rested_state(limits)
    and @is_booked == month.is_booked(day)
    and @shifts.size == month.offers[day].size
    and (every index in 0..@shifts.size { @shifts[index].is_of(month, day, index) })
    and is_rounded(month, day + 1, 0, @ready_tomorrow)
    and is_rounded(month, day + 1, (day + limits.days_off) * day_minutes, @ready_after_break)
    and (@work_owes_break == (limits.days_off > 1) or has_no_offers(month, day + 1))
}

spec fn Shift.is_of(self, month: Month, day: Int, index: Int) -> Bool {
  require 0 <= day < month.offers.size, 0 <= index < month.offers[day].size

  offer = month.offers[day][index]
  @choice == index + 1
    and @start == day * day_minutes + offer.start
    and @length == offer.length
    and @is_night == offer.is_night
    and @is_booked == month.is_booked(day)
    and @score == offer.score
    and is_rounded(month, day + 1, @start + @length + month.limits.rest, @ready_after)
}

spec fn is_rounded(month: Month, day: Int, exact: Int, rounded: Int) -> Bool {
  rounded >= max(day * day_minutes, min(exact, month_minutes))
    and rule_out_the_same(month, day, exact, rounded)
}

// No offer from this day on starts between the two times.
spec fn rule_out_the_same(month: Month, day: Int, one: Int, other: Int) -> Bool {
  every later in max(day, 0)..month.offers.size {
    every offer in month.offers[later] {
      (later * day_minutes + offer.start >= one) == (later * day_minutes + offer.start >= other)
    }
  }
}

pub spec fn has_no_offers(month: Month, day: Int) -> Bool {
  every later in max(day, 0)..month.offers.size { month.offers[later].size == 0 }
}

// From this day on.
spec fn supply(days: [Moves], day: Int) -> Supply {
  days.get(day - 1)?.later
    else Supply { minutes: month_minutes, nights: 31, days_in_row: 31, nights_in_row: 31 }
}

// It has enough for any of a day's offers, and then for the later days.
spec fn Supply.covers(self, offers: [Offer], later: Supply) -> Bool {
  @minutes >= later.minutes and @nights >= later.nights and every offer in offers {
    @minutes >= later.minutes + offer.length
      and @days_in_row > later.days_in_row
      and (not offer.is_night or (@nights > later.nights and @nights_in_row > later.nights_in_row))
  }
}

spec fn is_in_order(starts: [Minutes]) -> Bool {
  every j in 0..starts.size {
    every i in 0..j { starts[i] <= starts[j] }
  }
}

// It has the start of each offer from this day on.
spec fn lists_starts(month: Month, day: Int, starts: [Minutes]) -> Bool {
  is_in_order(starts)
    and (every start in starts { start >= day * day_minutes })
    and every later in max(day, 0)..month.offers.size {
      every offer in month.offers[later] {
        any start in starts { start == later * day_minutes + offer.start }
      }
    }
}

proof fn lists_day_before(
  month: Month,
  day: Int,
  shifts: [Shift],
  starts: [Minutes],
  later: [Minutes],
) {
  require 0 <= day < month.offers.size, shifts.size == month.offers[day].size
  require every index in 0..shifts.size {
    shifts[index].start == day * day_minutes + month.offers[day][index].start
  }

  require is_in_order(starts), is_permutation(starts, shifts.map(shift => shift.start))
  require lists_starts(month, day + 1, later)
  claim lists_starts(month, day, starts + later)
}

// The history has broken no limit, and there are enough offers left to reach the target hours.
spec fn is_viable(month: Month, left: Supply, shifts: [Offer?], day: Int) -> Bool {
  limits = month.limits
  (every earlier in 0..day { rules.is_allowed(month, shifts, earlier) })
    and rules.keeps_bookings(month, shifts, day)
    and rules.nights(shifts, day) <= limits.nights
    and limits.min_worked - left.minutes <= rules.worked(shifts, day) <= limits.max_worked
}

// The state's allowances are the history's, as far as the offers that are left could tell.
spec fn has_allowances(
  state: State,
  month: Month,
  left: Supply,
  shifts: [Offer?],
  day: Int,
) -> Bool {
  limits = month.limits
  both = month.last_month + shifts
  at = month.last_month.size + day
  worked = rules.worked(shifts, day)
  nights = min(limits.nights - rules.nights(shifts, day), left.nights)
  night_run = min(nights, left.nights_in_row)
  (state.worked == worked
      or limits.min_worked <= state.worked <= worked <= limits.max_worked - left.minutes)
    and min(state.nights_left, left.nights) == nights
    and min(state.days_in_row_left, left.days_in_row)
      == min(max(limits.days_in_row - rules.days_in_row(both, at), 0), left.days_in_row)
    and min(state.nights_in_row_left, night_run)
      == min(max(limits.nights_in_row - rules.nights_in_row(both, at), 0), night_run)
}

// When the history's rest ends, and its break, if that has begun.
spec fn earliest_start(limits: Limits, shifts: [Offer?], day: Int) -> Int {
  last_day = rules.last_day_worked(shifts, day)
  if last_day == -1 { return 0 }
  rested = rules.latest_end(shifts, day) + limits.rest
  if last_day == day - 1 {
    rested
  } else {
    max(rested, (last_day + 1 + limits.days_off) * day_minutes)
  }
}

spec fn has_rest(state: State, month: Month, shifts: [Offer?], day: Int) -> Bool {
  both = month.last_month + shifts
  first = month.last_month.size
  owes_break = rules.works_on(both, first + day - 1) and month.limits.days_off > 1
  earliest = earliest_start(month.limits, both, first + day) - first * day_minutes
  rule_out_the_same(month, day, earliest, state.ready)
    and (state.owes_break == owes_break or has_no_offers(month, day))
}

proof fn follows_history(month: Month, days: [Moves], pattern: Pattern, day: Int) {
  require are_of(month, days), pattern.is_of(month), 0 <= day <= days.size

  spec choices = pattern.choices
  spec shifts = pattern.shifts
  claim (state_after(month, days, choices, day) is not none)
    == is_viable(month, supply(days, day), shifts, day)
  claim if state_after(month, days, choices, day) is some(state) {
    has_allowances(state, month, supply(days, day), shifts, day)
      and has_rest(state, month, shifts, day)
  }

  if day == 0 { return }
  follows_history(month, days, pattern, day - 1)
  was_viable(month, supply(days, day - 1), days[day - 1].later, shifts, day - 1, choices[day - 1])
}

proof fn was_viable(
  month: Month,
  left: Supply,
  later: Supply,
  shifts: [Offer?],
  day: Int,
  choice: Int,
) {
  require 0 <= day < month.offers.size, left.covers(month.offers[day], later)
  require rules.shift_on(shifts, day) == month.offers[day].get(choice - 1)
  claim if is_viable(month, later, shifts, day + 1) { is_viable(month, left, shifts, day) }
}

proof fn stay_together(month: Month, days: [Moves], one: [Int], other: [Int], from: Int, day: Int) {
  require 0 <= from <= day <= days.size, one.size == days.size, other.size == days.size
  require one[from..] == other[from..]
  require state_after(month, days, one, from) == state_after(month, days, other, from)
  claim state_after(month, days, one, day) == state_after(month, days, other, day)

  if day > from { stay_together(month, days, one, other, from, day - 1) }
}
