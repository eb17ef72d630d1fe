// Takes the days that are over out of a month, so that the search needn't judge them. They join
// last month's, which aren't judged either, and their nights and hours come off the limits.
part proofs/past

import ./breach { Breach }
import ./month { Days, Limits, Month, Offer }
import ./rules
import ./schedule { Schedule }

// If a booking that's over broke a limit, all the days that are over are cut off, so that no row
// breaks one. Otherwise none are.
pub data Cut { excused: Breach?, days: Days, remainder: Month }

pub spec fn Cut.is_of(self, month: Month) -> Bool {
  is_remainder(@remainder, month, @days)
    and is_first_day_shown(month, @days)
    and (@excused is not some(found) or found.is_excused)
}

// No booking from this day on broke anything, and no row is left out without a reason.
pub spec fn is_first_day_shown(month: Month, day: Days) -> Bool {
  rules.has_clean_past(month, day)
    and (day == 0 or (day == month.days_over and not rules.has_clean_past(month, 0)))
}

// The bookings that are over have to be within the month's nights and hours.
pub fn cut_off(month: Month) -> Cut {
  claim result.is_of(month)

  excused = breach.first_excused(month)
  days = if excused is none { 0 } else { month.days_over }
  Cut { excused, days, remainder: remainder_after(month, days) }
}

fn remainder_after(month: Month, days: Days) -> Month {
  require days <= month.days_over
  claim is_remainder(result, month, days)

  past = Schedule { shifts: month.bookings()[..days] }
  limits = month.limits
  Month {
    limits: Limits {
      ..limits,
      nights: limits.nights - past.night_count(),
      min_worked: max(limits.min_worked - past.worked_minutes(), 0),
      max_worked: limits.max_worked - past.worked_minutes(),
    },
    offers: month.offers[days..],
    booked_days: count_from(days, month.booked_days),
    last_month: month.last_month + past.shifts,
    leave_days: count_from(days, month.leave_days),
  }
}

fn count_from(first: Days, days: [Days]) -> List<Days> {
  days.filter_map(day => Days.of(day - first))
}

// Returns the whole month's schedule, given the remainder's.
pub fn put_back(month: Month, days: Days, later: Schedule) -> Schedule {
  require days <= month.days_over
  claim result.exact_score() == score_before(month, days) + later.exact_score()

  proof totals_add_up(rules.bookings(month)[..days], later.shifts, days + later.shifts.size)
  Schedule { shifts: month.bookings()[..days] + later.shifts }
}
