// Takes the days that are over out of a month, so that the search needn't judge them. They join
// last month's, which aren't judged either, and their nights and hours come off the limits.
part proofs/past

import ./month { Days, Limits, Month, Offer }
import ./rules
import ./schedule { Schedule }

// Returns the remainder of the month, without its first days. Their bookings have to be within its
// nights and hours.
pub fn cut_off(month: Month, days: Days) -> Month {
  require days <= month.days_over
  claim is_remainder(result, month, days)

  past = Schedule { shifts: month.bookings()[..days] }
  limits = month.limits
  Month {
    limits: Limits {
      ..limits,
      nights: limits.nights - past.night_count(),
      min_worked: max(limits.min_worked - past.worked_minutes(), 0),
      max_worked: limits.max_worked - past.worked_minutes(),
    },
    offers: month.offers[days..],
    booked_days: count_from(days, month.booked_days),
    last_month: month.last_month + past.shifts,
    leave_days: count_from(days, month.leave_days),
  }
}

fn count_from(first: Days, days: [Days]) -> List<Days> {
  days.filter_map(day => Days.of(day - first))
}

// Returns the whole month's schedule, given the remainder's.
pub fn put_back(month: Month, days: Days, later: Schedule) -> Schedule {
  require days <= month.days_over
  claim result.exact_score() == score_before(month, days) + later.exact_score()

  proof totals_add_up(rules.bookings(month)[..days], later.shifts, days + later.shifts.size)
  Schedule { shifts: month.bookings()[..days] + later.shifts }
}
