// Keeps the worker's days of leave free, by closing the offers that would take any of them.
import ./month { Days, Month }
import ./rules { Pattern }

// A booking isn't an offer that can be turned down, so it stays.
pub fn keep_free(month: Month, leave_days: [Days]) -> Month {
  require month.leave_days.is_empty()
  claim result.leave_days == leave_days

  // It rules out every schedule that takes any of the leave, and no other.
  claim every pattern: Pattern {
    rules.obeys(result, pattern.shifts)
      == (rules.obeys(month, pattern.shifts)
        and rules.keeps_free(leave_days, pattern.shifts, month.days_over))
  }

  offers = List.filled_by(month.offers.size, day => {
    month.offers[day].filter(offer => month.is_booked(day) or not offer.is_during(leave_days, day))
  })

  Month { ..month, offers, leave_days }
}
