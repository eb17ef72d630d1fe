// Keeps the worker's days of leave free, by closing the offers that would take any of them.
import ./month { Days, Month }

// A booking isn't an offer that can be turned down, so it stays.
pub fn keep_free(month: Month, leave_days: [Days]) -> Month {
  offers = List.filled_by(month.offers.size, day => {
    month.offers[day].filter(offer => month.is_booked(day) or not offer.is_during(leave_days, day))
  })

  Month { ..month, offers, leave_days }
}
