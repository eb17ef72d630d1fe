// Finds a booking that breaks a limit whatever else is worked, so that there's no need to search.
part proofs/breach

import ./month { Days, Limits, Month, Offer, day_minutes }
import ./rules { Pattern }
import ./schedule { Schedule }
import ./trail { Trail }

pub table Limit | word: Str {
  rest          | "rest"
  days_off      | "days-off"
  days_in_row   | "days-in-row"
  nights_in_row | "nights-in-row"
  nights        | "nights"
  hours         | "hours"
  leave         | "leave"
}

pub data Breach { day: Days, limit: Limit }

// Goes through the bookings by day, with only last month's shifts and the earlier bookings.
pub fn first(month: Month) -> Breach? {
  claim if result is some(found) { month.is_booked(found.day) }
  claim if result is not none {
    every pattern: Pattern { not rules.obeys(month, pattern.shifts) }
  }

  // It misses no booking that takes any of the leave.
  claim if result is none { rules.offers_are_clear(month) }

  bookings = List.filled_by(month.offers.size, day => {
    if month.is_booked(day) { some(month.offers[day][0]) } else { none }
  })

  for day in month.booked_days {
    limit = broken_limit(month, bookings, day) else continue
    prove every pattern: Pattern { not rules.obeys(month, pattern.shifts) } by {
      no_schedule_mends(month, bookings, day, limit, pattern.shifts)
    }

    return Breach { day, limit }
  }

  none
}

// Returns the first limit that the day's booking breaks.
fn broken_limit(month: Month, bookings: [Offer?], day: Days) -> Limit? {
  claim if result is some(limit) { breaks(month, bookings, day, limit) }
  claim if result is none and bookings[day] is some(shift) {
    rules.is_clear(month.leave_days, day, shift)
  }

  limits = month.limits
  booking = try bookings[day]
  before = trail.of(month.last_month + bookings[..day])
  if before is some(past) {
    if booking.start - past.ended < limits.rest { return :rest }
    if 0 < past.days_off < limits.days_off and has_closed_day(month, day - past.days_off, day) {
      return :days_off
    }
  }

  after = trail.after_shift(before, booking)
  if after.days_in_row > limits.days_in_row { return :days_in_row }
  if after.nights_in_row > limits.nights_in_row { return :nights_in_row }

  so_far = Schedule { shifts: bookings[..=day] }
  if so_far.night_count() > limits.nights { return :nights }
  if so_far.worked_minutes() > limits.max_worked { return :hours }
  if booking.is_during(month.leave_days, day) { return :leave }
  none
}

// If every day of a short break could be worked, the worker might do without the break. A negative
// day is in last month.
fn has_closed_day(month: Month, first_day: Int, end: Days) -> Bool {
  first_day < 0 or month.offers[first_day..end].any(offers => offers.is_empty())
}
