// Finds a booking that breaks a limit whatever else is worked. Unless it's over and the limit isn't
// on a total, no schedule is valid, and there's no need to search.
part proofs/breach

import ./month { Days, Limits, Month, Offer, day_minutes }
import ./rules { Pattern }
import ./schedule { Schedule }
import ./trail { Trail }

// Of the limits that a booking breaks, the first here is named.
pub table Limit | word: Str       | is_on_total: Bool {
  rest          | "rest"          | false
  days_off      | "days-off"      | false
  days_in_row   | "days-in-row"   | false
  nights_in_row | "nights-in-row" | false
  nights        | "nights"        | true
  hours         | "hours"         | true
  leave         | "leave"         | false
}

// One that's excused isn't held against any schedule.
pub data Breach { day: Days, limit: Limit, is_excused: Bool }

fn Breach.new(month: Month, day: Days, limit: Limit) -> Breach {
  Breach { day, limit, is_excused: day < month.days_over and not limit.is_on_total }
}

// Returns the first that leaves no valid schedule.
pub fn first(month: Month) -> Breach? {
  claim if result is some(found) { month.is_booked(found.day) and not found.is_excused }
  claim if result is not none {
    every pattern: Pattern { not rules.obeys(month, pattern.shifts) }
  }

  // It misses no booking that's still to come and takes any of the leave.
  claim if result is none { rules.offers_are_clear(month) }

  found = try all(month).first_where(each => not each.is_excused)
  prove every pattern: Pattern { not rules.obeys(month, pattern.shifts) } by {
    no_schedule_mends(month, found, pattern.shifts)
  }

  found
}

pub fn first_excused(month: Month) -> Breach? {
  claim if result is some(found) {
    found.is_excused and found.day < month.days_over and found.is_real(month)
  }

  claim (result is none) == rules.has_clean_past(month, 0)

  proof is_clean_unless_excused(month)
  all(month).first_where(each => each.is_excused)
}

// Goes through the bookings by day, with only last month's shifts and the earlier bookings.
fn all(month: Month) -> List<Breach> {
  claim every each in result { each.is_real(month) }
  claim every day in month.booked_days {
    every limit: Limit {
      if breaks(month, rules.bookings(month), day, limit) { result.has(Breach(month, day, limit)) }
    }
  }

  bookings = month.bookings()
  var found = List<Breach>()
  for day in month.booked_days {
    for limit in broken_limits(month, bookings, day) { found.push(Breach(month, day, limit)) }
  }

  found
}

fn broken_limits(month: Month, bookings: [Offer?], day: Days) -> List<Limit> {
  claim every limit: Limit { result.has(limit) == breaks(month, bookings, day, limit) }

  limits = month.limits
  booking = bookings[day] else return []
  before = trail.of(month.last_month + bookings[..day])
  after = trail.after_shift(before, booking)
  so_far = Schedule { shifts: bookings[..=day] }
  Limit.all.filter(limit => match limit {
    :rest => before is some(past) and booking.start - past.ended < limits.rest
    :days_off => before is some(past)
      and 0 < past.days_off < limits.days_off
      and has_closed_day(month, day - past.days_off, day)
    :days_in_row => after.days_in_row > limits.days_in_row
    :nights_in_row => after.nights_in_row > limits.nights_in_row
    :nights => so_far.night_count() > limits.nights
    :hours => so_far.worked_minutes() > limits.max_worked
    :leave => booking.is_during(month.leave_days, day)
  })
}

// If every day of a short break could be worked, the worker might do without the break. A negative
// day is in last month.
fn has_closed_day(month: Month, first_day: Int, end: Days) -> Bool {
  first_day < 0 or month.offers[first_day..end].any(offers => offers.is_empty())
}
