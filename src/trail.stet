// What the shifts of some days in a row mean for the day after them.
import ./month { Offer, day_minutes }
import ./rules

pub data Trail {
  ended: Int,     // the latest end, in minutes from the start of that day, so usually negative
  days_off: Int,  // since the last shift
  days_in_row: Int,
  nights_in_row: Int,
}

// Returns none if all of the days are off.
pub fn of(shifts: [Offer?]) -> Trail? {
  claim is_of(result, shifts, shifts.size)

  var trail: Trail? = none
  for shift in shifts {
    trail = if shift is some(offer) { after_shift(trail, offer) } else { after_day_off(trail) }
  }

  trail
}

pub fn after_shift(before: Trail?, offer: Offer) -> Trail {
  Trail {
    ended: max(before?.ended else 0, offer.start + offer.length) - day_minutes,
    days_off: 0,
    days_in_row: (before?.days_in_row else 0) + 1,
    nights_in_row: if offer.is_night { (before?.nights_in_row else 0) + 1 } else { 0 },
  }
}

fn after_day_off(before: Trail?) -> Trail? {
  trail = try before
  Trail {
    ended: trail.ended - day_minutes,
    days_off: trail.days_off + 1,
    days_in_row: 0,
    nights_in_row: 0,
  }
}

// It's the trail of the days before this one.
pub spec fn is_of(found: Trail?, shifts: [Offer?], day: Int) -> Bool {
  last_day = rules.last_day_worked(shifts, day)
  trail = found else return last_day == -1
  last_day >= 0
    and trail.ended == rules.latest_end(shifts, day) - day * day_minutes
    and trail.days_off == day - last_day - 1
    and trail.days_in_row == rules.days_in_row(shifts, day)
    and trail.nights_in_row == rules.nights_in_row(shifts, day)
}
