// Why what's left of a month has the same schedules as the whole.
part of past

pub spec fn is_rest(rest: Month, month: Month, days: Int) -> Bool {
  past = rules.bookings(month)[..days.clamp(0, month.offers.size)]
  limits = month.limits
  0 <= days <= month.days_over
    and rest.days_over == 0
    and rest.limits == Limits {
      ..limits,
      nights: rest.limits.nights,
      min_worked: rest.limits.min_worked,
      max_worked: rest.limits.max_worked,
    }
    and rest.limits.nights == limits.nights - rules.nights(past, days)
    and rest.limits.min_worked == max(limits.min_worked - rules.worked(past, days), 0)
    and rest.limits.max_worked == limits.max_worked - rules.worked(past, days)
    and rest.offers == month.offers[days..]
    and rest.last_month == month.last_month + past
    and are_counted_from(days, month.booked_days, rest.booked_days)
    and are_counted_from(days, month.leave_days, rest.leave_days)
}

spec fn are_counted_from(first: Int, days: [Days], counted: [Days]) -> Bool {
  (every day in days {
    day < first or any other in counted { other + first == day }
  })
    and every other in counted {
      any day in days { other + first == day }
    }
}
