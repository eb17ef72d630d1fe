// Why the check of a schedule agrees with the rules.
part of schedule

// A run is at least this long just if all of that many days are in it.
proof fn long_runs(shifts: [Offer?], day: Int, size: Int) {
  require 0 <= size <= day <= shifts.size
  claim (rules.days_in_row(shifts, day) >= size)
    == every at in day - size..day { shifts[at] is not none }
  claim (rules.nights_in_row(shifts, day) >= size)
    == every at in day - size..day { is_night(shifts[at]) }

  if size > 0 { long_runs(shifts, day - 1, size - 1) }
}

proof fn runs_agree(shifts: [Offer?], limit: Size) {
  claim every last in limit..shifts.size {
    (rules.days_in_row(shifts, last + 1) > limit)
        == (every day in last - limit..last + 1 { shifts[day] is not none })
      and (rules.nights_in_row(shifts, last + 1) > limit)
        == (every day in last - limit..last + 1 { is_night(shifts[day]) })
  } by {
    long_runs(shifts, last + 1, limit + 1)
  }
}

// This month's days are the ones that come after last month's.
proof fn days_agree(month: Month, shifts: [Offer?]) {
  spec both = month.last_month + shifts
  spec first = month.last_month.size + month.days_over
  claim (every day in month.days_over..shifts.size { rules.is_allowed(month, shifts, day) })
    == every at in first..both.size {
      rules.is_rested(month.limits, both, at)
        and rules.days_in_row(both, at + 1) <= month.limits.days_in_row
        and rules.nights_in_row(both, at + 1) <= month.limits.nights_in_row
    }
}
