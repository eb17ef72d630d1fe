// Why the check of a schedule agrees with the rules.
part of schedule

// A run is at least this long just if all of that many days are in it.
proof fn long_runs(shifts: [Offer?], day: Int, size: Int) {
  require 0 <= size <= day <= shifts.size
  claim (rules.days_in_row(shifts, day) >= size)
    == every at in day - size..day { shifts[at] is not none }
  claim (rules.nights_in_row(shifts, day) >= size)
    == every at in day - size..day { is_night(shifts[at]) }

  if size > 0 { long_runs(shifts, day - 1, size - 1) }
}

proof fn runs_agree(shifts: [Offer?], limit: Size) {
  claim every last in limit..shifts.size {
    (rules.days_in_row(shifts, last + 1) > limit)
        == (every day in last - limit..last + 1 { shifts[day] is not none })
      and (rules.nights_in_row(shifts, last + 1) > limit)
        == (every day in last - limit..last + 1 { is_night(shifts[day]) })
  } by {
    long_runs(shifts, last + 1, limit + 1)
  }
}
