// Why no other shift can mend a limit that the bookings break.
part of breach

// The second has every shift of the first, on the days before this one.
spec fn is_within(fewer: [Offer?], more: [Offer?], day: Int) -> Bool {
  every earlier in 0..day {
    not rules.works_on(fewer, earlier)
      or rules.shift_on(fewer, earlier) == rules.shift_on(more, earlier)
  }
}

proof fn more_shifts_reach_further(fewer: [Offer?], more: [Offer?], day: Int) {
  require is_within(fewer, more, day)
  claim rules.last_day_worked(fewer, day) <= rules.last_day_worked(more, day)
  claim rules.latest_end(fewer, day) <= rules.latest_end(more, day)
  claim rules.days_in_row(fewer, day) <= rules.days_in_row(more, day)
  claim rules.nights_in_row(fewer, day) <= rules.nights_in_row(more, day)

  if day > 0 { more_shifts_reach_further(fewer, more, day - 1) }
}

proof fn more_shifts_add_up_to_more(fewer: [Offer?], more: [Offer?], day: Int, end: Int) {
  require is_within(fewer, more, day), 0 <= day <= end
  decreases end
  claim rules.nights(fewer, day) <= rules.nights(more, end)
  claim rules.worked(fewer, day) <= rules.worked(more, end)

  if end > 0 {
    more_shifts_add_up_to_more(fewer, more, min(day, end - 1), end - 1)
  }
}

// Two shifts with a day off between them have a whole break between them.
proof fn has_whole_break(limits: Limits, shifts: [Offer?], last_day: Int, off: Int, day: Int) {
  require 0 <= last_day < off < day
  require rules.works_on(shifts, last_day), not rules.works_on(shifts, off)
  require rules.works_on(shifts, day)
  require every later in off + 1..day + 1 { rules.is_rested(limits, shifts, later) }
  decreases day
  claim day - last_day - 1 >= limits.days_off

  previous = rules.last_day_worked(shifts, day)
  if previous > off { has_whole_break(limits, shifts, last_day, off, previous) }
}

// The day's booking breaks the limit, given only last month's shifts and the earlier bookings.
spec fn breaks(month: Month, bookings: [Offer?], day: Int, limit: Limit) -> Bool {
  limits = month.limits
  both = month.last_month + bookings
  at = month.last_month.size + day
  booking = rules.shift_on(bookings, day) else return false
  last_day = rules.last_day_worked(both, at)
  days_off = at - last_day - 1
  match limit {
    :rest =>
      last_day >= 0 and at * day_minutes + booking.start - rules.latest_end(both, at) < limits.rest
    :days_off =>
      last_day >= 0 and days_off < limits.days_off and last_closed_day(month, day) >= day - days_off
    :days_in_row => rules.days_in_row(both, at + 1) > limits.days_in_row
    :nights_in_row => rules.nights_in_row(both, at + 1) > limits.nights_in_row
    :nights => rules.nights(bookings, day + 1) > limits.nights
    :hours => rules.worked(bookings, day + 1) > limits.max_worked
    :leave => not rules.is_clear(month.leave_days, day, booking)
  }
}

spec fn Breach.is_real(self, month: Month) -> Bool {
  breaks(month, rules.bookings(month), @day, @limit)
    and @is_excused == (@day < month.days_over and not @limit.is_on_total)
}

// No day that's over has an offer, so there the bookings are all that could break anything.
proof fn is_clean_unless_excused(month: Month) {
  spec bookings = rules.bookings(month)
  claim every day in 0..month.days_over {
    rules.breaks_nothing(month, bookings, day)
      != (breaks(month, bookings, day, :rest)
        or breaks(month, bookings, day, :days_off)
        or breaks(month, bookings, day, :days_in_row)
        or breaks(month, bookings, day, :nights_in_row)
        or breaks(month, bookings, day, :leave))
  }
}

// The last day before this one that can't be worked. It's -1 if that's last month's last.
spec fn last_closed_day(month: Month, day: Int) -> Int {
  claim result == -1 or (0 <= result < day and has_no_offer(month, result))
  claim every between in result + 1..day { not has_no_offer(month, between) }

  if day <= 0 { return -1 }
  if has_no_offer(month, day - 1) { day - 1 } else { last_closed_day(month, day - 1) }
}

spec fn has_no_offer(month: Month, day: Int) -> Bool { month.offers.get(day)?.size == 0 }

proof fn no_schedule_mends(month: Month, found: Breach, shifts: [Offer?]) {
  require found.is_real(month), not found.is_excused
  claim not rules.obeys(month, shifts)

  if not rules.obeys(month, shifts) { return }
  (day, limit) = (found.day, found.limit)
  bookings = rules.bookings(month)
  fewer = month.last_month + bookings
  more = month.last_month + shifts
  first = month.last_month.size
  at = first + day

  // A valid schedule has every booking, so its rests end no sooner and its runs are no shorter.
  prove is_within(fewer, more, at + 1)
  more_shifts_reach_further(fewer, more, at)
  more_shifts_add_up_to_more(bookings, shifts, day + 1, shifts.size)

  // It's off on a day that can't be worked, so it has a break there that's no longer.
  if limit is not :days_off { return }
  off = first + last_closed_day(month, day)
  prove every later in off + 1..at + 1 { rules.is_rested(month.limits, more, later) }
  has_whole_break(month.limits, more, rules.last_day_worked(fewer, at), off, at)
}
