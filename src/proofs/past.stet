// Why the remainder of a month has the same schedules as the whole.
part of past

pub spec fn is_remainder(remainder: Month, month: Month, days: Int) -> Bool {
  past = rules.bookings(month)[..days.clamp(0, month.offers.size)]
  limits = month.limits
  0 <= days <= month.days_over
    and remainder.days_over == 0
    and remainder.limits == Limits {
      ..limits,
      nights: remainder.limits.nights,
      min_worked: remainder.limits.min_worked,
      max_worked: remainder.limits.max_worked,
    }
    and remainder.limits.nights == limits.nights - rules.nights(past, days)
    and remainder.limits.min_worked == max(limits.min_worked - rules.worked(past, days), 0)
    and remainder.limits.max_worked == limits.max_worked - rules.worked(past, days)
    and remainder.offers == month.offers[days..]
    and remainder.last_month == month.last_month + past
    and are_counted_from(days, month.booked_days, remainder.booked_days)
    and are_counted_from(days, month.leave_days, remainder.leave_days)
}

spec fn are_counted_from(first: Int, days: [Days], counted: [Days]) -> Bool {
  (every day in days {
    day < first or any other in counted { other + first == day }
  })
    and every other in counted {
      any day in days { other + first == day }
    }
}

// The schedule begins with the bookings of these first days, and goes on with the later shifts.
spec fn is_joined(month: Month, days: Int, whole: [Offer?], later: [Offer?]) -> Bool {
  0 <= days <= month.offers.size and whole == rules.bookings(month)[..days] + later
}

// What the rules work out from the days before this one doesn't depend on the later ones.
proof fn later_days_change_nothing(one: [Offer?], other: [Offer?], day: Int) {
  require every earlier in 0..day {
    rules.shift_on(one, earlier) == rules.shift_on(other, earlier)
  }

  claim rules.last_day_worked(one, day) == rules.last_day_worked(other, day)
  claim rules.latest_end(one, day) == rules.latest_end(other, day)
  claim rules.days_in_row(one, day) == rules.days_in_row(other, day)
  claim rules.nights_in_row(one, day) == rules.nights_in_row(other, day)

  if day > 0 { later_days_change_nothing(one, other, day - 1) }
}

proof fn totals_add_up(past: [Offer?], later: [Offer?], day: Int) {
  require 0 <= day

  spec whole = past + later
  spec (first, second) = (min(day, past.size), day - past.size)
  claim rules.nights(whole, day) == rules.nights(past, first) + rules.nights(later, second)
  claim rules.worked(whole, day) == rules.worked(past, first) + rules.worked(later, second)
  claim rules.score(whole, day) == rules.score(past, first) + rules.score(later, second)

  if day > 0 { totals_add_up(past, later, day - 1) }
}

// A valid schedule has nothing but the bookings on the days that are over.
proof fn past_is_fixed(month: Month, shifts: [Offer?]) {
  require rules.is_offered(month, shifts), rules.keeps_bookings(month, shifts, shifts.size)
  claim every day in 0..month.days_over { shifts[day] == rules.bookings(month)[day] }
}

// So from a day on which the past is clean, none of its shifts breaks anything.
pub proof fn no_row_breaks_anything(month: Month, first_day: Days, shifts: [Offer?], day: Int) {
  require rules.has_clean_past(month, first_day), rules.obeys(month, shifts)
  require first_day <= day < shifts.size
  claim rules.breaks_nothing(month, shifts, day)

  if day >= month.days_over { return }
  past_is_fixed(month, shifts)
  (both, booked) = (month.last_month + shifts, month.last_month + rules.bookings(month))
  later_days_change_nothing(both, booked, month.last_month.size + day)
}

proof fn are_valid_together(
  month: Month,
  days: Days,
  remainder: Month,
  whole: [Offer?],
  shifts: [Offer?],
) {
  require is_remainder(remainder, month, days), rules.has_clean_past(month, days)
  require is_joined(month, days, whole, shifts)
  claim rules.obeys(month, whole) == rules.obeys(remainder, shifts)

  totals_add_up(rules.bookings(month)[..days], shifts, whole.size)
  prove month.last_month + whole == remainder.last_month + shifts
  prove every day in 0..shifts.size {
    rules.is_allowed(remainder, shifts, day) == rules.is_allowed(month, whole, days + day)
  }

  if not rules.is_offered(remainder, shifts) { return }
  prove rules.keeps_bookings(month, whole, whole.size)
    == rules.keeps_bookings(remainder, shifts, shifts.size)
  if not rules.obeys(month, whole) { return }
  prove every day in days..whole.size { rules.breaks_nothing(month, whole, day) } by {
    no_row_breaks_anything(month, days, whole, day)
  }
}

// Each valid schedule is one of the remainder's, and scores that and the same bookings.
pub proof fn loses_no_schedule(month: Month, days: Days, remainder: Month, whole: [Offer?]) {
  require is_remainder(remainder, month, days),
    rules.has_clean_past(month, days),
    rules.obeys(month, whole)
  claim rules.obeys(remainder, whole[days..])
  claim rules.score(whole, whole.size)
    == score_before(month, days) + rules.score(whole[days..], whole.size - days)

  // It begins with the bookings, so it's those joined to its own later days.
  past_is_fixed(month, whole)
  are_valid_together(month, days, remainder, whole, whole[days..])
}

pub spec fn score_before(month: Month, days: Days) -> Int {
  rules.score(rules.bookings(month)[..min(days, month.offers.size)], days)
}

// The only choices for the first days that a valid schedule can have.
spec fn past_choices(month: Month, days: Int) -> [Int] {
  range_list(0, days).map(day => Int(month.is_booked(day)))
}

pub proof fn keeps_the_count(month: Month, days: Days, remainder: Month) {
  require is_remainder(remainder, month, days), rules.has_clean_past(month, days)
  claim rules.schedule_count(month) == rules.schedule_count(remainder)

  past_has_one_way(month, days)
  endings_agree(month, days, remainder, [])
}

proof fn past_has_one_way(month: Month, days: Int) {
  require 0 <= days <= month.days_over
  claim rules.schedule_count(month) == rules.valid_endings(month, past_choices(month, days))

  if days == 0 { return }
  past_has_one_way(month, days - 1)
  begun = past_choices(month, days - 1)
  prove past_choices(month, days) == begun + [Int(month.is_booked(days - 1))]
  if month.is_booked(days - 1) { skips_no_booking(month, begun + [0], days - 1) }
  prove rules.valid_endings_below(month, begun, 1) == rules.valid_endings(month, begun + [0])
}

proof fn skips_no_booking(month: Month, begun: [Int], day: Int) {
  require 0 <= day < begun.size, month.is_booked(day), begun[day] == 0
  decreases (month.offers.size - begun.size, 1, 0)
  claim rules.valid_endings(month, begun) == 0

  if begun.size < month.offers.size {
    skips_no_booking_below(month, begun, day, month.offers[begun.size].size + 1)
  }
}

proof fn skips_no_booking_below(month: Month, begun: [Int], day: Int, choice: Int) {
  require 0 <= day < begun.size < month.offers.size, month.is_booked(day), begun[day] == 0
  decreases (month.offers.size - begun.size, 0, choice)
  claim rules.valid_endings_below(month, begun, choice) == 0

  if choice <= 0 { return }
  skips_no_booking_below(month, begun, day, choice - 1)

  // Neither the lower choices nor this one has a valid ending.
  skips_no_booking(month, begun + [choice - 1], day)
}

proof fn endings_agree(month: Month, days: Days, remainder: Month, begun: [Int]) {
  require is_remainder(remainder, month, days), rules.has_clean_past(month, days)
  require begun.size <= remainder.offers.size
  decreases (remainder.offers.size - begun.size, 1, 0)

  spec choices = past_choices(month, days) + begun
  claim rules.valid_endings(month, choices) == rules.valid_endings(remainder, begun)

  if begun.size < remainder.offers.size {
    endings_agree_below(month, days, remainder, begun, remainder.offers[begun.size].size + 1)
  } else {
    (whole, own) = (rules.pattern_of(month, choices), rules.pattern_of(remainder, begun))
    are_valid_together(month, days, remainder, whole.shifts, own.shifts)
  }
}

proof fn endings_agree_below(
  month: Month,
  days: Days,
  remainder: Month,
  begun: [Int],
  choice: Int,
) {
  require is_remainder(remainder, month, days), rules.has_clean_past(month, days)
  require begun.size < remainder.offers.size
  decreases (remainder.offers.size - begun.size, 0, choice)

  spec choices = past_choices(month, days) + begun
  claim rules.valid_endings_below(month, choices, choice)
    == rules.valid_endings_below(remainder, begun, choice)

  if choice <= 0 { return }
  endings_agree_below(month, days, remainder, begun, choice - 1)
  endings_agree(month, days, remainder, begun + [choice - 1])
}
