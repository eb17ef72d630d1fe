// What makes a schedule valid, in the words that the claims use. None of this is ever run.
//
// A schedule has the shift that's worked on each day, or none for a day off. A function that takes
// a day is about the days before that one.
import ./month { Days, Limits, Month, Offer, day_minutes }

// The days that are over can't be changed, so they only count toward the totals, and toward what
// later shifts have to allow for.
pub spec fn obeys(month: Month, shifts: [Offer?]) -> Bool {
  limits = month.limits
  is_offered(month, shifts)
    and keeps_bookings(month, shifts, shifts.size)
    and keeps_free(month.leave_days, shifts, month.days_over)
    and (every day in month.days_over..shifts.size { is_allowed(month, shifts, day) })
    and nights(shifts, shifts.size) <= limits.nights
    and limits.min_worked <= worked(shifts, shifts.size) <= limits.max_worked
}

pub spec fn is_offered(month: Month, shifts: [Offer?]) -> Bool {
  shifts.size == month.offers.size and every day in 0..shifts.size {
    shifts[day] is not some(offer) or month.offers[day].has(offer)
  }
}

// A booking is its day's only offer, so it's kept if the day is worked.
pub spec fn keeps_bookings(month: Month, shifts: [Offer?], day: Int) -> Bool {
  every booked in month.booked_days { booked >= day or works_on(shifts, booked) }
}

// Each day has its booking, or is off.
pub spec fn bookings(month: Month) -> [Offer?] {
  days = range_list(0, month.offers.size)
  days.map(day => if month.is_booked(day) { month.offers[day].get(0) } else { none })
}

pub spec fn keeps_free(leave_days: [Days], shifts: [Offer?], first_day: Days) -> Bool {
  every day in first_day..shifts.size {
    shifts[day] is not some(offer) or is_clear(leave_days, day, offer)
  }
}

// The day's shift ends by the time that each day of leave begins, or starts once that's over.
pub spec fn is_clear(leave_days: [Days], day: Int, offer: Offer) -> Bool {
  start = day * day_minutes + offer.start
  every leave in leave_days {
    start + offer.length <= leave * day_minutes or start >= (leave + 1) * day_minutes
  }
}

// No offer takes any of the leave, and nor does any booking that isn't over.
pub spec fn offers_are_clear(month: Month) -> Bool {
  every day in month.days_over..month.offers.size {
    every offer in month.offers[day] { is_clear(month.leave_days, day, offer) }
  }
}

// The day's shift, if it has one, comes after enough rest, makes no run too long and takes no
// leave.
pub spec fn breaks_nothing(month: Month, shifts: [Offer?], day: Int) -> Bool {
  offer = shift_on(shifts, day) else return true
  is_allowed(month, shifts, day) and is_clear(month.leave_days, day, offer)
}

// From this day on, no booking that's over broke anything.
pub spec fn has_clean_past(month: Month, first_day: Int) -> Bool {
  every day in first_day..month.days_over { breaks_nothing(month, bookings(month), day) }
}

// A schedule, with the choices that make it. Choice 0 is a day off, and n is the day's nth offer.
pub spec data Pattern { choices: List<Int>, shifts: List<Offer?> }

pub spec fn Pattern.is_of(self, month: Month) -> Bool {
  @choices.size == month.offers.size
    and @shifts.size == month.offers.size
    and every day in 0..@shifts.size {
      0 <= @choices[day] <= month.offers[day].size
        and @shifts[day] == month.offers[day].get(@choices[day] - 1)
    }
}

pub spec fn Pattern.is_valid(self, month: Month) -> Bool { @is_of(month) and obeys(month, @shifts) }

pub spec fn Pattern.score(self) -> Int { score(@shifts, @shifts.size) }

// The day's shift, if it has one, comes after enough rest, and doesn't make a run too long. Both
// reach back into last month, whose own shifts aren't judged.
pub spec fn is_allowed(month: Month, shifts: [Offer?], day: Int) -> Bool {
  both = month.last_month + shifts
  at = month.last_month.size + day
  is_rested(month.limits, both, at)
    and days_in_row(both, at + 1) <= month.limits.days_in_row
    and nights_in_row(both, at + 1) <= month.limits.nights_in_row
}

pub spec fn is_rested(limits: Limits, shifts: [Offer?], day: Int) -> Bool {
  next = shift_on(shifts, day) else return true
  last_day = last_day_worked(shifts, day)
  if last_day == -1 { return true }
  days_off = day - last_day - 1
  day * day_minutes + next.start - latest_end(shifts, day) >= limits.rest
    and (days_off == 0 or days_off >= limits.days_off)
}

pub spec fn shift_on(shifts: [Offer?], day: Int) -> Offer? {
  if 0 <= day < shifts.size { shifts[day] } else { none }
}

pub spec fn works_on(shifts: [Offer?], day: Int) -> Bool { shift_on(shifts, day) is not none }

pub spec fn works_night_on(shifts: [Offer?], day: Int) -> Bool {
  shift_on(shifts, day) is some(offer) and offer.is_night
}

// It's -1 if there's none.
pub spec fn last_day_worked(shifts: [Offer?], day: Int) -> Int {
  claim result == -1 or (0 <= result < day and works_on(shifts, result))
  claim every between in result + 1..day { not works_on(shifts, between) }

  if day <= 0 { return -1 }
  if works_on(shifts, day - 1) { day - 1 } else { last_day_worked(shifts, day - 1) }
}

// It's 0 for a day off.
pub spec fn end_on(shifts: [Offer?], day: Int) -> Int {
  offer = shift_on(shifts, day) else return 0
  day * day_minutes + offer.start + offer.length
}

// Last month's shifts may overlap, so this needn't be the end of the last to start.
pub spec fn latest_end(shifts: [Offer?], day: Int) -> Int {
  claim every earlier in 0..day { end_on(shifts, earlier) <= result }
  claim result == 0 or any earlier in 0..day { end_on(shifts, earlier) == result }

  if day <= 0 { 0 } else { max(latest_end(shifts, day - 1), end_on(shifts, day - 1)) }
}

pub spec fn days_in_row(shifts: [Offer?], day: Int) -> Int {
  claim 0 <= result <= max(day, 0)

  if day > 0 and works_on(shifts, day - 1) { days_in_row(shifts, day - 1) + 1 } else { 0 }
}

pub spec fn nights_in_row(shifts: [Offer?], day: Int) -> Int {
  claim 0 <= result <= max(day, 0)

  if day > 0 and works_night_on(shifts, day - 1) { nights_in_row(shifts, day - 1) + 1 } else { 0 }
}

pub spec fn nights(shifts: [Offer?], day: Int) -> Int {
  if day <= 0 {
    0
  } else {
    nights(shifts, day - 1) + Int(works_night_on(shifts, day - 1))
  }
}

// In minutes.
pub spec fn worked(shifts: [Offer?], day: Int) -> Int {
  claim result >= 0

  if day <= 0 {
    0
  } else {
    worked(shifts, day - 1) + (shift_on(shifts, day - 1)?.length else 0)
  }
}

pub spec fn score(shifts: [Offer?], day: Int) -> Int {
  claim result >= max(day, 0) * i32.min_value()

  if day <= 0 {
    0
  } else {
    score(shifts, day - 1) + (shift_on(shifts, day - 1)?.score else 0)
  }
}

// A valid schedule has each booking itself, and not just some shift on its day.
pub proof fn no_booking_is_lost(month: Month, shifts: [Offer?], day: Int) {
  require obeys(month, shifts), month.is_booked(day)
  claim shifts[day] == month.offers[day][0]
}

// No shift that's still to come begins during an earlier one, of this month or the last, or during
// the rest that's owed for it.
pub proof fn no_rest_is_lost(month: Month, shifts: [Offer?], day: Int, past_day: Int) {
  require obeys(month, shifts), day >= month.days_over

  spec days_apart = month.last_month.size - past_day + day
  claim if days_apart > 0
      and shifts.get(day) is some(some(next))
      and shift_on(month.last_month + shifts, past_day) is some(past) {
    days_apart * day_minutes + next.start >= past.start + past.length + month.limits.rest
  }
}

// No minute of a shift that's still to come is on a day of leave.
pub proof fn no_leave_is_lost(month: Month, shifts: [Offer?], day: Int, minute: Int) {
  require obeys(month, shifts), day >= month.days_over
  claim if shift_on(shifts, day) is some(shift) and 0 <= minute < shift.length {
    every leave in month.leave_days { leave != day + (shift.start + minute) / day_minutes }
  }
}

// With no limit on runs, none is too long, whatever last month had.
pub proof fn no_limit_is_made_up(month: Month, shifts: [Offer?], day: Int) {
  require month.limits == Limits {}, 0 <= day < month.offers.size
  claim is_allowed(month, shifts, day)
    == is_rested(month.limits, month.last_month + shifts, month.last_month.size + day)
}

// The number of valid schedules, found by trying every list of choices.
pub spec fn schedule_count(month: Month) -> Int { valid_endings(month, []) }

// How many of them begin with these choices.
pub spec fn valid_endings(month: Month, begun: [Int]) -> Int {
  decreases (month.offers.size - begun.size, 1, 0)
  claim result >= 0

  if begun.size >= month.offers.size { return Int(pattern_of(month, begun).is_valid(month)) }
  valid_endings_below(month, begun, month.offers[begun.size].size + 1)
}

// How many of those go on with a choice below this one.
pub spec fn valid_endings_below(month: Month, begun: [Int], choice: Int) -> Int {
  require begun.size < month.offers.size
  decreases (month.offers.size - begun.size, 0, choice)
  claim result >= 0

  if choice <= 0 { return 0 }
  valid_endings_below(month, begun, choice - 1) + valid_endings(month, begun + [choice - 1])
}

pub spec fn pattern_of(month: Month, choices: [Int]) -> Pattern {
  days = range_list(0, min(choices.size, month.offers.size))
  Pattern { choices, shifts: days.map(day => month.offers[day].get(choices[day] - 1)) }
}

// Every schedule of offered shifts is made by some choices.
pub spec fn pattern_for(month: Month, shifts: [Offer?]) -> Pattern {
  claim result.shifts == shifts, not is_offered(month, shifts) or result.is_of(month)

  days = range_list(0, min(shifts.size, month.offers.size))
  Pattern { choices: days.map(day => choice_for(month.offers[day], shifts[day])), shifts }
}

spec fn choice_for(offers: [Offer], shift: Offer?) -> Int {
  offer = shift else return 0
  (offers.find(offer) else -1) + 1
}

// The count leaves no valid schedule out.
pub proof fn is_counted(month: Month, pattern: Pattern) {
  require pattern.is_valid(month)
  claim schedule_count(month) >= 1

  is_an_ending(month, pattern, 0)
}

proof fn is_an_ending(month: Month, pattern: Pattern, day: Int) {
  require pattern.is_valid(month), 0 <= day <= month.offers.size
  decreases month.offers.size - day
  claim valid_endings(month, pattern.choices[..day]) >= 1

  if day == month.offers.size {} else {
    is_an_ending(month, pattern, day + 1)
    has_the_choice(month, pattern.choices[..day], pattern.choices[day], month.offers[day].size + 1)
  }
}

proof fn has_the_choice(month: Month, begun: [Int], choice: Int, end: Int) {
  require begun.size < month.offers.size, 0 <= choice < end
  claim valid_endings_below(month, begun, end) >= valid_endings(month, begun + [choice])

  if choice < end - 1 { has_the_choice(month, begun, choice, end - 1) }
}

// Nor does it count anything else.
pub proof fn counts_nothing(month: Month, begun: [Int]) {
  require every pattern: Pattern { not obeys(month, pattern.shifts) }
  decreases (month.offers.size - begun.size, 1, 0)
  claim valid_endings(month, begun) == 0

  if begun.size < month.offers.size {
    counts_nothing_below(month, begun, month.offers[begun.size].size + 1)
  }
}

proof fn counts_nothing_below(month: Month, begun: [Int], choice: Int) {
  require every pattern: Pattern { not obeys(month, pattern.shifts) }
  require begun.size < month.offers.size
  decreases (month.offers.size - begun.size, 0, choice)
  claim valid_endings_below(month, begun, choice) == 0

  if choice <= 0 { return }
  counts_nothing_below(month, begun, choice - 1)

  // Neither the lower choices nor this one has a valid ending.
  counts_nothing(month, begun + [choice - 1])
}
