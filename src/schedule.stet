// What makes a schedule valid, said in the plainest way. This judges the search's answers, so it
// must share none of the search's reasoning.
part proofs/schedule

import ./month { Days, Limits, Month, Offer, day_minutes }
import ./rules

// The shift that's worked on each day, or none for a day off.
pub data Schedule { shifts: List<Offer?> }

pub spec fn Schedule.exact_score(self) -> Int { rules.score(@shifts, @shifts.size) }

pub fn Schedule.score(self) -> Int {
  claim result == @exact_score()

  @shifts.sum(shift => Int(shift?.score else 0))
}

pub fn Schedule.worked_minutes(self) -> Int {
  claim result == rules.worked(@shifts, @shifts.size)

  @shifts.sum(shift => Int(shift?.length else 0))
}

pub fn Schedule.night_count(self) -> Int {
  claim result == rules.nights(@shifts, @shifts.size)

  @shifts.count(shift => is_night(shift))
}

pub fn Schedule.is_valid(self, month: Month) -> Bool {
  claim result == rules.obeys(month, @shifts)

  limits = month.limits
  both = month.last_month + @shifts
  first = month.last_month.size + month.days_over
  proof runs_agree(both, limits.days_in_row)
  proof runs_agree(both, limits.nights_in_row)
  proof days_agree(month, @shifts)
  @is_offered(month)
    and month.booked_days.all(day => @shifts[day] is not none)
    and @keeps_free(month.leave_days, month.days_over)
    and are_rested(limits, both, first)
    and not has_run_over(both, first, limits.days_in_row, shift => shift is not none)
    and not has_run_over(both, first, limits.nights_in_row, shift => is_night(shift))
    and @night_count() <= limits.nights
    and limits.min_worked <= @worked_minutes() <= limits.max_worked
}

fn Schedule.is_offered(self, month: Month) -> Bool {
  @shifts.size == month.offers.size
    and every day, shift in @shifts { shift is not some(offer) or month.offers[day].has(offer) }
}

fn Schedule.keeps_free(self, leave_days: [Days], first_day: Days) -> Bool {
  claim result == rules.keeps_free(leave_days, @shifts, first_day)

  leave_days.all(day => {
    is_still_at_work =
      @shifts.get(day - 1) is some(some(eve)) and eve.start + eve.length > day_minutes
    (day <= first_day or not is_still_at_work)
      and (day < first_day or @shifts.get(day) is not some(some(_)))
  })
}

// Checks the time and the days off before each shift from the first day on.
fn are_rested(limits: Limits, shifts: [Offer?], first: Size) -> Bool {
  claim result == every day in first..shifts.size { rules.is_rested(limits, shifts, day) }

  for day in first..shifts.size {
    if not is_rested(limits, shifts, day) { return false }
  }

  true
}

fn is_rested(limits: Limits, shifts: [Offer?], day: Size) -> Bool {
  require day < shifts.size
  claim result == rules.is_rested(limits, shifts, day)

  next = shifts[day] else return true
  for earlier in 0..day {
    offer = shifts[earlier] else continue
    gap = (day - earlier) * day_minutes + next.start - (offer.start + offer.length)
    if gap < limits.rest { return false }
  }

  last_day = shifts[..day].find_last_where(shift => shift is not none) else return true
  not 0 < day - last_day - 1 < limits.days_off
}

// Looks for a run that's over the limit on the first day or a later one.
fn has_run_over(shifts: [Offer?], first: Size, limit: Size, counts: fn(Offer?) -> Bool) -> Bool {
  claim result == any last in max(first, limit)..shifts.size {
    every day in last - limit..last + 1 { counts(shifts[day]) }
  }

  for last in max(first, limit)..shifts.size {
    if shifts[last - limit..last + 1].all(counts) { return true }
  }

  false
}

fn is_night(shift: Offer?) -> Bool { shift?.is_night else false }
