// What makes a schedule valid, said in the plainest way. This judges the search's answers, so it
// must share none of the search's reasoning.
part proofs/schedule

import ./month { Limits, Month, Offer, day_minutes }
import ./rules

// The shift that's worked on each day, or none for a day off.
pub data Schedule { shifts: List<Offer?> }

pub spec fn Schedule.exact_score(self) -> Int { rules.score(@shifts, @shifts.size) }

pub fn Schedule.score(self) -> Int {
  claim result == @exact_score()

  @shifts.sum(shift => Int(shift?.score else 0))
}

pub fn Schedule.worked_minutes(self) -> Int {
  claim result == rules.worked(@shifts, @shifts.size)

  @shifts.sum(shift => Int(shift?.length else 0))
}

pub fn Schedule.night_count(self) -> Int {
  claim result == rules.nights(@shifts, @shifts.size)

  @shifts.count(shift => is_night(shift))
}

pub fn Schedule.is_valid(self, month: Month) -> Bool {
  claim result == rules.obeys(month, @shifts)

  limits = month.limits
  proof runs_agree(@shifts, limits.days_in_row)
  proof runs_agree(@shifts, limits.nights_in_row)
  @is_offered(month)
    and @is_rested(limits)
    and not @has_run_over(limits.days_in_row, shift => shift is not none)
    and not @has_run_over(limits.nights_in_row, shift => is_night(shift))
    and @night_count() <= limits.nights
    and limits.min_worked <= @worked_minutes() <= limits.max_worked
}

fn Schedule.is_offered(self, month: Month) -> Bool {
  @shifts.size == month.offers.size
    and every day, shift in @shifts { shift is not some(offer) or month.offers[day].has(offer) }
}

// Checks the time and the days off between each shift and the next.
fn Schedule.is_rested(self, limits: Limits) -> Bool {
  claim result == every day in 0..@shifts.size { rules.is_rested(limits, @shifts, day) }

  for day, shift in @shifts {
    offer = shift else continue
    days_off = @shifts[day + 1..].find_where(later => later is not none) else continue
    next = @shifts[day + 1 + days_off] else panic("a shift was found on that day")
    gap = (days_off + 1) * day_minutes + next.start - (offer.start + offer.length)
    if gap < limits.rest or 0 < days_off < limits.days_off { return false }
  }

  true
}

fn Schedule.has_run_over(self, limit: Size, counts: fn(Offer?) -> Bool) -> Bool {
  claim result == any last in limit..@shifts.size {
    every day in last - limit..last + 1 { counts(@shifts[day]) }
  }

  for first in 0..@shifts.size - limit {
    if @shifts[first..first + limit + 1].all(counts) { return true }
  }

  false
}

fn is_night(shift: Offer?) -> Bool { shift?.is_night else false }
