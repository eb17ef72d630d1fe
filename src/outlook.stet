// The most that the rest of a month could add to a score, if only the target hours and the bookings
// mattered.
//
// This ranks states when some have to be dropped. A score alone would favor the histories that have
// used up their hours early, or that have skipped shifts which they can't do without. It also tells
// a dive which score to look for.
import ./month { Days, Minutes, Month, Offer }
import ./rules { Pattern }

const hopeless = Int.min_value()

// gains[day][worked] is for the start of that day. The last row is for the end of the month.
pub type Outlook { gains: List<List<Int>> }

pub spec fn Outlook.is_for(self, month: Month) -> Bool {
  @gains.size > 0 and every pattern: Pattern {
    if pattern.is_valid(month) { covers(@gains[0], pattern, 0) }
  }
}

// The day's gains have one for the minutes that the schedule has worked, and it gains no more.
spec fn covers(gains: [Int], pattern: Pattern, day: Int) -> Bool {
  gains.get(rules.worked(pattern.shifts, day)) is some(gain)
    and gain >= (pattern.shifts.size - day) * i32.min_value()
    and gain >= pattern.score() - rules.score(pattern.shifts, day)
}

pub fn Outlook.new(month: Month) -> Outlook {
  claim result.is_for(month)

  limits = month.limits
  var gains: List<List<Int>> = [
    List.filled_by(limits.max_worked + 1, worked => if worked >= limits.min_worked {
      0
    } else {
      hopeless
    }),
  ]

  for day, offers in reverse month.offers {
    invariant every pattern: Pattern {
      if pattern.is_valid(month) { covers(gains[0], pattern, day) }
    }

    gains.insert(0, day_before(gains[0], offers, month.is_booked(day)))
  }

  Outlook { gains }
}

// No valid schedule scores more. Returns none if no choice of shifts could meet the target hours.
pub fn Outlook.of_month(self) -> Int? {
  if @gains[0][0] == hopeless { none } else { some(@gains[0][0]) }
}

// Returns the lowest Int if no choice of shifts could meet the target hours.
pub inline fn Outlook.best_total(self, day: Days, worked: Minutes, score: Int) -> Int {
  gain = @gains[day][worked]
  if gain == hopeless { hopeless } else { score + gain }
}

fn day_before(tomorrow: [Int], offers: [Offer], is_booked: Bool) -> List<Int> {
  claim result.size == tomorrow.size
  claim is_booked or every worked in 0..result.size { result[worked] >= tomorrow[worked] }
  claim every offer in offers {
    every worked in 0..tomorrow.size - offer.length {
      gain = tomorrow[worked + offer.length]
      gain == hopeless or result[worked] >= gain + offer.score
    }
  }

  var today = if is_booked { List.filled(tomorrow.size, hopeless) } else { copy tomorrow }
  for offer in offers {
    for worked in 0..tomorrow.size - offer.length {
      gain = tomorrow[worked + offer.length]
      if gain != hopeless { today[worked] = max(today[worked], gain + offer.score) }
    }
  }

  today
}
