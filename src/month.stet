// A month of offered shifts, and the limits on the worker who chooses among them.
import ./rules

pub const max_days = 31
pub const longest_run = 2 * max_days  // through last month and this one
pub const day_minutes = 24 * 60
pub const month_minutes = max_days * day_minutes

pub type Days = Int where 0 <= it <= max_days
pub type RunDays = Int where 0 <= it <= longest_run
pub type Minutes = Int where 0 <= it <= month_minutes
pub type TimeOfDay = Int where 0 <= it < day_minutes
pub type ShiftLength = Int where 1 <= it <= day_minutes

pub data Offer {
  start: TimeOfDay,
  length: ShiftLength,
  is_night: Bool = false,
  score: i32 = 0,
  label: Text = "",
}

// Says whether any of it falls on a day of leave, if it starts on this day. It can't reach past the
// next, and one that ends at midnight doesn't reach that.
pub fn Offer.is_during(self, leave_days: [Days], day: Int) -> Bool {
  is_overnight = @start + @length > day_minutes
  leave_days.any(leave => leave == day or (is_overnight and leave - 1 == day))
}

// Each default is a value that rules nothing out.
pub data Limits {
  rest: Minutes = 0,  // from the end of a shift to the start of the next
  days_in_row: RunDays = longest_run,
  days_off: Days = 1,  // the shortest break between two runs of working days
  nights: Days = max_days,
  nights_in_row: RunDays = longest_run,
  min_worked: Minutes = 0,
  max_worked: Minutes = month_minutes,
}

// Days count from 0.
pub data Month {
  limits: Limits,
  offers: List<List<Offer>>,      // those that are still open, by the day on which they start
  booked_days: List<Days> = [],   // in order. Each has just one offer, which has to be taken.
  last_month: List<Offer?> = [],  // the shift that was worked on each of its days
  leave_days: List<Days> = [],    // up to next month's first. Only a booking is during one.
  days_over: Days = 0,            // Each of these first days has its booking, or was off.
}
  where 1 <= offers.size <= max_days
    and last_month.size + offers.size <= longest_run
    and days_over < offers.size
    and booked_days.is_sorted()
    and every day in booked_days { day < offers.size and offers[day].size == 1 }
    and every day, open in offers {
      booked_days.has(day)
        or every offer in open { day >= days_over and not offer.is_during(leave_days, day) }
    }

pub fn Month.is_booked(self, day: Int) -> Bool { @booked_days.any(booked => booked == day) }

// Each day has its booking, or none.
pub fn Month.bookings(self) -> List<Offer?> {
  claim result == rules.bookings(self)

  List.filled_by(@offers.size, day => if @is_booked(day) { some(@offers[day][0]) } else { none })
}
