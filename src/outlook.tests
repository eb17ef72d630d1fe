import ./samples { all_choices, schedule_of, small_month }

test "it's the best score of the endings that keep the bookings and meet the target hours" (
  seed: u64,
  shifts: u8,
) {
  month = small_month(seed)
  limits = month.limits
  outlook = Outlook(month)
  worked = min(Int(shifts % 8) * 240, limits.max_worked)
  for day in 0..=month.offers.size {
    days_off = List.filled(day, 0)
    best = all_choices(month.offers[day..])
      .map(ending => schedule_of(month, days_off + ending))
      .filter(ending => month.booked_days.all(at => at < day or ending.shifts[at] is not none))
      .filter(ending => limits.min_worked <= worked + ending.worked_minutes() <= limits.max_worked)
      .map(ending => 7 + ending.score())
      .max()
    expect outlook.best_total(day, worked, 7) == (best else Int.min_value())
  }
}
