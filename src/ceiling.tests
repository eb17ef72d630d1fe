import ./samples { all_choices, even_month, long_month, plain_findings, schedule_of, small_month }

// Follows the choices of a valid schedule, and returns the lowest ceiling on the way.
fn lowest_ceiling(ceiling: Ceiling, month: Month, days: [Moves], choices: [Int]) -> Int {
  var state = moves.first_state(month), score = 0, lowest = ceiling.of_month()
  for day, wanted in choices {
    state = days[day].try_choice(state, wanted) else panic("the schedule is valid")
    score += days[day].shifts.get(wanted - 1)?.score else 0
    lowest = min(lowest, ceiling.after(day, Size(wanted), state, score))
    if wanted > 0 {
      lowest = min(lowest, ceiling.with_offer(day, Size(wanted - 1)))
    }
  }

  lowest.floor_div(ceiling.parts_per_point())
}

test "no valid schedule beats the ceiling of any history that it begins with" (seed: u64) {
  month = small_month(seed)
  days = moves.of_month(month)
  ceiling = Ceiling(month, days)
  for choices in all_choices(month.offers) {
    schedule = schedule_of(month, choices)
    if schedule.is_valid(month) {
      expect schedule.score() <= lowest_ceiling(ceiling, month, days, choices)
    }
  }
}

test "the best schedule of a long month doesn't either" (seed: u64) {
  month = long_month(seed)
  days = moves.of_month(month)
  choices = plain_findings(month).choices else return
  expect schedule_of(month, choices).score()
    <= lowest_ceiling(Ceiling(month, days), month, days, choices)
}

test "it's the best score, if there's no target" (seed: u64) {
  var month = long_month(seed)
  month.limits = Limits { ..month.limits, min_worked: 0, max_worked: 744 * 60 }
  ceiling = Ceiling(month, moves.of_month(month))
  if plain_findings(month).score is some(best) {
    expect ceiling.of_month() == best
  } else {
    // The bookings can't all be kept, and it's lower than any schedule could score.
    expect not month.booked_days.is_empty() and ceiling.of_month() < 31 * Int(i32.min_value())
  }
}

test "its price makes up for the target hours, from above and from below" {
  (sign, best) = each((1, 31 + 30 + 29), (-1, -1 - 2 - 3))
  offers = List.filled_by(
    31,
    day => copy [month.Offer { start: 0, length: 480, score: i32(sign * (day + 1)) }][..],
  )
  limits = Limits { min_worked: 3 * 480, max_worked: 3 * 480 }
  even = Month { limits, offers }
  ceiling = Ceiling(even, moves.of_month(even))
  expect ceiling.of_month() == best * ceiling.parts_per_point()
}

test "offers that start together take no more memory than one of them, and the best is found" {
  limits = Limits { days_in_row: 6 }
  (one, many) = (even_month(limits, 1), even_month(limits, 100))
  expect gain_count(many, moves.of_month(many)) == gain_count(one, moves.of_month(one))

  // Each day's scores fall, so that none of its jobs can be passed over for a later one.
  falling = Month { ..many, offers: many.offers.map(offers => offers.reversed()) }
  expect Ceiling(falling, moves.of_month(falling)).of_month() == 27 * 100
}
