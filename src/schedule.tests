const early = Offer { start: 6 * 60, length: 8 * 60, score: 3 }
const late = Offer { start: 14 * 60, length: 8 * 60, score: -1 }
const night = Offer { start: 22 * 60, length: 8 * 60, is_night: true }
const long_night = Offer { start: 22 * 60, length: 8 * 60 + 1, is_night: true }

// A pattern has a letter for each day, and a period for a day off.
fn schedule_of(pattern: Str) -> Schedule {
  Schedule {
    shifts: pattern.bytes.map(letter => match letter {
      'E' => some(early)
      'L' => some(late)
      'N' => some(night)
      'O' => some(long_night)
      else => none
    }),
  }
}

fn allows(limits: Limits, pattern: Str, after: Str = "") -> Bool {
  offers = List.filled_by(pattern.size, _ => copy [early, late, night, long_night][..])
  schedule_of(pattern).is_valid(Month { limits, offers, last_month: schedule_of(after).shifts })
}

test "the totals" {
  schedule = schedule_of("EE.LN")
  expect schedule.score() == 5 and schedule.worked_minutes() == 32 * 60
  expect schedule.night_count() == 1
}

test "a schedule covers the month, with shifts that were offered on their days" {
  month = Month { limits: Limits {}, offers: [[early], [late]] }
  expect schedule_of(each("EL", "E.", "..")).is_valid(month)
  expect not schedule_of(each("LE", "EE", "E", "EL.", "")).is_valid(month)
}

test "shifts may touch, but not overlap" {
  expect allows(Limits {}, "NE") and not allows(Limits {}, "OE")
}

test "rest is measured to the minute, even across days off" {
  expect allows(Limits { rest: 8 * 60 }, "LE") and not allows(Limits { rest: 8 * 60 + 1 }, "LE")
  expect allows(Limits { rest: 24 * 60 }, "N.E") and not allows(Limits { rest: 24 * 60 }, "O.E")
}

test "working days in a row" {
  expect allows(Limits { days_in_row: 2 }, "EL.EN")
  expect not allows(Limits { days_in_row: 2 }, each("ELN..", "..ELN"))
  expect allows(Limits { days_in_row: 0 }, "..") and not allows(Limits { days_in_row: 0 }, ".E")
}

test "days off only count between two runs" {
  expect allows(Limits { days_off: 2 }, ".EE..E.") and not allows(Limits { days_off: 2 }, "EE.E")
}

test "nights in the month, and in a row" {
  expect allows(Limits { nights: 2 }, "N.EN") and not allows(Limits { nights: 2 }, "N.N.N")
  expect allows(Limits { nights_in_row: 2 }, "NNLNN")
  expect not allows(Limits { nights_in_row: 2 }, "ENNN")
}

test "both ends of the target hours are allowed" {
  limits = Limits { min_worked: 16 * 60, max_worked: 16 * 60 }
  expect allows(limits, "E.N") and not allows(limits, each("E..", "E.O"))
}

test "rest, breaks and runs reach back into last month" {
  expect allows(Limits {}, "E", after: "N") and not allows(Limits {}, "E", after: "O")
  expect allows(Limits { rest: 48 * 60 }, ".E", after: "N.")
  expect not allows(Limits { rest: 48 * 60 }, ".E", after: "O.")
  expect allows(Limits { days_off: 2 }, each("E", "..E"), after: "E")
  expect not allows(Limits { days_off: 2 }, ".E", after: "E")
  expect not allows(Limits { days_off: 2 }, "E", after: "E.")
  expect allows(Limits { days_in_row: 3 }, "E.", after: "EE")
  expect not allows(Limits { days_in_row: 3 }, "EE", after: "EE")
  expect allows(Limits { nights_in_row: 2 }, "NL", after: "LN")
  expect not allows(Limits { nights_in_row: 2 }, "NN", after: "LN")
}

test "last month isn't judged, and adds to no total" {
  limits = Limits { days_in_row: 2, days_off: 2, nights: 1, nights_in_row: 1, max_worked: 8 * 60 }
  expect allows(limits, "..N", after: "E.OENN")
  expect allows(Limits { nights_in_row: 1 }, "L", after: "NNN")
}

test "rest runs from the latest end, which needn't be the last shift's" {
  last_month: List<Offer?> = [Offer { start: 1380, length: 1440 }, Offer { start: 60, length: 60 }]
  rest = each(7 * 60, 7 * 60 + 1)
  month = Month { limits: Limits { rest }, offers: [[early]], last_month }
  expect schedule_of("E").is_valid(month) == (rest == 7 * 60)
}

test "a booked day isn't a day off" {
  month = Month { limits: Limits {}, offers: [[early], [late]], booked_days: [1] }
  expect schedule_of(each("EL", ".L")).is_valid(month)
  expect not schedule_of(each("E.", "..", "E")).is_valid(month)
}

test "no shift is worked on a day of leave, or runs into one, even if it's booked" {
  evening = Offer { start: 16 * 60, length: 8 * 60 }
  (day, offer, is_free) = each(
    (0, night, true),
    (1, evening, true),
    (1, night, false),
    (2, late, false),
    (3, early, true),
  )
  var offers = List.filled(4, List<Offer>()), shifts = List<Offer?>.filled(4, none)
  offers[day].push(offer)
  shifts[day] = offer
  month = Month { limits: Limits {}, offers, booked_days: [day], leave_days: [2] }
  expect Schedule { shifts }.is_valid(month) == is_free
}
