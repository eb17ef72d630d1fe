const early = Offer { start: 6 * 60, length: 8 * 60, score: 3 }
const late = Offer { start: 14 * 60, length: 8 * 60, score: -1 }
const night = Offer { start: 22 * 60, length: 8 * 60, is_night: true }
const long_night = Offer { start: 22 * 60, length: 8 * 60 + 1, is_night: true }

// A pattern has a letter for each day, and a period for a day off.
fn schedule_of(pattern: Str) -> Schedule {
  Schedule {
    shifts: pattern.bytes.map(letter => match letter {
      'E' => some(early)
      'L' => some(late)
      'N' => some(night)
      'O' => some(long_night)
      else => none
    }),
  }
}

fn allows(limits: Limits, pattern: Str) -> Bool {
  offers = List.filled_by(pattern.size, _ => copy [early, late, night, long_night][..])
  schedule_of(pattern).is_valid(Month { limits, offers })
}

test "the totals" {
  schedule = schedule_of("EE.LN")
  expect schedule.score() == 5 and schedule.worked_minutes() == 32 * 60
  expect schedule.night_count() == 1
}

test "a schedule covers the month, with shifts that were offered on their days" {
  month = Month { limits: Limits {}, offers: [[early], [late]] }
  expect schedule_of(each("EL", "E.", "..")).is_valid(month)
  expect not schedule_of(each("LE", "EE", "E", "EL.", "")).is_valid(month)
}

test "shifts may touch, but not overlap" {
  expect allows(Limits {}, "NE") and not allows(Limits {}, "OE")
}

test "rest is measured to the minute, even across days off" {
  expect allows(Limits { rest: 8 * 60 }, "LE") and not allows(Limits { rest: 8 * 60 + 1 }, "LE")
  expect allows(Limits { rest: 24 * 60 }, "N.E") and not allows(Limits { rest: 24 * 60 }, "O.E")
}

test "working days in a row" {
  expect allows(Limits { days_in_row: 2 }, "EL.EN")
  expect not allows(Limits { days_in_row: 2 }, each("ELN..", "..ELN"))
  expect allows(Limits { days_in_row: 0 }, "..") and not allows(Limits { days_in_row: 0 }, ".E")
}

test "days off only count between two runs" {
  expect allows(Limits { days_off: 2 }, ".EE..E.") and not allows(Limits { days_off: 2 }, "EE.E")
}

test "nights in the month, and in a row" {
  expect allows(Limits { nights: 2 }, "N.EN") and not allows(Limits { nights: 2 }, "N.N.N")
  expect allows(Limits { nights_in_row: 2 }, "NNLNN")
  expect not allows(Limits { nights_in_row: 2 }, "ENNN")
}

test "both ends of the target hours are allowed" {
  limits = Limits { min_worked: 16 * 60, max_worked: 16 * 60 }
  expect allows(limits, "E.N") and not allows(limits, each("E..", "E.O"))
}
