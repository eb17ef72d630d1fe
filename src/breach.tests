import ./month_file
import ./samples { all_choices, replanned_month, schedule_of, small_month }

fn breach_in(lines: Str) -> (Int, Limit)? {
  found = try first(month_file.parse("days 5\n{lines}"))
  (found.day + 1, found.limit)
}

test "if it names a booking, no schedule is valid" (seed: u64) {
  month = if each(true, false) { small_month(seed) } else { replanned_month(seed) }
  if first(month) is none { return }
  expect not all_choices(month.offers).any(choices => schedule_of(month, choices).is_valid(month))
}

test "it names the first limit that's broken, in a fixed order" {
  shifts = "last-month 2\nworked 2 22-6 night\nbooked 1 22-6 night 0\nbooked 3 22-6 night 0"
  limits = ["rest 17", "days-in-row 1", "nights-in-row 1", "nights 0", "hours 0 7:59", "leave 2"]
  order: List<Limit> = [:rest, :days_in_row, :nights_in_row, :nights, :hours, :leave]
  at = each(0..6)
  expect breach_in("{limits[at..].join("\n")}\ndays-off 2\n{shifts}") == (1, order[at])

  after_break = "days-off 2\ndays-in-row 0\nlast-month 2\nworked 1 6-14 day\nbooked 1 6-14 day 0"
  expect breach_in(after_break) == (1, :days_off)
  expect breach_in("rest 41\n{after_break}") == (1, :rest)
}

test "it names the first booking that goes over a limit, and none that just meets one" {
  shifts = "booked 4 22-6 night 0\nbooked 2 22-6 night 0\nbooked 1 22-6 night 0"
  expect breach_in("rest 16\ndays-in-row 2\nnights-in-row 2\nnights 3\nhours 0 24\n{shifts}")
    is none
  expect breach_in("nights 1\n{shifts}") == (2, :nights)
  expect breach_in("hours 0 23:59\n{shifts}") == (4, :hours)
  expect breach_in("hours 25 30\n{shifts}") is none
}

test "an overlap breaks the rest, even with no limit" {
  expect breach_in("booked 1 22-6:01 night 0\nbooked 2 6-14 day 0") == (2, :rest)
  expect breach_in("last-month 2\nworked 1 23-23 day\nworked 2 1-2 day\nrest 8\nbooked 1 6-7 day 0")
    == (1, :rest)
}

test "a short break is only named if one of its days can't be worked" {
  apart = "days-off 3\nbooked 1 6-14 day 0\nbooked 4 6-14 day 0\nshift 2 6-14 day 0"
  expect breach_in(apart) == (4, :days_off)
  expect breach_in("{apart}\nshift 3 6-14 day 0") is none
  expect breach_in("{apart}\nshift 3 6-14 day 0\nfrom 3") == (4, :days_off)

  joined = "days-off 3\nworked 30 6-14 day\nshift 1 6-14 day 0\nbooked 2 6-14 day 0"
  expect breach_in("last-month 30\n{joined}") is none
  expect breach_in("last-month 31\n{joined}") == (2, :days_off)
}

test "a booking breaks leave if it takes a minute of it, unless it's over" {
  leave = each("leave 3", "leave 3\nfrom 2")
  expect breach_in("{leave}\nbooked 2 16-0:01 day 0") == (2, :leave)
  expect breach_in("{leave}\nbooked 3 23:59-6 night 0") == (3, :leave)
  expect breach_in("{leave}\nrest 24\nbooked 2 16-0 day 0\nbooked 4 0-8 night 0") is none
  expect breach_in("leave 3\nfrom {each(3, 5)}\nbooked 2 16-0:01 day 0") is none
}

test "a booking that's over is excused the first limit that it broke, but not the totals" {
  shifts = "from 2\nlast-month 2\nworked 2 22-6 night\nbooked 1 22-6 night 0"
  limits = ["rest 17", "days-in-row 1", "nights-in-row 1", "leave 2"]
  order: List<Limit> = [:rest, :days_in_row, :nights_in_row, :leave]
  at = each(0..4)
  lines = "{limits[at..].join("\n")}\n{shifts}"
  expect first_excused(month_file.parse("days 5\n{lines}"))
    == Breach { day: 0, limit: order[at], is_excused: true }
  expect breach_in(lines) is none
  expect breach_in("nights 0\n{lines}") == (1, :nights)
  expect breach_in("hours 0 7:59\n{lines}") == (1, :hours)
}

test "a short break is named if leave closes one of its days" {
  apart = "days-off 2\nbooked 1 6-14 day 0\nshift 2 6-14 day 0\nbooked 3 6-14 day 0"
  expect breach_in(apart) is none
  expect breach_in("{apart}\nleave 2") == (3, :days_off)
}
