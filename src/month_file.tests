const full_example = """
  # February, in part
  days 3
  rest 10:30
  days-in-row 5
  days-off 2
  nights 6
  nights-in-row 3
  hours 8 16:15

  shift 3 22:00-06:00 night -2 Berth  4  # This ends on the next day.
  shift 1 06:00-14:30 day 5
  shift 1 05:00-05:00 day 0
  """

test "it reads every kind of line" {
  expect parse(full_example) == Month {
    limits: Limits {
      rest: 630,
      days_in_row: 5,
      days_off: 2,
      nights: 6,
      nights_in_row: 3,
      min_worked: 480,
      max_worked: 975,
    },
    offers: [
      [Offer { start: 360, length: 510, score: 5 }, Offer { start: 300, length: 1440 }],
      [],
      [Offer { start: 1320, length: 480, is_night: true, score: -2, label: "Berth 4" }],
    ],
  }
}

test "limits are optional, and a file from Windows is fine" {
  expect parse("\u{feff}days 1\r\n\r\n") == Month { limits: Limits {}, offers: [[]] }
}

test "the length of the month comes first" {
  expect parse(each("", "days 0", "days 32", "days", "rest 11\ndays 3")) fails ParseError {
    line_number: 1,
    problem: :no_month,
  }
}

fn problem_in(lines: Str) -> Problem? {
  _ = parse("days 2\n{lines}") catch e { return e.problem }
  none
}

test "a bad limit is refused" {
  expect problem_in("night 3") == :unknown_word
  expect problem_in(each("days 2", "rest 1\nrest 1")) == :repeated
  expect problem_in(each("nights", "nights -1", "days-off 32", "nights 1 2")) == :bad_count
  expect problem_in(each("rest 744:01", "rest 1:5", "rest 1:60", "rest 1.5")) == :bad_rest
  expect problem_in(each("hours 8", "hours 0 99999999999999999999")) == :bad_hours
  expect problem_in("hours 8:01 8") == :hours_reversed
}

test "a bad shift is refused" {
  expect problem_in(each("shift 1 6-14 day", "shift 1 6-14 late 1")) == :bad_shift
  expect problem_in("shift {each("0", "3", "x")} 6-14 day 1") == :bad_day
  expect problem_in("shift 1 {each("06:00", "06:00-24:00", "-6")} day 1") == :bad_times
  expect problem_in("shift 1 6-14 day {each("1.5", "2147483648")}") == :bad_score
  expect problem_in("shift 1 6-14 day 1 \u{1b}[2J") == :bad_label
  expect problem_in("shift 1 6-14 day 1\nshift 1 06:00-14:00 day 1") == :repeated
}

test "last month's length and shifts come in any order, and a score and label are ignored" {
  lines = each(
    "last-month 3\nworked 3 22-6 night\nworked 1 6-14 day",
    "worked 3  22:00-06:00  night  -9  Berth #4\nworked 1 6-14 day 2\nlast-month 3",
  )

  expect parse("days 1\n{lines}").last_month == [
    some(Offer { start: 360, length: 480 }),
    none,
    some(Offer { start: 1320, length: 480, is_night: true }),
  ]
}

test "a bad line about last month is refused" {
  expect problem_in("last-month {each("", "0", "32", "x", "3 4")}") == :bad_last_month
  expect problem_in("last-month 3\nlast-month 3") == :repeated
  expect problem_in("last-month 3\nworked {each("1 off", "1 leave", "1 6-14", "1 6-14 late")}")
    == :bad_worked
  expect problem_in("last-month 3\nworked {each("0", "4", "x")} 6-14 day") == :bad_worked_day
  expect problem_in("last-month 3\nworked 1 6-24 day") == :bad_times
  expect problem_in("last-month 3\nworked 1 6-14 day Lashing") == :bad_score
  expect problem_in("last-month 3\nworked 1 6-14 day 1 #\u{1b}[2J") == :bad_label
  expect problem_in("last-month 3\nworked 1 6-14 day\nworked 1 15-16 day") == :repeated
}

test "a `worked` line is named if last month turns out not to have its day" {
  lines = "days 2\nworked 28 6-14 day\nworked 31 6-14 day\nworked 30 6-14 day\nrest 11"
  expect parse(lines) fails ParseError { line_number: 2, problem: :no_last_month }
  expect parse("{lines}\nlast-month 28") fails ParseError {
    line_number: 3,
    problem: :bad_worked_day,
  }
}

test "a booking takes the place of its day's offers, even an identical one" {
  lines = "booked 3 6-14 day 1\nshift 1 6-14 day 2 #4\nbooked 1 6-14 day 2 #4\nshift 1 7-15 day 3"
  expect parse("days 3\n{lines}") == Month {
    limits: Limits {},
    offers: [
      [Offer { start: 360, length: 480, score: 2, label: "#4" }],
      [],
      [Offer { start: 360, length: 480, score: 1 }],
    ],
    booked_days: [0, 2],
  }
}

test "a bad booking is refused, and so is a bad offer on its day" {
  expect problem_in(each("booked 1 6-14 day", "booked 1 6-14 late 1")) == :bad_booked
  expect problem_in("booked {each("0", "3", "x")} 6-14 day 1") == :bad_day
  expect problem_in("booked 1 6-24 day 1") == :bad_times
  expect problem_in("booked 1 6-14 day x") == :bad_score
  expect problem_in("booked 1 6-14 day 1\nbooked 1 {each("6-14", "15-16")} day 1") == :repeated
  expect problem_in("booked 1 6-14 day 1\nshift 1 6-24 day 1") == :bad_times
  expect problem_in("booked 1 6-14 day 1\nshift 1 7-9 day 1\nshift 1 7-9 day 1") == :repeated
}

test "the offers before `from` are dropped, wherever it's written" {
  shifts = "shift 1 6-14 day 1\nshift 2 6-14 day 1"
  expect parse("days 2\nfrom 1\n{shifts}") == parse("days 2\n{shifts}")
  expect parse(each("days 2\nfrom 2\n{shifts}", "days 2\n{shifts}\nfrom 2"))
    == Month { ..parse("days 2\nshift 2 6-14 day 1"), days_over: 1 }
}

test "a bad `from` is refused, and so is a bad offer before its day" {
  expect problem_in("from {each("", "0", "3", "x", "1 2")}") == :bad_from
  expect problem_in("from 1\nfrom 1") == :repeated
  expect problem_in("from 2\nshift 1 6-24 day 1") == :bad_times
  expect problem_in("from 2\nshift 1 7-9 day 1\nshift 1 7-9 day 1") == :repeated
}

test "days of leave come anywhere, and may overlap or repeat" {
  month = parse("days 9\nleave 7 9\nrest 11\nleave 1\nleave 6 8\nleave 1\nleave 3 3")
  expect month.leave_days.sorted() == [0, 2, 5, 6, 7, 8]
}

test "`leave next` is the day after the last, however long the month is" {
  days = each(1..=31)
  expect parse("days {days}\nleave next\nleave next").leave_days == [days]
}

test "leave closes the offers that take a minute of it, and no others" {
  times = each("0-0", "16-0", "23:59-0", "0-0:01", "16-0:01", "23:59-23:59")
  day = each(1..=4)
  month = parse("days 4\nshift {day} {times} day 1\nleave 3")
  is_closed = day == 3 or (day == 2 and times is "16-0:01" | "23:59-23:59")
  expect month.offers[day - 1].is_empty() == is_closed
}

test "a bad `leave` is refused, and so is a bad offer during it" {
  expect problem_in(each("leave", "leave # 1", "leave 1 2 2")) == :bad_leave
  expect problem_in("leave {each("0", "3", "x", "-1", "1-2", "0 1", "1 3", "3 1")}") == :bad_day
  expect problem_in("leave 2 1") == :leave_reversed
  expect problem_in("leave 1\nshift 1 6-24 day 1") == :bad_times
  expect problem_in("leave 2\nshift 1 22-6 day 1\nshift 1 22-6 day 1") == :repeated
  expect parse("leave 1\ndays 2") fails ParseError { line_number: 1, problem: :no_month }
}

fn outcome_of(line: Str) -> (Month?, Problem?) {
  month = parse("days 2\n{line}") catch e { return (none, e.problem) }
  (month, none)
}

test "outside a label, any # begins a comment" {
  line = each(
    "rest 11 ",
    "hours 8 16:15",
    "nights 1 2 3 4 5",
    "leave 1 2",
    " shift 1 22:00-06:00 night -25",
    "booked 1 22:00-06:00 night -25",
    "last-month 1\nworked 1 22:00-06:00 night -25",
  )

  kept = line[..each(0..=line.size)]
  comment = each("#", "#4", "#note a b c d e", "# note #2")
  expect outcome_of(kept + comment) == outcome_of(kept)
}

// Each place where hours are written, with the most minutes that it takes and its problem.
table Place | line: Str           | limit: Int | problem: Problem {
  start     | "shift 1 _-0 day 1" | 1439       | :bad_times
  end       | "shift 1 0-_ day 1" | 1439       | :bad_times
  rest      | "rest _"            | 744 * 60   | :bad_rest
  least     | "hours _ 744"       | 744 * 60   | :bad_hours
  most      | "hours 0 _"         | 744 * 60   | :bad_hours
}

fn minutes_at(place: Place, month: Month) -> Int {
  match place {
    :start => month.offers[0][0].start
    :end => month.offers[0][0].length % day_minutes
    :rest => month.limits.rest
    :least => month.limits.min_worked
    :most => month.limits.max_worked
  }
}

test "hours are read if they're a plain number or padded to two digits, and are otherwise refused" {
  place = each(Place.all)
  (suffix, minutes) = each(("", 0), (":00", 0), (":30", 30))
  for hours in 0..2400 {
    for width in 1..=5 {
      digits = hours.zero_pad(width)
      line = place.line.replace("_", digits + suffix)
      total = hours * 60 + minutes
      if (digits == "{hours}" or digits.size == 2) and total <= place.limit {
        expect minutes_at(place, parse("days 1\n{line}")) == total
      } else {
        expect problem_in(line) == place.problem
      }
    }
  }
}

test "a limit after a stray carriage return isn't lost in a comment or a label" {
  before = each("# From the agreement", "shift 1 22-6 night 3")
  expect problem_in("{before}\rnights 0") == :stray_break
}

test "whatever ends a line, the month is read whole or refused" {
  // These are all of Unicode's line breaks.
  ending = each("\n", "\r\n", "\r", "\u{b}", "\u{c}", "\u{85}", "\u{2028}", "\u{2029}")
  lines = full_example.replace("\n", "\n# A comment\n").lines()
  at = each(1..lines.size)
  month = parse(lines[..at].join("\n") + ending + lines[at..].join("\n")) catch e {
    expect not ending.ends_with("\n") and e.line_number == at
    return
  }

  expect month == parse(full_example)
}

test "an error's line number counts blank lines and comments" {
  expect parse("# a\n\ndays 1\n\nx") fails ParseError { line_number: 5, .. }
}

test "damaged input is read or refused, without a panic" (position: u16, new_byte: u8?) {
  var input = copy full_example.bytes
  index = Int(position) % input.size
  if new_byte is some(byte) { input[index] = byte } else { input.truncate(index) }
  _ = parse(input.utf8_lossy()) catch _ { return }
}
