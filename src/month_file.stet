// Reads a month from the text format that README.md describes.
import ./leave
import ./month { Days, Limits, Minutes, Month, Offer, TimeOfDay, day_minutes, max_days }

pub table Problem | message: LogLine {
  no_month        | "a month has to begin with `days N`, where N is from 1 to 31"
  unknown_word    | "expected shift, booked, rest, days-in-row, days-off, nights, nights-in-row, hours, last-month, worked, from or leave"
  repeated        | "this was already given"
  bad_count       | "expected one number from 0 to 31"
  bad_rest        | "expected hours from 0 to 744, as in `rest 11` or `rest 10:30`"
  bad_hours       | "expected the least and the most hours, from 0 to 744, as in `hours 150 162:30`"
  hours_reversed  | "the least hours are more than the most"
  bad_shift       | "expected `shift DAY HH:MM-HH:MM day|night SCORE [LABEL]`"
  bad_booked      | "expected `booked DAY HH:MM-HH:MM day|night SCORE [LABEL]`"
  bad_day         | "that day isn't in the month"
  bad_from        | "expected one day of the month, as in `from 15`"
  bad_leave       | "expected one day of the month or two, as in `leave 8` or `leave 8 14`, or `leave next`"
  leave_reversed  | "the last day of leave is before the first"
  bad_last_month  | "expected last month's length, from 1 to 31"
  no_last_month   | "`worked` needs a `last-month` line"
  bad_worked      | "expected `worked DAY HH:MM-HH:MM day|night [SCORE [LABEL]]`"
  bad_worked_day  | "that day isn't in last month"
  bad_times       | "expected times from 00:00 to 23:59, as in 22:00-06:00"
  bad_score       | "expected a whole score from -2147483648 to 2147483647"
  bad_label       | "a label can't have control characters"
  stray_break     | "a line has to end with LF or CR LF, and this has another kind of line break"
}

pub data ParseError { line_number: Int, problem: Problem }

pub fn parse(text: Str) -> Month {
  var draft: Draft? = none
  for index, line in text.trim_prefix("\u{feff}").lines() {
    if has_line_break(line.trim()) {
      fail ParseError { line_number: index + 1, problem: :stray_break }
    }

    words = words_before_comment(line)
    if words.is_empty() { continue }
    {
      if edit draft is some(begun) { begun.add(words, index + 1) } else { draft = Draft(words) }
    } catch problem {
      fail ParseError { line_number: index + 1, problem }
    }
  }

  finished = draft else fail ParseError { line_number: 1, problem: :no_month }
  leave.keep_free(finished.month(), finished.leave_days)
}

// An editor may show what follows one of these as a line of its own, so it mustn't be taken for
// part of a comment or a label.
fn has_line_break(line: Str) -> Bool {
  line.chars.any(c => c is '\r' | '\u{b}' | '\u{c}' | '\u{85}' | '\u{2028}' | '\u{2029}')
}

// In a shift's label, only a # that's a word by itself begins a comment. Anywhere else, any # does.
fn words_before_comment(line: Str) -> List<Str> {
  var words = List<Str>()
  for word in line.words() {
    if word == "#" { break }
    is_in_label = words is ["shift" | "booked" | "worked", _day, _times, _kind, _score, ..]
    if not is_in_label and word.has('#') { return line.cut('#').0.words().list() }
    words.push(word)
  }

  words
}

// A Set keeps its offers in the order that they were listed, which decides ties.
type Draft {
  limits: Limits,
  offers: List<Set<Offer>>,
  bookings: List<Offer?>,
  given: Set<Text>,
  days_over: Days = 0,
  last_month_days: Days? = none,
  worked: List<Worked> = [],
  leave_days: List<Days> = [],
}

// One of last month's shifts. That month's length may come later, so it keeps its line's number.
data Worked { day: Days, shift: Offer, line_number: Int }

fn Draft.new(words: [Str]) -> Draft {
  ["days", word] = words else fail Problem.no_month
  days = parse_day(word, max_days) else fail Problem.no_month
  Draft {
    limits: Limits {},
    offers: List.filled(days, Set<Offer>()),
    bookings: List.filled(days, none),
    given: Set(),
  }
}

fn Draft.add(edit self, words: [Str], line_number: Int) {
  name = words[0]
  values = words[1..]
  if name == "shift" { return @add_shift(values) }
  if name == "booked" { return @add_booking(values) }
  if name == "worked" { return @add_worked(values, line_number) }
  if name == "leave" { return @add_leave(values) }
  if name == "days" or @given.has(name) { fail Problem.repeated }
  match name {
    "rest" => @limits.rest = parse_rest(values)
    "days-in-row" => @limits.days_in_row = parse_count(values)
    "days-off" => @limits.days_off = parse_count(values)
    "nights" => @limits.nights = parse_count(values)
    "nights-in-row" => @limits.nights_in_row = parse_count(values)
    "hours" => (@limits.min_worked, @limits.max_worked) = parse_hours(values)
    "from" => @days_over = parse_from(values, @offers.size) - 1
    "last-month" => @last_month_days = parse_last_month(values)
    else => fail Problem.unknown_word
  }

  @given.add(name)
}

fn Draft.add_shift(edit self, values: [Str]) {
  [day_word, _, "day" | "night", _, ..] = values else fail Problem.bad_shift
  day = parse_day(day_word, @offers.size) else fail Problem.bad_day
  offer = parse_offer(values[1..])

  // An offer that's listed twice would double the count of the schedules that use it.
  if @offers[day - 1].has(offer) { fail Problem.repeated }
  @offers[day - 1].add(offer)
}

fn Draft.add_booking(edit self, values: [Str]) {
  [day_word, _, "day" | "night", _, ..] = values else fail Problem.bad_booked
  day = parse_day(day_word, @bookings.size) else fail Problem.bad_day
  booking = parse_offer(values[1..])
  if @bookings[day - 1] is not none { fail Problem.repeated }
  @bookings[day - 1] = booking
}

fn Draft.add_worked(edit self, values: [Str], line_number: Int) {
  [day_word, _, "day" | "night", ..] = values else fail Problem.bad_worked
  day = parse_day(day_word, @last_month_days else max_days) else fail Problem.bad_worked_day
  shift = Offer { ..parse_offer(values[1..]), score: 0, label: "" }
  if @worked.any(other => other.day == day) { fail Problem.repeated }
  @worked.push(Worked { day, shift, line_number })
}

fn Draft.add_leave(edit self, values: [Str]) {
  if values is ["next"] { return @leave_days.push_unique(@offers.size) }
  if not 1 <= values.size <= 2 or values.has("next") { fail Problem.bad_leave }
  first = parse_day(values[0], @offers.size) else fail Problem.bad_day
  last = parse_day(values[values.size - 1], @offers.size) else fail Problem.bad_day
  if last < first { fail Problem.leave_reversed }
  for day in first..=last { @leave_days.push_unique(day - 1) }
}

// The month as it would be without its leave.
fn Draft.month(self) -> Month {
  // The month has every booking, and otherwise just the offers that are still open.
  claim if succeeds {
    result.days_over == @days_over
      and result.offers.size == @bookings.size
      and every day, booking in @bookings {
        result.is_booked(day) == (booking is not none)
          and if booking is some(shift) {
            result.offers[day] == [shift]
          } else if day < @days_over {
            result.offers[day].is_empty()
          } else {
            result.offers[day] == @offers.get(day)?.keys()
          }
      }
  }

  var offers = List<List<Offer>>(), booked_days = List<Days>()
  for day, booking in @bookings {
    if booking is some(shift) {
      offers.push([shift])
      booked_days.push(day)
    } else if day < @days_over {
      offers.push([])
    } else {
      offers.push(@offers[day].keys())
    }
  }

  Month { limits: @limits, offers, booked_days, last_month: @last_month(), days_over: @days_over }
}

fn Draft.last_month(self) -> List<Offer?> {
  var shifts = List<Offer?>.filled(@last_month_days else 0, none)
  for Worked { day, shift, line_number } in @worked {
    days = @last_month_days else fail ParseError { line_number, problem: :no_last_month }
    if day > days { fail ParseError { line_number, problem: :bad_worked_day } }
    shifts[day - 1] = shift
  }

  shifts
}

// Reads a shift's times and kind, and any score and label.
fn parse_offer(words: [Str]) -> Offer {
  (start, end) = parse_times(words[0]) else fail Problem.bad_times
  length = if end > start { end - start } else { end + day_minutes - start }
  is_night = words[1] == "night"
  score_word = words.get(2) else return Offer { start, length, is_night }
  score = parse_score(score_word) else fail Problem.bad_score
  label = words[3..].join(" ")
  if label.char_list().any(c => c.is_unsafe_to_print()) { fail Problem.bad_label }
  Offer { start, length, is_night, score, label }
}

fn parse_from(values: [Str], last: Size) -> Days {
  [word] = values else fail Problem.bad_from
  parse_day(word, last) else fail Problem.bad_from
}

fn parse_last_month(values: [Str]) -> Days {
  [word] = values else fail Problem.bad_last_month
  parse_day(word, max_days) else fail Problem.bad_last_month
}

fn parse_count(values: [Str]) -> Days {
  [word] = values else fail Problem.bad_count
  parse_days(word) else fail Problem.bad_count
}

fn parse_rest(values: [Str]) -> Minutes {
  [word] = values else fail Problem.bad_rest
  parse_minutes(word) else fail Problem.bad_rest
}

fn parse_hours(values: [Str]) -> (Minutes, Minutes) {
  [least_word, most_word] = values else fail Problem.bad_hours
  least = parse_minutes(least_word) else fail Problem.bad_hours
  most = parse_minutes(most_word) else fail Problem.bad_hours
  if least > most { fail Problem.hours_reversed }
  (least, most)
}

fn parse_days(word: Str) -> Days? { Days.of(try word.parse_digits(10)) }

// Reads a number from 1 to the last.
fn parse_day(word: Str, last: Size) -> Days? {
  day = try parse_days(word)
  if 1 <= day <= last { some(day) } else { none }
}

fn parse_score(word: Str) -> i32? { i32.of(try word.to_int()) }

fn parse_times(word: Str) -> (TimeOfDay, TimeOfDay)? {
  (start, end) = word.cut('-')
  (try TimeOfDay.of(try parse_minutes(start)), try TimeOfDay.of(try parse_minutes(try end)))
}

// Reads hours, such as 8 or 7:30.
fn parse_minutes(word: Str) -> Minutes? {
  (hour_digits, rest) = word.cut(':')
  minute_digits = rest else "00"

  // A word such as 0030 is a time without its colon, and doesn't mean 30 hours.
  if hour_digits.size >= 3 and hour_digits.starts_with("0") { return none }
  hours = try u16.of(try hour_digits.parse_digits(10))
  minutes = try u8.of(try minute_digits.parse_digits(10))
  if minute_digits.size != 2 or minutes >= 60 { return none }
  Minutes.of(Int(hours) * 60 + minutes)
}
