// Taking leave, in this month or on the first day of the next.
import server/scenarios
import ../main { no_schedule, refusal, run, success }

with scenarios

test "a shift may end as leave begins, but not run into it" {
  input = """
    days 4
    leave 3
    shift 2 22:00-06:00 night 9 Reefer yard
    shift 2 16:00-00:01 day 5
    shift 2 16:00-00:00 day 3
    shift 3 06:00-14:00 day 8 Quay crane
    shift 4 06:00-14:00 day -1
    """

  expect run(input) == success("""
    Optimal schedule

    day  shift        kind   score
      1  off
      2  16:00-00:00  day        3
      3  leave
      4  off

    score:           3
    hours:           08:00
    nights:          0
    valid schedules: 4
    largest table:   1 state (needs --memory 1K)

    """)
}

test "no rest is owed before or after leave" {
  input = """
    days 4
    rest 11
    shift 1 15:00-23:00 day 2 Lashing
    shift 2 00:00-08:00 night 7
    shift 3 23:59-06:00 night 7
    shift 4 00:00-08:00 night 4 Berth #4
    leave 2 3 # wedding
    """

  expect run(input) == success("""
    Optimal schedule

    day  shift        kind   score
      1  15:00-23:00  day        2  Lashing
      2  leave
      3  leave
      4  00:00-08:00  night      4  Berth #4

    score:           6
    hours:           16:00
    nights:          1
    valid schedules: 4
    largest table:   1 state (needs --memory 1K)

    """)
}

test "a day of leave is a day off for every limit" {
  input = """
    days 4
    days-off 2
    days-in-row 2
    leave 2 2
    shift 1 06:00-14:00 day 5
    shift 2 06:00-14:00 day 9
    shift 3 06:00-14:00 day 4
    shift 4 06:00-14:00 day 3
    """

  expect run(input) == success("""
    Optimal schedule

    day  shift        kind   score
      1  06:00-14:00  day        5
      2  leave
      3  off
      4  06:00-14:00  day        3

    score:           8
    hours:           16:00
    nights:          0
    valid schedules: 6
    largest table:   2 states (needs --memory 1K)

    """)
}

test "leave is shown even before `from`, however its lines overlap" {
  input = """
    days 11
    leave 9 11
    from 3
    leave 1
    leave 8 10
    leave 1
    shift 2 06:00-14:00 day 9
    shift 7 06:00-14:00 day 1
    shift 7 08:00-08:00 day 6
    shift 10 06:00-14:00 day 9
    """

  expect run(input) == success("""
    Optimal schedule

    day  shift        kind   score
      1  leave
      2  off
      3  off
      4  off
      5  off
      6  off
      7  06:00-14:00  day        1
      8  leave
      9  leave
     10  leave
     11  leave

    score:           1
    hours:           08:00
    nights:          0
    valid schedules: 2
    largest table:   1 state (needs --memory 1K)

    """)
}

test "leave doesn't lower the target hours" {
  input = """
    days 2
    hours 16 24
    leave 2
    shift 1 06:00-14:00 day 1
    shift 2 06:00-14:00 day 1
    """

  expect run(input) == no_schedule()
}

test "a booking during leave leaves no valid schedule, and is named" {
  (day, times) = each((1, "22:00-06:00"), (2, "06:00-14:00"))
  input = "days 3\nleave 2\nbooked {day} {times} day 5\nshift 3 06:00-14:00 day 1\n"
  expect run(input) == no_schedule("The shift booked on day {day} breaks: leave")
}

test "a past booking that ran into leave is named, and isn't shown" {
  input = """
    days 4
    leave 3
    from 3
    booked 2 22-6 night 1
    shift 3 14-22 day 9
    shift 4 6-14 day 3
    """

  expect run(input) == success("""
    Optimal schedule

    The shift booked on day 2 broke: leave

    day  shift        kind   score
      3  leave
      4  06:00-14:00  day        3

    score:           4
    hours:           16:00
    nights:          1
    booked days:     2
    valid schedules: 2
    largest table:   1 state (needs --memory 1K)

    """)
}

test "last month isn't judged, even if it runs into leave, but its rest is still owed" {
  input = """
    days 2
    rest 24
    leave 1
    last-month 31
    worked 31 22:00-06:00 night
    shift 2 05:59-14:00 day 9
    shift 2 06:00-14:00 day 1
    """

  expect run(input) == success("""
    Optimal schedule

    day  shift        kind   score
      1  leave
      2  06:00-14:00  day        1

    score:           1
    hours:           08:00
    nights:          0
    valid schedules: 2
    largest table:   1 state (needs --memory 1K)

    """)
}

test "`leave next` closes the last day's offers that run into next month, and has no row" {
  input = """
    days 2
    leave next
    last-month 31
    worked 31 22-6 night
    leave 1
    shift 2 22-6 night 9
    shift 2 16:00-00:01 day 5
    shift 2 16-0 day 3
    leave next # again
    """

  expect run(input) == success("""
    Optimal schedule

    day  shift        kind   score
      1  leave
      2  16:00-00:00  day        3

    score:           3
    hours:           08:00
    nights:          0
    valid schedules: 2
    largest table:   1 state (needs --memory 1K)

    """)
}

test "a booking that runs into next month's leave is named" {
  input = """
    days 2
    from 2
    booked 2 22-6 night 5
    leave next
    """

  expect run(input) == no_schedule("The shift booked on day 2 breaks: leave")
}

test "bad leave is refused, and so is a repeated offer during it" {
  expect run("days 5\nshift 1 06:00-14:00 day 1\nleave 4 2\n")
    == refusal("line 3: the last day of leave is before the first")
  expect run("days 5\nleave 4 6\nshift 1 06:00-14:00 day 1\n")
    == refusal("line 2: that day isn't in the month")
  expect run("days 2\nleave 1\nshift 1 06:00-14:00 day 1\nshift 1 06:00-14:00 day 1\n")
    == refusal("line 4: this was already given")
}

test "`next` beside a day is refused, and so is the day after the month's end" {
  hint = "expected one day of the month or two, as in `leave 8` or `leave 8 14`, or `leave next`"
  beside = each("next 2", "2 next", "next next")
  expect run("days 2\nleave {beside}\n") == refusal("line 2: {hint}")
  expect run("days 2\nshift 2 22-6 night 5\nleave {beside}\n") == refusal("line 3: {hint}")
  expect run("days 2\nshift 2 22-6 night 5\nleave {each("3", "2 3")}\n")
    == refusal("line 3: that day isn't in the month")
}
