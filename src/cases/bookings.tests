// Replanning with `booked` and `from`.
import server/scenarios
import ../main { long_weekend, no_schedule, run, success }

with scenarios

test "a booking is its day's only choice, whatever its score" {
  input = """
    days 4
    rest 11
    hours 16 24
    shift 1 22:00-06:00 night 9 Reefer yard
    shift 1 06:00-14:00 day 2 Quay crane
    booked 2 06:00-14:00 day -3 Berth #4
    shift 2 06:00-14:00 day -3 Berth #4
    shift 2 14:00-22:00 day 8 Lashing
    shift 3 14:00-22:00 day 5 Lashing
    shift 4 06:00-14:00 day 4 Quay crane
    shift 4 14:00-22:00 day 1 Lashing
    """

  expect run(input) == success("""
    Optimal schedule

    day  shift        kind   score
      1  06:00-14:00  day        2  Quay crane
      2  06:00-14:00  day       -3  Berth #4
      3  14:00-22:00  day        5  Lashing
      4  off

    score:           4
    hours:           24:00
    nights:          0
    booked days:     2
    valid schedules: 8
    largest table:   4 states (needs --memory 1K)

    """)
}

test "in mid-month, each earlier day has its booking or is a day off" {
  input = """
    days 7
    days-off 2
    from 4
    shift 1 06:00-14:00 day 9
    shift 2 06:00-14:00 day 9
    booked 5 06:00-14:00 day 2 Quay crane
    booked 3 06:00-14:20 day 1 Ro-ro deck
    shift 4 06:00-14:00 day -1 Lashing
    shift 6 06:00-14:00 day 3
    shift 7 06:00-14:00 day 0
    """

  expect run(input) == success("""
    Optimal schedule

    day  shift        kind   score
      1  off
      2  off
      3  06:00-14:20  day        1  Ro-ro deck
      4  06:00-14:00  day       -1  Lashing
      5  06:00-14:00  day        2  Quay crane
      6  06:00-14:00  day        3
      7  off

    score:           5
    hours:           32:20
    nights:          0
    booked days:     3 5
    valid schedules: 3
    largest table:   2 states (needs --memory 1K)

    """)
}

test "the first booking that breaks a limit is named" {
  input = """
    days 4
    rest 11
    nights-in-row 1
    nights 0
    last-month 31
    worked 31 22:00-06:00 night
    booked 3 06:00-14:00 day 1
    booked 2 22:00-06:00 night 1
    booked 1 22:00-06:00 night 1
    shift 4 06:00-14:00 day 1
    """

  expect run(input) == no_schedule("The shift booked on day 1 breaks: nights-in-row")
}

test "a booking breaks days-off if the day before it is over" {
  input = """
    days 4
    days-off 2
    from 3
    booked 1 06:00-14:00 day 1
    shift 2 06:00-14:00 day 5
    booked 3 06:00-14:00 day 1
    shift 4 06:00-14:00 day 1
    """

  expect run(input) == no_schedule("The shift booked on day 3 breaks: days-off")
}

test "a booking that breaks a limit needs no search, so no state is dropped" {
  input = "{long_weekend}\nbooked 4 00:00-00:00 day 1\nbooked 3 22:00-06:00 night 1"
  expect run(input, "--memory 192") == no_schedule("The shift booked on day 4 breaks: rest")
}

test "a shift that ran over in the past is named, and the rest of the month is planned" {
  input = """
    days 6
    rest 11
    booked 1 14-22:30 day 1
    booked 2 9-17 day 1
    from 4
    shift 5 6-14 day 3
    """

  expect run(input) == success("""
    Optimal schedule

    The shift booked on day 2 broke: rest

    day  shift        kind   score
      4  off
      5  06:00-14:00  day        3
      6  off

    score:           5
    hours:           24:30
    nights:          0
    booked days:     1 2
    valid schedules: 2
    largest table:   1 state (needs --memory 1K)

    """)
}

test "after too long a run in the past, the worker just needs a break" {
  input = """
    days 6
    days-in-row 2
    days-off 2
    from 4
    booked 1 6-14 day 1
    booked 2 6-14 day 1
    booked 3 6-14 day 1
    shift 4 6-14 day 9
    shift 5 6-14 day 8
    shift 6 6-14 day 2 Lashing
    """

  expect run(input) == success("""
    Optimal schedule

    The shift booked on day 3 broke: days-in-row

    day  shift        kind   score
      4  off
      5  off
      6  06:00-14:00  day        2  Lashing

    score:           5
    hours:           32:00
    nights:          0
    booked days:     1 2 3
    valid schedules: 2
    largest table:   1 state (needs --memory 1K)

    """)
}

test "rest runs from the latest end of any past booking, and they all count toward the hours" {
  input = """
    days 3
    rest 11
    hours 40 40
    from 3
    booked 1 23-23 night 1
    booked 2 6-14 day 1
    shift 3 09:59-17:59 day 9
    shift 3 10-18 day 2 Berth #4
    """

  expect run(input) == success("""
    Optimal schedule

    The shift booked on day 2 broke: rest

    day  shift        kind   score
      3  10:00-18:00  day        2  Berth #4

    score:           4
    hours:           40:00
    nights:          1
    booked days:     1 2
    valid schedules: 1
    largest table:   1 state (needs --memory 1K)

    """)
}

test "later bookings and leave keep their days when the rows begin at `from`" {
  input = """
    days 7
    days-off 2
    from 4
    booked 1 6-14 day 1
    booked 3 6-14 day 1
    leave 5
    booked 7 6-14 day -2 Lashing
    shift 4 6-14 day 3
    shift 6 6-14 day 9
    """

  expect run(input) == success("""
    Optimal schedule

    The shift booked on day 3 broke: days-off

    day  shift        kind   score
      4  off
      5  leave
      6  06:00-14:00  day        9
      7  06:00-14:00  day       -2  Lashing

    score:           9
    hours:           32:00
    nights:          0
    booked days:     1 3 7
    valid schedules: 3
    largest table:   2 states (needs --memory 1K)

    """)
}

test "a past booking is named for a run that began last month" {
  input = """
    days 4
    nights-in-row 1
    last-month 30
    worked 30 22-6 night
    from 2
    booked 1 22-6 night 1
    shift 2 22-6 night 9
    shift 2 14-22 day 2
    shift 4 22-6 night 4
    leave next
    shift 3 22-6 night 5
    """

  expect run(input) == success("""
    Optimal schedule

    The shift booked on day 1 broke: nights-in-row

    day  shift        kind   score
      2  14:00-22:00  day        2
      3  22:00-06:00  night      5
      4  off

    score:           8
    hours:           24:00
    nights:          2
    booked days:     1
    valid schedules: 4
    largest table:   1 state (needs --memory 1K)

    """)
}

test "a booking that's still to come is named in place of an earlier one that's over" {
  input = """
    days 3
    rest 11
    from 3
    booked 1 14-22:30 day 1
    booked 2 9-23 day 1
    booked 3 6-14 day 1
    """

  expect run(input) == no_schedule("The shift booked on day 3 breaks: rest")
}

test "a booking that's over isn't named if no schedule is shown" {
  input = """
    days 3
    rest 11
    hours 30 40
    from 3
    booked 1 14-22:30 day 1
    booked 2 9-17 day 1
    shift 3 6-14 day 1
    """

  expect run(input) == no_schedule()
}

test "past bookings are still judged by the month's nights" {
  input = """
    days 4
    nights 2
    nights-in-row 1
    from 4
    booked 1 22-6 night 1
    booked 2 22-6 night 1
    booked 3 22-6 night 1
    shift 4 14-22 day 3
    """

  expect run(input) == no_schedule("The shift booked on day 3 breaks: nights")
}

test "one minute too many in the past breaks the hours" {
  input = """
    days 3
    hours 0 16
    from 3
    booked 1 6-14 day 1
    booked 2 6-14:01 day 1
    shift 3 6-14 day 1
    """

  expect run(input) == no_schedule("The shift booked on day 2 breaks: hours")
}
