// Planning a month that follows another.
import server/scenarios
import ../main { refusal, run, success }

with scenarios

test "rest is owed from last month's shifts, which add to no total" {
  input = """
    days 2
    rest 11
    nights 1
    hours 8 16
    last-month 31
    worked 31  22:00-06:00  night      9  Reefer yard
    shift 1 16:59-23:59 day 9 Lashing
    shift 1 17:00-01:00 day 3 Berth 4
    shift 2 22:00-06:00 night 4 Reefer yard
    """

  expect run(input) == success("""
    Optimal schedule

    day  shift        kind   score
      1  17:00-01:00  day        3  Berth 4
      2  22:00-06:00  night      4  Reefer yard

    score:           7
    hours:           16:00
    nights:          1
    valid schedules: 3
    largest table:   2 states (needs --memory 1K)

    """)
}

test "after too long a run last month, the worker just needs a break" {
  input = """
    days 3
    days-in-row 2
    days-off 2
    worked 30 06:00-14:00 day
    worked 29 06:00-14:00 day
    worked 28 06:00-14:00 day
    worked 26 06:00-14:00 day
    last-month 30
    shift 1 06:00-14:00 day 9
    shift 2 06:00-14:00 day 8
    shift 3 06:00-14:00 day 1
    """

  expect run(input) == success("""
    Optimal schedule

    day  shift        kind   score
      1  off
      2  off
      3  06:00-14:00  day        1

    score:           1
    hours:           08:00
    nights:          0
    valid schedules: 2
    largest table:   1 state (needs --memory 1K)

    """)
}

test "runs go on from last month, and no shift overlaps its last" {
  input = """
    days 2
    nights-in-row 2
    days-in-row 3
    last-month 28
    worked 27 22:00-06:00 night
    worked 28 22:00-06:00 night
    shift 1 22:00-06:00 night 9
    shift 1 05:00-13:00 day 8
    shift 1 06:00-14:00 day 5
    shift 2 22:00-06:00 night 4
    """

  expect run(input) == success("""
    Optimal schedule

    day  shift        kind   score
      1  06:00-14:00  day        5
      2  off

    score:           5
    hours:           08:00
    nights:          0
    valid schedules: 3
    largest table:   2 states (needs --memory 1K)

    """)
}

test "a day that last month didn't have is refused" {
  input = "days 2\nworked 31 22:00-06:00 night\nlast-month 30\nshift 1 06:00-14:00 day 1\n"
  expect run(input) == refusal("line 2: that day isn't in last month")
}
