#!/usr/bin/env python3
"""Runs the built program, $PROGRAM, on months from a large labor pool."""
import os
import re
import subprocess
import sys
import time

from helpers import PROJECT, gangs_in, needed_kilobytes, optimal_plan, rows_in

GENERATOR = os.path.join(PROJECT, "examples", "large_pool.py")

# For each seed: each day's gang, or 0 for a day off, the count, and the largest table. These came
# from the search that keeps every state in a slot of its own.
ANSWERS = {
    1: (
        "38 30 0 0 1 37 28 29 17 0 0 39 30 29 18 9 0 0 7 37 40 10 27 33 0 0 22 7 37 40 27",
        "265,502,203,465,635,760,219,384,991,195,679",
        "912,192",
    ),
    2: (
        "0 4 10 10 10 4 31 0 0 29 38 26 18 18 39 0 0 4 11 32 15 36 39 0 0 14 1 31 8 15 36",
        "401,097,265,711,216,162,946,111,525,569,925",
        "940,652",
    ),
    3: (
        "10 19 15 8 32 26 0 0 22 13 16 11 2 20 0 0 0 22 13 2 2 17 38 0 0 25 40 13 15 12 6",
        "398,075,901,430,343,265,604,674,503,816,696",
        "1,016,067",
    ),
}

# It leaves the worker needing a break.
LAST_MONTH = "last-month 30\n" + "".join(f"worked {day} 22:00-06:00 night\n" for day in range(24, 31))


def plan_quickly(month):
    """Returns the rows of the schedule. A loose ceiling would take seconds, and far more memory."""
    seconds = []
    for _ in range(3):
        start = time.monotonic()
        output = optimal_plan(month)
        seconds.append(time.monotonic() - start)
    assert min(seconds) < 1 and needed_kilobytes(output) < 24 * 1024, (seconds, output)
    return rows_in(output)


def check_replanning(month, best):
    # Booking some of the best schedule's shifts leaves it the best, however little they score.
    for score in (-1000, -(2**31)):
        rows = [[*row[:3], str(score), *row[4:]] if row[1] != "off" and day % 4 == 0 else row for day, row in enumerate(best)]
        bookings = "".join(f"booked {' '.join(row)}\n" for row in rows if row not in best)
        assert plan_quickly(month + bookings) == rows

    assert plan_quickly(month + LAST_MONTH)[:2] == [["1", "off"], ["2", "off"]]
    awkward = "from 4\nbooked 3 9-10 day -5\nbooked 17 23-22 night -2147483648\nbooked 31 3-15 night -99999\n"
    rows = plan_quickly(month + LAST_MONTH + awkward)
    assert [rows[day - 1][1] for day in (3, 17, 31)] == ["09:00-10:00", "23:00-22:00", "03:00-15:00"], rows


def check_leave(month, first, last):
    def is_deleted(line):
        offer = re.match(r"shift (\d+) (\S+)-(\S+)", line)
        if not offer:
            return False
        day, start, end = int(offer[1]), offer[2], offer[3]
        return first <= day <= last or (day == first - 1 and "00:00" < end <= start)

    # The result is the one from deleting the offers by hand, but for the word in the leave's rows.
    with_leave = f"{month}leave {first} {last}\n"
    by_hand = "\n".join(line for line in month.splitlines() if not is_deleted(line))
    expected = optimal_plan(by_hand)
    for day in range(first, last + 1):
        expected = expected.replace(f"\n{day:3}  off\n", f"\n{day:3}  leave\n")
    assert optimal_plan(with_leave) == expected
    assert [row[1] for row in plan_quickly(with_leave)[first - 1 : last]] == ["leave"] * (last - first + 1)


for seed, (gangs, count, states) in ANSWERS.items():
    month = subprocess.check_output([sys.executable, GENERATOR, str(seed)], text=True)
    output = optimal_plan(month)
    assert gangs_in(output) == gangs, output
    assert f"valid schedules: {count}\nlargest table:   {states} states" in output, output

    # The memory that's reported is small, and is enough, on one core as on several.
    kilobytes = needed_kilobytes(output)
    assert kilobytes < 24 * 1024, output
    one_core = {**os.environ, "STET_CORES": "1"}
    assert optimal_plan(month, kilobytes=kilobytes, env=one_core) == output

    check_replanning(month, rows_in(output))
    for first, last in [(1, 7), (12, 18), (16, 16), (25, 31)]:
        check_leave(month, first, last)
