#!/usr/bin/env python3
"""Runs the built program, $PROGRAM, on whole months, which have too many schedules to try."""
import random

from helpers import clock, needed_kilobytes, number_after, optimal_plan, run, shift_line

REST, DAYS_IN_ROW, DAYS_OFF, NIGHTS, NIGHTS_IN_ROW = 11 * 60, 5, 2, 6, 3
LEAST, MOST = 152 * 60, 164 * 60


def random_month(offers_a_day, step):
    """Returns each day's (start, length, is_night, score), with times in steps of some minutes."""
    rng = random.Random(1)
    return [
        [
            (
                rng.randrange(0, 1440, step),
                rng.randrange(360, 721, step),
                rng.random() < 0.3,
                rng.randrange(-20, 100),
            )
            for _ in range(offers_a_day)
        ]
        for _ in range(31)
    ]


def input_for(month, more_lines=()):
    lines = [
        f"days 31\nrest {clock(REST)}\ndays-in-row {DAYS_IN_ROW}\ndays-off {DAYS_OFF}",
        f"nights {NIGHTS}\nnights-in-row {NIGHTS_IN_ROW}\nhours {clock(LEAST)} {clock(MOST)}",
        *more_lines,
    ]
    for day, offers in enumerate(month, 1):
        for gang, (start, length, is_night, score) in enumerate(offers, 1):
            lines.append(shift_line(day, start, length, "night" if is_night else "day", score, gang))
    return "\n".join(lines)


def plain_answer(month, first_key=(None, None, 0, 0, 0, 0), booked=()):
    """Returns the best score and the count. It keeps what was used, and forgets nothing early."""
    # The key is (last day worked, that shift's end, minutes, nights, days in a row, nights in a row).
    today = {first_key: (0, 1)}
    for day, offers in enumerate(month):
        tomorrow = {}

        def add(key, score, count):
            best, total = tomorrow.get(key, (score, 0))
            tomorrow[key] = (max(best, score), total + count)

        for (last_day, end, worked, nights, run_of_days, run_of_nights), (score, count) in today.items():
            # Three days off are longer than any rest or break here.
            is_recent = last_day is not None and day - last_day < 3
            if day not in booked:
                add((last_day, end, worked, nights, 0, 0) if is_recent else (None, None, worked, nights, 0, 0), score, count)
            for start, length, is_night, gain in offers:
                begins = day * 1440 + start
                if last_day is not None and (begins - end < REST or 0 < day - last_day - 1 < DAYS_OFF):
                    continue
                used = (worked + length, nights + is_night, run_of_days + 1, run_of_nights + 1 if is_night else 0)
                if all(amount <= limit for amount, limit in zip(used, (MOST, NIGHTS, DAYS_IN_ROW, NIGHTS_IN_ROW))):
                    add((day, begins + length, *used), score + gain, count)
        today = tomorrow
    valid = [kept for key, kept in today.items() if key[2] >= LEAST]
    return max(score for score, _ in valid), sum(count for _, count in valid)


def check_against_plain_version():
    month = random_month(6, step=60)
    output = optimal_plan(input_for(month))
    assert (number_after("score:", output), number_after("valid schedules:", output)) == plain_answer(month)


def check_replanning_against_plain_version():
    month = random_month(6, step=60)
    lines = ["last-month 30", "worked 28 6-14 day", "worked 29 22-6 night", "worked 30 22-6 night", "from 3"]
    lines += ["booked 1 22-6 night -900", "booked 12 6-18 day 7", "booked 14 20-4 night -40", "booked 31 9-15 day 0"]
    output = optimal_plan(input_for(month, lines))

    booked = {0: (1320, 480, True, -900), 11: (360, 720, False, 7), 13: (1200, 480, True, -40), 30: (540, 360, False, 0)}
    still_open = [[booked[day]] if day in booked else offers if day >= 2 else [] for day, offers in enumerate(month)]
    expected = plain_answer(still_open, first_key=(-1, 360, 0, 0, 3, 2), booked=booked)
    assert (number_after("score:", output), number_after("valid schedules:", output)) == expected


def check_memory_limit():
    month = input_for(random_month(6, step=1))
    exact = optimal_plan(month)
    assert number_after("largest table:", exact) > 1_000_000, exact

    needed = needed_kilobytes(exact)
    assert optimal_plan(month, kilobytes=needed) == exact
    for limit in (needed - 1, 1024):
        code, output = run(month, kilobytes=limit)
        assert code == 3 and "(incomplete)" in output and "optimal" not in output.lower(), output
        assert number_after("score:", output) <= number_after("score:", exact)
        assert number_after("at least", output) <= number_after("valid schedules:", exact)


check_against_plain_version()
check_replanning_against_plain_version()
check_memory_limit()
