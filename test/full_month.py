#!/usr/bin/env python3
"""Runs the built program, $PROGRAM, on whole months, which have too many schedules to try."""
import os
import random
import re
import subprocess

REST, DAYS_IN_ROW, DAYS_OFF, NIGHTS, NIGHTS_IN_ROW = 11 * 60, 5, 2, 6, 3
LEAST, MOST = 152 * 60, 164 * 60


def random_month(offers_a_day, step):
    """Returns each day's (start, length, is_night, score), with times in steps of some minutes."""
    rng = random.Random(1)
    return [
        [
            (
                rng.randrange(0, 1440, step),
                rng.randrange(360, 721, step),
                rng.random() < 0.3,
                rng.randrange(-20, 100),
            )
            for _ in range(offers_a_day)
        ]
        for _ in range(31)
    ]


def clock(minutes):
    return f"{minutes // 60}:{minutes % 60:02}"


def run(month, *arguments, more_lines=()):
    lines = [
        f"days 31\nrest {clock(REST)}\ndays-in-row {DAYS_IN_ROW}\ndays-off {DAYS_OFF}",
        f"nights {NIGHTS}\nnights-in-row {NIGHTS_IN_ROW}\nhours {clock(LEAST)} {clock(MOST)}",
        *more_lines,
    ]
    for day, offers in enumerate(month, 1):
        for number, (start, length, is_night, score) in enumerate(offers, 1):
            times = f"{clock(start)}-{clock((start + length) % 1440)}"
            lines.append(f"shift {day} {times} {'night' if is_night else 'day'} {score} gang {number}")
    command = [os.environ["PROGRAM"], *arguments]
    done = subprocess.run(command, input="\n".join(lines), capture_output=True, text=True)
    return done.returncode, done.stdout


def number_after(label, output):
    return int(re.search(label + r" +([\d,]+)", output)[1].replace(",", ""))


def plain_answer(month, first_key=(None, None, 0, 0, 0, 0), booked=()):
    """Returns the best score and the count. It keeps what was used, and forgets nothing early."""
    # The key is (last day worked, that shift's end, minutes, nights, days in a row, nights in a row).
    today = {first_key: (0, 1)}
    for day, offers in enumerate(month):
        tomorrow = {}

        def add(key, score, count):
            best, total = tomorrow.get(key, (score, 0))
            tomorrow[key] = (max(best, score), total + count)

        for (last_day, end, worked, nights, run_of_days, run_of_nights), (score, count) in today.items():
            # Three days off are longer than any rest or break here.
            is_recent = last_day is not None and day - last_day < 3
            if day not in booked:
                add((last_day, end, worked, nights, 0, 0) if is_recent else (None, None, worked, nights, 0, 0), score, count)
            for start, length, is_night, gain in offers:
                begins = day * 1440 + start
                if last_day is not None and (begins - end < REST or 0 < day - last_day - 1 < DAYS_OFF):
                    continue
                used = (worked + length, nights + is_night, run_of_days + 1, run_of_nights + 1 if is_night else 0)
                if all(amount <= limit for amount, limit in zip(used, (MOST, NIGHTS, DAYS_IN_ROW, NIGHTS_IN_ROW))):
                    add((day, begins + length, *used), score + gain, count)
        today = tomorrow
    valid = [kept for key, kept in today.items() if key[2] >= LEAST]
    return max(score for score, _ in valid), sum(count for _, count in valid)


def check_against_plain_version():
    month = random_month(6, step=60)
    code, output = run(month)
    assert code == 0, output
    assert (number_after("score:", output), number_after("valid schedules:", output)) == plain_answer(month)


def check_replanning_against_plain_version():
    month = random_month(6, step=60)
    lines = ["last-month 30", "worked 28 6-14 day", "worked 29 22-6 night", "worked 30 22-6 night", "from 3"]
    lines += ["booked 1 22-6 night -900", "booked 12 6-18 day 7", "booked 14 20-4 night -40", "booked 31 9-15 day 0"]
    code, output = run(month, more_lines=lines)
    assert code == 0, output

    booked = {0: (1320, 480, True, -900), 11: (360, 720, False, 7), 13: (1200, 480, True, -40), 30: (540, 360, False, 0)}
    still_open = [[booked[day]] if day in booked else offers if day >= 2 else [] for day, offers in enumerate(month)]
    expected = plain_answer(still_open, first_key=(-1, 360, 0, 0, 3, 2), booked=booked)
    assert (number_after("score:", output), number_after("valid schedules:", output)) == expected


def check_memory_limit():
    month = random_month(6, step=1)
    code, exact = run(month)
    assert code == 0 and number_after("largest table:", exact) > 1_000_000, exact

    kilobytes = number_after("--memory", exact)
    assert run(month, "--memory", f"{kilobytes}K") == (0, exact)
    for limit in (f"{kilobytes - 1}K", "1M"):
        code, output = run(month, "--memory", limit)
        assert code == 3 and "(incomplete)" in output and "optimal" not in output.lower(), output
        assert number_after("score:", output) <= number_after("score:", exact)
        assert number_after("at least", output) <= number_after("valid schedules:", exact)


check_against_plain_version()
check_replanning_against_plain_version()
check_memory_limit()
