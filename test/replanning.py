#!/usr/bin/env python3
"""Compares the built program, $PROGRAM, with trying every schedule, on short months that have last
month's shifts, bookings, `from` and leave. The rules here are written from their description alone."""
import collections
import itertools
import math
import random

from helpers import clock, run, times

# Days count from 1, so last month's last day is 0. Times are in minutes from the start of day 0.
Shift = collections.namedtuple("Shift", "day start end kind score label")
Month = collections.namedtuple("Month", "days limits last_days worked booked first_open offers leave")


def words_of(shift):
    return f"{times(shift.start, shift.end)} {shift.kind} {shift.score} {shift.label}"


def random_month(rng, leave_lines=0, next_lines=0, is_late=False):
    """It has this many lines of `leave DAY...` and of `leave next`. If it's late, `from` is about
    halfway through it or later, and most of the earlier days were worked."""

    def shift(day, number):
        start = day * 1440 + rng.randrange(6) * 240
        end = start + rng.choice([1, 1, 2, 2, 2, 3, 6]) * 240 - (rng.random() < 0.2)
        return Shift(day, start, end, rng.choice(["day", "night"]), rng.randint(-2, 3), f"Berth #{number}")

    days, last_days = rng.randint(1, 6), rng.choice([0, 1, 4, 31])
    limits = {"rest": rng.randrange(8) * 240, "hours": sorted(rng.randrange(3 * days) * 240 for _ in "ab")}
    for name in ("days-in-row", "days-off", "nights", "nights-in-row"):
        limits[name] = rng.choice([0, 1, 2, 2, 3, 3, 4, 31])
    limits = {name: value for name, value in limits.items() if rng.random() < 0.45}
    busy = rng.choice([0.2, 0.7, 1])
    worked = [shift(day, 0) for day in range(1 - last_days, 1) if rng.random() < busy]
    booked = [shift(day, 0) for day in range(1, days + 1) if rng.random() < 0.3]
    offers = [shift(day, number) for day in range(1, days + 1) for number in range(1, rng.randint(1, 4))]
    offers += [each for each in booked if rng.random() < 0.3]
    rng.shuffle(offers)
    first_open = rng.choice([1, rng.randint(1, days)])
    leave = [sorted(rng.randint(1, days) for _ in range(rng.choice([1, 1, 2]))) for _ in range(leave_lines)]
    leave += [[days + 1]] * next_lines
    if is_late:
        first_open = rng.randint((days + 1) // 2, days)
        booked = [shift(day, 0) for day in range(1, days + 1) if rng.random() < (0.7 if day < first_open else 0.15)]
    return Month(days, limits, last_days, worked, booked, first_open, offers, leave)


def input_for(month, rng):
    others = [f"booked {shift.day} {words_of(shift)}" for shift in month.booked]
    others += [f"worked {shift.day + month.last_days} {words_of(shift)}" for shift in month.worked]
    others += [f"last-month {month.last_days}"] * (month.last_days > 0)
    others += [f"from {month.first_open}"] * (month.first_open > 1)
    others += ["leave next" if days[0] > month.days else f"leave {' '.join(map(str, days))}" for days in month.leave]
    for name, value in month.limits.items():
        written = " ".join(map(clock, value)) if name == "hours" else clock(value) if name == "rest" else value
        others.append(f"{name} {written}")

    lines = [f"shift {shift.day} {words_of(shift)}" for shift in month.offers]
    for line in others:
        lines.insert(rng.randint(0, len(lines)), line)
    return "\n".join([f"days {month.days}", *lines])


def is_in_leave(month, shift):
    return any(shift.start < (days[-1] + 1) * 1440 and shift.end > days[0] * 1440 for days in month.leave)


def open_offers(month, day):
    return [shift for shift in month.offers if shift.day == day >= month.first_open and not is_in_leave(month, shift)]


def minutes(shifts):
    return sum(shift.end - shift.start for shift in shifts)


def nights(shifts):
    return [shift for shift in shifts if shift.kind == "night"]


def run_ending_on(day, shifts):
    days = {shift.day for shift in shifts}
    return next(length for length in itertools.count() if day - length not in days)


def broken_limits(month, shifts, is_off):
    """Yields each limit that the last of this month's shifts breaks, in the order for naming them."""
    limits, last, both = month.limits, shifts[-1], month.worked + shifts
    if any(last.start - earlier.end < limits.get("rest", 0) for earlier in both[:-1]):
        yield "rest"
    between = range(both[-2].day + 1, last.day) if len(both) > 1 else []
    if len(between) < limits.get("days-off", 0) and any(map(is_off, between)):
        yield "days-off"
    for name, used in [
        ("days-in-row", run_ending_on(last.day, both)),
        ("nights-in-row", run_ending_on(last.day, nights(both))),
        ("nights", len(nights(shifts))),
    ]:
        if used > limits.get(name, math.inf):
            yield name
    if minutes(shifts) > limits.get("hours", [0, math.inf])[1]:
        yield "hours"
    if is_in_leave(month, last):
        yield "leave"


def first_broken(month, shifts, is_off, is_judged=True):
    """Returns a day and a limit. A shift that's over is only judged by the month's totals."""
    for at, shift in enumerate(shifts):
        for limit in broken_limits(month, shifts[: at + 1], is_off):
            if is_judged == (shift.day >= month.first_open or limit in ("nights", "hours")):
                return shift.day, limit


def valid_schedules(month):
    """They come in the order that breaks ties."""
    choices = [
        [shift for shift in month.booked if shift.day == day] or [None, *open_offers(month, day)]
        for day in range(1, month.days + 1)
    ]
    for schedule in itertools.product(*choices):
        shifts = list(filter(None, schedule))
        if minutes(shifts) >= month.limits.get("hours", [0])[0] and not first_broken(month, shifts, lambda day: True):
            yield shifts


def expected_lines(month, seen):
    valid = list(valid_schedules(month))
    count = f"valid schedules: {len(valid):,}"
    if breach := first_broken(month, month.booked, lambda day: not open_offers(month, day)):
        assert not valid
        seen[breach[1]] += 1
        return ["No valid schedule exists", "The shift booked on day %d breaks: %s" % breach, count]

    seen["possible" if valid else "impossible"] += 1
    if not valid:
        return ["No valid schedule exists", count]
    best = max(valid, key=lambda shifts: sum(shift.score for shift in shifts))
    rows = {day: "leave" for days in month.leave for day in range(days[0], days[-1] + 1)}
    rows.update({shift.day: words_of(shift) for shift in best})
    booked_days = " ".join(str(shift.day) for shift in month.booked)
    if lapse := first_broken(month, best, lambda day: True, is_judged=False):
        seen[f"broke {lapse[1]}"] += 1
    return [
        "Optimal schedule",
        *(["The shift booked on day %d broke: %s" % lapse] if lapse else []),
        "day shift kind score",
        *(f"{day} {rows.get(day, 'off')}" for day in range(month.first_open if lapse else 1, month.days + 1)),
        f"score: {sum(shift.score for shift in best)}",
        f"hours: {clock(minutes(best))}",
        f"nights: {len(nights(best))}",
        *([f"booked days: {booked_days}"] if month.booked else []),
        count,
    ]


# Each has the options for one random_month.
kinds = [dict(leave_lines=0)] * 3000
kinds += [
    dict(leave_lines=1),
    dict(leave_lines=1),
    dict(leave_lines=2),
    dict(is_late=True),
    dict(leave_lines=1, is_late=True),
] * 1000
kinds += [
    dict(next_lines=1),
    dict(leave_lines=1, next_lines=2),
    dict(next_lines=1, is_late=True),
] * 500
rng, seen = random.Random(1), collections.Counter()
for kind in kinds:
    month = random_month(rng, **kind)
    text, expected = input_for(month, rng), expected_lines(month, seen)
    code, output = run(text)
    lines = [" ".join(line.split()) for line in output.splitlines() if line]
    assert lines[:-1] == expected, (text, output, expected)
    assert code == (expected[0] != "Optimal schedule"), (text, code, output)

assert len(seen) == 14 and min(seen.values()) >= 20, f"each outcome has to be tried: {seen}"
