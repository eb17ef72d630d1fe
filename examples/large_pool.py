#!/usr/bin/env python3
"""large_pool.py [SEED]

Prints a month from a large labor pool, which is the load that the planner is tuned on. The scripts
in test/ import it, to draw other pools in the same way.
"""
import random
import sys

LIMITS = "days 31\nrest 11\ndays-in-row 6\ndays-off 2\nnights 8\nnights-in-row 3\nhours 150 170"
SHIFTS = [(6 * 60, "day"), (14 * 60, "day"), (22 * 60, "night")]


def clock(minutes):
    return f"{minutes // 60:02}:{minutes % 60:02}"


def times(start, end):
    return f"{clock(start % 1440)}-{clock(end % 1440)}"


def shift_line(day, start, minutes, kind, score, gang):
    return f"shift {day} {times(start, start + minutes)} {kind} {score} gang {gang}"


def random_score(rng, minutes, kind):
    return rng.randint(1, 100)


def pool(limits=LIMITS, offers_a_day=40, step=5, score=random_score, seed=1):
    """Each shift starts near one of the usual times, and its times are in steps of some minutes."""
    rng, lines = random.Random(seed), [limits]
    for day in range(1, 32):
        for index in range(offers_a_day):
            usual_start, kind = SHIFTS[index % 3]
            start = usual_start + rng.randrange(-60, 91, step)
            minutes = rng.randrange(6 * 60, 12 * 60 + 1, step)
            lines.append(shift_line(day, start, minutes, kind, score(rng, minutes, kind), index + 1))
    return "\n".join(lines)


if __name__ == "__main__":
    print(pool(seed=int(sys.argv[1]) if len(sys.argv) > 1 else 1))
