#!/usr/bin/env python3
"""large_pool.py [SEED]

Prints a month from a large labor pool, which is the load that the planner is tuned on.
"""
import random
import sys

LIMITS = "days 31\nrest 11\ndays-in-row 6\ndays-off 2\nnights 8\nnights-in-row 3\nhours 150 170"
SHIFTS = [(6 * 60, "day"), (14 * 60, "day"), (22 * 60, "night")]
OFFERS_A_DAY = 40


def clock(minutes):
    return f"{minutes // 60 % 24:02}:{minutes % 60:02}"


rng = random.Random(int(sys.argv[1]) if len(sys.argv) > 1 else 1)
print(LIMITS)
for day in range(1, 32):
    for index in range(OFFERS_A_DAY):
        usual_start, kind = SHIFTS[index % 3]
        start = usual_start + rng.randrange(-60, 91, 5)
        end = start + rng.randrange(6 * 60, 12 * 60 + 1, 5)
        print(f"shift {day} {clock(start)}-{clock(end)} {kind} {rng.randint(1, 100)} gang {index + 1}")
