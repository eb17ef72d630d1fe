#!/usr/bin/env python3
"""Checks that the built program, $PROGRAM, is quick and exact on pools that are unlike the example."""
import itertools

from helpers import LIMITS, gangs_in, optimal_plan, pool

LOOSE = "days 31\nrest 11\ndays-in-row 12\ndays-off 2\nnights 15\nnights-in-row 7\nhours 150 170"

# Each run takes under a second on an idle machine.
SECONDS = 10


def plan(month):
    """Returns each day's gang, or 0 for a day off, and the count. They have to be exact."""
    output = optimal_plan(month, timeout=SECONDS)
    return gangs_in(output), output.splitlines()[-2].split()[-1]


def check_round_times():
    """These answers came from the search that keeps every state in a slot of its own."""
    assert plan(pool(LOOSE, 1250, 30)) == (
        "34 581 472 529 37 746 316 469 839 820 0 0 52 985 1002 179 863 981 624 486 435 0 0 325 1190 479 1192 767 68 790 460",
        "2,728,937,434,999,636,934,251,374,867,659,645,937,495,549,594,621,461,418,953,995,743,089",
    )
    assert plan(pool(LOOSE, 320, 60)) == (
        "212 70 20 147 246 134 146 74 247 48 237 45 0 0 88 4 77 287 151 221 122 11 116 182 317 0 0 255 300 111 315",
        "643,738,875,548,825,459,962,556,410,527,903,212,799,383,820,235,574,462",
    )


def check_every_size():
    """No number of offers is slow, up to a pool that has each pair of times over and over."""
    for limits in (LIMITS, LOOSE):
        for step in (30, 60):
            for offers_a_day in (150, 300, 600, 1200, 2400, 4800):
                plan(pool(limits, offers_a_day, step))


def check_minutes_as_scores():
    """These answers came from keeping every history that ties, which needs over 1G for seed 2."""
    answers = {
        1: (
            "0 0 0 0 0 0 0 0 0 0 0 0 1 1 1 10 9 30 0 0 34 4 1 34 9 0 0 25 26 26 35",
            "300,330,746,395,601,444,605,338,784,227,917",
        ),
        2: (
            "0 0 0 0 0 0 0 0 0 0 0 0 1 1 1 0 0 7 19 4 8 12 21 0 0 7 7 28 3 21 39",
            "258,654,615,794,692,285,102,514,623,498,592",
        ),
        3: (
            "0 0 0 0 0 0 0 0 0 0 0 0 1 1 1 12 0 0 25 17 39 12 12 0 0 8 26 29 12 33 39",
            "265,410,420,715,199,428,100,991,150,207,744",
        ),
    }
    for seed, answer in answers.items():
        assert plan(pool(LIMITS, 40, 1, lambda rng, minutes, kind: minutes, seed)) == answer


def check_ways_of_scoring():
    """However many schedules tie, and whether or not one can end on the edge of the target hours."""
    ways = [
        lambda rng, minutes, kind: minutes,
        lambda rng, minutes, kind: -minutes,
        lambda rng, minutes, kind: minutes - 30,  # an unpaid break
        lambda rng, minutes, kind: minutes + 30,
        lambda rng, minutes, kind: minutes // 60,
        lambda rng, minutes, kind: round(minutes * 23.5 / 60),
        lambda rng, minutes, kind: minutes * (3 if kind == "night" else 2),
        lambda rng, minutes, kind: minutes * rng.choice([20, 22, 25]),
        lambda rng, minutes, kind: 1,
        lambda rng, minutes, kind: 0,
    ]
    replanned = "\nfrom 4\nbooked 1 14-22:37 day 517\nbooked 2 9-17 day 480\nbooked 30 6-14 day 480"
    months = [(LIMITS, 1), (LIMITS + replanned, 1), (LIMITS.replace("150 170", "150:02 169:58"), 5)]
    for seed, ((limits, step), score) in enumerate(itertools.product(months, ways)):
        plan(pool(limits, 40, step, score, seed))


check_minutes_as_scores()
check_ways_of_scoring()
check_round_times()
check_every_size()
