#!/usr/bin/env python3
"""Measures the peak memory of the built program, $PROGRAM, against its --memory."""
import os
import subprocess

from helpers import LIMITS, command, needed_kilobytes, save_month

# What README.md allows beyond the limit, in megabytes. When tables of slots outgrow each other,
# the allocator keeps some of the freed pages.
BEYOND = 15
BEYOND_WITH_LARGE_SLOTS = 30


def random_offers(step, unpaid_minutes=None):
    """Scores are random, unless they're the minutes that are paid."""

    def draw_offer(rng):
        start, length = rng.randrange(1440), rng.randrange(360, 721, step)
        kind = "night" if rng.random() < 0.4 else "day"
        score = rng.randrange(1000) if unpaid_minutes is None else length - unpaid_minutes
        return start, length, kind, score

    return draw_offer


def measure(kilobytes):
    """Returns the exit code, the output, and the peak memory in kilobytes."""
    process = subprocess.Popen(command("month", kilobytes=kilobytes), stdout=subprocess.PIPE, text=True)
    output = process.stdout.read()
    _, status, usage = os.wait4(process.pid, 0)
    return os.waitstatus_to_exitcode(status), output, usage.ru_maxrss


def reported_need():
    code, output, _ = measure(1 << 20)
    assert code == 0, output
    return needed_kilobytes(output)


def expect_within(kilobytes, expected_code, beyond):
    code, output, peak = measure(kilobytes)
    print(f"{peak}K with a limit of {kilobytes}K")
    assert code == expected_code, output
    assert peak <= kilobytes + beyond * 1024


def check_sheets():
    save_month(LIMITS, 40, random_offers(step=1))
    needed = reported_need()
    assert needed > 200 * 1024, "the tables have to dwarf the allowance"
    expect_within(needed, 0, BEYOND)


def check_dive():
    save_month(LIMITS, 8, random_offers(step=5, unpaid_minutes=0))
    expect_within(reported_need(), 0, BEYOND)


def check_contenders():
    """The dive finds nothing here, so every contender is kept."""
    save_month(LIMITS.replace("150 170", "120 130"), 8, random_offers(step=1, unpaid_minutes=30))
    needed = reported_need()
    assert needed > 64 * 1024, "the tables have to dwarf the allowance"
    expect_within(needed, 0, BEYOND_WITH_LARGE_SLOTS)


def check_dropping():
    save_month(LIMITS, 20, random_offers(step=1))
    expect_within(64 * 1024, 3, BEYOND_WITH_LARGE_SLOTS)


check_sheets()
check_dive()
check_contenders()
check_dropping()
