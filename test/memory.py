#!/usr/bin/env python3
"""Measures the peak memory of the built program, $PROGRAM, against its --memory."""
import os
import random
import re
import subprocess

# What README.md allows beyond the limit, in megabytes. When tables of slots outgrow each other,
# the allocator keeps some of the freed pages.
BEYOND = 15
BEYOND_WITH_LARGE_SLOTS = 30

USUAL = "rest 11\ndays-in-row 6\ndays-off 2\nnights 8\nnights-in-row 3\nhours 150 170"


def clock(minutes):
    return f"{minutes // 60}:{minutes % 60:02}"


def save_month(limits, offers_a_day, step, unpaid_minutes=None):
    rng = random.Random(1)
    with open("month", "w") as month:
        print(f"days 31\n{limits}", file=month)
        for day in range(1, 32):
            for number in range(offers_a_day):
                start, length = rng.randrange(1440), rng.randrange(360, 721, step)
                times = f"{clock(start)}-{clock((start + length) % 1440)}"
                kind = "night" if rng.random() < 0.4 else "day"
                score = rng.randrange(1000) if unpaid_minutes is None else length - unpaid_minutes
                print(f"shift {day} {times} {kind} {score} gang {number}", file=month)


def run(kilobytes):
    """Returns the exit code, the output, and the peak memory in kilobytes."""
    command = [os.environ["PROGRAM"], "month", "--memory", f"{kilobytes}K"]
    process = subprocess.Popen(command, stdout=subprocess.PIPE, text=True)
    output = process.stdout.read()
    _, status, usage = os.wait4(process.pid, 0)
    return os.waitstatus_to_exitcode(status), output, usage.ru_maxrss


def needed_kilobytes():
    code, output, _ = run(1 << 20)
    assert code == 0, output
    return int(re.search(r"--memory (\d+)K", output)[1])


def expect_within(kilobytes, expected_code, beyond):
    code, output, peak = run(kilobytes)
    print(f"{peak}K with a limit of {kilobytes}K")
    assert code == expected_code, output
    assert peak <= kilobytes + beyond * 1024


def check_sheets():
    save_month(USUAL, 40, step=1)
    needed = needed_kilobytes()
    assert needed > 200 * 1024, "the tables have to dwarf the allowance"
    expect_within(needed, 0, BEYOND)


def check_dive():
    save_month(USUAL, 8, step=5, unpaid_minutes=0)
    expect_within(needed_kilobytes(), 0, BEYOND)


def check_contenders():
    """The dive finds nothing here, so every contender is kept."""
    save_month(USUAL.replace("150 170", "120 130"), 8, step=1, unpaid_minutes=30)
    needed = needed_kilobytes()
    assert needed > 64 * 1024, "the tables have to dwarf the allowance"
    expect_within(needed, 0, BEYOND_WITH_LARGE_SLOTS)


def check_dropping():
    save_month(USUAL, 20, step=1)
    expect_within(64 * 1024, 3, BEYOND_WITH_LARGE_SLOTS)


check_sheets()
check_dive()
check_contenders()
check_dropping()
