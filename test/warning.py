#!/usr/bin/env python3
"""Checks when the built program, $PROGRAM, warns of dropped states, and what it does if it can't."""
import os
import random
import select
import subprocess

WARNING = (
    b"dockplan: states are being dropped, so the result won't be exact and may take many minutes;"
    b" try --memory %s or more\n"
)
LIMITS = "days 31\nrest 11\ndays-in-row 6\ndays-off 2\nnights 8\nnights-in-row 3\nhours 150 170"


def clock(minutes):
    return f"{minutes // 60 % 24}:{minutes % 60:02}"


def save_month(offers_a_day):
    rng = random.Random(1)
    with open("month", "w") as month:
        print(LIMITS, file=month)
        for day in range(1, 32):
            for number in range(offers_a_day):
                start, length = rng.randrange(1440), rng.randint(6 * 60, 12 * 60)
                times = f"{clock(start)}-{clock(start + length)}"
                kind = "night" if start >= 16 * 60 else "day"
                print(f"shift {day} {times} {kind} {rng.randint(1, 100)} gang {number}", file=month)


def check_it_comes_early():
    """This month takes minutes with the default limit, so the run is stopped once it has warned."""
    save_month(200)
    command = [os.environ["PROGRAM"], "month"]
    with subprocess.Popen(command, stdout=subprocess.PIPE, stderr=subprocess.PIPE) as process:
        try:
            ready, _, _ = select.select([process.stdout, process.stderr], [], [], 60)
            assert ready == [process.stderr], "the warning has to come first, and within a minute"
            assert process.stderr.readline() == WARNING % b"4G"
            assert not select.select([process.stdout], [], [], 1)[0], "the search has to go on"
        finally:
            process.kill()


def check_the_result_survives_a_lost_warning():
    save_month(3)
    command = [os.environ["PROGRAM"], "month", "--memory", "100K"]
    warned = subprocess.run(command, capture_output=True)
    assert (warned.returncode, warned.stderr) == (3, WARNING % b"400K"), warned

    reader, broken_pipe = os.pipe()
    os.close(reader)
    with open("/dev/full", "w") as full_disk:
        for way in ({"stderr": full_disk}, {"stderr": broken_pipe}, {"preexec_fn": lambda: os.close(2)}):
            done = subprocess.run(command, stdout=subprocess.PIPE, **way)
            assert (done.returncode, done.stdout) == (3, warned.stdout), (way, done)


check_it_comes_early()
check_the_result_survives_a_lost_warning()
