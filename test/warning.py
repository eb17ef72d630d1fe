#!/usr/bin/env python3
"""Checks when the built program, $PROGRAM, warns of dropped states, and what it does if it can't."""
import os
import select
import subprocess

from helpers import LIMITS, command, save_month

WARNING = (
    b"dockplan: states are being dropped, so the result won't be exact and may take many minutes;"
    b" try --memory %s or more\n"
)


def draw_offer(rng):
    start, length = rng.randrange(1440), rng.randint(6 * 60, 12 * 60)
    return start, length, "night" if start >= 16 * 60 else "day", rng.randint(1, 100)


def check_it_comes_early():
    """This month takes minutes with the default limit, so the run is stopped once it has warned."""
    save_month(LIMITS, 200, draw_offer)
    with subprocess.Popen(command("month"), stdout=subprocess.PIPE, stderr=subprocess.PIPE) as process:
        try:
            ready, _, _ = select.select([process.stdout, process.stderr], [], [], 60)
            assert ready == [process.stderr], "the warning has to come first, and within a minute"
            assert process.stderr.readline() == WARNING % b"4G"
            assert not select.select([process.stdout], [], [], 1)[0], "the search has to go on"
        finally:
            process.kill()


def check_the_result_survives_a_lost_warning():
    save_month(LIMITS, 3, draw_offer)
    with_little_memory = command("month", kilobytes=100)
    warned = subprocess.run(with_little_memory, capture_output=True)
    assert (warned.returncode, warned.stderr) == (3, WARNING % b"400K"), warned

    reader, broken_pipe = os.pipe()
    os.close(reader)
    with open("/dev/full", "w") as full_disk:
        for way in ({"stderr": full_disk}, {"stderr": broken_pipe}, {"preexec_fn": lambda: os.close(2)}):
            done = subprocess.run(with_little_memory, stdout=subprocess.PIPE, **way)
            assert (done.returncode, done.stdout) == (3, warned.stdout), (way, done)


check_it_comes_early()
check_the_result_survives_a_lost_warning()
