#!/usr/bin/env python3
"""Runs the built program, $PROGRAM, on months from a large labor pool."""
import os
import re
import subprocess
import sys

GENERATOR = os.path.join(os.path.dirname(__file__), "..", "examples", "large_pool.py")

# For each seed: each day's gang, or 0 for a day off, the count, and the largest table. These came
# from the search that keeps every state in a slot of its own.
ANSWERS = {
    1: (
        "38 30 0 0 1 37 28 29 17 0 0 39 30 29 18 9 0 0 7 37 40 10 27 33 0 0 22 7 37 40 27",
        "265,502,203,465,635,760,219,384,991,195,679",
        "912,192",
    ),
    2: (
        "0 4 10 10 10 4 31 0 0 29 38 26 18 18 39 0 0 4 11 32 15 36 39 0 0 14 1 31 8 15 36",
        "401,097,265,711,216,162,946,111,525,569,925",
        "940,652",
    ),
    3: (
        "10 19 15 8 32 26 0 0 22 13 16 11 2 20 0 0 0 22 13 2 2 17 38 0 0 25 40 13 15 12 6",
        "398,075,901,430,343,265,604,674,503,816,696",
        "1,016,067",
    ),
}

for seed, (gangs, count, states) in ANSWERS.items():
    month = subprocess.check_output([sys.executable, GENERATOR, str(seed)])
    output = subprocess.check_output([os.environ["PROGRAM"]], input=month).decode()
    days = output.splitlines()[3:34]
    assert " ".join(day.split()[-1].replace("off", "0") for day in days) == gangs, output
    assert f"valid schedules: {count}\nlargest table:   {states} states" in output, output

    # The memory that's reported is small, and is enough, on one core as on several.
    kilobytes = int(re.search(r"--memory (\d+)K", output)[1])
    assert kilobytes < 24 * 1024, output
    command = [os.environ["PROGRAM"], "--memory", f"{kilobytes}K"]
    one_core = {**os.environ, "STET_CORES": "1"}
    assert subprocess.check_output(command, input=month, env=one_core).decode() == output
