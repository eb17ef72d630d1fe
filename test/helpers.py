"""What the scripts share: writing a month, running the built program, $PROGRAM, and reading its output."""
import os
import random
import re
import subprocess
import sys

PROJECT = os.path.join(os.path.dirname(__file__), "..")
sys.path.append(PROJECT)
from examples.large_pool import LIMITS, clock, pool, shift_line, times  # The scripts get these from here.


def save_month(limits, offers_a_day, draw_offer):
    """Writes the file `month`. draw_offer(rng) returns a start, a length, a kind and a score."""
    rng = random.Random(1)
    with open("month", "w") as month:
        print(limits, file=month)
        for day in range(1, 32):
            for gang in range(offers_a_day):
                print(shift_line(day, *draw_offer(rng), gang), file=month)


def command(*arguments, kilobytes=None):
    memory = [] if kilobytes is None else ["--memory", f"{kilobytes}K"]
    return [os.environ["PROGRAM"], *arguments, *memory]


def run(month, kilobytes=None, **options):
    """Returns the exit code and the output. The options are those of subprocess.run."""
    done = subprocess.run(command(kilobytes=kilobytes), input=month, capture_output=True, text=True, **options)
    assert done.returncode in (0, 1, 3), done.stderr
    return done.returncode, done.stdout


def optimal_plan(month, **options):
    code, output = run(month, **options)
    assert code == 0, output
    return output


def number_after(label, output):
    return int(re.search(label + r" +([\d,]+)", output)[1].replace(",", ""))


def needed_kilobytes(output):
    return int(re.search(r"--memory (\d+)K", output)[1])


def rows_in(output):
    """Returns the words of each day's row."""
    return [line.split() for line in output.splitlines() if line[:3].strip().isdigit()]


def gangs_in(output):
    """Returns each day's gang, or 0 for a day off."""
    return " ".join(row[-1].replace("off", "0") for row in rows_in(output))
