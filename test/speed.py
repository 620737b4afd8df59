#!/usr/bin/env python3
"""Checks that the time to judge an answer doesn't depend much on how many slips fit it."""
import os
import random
import subprocess
import sys

if hasattr(sys, "set_int_max_str_digits"):
    sys.set_int_max_str_digits(0)
rng = random.Random(1)


def judge(line):
    """Returns how many slips are listed, and the seconds of CPU time that it took."""
    command = [os.environ["PROGRAM"], "-", "--text"]
    before = os.times()
    printed = subprocess.run(command, input=line.encode(), capture_output=True, check=True).stdout
    after = os.times()
    seconds = after.children_user + after.children_system
    return len(printed.splitlines()) - 2, seconds - before.children_user - before.children_system


def check(problem, answer):
    none_listed, usual = judge(f"{problem} = 1")
    listed, seconds = judge(f"{problem} = {answer}")
    assert none_listed == 0
    assert seconds <= 3 * usual + 1, f"{listed} slips took {seconds:.1f} s, and none {usual:.1f} s"
    return listed


def number(width):
    return rng.randrange(10 ** (width - 1), 10**width)


# A lapse puts an answer out by one carry or borrow, in any operation that has them.
for _ in range(3):
    a, b = number(1000), number(1000)
    assert check(f"{a} x {b}", a * b - rng.randint(1, 4) * 10 ** rng.randint(800, 1200)) > 50
    a, b, slip = number(100_000), number(99_000), 10 ** rng.randint(1, 99_000)
    check(f"{a} + {b}", a + b - slip)
    check(f"{a} - {b}", a - b + slip)

# Each row but the first carries an 8 into the same column.
nines = 10**1000 - 1
assert check(f"{nines} x {nines}", nines * nines - 8 * 10**1000) == 999
