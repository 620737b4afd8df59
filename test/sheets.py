#!/usr/bin/env python3
"""Gives the built program very large sheets, and some that leave it little or nothing to ask."""
import os
import random
import re
import subprocess

rng = random.Random(1)


def run(lines, *options):
    with open("page.txt", "w") as page:
        page.write("\n".join(lines))
    command = [os.environ["PROGRAM"], "--sheet", "page.txt", *options]
    return subprocess.run(command, capture_output=True, check=True, encoding="utf-8")


def last_line(lines):
    return run(lines, "--text").stdout.splitlines()[-1]


# A pupil who takes the smaller digit from the larger, 100,000 times.
lines, wrong = [], []
for number in range(1, 100_001):
    b, a = sorted(rng.randrange(1000, 10_000) for _ in range(2))
    answer = int("".join(str(abs(int(x) - int(y))) for x, y in zip(str(a), str(b))))
    lines.append(f"{a} - {b} = {answer}")
    if answer != a - b:
        wrong.append(str(number))

report = run(lines, "-o", "page.svg").stderr.splitlines()
assert report[100_000] == f"Right: {100_000 - len(wrong)}. Wrong: {len(wrong)}. Unanswered: 0."
assert report[100_002].startswith(f"1. smaller-from-larger (for: {', '.join(wrong)}; against: none)")

# With labels that count down, only the names change.
with open("page.svg", "rb") as saved:
    picture = saved.read()
names = [f"{100_000 - at}b" for at in range(100_000)]
labeled = run([f"{name}){line}" for name, line in zip(names, lines)], "-o", "labeled.svg")
expected = [f"{name}. {line.partition('. ')[2]}" for name, line in zip(names, report)]
for line in report[100_000:]:
    expected.append(re.sub(r"\b\d+(?=[,;)])", lambda number: names[int(number[0]) - 1], line))
assert labeled.stderr.splitlines() == expected
with open("labeled.svg", "rb") as saved:
    assert saved.read() == picture

# No twins have fewer problems that tell them apart than skips-zeros and drops-last-zero. They need
# a quotient that ends in 0, and has another.
telling = [
    f"{a} / {b}"
    for b in range(1, 100)
    for a in range(100 * b, 10_000)
    if a // b % 10 == 0 and str(a // b).count("0") > 1
]
assert len(telling) == 8703
assert last_line(["843 / 4 = 21 r 3", *telling]).startswith("2. drops-last-zero (for: 1;")
assert last_line(["843 / 4 = 21 r 3", *telling[:-1]]) == (
    "To tell them apart, ask 9998 ÷ 99: skips-zeros gives 1 r 98, and drops-last-zero gives 10 r 98."
)

# No problem of three digits tells forgets-to-reduce from stops-at-zero, so all of those are tried.
before = os.times().children_user
assert last_line(["300 - 8 = 302"]).startswith("To tell them apart")
assert os.times().children_user - before < 3
