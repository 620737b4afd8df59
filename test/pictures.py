#!/usr/bin/env python3
"""Reads the built program's SVG as a viewer would, and checks it against Python's integers."""
import os
import random
import re
import subprocess
import sys
import xml.etree.ElementTree as ElementTree

if hasattr(sys, "set_int_max_str_digits"):
    sys.set_int_max_str_digits(0)
rng = random.Random(1)


def run(line, *options):
    command = [os.environ["PROGRAM"], "-", *options]
    return subprocess.run(command, input=line.encode(), capture_output=True, check=True).stdout


def with_class(root, *names):
    return [each for each in root.iter() if set(names) & set(each.get("class", "").split())]


def time_of(element, name="t"):
    return int(re.search(f"--{name}:(\\d+)ms", element.get("style")).group(1))


def boxed_answer(card):
    [box] = with_class(card, "box")
    x, y, width, height = (int(box.get(name)) for name in ("x", "y", "width", "height"))
    inside = [
        (int(figure.get("x")), figure.text)
        for figure in with_class(card, "figure")
        if x < int(figure.get("x")) < x + width and y < int(figure.get("y")) < y + height
    ]
    return "".join(text for _, text in sorted(inside)).replace("r", " r ")


def exact(a, sign, b):
    if sign == "/":
        quotient, remainder = divmod(a, b)
        return f"{quotient} r {remainder}" if remainder else f"{quotient}"
    return str(a + b if sign == "+" else a - b if sign == "-" else a * b)


def number(width):
    """Has long runs of zeros and nines, for carries and borrows to cross."""
    digits = rng.choice("123456789")
    while len(digits) < width:
        digits += rng.choice("0123456789") * rng.choice([1, 1, 1, 2, 7])
    return int(digits[:width])


def check_picture(a, sign, b):
    [card] = with_class(ElementTree.fromstring(run(f"{a} {sign} {b}")), "correct")
    assert boxed_answer(card) == exact(a, sign, b), (a, sign, b)


def check_text(a, sign, b):
    # The wrong answer makes it try every slip, too.
    first_line = run(f"{a} {sign} {b} = 1", "--text").decode().splitlines()[0]
    assert first_line.split(" = ")[1] == exact(a, sign, b), sign


def check_replay(a, sign, b, pupil_answer):
    root = ElementTree.fromstring(run(f"{a} {sign} {b} = {pupil_answer}"))
    [correct], [pupil] = with_class(root, "correct"), with_class(root, "pupil")
    assert boxed_answer(correct) == exact(a, sign, b)
    assert boxed_answer(pupil) == pupil_answer

    [pause] = [group for group in with_class(root, "passing") if with_class(group, "banner")]
    start, end = time_of(pause), time_of(pause) + time_of(pause, "d")
    assert end - start >= 3000

    def drawn(card, since, until):
        strokes = with_class(card, "figure", "line", "rod")
        return [(each.attrib, each.text) for each in strokes if since <= time_of(each) < until]

    beats = [time_of(group) for group in with_class(correct, "passing")]
    parting = max(time for time in beats if time < start)
    assert drawn(correct, 0, parting) == drawn(pupil, 0, parting)
    assert drawn(correct, parting, start) != drawn(pupil, parting, start)
    assert drawn(correct, start, end) == drawn(pupil, start, end) == []


for sign in "+-x/":
    for widths in [(2, 1), (5, 3), (9, 8), (120, 50)]:
        check_picture(number(widths[0]), sign, number(widths[1]))

check_replay(478, "+", 365, "743")
check_replay(345, "+", 12, "465")
check_replay(503, "-", 278, "325")
check_replay(10**40, "-", 1, "1" + "9" * 40)
check_replay(347, "x", 26, "2776")
check_replay(47, "x", 26, "282")
check_replay(4239, "/", 7, "65 r 4")
check_replay(4239, "/", 7, "605")

check_text(number(100_000), "+", number(100_000))
check_text(10**100_000, "-", number(99_000))
check_text(number(1000), "x", number(1000))
check_text(number(2000), "/", number(1000))
