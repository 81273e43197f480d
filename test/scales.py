#!/usr/bin/env python3
# Runs the built program with --scale log, and compares its window with exact fractions.
import math
import os
import random
import re
import subprocess
import sys
import xml.etree.ElementTree as xml
from fractions import Fraction

SVG = "{http://www.w3.org/2000/svg}"
LEFT, WIDTH = 225, 750

if hasattr(sys, "set_int_max_str_digits"):
    sys.set_int_max_str_digits(0)


def run(csv, *arguments):
    command = [os.environ["PROGRAM"], "-", *arguments]
    return subprocess.run(command, input=csv, capture_output=True, check=True, encoding="utf-8")


def log10(value):
    return math.log10(value.numerator) - math.log10(value.denominator)


# The round numbers on the scale, worked out from README.md's words.
def rounds_on_scale(values):
    least, most = min(values), max(values)
    powers = range(math.floor(log10(least)) - 2, math.ceil(log10(most)) + 2)
    rounds = [multiple * Fraction(10) ** power for power in powers for multiple in (1, 2, 5)]
    first = max(at for at, number in enumerate(rounds) if number <= least)
    last = min(at for at, number in enumerate(rounds) if number >= most)
    return rounds[first - 1 : last + 2] if first == last else rounds[first : last + 1]


# Where a leash is in each row. A piece's first curve or line only joins it to what comes before.
def places_of(root, dog):
    places = []
    for piece in root.findall(f".//{SVG}g[@id='braid']/{SVG}g[@class='{dog}']"):
        knots = [float(command.split()[-2]) for command in re.split("[MLC]", piece[0].get("d"))[1:]]
        places += knots[2 if places else 1 :]
    return places[:-1]


def check_scale(root, steps):
    rounds = rounds_on_scale([value for step in steps for value in step])
    low, length = log10(rounds[0]), log10(rounds[-1] / rounds[0])
    is_at = lambda x, value: abs(x - LEFT - WIDTH * (log10(value) - low) / length) < 0.006

    bars = root.findall(f".//{SVG}g[@class='scale']")
    assert len(bars) == 2
    for bar in bars:
        labels = bar.findall(f"{SVG}text")
        marks = [Fraction(label.text.replace(",", "")) for label in labels]
        assert marks == rounds if len(rounds) <= 9 else 3 <= len(marks) <= 9 and set(marks) < set(rounds)
        edge = 0
        for label, mark in zip(labels, marks):
            x, half = float(label.get("x")), 0.32 * float(label.get("font-size")) * len(label.text)
            assert is_at(x, mark) and edge < x - half, label.text
            edge = x + half

    for column, dog in enumerate(["first", "second", "third"]):
        places = places_of(root, dog)
        assert len(places) == len(steps)
        assert all(is_at(x, step[column]) for x, step in zip(places, steps)), dog


def rose_and_nameplates(root):
    rose, dogs = (root.find(f".//{SVG}g[@id='{name}']") for name in ("rose", "dogs"))
    return xml.tostring(rose), [text.text for text in dogs.iter(f"{SVG}text")]


def check(csv, steps, *arguments):
    linear, log = run(csv, *arguments), run(csv, *arguments, "--scale", "log")
    if min(map(min, steps)) <= 0:
        assert log.stdout == linear.stdout and "so the scale is linear" in log.stderr
        return
    assert log.stderr == linear.stderr
    assert "on a logarithmic scale" in log.stdout and "logarithmic" not in linear.stdout
    root = xml.fromstring(log.stdout)
    check_scale(root, steps)
    assert rose_and_nameplates(root) == rose_and_nameplates(xml.fromstring(linear.stdout))


def check_rows(rows):
    csv = "a,b,c\n" + "".join(",".join(row) + "\n" for row in rows)
    check(csv, [[Fraction(cell) for cell in row] for row in rows])


def check_means(months):
    lines = [f"2025-{at + 1:02}-01,{a},{b},{c}\n" for at, rows in enumerate(months) for a, b, c in rows]
    means = [[Fraction(sum(cells), len(cells)) for cells in zip(*rows)] for rows in months]
    check("Date,a,b,c\n" + "".join(lines), means, "--by", "month")


check_rows([["1e324", "1e-324", "1"], ["3e-324", "7e323", "1e324"]])
check_rows([["1e-324", "2e-324", "3e-324"], ["3e-324", "2e-324", "1e-324"]])
check_rows([["9" * 3000, "0." + "0" * 3000 + "3", "1"], ["2", "9" * 3000, "1"]])
check_rows([["9007199254740992", "9007199254740993", "1e16"], ["9007199254740994", "9007199254740993", "1e16"]])
check_rows([["1", "2", "3"], ["3", "2", "-0"]])
check_means([[(1, 1, 1)] + [(0, 0, 0)] * 999, [(1, 2, 3)]])

random.seed(1)
for _ in range(100):
    power, spread = random.randint(-12, 12), random.choice([0, 1, 2, 3, 8, 9, 40, 300])
    digits = lambda: random.choice([1, 2, 5, 1.999, 5.001, random.randint(1, 9)])
    cell = lambda: f"{digits()}e{power + random.randint(0, spread)}"
    check_rows([[cell(), cell(), cell()] for _ in range(random.randint(2, 5))])

for _ in range(40):
    row = lambda: [random.randint(-3, 20) for _ in range(3)]
    check_means([[row() for _ in range(random.randint(1, 7))] for _ in range(3)])

check_rows([[f"{random.randint(1, 9999) / 10}" for _ in range(3)] for _ in range(5_000)])
