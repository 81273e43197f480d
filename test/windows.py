#!/usr/bin/env python3
# Runs the built program, and checks that what it draws is well-formed and has every crossing.
import os
import random
import subprocess
import xml.etree.ElementTree as xml
from fractions import Fraction

from crossings import crossings

SVG = "{http://www.w3.org/2000/svg}"


def run(*arguments, csv=None):
    command = [os.environ["PROGRAM"], *arguments]
    return subprocess.run(command, input=csv, stdout=subprocess.PIPE, check=True, encoding="utf-8").stdout


def check_window(svg):
    root = xml.fromstring(svg)
    ids = [element.get("id") for element in root.iter() if element.get("id")]
    assert len(ids) == len(set(ids)), "an id is repeated"
    for element in root.iter():
        for name, value in element.items():
            assert "NaN" not in value and "inf" not in value.lower(), (name, value[:80])
            if name == "href" or value.startswith("url("):
                assert value.removeprefix("url(").strip("#)") in ids, value
    return [title.text for title in root.find(f".//{SVG}g[@id='knot']").iter(f"{SVG}title")]


def check_data(rows):
    csv = "a,b,c\n" + "".join(",".join(row) + "\n" for row in rows)
    lines = run("-", "--show", "chronicle", csv=csv).splitlines()[:-1]
    steps = [(f"row {at + 1}", [Fraction(cell) for cell in row]) for at, row in enumerate(rows)]
    assert sorted(line[2:] for line in lines) == sorted(crossings(steps))
    in_rose = check_window(run("-", csv=csv))
    assert sorted(in_rose) == sorted(line[2:] for line in lines if line.startswith("*"))


for seed in range(10):
    svg = run("--seed", str(seed))
    assert check_window(svg), "a sample's rose is empty"
    assert svg == run("--seed", str(seed)), "the same seed gave another window"

check_data([["7", "7", "7"]] * 2)
check_data([["1e308", "-1e308", "1e-320"], ["2e-320", "1e308", "3e-320"], ["4e-320", "0", "3e-320"]])
check_data([["9007199254740992", "9007199254740993", "0"], ["9007199254740994", "9007199254740993", "0"]])

random.seed(1)
check_data([[f"{random.randrange(100) / 10}" for _ in range(3)] for _ in range(20_000)])
