#!/usr/bin/env python3
# Compares --by, --take, --from, --to and --date-order with Python's calendar and exact fractions.
import os
import random
import subprocess
import xml.etree.ElementTree as xml
from datetime import date, timedelta
from fractions import Fraction

from crossings import crossings

SVG = "{http://www.w3.org/2000/svg}"

PERIODS = {
    "day": lambda day: day.isoformat(),
    "week": lambda day: "{}-W{:02}".format(*day.isocalendar()),
    "month": lambda day: f"{day:%Y-%m}",
    "quarter": lambda day: f"{day.year}-Q{(day.month + 2) // 3}",
    "year": lambda day: f"{day.year}",
}
MEASURES = {"mean": lambda cells: sum(cells) / len(cells), "sum": sum, "last": lambda cells: cells[-1]}
ORDERS = {"dmy": "{0.day}/{0.month}/{0.year}", "mdy": "{0:%m-%d-%Y}", "ymd": "{0.year}.{0.month}.{0.day}"}


def run(arguments, csv):
    command = [os.environ["PROGRAM"], "-", "a", "b", "c", "--date", "Date", *arguments]
    return subprocess.run(command, input=csv, capture_output=True, encoding="utf-8")


def gather(rows, period, measure, first, last):
    columns = {}
    for day, cells in rows:
        for dog, cell in enumerate(cells):
            if cell and first <= day <= last:
                columns.setdefault(PERIODS[period](day), [[], [], []])[dog].append(Fraction(cell))
    steps = [(name, [*map(MEASURES[measure], cells)]) for name, cells in columns.items() if all(cells)]
    return steps, [name for name, cells in columns.items() if not all(cells)]


def rounded(value, places):
    size = Fraction(int(abs(value) * 10**places + Fraction(1, 2)), 10**places)
    return size if value > 0 else -size


def under_the_dogs(svg):
    words = [text.text for text in xml.fromstring(svg).find(f"{SVG}g[@id='dogs']").iter(f"{SVG}text")]
    return [Fraction(words[words.index(name) + 1].replace("−", "-").replace(",", "")) for name in "abc"]


# The rows are oldest first. Returns whether they made a walk.
def check(rows, period, measure, first=date.min, last=date.max, order="dmy"):
    csv = "Date,a,b,c\n" + "".join(f"{ORDERS[order].format(day)},{','.join(cells)}\n" for day, cells in rows)
    arguments = f"--by {period} --take {measure} --from {first} --to {last} --date-order {order}".split()
    steps, left_out = gather(rows, period, measure, first, last)
    told = run([*arguments, "--show", "chronicle"], csv)
    if len(steps) < 2:
        assert (told.returncode, told.stdout) == (1, ""), (arguments, csv)
        return False

    count = f"{len(left_out):,} period{'s' * (len(left_out) != 1)}"
    warning = f"leashes: left out {count} with a missing value, starting at {left_out[0]}\n" if left_out else ""
    assert (told.returncode, told.stderr) == (0, warning), (arguments, csv, told.stderr)
    lines = [line[2:] for line in told.stdout.splitlines()[:-1]]
    assert sorted(lines) == sorted(crossings(steps)), (arguments, csv)

    places = 2 + max(len(cell.partition(".")[2]) for _, cells in rows for cell in cells)
    expected = [rounded(value, places) for value in steps[-1][1]]
    assert under_the_dogs(run(arguments, csv).stdout) == expected, (arguments, csv)
    return True


# There are few values, so that ties are common.
def cells():
    return [random.choice(["", "", "-1", "0", "1", "2", "0.5", "-0.25"]) for _ in range(3)]


random.seed(1)
walks = 0
for _ in range(300):
    start, length = date(random.randrange(2019, 2028), 12, 20), random.choice([20, 100, 1200])
    some_days = lambda count: sorted(start + timedelta(random.randrange(length)) for _ in range(count))
    rows = [(day, cells()) for day in some_days(random.randrange(2, 80))]
    span = random.choice([(date.min, date.max), some_days(2)])
    walks += check(rows, random.choice([*PERIODS]), random.choice([*MEASURES]), *span, random.choice([*ORDERS]))
assert walks > 100, walks

# About 100,000 rows, in days of every size up to 447, so that the means' denominators all differ.
assert check([(date(2024, 1, 1) + timedelta(size), cells()) for size in range(448) for _ in range(size)], "day", "mean")
