#!/usr/bin/env python3
# Checks that a rating of Average, which could name a summary row, costs about as much as one of Fair.
import os
import random
import resource
import subprocess
from datetime import date, timedelta

ROWS, QUESTIONS = 5_000, 200


# Returns what the program said, and its seconds of CPU, which a busy machine doesn't add to.
def run(csv):
    command = [os.environ["PROGRAM"], "-", "--show", "chronicle"]
    before = sum(resource.getrusage(resource.RUSAGE_CHILDREN)[:2])
    told = subprocess.run(command, input=csv, capture_output=True, check=True, encoding="utf-8")
    return (told.stdout, told.stderr), sum(resource.getrusage(resource.RUSAGE_CHILDREN)[:2]) - before


def check(title, columns):
    csv = "".join(",".join(row) + "\n" for row in zip(*columns))
    (told, seconds), (told_fairly, fair_seconds) = run(csv), run(csv.replace("Average", "Fair"))
    assert told == told_fairly, title
    assert seconds < 3 * fair_seconds + 0.5, f"{title}: {seconds:.1f} s, against {fair_seconds:.1f} s with Fair"


def columns(names, answers, rows=ROWS):
    return [[name, *random.choices(answers, k=rows)] for name in names]


def respondents(rows=ROWS):
    return [["Respondent", *(f"R{row}" for row in range(rows))]]


def scores(rows=ROWS):
    return columns(["Food", "Drink", "Tip"], [str(score) for score in range(100)], rows)


def ratings(count=QUESTIONS, rows=ROWS):
    return columns([f"Q{at}" for at in range(count)], ["Poor", "Average", "Good", "Excellent"], rows)


random.seed(1)
check("a survey of 200 ratings", respondents() + scores() + ratings())
check("20,000 rows of 250 ratings", respondents(20_000) + scores(20_000) + ratings(250, 20_000))
check("as wide as a spreadsheet", respondents(50) + scores(50) + ratings(16_380, 50))

# Each way in which the dates are found, with each kind of column between them and the ratings.
days = [f"{date(2000, 1, 1) + timedelta(row)}" for row in range(ROWS)]
amounts = columns([f"N{at}" for at in range(QUESTIONS)], ["1", "20", "3.5"])
for dating, dates in {"text": respondents(), "a name": [["Date", *days]], "ISO dates": [["Sent", *days]]}.items():
    for kind, answers in {
        "ratings": ratings(),
        "ratings with no names": [["", *column[1:]] for column in ratings()],
        "ticked boxes": columns([f"Q{at}" for at in range(QUESTIONS)], ["", "", "Average"]),
        "scores in words or numbers": columns([f"Q{at}" for at in range(QUESTIONS)], ["1", "2", "5", "Average"]),
    }.items():
        check(f"{kind}, dated by {dating}", scores() + amounts + dates + answers)
check("dates after the ratings", scores() + ratings() + [["Sent", *days]])
