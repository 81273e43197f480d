#!/usr/bin/env python3
# Checks that a rating of Average, which could name a summary row, costs about as much as one of Fair.
import os
import random
import resource
import subprocess

ROWS, QUESTIONS = 5_000, 200


# Returns what the program said, and its seconds of CPU, which a busy machine doesn't add to.
def run(csv):
    command = [os.environ["PROGRAM"], "-", "--show", "chronicle"]
    before = sum(resource.getrusage(resource.RUSAGE_CHILDREN)[:2])
    told = subprocess.run(command, input=csv, capture_output=True, check=True, encoding="utf-8")
    return (told.stdout, told.stderr), sum(resource.getrusage(resource.RUSAGE_CHILDREN)[:2]) - before


def check(title, columns):
    csv = "".join(",".join(row) + "\n" for row in zip(*columns))
    (told, seconds), (told_fairly, fair_seconds) = run(csv), run(csv.replace("Average", "Fair"))
    assert told == told_fairly, title
    assert seconds < 3 * fair_seconds + 0.5, f"{title}: {seconds:.1f} s, against {fair_seconds:.1f} s with Fair"


def columns(names, answers, rows=ROWS):
    return [[name, *random.choices(answers, k=rows)] for name in names]


def respondents(rows=ROWS):
    return [["Respondent", *(f"R{row}" for row in range(rows))]]


def scores(rows=ROWS):
    return columns(["Food", "Drink", "Tip"], [str(score) for score in range(100)], rows)


def ratings(count=QUESTIONS, rows=ROWS):
    return columns([f"Q{at}" for at in range(count)], ["Poor", "Average", "Good", "Excellent"], rows)


random.seed(1)
check("the ticket's survey", respondents() + scores() + ratings())
