#!/usr/bin/env python3
"""Times the built program's `plan`, $PROGRAM, when every ewe has a chosen ram."""
import os
from itertools import cycle

from commands import available, breed, rows, write_with_column


def choose_in_turn(*sizes):
    """Writes chosen.csv, and returns each ewe's ram."""
    breed("book.csv", *sizes)
    with open("book.csv") as file:
        book = file.read().splitlines()
    choices = dict(zip(available(book, "F"), cycle(available(book, "M"))))
    write_with_column("chosen.csv", book, "chosen_ram", choices)
    return choices


def timed_plan(limit, capacity):
    start = os.times().children_user
    plan = rows("plan", "chosen.csv", "--limit", limit, "--capacity", capacity)
    return plan, os.times().children_user - start


def test_choices_that_all_fit(choices):
    """No ram is chosen more than 9 times. The factor of 2 allows for a busy machine."""
    (ample, usual_seconds), (plan, seconds) = timed_plan(1, 100), timed_plan(1, 10)
    assert plan == ample and {row[0]: row[1] for row in plan} == choices
    assert seconds < 2 * usual_seconds


if __name__ == "__main__":
    test_choices_that_all_fit(choose_in_turn(10_000, 20, 2400))
