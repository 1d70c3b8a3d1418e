#!/usr/bin/env python3
"""Times the built program's `plan`, $PROGRAM, when every ewe has a chosen ram."""
import os
from itertools import cycle

from commands import available, breed, rows, write_with_column


def choose_in_turn(*sizes):
    """Writes chosen.csv, and returns each ewe's ram."""
    book = breed("book.csv", *sizes)
    choices = dict(zip(available(book, "F"), cycle(available(book, "M"))))
    write_with_column("chosen.csv", book, "chosen_ram", choices)
    return choices


def timed_plan(limit, capacity):
    """Allows warnings, since there's one for each choice that can't be kept."""
    start = os.times().children_user
    plan = rows("plan", "chosen.csv", "--limit", limit, "--capacity", capacity, may_warn=True)
    return plan, os.times().children_user - start


def test_capacity_hardly_changes_the_time(choices, limit, capacities):
    """Each ram gets his least related ewes, nearly as soon as if he had room for them all."""
    ample, usual_seconds = timed_plan(limit, 100)
    assert [row[0] for row in ample] == list(choices)
    for ewe, ram, _, note in ample:
        assert ram == choices[ewe] or (limit < 1 and "is above the limit" in note)

    for capacity in capacities:
        plan, seconds = timed_plan(limit, capacity)
        for row, usual in zip(plan, ample, strict=True):
            assert row == usual or "is full" in row[3]
        assert kinships(plan) == {ram: his[:capacity] for ram, his in kinships(ample).items()}

        # Only a ram who's overbooked calls for a search. Both factors allow for a busy machine.
        assert seconds < (2 if plan == ample else 4) * usual_seconds


def kinships(plan):
    by_ram = {}
    for _, ram, kinship, _ in sorted(plan, key=lambda row: row[2]):
        if ram:
            by_ram.setdefault(ram, []).append(kinship)
    return by_ram


if __name__ == "__main__":
    # Each ram is chosen 8 or 9 times, so he has room to spare, just enough, or too little.
    choices = choose_in_turn(10_000, 20, 2400)
    test_capacity_hardly_changes_the_time(choices, limit=1, capacities=(10, 9, 8, 3))
    test_capacity_hardly_changes_the_time(choices, limit=0.0001, capacities=(9, 6))
