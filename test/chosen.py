#!/usr/bin/env python3
"""Runs the built program's `plan`, $PROGRAM, with chosen rams, on up to a million sheep."""
import random
from collections import Counter

from commands import available, breed, id_of, rows, write_with_column


def marked_no(line):
    return line.removesuffix("yes") + "no"


def test_against_a_book_changed_by_hand(sizes, capacity):
    """The other ewes get just what they would with the chosen ones marked no, ties included."""
    book = breed("book.csv", *sizes)
    ewes, rams = available(book, "F"), available(book, "M")

    # A quarter of the rams are filled, and another quarter have half of their places taken.
    places = rams[::4] * capacity + rams[1::4] * (capacity // 2)
    choices = dict(zip(random.Random(1).sample(ewes, len(places)), places))
    write_with_column("chosen.csv", book, "chosen_ram", choices)
    write_with_column(
        "by_hand.csv",
        (marked_no(line) if id_of(line) in choices else line for line in book),
        "capacity",
        {ram: capacity - count for ram, count in Counter(places).items()},
    )

    options = ("--limit", 1, "--capacity", capacity)
    plan = rows("plan", "chosen.csv", *options)
    assert [row[0] for row in plan] == ewes
    assert {ewe: ram for ewe, ram, _, note in plan if note.startswith("chosen")} == choices
    assert [row for row in plan if row[0] not in choices] == rows("plan", "by_hand.csv", *options)
    assert rows("plan", "chosen.csv", *options, threads=1) == plan


test_against_a_book_changed_by_hand((1000, 8, 40), capacity=45)
test_against_a_book_changed_by_hand((25_000, 40, 600), capacity=84)
