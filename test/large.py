#!/usr/bin/env python3
"""Runs the built program, $PROGRAM, on a million sheep and on real threads."""
import heapq
import random

from commands import available, breed, id_of, rows, rows_on_any_threads, run


def read_parents(book):
    """Returns each id's number, and each animal's parents, who have lower numbers."""
    numbers, parents = {}, []
    for line in book[1:]:
        lamb, sire, dam, _ = line.split(",", 3)
        parents.append(tuple(numbers[parent] if parent else None for parent in (sire, dam)))
        numbers[lamb] = len(numbers)
    return numbers, parents


def write_lines(path, lines):
    with open(path, "w") as file:
        file.write("\n".join(lines))


def shares(parents, animal):
    """Returns the part of the animal's genes that comes from each ancestor, and from itself."""
    found, waiting = {animal: 1.0}, [-animal]
    while waiting:
        youngest = -heapq.heappop(waiting)
        for parent in parents[youngest]:
            if parent is not None:
                if parent not in found:
                    heapq.heappush(waiting, -parent)
                found[parent] = found.get(parent, 0) + found[youngest] / 2
    return found


def reference_kinship(parents, inbreeding, first, second):
    """Meuwissen and Luo's sum over shared ancestors, given those ancestors' inbreeding."""
    ours, theirs = shares(parents, first), shares(parents, second)
    total = 0
    for ancestor in ours.keys() & theirs.keys():
        known = [parent for parent in parents[ancestor] if parent is not None]
        variance = 1 / 2 - sum(1 + inbreeding[parent] for parent in known) / 8
        total += ours[ancestor] * theirs[ancestor] * variance
    return total


def test_thread_counts(book):
    rows_on_any_threads("inbreeding", "medium.csv")
    rows_on_any_threads("matings", "medium.csv", "--limit", "1%")
    rows_on_any_threads("kinship", "medium.csv", id_of(book[99_000]), id_of(book[99_500]))


def test_reading_on_many_threads(book):
    """The rows are in no order, and the first of two mistakes is in a late piece."""
    header, *lines = book
    expected = sorted(rows("inbreeding", "medium.csv", threads=4))
    random.Random(2).shuffle(lines)
    lines[50_000] = '"' + lines[50_000].replace(",", '\n",', 1)  # This row takes two lines.
    write_lines("shuffled.csv", [header, *lines])
    assert sorted(rows("inbreeding", "shuffled.csv", threads=16)) == expected

    lines[80_000], lines[90_000] = lines[60_000], "broken"
    write_lines("shuffled.csv", [header, *lines])
    repeated = id_of(lines[60_000])
    for threads in (1, 16):
        result = run("inbreeding", "shuffled.csv", threads=threads)
        assert result.returncode == 1 and not result.stdout
        assert result.stderr == f"flock: line 80003: {repeated} (line 60003) has a second row\n"


def test_a_million_sheep(book):
    numbers, parents = read_parents(book)
    listed = rows("inbreeding", "large.csv", threads=4)
    assert [row[0] for row in listed] == list(numbers)
    inbreeding = [float(row[1]) for row in listed]
    for lamb in range(len(parents) - 1, 0, -50_000):
        sire, dam = parents[lamb]
        expected = 0 if None in (sire, dam) else reference_kinship(parents, inbreeding, sire, dam)
        assert abs(inbreeding[lamb] - expected) < 1e-12, listed[lamb]

    matings = rows("matings", "large.csv", "--limit", "0.2%", threads=4)
    assert [row[0] for row in matings if row[1] in ("", "1")] == available(book, "F")
    suggested = [row for row in matings if row[2]]
    assert all(float(row[3]) <= 0.002 for row in suggested)

    ewe, _, ram, kinship, _ = max(suggested, key=lambda row: row[3])
    expected = reference_kinship(parents, inbreeding, numbers[ewe], numbers[ram])
    assert abs(float(kinship) - expected) < 1e-12
    assert rows("kinship", "large.csv", ewe, ram, threads=4)[0][2] == kinship


def test_a_million_sheep_without_their_founders(book):
    header, *lines = book
    founders, lines = set(map(id_of, lines[:25_000])), lines[25_000:]
    write_lines("no_founders.csv", [header, *lines])
    missing = {}
    for number, line in enumerate(lines, start=2):
        for parent in line.split(",")[1:3]:
            if parent in founders:
                missing.setdefault(parent, number)

    for threads in (1, 16):
        result = run("inbreeding", "no_founders.csv", threads=threads)
        assert result.returncode == 1 and not result.stdout
        *shown, advice = result.stderr.splitlines()
        assert "--add-founders" in advice and shown == [
            f"flock: line {number}: {parent} is a parent, but has no row"
            for parent, number in missing.items()
        ]


def test_a_loop_through_a_million_rams():
    count = 1_000_000
    with open("loop.csv", "w") as file:
        file.write("id,sire,dam,sex\n")
        file.writelines(f"UK{ram:09},UK{(ram + 1) % count:09},,M\n" for ram in range(count))
    result = run("inbreeding", "loop.csv", threads=4)
    assert result.returncode == 1 and not result.stdout
    assert result.stderr.count("\n  the sire of ") == count


medium = breed("medium.csv", lambs_a_year=2500, years=40, rams_a_year=150)
test_thread_counts(medium)
test_reading_on_many_threads(medium)
large = breed("large.csv", lambs_a_year=25_000, years=40, rams_a_year=500)
test_a_million_sheep(large)
test_a_million_sheep_without_their_founders(large)
test_a_loop_through_a_million_rams()
