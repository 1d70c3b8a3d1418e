#!/usr/bin/env python3
"""Runs the built program, $PROGRAM, on a million sheep and on real threads."""
import csv
import heapq
import os
import random
import subprocess
import time

PROGRAM = os.environ["PROGRAM"]


def breed(path, years, lambs_a_year, rams_a_year):
    """Writes a closed flock with twins, overlapping generations and a few unknown sires."""
    rng = random.Random(1)
    parents, rams, ewes = [], [], []
    with open(path, "w") as file:
        file.write("id,sire,dam,sex,available\n")
        for year in range(years):
            sires = rng.sample(sum(rams[-2:], []), rams_a_year) if year else [None]
            dams = sum(ewes[-4:], []) or [None]
            rams.append([])
            ewes.append([])
            while len(rams[-1]) + len(ewes[-1]) < lambs_a_year:
                sire = rng.choice(sires) if rng.random() > 0.01 else None
                dam = rng.choice(dams)
                for _ in range(rng.choice((1, 2, 2, 3))):
                    lamb, sex = len(parents), rng.choice("MF")
                    parents.append((sire, dam))
                    (rams if sex == "M" else ewes)[-1].append(lamb)
                    if sex == "M":
                        is_available = year == years - 1 and len(rams[-1]) <= rams_a_year
                    else:
                        is_available = year >= years - 2
                    available = "yes" if is_available else "no"
                    file.write(f"{tag(lamb)},{tag(sire)},{tag(dam)},{sex},{available}\n")
    return parents, ewes[-2] + ewes[-1]


def tag(animal):
    return "" if animal is None else f"UK{animal:09}"


def run(*arguments, threads=4):
    # STET_CORES gives the program that many threads even on a machine with fewer cores.
    start = time.monotonic()
    result = subprocess.run(
        [PROGRAM, *arguments, "--places", "18", "--threads", str(threads)],
        env={**os.environ, "STET_CORES": "16"},
        capture_output=True,
        text=True,
    )
    print(f"{' '.join(arguments)} on {threads} threads: {time.monotonic() - start:.1f} s")
    return result


def output(*arguments, threads=4):
    result = run(*arguments, threads=threads)
    assert result.returncode == 0 and not result.stderr, result.stderr
    return result.stdout


def rows(text):
    return list(csv.reader(text.splitlines()))[1:]


def shares(parents, animal):
    """Returns the part of the animal's genes that comes from each ancestor, and from itself."""
    found, waiting = {animal: 1.0}, [-animal]
    while waiting:
        youngest = -heapq.heappop(waiting)
        for parent in parents[youngest]:
            if parent is not None:
                if parent not in found:
                    heapq.heappush(waiting, -parent)
                found[parent] = found.get(parent, 0) + found[youngest] / 2
    return found


def reference_kinship(parents, inbreeding, first, second):
    """Meuwissen and Luo's sum over shared ancestors, given those ancestors' inbreeding."""
    ours, theirs = shares(parents, first), shares(parents, second)
    total = 0
    for ancestor in ours.keys() & theirs.keys():
        known = [parent for parent in parents[ancestor] if parent is not None]
        variance = 1 / 2 - sum(1 + inbreeding[parent] for parent in known) / 8
        total += ours[ancestor] * theirs[ancestor] * variance
    return total


def test_thread_counts():
    breed("medium.csv", years=40, lambs_a_year=2500, rams_a_year=150)
    pair = ["kinship", "medium.csv", tag(99_000), tag(99_500)]
    for command in (["inbreeding", "medium.csv"], ["matings", "medium.csv", "--limit", "1%"], pair):
        outputs = {output(*command, threads=threads) for threads in (1, 2, 3, 16)}
        assert len(outputs) == 1, f"{command[0]} depends on the number of threads"


def test_reading_on_many_threads():
    """The rows are in no order, and the first of two mistakes is in a late piece."""
    header, *lines = open("medium.csv").read().splitlines()
    expected = sorted(rows(output("inbreeding", "medium.csv")))
    random.Random(2).shuffle(lines)
    lines[50_000] = '"' + lines[50_000].replace(",", '\n",', 1)  # This row takes two lines.
    open("shuffled.csv", "w").write("\n".join([header, *lines]))
    assert sorted(rows(output("inbreeding", "shuffled.csv", threads=16))) == expected

    lines[80_000], lines[90_000] = lines[60_000], "broken"
    open("shuffled.csv", "w").write("\n".join([header, *lines]))
    repeated = lines[60_000].split(",")[0]
    for threads in (1, 16):
        result = run("inbreeding", "shuffled.csv", threads=threads)
        assert result.returncode == 1 and not result.stdout
        assert result.stderr == f"flock: line 80003: {repeated} (line 60003) has a second row\n"


def test_a_million_sheep():
    parents, ewes = breed("large.csv", years=40, lambs_a_year=25_000, rams_a_year=500)
    listed = rows(output("inbreeding", "large.csv"))
    assert [row[0] for row in listed] == [tag(animal) for animal in range(len(parents))]
    inbreeding = [float(row[1]) for row in listed]
    for lamb in range(len(parents) - 1, 0, -50_000):
        sire, dam = parents[lamb]
        expected = 0 if None in (sire, dam) else reference_kinship(parents, inbreeding, sire, dam)
        assert abs(inbreeding[lamb] - expected) < 1e-12, listed[lamb]

    matings = rows(output("matings", "large.csv", "--limit", "0.2%"))
    assert [row[0] for row in matings if row[1] in ("", "1")] == [tag(ewe) for ewe in ewes]
    suggested = [row for row in matings if row[2]]
    assert all(float(row[3]) <= 0.002 for row in suggested)

    ewe, _, ram, kinship, _ = max(suggested, key=lambda row: row[3])
    expected = reference_kinship(parents, inbreeding, int(ewe[2:]), int(ram[2:]))
    assert abs(float(kinship) - expected) < 1e-12
    assert rows(output("kinship", "large.csv", ewe, ram))[0][2] == kinship


def test_a_million_sheep_without_their_founders():
    header, *lines = open("large.csv").read().splitlines()
    lines = lines[25_000:]
    open("no_founders.csv", "w").write("\n".join([header, *lines]))
    missing = {}
    for number, line in enumerate(lines, start=2):
        for parent in line.split(",")[1:3]:
            if parent and parent < tag(25_000):
                missing.setdefault(parent, number)

    for threads in (1, 16):
        result = run("inbreeding", "no_founders.csv", threads=threads)
        assert result.returncode == 1 and not result.stdout
        *shown, advice = result.stderr.splitlines()
        assert "--add-founders" in advice and shown == [
            f"flock: line {number}: {parent} is a parent, but has no row"
            for parent, number in missing.items()
        ]


def test_a_loop_through_a_million_rams():
    count = 1_000_000
    with open("loop.csv", "w") as file:
        file.write("id,sire,dam,sex\n")
        file.writelines(f"{tag(ram)},{tag((ram + 1) % count)},,M\n" for ram in range(count))
    result = run("inbreeding", "loop.csv")
    assert result.returncode == 1 and not result.stdout
    assert result.stderr.count("\n  the sire of ") == count


test_thread_counts()
test_reading_on_many_threads()
test_a_million_sheep()
test_a_million_sheep_without_their_founders()
test_a_loop_through_a_million_rams()
