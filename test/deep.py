#!/usr/bin/env python3
"""Runs the built program, $PROGRAM, on real threads and a breed that's deep enough for rounding.

The true kinship comes from the textbook's table, in whole numbers that are never rounded.
"""
import csv
import os
import random
import subprocess
from fractions import Fraction

YEARS, LAMBS = 70, 200  # Even lambs are rams, and each year's are the parents of the next year's.
CERTAIN = 4**YEARS
NEAR = Fraction(1, 10**15)


def breed(path):
    """Writes the book, and returns each lamb's inbreeding and the last year's table."""
    rng = random.Random(1)
    table = [[CERTAIN // 2 * (row == column) for column in range(LAMBS)] for row in range(LAMBS)]
    inbreeding = [0] * LAMBS
    with open(path, "w") as file:
        file.write("id,sire,dam,sex,available\n")
        file.writelines(f"1/{lamb},,,{'MF'[lamb % 2]},no\n" for lamb in range(LAMBS))
        for year in range(2, YEARS + 1):
            parents = [(rng.randrange(0, LAMBS, 2), rng.randrange(1, LAMBS, 2)) for _ in table]
            inbreeding += [table[sire][dam] for sire, dam in parents]
            sums = [[a + b for a, b in zip(table[sire], table[dam])] for sire, dam in parents]
            table = [[(row[sire] + row[dam]) // 4 for sire, dam in parents] for row in sums]
            for lamb, (sire, dam) in enumerate(parents):
                table[lamb][lamb] = (CERTAIN + inbreeding[lamb - LAMBS]) // 2
                sex, available = "MF"[lamb % 2], "yes" if year == YEARS else "no"
                file.write(f"{year}/{lamb},{year - 1}/{sire},{year - 1}/{dam},{sex},{available}\n")
    return inbreeding, table


def rows(*arguments):
    """Returns what the command prints, which has to be the same on any number of threads."""
    outputs = {
        subprocess.check_output(
            [os.environ["PROGRAM"], *arguments, "--places", "18", "--threads", str(threads)],
            env={**os.environ, "STET_CORES": "16"},
            text=True,
        )
        for threads in (1, 2, 3, 16)
    }
    assert len(outputs) == 1, f"{arguments} depends on the number of threads"
    return list(csv.reader(outputs.pop().splitlines()))[1:]


def test_inbreeding():
    for row, expected in zip(rows("inbreeding", "deep.csv"), inbreeding, strict=True):
        assert abs(Fraction(row[1]) - Fraction(expected, CERTAIN)) < NEAR, row


def test_a_limit_just_under(kinship):
    """The rounded kinship is within such a limit, so only the upper bound can refuse the pair."""
    written = f"0.{int(kinship * 10**18):018}"
    limit = Fraction(written)
    listed = rows("matings", "deep.csv", "--limit", written, "--top", str(LAMBS))
    suggested = {(ewe, ram) for ewe, _, ram, _, _ in listed if ram}
    assert suggested <= {pair for pair, true in pairs.items() if true <= limit}
    assert suggested >= {pair for pair, true in pairs.items() if true <= limit - NEAR}

    # With a short list, the number of threads decides whether that pair is looked at.
    best = rows("matings", "deep.csv", "--limit", written, "--top", "2")
    assert best == [row for row in listed if row[1] in ("", "1", "2")]

    # A plan with room to spare takes each ewe's first ram, and one without keeps to the same pairs.
    roomy = rows("plan", "deep.csv", "--limit", written, "--capacity", str(LAMBS))
    assert roomy == [[ewe, *rest] for ewe, rank, *rest in listed if rank in ("", "1")]
    tight = rows("plan", "deep.csv", "--limit", written, "--capacity", "1")
    assert {(ewe, ram) for ewe, ram, _, _ in tight if ram} <= suggested


inbreeding, table = breed("deep.csv")
pairs = {
    (f"{YEARS}/{ewe}", f"{YEARS}/{ram}"): Fraction(table[ewe][ram], CERTAIN)
    for ewe in range(1, LAMBS, 2)
    for ram in range(0, LAMBS, 2)
}
test_inbreeding()
for kinship in sorted(pairs.values())[100::2000]:
    test_a_limit_just_under(kinship)
