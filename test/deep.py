#!/usr/bin/env python3
"""Runs the built program, $PROGRAM, on real threads and a breed that's deep enough for rounding.

The true kinship comes from the textbook's table, in whole numbers that are never rounded.
"""
import random
from fractions import Fraction

from commands import rows_on_any_threads

YEARS, LAMBS = 70, 200  # Even lambs are rams, and each year's are the parents of the next year's.
CERTAIN = 4**YEARS
NEAR = Fraction(1, 10**15)


def write_book_with_truth(path):
    """Writes the book, and returns each lamb's inbreeding and the last year's table."""
    rng = random.Random(1)
    table = [[CERTAIN // 2 * (row == column) for column in range(LAMBS)] for row in range(LAMBS)]
    inbreeding = [0] * LAMBS
    with open(path, "w") as file:
        file.write("id,sire,dam,sex,available\n")
        file.writelines(f"1/{lamb},,,{'MF'[lamb % 2]},no\n" for lamb in range(LAMBS))
        for year in range(2, YEARS + 1):
            parents = [(rng.randrange(0, LAMBS, 2), rng.randrange(1, LAMBS, 2)) for _ in table]
            inbreeding += [table[sire][dam] for sire, dam in parents]
            sums = [[a + b for a, b in zip(table[sire], table[dam])] for sire, dam in parents]
            table = [[(row[sire] + row[dam]) // 4 for sire, dam in parents] for row in sums]
            for lamb, (sire, dam) in enumerate(parents):
                table[lamb][lamb] = (CERTAIN + inbreeding[lamb - LAMBS]) // 2
                sex, available = "MF"[lamb % 2], "yes" if year == YEARS else "no"
                file.write(f"{year}/{lamb},{year - 1}/{sire},{year - 1}/{dam},{sex},{available}\n")
    return inbreeding, table


def test_inbreeding():
    listed = rows_on_any_threads("inbreeding", "deep.csv")
    for row, expected in zip(listed, inbreeding, strict=True):
        assert abs(Fraction(row[1]) - Fraction(expected, CERTAIN)) < NEAR, row


def test_a_limit_just_under(kinship):
    """The rounded kinship is within such a limit, so only the upper bound can refuse the pair."""
    written = f"0.{int(kinship * 10**18):018}"
    limit = Fraction(written)
    listed = rows_on_any_threads("matings", "deep.csv", "--limit", written, "--top", LAMBS)
    suggested = {(ewe, ram) for ewe, _, ram, _, _ in listed if ram}
    assert suggested <= {pair for pair, true in pairs.items() if true <= limit}
    assert suggested >= {pair for pair, true in pairs.items() if true <= limit - NEAR}

    # With a short list, the number of threads decides whether that pair is looked at.
    best = rows_on_any_threads("matings", "deep.csv", "--limit", written, "--top", "2")
    assert best == [row for row in listed if row[1] in ("", "1", "2")]

    # A plan with room to spare takes each ewe's first ram, and one without keeps to the same pairs.
    roomy = rows_on_any_threads("plan", "deep.csv", "--limit", written, "--capacity", LAMBS)
    assert roomy == [[ewe, *rest] for ewe, rank, *rest in listed if rank in ("", "1")]
    tight = rows_on_any_threads("plan", "deep.csv", "--limit", written, "--capacity", "1")
    assert {(ewe, ram) for ewe, ram, _, _ in tight if ram} <= suggested


inbreeding, table = write_book_with_truth("deep.csv")
pairs = {
    (f"{YEARS}/{ewe}", f"{YEARS}/{ram}"): Fraction(table[ewe][ram], CERTAIN)
    for ewe in range(1, LAMBS, 2)
    for ram in range(0, LAMBS, 2)
}
test_inbreeding()
for kinship in sorted(pairs.values())[100::2000]:
    test_a_limit_just_under(kinship)
