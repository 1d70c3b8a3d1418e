#!/usr/bin/env python3
"""Runs the built program's `plan`, $PROGRAM, on real threads and up to a million sheep."""
import random
from collections import Counter
from fractions import Fraction

from commands import breed, rows, rows_on_any_threads


def can_be_improved(costs, chosen, capacity):
    """Looks for a cycle of moves that lowers the total, by Bellman and Ford's method.

    Having no ram is a place named "", which costs more than all of the kinships together.
    """
    loads, links = Counter(chosen.values()), {}
    for ewe, ram in chosen.items():
        hers = {**costs[ewe], "": 10**30}
        for other, cost in hers.items():
            extra = cost - hers[ram]
            links[ram, other] = min(extra, links.get((ram, other), extra))

    # A chain of moves may start anywhere, and end wherever there's room.
    places = {place for link in links for place in link}
    links.update({("room", place): 0 for place in places})
    links.update({(place, "room"): 0 for place in places if not place or loads[place] < capacity})
    least = Counter()
    for _ in range(len(places) + 2):
        before = least.copy()
        for (start, end), extra in links.items():
            least[end] = min(least[end], least[start] + extra)
        if least == before:
            return False
    return True


def test_against_the_ranking():
    """In eight years, every kinship fits in 18 decimal places."""
    breed("small.csv", 1000, 8, 40)
    for limit in ("0", "0.2%", "5%"):
        costs = {}
        for ewe, _, ram, kinship, _ in rows("matings", "small.csv", "--limit", limit, "--top", 40):
            costs.setdefault(ewe, {})
            if ram:
                costs[ewe][ram] = int(Fraction(kinship) * 10**18)

        for capacity in (7, 49, 50, 60):
            options = ("--limit", limit, "--capacity", capacity)
            plan = rows_on_any_threads("plan", "small.csv", *options)
            chosen = {ewe: ram for ewe, ram, _, _ in plan}
            loads = Counter(filter(None, chosen.values()))
            assert list(chosen) == list(costs) and max(loads.values()) <= capacity
            assert not can_be_improved(costs, chosen, capacity)
            for ewe, ram in chosen.items():
                ranking = [*costs[ewe], ""]
                assert all(loads[higher] == capacity for higher in ranking[: ranking.index(ram)])


def expect_full_plan(book, limit, capacity):
    """The limit is one that leaves every ewe plenty of rams."""
    plan = rows("plan", book, "--limit", limit, "--capacity", capacity)
    loads = Counter(row[1] for row in plan if row[1])
    assert len(plan) == 50_000 and loads.total() == min(50_000, 600 * capacity)
    assert max(loads.values()) <= capacity and all(float(row[2] or 0) <= limit for row in plan)
    return plan


def test_a_million_sheep():
    breed("large.csv", 25_000, 40, 600)
    ample = expect_full_plan("large.csv", 0.0625, 1_000_000)
    best = rows("matings", "large.csv", "--limit", 0.0625, "--top", 1)
    assert ample == [[ewe, *rest] for ewe, _, *rest in best]

    expect_full_plan("large.csv", 0.0625, 60)
    just_enough = expect_full_plan("large.csv", 0.0625, 84)
    assert rows("plan", "large.csv", "--limit", 0.0625, "--capacity", 84, threads=1) == just_enough


def test_a_breed_that_blends_two_lines():
    """The rams differ in only one way, so a chain of moves can run through hundreds of them."""
    rng = random.Random(1)
    with open("blend.csv", "w") as file:
        file.write("id,sire,dam,sex,available\nA,,,M,no\nB,,,M,no\n")
        for animal in range(50_600):
            dam = ""
            for cross in range(18):
                file.write(f"{animal}/{cross},{rng.choice('AB')},{dam},F,no\n")
                dam = f"{animal}/{cross}"
            file.write(f"{animal}/18,{rng.choice('AB')},{dam},{'M' if animal < 600 else 'F'},yes\n")
    expect_full_plan("blend.csv", 1, 84)


test_against_the_ranking()
test_a_million_sheep()
test_a_breed_that_blends_two_lines()
