"""Prints the flock book of a closed breed, in order of birth, for timing and for tests.

Most lambs are twins, generations overlap, and one sire in fifty is unknown. RAMS_A_YEAR rams breed
each year. That many young rams are marked available, and twice LAMBS_A_YEAR ewes.

Usage: python3 bench/breed.py [LAMBS_A_YEAR [YEARS [RAMS_A_YEAR]]] > book.csv
"""
import random
import sys

defaults = [25_000, 40, 600]
lambs_a_year, years, rams_a_year = [int(word) for word in sys.argv[1:]] + defaults[len(sys.argv) - 1:]
rng = random.Random(1)
rows, rams, ewes = [], [], []


def tag(animal):
    return "" if animal is None else f"UK{700000 + animal * 7 % 900:06}{animal // 900:06}"


for year in range(years):
    sires = rng.sample(sum(rams[-3:], []), rams_a_year) if year else [None]
    dams = sum(ewes[-5:], [])
    rng.shuffle(dams)
    rams.append([])
    ewes.append([])
    while len(rows) < (year + 1) * lambs_a_year:
        sire = rng.choice(sires) if rng.random() >= 0.02 else None
        dam = dams.pop() if dams else None
        for _ in range(rng.choices((1, 2, 3), (25, 68, 7))[0]):
            sex = rng.choice("MF")
            (rams if sex == "M" else ewes)[-1].append(len(rows))
            rows.append((sire, dam, sex, 1987 + year))

living_ewes = sum(ewes[-5:], [])
available = set(rng.sample(sum(rams[-2:], []), rams_a_year))
available.update(rng.sample(living_ewes, min(len(living_ewes), 2 * lambs_a_year)))
print("id,sire,dam,sex,born,croft,colour,available")
for animal, (sire, dam, sex, year) in enumerate(rows):
    born = f"{year}-0{rng.randint(3, 5)}-{rng.randint(1, 28):02}"
    colour = rng.choice(("white", "moorit", "black", "grey", "katmoget"))
    print(
        f"{tag(animal)},{tag(sire)},{tag(dam)},{sex},{born},Croft {animal * 7 % 900},{colour},"
        f"{'yes' if animal in available else 'no'}"
    )
