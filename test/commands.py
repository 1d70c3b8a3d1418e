"""What the scripts about `plan` share: making a book, and running the built program."""
import csv
import os
import subprocess
import sys

BREED = os.path.join(os.path.dirname(os.path.abspath(__file__)), "..", "bench", "breed.py")


def breed(path, *sizes):
    with open(path, "w") as file:
        subprocess.run([sys.executable, BREED, *map(str, sizes)], stdout=file, check=True)


def available(book, sex):
    cells = (line.split(",") for line in book if line.endswith(",yes"))
    return [row[0] for row in cells if row[3] == sex]


def write_with_column(path, book, name, cells):
    cells = {"id": name, **cells}
    with open(path, "w") as file:
        file.writelines(f"{line},{cells.get(line.partition(',')[0], '')}\n" for line in book)


def rows(*arguments, threads=2, stderr=None):
    # STET_CORES gives the program that many threads even on a machine with fewer cores. The time is
    # the processor's, since other scripts run alongside.
    start = os.times().children_user
    text = subprocess.check_output(
        [os.environ["PROGRAM"], *map(str, arguments), "--places", "18", "--threads", str(threads)],
        env={**os.environ, "STET_CORES": str(threads)},
        stderr=stderr,
        text=True,
    )
    seconds = os.times().children_user - start
    print(*arguments, f"on {threads} threads: {seconds:.1f} s")
    assert seconds < 60
    return list(csv.reader(text.splitlines()))[1:]
