"""What the scripts share: making a book, and running the built program."""
import csv
import os
import subprocess
import sys

BREED = os.path.join(os.path.dirname(os.path.abspath(__file__)), "..", "bench", "breed.py")


def breed(path, lambs_a_year, years, rams_a_year):
    """Writes a book by bench/breed.py, and returns its lines."""
    sizes = map(str, (lambs_a_year, years, rams_a_year))
    with open(path, "w+") as file:
        subprocess.run([sys.executable, BREED, *sizes], stdout=file, check=True)
        file.seek(0)
        return file.read().splitlines()


def id_of(line):
    return line.partition(",")[0]


def available(book, sex):
    cells = (line.split(",") for line in book if line.endswith(",yes"))
    return [row[0] for row in cells if row[3] == sex]


def write_with_column(path, book, name, cells):
    cells = {"id": name, **cells}
    with open(path, "w") as file:
        file.writelines(f"{line},{cells.get(id_of(line), '')}\n" for line in book)


def run(*arguments, threads=2):
    # STET_CORES lets the program have that many threads even on a machine with fewer cores. The
    # time is the processor's, since other scripts run alongside.
    start = os.times().children_user
    result = subprocess.run(
        [os.environ["PROGRAM"], *map(str, arguments), "--places", "18", "--threads", str(threads)],
        env={**os.environ, "STET_CORES": "16"},
        capture_output=True,
        text=True,
    )
    seconds = os.times().children_user - start
    print(*arguments, f"on {threads} threads: {seconds:.1f} s")
    assert seconds < 60
    return result


def output(*arguments, threads=2, may_warn=False):
    result = run(*arguments, threads=threads)
    assert result.returncode == 0 and (may_warn or not result.stderr), result.stderr
    return result.stdout


def below_header(text):
    return list(csv.reader(text.splitlines()))[1:]


def rows(*arguments, **options):
    return below_header(output(*arguments, **options))


def rows_on_any_threads(*arguments):
    """Returns the command's rows, once it has printed the same on each number of threads."""
    outputs = {output(*arguments, threads=threads) for threads in (1, 2, 3, 16)}
    assert len(outputs) == 1, f"{arguments} depends on the number of threads"
    return below_header(outputs.pop())
